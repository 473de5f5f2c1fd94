// What a wait is, stated by timing each person. Only claims use this module.

import ./waits { Wait }

// When someone passes, in milliseconds from the start of some minutes, given how many pass in each
// and how many are `ahead` of them. Each minute's people are evenly spaced, and anyone who's left
// over is timed at the end.
pub spec fn passing_ms(counts: [Int], ahead: Int) -> Int {
  count = counts.first() else return 0
  if 0 <= ahead < count { return (2 * ahead + 1) * 30_000 / count }
  60_000 + passing_ms(counts[1..], ahead - count)
}

// The same, added up over people who are next to each other.
pub spec fn total_ms(counts: [Int], first: Int, end: Int) -> Int {
  range_list(first, end).sum(ahead => passing_ms(counts, ahead))
}

// Whether this is the mean wait of one minute's arrivals, if they find some people `ahead` of them,
// and `exits` are the people who leave in that minute and in each later one.
pub spec fn is_mean_wait(wait: Wait, arrivals: Int, ahead: Int, exits: [Int]) -> Bool {
  match wait {
    :no_arrivals => arrivals == 0
    :mean(seconds) => ahead + arrivals <= exits.sum() and is_close(seconds, arrivals, ahead, exits)
    :at_least(seconds) =>
      ahead + arrivals > exits.sum() and is_close(seconds, arrivals, ahead, exits)
    :unknown => false
  }
}

// Times are rounded to a millisecond, and their mean to a second, so it may be off by 502 ms.
pub spec fn is_close(seconds: Int, arrivals: Int, ahead: Int, exits: [Int]) -> Bool {
  waited_ms = total_ms(exits, ahead, ahead + arrivals) - total_ms([arrivals], 0, arrivals)
  arrivals > 0
    and (1000 * seconds - 502) * arrivals <= waited_ms <= (1000 * seconds + 502) * arrivals
}

// Adds up each minute's silent time, until some people have all left or the minutes run out.
pub spec fn silence_until_gone(exits: [Int], silences: [Int], people: Int) -> Int {
  if people <= 0 or exits.is_empty() or silences.is_empty() { return 0 }
  silences[0] + silence_until_gone(exits[1..], silences[1..], people - exits[0])
}

// The counts that some running totals were made from.
pub spec fn counts_of(totals: [Int]) -> [Int] {
  range_list(1, totals.size).map(i => totals[i] - totals[i - 1])
}

// The rest of this file shows that timing people in groups, as waits.stet does, comes to the same.

pub proof fn counts_add_up(totals: [Int]) {
  require totals.size > 0
  claim counts_of(totals).sum() == totals[totals.size - 1] - totals[0]

  prove every i in 0..totals.size { counts_of(totals)[..i].sum() == totals[i] - totals[0] }
}

// Someone passes in the minute in which the running total passes them.
proof fn passes_in(totals: [Int], minute: Int, person: Int) {
  require totals.is_sorted(), 0 <= minute < totals.size, totals[minute] <= person
  require minute + 1 == totals.size or person < totals[minute + 1]
  decreases minute
  claim passing_ms(counts_of(totals), person - totals[0])
    == 60_000 * minute
      + if minute + 1 == totals.size {
        0
      } else {
        (2 * (person - totals[minute]) + 1) * 30_000 / (totals[minute + 1] - totals[minute])
      }

  if minute > 0 { passes_in(totals[1..], minute - 1, person) }
}

// How far into their minute some of its `count` people pass, on average.
pub spec fn middle_ms(first: Int, end: Int, count: Int) -> Int {
  if count > 0 { (first + end) * 30_000 / count } else { 0 }
}

// People who pass in the same minute can be timed together, to within a millisecond each.
pub proof fn group_passes_in(totals: [Int], minute: Int, first: Int, end: Int) {
  require totals.is_sorted(), 0 <= minute < totals.size, totals[minute] <= first <= end
  require minute + 1 == totals.size or end <= totals[minute + 1]

  count = if minute + 1 == totals.size { 0 } else { totals[minute + 1] - totals[minute] }
  (from, until) = (first - totals[minute], end - totals[minute])
  total = total_ms(counts_of(totals), first - totals[0], end - totals[0])
  claim first - end
    <= total - (end - first) * (60_000 * minute + middle_ms(from, until, count))
    <= end - first

  shifts_by_minutes(totals, minute, first, end)
  if count > 0 { middle_is_mean(from, until, count) }
}

spec fn spaced_ms(first: Int, end: Int, count: Int) -> Int {
  decreases end - first

  if end <= first or count <= 0 { return 0 }
  spaced_ms(first, end - 1, count) + (2 * end - 1) * 30_000 / count
}

proof fn shifts_by_minutes(totals: [Int], minute: Int, first: Int, end: Int) {
  require totals.is_sorted(), 0 <= minute < totals.size, totals[minute] <= first <= end
  require minute + 1 == totals.size or end <= totals[minute + 1]
  decreases end - first

  count = if minute + 1 == totals.size { 0 } else { totals[minute + 1] - totals[minute] }
  claim total_ms(counts_of(totals), first - totals[0], end - totals[0])
    == 60_000 * minute * (end - first)
      + spaced_ms(first - totals[minute], end - totals[minute], count)

  if first < end {
    shifts_by_minutes(totals, minute, first, end - 1)
    passes_in(totals, minute, end - 1)
  }
}

// The odd numbers add up to squares, and rounding takes less than a millisecond from each person.
proof fn spaced_is_squares(first: Int, end: Int, count: Int) {
  require 0 <= first <= end, count > 0
  decreases end - first
  claim 0
    <= 30_000 * (end * end - first * first) - count * spaced_ms(first, end, count)
    <= count * (end - first)

  if first < end { spaced_is_squares(first, end - 1, count) }
}

proof fn middle_is_mean(first: Int, end: Int, count: Int) {
  require 0 <= first <= end, count > 0
  claim first - end
    <= spaced_ms(first, end, count) - (end - first) * middle_ms(first, end, count)
    <= end - first

  spaced_is_squares(first, end, count)
  (size, middle) = (end - first, middle_ms(first, end, count))
  prove 0 <= size * ((first + end) * 30_000 - count * middle) <= size * count
}

pub proof fn totals_join(counts: [Int], first: Int, middle: Int, end: Int) {
  require first <= middle <= end
  claim total_ms(counts, first, end)
    == total_ms(counts, first, middle) + total_ms(counts, middle, end)
}

proof fn passing_stays(counts: [Int], later: [Int], ahead: Int) {
  require 0 <= ahead < counts.sum(), every count in counts { count >= 0 }
  claim passing_ms(counts + later, ahead) == passing_ms(counts, ahead)

  if ahead >= counts[0] { passing_stays(counts[1..], later, ahead - counts[0]) }
}

// Once all of a minute's arrivals have left, later exits make no difference to their wait.
pub proof fn finished_wait_stays(
  wait: Wait,
  arrivals: Int,
  ahead: Int,
  exits: [Int],
  later: [Int],
) {
  require is_mean_wait(wait, arrivals, ahead, exits), wait is not :at_least(_), ahead >= 0
  require every count in exits { count >= 0 }
  require every count in later { count >= 0 }
  claim is_mean_wait(wait, arrivals, ahead, exits + later)

  prove every person in range_list(ahead, ahead + arrivals) {
    passing_ms(exits + later, person) == passing_ms(exits, person)
  } by {
    passing_stays(exits, later, person)
  }
}

// Silent time can be read off its running total, at the end of the minute in which they've all
// left.
pub proof fn silence_is_a_difference(left: [Int], silent: [Int], people: Int, end: Int) {
  require left.is_sorted(), 0 <= end < left.size, left.size == silent.size
  require end == 0 or left[end - 1] - left[0] < people
  require end + 1 == left.size or left[end] - left[0] >= people
  decreases end
  claim silence_until_gone(counts_of(left), counts_of(silent), people) == silent[end] - silent[0]

  if end > 0 {
    silence_is_a_difference(left[1..], silent[1..], people - (left[1] - left[0]), end - 1)
  }
}

// Once they've all left, later silence makes no difference.
pub proof fn finished_silence_stays(
  exits: [Int],
  silences: [Int],
  people: Int,
  later_exits: [Int],
  later_silences: [Int],
) {
  require people <= exits.sum(), exits.size == silences.size
  decreases exits.size
  claim silence_until_gone(exits + later_exits, silences + later_silences, people)
    == silence_until_gone(exits, silences, people)

  if people > 0 {
    finished_silence_stays(
      exits[1..],
      silences[1..],
      people - exits[0],
      later_exits,
      later_silences,
    )
  }
}

// It takes in every minute that had begun before any one of them passed.
pub proof fn silence_covers(exits: [Int], silences: [Int], people: Int, person: Int, minute: Int) {
  require exits.size == silences.size, 0 <= person < people
  require every count in exits { count >= 0 }
  require every seconds in silences { seconds >= 0 }
  require 0 <= 60_000 * minute < passing_ms(exits, person)
  decreases minute
  claim minute < silences.size and silences[minute] <= silence_until_gone(exits, silences, people)

  silence_is_not_negative(exits[1..], silences[1..], people - exits[0])
  if minute > 0 {
    silence_covers(exits[1..], silences[1..], people - exits[0], person - exits[0], minute - 1)
  }
}

pub proof fn silence_is_not_negative(exits: [Int], silences: [Int], people: Int) {
  require every seconds in silences { seconds >= 0 }
  claim silence_until_gone(exits, silences, people) >= 0
}
