// Works out waits by matching the running totals of entries and exits. The queue is taken to be
// first in, first out, and each minute's people to pass at an even rate.

import ./correction { CorrectedMinute, is_sound, lengths_follow }
import ./timing

// How long the people who joined in one minute waited, on average and in seconds. It's `at_least`
// while some are still in the queue, and those are timed up to the end of the latest minute. It's
// `unknown` while the minute is provisional, if an entrance was silent for any of it.
pub type Wait = no_arrivals | mean(Int) | at_least(Int) | unknown

const minute_ms = 60_000

pub spec fn is_possible(wait: Wait) -> Bool {
  match wait {
    :no_arrivals | :unknown => true
    :mean(seconds) | :at_least(seconds) => seconds >= 0
  }
}

// Returns the wait of each minute's arrivals.
pub fn match_totals(minutes: [CorrectedMinute]) -> List<Wait> {
  proved require lengths_follow(minutes), every minute in minutes { is_sound(minute) }
  claim result.size == minutes.size
  claim every wait in result { is_possible(wait) }
  claim every i, minute in minutes {
    ahead = if i == 0 { 0 } else { minutes[i - 1].queue_length }
    timing.is_mean_wait(
      result[i],
      minute.entries.corrected,
      ahead,
      minutes[i..].map(later => later.exits.corrected),
    )
  }

  claim if minutes.last()?.queue_length == 0 {
    every wait in result { wait is not :at_least(_) }
  }

  entered = running_totals(minutes.map(minute => minute.entries.corrected))
  left = running_totals(minutes.map(minute => minute.exits.corrected))
  prove every i in 0..minutes.size { entered[i + 1] - left[i + 1] == minutes[i].queue_length }
  prove every i in 0..minutes.size {
    timing.counts_of(left[i..]) == minutes[i..].map(later => later.exits.corrected)
  }

  List.filled_by(minutes.size, minute => wait_of(minute, entered, left))
}

// Returns the lanes' silent time during each minute's wait, which runs from that minute through the
// one in which the last of its arrivals leaves, or through the latest.
pub fn lane_silences(minutes: [CorrectedMinute]) -> List<Int> {
  proved require lengths_follow(minutes), every minute in minutes { is_sound(minute) }
  proved require every minute in minutes { minute.exits.silent_seconds >= 0 }
  claim result.size == minutes.size
  claim every i, minute in minutes {
    ahead = if i == 0 { 0 } else { minutes[i - 1].queue_length }
    result[i]
      == if minute.entries.corrected == 0 {
        0
      } else {
        timing.silence_until_gone(
          minutes[i..].map(later => later.exits.corrected),
          minutes[i..].map(later => later.exits.silent_seconds),
          ahead + minute.entries.corrected,
        )
      }
  }

  left = running_totals(minutes.map(minute => minute.exits.corrected))
  silent = running_totals(minutes.map(minute => minute.exits.silent_seconds))
  prove every i in 0..minutes.size {
    timing.counts_of(left[i..]) == minutes[i..].map(later => later.exits.corrected)
  }

  prove every i in 0..minutes.size {
    timing.counts_of(silent[i..]) == minutes[i..].map(later => later.exits.silent_seconds)
  }

  List.filled_by(minutes.size, i => if minutes[i].entries.corrected == 0 {
    0
  } else {
    silence_until_gone(left[i..], silent[i..], minutes[i].exits.corrected + minutes[i].queue_length)
  })
}

// Both lists are running totals.
fn silence_until_gone(left: [Int], silent: [Int], people: Int) -> Int {
  require 0 < left.size == silent.size
  proved require left.is_sorted()
  claim result
    == timing.silence_until_gone(timing.counts_of(left), timing.counts_of(silent), people)

  end = min(left.partition_point(total => total - left[0] < people), left.size - 1)
  proof timing.silence_is_a_difference(left, silent, people, end)
  silent[end] - silent[0]
}

// Returns the total before each minute, and then after the last.
pub fn running_totals(counts: [Int]) -> List<Int> {
  proved require every count in counts { count >= 0 }
  claim result.size == counts.size + 1 and result[0] == 0 and result.is_sorted()
  claim every i, count in counts { result[i + 1] == result[i] + count }

  var totals: List<Int> = [0]
  for i, count in counts { totals.push(totals[i] + count) }
  totals
}

fn wait_of(minute: Size, entered: [Int], left: [Int]) -> Wait {
  require minute + 1 < entered.size, entered.size == left.size
  proved require entered.is_sorted() and left.is_sorted()
  proved require every i in 0..left.size { left[i] <= entered[i] }
  claim is_possible(result)
  claim (result is :at_least(_))
    == (entered[minute] < entered[minute + 1] and left[left.size - 1] < entered[minute + 1])

  spec count = entered[minute + 1] - entered[minute]
  spec ahead = entered[minute] - left[minute]
  spec exits = timing.counts_of(left[minute..])
  claim timing.is_mean_wait(result, count, ahead, exits)

  arrivals = Group { first: entered[minute], end: entered[minute + 1] }
  if arrivals.size() == 0 { return :no_arrivals }

  // Each pass times the arrivals who left in the same minute as each other.
  latest = left.size - 1
  var next = arrivals.first, total_ms = i128(0)
  while next < arrivals.end {
    invariant next >= arrivals.first and total_ms >= 0

    spec done = next - arrivals.first

    // The total is within two milliseconds a person of timing each one by themselves.
    invariant -2 * done
      <= timing.total_ms(exits, ahead, ahead + done) - timing.total_ms([count], 0, done) - total_ms
      <= 2 * done

    exit_minute = left.partition_point(total => total <= next) - 1
    var group = Group { first: next, end: arrivals.end }, exit_ms = 0
    if exit_minute < latest {
      departures = Group { first: left[exit_minute], end: left[exit_minute + 1] }
      group.end = min(group.end, departures.end)
      exit_ms = group.mean_ms_among(departures)
      prove if exit_minute == minute { exit_ms >= group.mean_ms_among(arrivals) } by {
        leaves_after_joining(group, arrivals, departures)
      }
    }

    wait_ms = (exit_minute - minute) * minute_ms + exit_ms - group.mean_ms_among(arrivals)
    prove wait_ms >= 0
    proof {
      (from, until) = (next - arrivals.first, group.end - arrivals.first)
      timing.group_passes_in([0, count], 0, from, until)
      prove -group.size()
        <= timing.total_ms([count], from, until) - group.size() * group.mean_ms_among(arrivals)
        <= group.size()
      timing.group_passes_in(left[minute..], exit_minute - minute, next, group.end)
      timing.totals_join(exits, ahead, ahead + from, ahead + until)
    }

    total_ms += i128(group.size()) * wait_ms
    next = group.end
  }

  seconds = (Int(total_ms / arrivals.size()) + 500) / 1000
  proof timing.counts_add_up(left[minute..])
  if arrivals.end <= left[latest] { :mean(seconds) } else { :at_least(seconds) }
}

// People who are next to each other, numbered in the order that they joined.
data Group { first: Int, end: Int }

fn Group.size(self) -> Int { @end - @first }

// Returns how far into a minute this group passed, on average, given `everyone` who passed in it.
fn Group.mean_ms_among(self, everyone: Group) -> Int {
  require everyone.first <= @first < @end <= everyone.end
  claim 0 <= result <= minute_ms

  (@first + @end - 2 * everyone.first) * (minute_ms / 2) / everyone.size()
}

// A group that joins and leaves in the same minute doesn't leave first.
proof fn leaves_after_joining(group: Group, arrivals: Group, departures: Group) {
  require departures.first <= arrivals.first <= group.first < group.end
  require group.end <= departures.end <= arrivals.end
  claim group.mean_ms_among(departures) >= group.mean_ms_among(arrivals)
}
