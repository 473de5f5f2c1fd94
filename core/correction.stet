// Corrects the counts of a stretch of minutes that began with an empty queue.
//
// Counters miss people and don't invent them, so a correction only adds people, and adds as few as
// will explain the counts. An allowance is taken as if it had been counted, but is listed in the
// correction.

// What all the entrances, or all the lanes, reported for one minute. The seconds are added up over
// the counters.
pub data RawCount {
  people: Size,
  heard_seconds: Size,
  // The part of the heard time for which a lane was closed.
  closed_seconds: Size = 0,
  silent_seconds: Size = 0,
  // The people that they would usually have missed.
  allowance: Size = 0,
}

fn RawCount.with_allowance(self) -> Int { @people + @allowance }

// The seconds that the side's usual flow is taken over. Closed lanes, and minutes in which it
// counted nobody, are left out.
pub fn RawCount.flow_seconds(self) -> Int {
  if @people > 0 { @heard_seconds - @closed_seconds } else { 0 }
}

pub data RawMinute {
  entries: RawCount,
  exits: RawCount,
  // Every lane was closed all through it, so nobody can have left.
  is_closed: Bool = false,
}

// The people who passed all the entrances, or all the lanes, in one minute.
pub data Count {
  // The people that the counters reported.
  raw: Int,
  // The people that they're thought to have missed.
  correction: Int,
  // The part of the correction that allows for the usual miscount. A settled minute has none.
  allowance: Int = 0,
  corrected: Int,
  // The time that no report covers, added up over the counters.
  silent_seconds: Int,
}

pub data CorrectedMinute {
  entries: Count,
  exits: Count,
  // The people in the queue as the minute ends.
  queue_length: Int,
}

pub spec fn adds_up(count: Count) -> Bool {
  count.raw >= 0
    and 0 <= count.allowance <= count.correction
    and count.raw + count.correction == count.corrected
}

// The people who were added to explain the counts, beyond the allowance.
pub spec fn added(count: Count) -> Int { count.correction - count.allowance }

pub spec fn is_sound(minute: CorrectedMinute) -> Bool {
  minute.queue_length >= 0 and adds_up(minute.entries) and adds_up(minute.exits)
}

// Whether each length follows from the one before and the corrected counts, starting from nobody.
pub spec fn lengths_follow(minutes: [CorrectedMinute]) -> Bool {
  every i, minute in minutes {
    before = if i == 0 { 0 } else { minutes[i - 1].queue_length }
    minute.queue_length == before + minute.entries.corrected - minute.exits.corrected
  }
}

// Whether the queue is empty after `turn` minutes, with entries only added before then and exits
// only after. Any fewer entries would make it negative there.
pub spec fn turns_at(minutes: [CorrectedMinute], turn: Int) -> Bool {
  (minutes.get(turn - 1)?.queue_length else 0) == 0 and every i, minute in minutes {
    if i < turn { added(minute.exits) == 0 } else { added(minute.entries) == 0 }
  }
}

// Whether nobody joins or leaves, and no lane is silent, in any closure that the minutes end with.
pub spec fn can_end_empty(minutes: [RawMinute]) -> Bool {
  every i, minute in minutes {
    (any later in i..minutes.size { not minutes[later].is_closed })
      or (minute.entries.with_allowance() == 0 and weighs_nothing(minute.exits))
  }
}

pub spec fn weighs_nothing(count: RawCount) -> Bool {
  count.with_allowance() == 0 and count.silent_seconds == 0
}

// More exits than entries always show that the entrances missed people. More entries than exits may
// just be a queue, so they're only put down to the lanes if the stretch `ends_empty`.
pub fn correct(minutes: [RawMinute], ends_empty: Bool) -> List<CorrectedMinute> {
  proved require if ends_empty { can_end_empty(minutes) }
  claim result.size == minutes.size
  claim every minute in result { is_sound(minute) }
  claim lengths_follow(result)
  claim every i, minute in minutes {
    result[i].entries.raw == minute.entries.people and result[i].exits.raw == minute.exits.people
  }

  claim every i, minute in minutes {
    result[i].entries.silent_seconds == minute.entries.silent_seconds
      and result[i].exits.silent_seconds == minute.exits.silent_seconds
  }

  claim every i, minute in minutes {
    result[i].entries.allowance == minute.entries.allowance
      and result[i].exits.allowance == minute.exits.allowance
  }

  // No error is left over for the next stretch.
  claim if ends_empty and result.last() is some(last) { last.queue_length == 0 }

  // Nobody is taken out of the queue without evidence.
  claim ends_empty or every minute in result { added(minute.exits) == 0 }

  // Nobody is taken to have left through a closed lane.
  claim every i, minute in minutes {
    if minute.is_closed { added(result[i].exits) == 0 }
  }

  // Nobody is invented, who would join and leave again without being needed.
  claim any turn in 0..result.size + 1 { turns_at(result, turn) }

  // Counts that already add up are left alone.
  spec raw_lengths = raw_queue_lengths(minutes)
  claim if raw_lengths.all(length => length >= 0) and (not ends_empty or raw_lengths.last() == 0) {
    every minute in result { added(minute.entries) == 0 and added(minute.exits) == 0 }
  }

  size = minutes.size
  lengths = raw_queue_lengths(minutes)
  entries_before = missed_entries(minutes, lengths)
  exits_after = if ends_empty { missed_exits(minutes, lengths) } else { List.filled(size + 1, 0) }

  // Entries are only added before the raw length's lowest point.
  spec lowest = lengths.find_min_by(length => length) else 0
  prove every i in lowest..size + 1 { entries_before[i] == -lengths[lowest] }

  // Exits are only added after it.
  prove every i in 0..lowest + 1 {
    exits_after[i] == if ends_empty { lengths[size] - lengths[lowest] } else { 0 }
  }

  List.filled_by(size, i => CorrectedMinute {
    entries: with_correction(minutes[i].entries, entries_before[i + 1] - entries_before[i]),
    exits: with_correction(minutes[i].exits, exits_after[i] - exits_after[i + 1]),
    queue_length: lengths[i + 1] + entries_before[i + 1] - (exits_after[0] - exits_after[i + 1]),
  })
}

fn with_correction(raw: RawCount, missed: Int) -> Count {
  Count {
    raw: raw.people,
    correction: raw.allowance + missed,
    allowance: raw.allowance,
    corrected: raw.with_allowance() + missed,
    silent_seconds: raw.silent_seconds,
  }
}

// Returns the entries less the exits so far, at the start and then after each minute.
fn raw_queue_lengths(minutes: [RawMinute]) -> List<Int> {
  claim result.size == minutes.size + 1 and result[0] == 0
  claim every i, minute in minutes {
    result[i + 1] == result[i] + minute.entries.with_allowance() - minute.exits.with_allowance()
  }

  var lengths: List<Int> = [0]
  for i, minute in minutes {
    lengths.push(lengths[i] + minute.entries.with_allowance() - minute.exits.with_allowance())
  }

  lengths
}

// Returns how many entries were missed before each of the raw lengths.
fn missed_entries(minutes: [RawMinute], lengths: [Int]) -> List<Int> {
  require lengths.size == minutes.size + 1, lengths[0] == 0
  claim result.size == lengths.size and result[0] == 0 and result.is_sorted()
  claim every i, length in lengths { result[i] >= -length }
  claim any length in lengths { result[minutes.size] == -length }

  spread(minutes.map(minute => minute.entries), lengths.map(length => -length))
}

// Returns how many exits were missed after each of the raw lengths, if the queue ends empty. When
// time is played backward from there, the lanes are the way in, so the same method serves.
fn missed_exits(minutes: [RawMinute], lengths: [Int]) -> List<Int> {
  require lengths.size == minutes.size + 1
  proved require can_end_empty(minutes),
    every i, minute in minutes {
      lengths[i + 1] == lengths[i] + minute.entries.with_allowance() - minute.exits.with_allowance()
    }

  claim result.size == lengths.size and result[minutes.size] == 0
  claim every i in 0..result.size {
    every j in i..result.size { result[i] >= result[j] }
  }

  claim every i, length in lengths { result[i] >= lengths[minutes.size] - length }
  claim any length in lengths { result[0] == lengths[minutes.size] - length }
  claim every i, minute in minutes {
    if minute.is_closed { result[i] == result[i + 1] }
  }

  shortfalls = lengths.reversed().map(length => lengths[minutes.size] - length)
  var missed = spread(minutes.reversed().map(minute => minute.exits), shortfalls).reversed()

  // None are put in a closure that the stretch ends with.
  spec closing = (minutes.find_last_where(minute => not minute.is_closed) else -1) + 1
  prove every i in closing..minutes.size {
    lengths[i] == lengths[i + 1] and weighs_nothing(minutes[i].exits)
  }

  prove every i in closing..minutes.size + 1 { lengths[i] == lengths[minutes.size] }
  prove every i in closing..minutes.size + 1 { missed[i] == 0 }

  // Anyone who would have left while the lanes were closed waits until one opens.
  for i, minute in minutes {
    if minute.is_closed { missed[i + 1] = missed[i] }
  }

  missed
}

// Returns a running total of the people that one side missed, given that it missed at least
// `shortfalls[i]` in the first i minutes. The worst shortfall is shared among the minutes that led
// up to it, and people are moved earlier where a lesser one needs them.
fn spread(side: [RawCount], shortfalls: [Int]) -> List<Int> {
  require shortfalls.size == side.size + 1, shortfalls[0] == 0
  claim result.size == shortfalls.size and result[0] == 0 and result.is_sorted()
  claim every i, shortfall in shortfalls { result[i] >= shortfall }
  claim shortfalls.has(result[side.size])
  claim every end in 0..side.size + 1 {
    if every i in 0..end { weighs_nothing(side[i]) and shortfalls[i + 1] <= 0 } { result[end] == 0 }
  }

  worst = shortfalls.find_max_by(shortfall => shortfall) else never
  due = share_out(shortfalls[worst], side, worst)

  var missed: List<Int> = [0]
  for i in 0..side.size {
    invariant missed.size == i + 1 and shortfalls[min(i, worst)] <= missed[i] <= shortfalls[worst]

    missed.push(max(missed[i], max(due[min(i + 1, worst)], shortfalls[i + 1])))
  }

  missed
}

// Shares some people among the first `minutes` of a stretch, and returns the running total. They go
// by weight, unless silent time would get fewer than pass in it at the usual flow. Then it gets
// that many, or all that there are, and the rest go by count.
//
// It takes two flows, because neither would do alone. The weights rest on the average flow, and
// only give proportions. They let a gap that was busier than usual have most of what was missed,
// but a long stretch's counts can outweigh a gap, and closed lanes and lulls dilute that average.
// The usual flow leaves those out, and gives a number of people. That's only a floor, or a busy
// gap's other people would all go in minutes that were reported in full.
fn share_out(people: Int, side: [RawCount], minutes: Size) -> List<Int> {
  require people >= 0, minutes <= side.size
  claim result.size == minutes + 1
  claim every total in result { 0 <= total <= people }
  claim every end in 0..minutes + 1 {
    if every i in 0..end { weighs_nothing(side[i]) } { result[end] == 0 }
  }

  counts = side[..minutes].map(count => count.with_allowance())
  silences = side[..minutes].map(count => Int(count.silent_seconds))
  per_second = silent_second_weight(side[..minutes])
  weights = List.filled_by(minutes, i => counts[i] + per_second * silences[i])
  by_weight = running_shares(people, weights)

  // Silent time's share has to be enough, and still be enough once it's rounded to whole people.
  least = min(people, people_at_usual_flow(side, silences.sum()))
  is_enough = i128(people) * per_second * silences.sum() >= i128(least) * weights.sum()
  var rounded = 0
  for i, silence in silences {
    if silence > 0 { rounded += by_weight[i + 1] - by_weight[i] }
  }

  if is_enough and rounded >= least { return by_weight }

  by_silence = running_shares(least, silences)
  by_count = running_shares(people - least, counts)
  List.filled_by(minutes + 1, i => by_silence[i] + by_count[i])
}

// Returns how many of the people are due before each weight, and then after the last.
fn running_shares(people: Int, weights: [Int]) -> List<Int> {
  require people >= 0
  claim result.size == weights.size + 1
  claim every total in result { 0 <= total <= people }
  claim every end in 0..weights.size + 1 {
    if every i in 0..end { weights[i] == 0 } { result[end] == 0 }
  }

  whole_weight = weights.sum()
  var totals: List<Int> = [0], weight_so_far = 0
  for weight in weights {
    weight_so_far += weight
    totals.push(share(people, weight_so_far, whole_weight))
  }

  totals
}

// A side that counted nobody and was never silent has no weight. It gets no shares, and so its
// people are added only as the other side counts them.
fn share(people: Int, weight: Int, whole_weight: Int) -> Int {
  require people >= 0, 0 <= weight <= whole_weight
  claim 0 <= result <= people and (weight > 0 or result == 0)

  if whole_weight == 0 { return 0 }
  people.mul_div(weight, whole_weight, :half_even) else never
}

// A working counter is taken to miss one person for this many that it counts. That only decides
// how an error is shared between silent time and the rest, and not how large it is.
const counted_per_miss = 50

// A weight says how likely a missed person is to belong somewhere, and a counted person's is 1. A
// silent counter misses everyone, so a silent second weighs `counted_per_miss` times the people
// that its side counted per reported second, closed lanes included.
//
// That's rounded up to a whole number for each second, so a silent minute weighs at least 60. At a
// quiet checkpoint, that's far more than its flow would give. With one lane taking 2 a minute
// beside 19 closed ones, it would otherwise weigh 5.
fn silent_second_weight(side: [RawCount]) -> Size {
  heard_seconds = side.sum(count => Int(count.heard_seconds))
  people = side.sum(count => count.with_allowance())
  if people == 0 or heard_seconds == 0 { return 1 }
  (counted_per_miss * people).ceil_div(heard_seconds)
}

// Returns how many people would pass one counter in some seconds, rounded up.
fn people_at_usual_flow(side: [RawCount], seconds: Int) -> Size {
  busy = side.filter(count => count.people > 0)
  if busy.is_empty() { return 0 }

  people = busy.sum(count => count.with_allowance())
  open_seconds = busy.sum(count => count.flow_seconds())
  people.mul_div(seconds, open_seconds, :ceiling) else panic("a counter was open to count them")
}
