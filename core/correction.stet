// Corrects the counts of a stretch of minutes that began with an empty queue.
//
// Counters miss people and don't invent them, so a correction only adds people, and adds as few as
// will explain the counts.

// What all the entrances, or all the lanes, reported for one minute. The seconds are added up over
// the counters.
pub data Seen { people: Size, heard_seconds: Size, silent_seconds: Size = 0 }

pub data RawMinute {
  entries: Seen,
  exits: Seen,
  // Every lane was closed all through it, so nobody can have left.
  is_closed: Bool = false,
}

// The people who passed all the entrances, or all the lanes, in one minute.
pub data Count {
  // The people that the counters reported.
  raw: Int,
  // The people that they're thought to have missed.
  correction: Int,
  corrected: Int,
  // The time that no report covers, added up over the counters.
  silent_seconds: Int,
}

pub data CorrectedMinute {
  entries: Count,
  exits: Count,
  // The people in the queue as the minute ends.
  queue_length: Int,
}

pub spec fn adds_up(count: Count) -> Bool {
  count.raw >= 0 and count.correction >= 0 and count.raw + count.correction == count.corrected
}

pub spec fn is_sound(minute: CorrectedMinute) -> Bool {
  minute.queue_length >= 0 and adds_up(minute.entries) and adds_up(minute.exits)
}

// Whether each length follows from the one before and the corrected counts, starting from nobody.
pub spec fn lengths_follow(minutes: [CorrectedMinute]) -> Bool {
  every i, minute in minutes {
    before = if i == 0 { 0 } else { minutes[i - 1].queue_length }
    minute.queue_length == before + minute.entries.corrected - minute.exits.corrected
  }
}

// Whether the queue is empty after `turn` minutes, with entries only added before then and exits
// only after. Any fewer entries would make it negative there.
pub spec fn turns_at(minutes: [CorrectedMinute], turn: Int) -> Bool {
  (minutes.get(turn - 1)?.queue_length else 0) == 0 and every i, minute in minutes {
    if i < turn { minute.exits.correction == 0 } else { minute.entries.correction == 0 }
  }
}

// More exits than entries always show that the entrances missed people. More entries than exits may
// just be a queue, so they're only put down to the lanes if the stretch `ends_empty`.
pub fn correct(minutes: [RawMinute], ends_empty: Bool) -> List<CorrectedMinute> {
  proved require if ends_empty { minutes.last()?.is_closed != true }
  claim result.size == minutes.size
  claim every minute in result { is_sound(minute) }
  claim lengths_follow(result)
  claim every i, minute in minutes {
    result[i].entries.raw == minute.entries.people and result[i].exits.raw == minute.exits.people
  }

  claim every i, minute in minutes {
    result[i].entries.silent_seconds == minute.entries.silent_seconds
      and result[i].exits.silent_seconds == minute.exits.silent_seconds
  }

  // No error is left over for the next stretch.
  claim if ends_empty and result.last() is some(last) { last.queue_length == 0 }

  // Nobody is taken out of the queue without evidence.
  claim ends_empty or every minute in result { minute.exits.correction == 0 }

  // Nobody is taken to have left through a closed lane.
  claim every i, minute in minutes {
    if minute.is_closed { result[i].exits.correction == 0 }
  }

  // Nobody is invented, who would join and leave again without being needed.
  claim any turn in 0..result.size + 1 { turns_at(result, turn) }

  // Counts that already add up are left alone.
  spec raw_lengths = raw_queue_lengths(minutes)
  claim if raw_lengths.all(length => length >= 0) and (not ends_empty or raw_lengths.last() == 0) {
    every minute in result {
      minute.entries.correction == 0 and minute.exits.correction == 0
    }
  }

  size = minutes.size
  lengths = raw_queue_lengths(minutes)
  entries_before = missed_entries(minutes, lengths)
  exits_after = if ends_empty { missed_exits(minutes, lengths) } else { List.filled(size + 1, 0) }

  // Entries are only added before the raw length's lowest point.
  spec lowest = lengths.find_min_by(length => length) else 0
  prove every i in lowest..size + 1 { entries_before[i] == -lengths[lowest] }

  // Exits are only added after it.
  prove every i in 0..lowest + 1 {
    exits_after[i] == if ends_empty { lengths[size] - lengths[lowest] } else { 0 }
  }

  List.filled_by(size, i => CorrectedMinute {
    entries: with_correction(minutes[i].entries, entries_before[i + 1] - entries_before[i]),
    exits: with_correction(minutes[i].exits, exits_after[i] - exits_after[i + 1]),
    queue_length: lengths[i + 1] + entries_before[i + 1] - (exits_after[0] - exits_after[i + 1]),
  })
}

fn with_correction(seen: Seen, correction: Int) -> Count {
  Count {
    raw: seen.people,
    correction,
    corrected: seen.people + correction,
    silent_seconds: seen.silent_seconds,
  }
}

// Returns the entries less the exits so far, at the start and then after each minute.
fn raw_queue_lengths(minutes: [RawMinute]) -> List<Int> {
  claim result.size == minutes.size + 1 and result[0] == 0
  claim every i, minute in minutes {
    result[i + 1] == result[i] + minute.entries.people - minute.exits.people
  }

  var lengths: List<Int> = [0]
  for i, minute in minutes {
    lengths.push(lengths[i] + minute.entries.people - minute.exits.people)
  }

  lengths
}

// Returns how many entries were missed before each of the raw lengths.
fn missed_entries(minutes: [RawMinute], lengths: [Int]) -> List<Int> {
  require lengths.size == minutes.size + 1, lengths[0] == 0
  claim result.size == lengths.size and result[0] == 0 and result.is_sorted()
  claim every i, length in lengths { result[i] >= -length }
  claim any length in lengths { result[minutes.size] == -length }

  spread(minutes.map(minute => minute.entries), lengths.map(length => -length))
}

// Returns how many exits were missed after each of the raw lengths, if the queue ends empty. When
// time is played backward from there, the lanes are the way in, so the same method serves.
fn missed_exits(minutes: [RawMinute], lengths: [Int]) -> List<Int> {
  require lengths.size == minutes.size + 1
  proved require minutes.last()?.is_closed != true
  claim result.size == lengths.size and result[minutes.size] == 0
  claim every i in 0..result.size {
    every j in i..result.size { result[i] >= result[j] }
  }

  claim every i, length in lengths { result[i] >= lengths[minutes.size] - length }
  claim any length in lengths { result[0] == lengths[minutes.size] - length }
  claim every i, minute in minutes {
    if minute.is_closed { result[i] == result[i + 1] }
  }

  shortfalls = lengths.reversed().map(length => lengths[minutes.size] - length)
  var missed = spread(minutes.reversed().map(minute => minute.exits), shortfalls).reversed()

  // Anyone who would have left while the lanes were closed waits until one opens.
  for i, minute in minutes {
    if minute.is_closed { missed[i + 1] = missed[i] }
  }

  missed
}

// Returns a running total of the people that one side missed, given that it missed at least
// `shortfalls[i]` in the first i minutes. The worst shortfall is shared among the minutes that led
// up to it, and people are moved earlier where a lesser one needs them.
fn spread(side: [Seen], shortfalls: [Int]) -> List<Int> {
  require shortfalls.size == side.size + 1, shortfalls[0] == 0
  claim result.size == shortfalls.size and result[0] == 0 and result.is_sorted()
  claim every i, shortfall in shortfalls { result[i] >= shortfall }
  claim shortfalls.has(result[side.size])

  worst = shortfalls.find_max_by(shortfall => shortfall) else never
  weights = miss_weights(side[..worst])
  whole_weight = weights.sum()

  var missed: List<Int> = [0], weight = 0
  for i in 0..side.size {
    invariant missed.size == i + 1 and shortfalls[min(i, worst)] <= missed[i] <= shortfalls[worst]

    if i < worst { weight += weights[i] }
    due = share(shortfalls[worst], weight, whole_weight)
    missed.push(max(missed[i], max(due, shortfalls[i + 1])))
  }

  missed
}

// A side that saw nobody and was never silent has no weight. It gets no shares, and so its people
// are added only as the other side sees them.
fn share(people: Int, weight: Int, whole_weight: Int) -> Int {
  require people >= 0, 0 <= weight <= whole_weight
  claim 0 <= result <= people

  if whole_weight == 0 { return 0 }
  people.mul_div(weight, whole_weight, :half_even) else never
}

// A working counter is taken to miss one person for this many that it counts. That only decides
// how an error is shared between silent time and the rest, and not how large it is.
const counted_per_miss = 50

// A silent counter misses everyone, who are taken to pass at the average rate of its side.
fn silent_second_weight(side: [Seen]) -> Size {
  heard_seconds = side.sum(seen => Int(seen.heard_seconds))
  people = side.sum(seen => Int(seen.people))
  if people == 0 or heard_seconds == 0 { return 1 }
  (counted_per_miss * people).ceil_div(heard_seconds)
}

// Returns how likely a missed person is to belong to each minute, compared with the others.
fn miss_weights(side: [Seen]) -> List<Int> {
  per_second = silent_second_weight(side)
  side.map(seen => seen.people + per_second * seen.silent_seconds)
}
