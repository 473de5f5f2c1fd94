// Corrects the counts of a stretch of minutes that began with an empty queue.
//
// Counters miss people and don't invent them, so a correction only adds people, and adds as few as
// will explain the counts.

// What all the entrances, or all the lanes, reported for one minute.
pub data Seen { people: Size, silent_seconds: Size = 0 }

pub data RawMinute { entries: Seen, exits: Seen }

// The people who passed all the entrances, or all the lanes, in one minute.
pub data Count {
  // The people that the counters reported.
  raw: Int,
  // The people that they're thought to have missed.
  correction: Int,
  corrected: Int,
  // The time that no report covers, added up over the counters.
  silent_seconds: Int,
}

pub data CorrectedMinute {
  entries: Count,
  exits: Count,
  // The people in the queue as the minute ends.
  queue_length: Int,
}

pub spec fn adds_up(count: Count) -> Bool {
  count.raw >= 0 and count.correction >= 0 and count.raw + count.correction == count.corrected
}

pub spec fn is_sound(minute: CorrectedMinute) -> Bool {
  minute.queue_length >= 0 and adds_up(minute.entries) and adds_up(minute.exits)
}

// More exits than entries always show that the entrances missed people. More entries than exits may
// just be a queue, so they're only put down to the lanes if the stretch `ends_empty`.
pub fn correct(minutes: [RawMinute], ends_empty: Bool) -> List<CorrectedMinute> {
  size = minutes.size
  lengths = raw_queue_lengths(minutes)
  entries_before = spread(minutes.map(minute => minute.entries), lengths.map(length => -length))

  // Played backward from an empty queue, the lanes are the way in, so the same method serves.
  exits_after = if ends_empty {
    shortfalls = lengths.reversed().map(length => lengths[size] - length)
    spread(minutes.reversed().map(minute => minute.exits), shortfalls).reversed()
  } else {
    List.filled(size + 1, 0)
  }

  List.filled_by(size, i => CorrectedMinute {
    entries: with_correction(minutes[i].entries, entries_before[i + 1] - entries_before[i]),
    exits: with_correction(minutes[i].exits, exits_after[i] - exits_after[i + 1]),
    queue_length: lengths[i + 1] + entries_before[i + 1] - (exits_after[0] - exits_after[i + 1]),
  })
}

fn with_correction(seen: Seen, correction: Int) -> Count {
  Count {
    raw: seen.people,
    correction,
    corrected: seen.people + correction,
    silent_seconds: seen.silent_seconds,
  }
}

// Returns the entries less the exits so far, at the start and then after each minute.
fn raw_queue_lengths(minutes: [RawMinute]) -> List<Int> {
  var lengths: List<Int> = [0]
  for i, minute in minutes {
    lengths.push(lengths[i] + minute.entries.people - minute.exits.people)
  }

  lengths
}

// Returns a running total of the people that one side missed, given that it missed at least
// `shortfalls[i]` in the first i minutes. The worst shortfall is shared among the minutes that led
// up to it, and people are moved earlier where a lesser one needs them.
fn spread(side: [Seen], shortfalls: [Int]) -> List<Int> {
  require shortfalls.size == side.size + 1

  worst = shortfalls.find_max_by(shortfall => shortfall) else never
  whole_weight = side[..worst].sum(miss_weight)

  var missed: List<Int> = [0], weight = 0
  for i, seen in side {
    if i < worst { weight += miss_weight(seen) }
    due = share(shortfalls[worst], weight, whole_weight)
    missed.push(max(missed[i], max(due, shortfalls[i + 1])))
  }

  missed
}

// A side that saw nobody and was never silent has no weight. It gets no shares, and so its people
// are added only as the other side sees them.
fn share(people: Int, weight: Int, whole_weight: Int) -> Int {
  require people >= 0, 0 <= weight <= whole_weight

  if whole_weight == 0 { return 0 }
  people.mul_div(weight, whole_weight, :half_even) else never
}

// A counter sees very roughly one person in ten seconds, and misses one in fifty while it works. So
// a second of silence hides about as many people as are missed among five who are counted.
const silent_second_weight = 5

// How likely a missed person is to belong to this minute, compared with the others.
fn miss_weight(seen: Seen) -> Int { seen.people + silent_second_weight * seen.silent_seconds }
