fn counted(pairs: [(u8, u8)]) -> List<RawMinute> {
  pairs.map(((entered, left)) => RawMinute {
    entries: RawCount { people: entered, heard_seconds: 60 },
    exits: RawCount { people: left, heard_seconds: 60 },
  })
}

fn corrections(minutes: [RawMinute], ends_empty: Bool) -> List<(Int, Int)> {
  correct(minutes, ends_empty).map(minute => (minute.entries.correction, minute.exits.correction))
}

expect correct([], true).is_empty()

test "people left over in an empty queue are spread over the exits, by how busy those were" {
  minutes = counted([(66, 0), (0, 10), (0, 20), (0, 30), (0, 0)])
  expect corrections(minutes, true) == [(0, 0), (0, 1), (0, 2), (0, 3), (0, 0)]
}

test "people left over are still queueing until the queue is known to be empty" {
  minutes = correct(counted([(66, 0), (0, 60)]), false)
  expect minutes.map(minute => minute.queue_length) == [66, 6]
}

test "extra exits are spread over the entries before them, and not those after" {
  minutes = counted([(10, 0), (20, 0), (0, 33), (50, 50)])
  expect corrections(minutes, each(true, false)) == [(1, 0), (2, 0), (0, 0), (0, 0)]
}

test "both sides can have missed people in one stretch" {
  minutes = counted([(10, 12), (20, 0), (0, 17)])
  expect corrections(minutes, true) == [(2, 0), (0, 0), (0, 3)]
}

test "an exit isn't added before there's someone to leave" {
  minutes = counted([(91, 90), (19, 10)])
  expect corrections(minutes, true) == [(0, 1), (0, 9)]
}

test "a side that counted nobody gets its people when the other side counted them" {
  expect corrections(counted([(0, 0), (2, 0), (0, 0)]), true) == [(0, 0), (0, 2), (0, 0)]
  expect corrections(counted([(0, 0), (0, 2), (0, 0)]), true) == [(0, 0), (2, 0), (0, 0)]
}

test "the error goes first where a counter was silent" {
  var minutes = counted([(40, 10), (0, 0), (0, 10)])
  minutes[1].exits = RawCount { people: 0, heard_seconds: 0, silent_seconds: 60 }
  expect corrections(minutes, true) == [(0, 0), (0, 20), (0, 0)]
}

test "a busier counter's silence hides more people" {
  var minutes = counted([(200, 200), (0, 0), (200, 200), (0, 200)])
  minutes[1].entries = RawCount { people: 0, heard_seconds: 0, silent_seconds: 60 }
  expect corrections(minutes, true) == [(0, 0), (200, 0), (0, 0), (0, 0)]

  // Beyond the usual flow, its share goes by weight.
  minutes[3].exits.people = 400
  expect corrections(minutes, true) == [(11, 0), (378, 0), (11, 0), (0, 0)]
}

const unheard = RawCount { people: 0, heard_seconds: 0, silent_seconds: 60 }

test "silent time gets the usual flow as far as there are people, and the rest go by count" {
  var minutes = counted([(10, 0); 202])
  minutes[200].entries = unheard

  // By weight the gap has 540 parts in 2,550, which is more than its usual 10 from 48 people on.
  for (missed, in_gap, early) in [
    (4, 4, 0),
    (10, 10, 0),
    (30, 10, 10),
    (50, 11, 20),
    (100, 22, 39),
  ] {
    minutes[201].exits.people = 2010 + missed
    added = corrections(minutes, false).map(pair => pair.0)
    expect added[200] == in_gap and added.sum() == missed
    expect added[..100].sum() == early
  }
}

test "the usual flow is of the whole stretch, and is rounded up" {
  // The door's flow is 2 a minute before the gap, and a little over 3 once the end is counted.
  var minutes = counted([(2, 2); 202])
  minutes[200] = RawMinute { entries: unheard, exits: RawCount { people: 6, heard_seconds: 60 } }
  minutes[201].entries.people = 210
  expect corrections(minutes, false)[200] == (4, 0)
}

test "rounding doesn't take a gap below the usual flow" {
  // By weight, the running total is 1.5 before the gap and 2.5 after it, and both round to 2.
  var minutes = counted([(1, 0); 121])
  minutes[90].entries = unheard
  minutes[120].exits.people = 123
  expect corrections(minutes, false)[90] == (1, 0)
}

test "a gap's people still move earlier where the queue would go negative" {
  var minutes = counted([(10, 13), (0, 7)])
  minutes[1].entries = unheard
  expect corrections(minutes, each(true, false)) == [(3, 0), (7, 0)]
}

test "silent time gets the larger of its two shares" (door: [u8?], missed: u16) {
  // Everyone leaves in one last minute, so no share has to move.
  var minutes = counted(door.map(people => (people else 0, u8(0))) + [(0, 0)])
  for i, people in door {
    if people is none { minutes[i].entries = unheard }
  }

  counts = door.filter_map(people => people.map(count => Int(count)))
  (total, gaps) = (counts.sum(), door.size - counts.size)
  minutes[door.size].exits.people = total + missed
  if total == 0 { return }

  weight = F64((50 * total).ceil_div(60 * counts.size + 60) * 60 * gaps)
  usual = (total * gaps).ceil_div(counts.count(count => count > 0))
  in_gaps = max(F64(missed) * weight / (weight + F64(total)), F64(min(usual, Int(missed))))

  // Each of the two running totals is rounded, by up to half a person.
  var expected = 0.0, added = 0, added_to_gaps = 0
  for i, (entries, _) in corrections(minutes, false)[..door.size] {
    added += entries
    if door[i] is none { added_to_gaps += entries }
    expected += match door[i] {
      some(people) => (F64(missed) - in_gaps) * F64(people) / F64(total)
      none => in_gaps / F64(gaps)
    }

    expect (F64(added) - expected).abs() <= 1.000001
  }

  expect added_to_gaps >= min(usual, Int(missed))
}

test "silence still counts on a side that counted few people or none" {
  // Without it, the missed entries would all go in the last minute, as the exits were counted.
  var minutes = counted([(0, 0); 100])
  minutes[0].entries = RawCount { people: 0, heard_seconds: 0, silent_seconds: 60 }
  minutes[99].entries.people = each(0, 1)
  minutes[99].exits.people = minutes[99].entries.people + 5
  expect corrections(minutes, true)[0] == (5, 0)
}

test "the fewest people are added that keep the queue from going negative" (
  pairs: [(u8, u8)],
  ends_empty: Bool,
) {
  var raw_length = 0, lowest = 0, length = 0, added = 0
  for i, minute in correct(counted(pairs), ends_empty) {
    raw_length += Int(pairs[i].0) - pairs[i].1
    lowest = min(lowest, raw_length)
    length += minute.entries.corrected - minute.exits.corrected
    added += minute.entries.correction
    expect minute.queue_length == length and length >= 0
  }

  expect added == -lowest
  expect length == if ends_empty { 0 } else { raw_length + added }
}
