fn counted(pairs: [(u8, u8)]) -> List<RawMinute> {
  pairs.map(((entered, left)) => RawMinute {
    entries: Seen { people: entered, heard_seconds: 60 },
    exits: Seen { people: left, heard_seconds: 60 },
  })
}

fn corrections(minutes: [RawMinute], ends_empty: Bool) -> List<(Int, Int)> {
  correct(minutes, ends_empty).map(minute => (minute.entries.correction, minute.exits.correction))
}

expect correct([], true).is_empty()

test "people left over in an empty queue are spread over the exits, by how busy those were" {
  minutes = counted([(66, 0), (0, 10), (0, 20), (0, 30), (0, 0)])
  expect corrections(minutes, true) == [(0, 0), (0, 1), (0, 2), (0, 3), (0, 0)]
}

test "people left over are still queueing until the queue is known to be empty" {
  minutes = correct(counted([(66, 0), (0, 60)]), false)
  expect minutes.map(minute => minute.queue_length) == [66, 6]
}

test "extra exits are spread over the entries before them, and not those after" {
  minutes = counted([(10, 0), (20, 0), (0, 33), (50, 50)])
  expect corrections(minutes, each(true, false)) == [(1, 0), (2, 0), (0, 0), (0, 0)]
}

test "both sides can have missed people in one stretch" {
  minutes = counted([(10, 12), (20, 0), (0, 17)])
  expect corrections(minutes, true) == [(2, 0), (0, 0), (0, 3)]
}

test "an exit isn't added before there's someone to leave" {
  minutes = counted([(91, 90), (19, 10)])
  expect corrections(minutes, true) == [(0, 1), (0, 9)]
}

test "a side that saw nobody gets its people when the other side saw them" {
  expect corrections(counted([(0, 0), (2, 0), (0, 0)]), true) == [(0, 0), (0, 2), (0, 0)]
  expect corrections(counted([(0, 0), (0, 2), (0, 0)]), true) == [(0, 0), (2, 0), (0, 0)]
}

test "the error goes first where a counter was silent" {
  var minutes = counted([(40, 10), (0, 0), (0, 10)])
  minutes[1].exits = Seen { people: 0, heard_seconds: 0, silent_seconds: 60 }
  expect corrections(minutes, true) == [(0, 0), (0, 20), (0, 0)]
}

test "a busier counter's silence hides more people" {
  var minutes = counted([(200, 200), (0, 0), (200, 200), (0, 200)])
  minutes[1].entries = Seen { people: 0, heard_seconds: 0, silent_seconds: 60 }
  expect corrections(minutes, true) == [(6, 0), (188, 0), (6, 0), (0, 0)]
}

test "silence still counts on a side that saw few people or none" {
  // Without it, the missed entries would all go in the last minute, as the exits were seen.
  var minutes = counted([(0, 0); 100])
  minutes[0].entries = Seen { people: 0, heard_seconds: 0, silent_seconds: 60 }
  minutes[99].entries.people = each(0, 1)
  minutes[99].exits.people = minutes[99].entries.people + 5
  expect corrections(minutes, true)[0] == (5, 0)
}

test "the fewest people are added that keep the queue from going negative" (
  pairs: [(u8, u8)],
  ends_empty: Bool,
) {
  var raw_length = 0, lowest = 0, length = 0, added = 0
  for i, minute in correct(counted(pairs), ends_empty) {
    raw_length += Int(pairs[i].0) - pairs[i].1
    lowest = min(lowest, raw_length)
    length += minute.entries.corrected - minute.exits.corrected
    added += minute.entries.correction
    expect minute.queue_length == length and length >= 0
  }

  expect added == -lowest
  expect length == if ends_empty { 0 } else { raw_length + added }
}
