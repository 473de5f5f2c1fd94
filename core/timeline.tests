// Each character is a minute: a digit counts people, `x` is closed, and a space is silent.
fn drawn(door: Str, left_lane: Str, right_lane: Str) -> Timeline {
  var timeline = Timeline(["door"], ["left", "right"], 0)
  for (counter, marks) in [("door", door), ("left", left_lane), ("right", right_lane)] {
    for minute, mark in marks.bytes {
      if mark == ' ' { continue }
      (from, people) = (60 * minute, if mark == 'x' { 0 } else { Int(mark - '0') })
      timeline.record(Report { counter, from, until: from + 60, people, is_closed: mark == 'x' })
    }
  }

  timeline
}

fn empty_at(door: Str, left_lane: Str, right_lane: Str) -> Size? {
  drawn(door, left_lane, right_lane).find_empty_queue(0, door.size, 2, 3)
}

// The same, with a sighting in each of some minutes.
fn seen_empty_at(minutes: [Int], door: Str, left_lane: Str, right_lane: Str) -> Size? {
  var timeline = drawn(door, left_lane, right_lane)
  for minute in minutes { timeline.record_sighting(60 * minute + each(0, 59)) }
  timeline.find_empty_queue(0, door.size, 2, 3)
}

test "a side's counters are added up, and so is their silence" {
  expect drawn("7 ", "12", "3 ").raw_minutes(0, 2) == [
    RawMinute {
      entries: RawCount { people: 7, heard_seconds: 60 },
      exits: RawCount { people: 4, heard_seconds: 120 },
    },
    RawMinute {
      entries: RawCount { people: 0, heard_seconds: 0, silent_seconds: 60 },
      exits: RawCount { people: 2, heard_seconds: 60, silent_seconds: 60 },
    },
  ]
}

test "only a lane's closed time is counted" {
  [minute] = drawn("x", "x", "3").raw_minutes(0, 1) else panic("one minute was asked for")
  expect minute.entries == RawCount { people: 0, heard_seconds: 60 }
  expect minute.exits == RawCount { people: 3, heard_seconds: 120, closed_seconds: 60 }
}

test "a minute is only closed if every lane says so" {
  minutes = drawn("1x xxx", "xxxxxx", "xxx0 1").raw_minutes(0, 6)
  expect minutes.map(minute => minute.is_closed) == [true, true, true, false, false, false]
}

test "the queue is empty at the end of the first idle run that's long enough" {
  expect empty_at("500000", "201000", "100000") == 5
}

test "a silent counter shows nothing" {
  expect empty_at("5   ", "2000", "1000") is none
  expect empty_at("5000", "2   ", "1000") is none
  expect empty_at("5000", "2000", "10 0") is none
  expect empty_at("    ", "    ", "    ") is none
}

test "one second of silence is enough to spoil an idle run" {
  var timeline = drawn("00", "00", "0 ")
  gap = each(60..120)
  if gap > 60 {
    timeline.record(Report { counter: "right", from: 60, until: gap, people: 0 })
  }

  timeline.record(Report { counter: "right", from: gap + 1, until: 130, people: 0 })
  expect timeline.find_empty_queue(0, 2, 2, 3) is none and not timeline.is_fully_reported(1)

  timeline.record(Report { counter: "right", from: gap, until: gap + 1, people: 0 })
  expect timeline.find_empty_queue(0, 2, 2, 3) == 2 and timeline.is_fully_reported(1)
}

test "closed lanes aren't idle, but don't hide an idle one" {
  expect empty_at("5000", "xxxx", "xxxx") is none
  expect empty_at("5000", "xxxx", "4000") == 3
}

test "the queue was empty as a long closure began, even if people join early in it" {
  expect empty_at("5000", "2xxx", "1xxx") == 1
  expect empty_at("500", "2xx", "1xx") is none
  expect empty_at("5001000", "2xxxxxx", "1xxxxxx") == 1
  expect empty_at("500100", "2xxxxx", "1xxxxx") is none
}

test "silence doesn't help to make a closure long" {
  expect empty_at("500 00", "2xxxxx", "1xxxxx") is none
  expect empty_at("500000", "2xxxxx", "1xx xx") is none
  expect empty_at("5000", "2xxx", "1   ") is none
}

test "a closure begins again after a minute in which a lane was open or silent" {
  expect empty_at("5000000", "2xxxxxx", each("1xx0xxx", "1xx xxx")) == 4
}

test "a closure with nothing before it doesn't hide what comes after" {
  expect empty_at("000500", "xxxxxx", "xxx400") == 6
  expect empty_at("0005000", "xxxxxxx", "xxx4xxx") == 4
}

test "idle time and long closures are found in the order that they came" {
  expect empty_at("500000", "2xxxxx", "100xxx") == 3
  expect empty_at("500000", "2xxxxx", "1xxx00") == 1
}

test "the queue was empty as the minute of a sighting began, whatever is silent" {
  expect seen_empty_at([2], "555", "222", "111") == 2
  expect seen_empty_at([3], "555", "222", "   ") == 3
  expect seen_empty_at([3], "   ", "   ", "   ") == 3
  expect seen_empty_at([0, 4], "555", "222", "111") is none
}

test "the earliest evidence is found, of any kind" {
  expect seen_empty_at([3, 1], "555", "222", "111") == 1
  expect seen_empty_at([2], "5000", "2000", "1000") == 2
  expect seen_empty_at([4], "5000", "2000", "1000") == 3
  expect seen_empty_at([1], "55000", "22xxx", "11xxx") == 1
  expect seen_empty_at([2], "5000", "2xxx", "1xxx") == 1
}

test "a sighting during a closure that isn't long ends the stretch" {
  expect seen_empty_at([2, 3], "500", "2xx", "1xx") == 2
  expect seen_empty_at([2], "50000", "2xx00", "1xx00") == 2
  expect seen_empty_at([2], "500000", "2x0xxx", "1xxxxx") == 2
  expect seen_empty_at([2], "5 1", "2xx", "1xx") == 2
  expect seen_empty_at([2], "0000", "xxxx", "xxxx") == 2
}

test "a sighting shows nothing while someone who joined during a closure has had no way out" {
  expect seen_empty_at([2, 3], "510", "2xx", "1xx") is none
  expect seen_empty_at([1], "1", "x", "x") is none
  expect seen_empty_at([2, 3], "510", "2xx", each("1x0", "1x ")) == 3
}

test "a sighting after a closed minute waits for its own, and any lane's count in that undoes it" {
  expect seen_empty_at([2], "50", "2x", "1x") is none
  expect seen_empty_at([2], "500", "2xx", each("1x0", "1x ")) == 2
  expect seen_empty_at([2], "500", "2x1", "1xx") is none
  expect seen_empty_at([2], "500", "2x ", "1x1") is none
  expect seen_empty_at([2, 3], "500", "2x1", "1xx") == 3
  expect seen_empty_at([2], "500", "2x1", each("101", "1 1")) == 2
}

// Reports nobody from one second of the second minute up to another.
fn Timeline.stand_still(edit self, counter: Str, from: Int, until: Int, is_closed: Bool) {
  if from == until { return }
  @record(Report { counter, from: 60 + from, until: 60 + until, people: 0, is_closed })
}

test "a lane that's closed for one second of a minute isn't idle in it" {
  var timeline = drawn("00", "xx", "0 ")
  second = each(0..60)
  is_closed = each(true, false)
  timeline.stand_still("right", 0, second, is_closed: false)
  timeline.stand_still("right", second, second + 1, is_closed)
  timeline.stand_still("right", second + 1, 60, is_closed: false)
  expect timeline.find_empty_queue(0, 2, 2, 3) == if is_closed { none } else { 2 }
}

test "lanes can take turns by the minute, but not within one" {
  expect empty_at("00", "0x", "x0") == 2

  var timeline = drawn("00", "0 ", "0 ")
  handover = each(1, 30, 59)
  for (lane, is_first) in [("left", true), ("right", false)] {
    timeline.stand_still(lane, 0, handover, is_closed: not is_first)
    timeline.stand_still(lane, handover, 60, is_closed: is_first)
  }

  expect timeline.find_empty_queue(0, 2, 2, 3) is none
}

test "being closed means nothing on an entrance, or on a report that counted people" {
  expect empty_at("xx", "00", "xx") == 2

  var timeline = drawn("00", "00", "0 ")
  timeline.record(Report { counter: "right", from: 60, until: 120, people: 1, is_closed: true })
  expect timeline.find_empty_queue(0, 2, 2, 3) is none
}

test "lanes that take nobody while people arrive aren't idle" {
  expect empty_at("5111", "2000", "1000") is none
}

test "no part of a long report that counted someone is idle" {
  var timeline = drawn("000000", "000000", "")
  timeline.record(Report { counter: "right", from: 0, until: 360, people: 1 })
  expect timeline.find_empty_queue(0, 6, 2, 3) is none
}

test "forgetting minutes keeps the later ones" {
  var timeline = drawn("12300", "01200", "00000")
  later = copy timeline.raw_minutes(0, 5)[2..]
  expect timeline.raw_minutes(2, 3) == later and timeline.find_empty_queue(2, 3, 2, 3) == 3
  timeline.forget(2)
  expect timeline.raw_minutes(0, 3) == later and timeline.find_empty_queue(0, 3, 2, 3) == 3
  expect timeline.time_of(0) == 120
}

test "forgetting minutes keeps just the later sightings" {
  var timeline = drawn("5555", "2222", "1111")
  for time in [60, 120, 200] { timeline.record_sighting(time) }
  timeline.forget(2)
  expect timeline.sighted.keys() == [180] and timeline.find_empty_queue(0, 2, 2, 3) == 1
  expect timeline.record_sighting(119) fails :too_late
}
