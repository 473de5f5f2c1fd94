fn lane_report(from: Int, until: Int, people: Int) -> Report {
  Report { counter: "lane", from, until, people }
}

test "a report that spans minutes is divided among them" {
  var lane = Counter("lane", true, 600)
  lane.record(lane_report(630, 750, 8))
  expect lane.people_by_minute == [2, 4, 2]
  expect [0, 1, 2, 3].map(minute => lane.silent_seconds_in(minute)) == [30, 0, 30, 60]
}

test "a gap can be filled later, but only once" {
  var lane = Counter("lane", true, 0)
  lane.record(lane_report(40, 60, 1))
  lane.record(lane_report(0, 20, 2))
  expect lane.record(lane_report(19, 40, 4)) fails :overlap
  expect lane.record(lane_report(20, 41, 4)) fails :overlap
  lane.record(lane_report(20, 40, 4))
  expect lane.record(lane_report(20, 40, 4)) fails :overlap
  expect lane.people_in(0) == 7 and lane.silent_seconds_in(0) == 0
}

test "closed time is counted by the minute, in whatever order it's reported" {
  var lane = Counter("lane", true, 600)
  for (from, until, people) in [(700, 790, 0), (630, 670, 0), (670, 700, 1)] {
    lane.record(Report { ..lane_report(from, until, people), is_closed: true })
  }

  expect [0, 1, 2, 3, 4].map(minute => lane.closed_seconds_in(minute)) == [30, 30, 60, 10, 0]
  lane.forget(2)
  expect [0, 1, 2].map(minute => lane.closed_seconds_in(minute)) == [60, 10, 0]
}

test "impossible reports are refused" {
  var lane = Counter("lane", true, 60)
  expect lane.record(lane_report(each(-1, Int.min_value()), 70, 1)) fails :bad_time
  expect lane.record(lane_report(60, Int.max_value(), 1)) fails :bad_time
  expect lane.record(lane_report(70, each(69, 70), 1)) fails :bad_interval
  expect lane.record(lane_report(60, 70, each(-1, 1_000_001))) fails :bad_count
  expect lane.record(lane_report(59, 70, 1)) fails :too_late
  lane.record(lane_report(60, 70, 1_000_000))
}

test "each minute gets its share of a report, to within a person" (
  from: u8,
  length: u8,
  people: u16,
) {
  until = Int(from) + length + 1
  var lane = Counter("lane", true, 0)
  lane.record(lane_report(from, until, people))
  for minute in 0..10 {
    covered = max(0, min(until, 60 * minute + 60) - max(Int(from), 60 * minute))
    expect lane.silent_seconds_in(minute) == 60 - covered
    expect (lane.people_in(minute) * (until - from) - people * covered).abs() <= until - from
    expect covered > 0 or lane.people_in(minute) == 0
  }
}
