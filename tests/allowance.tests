// How provisional estimates allow for the usual miscount.

import checkpoint { Count, Estimate }
import ./helpers { Day, MinuteReport, is_uncorrected, knowing, time_of_day }

// The raw count, the correction, and how much of that is an allowance.
fn parts(count: Count) -> (Int, Int, Int) { (count.raw, count.correction, count.allowance) }

fn entries(estimate: Estimate) -> (Int, Int, Int) { parts(estimate.entries) }

fn exits(estimate: Estimate) -> (Int, Int, Int) { parts(estimate.exits) }

fn length(estimate: Estimate) -> Int { estimate.queue_length }

test "what one stretch teaches is allowed for in the next, until that settles" {
  var day = Day()
  day.live(1, [:counts(5100), :counts(5000)])
  day.live(3, [:counts(0), :counts(0)])
  expect day.totals() == (5100, 5000)

  for (entered, left) in [(60, 30), (30, 30), (30, 45)] {
    day.live(1, [:counts(entered), :counts(left)])
  }

  expect day.latest[4..].map(entries) == [(60, 0, 0), (30, 0, 0), (30, 0, 0)]
  expect day.latest[4..].map(exits) == [(30, 0, 0), (30, 1, 1), (45, 1, 1)]
  expect day.latest[4..].map(length) == [30, 29, 13]

  // The allowance would take the queue below zero, so entries are added.
  day.live(1, [:counts(0), :counts(15)])
  expect day.latest[4..].sum(estimate => estimate.exits.allowance) == 2
  expect day.latest[4..].sum(estimate => estimate.entries.correction) == 2
  expect day.latest.all(estimate => estimate.entries.allowance == 0)
  expect day.at(6, 7).queue_length == 0

  day.live(3, [:counts(0), :counts(0)])
  expect day.settled_minutes() == 11 and day.latest[4..].all(is_uncorrected)
  expect day.latest.all(estimate => estimate.exits.allowance == 0)
  expect day.totals() == (5220, 5120)
}

fn two_minutes(known_entries: Int, known_exits: Int) -> Day {
  var day = Day(knowing(known_entries, known_exits))
  day.live(2, [:counts(50), :counts(40)])
  day
}

test "the entrances get the allowance if they usually count fewer" {
  day = two_minutes(10_000, 10_300)
  expect day.latest.map(entries) == [(50, 1, 1), (50, 2, 2)]
  expect day.latest.map(exits) == [(40, 0, 0), (40, 0, 0)]
  expect day.latest.map(length) == [11, 23]
}

test "there's no allowance until both totals are 5,000" {
  expect two_minutes(4999, 5300).latest.all(is_uncorrected)
  expect two_minutes(5300, 4999).latest.all(is_uncorrected)
  expect two_minutes(5000, 5300).latest.map(entries) == [(50, 3, 3), (50, 3, 3)]
  expect two_minutes(5300, 5000).latest.map(exits) == [(40, 2, 2), (40, 2, 2)]
}

test "a long closure teaches, and a queue that restarts in it has the same estimates" {
  var day = Day()
  day.live(1, [:counts(5100), :counts(5000)])
  day.live(59, [:counts(0), :closed])
  expect day.totals() == (0, 0)

  day.live(1, [:counts(0), :closed])
  expect day.totals() == (5100, 5000)

  day.live(1, [:counts(110), :counts(100)])
  expect exits(day.at(7, 1)) == (100, 2, 2) and day.at(7, 1).queue_length == 8

  var restarted = Day(knowing(5100, 5000), start: time_of_day(6, 1))
  restarted.live(60, [:counts(0), :closed])
  restarted.live(1, [:counts(110), :counts(100)])
  expect restarted.latest == day.latest[1..]
}

test "a provisional minute comes again when a backlog teaches something" {
  var day = Day()
  day.live(1, [:counts(5100), :counts(5000)])
  day.live(1, [:counts(0), :lost])
  day.live(2, [:counts(0), :counts(0)])
  day.live(1, [:counts(110), :counts(100)])
  expect exits(day.at(6, 4)) == (100, 0, 0)

  day.backfill("lane", minutes_ago: 4, people: 0)
  expect exits(day.at(6, 4)) == (100, 2, 2) and day.at(6, 4).queue_length == 8
}

type Total = Int where 5000 <= it <= 100_000

// Somebody passes in each report, so nothing settles.
fn busy_or_lost(people: u8?, allowance: Int = 0) -> MinuteReport {
  if people is some(count) { :counts(Int(count) + 1 + allowance) } else { :lost }
}

fn as_counted(count: Count) -> Count {
  Count {
    ..count,
    raw: count.raw + count.allowance,
    correction: count.correction - count.allowance,
    allowance: 0,
  }
}

test "an allowance is taken as if it had been counted" (
  minutes: [(u8?, u8?)],
  known_entries: Total,
  known_exits: Total,
) {
  var allowed = Day(knowing(known_entries, known_exits)), counted = Day()
  for (entered, left) in minutes { allowed.live(1, [busy_or_lost(entered), busy_or_lost(left)]) }
  allowed.live(1, [:lost, :lost])

  for i, (entered, left) in minutes {
    estimate = allowed.latest[i]
    counted.live(1, [
      busy_or_lost(entered, estimate.entries.allowance),
      busy_or_lost(left, estimate.exits.allowance),
    ])
  }

  counted.live(1, [:lost, :lost])
  expect counted.latest == allowed.latest.map(estimate => Estimate {
    ..estimate,
    entries: as_counted(estimate.entries),
    exits: as_counted(estimate.exits),
  })
}
