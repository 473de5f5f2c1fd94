// What a closure of every lane shows about the queue.

import checkpoint { Settings }
import ./day { Day, MinuteReport, default_settings, is_uncorrected, time_of_day }

// The lane misses two people at 06:00 and two at 06:01, and then closes.
fn at_closing_time() -> Day {
  var day = Day()
  day.live(2, [:counts(10), :counts(8)])
  day
}

fn expect_settled_up_to_closure(day: Day) {
  expect day.settled_minutes() == 2
  for estimate in day.latest[..2] {
    expect estimate.exits.raw == 8 and estimate.exits.correction == 2
    expect estimate.queue_length == 0 and estimate.wait == :mean(0)
  }
}

test "the last passengers aren't taken to queue all night" {
  var day = at_closing_time()
  day.live(59, [:counts(0), :closed])
  expect day.settled_minutes() == 0

  day.live(1, [:counts(0), :closed])
  expect_settled_up_to_closure(day)
  expect day.latest.size == 62 and day.latest.all(estimate => estimate.queue_length == 0)

  day.live(300, [:counts(0), :closed])
  expect_settled_up_to_closure(day)

  day.live(1, [:counts(16), :counts(16)])
  day.live(3, [:counts(0), :counts(0)])
  expect day.at(12, 2).is_settled and day.at(12, 2).entries.raw == 16
  expect is_uncorrected(day.at(12, 2))
}

test "someone who joins during a long closure stays in the queue" {
  var day = at_closing_time()
  day.live(8, [:counts(0), :closed])
  day.live(1, [:counts(1), :closed])
  day.live(59, [:counts(0), :closed])
  expect day.settled_minutes() == 0

  day.live(1, [:counts(0), :closed])
  expect_settled_up_to_closure(day)
  expect day.at(6, 10).queue_length == 1 and day.at(6, 10).wait == :at_least(3630)
}

test "a closure isn't long until an hour after the door's silence" {
  var day = at_closing_time()
  day.live(28, [:counts(0), :closed])
  day.live(1, [:lost, :closed])
  day.live(59, [:counts(0), :closed])
  expect day.settled_minutes() == 0

  day.live(1, [:counts(0), :closed])
  expect_settled_up_to_closure(day)
}

test "an unused lane that's reported open makes a hold look idle" {
  (crew, wait) = each((MinuteReport.closed, 29 * 60 + 30), (MinuteReport.counts(0), 0))
  var day = Day(Settings { ..default_settings(), lanes: ["lane", "crew"] })
  day.live(10, [:counts(20), :counts(10), crew])
  day.live(20, [:counts(0), :closed, crew])
  day.live(10, [:counts(0), :counts(10), crew])
  day.live(3, [:counts(0), :counts(0), crew])
  expect day.now == time_of_day(6, 43)
  expect day.at(6, 9).is_settled and day.at(6, 9).wait == :mean(wait)
}

test "one count on a closed lane erases the wait of those who are queueing in the closure" {
  (lane, wait) = each((MinuteReport.closed, 77 * 60), (MinuteReport.counts(1), 6 * 60))
  var day = Day()
  day.live(1, [:counts(0), :counts(0)])
  day.live(3, [:counts(0), :closed])
  day.live(1, [:counts(20), :closed])
  day.live(5, [:counts(0), :closed])
  day.live(1, [:counts(0), lane])
  day.live(70, [:counts(0), :closed])
  day.live(1, [:counts(0), :counts(20)])
  day.live(3, [:counts(0), :counts(0)])
  expect day.now == time_of_day(7, 25)
  expect day.at(6, 4).is_settled and day.at(6, 4).wait == :mean(wait)
}
