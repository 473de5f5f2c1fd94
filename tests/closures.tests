// What a closure of every lane shows about the queue.

import ./day { Day, is_uncorrected }

// The lane misses two people at 06:00 and two at 06:01, and then closes.
fn at_closing_time() -> Day {
  var day = Day()
  day.live(2, [:counts(10), :counts(8)])
  day
}

fn expect_settled_up_to_closure(day: Day) {
  expect day.settled_minutes() == 2
  for estimate in day.latest[..2] {
    expect estimate.exits.raw == 8 and estimate.exits.correction == 2
    expect estimate.queue_length == 0 and estimate.wait == :mean(0)
  }
}

test "the last passengers aren't taken to queue all night" {
  var day = at_closing_time()
  day.live(59, [:counts(0), :closed])
  expect day.settled_minutes() == 0

  day.live(1, [:counts(0), :closed])
  expect_settled_up_to_closure(day)
  expect day.latest.size == 62 and day.latest.all(estimate => estimate.queue_length == 0)

  day.live(300, [:counts(0), :closed])
  expect_settled_up_to_closure(day)

  day.live(1, [:counts(16), :counts(16)])
  day.live(3, [:counts(0), :counts(0)])
  expect day.at(12, 2).is_settled and day.at(12, 2).entries.raw == 16
  expect is_uncorrected(day.at(12, 2))
}

test "someone who joins during a long closure stays in the queue" {
  var day = at_closing_time()
  day.live(8, [:counts(0), :closed])
  day.live(1, [:counts(1), :closed])
  day.live(59, [:counts(0), :closed])
  expect day.settled_minutes() == 0

  day.live(1, [:counts(0), :closed])
  expect_settled_up_to_closure(day)
  expect day.at(6, 10).queue_length == 1 and day.at(6, 10).wait == :at_least(3630)
}

test "a closure isn't long until an hour after the door's silence" {
  var day = at_closing_time()
  day.live(28, [:counts(0), :closed])
  day.live(1, [:lost, :closed])
  day.live(59, [:counts(0), :closed])
  expect day.settled_minutes() == 0

  day.live(1, [:counts(0), :closed])
  expect_settled_up_to_closure(day)
}
