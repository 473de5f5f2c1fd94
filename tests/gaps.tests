// What happens around reports that never come.

import checkpoint { Settings }
import ./day { Day, default_settings, is_uncorrected }

test "a gap at the door gives no wait to the ten hours before it" {
  var day = Day()
  day.live(600, [:counts(10), :counts(10)])
  day.live(20, [:lost, :counts(10)])
  day.live(1, [:counts(10), :counts(10)])
  expect day.latest.size == 621 and day.at(15, 59).wait == :mean(0)
  for minute, estimate in day.latest {
    expect estimate.entries.correction == if 600 <= minute < 620 { 10 } else { 0 }
    expect estimate.entries.corrected == 10 and estimate.exits.correction == 0
    expect estimate.queue_length == 0
  }

  day.live(3, [:counts(0), :counts(0)])
  expect day.latest[..621].all(estimate => estimate.is_settled and estimate.wait == :mean(0))
}

test "a lane's gap gives no wait to the ten hours after it" {
  var day = Day(Settings { ..default_settings(), lanes: ["lane", "spare"] })
  day.live(1, [:counts(10), :counts(10), :closed])
  day.live(20, [:counts(10), :lost, :closed])
  day.live(600, [:counts(10), :counts(10), :closed])
  day.live(3, [:counts(0), :counts(0), :closed])
  expect day.settled_minutes() == 624
  for minute, estimate in day.latest {
    if 1 <= minute <= 20 {
      expect estimate.exits.raw == 0 and estimate.exits.correction == 10
      expect estimate.entries.correction == 0
    } else {
      expect is_uncorrected(estimate)
    }

    expect estimate.wait == if minute < 621 { :mean(0) } else { :no_arrivals }
  }
}
