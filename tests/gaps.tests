// What happens around reports that never come.

import checkpoint { Estimate, Settings, StretchSilence, Wait }
import ./day { Day, MinuteReport, default_settings, is_uncorrected, time_of_day }

test "a gap at the door gives no wait to the ten hours before it" {
  var day = Day()
  day.live(600, [:counts(10), :counts(10)])
  day.live(20, [:lost, :counts(10)])
  day.live(1, [:counts(10), :counts(10)])
  expect day.latest.size == 621 and day.at(15, 59).wait == :mean(0)
  for minute, estimate in day.latest {
    expect estimate.entries.correction == if 600 <= minute < 620 { 10 } else { 0 }
    expect estimate.entries.corrected == 10 and estimate.exits.correction == 0
    expect estimate.queue_length == 0
  }

  day.live(3, [:counts(0), :counts(0)])
  expect day.latest[..621].all(estimate => estimate.is_settled and estimate.wait == :mean(0))
}

test "a lane's gap gives no wait to the ten hours after it" {
  var day = Day(Settings { ..default_settings(), lanes: ["lane", "spare"] })
  day.live(1, [:counts(10), :counts(10), :closed])
  day.live(20, [:counts(10), :lost, :closed])
  day.live(600, [:counts(10), :counts(10), :closed])
  day.live(3, [:counts(0), :counts(0), :closed])
  expect day.settled_minutes() == 624
  for minute, estimate in day.latest {
    if 1 <= minute <= 20 {
      expect estimate.exits.raw == 0 and estimate.exits.correction == 10
      expect estimate.entries.correction == 0 and estimate.lane_silence_seconds == 60
    } else {
      expect is_uncorrected(estimate) and estimate.lane_silence_seconds == 0
    }

    expect estimate.wait == if minute < 621 { :mean(0) } else { :no_arrivals }
  }
}

test "at a quiet checkpoint, a gap weighs enough to get more than the usual flow" {
  spares = List.filled(19, MinuteReport.closed)
  var day = Day(Settings { ..default_settings(), lanes: List.filled_by(20, i => "lane {i}") })
  day.live(1, [MinuteReport.counts(42), :counts(2)] + spares)
  day.live(49, [MinuteReport.counts(2), :counts(2)] + spares)
  day.live(1, [MinuteReport.counts(2), :lost] + spares)
  day.live(50, [MinuteReport.counts(2), :counts(2)] + spares)
  day.live(10, [MinuteReport.counts(0), :counts(2)] + spares)
  day.live(3, [MinuteReport.counts(0), :counts(0)] + spares)
  expect day.now == time_of_day(7, 54) and day.at(6, 50).is_settled
  expect day.at(6, 50).exits.raw == 0 and day.at(6, 50).exits.correction == 5
}

fn wait_and_lane_silence(estimate: Estimate) -> (Wait, Int) {
  (estimate.wait, estimate.lane_silence_seconds)
}

test "the waits that span a gap on both sides say so" {
  var day = Day()
  day.live(5, [:counts(10), :counts(0)])
  day.live(25, [:counts(10), :counts(10)])
  day.live(20, [:lost, :lost])
  day.live(10, [:counts(10), :counts(10)])
  day.live(5, [:counts(0), :counts(10)])
  day.live(3, [:counts(0), :counts(0)])
  expect day.settled_minutes() == 68 and day.latest.all(is_uncorrected)
  for minute in [24, 50] {
    expect wait_and_lane_silence(day.at(6, minute)) == (:mean(300), 0)
  }

  for minute in 25..=29 {
    expect wait_and_lane_silence(day.at(6, minute)) == (:mean(1500), 1200)
  }

  expect wait_and_lane_silence(day.at(6, 30)) == (:no_arrivals, 0)
}

test "a lane's backlog lifts the lane silence of provisional waits" {
  var day = Day()
  day.live(1, [:counts(10), :counts(5)])
  day.live(1, [:counts(10), :lost])
  day.live(1, [:lost, :lost])
  expect day.latest.map(wait_and_lane_silence) == [(:at_least(45), 60), (:at_least(30), 60)]

  day.backfill(counter: 1, minutes_ago: 2, people: 15)
  expect day.latest.map(wait_and_lane_silence) == [(:mean(20), 0), (:mean(10), 0)]
}

test "an unknown wait has no lane silence until it's settled" {
  var day = Day()
  day.live(1, [:lost, :lost])
  day.live(1, [:counts(0), :counts(4)])
  expect day.at(6, 0).entries.corrected == 4
    and wait_and_lane_silence(day.at(6, 0)) == (:unknown, 0)

  day.live(3, [:counts(0), :counts(0)])
  expect wait_and_lane_silence(day.at(6, 0)) == (:mean(60), 60)
}

fn all_show(estimates: [Estimate], entrance_seconds: Int, lane_seconds: Int) -> Bool {
  estimates.all(
    estimate => estimate.stretch_silence == StretchSilence { entrance_seconds, lane_seconds }
  )
}

test "every minute of a stretch shows its gaps once it's settled, and no other minute does" {
  var day = Day()
  day.live(10, [:counts(10), :counts(10)])
  day.live(20, [:counts(10), :lost])
  day.live(210, [:counts(10), :counts(10)])
  day.live(20, [:lost, :counts(10)])
  day.live(40, [:counts(10), :counts(10)])
  day.live(2, [:counts(0), :counts(0)])
  expect day.settled_minutes() == 0 and all_show(day.latest, 0, 0)

  day.live(1, [:counts(0), :counts(0)])
  expect day.settled_minutes() == 303 and all_show(day.latest, 1200, 1200)
  expect wait_and_lane_silence(day.at(8, 0)) == (:mean(1200), 0) and day.at(8, 0).blind_seconds == 0

  day.live(3, [:counts(0), :counts(0)])
  expect day.settled_minutes() == 306 and all_show(day.latest[303..], 0, 0)
}

test "a dead door shows in the minutes that a sighting settles" {
  var day = Day()
  for left in [8, 20, 8] { day.live(1, [:lost, :counts(left)]) }
  day.saw_empty(time_of_day(6, 3))
  day.live(1, [:lost, :counts(0)])
  expect day.settled_minutes() == 3 and all_show(day.latest, 180, 0)
  expect day.latest.map(estimate => estimate.wait) == [:mean(12), :mean(6), :mean(0)]
}

// Steady traffic, in which some of one side's counters lose their reports for a while.
data Outage {
  // Each entrance and each open lane counts this many in a minute.
  flow: UpToTwenty,
  pairs: Pairs,
  closed_lanes: Spares,
  is_at_lanes: Bool,
  are_all_lost: Bool,
  before: u8,
  length: UpToTwenty,
  after: u8,
}

type Spares = Int where 0 <= it <= 2
type Pairs = Int where 1 <= it <= 3
type UpToTwenty = Int where 1 <= it <= 20

test "in steady traffic, a gap gets just the people who passed in it" (outage: Outage) {
  entrances = List.filled_by(outage.pairs, i => "door {i}")
  lanes = List.filled_by(outage.pairs + outage.closed_lanes, i => "lane {i}")
  spares = List.filled(outage.closed_lanes, MinuteReport.closed)
  steady = List.filled(2 * outage.pairs, MinuteReport.counts(outage.flow)) + spares

  var gap = copy steady
  first = if outage.is_at_lanes { outage.pairs } else { 0 }
  for i in 0..if outage.are_all_lost { outage.pairs } else { 1 } { gap[first + i] = :lost }

  // A lull before the traffic, too short to be idle time, mustn't lower the usual flow.
  still = List.filled(2 * outage.pairs, MinuteReport.counts(0)) + spares
  var day = Day(Settings { ..default_settings(), entrances, lanes })
  day.live(2, still)
  day.live(Int(outage.before) + 1, steady)
  day.live(outage.length, gap)
  day.live(outage.after, steady)
  day.live(3, still)

  people = outage.pairs * outage.flow
  expect day.settled_minutes() == day.latest.size
  for estimate in day.latest[2..day.latest.size - 3] {
    expect estimate.entries.corrected == people and estimate.exits.corrected == people
    expect estimate.wait == :mean(0)
  }
}
