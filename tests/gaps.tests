// What happens around reports that never come.

import checkpoint { Estimate, Report, Settings, StretchSilence, Wait }
import ./helpers {
  Day, MinuteReport, brisk_settings, default_settings, is_uncorrected, minutes_past_six,
  time_of_day,
}

test "nothing settles while a counter is silent, and its backlog settles each stretch by itself" {
  var day = Day(brisk_settings())
  day.send("door", 0, [5, 0, 0, 3, 0, 0, 0])
  waiting = day.news_after(450)
  expect waiting.all(estimate => not estimate.is_settled) and waiting[6].queue_length == 8

  for minute, people in reverse [4, 0, 0, 4, 0, 0] { day.send("lane", minute, [people]) }
  news = day.news_after(450)
  expect news.map(estimate => estimate.exits.correction) == [1, 0, 0, 0, 0, 0, 0]
  expect news.map(estimate => estimate.entries.correction) == [0, 0, 0, 1, 0, 0, 0]
  expect news.count(estimate => estimate.is_settled) == 6
}

test "a silent entrance can bring the queue length to zero, but says so and never settles it" {
  var day = Day(brisk_settings())
  day.send("lane", 0, [4, 0, 0, 0])
  news = day.news_after(270)
  expect news.size == 4 and news.all(estimate => not estimate.is_settled)
  expect news.all(estimate => estimate.queue_length == 0 and estimate.entries.silent_seconds == 60)
  expect news.all(estimate => estimate.wait is :unknown and estimate.blind_seconds > 0)
}

// The door reports on 06:00, and then falls silent while the lane goes on.
fn with_silent_door() -> Day {
  var day = Day()
  day.send("door", 0, [30])
  day.send("lane", 0, [10, 10, 10, 10])
  day
}

// The same, once the door is back for 06:04, and the caller has been told.
fn after_gap() -> Day {
  var day = with_silent_door()
  for counter in ["door", "lane"] { day.send(counter, 4, [10]) }
  _ = day.news_at(time_of_day(6, 5))
  day
}

// Each estimate's minute past six, wait and blind time.
fn blind_waits(news: [Estimate]) -> List<(Int, Wait, Int)> {
  news.map(estimate => (minutes_past_six(estimate), estimate.wait, estimate.blind_seconds))
}

test "no wait is given for a minute in which the door was silent" {
  var day = with_silent_door()
  news = day.news_at(time_of_day(6, 5))
  expect news.map(estimate => estimate.queue_length) == [20, 13, 7, 0]
  expect blind_waits(news)
    == [(0, :mean(60), 0), (1, :unknown, 60), (2, :unknown, 120), (3, :unknown, 180)]

  // A later minute that's reported in full has its wait, but is still blind.
  for counter in ["door", "lane"] { day.send(counter, 4, [10]) }
  later = day.news_at(time_of_day(6, 5))
  expect blind_waits(later) == [(4, :mean(0), 180)] and later[0].queue_length == 0
}

test "a backlog lifts unknown waits and blind time, as far as it fills the gap" {
  var day = after_gap()
  day.send("door", 1, [12])
  expect blind_waits(day.news_at(time_of_day(6, 5)))
    == [(1, :mean(126), 0), (2, :unknown, 60), (3, :unknown, 120), (4, :at_least(11), 120)]

  day.send("door", 2, [12, 12])
  expect blind_waits(day.news_at(time_of_day(6, 5)))
    == [(2, :at_least(134), 0), (3, :at_least(90), 0), (4, :at_least(30), 0)]
  expect day.latest.map(estimate => estimate.queue_length) == [20, 22, 24, 26, 26]
  expect day.latest.all(estimate => estimate.blind_seconds == 0)
}

test "settling ends the blind time of a gap that's never filled" {
  var day = after_gap()
  for counter in ["door", "lane"] { day.send(counter, 5, [0, 0, 0, 4]) }
  news = day.news_at(time_of_day(6, 9))
  expect news.size == 9 and news.all(estimate => estimate.blind_seconds == 0)
  expect news[..8].all(estimate => estimate.is_settled) and not news[8].is_settled
  expect blind_waits(news[1..4]) == [(1, :mean(99), 0), (2, :mean(60), 0), (3, :mean(21), 0)]
}

test "a provisional minute comes again when the gap before it is settled" {
  var day = after_gap()
  day.send("door", 5, [0, 0, 0, 4])
  day.send("lane", 6, [0, 0, 4])
  expect blind_waits(day.news_at(time_of_day(6, 9))).last() == (8, :mean(0), 180)

  day.send("lane", 5, [0])
  expect blind_waits(day.news_at(time_of_day(6, 9))).last() == (8, :mean(0), 0)
}

test "a silent lane causes no unknown wait and no blind time" {
  var day = Day()
  day.send("door", 0, [10, 10])
  day.send("lane", 0, [5])
  expect blind_waits(day.news_at(time_of_day(6, 3)))
    == [(0, :at_least(45), 0), (1, :at_least(30), 0)]
}

test "a silent door isn't taken to mean that nobody arrived" {
  var day = Day()
  day.send("lane", 0, [0])
  expect blind_waits(day.news_at(time_of_day(6, 2))) == [(0, :unknown, 60)]
}

test "a few silent seconds at one of two entrances are enough" {
  var day = Day(Settings { ..default_settings(), entrances: ["door", "side"] })
  for counter in ["door", "lane"] { day.send(counter, 0, [6, 6]) }
  (from, now) = (time_of_day(6, 0), time_of_day(6, 2))
  day.queue.push(Report { counter: "side", from, until: from + 50, people: 0 }, now)
  day.send("side", 1, [0])
  expect blind_waits(day.news_at(now)) == [(0, :unknown, 10), (1, :mean(0), 10)]

  day.queue.push(Report { counter: "side", from: from + 50, until: from + 60, people: 0 }, now)
  expect blind_waits(day.news_at(now)) == [(0, :mean(0), 0), (1, :mean(0), 0)]
}

test "a minute before the gap has no blind time, even if it gets a share of the correction" {
  var day = Day()
  day.send("door", 0, [60])
  day.send("lane", 0, [60, 120])
  news = day.news_at(time_of_day(6, 3))
  expect news.map(estimate => estimate.entries.correction) == [2, 118]
  expect blind_waits(news) == [(0, :mean(1), 0), (1, :unknown, 60)]
}

test "a gap at the door gives no wait to the ten hours before it" {
  var day = Day()
  day.live(600, [:counts(10), :counts(10)])
  day.live(20, [:lost, :counts(10)])
  day.live(1, [:counts(10), :counts(10)])
  expect day.latest.size == 621 and day.at(15, 59).wait == :mean(0)
  for minute, estimate in day.latest {
    expect estimate.entries.correction == if 600 <= minute < 620 { 10 } else { 0 }
    expect estimate.entries.corrected == 10 and estimate.exits.correction == 0
    expect estimate.queue_length == 0
  }

  day.live(3, [:counts(0), :counts(0)])
  expect day.latest[..621].all(estimate => estimate.is_settled and estimate.wait == :mean(0))
}

test "a lane's gap gives no wait to the ten hours after it" {
  var day = Day(Settings { ..default_settings(), lanes: ["lane", "spare"] })
  day.live(1, [:counts(10), :counts(10), :closed])
  day.live(20, [:counts(10), :lost, :closed])
  day.live(600, [:counts(10), :counts(10), :closed])
  day.live(3, [:counts(0), :counts(0), :closed])
  expect day.settled_minutes() == 624
  for minute, estimate in day.latest {
    if 1 <= minute <= 20 {
      expect estimate.exits.raw == 0 and estimate.exits.correction == 10
      expect estimate.entries.correction == 0 and estimate.lane_silence_seconds == 60
    } else {
      expect is_uncorrected(estimate) and estimate.lane_silence_seconds == 0
    }

    expect estimate.wait == if minute < 621 { :mean(0) } else { :no_arrivals }
  }
}

test "at a quiet checkpoint, a gap weighs enough to get more than the usual flow" {
  spares = List.filled(19, MinuteReport.closed)
  var day = Day(Settings { ..default_settings(), lanes: List.filled_by(20, i => "lane {i}") })
  day.live(1, [MinuteReport.counts(42), :counts(2)] + spares)
  day.live(49, [MinuteReport.counts(2), :counts(2)] + spares)
  day.live(1, [MinuteReport.counts(2), :lost] + spares)
  day.live(50, [MinuteReport.counts(2), :counts(2)] + spares)
  day.live(10, [MinuteReport.counts(0), :counts(2)] + spares)
  day.live(3, [MinuteReport.counts(0), :counts(0)] + spares)
  expect day.now == time_of_day(7, 54) and day.at(6, 50).is_settled
  expect day.at(6, 50).exits.raw == 0 and day.at(6, 50).exits.correction == 5
}

fn wait_and_lane_silence(estimate: Estimate) -> (Wait, Int) {
  (estimate.wait, estimate.lane_silence_seconds)
}

test "the waits that span a gap on both sides say so" {
  var day = Day()
  day.live(5, [:counts(10), :counts(0)])
  day.live(25, [:counts(10), :counts(10)])
  day.live(20, [:lost, :lost])
  day.live(10, [:counts(10), :counts(10)])
  day.live(5, [:counts(0), :counts(10)])
  day.live(3, [:counts(0), :counts(0)])
  expect day.settled_minutes() == 68 and day.latest.all(is_uncorrected)
  for minute in [24, 50] {
    expect wait_and_lane_silence(day.at(6, minute)) == (:mean(300), 0)
  }

  for minute in 25..=29 {
    expect wait_and_lane_silence(day.at(6, minute)) == (:mean(1500), 1200)
  }

  expect wait_and_lane_silence(day.at(6, 30)) == (:no_arrivals, 0)
}

test "a lane's backlog lifts the lane silence of provisional waits" {
  var day = Day()
  day.live(1, [:counts(10), :counts(5)])
  day.live(1, [:counts(10), :lost])
  day.live(1, [:lost, :lost])
  expect day.latest.map(wait_and_lane_silence) == [(:at_least(45), 60), (:at_least(30), 60)]

  day.backfill("lane", minutes_ago: 2, people: 15)
  expect day.latest.map(wait_and_lane_silence) == [(:mean(20), 0), (:mean(10), 0)]
}

test "an unknown wait has no lane silence until it's settled" {
  var day = Day()
  day.live(1, [:lost, :lost])
  day.live(1, [:counts(0), :counts(4)])
  expect day.at(6, 0).entries.corrected == 4
    and wait_and_lane_silence(day.at(6, 0)) == (:unknown, 0)

  day.live(3, [:counts(0), :counts(0)])
  expect wait_and_lane_silence(day.at(6, 0)) == (:mean(60), 60)
}

fn all_show(estimates: [Estimate], entrance_seconds: Int, lane_seconds: Int) -> Bool {
  estimates.all(
    estimate => estimate.stretch_silence == StretchSilence { entrance_seconds, lane_seconds }
  )
}

test "every minute of a stretch shows its gaps once it's settled, and no other minute does" {
  var day = Day()
  day.live(10, [:counts(10), :counts(10)])
  day.live(20, [:counts(10), :lost])
  day.live(210, [:counts(10), :counts(10)])
  day.live(20, [:lost, :counts(10)])
  day.live(40, [:counts(10), :counts(10)])
  day.live(2, [:counts(0), :counts(0)])
  expect day.settled_minutes() == 0 and all_show(day.latest, 0, 0)

  day.live(1, [:counts(0), :counts(0)])
  expect day.settled_minutes() == 303 and all_show(day.latest, 1200, 1200)
  expect wait_and_lane_silence(day.at(8, 0)) == (:mean(1200), 0) and day.at(8, 0).blind_seconds == 0

  day.live(3, [:counts(0), :counts(0)])
  expect day.settled_minutes() == 306 and all_show(day.latest[303..], 0, 0)
}

test "a dead door shows in the minutes that a sighting settles" {
  var day = Day()
  for left in [8, 20, 8] { day.live(1, [:lost, :counts(left)]) }
  day.saw_empty(time_of_day(6, 3))
  day.live(1, [:lost, :counts(0)])
  expect day.settled_minutes() == 3 and all_show(day.latest, 180, 0)
  expect day.latest.map(estimate => estimate.wait) == [:mean(12), :mean(6), :mean(0)]
}

// Steady traffic, in which some of one side's counters lose their reports for a while.
data Outage {
  // Each entrance and each open lane counts this many in a minute.
  flow: UpToTwenty,
  pairs: Pairs,
  closed_lanes: Spares,
  is_at_lanes: Bool,
  are_all_lost: Bool,
  before: u8,
  length: UpToTwenty,
  after: u8,
}

type Spares = Int where 0 <= it <= 2
type Pairs = Int where 1 <= it <= 3
type UpToTwenty = Int where 1 <= it <= 20

test "in steady traffic, a gap gets just the people who passed in it" (outage: Outage) {
  entrances = List.filled_by(outage.pairs, i => "door {i}")
  lanes = List.filled_by(outage.pairs + outage.closed_lanes, i => "lane {i}")
  spares = List.filled(outage.closed_lanes, MinuteReport.closed)
  steady = List.filled(2 * outage.pairs, MinuteReport.counts(outage.flow)) + spares

  var gap = copy steady
  first = if outage.is_at_lanes { outage.pairs } else { 0 }
  for i in 0..if outage.are_all_lost { outage.pairs } else { 1 } { gap[first + i] = :lost }

  // A lull before the traffic, too short to be idle time, mustn't lower the usual flow.
  still = List.filled(2 * outage.pairs, MinuteReport.counts(0)) + spares
  var day = Day(Settings { ..default_settings(), entrances, lanes })
  day.live(2, still)
  day.live(Int(outage.before) + 1, steady)
  day.live(outage.length, gap)
  day.live(outage.after, steady)
  day.live(3, still)

  people = outage.pairs * outage.flow
  expect day.settled_minutes() == day.latest.size
  for estimate in day.latest[2..day.latest.size - 3] {
    expect estimate.entries.corrected == people and estimate.exits.corrected == people
    expect estimate.wait == :mean(0)
  }
}
