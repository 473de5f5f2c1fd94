// What staff show by saying that the queue is empty.

import checkpoint { Estimate, Settings, Sign, StretchSilence }
import ./helpers { Day, MinuteReport, default_settings, is_uncorrected, knowing, time_of_day }

fn lengths(estimates: [Estimate]) -> List<Int> { estimates.map(estimate => estimate.queue_length) }

// Each minute's raw exits and their correction.
fn exits(estimates: [Estimate]) -> List<(Int, Int)> {
  estimates.map(estimate => (estimate.exits.raw, estimate.exits.correction))
}

// The lane misses three people by 06:03.
fn never_idle() -> Day {
  var day = Day()
  for entered in [12, 10, 8] { day.live(1, [:counts(entered), :counts(9)]) }
  day
}

fn expect_three_settled(news: [Estimate]) {
  expect news.all(estimate => estimate.is_settled and estimate.entries.correction == 0)
  expect exits(news) == [(9, 1), (9, 1), (9, 1)] and lengths(news) == [2, 2, 0]
}

test "a sighting settles the minutes before it at the next advance, and they're learned from" {
  var day = never_idle()
  expect lengths(day.latest) == [3, 4, 3] and day.sign().wait == :seconds(20)

  shown = day.sign()
  day.saw_empty(time_of_day(6, 3))
  expect day.sign() == shown and day.totals() == (0, 0)

  expect_three_settled(day.news_after(0))
  expect day.totals() == (30, 27)
  expect day.sign() == Sign { minute: time_of_day(6, 2), wait: :seconds(0) }
}

test "a sighting is refused if it's too late, later than now, or comes with a wild clock" {
  var day = never_idle()
  day.saw_empty(time_of_day(6, 3))
  day.advance()

  expect day.saw_empty(each(time_of_day(6, 2, 59), Int.min_value())) fails :too_late
  expect day.saw_empty(each(time_of_day(6, 3, 1), Int.max_value())) fails :in_future
  expect day.saw_empty(time_of_day(6, 3), later: 2 * 24 * 3600) fails :clock_jump
  expect day.saw_empty(-1, later: -day.now - 1) fails :bad_time
  day.saw_empty(time_of_day(6, 3))
  expect day.news_after(0).is_empty()
}

test "a refused sighting, or one in the first unsettled minute, never settles anything" {
  var day = never_idle()
  day.saw_empty(time_of_day(6, 0, 59))
  expect day.saw_empty(time_of_day(6, 3, 1)) fails :in_future
  expect day.saw_empty(time_of_day(6, 2), later: 2 * 24 * 3600) fails :clock_jump
  day.live(2, [:counts(5), :counts(5)])
  expect day.settled_minutes() == 0
}

test "the minutes after a late sighting come again, without the miscount from before it" {
  var day = never_idle()
  for left in [2, 4] { day.live(1, [:counts(5), :counts(left)]) }
  expect lengths(day.latest[3..]) == [6, 7] and day.sign().wait == :seconds(64)

  day.saw_empty(time_of_day(6, 3, 59))
  news = day.news_after(0)
  expect_three_settled(news[..3])
  expect lengths(news[3..]) == [3, 4] and day.settled_minutes() == 3
  expect day.sign().wait == :seconds(80)
}

test "a sighting's stretch has no allowance, and teaches nothing if its counts are far apart" {
  var day = Day(knowing(5500, 5000))
  day.live(1, [:counts(110), :counts(90)])
  expect exits(day.latest) == [(90, 9)] and day.at(6, 0).exits.allowance == 9

  day.saw_empty(time_of_day(6, 1))
  day.advance()
  expect exits(day.latest) == [(90, 20)] and day.at(6, 0).exits.allowance == 0
  expect day.settled_minutes() == 1 and day.totals() == (5500, 5000)
}

test "a sighting settles past a broken counter once the grace is over, and shuts out its backlog" {
  var day = Day(Settings { ..default_settings(), lanes: ["lane", "spare"] })
  day.live(2, [:counts(10), :counts(8), :lost])
  day.saw_empty(time_of_day(6, 2))
  _ = day.news_after(59)
  expect day.settled_minutes() == 0

  news = day.news_after(60)
  expect exits(news) == [(8, 2), (8, 2)] and lengths(news) == [0, 0]
  expect news.all(estimate => estimate.is_settled and estimate.lane_silence_seconds == 60)
  expect day.report("spare", time_of_day(6, 1), :counts(2)) fails :too_late
}

test "sightings may come in any order, and idle minutes are counted afresh after one" {
  var day = Day()
  day.live(1, [:counts(10), :counts(8)])
  day.live(1, [:counts(8), :counts(11)])
  day.live(2, [:counts(0), :counts(0)])
  for minute in [3, 1] { day.saw_empty(time_of_day(6, minute)) }
  day.advance()
  expect exits(day.latest[..3]) == [(8, 2), (11, 0), (0, 0)]
  expect day.latest[..3].map(estimate => estimate.entries.correction) == [0, 3, 0]

  day.live(1, [:counts(0), :counts(0)])
  expect day.settled_minutes() == 3

  day.live(1, [:counts(0), :counts(0)])
  expect day.settled_minutes() == 6
}

test "stretches that settle at one advance are each corrected, and show their own silence" {
  var day = Day()
  for (counter, minutes) in [("door", [0, 1, 2]), ("lane", [0, 2, 3])] {
    for minute in minutes {
      day.report(counter, time_of_day(6, minute), :counts(10), later: 300)
    }
  }

  for minute in [2, 4] { day.saw_empty(time_of_day(6, minute), later: 300) }
  news = day.news_after(300)
  expect news.size == 4 and news.all(estimate => estimate.is_settled and estimate.wait == :mean(0))
  expect exits(news) == [(10, 0), (0, 10), (10, 0), (10, 0)]
  expect news[3].entries.raw == 0 and news[3].entries.correction == 10
  for minute, estimate in news {
    (entrance_seconds, lane_seconds) = if minute < 2 { (0, 60) } else { (60, 0) }
    expect estimate.stretch_silence == StretchSilence { entrance_seconds, lane_seconds }
  }
}

test "a sighting that's ahead of the clock waits for its minutes" {
  var day = Day()
  day.saw_empty(time_of_day(6, 3), later: 180)
  for entered in [12, 10, 8] {
    expect day.settled_minutes() == 0
    day.live(1, [:counts(entered), :counts(9)])
  }

  expect_three_settled(day.latest)
}

test "with a sighting during a closure, the missed exits go before the lanes closed" {
  var day = Day()
  day.live(2, [:counts(10), :counts(8)])
  (door, grace) = each((MinuteReport.counts(0), 0), (MinuteReport.lost, 60))
  day.live(5, [door, :closed])
  day.saw_empty(time_of_day(6, 6))
  _ = day.news_after(grace)
  expect day.settled_minutes() == 6 and day.latest[2..].all(is_uncorrected)
  expect exits(day.latest[..2]) == [(8, 2), (8, 2)] and lengths(day.latest).all(n => n == 0)
}

test "a sighting doesn't send anyone through closed lanes" {
  var day = Day()
  day.live(1, [:counts(10), :counts(8)])
  day.live(1, [:counts(1), :closed])
  day.live(1, [:counts(0), :closed])
  day.saw_empty(time_of_day(6, 3))
  expect day.news_after(0).is_empty()

  // It doesn't count later either, but one after a lane has opened does.
  day.live(1, [:counts(2), :counts(2)])
  expect day.settled_minutes() == 0

  day.saw_empty(time_of_day(6, 4))
  day.advance()
  expect day.settled_minutes() == 4 and exits(day.latest) == [(8, 2), (0, 0), (0, 0), (2, 1)]
}

// Eight people join in 06:00, and the lane is closed from 06:01. Staff see nobody at 06:21:55.
fn seen_after_hold() -> Day {
  var day = Day()
  day.live(1, [:counts(8), :counts(0)])
  day.live(20, [:counts(0), :closed])
  day.saw_empty(time_of_day(6, 21, 55), later: 55)
  expect day.news_after(55).is_empty()
  day
}

test "a sighting just after a hold doesn't erase its wait" {
  var day = seen_after_hold()
  day.live(1, [:counts(0), :counts(8)])
  day.live(2, [:counts(0), :counts(0)])
  expect day.settled_minutes() == 0

  day.live(1, [:counts(0), :counts(0)])
  expect day.settled_minutes() == 25 and day.latest.all(is_uncorrected)
  expect day.at(6, 0).wait == :mean(21 * 60)
}

test "a sighting after a closed minute settles once the lanes have counted nobody in its own" {
  var day = seen_after_hold()
  day.live(1, [:counts(0), each(:closed, :counts(0))])
  expect day.settled_minutes() == 21 and exits(day.latest[..1]) == [(0, 8)]
}

test "it waits for a late report on its own minute, but only until the grace is over" {
  var day = seen_after_hold()
  day.live(1, [:counts(0), :lost])
  expect day.news_after(59).is_empty()

  is_in_time = each(true, false)
  if is_in_time { day.report("lane", time_of_day(6, 21), :counts(8)) }
  _ = day.news_after(60)
  expect day.settled_minutes() == if is_in_time { 0 } else { 21 }
}

test "staff can press again in a later minute" {
  var day = seen_after_hold()
  day.live(1, [:counts(0), :counts(7)])
  day.saw_empty(time_of_day(6, 22))
  day.advance()
  expect day.settled_minutes() == 22 and exits(day.latest[21..]) == [(7, 1)]
  expect day.at(6, 0).wait == :mean(21 * 60)
}

// Counters that miss nobody. Some people wait through a hold, and all leave in the minute after it.
data Hold {
  waiting: u8,
  minutes: UnderAnHour,
  latecomers: u8,
  // The second of that minute at which staff see nobody, and how late the lane reports on it.
  seen_at: UnderAMinute,
  delay: UnderAMinute,
}

type UnderAnHour = Int where 1 <= it < 60
type UnderAMinute = Int where 0 <= it < 60

fn live_through(hold: Hold, is_seen: Bool) -> List<Estimate> {
  var day = Day()
  day.live(1, [:counts(Int(hold.waiting) + 1), :counts(0)])
  day.live(hold.minutes, [:counts(0), :closed])
  if is_seen { day.saw_empty(day.now + hold.seen_at, later: hold.seen_at) }
  _ = day.news_after(hold.seen_at)

  day.live(1, [:counts(hold.latecomers), :lost])
  _ = day.news_after(hold.delay)
  day.report("lane", day.now - 60, :counts(Int(hold.waiting) + 1 + hold.latecomers))
  day.live(3, [:counts(0), :counts(0)])
  day.latest
}

test "a true sighting as a hold ends changes nobody's wait" (hold: Hold) {
  seen = live_through(hold, is_seen: true)
  expect seen == live_through(hold, is_seen: false)
  expect seen.all(estimate => estimate.is_settled and is_uncorrected(estimate))
}

// What each side reports of a minute, and whether staff see the queue empty as it ends.
type Side = nobody | people(u8) | closed | lost
data Turn { door: Side, lane: Side, is_seen_empty: Bool }

table report_of(side: Side) -> MinuteReport {
  :nobody         => :counts(0)
  :people(people) => :counts(people)
  :closed         => :closed
  :lost           => :lost
}

test "whenever staff press the button, nobody is lost or leaves by a closed lane" (turns: [Turn]) {
  var day = Day(Settings { ..knowing(5500, 5000), closed_minutes: 2 })
  for turn in turns {
    day.live(1, [report_of(turn.door), report_of(turn.lane)])
    if turn.is_seen_empty { day.saw_empty(day.now) }
  }

  _ = day.news_after(60)
  var length = 0
  for minute, turn in turns {
    estimate = day.latest[minute]
    length += estimate.entries.corrected - estimate.exits.corrected
    expect estimate.queue_length == length >= 0
    if turn.lane is :closed {
      expect estimate.exits.corrected == 0
    } else if turn.is_seen_empty {
      expect estimate.is_settled and length == 0
    }
  }
}
