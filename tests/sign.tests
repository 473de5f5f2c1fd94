// The wait that a sign shows to someone who joins now.

import checkpoint { Settings, Sign, SignWait }
import ./helpers { Day, MinuteReport, default_settings, knowing, time_of_day }

// A sign for some minute past six, with the entrances' and then the lanes' silent time.
fn showing(minute: Int, wait: SignWait, blind: Int = 0, lane_silence: Int = 0) -> Sign {
  Sign {
    minute: 6 * 3600 + 60 * minute,
    wait,
    blind_seconds: blind,
    lane_silence_seconds: lane_silence,
  }
}

test "the sign is unknown until a minute is estimated" {
  var day = Day()
  expect day.sign() == Sign { minute: none, wait: :unknown }

  day.live(1, [:counts(5), :lost])
  expect day.sign() == Sign { minute: none, wait: :unknown }
}

test "the sign follows the corrected counts, and is 0 s once they've all settled" {
  var day = Day()
  day.live(1, [:counts(5100), :counts(5000)])
  day.live(3, [:counts(0), :counts(0)])
  expect day.settled_minutes() == 4 and day.sign() == showing(3, :seconds(0))

  day.advance()
  expect day.sign() == showing(3, :seconds(0))

  for (entered, left) in [(60, 30), (30, 30), (30, 45)] {
    day.live(1, [:counts(entered), :counts(left)])
  }

  expect day.sign() == showing(6, :seconds(22))

  day.live(1, [:counts(0), :counts(15)])
  expect day.sign() == showing(7, :seconds(0))
}

test "an allowance at the entrances lengthens the sign" {
  (entries, exits, wait) = each((10_000, 10_300, 35), (4999, 5300, 30))
  var day = Day(knowing(entries, exits))
  day.live(2, [:counts(50), :counts(40)])
  expect day.sign() == showing(1, :seconds(wait))
}

test "a lane's silence makes the sign unknown, and is then left out of the pace" {
  var day = Day()
  day.live(1, [:counts(20), :counts(10)])
  expect day.sign() == showing(0, :seconds(60))

  day.live(1, [:counts(10), :lost])
  expect day.sign() == showing(0, :seconds(60))

  day.live(1, [:counts(10), :lost])
  expect day.sign() == showing(1, :unknown, lane_silence: 60)

  day.live(1, [:counts(10), :counts(20)])
  expect day.sign() == showing(3, :seconds(80), lane_silence: 120)

  day.report("lane", day.now - 180, :counts(10))
  expect day.sign() == showing(3, :seconds(80), lane_silence: 120)

  day.advance()
  expect day.sign() == showing(3, :seconds(45), lane_silence: 60)
}

test "a silent door is never shown as an empty queue without a warning" {
  var day = Day()
  day.live(1, [:begins(5, 59), :counts(10)])
  day.live(1, [:lost, :counts(10)])
  expect day.at(6, 0).queue_length == 0 and day.sign() == showing(0, :unknown, blind: 1)

  day.live(1, [:counts(10), :counts(10)])
  expect day.sign() == showing(2, :seconds(0), blind: 61)

  // The door's silent minutes still show the lane's pace.
  day.live(1, [:counts(50), :counts(30)])
  expect day.sign() == showing(3, :seconds(80), blind: 61)

  day.live(3, [:counts(0), :counts(0)])
  expect day.sign() == showing(6, :seconds(0))
}

test "a closure is shown, and is left out of the pace" {
  var day = Day()
  day.live(1, [:counts(30), :counts(10)])
  for minute in 1..=15 {
    day.live(1, [:counts(0), :closed])
    expect day.sign() == showing(minute, :closed)
  }

  day.live(1, [:counts(5), :counts(5)])
  expect day.sign() == showing(16, :seconds(160))
}

test "closed comes before a silent door, but waits for the next advance" {
  var day = Day()
  day.live(2, [:lost, :lost])
  day.report("lane", day.now - 120, :closed)
  expect day.sign() == showing(0, :unknown, blind: 60, lane_silence: 60)

  day.advance()
  expect day.sign() == showing(0, :closed, blind: 60)
}

test "the minute before a sighting isn't shown as no wait if it was closed or silent" {
  (door, lane, settled, wait) = each(
    (MinuteReport.counts(0), MinuteReport.closed, 0, SignWait.closed),
    (MinuteReport.counts(5), MinuteReport.lost, 2, SignWait.unknown),
    (MinuteReport.lost, MinuteReport.counts(5), 2, SignWait.unknown),
  )

  var day = Day()
  day.live(1, [:counts(10), :counts(8)])
  day.live(1, [door, lane])
  day.saw_empty(day.now)
  _ = day.news_after(60)
  expect day.settled_minutes() == settled and day.sign() == showing(1, wait)
}

test "one open lane is enough for a wait" {
  var day = Day(Settings { ..default_settings(), lanes: ["lane", "spare"] })
  day.live(1, [:counts(30), :counts(10), :closed])
  day.live(1, [:counts(0), :closed, :counts(0)])
  expect day.sign() == showing(1, :seconds(240))
}

test "a queue that isn't moving has an unknown wait" {
  var day = Day()
  day.live(1, [:counts(30), :counts(0)])
  expect day.sign() == showing(0, :unknown)
}

test "the pace is of the latest ten minutes" {
  var day = Day()
  day.live(1, [:counts(200), :counts(50)])
  day.live(9, [:counts(0), :counts(10)])
  expect day.sign() == showing(9, :seconds(258))

  day.live(1, [:counts(0), :counts(10)])
  expect day.sign() == showing(10, :seconds(300))
}

test "settled minutes are left out of the pace, so a restart gives the same sign" {
  var day = Day(), restarted = Day(knowing(5100, 5000), start: time_of_day(6, 1))
  day.live(1, [:counts(5100), :counts(5000)])
  day.live(60, [:counts(0), :closed])
  restarted.live(60, [:counts(0), :closed])
  expect day.sign() == showing(60, :closed) and restarted.sign() == day.sign()

  day.live(1, [:counts(110), :counts(100)])
  restarted.live(1, [:counts(110), :counts(100)])
  expect day.sign() == showing(61, :seconds(5)) and restarted.sign() == day.sign()
}
