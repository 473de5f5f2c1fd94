// The library's main path, and what it refuses. Each other subject has a file in tests/.

import ./tests/helpers { Day, brisk_settings, outline }

test "waits are provisional until the lanes fall idle, and then the error is gone" {
  var day = Day(brisk_settings())
  day.live(1, [:counts(10), :counts(0)])
  expect outline(day.news) == [(0, false, :at_least(30))]

  day.live(1, [:counts(0), :counts(9)])
  expect outline(day.news) == [(0, false, :at_least(63)), (1, false, :no_arrivals)]

  day.live(1, [:counts(0), :counts(0)])
  expect outline(day.news) == [(0, false, :at_least(69)), (2, false, :no_arrivals)]

  day.live(1, [:counts(0), :counts(0)])
  expect day.news.size == 4 and day.news.all(estimate => estimate.is_settled)
  expect day.news[0].wait == :mean(60)
  expect day.news[1].exits == Count { raw: 9, correction: 1, corrected: 10, silent_seconds: 0 }

  day.live(1, [:counts(5), :counts(5)])
  expect outline(day.news) == [(4, false, :mean(0))]
  expect day.send("lane", 3, [1]) fails :too_late
}

test "nobody is added to a one-minute stretch in which nobody passed" {
  var day = Day(Settings { ..brisk_settings(), idle_minutes: 1 })
  day.live(1, [:counts(0), :counts(0)])
  expect outline(day.news) == [(0, true, :no_arrivals)]
  expect day.news[0].entries.correction == 0 and day.news[0].exits.correction == 0
}

test "a minute waits for a missing report until the grace is over" {
  var day = Day(brisk_settings())
  day.send("door", 0, [4])
  expect day.news_after(89).is_empty()
  expect day.news_after(90).map(estimate => estimate.exits.silent_seconds) == [60]
  expect day.news_after(91).is_empty()

  day.send("lane", 0, [4])
  expect outline(day.news_after(each(0, 92))) == [(0, false, :mean(0))]
}

test "a minute isn't estimated before it's over, even if its reports are in" {
  var day = Day(brisk_settings(), start: 45)
  for counter in ["door", "lane"] { day.send(counter, 0, [1]) }
  expect day.news_at(59).is_empty() and day.news_at(60).size == 1
}

test "wild clocks and strangers are refused" {
  var day = Day(brisk_settings(), start: 0)
  report = Report { counter: "door", from: 0, until: 60, people: 1 }
  expect day.queue.push(report, 29) fails :in_future
  expect day.queue.push(report, 3601) fails :clock_jump
  expect day.queue.push(Report { ..report, until: Int.min_value() }, 30) fails :bad_time
  expect day.queue.push(Report { ..report, counter: "window" }, 30) fails :unknown_counter
  expect day.news_at(each(-1, Int.max_value())) fails :bad_time
  expect day.news_at(3601) fails :clock_jump

  day.queue.push(report, 30)
  expect day.news_at(3600).size == 59
}

test "settings that can't work are refused" {
  usual = brisk_settings()
  expect Queue(Settings { ..usual, entrances: [] }, 0) fails :no_entrance
  expect Queue(Settings { ..usual, lanes: [] }, 0) fails :no_lane
  expect Queue(Settings { ..usual, lanes: ["door"] }, 0) fails :repeated_name
  expect Queue(Settings { ..usual, idle_minutes: 0 }, 0) fails :bad_idle
  expect Queue(Settings { ..usual, closed_minutes: 0 }, 0) fails :bad_closed
  expect Queue(Settings { ..usual, grace_seconds: -1 }, 0) fails :bad_grace
  expect Queue(Settings { ..usual, max_gap_seconds: 0 }, 0) fails :bad_max_gap
  expect Queue(usual, -1) fails :bad_start
}

// What becomes of one counter's report on one minute.
type Fate = on_time | sent_twice | late | lost
type Traffic = idle | busy(u8, u8)
data Turn { traffic: Traffic, door: Fate?, lane: Fate? }

test "a bad network ends in the same estimates as one batch of what was accepted" (turns: [Turn]) {
  settings = Settings { ..brisk_settings(), max_gap_seconds: Int.max_value() }
  end = 60 * (turns.size + 4)
  var sent = List<(Int, Report)>()
  for minute, turn in turns {
    (entered, left) = if turn.traffic is :busy(a, b) { (Int(a), Int(b)) } else { (0, 0) }
    for (counter, people, fate) in [("door", entered, turn.door), ("lane", left, turn.lane)] {
      report = Report { counter, from: 60 * minute, until: 60 * minute + 60, people }
      match fate else :on_time {
        :on_time => sent.push((report.until, report))
        :sent_twice => sent.extend([(report.until, report), (report.until + 70, report)])
        :late => sent.push((report.until + 200, report))
        :lost => {}
      }
    }
  }

  var live = Day(settings, start: 0), batch = Day(settings, start: 0)
  var accepted = Map<(Text, Int), Int>()
  for (now, report) in sent.sorted_by(sending => sending.0) {
    _ = live.news_at(now)
    live.queue.push(report, now) catch refusal {
      is_settled = live.latest.get(report.from / 60)?.is_settled == true
      expect refusal == if is_settled { :too_late } else { :overlap }
      expect is_settled or accepted.has((report.counter, report.from))
      continue
    }

    batch.queue.push(report, end)
    accepted[(report.counter, report.from)] = report.people
  }

  _ = live.news_at(end + 30)
  expect live.latest == batch.news_at(end + 30)

  // Settling is worked out again here, from the accepted reports alone.
  var length = 0, idle = 0, settled = 0
  for minute, estimate in live.latest {
    (entered, left) = (accepted.get(("door", 60 * minute)), accepted.get(("lane", 60 * minute)))
    expect estimate.entries.raw == (entered else 0) and estimate.exits.raw == (left else 0)
    length += estimate.entries.corrected - estimate.exits.corrected
    expect estimate.queue_length == length

    idle = if entered == 0 and left == 0 { idle + 1 } else { 0 }
    if idle == 2 {
      expect length == 0
      (idle, settled) = (0, minute + 1)
    }
  }

  expect live.latest.count(estimate => estimate.is_settled) == settled
}
