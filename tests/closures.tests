// What a closure of every lane shows about the queue, and what becomes of those who wait through
// one.

import checkpoint { Report, Settings }
import ./helpers {
  Day, MinuteReport, brisk_settings, default_settings, is_uncorrected, outline, time_of_day,
}

// The lane misses two people at 06:00 and two at 06:01, and then closes.
fn at_closing_time() -> Day {
  var day = Day()
  day.live(2, [:counts(10), :counts(8)])
  day
}

fn expect_settled_up_to_closure(day: Day) {
  expect day.settled_minutes() == 2
  for estimate in day.latest[..2] {
    expect estimate.exits.raw == 8 and estimate.exits.correction == 2
    expect estimate.queue_length == 0 and estimate.wait == :mean(0)
  }
}

test "the last passengers aren't taken to queue all night" {
  var day = at_closing_time()
  day.live(59, [:counts(0), :closed])
  expect day.settled_minutes() == 0

  day.live(1, [:counts(0), :closed])
  expect_settled_up_to_closure(day)
  expect day.latest.size == 62 and day.latest.all(estimate => estimate.queue_length == 0)

  day.live(300, [:counts(0), :closed])
  expect_settled_up_to_closure(day)

  day.live(1, [:counts(16), :counts(16)])
  day.live(3, [:counts(0), :counts(0)])
  expect day.at(12, 2).is_settled and day.at(12, 2).entries.raw == 16
  expect is_uncorrected(day.at(12, 2))
}

test "someone who joins during a long closure stays in the queue" {
  var day = at_closing_time()
  day.live(8, [:counts(0), :closed])
  day.live(1, [:counts(1), :closed])
  day.live(59, [:counts(0), :closed])
  expect day.settled_minutes() == 0

  day.live(1, [:counts(0), :closed])
  expect_settled_up_to_closure(day)
  expect day.at(6, 10).queue_length == 1 and day.at(6, 10).wait == :at_least(3630)
}

test "a closure isn't long until an hour after the door's silence" {
  var day = at_closing_time()
  day.live(28, [:counts(0), :closed])
  day.live(1, [:lost, :closed])
  day.live(59, [:counts(0), :closed])
  expect day.settled_minutes() == 0

  day.live(1, [:counts(0), :closed])
  expect_settled_up_to_closure(day)
}

test "an unused lane that's reported open makes a hold look idle" {
  (crew, wait) = each((MinuteReport.closed, 29 * 60 + 30), (MinuteReport.counts(0), 0))
  var day = Day(Settings { ..default_settings(), lanes: ["lane", "crew"] })
  day.live(10, [:counts(20), :counts(10), crew])
  day.live(20, [:counts(0), :closed, crew])
  day.live(10, [:counts(0), :counts(10), crew])
  day.live(3, [:counts(0), :counts(0), crew])
  expect day.now == time_of_day(6, 43)
  expect day.at(6, 9).is_settled and day.at(6, 9).wait == :mean(wait)
}

test "one count on a closed lane erases the wait of those who are queueing in the closure" {
  (lane, wait) = each((MinuteReport.closed, 77 * 60), (MinuteReport.counts(1), 6 * 60))
  var day = Day()
  day.live(1, [:counts(0), :counts(0)])
  day.live(3, [:counts(0), :closed])
  day.live(1, [:counts(20), :closed])
  day.live(5, [:counts(0), :closed])
  day.live(1, [:counts(0), lane])
  day.live(70, [:counts(0), :closed])
  day.live(1, [:counts(0), :counts(20)])
  day.live(3, [:counts(0), :counts(0)])
  expect day.now == time_of_day(7, 25)
  expect day.at(6, 4).is_settled and day.at(6, 4).wait == :mean(wait)
}

test "people who are waiting for a lane to open aren't written off" {
  var day = Day(brisk_settings())
  day.send("door", 0, [5, 0, 0])

  // The lane reports every ten seconds, and opens just before the third minute.
  for second in 0..180 by 10 {
    from = time_of_day(6, 0, second)
    report = Report { counter: "lane", from, until: from + 10, people: 0, is_closed: second < 110 }
    day.queue.push(report, time_of_day(6, 3))
  }

  waiting = day.news_after(180)
  expect waiting.all(estimate => not estimate.is_settled) and waiting[2].queue_length == 5

  day.send("door", 3, [0])
  day.send("lane", 3, [5])
  expect outline(day.news_after(240))[0] == (0, false, :mean(180))
}

// One report says that the lane took nobody from one minute past six up to another.
fn close_lane(edit day: Day, first: Int, end: Int) {
  (from, until) = (time_of_day(6, first), time_of_day(6, end))
  day.queue.push(Report { counter: "lane", from, until, people: 0, is_closed: true }, until)
}

test "someone whom the lane misses has still waited for it to open" {
  var day = Day()
  day.send("door", 0, [1] + List.filled(32, 0))
  close_lane(edit day, 0, 30)
  day.send("lane", 30, [0, 0, 0])
  news = day.news_at(time_of_day(6, 33))
  expect outline(news)[0] == (0, true, :mean(1800))
  expect news.map(estimate => estimate.exits.correction).find(1) == 30
}

test "missed exits aren't put in a closure between two busy times" {
  // The lane misses one person before it closes, and three after. Two people wait all through it.
  var day = Day()
  day.send("door", 0, [100, 91, 2, 0, 18, 0, 0, 0, 0, 0])
  day.send("lane", 0, [95, 95])
  close_lane(edit day, 2, 5)
  day.send("lane", 5, [9, 8, 0, 0, 0])
  news = day.news_at(time_of_day(6, 10))
  expect news.map(estimate => estimate.queue_length) == [4, 0, 2, 2, 20, 8, 0, 0, 0, 0]
  expect outline(news)[2] == (2, true, :mean(155))
}

// What really happens in ten seconds: some people join, and the lane is open or it isn't.
data Slot { joined: u8?, is_closed: Bool, repeats: u8 }

test "counters that miss nobody are never corrected, whenever the lane closes" (slots: [Slot]) {
  var day = Day(Settings { ..brisk_settings(), idle_minutes: 1 }, start: 0)
  var true_lengths = List<Int>(), waiting = 0, now = 0
  for slot in slots.first_items(20) {
    for repeat in 0..=slot.repeats % 14 {
      joined = if repeat == 0 { Int(slot.joined else 0) } else { 0 }
      left = if slot.is_closed { 0 } else { min(waiting + joined, 20) }
      waiting += joined - left

      door = Report { counter: "door", from: now, until: now + 10, people: joined }
      now += 10
      day.queue.push(door, now)
      day.queue.push(
        Report { ..door, counter: "lane", people: left, is_closed: slot.is_closed },
        now,
      )
      _ = day.news_at(now)
      if now % 60 == 0 { true_lengths.push(waiting) }
    }
  }

  expect day.latest.map(estimate => estimate.queue_length) == true_lengths
  expect day.latest.all(
    estimate => estimate.entries.correction == 0 and estimate.exits.correction == 0
  )
}

test "whoever the lane misses, nobody leaves while it's closed" (minutes: [(u8, u8?)]) {
  // In each minute some people join, and the lane counts some or is closed. Then it's idle.
  var day = Day(Settings { ..brisk_settings(), max_gap_seconds: Int.max_value() })
  for minute, (joined, left) in minutes {
    day.send("door", minute, [joined])
    if left is some(people) {
      day.send("lane", minute, [people])
    } else {
      close_lane(edit day, minute, minute + 1)
    }
  }

  for counter in ["door", "lane"] { day.send(counter, minutes.size, [0, 0]) }
  news = day.news_after(60 * (minutes.size + 2))
  for minute, (_, left) in minutes {
    expect news[minute].is_settled
    if left is none { expect news[minute].exits.corrected == 0 }
  }
}
