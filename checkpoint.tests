fn usual_settings() -> Settings {
  Settings {
    entrances: ["door"],
    lanes: ["lane"],
    idle_minutes: 2,
    closed_minutes: 60,
    grace_seconds: 30,
    max_gap_seconds: 3600,
  }
}

fn Queue.news_at(edit self, now: Int) -> List<Estimate> {
  var news = List<Estimate>()
  @advance(now, estimate => news.push(estimate))
  news
}

fn Queue.push_minute(edit self, counter: Str, minute: Int, people: Int) {
  until = 60 * minute + 60
  @push(Report { counter, from: until - 60, until, people }, until)
}

// Both counters report on the next minute.
fn Queue.live_minute(edit self, entered: Int, left: Int) -> List<Estimate> {
  @push_minute("door", @clock / 60, entered)
  @push_minute("lane", @clock / 60, left)
  @news_at(@clock + 60)
}

fn outline(news: [Estimate]) -> List<(Int, Bool, Wait)> {
  news.map(estimate => (estimate.minute / 60, estimate.is_settled, estimate.wait))
}

test "waits are provisional until the lanes fall idle, and then the error is gone" {
  var queue = Queue(usual_settings(), 0)
  expect outline(queue.live_minute(10, 0)) == [(0, false, :at_least(30))]
  expect outline(queue.live_minute(0, 9)) == [(0, false, :at_least(63)), (1, false, :no_arrivals)]
  expect outline(queue.live_minute(0, 0)) == [(0, false, :at_least(69)), (2, false, :no_arrivals)]

  settled = queue.live_minute(0, 0)
  expect settled.size == 4 and settled.all(estimate => estimate.is_settled)
  expect settled[0].wait == :mean(60)
  expect settled[1].exits == Count { raw: 9, correction: 1, corrected: 10, silent_seconds: 0 }

  expect outline(queue.live_minute(5, 5)) == [(4, false, :mean(0))]
  expect queue.push_minute("lane", 3, 1) fails :too_late
}

test "nobody is added to a one-minute stretch in which nobody passed" {
  var queue = Queue(Settings { ..usual_settings(), idle_minutes: 1 }, 60 * six)
  news = queue.live_minute(0, 0)
  expect outline(news) == [(six, true, :no_arrivals)]
  expect news[0].entries.correction == 0 and news[0].exits.correction == 0
}

test "a minute waits for a missing report until the grace is over" {
  var queue = Queue(usual_settings(), 0)
  queue.push_minute("door", 0, 4)
  expect queue.news_at(89).is_empty()
  expect queue.news_at(90).map(estimate => estimate.exits.silent_seconds) == [60]
  expect queue.news_at(91).is_empty()

  queue.push_minute("lane", 0, 4)
  expect outline(queue.news_at(each(0, 92))) == [(0, false, :mean(0))]
}

test "a minute isn't estimated before it's over, even if its reports are in" {
  var queue = Queue(usual_settings(), 45)
  for counter in ["door", "lane"] { queue.push_minute(counter, 0, 1) }
  expect queue.news_at(59).is_empty() and queue.news_at(60).size == 1
}

test "nothing settles while a counter is silent, and its backlog settles each stretch by itself" {
  var queue = Queue(usual_settings(), 0)
  for minute, people in [5, 0, 0, 3, 0, 0, 0] { queue.push_minute("door", minute, people) }
  waiting = queue.news_at(450)
  expect waiting.all(estimate => not estimate.is_settled) and waiting[6].queue_length == 8

  for minute, people in reverse [4, 0, 0, 4, 0, 0] { queue.push_minute("lane", minute, people) }
  news = queue.news_at(450)
  expect news.map(estimate => estimate.exits.correction) == [1, 0, 0, 0, 0, 0, 0]
  expect news.map(estimate => estimate.entries.correction) == [0, 0, 0, 1, 0, 0, 0]
  expect news.count(estimate => estimate.is_settled) == 6
}

test "people who are waiting for a lane to open aren't written off" {
  var queue = Queue(usual_settings(), 0)
  for minute, people in [5, 0, 0] { queue.push_minute("door", minute, people) }

  // The lane reports every ten seconds, and opens just before the third minute.
  for from in 0..180 by 10 {
    queue.push(
      Report { counter: "lane", from, until: from + 10, people: 0, is_closed: from < 110 },
      180,
    )
  }

  waiting = queue.news_at(180)
  expect waiting.all(estimate => not estimate.is_settled) and waiting[2].queue_length == 5
  expect outline(queue.live_minute(0, 5))[0] == (0, false, :mean(180))
}

test "a silent entrance can bring the queue length to zero, but says so and never settles it" {
  var queue = Queue(usual_settings(), 0)
  for minute, people in [4, 0, 0, 0] { queue.push_minute("lane", minute, people) }
  news = queue.news_at(270)
  expect news.size == 4 and news.all(estimate => not estimate.is_settled)
  expect news.all(estimate => estimate.queue_length == 0 and estimate.entries.silent_seconds == 60)
  expect news.all(estimate => estimate.wait is :unknown and estimate.blind_seconds > 0)
}

const six = 6 * 60

// Begins at 06:00, with the settings that Go defaults to.
fn morning_queue(entrances: List<Text> = ["door"]) -> Queue {
  Queue(Settings { ..usual_settings(), entrances, idle_minutes: 3, grace_seconds: 60 }, 60 * six)
}

// Reports on one minute after another.
fn Queue.push_minutes(edit self, counter: Str, first: Int, counts: [Int]) {
  for i, people in counts { @push_minute(counter, first + i, people) }
}

// Reports that the lane took nobody from one minute up to another.
fn Queue.close_lane(edit self, first: Int, end: Int) {
  (from, until) = (60 * first, 60 * end)
  @push(Report { counter: "lane", from, until, people: 0, is_closed: true }, until)
}

test "someone whom the lane misses has still waited for it to open" {
  var queue = morning_queue()
  queue.push_minutes("door", six, [1] + List.filled(32, 0))
  queue.close_lane(six, six + 30)
  queue.push_minutes("lane", six + 30, [0, 0, 0])
  news = queue.news_at(60 * (six + 33))
  expect outline(news)[0] == (six, true, :mean(1800))
  expect news.map(estimate => estimate.exits.correction).find(1) == 30
}

test "missed exits aren't put in a closure between two busy times" {
  // The lane misses one person before it closes, and three after. Two people wait all through it.
  var queue = morning_queue()
  queue.push_minutes("door", six, [100, 91, 2, 0, 18, 0, 0, 0, 0, 0])
  queue.push_minutes("lane", six, [95, 95])
  queue.close_lane(six + 2, six + 5)
  queue.push_minutes("lane", six + 5, [9, 8, 0, 0, 0])
  news = queue.news_at(60 * (six + 10))
  expect news.map(estimate => estimate.queue_length) == [4, 0, 2, 2, 20, 8, 0, 0, 0, 0]
  expect outline(news)[2] == (six + 2, true, :mean(155))
}

// The door reports on 06:00, and then falls silent while the lane goes on.
fn queue_with_silent_door() -> Queue {
  var queue = morning_queue()
  queue.push_minutes("door", six, [30])
  queue.push_minutes("lane", six, [10, 10, 10, 10])
  queue
}

// The same, once the door is back for 06:04, and the caller has been told.
fn queue_after_gap() -> Queue {
  var queue = queue_with_silent_door()
  for counter in ["door", "lane"] { queue.push_minute(counter, six + 4, 10) }
  _ = queue.news_at(60 * (six + 5))
  queue
}

// Each estimate's minute past six, wait and blind time.
fn blind_waits(news: [Estimate]) -> List<(Int, Wait, Int)> {
  news.map(estimate => (estimate.minute / 60 - six, estimate.wait, estimate.blind_seconds))
}

test "no wait is given for a minute in which the door was silent" {
  var queue = queue_with_silent_door()
  news = queue.news_at(60 * (six + 5))
  expect news.map(estimate => estimate.queue_length) == [20, 13, 7, 0]
  expect blind_waits(news)
    == [(0, :mean(60), 0), (1, :unknown, 60), (2, :unknown, 120), (3, :unknown, 180)]

  // A later minute that's reported in full has its wait, but is still blind.
  for counter in ["door", "lane"] { queue.push_minute(counter, six + 4, 10) }
  later = queue.news_at(60 * (six + 5))
  expect blind_waits(later) == [(4, :mean(0), 180)] and later[0].queue_length == 0
}

test "a backlog lifts unknown waits and blind time, as far as it fills the gap" {
  var queue = queue_after_gap()
  queue.push_minutes("door", six + 1, [12])
  expect blind_waits(queue.news_at(60 * (six + 5)))
    == [(1, :mean(126), 0), (2, :unknown, 60), (3, :unknown, 120), (4, :at_least(11), 120)]

  queue.push_minutes("door", six + 2, [12, 12])
  expect blind_waits(queue.news_at(60 * (six + 5)))
    == [(2, :at_least(134), 0), (3, :at_least(90), 0), (4, :at_least(30), 0)]
  expect queue.provisional.map(estimate => estimate.queue_length) == [20, 22, 24, 26, 26]
  expect queue.provisional.all(estimate => estimate.blind_seconds == 0)
}

test "settling ends the blind time of a gap that's never filled" {
  var queue = queue_after_gap()
  for counter in ["door", "lane"] { queue.push_minutes(counter, six + 5, [0, 0, 0, 4]) }
  news = queue.news_at(60 * (six + 9))
  expect news.size == 9 and news.all(estimate => estimate.blind_seconds == 0)
  expect news[..8].all(estimate => estimate.is_settled) and not news[8].is_settled
  expect blind_waits(news[1..4]) == [(1, :mean(99), 0), (2, :mean(60), 0), (3, :mean(21), 0)]
}

test "a provisional minute comes again when the gap before it is settled" {
  var queue = queue_after_gap()
  queue.push_minutes("door", six + 5, [0, 0, 0, 4])
  queue.push_minutes("lane", six + 6, [0, 0, 4])
  expect blind_waits(queue.news_at(60 * (six + 9))).last() == (8, :mean(0), 180)

  queue.push_minutes("lane", six + 5, [0])
  expect blind_waits(queue.news_at(60 * (six + 9))).last() == (8, :mean(0), 0)
}

test "a silent lane causes no unknown wait and no blind time" {
  var queue = morning_queue()
  queue.push_minutes("door", six, [10, 10])
  queue.push_minutes("lane", six, [5])
  expect blind_waits(queue.news_at(60 * (six + 3)))
    == [(0, :at_least(45), 0), (1, :at_least(30), 0)]
}

test "a silent door isn't taken to mean that nobody arrived" {
  var queue = morning_queue()
  queue.push_minutes("lane", six, [0])
  expect blind_waits(queue.news_at(60 * (six + 2))) == [(0, :unknown, 60)]
}

test "a few silent seconds at one of two entrances are enough" {
  var queue = morning_queue(["door", "side"])
  for counter in ["door", "lane"] { queue.push_minutes(counter, six, [6, 6]) }
  (from, now) = (60 * six, 60 * (six + 2))
  queue.push(Report { counter: "side", from, until: from + 50, people: 0 }, now)
  queue.push_minutes("side", six + 1, [0])
  expect blind_waits(queue.news_at(now)) == [(0, :unknown, 10), (1, :mean(0), 10)]

  queue.push(Report { counter: "side", from: from + 50, until: from + 60, people: 0 }, now)
  expect blind_waits(queue.news_at(now)) == [(0, :mean(0), 0), (1, :mean(0), 0)]
}

test "a minute before the gap has no blind time, even if it gets a share of the correction" {
  var queue = morning_queue()
  queue.push_minutes("door", six, [60])
  queue.push_minutes("lane", six, [60, 120])
  news = queue.news_at(60 * (six + 3))
  expect news.map(estimate => estimate.entries.correction) == [2, 118]
  expect blind_waits(news) == [(0, :mean(1), 0), (1, :unknown, 60)]
}

// What really happens in ten seconds: some people join, and the lane is open or it isn't.
data Slot { joined: u8?, is_closed: Bool, repeats: u8 }

test "counters that miss nobody are never corrected, whenever the lane closes" (slots: [Slot]) {
  var queue = Queue(Settings { ..usual_settings(), idle_minutes: 1 }, 0)
  var latest = List<Estimate>(), true_lengths = List<Int>(), waiting = 0, now = 0
  for slot in slots.first_items(20) {
    for repeat in 0..=slot.repeats % 14 {
      joined = if repeat == 0 { Int(slot.joined else 0) } else { 0 }
      left = if slot.is_closed { 0 } else { min(waiting + joined, 20) }
      waiting += joined - left

      door = Report { counter: "door", from: now, until: now + 10, people: joined }
      now += 10
      queue.push(door, now)
      queue.push(Report { ..door, counter: "lane", people: left, is_closed: slot.is_closed }, now)
      keep(edit latest, queue.news_at(now))
      if now % 60 == 0 { true_lengths.push(waiting) }
    }
  }

  expect latest.map(estimate => estimate.queue_length) == true_lengths
  expect latest.all(estimate => estimate.entries.correction == 0 and estimate.exits.correction == 0)
}

test "whoever the lane misses, nobody leaves while it's closed" (minutes: [(u8, u8?)]) {
  // In each minute some people join, and the lane counts some or is closed. Then it's idle.
  var queue = Queue(Settings { ..usual_settings(), max_gap_seconds: Int.max_value() }, 0)
  for minute, (joined, left) in minutes {
    queue.push_minute("door", minute, joined)
    if left is some(people) {
      queue.push_minute("lane", minute, people)
    } else {
      queue.close_lane(minute, minute + 1)
    }
  }

  for counter in ["door", "lane"] { queue.push_minutes(counter, minutes.size, [0, 0]) }
  news = queue.news_at(60 * (minutes.size + 2))
  for minute, (_, left) in minutes {
    expect news[minute].is_settled
    if left is none { expect news[minute].exits.corrected == 0 }
  }
}

test "wild clocks and strangers are refused" {
  var queue = Queue(usual_settings(), 0)
  report = Report { counter: "door", from: 0, until: 60, people: 1 }
  expect queue.push(report, 29) fails :in_future
  expect queue.push(report, 3601) fails :clock_jump
  expect queue.push(Report { ..report, until: Int.min_value() }, 30) fails :bad_time
  expect queue.push(Report { ..report, counter: "window" }, 30) fails :unknown_counter
  expect queue.news_at(each(-1, Int.max_value())) fails :bad_time
  expect queue.news_at(3601) fails :clock_jump

  queue.push(report, 30)
  expect queue.news_at(3600).size == 59
}

test "settings that can't work are refused" {
  usual = usual_settings()
  expect Queue(Settings { ..usual, entrances: [] }, 0) fails :no_entrance
  expect Queue(Settings { ..usual, lanes: [] }, 0) fails :no_lane
  expect Queue(Settings { ..usual, lanes: ["door"] }, 0) fails :repeated_name
  expect Queue(Settings { ..usual, idle_minutes: 0 }, 0) fails :bad_idle
  expect Queue(Settings { ..usual, closed_minutes: 0 }, 0) fails :bad_closed
  expect Queue(Settings { ..usual, grace_seconds: -1 }, 0) fails :bad_grace
  expect Queue(Settings { ..usual, max_gap_seconds: 0 }, 0) fails :bad_max_gap
  expect Queue(usual, -1) fails :bad_start
}

// What becomes of one counter's report on one minute.
type Fate = on_time | sent_twice | late | lost
type Traffic = idle | busy(u8, u8)
data Turn { traffic: Traffic, door: Fate?, lane: Fate? }

// Keeps the latest estimate of each minute, as a caller would.
fn keep(edit latest: List<Estimate>, news: [Estimate]) {
  expect news.map(estimate => estimate.minute).is_sorted()
  for estimate in news {
    minute = estimate.minute / 60
    if minute == latest.size {
      latest.push(estimate)
    } else {
      expect not latest[minute].is_settled and latest[minute] != estimate
      latest[minute] = estimate
    }
  }
}

test "a bad network ends in the same estimates as one batch of what was accepted" (turns: [Turn]) {
  settings = Settings { ..usual_settings(), max_gap_seconds: Int.max_value() }
  end = 60 * (turns.size + 4)
  var sent = List<(Int, Report)>()
  for minute, turn in turns {
    (entered, left) = if turn.traffic is :busy(a, b) { (Int(a), Int(b)) } else { (0, 0) }
    for (counter, people, fate) in [("door", entered, turn.door), ("lane", left, turn.lane)] {
      report = Report { counter, from: 60 * minute, until: 60 * minute + 60, people }
      match fate else :on_time {
        :on_time => sent.push((report.until, report))
        :sent_twice => sent.extend([(report.until, report), (report.until + 70, report)])
        :late => sent.push((report.until + 200, report))
        :lost => {}
      }
    }
  }

  var live = Queue(settings, 0), batch = Queue(settings, 0)
  var latest = List<Estimate>(), accepted = Map<(Text, Int), Int>()
  for (now, report) in sent.sorted_by(sending => sending.0) {
    keep(edit latest, live.news_at(now))
    live.push(report, now) catch refusal {
      is_settled = latest.get(report.from / 60)?.is_settled == true
      expect refusal == if is_settled { :too_late } else { :overlap }
      expect is_settled or accepted.has((report.counter, report.from))
      continue
    }

    batch.push(report, end)
    accepted[(report.counter, report.from)] = report.people
  }

  keep(edit latest, live.news_at(end + 30))
  expect latest == batch.news_at(end + 30)

  // Settling is worked out again here, from the accepted reports alone.
  var length = 0, idle = 0, settled = 0
  for minute, estimate in latest {
    (entered, left) = (accepted.get(("door", 60 * minute)), accepted.get(("lane", 60 * minute)))
    expect estimate.entries.raw == (entered else 0) and estimate.exits.raw == (left else 0)
    length += estimate.entries.corrected - estimate.exits.corrected
    expect estimate.queue_length == length

    idle = if entered == 0 and left == 0 { idle + 1 } else { 0 }
    if idle == 2 {
      expect length == 0
      (idle, settled) = (0, minute + 1)
    }
  }

  expect latest.count(estimate => estimate.is_settled) == settled
}
