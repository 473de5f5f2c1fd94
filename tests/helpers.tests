// The helpers that the tests of the whole library share. Chief among them is Day, which drives a
// queue as a caller would.

import checkpoint { Estimate, Queue, Report, Settings, Sign, Totals, Wait }

// What becomes of one counter's report on one minute. One that only `begins` it counts some people
// in its first seconds.
pub type MinuteReport = counts(Int) | begins(Int, Int) | closed | lost

pub type Day {
  pub queue: Queue,
  counters: List<Text>,
  // Both are Unix times, and always whole minutes. Only `live` moves `now` on.
  opening: Int,
  pub readonly now: Int,
  // The latest estimate of each minute so far.
  pub readonly latest: List<Estimate> = [],
  // What the latest `advance` delivered.
  pub readonly news: List<Estimate> = [],
}

// The settings that Go defaults to.
pub fn default_settings() -> Settings {
  Settings {
    entrances: ["door"],
    lanes: ["lane"],
    idle_minutes: 3,
    closed_minutes: 60,
    grace_seconds: 60,
    max_gap_seconds: 24 * 3600,
  }
}

// Shorter times, for tests that spell out each step.
pub fn brisk_settings() -> Settings {
  Settings { ..default_settings(), idle_minutes: 2, grace_seconds: 30, max_gap_seconds: 3600 }
}

pub fn knowing(entries: Int, exits: Int) -> Settings {
  Settings { ..default_settings(), learned: Totals { entries, exits } }
}

pub fn time_of_day(hour: Int, minute: Int, second: Int = 0) -> Int {
  3600 * hour + 60 * minute + second
}

pub fn Day.new(settings: Settings = default_settings(), start: Int = time_of_day(6, 0)) -> Day {
  opening = start - start % 60
  Day {
    queue: Queue(settings, start),
    counters: settings.entrances + settings.lanes,
    opening,
    now: opening,
  }
}

// Lives through some minutes that are all alike, given a report for each entrance and then each
// lane. The reports come as they end, and each minute is followed by an `advance`.
pub fn Day.live(edit self, minutes: Int, reports: [MinuteReport]) {
  for _ in 0..minutes {
    @now += 60
    for i, report in reports { @report(@counters[i], @now - 60, report) }
    @advance()
  }
}

// A lost report comes after all, for the minute that began some minutes ago.
pub fn Day.backfill(edit self, counter: Str, minutes_ago: Int, people: Int) {
  @report(counter, @now - 60 * minutes_ago, :counts(people))
  @advance()
}

// One counter reports on one minute after another, from some minute past the opening. Each report
// comes as it ends, but there's no `advance`.
pub fn Day.send(edit self, counter: Str, first: Int, counts: [Int]) {
  for i, people in counts {
    from = @opening + 60 * (first + i)
    @report(counter, from, :counts(people), later: from + 60 - @now)
  }
}

// Reports on the minute that begins at some time. It arrives now, or some seconds later.
pub fn Day.report(edit self, counter: Str, from: Int, report: MinuteReport, later: Int = 0) {
  (people, seconds) = match report {
    :counts(count) => (count, 60)
    :begins(count, heard) => (count, heard)
    :closed => (0, 60)
    :lost => return
  }

  is_closed = report is :closed
  @queue.push(Report { counter, from, until: from + seconds, people, is_closed }, @now + later)
}

// Staff saw the queue empty at some time. Word of it arrives now, or some seconds later.
pub fn Day.saw_empty(edit self, time: Int, later: Int = 0) { @queue.saw_empty(time, @now + later) }

pub fn Day.advance(edit self) { _ = @news_after(0) }

// Advances to some seconds past now, and returns what that delivers.
pub fn Day.news_after(edit self, seconds: Int) -> List<Estimate> { @news_at(@now + seconds) }

// Advances to some time, and returns what that delivers. That has to be in order, and only what's
// new or has changed.
pub fn Day.news_at(edit self, time: Int) -> List<Estimate> {
  var news = List<Estimate>()
  @queue.advance(time, estimate => news.push(estimate))
  expect news.map(estimate => estimate.minute).is_sorted()
  for estimate in news {
    minute = (estimate.minute - @opening) / 60
    if minute == @latest.size {
      @latest.push(estimate)
    } else {
      expect not @latest[minute].is_settled and @latest[minute] != estimate
      @latest[minute] = estimate
    }
  }

  @news = news
  @news
}

// The latest estimate of the minute that begins at some time of day.
pub fn Day.at(self, hour: Int, minute: Int) -> Estimate {
  @latest[60 * hour + minute - @opening / 60]
}

pub fn Day.settled_minutes(self) -> Int { @latest.count(estimate => estimate.is_settled) }

pub fn Day.totals(self) -> (Int, Int) { (@queue.learned().entries, @queue.learned().exits) }

pub fn Day.sign(self) -> Sign { @queue.sign() }

pub fn is_uncorrected(estimate: Estimate) -> Bool {
  estimate.entries.correction == 0 and estimate.exits.correction == 0
}

pub fn minutes_past_six(estimate: Estimate) -> Int { estimate.minute / 60 - 6 * 60 }

// Each estimate's minute past six, whether it's settled, and its wait.
pub fn outline(estimates: [Estimate]) -> List<(Int, Bool, Wait)> {
  estimates.map(estimate => (minutes_past_six(estimate), estimate.is_settled, estimate.wait))
}
