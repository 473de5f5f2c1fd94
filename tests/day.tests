// A day at a checkpoint, as a caller sees it. Reports are a minute long and come as they end, and
// each minute is followed by an `advance`.

import checkpoint { Estimate, Queue, Report, Settings, Sign, Totals }

// What becomes of one counter's report on one minute. One that only `begins` it counts some people
// in its first seconds.
pub type MinuteReport = counts(Int) | begins(Int, Int) | closed | lost

pub type Day {
  queue: Queue,
  counters: List<Text>,
  // Both are Unix times, and always whole minutes.
  opening: Int,
  pub readonly now: Int,
  // The latest estimate of each minute so far.
  pub readonly latest: List<Estimate> = [],
}

// The settings that Go defaults to.
pub fn default_settings() -> Settings {
  Settings {
    entrances: ["door"],
    lanes: ["lane"],
    idle_minutes: 3,
    closed_minutes: 60,
    grace_seconds: 60,
    max_gap_seconds: 24 * 3600,
  }
}

pub fn knowing(entries: Int, exits: Int) -> Settings {
  Settings { ..default_settings(), learned: Totals { entries, exits } }
}

// Begins at 06:00, or some minutes after.
pub fn Day.new(settings: Settings = default_settings(), minute: Int = 0) -> Day {
  opening = 6 * 3600 + 60 * minute
  Day {
    queue: Queue(settings, opening),
    counters: settings.entrances + settings.lanes,
    opening,
    now: opening,
  }
}

// Lives through some minutes that are all alike, given a report for each entrance and then each
// lane.
pub fn Day.live(edit self, minutes: Int, reports: [MinuteReport]) {
  for _ in 0..minutes {
    @now += 60
    for i, report in reports { @report(i, @now - 60, report) }
    @advance()
  }
}

// A lost report comes after all, for the minute that began some minutes ago.
pub fn Day.backfill(edit self, counter: Int, minutes_ago: Int, people: Int) {
  @report(counter, @now - 60 * minutes_ago, :counts(people))
  @advance()
}

pub fn Day.report(edit self, counter: Int, from: Int, report: MinuteReport, later: Int = 0) {
  (people, seconds) = match report {
    :counts(count) => (count, 60)
    :begins(count, heard) => (count, heard)
    :closed => (0, 60)
    :lost => return
  }

  is_closed = report is :closed
  @queue.push(
    Report { counter: @counters[counter], from, until: from + seconds, people, is_closed },
    @now + later,
  )
}

pub fn time_of_day(hour: Int, minute: Int, second: Int = 0) -> Int {
  3600 * hour + 60 * minute + second
}

// Staff saw the queue empty at some time. Word of it arrives now, or some seconds later.
pub fn Day.saw_empty(edit self, time: Int, later: Int = 0) { @queue.saw_empty(time, @now + later) }

pub fn Day.advance(edit self) { _ = @news_after(0) }

// Advances to some seconds past now, and returns what that delivers.
pub fn Day.news_after(edit self, seconds: Int) -> List<Estimate> {
  var news = List<Estimate>()
  @queue.advance(@now + seconds, estimate => news.push(estimate))
  for estimate in news {
    minute = (estimate.minute - @opening) / 60
    if minute == @latest.size { @latest.push(estimate) } else { @latest[minute] = estimate }
  }

  news
}

// The latest estimate of the minute that begins at some time of day.
pub fn Day.at(self, hour: Int, minute: Int) -> Estimate {
  @latest[60 * hour + minute - @opening / 60]
}

pub fn Day.settled_minutes(self) -> Int { @latest.count(estimate => estimate.is_settled) }

pub fn Day.totals(self) -> (Int, Int) { (@queue.learned().entries, @queue.learned().exits) }

pub fn Day.sign(self) -> Sign { @queue.sign() }

pub fn is_uncorrected(estimate: Estimate) -> Bool {
  estimate.entries.correction == 0 and estimate.exits.correction == 0
}
