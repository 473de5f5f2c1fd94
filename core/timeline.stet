// What all the counters have reported since the queue was last known to be empty.

import ./correction { RawMinute, Seen }
import ./counter { Counter }
import ./ledger { Ledger, closed_lanes_count_nobody, covers, spoils_evidence }
import ./report { Refusal, Report }

// Its minutes are numbered from `start`, which is a Unix time.
pub type Timeline {
  pub readonly start: Size,
  pub readonly counters: List<Counter>,
  pub readonly ledger: ProofOnly<Ledger>,
}
  claim every counter in @counters { counter.start == @start }

  // There's one counter for each name, on the right side of the queue.
  claim @counters.size == @ledger.names().size and every i, counter in @counters {
    counter.name == @ledger.names()[i] and counter.is_lane == (i >= @ledger.entrances.size)
  }
  claim @ledger.names().all_distinct(name => name)

  // No report is counted twice.
  claim @ledger.has_no_repeats()
  claim every report in @ledger.reports { report.from < report.until }

  // The counters hold just what the accepted reports say.
  claim every counter in @counters {
    every time: Int {
      if time >= @start { counter.reads_as(@ledger, time) }
    }
  }

  claim every counter in @counters {
    every time: Int {
      if counter.has_minute_at(time) {
        counter.people_at(time) == @ledger.people_in(counter.name, time)
      }
    }
  }

pub fn Timeline.new(entrances: [Text], lanes: [Text], start: Size) -> Timeline {
  proved require (entrances + lanes).all_distinct(name => name)
  claim result.start == start and result.ledger == Ledger { entrances, lanes, reports: [] }

  counters = entrances.map(name => Counter(name, false, start))
    + lanes.map(name => Counter(name, true, start))
  Timeline { start, counters, ledger: proof_only(Ledger { entrances, lanes, reports: [] }) }
}

pub fn Timeline.record(edit self, report: Report) fails Refusal {
  claim @start == old @start
  claim succeeds == (old @ledger).has_room_for(report, @start)
  claim if fails { identical(self, old self) } else { @ledger == (old @ledger).with_report(report) }

  index = @counters.find_where(counter => counter.name == report.counter) else fail :unknown_counter
  @counters[index].record(report)

  // Two reports that overlapped would share the second at which the later one begins.
  prove every earlier in @ledger.reports {
    not covers(earlier, report.counter, max(earlier.from, report.from))
      or earlier.from >= report.until
  }

  @ledger = proof_only(@ledger.with_report(report))
}

// Returns the Unix time at which a minute begins.
pub fn Timeline.time_of(self, minute: Int) -> Int { @start + 60 * minute }

// Returns the raw counts of `count` minutes, from `first` on.
pub fn Timeline.raw_minutes(self, first: Size, count: Size) -> List<RawMinute> {
  claim result.size == count
  claim every i, raw in result {
    from = @start + 60 * (first + i)
    @ledger.has_totals(@ledger.entrances, from, raw.entries.people, raw.entries.silent_seconds)
      and @ledger.has_totals(@ledger.lanes, from, raw.exits.people, raw.exits.silent_seconds)
      and raw.is_closed == @ledger.all_lanes_were_closed(from, from + 60)
  }

  claim every i, raw in result { not raw.is_closed or raw.exits.people == 0 } by {
    closed_lanes_count_nobody(@ledger, @start + 60 * (first + i))
  }

  List.filled_by(count, i => RawMinute {
    entries: @seen_in(first + i, by_lanes: false),
    exits: @seen_in(first + i, by_lanes: true),
    is_closed: @is_closed(first + i),
  })
}

fn Timeline.seen_in(self, minute: Size, by_lanes: Bool) -> Seen {
  spec side = if by_lanes { @ledger.lanes } else { @ledger.entrances }
  claim @ledger.has_totals(side, @start + 60 * minute, result.people, result.silent_seconds)

  var seen = Seen { people: 0, heard_seconds: 0 }
  for i, counter in @counters {
    spec done = if by_lanes { max(i - @ledger.entrances.size, 0) } else { min(i, side.size) }

    invariant @ledger.has_totals(
      side[..done],
      @start + 60 * minute,
      seen.people,
      seen.silent_seconds,
    )

    if counter.is_lane != by_lanes { continue }
    silent_seconds = counter.silent_seconds_in(minute)
    seen.people += counter.people_in(minute)
    seen.heard_seconds += 60 - silent_seconds
    seen.silent_seconds += silent_seconds
  }

  seen
}

fn Timeline.is_closed(self, minute: Size) -> Bool {
  claim result == @ledger.all_lanes_were_closed(@start + 60 * minute, @start + 60 * minute + 60)

  @counters.all(counter => not counter.is_lane or counter.is_closed_in(minute))
}

pub fn Timeline.is_fully_reported(self, minute: Size) -> Bool {
  claim result == @ledger.all_were_heard(@start + 60 * minute, @start + 60 * minute + 60)

  @counters.all(counter => counter.silent_seconds_in(minute) == 0)
}

// Looks among some `minutes`, from `first` on, for `idle_minutes` in a row that are idle, which
// show that the queue is empty. Returns how many minutes after `first` the earliest such run ends.
pub fn Timeline.find_empty_queue(self, first: Size, minutes: Size, idle_minutes: Int) -> Size? {
  require idle_minutes >= 1

  spec from = @start + 60 * first
  claim if result is some(end) {
    idle_minutes <= end <= minutes and @ledger.shows_empty_queue(from + 60 * end, idle_minutes)
  }

  // No run is overlooked.
  claim not @ledger.has_idle_run(
    from,
    if result is some(end) { end - 1 } else { minutes },
    idle_minutes,
  )

  var run = 0
  for minute in 0..minutes {
    invariant every idle in minute - run..minute { @ledger.is_idle_minute(from + 60 * idle) }
    invariant run < idle_minutes
      and (run == minute or not @ledger.is_idle_minute(from + 60 * (minute - run - 1)))

    run = if @is_idle(first + minute) { run + 1 } else { 0 }
    if run == idle_minutes { return minute + 1 }

    // A longer run would take in the minute before this one, which isn't idle. This step also
    // keeps the proof quick.
    proof if idle_minutes <= minute + 1 {
      spoils_evidence(@ledger, from + 60 * (minute + 1), idle_minutes, run + 1)
    }
  }

  none
}

// The entrances have to be still too, since lanes that take nobody while people arrive have
// stopped, and aren't idle.
fn Timeline.is_idle(self, minute: Size) -> Bool {
  claim result == @ledger.is_idle_minute(@start + 60 * minute)

  @counters.all(counter => counter.is_still_in(minute))
    and @counters.any(counter => counter.is_idle_lane_in(minute))
}

// Drops the first minutes, once they're settled.
pub fn Timeline.forget(edit self, minutes: Size) {
  claim @start == old @start + 60 * minutes
  claim @ledger == old @ledger

  for edit counter in @counters { counter.forget(minutes) }
  @start += 60 * minutes
}
