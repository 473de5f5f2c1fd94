// What the counters and the staff have reported since the queue was last known to be empty.

import ./correction { RawMinute, RawCount }
import ./counter { Counter }
import ./ledger { Ledger, closed_lanes_count_nobody, covers, spoils_evidence }
import ./report { Refusal, Report }

// Its minutes are numbered from `start`, which is a Unix time.
pub type Timeline {
  pub readonly start: Size,
  pub readonly counters: List<Counter>,
  // The Unix times at which later minutes began with an empty queue, by a sighting.
  sighted: Set<Int> = Set(),
  pub readonly ledger: ProofOnly<Ledger>,
}
  claim every counter in @counters { counter.start == @start }

  // There's one counter for each name, on the right side of the queue.
  claim @counters.size == @ledger.names().size and every i, counter in @counters {
    counter.name == @ledger.names()[i] and counter.is_lane == (i >= @ledger.entrances.size)
  }
  claim @ledger.names().all_distinct(name => name)

  // No report is counted twice.
  claim @ledger.has_no_repeats()
  claim every report in @ledger.reports { report.from < report.until }

  // The counters hold just what the accepted reports say.
  claim every counter in @counters {
    every time: Int {
      if time >= @start { counter.reads_as(@ledger, time) }
    }
  }

  claim every counter in @counters {
    every time: Int {
      if counter.has_minute_at(time) {
        counter.people_at(time) == @ledger.people_in(counter.name, time)
      }
    }
  }

  // And the sightings are just the accepted ones.
  claim every time: Int {
    if time > @start and (time - @start) % 60 == 0 {
      @sighted.has(time) == @ledger.was_seen_empty(time)
    }
  }

pub fn Timeline.new(entrances: [Text], lanes: [Text], start: Size) -> Timeline {
  proved require (entrances + lanes).all_distinct(name => name)
  claim result.start == start and result.ledger == Ledger { entrances, lanes, reports: [] }

  counters = entrances.map(name => Counter(name, false, start))
    + lanes.map(name => Counter(name, true, start))
  Timeline { start, counters, ledger: proof_only(Ledger { entrances, lanes, reports: [] }) }
}

pub fn Timeline.record(edit self, report: Report) fails Refusal {
  claim @start == old @start
  claim succeeds == (old @ledger).has_room_for(report, @start)
  claim if fails { identical(self, old self) } else { @ledger == (old @ledger).with_report(report) }

  index = @counters.find_where(counter => counter.name == report.counter) else fail :unknown_counter
  @counters[index].record(report)

  // Two reports that overlapped would share the second at which the later one begins.
  prove every earlier in @ledger.reports {
    not covers(earlier, report.counter, max(earlier.from, report.from))
      or earlier.from >= report.until
  }

  @ledger = proof_only(@ledger.with_report(report))
}

// Notes that the queue was seen empty at a Unix time.
pub fn Timeline.record_sighting(edit self, time: Int) fails Refusal {
  claim @start == old @start and succeeds == (time >= @start)
  claim if (old @ledger).is_new_sighting(time, @start) {
    @ledger == (old @ledger).with_sighting(time)
  } else {
    identical(self, old self)
  }

  if time < @start { fail :too_late }

  minute = time - (time - @start) % 60
  if minute == @start or @sighted.has(minute) { return }
  @sighted.add(minute)
  @ledger = proof_only(@ledger.with_sighting(time))
}

// Returns the Unix time at which a minute begins.
pub fn Timeline.time_of(self, minute: Int) -> Int { @start + 60 * minute }

// Returns the raw counts of `count` minutes, from `first` on.
pub fn Timeline.raw_minutes(self, first: Size, count: Size) -> List<RawMinute> {
  claim result.size == count
  claim every i, raw in result {
    from = @start + 60 * (first + i)
    @ledger.has_totals(@ledger.entrances, from, raw.entries.people, raw.entries.silent_seconds)
      and @ledger.has_totals(@ledger.lanes, from, raw.exits.people, raw.exits.silent_seconds)
      and raw.is_closed == @ledger.all_lanes_were_closed(from, from + 60)
  }

  claim every i, raw in result {
    raw.entries.heard_seconds + raw.entries.silent_seconds == 60 * @ledger.entrances.size
      and raw.exits.heard_seconds + raw.exits.silent_seconds == 60 * @ledger.lanes.size
      and raw.entries.closed_seconds == 0
      and raw.exits.closed_seconds == @ledger.closed_lane_seconds(@start + 60 * (first + i))
  }

  claim every raw in result { raw.entries.allowance == 0 and raw.exits.allowance == 0 }
  claim every i, raw in result { not raw.is_closed or raw.exits.people == 0 } by {
    closed_lanes_count_nobody(@ledger, @start + 60 * (first + i))
  }

  List.filled_by(count, i => RawMinute {
    entries: @raw_count(first + i, by_lanes: false),
    exits: @raw_count(first + i, by_lanes: true),
    is_closed: @is_closed(first + i),
  })
}

fn Timeline.raw_count(self, minute: Size, by_lanes: Bool) -> RawCount {
  spec side = if by_lanes { @ledger.lanes } else { @ledger.entrances }
  claim @ledger.has_totals(side, @start + 60 * minute, result.people, result.silent_seconds)
  claim result.allowance == 0 and result.heard_seconds + result.silent_seconds == 60 * side.size
  claim result.closed_seconds
    == if by_lanes { @ledger.closed_lane_seconds(@start + 60 * minute) } else { 0 }

  var count = RawCount { people: 0, heard_seconds: 0 }
  for i, counter in @counters {
    spec done = if by_lanes { max(i - @ledger.entrances.size, 0) } else { min(i, side.size) }

    invariant @ledger.has_totals(
      side[..done],
      @start + 60 * minute,
      count.people,
      count.silent_seconds,
    )
    invariant count.heard_seconds + count.silent_seconds == 60 * done
    invariant count.closed_seconds
      == if by_lanes {
        side[..done].sum(lane => @ledger.closed_seconds_in(lane, @start + 60 * minute))
      } else {
        0
      }

    if counter.is_lane != by_lanes { continue }
    silent_seconds = counter.silent_seconds_in(minute)
    count.people += counter.people_in(minute)
    count.heard_seconds += 60 - silent_seconds
    count.closed_seconds += counter.closed_seconds_in(minute)
    count.silent_seconds += silent_seconds
  }

  count
}

pub fn Timeline.is_closed(self, minute: Size) -> Bool {
  claim result == @ledger.all_lanes_were_closed(@start + 60 * minute, @start + 60 * minute + 60)

  @counters.all(counter => not counter.is_lane or counter.is_closed_in(minute))
}

pub fn Timeline.is_fully_reported(self, minute: Size) -> Bool {
  claim result == @ledger.all_were_heard(@start + 60 * minute, @start + 60 * minute + 60)

  @counters.all(counter => counter.silent_seconds_in(minute) == 0)
}

// Returns how many minutes after `first` the queue is first shown to be empty, by the end of an
// idle run, the beginning of a long closure or a sighting. It only reads the `minutes` from `first`
// on, which are due an estimate. A closure that begins at `first` has nothing to settle.
pub fn Timeline.find_empty_queue(
  self,
  first: Size,
  minutes: Size,
  idle_minutes: Int,
  closed_minutes: Int,
) -> Size? {
  require idle_minutes >= 1, closed_minutes >= 1

  spec from = @start + 60 * first
  claim if result is some(end) {
    end <= minutes
      and @ledger.ends_at_first_evidence(from, end, idle_minutes, closed_minutes)
      and @ledger.rules_out_reopening(from + 60 * end, end < minutes)
  }

  // Nothing is overlooked, even a closure that only grows long after a sighting during it.
  claim if result is some(end) {
    every until in 1..minutes + 1 {
      every begin in 1..end {
        not @ledger.is_long_closure(from + 60 * begin, from + 60 * until, closed_minutes)
      }
    }
  }

  claim if result is none {
    not @ledger.has_evidence(from, minutes, idle_minutes, closed_minutes)
  }

  // How many minutes in a row have been idle.
  var idle = 0

  // Whoever joins during a closure can't leave until a lane opens, whatever a sighting says.
  var is_anyone_held = false
  due_until = first + minutes
  for done in 0..minutes {
    invariant every earlier in done - idle..done { @ledger.is_idle_minute(from + 60 * earlier) }
    invariant idle < idle_minutes
      and (idle == done or not @ledger.is_idle_minute(from + 60 * (done - idle - 1)))
    invariant is_anyone_held == @ledger.holds_anyone(from, done)

    // There's no evidence so far.
    invariant not @ledger.has_idle_run(from, done, idle_minutes)
    invariant not @ledger.has_usable_sighting(from, done, due: minutes)
    invariant every until in 1..minutes + 1 {
      every begin in 1..done + 1 {
        not @ledger.is_long_closure(from + 60 * begin, from + 60 * until, closed_minutes)
      }
    }

    (minute, next) = (first + done, first + done + 1)
    idle = if @is_idle(minute) { idle + 1 } else { 0 }
    is_anyone_held = @is_closed(minute) and (is_anyone_held or @has_entries(minute))
    if idle == idle_minutes
        or @begins_long_closure(next, due_until, closed_minutes)
        or (not is_anyone_held
          and @was_seen_empty(next)
          and @rules_out_reopening(next, due_until)) {
      return done + 1
    }

    // A longer run would take in the minute before this one, which isn't idle. This step also
    // keeps the proof quick.
    proof if idle_minutes <= done + 1 {
      spoils_evidence(@ledger, from + 60 * (done + 1), idle_minutes, idle + 1)
    }
  }

  none
}

// The entrances have to be still too, since lanes that take nobody while people arrive have
// stopped, and aren't idle.
fn Timeline.is_idle(self, minute: Size) -> Bool {
  claim result == @ledger.is_idle_minute(@start + 60 * minute)

  // This only saves reading each second of a closed minute.
  if @is_closed(minute) { return false }
  @is_still(minute) and @counters.any(counter => counter.is_idle_lane_in(minute))
}

// Whether a closure begins with the minute `begin`, and the minutes before `due_until` show it to
// be long. It only looks ahead from a closure's beginning, so a backlog's closures are each read
// once.
fn Timeline.begins_long_closure(self, begin: Size, due_until: Size, closed_minutes: Int) -> Bool {
  require 1 <= begin <= due_until, closed_minutes >= 1

  spec from = @start + 60 * begin
  claim result == any until in begin + 1..due_until + 1 {
    @ledger.is_long_closure(from, @start + 60 * until, closed_minutes)
  }

  if @is_closed(begin - 1) { return false }

  // How many minutes in a row nobody has joined in.
  var still = 0
  for minute in begin..due_until {
    spec now = @start + 60 * minute

    invariant 0 <= still <= minute - begin and still < closed_minutes
    invariant @ledger.all_lanes_were_closed(from, now)
    invariant @ledger.all_reported_nobody(now - 60 * still, now)
    invariant still == minute - begin
      or not @ledger.all_reported_nobody(now - 60 * still - 60, now - 60 * still)

    if not @is_closed(minute) { return false }
    still = if @is_still(minute) { still + 1 } else { 0 }
    if still == closed_minutes { return true }
  }

  false
}

fn Timeline.was_seen_empty(self, minute: Size) -> Bool {
  require minute >= 1
  claim result == @ledger.was_seen_empty(@start + 60 * minute)

  @sighted.has(@time_of(minute))
}

// After a closed minute, the queue may have emptied only in the sighting's own. So that has to be
// due an estimate, with nobody leaving in it.
fn Timeline.rules_out_reopening(self, minute: Size, due_until: Size) -> Bool {
  require minute >= 1
  claim result == @ledger.rules_out_reopening(@start + 60 * minute, is_due: minute < due_until)

  not @is_closed(minute - 1) or (minute < due_until and not @has_exits(minute))
}

fn Timeline.has_entries(self, minute: Size) -> Bool {
  claim result == @ledger.had_entries(@start + 60 * minute)

  @counters.any(counter => not counter.is_lane and counter.people_in(minute) > 0)
}

fn Timeline.has_exits(self, minute: Size) -> Bool {
  claim result == @ledger.had_exits(@start + 60 * minute)

  @counters.any(counter => counter.is_lane and counter.people_in(minute) > 0)
}

fn Timeline.is_still(self, minute: Size) -> Bool {
  claim result == @ledger.all_reported_nobody(@start + 60 * minute, @start + 60 * minute + 60)

  @counters.all(counter => counter.is_still_in(minute))
}

// Drops the first minutes, once they're settled.
pub fn Timeline.forget(edit self, minutes: Size) {
  claim @start == old @start + 60 * minutes
  claim @ledger == old @ledger

  for edit counter in @counters { counter.forget(minutes) }
  @start += 60 * minutes
  @sighted.retain(time => time > @start)
}
