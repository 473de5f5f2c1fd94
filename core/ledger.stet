// The rules, stated of the accepted reports and sightings alone. Only claims use this module. It
// shares no code with the counters, so that a slip in their bookkeeping can't change what a claim
// means.

part proofs/ledger

import ./report { Report }

// The counters' names, and every report that was ever accepted. All times here are Unix times.
pub spec data Ledger {
  entrances: List<Text>,
  lanes: List<Text>,
  reports: List<Report>,
  // The time of each accepted sighting, but for those that change nothing.
  sightings: List<Int> = [],
}

pub spec fn Ledger.names(self) -> [Text] { @entrances + @lanes }

pub spec fn Ledger.with_report(self, report: Report) -> Ledger {
  Ledger { ..self, reports: @reports + [report] }
}

pub spec fn Ledger.with_sighting(self, time: Int) -> Ledger {
  Ledger { ..self, sightings: @sightings + [time] }
}

// Whether the queue was seen empty in the minute that begins at `from`.
pub spec fn Ledger.was_seen_empty(self, from: Int) -> Bool {
  any time in @sightings { from <= time < from + 60 }
}

// Whether a sighting is past the first unsettled minute, and isn't a repeat.
pub spec fn Ledger.is_new_sighting(self, time: Int, settled_until: Int) -> Bool {
  minute = (time - settled_until) / 60
  minute >= 1 and not @was_seen_empty(settled_until + 60 * minute)
}

pub spec fn covers(report: Report, name: Str, time: Int) -> Bool {
  report.counter == name and report.from <= time < report.until
}

// Whether no counter has two reports on the same second.
pub spec fn Ledger.has_no_repeats(self) -> Bool {
  every i, later in @reports {
    every earlier in @reports[..i] {
      earlier.counter != later.counter or earlier.until <= later.from or later.until <= earlier.from
    }
  }
}

pub spec fn Ledger.was_heard(self, name: Str, time: Int) -> Bool {
  any report in @reports { covers(report, name, time) }
}

pub spec fn Ledger.saw_nobody(self, name: Str, time: Int) -> Bool {
  any report in @reports { covers(report, name, time) and report.people == 0 }
}

pub spec fn Ledger.stood_open(self, name: Str, time: Int) -> Bool {
  any report in @reports {
    covers(report, name, time) and report.people == 0 and not report.is_closed
  }
}

// Whether it's a possible report from a known counter, on time that's neither settled nor already
// reported on.
pub spec fn Ledger.has_room_for(self, report: Report, settled_until: Int) -> Bool {
  @names().has(report.counter)
    and settled_until <= report.from < report.until <= 253_402_300_799
    and 0 <= report.people <= 1_000_000
    and every time in report.from..report.until { not @was_heard(report.counter, time) }
}

pub spec fn Ledger.all_were_heard(self, from: Int, until: Int) -> Bool {
  every name in @names() {
    every time in from..until { @was_heard(name, time) }
  }
}

pub spec fn Ledger.lanes_were_heard(self, from: Int, until: Int) -> Bool {
  every lane in @lanes {
    every time in from..until { @was_heard(lane, time) }
  }
}

// Whether, for every second between two times, every counter sent a report of nobody.
pub spec fn Ledger.all_reported_nobody(self, from: Int, until: Int) -> Bool {
  every name in @names() {
    every time in from..until { @saw_nobody(name, time) }
  }
}

// Whether one lane was open, with nobody to take, for every second between two times.
pub spec fn Ledger.had_open_lane(self, from: Int, until: Int) -> Bool {
  any lane in @lanes {
    every time in from..until { @stood_open(lane, time) }
  }
}

// Whether every lane was reported as closed for every second between two times.
pub spec fn Ledger.all_lanes_were_closed(self, from: Int, until: Int) -> Bool {
  every lane in @lanes {
    every time in from..until { @saw_nobody(lane, time) and not @stood_open(lane, time) }
  }
}

pub spec fn Ledger.is_idle_minute(self, from: Int) -> Bool {
  @all_reported_nobody(from, from + 60) and @had_open_lane(from, from + 60)
}

// One kind of evidence that the queue is empty at some time: the minutes before it were all idle.
pub spec fn Ledger.ends_idle_run(self, time: Int, idle_minutes: Int) -> Bool {
  every from in time - 60 * idle_minutes..time by 60 { @is_idle_minute(from) }
}

// Whether that evidence lies anywhere within some minutes, which begin at `from`.
pub spec fn Ledger.has_idle_run(self, from: Int, minutes: Int, idle_minutes: Int) -> Bool {
  any end in idle_minutes..minutes + 1 { @ends_idle_run(from + 60 * end, idle_minutes) }
}

// The second kind: a closure begins at `from`, and is still unbroken at `until`, when nobody has
// joined for `closed_minutes` of it.
pub spec fn Ledger.is_long_closure(self, from: Int, until: Int, closed_minutes: Int) -> Bool {
  from <= until - 60 * closed_minutes
    and (until - from) % 60 == 0
    and not @all_lanes_were_closed(from - 60, from)
    and @all_lanes_were_closed(from, until)
    and @all_reported_nobody(until - 60 * closed_minutes, until)
}

// Whether a long closure lies within some minutes, which begin at `from`, and has any before it.
pub spec fn Ledger.has_long_closure(self, from: Int, minutes: Int, closed_minutes: Int) -> Bool {
  any end in 1..minutes + 1 {
    any begin in 1..end {
      @is_long_closure(from + 60 * begin, from + 60 * end, closed_minutes)
    }
  }
}

pub spec fn Ledger.had_entries(self, from: Int) -> Bool {
  any name in @entrances { @people_in(name, from) > 0 }
}

// Whether someone was counted in during some minutes, which begin at `from`, and every lane was
// closed from that minute to their end.
pub spec fn Ledger.holds_anyone(self, from: Int, minutes: Int) -> Bool {
  any joined in 0..minutes {
    @had_entries(from + 60 * joined)
      and @all_lanes_were_closed(from + 60 * joined, from + 60 * minutes)
  }
}

pub spec fn Ledger.had_exits(self, from: Int) -> Bool {
  any lane in @lanes { @people_in(lane, from) > 0 }
}

// Whether the lanes counted anyone in the minute that begins at `from`, after one in which they
// were all closed.
pub spec fn Ledger.reopens_at(self, from: Int) -> Bool {
  @all_lanes_were_closed(from - 60, from) and @had_exits(from)
}

// A closed minute may only end a stretch if the next is due an estimate, and has no exits.
pub spec fn Ledger.may_settle_until(self, end: Int, is_next_due: Bool) -> Bool {
  not @all_lanes_were_closed(end - 60, end) or (is_next_due and not @had_exits(end))
}

// The third kind: the queue was seen empty in the minute after them, and everyone had a way out.
pub spec fn Ledger.may_end_at_sighting(self, from: Int, minutes: Int) -> Bool {
  @was_seen_empty(from + 60 * minutes) and not @holds_anyone(from, minutes)
}

// If the lanes reopened in that minute, the people whom they took may have been queueing as it
// began.
pub spec fn Ledger.ends_at_sighting(self, from: Int, minutes: Int) -> Bool {
  @may_end_at_sighting(from, minutes) and not @reopens_at(from + 60 * minutes)
}

// Whether such a sighting comes after any of some minutes, which begin at `from`.
pub spec fn Ledger.has_sighting(self, from: Int, minutes: Int) -> Bool {
  any end in 1..minutes + 1 { @ends_at_sighting(from, end) }
}

// The same, but for one after the last of them, if that's closed. It waits for its own minute.
pub spec fn Ledger.has_due_sighting(self, from: Int, minutes: Int) -> Bool {
  end = from + 60 * minutes
  @has_sighting(from, if @all_lanes_were_closed(end - 60, end) { minutes - 1 } else { minutes })
}

// Whether some minutes, which begin at `from`, end at the first evidence of an empty queue. A late
// report may show that the lanes reopened after they've settled, so `is_new_stretch` rules that
// out.
pub spec fn Ledger.is_stretch(
  self,
  from: Int,
  minutes: Int,
  idle_minutes: Int,
  closed_minutes: Int,
) -> Bool {
  end = from + 60 * minutes
  minutes >= 1
    and ((minutes >= idle_minutes and @ends_idle_run(end, idle_minutes))
      or @may_end_at_sighting(from, minutes)
      or any until: Int { @is_long_closure(end, until, closed_minutes) })
    and not @has_sighting(from, minutes - 1)
    and not @has_idle_run(from, minutes - 1, idle_minutes)
    and not @has_long_closure(from, minutes, closed_minutes)
}

// How many of a report's people had passed by some time at an even rate, to the nearest person. A
// tie goes to the even number.
pub spec fn passed_by(report: Report, time: Int) -> Int {
  if time <= report.from { return 0 }
  if time >= report.until { return report.people }

  (scaled, length) = (report.people * (time - report.from), report.until - report.from)
  (whole, rest) = (scaled / length, scaled % length)
  if 2 * rest > length or (2 * rest == length and whole % 2 == 1) { whole + 1 } else { whole }
}

// How many of a report's people belong to the minute that begins at `from`.
pub spec fn share_of(report: Report, from: Int) -> Int {
  passed_by(report, from + 60) - passed_by(report, from)
}

// The people that one counter reported for the minute that begins at `from`.
pub spec fn Ledger.people_in(self, name: Str, from: Int) -> Int {
  @reports.sum(report => if report.counter == name { share_of(report, from) } else { 0 })
}

// The seconds of that minute that it didn't report on.
pub spec fn Ledger.silent_seconds_in(self, name: Str, from: Int) -> Int {
  range_list(from, from + 60).count(time => not @was_heard(name, time))
}

// The seconds of that minute for which a lane was reported as closed, added up over the lanes.
pub spec fn Ledger.closed_lane_seconds(self, from: Int) -> Int {
  @lanes.sum(lane => @closed_seconds_in(lane, from))
}

pub spec fn Ledger.closed_seconds_in(self, lane: Str, from: Int) -> Int {
  range_list(from, from + 60).count(time => @saw_nobody(lane, time) and not @stood_open(lane, time))
}

// Whether these are the totals of some counters, for the minute that begins at `from`.
pub spec fn Ledger.has_totals(
  self,
  names: [Text],
  from: Int,
  people: Int,
  silent_seconds: Int,
) -> Bool {
  people == names.sum(name => @people_in(name, from))
    and silent_seconds == names.sum(name => @silent_seconds_in(name, from))
}
