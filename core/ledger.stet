// The rules, stated of the accepted reports and sightings alone. Only claims use this module. It
// shares no code with the counters, so that a slip in their bookkeeping can't change what a claim
// means.

import ./report { Report }

// The counters' names, and every report that was ever accepted. All times here are Unix times.
pub spec data Ledger {
  entrances: List<Text>,
  lanes: List<Text>,
  reports: List<Report>,
  // The time of each accepted sighting, but for those that change nothing.
  sightings: List<Int> = [],
}

pub spec fn Ledger.names(self) -> [Text] { @entrances + @lanes }

pub spec fn Ledger.with_report(self, report: Report) -> Ledger {
  Ledger { ..self, reports: @reports + [report] }
}

pub spec fn Ledger.with_sighting(self, time: Int) -> Ledger {
  Ledger { ..self, sightings: @sightings + [time] }
}

// Whether the queue was seen empty in the minute that begins at `from`.
pub spec fn Ledger.was_seen_empty(self, from: Int) -> Bool {
  any time in @sightings { from <= time < from + 60 }
}

// Whether a sighting is past the first unsettled minute, and isn't a repeat.
pub spec fn Ledger.is_new_sighting(self, time: Int, settled_until: Int) -> Bool {
  minute = (time - settled_until) / 60
  minute >= 1 and not @was_seen_empty(settled_until + 60 * minute)
}

pub spec fn covers(report: Report, name: Str, time: Int) -> Bool {
  report.counter == name and report.from <= time < report.until
}

// Whether no counter has two reports on the same second.
pub spec fn Ledger.has_no_repeats(self) -> Bool {
  every i, later in @reports {
    every earlier in @reports[..i] {
      earlier.counter != later.counter or earlier.until <= later.from or later.until <= earlier.from
    }
  }
}

pub spec fn Ledger.was_heard(self, name: Str, time: Int) -> Bool {
  any report in @reports { covers(report, name, time) }
}

pub spec fn Ledger.saw_nobody(self, name: Str, time: Int) -> Bool {
  any report in @reports { covers(report, name, time) and report.people == 0 }
}

pub spec fn Ledger.stood_open(self, name: Str, time: Int) -> Bool {
  any report in @reports {
    covers(report, name, time) and report.people == 0 and not report.is_closed
  }
}

// Whether it's a possible report from a known counter, on time that's neither settled nor already
// reported on.
pub spec fn Ledger.has_room_for(self, report: Report, settled_until: Int) -> Bool {
  @names().has(report.counter)
    and settled_until <= report.from < report.until <= 253_402_300_799
    and 0 <= report.people <= 1_000_000
    and every time in report.from..report.until { not @was_heard(report.counter, time) }
}

pub spec fn Ledger.all_were_heard(self, from: Int, until: Int) -> Bool {
  every name in @names() {
    every time in from..until { @was_heard(name, time) }
  }
}

pub spec fn Ledger.lanes_were_heard(self, from: Int, until: Int) -> Bool {
  every lane in @lanes {
    every time in from..until { @was_heard(lane, time) }
  }
}

// Whether, for every second between two times, every counter sent a report of nobody.
pub spec fn Ledger.all_reported_nobody(self, from: Int, until: Int) -> Bool {
  every name in @names() {
    every time in from..until { @saw_nobody(name, time) }
  }
}

// Whether one lane was open, with nobody to take, for every second between two times.
pub spec fn Ledger.had_open_lane(self, from: Int, until: Int) -> Bool {
  any lane in @lanes {
    every time in from..until { @stood_open(lane, time) }
  }
}

// Whether every lane was reported as closed for every second between two times.
pub spec fn Ledger.all_lanes_were_closed(self, from: Int, until: Int) -> Bool {
  every lane in @lanes {
    every time in from..until { @saw_nobody(lane, time) and not @stood_open(lane, time) }
  }
}

pub spec fn Ledger.is_idle_minute(self, from: Int) -> Bool {
  @all_reported_nobody(from, from + 60) and @had_open_lane(from, from + 60)
}

// One kind of evidence that the queue is empty at some time: the minutes before it were all idle.
pub spec fn Ledger.ends_idle_run(self, time: Int, idle_minutes: Int) -> Bool {
  every from in time - 60 * idle_minutes..time by 60 { @is_idle_minute(from) }
}

pub proof fn spoils_evidence(accepted: Ledger, time: Int, idle_minutes: Int, back: Int) {
  require 1 <= back <= idle_minutes, not accepted.is_idle_minute(time - 60 * back)
  claim not accepted.ends_idle_run(time, idle_minutes)
}

// A lane was open in the last minute of that evidence.
proof fn evidence_ends_open(accepted: Ledger, time: Int, idle_minutes: Int) {
  require idle_minutes >= 1, accepted.ends_idle_run(time, idle_minutes)
  claim not accepted.all_lanes_were_closed(time - 60, time)

  prove accepted.is_idle_minute(time - 60)
}

// With every lane closed, no lane counts anyone.
pub proof fn closed_lanes_count_nobody(accepted: Ledger, from: Int) {
  require accepted.has_no_repeats(), every report in accepted.reports { report.from < report.until }
  claim if accepted.all_lanes_were_closed(from, from + 60) {
    accepted.lanes.sum(lane => accepted.people_in(lane, from)) == 0
  }

  if accepted.all_lanes_were_closed(from, from + 60) {
    prove every lane in accepted.lanes {
      every report in accepted.reports { report.counter != lane or share_of(report, from) == 0 }
    } by {
      prove report.counter != lane
        or report.people == 0
        or not covers(report, lane, max(report.from, from))
        or report.from >= from + 60
    }
  }
}

// Whether that evidence lies anywhere within some minutes, which begin at `from`.
pub spec fn Ledger.has_idle_run(self, from: Int, minutes: Int, idle_minutes: Int) -> Bool {
  any end in idle_minutes..minutes + 1 { @ends_idle_run(from + 60 * end, idle_minutes) }
}

// The second kind: a closure begins at `from`, and is still unbroken at `until`, when nobody has
// joined for `closed_minutes` of it.
pub spec fn Ledger.is_long_closure(self, from: Int, until: Int, closed_minutes: Int) -> Bool {
  from <= until - 60 * closed_minutes
    and (until - from) % 60 == 0
    and not @all_lanes_were_closed(from - 60, from)
    and @all_lanes_were_closed(from, until)
    and @all_reported_nobody(until - 60 * closed_minutes, until)
}

// Whether a long closure lies within some minutes, which begin at `from`, and has any before it.
pub spec fn Ledger.has_long_closure(self, from: Int, minutes: Int, closed_minutes: Int) -> Bool {
  any end in 1..minutes + 1 {
    any begin in 1..end {
      @is_long_closure(from + 60 * begin, from + 60 * end, closed_minutes)
    }
  }
}

pub spec fn Ledger.had_entries(self, from: Int) -> Bool {
  any name in @entrances { @people_in(name, from) > 0 }
}

// Whether someone was counted in during some minutes, which begin at `from`, and every lane was
// closed from that minute to their end.
pub spec fn Ledger.holds_anyone(self, from: Int, minutes: Int) -> Bool {
  any joined in 0..minutes {
    @had_entries(from + 60 * joined)
      and @all_lanes_were_closed(from + 60 * joined, from + 60 * minutes)
  }
}

pub spec fn Ledger.had_exits(self, from: Int) -> Bool {
  any lane in @lanes { @people_in(lane, from) > 0 }
}

// Whether the lanes counted anyone in the minute that begins at `from`, after one in which they
// were all closed.
pub spec fn Ledger.reopens_at(self, from: Int) -> Bool {
  @all_lanes_were_closed(from - 60, from) and @had_exits(from)
}

// A closed minute may only end a stretch if the next is due an estimate, and has no exits.
pub spec fn Ledger.may_settle_until(self, end: Int, is_next_due: Bool) -> Bool {
  not @all_lanes_were_closed(end - 60, end) or (is_next_due and not @had_exits(end))
}

// The third kind: the queue was seen empty in the minute after them, and everyone had a way out.
pub spec fn Ledger.may_end_at_sighting(self, from: Int, minutes: Int) -> Bool {
  @was_seen_empty(from + 60 * minutes) and not @holds_anyone(from, minutes)
}

// If the lanes reopened in that minute, the people whom they took may have been queueing as it
// began.
pub spec fn Ledger.ends_at_sighting(self, from: Int, minutes: Int) -> Bool {
  @may_end_at_sighting(from, minutes) and not @reopens_at(from + 60 * minutes)
}

// Whether such a sighting comes after any of some minutes, which begin at `from`.
pub spec fn Ledger.has_sighting(self, from: Int, minutes: Int) -> Bool {
  any end in 1..minutes + 1 { @ends_at_sighting(from, end) }
}

// The same, but for one after the last of them, if that's closed. It waits for its own minute.
pub spec fn Ledger.has_due_sighting(self, from: Int, minutes: Int) -> Bool {
  end = from + 60 * minutes
  @has_sighting(from, if @all_lanes_were_closed(end - 60, end) { minutes - 1 } else { minutes })
}

// Whether some minutes, which begin at `from`, end at the first evidence of an empty queue. A late
// report may show that the lanes reopened after they've settled, so `is_new_stretch` rules that
// out.
pub spec fn Ledger.is_stretch(
  self,
  from: Int,
  minutes: Int,
  idle_minutes: Int,
  closed_minutes: Int,
) -> Bool {
  end = from + 60 * minutes
  minutes >= 1
    and ((minutes >= idle_minutes and @ends_idle_run(end, idle_minutes))
      or @may_end_at_sighting(from, minutes)
      or any until: Int { @is_long_closure(end, until, closed_minutes) })
    and not @has_sighting(from, minutes - 1)
    and not @has_idle_run(from, minutes - 1, idle_minutes)
    and not @has_long_closure(from, minutes, closed_minutes)
}

// Whatever ends a stretch, everyone who joined in it had a way out.
pub proof fn stretch_holds_nobody(
  accepted: Ledger,
  from: Int,
  minutes: Int,
  idle_minutes: Int,
  closed_minutes: Int,
) {
  require idle_minutes >= 1, accepted.is_stretch(from, minutes, idle_minutes, closed_minutes)
  claim not accepted.holds_anyone(from, minutes)

  end = from + 60 * minutes
  if accepted.ends_idle_run(end, idle_minutes) { evidence_ends_open(accepted, end, idle_minutes) }
}

// A report on later time can't change where a stretch ends.
pub proof fn keeps_stretch(
  before: Ledger,
  report: Report,
  from: Int,
  minutes: Int,
  idle_minutes: Int,
  closed_minutes: Int,
) {
  end = from + 60 * minutes

  require before.has_room_for(report, end),
    before.is_stretch(from, minutes, idle_minutes, closed_minutes)

  after = before.with_report(report)
  claim after.is_stretch(from, minutes, idle_minutes, closed_minutes)

  prove every time in from..end + 1 {
    after.ends_idle_run(time, idle_minutes) == before.ends_idle_run(time, idle_minutes)
  } by {
    keeps_idle_run(before, report, time, idle_minutes)
  }

  prove every until in 1..minutes + 1 {
    every begin in 1..until {
      not after.is_long_closure(from + 60 * begin, from + 60 * until, closed_minutes)
    }
  } by {
    makes_no_closure(before, report, from + 60 * begin, from + 60 * until, closed_minutes)
  }

  prove every until in 1..minutes + 1 {
    after.may_end_at_sighting(from, until) == before.may_end_at_sighting(from, until)
  } by {
    keeps_anyone_held(before, report, from, until)
  }

  prove every until in 1..minutes {
    after.reopens_at(from + 60 * until) == before.reopens_at(from + 60 * until)
  }
}

proof fn keeps_anyone_held(before: Ledger, report: Report, from: Int, minutes: Int) {
  end = from + 60 * minutes

  require end <= report.from

  after = before.with_report(report)
  claim after.holds_anyone(from, minutes) == before.holds_anyone(from, minutes)
}

// Nor can a later sighting.
pub proof fn sighting_keeps_stretch(
  before: Ledger,
  time: Int,
  from: Int,
  minutes: Int,
  idle_minutes: Int,
  closed_minutes: Int,
) {
  require from + 60 * minutes <= time,
    before.is_stretch(from, minutes, idle_minutes, closed_minutes)
  claim before.with_sighting(time).is_stretch(from, minutes, idle_minutes, closed_minutes)
}

proof fn keeps_idle_run(before: Ledger, report: Report, time: Int, idle_minutes: Int) {
  require time <= report.from
  claim before.with_report(report).ends_idle_run(time, idle_minutes)
    == before.ends_idle_run(time, idle_minutes)
}

proof fn makes_no_closure(
  before: Ledger,
  report: Report,
  from: Int,
  until: Int,
  closed_minutes: Int,
) {
  require from <= until <= report.from, not before.is_long_closure(from, until, closed_minutes)
  claim not before.with_report(report).is_long_closure(from, until, closed_minutes)
}

// How many of a report's people had passed by some time at an even rate, to the nearest person. A
// tie goes to the even number.
pub spec fn passed_by(report: Report, time: Int) -> Int {
  if time <= report.from { return 0 }
  if time >= report.until { return report.people }

  (scaled, length) = (report.people * (time - report.from), report.until - report.from)
  (whole, rest) = (scaled / length, scaled % length)
  if 2 * rest > length or (2 * rest == length and whole % 2 == 1) { whole + 1 } else { whole }
}

// How many of a report's people belong to the minute that begins at `from`.
pub spec fn share_of(report: Report, from: Int) -> Int {
  passed_by(report, from + 60) - passed_by(report, from)
}

// Everyone in a report belongs to exactly one of the minutes that it touches.
pub proof fn shares_add_up(report: Report, from: Int, minutes: Size) {
  require from <= report.from < report.until <= from + 60 * minutes
  claim range_list(0, minutes).sum(minute => share_of(report, from + 60 * minute)) == report.people

  prove every done in 0..minutes + 1 {
    range_list(0, done).sum(minute => share_of(report, from + 60 * minute))
      == passed_by(report, from + 60 * done)
  }
}

// The people that one counter reported for the minute that begins at `from`.
pub spec fn Ledger.people_in(self, name: Str, from: Int) -> Int {
  @reports.sum(report => if report.counter == name { share_of(report, from) } else { 0 })
}

// The seconds of that minute that it didn't report on.
pub spec fn Ledger.silent_seconds_in(self, name: Str, from: Int) -> Int {
  range_list(from, from + 60).count(time => not @was_heard(name, time))
}

// The seconds of that minute for which a lane was reported as closed, added up over the lanes.
pub spec fn Ledger.closed_lane_seconds(self, from: Int) -> Int {
  @lanes.sum(lane => @closed_seconds_in(lane, from))
}

pub spec fn Ledger.closed_seconds_in(self, lane: Str, from: Int) -> Int {
  range_list(from, from + 60).count(time => @saw_nobody(lane, time) and not @stood_open(lane, time))
}

// Whether these are the totals of some counters, for the minute that begins at `from`.
pub spec fn Ledger.has_totals(
  self,
  names: [Text],
  from: Int,
  people: Int,
  silent_seconds: Int,
) -> Bool {
  people == names.sum(name => @people_in(name, from))
    and silent_seconds == names.sum(name => @silent_seconds_in(name, from))
}

// A report doesn't change the totals of a minute that was over before it began.
pub proof fn keeps_earlier_totals(before: Ledger, report: Report, names: [Text], from: Int) {
  require from + 60 <= report.from
  claim names.sum(name => before.with_report(report).people_in(name, from))
    == names.sum(name => before.people_in(name, from))
  claim names.sum(name => before.with_report(report).silent_seconds_in(name, from))
    == names.sum(name => before.silent_seconds_in(name, from))

  after = before.with_report(report)
  prove every name in names { after.people_in(name, from) == before.people_in(name, from) }
}

// One second that a counter didn't report on gives its side some silent time in that minute.
pub proof fn counts_as_silent(accepted: Ledger, names: [Text], name: Text, from: Int, time: Int) {
  require names.has(name), from <= time < from + 60
  claim accepted.was_heard(name, time)
    or names.sum(other => accepted.silent_seconds_in(other, from)) > 0

  prove range_list(from, from + 60)[time - from] == time
}

// So a side has no silent time just when all of its counters reported on every second.
pub proof fn is_heard_unless_silent(accepted: Ledger, names: [Text], from: Int) {
  silence = names.sum(name => accepted.silent_seconds_in(name, from))
  claim silence <= 0 or not every name in names {
    every time in from..from + 60 { accepted.was_heard(name, time) }
  }

  claim every name in names {
    every time in from..from + 60 { silence > 0 or accepted.was_heard(name, time) }
  } by {
    counts_as_silent(accepted, names, name, from, time)
  }
}
