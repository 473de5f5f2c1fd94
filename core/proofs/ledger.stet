// Lemmas about the terms in core/ledger.stet. None of this is built.

part of ledger

// ---- Counts ----

// Everyone in a report belongs to exactly one of the minutes that it touches.
pub proof fn shares_add_up(report: Report, from: Int, minutes: Size) {
  require from <= report.from < report.until <= from + 60 * minutes
  claim range_list(0, minutes).sum(minute => share_of(report, from + 60 * minute)) == report.people

  prove every done in 0..minutes + 1 {
    range_list(0, done).sum(minute => share_of(report, from + 60 * minute))
      == passed_by(report, from + 60 * done)
  }
}

// With every lane closed, no lane counts anyone.
pub proof fn closed_lanes_count_nobody(accepted: Ledger, from: Int) {
  require accepted.has_no_repeats(), every report in accepted.reports { report.from < report.until }
  claim if accepted.all_lanes_were_closed(from, from + 60) {
    accepted.lanes.sum(lane => accepted.people_in(lane, from)) == 0
  }

  if accepted.all_lanes_were_closed(from, from + 60) {
    prove every lane in accepted.lanes {
      every report in accepted.reports { report.counter != lane or share_of(report, from) == 0 }
    } by {
      prove report.counter != lane
        or report.people == 0
        or not covers(report, lane, max(report.from, from))
        or report.from >= from + 60
    }
  }
}

// A report doesn't change the totals of a minute that was over before it began.
pub proof fn keeps_earlier_totals(before: Ledger, report: Report, names: [Text], from: Int) {
  require from + 60 <= report.from
  claim names.sum(name => before.with_report(report).people_in(name, from))
    == names.sum(name => before.people_in(name, from))
  claim names.sum(name => before.with_report(report).silent_seconds_in(name, from))
    == names.sum(name => before.silent_seconds_in(name, from))

  after = before.with_report(report)
  prove every name in names { after.people_in(name, from) == before.people_in(name, from) }
}

// ---- Silence ----

// One second that a counter didn't report on gives its side some silent time in that minute.
pub proof fn counts_as_silent(accepted: Ledger, names: [Text], name: Text, from: Int, time: Int) {
  require names.has(name), from <= time < from + 60
  claim accepted.was_heard(name, time)
    or names.sum(other => accepted.silent_seconds_in(other, from)) > 0

  prove range_list(from, from + 60)[time - from] == time
}

// So a side has no silent time just when all of its counters reported on every second.
pub proof fn is_heard_unless_silent(accepted: Ledger, names: [Text], from: Int) {
  silence = names.sum(name => accepted.silent_seconds_in(name, from))
  claim silence <= 0 or not every name in names {
    every time in from..from + 60 { accepted.was_heard(name, time) }
  }

  claim every name in names {
    every time in from..from + 60 { silence > 0 or accepted.was_heard(name, time) }
  } by {
    counts_as_silent(accepted, names, name, from, time)
  }
}

// ---- Evidence of an empty queue ----

// One minute that isn't idle spoils any idle run that would take it in.
pub proof fn spoils_evidence(accepted: Ledger, time: Int, idle_minutes: Int, back: Int) {
  require 1 <= back <= idle_minutes, not accepted.is_idle_minute(time - 60 * back)
  claim not accepted.ends_idle_run(time, idle_minutes)
}

// A lane was open in the last minute of an idle run.
proof fn evidence_ends_open(accepted: Ledger, time: Int, idle_minutes: Int) {
  require idle_minutes >= 1, accepted.ends_idle_run(time, idle_minutes)
  claim not accepted.all_lanes_were_closed(time - 60, time)

  prove accepted.is_idle_minute(time - 60)
}

// Whatever ends a stretch, everyone who joined in it had a way out.
pub proof fn stretch_holds_nobody(
  accepted: Ledger,
  from: Int,
  minutes: Int,
  idle_minutes: Int,
  closed_minutes: Int,
) {
  require idle_minutes >= 1,
    accepted.ends_at_first_evidence(from, minutes, idle_minutes, closed_minutes)
  claim not accepted.holds_anyone(from, minutes)

  end = from + 60 * minutes
  if accepted.ends_idle_run(end, idle_minutes) { evidence_ends_open(accepted, end, idle_minutes) }
}

// ---- What comes later leaves a stretch alone ----

pub spec type Addition = report(Report) | sighting(Int)

pub spec fn Ledger.can_add(self, addition: Addition, settled_until: Int) -> Bool {
  match addition {
    :report(report) => @has_room_for(report, settled_until)
    :sighting(time) => time >= settled_until
  }
}

pub spec fn Ledger.with_addition(self, addition: Addition) -> Ledger {
  match addition {
    :report(report) => @with_report(report)
    :sighting(time) => @with_sighting(time)
  }
}

// A report or a sighting on later time can't change where a stretch ends.
pub proof fn keeps_evidence(
  before: Ledger,
  addition: Addition,
  from: Int,
  minutes: Int,
  idle_minutes: Int,
  closed_minutes: Int,
) {
  require before.can_add(addition, from + 60 * minutes),
    before.ends_at_first_evidence(from, minutes, idle_minutes, closed_minutes)

  after = before.with_addition(addition)
  claim after.ends_at_first_evidence(from, minutes, idle_minutes, closed_minutes)

  if addition is :report(report) {
    report_keeps_evidence(before, report, from, minutes, idle_minutes, closed_minutes)
  }
}

proof fn report_keeps_evidence(
  before: Ledger,
  report: Report,
  from: Int,
  minutes: Int,
  idle_minutes: Int,
  closed_minutes: Int,
) {
  end = from + 60 * minutes

  require before.has_room_for(report, end),
    before.ends_at_first_evidence(from, minutes, idle_minutes, closed_minutes)

  after = before.with_report(report)
  claim after.ends_at_first_evidence(from, minutes, idle_minutes, closed_minutes)

  prove every time in from..end + 1 {
    after.ends_idle_run(time, idle_minutes) == before.ends_idle_run(time, idle_minutes)
  } by {
    keeps_idle_run(before, report, time, idle_minutes)
  }

  prove every until in 1..minutes + 1 {
    every begin in 1..until {
      not after.is_long_closure(from + 60 * begin, from + 60 * until, closed_minutes)
    }
  } by {
    makes_no_closure(before, report, from + 60 * begin, from + 60 * until, closed_minutes)
  }

  prove every until in 1..minutes + 1 {
    after.was_seen_empty_with_way_out(from, until)
      == before.was_seen_empty_with_way_out(from, until)
  } by {
    keeps_anyone_held(before, report, from, until)
  }

  prove every until in 1..minutes {
    after.rules_out_reopening(from + 60 * until, is_due: true)
      == before.rules_out_reopening(from + 60 * until, is_due: true)
  }
}

proof fn keeps_anyone_held(before: Ledger, report: Report, from: Int, minutes: Int) {
  end = from + 60 * minutes

  require end <= report.from

  after = before.with_report(report)
  claim after.holds_anyone(from, minutes) == before.holds_anyone(from, minutes)
}

proof fn keeps_idle_run(before: Ledger, report: Report, time: Int, idle_minutes: Int) {
  require time <= report.from
  claim before.with_report(report).ends_idle_run(time, idle_minutes)
    == before.ends_idle_run(time, idle_minutes)
}

proof fn makes_no_closure(
  before: Ledger,
  report: Report,
  from: Int,
  until: Int,
  closed_minutes: Int,
) {
  require from <= until <= report.from, not before.is_long_closure(from, until, closed_minutes)
  claim not before.with_report(report).is_long_closure(from, until, closed_minutes)
}
