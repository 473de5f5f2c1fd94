// What ends a stretch: the three kinds of evidence that the queue is empty. Only claims use these.
// Where a rule takes `from` and `minutes`, it's about that many minutes from that Unix time.

part of ledger

// ---- Idle time ----

pub spec fn Ledger.is_idle_minute(self, from: Int) -> Bool {
  @all_reported_nobody(from, from + 60) and @had_open_lane(from, from + 60)
}

// Whether the last `idle_minutes` before some time were all idle.
pub spec fn Ledger.ends_idle_run(self, time: Int, idle_minutes: Int) -> Bool {
  every from in time - 60 * idle_minutes..time by 60 { @is_idle_minute(from) }
}

// Whether such a run lies anywhere within the minutes.
pub spec fn Ledger.has_idle_run(self, from: Int, minutes: Int, idle_minutes: Int) -> Bool {
  any end in idle_minutes..minutes + 1 { @ends_idle_run(from + 60 * end, idle_minutes) }
}

// ---- A long closure ----

// Whether a closure begins at `from`, and is still unbroken at `until`, when nobody has joined for
// `closed_minutes` of it.
pub spec fn Ledger.is_long_closure(self, from: Int, until: Int, closed_minutes: Int) -> Bool {
  from <= until - 60 * closed_minutes
    and (until - from) % 60 == 0
    and not @all_lanes_were_closed(from - 60, from)
    and @all_lanes_were_closed(from, until)
    and @all_reported_nobody(until - 60 * closed_minutes, until)
}

// Whether a long closure lies within the minutes, and has any of them before it.
pub spec fn Ledger.has_long_closure(self, from: Int, minutes: Int, closed_minutes: Int) -> Bool {
  any end in 1..minutes + 1 {
    any begin in 1..end {
      @is_long_closure(from + 60 * begin, from + 60 * end, closed_minutes)
    }
  }
}

// ---- A sighting ----
//
// A closure can spoil one in two ways. Someone who joined during it has had no way out. And if the
// lanes reopen in the sighting's minute, the people whom they take may have been queueing as it
// began.

// Whether someone was counted in during the minutes, and every lane was closed from that minute to
// their end.
pub spec fn Ledger.holds_anyone(self, from: Int, minutes: Int) -> Bool {
  any joined in 0..minutes {
    @had_entries(from + 60 * joined)
      and @all_lanes_were_closed(from + 60 * joined, from + 60 * minutes)
  }
}

// Whether the queue was seen empty in the next minute, and everyone had a way out by then.
pub spec fn Ledger.was_seen_empty_with_way_out(self, from: Int, minutes: Int) -> Bool {
  @was_seen_empty(from + 60 * minutes) and not @holds_anyone(from, minutes)
}

// Whether the lanes are known not to reopen and take people in the minute that begins at `time`.
// After a closed minute, that can't be known until this one `is_due` an estimate.
pub spec fn Ledger.rules_out_reopening(self, time: Int, is_due: Bool) -> Bool {
  not @all_lanes_were_closed(time - 60, time) or (is_due and not @had_exits(time))
}

// Whether a sighting that's spoiled in neither way comes after any of the minutes. `due` is how
// many minutes, counted from `from`, are due an estimate.
pub spec fn Ledger.has_usable_sighting(self, from: Int, minutes: Int, due: Int) -> Bool {
  any end in 1..minutes + 1 {
    @was_seen_empty_with_way_out(from, end) and @rules_out_reopening(from + 60 * end, end < due)
  }
}

// ---- Any of the three ----

// Whether there's evidence to settle any of the minutes, if just they are due an estimate.
pub spec fn Ledger.has_evidence(
  self,
  from: Int,
  minutes: Int,
  idle_minutes: Int,
  closed_minutes: Int,
) -> Bool {
  @has_idle_run(from, minutes, idle_minutes)
    or @has_long_closure(from, minutes, closed_minutes)
    or @has_usable_sighting(from, minutes, due: minutes)
}

// Whether the minutes end at evidence of an empty queue, and have none before that. This has to
// stay true once they've settled, so it doesn't rule out a reopening just after them, which a late
// report may yet show. `is_stretch_without_reopening` does that at the time that they settle.
pub spec fn Ledger.ends_at_first_evidence(
  self,
  from: Int,
  minutes: Int,
  idle_minutes: Int,
  closed_minutes: Int,
) -> Bool {
  end = from + 60 * minutes
  minutes >= 1
    and ((minutes >= idle_minutes and @ends_idle_run(end, idle_minutes))
      or @was_seen_empty_with_way_out(from, minutes)
      or any until: Int { @is_long_closure(end, until, closed_minutes) })
    and not @has_usable_sighting(from, minutes - 1, due: minutes)
    and not @has_idle_run(from, minutes - 1, idle_minutes)
    and not @has_long_closure(from, minutes, closed_minutes)
}
