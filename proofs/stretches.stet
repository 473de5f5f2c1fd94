// Lemmas about where stretches end, and why they stay as they settled. None of this is built.

part of checkpoint

// If a sighting ends a stretch during a closure, nobody has to leave in that closure.
proof fn stretch_can_end_empty(raw: [RawMinute], from: Int, accepted: Ledger, settings: Settings) {
  require settings.idle_minutes >= 1
  require accepted.ends_at_first_evidence(
    from, raw.size, settings.idle_minutes, settings.closed_minutes,
  )
  require every i, minute in raw {
    time = from + 60 * i
    (entries, exits) = (minute.entries, minute.exits)
    accepted.has_totals(accepted.entrances, time, entries.people, entries.silent_seconds)
      and accepted.has_totals(accepted.lanes, time, exits.people, exits.silent_seconds)
      and minute.is_closed == accepted.all_lanes_were_closed(time, time + 60)
      and (not minute.is_closed or exits.people == 0)
      and entries.allowance == 0
      and exits.allowance == 0
  }

  claim correction.can_end_empty(raw)

  ledger.stretch_holds_nobody(
    accepted, from, raw.size, settings.idle_minutes, settings.closed_minutes,
  )

  prove every i, minute in raw { not minute.is_closed or minute.exits.silent_seconds == 0 } by {
    ledger.is_heard_unless_silent(accepted, accepted.lanes, from + 60 * i)
  }

  prove every i, minute in raw {
    if every later in i..raw.size { raw[later].is_closed } { minute.entries.people == 0 }
  } by {
    prove every lane in accepted.lanes {
      every time in from + 60 * i..from + 60 * raw.size {
        raw[(time - from) / 60].is_closed
          and accepted.reported_nobody(lane, time)
          and not accepted.stood_open(lane, time)
      }
    }
  }
}

// A sighting after a minute with a way out is never inside a stretch, so it's at the end of one.
proof fn stretches_end_at_sightings(
  estimates: [Estimate],
  from: Int,
  accepted: Ledger,
  settings: Settings,
) {
  require are_stretches(estimates, from, accepted, settings)
  require is_run(estimates, from, is_settled: true)
  decreases estimates.size
  claim sightings_show_empty(estimates, accepted)

  prove every first in 0..estimates.size {
    if are_stretches(estimates[..first], from, accepted, settings)
        and is_stretch(estimates[first..], from + 60 * first, accepted, settings) {
      sightings_show_empty(estimates, accepted)
    }
  } by {
    stretches_end_at_sightings(estimates[..first], from, accepted, settings)
  }
}

// Nor is one among the provisional minutes, or it would have settled them.
proof fn no_sighting_is_passed(estimates: [Estimate], from: Int, accepted: Ledger) {
  require not accepted.has_usable_sighting(from, estimates.size, due: estimates.size)
  require every i, estimate in estimates { estimate.minute == from + 60 * i }
  claim sightings_show_empty(estimates, accepted)
}

// A report or a sighting that's in time can't make a settled estimate wrong, or undo what settled
// it.
proof fn leaves_settled_minutes_alone(queue: Queue, addition: Addition) {
  before = queue.timeline.ledger
  after = before.with_addition(addition)
  claim every estimate in queue.settled {
    if before.can_add(addition, queue.timeline.start) { estimate.agrees_with(after) }
  } by {
    keeps_estimate(estimate, before, addition, queue.timeline.start)
  }

  claim if before.can_add(addition, queue.timeline.start) {
    are_stretches(queue.settled, queue.first_minute(), after, queue.settings)
  } by {
    keeps_stretches(queue.settled, queue.first_minute(), before, queue.settings, addition)
  }
}

proof fn keeps_estimate(
  estimate: Estimate,
  before: Ledger,
  addition: Addition,
  settled_until: Int,
) {
  require estimate.agrees_with(before), estimate.minute + 60 <= settled_until
  require before.can_add(addition, settled_until)
  claim estimate.agrees_with(before.with_addition(addition))

  if addition is :report(report) {
    keeps_earlier_totals(before, report, before.entrances, estimate.minute)
    keeps_earlier_totals(before, report, before.lanes, estimate.minute)
  }
}

proof fn keeps_stretches(
  estimates: [Estimate],
  from: Int,
  before: Ledger,
  settings: Settings,
  addition: Addition,
) {
  require are_stretches(estimates, from, before, settings)
  require before.can_add(addition, from + 60 * estimates.size)
  decreases estimates.size

  after = before.with_addition(addition)
  claim are_stretches(estimates, from, after, settings)

  prove every first in 0..estimates.size {
    if are_stretches(estimates[..first], from, before, settings)
        and is_stretch(estimates[first..], from + 60 * first, before, settings) {
      are_stretches(estimates, from, after, settings)
    }
  } by {
    keeps_stretches(estimates[..first], from, before, settings, addition)
    ledger.keeps_evidence(
      before,
      addition,
      from + 60 * first,
      estimates.size - first,
      settings.idle_minutes,
      settings.closed_minutes,
    )
  }
}
