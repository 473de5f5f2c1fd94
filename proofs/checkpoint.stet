part of checkpoint

// A report or a sighting that's in time can't make a settled estimate wrong, or undo what settled
// it.
proof fn leaves_settled_minutes_alone(queue: Queue, addition: Addition) {
  before = queue.timeline.ledger
  after = before.with_addition(addition)
  claim every estimate in queue.settled {
    if before.can_add(addition, queue.timeline.start) { estimate.agrees_with(after) }
  } by {
    keeps_estimate(estimate, before, addition, queue.timeline.start)
  }

  claim if before.can_add(addition, queue.timeline.start) {
    are_stretches(queue.settled, queue.first_minute(), after, queue.settings)
  } by {
    keeps_stretches(queue.settled, queue.first_minute(), before, queue.settings, addition)
  }
}

proof fn keeps_estimate(
  estimate: Estimate,
  before: Ledger,
  addition: Addition,
  settled_until: Int,
) {
  require estimate.agrees_with(before), estimate.minute + 60 <= settled_until
  require before.can_add(addition, settled_until)
  claim estimate.agrees_with(before.with_addition(addition))

  if addition is :report(report) {
    keeps_earlier_totals(before, report, before.entrances, estimate.minute)
    keeps_earlier_totals(before, report, before.lanes, estimate.minute)
  }
}

proof fn keeps_stretches(
  estimates: [Estimate],
  from: Int,
  before: Ledger,
  settings: Settings,
  addition: Addition,
) {
  require are_stretches(estimates, from, before, settings)
  require before.can_add(addition, from + 60 * estimates.size)
  decreases estimates.size

  after = before.with_addition(addition)
  claim are_stretches(estimates, from, after, settings)

  prove every first in 0..estimates.size {
    if are_stretches(estimates[..first], from, before, settings)
        and is_stretch(estimates[first..], from + 60 * first, before, settings) {
      are_stretches(estimates, from, after, settings)
    }
  } by {
    keeps_stretches(estimates[..first], from, before, settings, addition)
    ledger.keeps_evidence(
      before,
      addition,
      from + 60 * first,
      estimates.size - first,
      settings.idle_minutes,
      settings.closed_minutes,
    )
  }
}

// If a sighting ends a stretch during a closure, nobody has to leave in that closure.
proof fn stretch_can_end_empty(raw: [RawMinute], from: Int, accepted: Ledger, settings: Settings) {
  require settings.idle_minutes >= 1
  require accepted.ends_at_first_evidence(
    from, raw.size, settings.idle_minutes, settings.closed_minutes,
  )
  require every i, minute in raw {
    time = from + 60 * i
    (entries, exits) = (minute.entries, minute.exits)
    accepted.has_totals(accepted.entrances, time, entries.people, entries.silent_seconds)
      and accepted.has_totals(accepted.lanes, time, exits.people, exits.silent_seconds)
      and minute.is_closed == accepted.all_lanes_were_closed(time, time + 60)
      and (not minute.is_closed or exits.people == 0)
      and entries.allowance == 0
      and exits.allowance == 0
  }

  claim correction.can_end_empty(raw)

  ledger.stretch_holds_nobody(
    accepted, from, raw.size, settings.idle_minutes, settings.closed_minutes,
  )

  prove every i, minute in raw { not minute.is_closed or minute.exits.silent_seconds == 0 } by {
    ledger.is_heard_unless_silent(accepted, accepted.lanes, from + 60 * i)
  }

  prove every i, minute in raw {
    if every later in i..raw.size { raw[later].is_closed } { minute.entries.people == 0 }
  } by {
    prove every lane in accepted.lanes {
      every time in from + 60 * i..from + 60 * raw.size {
        raw[(time - from) / 60].is_closed
          and accepted.reported_nobody(lane, time)
          and not accepted.stood_open(lane, time)
      }
    }
  }
}

// A sighting after a minute with a way out is never inside a stretch, so it's at the end of one.
proof fn stretches_end_at_sightings(
  estimates: [Estimate],
  from: Int,
  accepted: Ledger,
  settings: Settings,
) {
  require are_stretches(estimates, from, accepted, settings)
  require is_run(estimates, from, is_settled: true)
  decreases estimates.size
  claim sightings_show_empty(estimates, accepted)

  prove every first in 0..estimates.size {
    if are_stretches(estimates[..first], from, accepted, settings)
        and is_stretch(estimates[first..], from + 60 * first, accepted, settings) {
      sightings_show_empty(estimates, accepted)
    }
  } by {
    stretches_end_at_sightings(estimates[..first], from, accepted, settings)
  }
}

proof fn no_sighting_is_passed(estimates: [Estimate], from: Int, accepted: Ledger) {
  require not accepted.has_usable_sighting(from, estimates.size, due: estimates.size)
  require every i, estimate in estimates { estimate.minute == from + 60 * i }
  claim sightings_show_empty(estimates, accepted)
}

// Later minutes can't change the waits of people who have all left.
proof fn waits_join(settled: [Estimate], later: [Estimate]) {
  require waits_follow(settled), waits_follow(later), length_after(settled) == 0
  require every estimate in settled { estimate.is_sound() and estimate.is_settled }
  require every estimate in later { estimate.is_sound() }
  claim waits_follow(settled + later)

  all = settled + later
  prove every i, estimate in all {
    estimate.wait is :unknown
      or timing.is_mean_wait(
        estimate.wait,
        estimate.entries.corrected,
        length_after(all[..i]),
        exits_of(all[i..]),
      )
  } by {
    if i < settled.size {
      timing.finished_wait_stays(
        estimate.wait,
        estimate.entries.corrected,
        length_after(settled[..i]),
        exits_of(settled[i..]),
        exits_of(later),
      )
    }
  }
}

// A second that an entrance didn't report on is in some minute's silent time, and so in the blind
// time of that minute and of every later one.
proof fn silence_is_shown(estimates: [Estimate], accepted: Ledger, since: Int) {
  require is_run(estimates, since, is_settled: false), blind_times_follow(estimates)
  require every estimate in estimates { estimate.agrees_with(accepted) }
  claim every estimate in estimates { estimate.shows_silence(accepted, since) }

  prove every estimate in estimates { estimate.entries.silent_seconds >= 0 }
  prove every estimate in estimates {
    every name in accepted.entrances {
      every time in since..estimate.minute + 60 {
        accepted.was_heard(name, time)
          or (estimate.blind_seconds > 0 and (time < estimate.minute or estimate.wait is :unknown))
      }
    }
  } by {
    silent = estimates[(time - since) / 60]
    ledger.counts_as_silent(accepted, accepted.entrances, name, silent.minute, time)
  }
}

// Later minutes can't change the lane silence of people who have all left.
proof fn lane_silences_join(settled: [Estimate], later: [Estimate]) {
  require lane_silences_follow(settled), lane_silences_follow(later)
  require waits_follow(settled), length_after(settled) == 0
  require every estimate in settled { estimate.is_sound() and estimate.is_settled }
  claim lane_silences_follow(settled + later)

  all = settled + later
  prove every i, estimate in all {
    estimate.lane_silence_seconds
      == if estimate.wait is :no_arrivals | :unknown {
        0
      } else {
        timing.silence_until_gone(
          exits_of(all[i..]),
          lane_gaps_of(all[i..]),
          length_after(all[..i]) + estimate.entries.corrected,
        )
      }
  } by {
    if i < settled.size and estimate.wait is :mean(_) {
      timing.finished_silence_stays(
        exits_of(settled[i..]),
        lane_gaps_of(settled[i..]),
        length_after(settled[..i]) + estimate.entries.corrected,
        exits_of(later),
        lane_gaps_of(later),
      )
    }
  }
}

// A second that a lane didn't report on is in some minute's silent time, and so in the lane silence
// of everyone who was queueing then.
proof fn lane_silence_is_shown(estimates: [Estimate], accepted: Ledger, since: Int) {
  require lane_silences_follow(estimates), waits_follow(estimates)
  require every i, estimate in estimates {
    estimate.minute == since + 60 * i and estimate.is_sound() and estimate.agrees_with(accepted)
  }

  claim waits_show_silence(estimates, accepted)

  prove every i, estimate in estimates {
    every person in length_after(estimates[..i])
        ..length_after(estimates[..i]) + estimate.entries.corrected {
      estimate.wait is :unknown
        or estimate.lane_silence_seconds > 0
        or accepted.lanes_were_heard(
          estimate.minute,
          estimate.minute + timing.passing_ms(exits_of(estimates[i..]), person).ceil_div(1000),
        )
    }
  } by {
    people = length_after(estimates[..i]) + estimate.entries.corrected
    heard_while_waiting(estimates[i..], accepted, estimate.minute, people, person)
  }
}

proof fn heard_while_waiting(
  estimates: [Estimate],
  accepted: Ledger,
  since: Int,
  people: Int,
  person: Int,
) {
  require 0 <= person < people
  require every i, estimate in estimates {
    estimate.minute == since + 60 * i and estimate.is_sound() and estimate.agrees_with(accepted)
  }

  (exits, gaps) = (exits_of(estimates), lane_gaps_of(estimates))
  until = since + timing.passing_ms(exits, person).ceil_div(1000)
  silence = timing.silence_until_gone(exits, gaps, people)
  claim silence > 0 or accepted.lanes_were_heard(since, until)

  prove every lane in accepted.lanes {
    every time in since..until { silence > 0 or accepted.was_heard(lane, time) }
  } by {
    minute = (time - since) / 60
    timing.silence_covers(exits, gaps, people, person, minute)
    ledger.counts_as_silent(accepted, accepted.lanes, lane, estimates[minute].minute, time)
  }
}

// A second that a counter didn't report on is in some minute's silent time, and so in its side's
// sum.
proof fn sums_show_silence(estimates: [Estimate], accepted: Ledger, since: Int) {
  require every i, estimate in estimates {
    estimate.minute == since + 60 * i and estimate.agrees_with(accepted)
  }

  at_entrances = estimates.sum(estimate => estimate.entries.silent_seconds)
  at_lanes = estimates.sum(estimate => estimate.exits.silent_seconds)
  claim owns_up(at_entrances, at_lanes, accepted, since, since + 60 * estimates.size)

  prove every estimate in estimates {
    estimate.entries.silent_seconds >= 0 and estimate.exits.silent_seconds >= 0
  }

  prove every time in since..since + 60 * estimates.size {
    every name in accepted.entrances { at_entrances > 0 or accepted.was_heard(name, time) }
  } by {
    ledger.counts_as_silent(
      accepted,
      accepted.entrances,
      name,
      estimates[(time - since) / 60].minute,
      time,
    )
  }

  prove every time in since..since + 60 * estimates.size {
    every name in accepted.lanes { at_lanes > 0 or accepted.was_heard(name, time) }
  } by {
    ledger.counts_as_silent(
      accepted,
      accepted.lanes,
      name,
      estimates[(time - since) / 60].minute,
      time,
    )
  }
}

proof fn lessons_join(
  settled: [Estimate],
  stretch: [Estimate],
  before: Totals,
  between: Totals,
  after: Totals,
  from: Int,
  accepted: Ledger,
  settings: Settings,
) {
  require all_teach(settled, before, between, from, accepted, settings)
  require is_stretch_without_reopening(stretch, from + 60 * settled.size, accepted, settings)
  require teaches(stretch, between, after, accepted)
  claim all_teach(settled + stretch, before, after, from, accepted, settings)
}

// Each minute's allowance is the rise in a running figure, so they add up to that figure.
proof fn allowances_all_add_up(
  estimates: [Estimate],
  raw: [RawMinute],
  allowed: [RawMinute],
  totals: Totals,
) {
  require come_from(estimates, raw, allowed, totals)
  claim every end in 0..estimates.size + 1 { has_allowances(estimates[..end], totals) } by {
    allowances_add_up(estimates, raw, allowed, totals, end)
  }
}

spec fn come_from(
  estimates: [Estimate],
  raw: [RawMinute],
  allowed: [RawMinute],
  totals: Totals,
) -> Bool {
  estimates.size == raw.size == allowed.size and every i, estimate in estimates {
    learning.is_allowed_for(allowed[i], raw[i], raw[..i], totals)
      and estimate.entries.raw == allowed[i].entries.people
      and estimate.exits.raw == allowed[i].exits.people
      and estimate.entries.allowance == allowed[i].entries.allowance
      and estimate.exits.allowance == allowed[i].exits.allowance
  }
}

proof fn allowances_add_up(
  estimates: [Estimate],
  raw: [RawMinute],
  allowed: [RawMinute],
  totals: Totals,
  end: Int,
) {
  require 0 <= end <= estimates.size, come_from(estimates, raw, allowed, totals)
  decreases end
  claim estimates[..end].sum(estimate => estimate.entries.raw)
    == raw[..end].sum(minute => minute.entries.people)
  claim estimates[..end].sum(estimate => estimate.exits.raw)
    == raw[..end].sum(minute => minute.exits.people)
  claim has_allowances(estimates[..end], totals)

  if end > 0 { allowances_add_up(estimates, raw, allowed, totals, end - 1) }
}

proof fn usable_exits_split(provisional: [Estimate], accepted: Ledger, at: Int) {
  require 0 <= at <= provisional.size
  claim usable_exits(provisional, accepted)
    == usable_exits(provisional[..at], accepted) + usable_exits(provisional[at..], accepted)
}

// core/waits.stet makes its claims about corrected minutes, and the estimates have the same exits.
proof fn later_exits_match(estimates: [Estimate], corrected: [CorrectedMinute]) {
  require estimates.size == corrected.size
  require every i, estimate in estimates { estimate.exits == corrected[i].exits }
  claim every i in 0..estimates.size {
    exits_of(estimates[i..]) == corrected[i..].map(later => later.exits.corrected)
      and lane_gaps_of(estimates[i..]) == corrected[i..].map(later => later.exits.silent_seconds)
  }
}

// The tallies are added up from the raw minutes, and come to the same as the estimates do.
proof fn tallies_match(estimates: [Estimate], raw: [RawMinute], accepted: Ledger) {
  require estimates.size == raw.size
  require every i, estimate in estimates {
    (entries, exits) = (raw[i].entries, raw[i].exits)
    estimate.entries.raw == entries.people
      and estimate.exits.raw == exits.people
      and estimate.entries.silent_seconds == entries.silent_seconds
      and estimate.exits.silent_seconds == exits.silent_seconds
      and estimate.entry_flow_seconds(accepted) == entries.flow_seconds()
      and estimate.exit_flow_seconds(accepted) == exits.flow_seconds()
  }

  claim SettledStretch {
    estimates,
    entries: Tally(raw.map(minute => minute.entries)),
    exits: Tally(raw.map(minute => minute.exits)),
  }.has_right_tallies(accepted)
}
