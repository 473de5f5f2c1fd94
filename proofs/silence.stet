// Lemmas that show that no counter's silence goes without a warning. None of this is built.

part of checkpoint

// A second that an entrance didn't report on is in some minute's silent time, and so in the blind
// time of that minute and of every later one.
proof fn silence_is_shown(estimates: [Estimate], accepted: Ledger, since: Int) {
  require is_run(estimates, since, is_settled: false), blind_times_follow(estimates)
  require every estimate in estimates { estimate.agrees_with(accepted) }
  claim every estimate in estimates { estimate.shows_silence(accepted, since) }

  prove every estimate in estimates { estimate.entries.silent_seconds >= 0 }
  prove every estimate in estimates {
    every name in accepted.entrances {
      every time in since..estimate.minute + 60 {
        accepted.was_heard(name, time)
          or (estimate.blind_seconds > 0 and (time < estimate.minute or estimate.wait is :unknown))
      }
    }
  } by {
    silent = estimates[(time - since) / 60]
    ledger.counts_as_silent(accepted, accepted.entrances, name, silent.minute, time)
  }
}

// A second that a lane didn't report on is in some minute's silent time, and so in the lane silence
// of everyone who was queueing then.
proof fn lane_silence_is_shown(estimates: [Estimate], accepted: Ledger, since: Int) {
  require lane_silences_follow(estimates), waits_follow(estimates)
  require every i, estimate in estimates {
    estimate.minute == since + 60 * i and estimate.is_sound() and estimate.agrees_with(accepted)
  }

  claim waits_show_silence(estimates, accepted)

  prove every i, estimate in estimates {
    every person in length_after(estimates[..i])
        ..length_after(estimates[..i]) + estimate.entries.corrected {
      estimate.wait is :unknown
        or estimate.lane_silence_seconds > 0
        or accepted.lanes_were_heard(
          estimate.minute,
          estimate.minute + timing.passing_ms(exits_of(estimates[i..]), person).ceil_div(1000),
        )
    }
  } by {
    people = length_after(estimates[..i]) + estimate.entries.corrected
    heard_while_waiting(estimates[i..], accepted, estimate.minute, people, person)
  }
}

// The same, for one person.
proof fn heard_while_waiting(
  estimates: [Estimate],
  accepted: Ledger,
  since: Int,
  people: Int,
  person: Int,
) {
  require 0 <= person < people
  require every i, estimate in estimates {
    estimate.minute == since + 60 * i and estimate.is_sound() and estimate.agrees_with(accepted)
  }

  (exits, gaps) = (exits_of(estimates), lane_gaps_of(estimates))
  until = since + timing.passing_ms(exits, person).ceil_div(1000)
  silence = timing.silence_until_gone(exits, gaps, people)
  claim silence > 0 or accepted.lanes_were_heard(since, until)

  prove every lane in accepted.lanes {
    every time in since..until { silence > 0 or accepted.was_heard(lane, time) }
  } by {
    minute = (time - since) / 60
    timing.silence_covers(exits, gaps, people, person, minute)
    ledger.counts_as_silent(accepted, accepted.lanes, lane, estimates[minute].minute, time)
  }
}

// Later minutes can't change the lane silence of people who have all left.
proof fn lane_silences_join(settled: [Estimate], later: [Estimate]) {
  require lane_silences_follow(settled), lane_silences_follow(later)
  require waits_follow(settled), length_after(settled) == 0
  require every estimate in settled { estimate.is_sound() and estimate.is_settled }
  claim lane_silences_follow(settled + later)

  all = settled + later
  prove every i, estimate in all {
    estimate.lane_silence_seconds
      == if estimate.wait is :no_arrivals | :unknown {
        0
      } else {
        timing.silence_until_gone(
          exits_of(all[i..]),
          lane_gaps_of(all[i..]),
          length_after(all[..i]) + estimate.entries.corrected,
        )
      }
  } by {
    if i < settled.size and estimate.wait is :mean(_) {
      timing.finished_silence_stays(
        exits_of(settled[i..]),
        lane_gaps_of(settled[i..]),
        length_after(settled[..i]) + estimate.entries.corrected,
        exits_of(later),
        lane_gaps_of(later),
      )
    }
  }
}

// A second that a counter didn't report on is in some minute's silent time, and so in its side's
// sum.
proof fn sums_show_silence(estimates: [Estimate], accepted: Ledger, since: Int) {
  require every i, estimate in estimates {
    estimate.minute == since + 60 * i and estimate.agrees_with(accepted)
  }

  at_entrances = estimates.sum(estimate => estimate.entries.silent_seconds)
  at_lanes = estimates.sum(estimate => estimate.exits.silent_seconds)
  claim owns_up(at_entrances, at_lanes, accepted, since, since + 60 * estimates.size)

  prove every estimate in estimates {
    estimate.entries.silent_seconds >= 0 and estimate.exits.silent_seconds >= 0
  }

  prove every time in since..since + 60 * estimates.size {
    every name in accepted.entrances { at_entrances > 0 or accepted.was_heard(name, time) }
  } by {
    ledger.counts_as_silent(
      accepted,
      accepted.entrances,
      name,
      estimates[(time - since) / 60].minute,
      time,
    )
  }

  prove every time in since..since + 60 * estimates.size {
    every name in accepted.lanes { at_lanes > 0 or accepted.was_heard(name, time) }
  } by {
    ledger.counts_as_silent(
      accepted,
      accepted.lanes,
      name,
      estimates[(time - since) / 60].minute,
      time,
    )
  }
}
