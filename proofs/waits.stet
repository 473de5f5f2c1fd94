// Lemmas about the estimates' waits, and the sign's. None of this is built.

part of checkpoint

// core/waits.stet makes its claims about corrected minutes, and the estimates have the same exits.
proof fn later_exits_match(estimates: [Estimate], corrected: [CorrectedMinute]) {
  require estimates.size == corrected.size
  require every i, estimate in estimates { estimate.exits == corrected[i].exits }
  claim every i in 0..estimates.size {
    exits_of(estimates[i..]) == corrected[i..].map(later => later.exits.corrected)
      and lane_gaps_of(estimates[i..]) == corrected[i..].map(later => later.exits.silent_seconds)
  }
}

// Later minutes can't change the waits of people who have all left.
proof fn waits_join(settled: [Estimate], later: [Estimate]) {
  require waits_follow(settled), waits_follow(later), length_after(settled) == 0
  require every estimate in settled { estimate.is_sound() and estimate.is_settled }
  require every estimate in later { estimate.is_sound() }
  claim waits_follow(settled + later)

  all = settled + later
  prove every i, estimate in all {
    estimate.wait is :unknown
      or timing.is_mean_wait(
        estimate.wait,
        estimate.entries.corrected,
        length_after(all[..i]),
        exits_of(all[i..]),
      )
  } by {
    if i < settled.size {
      timing.finished_wait_stays(
        estimate.wait,
        estimate.entries.corrected,
        length_after(settled[..i]),
        exits_of(settled[i..]),
        exits_of(later),
      )
    }
  }
}

// The pace can be added up a minute at a time.
proof fn usable_exits_split(provisional: [Estimate], accepted: Ledger, at: Int) {
  require 0 <= at <= provisional.size
  claim usable_exits(provisional, accepted)
    == usable_exits(provisional[..at], accepted) + usable_exits(provisional[at..], accepted)
}
