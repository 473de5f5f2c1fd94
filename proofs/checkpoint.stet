part of checkpoint

// A report that's in time can't make a settled estimate wrong.
proof fn leaves_settled_minutes_alone(queue: Queue, report: Report) {
  before = queue.timeline.ledger
  claim every estimate in queue.settled {
    if report.from >= queue.timeline.start { estimate.agrees_with(before.with_report(report)) }
  } by {
    keeps_earlier_totals(before, report, before.entrances, estimate.minute)
    keeps_earlier_totals(before, report, before.lanes, estimate.minute)
  }
}

// Later minutes can't change the waits of people who have all left.
proof fn waits_join(settled: [Estimate], later: [Estimate]) {
  require waits_follow(settled), waits_follow(later), length_after(settled) == 0
  require every estimate in settled { estimate.is_sound() and estimate.is_settled }
  require every estimate in later { estimate.is_sound() }
  claim waits_follow(settled + later)

  all = settled + later
  prove every i, estimate in all {
    estimate.wait is :unknown
      or timing.is_mean_wait(
        estimate.wait,
        estimate.entries.corrected,
        length_after(all[..i]),
        exits_of(all[i..]),
      )
  } by {
    if i < settled.size {
      timing.finished_wait_stays(
        estimate.wait,
        estimate.entries.corrected,
        length_after(settled[..i]),
        exits_of(settled[i..]),
        exits_of(later),
      )
    }
  }
}
