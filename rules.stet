// The terms that the claims in checkpoint.stet and its parts use. None of this is built.

part of checkpoint

// What's true of every estimate that the caller gets.
spec fn Estimate.is_sound(self) -> Bool {
  @queue_length >= 0
    and adds_up(@entries)
    and adds_up(@exits)
    and waits.is_possible(@wait)
    and (@wait is :unknown) == (not @is_settled and @entries.silent_seconds > 0)
    and if @is_settled {
      @wait is not :at_least(_)
        and @blind_seconds == 0
        and @entries.allowance == 0
        and @exits.allowance == 0
    } else {
      added(@exits) == 0
        and @stretch_silence.entrance_seconds == 0
        and @stretch_silence.lane_seconds == 0
    }
}

// Whether it owns up to every second, from the Unix time `since` to its own end, that some entrance
// didn't report on.
spec fn Estimate.shows_silence(self, accepted: Ledger, since: Int) -> Bool {
  every name in accepted.entrances {
    every time in since..@minute + 60 {
      accepted.was_heard(name, time)
        or (@blind_seconds > 0 and (time < @minute or @wait is :unknown))
    }
  }
}

// Whether each blind time is the entrances' silent time so far.
spec fn blind_times_follow(estimates: [Estimate]) -> Bool {
  every i, estimate in estimates {
    estimate.blind_seconds == estimates[..i + 1].sum(earlier => earlier.entries.silent_seconds)
  }
}

// Whether its raw counts and silent time are those of the accepted reports, and nobody leaves while
// they say that there was no way out.
spec fn Estimate.agrees_with(self, accepted: Ledger) -> Bool {
  accepted.has_totals(accepted.entrances, @minute, @entries.raw, @entries.silent_seconds)
    and accepted.has_totals(accepted.lanes, @minute, @exits.raw, @exits.silent_seconds)
    and (@exits.corrected == 0 or not accepted.all_lanes_were_closed(@minute, @minute + 60))
}

// Whether each length follows from the one before and the corrected counts, starting from nobody.
spec fn lengths_follow(estimates: [Estimate]) -> Bool {
  every i, estimate in estimates {
    estimate.queue_length
      == length_after(estimates[..i]) + estimate.entries.corrected - estimate.exits.corrected
  }
}

spec fn length_after(estimates: [Estimate]) -> Int { estimates.last()?.queue_length else 0 }

// Whether everyone who's in the queue, or joins it, stays there while every lane is closed.
spec fn closures_keep_people(estimates: [Estimate], accepted: Ledger) -> Bool {
  every i, estimate in estimates {
    not accepted.all_lanes_were_closed(estimate.minute, estimate.minute + 60)
      or estimate.queue_length >= length_after(estimates[..i]) + estimate.entries.raw
  }
}

// Whether nobody's queueing at the end of a minute after which staff saw nobody, unless every lane
// was closed throughout it.
spec fn sightings_show_empty(estimates: [Estimate], accepted: Ledger) -> Bool {
  every estimate in estimates {
    not accepted.was_seen_empty(estimate.minute + 60)
      or accepted.all_lanes_were_closed(estimate.minute, estimate.minute + 60)
      or (estimate.is_settled and estimate.queue_length == 0)
  }
}

// Whether each wait that's known is what the corrected counts give, first in, first out.
spec fn waits_follow(estimates: [Estimate]) -> Bool {
  every i, estimate in estimates {
    estimate.wait is :unknown
      or timing.is_mean_wait(
        estimate.wait,
        estimate.entries.corrected,
        length_after(estimates[..i]),
        exits_of(estimates[i..]),
      )
  }
}

spec fn exits_of(estimates: [Estimate]) -> [Int] {
  estimates.map(estimate => estimate.exits.corrected)
}

spec fn lane_gaps_of(estimates: [Estimate]) -> [Int] {
  estimates.map(estimate => estimate.exits.silent_seconds)
}

// Whether each lane silence is the lanes' silent time while the minute's arrivals were queueing.
spec fn lane_silences_follow(estimates: [Estimate]) -> Bool {
  every i, estimate in estimates {
    estimate.lane_silence_seconds
      == if estimate.wait is :no_arrivals | :unknown {
        0
      } else {
        timing.silence_until_gone(
          exits_of(estimates[i..]),
          lane_gaps_of(estimates[i..]),
          length_after(estimates[..i]) + estimate.entries.corrected,
        )
      }
  }
}

// Whether each known wait owns up to every second that a lane didn't report on, from the start of
// its minute until any one of its people left.
spec fn waits_show_silence(estimates: [Estimate], accepted: Ledger) -> Bool {
  every i, estimate in estimates {
    ahead = length_after(estimates[..i])
    estimate.wait is :unknown
      or estimate.lane_silence_seconds > 0
      or every person in ahead..ahead + estimate.entries.corrected {
        waited_ms = timing.passing_ms(exits_of(estimates[i..]), person)
        accepted.lanes_were_heard(estimate.minute, estimate.minute + waited_ms.ceil_div(1000))
      }
  }
}

// Whether as few people are added, beyond any allowance, as will explain a stretch's counts. They
// are if the queue is empty at some point, with no exit added before it and no entry after.
spec fn adds_fewest(estimates: [Estimate]) -> Bool {
  any turn in 0..estimates.size + 1 {
    length_after(estimates[..turn]) == 0 and every i, estimate in estimates {
      if i < turn { added(estimate.exits) == 0 } else { added(estimate.entries) == 0 }
    }
  }
}

// Whether each minute of a stretch has each side's silent time over all of them.
spec fn stretch_silences_follow(stretch: [Estimate]) -> Bool {
  every estimate in stretch {
    estimate.stretch_silence.entrance_seconds == stretch.sum(other => other.entries.silent_seconds)
      and estimate.stretch_silence.lane_seconds == stretch.sum(other => other.exits.silent_seconds)
  }
}

spec fn StretchSilence.shows_silence(self, accepted: Ledger, since: Int, until: Int) -> Bool {
  owns_up(@entrance_seconds, @lane_seconds, accepted, since, until)
}

// Whether these minutes, which begin at the Unix time `from`, divide into stretches. Each ends at
// its first empty queue, with nobody left in it, adds as few people as it can, and shows its
// silence.
spec fn are_stretches(
  estimates: [Estimate],
  from: Int,
  accepted: Ledger,
  settings: Settings,
) -> Bool {
  decreases estimates.size

  estimates.is_empty() or any first in 0..estimates.size {
    are_stretches(estimates[..first], from, accepted, settings)
      and is_stretch(estimates[first..], from + 60 * first, accepted, settings)
  }
}

// Whether these estimates are one such stretch.
spec fn is_stretch(estimates: [Estimate], from: Int, accepted: Ledger, settings: Settings) -> Bool {
  accepted.ends_at_first_evidence(
    from, estimates.size, settings.idle_minutes, settings.closed_minutes,
  )
    and length_after(estimates) == 0
    and adds_fewest(estimates)
    and stretch_silences_follow(estimates)
}

// When a stretch settles, the lanes aren't known to have ended a closure by taking anyone just
// after it. Those people would be settled as having left before the closure, and then counted
// again.
spec fn is_stretch_without_reopening(
  estimates: [Estimate],
  from: Int,
  accepted: Ledger,
  settings: Settings,
) -> Bool {
  is_stretch(estimates, from, accepted, settings)
    and accepted.rules_out_reopening(from + 60 * estimates.size, is_due: true)
}

// Whether each side's allowance, through each minute, is what its raw count so far calls for.
spec fn allowances_follow(estimates: [Estimate], totals: Totals) -> Bool {
  every end in 0..estimates.size + 1 { has_allowances(estimates[..end], totals) }
}

spec fn has_allowances(estimates: [Estimate], totals: Totals) -> Bool {
  entered = estimates.sum(estimate => estimate.entries.raw)
  left = estimates.sum(estimate => estimate.exits.raw)
  estimates.sum(estimate => estimate.entries.allowance)
      == learning.allowance_due(entered, totals.entries, totals.exits)
    and estimates.sum(estimate => estimate.exits.allowance)
      == learning.allowance_due(left, totals.exits, totals.entries)
}

// The seconds of a minute that each side's usual flow is taken over.
spec fn Estimate.entry_flow_seconds(self, accepted: Ledger) -> Int {
  if @entries.raw == 0 { return 0 }
  60 * accepted.entrances.size - @entries.silent_seconds
}

spec fn Estimate.exit_flow_seconds(self, accepted: Ledger) -> Int {
  if @exits.raw == 0 { return 0 }
  60 * accepted.lanes.size - @exits.silent_seconds - accepted.closed_lane_seconds(@minute)
}

// Whether its tallies are the sums that `teaches` speaks of.
spec fn SettledStretch.has_right_tallies(self, accepted: Ledger) -> Bool {
  @entries.people == @estimates.sum(estimate => estimate.entries.raw)
    and @exits.people == @estimates.sum(estimate => estimate.exits.raw)
    and @entries.silent_seconds == @estimates.sum(estimate => estimate.entries.silent_seconds)
    and @exits.silent_seconds == @estimates.sum(estimate => estimate.exits.silent_seconds)
    and @entries.flow_seconds == @estimates.sum(estimate => estimate.entry_flow_seconds(accepted))
    and @exits.flow_seconds == @estimates.sum(estimate => estimate.exit_flow_seconds(accepted))
}

// Whether one stretch takes the totals from `before` to `after`.
spec fn teaches(stretch: [Estimate], before: Totals, after: Totals, accepted: Ledger) -> Bool {
  entered = stretch.sum(estimate => estimate.entries.raw)
  left = stretch.sum(estimate => estimate.exits.raw)
  blind = stretch.sum(estimate => estimate.entries.silent_seconds)
  lane_silence = stretch.sum(estimate => estimate.exits.silent_seconds)
  if 10 * min(entered, left) < 9 * max(entered, left)
      or 200 * blind > stretch.sum(estimate => estimate.entry_flow_seconds(accepted))
      or 200 * lane_silence > stretch.sum(estimate => estimate.exit_flow_seconds(accepted)) {
    after == before
  } else {
    learning.is_halved(after, before.entries + entered, before.exits + left)
  }
}

// Whether the stretches in these minutes, which begin at the Unix time `from`, do so one by one.
spec fn all_teach(
  estimates: [Estimate],
  before: Totals,
  after: Totals,
  from: Int,
  accepted: Ledger,
  settings: Settings,
) -> Bool {
  decreases estimates.size

  if estimates.is_empty() { return after == before }
  any first in 0..estimates.size {
    any between: Totals {
      all_teach(estimates[..first], before, between, from, accepted, settings)
        and is_stretch_without_reopening(estimates[first..], from + 60 * first, accepted, settings)
        and teaches(estimates[first..], between, after, accepted)
    }
  }
}

// Whether these are sound estimates of consecutive minutes, beginning at the Unix time `from`.
spec fn is_run(estimates: [Estimate], from: Int, is_settled: Bool) -> Bool {
  every i, estimate in estimates {
    estimate.is_sound() and estimate.minute == from + 60 * i and estimate.is_settled == is_settled
  }
}

// The minutes between two Unix times come first, settled, once each and in order. The rest are
// provisional, and are about later minutes.
spec fn is_in_order(news: [Estimate], from: Int, settled_until: Int) -> Bool {
  settled = (settled_until - from) / 60
  0 <= settled <= news.size
    and settled_until == from + 60 * settled
    and is_run(news[..settled], from, is_settled: true)
    and every later in news[settled..] { not later.is_settled and later.minute >= settled_until }
}

spec fn Settings.can_work(self) -> Bool {
  @entrances.size > 0
    and @lanes.size > 0
    and (@entrances + @lanes).all_distinct(name => name)
    and @idle_minutes > 0
    and @closed_minutes > 0
    and @grace_seconds >= 0
    and @max_gap_seconds > 0
    and 0 <= @learned.entries <= 100_000
    and 0 <= @learned.exits <= 100_000
}

spec fn Queue.accepts_time(self, now: Int) -> Bool {
  0 <= now <= min(@clock + @settings.max_gap_seconds, 253_402_300_799)
}

spec fn Queue.first_minute(self) -> Int { @timeline.start - 60 * @settled.size }

// Whether there's evidence to settle any of the first unsettled minutes, if just they are due.
spec fn Queue.has_evidence_to_settle(self, minutes: Int) -> Bool {
  @timeline.ledger.has_evidence(
    @timeline.start, minutes, @settings.idle_minutes, @settings.closed_minutes,
  )
}

// Whether some of the timeline's minutes, from `first` on, may settle together.
spec fn Queue.can_settle(self, first: Int, minutes: Int) -> Bool {
  from = @timeline.start + 60 * first
  @timeline.ledger.ends_at_first_evidence(
    from, minutes, @settings.idle_minutes, @settings.closed_minutes,
  )
}

// The latest estimate of each minute since the queue began, which is what the caller holds.
spec fn Queue.latest(self) -> [Estimate] { @settled + @provisional }

// Whether those estimates are up to date, and fit together.
spec fn Queue.is_up_to_date(self) -> Bool {
  lengths_follow(@latest())
    and waits_follow(@latest())
    and lane_silences_follow(@latest())
    and adds_fewest(@provisional)
    and blind_times_follow(@provisional)
    and allowances_follow(@provisional, @learned())
    and every estimate in @latest() { estimate.agrees_with(@timeline.ledger) }
}

// Whether the minute that begins at `from` is over, and its reports are either in or overdue.
spec fn Queue.is_due(self, from: Int) -> Bool {
  from + 60 + @settings.grace_seconds <= @clock
    or (from + 60 <= @clock and @timeline.ledger.all_were_heard(from, from + 60))
}

// Whether the first minute with no estimate isn't due yet, and nothing is left to be settled.
spec fn Queue.has_nothing_pending(self) -> Bool {
  not @is_due(@timeline.start + 60 * @provisional.size)
    and not @has_evidence_to_settle(@provisional.size)
}

// Whether every minute that had an estimate still has one, and the settled ones haven't changed.
spec fn Queue.continues(self, earlier: Queue) -> Bool {
  @first_minute() == earlier.first_minute()
    and earlier.settled.is_prefix_of(@settled)
    and @latest().size >= earlier.latest().size
}

// Whether the totals have learned from each newly settled stretch, and from nothing else.
spec fn Queue.has_learned_since(self, earlier: Queue) -> Bool {
  earlier.settled.size <= @settled.size
    and all_teach(
      @settled[earlier.settled.size..],
      earlier.learned(),
      @learned(),
      earlier.timeline.start,
      @timeline.ledger,
      @settings,
    )
}

// Whether the lanes are known not to reopen just after any newly settled minutes.
spec fn Queue.has_ruled_out_reopening_since(self, earlier: Queue) -> Bool {
  @timeline.start == earlier.timeline.start
    or @timeline.ledger.rules_out_reopening(@timeline.start, @provisional.size > 0)
}

// The estimates that are new or have changed, oldest minute first.
spec fn Queue.news_since(self, earlier: Queue) -> [Estimate] {
  @latest().filter(estimate => not earlier.latest().has(estimate))
}

// The corrected exits of each minute that shows how fast the lanes work.
spec fn usable_exits(provisional: [Estimate], accepted: Ledger) -> [Int] {
  exits_of(
    provisional.filter(
      estimate => estimate.exits.silent_seconds == 0
        and not accepted.all_lanes_were_closed(estimate.minute, estimate.minute + 60)
    )
  )
}

// Whether this is the wait for someone who joins as the latest minute ends.
spec fn is_wait_after(wait: SignWait, latest: Estimate, usable: [Int], accepted: Ledger) -> Bool {
  if accepted.all_lanes_were_closed(latest.minute, latest.minute + 60) { return wait is :closed }
  if not accepted.all_were_heard(latest.minute, latest.minute + 60) { return wait is :unknown }
  if latest.queue_length == 0 { return wait is :seconds(0) }

  recent = usable[max(usable.size - 10, 0)..]
  if recent.sum() == 0 { return wait is :unknown }

  // It's the first whole second by which that many people would have left.
  wait is :seconds(seconds)
    and (seconds - 1) * recent.sum()
      < 60 * recent.size * latest.queue_length
      <= seconds * recent.sum()
}

spec fn Sign.follows(self, latest: Estimate, provisional: [Estimate], accepted: Ledger) -> Bool {
  @minute == latest.minute
    and is_wait_after(@wait, latest, usable_exits(provisional, accepted), accepted)
    and @blind_seconds == provisional.sum(estimate => estimate.entries.silent_seconds)
    and @lane_silence_seconds == provisional.sum(estimate => estimate.exits.silent_seconds)
}

// Whether the provisional estimates take in every report so far.
spec fn Queue.has_fresh_estimates(self) -> Bool {
  every estimate in @provisional {
    estimate.agrees_with(@timeline.ledger)
      and estimate.entries.silent_seconds >= 0
      and estimate.exits.silent_seconds >= 0
  }
}

// Whether the sign follows from the estimates. If none is provisional or newly settled, there's
// nothing that could have changed it.
spec fn Queue.has_sign_after(self, earlier: Queue) -> Bool {
  if @latest().size == earlier.settled.size { return @sign() == earlier.sign() }
  @latest().last() is some(latest) and @sign().follows(latest, @provisional, @timeline.ledger)
}

spec fn Sign.shows_silence(self, accepted: Ledger, since: Int, until: Int) -> Bool {
  owns_up(@blind_seconds, @lane_silence_seconds, accepted, since, until)
}

// Whether a side's figure is above zero if any of its counters missed a second between two Unix
// times.
spec fn owns_up(
  at_entrances: Int,
  at_lanes: Int,
  accepted: Ledger,
  since: Int,
  until: Int,
) -> Bool {
  every time in since..until {
    (at_entrances > 0 or every name in accepted.entrances { accepted.was_heard(name, time) })
      and (at_lanes > 0 or every name in accepted.lanes { accepted.was_heard(name, time) })
  }
}
