// Turns raw minutes into estimates: once for a stretch that settles, and at each `advance` for the
// minutes that haven't.

part of checkpoint

// A stretch as it settles, with what each side reported in it.
data SettledStretch { estimates: List<Estimate>, entries: Tally, exits: Tally }

// Estimates some minutes of the timeline, which begin and end with an empty queue.
fn Queue.settled_stretch(self, first: Size, minutes: Size) -> SettledStretch {
  // It ends at its first empty queue, so that no miscount is carried past one.
  proved require @can_settle(first, minutes)

  spec from = @timeline.start + 60 * first
  claim result.estimates.size == minutes and is_run(result.estimates, from, is_settled: true)
  claim every estimate in result.estimates { estimate.agrees_with(@timeline.ledger) }
  claim lengths_follow(result.estimates) and length_after(result.estimates) == 0
  claim waits_follow(result.estimates) and adds_fewest(result.estimates)
  claim lane_silences_follow(result.estimates) and stretch_silences_follow(result.estimates)
  claim result.has_right_tallies(@timeline.ledger)

  // No minute settles without a warning if any counter missed any second of its stretch.
  claim every estimate in result.estimates {
    estimate.stretch_silence.shows_silence(@timeline.ledger, from, from + 60 * minutes)
  } by {
    sums_show_silence(result.estimates, @timeline.ledger, from)
  }

  raw = @timeline.raw_minutes(first, minutes)
  entries = Tally(raw.map(minute => minute.entries))
  exits = Tally(raw.map(minute => minute.exits))
  stretch_silence = StretchSilence {
    entrance_seconds: entries.silent_seconds,
    lane_seconds: exits.silent_seconds,
  }

  proof stretch_can_end_empty(raw, from, @timeline.ledger, @settings)
  corrected = correction.correct(raw, ends_empty: true)
  matched = waits.match_totals(corrected)
  lane_silences = waits.lane_silences(corrected)
  estimates = List.filled_by(minutes, i => Estimate {
    minute: @timeline.time_of(first + i),
    is_settled: true,
    wait: matched[i],
    entries: corrected[i].entries,
    exits: corrected[i].exits,
    queue_length: corrected[i].queue_length,
    blind_seconds: 0,
    lane_silence_seconds: lane_silences[i],
    stretch_silence,
  })

  proof later_exits_match(estimates, corrected)
  proof tallies_match(estimates, raw, @timeline.ledger)
  SettledStretch { estimates, entries, exits }
}

// What's been learned never changes the estimates that a stretch settles with.
pub proof fn settling_ignores_totals(queue: Queue, other: Queue, first: Size, minutes: Size) {
  require identical(queue.timeline, other.timeline)
  require queue.can_settle(first, minutes), other.can_settle(first, minutes)
  claim queue.settled_stretch(first, minutes).estimates
    == other.settled_stretch(first, minutes).estimates
}

// Estimates the timeline's first minutes, after which people may still be queueing.
fn Queue.provisional_estimates(self, minutes: Size) -> List<Estimate> {
  claim result.size == minutes and is_run(result, @timeline.start, is_settled: false)
  claim every estimate in result { estimate.agrees_with(@timeline.ledger) }
  claim lengths_follow(result) and waits_follow(result) and adds_fewest(result)
  claim lane_silences_follow(result) and blind_times_follow(result)
  claim allowances_follow(result, @totals)

  var raw = @timeline.raw_minutes(0, minutes)
  spec reported = raw
  learning.add_allowances(edit raw, @totals)
  corrected = correction.correct(raw, ends_empty: false)
  matched = waits.match_totals(corrected)
  lane_silences = waits.lane_silences(corrected)

  // Until an empty queue shows how many were missed, the counts can't say who joined while an
  // entrance was silent.
  blind = corrected.map(minute => minute.entries.silent_seconds)
  blind_before = waits.running_totals(blind)
  estimates = List.filled_by(minutes, i => Estimate {
    minute: @timeline.time_of(i),
    is_settled: false,
    wait: if blind[i] > 0 { :unknown } else { matched[i] },
    entries: corrected[i].entries,
    exits: corrected[i].exits,
    queue_length: corrected[i].queue_length,
    blind_seconds: blind_before[i + 1],
    lane_silence_seconds: if blind[i] > 0 { 0 } else { lane_silences[i] },
    stretch_silence: StretchSilence {},
  })

  proof later_exits_match(estimates, corrected)
  proof allowances_all_add_up(estimates, reported, raw, @totals)
  estimates
}
