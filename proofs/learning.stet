// Lemmas about what stretches teach, and the allowance that comes of it. None of this is built.

part of checkpoint

// The tallies are added up from the raw minutes, and come to the same as the estimates do.
proof fn tallies_match(estimates: [Estimate], raw: [RawMinute], accepted: Ledger) {
  require estimates.size == raw.size
  require every i, estimate in estimates {
    (entries, exits) = (raw[i].entries, raw[i].exits)
    estimate.entries.raw == entries.people
      and estimate.exits.raw == exits.people
      and estimate.entries.silent_seconds == entries.silent_seconds
      and estimate.exits.silent_seconds == exits.silent_seconds
      and estimate.entry_flow_seconds(accepted) == entries.flow_seconds()
      and estimate.exit_flow_seconds(accepted) == exits.flow_seconds()
  }

  claim SettledStretch {
    estimates,
    entries: Tally(raw.map(minute => minute.entries)),
    exits: Tally(raw.map(minute => minute.exits)),
  }.has_right_tallies(accepted)
}

// What one more stretch teaches follows on from what the earlier ones taught.
proof fn lessons_join(
  settled: [Estimate],
  stretch: [Estimate],
  before: Totals,
  between: Totals,
  after: Totals,
  from: Int,
  accepted: Ledger,
  settings: Settings,
) {
  require all_teach(settled, before, between, from, accepted, settings)
  require is_stretch_without_reopening(stretch, from + 60 * settled.size, accepted, settings)
  require teaches(stretch, between, after, accepted)
  claim all_teach(settled + stretch, before, after, from, accepted, settings)
}

// Each minute's allowance is the rise in a running figure, so they add up to that figure.
proof fn allowances_all_add_up(
  estimates: [Estimate],
  raw: [RawMinute],
  allowed: [RawMinute],
  totals: Totals,
) {
  require come_from(estimates, raw, allowed, totals)
  claim every end in 0..estimates.size + 1 { has_allowances(estimates[..end], totals) } by {
    allowances_add_up(estimates, raw, allowed, totals, end)
  }
}

spec fn come_from(
  estimates: [Estimate],
  raw: [RawMinute],
  allowed: [RawMinute],
  totals: Totals,
) -> Bool {
  estimates.size == raw.size == allowed.size and every i, estimate in estimates {
    learning.is_allowed_for(allowed[i], raw[i], raw[..i], totals)
      and estimate.entries.raw == allowed[i].entries.people
      and estimate.exits.raw == allowed[i].exits.people
      and estimate.entries.allowance == allowed[i].entries.allowance
      and estimate.exits.allowance == allowed[i].exits.allowance
  }
}

proof fn allowances_add_up(
  estimates: [Estimate],
  raw: [RawMinute],
  allowed: [RawMinute],
  totals: Totals,
  end: Int,
) {
  require 0 <= end <= estimates.size, come_from(estimates, raw, allowed, totals)
  decreases end
  claim estimates[..end].sum(estimate => estimate.entries.raw)
    == raw[..end].sum(minute => minute.entries.people)
  claim estimates[..end].sum(estimate => estimate.exits.raw)
    == raw[..end].sum(minute => minute.exits.people)
  claim has_allowances(estimates[..end], totals)

  if end > 0 { allowances_add_up(estimates, raw, allowed, totals, end - 1) }
}
