// Learns how the two sides' counts usually differ, from the stretches that have settled, and
// allows for that in the minutes that haven't.

import ./correction { RawMinute, RawCount }

// The raw counts of the stretches that taught something, with older ones counting for less.
pub data Totals { entries: Int = 0, exits: Int = 0 }

export const max_total = 100_000

pub fn Totals.is_possible(self) -> Bool { 0 <= @entries <= max_total and 0 <= @exits <= max_total }

// What all the entrances, or all the lanes, reported in one stretch. The seconds are added up over
// the counters.
pub data Tally { people: Int, flow_seconds: Int, silent_seconds: Int }

pub fn Tally.new(side: [RawCount]) -> Tally {
  Tally {
    people: side.sum(count => Int(count.people)),
    flow_seconds: side.sum(count => count.flow_seconds()),
    silent_seconds: side.sum(count => Int(count.silent_seconds)),
  }
}

// Whether these are the totals after both have been halved until neither is over 100,000.
pub spec fn is_halved(totals: Totals, entries: Int, exits: Int) -> Bool {
  decreases max(entries, exits)

  if entries > 100_000 or exits > 100_000 { return is_halved(totals, entries / 2, exits / 2) }
  totals.entries == entries and totals.exits == exits
}

pub fn learn(edit totals: Totals, entries: Tally, exits: Tally) {
  proved require totals.is_possible(), entries.people >= 0, exits.people >= 0
  claim totals.is_possible()

  spec entered = old totals.entries + entries.people
  spec left = old totals.exits + exits.people
  claim if shows_usual_miscount(entries, exits) {
    is_halved(totals, entered, left)
  } else {
    totals == old totals
  }

  if not shows_usual_miscount(entries, exits) { return }

  totals.entries += entries.people
  totals.exits += exits.people
  while max(totals.entries, totals.exits) > max_total {
    invariant every final: Totals {
      is_halved(final, entered, left) == is_halved(final, totals.entries, totals.exits)
    }

    totals.entries /= 2
    totals.exits /= 2
  }
}

// A wide difference is a fault, and one after a gap is partly the people who passed in the gap.
fn shows_usual_miscount(entries: Tally, exits: Tally) -> Bool {
  10 * (entries.people - exits.people).abs() <= max(entries.people, exits.people)
    and 200 * entries.silent_seconds <= entries.flow_seconds
    and 200 * exits.silent_seconds <= exits.flow_seconds
}

// Smaller totals say too little about the usual miscount.
const least_total = 5000

// What a side's allowance comes to, once it has counted `raw` people.
pub spec fn allowance_due(raw: Int, own_total: Int, other_total: Int) -> Int {
  (smaller, larger) = (min(own_total, other_total), max(own_total, other_total))
  if smaller >= 5000 and own_total == smaller { raw * (larger - smaller) / smaller } else { 0 }
}

// Whether a minute is the raw one with the rise in each side's allowance.
pub spec fn is_allowed_for(
  minute: RawMinute,
  raw: RawMinute,
  earlier: [RawMinute],
  totals: Totals,
) -> Bool {
  entered = earlier.sum(other => other.entries.people)
  left = earlier.sum(other => other.exits.people)
  minute.is_closed == raw.is_closed
    and has_rise(minute.entries, raw.entries, entered, totals.entries, totals.exits)
    and has_rise(minute.exits, raw.exits, left, totals.exits, totals.entries)
}

pub spec fn has_rise(
  allowed: RawCount,
  raw: RawCount,
  before: Int,
  own_total: Int,
  other_total: Int,
) -> Bool {
  allowed == RawCount { ..raw, allowance: allowed.allowance }
    and allowed.allowance
      == allowance_due(before + raw.people, own_total, other_total)
        - allowance_due(before, own_total, other_total)
}

// Gives the side with the smaller total its allowance, in minutes that begin with the first
// unsettled one.
pub fn add_allowances(edit minutes: List<RawMinute>, totals: Totals) {
  spec before = old minutes
  claim minutes.size == before.size
  claim every i, minute in minutes { is_allowed_for(minute, before[i], before[..i], totals) }

  var entered = 0, left = 0
  for i, edit minute in minutes {
    invariant entered == before[..i].sum(earlier => earlier.entries.people)
    invariant left == before[..i].sum(earlier => earlier.exits.people)

    minute.entries.allowance = rise(entered, minute.entries.people, totals.entries, totals.exits)
    minute.exits.allowance = rise(left, minute.exits.people, totals.exits, totals.entries)
    entered += minute.entries.people
    left += minute.exits.people
  }
}

// Returns how much a side's allowance grows as it counts some more people. It's the running figure
// that's rounded, so that the fractions of quiet minutes add up.
fn rise(before: Int, people: Size, own_total: Int, other_total: Int) -> Int {
  require before >= 0
  claim result
    == allowance_due(before + people, own_total, other_total)
      - allowance_due(before, own_total, other_total)

  if own_total < least_total or own_total >= other_total { return 0 }

  difference = other_total - own_total
  Int(i128(before + people) * difference / own_total - i128(before) * difference / own_total)
}
