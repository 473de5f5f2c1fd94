// Learns how the two sides' counts usually differ, from the stretches that have settled, and
// allows for that in the minutes that haven't.

import ./correction { Count, RawMinute }

// The raw counts of the stretches that taught something, with older ones counting for less.
pub data Totals { entries: Int = 0, exits: Int = 0 }

export const max_total = 100_000

pub fn Totals.is_possible(self) -> Bool { 0 <= @entries <= max_total and 0 <= @exits <= max_total }

// What all the entrances, or all the lanes, reported in one stretch. The seconds are added up over
// the counters.
pub data Tally { people: Int, seconds: Int, silent_seconds: Int }

pub fn Tally.new(minutes: [Count], counters: Size) -> Tally {
  Tally {
    people: minutes.sum(count => count.raw),
    seconds: 60 * minutes.size * counters,
    silent_seconds: minutes.sum(count => count.silent_seconds),
  }
}

pub fn learn(edit totals: Totals, entries: Tally, exits: Tally) {
  if not shows_usual_miscount(entries, exits) { return }

  totals.entries += entries.people
  totals.exits += exits.people
  while max(totals.entries, totals.exits) > max_total {
    totals.entries /= 2
    totals.exits /= 2
  }
}

// A wide difference is a fault, and one after a gap is partly the people who passed in the gap.
fn shows_usual_miscount(entries: Tally, exits: Tally) -> Bool {
  10 * (entries.people - exits.people).abs() <= max(entries.people, exits.people)
    and 200 * entries.silent_seconds <= entries.seconds
    and 200 * exits.silent_seconds <= exits.seconds
}

// Smaller totals say too little about the usual miscount.
const least_total = 5000

// Gives the side with the smaller total its allowance, in minutes that begin with the first
// unsettled one.
pub fn add_allowances(edit minutes: List<RawMinute>, totals: Totals) {
  var entered = 0, left = 0
  for edit minute in minutes {
    minute.entries.allowance = rise(entered, minute.entries.people, totals.entries, totals.exits)
    minute.exits.allowance = rise(left, minute.exits.people, totals.exits, totals.entries)
    entered += minute.entries.people
    left += minute.exits.people
  }
}

// Returns how much a side's allowance grows as it counts some more people. It's the running figure
// that's rounded, so that the fractions of quiet minutes add up.
fn rise(before: Int, people: Size, own_total: Int, other_total: Int) -> Int {
  if own_total < least_total or own_total >= other_total { return 0 }

  difference = other_total - own_total
  Int(i128(before + people) * difference / own_total - i128(before) * difference / own_total)
}
