// The rules, stated of the accepted reports and sightings alone. Only claims use this module. It
// shares no code with the counters, so that a slip in their bookkeeping can't change what a claim
// means.

part evidence, proofs/ledger

import ./report { Report }

// The counters' names, and every report that was ever accepted. All times here are Unix times.
pub spec data Ledger {
  entrances: List<Text>,
  lanes: List<Text>,
  reports: List<Report>,
  // The time of each accepted sighting, but for those that change nothing.
  sightings: List<Int> = [],
}

pub spec fn Ledger.names(self) -> [Text] { @entrances + @lanes }

pub spec fn Ledger.with_report(self, report: Report) -> Ledger {
  Ledger { ..self, reports: @reports + [report] }
}

pub spec fn Ledger.with_sighting(self, time: Int) -> Ledger {
  Ledger { ..self, sightings: @sightings + [time] }
}

// Whether the queue was seen empty in the minute that begins at `from`.
pub spec fn Ledger.was_seen_empty(self, from: Int) -> Bool {
  any time in @sightings { from <= time < from + 60 }
}

// Whether a sighting is past the first unsettled minute, and isn't a repeat.
pub spec fn Ledger.is_new_sighting(self, time: Int, settled_until: Int) -> Bool {
  minute = (time - settled_until) / 60
  minute >= 1 and not @was_seen_empty(settled_until + 60 * minute)
}

pub spec fn covers(report: Report, name: Str, time: Int) -> Bool {
  report.counter == name and report.from <= time < report.until
}

// Whether no counter has two reports on the same second.
pub spec fn Ledger.has_no_repeats(self) -> Bool {
  every i, later in @reports {
    every earlier in @reports[..i] {
      earlier.counter != later.counter or earlier.until <= later.from or later.until <= earlier.from
    }
  }
}

pub spec fn Ledger.was_heard(self, name: Str, time: Int) -> Bool {
  any report in @reports { covers(report, name, time) }
}

pub spec fn Ledger.reported_nobody(self, name: Str, time: Int) -> Bool {
  any report in @reports { covers(report, name, time) and report.people == 0 }
}

pub spec fn Ledger.stood_open(self, name: Str, time: Int) -> Bool {
  any report in @reports {
    covers(report, name, time) and report.people == 0 and not report.is_closed
  }
}

// Whether it's a possible report from a known counter, on time that's neither settled nor already
// reported on.
pub spec fn Ledger.has_room_for(self, report: Report, settled_until: Int) -> Bool {
  @names().has(report.counter)
    and settled_until <= report.from < report.until <= 253_402_300_799
    and 0 <= report.people <= 1_000_000
    and every time in report.from..report.until { not @was_heard(report.counter, time) }
}

pub spec fn Ledger.all_were_heard(self, from: Int, until: Int) -> Bool {
  every name in @names() {
    every time in from..until { @was_heard(name, time) }
  }
}

pub spec fn Ledger.lanes_were_heard(self, from: Int, until: Int) -> Bool {
  every lane in @lanes {
    every time in from..until { @was_heard(lane, time) }
  }
}

// Whether, for every second between two times, every counter sent a report of nobody.
pub spec fn Ledger.all_reported_nobody(self, from: Int, until: Int) -> Bool {
  every name in @names() {
    every time in from..until { @reported_nobody(name, time) }
  }
}

// Whether one lane was open, with nobody to take, for every second between two times.
pub spec fn Ledger.had_open_lane(self, from: Int, until: Int) -> Bool {
  any lane in @lanes {
    every time in from..until { @stood_open(lane, time) }
  }
}

// Whether every lane was reported as closed for every second between two times.
pub spec fn Ledger.all_lanes_were_closed(self, from: Int, until: Int) -> Bool {
  every lane in @lanes {
    every time in from..until { @reported_nobody(lane, time) and not @stood_open(lane, time) }
  }
}

// How many of a report's people had passed by some time at an even rate, to the nearest person. A
// tie goes to the even number.
pub spec fn passed_by(report: Report, time: Int) -> Int {
  if time <= report.from { return 0 }
  if time >= report.until { return report.people }

  (scaled, length) = (report.people * (time - report.from), report.until - report.from)
  (whole, rest) = (scaled / length, scaled % length)
  if 2 * rest > length or (2 * rest == length and whole % 2 == 1) { whole + 1 } else { whole }
}

// How many of a report's people belong to the minute that begins at `from`.
pub spec fn share_of(report: Report, from: Int) -> Int {
  passed_by(report, from + 60) - passed_by(report, from)
}

// The people that one counter reported for the minute that begins at `from`.
pub spec fn Ledger.people_in(self, name: Str, from: Int) -> Int {
  @reports.sum(report => if report.counter == name { share_of(report, from) } else { 0 })
}

// The seconds of that minute that it didn't report on.
pub spec fn Ledger.silent_seconds_in(self, name: Str, from: Int) -> Int {
  range_list(from, from + 60).count(time => not @was_heard(name, time))
}

// The seconds of that minute for which a lane was reported as closed, added up over the lanes.
pub spec fn Ledger.closed_lane_seconds(self, from: Int) -> Int {
  @lanes.sum(lane => @closed_seconds_in(lane, from))
}

pub spec fn Ledger.closed_seconds_in(self, lane: Str, from: Int) -> Int {
  range_list(from, from + 60)
    .count(time => @reported_nobody(lane, time) and not @stood_open(lane, time))
}

pub spec fn Ledger.had_entries(self, from: Int) -> Bool {
  any name in @entrances { @people_in(name, from) > 0 }
}

pub spec fn Ledger.had_exits(self, from: Int) -> Bool {
  any lane in @lanes { @people_in(lane, from) > 0 }
}

// Whether these are the totals of some counters, for the minute that begins at `from`.
pub spec fn Ledger.has_totals(
  self,
  names: [Text],
  from: Int,
  people: Int,
  silent_seconds: Int,
) -> Bool {
  people == names.sum(name => @people_in(name, from))
    and silent_seconds == names.sum(name => @silent_seconds_in(name, from))
}
