// What one counter has reported since some whole minute.

import ./ledger { Ledger, share_of }
import ./report { Refusal, Report }

// What's known of one second. Every second of a report that counted anyone is `busy`, since the
// report doesn't say when they passed.
pub type Reading = silent | quiet | closed | busy

fn reading_of(report: Report) -> Reading {
  if report.people > 0 { :busy } else if report.is_closed { :closed } else { :quiet }
}

pub type Counter {
  pub readonly name: Text,
  pub readonly is_lane: Bool,
  // The Unix time at which the lists begin. None goes past the latest report.
  pub readonly start: Size,
  readings: List<Reading> = [],
  pub readonly people_by_minute: List<Size> = [],
  // This saves a second pass over the readings each time that a minute is estimated.
  closed_seconds_by_minute: List<u8> = [],
}
  claim every minute: Size {
    (@closed_seconds_by_minute.get(minute) else 0)
      == if @is_lane { closed_seconds(@readings, @start, @start + 60 * minute, 60) } else { 0 }
  }

// Counts the closed ones among some seconds from the Unix time `from`.
spec fn closed_seconds(readings: [Reading], start: Int, from: Int, seconds: Int) -> Int {
  range_list(from, from + seconds)
    .count(time => (readings.get(time - start) else :silent) is :closed)
}

pub spec fn Counter.reading_at(self, time: Int) -> Reading {
  @readings.get(time - @start) else :silent
}

pub spec fn Counter.has_minute_at(self, time: Int) -> Bool {
  time >= @start and (time - @start) % 60 == 0
}

pub spec fn Counter.people_at(self, time: Int) -> Int {
  @people_by_minute.get((time - @start) / 60) else 0
}

// Whether a second reads as the ledger's reports say.
pub spec fn Counter.reads_as(self, ledger: Ledger, time: Int) -> Bool {
  reading = @reading_at(time)
  (reading is not :silent) == ledger.was_heard(@name, time)
    and (reading is :quiet | :closed) == ledger.reported_nobody(@name, time)
    and (reading is :quiet) == ledger.stood_open(@name, time)
}

pub fn Counter.new(name: Str, is_lane: Bool, start: Size) -> Counter {
  claim result.start == start

  Counter { name, is_lane, start }
}

// Adds a report. Reports may come in any order, but no two may cover the same second.
pub fn Counter.record(edit self, report: Report) fails Refusal {
  require report.counter == @name
  claim @name == old @name and @is_lane == old @is_lane and @start == old @start
  claim succeeds == (old self).has_room_for(report)
  claim if fails { identical(self, old self) }
  claim if succeeds {
    every time: Int {
      @reading_at(time)
        == if report.from <= time < report.until {
          reading_of(report)
        } else {
          (old self).reading_at(time)
        }
    }
  }

  claim if succeeds {
    every time: Int {
      if @has_minute_at(time) {
        @people_at(time) == (old self).people_at(time) + share_of(report, time)
      }
    }
  }

  claim if succeeds {
    @people_by_minute.sum() == (old @people_by_minute).sum() + report.people
  }

  if report.defect() is some(defect) { fail defect }
  (from, until) = (report.from - @start, report.until - @start)
  if from < 0 { fail :too_late }
  if @readings_in(report.from, report.until).any(reading => reading is not :silent) {
    fail :overlap
  }

  @readings.grow_to(until, :silent)
  for second in from..until { @readings[second] = reading_of(report) }
  add_people(edit @people_by_minute, @start, report)

  // Being closed means nothing on an entrance.
  if @is_lane and reading_of(report) is :closed {
    @closed_seconds_by_minute.grow_to(until.ceil_div(60), 0)
    for second in from..until {
      invariant every minute: Size {
        (@closed_seconds_by_minute.get(minute) else 0)
          == ((old @closed_seconds_by_minute).get(minute) else 0)
            + overlap(from, second, 60 * minute, 60)
      }

      @closed_seconds_by_minute[second / 60] += 1
    }
  }

  prove every minute: Size {
    adds_closed_time(old @readings, @readings, @start, report, @start + 60 * minute, 60)
  } by {
    closed_time_adds_up(old @readings, @readings, @start, report, @start + 60 * minute, 60)
  }
}

pub spec fn Counter.has_room_for(self, report: Report) -> Bool {
  report.defect() is none
    and report.from >= @start
    and every time in report.from..report.until { @reading_at(time) is :silent }
}

fn add_people(edit by_minute: List<Size>, start: Size, report: Report) {
  require report.defect() is none, start <= report.from
  claim by_minute.sum() == (old by_minute).sum() + report.people
  claim every minute: Size {
    (by_minute.get(minute) else 0)
      == ((old by_minute).get(minute) else 0) + share_of(report, start + 60 * minute)
  }

  end = (report.until - start).ceil_div(60)
  by_minute.grow_to(end, 0)
  for minute in (report.from - start) / 60..end {
    invariant by_minute.sum() == (old by_minute).sum() + report.people_before(start + 60 * minute)

    time = start + 60 * minute
    by_minute[minute] += report.people_before(time + 60) - report.people_before(time)
  }
}

// Minutes are numbered from `start`.
pub fn Counter.people_in(self, minute: Size) -> Size { @people_by_minute.get(minute) else 0 }

pub fn Counter.silent_seconds_in(self, minute: Size) -> Size {
  claim result == range_list(@start + 60 * minute, @start + 60 * minute + 60)
    .count(time => @reading_at(time) is :silent)

  from = @start + 60 * minute
  prove every until in from..from + 61 {
    range_list(from, until).count(time => @reading_at(time) is :silent)
      == until - from - @readings_in(from, until).count(reading => reading is not :silent)
  }

  60 - @readings_in(from, from + 60).count(reading => reading is not :silent)
}

pub fn Counter.closed_seconds_in(self, minute: Size) -> Size {
  claim result
    == if @is_lane {
      range_list(@start + 60 * minute, @start + 60 * minute + 60)
        .count(time => @reading_at(time) is :closed)
    } else {
      0
    }

  @closed_seconds_by_minute.get(minute) else 0
}

// Whether it reported all through the minute, and counted nobody.
pub fn Counter.is_still_in(self, minute: Size) -> Bool {
  claim result == every time in @start + 60 * minute..@start + 60 * minute + 60 {
    @reading_at(time) is :quiet | :closed
  }

  from = @start + 60 * minute
  readings = @readings_in(from, from + 60)
  readings.size == 60 and readings.all(reading => reading is :quiet | :closed)
}

// Whether it's a lane that was open all through the minute, and had nobody to take.
pub fn Counter.is_idle_lane_in(self, minute: Size) -> Bool {
  claim result
    == (@is_lane and every time in @start + 60 * minute..@start + 60 * minute + 60 {
      @reading_at(time) is :quiet
    })

  from = @start + 60 * minute
  @is_lane and @readings_in(from, from + 60).count(reading => reading is :quiet) == 60
}

// Whether it's a lane that took nobody, and said that it was closed, all through the minute.
pub fn Counter.is_closed_in(self, minute: Size) -> Bool {
  spec from = @start + 60 * minute
  claim result == (@is_lane and every time in from..from + 60 { @reading_at(time) is :closed })

  prove every time in from..from + 60 { range_list(from, from + 60)[time - from] == time }
  @closed_seconds_in(minute) == 60
}

// Drops the first minutes, after which reports about them are too late.
pub fn Counter.forget(edit self, minutes: Size) {
  claim @start == old @start + 60 * minutes
  claim @name == old @name and @is_lane == old @is_lane
  claim every time: Int {
    if time >= @start { @reading_at(time) == (old self).reading_at(time) }
  }

  claim every time: Int {
    if time >= @start { @people_at(time) == (old self).people_at(time) }
  }

  @readings.remove_range(0, min(60 * minutes, @readings.size))
  @people_by_minute.remove_range(0, min(minutes, @people_by_minute.size))
  @closed_seconds_by_minute.remove_range(0, min(minutes, @closed_seconds_by_minute.size))
  @start += 60 * minutes
}

// Leaves out the seconds after the latest report, which are all silent.
fn Counter.readings_in(self, from: Int, until: Int) -> [Reading] {
  require @start <= from <= until

  @readings[min(from - @start, @readings.size)..min(until - @start, @readings.size)]
}

// How many of some seconds from `first` on are between `from` and `until`.
spec fn overlap(from: Int, until: Int, first: Int, seconds: Int) -> Int {
  max(min(until, first + seconds) - max(from, first), 0)
}

spec fn adds_closed_time(
  before: [Reading],
  after: [Reading],
  start: Int,
  report: Report,
  from: Int,
  seconds: Int,
) -> Bool {
  is_closed = report.people <= 0 and report.is_closed
  closed_seconds(after, start, from, seconds) - closed_seconds(before, start, from, seconds)
    == if is_closed { overlap(report.from, report.until, from, seconds) } else { 0 }
}

// A report only replaces silence, so it can't take any closed time away.
proof fn closed_time_adds_up(
  before: [Reading],
  after: [Reading],
  start: Int,
  report: Report,
  from: Int,
  seconds: Size,
) {
  require every time in from..from + seconds {
    (was, now) = (before.get(time - start) else :silent, after.get(time - start) else :silent)
    if report.from <= time < report.until {
      was is :silent and now == reading_of(report)
    } else {
      now == was
    }
  }

  decreases seconds
  claim adds_closed_time(before, after, start, report, from, seconds)

  if seconds > 0 {
    closed_time_adds_up(before, after, start, report, from, seconds - 1)
  }
}
