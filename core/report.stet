// What a counter sends, and how its people are divided among minutes.

import ./ledger { passed_by }

// Seconds since 1970, up to the end of the year 9999.
pub type UnixTime = Int where 0 <= it <= 253_402_300_799

// This keeps totals far from overflowing, and stops the junk from a counter that has wrapped.
export const max_people = 1_000_000

// What one counter counted from one Unix time up to, but not including, another.
pub data Report {
  counter: Text,
  from: Int,
  until: Int,
  people: Int,
  // Says that the lane wasn't taking people, so that its standing still shows nothing.
  is_closed: Bool = false,
}

// Why a report, a sighting or a time wasn't accepted.
pub type Refusal =
  | bad_time
  | bad_interval
  | bad_count
  | unknown_counter
  | too_late
  | overlap
  | in_future
  | clock_jump

pub fn Report.defect(self) -> Refusal? {
  if UnixTime.of(@from) is none or UnixTime.of(@until) is none { return :bad_time }
  if @from >= @until { return :bad_interval }
  if 0 <= @people <= max_people { none } else { :bad_count }
}

// Returns how many of its people had passed by `time`, if they came at an even rate.
pub fn Report.people_before(self, time: Int) -> Int {
  require @defect() is none
  claim result == passed_by(self, time)
  claim if time <= @from { result == 0 }
  claim if time >= @until { result == @people }

  if time <= @from { return 0 }
  if time >= @until { return @people }
  @people.mul_div(time - @from, @until - @from, :half_even) else never
}
