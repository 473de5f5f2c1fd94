import ./correction { RawMinute, RawCount }

fn corrected(pairs: [(u8, u8)], ends_empty: Bool = false) -> List<CorrectedMinute> {
  minutes = pairs.map(((entered, left)) => RawMinute {
    entries: RawCount { people: entered, heard_seconds: 60 },
    exits: RawCount { people: left, heard_seconds: 60 },
  })

  correction.correct(minutes, ends_empty)
}

fn waits_for(pairs: [(u8, u8)]) -> List<Wait> { match_totals(corrected(pairs)) }

expect waits_for([(7, 7)]) == [:mean(0)]
expect waits_for([(10, 0), (0, 0), (0, 10)]) == [:mean(120), :no_arrivals, :no_arrivals]

test "two minutes' arrivals who leave in one minute keep their order" {
  expect waits_for([(10, 0), (10, 0), (0, 20)]) == [:mean(105), :mean(75), :no_arrivals]
}

test "the wait keeps growing while the lanes are stopped" {
  expect waits_for([(10, 0)])[0] == :at_least(30)
  expect waits_for([(10, 0), (0, 0), (0, 0)])[0] == :at_least(150)
}

// The second at which each person passed.
fn passing_times(counts: [Int]) -> List<F64> {
  var times = List<F64>()
  for minute, count in counts {
    for i in 0..count {
      times.push(60.0 * (F64(minute) + (F64(i) + 0.5) / F64(count)))
    }
  }

  times
}

test "waits agree with timing each person" (pairs: [(u8, u8)], ends_empty: Bool) {
  minutes = corrected(pairs, ends_empty)
  joined = passing_times(minutes.map(minute => minute.entries.corrected))
  left = passing_times(minutes.map(minute => minute.exits.corrected))

  var person = 0
  for i, wait in match_totals(minutes) {
    people = minutes[i].entries.corrected
    var total = 0.0
    for _ in 0..people {
      total += (left.get(person) else F64(60 * minutes.size)) - joined[person]
      person += 1
    }

    expect (wait is :no_arrivals) == (people == 0)
    if wait is :mean(seconds) | :at_least(seconds) {
      expect (wait is :mean(_)) == (person <= left.size)

      // Times are rounded to a millisecond, and their mean to a second.
      expect (F64(seconds) - total / F64(people)).abs() <= 0.502
    }
  }
}
