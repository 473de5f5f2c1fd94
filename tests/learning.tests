// What the queue learns from the stretches that settle.

import checkpoint { Queue, Settings, Sign, Totals }
import ./helpers { Day, MinuteReport, default_settings, knowing, time_of_day }

// Returns what's known after one busy minute and three idle ones.
fn after_stretch(known: (Int, Int), entered: Int, left: Int) -> (Int, Int) {
  var day = Day(knowing(known.0, known.1))
  day.live(1, [:counts(entered), :counts(left)])
  day.live(2, [:counts(0), :counts(0)])
  expect day.totals() == known

  day.live(1, [:counts(0), :counts(0)])
  expect day.settled_minutes() == 4
  day.totals()
}

expect Day().totals() == (0, 0)
expect after_stretch((0, 0), 5100, 5000) == (5100, 5000)

test "the totals are halved until neither is over 100,000" {
  expect after_stretch((99_000, 98_001), 1000, 1000) == (100_000, 99_001)
  expect after_stretch((98_001, 99_001), 1000, 1000) == (49_500, 50_000)
  expect after_stretch((0, 0), 1_000_000, 999_999) == (62_500, 62_499)
}

test "counts that differ by more than a tenth of the larger teach nothing" {
  expect after_stretch((0, 0), 100, 90) == (100, 90) and after_stretch((0, 0), 100, 89) == (0, 0)
  expect after_stretch((0, 0), 90, 100) == (90, 100) and after_stretch((0, 0), 89, 100) == (0, 0)
}

test "a stretch teaches up to the limits of its miscount and its silence" {
  taught = (50_550, 49_445)
  given = (99_000, 97_001)
  (door, lane, totals) = each(
    (MinuteReport.counts(300), MinuteReport.counts(270), taught),
    (MinuteReport.begins(300, 58), MinuteReport.counts(270), taught),
    (MinuteReport.begins(300, 57), MinuteReport.counts(270), given),
    (MinuteReport.counts(300), MinuteReport.begins(270, 58), taught),
    (MinuteReport.counts(300), MinuteReport.begins(270, 57), given),
    (MinuteReport.counts(300), MinuteReport.counts(269), given),
  )

  var day = Day(knowing(99_000, 97_001))
  day.live(1, [door, lane])
  day.live(6, [:counts(300), :counts(270)])
  day.live(3, [:counts(0), :counts(0)])
  expect day.settled_minutes() == 10 and day.totals() == totals
}

test "a side's silence is measured against all of its own counters that aren't closed" {
  (door, lane, spare, totals) = each(
    (58, 57, MinuteReport.counts(0), (70, 70)),
    (57, 57, MinuteReport.counts(0), (0, 0)),
    (58, 56, MinuteReport.counts(0), (0, 0)),
    (58, 58, MinuteReport.closed, (70, 70)),
    (58, 57, MinuteReport.closed, (0, 0)),
  )

  var day = Day(Settings { ..default_settings(), lanes: ["lane", "spare"] })
  day.live(1, [:begins(10, door), :begins(10, lane), :closed])
  day.live(6, [:counts(10), :counts(10), spare])
  day.live(3, [:counts(0), :counts(0), :closed])
  expect day.settled_minutes() == 10 and day.totals() == totals
}

test "silence counts even in a minute in which its side counted nobody" {
  (heard, totals) = each((58, (70, 70)), (57, (0, 0)))
  var day = Day()
  day.live(7, [:counts(10), :counts(10)])
  day.live(
    1,
    each([MinuteReport.begins(0, heard), :counts(0)], [MinuteReport.counts(0), :begins(0, heard)]),
  )
  day.live(3, [:counts(0), :counts(0)])
  expect day.settled_minutes() == 11 and day.totals() == totals
}

// A day with some more lanes, which are always closed.
fn with_spares(spares: Size) -> Day {
  Day(Settings { ..default_settings(), lanes: List.filled_by(1 + spares, i => "lane {i}") })
}

fn reports_with_spares(
  door: MinuteReport,
  lane: MinuteReport,
  spares: Size = 19,
) -> List<MinuteReport> {
  [door, lane] + List.filled(spares, MinuteReport.closed)
}

test "an outage beside closed lanes isn't learned, so the sign shows the next queue" {
  var day = with_spares(19)
  day.live(300, reports_with_spares(:counts(10), :counts(10)))
  day.live(90, reports_with_spares(:counts(10), :lost))
  day.live(570, reports_with_spares(:counts(10), :counts(10)))
  day.live(3, reports_with_spares(:counts(0), :counts(0)))
  expect day.at(22, 2).is_settled and day.totals() == (0, 0)

  day.live(1, reports_with_spares(:counts(210), :counts(10)))
  day.live(200, reports_with_spares(:counts(10), :counts(10)))
  expect day.at(25, 23).queue_length == 200
  expect day.sign() == Sign { minute: time_of_day(25, 23), wait: :seconds(1200) }
}

test "one lost report takes 200 busy minutes to outweigh, however many lanes are closed" {
  (minutes, door, lane, totals) = each(
    (201, MinuteReport.counts(10), MinuteReport.lost, (2010, 2000)),
    (201, MinuteReport.lost, MinuteReport.counts(10), (2000, 2010)),
    (200, MinuteReport.counts(10), MinuteReport.lost, (0, 0)),
    (200, MinuteReport.lost, MinuteReport.counts(10), (0, 0)),
  )

  var day = with_spares(19)
  day.live(60, reports_with_spares(:counts(10), :counts(10)))
  day.live(1, reports_with_spares(door, lane))
  day.live(minutes - 61, reports_with_spares(:counts(10), :counts(10)))
  day.live(3, reports_with_spares(:counts(0), :counts(0)))
  expect day.settled_minutes() == minutes + 3 and day.totals() == totals
}

// Counters that miss nobody, but for the reports that one of them loses.
data Outage {
  spares: UpToTwenty,
  // Minutes in which the door reports nobody and the lanes are closed.
  hold: u8,
  busy: u8,
  lost: UpToFive,
  is_at_lane: Bool,
}

type UpToFive = Int where 0 <= it <= 5
type UpToTwenty = Int where 0 <= it <= 20

test "in steady traffic, a gap never moves the totals apart by more than one in 200" (
  outage: Outage,
) {
  spares = outage.spares
  (door, lane) = if outage.is_at_lane {
    (MinuteReport.counts(10), MinuteReport.lost)
  } else {
    (:lost, :counts(10))
  }

  var day = with_spares(spares)
  day.live(outage.hold, reports_with_spares(:counts(0), :closed, spares))
  day.live(outage.busy, reports_with_spares(:counts(10), :counts(10), spares))
  day.live(outage.lost, reports_with_spares(door, lane, spares))
  day.live(3, reports_with_spares(:counts(0), :counts(0), spares))

  (entries, exits) = day.totals()
  expect 200 * (entries - exits).abs() <= min(entries, exits)
  if outage.lost == 0 { expect entries == 10 * Int(outage.busy) }
}

test "stretches that settle at once are each judged, and halved, by themselves" {
  var day = Day(knowing(99_000, 99_000))
  for entered in [2000, 500, 1000] {
    day.live(1, [:counts(entered), :lost])
    day.live(3, [:counts(0), :lost])
  }

  for minute, left in [1900, 0, 0, 0, 400, 0, 0, 0, 1000, 0, 0, 0] {
    day.report("lane", day.now - 60 * (12 - minute), :counts(left))
  }

  day.advance()
  expect day.settled_minutes() == 12 and day.totals() == (51_500, 51_450)
}

test "a total outside 0 to 100,000 is refused" {
  bad = each(-1, 100_001, Int.min_value(), Int.max_value())
  expect Queue(knowing(bad, 0), 0) fails :bad_totals
  expect Queue(knowing(0, bad), 0) fails :bad_totals
  expect Queue(knowing(100_000, 0), 0).learned() == Totals { entries: 100_000, exits: 0 }
}
