// Runs the library beside a slow model that goes second by second, to check the claims' own terms.
// Reports here are of any length, and come from several counters on each side.

import checkpoint {
  Estimate, Queue, Refusal, Report, Settings, Sign, SignWait, StretchSilence, Totals,
}

const start = 600
const grace = 30

type Name = east | west | left | right
type Traffic = open | closed | busy(u8)
type Seconds = Int where 1 <= it <= 130
type Minutes = Int where 1 <= it <= 2

// What's known of one side at the start: about enough for an allowance, or to be halved.
type Known = little(u8) | much(u8)

fn Known.total(self) -> Int {
  match self {
    :little(more) => 4950 + Int(more)
    :much(less) => 100_000 - 20 * Int(less)
  }
}

type Step =
  // One counter reports on its next seconds, or its report is lost.
  | report(Name, Seconds, Traffic)
  | lose(Name, Seconds)
  // It reports on earlier seconds, which may fill a gap, overlap or be too late.
  | backfill(Name, u8, Seconds, Traffic)
  // Every counter catches up, and reports nobody for a while longer.
  | rest(Seconds)
  // The same, with both lanes closed.
  | close(Seconds)
  // The same, with people passing. Those at the first lane may differ from the rest.
  | flow(Seconds, u8, u8)
  | wait(Seconds)
  // Staff saw the queue empty some seconds before the grace would end, which may be after now.
  | saw_empty(u8)

type Steps = List<Step> where it.size <= 24

type Model {
  idle_minutes: Int,
  closed_minutes: Int,
  given: Totals,
  now: Int = start,
  // What each counter's report says of each second.
  seconds: Map<(Text, Int), Report> = Map(),
  // The minutes in which the queue was seen empty.
  sighted: Set<Int> = Set(),
  estimated: Int = 0,
  settled: Int = 0,
  // The minutes at which a stretch has ended.
  ends: Set<Int> = Set(),
}

fn Model.refusal(self, report: Report) -> Refusal? {
  if report.until > @now + grace { return :in_future }
  if report.from < start + 60 * @settled { return :too_late }
  for time in report.from..report.until {
    if @seconds.has((report.counter, time)) { return :overlap }
  }

  none
}

fn Model.saw_empty(edit self, time: Int) -> Refusal? {
  if time > @now { return :in_future }
  if time < start + 60 * @settled { return :too_late }
  @sighted.add((time - start) / 60)
  none
}

// Returns the report that covers each second of a minute, leaving out the silent ones.
fn Model.heard(self, name: Str, minute: Int) -> List<Report> {
  var heard = List<Report>()
  for second in 0..60 {
    if @seconds.get((Text(name), start + 60 * minute + second)) is some(report) {
      heard.push(report)
    }
  }

  heard
}

fn Model.is_complete(self, minute: Int) -> Bool {
  Name.all.all(name => @heard(name.name, minute).size == 60)
}

fn Model.is_idle(self, minute: Int) -> Bool {
  @is_complete(minute)
    and Name.all.all(name => @heard(name.name, minute).all(report => report.people == 0))
    and ["left", "right"].any(lane => @heard(lane, minute).all(report => not report.is_closed))
}

fn Model.is_closed(self, minute: Int) -> Bool {
  heard = @heard("left", minute) + @heard("right", minute)
  heard.count(report => report.is_closed) == 120
}

// Whether a closure begins with this minute, and the estimated minutes show it to be long.
fn Model.begins_long_closure(self, first: Int) -> Bool {
  if @is_closed(first - 1) { return false }
  var quiet = 0
  for minute in first..@estimated {
    if not @is_closed(minute) { break }
    heard = @heard("east", minute) + @heard("west", minute)
    quiet = if heard.count(report => report.people == 0) == 120 { quiet + 1 } else { 0 }
    if quiet == @closed_minutes { return true }
  }

  false
}

// Whether someone joined before this minute, and the lanes have been closed ever since.
fn Model.holds_anyone(self, latest: [Estimate], end: Int) -> Bool {
  for minute in reverse 0..end {
    if not @is_closed(minute) { break }
    if latest[minute].entries.raw > 0 { return true }
  }

  false
}

// Whether this minute follows a closed one, and has exits or isn't yet due an estimate.
fn Model.may_reopen(self, latest: [Estimate], minute: Int) -> Bool {
  @is_closed(minute - 1) and (minute >= @estimated or latest[minute].exits.raw > 0)
}

// Whether anything since the last stretch shows that the queue was empty as this minute began.
fn Model.shows_empty(self, latest: [Estimate], end: Int) -> Bool {
  var idle = 0
  for minute in @settled..end {
    idle = if @is_idle(minute) { idle + 1 } else { 0 }
  }

  idle == @idle_minutes
    or @begins_long_closure(end)
    or (@sighted.has(end) and not @holds_anyone(latest, end) and not @may_reopen(latest, end))
}

// It only reads the estimates' raw counts, which `check` looks at.
fn Model.advance(edit self, latest: [Estimate]) {
  loop {
    age = @now - (start + 60 * @estimated + 60)
    if age < 0 or (age < grace and not @is_complete(@estimated)) { break }
    @estimated += 1
  }

  for end in @settled + 1..=@estimated {
    if not @shows_empty(latest, end) { continue }
    @settled = end
    @ends.add(end)
  }
}

fn Model.check_count(self, count: checkpoint.Count, names: [Str], minute: Int) {
  heard = names.flat_map(name => @heard(name, minute))
  expect count.silent_seconds == 60 * names.size - heard.size

  // Each counter's share is rounded at both ends of the minute, by up to half a person.
  var people = 0.0
  for report in heard {
    people += F64(report.people) / F64(report.until - report.from)
  }

  expect (F64(count.raw) - people).abs() <= F64(names.size) + 1e-9
}

// Follows the last of a minute's arrivals up the queue, and counts the lanes' silent seconds.
fn Model.lane_silence(self, latest: [Estimate], joined: Int) -> Int {
  estimate = latest[joined]
  if estimate.entries.corrected == 0 or estimate.wait is :unknown { return 0 }

  var place = estimate.queue_length + estimate.exits.corrected, seconds = 0
  for minute in joined..latest.size {
    seconds += 120 - @heard("left", minute).size - @heard("right", minute).size
    place -= latest[minute].exits.corrected
    if place <= 0 { break }
  }

  seconds
}

// Whether a side was silent for too much of some minutes to learn from them.
fn Model.is_too_silent(self, names: [Str], counts: [checkpoint.Count], first: Int) -> Bool {
  var silent = 0, flowing = 0
  for i, count in counts {
    silent += @silence(names, first + i)
    if count.raw == 0 { continue }
    for name in names {
      is_lane = name is "left" | "right"
      flowing += @heard(name, first + i).count(report => not (is_lane and report.is_closed))
    }
  }

  silent > flowing / 200
}

// Learns from every stretch again, from the start.
fn Model.totals(self, latest: [Estimate]) -> Totals {
  var entries = @given.entries, exits = @given.exits, first = 0
  for end in 1..=@settled {
    if not @ends.has(end) { continue }
    stretch = latest[first..end]
    has_gap = @is_too_silent(["east", "west"], stretch.map(estimate => estimate.entries), first)
      or @is_too_silent(["left", "right"], stretch.map(estimate => estimate.exits), first)
    first = end

    entered = stretch.sum(estimate => estimate.entries.raw)
    left = stretch.sum(estimate => estimate.exits.raw)
    if has_gap or (entered - left).abs() > max(entered, left) / 10 { continue }
    (entries, exits) = (entries + entered, exits + left)
    while entries > 100_000 or exits > 100_000 { (entries, exits) = (entries / 2, exits / 2) }
  }

  Totals { entries, exits }
}

fn Model.check_allowances(self, counts: [checkpoint.Count], totals: Totals, own: Int) {
  (smaller, larger) = (min(totals.entries, totals.exits), max(totals.entries, totals.exits))
  expect counts[..@settled].all(count => count.allowance == 0)
  for end in @settled..=counts.size {
    so_far = counts[@settled..end]
    due = so_far.sum(count => count.raw) * (larger - smaller) / smaller
    expect so_far.sum(count => count.allowance) == if own == smaller >= 5000 { due } else { 0 }
  }
}

fn Model.silence(self, names: [Str], minute: Int) -> Int {
  names.sum(name => 60 - @heard(name, minute).size)
}

// Adds up the silence of every settled minute that no stretch's end divides from this one.
fn Model.stretch_silence(self, minute: Int) -> StretchSilence {
  var silence = StretchSilence {}
  for other in 0..@settled {
    if @ends.any(end => min(minute, other) < end <= max(minute, other)) { continue }
    silence.entrance_seconds += @silence(["east", "west"], other)
    silence.lane_seconds += @silence(["left", "right"], other)
  }

  silence
}

fn Model.sign_wait(self, latest: [Estimate]) -> SignWait {
  last = latest.size - 1
  if @is_closed(last) { return :closed }
  if not @is_complete(last) { return :unknown }
  if latest[last].queue_length == 0 { return :seconds(0) }

  var usable = List<Int>()
  for minute in @settled..latest.size {
    if @silence(["left", "right"], minute) == 0 and not @is_closed(minute) {
      usable.push(latest[minute].exits.corrected)
    }
  }

  recent = usable.last_items(10)
  if recent.sum() == 0 { return :unknown }

  // Waits until as many have left as are queueing.
  var seconds = 0
  while seconds * recent.sum() < latest[last].queue_length * 60 * recent.size { seconds += 1 }
  :seconds(seconds)
}

fn Model.sign(self, latest: [Estimate]) -> Sign {
  if latest.is_empty() { return Sign { minute: none, wait: :unknown } }

  var sign = Sign { minute: start + 60 * (latest.size - 1), wait: @sign_wait(latest) }
  for minute in @settled..latest.size {
    sign.blind_seconds += @silence(["east", "west"], minute)
    sign.lane_silence_seconds += @silence(["left", "right"], minute)
  }

  sign
}

fn Model.check(self, latest: [Estimate], totals: Totals) {
  expect latest.size == @estimated and totals == @totals(latest)
  @check_allowances(latest.map(estimate => estimate.entries), totals, totals.entries)
  @check_allowances(latest.map(estimate => estimate.exits), totals, totals.exits)

  var run = 0, blind_seconds = 0
  for minute, estimate in latest {
    expect estimate.minute == start + 60 * minute and estimate.is_settled == (minute < @settled)
    @check_count(estimate.entries, ["east", "west"], minute)
    @check_count(estimate.exits, ["left", "right"], minute)

    // Only an entrance's silence counts, and only in minutes that aren't settled.
    unheard = 120 - @heard("east", minute).size - @heard("west", minute).size
    if minute >= @settled { blind_seconds += unheard }
    expect estimate.blind_seconds == blind_seconds
    expect (estimate.wait is :unknown) == (minute >= @settled and unheard > 0)

    expect estimate.lane_silence_seconds == @lane_silence(latest, minute)
    expect estimate.stretch_silence == @stretch_silence(minute)

    if @is_closed(minute) { expect estimate.exits.corrected == 0 }

    // Wherever the lanes have been idle for long enough, nobody is shown as queueing.
    run = if @is_idle(minute) { run + 1 } else { 0 }
    if run >= @idle_minutes { expect estimate.queue_length == 0 }

    // Nor is anyone as a long closure begins.
    if @begins_long_closure(minute + 1) { expect estimate.queue_length == 0 }

    // Nor where staff saw nobody, if there was a way out.
    if @sighted.has(minute + 1) and not @is_closed(minute) { expect estimate.queue_length == 0 }
  }
}

fn report_of(name: Name, from: Int, seconds: Int, traffic: Traffic) -> Report {
  people = if traffic is :busy(count) { Int(count) } else { 0 }
  Report { counter: name.name, from, until: from + seconds, people, is_closed: traffic is :closed }
}

test "the library agrees with a model that goes second by second" (
  steps: Steps,
  idle_minutes: Minutes,
  closed_minutes: Minutes,
  known: (Known, Known),
) {
  given = Totals { entries: known.0.total(), exits: known.1.total() }
  var model = Model { idle_minutes, closed_minutes, given }
  settings = Settings {
    entrances: ["east", "west"],
    lanes: ["left", "right"],
    idle_minutes,
    closed_minutes,
    grace_seconds: grace,
    max_gap_seconds: 3600,
  }

  var queue = Queue(Settings { ..settings, learned: given }, start)
  var latest = List<Estimate>(), next = [start; 4]

  // This one begins with no totals, and has to settle just the same.
  var novice = Queue(settings, start), novice_settled = List<Estimate>()
  for step in steps {
    shown = queue.sign()
    var reports = List<Report>()
    match step {
      :report(name, seconds, traffic) => {
        reports.push(report_of(name, next[Int(name)], seconds, traffic))
        next[Int(name)] += seconds
        model.now = max(model.now, next[Int(name)] - grace)
      }
      :lose(name, seconds) => next[Int(name)] += seconds
      :backfill(name, ago, seconds, traffic) =>
        reports.push(report_of(name, next[Int(name)] - ago, seconds, traffic))
      :rest(seconds) | :close(seconds) => {
        traffic: Traffic = if step is :close(_) { :closed } else { :open }
        until = (next.max() else start) + seconds
        for i, name in Name.all {
          reports.push(report_of(name, next[i], until - next[i], traffic))
        }

        (next, model.now) = ([until; 4], max(model.now, until))
      }
      :flow(seconds, people, at_first_lane) => {
        until = (next.max() else start) + seconds
        for i, name in Name.all {
          traffic = Traffic.busy(if name is :left { at_first_lane } else { people })
          reports.push(report_of(name, next[i], until - next[i], traffic))
        }

        (next, model.now) = ([until; 4], max(model.now, until))
      }
      :wait(seconds) => model.now += seconds
      :saw_empty(ago) => {
        time = model.now + grace - ago
        var refusal: Refusal? = none
        queue.saw_empty(time, model.now) catch reason { refusal = reason }
        expect refusal == model.saw_empty(time)
        if refusal is none { novice.saw_empty(time, model.now) }
      }
    }

    for report in reports {
      var refusal: Refusal? = none
      queue.push(report, model.now) catch reason { refusal = reason }
      expect refusal == model.refusal(report)
      if refusal is not none { continue }
      novice.push(report, model.now)
      for time in report.from..report.until { model.seconds[(report.counter, time)] = report }
    }

    expect queue.sign() == shown

    // The next step may then find this sighting still waiting, along with what it brings itself.
    if step is :saw_empty(ago) and ago % 2 == 1 { continue }

    queue.advance(model.now, estimate => {
      minute = (estimate.minute - start) / 60
      if minute == latest.size { latest.push(estimate) } else { latest[minute] = estimate }
    })

    model.advance(latest)
    model.check(latest, queue.learned())
    expect queue.sign() == model.sign(latest)

    novice.advance(model.now, estimate => if estimate.is_settled { novice_settled.push(estimate) })
    expect novice_settled == latest[..model.settled]
  }
}
