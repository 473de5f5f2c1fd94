// Turns the reports of people counters into waiting times for a security queue. The caller keeps
// the clock and the network. It pushes reports in, and gets an estimate for each minute back.

pub module

part estimates, sign, rules
part proofs/learning, proofs/silence, proofs/stretches, proofs/waits

import ./core/correction { CorrectedMinute, RawMinute, added, adds_up }
import ./core/learning { Tally }
import ./core/ledger { Addition, Ledger, keeps_earlier_totals }
import ./core/report as reports { UnixTime }
import ./core/timeline { Timeline }
import ./core/timing
import ./core/waits

pub type Count = correction.Count
pub type Refusal = reports.Refusal
pub type Report = reports.Report
pub type Totals = learning.Totals
pub type Wait = waits.Wait

pub data Settings {
  // The names of the counters at the ways in and at the ways out.
  entrances: List<Text>,
  lanes: List<Text>,
  // How long the lanes have to be idle to show that the queue is empty.
  idle_minutes: Int,
  // How long every lane has to be closed, with nobody joining, to show that it was empty at
  // closing.
  closed_minutes: Int,
  // How long a minute waits for missing reports, and how far ahead a counter's clock may run.
  grace_seconds: Int,
  // How far `now` may be past the latest `advance`. Time can't be turned back, so without this one
  // wild reading of the clock would fill memory with minutes that haven't happened.
  max_gap_seconds: Int,
  // What an earlier queue had learned, each from 0 to `max_total`.
  learned: Totals = Totals {},
}

pub type BadSettings =
  | no_entrance
  | no_lane
  | repeated_name
  | bad_idle
  | bad_closed
  | bad_grace
  | bad_max_gap
  | bad_start
  | bad_totals

// What's known of one minute. It replaces any earlier estimate of that minute.
pub data Estimate {
  // The Unix time at which the minute begins.
  minute: Int,
  // A settled estimate is the minute's last. Any other is provisional.
  is_settled: Bool,
  wait: Wait,
  entries: Count,
  exits: Count,
  // The people in the queue as the minute ends.
  queue_length: Int,
  // The entrances' silent time, from the first unsettled minute through this one. Above zero, the
  // queue length and the wait may be too low, and a length of 0 doesn't mean empty.
  blind_seconds: Int,
  // The lanes' silent time, from this minute through the one in which the last of its arrivals
  // leaves, or through the latest if some haven't. Above zero, the wait may be too long. It's zero
  // where the wait has no figure.
  lane_silence_seconds: Int,
  // It's zero while the estimate is provisional.
  stretch_silence: StretchSilence,
}

// Each side's silent time over the whole stretch that a minute settled in, added up over its
// counters. If either is above zero, the wait may be wrong in either direction.
pub data StretchSilence { entrance_seconds: Int = 0, lane_seconds: Int = 0 }

// One security queue.
pub type Queue {
  settings: Settings,
  // The latest time that `advance` was given.
  clock: UnixTime,
  // The minutes that aren't settled.
  timeline: Timeline,
  // What the caller was last told about the first of those.
  provisional: List<Estimate> = [],
  // The totals that were given, and what the settled stretches have taught since.
  totals: Totals,
  latest_sign: Sign = Sign {},
  // Every estimate that was ever settled.
  settled: ProofOnly<List<Estimate>> = proof_only([]),
}
  claim @settings.idle_minutes >= 1
    and @settings.closed_minutes >= 1
    and @settings.grace_seconds >= 0
  claim @timeline.ledger.entrances == @settings.entrances
    and @timeline.ledger.lanes == @settings.lanes

  // Each minute has one estimate, and the settled ones come first.
  claim is_run(@settled, @first_minute(), is_settled: true)
  claim is_run(@provisional, @timeline.start, is_settled: false)

  // Settled minutes stay right, whatever is reported later, and leave nobody in the queue.
  claim every estimate in @settled { estimate.agrees_with(@timeline.ledger) }
  claim lengths_follow(@settled) and waits_follow(@settled) and length_after(@settled) == 0
  claim lane_silences_follow(@settled)

  // Minutes are only settled up to an empty queue, so no miscount is carried past one, and nobody
  // is added who isn't needed. Each says how long each side was silent in its stretch.
  claim are_stretches(@settled, @first_minute(), @timeline.ledger, @settings)

  claim 0 <= @totals.entries <= 100_000 and 0 <= @totals.exits <= 100_000

  // Minutes are only estimated once they're over.
  claim @timeline.start + 60 * @provisional.size <= @clock

// Begins with an empty queue, at the start of the minute that the Unix time `now` is in.
export fn Queue.new(settings: Settings, now: Int) -> Queue fails BadSettings {
  claim succeeds == (settings.can_work() and 0 <= now <= 253_402_300_799)
  claim if succeeds {
    result.settings == settings
      and result.clock == now
      and result.timeline.start == now / 60 * 60
      and result.timeline.ledger.reports.is_empty()
      and result.timeline.ledger.sightings.is_empty()
      and result.latest().is_empty()
      and result.learned() == settings.learned
      and result.sign()
        == Sign { minute: none, wait: :unknown, blind_seconds: 0, lane_silence_seconds: 0 }
  }

  if settings.defect() is some(defect) { fail defect }
  clock = UnixTime.of(now) else fail :bad_start
  timeline = Timeline(settings.entrances, settings.lanes, now - now % 60)
  Queue { settings, clock, timeline, totals: settings.learned }
}

fn Settings.defect(self) -> BadSettings? {
  names = @entrances + @lanes
  if @entrances.is_empty() { return :no_entrance }
  if @lanes.is_empty() { return :no_lane }
  if Set.of(names).size < names.size { return :repeated_name }
  if @idle_minutes < 1 { return :bad_idle }
  if @closed_minutes < 1 { return :bad_closed }
  if @grace_seconds < 0 { return :bad_grace }
  if @max_gap_seconds < 1 { return :bad_max_gap }
  if @learned.is_possible() { none } else { :bad_totals }
}

// Returns the totals so far. A queue that begins with them, at the first unsettled minute, gives
// the same estimates as this one.
export fn Queue.learned(self) -> Totals { @totals }

// Takes in a report that arrived at the Unix time `now`. The next `advance` shows its effect.
export fn Queue.push(edit self, report: Report, now: Int) fails Refusal {
  claim if fails { identical(self, old self) }
  claim identical(self, Queue { ..old self, timeline: @timeline })
  claim @timeline.start == old @timeline.start

  // A good report is always accepted, and it's the only thing that's recorded.
  claim succeeds
    == ((old self).accepts_time(now)
      and report.until <= now + @settings.grace_seconds
      and (old @timeline.ledger).has_room_for(report, @timeline.start))
  claim if succeeds {
    @timeline.ledger == (old @timeline.ledger).with_report(report)
  }

  @check_time(now)
  if report.defect() is some(defect) { fail defect }
  if report.until - now > @settings.grace_seconds { fail :in_future }
  proof leaves_settled_minutes_alone(self, :report(report))
  @timeline.record(report)
}

// Takes in a sighting of an empty queue at the Unix time `time`, which arrived at `now`. It shows
// that the queue was empty as that minute began. The first `advance` by which the minutes before
// are all due an estimate settles them, and that can't be undone. After a minute in which every
// lane was closed, it also waits for its own minute, and settles nothing if the lanes count anyone
// then.
export fn Queue.saw_empty(edit self, time: Int, now: Int) fails Refusal {
  claim succeeds == ((old self).accepts_time(now) and old @timeline.start <= time <= now)

  // No estimate changes, and nor do the sign, the totals and the clock.
  claim identical(self, Queue { ..old self, timeline: @timeline })
  claim @timeline.start == old @timeline.start

  // Nothing at all changes if it's refused, within the first unsettled minute or a repeat.
  claim if succeeds and (old @timeline.ledger).is_new_sighting(time, @timeline.start) {
    @timeline.ledger == (old @timeline.ledger).with_sighting(time)
  } else {
    identical(self, old self)
  }

  @check_time(now)
  if time > now { fail :in_future }
  proof leaves_settled_minutes_alone(self, :sighting(time))
  @timeline.record_sighting(time)
}

// Moves on to the Unix time `now`, and calls back with each estimate that's new or has changed,
// oldest minute first. A time that has already passed leaves the clock where it is.
export fn Queue.advance(edit self, now: Int, on_estimate: fn(Estimate)) fails Refusal {
  claim before deliver(estimate, _) {
    estimate.is_sound() and estimate.agrees_with(old @timeline.ledger)
  }

  claim succeeds == (old self).accepts_time(now)
  claim if fails { identical(self, old self) } else { @clock == max(old @clock, now) }
  claim @settings == old @settings

  // The caller gets all the news and nothing else, and so ends up holding `latest`.
  claim if succeeds { @is_up_to_date() and @continues(old self) }
  claim Queue.update.calls.size <= 1
  claim before deliver(estimate, _) {
    last Queue.update returned news and news.get(deliver.calls.size) == estimate
  }

  claim if succeeds {
    last Queue.update returned news
      and news == @news_since(old self)
      and deliver.calls.size == news.size
  }

  // No provisional estimate rests on an entrance's silence without saying so.
  claim if succeeds {
    every estimate in @provisional { estimate.shows_silence(@timeline.ledger, @timeline.start) }
  } by {
    silence_is_shown(@provisional, @timeline.ledger, @timeline.start)
  }

  // No wait spans a lane's silence without saying so.
  claim if succeeds { waits_show_silence(@latest(), @timeline.ledger) } by {
    lane_silence_is_shown(@latest(), @timeline.ledger, @first_minute())
  }

  // The totals and the sign are just what the estimates give.
  claim if succeeds { @has_learned_since(old self) and @has_sign_after(old self) }

  // The sign never rests on a counter's silence without saying so.
  claim if succeeds {
    @sign()
      .shows_silence(@timeline.ledger, @timeline.start, @timeline.start + 60 * @provisional.size)
  } by {
    sums_show_silence(@provisional, @timeline.ledger, @timeline.start)
  }

  // A closure takes nobody who joined during it out of the queue, however long it is.
  claim if succeeds { closures_keep_people(@latest(), @timeline.ledger) }

  // Nobody is shown as queueing when staff saw nobody, if there was a way out.
  claim if succeeds { sightings_show_empty(@latest(), @timeline.ledger) } by {
    stretches_end_at_sightings(@settled, @first_minute(), @timeline.ledger, @settings)
    no_sighting_is_passed(@provisional, @timeline.start, @timeline.ledger)
  }

  // No hold is settled as empty until the minute after it is estimated, and has no exits.
  claim if succeeds { @has_ruled_out_reopening_since(old self) }

  // Nothing is held back, so all evidence has settled its stretch by the end of the grace.
  claim if succeeds { @has_nothing_pending() }
  claim if succeeds {
    overdue = (@clock - @settings.grace_seconds - @timeline.start) / 60
    not @has_evidence_to_settle(overdue)
  }

  // No report is dropped, and none is made up for a silent counter.
  claim @timeline.ledger == old @timeline.ledger

  @check_time(now)
  @clock = max(@clock, now)
  for estimate in @update() { deliver(estimate, on_estimate) }
}

// A claim can't name a callback, so every estimate goes through here.
fn deliver(estimate: Estimate, on_estimate: fn(Estimate)) { on_estimate(estimate) }

fn Queue.check_time(self, now: Int) fails Refusal {
  if UnixTime.of(now) is none { fail :bad_time }
  if now - @clock > @settings.max_gap_seconds { fail :clock_jump }
}

// Settles what it can, sets the sign, and returns what the caller hasn't been told.
fn Queue.update(edit self) -> List<Estimate> {
  claim every estimate in result {
    estimate.is_sound() and estimate.agrees_with(@timeline.ledger)
  }

  claim is_in_order(result, old @timeline.start, @timeline.start)
  claim result == @news_since(old self)
  claim @is_up_to_date() and @continues(old self) and @has_nothing_pending()
  claim @has_learned_since(old self)
    and @has_sign_after(old self)
    and @has_ruled_out_reopening_since(old self)
  claim @settings == old @settings
    and @clock == old @clock
    and @timeline.ledger == old @timeline.ledger

  var ready = @provisional.size
  while @is_ready(ready) { ready += 1 }

  var news = @settle(ready)
  ready -= news.size

  spec newly_settled = news
  told = replace(edit @provisional, @provisional_estimates(ready))
  for i, estimate in @provisional {
    invariant news
      == newly_settled + @provisional[..i].filter(other => not (old self).latest().has(other))

    if told.get(i) != estimate { news.push(estimate) }
  }

  if (@provisional.last() else news.last()) is some(latest) {
    // A closed minute doesn't settle while it's the latest.
    @latest_sign = @sign_after(latest, is_closed: ready > 0 and @timeline.is_closed(ready - 1))
  }

  proof waits_join(@settled, @provisional)
  proof lane_silences_join(@settled, @provisional)
  prove (old @settled).filter(other => not (old self).latest().has(other)).is_empty()
  prove newly_settled.filter(other => not (old self).latest().has(other)) == newly_settled
  news
}

// A minute gets its first estimate once it's over, and its reports are either in or overdue.
fn Queue.is_ready(self, minute: Size) -> Bool {
  claim result == @is_due(@timeline.start + 60 * minute)

  age = @clock - @timeline.time_of(minute + 1)
  age >= @settings.grace_seconds or (age >= 0 and @timeline.is_fully_reported(minute))
}

// Settles each stretch that ends with an empty queue within the first `ready` minutes, and learns
// from it.
fn Queue.settle(edit self, ready: Size) -> List<Estimate> {
  proved require @timeline.start + 60 * ready <= @clock
  claim @timeline.start == old @timeline.start + 60 * result.size and result.size <= ready
  claim is_run(result, old @timeline.start, is_settled: true)
  claim @settled == old @settled + result
  claim all_teach(result, old @totals, @totals, old @timeline.start, @timeline.ledger, @settings)
  claim @provisional == (old @provisional)[min(result.size, (old @provisional).size)..]
  claim every estimate in result { estimate.agrees_with(@timeline.ledger) }
  claim not @has_evidence_to_settle(ready - result.size)
  claim result.is_empty()
    or @timeline.ledger.rules_out_reopening(@timeline.start, result.size < ready)

  var settled = List<Estimate>()
  while @timeline.find_empty_queue(
    settled.size,
    ready - settled.size,
    @settings.idle_minutes,
    @settings.closed_minutes,
  ) is some(minutes) {
    // Each stretch leaves the queue empty, which is why the next can be estimated by itself.
    invariant lengths_follow(settled) and waits_follow(settled) and length_after(settled) == 0
    invariant are_stretches(@settled + settled, @first_minute(), @timeline.ledger, @settings)

    stretch = @settled_stretch(settled.size, minutes)
    spec known = @totals
    learning.learn(edit @totals, stretch.entries, stretch.exits)
    proof waits_join(settled, stretch.estimates)
    proof lane_silences_join(settled, stretch.estimates)
    proof lessons_join(
      settled,
      stretch.estimates,
      old @totals,
      known,
      @totals,
      @timeline.start,
      @timeline.ledger,
      @settings,
    )
    settled.append(stretch.estimates)
  }

  // Dropping minutes moves all the later ones, so it's done once, and not for each stretch.
  proof waits_join(@settled, settled)
  @timeline.forget(settled.size)
  @provisional.remove_range(0, min(settled.size, @provisional.size))
  @settled = proof_only(@settled + settled)
  settled
}
