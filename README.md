# Checkpoint waits from counts

A library, written in Stet and called from Go, that turns the reports of people counters into
waiting times for an airport's security queue. You push reports in, and get an estimate for each
minute by callback. The clock, the network and the signs stay with you.

It matches the running totals of entries and exits, first in, first out. When the lanes fall idle,
or close for the night, or staff report a **sighting** of nobody queueing, the queue must be empty.
Any difference between the totals is then people that the counters missed. Those are spread back over
the **stretch** of minutes since the queue was last empty, which are then **settled**. Until then a
minute's estimate is **provisional**, and comes again whenever it changes.

Settled stretches also teach it how the two sides' counts usually differ, and provisional estimates
make an **allowance** for that. From those comes the **sign**, which is the wait for someone who
joins now.

## Try it

You need Go 1.25 and a C compiler.

    stet release checkpoint.stet --lib c -o hosts/go/lib
    cd hosts/go
    go run ./cmd/replay -settled < cmd/replay/morning.csv

In that log 38 people are counted in and 35 out, so three exits are added:

    06:00 settled      in  12+0   out   2+0   queue  10  waited 56s
    06:01 settled      in  15+0   out   7+1   queue  17  waited 1m39s
    06:02 settled      in   8+0   out   8+0   queue  17  waited 1m57s
    06:03 settled      in   3+0   out   8+1   queue  11  waited 1m49s
    06:04 settled      in   0+0   out   8+1   queue   2  no arrivals
    …

Leave out `-settled` to see the provisional waits too. In another log the door's counter is silent
for three minutes, and `go run ./cmd/replay -lanes lane < cmd/replay/silent_door.csv` ends with:

    06:03 provisional  in   0+3   out  10+0   queue   0  wait unknown  (blind for 3m0s, so may be low)
    06:04 provisional  in  10+0   out  10+0   queue   0  waited 0s  (blind for 3m0s, so may be low)

In cmd/replay/lost_reports.csv, no counter reports on 06:01 or 06:02:

    06:00 settled      in  10+0   out   0+0   queue  10  waited 3m0s  (lanes silent for 4m0s, so may be too long)  (stretch silent for 2m0s at the entrances and 4m0s at the lanes, so may be wrong)

A line such as `empty,2027-01-08T06:03:00Z` is a sighting. One ends cmd/replay/sighting.csv, which is
never idle, and `go run ./cmd/replay -settled -lanes lane < cmd/replay/sighting.csv` gives:

    06:00 settled      in  12+0   out   9+1   queue   2  waited 6s
    06:01 settled      in  10+0   out   9+1   queue   2  waited 12s
    06:02 settled      in   8+0   out   9+1   queue   0  waited 6s

`-sign` prints the sign whenever it changes, so
`go run ./cmd/replay -sign -settled -lanes lane < cmd/replay/silent_door.csv` gives:

    06:00 sign         wait 2m0s
    06:01 sign         wait unknown  (blind for 1m0s, so may be low)
    …
    06:04 sign         wait 0s  (blind for 3m0s, so may be low)

`-totals 10500,10000` begins with those totals of entries and exits already learned. `-help` lists
the options, and `go test ./...` runs the Go tests.

## Use it

In your module, run `go mod edit -require checkpoint@v0.0.0 -replace checkpoint=PATH/hosts/go`,
where PATH is this folder, and import `"checkpoint"`. hosts/go/checkpoint.go describes each name.

```go
func watch(ctx context.Context, reports <-chan checkpoint.Report, sightings <-chan time.Time) error {
	queue, err := checkpoint.New(checkpoint.Config{
		Entrances: []string{"door"},
		Lanes:     []string{"lane1", "lane2"},
		OnEstimate: func(e checkpoint.Estimate) {
			if e.Blind > 0 {
				log.Println(e.Minute, "may read too low: the entrances were silent for", e.Blind)
			}
			if e.LaneSilence > 0 {
				log.Println(e.Minute, "may read too long: the lanes were silent for", e.LaneSilence)
			}
			if s := e.StretchSilence; s.Entrances > 0 || s.Lanes > 0 {
				log.Println(e.Minute, "may be wrong either way: its stretch was silent for",
					s.Entrances, "at the entrances and", s.Lanes, "at the lanes")
			}
			switch e.WaitKind {
			case checkpoint.Mean:
				log.Println(e.Minute, "waited", e.Wait, "settled:", e.Settled)
			case checkpoint.AtLeast:
				log.Println(e.Minute, "still waiting after", e.Wait)
			case checkpoint.Unknown:
				log.Println(e.Minute, "wait unknown")
			}
		},
	}, time.Now())
	if err != nil {
		return err
	}
	defer queue.Close()

	ticks := time.Tick(5 * time.Second)
	for {
		select {
		case report := <-reports:
			if err := queue.Push(report, time.Now()); err != nil {
				log.Println(report.Counter, err)
			}
		case seen := <-sightings: // Staff pressed the button. It can't be undone.
			if err := queue.SawEmpty(seen, time.Now()); err != nil {
				log.Println("the sighting at", seen, err)
			}
		case now := <-ticks:
			if err := queue.Advance(now); err != nil {
				return err
			}
			sign, err := queue.Sign()
			if err != nil {
				return err
			}
			log.Println("the sign says:", signText(sign))
		case <-ctx.Done():
			return nil
		}
	}
}

func signText(sign checkpoint.Sign) string {
	switch {
	case sign.Kind == checkpoint.SignClosed:
		return "Closed"
	case sign.Kind == checkpoint.SignUnknown:
		return "Wait unknown"
	case sign.Blind > 0 || sign.LaneSilence > 0: // The figure may be too low, or too long.
		return "Wait uncertain, perhaps " + sign.Wait.String()
	default:
		return "Wait about " + sign.Wait.String()
	}
}
```

- **Every counter has to keep reporting,** even when it sees nobody. The queue is taken to be empty
  after `IdleMinutes` in which every counter reported nobody, each with a lane open throughout.
- **Set `Closed` on a lane that isn't taking people,** or those who wait for it to open will be
  taken for miscounts. A hold that stops the entrances too looks like an empty queue, unless the
  lanes are reported as closed.
- **A long closure shows that the queue was empty as it began.** A closure is an unbroken run of
  minutes in which every lane was reported as closed throughout. It's long once it holds
  `ClosedMinutes` in a row (60 by default) in which every entrance reported nobody. The minutes
  before it settle then, and whoever joined during it stays queued. Make that setting longer than
  any hold in which people stay queueing, or they'll be settled as having left before it. Closed
  lanes have to keep reporting too: a lost report ends one closure and begins another, and if that
  one grows long, anyone who joined before it is taken to have left.
- **Begin while the queue is empty,** or come through a restart as shown below. If you begin with
  people in it, waits read too low until the stretch settles, and `Blind` doesn't warn of that.
- **Keep `now` right.** The library's clock never steps back, so a time that's too far ahead makes
  `AtLeast` waits too long until the real time catches up. After a pause longer than `MaxGap`, call
  `Advance` in shorter steps.
- **Reports may be late, in any order and of any length.** A backlog is accepted until its minutes
  are settled. A repeat is refused, so it's safe to send one again. Keep them to about a minute
  or less if you can: a longer one is divided evenly by time, which can look like a miscount.
- **Provisional waits drift** until their stretch settles, by any miscount that the allowance doesn't
  cover, and run long while a lane's counter is silent. `Count.Silent` shows the minutes that lack
  reports.
- **Look at `Blind` before you put a figure on a sign.** It's the entrances' silent time, added up
  from the first unsettled minute through the estimate's own. Above zero, the queue length and the
  wait may be too low, and a length of 0 doesn't mean empty. A provisional minute in which an
  entrance was silent has an `Unknown` wait, with no figure. A backlog lifts both, as far as it fills
  the gap. After a gap that's never filled, provisional figures may stay low until the stretch
  settles, and the minutes before the gap have no `Blind`.
- **Look at `LaneSilence` too, even once a minute is settled.** It's the lanes' silent time, added up
  from the estimate's own minute through the one in which the last of its arrivals leaves, or
  through the latest estimated minute if some haven't left. Above zero, the wait may be too long: if
  both sides lose the same 20 minutes, a wait of 5 minutes settles as 25. It's zero where there are
  no arrivals or the wait is `Unknown`.
- **Look at `StretchSilence` before you trust a settled wait.** It's the entrances' silent time over
  the whole stretch that the minute settled in, and the lanes', each added up over the counters. If
  either is above zero, the wait may be wrong in either direction, even hours from the gap. With no
  queue, if the lane loses 20 minutes and the door loses 20 later on, the minutes between settle at
  20 minutes. With the door's gap first, they settle too low. Both are zero while it's provisional.
- **The people in a gap are a guess.** Of the people that a side missed, its silent time gets at
  least as many as would pass in it at the usual flow, as far as there are any to place. That flow
  is the people counted per second that a counter reported and wasn't closed, over the stretch's
  minutes in which that side counted anyone. The guess is only as good as the gap was usual. If it
  was busier, the extra people may go in minutes that were reported in full: after ten hours of 10
  a minute with no queue, 20 minutes of 15 that the door doesn't report give the minute before them
  a wait of nearly 7 minutes, with no flag until it settles. If it was quieter, it takes people who
  were missed at other times.
- **Unsettled minutes are kept in memory.** With 24 counters, a month with no idle time takes about
  110 MB, and 35 ms for each `Advance`. Nothing is saved over a restart.

## Sightings

A checkpoint that's never idle, or has a broken counter, settles nothing by itself.
`SawEmpty(seen, now)` says that staff saw nobody queueing, and is taken to show that the queue was
empty as `seen`'s minute began, whether or not the counters are reporting. The stretch that it ends
is corrected, settled and learned from like any other, at the first `Advance` by which all its minutes
are fully reported or `Grace` old. After a closure it waits longer, as below. Sightings may come late
and in any order. The earliest evidence of any kind ends a stretch, and idle minutes are counted
afresh after it.

One that's later than `now` is refused with `ErrInFuture`, and one before the first unsettled minute
with `ErrTooLate`, which `errors.Is` finds. `now` is checked as for a report. One within the first
unsettled minute, or a repeat, is accepted and changes nothing.

- **A mistaken sighting can't be undone.** Whoever was queueing is settled as having left, so those
  waits stay too low. Later ones, and the sign, read too low with no warning until the next stretch
  settles, and those people are taken for missed entries.
- **A backlog for the minutes that it settles is refused,** with `ErrTooLate`. So is the whole of a
  report that begins in them and ends later, so keep reports no longer than `Grace`. If a counter is
  only late, let it catch up, and give the sighting afterward.
- **It doesn't mend a broken counter.** That counter's people are a guess, its stretches teach
  nothing, and the sign is unknown while it's silent. A settled estimate has no `Blind`, so look at
  its `StretchSilence`.
- **It can't empty a closed queue that someone has joined.** If anyone was counted in during a
  closure, and the closure runs up to the sighting's minute, it's accepted but settles nothing, since
  nobody leaves through closed lanes. Press again once a lane has opened, in a later minute.
- **It settles nothing in the minute in which the lanes reopen and take people,** since they may have
  been queueing as it began. It's accepted all the same, so press again in a later minute. To find
  that out, a sighting waits until its own minute is fully reported or `Grace` old, if every lane was
  closed throughout the minute before. If the lanes have counted nobody in it by then, even because
  their reports are late, it does settle, and the missed exits go before the lanes closed.
- **A true sighting can still erase a hold's wait,** with no warning, if the reports are that late, or
  if a lane reopened in the last seconds of the minute before. So after a hold, it's safest to wait
  until the lanes have been open for two minutes.

## The allowance

As each stretch settles, its raw entries and exits are added to two totals, and both are then halved
until neither is over 100,000. A stretch teaches nothing if its counts differ by more than a tenth of
the larger, or if a side's silent time is more than one in 200 of the seconds that its usual flow is
taken over. Those are the seconds that its counters reported and weren't closed, in the minutes in
which it counted anyone. All its silent time counts, even a closed lane's or at night. `Learned`
reads the totals, and `Config.Learned` gives them.

While both are at least 5,000, the side with the smaller total gets an allowance in provisional
minutes. Through each minute it comes to that side's raw count since the first unsettled minute
began, times the totals' difference, divided by the smaller, rounded down. Those people are taken as
if they'd been counted. They're part of `Count.Correction`, and `Count.Allowance` gives them alone.

**It's a guess that today's miscount is like the last ones,** and nothing flags it when it isn't.
- If a counter is mended, moved or gets worse, or other lanes are in use, the allowance is wrong
  until the totals catch up. They hold up to 100,000 people, so at 10,000 a day that takes weeks.
  Restart with totals of zero after such a change.
- Too much allowance for the lanes makes waits too low, and can show a queue as empty. Too much for
  the entrances makes them too long.
- Misses are partly chance, so some drift remains, and it grows with the length of the stretch.
- Counters that differ by more than a tenth are never learned. Totals that you give aren't held to
  that limit: 100,000 and 5,000 count each exit 20 times.

## The sign

`Sign` gives the wait for someone who joins as the latest estimated minute ends, as of the latest
`Advance`. It changes nothing, and `OnEstimate` may call it. It's unknown until a minute is
estimated, and after that it's the first of these that applies:

1. Closed, if every lane was closed throughout that minute.
2. Unknown, if any counter has silent time in it.
3. 0 s, if its queue length is 0.
4. Unknown, if there's no pace or it's zero.
5. Its queue length divided by the pace, rounded up to a whole second.

The pace is the mean of the corrected exits over the latest ten usable minutes, or as many as there
are. Those are the provisional minutes in which no lane was silent, and the lanes weren't all closed
throughout.

**It's a guess that the lanes will keep their pace,** from a queue length that's only provisional.
- It lags by up to ten minutes when lanes open or close, and after a closure it goes by the pace from
  before, unless that has settled.
- Lanes that were short of people look slow, so it reads long as a queue first forms. In morning.csv
  it says 5 minutes as 06:00 ends, and the next minute's arrivals wait 1m39s.
- **Look at its `Blind` and `LaneSilence`,** which are each side's silent time over all the
  provisional minutes. An earlier gap at an entrance can leave it too low, even at 0 s, and one at a
  lane too long. They last until the gap is filled or its stretch settles.
- It trusts what has settled. Someone who's taken to have left before a long closure isn't in it,
  even if that closure only began with a lost report. Nor is anyone whom a sighting overlooked.
- While reports are missing, its `Minute` falls behind by up to `Grace`, with no warning yet.

## Come through a restart

The queue was empty as the first unsettled minute began. So begin there, and give the reports and
sightings since then again. You have to save four things:

- **That minute,** which is the one after the last settled estimate, or the queue's first if there's
  none. Save it once `Advance` has returned, and not in `OnEstimate`, since the queue needn't be
  empty partway through a stretch.
- **The totals,** from `queue.Learned()`. Save them with the minute, in one write and before the next
  `Advance`, or a restart may learn from a stretch twice or not at all.
- **The accepted reports that end after that minute begins.** Drop older ones once it's saved.
  `Resume` cuts any that begins earlier, in `saved` itself. **Save the cut report in place of the whole
  one,** before you next save the minute, or a second restart may lose someone or count them twice.
- **The accepted sightings from after it begins,** since one may still be waiting for its minutes.

```go
saved := checkpoint.Saved{First: first, Learned: learned, Reports: reports, Sightings: sightings}
queue, err := checkpoint.Resume(config, &saved, time.Now())
```

Then go on as before. The estimates from that minute on come again, and any reports that were lost
while you were down count as silence. If every minute had settled, the sign is unknown until the next
one is estimated. Everyone in an accepted report is counted once, through any number of restarts. But
what's left of a report that was cut is divided afresh, which can move a person by a minute, or by more
if it has fewer people than minutes. If nobody's left in it, it can count as idle or closed time.

## What's proved

These are proved of the Stet library, for any reports and sightings in any order. They're given by
their Go names, but the Go code itself is only tested. They hold for calls that return, and they take
the reports' word for what's closed, and the staff's for what's empty. They don't say that a wait is
close to the true one, since which minutes get the missed people is only tested.

The claims are in checkpoint.stet, and their terms in rules.stet, core/ledger.stet,
core/learning.stet and core/timing.stet.

**Reports**
- A report is accepted exactly when its counter is known, its times and count are possible, `now` is
  within `MaxGap`, and it isn't too late, too far ahead or an overlap. So no counter has two reports
  on one second. A refused call changes nothing.
- An estimate's raw counts and silent time are those of the accepted reports, on the right side and
  in the right minute. A report is divided among minutes by time, and its shares add up to it.

**Sightings**
- A sighting is accepted exactly when `now` is possible and within `MaxGap`, and its time is neither
  later than `now` nor before the first unsettled minute. One that's refused, within that minute or a
  repeat changes nothing.
- The call itself changes no estimate, and leaves the sign, the totals and the clock alone.
- Once `Advance` has estimated the minute before an accepted sighting, that minute is settled with
  nobody in the queue. If every lane was closed throughout it, see Settling below.

**Counts and waits**
- The queue length is never negative. It's the one before, plus the corrected entries, less the
  corrected exits, all the way from the first minute.
- The raw count plus the listed correction equals the corrected count. A correction only adds
  people. Beyond any allowance, it adds as few as will explain a stretch, so counts that already add
  up, minute by minute, are left alone.
- Nobody leaves in a minute for which every lane was reported as closed throughout.
- A wait is never negative. Unless it's `Unknown`, it's the mean for that minute's arrivals, to within
  0.502 seconds. They're timed first in, first out, with each minute's corrected people evenly spaced.
- A known wait is `AtLeast` exactly when some of those arrivals haven't left, so never once it's
  settled. They're timed up to the end of the latest estimated minute.

**Silent entrances**
- A wait is `Unknown` exactly when its minute is provisional and an entrance has silent time in it.
- A provisional estimate's blind time is the entrances' silent time, from the first unsettled minute
  through its own. So if it's zero, every entrance reported on every second of those minutes.
- A settled estimate never has blind time, even if an entrance was silent all through it.

**Silent lanes**
- An estimate's lane silence is exactly as described above, whether it's settled or not.
- So if a `Mean` or `AtLeast` wait has none, every lane reported on every second from the start of
  its minute until the last of its arrivals left, by the corrected counts. If some haven't left, that
  runs to the end of the latest estimated minute.

**Stretch silence**
- Every settled estimate has each side's silent time over its whole stretch, and a provisional one
  has none. So if a side's is zero once it's settled, all that side's counters reported on every
  second of the stretch.

**Settling**
- Minutes only settle, and exits are only added beyond the allowance, on one of three kinds of
  evidence. Silence never counts toward the first two, and a sighting needs no reports.
  - The end of idle time. That's `IdleMinutes` in a row in which every counter reported nobody for
    every second, each with a lane that was open all through it.
  - The beginning of a long closure.
  - The beginning of a sighting's minute, unless someone was counted in during a closure that runs up
    to it. After a closed minute, its own also has to be estimated, with no exits counted in it by then.
- A stretch ends at the earliest evidence, with nobody in the queue. Which comes first is only
  tested where there's a sighting during a closure that later grows long.
- Evidence does settle the minutes before it, at the latest by the first `Advance` that's `Grace` after
  the idle time ended, the closure became long, or the sighting's minute began. For a sighting after a
  closed minute, it's `Grace` after its own minute ended.
- Everyone who's counted in during a closure stays in the queue until that closure ends. One lost
  report from a lane, or one person whom a lane counts, is enough to end it.

**Learning and the allowance**
- The totals begin as they were given, are refused outside 0 to 100,000, and stay in that range.
  Only a stretch that settles changes them, each in turn, and exactly as described above.
- Each provisional allowance is exactly as described above, by the latest totals, and is part of the
  correction. The other rules here hold with an allowance too.
- A settled estimate has no allowance. A stretch settles with the same estimates whatever the totals
  are, and the rules for when it settles don't depend on them.

**The sign**
- After each `Advance`, it's exactly as described above, and `Push` doesn't change it.
- If its `Blind` is zero, every entrance reported on every second of the provisional minutes. The
  same goes for `LaneSilence` and the lanes. Neither covers silent minutes that have settled.

**Callbacks**
- `Advance` delivers every estimate that's new or has changed, once, oldest first, and no others.
  A settled estimate never changes.
- No minute is estimated before it's over, by the latest time that `Advance` was given. It's
  estimated at the latest once it and all those before it are either fully reported or `Grace` old.
  That it waits that long for missing reports, even after a sighting, is only tested.

Delivery is proved as far as `deliver`, the one-line function that calls the callback. That it does
so, and that nothing else does, is only tested.

## What's only tested

- Which of the possible minutes get the corrections, including a gap's usual flow, and so how close
  the waits are to the true ones. On simulated days of 10,000 passengers, with counters that miss up
  to 4%, settled waits are off by 15 to 30 seconds on average. If a counter is also silent for 20
  minutes, on the side that misses fewer, that rises to as much as a minute. They haven't been
  compared with a real airport's.
- How good the allowance and the sign are. On such days, with three waves that each settle, and one
  side missing 3% and the other 1%, live waits are off by one to two minutes on average with nothing
  learned. After a day's learning, that's 10 to 55 seconds, and the sign is about as close. With
  perfect counters, the sign is off by about 12 seconds. If the lanes' counters are mended overnight,
  the allowance itself puts both off by about a minute. The tests keep one day of each kind, and
  these figures are from six.
- How much sightings help. On days of 12,000 passengers that are never idle, with the lanes missing 3%
  and the door 1%, the sign is off by about 15 minutes on the first day without them. With one at each
  hour when nobody's held up, that's under 2 minutes, and 20 to 40 seconds on the second day. With
  perfect counters they add about 3 seconds, since those who are walking through are taken for
  miscounts. The tests keep two pairs of days with sightings, and these figures are from six of each
  kind.
- That an allowance counts like counted people when missed entries are shared out.
- That the time to settle a backlog grows only in step with its length.
- Which reason a refusal gives, that a minute with missing reports waits out the whole grace, and
  that the callback itself is called. tests/model.tests runs the library beside a model that goes
  second by second.
- All of the Go code, including its defaults, its use from many goroutines, and the restart above.

## What's checked at run time

Overflow, indexes and the helpers' preconditions are checked as the library runs, where they aren't
proved. A failed check, or a lack of memory in the library, gives `ErrLost` and doesn't end the
process.
