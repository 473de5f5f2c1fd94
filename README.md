# Checkpoint waits from counts

This library tells an airport how long people wait in its security queue. Your Go service passes on
the reports of the people counters at the queue's entrances and lanes, and gets back each minute's
mean wait, and a wait to put on a sign. The clock, the network and the signs stay with you. The
library is written in Stet, and its main rules are proved.

## How it works

People leave a queue in the order that they joined it, so the running totals of entries and exits
show how long each one waited. But counters miss people, and that error would pile up all day.

So the library watches for evidence that the queue is empty. There are three kinds: the lanes stand
**idle** for three minutes, they all stay **closed** for an hour with nobody joining, or staff report
a **sighting** of nobody queueing. Any difference between the totals is then people whom the counters
missed. They're spread back over the **stretch** of minutes since the queue was last empty, and those
minutes are **settled** for good. Until then, a minute's estimate is **provisional**, and comes again
whenever it changes.

Settled stretches also teach the library how the two sides' counts usually differ, and provisional
estimates make an **allowance** for that. A counter that has stopped reporting is **silent**. Silence
is never taken to mean that nobody passed, and a figure that rests on it comes with a warning.

## Try it

You need Stet, Go 1.25 and a C compiler. First build the library, and go to its Go package:

    stet release checkpoint.stet --lib c -o hosts/go/lib
    cd hosts/go

The small caller, `replay`, reads a log of reports and prints the estimates. In this log, 30 people
are counted in and 27 out, and then staff see that the queue is empty:

```sh
go run ./cmd/replay -settled -entrances door -lanes lane <<END
door,2027-01-08T06:00:00Z,2027-01-08T06:01:00Z,12,open
lane,2027-01-08T06:00:00Z,2027-01-08T06:01:00Z,9,open
door,2027-01-08T06:01:00Z,2027-01-08T06:02:00Z,10,open
lane,2027-01-08T06:01:00Z,2027-01-08T06:02:00Z,9,open
door,2027-01-08T06:02:00Z,2027-01-08T06:03:00Z,8,open
lane,2027-01-08T06:02:00Z,2027-01-08T06:03:00Z,9,open
empty,2027-01-08T06:03:00Z
END
```

It prints:

```text
06:00 settled      in  12+0   out   9+1   queue   2  waited 6s
06:01 settled      in  10+0   out   9+1   queue   2  waited 12s
06:02 settled      in   8+0   out   9+1   queue   0  waited 6s
```

A report's line in the log is `counter,from,until,people,state`. It gives the counter's name, the
times at which the report begins and ends, the people counted between them, and `open` or `closed`.
A sighting's line is `empty,time`. Times are written in RFC 3339, as above.

Each printed line is about one minute, which is given in UTC. In the first, `in 12+0` means that the
entrances counted 12 people and the library added none. `out 9+1` means that the lanes counted 9, and
it added one whom they missed. `queue 2` is the people still queueing as the minute ended, and
`waited 6s` is the mean wait of those who joined in it.

Leave out `-settled` to see the provisional estimates too, or add `-sign` to see the sign.

## Use it from Go

In your module, run `go mod edit -require checkpoint@v0.0.0 -replace checkpoint=PATH/hosts/go`, where
PATH is this folder. Then make a queue, `Push` each report as it arrives, and call `Advance` to get
the estimates. In this program, the lane misses one of ten people, and then stands idle:

```go
package main

import (
	"fmt"
	"log"
	"time"

	"checkpoint"
)

func main() {
	now := time.Date(2027, 1, 8, 6, 0, 0, 0, time.UTC) // A live service uses time.Now().
	queue, err := checkpoint.New(checkpoint.Config{
		Entrances:  []string{"door"},
		Lanes:      []string{"lane"},
		OnEstimate: show,
	}, now)
	check(err)
	defer queue.Close()

	for _, people := range []struct{ in, out int64 }{{10, 0}, {0, 9}, {0, 0}, {0, 0}, {0, 0}} {
		from := now
		now = now.Add(time.Minute)
		check(queue.Push(checkpoint.Report{Counter: "door", From: from, Until: now, People: people.in}, now))
		check(queue.Push(checkpoint.Report{Counter: "lane", From: from, Until: now, People: people.out}, now))
		check(queue.Advance(now))
	}
}

func show(e checkpoint.Estimate) {
	if !e.Settled || e.WaitKind != checkpoint.Mean {
		return
	}
	fmt.Println(e.Entries.Corrected, "people joined at", e.Minute.Format("15:04"), "and waited", e.Wait)
	if e.StretchSilence != (checkpoint.StretchSilence{}) {
		fmt.Println("A counter was silent, so that may be wrong.")
	}
}

func check(err error) {
	if err != nil {
		log.Fatal(err)
	}
}
```

It prints:

```text
10 people joined at 06:00 and waited 1m0s
```

A live service has four things to get right:

- Begin while the queue is empty, or go on from what you saved, with `Resume`.
- Call `Advance` every few seconds, whether or not any reports have come.
- Have every counter keep reporting, even when it counts nobody, and set `Closed` on each lane that
  isn't taking people.
- Look at the warnings of silence before you show a figure. They're `Blind`, `LaneSilence` and
  `StretchSilence`.

`Config` has more settings. `IdleMinutes` and `ClosedMinutes` are the three minutes and the hour above.
`Grace` is how long a minute waits for missing reports, which is a minute by default. `MaxGap` is how
far the clock may jump ahead in one step, which is a day.

[REFERENCE.md](REFERENCE.md) shows a live service, and gives the exact rules for reports, warnings,
sightings, the allowance, the sign, restarts and the small caller. Read [the limits](#limits) before
you rely on a wait.

## What's proved

These rules are proved of the Stet library, for any reports and sightings in any order. They hold for
calls that return, and they take the reports' word for what's closed, and the staff's for what's
empty. They don't say that a wait is close to the true one.

- **Counts.** The queue length is never negative, and each one follows from the one before and the
  corrected counts. The raw count plus the listed correction equals the corrected count. A correction
  only adds people. Beyond any allowance, it adds as few as will explain a stretch, so counts that
  already add up are left alone. Nobody leaves while every lane is closed for a whole minute, so
  whoever joins during a closure stays in the queue until it ends.
- **Waits.** A wait is never negative. Unless it's unknown, it's within 0.502 seconds of the mean that
  the corrected counts give, first in, first out, with each minute's people evenly spaced. It's marked
  `AtLeast` exactly when some of those people haven't left, so never once it's settled.
- **Reports and sightings.** Each is accepted exactly when the reference says so, and a refused one
  changes nothing. No counter has two reports on one second. An estimate's raw counts and silent time
  are those of the accepted reports, and a report's shares of its minutes add up to it. No estimate or
  sign changes before the next `Advance`.
- **Settling.** Minutes only settle, and exits are only added beyond the allowance, on one of the
  three kinds of evidence. Silence never counts as idle or closed time. A stretch ends at the earliest
  evidence, with nobody in the queue. Evidence does settle the minutes before it, at the latest by the
  first `Advance` that's `Grace` after the end of the last minute that it depends on.
- **Silence.** `Blind`, `LaneSilence` and `StretchSilence` are exactly as the reference describes
  them. So where one of them applies and is zero, that side's counters reported on every second that
  it covers. A wait is unknown exactly when its minute is provisional and an entrance was silent in it.
- **The allowance and the sign.** The learned totals, each allowance and the sign are exactly as the
  reference describes them. A settled estimate has no allowance, and is the same whatever has been
  learned. The rules for when it settles don't depend on that either.
- **Callbacks.** `Advance` delivers every estimate that's new or has changed, once, oldest first, and
  no others. A settled estimate never changes. No minute is estimated before it's over. It's estimated
  at the latest once it and all those before it are either fully reported or `Grace` old.

The claims are in checkpoint.stet, estimates.stet and sign.stet. Their terms are in rules.stet and in
core/, where evidence.stet says what ends a stretch. `stet prove --thorough` proves them.

## What's only tested

`stet test --thorough --scripts` runs all the tests, including those in Go.

- All of the Go code is only tested, including its defaults, its use from many goroutines, the restart
  and the small caller. The tests run the two examples above.
- So is the choice of which minutes get the corrections, and therefore how close the waits are to the
  true ones. That includes a gap's usual flow, and how an allowance counts in the sharing.
- Three details are tested, mainly against the slow model in tests/model.tests. They are which reason
  a refusal gives, that a minute with missing reports waits out the whole grace, and which evidence is
  the earliest when there's a sighting during a closure that later grows long.
- Delivery is proved as far as the one-line function that calls the callback. That it does so, and
  that nothing else does, is tested.
- Tests check that the time to settle a backlog grows only in step with its length.

The waits have been compared with simulated days, and not with a real airport's. These average errors
are from six days of each kind, and the tests keep one or two.

| The simulated day | The error |
|-|-|
| It has 10,000 passengers, and counters miss up to 4%. | Settled waits are off by 15 to 30 seconds. |
| A counter on the side that misses fewer is also silent for 20 minutes. | Settled waits are off by up to a minute. |
| One side misses 3% and the other 1%, and nothing is learned yet. | Live waits are off by one to two minutes. |
| The same comes after a day's learning. | Live waits and the sign are off by 10 to 55 seconds. |
| The lanes' counters were mended after that learning. | The allowance puts both off by about a minute. |
| The counters are perfect. | The sign is off by about 12 seconds, and sightings add about 3. |
| It has 12,000 passengers and is never idle. The lanes miss 3% and the door 1%. | The sign is off by about 15 minutes. |
| The same has a sighting at each hour when nobody's held up. | The sign is off by under 2 minutes, and by 20 to 40 seconds on the second day. |

Overflow, indexes and the helpers' preconditions are checked as the library runs, where they aren't
proved. A failed check, or a lack of memory in the library, gives `ErrLost` and doesn't end the process.

## Limits

A **hold** is a time in which the lanes stop while people stay queueing.

### Holds and closures

- A hold that stops the entrances too looks like an empty queue, unless every lane is reported as
  closed. So an unused lane that's reported open makes a hold look idle, and erases its wait.
- If a hold lasts `ClosedMinutes` with nobody joining, those who were already queueing are settled as
  having left before it. Make that setting longer than any hold.
- One count on a closed lane, such as a cleaner, can erase the wait of those queueing in a closure. So
  can one lost report from that lane. Either begins a new closure, and if that grows long, whoever
  joined before it is taken to have left.
- A report that straddles the closing can give a wait of hours, with no warning, since its last
  passenger may be put in a closed minute. So can a door's report that's lost at night, since missed
  entries are put in that gap. Only `StretchSilence` warns of that.

### Faulty counters and late reports

- One junk count under a million, such as 65,535, rewrites its stretch with no warning. Only the size
  of the corrections shows it.
- A backlog that comes newest first, with advances between, can settle on its idle end, and the rest
  is refused. Give it oldest first, or give all of it before the next `Advance`.
- The people in a gap are a guess. If the gap was busier than usual, the extra people may go in
  minutes that were reported in full. After ten hours of 10 a minute with no queue, 20 unreported
  minutes of 15 give the minute before them a wait of nearly 7 minutes, with no warning until it
  settles. If the gap was quieter, it takes people who were missed at other times.
- A gap can spoil waits that are hours away. With no queue, if the lane loses 20 minutes and the door
  loses 20 later on, the minutes between settle at 20 minutes. With the door's gap first, they settle
  too low.
- A long report is divided evenly by time, which can look like a miscount. Keep reports to about a
  minute or less.
- A checkpoint that's never idle, or has a broken counter, settles nothing without sightings. Until a
  stretch settles, its waits drift by any miscount that the allowance doesn't cover.

### Sightings

- A mistaken sighting can't be undone. Whoever was queueing is settled as having left, so those waits
  stay too low. Later waits and the sign read too low, with no warning, until the next stretch settles.
- A true sighting can still erase a hold's wait, with no warning. That happens if a lane reopened in
  the last seconds of the minute before, or if its report comes after the grace. **So after a hold,
  wait until the lanes have been open for two minutes.**
- A sighting shuts out any backlog for the minutes that it settles, and the whole of a report that
  begins in them and ends later. Keep reports no longer than `Grace`, and let a late counter catch up
  before you give the sighting.
- A sighting doesn't mend a broken counter. That counter's people are a guess, its stretches teach
  nothing, and the sign is unknown while it's silent.

### The allowance and the sign

- The allowance is a guess that today's miscount is like the last ones, and nothing warns when it
  isn't. If a counter is mended, moved or gets worse, or other lanes are in use, it can be wrong for
  weeks, so restart with totals of zero. Too much for the lanes makes waits too low, and can show a
  queue as empty. Too much for the entrances makes them too long.
- Misses are partly chance, so some drift remains, and it grows with the length of the stretch.
- Counters that differ by more than a tenth are never learned. Totals that you give aren't held to
  that limit, so 100,000 and 5,000 count each exit 20 times.
- The sign is a guess that the lanes will keep their pace. It lags by up to ten minutes when lanes open
  or close, and after a closure it goes by the pace from before, unless that has settled. It reads
  long as a queue first forms, since lanes that were short of people look slow.
- The sign trusts what has settled, so it leaves out anyone who was wrongly taken to have left. While
  reports are missing, its `Minute` falls behind by up to `Grace`, with no warning yet.

### Running a service

- If you begin with people in the queue, waits read too low until the stretch settles, with no warning.
- The library's clock never steps back. So one `Advance` that's too far ahead leaves the sign unknown
  until real time catches up. Meanwhile, `AtLeast` waits are too long, and late reports get no grace.
- Unsettled minutes are kept in memory. With 24 counters, a month with no idle time takes about 110 MB,
  and 35 ms for each `Advance`. The library saves nothing itself.
- The restart is slow with a short `MaxGap`. With one of a minute, a month of unsettled reports takes
  about two minutes. It fails with `ErrUnknownCounter` if a counter was renamed. After more than
  `MaxGap` unsettled, it first delivers minutes as blind, and only then puts them right.
- A restart divides the rest of a cut report afresh. That can move a person by a minute, or by more if
  the report has fewer people than minutes. If nobody's left in it, it can count as idle or closed time.
- A service that uses `go mod vendor` doesn't build, since that leaves out the library's C header.

### The small caller

- It's slow on a long log that never settles. Three such days from 24 counters take minutes.
- It can't pass a gap of over a day in its log, and refuses every line after one.
- It refuses lines from before its first accepted line's minute.
- A refused line gets a warning, but doesn't change the exit code.
