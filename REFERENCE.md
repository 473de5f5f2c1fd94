# Reference

This page gives the library's rules by their Go names. [README.md](README.md) introduces it, says
what's proved, and lists its limits. hosts/go/checkpoint.go and hosts/go/restart.go describe each name
and setting.

## A live service

```go
func watch(ctx context.Context, reports <-chan checkpoint.Report, sightings <-chan time.Time) error {
	queue, err := checkpoint.New(checkpoint.Config{
		Entrances: []string{"door"},
		Lanes:     []string{"lane1", "lane2"},
		OnEstimate: func(e checkpoint.Estimate) {
			if e.Blind > 0 {
				log.Println(e.Minute, "may read too low: the entrances were silent for", e.Blind)
			}
			if e.LaneSilence > 0 {
				log.Println(e.Minute, "may read too long: the lanes were silent for", e.LaneSilence)
			}
			if s := e.StretchSilence; s.Entrances > 0 || s.Lanes > 0 {
				log.Println(e.Minute, "may be wrong either way: its stretch was silent for",
					s.Entrances, "at the entrances and", s.Lanes, "at the lanes")
			}
			switch e.WaitKind {
			case checkpoint.Mean:
				log.Println(e.Minute, "waited", e.Wait, "settled:", e.Settled)
			case checkpoint.AtLeast:
				log.Println(e.Minute, "still waiting after", e.Wait)
			case checkpoint.Unknown:
				log.Println(e.Minute, "wait unknown")
			}
		},
	}, time.Now())
	if err != nil {
		return err
	}
	defer queue.Close()

	ticks := time.Tick(5 * time.Second)
	for {
		select {
		case report := <-reports:
			if err := queue.Push(report, time.Now()); err != nil {
				log.Println(report.Counter, err)
			}
		case seen := <-sightings: // Staff pressed the button. It can't be undone.
			if err := queue.SawEmpty(seen, time.Now()); err != nil {
				log.Println("the sighting at", seen, err)
			}
		case now := <-ticks:
			if err := queue.Advance(now); err != nil {
				return err
			}
			sign, err := queue.Sign()
			if err != nil {
				return err
			}
			log.Println("the sign says:", signText(sign))
		case <-ctx.Done():
			return nil
		}
	}
}

func signText(sign checkpoint.Sign) string {
	switch {
	case sign.Kind == checkpoint.SignClosed:
		return "Closed"
	case sign.Kind == checkpoint.SignUnknown:
		return "Wait unknown"
	case sign.Blind > 0 || sign.LaneSilence > 0: // The figure may be too low, or too long.
		return "Wait uncertain, perhaps " + sign.Wait.String()
	default:
		return "Wait about " + sign.Wait.String()
	}
}
```

## Reports and time

Reports may be late, in any order and of any length. One that spans minutes is divided evenly among
them by time. A report is accepted if all of these hold, and is otherwise refused whole. So it's safe
to send one again.

- Its counter is known, and it counts from 0 to 1,000,000 people.
- It ends in a later second than it begins, and no more than `Grace` after `now`.
- It doesn't begin before the first unsettled minute, or overlap an earlier report from its counter.
- Its times and `now` are in the years 1970 to 9999, and `now` is at most `MaxGap` past the latest
  `Advance`.

A minute gets its first estimate once it's over, and it and all those before it are either fully
reported or `Grace` old. If the caller's clock steps back, the library's stays where it was.
After a pause that's longer than `MaxGap`, call `Advance` in shorter steps.

## What ends a stretch

The earliest evidence of any kind ends a stretch, and idle minutes are counted afresh after it.

**Idle time** is `IdleMinutes` in a row (3 by default) in which every counter reported nobody, each
with a lane that was open throughout. The queue is taken to be empty as that ends. Set `Closed` on a
lane that isn't taking people, or those who wait for it to open will be taken for miscounts.

**A closure** is an unbroken run of minutes in which every lane was reported as closed throughout. So
one lost report from a lane, or one person whom a lane counts, ends it. It's long once it holds
`ClosedMinutes` in a row (60 by default) in which every entrance reported nobody. The queue is then
taken to have been empty as the closure began. The minutes before it settle, and whoever joined during
it stays queued.

**A sighting** is given by `SawEmpty(seen, now)`, and says that staff saw nobody queueing. It's taken
to show that the queue was empty as `seen`'s minute began, whether or not the counters are reporting.
Its stretch is corrected, settled and learned from like any other, at the first `Advance` by which all
its minutes are fully reported or `Grace` old.

Sightings may come late and in any order. One that's later than `now` is refused with `ErrInFuture`,
and one before the first unsettled minute with `ErrTooLate`, which `errors.Is` finds. `now` is checked
as for a report. One within the first unsettled minute, or a repeat, is accepted and changes nothing.

If every lane was closed throughout the minute before a sighting's, it waits until its own minute is
fully reported or `Grace` old too. It's accepted, but settles nothing, in two cases:

- Someone was counted in during that closure, and so has had no way out.
- The lanes have counted someone in the sighting's own minute, who may have been queueing as it began.

In both cases, give another sighting in a later minute, once a lane has opened. Otherwise it does
settle, even if the lanes' reports are only late, and the missed exits go before the lanes closed.

## Warnings of silence

Silent time is time that no report covers, added up over a side's counters. So two counters that are
silent for the same minute add two minutes. `Count.Silent` gives each minute's own, and an estimate
has three warnings that come from it.

**`Blind`** is the entrances' silent time, from the first unsettled minute through the estimate's own.
Above zero, the queue length and the wait may be too low, and a length of 0 doesn't mean empty. A
provisional minute in which an entrance was silent has an `Unknown` wait, with no figure. A backlog
lifts both, as far as it fills the gap. After a gap that's never filled, provisional figures may stay
low until the stretch settles. The minutes before the gap have no `Blind`, and nor does a settled one.

**`LaneSilence`** is the lanes' silent time, from the estimate's own minute through the one in which
the last of its arrivals leaves, or through the latest estimated minute if some haven't left. Above
zero, the wait may be too long, even once it's settled. If both sides lose the same 20 minutes, a wait
of 5 minutes settles as 25. It's zero where there are no arrivals or the wait is `Unknown`.

**`StretchSilence`** is each side's silent time over the whole stretch that the minute settled in. If
either is above zero, the wait may be wrong in either direction, even hours from the gap. Both are
zero while the estimate is provisional.

Of the people that a side missed, its silent time gets at least as many as would pass in it at the
**usual flow**, as far as there are any to place. That flow is the people counted per second that a
counter reported and wasn't closed, over the stretch's minutes in which that side counted anyone.

## The allowance

As each stretch settles, its raw entries and exits are added to two totals, and both are then halved
until neither is over 100,000. A stretch teaches nothing if its counts differ by more than a tenth of
the larger, or if a side's silent time is more than one in 200 of the seconds that its usual flow is
taken over. Those are the seconds that its counters reported and weren't closed, in the minutes in
which it counted anyone. All its silent time counts, even a closed lane's or at night. `Learned`
reads the totals, and `Config.Learned` gives them, each from 0 to 100,000.

While both are at least 5,000, the side with the smaller total gets an allowance in provisional
minutes. Through each minute it comes to that side's raw count since the first unsettled minute
began, times the totals' difference, divided by the smaller, rounded down. Those people are taken as
if they'd been counted. They're part of `Count.Correction`, and `Count.Allowance` gives them alone.

## The sign

`Sign` gives the wait for someone who joins as the latest estimated minute ends, as of the latest
`Advance`. It changes nothing, and `OnEstimate` may call it. It's unknown until a minute is
estimated, and after that it's the first of these that applies:

1. Closed, if every lane was closed throughout that minute.
2. Unknown, if any counter has silent time in it.
3. 0 s, if its queue length is 0.
4. Unknown, if there's no pace or it's zero.
5. Its queue length divided by the pace, rounded up to a whole second.

The pace is the mean of the corrected exits over the latest ten usable minutes, or as many as there
are. Those are the provisional minutes in which no lane was silent, and the lanes weren't all closed
throughout.

The sign's `Blind` and `LaneSilence` are each side's silent time over all the provisional minutes. An
earlier gap at an entrance can leave the wait too low, even at 0 s, and one at a lane can leave it too
long. They last until the gap is filled or its stretch settles.

## Coming through a restart

The queue was empty as the first unsettled minute began. So `Resume` begins there, and gives the
reports and sightings since then again. Keep these four things in a `checkpoint.Saved`:

- **`First`** is that minute. It's the one after the last settled estimate, or the queue's first if
  there's none. Save it once `Advance` has returned, and not in `OnEstimate`, since the queue needn't
  be empty partway through a stretch.
- **`Learned`** is the totals, from `queue.Learned()`. Save them with the minute, in one write and
  before the next `Advance`, or a restart may learn from a stretch twice or not at all.
- **`Reports`** are the accepted reports that end after that minute begins. Drop older ones once it's
  saved.
- **`Sightings`** are the accepted sightings from after it begins, since one may still be waiting for
  its minutes.

When the service starts again, call this in place of `New`:

```go
queue, err := checkpoint.Resume(config, &saved, time.Now())
```

It cuts the settled part off any report that begins before `First`, in `saved.Reports` itself. **Save
the cut report in place of the whole one,** before you next save the minute, or a second restart may
lose someone or count them twice.

Then go on as before. The estimates from that minute on come again, and any reports that were lost
while you were down count as silence. If every minute had settled, the sign is unknown until the next
one is estimated. Everyone in an accepted report is counted once, through any number of restarts.

## The small caller

`replay` takes each report to have arrived as it ended, and each sighting at its own time, and
advances after each line. It warns of a line that's refused, and stops at one that it can't read.
`-help` lists its options. For instance, `-totals 10500,10000` begins with those totals of entries and
exits already learned.

A printed line gives its wait in one of four ways, and then any warnings of silence in parentheses.

| It prints | It means |
|-|-|
| `waited 56s` | All who joined in that minute have left, and this is their mean wait. |
| `at least 15s` | Some are still queueing, and this is the mean so far. |
| `no arrivals` | Nobody joined in that minute. |
| `wait unknown` | The minute is provisional, and an entrance was silent in it. |

hosts/go/cmd/replay has some sample logs. Run these from hosts/go:

- `go run ./cmd/replay -settled < cmd/replay/morning.csv` settles on idle time, and adds three exits.
- `go run ./cmd/replay -settled -lanes lane < cmd/replay/sighting.csv` settles on a sighting.
- `go run ./cmd/replay -settled < cmd/replay/lost_reports.csv` has two minutes that nobody reports on.
- `go run ./cmd/replay -sign -settled -lanes lane < cmd/replay/silent_door.csv` shows the sign while
  the door is silent for three minutes:

      06:00 sign         wait 2m0s
      06:01 sign         wait unknown  (blind for 1m0s, so may be low)
      …
      06:04 sign         wait 0s  (blind for 3m0s, so may be low)
