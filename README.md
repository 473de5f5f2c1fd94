# Checkpoint waits from counts

A library, written in Stet and called from Go, that turns the reports of people counters into
waiting times for an airport's security queue. You push reports in, and get an estimate for each
minute by callback. The clock, the network and the signs stay with you.

It matches the running totals of entries and exits, first in, first out. When the lanes fall idle,
the queue must be empty, so any difference between the totals is people that the counters missed.
Those are spread back over the minutes since the queue was last empty, which are then **settled**.
Until then a minute's estimate is **provisional**, and comes again whenever it changes.

## Try it

You need Go 1.25 and a C compiler.

    stet release checkpoint.stet --lib c -o hosts/go/lib
    cd hosts/go
    go run ./cmd/replay -settled < cmd/replay/morning.csv

In that log 38 people are counted in and 35 out, so three exits are added:

    06:00 settled      in  12+0   out   2+0   queue  10  waited 56s
    06:01 settled      in  15+0   out   7+1   queue  17  waited 1m39s
    06:02 settled      in   8+0   out   8+0   queue  17  waited 1m57s
    06:03 settled      in   3+0   out   8+1   queue  11  waited 1m49s
    06:04 settled      in   0+0   out   8+1   queue   2  no arrivals
    …

Leave out `-settled` to see the provisional waits too. `go test ./...` runs the Go tests.

## Use it

In your module, run `go mod edit -require checkpoint@v0.0.0 -replace checkpoint=PATH/hosts/go`,
where PATH is this folder, and import `"checkpoint"`. hosts/go/checkpoint.go describes each name.

```go
func watch(ctx context.Context, reports <-chan checkpoint.Report) error {
	queue, err := checkpoint.New(checkpoint.Config{
		Entrances: []string{"door"},
		Lanes:     []string{"lane1", "lane2"},
		OnEstimate: func(e checkpoint.Estimate) {
			switch e.WaitKind {
			case checkpoint.Mean:
				log.Println(e.Minute, "waited", e.Wait, "settled:", e.Settled)
			case checkpoint.AtLeast:
				log.Println(e.Minute, "still waiting after", e.Wait)
			}
		},
	}, time.Now())
	if err != nil {
		return err
	}
	defer queue.Close()

	ticks := time.Tick(5 * time.Second)
	for {
		select {
		case report := <-reports:
			if err := queue.Push(report, time.Now()); err != nil {
				log.Println(report.Counter, err)
			}
		case now := <-ticks:
			if err := queue.Advance(now); err != nil {
				return err
			}
		case <-ctx.Done():
			return nil
		}
	}
}
```

- **Every counter has to keep reporting,** even when it sees nobody. The queue is taken to be empty
  after `IdleMinutes` in which every counter reported nobody, each with a lane open throughout.
- **Set `Closed` on a lane that isn't taking people,** or those who wait for it to open will be
  taken for miscounts.
- **Reports may be late, in any order and of any length.** A backlog is accepted until its minutes
  are settled. A repeat is refused, so it's safe to send one again.
- **Provisional waits drift** until the next idle time, and run long while a lane's counter is
  silent. `Count.Silent` shows the minutes that lack reports.
- **Unsettled minutes are kept in memory.** With 24 counters, a month with no idle time takes about
  110 MB, and 30 ms for each `Advance`. Nothing is saved over a restart.

## What's proved

These hold for every estimate that the Stet library calls back with:

- The queue length is never negative, and nor is the wait.
- The raw count plus the listed correction equals the corrected count, for entries and for exits.
  A correction only adds people.
- The queue is only taken to be empty if every counter sent a report of nobody for every second of
  the idle time. Without that, no minute is settled and no exit is added.

These are proved of the steps that make the estimates:

- Each queue length is the one before, plus the corrected entries, less the corrected exits. A
  settled stretch ends at zero, and counts that already add up aren't corrected.
- An accepted report adds exactly its people to its counter's minutes. A refused one changes nothing.
- Each update lists its newly settled minutes once each and in order, and no minute that was settled
  earlier.

## What's only tested

- That the steps are joined up properly: the raw counts in estimates are those that were reported,
  a repeated report is refused, every change reaches the callback, and an idle time does settle.
- Which minutes get the corrections, and the waits' values. They're compared with timing each
  person, and with a simulated day of 10,000 passengers. There, with counters that miss up to 4%, or
  go silent for 20 minutes, settled waits are off by under 30 seconds on average. They haven't been
  compared with a real airport's.
- All of the Go code, including its use from many goroutines.

Overflow and indexes are checked at run time. A failed check, or a lack of memory in the library,
gives `ErrLost` and doesn't end the process.
