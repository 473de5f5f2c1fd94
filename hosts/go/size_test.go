package checkpoint

import (
	"fmt"
	"math/rand/v2"
	"slices"
	"syscall"
	"testing"
	"time"
)

func largeCheckpoint(onEstimate func(Estimate)) (Config, []string) {
	var counters []string
	for i := range 24 {
		counters = append(counters, fmt.Sprint(i))
	}
	return Config{Entrances: counters[:4], Lanes: counters[4:], OnEstimate: onEstimate}, counters
}

func TestMemoryDoesNotGrowWhileMinutesSettle(t *testing.T) {
	config, counters := largeCheckpoint(ignore)
	queue := open(t, config)
	queue.native.heap.limit = 2 << 20
	for minute := range 7 * dayMinutes {
		for _, counter := range counters {
			must(t, queue.Push(minuteReport(counter, minute, int64(max(0, 57-minute%60))), at(minute+1)))
		}
		must(t, queue.Advance(at(minute+1)))
	}
}

func TestAMonthOfTheLargestReportsWithNoIdleTime(t *testing.T) {
	const busy = 30 * dayMinutes
	var entries, exits int64
	config, counters := largeCheckpoint(func(e Estimate) {
		if e.Settled {
			entries += e.Entries.Corrected
			exits += e.Exits.Corrected
		}
	})
	queue := open(t, config)
	for minute := range busy + 3 {
		report := minuteReport("", minute, 0)
		if minute < busy {
			report.People = MaxPeople
		}
		for _, report.Counter = range counters {
			must(t, queue.Push(report, report.Until))
		}
		if minute%dayMinutes == 0 {
			must(t, queue.Advance(report.Until))
		}
	}

	began := time.Now()
	must(t, queue.Advance(at(busy+2)))
	t.Logf("Advance takes %v, and the queue holds %d MB", time.Since(began), queue.native.heap.size>>20)

	must(t, queue.Advance(at(busy+3)))
	if want := int64(len(config.Lanes)) * busy * MaxPeople; entries != want || exits != want {
		t.Errorf("settled %d entries and %d exits, want %d of each", entries, exits, want)
	}
}

// A backlog is many minutes that are estimated from some early reports, and are then settled all at
// once by late reports or by sightings.
type backlog struct {
	config      Config
	minutes     int
	early, late []Report
	sightings   []time.Time
	advancedTo  time.Time
}

// expectToSettle checks how many minutes settle, and that it takes at most ten times as long as
// estimating them did.
func (b backlog) expectToSettle(t *testing.T, want int) {
	t.Helper()
	settled := 0
	b.config.MaxGap = time.Duration(2*b.minutes) * time.Minute
	b.config.OnEstimate = func(e Estimate) {
		if e.Settled {
			settled++
		}
	}
	queue, end := open(t, b.config), at(b.minutes)
	for _, report := range b.early {
		must(t, queue.Push(report, end))
	}
	usual := timeAdvance(t, queue, b.advancedTo)

	for _, report := range b.late {
		must(t, queue.Push(report, end))
	}
	settling := processorTime(t, func() {
		for _, seen := range b.sightings {
			must(t, queue.SawEmpty(seen, end))
		}
		must(t, queue.Advance(b.advancedTo))
	})
	t.Logf("settling took %v, and estimating %v", settling, usual)
	if settled != want || settling > 10*usual {
		t.Errorf("settled %d minutes, want %d in at most ten times as long", settled, want)
	}
}

func TestClosingALongDeadLaneDoesNotStallTheQueue(t *testing.T) {
	const minutes = 14 * dayMinutes
	config, counters := largeCheckpoint(nil)
	b := backlog{config: config, minutes: minutes, advancedTo: at(minutes + 1)}
	working, dead := counters[:len(counters)-1], counters[len(counters)-1]
	for _, counter := range working {
		b.early = append(b.early, Report{Counter: counter, From: opening, Until: at(minutes)})
	}
	b.late = []Report{{Counter: dead, From: opening, Until: at(minutes), Closed: true}}
	b.expectToSettle(t, minutes)
}

func TestABacklogOfManyClosuresDoesNotStallTheQueue(t *testing.T) {
	const minutes = 14 * dayMinutes
	b := backlog{config: oneLane(nil), minutes: minutes, advancedTo: at(minutes + 1)}
	b.config.ClosedMinutes = 1
	b.early = []Report{{Counter: "door", From: opening, Until: at(minutes)}}
	for minute := range minutes {
		b.late = append(b.late, Report{Counter: "lane", From: at(minute), Until: at(minute + 1), Closed: minute%2 == 1})
	}
	b.expectToSettle(t, minutes-1)
}

func TestABacklogOfManySightingsDoesNotStallTheQueue(t *testing.T) {
	const minutes = 30 * dayMinutes
	for name, test := range map[string]struct {
		joined             int64
		closed             bool
		firstSeen, settled int
	}{
		"with the lanes open":                {MaxPeople, false, 1, minutes},
		"in one closure":                     {0, true, 2, minutes - 1}, // The last waits for its own minute.
		"in a closure that holds its people": {MaxPeople, true, 2, 0},
	} {
		config, counters := largeCheckpoint(nil)
		b := backlog{config: config, minutes: minutes, advancedTo: at(minutes)}
		b.config.ClosedMinutes = minutes

		// Nobody reports on the first minute, so that a closure has something before it.
		for i, counter := range counters {
			report := Report{Counter: counter, From: at(1), Until: at(minutes), Closed: test.closed}
			if i < len(config.Entrances) {
				report.People = test.joined
			}
			b.early = append(b.early, report)
		}
		for minute := minutes; minute >= test.firstSeen; minute-- {
			b.sightings = append(b.sightings, at(minute))
		}
		t.Run(name, func(t *testing.T) { b.expectToSettle(t, test.settled) })
	}
}

func timeAdvance(t *testing.T, queue *Queue, now time.Time) time.Duration {
	return processorTime(t, func() { must(t, queue.Advance(now)) })
}

// processorTime leaves out the time that other work on the machine takes.
func processorTime(t *testing.T, work func()) time.Duration {
	used := func() time.Duration {
		var usage syscall.Rusage
		must(t, syscall.Getrusage(syscall.RUSAGE_SELF, &usage))
		return time.Duration(usage.Utime.Nano() + usage.Stime.Nano())
	}
	before := used()
	work()
	return used() - before
}

// An outage holds back one counter's reports, while a pattern of traffic repeats.
type outage struct {
	idleMinutes, busyFor, stillFor int
	counter                        int
	newestFirst                    bool
}

// costs returns the time taken to push the other counters' reports, to estimate the minutes, to
// push the backlog, and to settle.
func (o outage) costs(t *testing.T, minutes int) [4]time.Duration {
	config, counters := largeCheckpoint(ignore)
	config.IdleMinutes, config.MaxGap = o.idleMinutes, time.Duration(2*minutes)*time.Minute
	queue := open(t, config)
	defer queue.Close()

	var traffic []Report
	for from := 0; from < minutes; from += o.busyFor + o.stillFor {
		pause := from + o.busyFor
		traffic = append(traffic,
			Report{From: at(from), Until: at(pause), People: 100},
			Report{From: at(pause), Until: at(pause + o.stillFor)})
	}
	end := traffic[len(traffic)-1].Until.Add(time.Minute)
	if o.newestFirst {
		slices.Reverse(traffic)
	}
	push := func(counters []string) time.Duration {
		return processorTime(t, func() {
			for _, report := range traffic {
				for _, report.Counter = range counters {
					must(t, queue.Push(report, end))
				}
			}
		})
	}
	others := slices.Concat(counters[:o.counter], counters[o.counter+1:])
	return [4]time.Duration{
		push(others), timeAdvance(t, queue, end), push(counters[o.counter:][:1]), timeAdvance(t, queue, end),
	}
}

func TestOneLongOutageCostsAboutAsMuchAsManyShortOnes(t *testing.T) {
	const days, clockTick = 20, 20 * time.Millisecond
	random := rand.New(rand.NewPCG(1, 2))
	for draw := range 4 {
		o := outage{
			idleMinutes: 1 + random.IntN(5),
			busyFor:     1 + random.IntN(120),
			stillFor:    1 + random.IntN(120),
			counter:     random.IntN(24),
			newestFirst: draw%2 == 0,
		}
		var short [4]time.Duration
		for range days {
			for step, cost := range o.costs(t, dayMinutes) {
				short[step] += cost
			}
		}
		for step, long := range o.costs(t, days*dayMinutes) {
			if long > 5*(short[step]+clockTick) {
				t.Errorf("%+v: step %d took %v, and %v a day at a time", o, step, long, short[step])
			}
		}
	}
}
