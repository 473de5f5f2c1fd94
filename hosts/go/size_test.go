package checkpoint

import (
	"fmt"
	"syscall"
	"testing"
	"time"
)

func largeCheckpoint(onEstimate func(Estimate)) (Config, []string) {
	var counters []string
	for i := range 24 {
		counters = append(counters, fmt.Sprint(i))
	}
	return Config{Entrances: counters[:4], Lanes: counters[4:], OnEstimate: onEstimate}, counters
}

func TestMemoryDoesNotGrowWhileMinutesSettle(t *testing.T) {
	config, counters := largeCheckpoint(ignore)
	queue := open(t, config)
	queue.native.heap.limit = 2 << 20
	for minute := range 7 * dayMinutes {
		for _, counter := range counters {
			must(t, queue.Push(saw(counter, minute, int64(max(0, 57-minute%60))), at(minute+1)))
		}
		must(t, queue.Advance(at(minute+1)))
	}
}

func TestAMonthOfTheLargestReportsWithNoIdleTime(t *testing.T) {
	const busy = 30 * dayMinutes
	var entries, exits int64
	config, counters := largeCheckpoint(func(e Estimate) {
		if e.Settled {
			entries += e.Entries.Corrected
			exits += e.Exits.Corrected
		}
	})
	queue := open(t, config)
	for minute := range busy + 3 {
		report := saw("", minute, 0)
		if minute < busy {
			report.People = MaxPeople
		}
		for _, report.Counter = range counters {
			must(t, queue.Push(report, report.Until))
		}
		if minute%dayMinutes == 0 {
			must(t, queue.Advance(report.Until))
		}
	}

	began := time.Now()
	must(t, queue.Advance(at(busy+2)))
	t.Logf("Advance takes %v, and the queue holds %d MB", time.Since(began), queue.native.heap.size>>20)

	must(t, queue.Advance(at(busy+3)))
	if want := int64(len(config.Lanes)) * busy * MaxPeople; entries != want || exits != want {
		t.Errorf("settled %d entries and %d exits, want %d of each", entries, exits, want)
	}
}

func TestClosingALongDeadLaneDoesNotStallTheQueue(t *testing.T) {
	const minutes = 14 * dayMinutes
	settled := 0
	config, counters := largeCheckpoint(func(e Estimate) {
		if e.Settled {
			settled++
		}
	})
	config.MaxGap = 2 * minutes * time.Minute
	queue := open(t, config)
	dead, end := counters[len(counters)-1], at(minutes)
	for _, counter := range counters[:len(counters)-1] {
		must(t, queue.Push(Report{Counter: counter, From: opening, Until: end}, end))
	}
	usual := timeAdvance(t, queue, end.Add(time.Minute))

	must(t, queue.Push(Report{Counter: dead, From: opening, Until: end, Closed: true}, end))
	settling := timeAdvance(t, queue, end.Add(time.Minute))
	if settled != minutes || settling > 10*usual {
		t.Errorf("settled %d of %d minutes in %v, where estimating them took %v", settled, minutes, settling, usual)
	}
}

// timeAdvance returns the processor's time, which other work on the machine doesn't add to.
func timeAdvance(t *testing.T, queue *Queue, now time.Time) time.Duration {
	t.Helper()
	used := func() time.Duration {
		var usage syscall.Rusage
		must(t, syscall.Getrusage(syscall.RUSAGE_SELF, &usage))
		return time.Duration(usage.Utime.Nano() + usage.Stime.Nano())
	}
	before := used()
	must(t, queue.Advance(now))
	return used() - before
}
