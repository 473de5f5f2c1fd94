package checkpoint

import (
	"cmp"
	"math"
	"math/rand/v2"
	"slices"
	"testing"
	"time"
)

// resume is the function that README.md shows.
func resume(config Config, first time.Time, kept []Report, now time.Time) (*Queue, error) {
	queue, err := New(config, first)
	if err != nil {
		return nil, err
	}
	maxGap := cmp.Or(config.MaxGap, 24*time.Hour)
	for step := first.Add(maxGap); step.Before(now) && err == nil; step = step.Add(maxGap) {
		err = queue.Advance(step)
	}
	for _, report := range kept {
		if report.From.Before(first) { // It would be refused whole, so cut off the settled part.
			settled := float64(report.People) * first.Sub(report.From).Seconds()
			report.People -= int64(math.RoundToEven(settled / report.Until.Sub(report.From).Seconds()))
			report.From = first
		}
		err = cmp.Or(err, queue.Push(report, now))
	}
	if err == nil {
		err = queue.Advance(now)
	}
	if err != nil {
		queue.Close()
		return nil, err
	}
	return queue, nil
}

// settleWithRestarts starts the service again after every so many reports.
func settleWithRestarts(t *testing.T, config Config, reports []Report, every int) []Estimate {
	var settled []Estimate
	config.OnEstimate = func(e Estimate) {
		if e.Settled {
			settled = append(settled, e)
		}
	}
	var kept []Report
	now := opening
	for batch := range slices.Chunk(reports, every) {
		first := at(len(settled))
		kept = slices.DeleteFunc(kept, func(report Report) bool { return !report.Until.After(first) })
		queue, err := resume(config, first, kept, now)
		must(t, err)
		for _, report := range batch {
			now = report.Until
			must(t, queue.Push(report, now))
			must(t, queue.Advance(now))
			kept = append(kept, report)
		}
		queue.Close()
	}
	return settled
}

func TestRestartsDoNotChangeWhatIsSettled(t *testing.T) {
	random := rand.New(rand.NewPCG(1, 2))
	reports := countDay(random, simulateDay(random), faults{0.01, 0.03, "2"})

	// A wave outlasts this MaxGap, so some restarts have to advance in steps.
	config := Config{Entrances: dayCounters[:1], Lanes: dayCounters[1:], MaxGap: time.Hour}
	want := settleWithRestarts(t, config, reports, len(reports))
	if got := settleWithRestarts(t, config, reports, 499); len(want) < 23*60 || !slices.Equal(got, want) {
		t.Errorf("the %d settled minutes aren't the same as the %d with no restart", len(got), len(want))
	}
}

func TestARestartInALongClosureKeepsWhoeverJoined(t *testing.T) {
	// The door's first report runs into the closure, and half of its people wait all through that.
	reports := []Report{
		saw("lane", 0, 4),
		{Counter: "door", From: at(0), Until: at(2), People: 10},
		{Counter: "door", From: at(2), Until: at(62)},
		{Counter: "lane", From: at(1), Until: at(62), Closed: true},
		saw("lane", 62, 5),
		{Counter: "door", From: at(62), Until: at(66)},
		{Counter: "lane", From: at(63), Until: at(66)},
	}
	want := settleWithRestarts(t, oneLane(nil), reports, len(reports))
	got := settleWithRestarts(t, oneLane(nil), reports, 1)
	if len(got) != 66 || got[1].Wait != 61*time.Minute || !slices.Equal(got, want) {
		t.Errorf("got  %+v\nwant %+v", got, want)
	}
}
