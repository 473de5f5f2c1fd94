package checkpoint

import (
	"errors"
	"slices"
	"testing"
	"time"
)

var opening = time.Date(2027, 1, 8, 0, 0, 0, 0, time.UTC)

func at(minute int) time.Time { return opening.Add(time.Duration(minute) * time.Minute) }

func minuteReport(counter string, minute int, people int64) Report {
	return Report{Counter: counter, From: at(minute), Until: at(minute + 1), People: people}
}

func oneLane(onEstimate func(Estimate)) Config {
	return Config{Entrances: []string{"door"}, Lanes: []string{"lane"}, OnEstimate: onEstimate}
}

func ignore(Estimate) {}

func expectError(t *testing.T, got, want error) {
	t.Helper()
	if !errors.Is(got, want) {
		t.Fatalf("got the error %v, want %v", got, want)
	}
}

func must(t *testing.T, err error) {
	t.Helper()
	expectError(t, err, nil)
}

func open(t *testing.T, config Config) *Queue {
	t.Helper()
	queue, err := New(config, opening)
	must(t, err)
	t.Cleanup(queue.Close)
	return queue
}

// pushMinutes reports on each minute from the opening.
func pushMinutes(t *testing.T, queue *Queue, counter string, counts ...int64) {
	t.Helper()
	for minute, people := range counts {
		must(t, queue.Push(minuteReport(counter, minute, people), at(minute+1)))
	}
}

func TestProvisionalThenSettled(t *testing.T) {
	var got []Estimate
	queue := open(t, oneLane(func(estimate Estimate) { got = append(got, estimate) }))
	pushMinutes(t, queue, "door", 10, 0, 0, 0, 0)
	must(t, queue.Advance(at(2)))
	pushMinutes(t, queue, "lane", 0, 9, 0, 0, 0)
	must(t, queue.Advance(at(5)))

	ten, silent := Count{Raw: 10, Corrected: 10}, Count{Silent: time.Minute}
	want := []Estimate{
		{Minute: at(0), Wait: 30 * time.Second, WaitKind: AtLeast, Entries: ten, Exits: silent, QueueLength: 10, LaneSilence: time.Minute},
		{Minute: at(0), Settled: true, Wait: time.Minute, WaitKind: Mean, Entries: ten, QueueLength: 10},
		{Minute: at(1), Settled: true, Exits: Count{Raw: 9, Correction: 1, Corrected: 10}},
		{Minute: at(2), Settled: true},
		{Minute: at(3), Settled: true},
		{Minute: at(4), Settled: true},
	}
	if !slices.Equal(got, want) {
		t.Errorf("got  %+v\nwant %+v", got, want)
	}
}

func TestASilentEntranceIsShown(t *testing.T) {
	type blindWait struct {
		kind        WaitKind
		wait, blind time.Duration
		length      int64
	}
	var got []blindWait
	queue := open(t, oneLane(func(e Estimate) { got = append(got, blindWait{e.WaitKind, e.Wait, e.Blind, e.QueueLength}) }))
	pushMinutes(t, queue, "door", 30)
	pushMinutes(t, queue, "lane", 10, 10, 10, 10, 10)
	must(t, queue.Push(minuteReport("door", 4, 10), at(5)))
	must(t, queue.Advance(at(5)))

	want := []blindWait{
		{Mean, time.Minute, 0, 20},
		{Unknown, 0, time.Minute, 13},
		{Unknown, 0, 2 * time.Minute, 7},
		{Unknown, 0, 3 * time.Minute, 0},
		{Mean, 0, 3 * time.Minute, 0},
	}
	if !slices.Equal(got, want) {
		t.Errorf("got  %+v\nwant %+v", got, want)
	}
}

func TestAnAllowanceIsListedForEachSide(t *testing.T) {
	for learned, want := range map[Totals][2]Count{
		{10_000, 10_300}: {{Raw: 50, Correction: 53, Allowance: 1, Corrected: 103}, {Raw: 103, Corrected: 103}},
		{10_300, 10_000}: {{Raw: 50, Correction: 56, Corrected: 106}, {Raw: 103, Correction: 3, Allowance: 3, Corrected: 106}},
	} {
		var got [2]Count
		config := oneLane(func(e Estimate) { got = [2]Count{e.Entries, e.Exits} })
		config.Learned = learned
		queue := open(t, config)
		pushMinutes(t, queue, "door", 50)
		pushMinutes(t, queue, "lane", 103)
		must(t, queue.Advance(at(1)))
		if got != want {
			t.Errorf("with %v, got %+v, want %+v", learned, got, want)
		}
	}
}
