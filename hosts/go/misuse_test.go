package checkpoint

import (
	"sync"
	"testing"
	"time"
)

func TestRefusalsLeaveTheQueueWorking(t *testing.T) {
	var entries int64
	queue := open(t, oneLane(func(estimate Estimate) { entries += estimate.Entries.Raw }))
	pushMinutes(t, queue, "door", MaxPeople)

	for _, refused := range []struct {
		report Report
		want   error
	}{
		{Report{Counter: "door"}, ErrBadTime},
		{Report{Counter: "door", From: at(1), Until: at(1).Add(time.Millisecond)}, ErrBadInterval},
		{minuteReport("door", 1, -1), ErrBadCount},
		{minuteReport("door", 1, MaxPeople+1), ErrBadCount},
		{minuteReport("window", 1, 1), ErrUnknownCounter},
		{minuteReport("", 1, 1), ErrUnknownCounter},
		{minuteReport("do\xffr", 1, 1), ErrUnknownCounter},
		{minuteReport("door", -1, 1), ErrTooLate},
		{minuteReport("door", 0, 1), ErrOverlap},
		{minuteReport("door", 3, 1), ErrInFuture},
	} {
		expectError(t, queue.Push(refused.report, at(2)), refused.want)
	}
	expectError(t, queue.Advance(time.Time{}), ErrBadTime)
	expectError(t, queue.Advance(at(24*60+1)), ErrClockJump)

	must(t, queue.Advance(at(24*60)))
	if entries != MaxPeople {
		t.Errorf("counted %d entries, want %d", entries, MaxPeople)
	}
}

func TestBadConfigs(t *testing.T) {
	for _, spoil := range []func(*Config){
		func(c *Config) { c.Entrances = nil },
		func(c *Config) { c.Lanes = nil },
		func(c *Config) { c.Lanes = c.Entrances },
		func(c *Config) { c.Lanes = []string{"\xff"} },
		func(c *Config) { c.IdleMinutes = -1 },
		func(c *Config) { c.ClosedMinutes = -1 },
		func(c *Config) { c.Grace = -time.Second },
		func(c *Config) { c.Grace = 30 },
		func(c *Config) { c.MaxGap = -time.Second },
		func(c *Config) { c.MaxGap = time.Hour + time.Millisecond },
		func(c *Config) { c.Learned.Entries = -1 },
		func(c *Config) { c.Learned.Exits = MaxTotal + 1 },
		func(c *Config) { c.OnEstimate = nil },
	} {
		config := oneLane(ignore)
		spoil(&config)
		_, err := New(config, opening)
		expectError(t, err, ErrConfig)
	}
	_, err := New(oneLane(ignore), time.Time{})
	expectError(t, err, ErrBadTime)
}

func TestCallbackMayPushAndClose(t *testing.T) {
	var queue *Queue
	queue = open(t, oneLane(func(Estimate) {
		must(t, queue.Push(minuteReport("door", 1, 1), at(2)))
		queue.Close()
	}))
	must(t, queue.Advance(at(2)))
	expectError(t, queue.Advance(at(3)), ErrClosed)
	expectError(t, queue.Push(minuteReport("door", 2, 1), at(3)), ErrClosed)
	expectError(t, queue.SawEmpty(at(3), at(3)), ErrClosed)
	_, err := queue.Learned()
	expectError(t, err, ErrClosed)
	_, err = queue.Sign()
	expectError(t, err, ErrClosed)
}

func TestPanicInCallbackLosesNoLaterEstimate(t *testing.T) {
	calls := 0
	queue := open(t, oneLane(func(Estimate) {
		if calls++; calls == 2 {
			panic("the sign is broken")
		}
	}))
	func() {
		defer func() { _ = recover() }()
		t.Errorf("Advance hid a panic, and returned %v", queue.Advance(at(6)))
	}()

	must(t, queue.Advance(at(6)))
	if calls != 5 {
		t.Errorf("got %d estimates, want 5", calls)
	}
}

func TestRunningOutOfMemoryIsAnError(t *testing.T) {
	queue := open(t, oneLane(ignore))
	queue.native.heap.limit = 100_000
	expectError(t, queue.Advance(at(24*60)), ErrLost)
	expectError(t, queue.Push(minuteReport("door", 0, 1), at(1)), ErrLost)
	expectError(t, queue.SawEmpty(at(1), at(1)), ErrLost)
	_, err := queue.Sign()
	expectError(t, err, ErrLost)
	_, err = queue.Learned()
	expectError(t, err, ErrLost)
}

func TestEachCounterOnItsOwnGoroutine(t *testing.T) {
	const minutes = 600
	counters := []string{"east", "west", "1", "2", "3"}
	var settled []Estimate
	queue := open(t, Config{Entrances: counters[:2], Lanes: counters[2:], OnEstimate: func(e Estimate) {
		if e.Minute.Before(at(len(settled))) {
			t.Errorf("%v came again after it was settled", e.Minute)
		}
		if e.Settled {
			settled = append(settled, e)
		}
	}})

	// The last three minutes in every ten are idle.
	peopleIn := func(minute int) int64 { return int64(max(0, 7-minute%10)) }
	var running sync.WaitGroup
	for _, counter := range counters {
		running.Go(func() {
			for minute := range minutes {
				if err := queue.Push(minuteReport(counter, minute, peopleIn(minute)), at(minute+1)); err != nil {
					t.Error(err)
				}
				if err := queue.Advance(at(minute + 1)); err != nil {
					t.Error(err)
				}
			}
		})
	}
	running.Wait()

	if len(settled) != minutes {
		t.Fatalf("%d minutes were settled, want %d", len(settled), minutes)
	}
	for i, e := range settled {
		if !e.Minute.Equal(at(i)) || e.Entries.Raw != 2*peopleIn(i) || e.Exits.Raw != 3*peopleIn(i) {
			t.Fatalf("minute %d is %+v", i, e)
		}
	}
}
