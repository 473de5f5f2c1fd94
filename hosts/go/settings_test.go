package checkpoint

// The proofs end at the Stet library, so these tests check that what the caller says reaches it.

import (
	"testing"
	"time"
)

func TestSettingsAndTheirDefaultsTakeEffect(t *testing.T) {
	for _, test := range []struct {
		name        string
		given, want Config
	}{
		{"defaults", Config{}, Config{IdleMinutes: 3, Grace: time.Minute, MaxGap: 24 * time.Hour}},
		{
			"smaller",
			Config{IdleMinutes: 1, Grace: time.Second, MaxGap: time.Hour},
			Config{IdleMinutes: 1, Grace: time.Second, MaxGap: time.Hour},
		},
		{
			"larger",
			Config{IdleMinutes: 7, Grace: 5 * time.Minute, MaxGap: 48 * time.Hour},
			Config{IdleMinutes: 7, Grace: 5 * time.Minute, MaxGap: 48 * time.Hour},
		},
	} {
		t.Run(test.name, func(t *testing.T) {
			var latest Estimate
			config := oneLane(func(estimate Estimate) { latest = estimate })
			config.IdleMinutes, config.Grace, config.MaxGap = test.given.IdleMinutes, test.given.Grace, test.given.MaxGap
			queue := open(t, config)
			expectLatest := func(now time.Time, minute int, settled bool) {
				t.Helper()
				must(t, queue.Advance(now))
				if !latest.Minute.Equal(at(minute)) || latest.Settled != settled {
					t.Fatalf("at %v got %+v, want minute %d with Settled %v", now, latest, minute, settled)
				}
			}

			idle := test.want.IdleMinutes
			for minute := range idle {
				must(t, queue.Push(minuteReport("door", minute, 0), at(minute+1)))
				must(t, queue.Push(minuteReport("lane", minute, 0), at(minute+1)))
				expectLatest(at(minute+1), minute, minute == idle-1)
			}

			// Nobody reports on the next minute.
			overdue := at(idle + 1).Add(test.want.Grace)
			expectLatest(overdue.Add(-time.Second), idle-1, true)
			expectLatest(overdue, idle, false)

			expectError(t, queue.Advance(overdue.Add(test.want.MaxGap+time.Second)), ErrClockJump)
			must(t, queue.Advance(overdue.Add(test.want.MaxGap)))
		})
	}
}

func TestClosedMinutesAndItsDefaultTakeEffect(t *testing.T) {
	for given, want := range map[int]int{0: 60, 1: 1, 90: 90} {
		settled := false
		config := oneLane(func(estimate Estimate) { settled = settled || estimate.Settled })
		config.ClosedMinutes = given
		queue := open(t, config)
		pushMinutes(t, queue, "door", 10)
		pushMinutes(t, queue, "lane", 8)
		for minute := 1; minute <= want; minute++ {
			now := at(minute + 1)
			must(t, queue.Push(minuteReport("door", minute, 0), now))
			must(t, queue.Push(Report{Counter: "lane", From: at(minute), Until: now, Closed: true}, now))
			must(t, queue.Advance(now))
			if settled != (minute == want) {
				t.Fatalf("with ClosedMinutes %d, Settled is %v after %d of them", given, settled, minute)
			}
		}
	}
}

func TestOneClosedSecondKeepsPeopleInTheQueue(t *testing.T) {
	for closed, want := range map[bool]int64{true: 5, false: 0} {
		var latest Estimate
		queue := open(t, oneLane(func(estimate Estimate) { latest = estimate }))
		pushMinutes(t, queue, "door", 5, 0, 0, 0)
		pushMinutes(t, queue, "lane", 0, 0, 0)

		closing := at(4).Add(-time.Second)
		must(t, queue.Push(Report{Counter: "lane", From: at(3), Until: closing}, at(4)))
		must(t, queue.Push(Report{Counter: "lane", From: closing, Until: at(4), Closed: closed}, at(4)))
		must(t, queue.Advance(at(4)))
		if !latest.Minute.Equal(at(3)) || latest.Settled == closed || latest.QueueLength != want {
			t.Errorf("with Closed %v, got %+v", closed, latest)
		}
	}
}

func TestFractionsOfASecondAreDropped(t *testing.T) {
	var got []Estimate
	queue := open(t, oneLane(func(estimate Estimate) { got = append(got, estimate) }))
	const fraction = 999 * time.Millisecond
	report := Report{Counter: "door", From: at(0).Add(fraction), Until: at(1).Add(fraction), People: 60}
	must(t, queue.Push(report, report.Until))
	must(t, queue.Advance(at(2)))
	if len(got) != 1 || got[0].Entries != (Count{Raw: 60, Corrected: 60}) {
		t.Errorf("got %+v, want 60 entries and no silence in the first minute", got)
	}
}

func TestLearnedTotalsGoInAndComeOut(t *testing.T) {
	for given, want := range map[Totals]Totals{{}: {5100, 5000}, {MaxTotal, 97_001}: {52_550, 51_000}} {
		config := oneLane(ignore)
		config.Learned = given
		queue := open(t, config)
		pushMinutes(t, queue, "door", 5100, 0, 0, 0)
		pushMinutes(t, queue, "lane", 5000, 0, 0, 0)
		must(t, queue.Advance(at(4)))
		if got, err := queue.Learned(); got != want || err != nil {
			t.Errorf("from %v, got %v and the error %v, want %v", given, got, err, want)
		}
	}
}
