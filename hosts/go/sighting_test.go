package checkpoint

import (
	"errors"
	"slices"
	"strings"
	"sync"
	"testing"
	"time"
)

func TestASightingSettlesTheMinutesBeforeIt(t *testing.T) {
	var exits []Count
	queue := open(t, oneLane(func(e Estimate) {
		if e.Settled {
			exits = append(exits, e.Exits)
		}
	}))
	pushMinutes(t, queue, "door", 12, 10, 8)
	pushMinutes(t, queue, "lane", 9, 9, 9)
	must(t, queue.Advance(at(3)))
	must(t, queue.SawEmpty(at(3), at(4)))
	expectSign(t, queue, Sign{Minute: at(2), Kind: SignWait, Wait: 20 * time.Second})

	must(t, queue.Advance(at(3)))
	expectSign(t, queue, Sign{Minute: at(2), Kind: SignWait})
	if want := slices.Repeat([]Count{{Raw: 9, Correction: 1, Corrected: 10}}, 3); !slices.Equal(exits, want) {
		t.Errorf("got  %+v\nwant %+v", exits, want)
	}
}

func TestARefusedSightingSaysWhy(t *testing.T) {
	queue := open(t, oneLane(ignore))
	for _, refused := range []struct {
		seen, now time.Time
		want      error
		words     string
	}{
		{at(0).Add(-time.Second), at(3), ErrTooLate, "the sighting is in a settled minute"},
		{time.Time{}, at(3), ErrTooLate, "the sighting is in a settled minute"},
		{at(3).Add(time.Second), at(3), ErrInFuture, "the sighting is later than now"},
		{at(3), at(2 * dayMinutes), ErrClockJump, "MaxGap"},
		{at(3), time.Time{}, ErrBadTime, "1970"},
	} {
		err := queue.SawEmpty(refused.seen, refused.now)
		if !errors.Is(err, refused.want) || !strings.Contains(err.Error(), refused.words) {
			t.Errorf("%+v: got the error %v", refused, err)
		}
	}
}

func TestSeveralStaffPressWhileTheQueueAdvances(t *testing.T) {
	const minutes, staff = 300, 4
	var settled []Estimate
	queue := open(t, oneLane(func(e Estimate) {
		if e.Settled {
			settled = append(settled, e)
		}
	}))
	pushMinutes(t, queue, "door", slices.Repeat([]int64{10}, minutes)...)
	pushMinutes(t, queue, "lane", slices.Repeat([]int64{9}, minutes)...)

	// One may be overtaken by another's later sighting, and is then too late.
	var accepted [minutes + 1]bool
	var running sync.WaitGroup
	for first := 1; first <= staff; first++ {
		running.Go(func() {
			for minute := first; minute <= minutes; minute += staff {
				err := queue.SawEmpty(at(minute), at(minute))
				if accepted[minute] = err == nil; err != nil && !errors.Is(err, ErrTooLate) {
					t.Error(err)
				}
				if err := queue.Advance(at(minute)); err != nil {
					t.Error(err)
				}
			}
		})
	}
	running.Wait()

	if len(settled) != minutes {
		t.Fatalf("%d minutes were settled, want %d", len(settled), minutes)
	}
	for i, e := range settled {
		if !e.Minute.Equal(at(i)) || e.Exits.Corrected != 10 || (accepted[i+1] && e.QueueLength != 0) {
			t.Fatalf("minute %d is %+v", i, e)
		}
	}
}
