package checkpoint

import (
	"math"
	"slices"
	"sync"
	"testing"
	"time"
)

func expectSign(t *testing.T, queue *Queue, want Sign) {
	t.Helper()
	if got, err := queue.Sign(); got != want || err != nil {
		t.Errorf("got the error %v and %+v, want %+v", err, got, want)
	}
}

func TestEachKindOfSignComesThrough(t *testing.T) {
	queue := open(t, oneLane(ignore))
	pushMinutes(t, queue, "door", 20, 10, 10, 10)
	pushMinutes(t, queue, "lane", 10)
	expectSign(t, queue, Sign{Kind: SignUnknown})

	must(t, queue.Advance(at(3)))
	expectSign(t, queue, Sign{Minute: at(1), Kind: SignUnknown, LaneSilence: time.Minute})

	must(t, queue.Push(minuteReport("lane", 3, 20), at(4)))
	must(t, queue.Advance(at(4)))
	expectSign(t, queue, Sign{Minute: at(3), Kind: SignWait, Wait: 80 * time.Second, LaneSilence: 2 * time.Minute})

	must(t, queue.Push(Report{Counter: "lane", From: at(4), Until: at(5), Closed: true}, at(5)))
	must(t, queue.Advance(at(6)))
	expectSign(t, queue, Sign{Minute: at(4), Kind: SignClosed, Blind: time.Minute, LaneSilence: 2 * time.Minute})
}

func TestTheCallbackMayReadTheSignAndTheTotals(t *testing.T) {
	var queue *Queue
	calls := 0
	queue = open(t, oneLane(func(Estimate) {
		calls++
		expectSign(t, queue, Sign{Minute: at(4), Kind: SignWait, Wait: 5 * time.Second})
		if got, err := queue.Learned(); got != (Totals{5100, 5000}) || err != nil {
			t.Errorf("got the error %v and the totals %v", err, got)
		}
	}))
	pushMinutes(t, queue, "door", 5100, 0, 0, 0, 110)
	pushMinutes(t, queue, "lane", 5000, 0, 0, 0, 100)
	must(t, queue.Advance(at(5)))
	if calls != 5 {
		t.Errorf("got %d estimates, want 5", calls)
	}
}

func TestAWaitOfCenturiesIsNotNegative(t *testing.T) {
	queue := open(t, oneLane(ignore))
	pushMinutes(t, queue, "door", slices.Repeat([]int64{MaxPeople}, 16)...)
	pushMinutes(t, queue, "lane", append(make([]int64, 14), 1, 0)...)
	must(t, queue.Advance(at(15)))
	expectSign(t, queue, Sign{Minute: at(14), Kind: SignWait, Wait: (15*MaxPeople - 1) * 10 * time.Minute})

	must(t, queue.Advance(at(16)))
	expectSign(t, queue, Sign{Minute: at(15), Kind: SignWait, Wait: math.MaxInt64})
}

func TestSignsMayBeReadWhileTheQueueAdvances(t *testing.T) {
	const minutes = 300
	queue := open(t, oneLane(ignore))
	done := make(chan struct{})
	var readers sync.WaitGroup
	defer readers.Wait()
	defer close(done)

	// The queue grows by a minute's exits in each minute, so a sign's wait has to fit its minute.
	for range 3 {
		readers.Go(func() {
			for {
				sign, err := queue.Sign()
				if err != nil || (sign != Sign{} && sign.Wait != sign.Minute.Sub(at(-1))) {
					t.Errorf("got the error %v and %+v", err, sign)
					return
				}
				select {
				case <-done:
					return
				default:
				}
			}
		})
	}
	for minute := range minutes {
		must(t, queue.Push(minuteReport("door", minute, 20), at(minute+1)))
		must(t, queue.Push(minuteReport("lane", minute, 10), at(minute+1)))
		must(t, queue.Advance(at(minute+1)))
	}
	expectSign(t, queue, Sign{Minute: at(minutes - 1), Kind: SignWait, Wait: minutes * time.Minute})
}
