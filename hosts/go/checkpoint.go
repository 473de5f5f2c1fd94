// Package checkpoint turns the reports of people counters into waiting times for a security queue.
package checkpoint

import (
	"cmp"
	"errors"
	"fmt"
	"sync"
	"time"
)

// Config describes one queue. A number that's left at zero gets its default.
type Config struct {
	// The names of the counters at the ways in and at the ways out.
	Entrances, Lanes []string

	// How long the lanes have to be idle to show that the queue is empty. Make it longer than the
	// walk through an empty queue, and than any ordinary pause in screening. The default is 3.
	IdleMinutes int

	// How long every lane has to be closed, with nobody joining, to show that the queue was empty as
	// they closed. Make it longer than any hold in which people stay queueing. The default is 60.
	ClosedMinutes int

	// How long a minute waits for missing reports before its first estimate, and how far ahead a
	// counter's clock may run. It's in whole seconds, and the default is a minute.
	Grace time.Duration

	// How far now may be past the latest Advance, beyond which the clock is taken to be wrong.
	// It's in whole seconds, and the default is a day.
	MaxGap time.Duration

	// What an earlier queue had learned, each from 0 to MaxTotal. The default is nothing.
	Learned Totals

	// Gets each estimate that's new or has changed, one at a time. It may call any method but
	// Advance.
	OnEstimate func(Estimate)
}

func (c Config) withDefaults() Config {
	c.IdleMinutes = cmp.Or(c.IdleMinutes, 3)
	c.ClosedMinutes = cmp.Or(c.ClosedMinutes, 60)
	c.Grace = cmp.Or(c.Grace, time.Minute)
	c.MaxGap = cmp.Or(c.MaxGap, 24*time.Hour)
	return c
}

// Totals is what a queue has learned of how the two sides' counts usually differ. They're the raw
// counts of settled stretches, and both are halved whenever one passes MaxTotal.
type Totals struct{ Entries, Exits int64 }

// Report is what one counter counted. One that counts nobody still has to report.
type Report struct {
	Counter     string
	From, Until time.Time // Until isn't included, and fractions of a second are dropped.
	People      int64
	Closed      bool // The lane wasn't taking people, so its standing still shows nothing.
}

// Estimate is what's known of one minute. It replaces any earlier estimate of that minute.
type Estimate struct {
	Minute         time.Time // When the minute begins, in UTC.
	Settled        bool      // A settled estimate is the minute's last. Any other is provisional.
	Wait           time.Duration
	WaitKind       WaitKind
	Entries, Exits Count
	QueueLength    int64 // The people in the queue as the minute ends.

	// The entrances' silent time, added up from the first unsettled minute through this one. Above
	// zero, QueueLength and Wait may be too low, and a length of 0 doesn't mean empty. A settled
	// estimate has none.
	Blind time.Duration

	// The lanes' silent time, added up from this minute through the one in which the last of its
	// arrivals leaves, or through the latest estimated minute if some haven't left. Above zero, Wait
	// may be too long, even once it's settled. It's zero if WaitKind is NoArrivals or Unknown.
	LaneSilence time.Duration

	// It's zero while the estimate is provisional.
	StretchSilence StretchSilence
}

// StretchSilence is each side's silent time over the whole stretch that a minute settled in, added
// up over its counters. If either is above zero, the minute's Wait may be wrong in either direction.
type StretchSilence struct{ Entrances, Lanes time.Duration }

// WaitKind says how to read an estimate's Wait.
type WaitKind int

const (
	NoArrivals WaitKind = iota // Nobody joined in this minute, so there's no wait.
	Mean                       // All who joined have left, and this is their mean wait.
	AtLeast                    // Some are still queueing, and this is the mean so far.
	Unknown                    // An entrance was silent in this provisional minute, so there's no figure.
)

// Count is the people who passed all the entrances, or all the lanes, in one minute.
type Count struct {
	Raw        int64         // The people that the counters reported.
	Correction int64         // The people that they're thought to have missed.
	Allowance  int64         // The part of Correction that allows for the usual miscount, until it's settled.
	Corrected  int64         // Raw plus Correction.
	Silent     time.Duration // The time that no report covers, added up over the counters.
}

// Sign is the wait for someone who joins as the latest estimated minute ends.
type Sign struct {
	Minute time.Time // When that minute begins, in UTC. It's zero until a minute is estimated.
	Kind   SignKind
	Wait   time.Duration // It stops at the longest Duration, which is 292 years.

	// The entrances' silent time in all the provisional minutes. Above zero, Wait may be too low.
	Blind time.Duration

	// The lanes' silent time in those minutes. Above zero, Wait may be too long.
	LaneSilence time.Duration
}

// SignKind says what a sign should show.
type SignKind int

const (
	SignUnknown SignKind = iota // There's no minute yet, a counter was silent in it, or there's no pace.
	SignClosed                  // Every lane was closed throughout the minute.
	SignWait                    // Wait is the queue's length over the lanes' recent pace.
)

// A call that returns one of these has changed nothing.
var (
	ErrConfig         = errors.New("checkpoint: bad config")
	ErrBadTime        = errors.New("checkpoint: a time is outside the years 1970 to 9999")
	ErrBadInterval    = errors.New("checkpoint: the report has to end in a later second than it begins")
	ErrBadCount       = fmt.Errorf("checkpoint: the report has to count 0 to %d people", MaxPeople)
	ErrUnknownCounter = errors.New("checkpoint: there's no such counter")
	ErrTooLate        = errors.New("checkpoint: the report begins in a settled minute, or before the first")
	ErrOverlap        = errors.New("checkpoint: the counter has already reported on some of that time")
	ErrInFuture       = errors.New("checkpoint: the report ends more than Config.Grace after now")
	ErrClockJump      = errors.New("checkpoint: now is more than Config.MaxGap past the latest Advance")
	ErrClosed         = errors.New("checkpoint: the queue is closed")
)

// A sighting is refused for the same reasons, to errors.Is, but in its own words.
var (
	errSightingTooLate  = reworded{ErrTooLate, "checkpoint: the sighting is in a settled minute, or before the first"}
	errSightingInFuture = reworded{ErrInFuture, "checkpoint: the sighting is later than now"}
)

type reworded struct {
	reason error
	text   string
}

func (r reworded) Error() string { return r.text }
func (r reworded) Unwrap() error { return r.reason }

// ErrLost means that the library ran out of memory or met a bug. Close the queue and make another.
var ErrLost = errors.New("checkpoint: the queue was lost")

// Queue is one security queue. Any number of goroutines may use it at once.
type Queue struct {
	onEstimate func(Estimate)

	// Advance holds this throughout, which keeps estimates in order without holding up Push.
	delivery    sync.Mutex
	undelivered []Estimate

	state  sync.Mutex
	native *nativeQueue // It's nil once the queue is closed.
}

// New begins with an empty queue, at the start of the minute that now is in. Close it afterward.
func New(config Config, now time.Time) (*Queue, error) {
	if config.OnEstimate == nil {
		return nil, badConfig("OnEstimate is nil")
	}
	native, err := newNativeQueue(config.withDefaults(), now)
	if err != nil {
		return nil, err
	}
	return &Queue{onEstimate: config.OnEstimate, native: native}, nil
}

// Push takes in a report that arrived at now. Reports may come in any order, and the next Advance
// shows their effect.
func (q *Queue) Push(report Report, now time.Time) error {
	return q.withNative(func(native *nativeQueue) error { return native.push(report, now) })
}

// SawEmpty takes in a sighting of an empty queue at seen, which arrived at now. It shows that the
// queue was empty as that minute began, and the first Advance by which the minutes before are all due
// an estimate settles them. That can't be undone, and later reports on those minutes are refused.
// It settles nothing if someone joined during a closure, and no lane has opened since. If every lane
// was closed throughout the minute before, it also waits until its own minute is due, and settles
// nothing if the lanes have counted anyone in that. In both cases, give another in a later minute.
//
// Sightings may come in any order, and fractions of a second are dropped. One that's later than now
// gives ErrInFuture, and one before the first unsettled minute gives ErrTooLate. Test for those with
// errors.Is.
func (q *Queue) SawEmpty(seen, now time.Time) error {
	err := q.withNative(func(native *nativeQueue) error { return native.sawEmpty(seen, now) })
	switch err {
	case ErrTooLate:
		return errSightingTooLate
	case ErrInFuture:
		return errSightingInFuture
	}
	return err
}

// Advance moves on to now, and calls OnEstimate with what's new, oldest minute first. Call it every
// few seconds, whether or not any reports have come.
func (q *Queue) Advance(now time.Time) error {
	q.delivery.Lock()
	defer q.delivery.Unlock()

	err := q.withNative(func(native *nativeQueue) error {
		news, err := native.advance(now)
		q.undelivered = append(q.undelivered, news...)
		return err
	})
	if err != nil {
		return err
	}

	// OnEstimate runs after the library has returned, since a panic mustn't cross the library's
	// frames. If it does panic, the next Advance delivers the rest.
	for len(q.undelivered) > 0 {
		estimate := q.undelivered[0]
		q.undelivered = q.undelivered[1:]
		q.onEstimate(estimate)
	}
	return nil
}

// Sign returns the sign as of the latest Advance, which in OnEstimate is the one that's calling.
func (q *Queue) Sign() (sign Sign, err error) {
	err = q.withNative(func(native *nativeQueue) error {
		sign, err = native.sign()
		return err
	})
	return sign, err
}

// Learned returns the totals as of the latest Advance. Give them to the next queue in
// Config.Learned.
func (q *Queue) Learned() (totals Totals, err error) {
	err = q.withNative(func(native *nativeQueue) error {
		totals, err = native.learned()
		return err
	})
	return totals, err
}

// Close frees the queue. Minutes that are still provisional are never settled.
func (q *Queue) Close() {
	q.state.Lock()
	defer q.state.Unlock()
	if q.native != nil {
		q.native.free()
		q.native = nil
	}
}

func (q *Queue) withNative(use func(*nativeQueue) error) error {
	q.state.Lock()
	defer q.state.Unlock()
	if q.native == nil {
		return ErrClosed
	}
	return use(q.native)
}

func badConfig(reason string) error { return fmt.Errorf("%w: %s", ErrConfig, reason) }
