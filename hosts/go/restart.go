package checkpoint

import (
	"math"
	"slices"
	"time"
)

// Saved is what a service has to keep, to come through a restart.
type Saved struct {
	// The first unsettled minute, which is the one after the last settled estimate, or the queue's
	// first if there's none. Save it once Advance has returned, and not in OnEstimate, since the queue
	// needn't be empty partway through a stretch.
	First time.Time

	// What Queue.Learned returned. Save it with First, in one write and before the next Advance, or a
	// restart may learn from a stretch twice or not at all.
	Learned Totals

	// The accepted reports that end after First, and the accepted sightings from after it. Older ones
	// are passed over, so they can be dropped once First is saved.
	Reports   []Report
	Sightings []time.Time
}

// Resume returns a queue that goes on from what was saved, and is advanced to now. The estimates
// from saved.First on come again, and it takes saved.Learned in place of config.Learned.
//
// It cuts the settled part off any report in saved.Reports that begins before saved.First. Save the
// cut report in place of the whole one before First is next saved, or a second restart may lose
// someone or count them twice.
func Resume(config Config, saved *Saved, now time.Time) (*Queue, error) {
	config = config.withDefaults()
	config.Learned = saved.Learned
	queue, err := New(config, saved.First)
	if err != nil {
		return nil, err
	}
	for i, report := range saved.Reports {
		saved.Reports[i] = report.cutAt(saved.First)
	}
	if err := queue.catchUp(config, saved, now); err != nil {
		queue.Close()
		return nil, err
	}
	return queue, nil
}

// cutAt leaves out the part of a report that's before first, if it spans that time, since the queue
// would refuse it whole. It divides the people just as the queue did, by whole seconds.
func (r Report) cutAt(first time.Time) Report {
	from, cut, until := r.From.Unix(), first.Unix(), r.Until.Unix()
	if from < cut && cut < until {
		r.People -= int64(math.RoundToEven(float64(r.People*(cut-from)) / float64(until-from)))
		r.From = first
	}
	return r
}

// catchUp gives a new queue the saved reports and sightings.
func (q *Queue) catchUp(config Config, saved *Saved, now time.Time) error {
	arrived := saved.arrivalTime(now, config.Grace)
	if err := q.stepToward(arrived, saved.First, config.MaxGap); err != nil {
		return err
	}
	for _, report := range saved.Reports {
		if report.Until.Unix() > saved.First.Unix() {
			if err := q.Push(report, arrived); err != nil {
				return err
			}
		}
	}

	// Before the steps, these would have settled minutes without their reports.
	for _, seen := range saved.Sightings {
		if !seen.Before(saved.First) {
			if err := q.SawEmpty(seen, arrived); err != nil {
				return err
			}
		}
	}
	return q.Advance(now)
}

// arrivalTime returns a time at which nothing that was saved is in the future. It's now, unless the
// clock has stepped back.
func (s *Saved) arrivalTime(now time.Time, grace time.Duration) time.Time {
	times := append([]time.Time{now}, s.Sightings...)
	for _, report := range s.Reports {
		times = append(times, report.Until.Add(-grace))
	}
	return slices.MaxFunc(times, time.Time.Compare)
}

// stepToward advances a queue's clock from start until it's within maxGap of the goal.
func (q *Queue) stepToward(goal, start time.Time, maxGap time.Duration) error {
	for step := start.Add(maxGap); step.Before(goal); step = step.Add(maxGap) {
		if err := q.Advance(step); err != nil {
			return err
		}
	}
	return nil
}
