package checkpoint

import (
	"fmt"
	"math/rand/v2"
	"slices"
	"testing"
	"time"
)

// A service saves what Saved says to, so that it can be restarted.
type service struct {
	t      *testing.T
	config Config
	queue  *Queue
	saved  Saved

	latest  []Estimate // The latest estimate of each minute.
	settled int
}

func startService(t *testing.T, config Config) *service {
	s := &service{t: t, config: config}
	s.config.OnEstimate = func(e Estimate) {
		minute := int(e.Minute.Sub(opening) / time.Minute)
		if minute < s.settled {
			t.Errorf("a settled minute came again: %+v", e)
		}
		if minute == len(s.latest) {
			s.latest = append(s.latest, e)
		}
		s.latest[minute] = e
		if e.Settled {
			s.settled++
		}
	}
	s.queue = open(t, s.config)
	return s
}

func (s *service) push(report Report, now time.Time) error {
	err := s.queue.Push(report, now)
	if err == nil {
		s.saved.Reports = append(s.saved.Reports, report)
	}
	return err
}

func (s *service) sawEmpty(seen, now time.Time) error {
	err := s.queue.SawEmpty(seen, now)
	if err == nil {
		s.saved.Sightings = append(s.saved.Sightings, seen)
	}
	return err
}

// live has the door and the lane report alike on each of the next minutes, and advances after each.
func (s *service) live(minutes int, door, lane Report) {
	s.t.Helper()
	door.Counter, lane.Counter = "door", "lane"
	for range minutes {
		from, until := at(len(s.latest)), at(len(s.latest)+1)
		for _, report := range []Report{door, lane} {
			report.From, report.Until = from, until
			must(s.t, s.push(report, until))
		}
		must(s.t, s.queue.Advance(until))
	}
}

func (s *service) restart(now time.Time) {
	s.t.Helper()
	first := at(s.settled)
	learned, err := s.queue.Learned()
	must(s.t, err)
	s.saved.First, s.saved.Learned = first, learned
	s.saved.Reports = slices.DeleteFunc(s.saved.Reports, func(report Report) bool { return !report.Until.After(first) })
	s.saved.Sightings = slices.DeleteFunc(s.saved.Sightings, func(seen time.Time) bool { return !seen.After(first) })
	s.queue.Close()

	s.latest = s.latest[:s.settled]
	s.queue, err = Resume(s.config, &s.saved, now)
	must(s.t, err)
	s.t.Cleanup(s.queue.Close)
}

func (s *service) expectRawEntries(settled int, want ...int64) {
	s.t.Helper()
	var got []int64
	for _, e := range s.latest {
		got = append(got, e.Entries.Raw)
	}
	if s.settled != settled || !slices.Equal(got, want) {
		s.t.Fatalf("got %v with %d settled, want %v with %d", got, s.settled, want, settled)
	}
}

// moment is what a caller can see after one report, unless its latest minute has settled.
type moment struct {
	latest  Estimate
	sign    Sign
	learned Totals
}

func (s *service) moment() (m moment) {
	s.t.Helper()
	if len(s.latest) > 0 {
		m.latest = s.latest[len(s.latest)-1]
	}
	var err error
	m.sign, err = s.queue.Sign()
	must(s.t, err)
	m.learned, err = s.queue.Learned()
	must(s.t, err)
	return m
}

// runWithRestarts restarts a service after every so many reports. Each sighting arrives with the
// first report that ends after it.
func runWithRestarts(t *testing.T, config Config, reports []Report, every int, sightings ...time.Time) (settled []Estimate, live []moment) {
	s := startService(t, config)
	now := opening
	for batch := range slices.Chunk(reports, every) {
		s.restart(now)
		for _, report := range batch {
			now = report.Until
			must(t, s.push(report, now))
			for ; len(sightings) > 0 && !sightings[0].After(now); sightings = sightings[1:] {
				must(t, s.sawEmpty(sightings[0], now))
			}
			must(t, s.queue.Advance(now))
			if len(s.latest) == 0 || len(s.latest) > s.settled {
				live = append(live, s.moment())
			}
		}
	}
	return s.latest[:s.settled], live
}

func TestRestartsDoNotChangeTheEstimatesOrTheSign(t *testing.T) {
	random := rand.New(rand.NewPCG(1, 2))
	reports := countDay(random, simulateDay(random), faults{0.01, 0.03, "2"})

	// The lane's gap leaves too little to learn from, so a second day follows.
	for _, report := range countDay(random, simulateDay(random), faults{0.01, 0.03, ""}) {
		report.From, report.Until = report.From.AddDate(0, 0, 1), report.Until.AddDate(0, 0, 1)
		reports = append(reports, report)
	}

	// A wave outlasts this MaxGap, so some restarts have to advance in steps.
	config := Config{Entrances: dayCounters[:1], Lanes: dayCounters[1:], MaxGap: time.Hour}
	want, wantLive := runWithRestarts(t, config, reports, len(reports))
	got, gotLive := runWithRestarts(t, config, reports, 499)
	if len(want) < 47*60 || !slices.Equal(got, want) {
		t.Errorf("the %d settled minutes aren't the same as the %d with no restart", len(got), len(want))
	}
	if !slices.Equal(gotLive, wantLive) {
		t.Error("the provisional estimates, the signs or the totals aren't the same as with no restart")
	}
	if !slices.ContainsFunc(wantLive, func(m moment) bool { return m.latest.Exits.Allowance > 0 }) {
		t.Error("no minute had an allowance, so this day doesn't test the totals")
	}
}

func TestARestartKeepsASightingThatHasNotSettledYet(t *testing.T) {
	// The spare lane never reports, so each sighting waits out the grace. Some reports span its time.
	var reports []Report
	for from := opening; from.Before(at(12)); from = from.Add(25 * time.Second) {
		until := from.Add(25 * time.Second)
		reports = append(reports, Report{"door", from, until, 10, false}, Report{"lane", from, until, 7, false})
	}
	config := Config{Entrances: []string{"door"}, Lanes: []string{"lane", "spare"}, MaxGap: time.Minute}
	sightings := []time.Time{at(3), at(4).Add(30 * time.Second), at(9)}
	want, _ := runWithRestarts(t, config, reports, len(reports), sightings...)
	got, _ := runWithRestarts(t, config, reports, 1, sightings...)
	if len(got) != 9 || !slices.Equal(got, want) {
		t.Errorf("got  %+v\nwant %+v", got, want)
	}
}

func TestARestartInALongClosureKeepsWhoeverJoined(t *testing.T) {
	// The door's first report runs into the closure, and half of its people wait all through that.
	reports := []Report{
		minuteReport("lane", 0, 4),
		{Counter: "door", From: at(0), Until: at(2), People: 10},
		{Counter: "door", From: at(2), Until: at(62)},
		{Counter: "lane", From: at(1), Until: at(62), Closed: true},
		minuteReport("lane", 62, 5),
		{Counter: "door", From: at(62), Until: at(66)},
		{Counter: "lane", From: at(63), Until: at(66)},
	}
	want, _ := runWithRestarts(t, oneLane(nil), reports, len(reports))
	got, _ := runWithRestarts(t, oneLane(nil), reports, 1)
	if len(got) != 66 || got[1].Wait != 61*time.Minute || !slices.Equal(got, want) {
		t.Errorf("got  %+v\nwant %+v", got, want)
	}
}

func TestARestartAfterReportsThatEndJustPastTheMinute(t *testing.T) {
	const fraction = 200 * time.Millisecond
	s := startService(t, oneLane(nil))
	for minute, people := range [][2]int64{{10, 10}, {0, 0}, {0, 0}, {0, 0}, {12, 2}} {
		from, until := at(minute).Add(fraction), at(minute+1).Add(fraction)
		must(t, s.push(Report{"door", from, until, people[0], false}, until))
		must(t, s.push(Report{"lane", from, until, people[1], false}, until))
		must(t, s.queue.Advance(until))
	}

	s.restart(at(6))
	s.expectRawEntries(4, 10, 0, 0, 0, 12)
	if got := s.latest[4].Exits.Raw; got != 2 {
		t.Errorf("got %d raw exits, want 2", got)
	}
}

func TestARestartCutsAReportByWholeSeconds(t *testing.T) {
	past := func(second time.Duration) time.Time { return opening.Add(second*time.Second + 900*time.Millisecond) }
	s := startService(t, oneLane(nil))
	now := at(2).Add(6 * time.Second)
	must(t, s.push(Report{"door", past(0), past(55), 0, false}, now))
	must(t, s.push(Report{"door", past(55), past(65), 6, false}, now))
	must(t, s.push(Report{"door", past(65), past(125), 0, false}, now))
	must(t, s.push(Report{"lane", past(0), past(125), 0, false}, now))
	must(t, s.sawEmpty(at(1), now))
	must(t, s.queue.Advance(now))
	s.expectRawEntries(1, 3, 3)

	s.restart(now)
	s.expectRawEntries(1, 3, 3)
}

func TestTwoRestartsWithinOneReportLoseNobody(t *testing.T) {
	s := startService(t, oneLane(nil))
	must(t, s.push(Report{"door", at(0), at(4), 10, false}, at(4)))
	must(t, s.push(Report{"lane", at(0), at(4), 8, false}, at(4)))
	for _, minute := range []int{1, 3, 4} {
		must(t, s.sawEmpty(at(minute), at(4)))
		must(t, s.queue.Advance(at(4)))
		s.restart(at(4))
	}
	s.expectRawEntries(4, 2, 3, 2, 3)
}

func TestARestartPassesOverWhatHasSettled(t *testing.T) {
	var got []Estimate
	config := oneLane(func(e Estimate) { got = append(got, e) })
	kept := []Report{minuteReport("door", 1, 9), minuteReport("door", 2, 4), minuteReport("lane", 2, 4)}
	queue, err := Resume(config, &Saved{First: at(2), Reports: kept, Sightings: []time.Time{at(1), at(2)}}, at(3))
	must(t, err)
	defer queue.Close()

	four := Count{Raw: 4, Corrected: 4}
	if want := []Estimate{{Minute: at(2), WaitKind: Mean, Entries: four, Exits: four}}; !slices.Equal(got, want) {
		t.Errorf("got  %+v\nwant %+v", got, want)
	}
}

func TestARestartFailsIfACounterWasRenamed(t *testing.T) {
	saved := Saved{First: opening, Reports: []Report{minuteReport("old door", 0, 4)}}
	queue, err := Resume(oneLane(ignore), &saved, at(1))
	expectError(t, err, ErrUnknownCounter)
	if queue != nil {
		t.Error("got a queue along with the error")
	}
}

func TestARestartAfterTheClockHasSteppedBack(t *testing.T) {
	s := startService(t, oneLane(nil))
	for minute := range 3 {
		must(t, s.push(minuteReport("door", minute, 10), at(3)))
		must(t, s.push(minuteReport("lane", minute, 9), at(3)))
	}
	must(t, s.sawEmpty(at(3), at(3)))

	s.restart(at(1))
	s.expectRawEntries(0, 10)
	must(t, s.queue.Advance(at(3)))
	s.expectRawEntries(3, 10, 10, 10)
}

// restartedAfterHold has eight people join in the first minute, and the lane close for the next 20.
// Staff see nobody 55 seconds after that, and then the service restarts.
func restartedAfterHold(t *testing.T) *service {
	s := startService(t, oneLane(nil))
	s.live(1, Report{People: 8}, Report{})
	s.live(20, Report{}, Report{Closed: true})
	seen := at(21).Add(55 * time.Second)
	must(t, s.sawEmpty(seen, seen))
	must(t, s.queue.Advance(seen))
	s.restart(seen)
	return s
}

func TestASightingAfterAHoldWaitsForItsOwnMinuteThroughARestart(t *testing.T) {
	s := restartedAfterHold(t)
	s.live(1, Report{}, Report{People: 8})
	if s.settled != 0 {
		t.Errorf("%d minutes settled, though the lane took people", s.settled)
	}
	s.live(3, Report{}, Report{})
	if got := s.latest[0]; !got.Settled || got.WaitKind != Mean || got.Wait != 21*time.Minute {
		t.Errorf("got %+v, want a settled wait of 21 minutes", got)
	}

	s = restartedAfterHold(t)
	s.live(1, Report{}, Report{})
	if got := s.latest[0].Exits; s.settled != 21 || got != (Count{Correction: 8, Corrected: 8}) {
		t.Errorf("got the exits %+v with %d settled, want 0+8 with 21", got, s.settled)
	}
}

// Reports of any length are lost, refused and accepted, at any fraction of a second, between
// sightings and restarts. With an odd seed, the clock is behind at each restart.
func TestEveryoneIsCountedOnceThroughAnyRestarts(t *testing.T) {
	for seed := range uint64(300) {
		t.Run(fmt.Sprint(seed), func(t *testing.T) {
			random := rand.New(rand.NewPCG(seed, 3))
			upTo := func(limit time.Duration) time.Duration { return time.Duration(random.Int64N(int64(limit))) }
			config := oneLane(nil)
			config.Grace = time.Duration(random.IntN(3)) * time.Minute
			config.MaxGap = time.Duration(2*random.IntN(3)) * time.Minute
			config.ClosedMinutes = random.IntN(3)
			s := startService(t, config)

			// The people and the seconds of each side's accepted reports.
			var want, got [2]struct{ people, seconds int64 }
			now, next := opening, [2]time.Time{opening, opening}
			for range 100 {
				now = now.Add(upTo(30 * time.Second))
				side := random.IntN(2)
				until := next[side].Add(upTo(time.Duration(1+random.IntN(6)) * time.Minute))
				if until.Before(now.Add(2 * time.Minute)) {
					people := random.Int64N([]int64{1, 3, 30, MaxPeople}[random.IntN(4)])
					report := Report{[]string{"door", "lane"}[side], next[side], until, people, random.IntN(3) == 0}
					if random.IntN(10) > 0 && s.push(report, now) == nil {
						want[side].people += people
						want[side].seconds += until.Unix() - next[side].Unix()
					}
					next[side] = until
				}
				if random.IntN(6) == 0 {
					_ = s.sawEmpty(now.Add(-upTo(3*time.Minute)), now)
				}
				must(t, s.queue.Advance(now))
				if random.IntN(4) == 0 {
					s.restart(now.Add(-time.Duration(seed%2) * upTo(10*time.Minute)))
					for step := -10; step <= 0; step++ {
						must(t, s.queue.Advance(now.Add(time.Duration(step)*time.Minute)))
					}
				}
			}

			for range 10 {
				now = now.Add(time.Minute)
				must(t, s.queue.Advance(now))
			}
			for _, e := range s.latest {
				for side, count := range []Count{e.Entries, e.Exits} {
					got[side].people += count.Raw
					got[side].seconds += int64((time.Minute - count.Silent) / time.Second)
				}
			}
			if got != want {
				t.Errorf("got %+v, want %+v", got, want)
			}
		})
	}
}
