package checkpoint

// These tests compare what a caller is told during a simulated day with what really happened.

import (
	"math/rand/v2"
	"slices"
	"testing"
	"time"
)

// liveDay is what a day's counts led to. The errors are means over its passengers.
type liveDay struct {
	provisionalError, signError time.Duration
	learned                     Totals
}

// live judges each minute by its first wait that isn't AtLeast, and each passenger's sign by what
// it showed as they joined. A sign with no figure is taken for no wait.
func live(t *testing.T, random *rand.Rand, passengers []passenger, faults faults, learned Totals, sightings ...time.Time) liveDay {
	first := make([]Estimate, dayMinutes)
	config := Config{Entrances: dayCounters[:1], Lanes: dayCounters[1:], Learned: learned}
	config.OnEstimate = func(e Estimate) {
		if minute := e.Minute.Sub(opening) / time.Minute; first[minute].WaitKind != Mean {
			first[minute] = e
		}
	}
	queue := open(t, config)

	var signError time.Duration
	next := 0
	for _, report := range countDay(random, passengers, faults) {
		sign, err := queue.Sign()
		must(t, err)
		for ; next < len(passengers) && passengers[next].joined < report.Until.Sub(opening).Seconds(); next++ {
			waited := time.Duration((passengers[next].left - passengers[next].joined) * float64(time.Second))
			signError += (sign.Wait - waited).Abs()
		}
		must(t, queue.Push(report, report.Until))
		for ; len(sightings) > 0 && !sightings[0].After(report.Until); sightings = sightings[1:] {
			must(t, queue.SawEmpty(sightings[0], report.Until))
		}
		must(t, queue.Advance(report.Until))
	}

	learned, err := queue.Learned()
	must(t, err)
	return liveDay{meanError(passengers, first), signError / time.Duration(len(passengers)), learned}
}

func TestLiveWaitsAreCloseToTheTruthOnceTheMiscountIsLearned(t *testing.T) {
	lanesMissMore := faults{doorMisses: 0.01, laneMisses: 0.03}
	doorMissesMore := faults{doorMisses: 0.03, laneMisses: 0.01}
	for _, test := range []struct {
		name             string
		yesterday, today faults
		tolerance        time.Duration
	}{
		{"perfect counters", faults{}, faults{}, 15 * time.Second},

		// With nothing learned, these two days are off by about two minutes and one.
		{"the lanes miss more", lanesMissMore, lanesMissMore, 30 * time.Second},
		{"the door misses more", doorMissesMore, doorMissesMore, 30 * time.Second},

		// The allowance is now the error.
		{"the counters were mended overnight", lanesMissMore, faults{}, 75 * time.Second},
	} {
		t.Run(test.name, func(t *testing.T) {
			random := rand.New(rand.NewPCG(1, 2))
			yesterday := live(t, random, simulateDay(random), test.yesterday, Totals{})
			today := live(t, random, simulateDay(random), test.today, yesterday.learned)
			t.Logf("provisional waits are off by %v, and the sign by %v", today.provisionalError, today.signError)
			if max(today.provisionalError, today.signError) > test.tolerance {
				t.Errorf("want at most %v", test.tolerance)
			}
		})
	}
}

// hourlySightings are the hours at which nobody is held up, though some may be walking through.
func hourlySightings(passengers []passenger) (sightings []time.Time) {
	for hour := 1; hour < 24; hour++ {
		second := float64(3600 * hour)
		if !slices.ContainsFunc(passengers, func(p passenger) bool { return p.joined+walkSeconds < second && second < p.left }) {
			sightings = append(sightings, at(60*hour))
		}
	}
	return sightings
}

func TestSightingsKeepTheSignCloseOnADayThatIsNeverIdle(t *testing.T) {
	for _, faults := range []faults{{doorMisses: 0.01, laneMisses: 0.03}, {doorMisses: 0.03, laneMisses: 0.01}} {
		random := rand.New(rand.NewPCG(1, 2))
		var day liveDay
		for range 2 {
			passengers := simulateBusyDay(random)
			day = live(t, random, passengers, faults, day.learned, hourlySightings(passengers)...)
			t.Logf("with %+v, the sign is off by %v", faults, day.signError)
		}
		if day.signError > 45*time.Second {
			t.Errorf("with %+v, the second day's sign is off by %v", faults, day.signError)
		}
	}
}
