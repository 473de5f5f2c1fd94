package checkpoint

// These tests simulate each passenger of a day, so they know the true waits.

import (
	"math"
	"math/rand/v2"
	"slices"
	"testing"
	"time"
)

const (
	dayMinutes     = 24 * 60
	reportSeconds  = 25 // This doesn't divide a minute, so some reports span two.
	reportsEachDay = 60 * dayMinutes / reportSeconds
)

var dayCounters = []string{"door", "1", "2", "3", "4"}

type passenger struct {
	joined, left float64 // In seconds since the opening.
	lane         int
}

// simulateDay has three waves of five hours, each of which outruns the lanes at its peak.
func simulateDay(random *rand.Rand) []passenger {
	var passengers []passenger
	freeAt := make([]float64, len(dayCounters)-1)
	for _, waveStart := range []float64{4 * 3600, 10 * 3600, 16 * 3600} {
		for second := 0.0; second < 5*3600; second++ {
			if random.Float64() > 0.3*math.Sin(math.Pi*second/(5*3600)) {
				continue
			}
			passengers = append(passengers, join(random, freeAt, waveStart+second))
		}
	}
	return passengers
}

// simulateBusyDay has the same waves, and never fewer than three passengers a minute.
func simulateBusyDay(random *rand.Rand) []passenger {
	var passengers []passenger
	freeAt := make([]float64, len(dayCounters)-1)
	for second := 0.0; second < 60*(dayMinutes-1); second++ {
		wave := 0.0
		if second > 4*3600 && second < 21*3600 {
			wave = 0.3 * math.Sin(math.Pi*math.Mod(second-4*3600, 6*3600)/(5*3600))
		}
		if random.Float64() <= max(wave, 0.05) {
			passengers = append(passengers, join(random, freeAt, second))
		}
	}
	return passengers
}

const walkSeconds = 30

// join sends someone to the lane that's free first.
func join(random *rand.Rand, freeAt []float64, joined float64) passenger {
	lane := slices.Index(freeAt, slices.Min(freeAt))
	left := max(joined+walkSeconds, freeAt[lane])
	freeAt[lane] = left + 10 + 10*random.Float64()
	return passenger{joined, left, lane}
}

type faults struct {
	doorMisses, laneMisses float64 // The share of people that each kind of counter misses.
	lostCounter            string  // Its reports from 06:00 to 06:20 never arrive.
}

// countDay returns the day's reports, in the order that they arrive.
func countDay(random *rand.Rand, passengers []passenger, faults faults) []Report {
	counts := make([][reportsEachDay]int64, len(dayCounters))
	for _, p := range passengers {
		if random.Float64() >= faults.doorMisses {
			counts[0][int(p.joined)/reportSeconds]++
		}
		if random.Float64() >= faults.laneMisses {
			counts[1+p.lane][int(p.left)/reportSeconds]++
		}
	}

	var reports []Report
	for slot := range reportsEachDay {
		from := opening.Add(time.Duration(slot) * reportSeconds * time.Second)
		until := from.Add(reportSeconds * time.Second)
		for i, counter := range dayCounters {
			if counter == faults.lostCounter && from.Hour() == 6 && from.Minute() < 20 {
				continue
			}
			reports = append(reports, Report{Counter: counter, From: from, Until: until, People: counts[i][slot]})
		}
	}
	return reports
}

// meanError compares each passenger's minute's settled wait with that minute's true mean wait.
func meanError(passengers []passenger, settled []Estimate) time.Duration {
	var excess [dayMinutes]float64
	for _, p := range passengers {
		minute := int(p.joined) / 60
		excess[minute] += settled[minute].Wait.Seconds() - (p.left - p.joined)
	}
	total := 0.0
	for _, seconds := range excess {
		total += math.Abs(seconds)
	}
	return time.Duration(total / float64(len(passengers)) * float64(time.Second))
}

func settleDay(t *testing.T, reports []Report) []Estimate {
	var settled []Estimate
	queue := open(t, Config{Entrances: dayCounters[:1], Lanes: dayCounters[1:], OnEstimate: func(e Estimate) {
		if e.Settled {
			settled = append(settled, e)
		}
	}})
	for batch := range slices.Chunk(reports, 7) {
		for _, report := range batch {
			must(t, queue.Push(report, report.Until))
		}
		must(t, queue.Advance(batch[0].Until))
	}
	return settled
}

func TestSettledWaitsAreCloseToTheTruth(t *testing.T) {
	for _, day := range []struct {
		name      string
		faults    faults
		tolerance time.Duration
	}{
		{"perfect counters", faults{}, 5 * time.Second},
		{"the lanes miss more", faults{doorMisses: 0.01, laneMisses: 0.04}, 30 * time.Second},
		{"the door misses more", faults{doorMisses: 0.04, laneMisses: 0.01}, 30 * time.Second},
		{"a lane goes silent", faults{0.01, 0.03, "2"}, 30 * time.Second},
		{"the door goes silent", faults{0.03, 0.01, "door"}, 30 * time.Second},
		{"only a lane's silence", faults{0, 0, "2"}, 30 * time.Second},
		{"only the door's silence", faults{0, 0, "door"}, 30 * time.Second},

		// The two sides' misses partly cancel in these, which hides some of them.
		{"a lane goes silent, and the door misses more", faults{0.04, 0.01, "2"}, 40 * time.Second},
		{"the door goes silent, and the lanes miss more", faults{0.01, 0.04, "door"}, 50 * time.Second},
	} {
		t.Run(day.name, func(t *testing.T) {
			random := rand.New(rand.NewPCG(1, 2))
			passengers := simulateDay(random)
			got := meanError(passengers, settleDay(t, countDay(random, passengers, day.faults)))
			t.Logf("%d passengers, with a mean error of %v", len(passengers), got.Round(time.Second))
			if got > day.tolerance {
				t.Errorf("want at most %v", day.tolerance)
			}
		})
	}
}

func TestAnHourOfSilenceAtTheDoorMisleadsNobody(t *testing.T) {
	random := rand.New(rand.NewPCG(1, 2))
	passengers := simulateDay(random)
	var trueLengths [dayMinutes]int64
	for _, p := range passengers {
		for minute := int(p.joined) / 60; minute < int(p.left)/60; minute++ {
			trueLengths[minute]++
		}
	}

	// A report that spans two minutes is divided by time, which may put a few people in the wrong one.
	const slack = 5
	tooLow := 0
	queue := open(t, Config{Entrances: dayCounters[:1], Lanes: dayCounters[1:], OnEstimate: func(e Estimate) {
		if (e.WaitKind == Unknown) != (!e.Settled && e.Minute.Hour() == 7) {
			t.Fatalf("got the wrong kind of wait in %+v", e)
		}
		want := trueLengths[e.Minute.Sub(opening)/time.Minute]
		if !e.Settled && e.QueueLength < want-slack {
			tooLow++
			if e.Blind == 0 {
				t.Fatalf("with %d people in the queue, got %+v", want, e)
			}
		}
	}})
	for _, report := range countDay(random, passengers, faults{}) {
		if report.Counter != "door" || report.From.Hour() != 7 {
			must(t, queue.Push(report, report.Until))
			must(t, queue.Advance(report.Until))
		}
	}
	if tooLow == 0 {
		t.Error("the silence made no length too low, so this day tests nothing")
	}
}
