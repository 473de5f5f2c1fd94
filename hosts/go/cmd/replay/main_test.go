package main

import (
	_ "embed"
	"fmt"
	"maps"
	"math/rand/v2"
	"os"
	"os/exec"
	"regexp"
	"slices"
	"strings"
	"testing"
	"time"

	"checkpoint"
)

// TestMain lets a test run this program as the command itself.
func TestMain(m *testing.M) {
	if os.Getenv("RUN_REPLAY") != "" {
		main()
		return
	}
	m.Run()
}

func command(options, log string) *exec.Cmd {
	replay := exec.Command(os.Args[0], strings.Fields(options)...)
	// The race detector would otherwise pause for a second at each exit.
	replay.Env = append(os.Environ(), "RUN_REPLAY=1", "GORACE=atexit_sleep_ms=0")
	replay.Stdin = strings.NewReader(log)
	return replay
}

// run returns all that the command prints, with its warnings in their places, and how it exits.
func run(options, log string) (string, error) {
	output, err := command(options, log).CombinedOutput()
	return string(output), err
}

//go:embed morning.csv
var morning string

const settledMorning = `06:00 settled      in  12+0   out   2+0   queue  10  waited 56s
06:01 settled      in  15+0   out   7+1   queue  17  waited 1m39s
06:02 settled      in   8+0   out   8+0   queue  17  waited 1m57s
06:03 settled      in   3+0   out   8+1   queue  11  waited 1m49s
06:04 settled      in   0+0   out   8+1   queue   2  no arrivals
06:05 settled      in   0+0   out   2+0   queue   0  no arrivals
06:06 settled      in   0+0   out   0+0   queue   0  no arrivals
06:07 settled      in   0+0   out   0+0   queue   0  no arrivals
06:08 settled      in   0+0   out   0+0   queue   0  no arrivals
`

func TestReplay(t *testing.T) {
	lines := strings.SplitAfter(morning, "\n")
	for _, test := range []struct{ name, log, settled, warnings string }{
		{"the sample", morning, settledMorning, ""},
		{"an empty log", "", "", ""},
		{"a repeated line", lines[0] + morning, settledMorning, "line 2: " + checkpoint.ErrOverlap.Error() + "\n"},
		{"a lost report in the idle time", strings.Replace(morning, lines[22], "", 1), "", ""},
		{"no open lane", strings.ReplaceAll(morning, "open", "closed"), "", ""},
	} {
		if got, err := run("-settled", test.log); got != test.warnings+test.settled || err != nil {
			t.Errorf("%s: got the error %v and\n%s", test.name, err, got)
		}
	}
}

func TestWarningsAreKeptApartFromEstimates(t *testing.T) {
	firstLine, _, _ := strings.Cut(morning, "\n")
	if got, err := command("-settled", firstLine+"\n"+morning).Output(); string(got) != settledMorning || err != nil {
		t.Errorf("got the error %v and\n%s", err, got)
	}
}

//go:embed silent_door.csv
var silentDoor string

func TestASilentDoorIsShown(t *testing.T) {
	printed, err := run("-lanes lane", silentDoor)

	// A warning would be kept too, and so would fail the test.
	latest := map[string]string{}
	for line := range strings.Lines(printed) {
		minute, _, _ := strings.Cut(line, " ")
		latest[minute] = line
	}

	const want = `06:00 provisional  in  30+0   out  10+0   queue  20  waited 1m0s
06:01 provisional  in   0+3   out  10+0   queue  13  wait unknown  (blind for 1m0s, so may be low)
06:02 provisional  in   0+4   out  10+0   queue   7  wait unknown  (blind for 2m0s, so may be low)
06:03 provisional  in   0+3   out  10+0   queue   0  wait unknown  (blind for 3m0s, so may be low)
06:04 provisional  in  10+0   out  10+0   queue   0  waited 0s  (blind for 3m0s, so may be low)
`
	if got := strings.Join(slices.Sorted(maps.Values(latest)), ""); got != want || err != nil {
		t.Errorf("got the error %v and\n%s", err, got)
	}
}

//go:embed lost_reports.csv
var lostReports string

func TestAWaitThatSpansLostReportsIsShown(t *testing.T) {
	got, err := run("-settled", lostReports)
	const warning = "  (stretch silent for 2m0s at the entrances and 4m0s at the lanes, so may be wrong)\n"
	const want = "06:00 settled      in  10+0   out   0+0   queue  10  waited 3m0s  (lanes silent for 4m0s, so may be too long)" + warning +
		"06:01 settled      in   0+0   out   0+0   queue  10  no arrivals" + warning +
		"06:02 settled      in   0+0   out   0+0   queue  10  no arrivals" + warning +
		"06:03 settled      in  10+0   out  10+0   queue  10  waited 1m0s" + warning
	if !strings.HasPrefix(got, want) || strings.Contains(got, "line ") || err != nil {
		t.Errorf("got the error %v and\n%s", err, got)
	}
}

func pastSix(minutes int) string {
	return time.Date(2027, 1, 8, 6, minutes, 0, 0, time.UTC).Format(time.RFC3339)
}

// minuteLine is the line of a report on the minute that begins some minutes after 06:00.
func minuteLine(counter string, minute, people int) string {
	return fmt.Sprintf("%s,%s,%s,%d,open\n", counter, pastSix(minute), pastSix(minute+1), people)
}

func TestTheWaitsBetweenTwoGapsComeWithAWarning(t *testing.T) {
	log := ""
	for minute := range 306 {
		people := 10
		if minute >= 300 {
			people = 0
		}
		if minute < 240 || minute >= 260 {
			log += minuteLine("door", minute, people)
		}
		if minute < 10 || minute >= 30 {
			log += minuteLine("lane", minute, people)
		}
	}
	const warning = "  (stretch silent for 20m0s at the entrances and 20m0s at the lanes, so may be wrong)\n"
	got, err := run("-settled -lanes lane", log)
	if strings.Count(got, warning) != 303 || err != nil ||
		!strings.Contains(got, "08:00 settled      in  10+0   out  10+0   queue 200  waited 20m0s"+warning) ||
		!strings.HasSuffix(got, "11:05 settled      in   0+0   out   0+0   queue   0  no arrivals\n") {
		t.Errorf("got the error %v and\n%s", err, got)
	}
}

func TestADeadDoorsSettledWaitsComeWithAWarning(t *testing.T) {
	log := minuteLine("lane", 0, 8) + minuteLine("lane", 1, 20) + minuteLine("lane", 2, 8) +
		"empty,2027-01-08T06:03:00Z\n" + minuteLine("lane", 3, 0)
	const warning = "  (stretch silent for 3m0s at the entrances and 0s at the lanes, so may be wrong)\n"
	const want = "06:00 settled      in   0+12  out   8+0   queue   4  waited 12s" + warning +
		"06:01 settled      in   0+16  out  20+0   queue   0  waited 6s" + warning +
		"06:02 settled      in   0+8   out   8+0   queue   0  waited 0s" + warning
	if got, err := run("-settled -lanes lane", log); got != want || err != nil {
		t.Errorf("got the error %v and\n%s", err, got)
	}
}

func TestSilenceAtTheLanesAloneComesWithAWarning(t *testing.T) {
	log := minuteLine("door", 0, 0) + "empty,2027-01-08T06:01:00Z\n" + minuteLine("door", 1, 0)
	const want = "no arrivals  (stretch silent for 0s at the entrances and 2m0s at the lanes, so may be wrong)\n"
	if got, err := run("-settled", log); !strings.HasSuffix(got, want) || err != nil {
		t.Errorf("got the error %v and\n%s", err, got)
	}
}

// sixMinutes is a log in which the first three minutes wait 24 s, 23 s and 8 s.
func sixMinutes() (log string) {
	for minute, people := range [][2]int{{10, 5}, {10, 13}, {10, 15}, {0, 0}, {0, 0}, {0, 0}} {
		log += minuteLine("door", minute, people[0]) + minuteLine("lane", minute, people[1])
	}
	return log
}

func TestARefusedFirstLineChangesNothing(t *testing.T) {
	settled, err := run("-settled -lanes lane", sixMinutes())
	waits := regexp.MustCompile("waited .*").FindAllString(settled, -1)
	if strings.Count(settled, "\n") != 6 || !slices.Equal(waits, []string{"waited 24s", "waited 23s", "waited 8s"}) || err != nil {
		t.Fatalf("got the error %v and\n%s", err, settled)
	}

	usual, _ := run("-sign -lanes lane", sixMinutes())
	for line, refusal := range map[string]error{
		"gate9,2027-01-08T05:50:00Z,2027-01-08T05:51:00Z,4,open\n": checkpoint.ErrUnknownCounter,
		"door,2027-01-08T07:00:00Z,2027-01-08T07:01:00Z,-1,open\n": checkpoint.ErrBadCount,
		"door,1969-12-31T23:59:00Z,1970-01-01T00:00:00Z,4,open\n":  checkpoint.ErrBadTime,
	} {
		got, err := run("-sign -lanes lane", line+sixMinutes())
		if got != "line 1: "+refusal.Error()+"\n"+usual || err != nil {
			t.Errorf("after %sgot the error %v and\n%s", line, err, got)
		}
	}
}

// withoutWarnings takes the warnings out of what a log printed, and the lines that they name out of
// the log.
func withoutWarnings(printed string, lines []string) (answers string, accepted []string) {
	for i, line := range lines {
		if !strings.Contains(printed, fmt.Sprintf("line %d:", i+1)) {
			accepted = append(accepted, line)
		}
	}
	return regexp.MustCompile(`(?m)^line \d+: .*\n`).ReplaceAllString(printed, ""), accepted
}

func TestALogGivesTheSameAnswersWithoutItsRefusedLines(t *testing.T) {
	for seed := range uint64(200) {
		t.Run(fmt.Sprint(seed), func(t *testing.T) {
			random := rand.New(rand.NewPCG(seed, 5))
			lines := slices.Collect(strings.Lines(sixMinutes()))
			for range 1 + random.IntN(6) {
				minute := []int{random.IntN(7), random.IntN(120) - 60, -60 * 24 * 365 * 60}[random.IntN(3)]
				stray := []string{
					minuteLine("gate9", minute, 4),
					minuteLine("door", minute, -1),
					minuteLine("lane", minute, 4),
					"door," + pastSix(minute) + "," + pastSix(minute-1) + ",4,open\n",
					"door," + pastSix(minute) + "," + pastSix(minute+48*60) + ",4,open\n",
					"empty," + pastSix(minute) + "\n",
				}[random.IntN(6)]
				lines = slices.Insert(lines, random.IntN(2)*random.IntN(len(lines)+1), stray)
			}

			printed, err := run("-sign -lanes lane", strings.Join(lines, ""))
			got, accepted := withoutWarnings(printed, lines)
			want, errAgain := run("-sign -lanes lane", strings.Join(accepted, ""))
			if len(accepted) == 0 || got != want || err != nil || errAgain != nil {
				t.Errorf("with %q, got the errors %v and %v, and\n%swant\n%s", lines, err, errAgain, got, want)
			}
		})
	}
}

func TestAnUnreadableLineIsNamed(t *testing.T) {
	for _, field := range []string{"open", ",open", "12", "06:00:00Z", "06:01:00Z"} {
		got, err := run("-settled", strings.Replace(morning, field, "?", 1))
		if err == nil || !strings.Contains(got, "line 1:") {
			t.Errorf("without %q, got the error %v and\n%s", field, err, got)
		}
	}
}

func TestALineOfTheWrongLengthStopsTheRun(t *testing.T) {
	for _, line := range []string{"door", "door," + pastSix(0), "empty," + pastSix(0) + ",0", "a,b,c,d,e,f"} {
		if got, err := run("", "\n"+line+"\n"+morning); got != "record on line 2: wrong number of fields\n" || err == nil {
			t.Errorf("with %q, got the error %v and\n%s", line, err, got)
		}
	}
}

//go:embed sighting.csv
var sighting string

const settledBySighting = `06:00 settled      in  12+0   out   9+1   queue   2  waited 6s
06:01 settled      in  10+0   out   9+1   queue   2  waited 12s
06:02 settled      in   8+0   out   9+1   queue   0  waited 6s
`

func TestASightingIsALineOfTwoFields(t *testing.T) {
	const early, late = "empty,2027-01-08T06:00:30Z\n", "empty,2027-01-08T06:01:00Z\n"
	const warning = "checkpoint: the sighting is in a settled minute, or before the first\n"
	for _, test := range []struct{ name, options, log, want string }{
		{"the sample", "-lanes lane", sighting, settledBySighting},
		{"two that are too late", "-lanes lane", sighting + late + late, settledBySighting + "line 8: " + warning + "line 9: " + warning},
		{"one on the first line", "-lanes lane", early + sighting, settledBySighting},
		{"a counter named empty", "-lanes empty", strings.ReplaceAll(sighting, "lane", "empty"), settledBySighting},
	} {
		if got, err := run("-settled "+test.options, test.log); got != test.want || err != nil {
			t.Errorf("%s: got the error %v and\n%s", test.name, err, got)
		}
	}
}

func TestAnUnreadableSightingStopsTheRun(t *testing.T) {
	const seen = "2027-01-08T06:03:00Z"
	for _, line := range []string{"empty,soon", "empty,", "empty", "empty," + seen + ",0", "door," + seen} {
		got, err := run("-settled -lanes lane", sighting+line+"\nempty,2027-01-08T06:01:00Z\n")
		if err == nil || !strings.Contains(got, "line 8:") || strings.Contains(got, "line 9:") {
			t.Errorf("with %q, got the error %v and\n%s", line, err, got)
		}
	}
}

func TestLostOutputIsAFailure(t *testing.T) {
	for mode, want := range map[int]int{os.O_WRONLY: 0, os.O_RDONLY: 1} {
		output, err := os.OpenFile(os.DevNull, mode, 0)
		if err != nil {
			t.Fatal(err)
		}
		defer output.Close()

		var complaint strings.Builder
		replay := command("", morning)
		replay.Stdout, replay.Stderr = output, &complaint
		err = replay.Run()
		if replay.ProcessState.ExitCode() != want || (complaint.Len() == 0) != (want == 0) {
			t.Errorf("got the error %v and the complaint %q, want the exit code %d", err, &complaint, want)
		}
	}
}

func TestTheLengthOfALongClosureIsAnOption(t *testing.T) {
	const log = `door,2027-01-08T06:00:00Z,2027-01-08T06:01:00Z,10,open
lane,2027-01-08T06:00:00Z,2027-01-08T06:01:00Z,8,open
door,2027-01-08T06:01:00Z,2027-01-08T07:01:00Z,0,open
lane,2027-01-08T06:01:00Z,2027-01-08T07:01:00Z,0,closed`
	const settled = "06:00 settled      in  10+0   out   8+2   queue   0  waited 0s\n"
	for option, want := range map[string]string{"": settled, "-closed 60": settled, "-closed 61": ""} {
		if got, err := run("-settled -lanes lane "+option, log); got != want || err != nil {
			t.Errorf("with %q, got the error %v and\n%s", option, err, got)
		}
	}
}

func TestTheSignIsPrintedWheneverItChanges(t *testing.T) {
	const log = `door,2027-01-08T06:00:00Z,2027-01-08T06:01:00Z,20,open
lane,2027-01-08T06:00:00Z,2027-01-08T06:01:00Z,10,open
door,2027-01-08T06:01:00Z,2027-01-08T06:02:00Z,10,open
door,2027-01-08T06:02:00Z,2027-01-08T06:03:00Z,10,open
door,2027-01-08T06:03:00Z,2027-01-08T06:04:00Z,10,open
lane,2027-01-08T06:03:00Z,2027-01-08T06:04:00Z,20,open
lane,2027-01-08T06:01:00Z,2027-01-08T06:02:00Z,10,open
lane,2027-01-08T06:04:00Z,2027-01-08T06:06:00Z,0,closed`
	const want = `06:00 sign         wait 1m0s
06:01 sign         wait unknown  (lanes silent for 1m0s, so may be too long)
06:02 sign         wait unknown  (lanes silent for 2m0s, so may be too long)
06:03 sign         wait 1m20s  (lanes silent for 2m0s, so may be too long)
06:03 sign         wait 45s  (lanes silent for 1m0s, so may be too long)
06:04 sign         closed  (blind for 1m0s, so may be low)  (lanes silent for 1m0s, so may be too long)
`
	if got, err := run("-settled -sign -lanes lane", log); got != want || err != nil {
		t.Errorf("got the error %v and\n%s", err, got)
	}
}

func TestTheTotalsAreAnOption(t *testing.T) {
	const log = `door,2027-01-08T06:00:00Z,2027-01-08T06:02:00Z,100,open
lane,2027-01-08T06:00:00Z,2027-01-08T06:02:00Z,80,open`
	for totals, want := range map[string]string{"10000,10300": "35s", "4999,5300": "30s"} {
		got, err := run("-settled -sign -lanes lane -totals "+totals, log)
		if !strings.HasSuffix(got, "06:01 sign         wait "+want+"\n") || err != nil {
			t.Errorf("with %s, got the error %v and\n%s", totals, err, got)
		}
	}

	const outside, unreadable = "outside 0 to 100000", "want two whole numbers"
	for totals, want := range map[string]string{
		"-1,0": outside, "0,100001": outside, "5000": unreadable, "1,2,3": unreadable, "x,1": unreadable,
	} {
		if got, err := run("-lanes lane -totals "+totals, log); !strings.Contains(got, want) || err == nil {
			t.Errorf("with %s, got the error %v and\n%s", totals, err, got)
		}
	}
}

const twoEntrances = `east,2027-01-08T06:00:00Z,2027-01-08T06:01:00Z,6,open
west,2027-01-08T06:00:00Z,2027-01-08T06:01:00Z,4,open
lane,2027-01-08T06:00:00Z,2027-01-08T06:01:00Z,5,open
east,2027-01-08T06:01:00Z,2027-01-08T06:02:00Z,0,open
west,2027-01-08T06:01:00Z,2027-01-08T06:02:00Z,0,open
lane,2027-01-08T06:01:00Z,2027-01-08T06:02:00Z,0,open`

const twoEntrancesPrinted = `06:00 provisional  in  10+0   out   5+0   queue   5  at least 15s
06:00 settled      in  10+0   out   5+5   queue   0  waited 0s
06:01 settled      in   0+0   out   0+0   queue   0  no arrivals
`

func TestTheEntrancesAndTheIdleTimeAreOptions(t *testing.T) {
	for option, want := range map[string]string{"-idle 1": twoEntrancesPrinted, "-settled": ""} {
		if got, err := run("-entrances east,west -lanes lane "+option, twoEntrances); got != want || err != nil {
			t.Errorf("with %q, got the error %v and\n%s", option, err, got)
		}
	}
}

func TestMinutesArePrintedInUTC(t *testing.T) {
	log := strings.NewReplacer("T06:", "T07:", "Z", "+01:00").Replace(twoEntrances)
	if got, err := run("-entrances east,west -lanes lane -idle 1", log); got != twoEntrancesPrinted || err != nil {
		t.Errorf("got the error %v and\n%s", err, got)
	}
}
