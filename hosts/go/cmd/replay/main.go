// Replay reads a log of reports from standard input, and prints each estimate that they lead to.
// A line of the log is: counter,from,until,people,open|closed
// or, for a sighting of an empty queue: empty,time
package main

import (
	"errors"
	"flag"
	"fmt"
	"io"
	"os"
	"strconv"
	"strings"
	"time"

	"checkpoint"
)

func main() {
	entrances := flag.String("entrances", "door", "the entrance counters, separated by commas")
	lanes := flag.String("lanes", "lane1,lane2", "the lane counters, separated by commas")
	idleMinutes := flag.Int("idle", 3, "the idle minutes that show an empty queue")
	closedMinutes := flag.Int("closed", 60, "the closed minutes, with nobody joining, that show an empty queue")
	settledOnly := flag.Bool("settled", false, "leave out provisional estimates")
	showSign := flag.Bool("sign", false, "print the sign whenever it changes")
	var learned checkpoint.Totals
	flag.Func("totals", "the learned totals to begin with, as `entries,exits`", func(text string) (err error) {
		learned, err = parseTotals(text)
		return err
	})
	flag.Parse()

	config := checkpoint.Config{
		Entrances:     strings.Split(*entrances, ","),
		Lanes:         strings.Split(*lanes, ","),
		IdleMinutes:   *idleMinutes,
		ClosedMinutes: *closedMinutes,
		Learned:       learned,
		OnEstimate: func(estimate checkpoint.Estimate) {
			if estimate.Settled || !*settledOnly {
				printLine(describe(estimate))
			}
		},
	}
	onSign := func(sign checkpoint.Sign) {
		if *showSign {
			printLine(describeSign(sign))
		}
	}
	exitOnError(replay(config, onSign, os.Stdin, os.Stderr))
}

func printLine(line string) {
	_, err := fmt.Println(line)
	exitOnError(err)
}

func exitOnError(err error) {
	if err != nil {
		fmt.Fprintln(os.Stderr, err)
		os.Exit(1)
	}
}

// replay gives a log to a queue, and advances it after each line that's accepted. It calls onSign
// whenever the sign changes.
func replay(config checkpoint.Config, onSign func(checkpoint.Sign), input io.Reader, warnings io.Writer) error {
	log := newEventLog(input, warnings)

	var queue *checkpoint.Queue
	first, ok := log.nextAccepted(func(e event) (err error) {
		queue, err = begin(config, e)
		return err
	})
	if !ok {
		return log.err
	}
	defer queue.Close()

	give := func(e event) error { return e.give(queue) }
	var shown checkpoint.Sign
	for e := first; ok; e, ok = log.nextAccepted(give) {
		if err := queue.Advance(e.arrived); err != nil {
			return err
		}
		sign, err := queue.Sign()
		if err != nil {
			return err
		}
		if sign != shown {
			shown = sign
			onSign(sign)
		}
	}
	return log.err
}

// begin returns a queue that begins in the event's minute, or none if the event is refused.
func begin(config checkpoint.Config, first event) (*checkpoint.Queue, error) {
	queue, err := checkpoint.New(config, first.began)
	if err != nil {
		return nil, err
	}
	if err := first.give(queue); err != nil {
		queue.Close()
		return nil, err
	}
	return queue, nil
}

func parseTotals(text string) (checkpoint.Totals, error) {
	first, second, _ := strings.Cut(text, ",")
	entries, entriesErr := strconv.ParseInt(first, 10, 64)
	exits, exitsErr := strconv.ParseInt(second, 10, 64)
	if entriesErr != nil || exitsErr != nil {
		return checkpoint.Totals{}, errors.New("want two whole numbers, such as 5100,5000")
	}
	return checkpoint.Totals{Entries: entries, Exits: exits}, nil
}

func describe(e checkpoint.Estimate) string {
	status := "provisional"
	if e.Settled {
		status = "settled"
	}
	wait := "wait unknown"
	switch e.WaitKind {
	case checkpoint.NoArrivals:
		wait = "no arrivals"
	case checkpoint.Mean:
		wait = "waited " + e.Wait.String()
	case checkpoint.AtLeast:
		wait = "at least " + e.Wait.String()
	}
	warning := describeSilence(e.Blind, e.LaneSilence)
	if silence := e.StretchSilence; silence.Entrances > 0 || silence.Lanes > 0 {
		warning += fmt.Sprintf("  (stretch silent for %v at the entrances and %v at the lanes, so may be wrong)",
			silence.Entrances, silence.Lanes)
	}
	return fmt.Sprintf("%s %-11s  in %3d%+-3d  out %3d%+-3d  queue %3d  %s%s",
		e.Minute.Format("15:04"), status, e.Entries.Raw, e.Entries.Correction,
		e.Exits.Raw, e.Exits.Correction, e.QueueLength, wait, warning)
}

func describeSign(sign checkpoint.Sign) string {
	wait := "wait unknown"
	switch sign.Kind {
	case checkpoint.SignClosed:
		wait = "closed"
	case checkpoint.SignWait:
		wait = "wait " + sign.Wait.String()
	}
	return fmt.Sprintf("%s sign         %s%s",
		sign.Minute.Format("15:04"), wait, describeSilence(sign.Blind, sign.LaneSilence))
}

func describeSilence(blind, laneSilence time.Duration) string {
	warning := ""
	if blind > 0 {
		warning = "  (blind for " + blind.String() + ", so may be low)"
	}
	if laneSilence > 0 {
		warning += "  (lanes silent for " + laneSilence.String() + ", so may be too long)"
	}
	return warning
}
