// Replay reads a log of reports from standard input, and prints each estimate that they lead to.
// A line of the log is: counter,from,until,people,open|closed
// or, for a sighting of an empty queue: empty,time
package main

import (
	"encoding/csv"
	"errors"
	"flag"
	"fmt"
	"io"
	"os"
	"strconv"
	"strings"
	"time"

	"checkpoint"
)

func main() {
	entrances := flag.String("entrances", "door", "the entrance counters, separated by commas")
	lanes := flag.String("lanes", "lane1,lane2", "the lane counters, separated by commas")
	idleMinutes := flag.Int("idle", 3, "the idle minutes that show an empty queue")
	closedMinutes := flag.Int("closed", 60, "the closed minutes, with nobody joining, that show an empty queue")
	settledOnly := flag.Bool("settled", false, "leave out provisional estimates")
	showSign := flag.Bool("sign", false, "print the sign whenever it changes")
	var learned checkpoint.Totals
	flag.Func("totals", "the learned totals to begin with, as `entries,exits`", func(text string) (err error) {
		learned, err = parseTotals(text)
		return err
	})
	flag.Parse()

	config := checkpoint.Config{
		Entrances:     strings.Split(*entrances, ","),
		Lanes:         strings.Split(*lanes, ","),
		IdleMinutes:   *idleMinutes,
		ClosedMinutes: *closedMinutes,
		Learned:       learned,
		OnEstimate: func(estimate checkpoint.Estimate) {
			if estimate.Settled || !*settledOnly {
				printLine(describe(estimate))
			}
		},
	}
	onSign := func(sign checkpoint.Sign) {
		if *showSign {
			printLine(describeSign(sign))
		}
	}
	exitOnError(replay(config, onSign, os.Stdin, os.Stderr))
}

func printLine(line string) {
	_, err := fmt.Println(line)
	exitOnError(err)
}

func exitOnError(err error) {
	if err != nil {
		fmt.Fprintln(os.Stderr, err)
		os.Exit(1)
	}
}

// replay takes each report to have arrived as it ended, and each sighting at its own time, where a
// live service would pass time.Now(). It calls onSign whenever the sign changes, warns of a line
// that's refused, and stops at one that it can't read.
func replay(config checkpoint.Config, onSign func(checkpoint.Sign), log io.Reader, warnings io.Writer) error {
	reader := csv.NewReader(log)
	reader.FieldsPerRecord = 5

	var queue *checkpoint.Queue
	var shown checkpoint.Sign
	for {
		fields, err := reader.Read()
		parse := parseReport
		if err == io.EOF {
			return nil
		} else if errors.Is(err, csv.ErrFieldCount) && len(fields) == 2 && fields[0] == "empty" {
			parse = parseSighting
		} else if err != nil {
			return err
		}
		line, _ := reader.FieldPos(0)
		event, err := parse(fields)
		if err != nil {
			return fmt.Errorf("line %d: %w", line, err)
		}

		if queue != nil {
			err = event.give(queue)
		} else if queue, err = begin(config, event); err == nil {
			defer queue.Close()
		}
		if errors.Is(err, checkpoint.ErrLost) || errors.Is(err, checkpoint.ErrConfig) {
			return err
		} else if err != nil {
			fmt.Fprintf(warnings, "line %d: %v\n", line, err)
			continue
		}

		if err := queue.Advance(event.arrived); err != nil {
			return err
		}
		sign, err := queue.Sign()
		if err != nil {
			return err
		}
		if sign != shown {
			shown = sign
			onSign(sign)
		}
	}
}

// begin returns a queue that begins in the event's minute, or none if the event is refused.
func begin(config checkpoint.Config, first event) (*checkpoint.Queue, error) {
	queue, err := checkpoint.New(config, first.began)
	if err != nil {
		return nil, err
	}
	if err := first.give(queue); err != nil {
		queue.Close()
		return nil, err
	}
	return queue, nil
}

func parseTotals(text string) (checkpoint.Totals, error) {
	first, second, _ := strings.Cut(text, ",")
	entries, entriesErr := strconv.ParseInt(first, 10, 64)
	exits, exitsErr := strconv.ParseInt(second, 10, 64)
	if entriesErr != nil || exitsErr != nil {
		return checkpoint.Totals{}, errors.New("want two whole numbers, such as 5100,5000")
	}
	return checkpoint.Totals{Entries: entries, Exits: exits}, nil
}

// An event is one line of the log.
type event struct {
	began, arrived time.Time
	give           func(*checkpoint.Queue) error
}

func parseSighting(fields []string) (event, error) {
	seen, err := time.Parse(time.RFC3339, fields[1])
	give := func(queue *checkpoint.Queue) error { return queue.SawEmpty(seen, seen) }
	return event{seen, seen, give}, err
}

func parseReport(fields []string) (event, error) {
	state := fields[4]
	if state != "open" && state != "closed" {
		return event{}, fmt.Errorf("%q is neither open nor closed", state)
	}
	from, fromErr := time.Parse(time.RFC3339, fields[1])
	until, untilErr := time.Parse(time.RFC3339, fields[2])
	people, peopleErr := strconv.ParseInt(fields[3], 10, 64)
	report := checkpoint.Report{
		Counter: fields[0], From: from, Until: until, People: people, Closed: state == "closed",
	}
	give := func(queue *checkpoint.Queue) error { return queue.Push(report, until) }
	return event{from, until, give}, errors.Join(fromErr, untilErr, peopleErr)
}

func describe(e checkpoint.Estimate) string {
	status := "provisional"
	if e.Settled {
		status = "settled"
	}
	wait := "wait unknown"
	switch e.WaitKind {
	case checkpoint.NoArrivals:
		wait = "no arrivals"
	case checkpoint.Mean:
		wait = "waited " + e.Wait.String()
	case checkpoint.AtLeast:
		wait = "at least " + e.Wait.String()
	}
	warning := describeSilence(e.Blind, e.LaneSilence)
	if silence := e.StretchSilence; silence.Entrances > 0 || silence.Lanes > 0 {
		warning += fmt.Sprintf("  (stretch silent for %v at the entrances and %v at the lanes, so may be wrong)",
			silence.Entrances, silence.Lanes)
	}
	return fmt.Sprintf("%s %-11s  in %3d%+-3d  out %3d%+-3d  queue %3d  %s%s",
		e.Minute.Format("15:04"), status, e.Entries.Raw, e.Entries.Correction,
		e.Exits.Raw, e.Exits.Correction, e.QueueLength, wait, warning)
}

func describeSign(sign checkpoint.Sign) string {
	wait := "wait unknown"
	switch sign.Kind {
	case checkpoint.SignClosed:
		wait = "closed"
	case checkpoint.SignWait:
		wait = "wait " + sign.Wait.String()
	}
	return fmt.Sprintf("%s sign         %s%s",
		sign.Minute.Format("15:04"), wait, describeSilence(sign.Blind, sign.LaneSilence))
}

func describeSilence(blind, laneSilence time.Duration) string {
	warning := ""
	if blind > 0 {
		warning = "  (blind for " + blind.String() + ", so may be low)"
	}
	if laneSilence > 0 {
		warning += "  (lanes silent for " + laneSilence.String() + ", so may be too long)"
	}
	return warning
}
