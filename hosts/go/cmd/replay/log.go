package main

import (
	"encoding/csv"
	"errors"
	"fmt"
	"io"
	"strconv"
	"time"

	"checkpoint"
)

// An event is one line of the log. A report is taken to have arrived as it ended, and a sighting at
// its own time, where a live service would pass time.Now().
type event struct {
	began, arrived time.Time
	give           func(*checkpoint.Queue) error
}

type eventLog struct {
	reader   *csv.Reader
	warnings io.Writer
	err      error // Why the log stopped before its end, if it did.
}

func newEventLog(input io.Reader, warnings io.Writer) *eventLog {
	reader := csv.NewReader(input)
	reader.FieldsPerRecord = -1 // Reports and sightings differ in length.
	return &eventLog{reader: reader, warnings: warnings}
}

// nextAccepted offers each event in turn, warns of those that are refused, and returns the first that
// isn't. It returns false at the end of the log, at a line that it can't read, or if there's no
// working queue to accept any.
func (l *eventLog) nextAccepted(offer func(event) error) (event, bool) {
	for {
		e, line, err := l.read()
		if err != nil {
			if err != io.EOF {
				l.err = err
			}
			return event{}, false
		}

		switch err := offer(e); {
		case err == nil:
			return e, true
		case errors.Is(err, checkpoint.ErrLost), errors.Is(err, checkpoint.ErrConfig):
			l.err = err
			return event{}, false
		default:
			fmt.Fprintf(l.warnings, "line %d: %v\n", line, err)
		}
	}
}

func (l *eventLog) read() (e event, line int, err error) {
	fields, err := l.reader.Read()
	if err != nil {
		return event{}, 0, err
	}

	line, _ = l.reader.FieldPos(0)
	switch {
	case len(fields) == 5:
		e, err = parseReport(fields)
	case len(fields) == 2 && fields[0] == "empty":
		e, err = parseSighting(fields)
	default:
		return event{}, line, fmt.Errorf("record on line %d: wrong number of fields", line)
	}
	if err != nil {
		return event{}, line, fmt.Errorf("line %d: %w", line, err)
	}
	return e, line, nil
}

func parseSighting(fields []string) (event, error) {
	seen, err := time.Parse(time.RFC3339, fields[1])
	give := func(queue *checkpoint.Queue) error { return queue.SawEmpty(seen, seen) }
	return event{seen, seen, give}, err
}

func parseReport(fields []string) (event, error) {
	state := fields[4]
	if state != "open" && state != "closed" {
		return event{}, fmt.Errorf("%q is neither open nor closed", state)
	}
	from, fromErr := time.Parse(time.RFC3339, fields[1])
	until, untilErr := time.Parse(time.RFC3339, fields[2])
	people, peopleErr := strconv.ParseInt(fields[3], 10, 64)
	report := checkpoint.Report{
		Counter: fields[0], From: from, Until: until, People: people, Closed: state == "closed",
	}
	give := func(queue *checkpoint.Queue) error { return queue.Push(report, until) }
	return event{from, until, give}, errors.Join(fromErr, untilErr, peopleErr)
}
