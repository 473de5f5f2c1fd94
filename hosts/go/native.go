package checkpoint

// This file carries values to and from the Stet library, and has none of its rules.

// #cgo LDFLAGS: ${SRCDIR}/lib/libcheckpoint.a
// #include <stdlib.h>
// #include "lib/checkpoint.h"
// extern void checkpointCollect(void *context, checkpoint_Estimate *estimate);
import "C"

import (
	_ "embed"
	"fmt"
	"math"
	"runtime"
	"runtime/cgo"
	"slices"
	"time"
	"unicode/utf8"
	"unsafe"
)

// Go's cache doesn't look at an archive in LDFLAGS, so this makes it notice a new build.
//
//go:embed lib/libcheckpoint.a
var _ string

// MaxPeople is the most that one report may count.
const MaxPeople = C.checkpoint_max_people

// MaxTotal is the most that a learned total may be.
const MaxTotal = C.checkpoint_max_total

var refusals = map[C.checkpoint_Refusal]error{
	C.checkpoint_Refusal_bad_time:        ErrBadTime,
	C.checkpoint_Refusal_bad_interval:    ErrBadInterval,
	C.checkpoint_Refusal_bad_count:       ErrBadCount,
	C.checkpoint_Refusal_unknown_counter: ErrUnknownCounter,
	C.checkpoint_Refusal_too_late:        ErrTooLate,
	C.checkpoint_Refusal_overlap:         ErrOverlap,
	C.checkpoint_Refusal_in_future:       ErrInFuture,
	C.checkpoint_Refusal_clock_jump:      ErrClockJump,
}

var badSettings = map[C.checkpoint_BadSettings]error{
	C.checkpoint_BadSettings_no_entrance:   badConfig("there are no Entrances"),
	C.checkpoint_BadSettings_no_lane:       badConfig("there are no Lanes"),
	C.checkpoint_BadSettings_repeated_name: badConfig("two counters have the same name"),
	C.checkpoint_BadSettings_bad_idle:      badConfig("IdleMinutes is negative"),
	C.checkpoint_BadSettings_bad_closed:    badConfig("ClosedMinutes is negative"),
	C.checkpoint_BadSettings_bad_grace:     badConfig("Grace is negative"),
	C.checkpoint_BadSettings_bad_max_gap:   badConfig("MaxGap is negative"),
	C.checkpoint_BadSettings_bad_start:     ErrBadTime,
	C.checkpoint_BadSettings_bad_totals:    badConfig(fmt.Sprint("a Learned total is outside 0 to ", MaxTotal)),
}

// errorFor keeps a failure that's missing from its table from passing for success.
func errorFor[Code comparable](table map[Code]error, code Code) error {
	if err, ok := table[code]; ok {
		return err
	}
	panic(fmt.Sprintf("checkpoint: no error stands for %T %v", code, code))
}

// nativeQueue lives in C's memory, because the library keeps pointers to its heap.
type nativeQueue struct {
	heap   C.checkpoint_Heap
	handle C.checkpoint_Queue
}

func newNativeQueue(config Config, now time.Time) (*nativeQueue, error) {
	if config.Grace%time.Second != 0 || config.MaxGap%time.Second != 0 {
		return nil, badConfig("Grace and MaxGap have to be whole seconds")
	}
	for _, name := range slices.Concat(config.Entrances, config.Lanes) {
		if !utf8.ValidString(name) {
			return nil, badConfig("a counter's name isn't UTF-8")
		}
	}

	var pinner runtime.Pinner
	defer pinner.Unpin()
	settings := C.checkpoint_Settings{
		entrances:       lendTexts(&pinner, config.Entrances),
		lanes:           lendTexts(&pinner, config.Lanes),
		idle_minutes:    C.int64_t(config.IdleMinutes),
		closed_minutes:  C.int64_t(config.ClosedMinutes),
		grace_seconds:   C.int64_t(config.Grace / time.Second),
		max_gap_seconds: C.int64_t(config.MaxGap / time.Second),
		learned: C.checkpoint_Totals{
			entries: C.int64_t(config.Learned.Entries),
			exits:   C.int64_t(config.Learned.Exits),
		},
	}

	n := (*nativeQueue)(C.calloc(1, C.size_t(unsafe.Sizeof(nativeQueue{}))))
	var result C.checkpoint_QueueOrBadSettings
	err := try(func() C.checkpoint_TryStatus {
		return C.checkpoint_try_Queue_new(&n.heap, &settings, unix(now), &result)
	})
	if err == nil && result.kind == C.checkpoint_QueueOrBadSettings_failed {
		err = errorFor(badSettings, *(*C.checkpoint_BadSettings)(unsafe.Pointer(&result.anon0)))
	}
	if err != nil {
		n.free()
		return nil, err
	}
	n.handle = *(*C.checkpoint_Queue)(unsafe.Pointer(&result.anon0))
	return n, nil
}

func (n *nativeQueue) free() {
	C.checkpoint_free_heap(&n.heap)
	C.free(unsafe.Pointer(n))
}

func (n *nativeQueue) push(report Report, now time.Time) error {
	// Bad UTF-8 would stop the call, and so one garbled name would lose the whole queue.
	if !utf8.ValidString(report.Counter) {
		return ErrUnknownCounter
	}

	var pinner runtime.Pinner
	defer pinner.Unpin()
	lent := C.checkpoint_Report{
		counter:   lendText(&pinner, report.Counter),
		from:      unix(report.From),
		until:     unix(report.Until),
		people:    C.int64_t(report.People),
		is_closed: C.bool(report.Closed),
	}
	return tryRefusable(func(result *C.checkpoint_NothingOrRefusal) C.checkpoint_TryStatus {
		return C.checkpoint_try_Queue_push(&n.heap, &n.handle, &lent, unix(now), result)
	})
}

func (n *nativeQueue) sawEmpty(seen, now time.Time) error {
	return tryRefusable(func(result *C.checkpoint_NothingOrRefusal) C.checkpoint_TryStatus {
		return C.checkpoint_try_Queue_saw_empty(&n.heap, &n.handle, unix(seen), unix(now), result)
	})
}

func (n *nativeQueue) advance(now time.Time) ([]Estimate, error) {
	var news []Estimate
	context := cgo.NewHandle(&news)
	defer context.Delete()

	collect := C.checkpoint_Queue_advance_on_estimate(C.checkpointCollect)
	err := tryRefusable(func(result *C.checkpoint_NothingOrRefusal) C.checkpoint_TryStatus {
		return C.checkpoint_try_Queue_advance(
			&n.heap, &n.handle, unix(now), collect, unsafe.Pointer(&context), result)
	})
	return news, err
}

func (n *nativeQueue) sign() (Sign, error) {
	var result C.checkpoint_Sign
	err := try(func() C.checkpoint_TryStatus {
		return C.checkpoint_try_Queue_sign(&n.heap, &n.handle, &result)
	})
	if err != nil {
		return Sign{}, err
	}

	sign := Sign{Blind: seconds(result.blind_seconds), LaneSilence: seconds(result.lane_silence_seconds)}
	if result.minute.is_some {
		sign.Minute = time.Unix(int64(result.minute.value), 0).UTC()
	}
	switch result.wait.kind {
	case C.checkpoint_SignWait_closed:
		sign.Kind = SignClosed
	case C.checkpoint_SignWait_seconds:
		sign.Kind, sign.Wait = SignWait, seconds(*(*C.int64_t)(unsafe.Pointer(&result.wait.anon0)))
	}
	return sign, nil
}

func (n *nativeQueue) learned() (Totals, error) {
	var totals C.checkpoint_Totals
	err := try(func() C.checkpoint_TryStatus {
		return C.checkpoint_try_Queue_learned(&n.heap, &n.handle, &totals)
	})
	return Totals{Entries: int64(totals.entries), Exits: int64(totals.exits)}, err
}

//export checkpointCollect
func checkpointCollect(context unsafe.Pointer, estimate *C.checkpoint_Estimate) {
	news := (*cgo.Handle)(context).Value().(*[]Estimate)
	wait, kind := toWait(&estimate.wait)
	*news = append(*news, Estimate{
		Minute:      time.Unix(int64(estimate.minute), 0).UTC(),
		Settled:     bool(estimate.is_settled),
		Wait:        wait,
		WaitKind:    kind,
		Entries:     toCount(estimate.entries),
		Exits:       toCount(estimate.exits),
		QueueLength: int64(estimate.queue_length),
		Blind:       seconds(estimate.blind_seconds),
		LaneSilence: seconds(estimate.lane_silence_seconds),
		StretchSilence: StretchSilence{
			Entrances: seconds(estimate.stretch_silence.entrance_seconds),
			Lanes:     seconds(estimate.stretch_silence.lane_seconds),
		},
	})
}

func toWait(wait *C.checkpoint_Wait) (time.Duration, WaitKind) {
	payload := (*C.int64_t)(unsafe.Pointer(&wait.anon0))
	switch wait.kind {
	case C.checkpoint_Wait_no_arrivals:
		return 0, NoArrivals
	case C.checkpoint_Wait_mean:
		return seconds(*payload), Mean
	case C.checkpoint_Wait_at_least:
		return seconds(*payload), AtLeast
	default:
		return 0, Unknown
	}
}

func toCount(count C.checkpoint_Count) Count {
	return Count{
		Raw:        int64(count.raw),
		Correction: int64(count.correction),
		Allowance:  int64(count.allowance),
		Corrected:  int64(count.corrected),
		Silent:     seconds(count.silent_seconds),
	}
}

func try(call func() C.checkpoint_TryStatus) error {
	// Why a call stopped belongs to the thread, so stay on one.
	runtime.LockOSThread()
	defer runtime.UnlockOSThread()

	switch call() {
	case C.checkpoint_RETURNED:
		return nil
	case C.checkpoint_HEAP_LOST:
		return ErrLost
	default:
		return fmt.Errorf("%w: %s", ErrLost, C.GoString(C.checkpoint_stopped()))
	}
}

func tryRefusable(call func(*C.checkpoint_NothingOrRefusal) C.checkpoint_TryStatus) error {
	var result C.checkpoint_NothingOrRefusal
	if err := try(func() C.checkpoint_TryStatus { return call(&result) }); err != nil {
		return err
	}
	if result.kind == C.checkpoint_NothingOrRefusal_failed {
		return errorFor(refusals, *(*C.checkpoint_Refusal)(unsafe.Pointer(&result.anon0)))
	}
	return nil
}

func lendText(pinner *runtime.Pinner, text string) C.checkpoint_Text {
	data := unsafe.StringData(text)
	pinner.Pin(data)
	return C.checkpoint_Text{data: (*C.char)(unsafe.Pointer(data)), size: C.size_t(len(text))}
}

func lendTexts(pinner *runtime.Pinner, texts []string) C.checkpoint_TextList {
	lent := make([]C.checkpoint_Text, len(texts))
	for i, text := range texts {
		lent[i] = lendText(pinner, text)
	}
	pinner.Pin(unsafe.SliceData(lent))
	return C.checkpoint_TextList{data: unsafe.SliceData(lent), size: C.size_t(len(lent))}
}

func unix(t time.Time) C.int64_t { return C.int64_t(t.Unix()) }

// seconds stops at the longest Duration, as Time.Sub does. Wild counts can make a sign's wait longer
// than that, and it mustn't come out negative.
func seconds(n C.int64_t) time.Duration {
	if time.Duration(n) > math.MaxInt64/time.Second {
		return math.MaxInt64
	}
	return time.Duration(n) * time.Second
}
