package quiettrack

// #cgo LDFLAGS: ${SRCDIR}/lib/libquiettrack.a
// #include <stdlib.h>
// #include "library.h"
//
// // The library keeps pointers to its heap, so that has to be in C's memory.
// typedef struct { quiettrack_Heap heap; quiettrack_FinderOrSetupProblem made; } instance;
import "C"

import (
	_ "embed"
	"errors"
	"fmt"
	"runtime"
	"slices"
	"sync"
	"time"
	"unsafe"
)

// Go's cache doesn't look at an archive in LDFLAGS. This makes it notice each new build.
//
//go:embed lib/libquiettrack.a
var _ string

// Finder follows one feed. Any goroutine may call its methods. Finish or Close frees its memory.
type Finder struct {
	mutex     sync.Mutex
	instance  *C.instance // It's nil once closed.
	reminders []string
}

// New returns a Finder, or an ErrSetup.
func New(setup Setup) (*Finder, error) {
	if !isInRange(setup.Start) {
		return nil, fmt.Errorf("%w: its start is out of range", ErrSetup)
	}
	if setup.Limits.MaxDelay < 0 { // The library would take less than a microsecond for zero.
		return nil, fmt.Errorf("%w: MaxDelay is negative", ErrSetup)
	}
	for _, night := range setup.Nights {
		if !isInRange(night.Start) || !isInRange(night.End) {
			return nil, fmt.Errorf("%w: a night is out of range", ErrSetup)
		}
	}
	var loan lender
	defer loan.Unpin()
	lent := loan.setup(setup)

	f := &Finder{instance: (*C.instance)(C.calloc(1, C.sizeof_instance)), reminders: slices.Clone(setup.Reminders)}
	if f.instance == nil {
		return nil, fmt.Errorf("%w: out of memory", ErrStopped)
	}
	made := &f.instance.made
	if err := f.call(func(heap *C.quiettrack_Heap, _ *C.quiettrack_Finder) C.quiettrack_TryStatus {
		return C.quiettrack_try_Finder_new(heap, &lent, made)
	}); err != nil {
		return nil, fmt.Errorf("%w: %w", ErrSetup, err) // A name that isn't UTF-8 stops the call.
	}
	if made.kind != C.quiettrack_FinderOrSetupProblem_ok {
		defer f.Close()
		return nil, setupError(payload[C.quiettrack_SetupProblem](&made.anon0))
	}
	return f, nil
}

// Push takes the feed's next message, which may be up to MaxDelay out of order. A repeat of an
// accepted message changes nothing, unless it's older than that.
//
// If it returns ErrLate, ErrFuture, ErrUnknownSection or ErrMalformed, you can carry on, but the
// message counts as an outage, and its train as one that may be about. A late one's outage starts at
// its own time, except for windows that have been collected.
//
// A message about a reminder counts as a heartbeat. If it's refused, it's an outage with no train.
func (f *Finder) Push(message Message) error {
	if malformed := message.check(); malformed != nil {
		return errors.Join(malformed, f.pushMalformed(message, message.keepsItsTime()))
	}
	return errors.Join(f.push(message))
}

// PushUntimed takes a message that has no usable time, and ignores its At. It counts as a refused
// message that's dated at the latest accepted one. The only errors are ErrClosed and ErrStopped.
func (f *Finder) PushUntimed(message Message) error {
	message.At = time.Time{}
	if message.check() != nil {
		return f.pushMalformed(message, false)
	}
	return f.pushRefused(message, false)
}

// push takes a message that has passed its check. The library may still refuse it, or stop.
func (f *Finder) push(message Message) (refused, err error) {
	var loan lender
	defer loan.Unpin()
	event := loan.event(message)
	err = f.call(func(heap *C.quiettrack_Heap, finder *C.quiettrack_Finder) C.quiettrack_TryStatus {
		var result C.quiettrack_NothingOrRefusal
		at := C.quiettrack_Moment(message.At.UnixMicro())
		status := C.quiettrack_try_Finder_push(heap, finder, at, event, &result)
		if status != C.quiettrack_RETURNED || result.kind == C.quiettrack_NothingOrRefusal_ok {
			return status
		}
		refusal := payload[C.quiettrack_Refusal](&result.anon0)
		refused = refusalError(refusal)
		return C.quiettrack_try_drop_Refusal(heap, refusal)
	})
	return refused, err
}

// pushMalformed takes a message that has failed its check.
func (f *Finder) pushMalformed(message Message, isTimed bool) error {
	for _, part := range message.salvage(f.reminders) {
		if err := f.pushRefused(part, isTimed); err != nil {
			return err
		}
	}
	return nil
}

// pushRefused takes a message that has passed its check, but is to count as refused.
func (f *Finder) pushRefused(message Message, isTimed bool) error {
	var loan lender
	defer loan.Unpin()
	event := loan.event(message)
	return f.call(func(heap *C.quiettrack_Heap, finder *C.quiettrack_Finder) C.quiettrack_TryStatus {
		if !isTimed {
			return C.quiettrack_try_Finder_push_untimed(heap, finder, event)
		}
		return C.quiettrack_try_Finder_push_malformed(heap, finder, C.quiettrack_Moment(message.At.UnixMicro()), event)
	})
}

// Interrupt says that the feed is down, from the latest message until the next that's no earlier.
func (f *Finder) Interrupt() error {
	return f.call(func(heap *C.quiettrack_Heap, finder *C.quiettrack_Finder) C.quiettrack_TryStatus {
		return C.quiettrack_try_Finder_interrupt(heap, finder)
	})
}

// Collect takes out the runs that have ended, and the windows and verdicts that no later message can
// change. Like Progress, it leaves a message out until the feed is MaxDelay past it.
func (f *Finder) Collect() (reports Reports, err error) {
	err = f.call(func(heap *C.quiettrack_Heap, finder *C.quiettrack_Finder) C.quiettrack_TryStatus {
		var result C.quiettrack_Reports
		if status := C.quiettrack_try_Finder_collect(heap, finder, &result); status != C.quiettrack_RETURNED {
			return status
		}
		reports = copyReports(&result)
		return C.quiettrack_try_drop_Reports(heap, &result)
	})
	return reports, err
}

// Progress says for each site why its latest windows can't be collected yet.
func (f *Finder) Progress() (sites []Progress, err error) {
	err = f.call(func(heap *C.quiettrack_Heap, finder *C.quiettrack_Finder) C.quiettrack_TryStatus {
		var result C.quiettrack_ProgressList
		if status := C.quiettrack_try_Finder_progress(heap, finder, &result); status != C.quiettrack_RETURNED {
			return status
		}
		sites = copyAll(result.data, result.size, copyProgress)
		return C.quiettrack_try_drop_ProgressList(heap, &result)
	})
	return sites, err
}

// BestSlots gives each site's best slot, over the nights whose verdicts have been collected. It
// leaves out a site that has no job, or no slot that's ever clear.
func (f *Finder) BestSlots() (slots []BestSlot, err error) {
	err = f.call(func(heap *C.quiettrack_Heap, finder *C.quiettrack_Finder) C.quiettrack_TryStatus {
		var result C.quiettrack_BestSlotList
		if status := C.quiettrack_try_Finder_best_slots(heap, finder, &result); status != C.quiettrack_RETURNED {
			return status
		}
		slots = copyAny(result.data, result.size, copyBestSlot)
		return C.quiettrack_try_drop_BestSlotList(heap, &result)
	})
	return slots, err
}

// Finish ends the record at the latest message, returns all that hasn't been collected along with the
// best slots, and closes the Finder. Whatever is still in doubt counts as occupied.
func (f *Finder) Finish() (reports Reports, err error) {
	err = f.call(func(heap *C.quiettrack_Heap, finder *C.quiettrack_Finder) C.quiettrack_TryStatus {
		var result C.quiettrack_Reports
		status := C.quiettrack_try_Finder_finish(heap, C.quiettrack_FinderTaken{value: finder}, &result)
		if status == C.quiettrack_RETURNED {
			reports = copyReports(&result)
			f.free()
		}
		return status
	})
	return reports, err
}

// Close discards the Finder and all that hasn't been collected. It's safe after Finish.
func (f *Finder) Close() {
	f.mutex.Lock()
	defer f.mutex.Unlock()
	f.free()
}

func (f *Finder) free() {
	if f.instance != nil {
		C.quiettrack_free_heap(&f.instance.heap)
		C.free(unsafe.Pointer(f.instance))
		f.instance = nil
	}
}

// call gives one caller at a time the library's handle. A call that stops has lost all that it held.
func (f *Finder) call(use func(*C.quiettrack_Heap, *C.quiettrack_Finder) C.quiettrack_TryStatus) error {
	f.mutex.Lock()
	defer f.mutex.Unlock()
	if f.instance == nil {
		return ErrClosed
	}

	// Why a call stopped belongs to the thread, so stay on one.
	runtime.LockOSThread()
	defer runtime.UnlockOSThread()
	if use(&f.instance.heap, payload[C.quiettrack_Finder](&f.instance.made.anon0)) != C.quiettrack_RETURNED {
		defer f.free()
		return fmt.Errorf("%w: %s", ErrStopped, C.GoString(C.quiettrack_stopped()))
	}
	return nil
}
