// Package joiner regroups the interleaved lines of many logs into whole events.
//
// It only carries values to and from the Stet library, which makes every decision.
package joiner

// #cgo LDFLAGS: ${SRCDIR}/built/libjoiner.a
// #include <stdlib.h>
// #include "built/joiner.h"
//
// // The library keeps pointers to its heap, so this has to be in C's memory.
// typedef struct { joiner_Heap heap; joiner_Joiner handle; } State;
import "C"

import (
	"cmp"
	_ "embed"
	"errors"
	"fmt"
	"runtime"
	"slices"
	"sync"
	"time"
	"unsafe"
)

// Go's cache doesn't look at an archive in LDFLAGS. Embedding it makes Go notice each new build.
//
//go:embed built/libjoiner.a
var _ string

// DefaultQuietPeriod is the quiet period of a Joiner whose Options don't set one.
const DefaultQuietPeriod = time.Second

// Options are a Joiner's settings. A field that's zero gets its default.
type Options struct {
	// SizeLimit is the most bytes that one Event may hold. The default is 256 KiB.
	SizeLimit int
	// QuietPeriod is how long a source has to push nothing for its event to be complete. It's rounded
	// up to a microsecond. The default is one second.
	QuietPeriod time.Duration
	// A line that begins with Marker, after any color codes, starts an entry. It doesn't if it's a
	// cause, a Go panic's signal, or text of an error's message that a frame or a cause follows. Marker
	// is up to 64 bytes, with no space at its start and no control character. The default is none.
	Marker string
}

// Wrapping names the header that a container runtime or syslog puts on each line of a log.
type Wrapping string

const (
	CRI    Wrapping = "cri"    // TIME STREAM FLAG TEXT
	Docker Wrapping = "docker" // {"log":TEXT,"stream":STREAM,"time":TIME}
	Syslog Wrapping = "syslog" // TIME HOST TAG: TEXT
)

// Ending says why an Event ends where it does. After any but SizeLimit, the event is complete.
type Ending string

const (
	NextEntry Ending = "next_entry" // The source started another entry.
	Quiet     Ending = "quiet"      // The source was quiet for the quiet period.
	Closed    Ending = "closed"     // The source was closed, or its stream was, to make room for another.
	SizeLimit Ending = "size_limit" // The event has another piece.
)

var endings = [...]Ending{
	C.joiner_Ending_next_entry: NextEntry,
	C.joiner_Ending_quiet:      Quiet,
	C.joiner_Ending_closed:     Closed,
	C.joiner_Ending_size_limit: SizeLimit,
}

// Event is a log entry, with the lines that continue it, or one piece of an entry that's too large.
type Event struct {
	Source  string
	Stream  string    // Which of a wrapped source's writers it's from. It's empty for lines that don't fit the wrapping.
	ID      int64     // The pieces of an event share an ID, which no other event has. The first is 1.
	Piece   int64     // Pieces are numbered from 1. An event that fits the size limit is its own piece 1.
	Arrived time.Time // When the event's first byte arrived, to the microsecond.
	Stamp   string    // The time, as written, of the record that held that byte. It's empty if Stream is.
	Bytes   []byte    // The lines exactly as they were pushed, with their line endings and without any wrapping.
	Ending  Ending
	// If these lines belong to an entry that a quiet period has already returned, Continues is that
	// event's ID. Otherwise it's 0.
	Continues int64
}

var (
	// ErrOptions is returned by New if the size limit or the quiet period is negative.
	ErrOptions = errors.New("joiner: an option is negative")
	// ErrMarker is returned by New if the marker doesn't have the form that Options gives.
	ErrMarker = errors.New("joiner: the marker is over 64 bytes, begins with a space or has a control character")
	// ErrClosed is returned by every call after Close.
	ErrClosed = errors.New("joiner: closed")
	// ErrTime refuses a call, and leaves the Joiner as it was.
	ErrTime = errors.New("joiner: the time is outside the years 0 to 9999")
	// ErrUnknownWrapping refuses a call of SetWrapping with any wrapping but CRI, Docker and Syslog,
	// and leaves the Joiner as it was.
	ErrUnknownWrapping = errors.New("joiner: the wrapping isn't cri, docker or syslog")
	// ErrAfterBytes refuses a call of SetWrapping for a source that has had bytes since it was last
	// closed, and leaves the Joiner as it was.
	ErrAfterBytes = errors.New("joiner: a wrapping has to come before the source's first bytes")
	// ErrStopped means that the library ran out of memory or met a bug of its own. The lines that
	// it held are lost, and every later call returns the same error.
	ErrStopped = errors.New("joiner: the library stopped")
)

var refusals = [...]error{
	C.joiner_Refusal_unknown_wrapping: ErrUnknownWrapping,
	C.joiner_Refusal_after_bytes:      ErrAfterBytes,
}

// Joiner holds the lines of each open source until their event is complete. Any number of
// goroutines may call it. Call Close to get the last events and free its memory.
type Joiner struct {
	mutex sync.Mutex
	state *C.State
	err   error // Why state is nil.
}

// New returns a Joiner that has no sources yet.
func New(options Options) (*Joiner, error) {
	sizeLimit := cmp.Or(options.SizeLimit, 256<<10)
	quietPeriod := cmp.Or(options.QuietPeriod, DefaultQuietPeriod)
	if sizeLimit < 0 || quietPeriod < 0 {
		return nil, ErrOptions
	}
	quietMicros := (quietPeriod - 1).Microseconds() + 1

	j := &Joiner{state: (*C.State)(C.calloc(1, C.sizeof_State))}
	if j.state == nil {
		return nil, fmt.Errorf("%w: out of memory", ErrStopped)
	}
	var result C.joiner_JoinerOrBadOption
	err := j.call(func(s *C.State) C.joiner_TryStatus {
		return C.joiner_try_Joiner_new(&s.heap, C.int64_t(sizeLimit), C.joiner_Duration(quietMicros), lend([]byte(options.Marker)), &result)
	})
	if err != nil {
		return nil, err
	}
	if result.kind == C.joiner_JoinerOrBadOption_failed {
		j.free(ErrMarker)
		return nil, ErrMarker
	}
	j.state.handle = *(*C.joiner_Joiner)(unsafe.Pointer(&result.anon0))
	return j, nil
}

// SetWrapping says that each line of a source is a record with a time, a stream and text. Each
// stream's text is then joined as if it were a source. Call it before the source's first bytes, and
// again after CloseSource, which forgets it.
func (j *Joiner) SetWrapping(source string, wrapping Wrapping) error {
	j.mutex.Lock()
	defer j.mutex.Unlock()
	var result C.joiner_NothingOrRefusal
	err := j.call(func(s *C.State) C.joiner_TryStatus {
		return C.joiner_try_Joiner_set_wrapping(&s.heap, &s.handle, lend([]byte(source)), lend([]byte(wrapping)), &result)
	})
	if err == nil && result.kind == C.joiner_NothingOrRefusal_failed {
		return refusals[*(*C.joiner_Refusal)(unsafe.Pointer(&result.anon0))]
	}
	return err
}

// Push takes the next bytes of a source, which may begin or end anywhere in a line, and returns the
// events of that source that they complete. It doesn't keep data.
func (j *Joiner) Push(source string, data []byte, arrived time.Time) ([]Event, error) {
	moment, err := toMoment(arrived)
	if err != nil {
		return nil, err
	}
	j.mutex.Lock()
	defer j.mutex.Unlock()
	return j.collect(func(s *C.State, out *C.joiner_EventList) C.joiner_TryStatus {
		return C.joiner_try_Joiner_push(&s.heap, &s.handle, lend([]byte(source)), lend(data), moment, out)
	})
}

// Tick returns the events of the sources and streams that have been quiet for the quiet period. A
// Joiner has no clock, so call this now and then, with a time from the clock that dates the pushes.
func (j *Joiner) Tick(now time.Time) ([]Event, error) {
	moment, err := toMoment(now)
	if err != nil {
		return nil, err
	}
	j.mutex.Lock()
	defer j.mutex.Unlock()
	return j.collect(func(s *C.State, out *C.joiner_EventList) C.joiner_TryStatus {
		return C.joiner_try_Joiner_tick(&s.heap, &s.handle, moment, out)
	})
}

// CloseSource returns all that's held for a source, and forgets the source.
func (j *Joiner) CloseSource(source string) ([]Event, error) {
	j.mutex.Lock()
	defer j.mutex.Unlock()
	return j.collect(func(s *C.State, out *C.joiner_EventList) C.joiner_TryStatus {
		return C.joiner_try_Joiner_close(&s.heap, &s.handle, lend([]byte(source)), out)
	})
}

// Close returns all that's held for every source, and frees the Joiner.
func (j *Joiner) Close() ([]Event, error) {
	j.mutex.Lock()
	defer j.mutex.Unlock()
	events, err := j.collect(func(s *C.State, out *C.joiner_EventList) C.joiner_TryStatus {
		return C.joiner_try_Joiner_close_all(&s.heap, &s.handle, out)
	})
	if err == nil {
		j.free(ErrClosed)
	}
	return events, err
}

// collect makes a call that returns events, and moves them to Go's memory. The mutex must be held.
func (j *Joiner) collect(export func(*C.State, *C.joiner_EventList) C.joiner_TryStatus) ([]Event, error) {
	var list C.joiner_EventList
	if err := j.call(func(s *C.State) C.joiner_TryStatus { return export(s, &list) }); err != nil {
		return nil, err
	}

	// An Event is large enough that copying it shows in BenchmarkPush, so each is filled in place.
	returned := unsafe.Slice(list.data, list.size)
	events := slices.Grow([]Event(nil), len(returned))[:len(returned)]
	var source, stream string
	for index := range returned {
		from, to := &returned[index], &events[index]
		source, stream = toName(from.source, source), toName(from.stream, stream)
		to.Source, to.Stream = source, stream
		to.ID, to.Piece = int64(from.id), int64(from.piece)
		to.Arrived, to.Stamp = time.UnixMicro(int64(from.arrived)), string(view(from.stamp))
		to.Bytes, to.Ending = slices.Clone(view(from.bytes)), endings[from.ending]
		if from.continues.is_some {
			to.Continues = int64(from.continues.value)
		}
	}
	return events, j.call(func(s *C.State) C.joiner_TryStatus {
		return C.joiner_try_drop_EventList(&s.heap, &list)
	})
}

// call runs one function of the library, and turns a stop into an error. The mutex must be held.
func (j *Joiner) call(export func(*C.State) C.joiner_TryStatus) error {
	if j.err != nil {
		return j.err
	}

	// The reason for a stop belongs to the thread, so stay on one.
	runtime.LockOSThread()
	defer runtime.UnlockOSThread()
	if export(j.state) != C.joiner_RETURNED {
		j.free(fmt.Errorf("%w: %s", ErrStopped, C.GoString(C.joiner_stopped())))
	}
	return j.err
}

func (j *Joiner) free(reason error) {
	C.joiner_free_heap(&j.state.heap)
	C.free(unsafe.Pointer(j.state))
	j.state, j.err = nil, reason
}

// toMoment checks the time here, since one that the library refused would stop it.
func toMoment(t time.Time) (C.joiner_Moment, error) {
	if year := t.UTC().Year(); year < 0 || year > 9999 {
		return 0, ErrTime
	}
	return C.joiner_Moment(t.UnixMicro()), nil
}

// toName saves an allocation if an event has the name of the one before it, as most do.
func toName(list C.joiner_U8List, previous string) string {
	if string(view(list)) == previous {
		return previous
	}
	return string(view(list))
}

func lend(data []byte) C.joiner_Bytes {
	return C.joiner_Bytes{data: (*C.uint8_t)(unsafe.SliceData(data)), size: C.size_t(len(data))}
}

func view(list C.joiner_U8List) []byte {
	return unsafe.Slice((*byte)(list.data), list.size)
}
