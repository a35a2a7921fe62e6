package joiner

import (
	"bytes"
	"cmp"
	"errors"
	"fmt"
	"reflect"
	"slices"
	"sync"
	"testing"
	"time"
)

var start = time.UnixMicro(1_800_000_000_000_001)

func must[T any](value T, err error) T {
	if err != nil {
		panic(err)
	}
	return value
}

func expectEvents(t *testing.T, got []Event, want ...Event) {
	t.Helper()
	if !reflect.DeepEqual(got, want) {
		t.Fatalf("got %+v\nwant %+v", got, want)
	}
}

func TestEventsReachGoUnchanged(t *testing.T) {
	j := must(New(Options{}))
	const name = "not\xffUTF-8"
	buffer := []byte("failed \x00\xff\r\n\tdetail\r\n")
	first := slices.Clone(buffer)
	expectEvents(t, must(j.Push(name, buffer, start)))
	clear(buffer) // A collector reuses its buffer.

	expectEvents(t, must(j.Push("", nil, start)))
	expectEvents(t, must(j.Push("", []byte("other"), start)))
	expectEvents(t, must(j.Push(name, []byte("next\n"), start)),
		Event{Source: name, ID: 1, Piece: 1, Arrived: start, Bytes: first, Ending: NextEntry})
	expectEvents(t, must(j.CloseSource(name)),
		Event{Source: name, ID: 2, Piece: 1, Arrived: start, Bytes: []byte("next\n"), Ending: Closed})
	expectEvents(t, must(j.Close()),
		Event{ID: 3, Piece: 1, Arrived: start, Bytes: []byte("other"), Ending: Closed})

	if _, err := j.Push(name, first, start); !errors.Is(err, ErrClosed) {
		t.Fatalf("Push after Close: %v", err)
	}
	if _, err := j.Close(); !errors.Is(err, ErrClosed) {
		t.Fatalf("Close after Close: %v", err)
	}
}

func TestPieces(t *testing.T) {
	j := must(New(Options{SizeLimit: 8}))
	expectEvents(t, must(j.Push("", []byte("failed\n\tdetail\n"), start)),
		Event{ID: 1, Piece: 1, Arrived: start, Bytes: []byte("failed\n"), Ending: SizeLimit})
	expectEvents(t, must(j.Close()),
		Event{ID: 1, Piece: 2, Arrived: start, Bytes: []byte("\tdetail\n"), Ending: Closed})
}

func TestQuietPeriod(t *testing.T) {
	for option, period := range map[time.Duration]time.Duration{
		0: time.Second, time.Nanosecond: time.Microsecond, time.Hour: time.Hour,
	} {
		j := must(New(Options{QuietPeriod: option}))
		later := start.Add(period)
		must(j.Push("", []byte("failed\n"), start))
		expectEvents(t, must(j.Tick(later.Add(-time.Microsecond))))
		expectEvents(t, must(j.Tick(later)),
			Event{ID: 1, Piece: 1, Arrived: start, Bytes: []byte("failed\n"), Ending: Quiet})
		must(j.Push("", []byte("\tlate\n"), later))
		expectEvents(t, must(j.Close()),
			Event{ID: 2, Piece: 1, Arrived: later, Bytes: []byte("\tlate\n"), Ending: Closed, Continues: 1})
	}
}

func TestNegativeOptionsAreRefused(t *testing.T) {
	for _, options := range []Options{{SizeLimit: -1}, {QuietPeriod: -1}} {
		if _, err := New(options); !errors.Is(err, ErrOptions) {
			t.Errorf("%+v: %v", options, err)
		}
	}
}

func TestAnImpossibleTimeLosesNothing(t *testing.T) {
	j := must(New(Options{}))
	must(j.Push("app", []byte("kept\n"), time.Time{}))
	for _, seconds := range []int64{1 << 40, -1 << 40, 1 << 62} {
		if _, err := j.Push("app", []byte("refused\n"), time.Unix(seconds, 0)); !errors.Is(err, ErrTime) {
			t.Fatalf("at %d: %v", seconds, err)
		}
		if _, err := j.Tick(time.Unix(seconds, 0)); !errors.Is(err, ErrTime) {
			t.Fatalf("Tick at %d: %v", seconds, err)
		}
	}
	if events := must(j.Close()); len(events) != 1 || string(events[0].Bytes) != "kept\n" {
		t.Fatalf("got %+v", events)
	}
}

func TestGoroutinesShareAJoiner(t *testing.T) {
	const sources, entries = 8, 500
	j := must(New(Options{}))
	defer j.Close()
	entry := func(source string, n int) string { return fmt.Sprintf("failed %d\n\tin %s\n", n, source) }

	var group sync.WaitGroup
	var ids sync.Map
	for number := range sources {
		group.Add(1)
		go func() {
			defer group.Done()
			source := fmt.Sprint("source ", number)
			var events []Event
			for n := range entries {
				for chunk := range slices.Chunk([]byte(entry(source, n)), number+1) {
					events = append(events, must(j.Push(source, chunk, start))...)
					events = append(events, must(j.Tick(start))...)
				}
			}
			events = append(events, must(j.CloseSource(source))...)

			if len(events) != entries {
				t.Errorf("%s has %d events", source, len(events))
			}
			for n, event := range events {
				_, repeated := ids.Swap(event.ID, true)
				if repeated || event.Source != source || string(event.Bytes) != entry(source, n) {
					t.Errorf("event %d of %s is %+v", n, source, event)
				}
			}
		}()
	}
	group.Wait()
}

// Here the ticks do return events, and Close comes while the others are still calling.
func TestTicksAndCloseRaceWithPushes(t *testing.T) {
	const sources, entries = 4, 500
	j := must(New(Options{SizeLimit: 16}))
	var mutex sync.Mutex
	var events []Event
	keep := func(returned []Event, err error) bool {
		if err != nil && !errors.Is(err, ErrClosed) {
			t.Error(err)
		}
		mutex.Lock()
		defer mutex.Unlock()
		events = append(events, returned...)
		return err == nil
	}

	var all, busy sync.WaitGroup
	pushed := make([]string, sources)
	for source := range sources {
		all.Add(1)
		busy.Add(1)
		go func() {
			defer all.Done()
			isBusy := sync.OnceFunc(busy.Done)
			defer isBusy()
			for n := 0; n < 10*entries; n++ {
				text := fmt.Sprintf("failed %d\nCaused by: %d\n", n, source)
				if !keep(j.Push(fmt.Sprint(source), []byte(text), start)) {
					return
				}
				pushed[source] += text
				if n == entries {
					isBusy()
				}
			}
		}()
	}
	all.Add(1)
	go func() {
		defer all.Done()
		for keep(j.Tick(start.Add(time.Hour))) {
		}
	}()
	busy.Wait()
	keep(j.Close())
	all.Wait()

	// The goroutines kept their events in any order.
	slices.SortFunc(events, func(a, b Event) int {
		return cmp.Or(cmp.Compare(a.ID, b.ID), cmp.Compare(a.Piece, b.Piece))
	})
	returned := map[string][]byte{}
	for _, event := range events {
		returned[event.Source] = append(returned[event.Source], event.Bytes...)
		if event.Piece == 1 && !bytes.HasPrefix(event.Bytes, []byte("failed ")) {
			t.Fatalf("an event begins with %q", event.Bytes)
		}
	}
	for source, text := range pushed {
		if got := string(returned[fmt.Sprint(source)]); got != text {
			t.Errorf("source %d pushed %d bytes, and got back %d that differ", source, len(text), len(got))
		}
	}
}
