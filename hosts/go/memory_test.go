package joiner

import (
	"bytes"
	"errors"
	"fmt"
	"slices"
	"strings"
	"testing"
	"time"
)

func TestRunningOutOfMemoryStopsOnlyThatJoiner(t *testing.T) {
	// Each event has a copy of its source's name, so a long one makes any call that returns it allocate.
	source := strings.Repeat("x", 1<<20)
	calls := map[string]func(*Joiner) ([]Event, error){
		"Push":        func(j *Joiner) ([]Event, error) { return j.Push(source, []byte("next\n"), start) },
		"Tick":        func(j *Joiner) ([]Event, error) { return j.Tick(start.Add(time.Second)) },
		"CloseSource": func(j *Joiner) ([]Event, error) { return j.CloseSource(source) },
		"Close":       (*Joiner).Close,
		"SetWrapping": func(j *Joiner) ([]Event, error) { return nil, j.SetWrapping(source+"2", CRI) },
	}
	for name, call := range calls {
		j, other := must(New(Options{})), must(New(Options{}))
		must(j.Push(source, []byte("lost\n"), start))
		must(other.Push("app", []byte("kept\n"), start))

		j.state.heap.limit = 1 // Not even memory that the call frees can be had again.
		events, stop := call(j)
		if events != nil || !errors.Is(stop, ErrStopped) || !strings.Contains(stop.Error(), "Memory") {
			t.Fatalf("%s returned %d events, and %v", name, len(events), stop)
		}
		if j.state != nil {
			t.Errorf("%s didn't free the library's memory", name)
		}
		for laterName, later := range calls {
			if events, err := later(j); events != nil || err != stop {
				t.Errorf("%s after %s returned %d events, and %v", laterName, name, len(events), err)
			}
		}
		expectEvents(t, must(other.Close()),
			Event{Source: "app", ID: 1, Piece: 1, Arrived: start, Bytes: []byte("kept\n"), Ending: Closed})
	}
}

// This measures the library's own memory, so it would also show an event that was never freed.
func TestASourcesMemoryIsBounded(t *testing.T) {
	const size, message, overhead = 4 << 20, 16 << 10, 32 << 10
	line := strings.Repeat("x", 255) + "\n"
	for _, limit := range []int{100, 64 << 10} {
		// This fills the open event, then the waiting lines, and then the unfinished line.
		fullest := "10:00:00 ran\n" + strings.Repeat(" "+line, max(limit/257-1, 0)) + " Error: big\n" +
			strings.Repeat(line, 64) + "\tat " + strings.Repeat("x", limit) + "\n"
		javaEntry := "Jan 06, 2027 6:11:57 AM shop.Orders save\nINFO: " + strings.Repeat("x", 2000) + "\n"
		for _, unit := range []string{"x", "\n", "10:00:00 ran\n", javaEntry, fullest} {
			j := must(New(Options{SizeLimit: limit}))
			for chunk := range slices.Chunk(bytes.Repeat([]byte(unit), size/len(unit)), 1000) {
				must(j.Push("app", chunk, start))

				// A list may have as much spare room as it has bytes.
				if taken := int(j.state.heap.size); taken > 2*(2*limit+message)+overhead {
					t.Fatalf("%.20q took %d bytes at a limit of %d", unit, taken, limit)
				}
			}
			must(j.Close())
		}
	}
}

func TestAHugeLineLeavesNoMemoryBehind(t *testing.T) {
	const limit = 64 << 10
	j := must(New(Options{SizeLimit: limit}))
	defer j.Close()
	for _, end := range []string{"", "\n"} {
		must(j.Push("app", []byte(strings.Repeat("x", 4<<20)+end), start))
		if taken := j.state.heap.size; taken > 2*limit {
			t.Fatalf("%d bytes are still taken", taken)
		}
	}
}

func TestClosedSourcesLeaveNoMemoryBehind(t *testing.T) {
	j := must(New(Options{}))
	defer j.Close()
	for n := range 10_000 {
		must(j.Push(fmt.Sprint(n), []byte("Error: big\nmore\nunfinished"), start))
		must(j.CloseSource(fmt.Sprint(n)))
	}
	if taken := j.state.heap.size; taken > 32<<10 {
		t.Fatalf("%d bytes are still taken", taken)
	}
}
