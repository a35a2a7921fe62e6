package joiner

import (
	"errors"
	"fmt"
	"slices"
	"strings"
	"sync"
	"testing"
)

func wrapped(options Options, wrapping Wrapping) *Joiner {
	j := must(New(options))
	return must(j, j.SetWrapping("app", wrapping))
}

func TestStreamsAndStampsReachGo(t *testing.T) {
	for wrapping, test := range map[Wrapping]struct{ line, stream string }{
		CRI:    {"2027-01 stderr F \tone\n", "stderr"},
		Docker: {`{"log":"\tone\n","stream":"stdout","time":"2027-01"}` + "\n", "stdout"},
		Syslog: {"2027-01 h\xff p[1]: #011one\n", "h\xff p[1]"},
	} {
		j := wrapped(Options{}, wrapping)
		expectEvents(t, must(j.Push("app", []byte(test.line+"odd\n"), start)))
		expectEvents(t, must(j.Close()),
			Event{Source: "app", Stream: test.stream, ID: 1, Piece: 1, Arrived: start, Stamp: "2027-01", Bytes: []byte("\tone\n"), Ending: Closed},
			Event{Source: "app", ID: 2, Piece: 1, Arrived: start, Bytes: []byte("odd\n"), Ending: Closed})
	}
}

func TestARefusedWrappingChangesNothing(t *testing.T) {
	j := wrapped(Options{}, CRI)
	for _, unknown := range []Wrapping{"xml", "", "cri\xff"} {
		if err := j.SetWrapping("app", unknown); !errors.Is(err, ErrUnknownWrapping) {
			t.Fatalf("%q: %v", unknown, err)
		}
	}
	must(j.Push("app", []byte("2027-01 stdout F one\n"), start))
	if err := j.SetWrapping("app", Docker); !errors.Is(err, ErrAfterBytes) {
		t.Fatalf("after bytes: %v", err)
	}
	expectEvents(t, must(j.Close()),
		Event{Source: "app", Stream: "stdout", ID: 1, Piece: 1, Arrived: start, Stamp: "2027-01", Bytes: []byte("one\n"), Ending: Closed})
	if err := j.SetWrapping("app", CRI); !errors.Is(err, ErrClosed) {
		t.Fatalf("after Close: %v", err)
	}
}

// Whichever comes first, the wrapping is for all of the source's bytes or is refused.
func TestWrappingsRaceWithPushes(t *testing.T) {
	j := must(New(Options{}))
	defer j.Close()
	var sources sync.WaitGroup
	for n := range 200 {
		sources.Add(1)
		go func() {
			defer sources.Done()
			source, refusal := fmt.Sprint(n), make(chan error)
			go func() { refusal <- j.SetWrapping(source, CRI) }()
			must(j.Push(source, []byte("2027-01 stdout "), start))
			must(j.Push(source, []byte("F one\n"), start))

			want := map[error]string{nil: "one\n", ErrAfterBytes: "2027-01 stdout F one\n"}[<-refusal]
			if events := must(j.CloseSource(source)); len(events) != 1 || string(events[0].Bytes) != want {
				t.Errorf("got %+v, and not %q", events, want)
			}
		}()
	}
	sources.Wait()
}

func TestAWrappedSourcesMemoryIsBounded(t *testing.T) {
	const limit, message, overhead, line = 2 << 10, 16 << 10, 32 << 10, 128 << 10
	stamp, name := "2027-"+strings.Repeat("x", 59), strings.Repeat("x", 250)
	docker := `{"stream":"stdout","time":"2027-",`
	for _, test := range []struct {
		wrapping       Wrapping
		streams, count int
		unit           func(n int) string
	}{
		{CRI, 1, 400, func(int) string { return strings.Repeat("x", 10_000) }},
		{CRI, 1, 40, func(int) string { return stamp + " stdout P " + strings.Repeat("x", line-100) + "\n" }},
		{CRI, 1, 40_000, func(int) string { return stamp + " stdout P x\n" }},
		{Docker, 1, 40, func(int) string { return docker + `"log":"` + strings.Repeat(`\n`, line/2-100) + "\"}\n" }},
		{Docker, 1, 40, func(int) string { return docker + `"x":` + strings.Repeat("[", line-100) + "\n" }},
		// Each of these is a new stream, with all the lines that may wait after an error.
		{Syslog, 256, 1000, func(n int) string {
			header := fmt.Sprintf("%s %s %s%d: ", stamp, name, name, n)
			return header + "Error: big\n" + strings.Repeat(header+strings.Repeat("x", 255)+"\n", 64)
		}},
	} {
		j := wrapped(Options{SizeLimit: limit}, test.wrapping)
		for n := range test.count {
			for chunk := range slices.Chunk([]byte(test.unit(n)), 1000) {
				must(j.Push("app", chunk, start))

				// A list may have as much spare room as it has bytes.
				if taken := int(j.state.heap.size); taken > 2*line+test.streams*(2*(2*limit+message)+overhead) {
					t.Fatalf("%.80q took %d bytes", test.unit(n), taken)
				}
			}
		}
		must(j.Close())
	}
}

func TestClosedStreamsLeaveNoMemoryBehind(t *testing.T) {
	j := wrapped(Options{}, Syslog)
	defer j.Close()
	for n := range 50_000 {
		must(j.Push("app", fmt.Appendf(nil, "2027-01 h p[%d]: up\n", n), start))
	}
	if taken := j.state.heap.size; taken > 256*2<<10 {
		t.Fatalf("%d bytes are taken", taken)
	}
}
