package joiner

import (
	"bytes"
	"fmt"
	"slices"
	"strings"
	"testing"
	"time"
)

func TestHugeEventsComeOutAsTheyArrive(t *testing.T) {
	const size, limit = 64 << 20, 64 << 10
	for _, unit := range []string{"x", "\n", "\tat a.B.c(B.java:1)\n"} {
		input := bytes.Repeat([]byte(unit), size/len(unit))
		for _, chunkSize := range []int{4096, size} {
			j := must(New(Options{SizeLimit: limit}))
			rest, piece := input, int64(0)
			check := func(events []Event) {
				for _, event := range events {
					piece++
					if event.ID != 1 || event.Piece != piece || len(event.Bytes) > limit || !bytes.HasPrefix(rest, event.Bytes) {
						t.Fatalf("%q in chunks of %d: piece %d is wrong", unit, chunkSize, piece)
					}
					rest = rest[len(event.Bytes):]
				}
			}

			for chunk := range slices.Chunk(input, chunkSize) {
				check(must(j.Push("app", chunk, start)))
			}
			held := len(rest)
			check(must(j.Close()))
			if held > limit || len(rest) > 0 {
				t.Fatalf("%q in chunks of %d: held %d bytes, and lost %d", unit, chunkSize, held, len(rest))
			}
		}
	}
}

func TestWhatWaitsAfterAnErrorIsBounded(t *testing.T) {
	const size, limit, message = 16 << 20, 2 << 10, 16 << 10
	line := strings.Repeat("x", 255) + "\n"
	largest := "Error: big\n" + strings.Repeat(line, 64) + "\tat f (a.js:1:1)\n"
	for _, unit := range []string{"x", "\n", line, largest} {
		input := append([]byte("Error: first\nmore\n"), bytes.Repeat([]byte(unit), size/len(unit))...)
		j := must(New(Options{SizeLimit: limit}))
		held := 0
		for chunk := range slices.Chunk(input, 1000) {
			held += len(chunk)
			for _, event := range must(j.Push("app", chunk, start)) {
				held -= len(event.Bytes)
			}
			if held > 2*limit+message {
				t.Fatalf("%.20q: held %d bytes", unit, held)
			}
		}
		must(j.Close())
	}
}

func TestManySources(t *testing.T) {
	const sources = 100_000
	j := must(New(Options{}))
	defer j.Close()
	for _, format := range []string{"failed %d\n", "\tin %d\n"} {
		for n := range sources {
			must(j.Push(fmt.Sprint(n), fmt.Appendf(nil, format, n), start))
		}
	}

	events := must(j.Tick(start.Add(time.Second)))
	if len(events) != sources {
		t.Fatalf("got %d events", len(events))
	}
	for _, event := range events {
		if string(event.Bytes) != fmt.Sprintf("failed %s\n\tin %[1]s\n", event.Source) {
			t.Fatalf("got %+v", event)
		}
	}
}

// A log in which every fiftieth entry has a trace of sixty frames.
func BenchmarkPush(b *testing.B) {
	entry := "2027-01-06 10:00:00.123 INFO [worker-7] shop.Orders - order 123456 was saved in 12 ms\n"
	trace := "java.io.IOException: reset\n" + strings.Repeat("\tat shop.orders.Repository.save(Repository.java:412)\n", 60)
	chunk := []byte(strings.Repeat(strings.Repeat(entry, 50)+trace, 8))
	j := must(New(Options{}))
	defer j.Close()
	b.SetBytes(int64(len(chunk)))
	for b.Loop() {
		must(j.Push("app", chunk, start))
	}
}
