# Stack Trace Joiner
A library for log collectors written in Go. You push bytes, labeled with their source and arrival time, and get back whole events, so that a crash is one entry and not sixty.

It joins indented lines, and the traces and chained causes of Java, .NET, Python, Go, Rust, Node and PHP, and the two lines of a record of Java's built-in logger. It also learns how each source starts an entry, and then joins the lines that don't start that way. An event comes out when the next one starts, when its source has been quiet, or when that closes. NOTES.md has the exact rules, and the cases that it can't join.

An error's message of several lines stays with the error if a frame or a cause follows it, within 64 lines and 16 KiB. If nothing follows the text, the log can't tell more of the message from a new entry, so it may come out as separate events. That's usual for the last exception of a Python traceback, and for a Rust panic with no note or backtrace.

## Try it
You need Stet, Go 1.24 and a C compiler. `joinlogs` is a small collector, and with `-follow` it keeps tailing its files.

    stet release joiner.stet --lib c -o hosts/go/built
    cd hosts/go
    go run ./cmd/joinlogs testdata/api.log testdata/worker.log

## Call it from Go
Build the library as above, and in your module run `go mod edit -require joiner@v0.0.0 -replace joiner=PATH/hosts/go`, where PATH is this folder.

```go
package main

import (
	"fmt"
	"log"
	"time"

	"joiner"
)

func main() {
	j, err := joiner.New(joiner.Options{QuietPeriod: time.Second, SizeLimit: 64 << 10})
	if err != nil {
		log.Fatal(err)
	}

	now := time.Now()
	ship(j.Push("api", []byte("ERROR not saved\njava.io.IOException: closed\n\tat Ord"), now))
	ship(j.Push("worker", []byte("INFO ready\n"), now))
	ship(j.Push("api", []byte("ers.save(Orders.java:41)\nCaused by: disk full\n"), now))
	ship(j.CloseSource("worker"))      // Returns the worker's line.
	ship(j.Tick(now.Add(time.Second))) // Returns the api's four lines as one event.
	ship(j.Close())
}

func ship(events []joiner.Event, err error) {
	if err != nil {
		log.Fatal(err)
	}
	for _, event := range events {
		fmt.Printf("%s %d.%d %s %q\n", event.Source, event.ID, event.Piece, event.Ending, event.Bytes)
	}
}
```

- **Call `Tick` regularly,** since the library has no clock. Each call visits every open source, so close the sources that have ended.
- **An `Ending` of `SizeLimit` means that another piece follows,** with the same `ID`. After any other, the event is complete.
- **`Continues` marks lines that came too late.** It's the `ID` of the event that they belong with, which a quiet period had already returned.
- **Any goroutine may call.** A source's events are returned in order, but if two goroutines receive them, as when one pushes and one ticks, keeping that order is up to you.

A source holds at most about twice the size limit, plus up to 64 lines and 16 KiB that may be an error's message, plus a few kilobytes, however long its lines are. Those lines, and the error before them, wait until a later line settles it, and no longer than the quiet period or the close.

## What's proved
- A source's events, end to end, followed by what's still held, are exactly the bytes that it pushed. A close leaves nothing held.
- Pushing to a source or closing it returns nothing of another, and leaves the others as they were.
- No event or piece is empty or over the size limit. An event that's completed by the next entry or by a quiet period ends with a newline.
- A tick returns every finished line of each quiet source, and nothing of any other.
- The step that places a line never lets a recognized cause start an entry. It goes in the open event, with any lines that were waiting, or after a quiet period stays in the same entry. A line that begins with `Caused by:` is always recognized. Recognizing other causes, choosing which lines wait, handing that step the right lines, and filling in `Continues` are only tested.
- No index or sum in the library's own code can fail, unless a count of events, pieces or lines overflows.

## What's only tested
Which other lines are joined, the limits on a message, the learning, ids, piece numbers, endings and times are tested. So is that the events don't depend on how the bytes were cut into pushes, and so is all the Go code. tests/rules.tests checks the rules on generated runs, and test/hosts.sh runs the Go tests, with the race detector.

The Go package checks options and times on every call that takes them. If the library runs out of memory, the call returns `ErrStopped`, and the lines that it held are lost. No test reaches that.
