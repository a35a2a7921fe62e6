# Stack Trace Joiner
A library for log collectors written in Go. You push bytes, labeled with their source and arrival time, and get back whole events, so that a crash is one entry and not sixty.

It joins indented lines, and the traces and chained causes of Java, .NET, Python, Go, Rust, Node and PHP, and the two lines of an entry of Java's built-in logger. It also learns how each source starts an entry, and then joins the lines that don't start that way. An event comes out when the next one starts, when its source has been quiet, or when that closes. It can also unwrap the logs of containers and syslog, and keep their writers apart. NOTES.md has the exact rules, and the cases that it can't join.

An error's message of several lines stays with the error if a frame or a cause follows it, within 64 lines and 16 KiB. If nothing follows the text, the log can't tell more of the message from a new entry, so it may come out as separate events. That's usual for the last exception of a Python traceback, and for a Rust panic with no note or backtrace.

It has these limits too:
- A header, or an unindented line that names an exception, ends a message, since the log can't tell a quoted one from a new entry. The frames and causes below then go with that line. So it is with a line that begins a Python traceback, which includes a syntax error's `  File "s.py", line 1`.
- A line with the source's habit may end a message too. For a habit such as `shop:` or `[shop]`, that takes a word or a name that began one of the source's last 16 entries, so `Query: select 1` is more of the message. Any other habit, such as a number, ends it at every line of that form, as at `7 rows` in a log whose entries begin with `1800000000.25`.
- An indented line that begins with `at ` is a frame if it names code before it gives a value. Code is a word that stands alone, or has one of `( < . / :` before its end, and a value is a number, a quotation or a label such as `[Source:`. So `at line 3 of a.sql` is text, but `at path $.total` and `at EOF` pass for frames, and end a message. A frame such as `at step 2 (a.js:1:1)` passes for text.
- A habit may hide other entries that only resemble it. After three lines like `[shop] next run at 10:00:00`, each `[shop] ran` joins the entry before, up to 64 of them. If you know how such lines begin, give that as the [marker](#the-marker), here `[`.
- A Node crash may be split if its script has no suffix and is outside a bin folder.

## Try it
You need Stet, Go 1.24 and a C compiler. `joinlogs` is a small collector, and with `-follow` it keeps tailing its files. With or without that, one SIGINT or SIGTERM prints what's held and ends the run. A second ends it at once, and loses what hasn't been printed.

    stet release joiner.stet --lib c -o hosts/go/built
    cd hosts/go
    go run ./cmd/joinlogs testdata/api.log testdata/worker.log

It never reads the file that it prints to. If `joinlogs *.log > joined.log` finds joined.log among its inputs, under any name, it ends with an error before anything is read.

With `-marker TEXT`, a line that begins with TEXT starts an entry, as [below](#the-marker). A refused marker ends the run with an error before anything is read.

With `-wrapping cri`, `docker` or `syslog`, it unwraps all its inputs, also after a rotation, and prints each event's `stream` and `stamp` unless they're empty.

With `-follow`, a file that has become shorter than what was read of it is read again from its start. When a path names another file, the old one is read to its end, and the new one is followed from its start, under the same source name. Either way the source is closed in between, so no event spans the rotation. While a path names nothing, the old file is still followed.

It polls every 50 ms, or less often if its output is held up, so it can still miss:
- The start of a file that's emptied, and reaches or outgrows its old size, between two polls. An event may then span that rotation.
- Lines that it hadn't yet read when their file was emptied.
- Lines that are written to the old file after it has moved to the new one, as by a server that's slow to reopen its log.
- A file that comes to the path and leaves it between two polls.

It follows pipes too, such as /dev/stdin. A silent one delays neither quiet periods nor other files. A pipe's end closes its source, and the run ends once nothing is left to follow.

## Call it from Go
Build the library as above, and in your module run `go mod edit -require joiner@v0.0.0 -replace joiner=PATH/hosts/go`, where PATH is this folder.

```go
package main

import (
	"fmt"
	"log"
	"time"

	"joiner"
)

func main() {
	j, err := joiner.New(joiner.Options{QuietPeriod: time.Second, SizeLimit: 64 << 10})
	if err != nil {
		log.Fatal(err)
	}

	now := time.Now()
	ship(j.Push("api", []byte("ERROR not saved\njava.io.IOException: closed\n\tat Ord"), now))
	ship(j.Push("worker", []byte("INFO ready\n"), now))
	ship(j.Push("api", []byte("ers.save(Orders.java:41)\nCaused by: disk full\n"), now))
	ship(j.CloseSource("worker"))      // Returns the worker's line.
	ship(j.Tick(now.Add(time.Second))) // Returns the api's four lines as one event.
	ship(j.Close())
}

func ship(events []joiner.Event, err error) {
	if err != nil {
		log.Fatal(err)
	}
	for _, event := range events {
		fmt.Printf("%s %d.%d %s %q\n", event.Source, event.ID, event.Piece, event.Ending, event.Bytes)
	}
}
```

- **Call `Tick` regularly,** since the library has no clock. Each call visits every open source and stream, so close the sources that have ended.
- **A gap between your times counts as quiet,** even if it's your collector that was held up, or its clock that jumped. `joinlogs` lets at most a quarter of the quiet period pass between two polls.
- **An `Ending` of `SizeLimit` means that another piece follows,** with the same `ID`. After any other, the event is complete.
- **`Continues` marks lines that came too late.** It's the `ID` of the event that they belong with, which a quiet period had already returned.
- **Any goroutine may call.** A source's events are returned in order, but if two goroutines receive them, as when one pushes and one ticks, keeping that order is up to you.

A source holds at most twice the size limit, plus up to 64 lines and 16 KiB that may be an error's message, plus a few kilobytes, however long its lines are. Those lines, and the error before them, wait until a later line settles it, and no longer than the quiet period or the close. The memory that they're kept in may be twice that. A joiner also keeps some of the memory that its largest call's events took, to use again, so push a large file in chunks.

## The marker
With `joiner.Options{Marker: "audit:"}`, a line that begins with `audit:` starts an entry, whatever its source's habits are, unless it's part of an error in one of the three ways below. From there it's an entry like any other, and the marker stays in its text. It applies to every source, also after a close, and to the text of each stream.

- **A marker is 1 to 64 bytes,** doesn't begin with a space, and has no byte below 0x20 and no 0x7F. An empty one means none. For any other, `New` returns `ErrMarker`.
- **The match is byte for byte,** after any color codes at the line's start, and within its first 1,024 bytes. An indented line never matches. Other lines may still start entries.
- **A cause still stays with its error,** even if it begins with the marker, as `[cause]:` does with `[`.
- **So does a line of an error's message,** such as `[name] is missing`, if a frame or a cause follows and it would have joined as message text with no marker. Until that's known, it waits. Otherwise it starts an entry, with its own arrival time.
- **A `[signal …` line stays with a `panic:` line directly before it.**
- **Any other line with the marker starts an entry, even a frame,** and the frames and causes below go with that line. So choose a marker that your traces don't have. `[` splits Go's `fatal error:` at its `[signal …` line, a Node crash at `[Error: ENOENT…]`, and a Go panic at a line of its message. It also splits a Rust panic at its message's first line. `[shop]` does none of those.

## Containers and syslog
Call `j.SetWrapping("api", joiner.CRI)` before a source's first bytes, and again after `CloseSource`, which forgets it. It returns `ErrUnknownWrapping` or `ErrAfterBytes` if it's refused, and then changes nothing.

| Wrapping | Each line | Its stream |
|-|-|-|
| `CRI` | `TIME STREAM FLAG TEXT` | `stdout` or `stderr` |
| `Docker` | `{"log":TEXT,"stream":STREAM,"time":TIME}` | `stdout` or `stderr` |
| `Syslog` | `TIME HOST TAG: TEXT` | `HOST TAG` |

Each stream is joined as a source of its own, with its own habits, quiet period and pieces. An event's `Bytes` are only text. It has its `Stream`, and as its `Stamp` the TIME of the record that held its first byte. Events are in order within a stream, and not between streams.

- **A line that doesn't fit,** or is over 128 KiB with its newline, goes unchanged to the stream whose name is empty, with no stamp. So does a line of docker that isn't UTF-8, or that repeats one of its three fields.
- **At most 256 streams of a source are open.** Text for another closes the one whose latest text is earliest in the log, and its event ends as `Closed`. If that writer goes on, it starts afresh, so a trace is split if 256 other streams write between two of its lines.
- **A wrapped source holds** at most 128 KiB of an unfinished line, plus for each open stream what a plain source may, plus that stream's name and up to 66 stamps of 64 bytes. At the default size limit that's under 2 MiB for cri and docker, which have three streams at most, and about 135 MiB for syslog. The memory may again be twice that.

## What's proved
These hold for the Stet library, after any sequence of calls that return. The claims are in joiner.stet, and src/history.stet has the rules for a source's events.

A joiner is made just when its marker is empty or has the form above, and every source and stream then has that marker.

Of a source with no wrapping:

- **Nothing is lost.** A source's events, end to end, followed by what's still held, are exactly the bytes that it pushed. A close leaves nothing held.
- **Sources don't mix.** Pushing to a source or closing it returns nothing of another, and leaves the others as they were.
- **Every line is in one event.** An event ends with a newline, unless it's the last of a source that was closed.
- **Pieces.** No event or piece is empty or over the size limit. An event's pieces are numbered 1, 2, 3, and have the same id, arrival time, stamp and `Continues`. The last has come by the close. An event that fits the limit is never cut, and nor is a line that fits.
- **Ids.** No two events of a joiner have the same id, and none has 0.
- **Causes.** A recognized cause stays with the line directly before it. It only begins an event if that's the first since its source was opened, or has `Continues` set after a quiet period. Without a quiet period, all the lines that were held end up in one event with the cause.
- **What's recognized.** A line is a cause if, after any indentation and within its first 1,024 bytes, it begins with `Caused by:`, `caused by:`, `Wrapped by:`, `[cause]:` or one of Python's two chaining sentences, or with `Suppressed: ` or `---> ` and more text. Recognizing PHP's `Next`, or a cause after a color code, is only tested.
- **The marker.** A line that begins with the marker starts a new event with no `Continues`, and all that came before it is returned, unless the library takes that line for a cause, or it begins with `[signal ` directly after a `panic:` line. A line that the library takes for text of an error's message may wait to start its entry instead. That's never a header, a frame or a crash, but the rest of which lines those are is only tested. So is passing over color codes.
- **A line that waited** to start an entry begins an event once it's let go as no part of a message. A later line only makes it part of one if that's a frame or a cause, and a quiet period never does. That the close doesn't is only tested. These claims are in src/backlog.stet and src/stream.stet.
- **`Continues`** is only set directly after an event that a quiet period ended, and names the first event of that one's entry.
- **Quiet periods.** A tick returns every finished line of each quiet source, and nothing of any other. A push ends an event as quiet only if its source was. Neither a tick nor an empty push puts a quiet period off.
- **What's held** of a source is at most the size limit, plus the larger of that and 1,024 bytes, plus 16 KiB, and at most 64 lines wait. It also remembers the marker, and 2 KiB of earlier lines, 64 openings and the hashes of 32 names at most. That counts bytes of the log, and the memory that they take is only tested.
- No index or sum in the library's own code can fail, unless a count of events, pieces or lines overflows.

The marker's rule, and the last sentence on causes, are proved only for a push that ends that line and holds no other. They're only tested for a push of several lines, as when you read a file in chunks, for a last line with no newline, and for a line that has already outgrown both the size limit and 1,024 bytes.

The line before a cause is usually a frame or a blank line. That those and the error's message stay with the error, so that the cause does too, is only tested.

Of a source with a wrapping:
- **No text is lost, and streams don't mix.** A stream's events, end to end, followed by what it still holds, are exactly the text that the log's lines give it, however the bytes were cut into pushes. That's the text of its records, or for the empty stream, the lines that are overlong or don't fit. Only an unfinished line of up to 128 KiB hasn't been read yet, and a close returns all that's left. Whether one line fits, and which stream and text it has, is only tested.
- **Other sources, ids, indexes and sums** are as above. No event or piece is empty or over the size limit, and each ends with a newline unless its `Ending` is `SizeLimit` or `Closed`.
- **A tick** returns every finished line of each quiet stream, leaves the other streams as they were, and puts no quiet period off. That a stream's quiet period runs from its own latest text, however busy the others are, is only tested.
- **What's held** is at most 128 KiB of an unfinished line, and 256 streams, each within the bound above. That leaves out their names and stamps.
- **A wrapping is accepted** just when it's one of the three and the source has had no bytes since it was last closed. A refusal changes nothing, and a close forgets the wrapping.

The other rules for a plain source, such as those on causes, the marker and numbered pieces, are only tested for a stream.

## What's only tested
- Which lines without the marker start an entry and which others are joined, frames among them. A library that joined all of those until a quiet period would meet all the claims.
- That a marker changes nothing in a log that doesn't have it, and that it starts entries in a stream.
- That a message may use all of its 64 lines and 16 KiB, the learning, arrival times, and that a piece ends between characters.
- Which `Ending` a source's last event has, when it's closed.
- That `Continues` is set on late lines other than causes, and not on a new entry.
- That the events don't depend on how the bytes were cut into pushes, or on whether a tick came during a pause, and that the size limit doesn't change which lines are joined. It can if a quiet period falls inside a line that has outgrown it and 1,024 bytes.
- That moving every call's time by the same amount changes only the arrival times.
- That a stream's events are those of a plain source, with the same pieces, endings, arrival times and `Continues`. The same code joins both, and generated logs compare them.
- How a record is read, which stamp an event gets, which stream is closed first, and that a plain source's events have no stream or stamp.
- All the Go code, including calls from several goroutines, and the memory that a source takes.

tests/ checks the rules on generated runs, and test/hosts.sh runs the Go tests, with the race detector. Those include real crashes of Go's runtime, and real rotations, pipes and signals, which have only been tried on Linux. The other languages' traces are samples.

## What's checked as it runs
The Go package checks options and times on every call that takes them. If the library runs out of memory, the call returns `ErrStopped`, as every later one does, and the lines that it held are lost. The tests reach that from each call but `New`.
