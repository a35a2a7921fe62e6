# Stack Trace Joiner
One crash can turn into sixty unrelated entries in a log viewer. This library lets a log collector that's written in Go put them back together. You push bytes, labeled with their source and arrival time, and get back whole events. An event comes out when the next one starts, when its source has been quiet for a while, or when that source closes.

The library joins indented lines, the traces and chained causes of Java, .NET, Python, Go, Rust, Node and PHP, and the two lines of an entry of Java's built-in logger. It keeps an error's message of several lines with the error if a frame or a cause follows. It learns how each source starts an entry, which is called the source's *habit*, and then joins the lines that don't start that way. It can also unwrap the logs of containers and syslog, and keep their writers apart.

[Limits](#limits) says where it goes wrong, and NOTES.md has the finer rules.

## Try it
You need Stet, Go 1.24 and a C compiler. `joinlogs` is a small collector that reads log files and prints each event as a line of JSON. Run these commands in this folder:

```sh
stet release joiner.stet --lib c -o hosts/go/built
cd hosts/go
go run ./cmd/joinlogs testdata/api.log testdata/worker.log
```

The first command proves and tests the library as it builds it, which takes a few minutes. The last prints seven events:

```
{"source":"testdata/api.log","id":1,"piece":1,"ending":"next_entry","text":"2027-01-06 10:00:00 INFO listening on port 8080\n"}
{"source":"testdata/api.log","id":2,"piece":1,"ending":"next_entry","text":"2027-01-06 10:00:01 INFO order 6 was saved\n"}
{"source":"testdata/api.log","id":3,"piece":1,"ending":"next_entry","text":"2027-01-06 10:00:02 ERROR order 7 was not saved\njava.lang.IllegalStateException: could not execute\n\tat shop.Orders.save(Orders.java:41)\nCaused by: java.io.IOException: disk full\n\t... 12 more\n"}
{"source":"testdata/worker.log","id":5,"piece":1,"ending":"next_entry","text":"waiting for jobs\n"}
{"source":"testdata/api.log","id":4,"piece":1,"ending":"closed","text":"2027-01-06 10:00:03 WARN slow query\nSELECT *\nFROM orders\n"}
{"source":"testdata/worker.log","id":6,"piece":1,"ending":"next_entry","text":"Traceback (most recent call last):\n  File \"worker.py\", line 3, in price\nKeyError: 'bolts'\n\nDuring handling of the above exception, another exception occurred:\n\nTraceback (most recent call last):\n  File \"worker.py\", line 5, in price\nValueError: no price\n"}
{"source":"testdata/worker.log","id":7,"piece":1,"ending":"closed","text":"restarting\n"}
```

Event 3 is an error with its trace and its cause, and event 6 has both of Python's tracebacks. Event 4 has a query's two lines, because by then api.log has a habit of timestamps.

## Call it from Go
Build the library as above. Make a folder named collector at the top of this project, and save this program in it as main.go:

```go
package main

import (
	"fmt"
	"log"
	"time"

	"joiner"
)

func main() {
	j, err := joiner.New(joiner.Options{QuietPeriod: time.Second, SizeLimit: 64 << 10})
	if err != nil {
		log.Fatal(err)
	}

	now := time.Now()
	ship(j.Push("api", []byte("ERROR not saved\njava.io.IOException: closed\n\tat Ord"), now))
	ship(j.Push("worker", []byte("INFO ready\n"), now))
	ship(j.Push("api", []byte("ers.save(Orders.java:41)\nCaused by: disk full\n"), now))
	ship(j.CloseSource("worker"))      // Returns the worker's line.
	ship(j.Tick(now.Add(time.Second))) // Returns the api's four lines as one event.
	ship(j.Close())
}

func ship(events []joiner.Event, err error) {
	if err != nil {
		log.Fatal(err)
	}
	for _, event := range events {
		fmt.Printf("%s %d.%d %s %q\n", event.Source, event.ID, event.Piece, event.Ending, event.Bytes)
	}
}
```

Run these commands in that folder. In a module of your own, give the path of hosts/go in place of `../hosts/go`.

```sh
go mod init collector
go mod edit -require joiner@v0.0.0 -replace joiner=../hosts/go
go run .
```

The program prints the worker's line, and then the api's four lines as one event:

```
worker 2.1 closed "INFO ready\n"
api 1.1 quiet "ERROR not saved\njava.io.IOException: closed\n\tat Orders.save(Orders.java:41)\nCaused by: disk full\n"
```

By default, the quiet period is one second, and the size limit is 256 KiB.

- **Call `Tick` regularly,** since the library has no clock. Each call visits every open source and stream, so close the sources that have ended.
- **A gap between your times counts as quiet,** even if it's your collector that was held up, or its clock that jumped. `joinlogs` lets at most a quarter of the quiet period pass between two polls.
- **An `Ending` of `SizeLimit` means that another piece follows,** with the same `ID`. After any other, the event is complete.
- **`Continues` marks lines that came too late.** It's the `ID` of the event that they belong with, which a quiet period had already returned.
- **Any goroutine may call.** A source's events are returned in order, but if two goroutines receive them, as when one pushes and one ticks, keeping that order is up to you.

## The marker
If you know how your entries begin, give that text as the *marker*, as in `joiner.Options{Marker: "audit:"}`. A line that begins with it starts an entry, whatever its source's habit is. From there it's an entry like any other, and the marker stays in its text. The marker applies to every source, also after a close, and to the text of each stream.

Run this in hosts/go. Without `-marker`, the habit of `INFO` would join the last line to the one before it.

```sh
printf 'INFO one\nINFO two\nINFO three\naudit: ann signed in\n' |
  go run ./cmd/joinlogs -marker audit: /dev/stdin
```

That prints:

```
{"source":"/dev/stdin","id":1,"piece":1,"ending":"next_entry","text":"INFO one\n"}
{"source":"/dev/stdin","id":2,"piece":1,"ending":"next_entry","text":"INFO two\n"}
{"source":"/dev/stdin","id":3,"piece":1,"ending":"next_entry","text":"INFO three\n"}
{"source":"/dev/stdin","id":4,"piece":1,"ending":"closed","text":"audit: ann signed in\n"}
```

A marker is 1 to 64 bytes, doesn't begin with a space, and has no byte below 0x20 and no 0x7F. An empty one means none, and for any other, `New` returns `ErrMarker`. The match is byte for byte, after any color codes at the line's start, and within its first 1,024 bytes. An indented line never matches, and lines without the marker may still start entries.

The marker gives way in just three places:
- **A cause stays with its error,** even if it begins with the marker, as `[cause]:` does with `[`.
- **A line of an error's message stays too,** such as `[name] is missing`, if an error line came before it, a frame or a cause follows, and it would have joined as message text with no marker. Until that's known, it waits. Otherwise it starts an entry, with its own arrival time.
- **A `[signal …` line stays with a `panic:` line directly before it.**

## Containers and syslog
A container runtime or syslog wraps each line of a log in a *record*, which names its time and its writer, or *stream*. To unwrap those, call `j.SetWrapping("api", joiner.CRI)` before a source's first bytes, and again after `CloseSource`, which forgets it. It returns `ErrUnknownWrapping` or `ErrAfterBytes` if it's refused, and then changes nothing.

| Wrapping | Each line | Its stream |
|-|-|-|
| `CRI` | `TIME STREAM FLAG TEXT` | `stdout` or `stderr` |
| `Docker` | `{"log":TEXT,"stream":STREAM,"time":TIME}` | `stdout` or `stderr` |
| `Syslog` | `TIME HOST TAG: TEXT` | `HOST TAG` |

Each stream is joined as a source of its own, with its own habits, quiet period and pieces. An event's `Bytes` are only text. It has its `Stream`, and as its `Stamp` the TIME of the record that held its first byte. Events are in order within a stream, and not between streams.

A line that doesn't fit the wrapping goes unchanged to the stream whose name is empty, with no stamp. So does a line of docker that isn't UTF-8, or that repeats one of its three fields.

In this example, which also runs in hosts/go, a request is logged in the middle of a trace:

```sh
printf '%s\n' \
  '2027-01-06T10:00:01Z stderr F Error: not saved' \
  '2027-01-06T10:00:02Z stdout F INFO served' \
  '2027-01-06T10:00:03Z stderr F     at save (a.js:1:1)' |
  go run ./cmd/joinlogs -wrapping cri /dev/stdin
```

That prints:

```
{"source":"/dev/stdin","stream":"stdout","stamp":"2027-01-06T10:00:02Z","id":2,"piece":1,"ending":"closed","text":"INFO served\n"}
{"source":"/dev/stdin","stream":"stderr","stamp":"2027-01-06T10:00:01Z","id":1,"piece":1,"ending":"closed","text":"Error: not saved\n    at save (a.js:1:1)\n"}
```

## More about `joinlogs`
The flags `-quiet`, `-size-limit` and `-marker` set the library's options. With `-wrapping cri`, `docker` or `syslog`, it unwraps all its inputs, also after a rotation, and prints each event's `stream` and `stamp` unless they're empty. Bytes that aren't UTF-8 are printed as U+FFFD.

With no file, it prints its usage and exits with status 2. An error ends it with status 1. A refused option or wrapping does that before anything is read, and so does an input that's also the output, under any name, as joined.log may be in `joinlogs *.log > joined.log`.

With `-follow`, it keeps tailing its files. A file that has become shorter than what was read of it is read again from its start. When a path names another file, the old one is read to its end, and the new one is followed from its start, under the same source name. Either way the source is closed in between, so no event spans a rotation that it notices. While a path names nothing, the old file is still followed.

It follows pipes too, such as /dev/stdin, and then a silent one delays neither quiet periods nor other files. A pipe's end closes its source, and the run ends once nothing is left to follow.

With or without `-follow`, one SIGINT or SIGTERM prints what's held and ends the run. A second ends it at once, and loses what hasn't been printed.

## What's proved
These hold for the Stet library, after any sequence of calls that return. The claims are in joiner.stet, and src/history.stet has the rules for a source's events.

A joiner is made just when its marker is empty or has the form above, and every source and stream then has that marker.

This is proved of a source with no wrapping:
- **Nothing is lost.** A source's events, end to end, followed by what's still held, are exactly the bytes that it pushed. A close leaves nothing held.
- **Sources don't mix.** Pushing to a source or closing it returns nothing of another, and leaves the others as they were.
- **Every line is in one event.** An event ends with a newline, unless it's the last of a source that was closed.
- **Pieces.** No event or piece is empty or over the size limit. An event's pieces are numbered 1, 2, 3, and have the same id, arrival time, stamp and `Continues`. The last has come by the close. An event that fits the limit is never cut, and nor is a line that fits.
- **Ids.** No two events of a joiner have the same id, and none has 0.
- **Causes.** A recognized cause stays with the line directly before it. It only begins an event if that's the first since its source was opened, or has `Continues` set after a quiet period. Without a quiet period, all the lines that were held end up in one event with the cause.
- **What's recognized.** A line is a cause if, after any indentation and within its first 1,024 bytes, it begins with `Caused by:`, `caused by:`, `Wrapped by:`, `[cause]:` or one of Python's two chaining sentences, or with `Suppressed: ` or `---> ` and more text. Recognizing PHP's `Next`, or a cause after a color code, is only tested.
- **The marker.** A line that begins with the marker starts a new event with no `Continues`, and all that came before it is returned, unless the library takes that line for a cause, or it begins with `[signal ` directly after a `panic:` line. A line that the library takes for text of an error's message may wait to start its entry instead. That's never a header, a frame or a crash, but the rest of which lines those are is only tested. So is passing over color codes.
- **A line that waited** to start an entry begins an event once it's let go as no part of a message. A later line only makes it part of one if that's a frame or a cause, and a quiet period never does. That the close doesn't is only tested. These claims are in src/backlog.stet and src/stream.stet.
- **`Continues`** is only set directly after an event that a quiet period ended, and names the first event of that one's entry.
- **Quiet periods.** A tick returns every finished line of each quiet source, and nothing of any other. A push ends an event as quiet only if its source was. Neither a tick nor an empty push puts a quiet period off.
- **What's held** of a source is at most the size limit, plus the larger of that and 1,024 bytes, plus 16 KiB, and at most 64 lines wait. It also remembers the marker, and 2 KiB of earlier lines, 64 openings and the hashes of 32 names at most. That counts bytes of the log, and the memory that they take is only tested.
- No index or sum in the library's own code can fail, unless a count of events, pieces or lines overflows.

The marker's rule, and the last sentence on causes, are proved only for a push that ends that line and holds no other. They're only tested for a push of several lines, as when you read a file in chunks, for a last line with no newline, and for a line that has already outgrown both the size limit and 1,024 bytes.

The line before a cause is usually a frame or a blank line. That those and the error's message stay with the error, so that the cause does too, is only tested.

This is proved of a source with a wrapping:
- **No text is lost, and streams don't mix.** A stream's events, end to end, followed by what it still holds, are exactly the text that the log's lines give it, however the bytes were cut into pushes. That's the text of its records, or for the empty stream, the lines that are overlong or don't fit. Only an unfinished line of up to 128 KiB hasn't been read yet, and a close returns all that's left. Whether one line fits, and which stream and text it has, is only tested.
- **Other sources, ids, indexes and sums** are as above. No event or piece is empty or over the size limit, and each ends with a newline unless its `Ending` is `SizeLimit` or `Closed`.
- **A tick** returns every finished line of each quiet stream, leaves the other streams as they were, and puts no quiet period off. That a stream's quiet period runs from its own latest text, however busy the others are, is only tested.
- **What's held** is at most 128 KiB of an unfinished line, and 256 streams, each within the bound above. That leaves out their names and stamps.
- **A wrapping is accepted** just when it's one of the three and the source has had no bytes since it was last closed. A refusal changes nothing, and a close forgets the wrapping.

The other rules for a plain source, such as those on causes, the marker and numbered pieces, are only tested for a stream.

## What's only tested
- No proof says which lines without the marker start an entry, and which others are joined, frames among them. A library that joined all of those until a quiet period would meet all the claims.
- Tests show that a marker changes nothing in a log that doesn't have it, and that it starts entries in a stream.
- Tests cover the learning of habits and the arrival times. They show that a message may use all of its 64 lines and 16 KiB, and that a piece ends between characters.
- Tests check which `Ending` a source's last event has when it's closed, and that `Continues` is set on late lines other than causes, and not on a new entry.
- Tests show that the events don't depend on how the bytes were cut into pushes, or on whether a tick came during a pause, and that the size limit doesn't change which lines are joined, with one exception that's under [Limits](#limits).
- Tests show that moving every call's time by the same amount changes only the arrival times.
- Generated logs show that a stream's events are those of a plain source, with the same pieces, endings, arrival times and `Continues`. The same code joins both.
- Tests check how a record is read, which stamp an event gets, which stream is closed first, and that a plain source's events have no stream or stamp.
- All the Go code is only tested, including calls from several goroutines. So is the memory that a source takes.

`stet prove --thorough` checks the proofs, and `stet test --thorough --scripts` runs the tests. Those in tests/ check the rules on samples and generated runs, and test/hosts.sh runs the Go tests, with the race detector. Those include real crashes of Go's runtime, and real rotations, pipes and signals, which have only been tried on Linux. The other languages' traces are samples.

## What's checked as it runs
The Go package checks options and times on every call that takes them. If the library runs out of memory, the call returns `ErrStopped`, as every later one does, and the lines that it held are lost. The tests reach that from each call but `New`.

## Limits
### An error may be parted from its message or its cause
- A message may have 64 more lines and 16 KiB. Past that, the frames and causes go with a later line.
- If no frame or cause follows a message, the log can't tell its lines from new entries, so they may come out as separate events. That's usual for the last exception of a Python traceback, and for a Rust panic with no note or backtrace.
- A header, such as a quoted `{"timestamp":1,"status":500}`, or an unindented line that names an exception, even after other words, ends a message, since the log can't tell a quoted one from a new entry. The frames and causes below then go with that line. So it is with a line that begins a Python traceback, which includes a syntax error's `  File "s.py", line 1`.
- A line with the source's habit may end a message too. For a habit such as `shop:` or `[shop]`, that takes a word or a name that began one of the source's last 16 entries, so `Query: select 1` is more of the message. Any other habit, such as a number, ends it at every line of that form, as at `7 rows` in a log whose entries begin with `1800000000.25`.
- Indented text such as `at path $.total` or `at EOF` passes for a frame, and ends a message. A frame such as `at step 2 (a.js:1:1)` passes for text.
- An exception is only known by how its name ends. With no habit, a two-line message of `feign.FeignException$NotFound` is split, and PHP's `Next App\Denied: …` starts an event.
- With no habit, a Python exception group is split at each message of several lines, even if frames follow.

### Some other traces are split
- A Node crash is split if the text that it quotes resembles a header, as for `JSON.parse('2027-01-06')`. It may also be if its script has no suffix and is outside a bin folder.
- A Rust backtrace falls apart from its frame 1000, whose number is no longer indented. After a habit of timestamps, a trace in Laravel's form does from `#63`.
- Python's `Exception in thread` line is parted from the rest if the exception's cause has no traceback.
- With no habit, Node's crash for a lack of memory is many events, and asyncio's `Task exception was never retrieved` is parted from its traceback.
- An entry with exactly 64 lines that only a habit joined makes the source forget that habit, as a longer one does, so the next entries may be split.
- Apart from its three exceptions, the marker starts an entry even at a frame, and the frames and causes below go with that line. So choose one that your traces don't have. `[` splits Go's `fatal error:` at its `[signal …` line, a Node crash at `[Error: ENOENT…]`, a Rust panic at its message's first line, and a Go panic at any line of its message before an error line. `[shop]` does none of those.

### An entry may be hidden in the one before it
- A habit hides up to 64 lines that don't have it. After three `INFO` lines, `audit: x` and `Starting` both join the third. After three like `[shop] next run at 10:00:00`, so does `[shop] ran`. A [marker](#the-marker) mends that for one way of beginning.
- A crash that the library doesn't know hides that way too, as `Fatal Python error: Segmentation fault` and `PHP Fatal error:  Uncaught …` do after three `INFO` lines.
- Lines such as `#1 step` pass for frames after `Error: no such file`, and any number of them join it.
- Headers that are indented two spaces deeper than an entry's first line all join that entry, as when levels are aligned to the right. No marker can match them.

### Sizes and memory
- The size limit can change which lines are joined if a quiet period falls inside a line that has outgrown both it and 1,024 bytes.
- A source holds at most twice the size limit, plus up to 64 lines and 16 KiB that may be an error's message, plus a few kilobytes, however long its lines are. Those lines, and the error before them, wait until a later line settles it, and no longer than the quiet period or the close. The memory that they're kept in may be twice that.
- A joiner keeps some of the memory that its largest call's events took, to use again, so push a large file in chunks.
- A wrapped line of over 128 KiB with its newline is no record. It comes out with its header, and with no stream or stamp.
- At most 256 streams of a source are open. Text for another closes the one whose latest text is earliest in the log, and its event ends as `Closed`. If that writer goes on, it starts afresh, so a trace is split if 256 other streams write between two of its lines.
- A wrapped source holds at most 128 KiB of an unfinished line, plus for each open stream what a plain source may, plus that stream's name and up to 66 stamps of 64 bytes. At the default size limit that's under 2 MiB for cri and docker, which have three streams at most, and about 135 MiB for syslog. The memory may again be twice that.

### `joinlogs`
- With `-follow`, it polls every 50 ms, or less often if its output is held up, so it can miss text, and gives no warning:
  - It misses the start of a file that's emptied, and reaches or outgrows its old size, between two polls. An event may then span that rotation.
  - It misses lines that it hadn't yet read when their file was emptied.
  - It misses lines that are written to the old file after it has moved to the new one, as by a server that's slow to reopen its log.
  - It misses a file that comes to the path and leaves it between two polls.
- With `-follow`, lines come out twice if a file is replaced by a copy of itself, or is renamed to another path that's being followed, as app.log may be to app.log.1.
- A rotation cuts a line of cri in two if it falls between a `P` record and its `F`.
- Without `-follow`, a silent pipe holds up the other inputs. So two pipes of one writer can hang both programs, when the writer waits on the one that's full.
- A run that a signal stops looks complete. Its status is 0, and the half of a line that had been read is an event that ends as `closed`.
- Without `-follow`, one large file takes many times longer if it's named with thousands of small ones.
- Two paths that differ only in bytes that aren't UTF-8 are printed as the same `source`.
