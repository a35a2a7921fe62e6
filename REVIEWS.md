# Reviews

## 2027-01-07, at 7f29119
Tried through the Go package and `joinlogs`:
- 6,700 generated logs, each whole and cut at random, with and without ticks, and as plain, cri and
  docker. No byte was lost, and neither cuts nor ticks changed an event. They found bug 1.
- About 60 real crashes of Python, Node, Rust, Go and Java, each alone and under four habits.
- Odd docker records, CR LF, Latin-1, rotations, links, pipes, a full disk and 8 goroutines at once.
- Hostile logs of 25 to 187 MB, none of which took over 5 s, and 1.5 million sources opened and closed
  in 44 MB.

### Bugs, worst first
**1. A stream and a plain source join the same text differently.** With the default options and today's
date, push the first four lines, push the other three 5 s later, and close.

    Starting shop
    INFO one
    INFO two
    INFO three

    Cache warmed
    INFO four
    Shutting down

By rule 10 in NOTES.md, the events are the same with or without a wrapping. A plain source gives seven.
With `cri` or `syslog`, and a record for each line, there are six, since `Shutting down` is buried in
`INFO four`. `joinlogs -follow` shows it too. NOTES.md's rule for learning gives six, as only one opening
came after a quiet period, and so does a plain source whose first push is at `time.Unix(0, 0)`. Plain and
cri differed on 152 of the generated logs, and on none once their times began in 1970.

**2. A habit such as `shop:` parts an error from its frames and its cause,** if a line of its message
begins with any other word and a colon.

    shop: ready
    shop: ready
    shop: ready
    shop: ready
    java.sql.SQLException: bad
    Query: select 1
        at a.B.c(B.java:1)
    Caused by: java.io.IOException: closed

The last four lines belong in one event, by SPEC.md, rule 4 and README.md's rule for a message, and
they're in one after `INFO ready` lines. NOTES.md lets "the source's usual opening" end a message, but
no entry here began with `Query:`. A new event starts at `Query:`, with the frame and the cause and
without the error. The marker `shop:` doesn't help. After the same four lines, real Node crashes are split
at `ls: cannot access…` for `execSync("ls /nope", {stdio: "pipe"})`, and at
`UnhandledPromiseRejection: …` for `Promise.reject(3)`.

**3. A Node crash is split if the text that it quotes resembles a header.** Node 22 prints this for
`JSON.parse` of a record that was cut short (the frames are shortened here):

    <anonymous_script>:1
    {"id":7,"timestamp":17

    SyntaxError: Expected ',' or '}' after property value in JSON at position 22 (line 1 column 23)
        at JSON.parse (<anonymous>)

It should be one event, since NOTES.md says that a Node crash "has the code that it quotes", and it is
one with `total` in place of `timestamp`. It comes out as three: the place, the quoted text, and the
exception. So it does for `JSON.parse('2027-01-06')`, and for a script that throws at `DEBUG.x.y=1`.

**4. `joinlogs` fills the disk if its output is one of its inputs.** In a folder whose api.log has the
lines `INFO one`, `INFO two` and `INFO three`, run `joinlogs *.log > joined.log` twice. The second run
should end, or refuse that file as `cat` and `grep` do. It reads its own output without end, though
there's no `-follow`, and wrote 200 MB in 1.2 s, until a limit on the file's size stopped it.

### For the owner to decide
README.md or NOTES.md allows each of these, and each was seen.
- **`-follow` loses text without warning.** A line that's written to the old file 0.3 s after it was
  renamed and replaced never comes out. If `one` is overwritten with `ERROR second run` between two
  polls, the event is `R second run`. A file that's replaced by a copy of itself is printed twice.
- **A cause can lose its error.** That happens if the message has a header, such as a quoted
  `{"timestamp":1,"status":500}`, or 65 more lines, or if 256 other syslog streams write in between.
- **It also can if the class's name isn't known for an exception's.** With no habit, a two-line message of
  `feign.FeignException$NotFound` is split, and the cause goes with its second line. PHP's
  `Next App\Denied: …` starts an event.
- **Entries are hidden.** After three `INFO` lines, `audit: x` and `Starting` both join the third, and one
  marker can't match both. After `Error: no such file`, 200 lines such as `#1 step` all join it.
- **Other crashes are split.** Those are a Go panic at `[signal` with the marker `[`, a Node script such as
  /app/server, the second line of a Python traceback's last message, and Python's `Exception in thread`
  line if the exception's cause has no traceback.
- **A cri line of over 128 KiB** comes out with its header, and with no stream or stamp.

## 2027-01-07, second review, at 6f0c85d
The code hasn't changed since the review above, so its bugs stand. This one looked elsewhere:
- 20,000 logs made from parts of real crashes, with ten markers, size limits from 4 bytes up, lines at
  the edges of 1,024 bytes and 16 KiB, and pauses inside lines. Each went in as plain, and as cri and
  syslog beside a second stream, with times from 1970 to avoid bug 1 above. No byte was lost, no
  character was cut, and neither cuts, ticks, wrappings nor the size limit changed what was joined.
- About 75 more real failures of Node, Python, Java, Rust and Go, each alone and under four habits,
  and a few samples of .NET and PHP, written by hand.
- The extremes of Go's options and times, and docker records with 13,000 keys or 60,000 levels. All fine.
- `joinlogs` with 10,000 files, two pipes of one writer, and a rotation between two of its inputs.

### Bugs, worst first
**5. Node's crash for a failed file operation is split from its error,** with or without a habit. Node 22
prints this (shortened) for `fs.readFile("/nope", (err) => { if (err) throw err; })`:

    /app/a.js:2
      if (err) throw err;
               ^

    [Error: ENOENT: no such file or directory, open '/nope'] {
      code: 'ENOENT'
    }

It should be one event, by README.md and by NOTES.md's rule for a Node crash, and it is one with
`[TypeError:`. It comes out as two: the place and the code with no error, and the error with no place.
So does a rejected `util.promisify(fs.readFile)`. Unlike in bug 3, no quoted text is involved: this is
how Node prints an `Error` that has no frames.

**6. An indented line of a message that begins with `at ` parts the error from its frames and its cause.**

    java.lang.RuntimeException: bad query
      at line 3
    select 1
        at M.main(M.java:1)
    Caused by: java.io.IOException: closed

It should be one event, by rule 4 and NOTES.md's "An indented line is only quoted, whatever it says", and
it is one with `on line 3`. With no habit, a second event starts at `select 1`, and takes the frame and
the cause. Real Java, Python and Rust crashes with that message are split there too, as is a message in
the form of Jackson's ` at [Source: …`, with JSON of several lines. Even with a habit, `ERROR bad query`
followed by `  at line 3` loses the exception below it, which it keeps with `on line 3`.

**7. A Python exception group is split at each message of several lines,** if the source has no habit.
Run this with Python 3.11.7, and give its standard error to `joinlogs`:

    import asyncio
    async def save():
        try: raise ValueError("bad query\nselect 1")
        except ValueError as e: raise RuntimeError("not saved") from e
    async def main():
        async with asyncio.TaskGroup() as g: g.create_task(save())
    asyncio.run(main())

It should be one event, since NOTES.md says that a group is a traceback, and a chaining sentence and
frames follow the message. It is one without `\nselect 1`. A second event starts at `select 1`, which
Python doesn't indent, and has the sentence and all of the `RuntimeError`. A pydantic `ValidationError`
does the same. Two tasks that each raise such a message make three events.

**8. `joinlogs` takes minutes if one large file is named with many small ones.** Make a log of 1 GB, and
10,000 logs of two lines each. `joinlogs big.log` takes 11.7 s, and `joinlogs job*.log` 0.6 s, so both
together should take about 12 s. `joinlogs big.log job*.log` took 170 s. With 500 MB and 5,000 files, it
was 49 s against 6.7 s.

**9. A Rust backtrace falls apart from its frame 1000.** Run this with `RUST_BACKTRACE=full`, built by
`rustc -g`:

    fn r(n: u32) -> u32 { if n == 0 { panic!("x") } r(n - 1) + 1 }
    fn main() { r(1200); }

It should be one event, since frames always join, and it is one with `RUST_BACKTRACE=1`, which prints
fewer. It's 236, as each frame from `1000:` on is an event. After three `INFO` lines it's 172. A printed
`std::backtrace::Backtrace` of that depth is split too.

**10. An entry with exactly 64 unmarked lines makes the source forget its habit.** Push `INFO a` three
times, `more` 64 times, `INFO b` and `second line`. The last two belong in one event, as they are with 63,
since NOTES.md allows 64, and no 65th came. `second line` is an event of its own.

### For the owner to decide
README.md or NOTES.md allows each of these, or says nothing of it, and each was seen.
- **Indented headers are buried without limit.** After `CRITICAL disk full`, 1,000 lines of `    INFO served`
  and `   ERROR failed`, with levels aligned to the right, all make one event. So do 500 entries whose
  timestamps are indented by two spaces, after one `Starting shop`. No marker can match such lines.
- **Two pipes of one writer can hang both programs.** Without `-follow`, `joinlogs out.fifo err.fifo` waits
  on the silent pipe, while `seq 100000 >out.fifo 2>err.fifo` waits on the full one. With it, the run ends.
- **A run that's stopped looks complete.** Without `-follow`, SIGTERM in the middle of a file gives exit
  status 0 and no warning, and the half of a line that had been read is an event that ends as `closed`.
- **Lines come out twice** with `-follow app.log app.log.1`, once under each name, when the first is renamed
  to the second. Two names that differ only in bytes that aren't UTF-8 are printed as the same `source`.
- **A rotation cuts a cri line in two** if it falls between a `P` record and its `F`.
- **A crash can hide in a calm entry.** After three `INFO` lines, all of `Fatal Python error: Segmentation
  fault` or `PHP Fatal error:  Uncaught …` joins the third, with its frames.
- **More traces are split.** After a habit of timestamps, a trace in Laravel's form has an event for each
  frame from `#63` on. With no habit, Node's crash for a lack of memory is 11 events, and asyncio's
  `Task exception was never retrieved` is parted from its traceback.
