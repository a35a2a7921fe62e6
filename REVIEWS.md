# Reviews

## 2027-01-07, at 7f29119
Tried through the Go package and `joinlogs`:
- 6,700 generated logs, each whole and cut at random, with and without ticks, and as plain, cri and
  docker. No byte was lost, and neither cuts nor ticks changed an event. They found bug 1.
- About 60 real crashes of Python, Node, Rust, Go and Java, each alone and under four habits.
- Odd docker records, CR LF, Latin-1, rotations, links, pipes, a full disk and 8 goroutines at once.
- Hostile logs of 25 to 187 MB, none of which took over 5 s, and 1.5 million sources opened and closed
  in 44 MB.

### Bugs, worst first
**1. A stream and a plain source join the same text differently.** With the default options and today's
date, push the first four lines, push the other three 5 s later, and close.

    Starting shop
    INFO one
    INFO two
    INFO three

    Cache warmed
    INFO four
    Shutting down

By rule 10 in NOTES.md, the events are the same with or without a wrapping. A plain source gives seven.
With `cri` or `syslog`, and a record for each line, there are six, since `Shutting down` is buried in
`INFO four`. `joinlogs -follow` shows it too. NOTES.md's rule for learning gives six, as only one opening
came after a quiet period, and so does a plain source whose first push is at `time.Unix(0, 0)`. Plain and
cri differed on 152 of the generated logs, and on none once their times began in 1970.

**2. A habit such as `shop:` parts an error from its frames and its cause,** if a line of its message
begins with any other word and a colon.

    shop: ready
    shop: ready
    shop: ready
    shop: ready
    java.sql.SQLException: bad
    Query: select 1
        at a.B.c(B.java:1)
    Caused by: java.io.IOException: closed

The last four lines belong in one event, by SPEC.md, rule 4 and README.md's rule for a message, and
they're in one after `INFO ready` lines. NOTES.md lets "the source's usual opening" end a message, but
no entry here began with `Query:`. A new event starts at `Query:`, with the frame and the cause and
without the error. The marker `shop:` doesn't help. After the same four lines, real Node crashes are split
at `ls: cannot access…` for `execSync("ls /nope", {stdio: "pipe"})`, and at
`UnhandledPromiseRejection: …` for `Promise.reject(3)`.

**3. A Node crash is split if the text that it quotes resembles a header.** Node 22 prints this for
`JSON.parse` of a record that was cut short (the frames are shortened here):

    <anonymous_script>:1
    {"id":7,"timestamp":17

    SyntaxError: Expected ',' or '}' after property value in JSON at position 22 (line 1 column 23)
        at JSON.parse (<anonymous>)

It should be one event, since NOTES.md says that a Node crash "has the code that it quotes", and it is
one with `total` in place of `timestamp`. It comes out as three: the place, the quoted text, and the
exception. So it does for `JSON.parse('2027-01-06')`, and for a script that throws at `DEBUG.x.y=1`.

**4. `joinlogs` fills the disk if its output is one of its inputs.** In a folder whose api.log has the
lines `INFO one`, `INFO two` and `INFO three`, run `joinlogs *.log > joined.log` twice. The second run
should end, or refuse that file as `cat` and `grep` do. It reads its own output without end, though
there's no `-follow`, and wrote 200 MB in 1.2 s, until a limit on the file's size stopped it.

### For the owner to decide
README.md or NOTES.md allows each of these, and each was seen.
- **`-follow` loses text without warning.** A line that's written to the old file 0.3 s after it was
  renamed and replaced never comes out. If `one` is overwritten with `ERROR second run` between two
  polls, the event is `R second run`. A file that's replaced by a copy of itself is printed twice.
- **A cause can lose its error.** That happens if the message has a header, such as a quoted
  `{"timestamp":1,"status":500}`, or 65 more lines, or if 256 other syslog streams write in between.
- **It also can if the class's name isn't known for an exception's.** With no habit, a two-line message of
  `feign.FeignException$NotFound` is split, and the cause goes with its second line. PHP's
  `Next App\Denied: …` starts an event.
- **Entries are hidden.** After three `INFO` lines, `audit: x` and `Starting` both join the third, and one
  marker can't match both. After `Error: no such file`, 200 lines such as `#1 step` all join it.
- **Other crashes are split.** Those are a Go panic at `[signal` with the marker `[`, a Node script such as
  /app/server, the second line of a Python traceback's last message, and Python's `Exception in thread`
  line if the exception's cause has no traceback.
- **A cri line of over 128 KiB** comes out with its header, and with no stream or stamp.
