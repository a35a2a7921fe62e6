# Notes
These are the rules that must always hold, and the others that neither SPEC.md nor README.md gives.

## Rules that must always hold
For a source with a wrapping, rules 1 to 6 and 9 are about each of its streams, and that stream's text.
1. Nothing is lost, repeated or reordered: a source's events, end to end, are the bytes it pushed.
2. Every line is in exactly one event.
3. Sources never mix: what one source pushes has no effect on another's lines.
4. A recognized cause stays with the error before it, even if that error's message has several lines,
   apart from the limits that README.md gives.
5. Nothing over the size limit comes out. A larger event comes out as pieces numbered 1, 2, 3 and so on.
   They share an id, which no other event has.
6. No finished line is kept waiting once its source has been quiet for the quiet period, or has closed.
7. How the collector happens to cut the bytes into pushes doesn't change the events. Nor does the size
   limit change which lines are joined, unless a quiet period falls inside a line that has outgrown it
   and 1,024 bytes. Such a line has been judged already, and a shorter one hasn't.
8. What a source holds is bounded, as README.md says, whatever it's sent.
9. Every line that `joinlogs` reads is in exactly one event, in its source's order, and no event has
   bytes from both sides of a rotation that it noticed. Such a rotation, or a signal, ends a line
   where it falls.
10. Apart from ids and labels, a stream's events are exactly those that its text would give as a plain
    source, pushed and closed at the same times.
11. Moving every call's time by the same amount changes only the arrival times.

## Other rules
*Unmarked text* is a line with no sign of a header or a trace. That has nothing to do with the marker.

**Lines and times**
- Only a newline ends a line. Bytes come back as they were pushed, whether or not they're UTF-8.
- If a source goes quiet in the middle of a line, its finished lines come out, and the half waits for
  its newline or for the close.
- A piece ends after a line if it can. A line that's over the size limit is cut between characters.
- A line is judged by its first 1,024 bytes, without any color codes at its start.
- An event is complete once the first line of the next has ended, or has outgrown both the size limit
  and 1,024 bytes, unless that line waits as a possible message. A quiet period can't end an event
  inside a line that has outgrown them.
- Times are taken as given, even if they go backward. An empty push does nothing.
- Any other push first does what a tick would to its source, and so to each of its streams. A close has
  no time, so it doesn't.
- Closing a source forgets what was learned of it. Its first line, also after a close, doesn't come
  after a quiet period.

**Wrappings and streams**
- Until a source's first bytes, a wrapping replaces any that it had.
- A TIME is up to 64 bytes with no space, and begins with four digits and `-`. Only 0x20 is a space.
- Exactly one space comes before TEXT, and may be missing if TEXT is empty. A carriage return is text.
- In cri, the text has the line's newline if the flag is `F`, and not if it's `P`.
- In docker, the three fields are strings, in any order, and others are ignored. The text is `log`,
  decoded, and half a surrogate pair becomes U+FFFD.
- In syslog, TIME may also be `Jan  6 10:00:00` or `Jan 06 10:00:00`, with any month's name and any
  digits. HOST and TAG are each 1 to 255 bytes with no space. The text has the newline, and a tab for
  each `#011`.
- A record arrives when its newline does, and does nothing if it has no text. An overlong line arrives
  as it's pushed, once past 128 KiB.
- At the close, an unfinished line is read as it stands, and gains no newline. It arrives at the time of
  its source's last push.
- The size limit counts only text. The limit of 256 streams counts the one whose name is empty.
- A close or a tick takes a source's streams in the order of their latest text in the log.

**The marker**
- It needn't be UTF-8, and it outranks the sections below.
- In its exceptions, Python's chaining sentences count as causes, and the `panic:` line may be indented.
- Where a line with the marker starts an entry, it ends any message, later lines join it, and the source
  learns from it, as with any other. If it looks like a frame or only closes brackets, it counts as
  unmarked text for that. The marker doesn't make it a header.

**What joins the entry before it**
- Causes, frames, blank lines and lines that only close brackets always do. src/trace.stet lists them.
  A line such as `#0 …` or `main.save()` is only a frame once the entry has a trace or an exception, and
  is unmarked text before that. Rust's numbered lines only join by their indentation.
- So does a line that's indented deeper than the entry's first. A header, which is a timestamp, a level
  or a structured line of JSON or logfmt, has to be more than one space deeper.
- An indented line that begins with `at ` is a frame if the words after that name code before they give a
  value. A value is a word that begins with a digit or a quotation mark. Any other is code if it stands
  alone, or has one of `( < . / :` before its last byte, and otherwise a value if it ends with `:`. A
  function's name may be a number, so a first word that begins as a value is passed over.
- An unindented one is a frame if its first word has a `(` after a name, and the line ends with `)`.
- `TRAC`, `DEBU`, `INFO`, `WARN`, `ERRO`, `FATA` or `PANI` at the start of a line, directly before `[`,
  is a level, as logrus writes it. Color codes may come before the word, and between it and the bracket.
  The last four report trouble.
- A line that begins with `SEVERE: `, `WARNING: `, `INFO: `, `CONFIG: `, `FINE: `, `FINER: ` or `FINEST: `
  joins the line directly before it, if that begins in the form `Jan 06, 2027 6:11:57 AM `, as Java's
  built-in logger writes. Neither may be indented. It continues that entry even after a quiet period.
  For a trace, both count as the entry's first line.
- A line that begins with `thread '` and ends with ` has overflowed its stack` counts as the first line
  of a Rust panic.
- The line directly after a Rust panic's first is its message, even if it looks like a header or a
  crash, unless it's another Rust panic or a quiet period came between them.
- Otherwise a header or a crash, such as `panic:` or `Exception in thread`, starts an entry. That holds
  even if every line of a trace has its own header, as syslog and container runtimes add, unless the
  source has been given that wrapping.
- A Node crash starts with a place such as `/app/a.js:12` or `[eval]:1`, and has the code that it quotes,
  unless that looks like a header.
- Node puts an error that has no frames in brackets, as in `[Error: ENOENT…]`. The first such line of a
  crash that has had no exception or frame joins it, even if it looks like a header or the source's habit.
- Go's crashes include its dump for a signal, such as `SIGQUIT: quit`. One for a stack overflow, a bad
  address or a lack of memory starts with the details, and the `fatal error:` line joins those.
- An exception or a traceback joins an entry that has no trace yet, if its first line reports trouble,
  by a word such as "error" or "failed" or by ending with a colon. An exception that's named with its
  package also joins any line that has a header. Neither joins after a quiet period, unless the trace
  so far calls for it.
- A Python exception group is a traceback, and the two spaces before it aren't indentation. So is a
  `RemoteTraceback:` from a pool of processes, with the traceback that it quotes. The frames and
  chaining sentences inside a group begin with `|`, and don't show that text before them is a message.
- Where no Python traceback is under way, a line `  File "…", line 12` begins one, if it has exactly two
  spaces before it and only its line ending after the number. Those spaces aren't indentation. Inside a
  traceback it's a frame.
- For that rule, a traceback is under way until its next unindented line. One whose `Traceback` line is
  missing, or follows a header, is known by a frame that begins `  File "`, and a quiet period ends it too.
- Unmarked text joins between a crash, or an exception that's named with its package, and the first
  frame. It also joins where a trace calls for it: as the last line of a Python traceback, after a
  chaining sentence, or as the message of a Rust panic.

**A message of several lines**
- An *error line* is a cause, a Python traceback's last line, a chained exception with no traceback,
  the first line of a Rust panic's message, or any line but a frame that names an exception, even after
  other words. A name ends with `Error`, `Exception` or `Throwable`, and is followed by `:`, ` [`, ` (`
  or the end of the line.
- Unmarked text that comes next after an error line joins it, with any blank, indented or closing lines
  among it, if a frame, a cause or one of Python's chaining sentences follows. It teaches no habit. Its
  64 lines and 16 KiB are counted with their newlines, whatever the size limit.
- It doesn't join that way if a header, a crash, another exception or traceback, the source's usual
  opening, a quiet period or the close comes first. The lines are then grouped by the other rules, and
  keep their arrival times.
- A habit that only ends a message at a known name, as README.md says, is a word with a mark, or a name in
  `[]`, `()` or `<>`, in over half of the last 16 entries. A name has a letter, so `12:` and `[12.5]` are
  numbers. Its case counts, and a crash's first word is one too.
- For such a habit, though not for the marker, the first line of a crash that names no exception, such as
  `panic:` or Node's place, counts as an error line until one comes.
- An indented line is only quoted, whatever it says. But if it names an exception, and the message has no
  room left for it or a quiet period falls before its end, it's an error line that begins a message of
  its own.
- `#0 …` and `save(order)` are unmarked text in a message, and not frames that end it.
- A line that would join by the other rules still does. So after a message, indentation is measured from
  the last of its lines that would have started an entry.

**Learning**
- A source's habits come from its last 16 entries. Timestamps and structured lines need 3 of them.
  Levels, and names before a header, need 3 and over half. Other prefixes, such as `shop:`, `[shop]` or
  a number, need 4 and three quarters. Ordinary words are never a habit.
- Once there's a habit, unmarked text without it joins the entry before. Until then it starts one.
  If the habit is structured lines, a JSON object of over 1,024 bytes isn't joined for lacking it.
- Unmarked text after a quiet period starts an entry. An opening that has done so in 2 of the last 16
  such entries starts one at other times too.
- At most 64 unmarked lines join one entry, apart from those that a trace calls for. The next starts an
  entry. Once 64 have joined, the habit is learned afresh, whichever line starts the next entry. Names,
  and the openings that came after quiet periods, aren't forgotten with it.

**`joinlogs`**
- Only a regular file is refused for being the output, with an error that names it. A terminal may be
  both an input and the output.
- If a followed path comes to name the output, or anything else that can't be read, the old file is read
  to its end, what's held is printed, and the run ends with an error.
- A file that has never had a size, as in /proc, hasn't become shorter.
- A named pipe hasn't ended until it has had a writer, and isn't opened again for another. A terminal or
  another character device counts as a pipe. A pipe's path isn't watched for a rotation.
- Without `-follow`, the sources are closed together, once every input is at its end.
