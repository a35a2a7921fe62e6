# Notes

## Rules that must always hold
For a source with a wrapping, rules 1 to 6 and 9 are about each of its streams, and that stream's text.
1. Nothing is lost, repeated or reordered: a source's events, end to end, are the bytes it pushed.
2. Every line is in exactly one event.
3. Sources never mix: what one source pushes has no effect on another's lines.
4. A recognized cause stays with the error before it, even if that error's message has several lines,
   apart from the limits that README.md gives.
5. Nothing over the size limit comes out. A larger event comes out as pieces numbered 1, 2, 3 and so on.
   They share an id, which no other event has.
6. No finished line is kept waiting once its source has been quiet for the quiet period, or has closed.
7. How the collector happens to cut the bytes into pushes doesn't change the events. Nor does the size
   limit change which lines are joined, unless a quiet period falls inside a line that has outgrown it
   and 1,024 bytes. Such a line has been judged already, and a shorter one hasn't.
8. What a source holds is bounded, as README.md says, whatever it's sent.
9. Every line that `joinlogs` reads is in exactly one event, in its source's order, and no event has
   bytes from both sides of a rotation that it noticed. Such a rotation, or a signal, ends a line
   where it falls.
10. Apart from ids and labels, a stream's events are exactly those that its text would give as a plain
    source, pushed and closed at the same times. So no text is lost, and streams never mix.
11. Moving every call's time by the same amount changes only the arrival times.

## Other rules
**Lines and times**
- Only a newline ends a line. Bytes come back as they were pushed, whether or not they're UTF-8.
- If a source goes quiet in the middle of a line, its finished lines come out, and the half waits for
  its newline or for the close.
- A line that's over the size limit is cut across pieces, which are all of one event.
- A line is judged by its first 1,024 bytes, without any color codes at its start.
- An event is complete once the first line of the next has ended, or has outgrown both the size limit
  and 1,024 bytes, unless that line waits as a possible message. A quiet period can't end an event
  inside a line that has outgrown them.
- A cause or another line that continues an entry after its quiet period comes out as an event whose
  `continues` is the id of the entry's first event.
- A piece ends after a line if it can, and otherwise between characters.
- Times are taken as given, even if they go backward. An empty push does nothing.
- A push that comes a quiet period after the last acts as if there had been a tick. A close has no
  time, so it doesn't.
- A source's first line, also after a close, doesn't come after a quiet period.
- Closing a source forgets what was learned of it. Ids are never used again.

**Wrappings**
- Before a source's first bytes, it may be given the wrapping `cri`, `docker` or `syslog`, which replaces
  any that it had. An unknown one, or one after bytes, is refused and changes nothing. A close forgets it.
- Each line of such a source is a record, with a time, a stream and text. A TIME is up to 64 bytes with
  no space, and begins with four digits and `-`. Only the byte 0x20 is a space.
- cri is `TIME STREAM FLAG TEXT`. STREAM is `stdout` or `stderr`. The text has the line's newline if the
  flag is `F`, and not if it's `P`.
- docker is a JSON object with the strings `log`, `stream` and `time`, the last two as for cri. Other
  fields are ignored. The text is `log`, decoded, and half a surrogate pair becomes U+FFFD. A line that
  isn't UTF-8 isn't JSON. Nor does one fit that repeats one of the three names, since text could be lost.
- syslog is `TIME HOST TAG: TEXT`. TIME may also be `Jan  6 10:00:00` or `Jan 06 10:00:00`, with any
  month's name and any digits. HOST and TAG are each 1 to 255 bytes with no space, and the stream is
  `HOST TAG`. The text has the newline, and a tab for each `#011`.
- Exactly one space comes before TEXT, and may be missing if TEXT is empty. A carriage return is text.
- A line that doesn't fit, or is over 128 KiB with its newline, goes unchanged to the stream whose name
  is empty, with no time.
- A record arrives when its newline does, and does nothing if it has no text. An overlong line arrives
  as it's pushed, once past 128 KiB.
- At the close, an unfinished line is read as it stands, and gains no newline. It arrives at the time of
  its source's last push.

**Streams**
- Each stream is joined as a source of its own, by all the other rules. The size limit counts only text.
- A push that has bytes first ends the events of its source's quiet streams, as a tick would.
- An event has its source's name, its stream and a stamp, which is the TIME of the record that held its
  first byte. All its pieces have that stamp. With no wrapping, the stream and the stamp are empty.
- A source has at most 256 open streams, counting the one whose name is empty. Text for another first
  closes the one whose latest text is earliest in the log. A close or a tick takes them in that order too.

**The marker**
- A joiner may be made with one marker, of 1 to 64 bytes. It can't begin with a space, or have a byte
  below 0x20 or the byte 0x7F, and needn't be UTF-8. An empty one means none. Any other is refused, and
  no joiner is made.
- A line that begins with the marker starts an entry, whatever the sections below say, and even if it's
  a frame. That holds for every source and stream. It gives way in three places:
  - A cause or one of Python's chaining sentences stays with its error (rule 4).
  - After an error line, it joins if a frame or a cause follows, and it would have joined as part of that
    message with no marker. Until that's known, it waits. Otherwise it starts an entry, ends the message
    and keeps its arrival time. It doesn't give way in a crash's text before the first error line.
  - A line that begins with `[signal ` stays with a `panic:` line directly before it, even an indented one.
- The match is byte for byte, after any color codes at the line's start, and within its first 1,024
  bytes. So an indented line never matches. The marker stays in the text.
- Where such a line starts an entry, later lines join it, and the source learns from it, as with any
  other. If it looks like a frame or only closes brackets, it counts as unmarked text for that. The marker
  doesn't make it a header.
- Below, *unmarked text* is a line with no sign of a header or a trace, and has nothing to do with the marker.

**What joins the entry before it**
- Causes, frames, blank lines and lines that only close brackets always do. src/trace.stet lists them.
  A line such as `#0 …` or `main.save()` is only a frame once the entry has a trace or an exception, and
  is unmarked text before that. Rust's numbered lines only join by their indentation.
  Logback's `Wrapped by:` is a cause in every way that `Caused by:` is.
- So does a line that's indented deeper than the entry's first. A header, which is a timestamp, a level
  or a structured line of JSON or logfmt, has to be more than one space deeper.
- An indented line that begins with `at ` is a frame if the words after that name code before they give a
  value. A value is a word that begins with a digit or a quotation mark. Any other is code if it stands
  alone, or has one of `( < . / :` before its last byte, and otherwise a value if it ends with `:`. A
  function's name may be a number, so a first word that begins as a value is passed over.
- An unindented one is a frame if its first word has a `(` after a name, and the line ends with `)`.
- `TRAC`, `DEBU`, `INFO`, `WARN`, `ERRO`, `FATA` or `PANI` at the start of a line, directly before `[`,
  is a level, as logrus writes it. Color codes may come before the word, and between it and the bracket.
  The last four report trouble.
- A line that begins with `SEVERE: `, `WARNING: `, `INFO: `, `CONFIG: `, `FINE: `, `FINER: ` or `FINEST: `
  joins the line directly before it, if that begins in the form `Jan 06, 2027 6:11:57 AM `, as Java's
  built-in logger writes. Neither may be indented. It continues that entry even after a quiet period.
  For a trace, both count as the entry's first line.
- A line that begins with `thread '` and ends with ` has overflowed its stack` counts as the first line
  of a Rust panic.
- The line directly after a Rust panic's first is its message, even if it looks like a header or a
  crash, unless it's another Rust panic or a quiet period came between them.
- Otherwise a header or a crash, such as `panic:` or `Exception in thread`, starts an entry. That holds
  even if every line of a trace has its own header, as syslog and container runtimes add, unless the
  source has been given that wrapping.
- A Node crash starts with a place such as `/app/a.js:12` or `[eval]:1`, and has the code that it quotes,
  unless that looks like a header.
  The place of a script with no suffix outside a bin folder is unmarked text, so that crash may be split.
- Node puts an error that has no frames in brackets, as in `[Error: ENOENT…]`. The first such line of a
  crash that has had no exception or frame joins it, even if it looks like a header or the source's habit.
- Go's crashes include its dump for a signal, such as `SIGQUIT: quit`. One for a stack overflow, a bad
  address or a lack of memory starts with the details, and the `fatal error:` line joins those.
- An exception or a traceback joins an entry that has no trace yet, if its first line reports trouble,
  by a word such as "error" or "failed" or by ending with a colon. An exception that's named with its
  package also joins any line that has a header. Neither joins after a quiet period, unless the trace
  so far calls for it.
- A Python exception group is a traceback, and the two spaces before it aren't indentation. So is a
  `RemoteTraceback:` from a pool of processes, with the traceback that it quotes. The frames and
  chaining sentences inside a group begin with `|`, and don't show that text before them is a message.
- Where no Python traceback is under way, a line `  File "…", line 12` begins one, if it has exactly two
  spaces before it and only its line ending after the number. Those spaces aren't indentation. Inside a
  traceback it's a frame.
- For that rule, a traceback is under way until its next unindented line. One whose `Traceback` line is
  missing, or follows a header, is known by a frame that begins `  File "`, and a quiet period ends it too.
- Unmarked text joins between a crash, or an exception that's named with its package, and the first
  frame. It also joins where a trace calls for it: as the last line of a Python traceback, after a
  chaining sentence, or as the message of a Rust panic.

**A message of several lines**
- An *error line* is a cause, a Python traceback's last line, a chained exception with no traceback,
  the first line of a Rust panic's message, or any line but a frame that names an exception, even after
  other words. A name ends with `Error`, `Exception` or `Throwable`, and is followed by `:`, ` [`, ` (`
  or the end of the line.
- Unmarked text that comes next after an error line joins it, with any blank, indented or closing lines
  among it, if a frame, a cause or one of Python's chaining sentences follows. It teaches no habit.
- That holds for up to 64 lines and 16 KiB, with their newlines, between the error line and what
  follows, whatever the size limit.
- It doesn't hold if a header, a crash, another exception or traceback, the source's usual opening, a
  quiet period or the close comes first. The lines are then grouped by the other rules, and keep their
  arrival times. Until it's known which, they wait, and so does the error's event.
- If the habit is a word with a mark, such as `shop:`, or a name in `[]`, `()` or `<>`, the usual opening
  only ends a message with a word or a name that began one of the source's last 16 entries, crashes among
  them. A line with any other is unmarked text. Any other habit ends it at every line that has its form.
- A word or a name has a letter, and its case counts. A habit is one of those if over half of its
  16 entries have one, so `12:` and `[12.5]` are numbers.
- For such a habit, though not for the marker, the first line of a crash that names no exception, such as
  `panic:` or Node's place, counts as an error line until one comes.
- A header, or an unindented line that names an exception, even after other words, ends a message, since
  the log can't tell a quoted one from a new entry. The frames and causes below go with that line.
- An indented line is only quoted, whatever it says. But if it names an exception, and the message has no
  room left for it or a quiet period falls before its end, it's an error line that begins a message of
  its own.
- `#0 …` and `save(order)` are unmarked text in a message, and not frames that end it.
- A line that would join by the other rules still does. So after a message, indentation is measured from
  the last of its lines that would have started an entry.

**Learning**
- A source's habits come from its last 16 entries. Timestamps and structured lines need 3 of them. Levels, and
  names before a header, need 3 and over half. Other prefixes, such as `shop:`, `[shop]` or a number,
  need 4 and three quarters. Ordinary words are never a habit.
- Once there's a habit, unmarked text without it joins the entry before. Until then it starts one.
  If the habit is structured lines, a JSON object of over 1,024 bytes isn't joined for lacking it.
- A habit may hide other entries that only resemble it. After three lines like `[shop] next run at
  10:00:00`, each `[shop] ran` joins the entry before, unless there's a marker such as `[`.
- Unmarked text after a quiet period starts an entry. An opening that has done so in 2 of the last 16
  such entries starts one at other times too.
- At most 64 unmarked lines join one entry, apart from those that a trace calls for. The next starts an
  entry. Once 64 have joined, the habit is learned afresh, whichever line starts the next entry. Names,
  and the openings that came after quiet periods, aren't forgotten with it.

**`joinlogs`**
- `-wrapping NAME` is for all its inputs, also after a rotation. An unknown one ends the run with an
  error before anything is read. It prints `stream` and `stamp` unless they're empty.
- `-marker TEXT` gives the marker. A refused one ends the run with an error before anything is read.
- An input that's the same regular file as the standard output, under any name, ends the run with an
  error that names it, before anything is read. A terminal may be both.
- If a followed path comes to name that file, or anything else that can't be read, the old file is read
  to its end, what's held is printed, and the run ends with an error.
- A file that has never had a size, as in /proc, hasn't become shorter.
- A named pipe hasn't ended until it has had a writer, and isn't opened again for another. A terminal or
  another character device counts as a pipe. A pipe's path isn't watched for a rotation.
- Without `-follow`, a silent pipe holds up the other files, and every source is closed at the end.
