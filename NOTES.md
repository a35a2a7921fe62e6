# Notes

## Open questions
- **What if a cause arrives after the quiet period?** The spec says that a quiet period completes an
  event, and also that a cause stays with its error. The error has been returned by then, so the late
  lines come out as an event whose `continues` is the error's id.
- **What if a source goes quiet in the middle of a line?** Returning half of it would put one line in
  two events. So the finished lines come out, and the half waits for its newline or for the close.
- **What if one line is over the size limit?** It's cut across pieces, which are all of one event.
- **What if every line of a trace has its own header,** as syslog and container runtimes add? Each such
  line starts an entry. The collector is taken to remove that wrapping before it pushes.

## Rules that must always hold
1. Nothing is lost, repeated or reordered: a source's events, end to end, are the bytes it pushed.
2. Every line is in exactly one event.
3. Sources never mix: what one source pushes has no effect on another's lines.
4. A recognized cause stays with the error before it.
5. Nothing over the size limit comes out. A larger event comes out as pieces numbered 1, 2, 3 and so on.
6. No finished line is kept waiting once its source has been quiet for the quiet period, or has closed.
7. How the collector happens to cut the bytes into pushes doesn't change the events.

## Other rules
**Lines and times**
- Only a newline ends a line. Bytes come back as they were pushed, whether or not they're UTF-8.
- A line is judged by its first 1,024 bytes, without any color codes at its start.
- An event is complete once the first line of the next has ended, or has outgrown both the size limit
  and 1,024 bytes. A quiet period can't end an event inside a line that has done so.
- A piece ends after a line if it can, and otherwise between characters.
- Times are taken as given, even if they go backward. An empty push does nothing.
- A push that comes a quiet period after the last acts as if there had been a tick. A close has no
  time, so it doesn't.
- Closing a source forgets what was learned of it. Ids are never used again.

**What joins the entry before it**
- Causes, frames, blank lines and lines that only close brackets always do. src/trace.stet lists them.
- So does a line that's indented deeper than the entry's first. A header, which is a timestamp, a level
  or a JSON or logfmt record, has to be more than one space deeper.
- Otherwise a header or a crash, such as `panic:` or `Exception in thread`, starts an entry.
- An exception or a traceback joins an entry that has no trace yet, if its first line reports trouble,
  by a word such as "error" or "failed" or by ending with a colon. An exception that's named with its
  package also joins any line that has a header. Neither joins after a quiet period, unless the trace
  so far calls for it.
- Unmarked text joins between a crash, or an exception that's named with its package, and the first
  frame. It also joins as the last line of a Python traceback, or the message of a Rust panic.

**Learning**
- A source's habits come from its last 16 entries. Timestamps and records need 3 of them. Levels, and
  names before a header, need 3 and over half. Other prefixes, such as `shop:`, `[shop]` or a number,
  need 4 and three quarters. Ordinary words are never a habit.
- Once there's a habit, unmarked text without it joins the entry before. Until then it starts one, so
  it can come between an error with a message of several lines and that error's frames and causes.
- Unmarked text after a quiet period starts an entry. An opening that has done so in 2 of the last 16
  such entries starts one at other times too.
- At most 64 unmarked lines join one entry. The next starts an entry, and the habit is learned afresh.
