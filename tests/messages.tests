// Checks that an error's message of several lines stays with the error.

import /joiner { Joiner }
import /src/event { Event }
import ./helpers { Small, at, events_of, expect_events, expect_marked, whole_texts }

const frame = "    at f (/app/a.js:1:1)\n"

test "a cause stays with a message of two lines, and an exception may follow other words" {
  expect_marked("""
    > Error: not saved
    | second line
    |     at f (/app/a.js:1:44) \{
    |   [cause]: TypeError: x is null
    | }
    > ready
    > request failed: Error: not saved
    | second line
    |     at f (/app/a.js:1:44)
    """)
}

test "text that no frame of its own error follows stays apart" {
  expect_marked("""
    > Error: no such file
    > retrying
    > Error: gone
    |     at f (/app/a.js:1:1)
    > Error: no such folder
    > retrying
    > ready
    """)
}

test "text that only a quiet period follows keeps its own event and time" {
  var joiner = Joiner.new(10_000, 1s)
  events = joiner.push("app", "Error: no such file\n", at(0))
    + joiner.push("app", "retrying\n", at(10))
    + joiner.tick(at(1010))
  expect events.map(event => (event.arrived, event.ending))
    == [(at(0), :next_entry), (at(10), :quiet)]
}

test "a message may have 64 more lines, and no more" {
  expect_marked("> Error: big\n" + "| more\n".repeat(64) + "| {frame}")
  expect_marked("> Error: big\n" + "> more\n".repeat(65) + "| {frame}")

  pieces = events_of("Error: big\n" + "more\n".repeat(64) + frame, 100, 10_000)
  expect pieces.map(piece => (piece.id, piece.piece)) == [(1, 1), (1, 2), (1, 3), (1, 4)]
}

test "blank and indented lines count toward the 64, even before the text" {
  line = each("|\n", "|   detail\n")
  expect_marked("> Error: big\n" + line.repeat(63) + "| more\n| {frame}")
  expect_marked("> Error: big\n" + line.repeat(64) + "> more\n| {frame}")
  expect_marked("> Error: big\n> more\n" + line.repeat(64) + "| {frame}")
}

test "a message may have 16 KiB more, however long the error line and the frame are" {
  // The lines of the message are padded to a total size, with their newlines.
  (before, padded, after) = each(("", "x", ""), ("", " x", "more\n"), ("more\n", " x", ""))
  error = "Error: " + "e".repeat(each(1, 20_000)) + "\n"
  long_frame = "    at " + "f".repeat(20_000) + "\n"
  padding = "x".repeat(16_384 - before.size - padded.size - after.size - 1)
  expect_events([error + before + padded + padding + "\n" + after + long_frame])

  over = padded + padding + "x\n"
  if after.is_empty() {
    expect_events([error, before + over + long_frame])
  } else {
    expect_events([error + over, after + long_frame])
  }
}

test "a line of a message that never ends isn't held" {
  var joiner = Joiner.new(100, 1s)
  expect joiner.push("app", "Error: big\n" + "x".repeat(16_384), at(0)) == []
  expect whole_texts(joiner.push("app", "x", at(1))) == ["Error: big\n", "x".repeat(16_300)]
}

test "a quiet period ends a message, even inside a line, unless that's the error line" {
  long = "x".repeat(1500)
  (before, after, expected) = each(
    ("Error: a\n", "b\n", ["Error: a\n", "b\n{frame}"]),
    ("Error: a\nb", "c\n", ["Error: a\n", "bc\n{frame}"]),
    ("Error: a\n{long}", "\n", ["Error: a\n", "{long}\n{frame}"]),
    ("Error: {long}", "\nb\n", ["Error: {long}\nb\n{frame}"]),
  )
  var joiner = Joiner.new(each(100, 10_000), 1s)
  events = joiner.push("app", before, at(0))
    + joiner.push("app", after + frame, at(1000))
    + joiner.close("app")
  expect whole_texts(events) == expected.map(text => "{text}")
}

test "an indented error line that a quiet period cuts off from a message begins its own" {
  var joiner = Joiner.new(each(100, 10_000), 1s)
  events = joiner.push("app", "Error: first\n  TypeError: " + "x".repeat(1500), at(0))
    + joiner.push("app", "\nmore\nCaused by: gone\n", at(1000))
    + joiner.close("app")
  expect events.all(event => (event.continues else event.id) == 1)
}

test "text after a frame isn't the message, even if the frame seems to name an exception" {
  expect_marked("""
    > Error: not saved
    |     at new NodeError (node:internal/errors:405:5)
    > retrying
    |     at f (/app/a.js:1:1)
    """)
}

test "a word that isn't an exception's name opens no message" {
  line = each("no Errors: all saved", "Error while saving", "an error: not saved")
  expect_marked("> {line}\n> retrying\n| {frame}")
}

test "another entry ends a message, though it comes before the frame" {
  other = each(
    "10:00:00 ran",
    " INFO ran",
    "panic: gone",
    "thread 'main' panicked at r.rs:1:63:",
    "/app/a.js:1",
    "TypeError: gone",
    "request failed: Error: gone",
    "Traceback (most recent call last):",
  )
  expect_marked("> Error: first\n> retrying\n> {other}\n| {frame}")
}

test "the frames and causes below a header or an exception in a message go with that line" {
  quoted = each("ERROR refused", "the server said TypeError: x is null")
  expect_marked("> Error: first\n> {quoted}\n| {frame}| Caused by: gone")
  expect_marked("> Error: first\n|   {quoted}\n| more\n| {frame}| Caused by: gone")
}

test "a line that only might be a frame is unmarked text in a message" {
  line = each("#0 main", "save(order)")
  expect_marked("> Error: first\n> more\n> {line}")
  expect_marked("> Error: first\n| {line}\n| more\n| {frame}")
}

test "the source's usual opening ends a message" {
  expect_marked("> shop: ran\n".repeat(4) + "| Caused by: x\n| more\n> shop: ran\n| {frame}")
}

test "a message teaches no habit, and the same lines do if they aren't one" {
  fields = "| name: required\n".repeat(8)
  expect_marked("> Error: invalid\n{fields}| {frame}> ready")
  expect_marked("> Error: invalid\n" + fields.replace("|", ">") + "| ready")
}

test "a message that outlasts the guesses doesn't make the source forget its habit" {
  query = "> 10:00:00 query failed\n" + "| SELECT *\n".repeat(60)
  error = "| Error: refused\n" + "| more\n".repeat(10) + "| {frame}"
  expect_marked("> 10:00:00 ran\n".repeat(3) + query + error + "| SELECT *")
}

test "what would join a line of the message still joins after it" {
  expect_marked(">     Error: not saved\n| second line\n| {frame}|   detail\n> ready")
  expect_marked(
    "> Error: big\n" + "| more\n".repeat(64) + "| Caused by: java.io.IOException: a\n| b\n| c"
  )
}

// What a source wrote earlier, which may have taught it a habit.
table Past   | text: Str        | entries: Size {
  nothing    | ""               | 0
  prose      | "working\n"      | 5
  timestamps | "10:00:00 ran\n" | 3
  brackets   | "(shop) ran\n"   | 5
  labels     | "shop: ran\n"    | 5
  names      | "[shop] ran\n"   | 5
}

// The start of an error, up to its error line.
table ErrorHead | text: Str {
  bare          | "Error: not saved\n"
  coded         | "AssertionError [ERR_ASSERTION]: not equal\n"
  qualified     | "java.io.IOException: closed\n"
  after_words   | "request failed: TypeError: x is null\n"
  logged        | "10:00:01 ERROR Uncaught PDOException: gone\n"
  indented      | "no order\n  Error: not saved\n"
  crash         | "Exception in thread \"main\" java.lang.AssertionError: expected\n"
  node          | "/app/a.js:1\nthrow error;\n^\n\nError: not saved\n"
  caused        | "Error: outer\n    at f (a.js:1:1)\nCaused by: gone\n"
  python        | "Traceback (most recent call last):\n  File \"a.py\", line 5\nsocket.timeout: late\n"
  rust          | "thread 'main' panicked at r.rs:1:63:\none\n"
}

table MessageLine  | text: Str {
  prose            | "second line\r\n"
  label            | "name: required\n"
  bracketed        | "[name] is missing\n"
  remark           | "(see above)\n"
  item             | "- /app/server.js\n"
  call             | "expect(total)\n"
  trouble          | "the upload failed:\n"
  blank            | "\n"
  closer           | "}\n"
  indented         | "  field required\n"
  quoted_header    | "  10:00:00 INFO started\n"
  quoted_exception | "  TypeError: quoted\n"
}

table Follower | text: Str {
  frame        | "    at f (/app/a.js:1:1)\n"
  flat_frame   | "at a.B.c(B.java:1)\n"
  backtrace    | "stack backtrace:\n"
  cause        | "Caused by: gone\n"
  wrapper      | "Wrapped by: gone\n"
  node_cause   | "  [cause]: TypeError: x is null\n"
  chain_link   | "During handling of the above exception, another exception occurred:\n"
}

// Each of these begins a line of a message, or a cause.
table Marker | text: Str {
  nothing    | ""
  prose      | "second"
  label      | "name:"
  bracket    | "["
  call       | "expect("
  closer     | "}"
  cause      | "Caused"
}

type MessageLines = List<MessageLine> where it.size <= 64

// The rest of a message, and the frame or cause that follows it.
data Rest { lines: MessageLines, follower: Follower }

fn Rest.text(self) -> Text { @lines.map(line => line.text).join("") + @follower.text }

test "an error is one event with its causes, whatever their messages" (
  past: Past,
  head: ErrorHead,
  cause_messages: List<MessageLines>,
  rest: Rest,
  size_limit: Small,
  chunk_size: Small,
) {
  var error = "{head.text}"
  for lines in cause_messages { error += Rest { lines, follower: :cause }.text() }
  error += rest.text()

  // A habit may join the error to the entry before it too.
  log = past.text.repeat(past.entries) + error + "10:00:02 next\n"
  events = whole_texts(events_of(log, size_limit, chunk_size, each(Marker.all).text))
  expect events[events.size - 2].ends_with(error)
}

type Interruption = header | crash | quiet | close

// Pushes each line at its own time, and gives all that a collector sees but the bytes themselves.
fn shapes(
  lines: [Text],
  interruption: Interruption,
  size_limit: Small,
  marker: Marker,
) -> List<(Int, Event)> {
  var joiner = Joiner.new(size_limit, 1s, marker.text), events = List<Event>()
  for index, line in lines { events += joiner.push("app", line, at(index)) }
  events += match interruption {
    :header => joiner.push("app", "10:00:00 ran\n", at(100))
    :crash => joiner.push("app", "panic: gone\n", at(100))
    :quiet => joiner.tick(at(2000))
    :close => joiner.close("app")
  }

  events += joiner.push("app", frame, at(if interruption is :quiet { 2000 } else { 100 }))
  (events + joiner.close("app")).map(event => (event.bytes.size, Event { ..event, bytes: [] }))
}

test "text that's cut off from the frame is grouped and dated as if no error came before it" (
  past: Past,
  message: MessageLines,
  interruption: Interruption,
  size_limit: Small,
) {
  lines = List.filled(past.entries, "{past.text}")
    + ["request failed: Error: not saved\n"]
    + message.map(line => "{line.text}")
  calm = lines.map(line => line.replace("Error", "error"))
  marker = each(Marker.all)
  expect shapes(lines, interruption, size_limit, marker)
    == shapes(calm, interruption, size_limit, marker)
}

test "an indented error line that's too long to be more of a message begins its own" {
  long_error = "  TypeError: " + "x".repeat(20_000) + "\n"
  expect_events(["Error: first\n{long_error}more\nCaused by: gone\n"])
  expect_events(["Error: first\n", "retrying\n{long_error}more\nCaused by: gone\n"])
}

// How a line begins that's padded to about the room that a message has.
table LongHead     | text: Str {
  prose            | "x"
  indented         | "  x"
  blank            | "  "
  error            | "Error: "
  quoted_exception | "  TypeError: "
  cause            | "Caused by: "
  frame            | "    at "
}

// Two of the half size just fill a message, if nothing else is in it.
table LongSize | bytes: Size {
  half         | 8192
  full         | 16_384
  over         | 16_385
}

type MixedLine = short(MessageLine) | long(LongHead, LongSize) | follower(Follower)
type MixedLines = List<MixedLine> where it.size <= 5

fn MixedLine.text(self) -> Text {
  match self {
    :short(line) => line.text
    :long(head, size) => head.text.pad_end(size.bytes - 1, head.text[head.text.size - 1]) + "\n"
    :follower(follower) => follower.text
  }
}

test "long lines around a message's limit are joined the same, however they arrive" (
  head: ErrorHead,
  lines: MixedLines,
  size_limit: Small,
  chunk_size: Small,
) {
  log = head.text + lines.map(line => line.text()).join("") + "more\nCaused by: gone\n"
  marker = each("", "x")
  sizes = whole_texts(events_of(log, 1_000_000, log.size, marker)).map(text => text.size)
  expect whole_texts(events_of(log, 50 * size_limit, 50 * chunk_size, marker))
      .map(text => text.size)
    == sizes
}
