// Checks that an error's message of several lines stays with the error.

import /joiner { Joiner }
import ./helpers { Small, events_of, expect_marked, whole_texts }

fn at(ms: Int) -> Moment { Moment.from_ms(ms) }

test "Node's crash for a missing module is one event" {
  expect_marked("""
    > node:internal/modules/cjs/loader:1433
    |   throw err;
    |   ^
    |
    | Error: Cannot find module 'express'
    | Require stack:
    | - /app/server.js
    |     at Function._resolveFilename (node:internal/modules/cjs/loader:1430:15)
    |     at Object.<anonymous> (/app/server.js:1:1) \{
    |   code: 'MODULE_NOT_FOUND',
    |   requireStack: [ '/app/server.js' ]
    | }
    |
    | Node.js v22.23.2
    > restarting
    """)
}

test "a cause stays with a message of two lines, and an exception may follow other words" {
  expect_marked("""
    > Error: not saved
    | second line
    |     at f (/app/a.js:1:44) \{
    |   [cause]: TypeError: x is null
    | }
    > ready
    > request failed: Error: not saved
    | second line
    |     at f (/app/a.js:1:44)
    """)
}

test "a Python message of several lines keeps the traceback that's chained to it" {
  expect_marked("""
    > Traceback (most recent call last):
    |   File "a.py", line 5, in f
    | ValueError: 2 problems
    | name
    |   field required
    |
    | The above exception was the direct cause of the following exception:
    |
    | Traceback (most recent call last):
    |   File "a.py", line 7, in g
    | RuntimeError: outer
    > ready
    """)
}

test "a Rust panic keeps a message of several lines" {
  expect_marked("""
    > thread 'main' panicked at r.rs:1:63:
    | one
    | two
    | note: run with `RUST_BACKTRACE=1` environment variable to display a backtrace
    > ready
    """)
}

test "text that no frame of its own error follows stays apart" {
  expect_marked("""
    > Error: no such file
    > retrying
    > Error: gone
    |     at f (/app/a.js:1:1)
    > Error: no such folder
    > retrying
    > ready
    """)
}

test "text that only a quiet period follows keeps its own event and time" {
  var joiner = Joiner.new(10_000, 1s)
  events = joiner.push("app", "Error: no such file\n", at(0))
    + joiner.push("app", "retrying\n", at(10))
    + joiner.tick(at(1010))
  expect events.map(event => (event.arrived, event.ending))
    == [(at(0), :next_entry), (at(10), :quiet)]
}

test "a message may have 64 more lines, and no more" {
  frame = "    at f (/app/a.js:1:1)"
  expect_marked("> Error: big\n" + "| more\n".repeat(64) + "| {frame}")
  expect_marked("> Error: big\n" + "> more\n".repeat(65) + "| {frame}")

  pieces = events_of("Error: big\n" + "more\n".repeat(64) + "{frame}\n", 100, 10_000)
  expect pieces.map(piece => (piece.id, piece.piece)) == [(1, 1), (1, 2), (1, 3), (1, 4)]
}

// What a source wrote earlier, which may have taught it a habit.
table Past   | text: Str        | entries: Size {
  nothing    | ""               | 0
  prose      | "working\n"      | 5
  timestamps | "10:00:00 ran\n" | 3
  brackets   | "(shop) ran\n"   | 5
}

// The start of an error, up to its error line.
table ErrorHead | text: Str {
  bare          | "Error: not saved\n"
  coded         | "AssertionError [ERR_ASSERTION]: not equal\n"
  qualified     | "java.io.IOException: closed\n"
  after_words   | "request failed: TypeError: x is null\n"
  logged        | "10:00:01 ERROR Uncaught PDOException: gone\n"
  indented      | "no order\n  Error: not saved\n"
  crash         | "Exception in thread \"main\" java.lang.AssertionError: expected\n"
  node          | "/app/a.js:1\nthrow error;\n^\n\nError: not saved\n"
  caused        | "Error: outer\n    at f (a.js:1:1)\nCaused by: gone\n"
  python        | "Traceback (most recent call last):\n  File \"a.py\", line 5\nsocket.timeout: late\n"
  rust          | "thread 'main' panicked at r.rs:1:63:\none\n"
}

table MessageLine  | text: Str {
  prose            | "second line\r\n"
  label            | "name: required\n"
  item             | "- /app/server.js\n"
  call             | "expect(total)\n"
  trouble          | "the upload failed:\n"
  blank            | "\n"
  closer           | "}\n"
  indented         | "  field required\n"
  quoted_header    | "  10:00:00 INFO started\n"
  quoted_exception | "  TypeError: quoted\n"
}

table Follower | text: Str {
  frame        | "    at f (/app/a.js:1:1)\n"
  flat_frame   | "at a.B.c(B.java:1)\n"
  backtrace    | "stack backtrace:\n"
  cause        | "Caused by: gone\n"
  node_cause   | "  [cause]: TypeError: x is null\n"
  chain_link   | "During handling of the above exception, another exception occurred:\n"
}

type MessageLines = List<MessageLine> where it.size <= 64

// The rest of a message, and the frame or cause that follows it.
data Rest { lines: MessageLines, follower: Follower }

fn Rest.text(self) -> Text { @lines.map(line => line.text).join("") + @follower.text }

test "an error is one event with its causes, whatever their messages" (
  past: Past,
  head: ErrorHead,
  cause_messages: List<MessageLines>,
  rest: Rest,
  size_limit: Small,
  chunk_size: Small,
) {
  var error = "{head.text}"
  for lines in cause_messages { error += Rest { lines, follower: :cause }.text() }
  error += rest.text()

  // A habit may join the error to the entry before it too.
  log = past.text.repeat(past.entries) + error + "10:00:02 next\n"
  events = whole_texts(events_of(log, size_limit, chunk_size))
  expect events[events.size - 2].ends_with(error)
}
