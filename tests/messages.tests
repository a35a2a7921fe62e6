// Checks that an error's message of several lines stays with the error.

import /joiner { Joiner }
import ./helpers { events_of, expect_marked }

fn at(ms: Int) -> Moment { Moment.from_ms(ms) }

test "Node's crash for a missing module is one event" {
  expect_marked("""
    > node:internal/modules/cjs/loader:1433
    |   throw err;
    |   ^
    |
    | Error: Cannot find module 'express'
    | Require stack:
    | - /app/server.js
    |     at Function._resolveFilename (node:internal/modules/cjs/loader:1430:15)
    |     at Object.<anonymous> (/app/server.js:1:1) \{
    |   code: 'MODULE_NOT_FOUND',
    |   requireStack: [ '/app/server.js' ]
    | }
    |
    | Node.js v22.23.2
    > restarting
    """)
}

test "a cause stays with a message of two lines, and an exception may follow other words" {
  expect_marked("""
    > Error: not saved
    | second line
    |     at f (/app/a.js:1:44) \{
    |   [cause]: TypeError: x is null
    | }
    > ready
    > request failed: Error: not saved
    | second line
    |     at f (/app/a.js:1:44)
    """)
}

test "a Python message of several lines keeps the traceback that's chained to it" {
  expect_marked("""
    > Traceback (most recent call last):
    |   File "a.py", line 5, in f
    | ValueError: 2 problems
    | name
    |   field required
    |
    | The above exception was the direct cause of the following exception:
    |
    | Traceback (most recent call last):
    |   File "a.py", line 7, in g
    | RuntimeError: outer
    > ready
    """)
}

test "a Rust panic keeps a message of several lines" {
  expect_marked("""
    > thread 'main' panicked at r.rs:1:63:
    | one
    | two
    | note: run with `RUST_BACKTRACE=1` environment variable to display a backtrace
    > ready
    """)
}

test "text that no frame of its own error follows stays apart" {
  expect_marked("""
    > Error: no such file
    > retrying
    > Error: gone
    |     at f (/app/a.js:1:1)
    > Error: no such folder
    > retrying
    > ready
    """)
}

test "text that only a quiet period follows keeps its own event and time" {
  var joiner = Joiner.new(10_000, 1s)
  events = joiner.push("app", "Error: no such file\n", at(0))
    + joiner.push("app", "retrying\n", at(10))
    + joiner.tick(at(1010))
  expect events.map(event => (event.arrived, event.ending))
    == [(at(0), :next_entry), (at(10), :quiet)]
}

test "a message may have 64 more lines, and no more" {
  frame = "    at f (/app/a.js:1:1)"
  expect_marked("> Error: big\n" + "| more\n".repeat(64) + "| {frame}")
  expect_marked("> Error: big\n" + "> more\n".repeat(65) + "| {frame}")

  pieces = events_of("Error: big\n" + "more\n".repeat(64) + "{frame}\n", 100, 10_000)
  expect pieces.map(piece => (piece.id, piece.piece)) == [(1, 1), (1, 2), (1, 3), (1, 4)]
}
