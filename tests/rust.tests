// Checks that a Rust panic has its own message, and nothing more.

import ./helpers { expect_as_written, expect_marked }

const place = "thread 'main' panicked at r.rs:1:63:"
const note = "note: run with `RUST_BACKTRACE=1` environment variable to display a backtrace"

test "a Rust panic keeps its message and backtrace" {
  expect_marked("""
    > thread 'main' panicked at src/main.rs:2:5:
    | assertion `left == right` failed
    |   left: 1
    | stack backtrace:
    |    0: rust_begin_unwind
    |              at /rustc/library/std/src/panicking.rs:645:5
    | note: Some details are omitted, run with `RUST_BACKTRACE=full` for a verbose backtrace.
    > thread 'worker' panicked at src/main.rs:9:5:
    | no order
    > restarting
    > Error: no config
    |
    | Caused by:
    |     no such file
    > restarting
    """)
}

test "a Rust panic keeps a message of several lines" {
  expect_marked("""
    > thread 'main' panicked at r.rs:1:63:
    | one
    | two
    | note: run with `RUST_BACKTRACE=1` environment variable to display a backtrace
    > ready
    """)
}

test "a panic keeps a message that looks like an entry" {
  message = each("ERROR: no database", "fatal error: no database")
  expect_marked("> {place}\n| {message}\n| {note}\n> restarting")
}

test "a panic with an empty message doesn't take the next entry for one" {
  expect_marked("> {place}\n|\n| {note}\n> restarting")
}

test "a header that comes after a pause isn't a panic's message" {
  expect_marked("> thread 'main' panicked at r.rs:1:63:\n~\n> ERROR: no database")
}

test "a second panic isn't the first one's message" {
  expect_marked("> {place}\n> {place}\n| no order\n> ERROR: no database")
}

test "a stack overflow is one event of its own, before the source has a habit and after" {
  expect_marked("""
    > thread 'main' has overflowed its stack
    | fatal runtime error: stack overflow
    > restarting
    > 2027-01-06 10:00:00 INFO ok
    > 2027-01-06 10:00:01 INFO ok
    > 2027-01-06 10:00:02 INFO ok
    |
    > thread 'main' (3465) has overflowed its stack
    | fatal runtime error: stack overflow, aborting
    """)
}

// A message may say anything, so its first line is tried as each kind of line.
table Message | text: Str {
  prose       | "no order"
  empty       | ""
  indented    | "  no order"
  level       | "ERROR: no database"
  timestamp   | "2027-01-06 is a holiday"
  structured  | `{"level":"error"}`
  crash       | "fatal error: no database"
  script      | "/app/a.js:1"
  traceback   | "Traceback (most recent call last):\n  File \"a.py\", line 1\nKeyError: 1"
  exception   | "java.io.IOException: closed"
  cause       | "Caused by: gone"
  call        | "save(order)"
}

data Panic { message: Message, has_second_line: Bool, has_backtrace: Bool }

fn Panic.text(self) -> Text {
  "{place}\n{@message.text}\n"
    + (if @has_second_line { "second line\n" } else { "" })
    + (if @has_backtrace { "stack backtrace:\n   0: rust_begin_unwind\n" } else { "{note}\n" })
}

test "each panic is exactly one event, whatever its message" (panics: List<Panic>) {
  var written = List<Text>()
  for each_panic in panics { written += [each_panic.text(), "restarting\n"] }
  expect_as_written(written)
}

table Thread | text: Str {
  main       | "thread 'main'"
  numbered   | "thread '<unknown>' (3465)"
  misleading | "thread 'it panicked at noon'"
}

// All that follows the thread's name.
table Crash   | text: Str {
  panicked    | " panicked at r.rs:1:63:\nno order\n"
  on_one_line | " panicked at 'no order', r.rs:1:63\nstack backtrace:\n"
  overflowed  | " has overflowed its stack\nfatal runtime error: stack overflow, aborting\n"
  with_cr_lf  | " has overflowed its stack\r\nfatal runtime error: stack overflow\r\n"
}

test "each crash is exactly one event, whatever the habit" (crashes: List<(Thread, Crash, Bool)>) {
  entry = each("working\n", "10:00:00 working\n", "INFO working\n", "[shop] working\n")
  var written = List<Text>.filled(4, entry)
  for (thread, crash, then_works) in crashes {
    written.push(thread.text + crash.text)
    if then_works { written.push(entry) }
  }

  expect_as_written(written)
}
