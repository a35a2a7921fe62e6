// Checks that a Rust panic has its own message, and nothing more.

import ./helpers { expect_marked }

const place = "thread 'main' panicked at r.rs:1:63:"
const note = "note: run with `RUST_BACKTRACE=1` environment variable to display a backtrace"

test "a panic keeps a message that looks like an entry" {
  message = each("ERROR: no database", "fatal error: no database")
  expect_marked("> {place}\n| {message}\n| {note}\n> restarting")
}

test "a panic with an empty message doesn't take the next entry for one" {
  expect_marked("> {place}\n|\n| {note}\n> restarting")
}
