// Checks that a source's habit only ends an error's message at one of the source's own entries.

import /joiner { Joiner }
import ./helpers { Small, events_of, expect_marked, whole_texts }

test "only a word that has begun an entry ends a message" {
  expect_marked("""
    > shop: ready
    > shop: ready
    > shop: ready
    > shop: ready
    > shop: save failed
    | java.sql.SQLException: bad
    | Query: select 1
    |     at a.B.c(B.java:1)
    | Caused by: java.io.IOException: closed
    > shop: save failed
    | java.sql.SQLException: bad
    > mail: sent
    > shop: save failed
    | java.sql.SQLException: bad
    > shop: stack is
    |     at a.B.c(B.java:1)
    """)
}

// How a source sets off the name at the start of an entry.
table Form | before: Str | after: Str {
  colon    | ""          | ":"
  bar      | ""          | " |"
  process  | ""          | "[412]:"
  square   | "["         | "]"
  round    | "("         | ")"
  angle    | "<"         | ">"
}

table Name | text: Str {
  shop     | "shop"
  longer   | "shop-2"
  capital  | "Shop"
  mail     | "mail"
  query    | "Query"
}

fn Form.line(self, name: Name) -> Text { "{@before}{name.text}{@after} ran\n" }

// What comes before a message, and what shows it to be one.
table Trace | head: Str                                     | tail: Str {
  java      | "java.sql.SQLException: bad\n"                | "Caused by: gone\n"
  bare      | "Error: bad\n"                                | "    at f (a.js:1:1)\n"
  python    | "Traceback (most recent call last):\nKeyError: 1\n" | "During handling of the above exception:\n"
  rust      | "thread 'main' panicked at r.rs:1:63:\nbad\n" | "stack backtrace:\n"
  go        | "panic: bad\n"                                | "\ngoroutine 1 [running]:\n"
  node      | "/app/a.js:1\nthrow error;\n^\n\n"            | "    at f (a.js:1:1)\n"
}

type Names = List<Name> where it.size <= 4
type Gap = Int where 0 <= it <= 20

test "a message is whole unless it has a name that began one of the last 16 entries" (
  form: Form,
  earlier: Names,
  gap: Gap,
  trace: Trace,
  message: Names,
  size_limit: Small,
) {
  names = List.filled(4, Name.shop) + earlier + List.filled(gap, Name.shop)
  lines = message.map(name => form.line(name))
  log = names.map(name => form.line(name)).join("") + trace.head + lines.join("") + trace.tail
  events = whole_texts(events_of(log, size_limit, log.size))

  // The error is one of the 16, unless it has joined the entry before.
  recent = names.last_items(if events.any(text => text.starts_with(trace.head)) { 15 } else { 16 })
  if message.any(name => recent.has(name)) {
    expect events.last_items(message.size)
      == lines[..lines.size - 1] + [lines[lines.size - 1] + trace.tail]
  } else {
    expect events[events.size - 1].ends_with(trace.head + lines.join("") + trace.tail)
  }
}

test "a name counts for 16 entries, whatever they are" {
  entry = each("> shop: ran\n", "> TypeError: gone\n")
  before = "> shop: ran\n".repeat(4) + "> mail: sent\n"
  expect_marked(before + entry.repeat(14) + "> Error: bad\n> mail: stack is\n|   at f (a.js:1:1)")
  expect_marked(before + entry.repeat(15) + "> Error: bad\n| mail: is down\n|   at f (a.js:1:1)")
}

test "such a line is within a message's limits, and teaches no name" {
  error = "> shop: ran\n".repeat(4) + "| java.sql.SQLException: bad\n"
  rest = "Query: select 1\n|   at a.B.c(B.java:1)\n"
  expect_marked((error + "|\n".repeat(63) + "| {rest}").repeat(2))
  expect_marked(error + "|\n".repeat(64) + "> {rest}")
}

test "any other habit ends a message at every line that has its form" {
  (entry, line) = each(
    ("1800000000.25", "7"),
    ("12:", "13:"),
    ("[12.5]", "[name]"),
    (">", "> mail"),
    (`{"msg":"a"}`, `{"msg":"b"}`),
    ("shop INFO", "mail INFO"),
  )
  expect_marked("> {entry} ran\n".repeat(4) + "> Error: bad\n> {line} ran\n|   at f (a.js:1:1)")
}

test "a line that waited, and then started an entry, teaches its name" {
  expect_marked("""
    > shop: ready
    > shop: ready
    > shop: ready
    > shop: ready
    > Error: bad
    | Query: select 1
    |     at f (a.js:1:1)
    > Error: bad
    > mail: sent
    > Error: bad
    > mail: is down
    |     at f (a.js:1:1)
    """)
}

test "an opening that was learned from quiet periods outlasts a habit that's learned afresh" {
  (gap, count, last) = each((5s, 11, "printed\n"), (0s, 8, "10:00:00 ran\nprinted\n"))
  habit = "10:00:00 ran\n".repeat(3)
  rest = "printed\n10:00:00 ran\n" + "[x] more\n".repeat(65) + habit + "printed\n"
  var joiner = Joiner.new(256 * 1024, 1s)
  events = joiner.push("app", habit, Moment.epoch())
    + joiner.push("app", "printed\n", Moment.epoch() + gap)
    + joiner.push("app", rest, Moment.epoch() + gap * 2)
    + joiner.close("app")
  expect events.size == count and events[count - 1].bytes.utf8() == last
}
