// Checks how a source's habit is learned, and that it only ends an error's message at one of the
// source's own entries.

import /joiner { Joiner }
import ./helpers { Small, events_of, expect_marked, whole_texts }

test "once a source has a habit, a line without it is more of the message" {
  (prefix, needed) = each(
    ("2027-01-06 10:00:00", 3),
    ("ts=1", 3),
    ("INFO", 3),
    ("shop 10:00:00", 3),
    ("shop:", 4),
    ("web_1 |", 4),
    ("[shop]", 4),
    ("1800000000.25", 4),
  )
  entry = "> {prefix} ran\n"
  expect_marked(entry.repeat(needed - 1) + "> SELECT *")
  expect_marked(entry.repeat(needed) + "| SELECT *\n| FROM orders\n" + entry)
}

test "repeated words aren't a habit, and nor are a few warnings among them" {
  expect_marked("> Copying a file\n".repeat(20) + "> Done")
  expect_marked("> Copying\n> Copying\n> WARNING: slow\n".repeat(8) + "> Done")
}

test "timestamps are learned even if every message has several lines" {
  expect_marked(
    "> 10:00:00 ran\n> SELECT *\n> FROM orders\n".repeat(2)
      + "> 10:00:00 ran\n| SELECT *\n| FROM orders\n".repeat(20)
  )
}

test "a header starts an entry whatever the habit" {
  expect_marked("> shop: ran\n".repeat(8) + "> 10:00:00 ran\n> WARNING: slow")
}

test "a habit keeps an unmarked trace together" {
  expect_marked(
    "> 10:00:00 ran\n".repeat(3) + """
      | main.save
      | \t/app/main.go:12
      | app/models/order.rb:3:in 'save'
      > 10:00:01 ran
      """
  )
}

test "a second way of starting an entry is learned from pauses" {
  habit = "> 10:00:00 ran\n".repeat(3)
  expect_marked(habit + "~\n> printed\n" + habit + "| printed")
  expect_marked(habit + "~\n> printed\n~\n|\n> printed\n" + habit + "> printed\n| [1, 2]")
}

test "a busy source that changes its format is learned again" {
  line = each("shop: ran", "#1 ran")
  expect_marked(
    "> 10:00:00 ran\n".repeat(16) + "| {line}\n".repeat(64) + "> {line}\n".repeat(4) + "| SELECT *"
  )
}

test "an opening that was learned from quiet periods outlasts a habit that's learned afresh" {
  (gap, count, last) = each((5s, 11, "printed\n"), (0s, 8, "10:00:00 ran\nprinted\n"))
  habit = "10:00:00 ran\n".repeat(3)
  rest = "printed\n10:00:00 ran\n" + "[x] more\n".repeat(65) + habit + "printed\n"
  var joiner = Joiner.new(256 * 1024, 1s)
  events = joiner.push("app", habit, Moment.epoch())
    + joiner.push("app", "printed\n", Moment.epoch() + gap)
    + joiner.push("app", rest, Moment.epoch() + gap * 2)
    + joiner.close("app")
  expect events.size == count and events[count - 1].bytes.utf8() == last
}

test "an old habit fades" {
  expect_marked("> shop: ran\n".repeat(4) + "~\n> one\n~\n> two\n> [1, 2]")
  expect_marked("> 10:00:00 ran\n".repeat(3) + "~\n> printed\n".repeat(14) + "> [1, 2]")
}

test "a level needs over half of the entries to be a habit, and a label three quarters" {
  expect_marked("> printed\n".repeat(2) + "> INFO ran\n".repeat(3) + "| SELECT *")
  expect_marked("> printed\n".repeat(3) + "> INFO ran\n".repeat(3) + "> SELECT *")
  expect_marked("> printed\n".repeat(2) + "> shop: ran\n".repeat(6) + "| SELECT *")
  expect_marked("> printed\n".repeat(2) + "> shop: ran\n".repeat(5) + "> SELECT *")
}

test "a habit is still known after 16 entries" {
  expect_marked("> 10:00:00 ran\n".repeat(3) + "~\n> printed\n".repeat(13) + "| [1, 2]")
}

test "text that a habit joins is no error line" {
  expect_marked(
    "> 10:00:00 ran\n".repeat(3) + "| SELECT *\n".repeat(64) + "> more\n|   at f (a.js:1:1)"
  )
}

test "a source's own opening ends an exception's message, and an exception joins it" {
  expect_marked("> [shop] retrying\n".repeat(4) + "| java.io.IOException: reset\n> [shop] done")
}

test "only a word that has begun an entry ends a message" {
  expect_marked("""
    > shop: ready
    > shop: ready
    > shop: ready
    > shop: ready
    > shop: save failed
    | java.sql.SQLException: bad
    | Query: select 1
    |     at a.B.c(B.java:1)
    | Caused by: java.io.IOException: closed
    > shop: save failed
    | java.sql.SQLException: bad
    > mail: sent
    > shop: save failed
    | java.sql.SQLException: bad
    > shop: stack is
    |     at a.B.c(B.java:1)
    """)
}

// How a source sets off the name at the start of an entry.
table Form | before: Str | after: Str {
  colon    | ""          | ":"
  bar      | ""          | " |"
  process  | ""          | "[412]:"
  square   | "["         | "]"
  round    | "("         | ")"
  angle    | "<"         | ">"
}

table Name | text: Str {
  shop     | "shop"
  longer   | "shop-2"
  capital  | "Shop"
  mail     | "mail"
  query    | "Query"
}

fn Form.line(self, name: Name) -> Text { "{@before}{name.text}{@after} ran\n" }

// What comes before a message, and what shows it to be one.
table Trace | head: Str                                     | tail: Str {
  java      | "java.sql.SQLException: bad\n"                | "Caused by: gone\n"
  bare      | "Error: bad\n"                                | "    at f (a.js:1:1)\n"
  python    | "Traceback (most recent call last):\nKeyError: 1\n" | "During handling of the above exception:\n"
  rust      | "thread 'main' panicked at r.rs:1:63:\nbad\n" | "stack backtrace:\n"
  go        | "panic: bad\n"                                | "\ngoroutine 1 [running]:\n"
  node      | "/app/a.js:1\nthrow error;\n^\n\n"            | "    at f (a.js:1:1)\n"
}

type Names = List<Name> where it.size <= 4
type Gap = Int where 0 <= it <= 20

test "a message is whole unless it has a name that began one of the last 16 entries" (
  form: Form,
  earlier: Names,
  gap: Gap,
  trace: Trace,
  message: Names,
  size_limit: Small,
) {
  names = List.filled(4, Name.shop) + earlier + List.filled(gap, Name.shop)
  lines = message.map(name => form.line(name))
  log = names.map(name => form.line(name)).join("") + trace.head + lines.join("") + trace.tail
  events = whole_texts(events_of(log, size_limit, log.size))

  // The error is one of the 16, unless it has joined the entry before.
  recent = names.last_items(if events.any(text => text.starts_with(trace.head)) { 15 } else { 16 })
  if message.any(name => recent.has(name)) {
    expect events.last_items(message.size)
      == lines[..lines.size - 1] + [lines[lines.size - 1] + trace.tail]
  } else {
    expect events[events.size - 1].ends_with(trace.head + lines.join("") + trace.tail)
  }
}

test "a name counts for 16 entries, whatever they are" {
  entry = each("> shop: ran\n", "> TypeError: gone\n")
  before = "> shop: ran\n".repeat(4) + "> mail: sent\n"
  expect_marked(before + entry.repeat(14) + "> Error: bad\n> mail: stack is\n|   at f (a.js:1:1)")
  expect_marked(before + entry.repeat(15) + "> Error: bad\n| mail: is down\n|   at f (a.js:1:1)")
}

test "such a line is within a message's limits, and teaches no name" {
  error = "> shop: ran\n".repeat(4) + "| java.sql.SQLException: bad\n"
  rest = "Query: select 1\n|   at a.B.c(B.java:1)\n"
  expect_marked((error + "|\n".repeat(63) + "| {rest}").repeat(2))
  expect_marked(error + "|\n".repeat(64) + "> {rest}")
}

test "any other habit ends a message at every line that has its form" {
  (entry, line) = each(
    ("1800000000.25", "7"),
    ("12:", "13:"),
    ("[12.5]", "[name]"),
    (">", "> mail"),
    (`{"msg":"a"}`, `{"msg":"b"}`),
    ("shop INFO", "mail INFO"),
  )
  expect_marked("> {entry} ran\n".repeat(4) + "> Error: bad\n> {line} ran\n|   at f (a.js:1:1)")
}

test "a line that waited, and then started an entry, teaches its name" {
  expect_marked("""
    > shop: ready
    > shop: ready
    > shop: ready
    > shop: ready
    > Error: bad
    | Query: select 1
    |     at f (a.js:1:1)
    > Error: bad
    > mail: sent
    > Error: bad
    > mail: is down
    |     at f (a.js:1:1)
    """)
}
