// Checks Java's traces, and the entries of its built-in logger, which have a date line and then a
// level line.

import /joiner { Joiner }
import ./helpers { Small, expect_as_written, expect_events, expect_marked, whole_texts }

test "a Java trace and its causes join the line that they explain" {
  expect_marked("""
    > 2027-01-06 10:00:00 ERROR order 7 was not saved
    |
    | java.lang.IllegalStateException: could not execute
    | \tat shop.Orders.save(Orders.java:41)
    | \tSuppressed: java.io.IOException: closed
    | \t\t... 1 more
    | Caused by: org.postgresql.util.PSQLException: ERROR: duplicate key
    |   Detail: id 7 exists.
    | Hint: use another.
    | \tat org.postgresql.Query.run(Query.java:2)
    | \t... 12 common frames omitted
    > shutting down
    """)
}

// Logback may put the root cause first.
const error =
  "2027-01-06 10:00:00 ERROR not saved\njava.io.IOException: closed\n    at a.B.c(B.java:1)\n"

const wrapper = "Wrapped by: java.lang.RuntimeException: wrap\n    at a.B.d(B.java:2)\n"
const next = "2027-01-06 10:00:01 INFO next\n"

test "an exception that wraps an error stays with it" { expect_events([error + wrapper, next]) }

test "after a quiet period, an exception that wraps an error continues it" {
  var joiner = Joiner.new(10_000, 1s)
  events = joiner.push("app", error, Moment.epoch())
    + joiner.push("app", wrapper + next, Moment.epoch() + 1s)
    + joiner.close("app")
  expect whole_texts(events) == ["{error}", "{wrapper}", "{next}"]
  expect events.map(event => event.continues) == [none, 1, none]
}

test "an entry of Java's built-in logger is one event" {
  expect_marked("""
    > Jan 06, 2027 6:11:57 AM shop.Orders save
    | SEVERE: not saved
    | java.io.IOException: closed
    |     at shop.Orders.save(Orders.java:41)
    > Jan 06, 2027 11:11:58 PM shop.Orders save
    | INFO: next
    > INFO: from elsewhere
    > 2027-01-06 10:00:00 started
    > WARNING: slow
    """)
}

const date_line = "Jan 06, 2027 6:11:57 AM shop.Orders save"

test "a level line only joins a date line that's directly before it" {
  expect_marked("> {date_line}\n|\n> INFO: next")
  expect_marked("> {date_line}\n|   detail\n> INFO: next")

  other = each(
    "Mon 06, 2027 6:11:57 AM shop.Orders save",
    "Jan 6, 2027 6:11:57 AM shop.Orders save",
    "Jan 06, 2027 116:11:57 AM shop.Orders save",
    "Jan 06, 2027 18:11:57 shop.Orders save",
    "Jan 06, 2027 6:11:57 AM",
    "Jan 06, 2027 ",
    "on Jan 06, 2027 6:11:57 AM shop.Orders save",
  )
  expect_marked("> {other}\n> INFO: next")
}

test "only the logger's own levels join its date line" {
  line = each("ERROR: next", "INFO next", "INFO:next", "INFO:", "Info: next", " INFO: next")
  expect_marked("> {date_line}\n> {line}")
}

test "colors don't hide a date line or a level line" {
  expect_marked("> \u{1B}[31m{date_line}\n| \u{1B}[31mSEVERE: not saved")
}

test "a Python crash doesn't hide in a calm entry, even after one that reports trouble" {
  expect_marked("""
    > {date_line}
    | SEVERE: not saved
    > {date_line}
    | INFO: listening
    > Traceback (most recent call last):
    """)
}

test "a level line's trouble isn't held against the entry after it" {
  expect_marked(
    "> {date_line}\n| SEVERE: not saved\n> listening\n> Traceback (most recent call last):"
  )
}

test "a level line that comes after the quiet period names its date line's event" {
  var joiner = Joiner.new(1000, 1s)
  events = joiner.push("app", "{date_line}\n", Moment.from_ms(0))
    + joiner.push("app", "SEVERE: not saved\nError: closed\n", Moment.from_ms(1000))
    + joiner.close("app")
  expect events.map(event => event.continues) == [none, 1]
}

const months: List<Text> = [
  "Jan", "Feb", "Mar", "Apr", "May", "Jun", "Jul", "Aug", "Sep", "Oct", "Nov", "Dec",
]

type OneToTwelve = Int where 1 <= it <= 12
type Day = Int where 1 <= it <= 31
type Level = severe | warning | info | config | fine | finer | finest

// What follows the level: a message, and any trace that was logged with it.
table Body  | text: Str {
  empty     | "\n"
  calm      | "saved\r\n"
  java      | "retrying\njava.io.IOException: closed\n\tat a.B.c(B.java:1)\nCaused by: gone\n"
  bare      | "could not save:\nTypeError: x is null\n    at f (a.js:1:1)\n"
  traceback | "the script failed\nTraceback (most recent call last):\n  File \"a.py\"\nKeyError: 1\n"
  two_lines | "gave up on java.io.IOException: one\ntwo\n\tat a.B.c(B.java:1)\n"
}

data Entry {
  month: OneToTwelve,
  day: Day,
  hour: OneToTwelve,
  is_pm: Bool,
  level: Level,
  body: Body,
}

fn Entry.text(self) -> Text {
  half = if @is_pm { "PM" } else { "AM" }
  "{months[@month - 1]} {@day.zero_pad(2)}, 2027 {@hour}:11:57 {half} shop.Orders save\n"
    + "{@level.name.upper_ascii()}: {@body.text}"
}

test "each entry that the logger writes is exactly one event" (
  entries: List<Entry>,
  size_limit: Small,
  chunk_size: Small,
) {
  written = entries.map(entry => entry.text())
  expect_as_written(written, size_limit, chunk_size)
}
