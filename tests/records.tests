// Checks the records of Java's built-in logger, which have a date line and then a level line.

import ./helpers { Small, events_of, expect_marked, whole_texts }

test "a record of Java's built-in logger is one event" {
  expect_marked("""
    > Jan 06, 2027 6:11:57 AM shop.Orders save
    | SEVERE: not saved
    | java.io.IOException: closed
    |     at shop.Orders.save(Orders.java:41)
    > Jan 06, 2027 11:11:58 PM shop.Orders save
    | INFO: next
    > INFO: from elsewhere
    > 2027-01-06 10:00:00 started
    > WARNING: slow
    """)
}

const months: List<Text> = [
  "Jan", "Feb", "Mar", "Apr", "May", "Jun", "Jul", "Aug", "Sep", "Oct", "Nov", "Dec",
]

type OneToTwelve = Int where 1 <= it <= 12
type Day = Int where 1 <= it <= 31
type Level = severe | warning | info | config | fine | finer | finest

// What follows the level: a message, and any trace that was logged with it.
table Body  | text: Str {
  empty     | "\n"
  calm      | "saved\r\n"
  java      | "retrying\njava.io.IOException: closed\n\tat a.B.c(B.java:1)\nCaused by: gone\n"
  bare      | "could not save:\nTypeError: x is null\n    at f (a.js:1:1)\n"
  traceback | "the script failed\nTraceback (most recent call last):\n  File \"a.py\"\nKeyError: 1\n"
  two_lines | "gave up on java.io.IOException: one\ntwo\n\tat a.B.c(B.java:1)\n"
}

data Record {
  month: OneToTwelve,
  day: Day,
  hour: OneToTwelve,
  is_pm: Bool,
  level: Level,
  body: Body,
}

fn Record.text(self) -> Text {
  half = if @is_pm { "PM" } else { "AM" }
  "{months[@month - 1]} {@day.zero_pad(2)}, 2027 {@hour}:11:57 {half} shop.Orders save\n"
    + "{@level.name.upper_ascii()}: {@body.text}"
}

test "each record that the logger writes is exactly one event" (
  records: List<Record>,
  size_limit: Small,
  chunk_size: Small,
) {
  written = records.map(record => record.text())
  expect whole_texts(events_of(written.join(""), size_limit, chunk_size)) == written
}
