// Checks the traces in which logback puts the root cause first.

import /joiner { Joiner }
import ./helpers { expect_events, whole_texts }

const error =
  "2027-01-06 10:00:00 ERROR not saved\njava.io.IOException: closed\n    at a.B.c(B.java:1)\n"

const wrapper = "Wrapped by: java.lang.RuntimeException: wrap\n    at a.B.d(B.java:2)\n"
const next = "2027-01-06 10:00:01 INFO next\n"

test "an exception that wraps an error stays with it" { expect_events([error + wrapper, next]) }

test "after a quiet period, it continues the error" {
  var joiner = Joiner.new(10_000, 1s)
  events = joiner.push("app", error, Moment.epoch())
    + joiner.push("app", wrapper + next, Moment.epoch() + 1s)
    + joiner.close("app")
  expect whole_texts(events) == ["{error}", "{wrapper}", "{next}"]
  expect events.map(event => event.continues) == [none, 1, none]
}
