// Checks which lines the marker makes start an entry, and where it gives way.

import /joiner { Joiner }
import /src/event { Event }
import ./helpers { at, expect_events, expect_marked, play, whole_texts }

const habit: List<Text> = ["INFO one\n", "INFO two\n", "INFO three\n"]

test "the marker shows the entries that a habit of timestamps hides" {
  runs = ["00", "05", "10"].map(minute => "[shop] next run at 10:{minute}:00\n")
  expect_events(runs + ["[shop] ran\n", "[mail] sent 3\n"], marker: "[")
  expect_events([runs[0], runs[1], runs[2] + "[shop] ran\n[mail] sent 3\n"])
}

test "the match is exact, and at the line's start" {
  fourth = "audit: ann signed in\nAudit: off\n  audit: quoted\nsee audit: above\n"
  expect_events(habit + [fourth, "audit: bob signed in\n"], marker: "audit:")
}

test "a marker may end with a space, and a trace joins its line" {
  fourth = "job 7 failed\njava.io.IOException: closed\n    at a.B.c(B.java:1)\n"
  expect_events(habit + [fourth, "job 8 done\n"], marker: "job ")
}

test "colors may come before the marker, and a part of it isn't enough" {
  expect_events(habit + ["\u{1B}[32maudit:\u{1B}[0m ann signed in\naudit"], marker: "audit:")
}

test "a line may be just the marker, or longer than all that's looked at" {
  expect_events(habit + ["job \n", "job " + "x".repeat(3000) + "\n", "job "], marker: "job ")
}

test "the marker has to end within a line's first 1,024 bytes" {
  colors = "\u{1B}[0m".repeat(255)
  expect_events(habit + [colors + "job 7\n" + colors + "\u{1B}[mjob 8\n"], marker: "job ")
}

test "the marker starts an entry that a habit would hide, and only at a line's start" {
  expect_marked(
    """
      > INFO one
      > INFO two
      > INFO three
      > job 7
      | jobs: 2
      | Job 8
      |  job 9
      | \tjob 10
      | the job 11
      | \u{1B}[0m job 12
      | j\u{1B}[0mob 13
      > \u{1B}[0m\u{1B}[1;31mjob 14
      > INFO four
      """,
    marker: "job ",
  )
}

test "the marker starts an entry where another line was due" {
  before = each(
    "> Traceback (most recent call last):\n|   File \"a.py\", line 1, in f",
    "> ValueError: bad\n| During handling of the above exception, another exception occurred:",
    "> thread 'main' panicked at r.rs:1:63:",
    "> Jan 06, 2027 6:11:57 AM shop.Orders save",
    "> java.io.IOException: closed",
    "> /app/a.js:1",
  )
  expect_marked("{before}\n> INFO: saved\n|   detail", marker: "INFO:")
}

test "with the marker, a line that looks like a frame or closes brackets is an entry like any other" {
  (marker, line) = each(("[", "[signal received]"), ("}", "}"), ("-", "--- End of day"))
  expect_marked(
    """
      >     ERROR failed
      > {line}
      |   detail
      > java.io.IOException: closed
      > {line}
      > save(order)
      > {line}
      """,
    marker,
  )
}

test "a source learns from the lines that have the marker" {
  line = each("[shop] ran", "[signal received]")
  expect_marked("> {line}\n".repeat(3) + "> SELECT *", marker: "[")
  expect_marked("> {line}\n".repeat(4) + "| SELECT *", marker: "[")
}

test "the marker applies to a stream's text, and not to the records" {
  log = """
    2027-01-06T10:00:01Z stdout F INFO one
    2027-01-06T10:00:02Z stdout F INFO two
    2027-01-06T10:00:03Z stdout F INFO three
    2027-01-06T10:00:04Z stdout P aud
    2027-01-06T10:00:05Z stdout F it: ann signed in

    """
  var joiner = Joiner.new(10_000, 1s, "audit:")
  for chunk_size in [1, 100_000] {
    joiner.set_wrapping("app", "cri")
    events = play(edit joiner, "app", log, chunk_size)
    expect whole_texts(events) == habit + ["audit: ann signed in\n"]
    expect events.all(event => event.stream.utf8() == "stdout")
    expect events[3].stamp.utf8() == "2027-01-06T10:00:04Z"
  }
}

test "a cause stays with its error, even if it begins with the marker" {
  cause = each(
    "[cause]: Error: gone",
    "Caused by: gone",
    "Wrapped by: gone",
    "Next RuntimeException: gone",
    "During handling of the above exception, another exception occurred:",
  )
  color = each("", "\u{1B}[31m")
  expect_marked(
    """
      > Error: not saved
      | more
      | {color}{cause}
      > {cause[..1]}x
      """,
    marker: cause[..1],
  )
}

test "the marker gives way in a message that a frame follows" {
  lines: List<Text> = [
    "java.lang.IllegalStateException: 2 fields are bad\n",
    "[name] is missing\n",
    "[age] is below 0\n",
  ]
  trace = "    at a.B.c(B.java:1)\nCaused by: java.io.IOException: closed\n"
  expect_events([lines.join("") + trace, "[shop] ran\n"], marker: "[")
  expect_events(lines, marker: "[")
}

test "the marker ends a message at a line that's no text of it, even a frame" {
  line = each("[INFO] ran", "[shop] Error: not sent", "[eval]:1", "[signal received]")
  expect_marked(
    """
      > Error: not saved
      > more
      > {line}
      | \tat f (a.js:1:1)
      | Caused by: gone
      """,
    marker: "[",
  )
}

test "the marker ends a message at the source's own name, or past the 64 lines" {
  rest = "[shop] ran\n| \tat f (a.js:1:1)"
  expect_marked("> [shop] ran\n".repeat(4) + "> Error: not saved\n> {rest}", marker: "[")
  expect_marked("> Error: not saved\n" + "|\n".repeat(63) + "| {rest}", marker: "[")
  expect_marked("> Error: not saved\n" + "|\n".repeat(64) + "> {rest}", marker: "[")
}

test "the marker doesn't give way where no error line has come" {
  before =
    each("ERROR failed", "panic: gone", "/app/a.js:1", "thread 'main' panicked at r.rs:1:63:")
  expect_marked("> {before}\n> [name] is missing\n| \tat f (a.js:1:1)", marker: "[")
}

test "a line with the marker may begin a message of its own" {
  expect_marked(
    """
      > Error: not saved
      > [shop] Error: not sent
      | more
      | \tat f (a.js:1:1)
      """,
    marker: "[",
  )
}

test "the marker gives way in a panic only after an error line" {
  rest = "[name] is missing\n    at f (a.js:1:1)\n"
  expect_events(
    ["panic: gone\n  Error: inner\n{rest}", "panic: gone\n  inner\n", rest],
    marker: "[",
  )
}

test "the marker gives way in a stream's message too" {
  texts: List<Text> = [
    "java.io.IOException: closed\n",
    "[name] is missing\n",
    "    at a.B.c(B.java:1)\n",
    "Error: gone\n",
    "[shop] ran\n",
  ]
  var log = ""
  for index, text in texts { log.add("2027-{index + 1} stderr F {text}") }

  var joiner = Joiner.new(256 * 1024, 1s, "[")
  joiner.set_wrapping("app", "cri")
  events = play(edit joiner, "app", log, log.size)
  expect whole_texts(events) == [texts[..3].join(""), texts[3], texts[4]]
  expect events.map(event => event.stamp.utf8_lossy()) == ["2027-1", "2027-4", "2027-5"]
}

test "a line with the marker waits in a message, and keeps its time if no frame follows" {
  var joiner = Joiner.new(10_000, 1s, "[")
  expect joiner.push("app", "java.io.IOException: closed\n", at(0)) == []
  expect joiner.push("app", "[shop] ran\n", at(10)) == []
  expect joiner.tick(at(1010)).map(event => (event.arrived, event.ending, event.continues))
    == [(at(0), :next_entry, none), (at(10), :quiet, none)]
}

test "a frame that comes after a quiet period continues the line with the marker" {
  var joiner = Joiner.new(256 * 1024, 1s, "[")
  events = joiner.push("app", "java.io.IOException: closed\n", at(0))
    + joiner.push("app", "[name] is missing\n", at(10))
    + joiner.push("app", "    at a.B.c(B.java:1)\n", at(5000))
    + joiner.close("app")
  expect events.map(event => (event.arrived, event.ending, event.continues))
    == [(at(0), :next_entry, none), (at(10), :quiet, none), (at(5000), :closed, events[1].id)]
}

test "a header with the marker doesn't wait as a message, and nor do the lines before it" {
  var joiner = Joiner.new(10_000, 1s, "[")
  expect joiner.push("app", "Error: not saved\nmore\n", at(0)) == []
  expect whole_texts(joiner.push("app", "[INFO] ran\n", at(0))) == ["Error: not saved\n", "more\n"]
}

test "the marker gives way to a Go panic's signal" {
  crash = """
    panic: runtime error: invalid memory address or nil pointer dereference
    [signal SIGSEGV: segmentation violation code=0x1 addr=0x0 pc=0x47a750]

    goroutine 1 [running]:
    main.main()
        /app/n.go:2 +0x10

    """
  expect_events([crash, "[shop] started\n"], marker: "[")
}

test "a signal with the marker only stays with a panic that's directly before it" {
  signal = each("[signal SIGSEGV]", "\u{1B}[31m[signal SIGSEGV]")
  for between in ["", "~\n", "| \tpanic: again\n"] {
    expect_marked("> panic: gone\n{between}| {signal}\n> {signal}", marker: "[")
  }

  for before in ["panic: gone\n|", "panic: gone\n| more", "fatal error: fault"] {
    expect_marked("> {before}\n> {signal}", marker: "[")
  }

  expect_marked("> panic: gone\n> [signals] are off", marker: "[")
}

test "after a quiet period, only a cause with the marker continues the entry" {
  (line, continues) = each(("[signal received]\n", false), ("[cause]: gone\n", true))
  var joiner = Joiner.new(10_000, 1s, "[")
  _ = joiner.push("app", "Error: not saved\n", at(0))
  _ = joiner.push("app", line, at(1000))
  expect joiner.close("app").map(event => event.continues == 1) == [continues]
}

test "a marker that's refused makes no joiner" {
  for good in ["a".repeat(64), "é"] { expect_events(habit + ["{good} ran\n"], marker: good) }
  expect Joiner.new(100, 1s, each("a".repeat(65), " job", "job\n", "\t")) fails :bad_marker
}
