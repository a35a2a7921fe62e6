import /tests/helpers { expect_marked }

test "blank lines and closing brackets stay with the entry above" {
  expect_marked("""
    > settings: \{
    |   port: 80
    | }
    |
    > ready
    """)
}

test "a header that's padded by a space starts an entry, and an indented one doesn't" {
  expect_marked("""
    > ERROR failed
    >  INFO retrying
    > ERROR the child printed
    |   INFO started
    | \tINFO stopped
    """)
}

test "colors don't hide indentation or a header" {
  expect_marked("""
    > \u{1B}[31mfailed
    | \u{1B}[0m\u{1B}[1;31m  detail
    >  INFO retrying
    > \u{1B}[32m INFO ready
    """)
}

test "a cause stays with its error after a pause, and whatever its indentation" {
  expect_marked("""
    >     Error: no config
    ~
    | Caused by: no such file
    | caused by: no such folder
    > retrying
    """)
}

test "frames join even if they've lost their indentation, or the log begins among them" {
  expect_marked("""
    | \tat shop.Orders.save(Orders.java:41)
    | at shop.Main.main(Main.java:3)
    | ... 3 more
    > at noon (or later)
    > ... and more
    """)
}

test "an exception that explains nothing before it is an entry of its own" {
  expect_marked("""
    > listening on port 80
    > java.io.IOException: first
    | \tat shop.Main.main(Main.java:3)
    > java.io.IOException: second
    | \tat shop.Main.main(Main.java:4)
    > Error: third
    > Error: fourth
    > ERROR unrelated
    > Exception in thread "main" java.lang.AssertionError: expected
    | one but was two
    | \tat shop.Main.main(Main.java:5)
    > ERROR long ago
    ~
    > java.io.IOException: fifth
    ~
    > retrying
    """)
}

test "an exception joins a line that has a header or reports trouble" {
  (headline, exception) = each(
    ("INFO retrying", "java.io.IOException: reset"),
    ("could not save:", "TypeError: x is undefined"),
    ("Upload Failed", "Error [ERR_CLOSED]: closed"),
    ("[10:00:00 ERR] no order", "Error"),
    ("W0106 10:00:00.1 1 a.go:1] no order", "Error: gone"),
  )
  expect_marked("> {headline}\n| {exception}")
}

test "a message that no frame follows can't swallow the log" {
  expect_marked(
    "> java.io.IOException: reset\n" + "| working\n".repeat(64) + "> working\n> working"
  )
}

test "once a source has a habit, a line without it is more of the message" {
  (prefix, needed) = each(
    ("2027-01-06 10:00:00", 3),
    ("ts=1", 3),
    ("INFO", 3),
    ("shop 10:00:00", 3),
    ("shop:", 4),
    ("web_1 |", 4),
    ("[shop]", 4),
    ("1800000000.25", 4),
  )
  entry = "> {prefix} ran\n"
  expect_marked(entry.repeat(needed - 1) + "> SELECT *")
  expect_marked(entry.repeat(needed) + "| SELECT *\n| FROM orders\n" + entry)
}

test "repeated words aren't a habit, and nor are a few warnings among them" {
  expect_marked("> Copying a file\n".repeat(20) + "> Done")
  expect_marked("> Copying\n> Copying\n> WARNING: slow\n".repeat(8) + "> Done")
}

test "timestamps are learned even if every message has several lines" {
  expect_marked(
    "> 10:00:00 ran\n> SELECT *\n> FROM orders\n".repeat(2)
      + "> 10:00:00 ran\n| SELECT *\n| FROM orders\n".repeat(20)
  )
}

test "a header starts an entry whatever the habit" {
  expect_marked("> shop: ran\n".repeat(8) + "> 10:00:00 ran\n> WARNING: slow")
}

test "a source's own opening ends an exception's message, and an exception joins it" {
  expect_marked("> [shop] retrying\n".repeat(4) + "| java.io.IOException: reset\n> [shop] done")
}

test "a habit keeps an unmarked trace together" {
  expect_marked(
    "> 10:00:00 ran\n".repeat(3) + """
      | main.save
      | \t/app/main.go:12
      | app/models/order.rb:3:in 'save'
      > 10:00:01 ran
      """
  )
}

test "a second way of starting an entry is learned from pauses" {
  habit = "> 10:00:00 ran\n".repeat(3)
  expect_marked(habit + "~\n> printed\n" + habit + "| printed")
  expect_marked(habit + "~\n> printed\n~\n|\n> printed\n" + habit + "> printed\n| [1, 2]")
}

test "a busy source that changes its format is learned again" {
  line = each("shop: ran", "#1 ran")
  expect_marked(
    "> 10:00:00 ran\n".repeat(16) + "| {line}\n".repeat(64) + "> {line}\n".repeat(4) + "| SELECT *"
  )
}

test "an old habit fades" {
  expect_marked("> shop: ran\n".repeat(4) + "~\n> one\n~\n> two\n> [1, 2]")
  expect_marked("> 10:00:00 ran\n".repeat(3) + "~\n> printed\n".repeat(14) + "> [1, 2]")
}

test "a level needs over half of the entries to be a habit, and a label three quarters" {
  expect_marked("> printed\n".repeat(2) + "> INFO ran\n".repeat(3) + "| SELECT *")
  expect_marked("> printed\n".repeat(3) + "> INFO ran\n".repeat(3) + "> SELECT *")
  expect_marked("> printed\n".repeat(2) + "> shop: ran\n".repeat(6) + "| SELECT *")
  expect_marked("> printed\n".repeat(2) + "> shop: ran\n".repeat(5) + "> SELECT *")
}

test "a habit is still known after 16 entries" {
  expect_marked("> 10:00:00 ran\n".repeat(3) + "~\n> printed\n".repeat(13) + "| [1, 2]")
}

test "each word for trouble lets a traceback join" {
  word = each("error", "warning", "Fatal", "severe", "critical", "failed", "exception", "panicking")
  expect_marked("> the job said {word} today\n| Traceback (most recent call last):")
}

test "text that a habit joins is no error line" {
  expect_marked(
    "> 10:00:00 ran\n".repeat(3) + "| SELECT *\n".repeat(64) + "> more\n|   at f (a.js:1:1)"
  )
}

test "the marker starts an entry that a habit would hide, and only at a line's start" {
  expect_marked(
    """
      > INFO one
      > INFO two
      > INFO three
      > job 7
      | jobs: 2
      | Job 8
      |  job 9
      | \tjob 10
      | the job 11
      | \u{1B}[0m job 12
      | j\u{1B}[0mob 13
      > \u{1B}[0m\u{1B}[1;31mjob 14
      > INFO four
      """,
    marker: "job ",
  )
}

test "the marker starts an entry where another line was due" {
  before = each(
    "> Traceback (most recent call last):\n|   File \"a.py\", line 1, in f",
    "> ValueError: bad\n| During handling of the above exception, another exception occurred:",
    "> thread 'main' panicked at r.rs:1:63:",
    "> Jan 06, 2027 6:11:57 AM shop.Orders save",
    "> java.io.IOException: closed",
    "> /app/a.js:1",
  )
  expect_marked("{before}\n> INFO: saved\n|   detail", marker: "INFO:")
}

test "the marker ends a message at a line that's no text of it, even a frame" {
  line = each("[INFO] ran", "[shop] Error: not sent", "[eval]:1", "[signal received]")
  expect_marked(
    """
      > Error: not saved
      > more
      > {line}
      | \tat f (a.js:1:1)
      | Caused by: gone
      """,
    marker: "[",
  )
}

test "the marker ends a message at the source's own name, or past the 64 lines" {
  rest = "[shop] ran\n| \tat f (a.js:1:1)"
  expect_marked("> [shop] ran\n".repeat(4) + "> Error: not saved\n> {rest}", marker: "[")
  expect_marked("> Error: not saved\n" + "|\n".repeat(63) + "| {rest}", marker: "[")
  expect_marked("> Error: not saved\n" + "|\n".repeat(64) + "> {rest}", marker: "[")
}

test "the marker doesn't give way where no error line has come" {
  before =
    each("ERROR failed", "panic: gone", "/app/a.js:1", "thread 'main' panicked at r.rs:1:63:")
  expect_marked("> {before}\n> [name] is missing\n| \tat f (a.js:1:1)", marker: "[")
}

test "a signal with the marker only stays with a panic that's directly before it" {
  signal = each("[signal SIGSEGV]", "\u{1B}[31m[signal SIGSEGV]")
  for between in ["", "~\n", "| \tpanic: again\n"] {
    expect_marked("> panic: gone\n{between}| {signal}\n> {signal}", marker: "[")
  }

  for before in ["panic: gone\n|", "panic: gone\n| more", "fatal error: fault"] {
    expect_marked("> {before}\n> {signal}", marker: "[")
  }

  expect_marked("> panic: gone\n> [signals] are off", marker: "[")
}

test "a line with the marker may begin a message of its own" {
  expect_marked(
    """
      > Error: not saved
      > [shop] Error: not sent
      | more
      | \tat f (a.js:1:1)
      """,
    marker: "[",
  )
}

test "with the marker, a line that looks like a frame or closes brackets is an entry like any other" {
  (marker, line) = each(("[", "[signal received]"), ("}", "}"), ("-", "--- End of day"))
  expect_marked(
    """
      >     ERROR failed
      > {line}
      |   detail
      > java.io.IOException: closed
      > {line}
      > save(order)
      > {line}
      """,
    marker,
  )
}

test "a source learns from the lines that have the marker" {
  line = each("[shop] ran", "[signal received]")
  expect_marked("> {line}\n".repeat(3) + "> SELECT *", marker: "[")
  expect_marked("> {line}\n".repeat(4) + "| SELECT *", marker: "[")
}

test "a cause stays with its error, even if it begins with the marker" {
  cause = each(
    "[cause]: Error: gone",
    "Caused by: gone",
    "Wrapped by: gone",
    "Next RuntimeException: gone",
    "During handling of the above exception, another exception occurred:",
  )
  color = each("", "\u{1B}[31m")
  expect_marked(
    """
      > Error: not saved
      | more
      | {color}{cause}
      > {cause[..1]}x
      """,
    marker: cause[..1],
  )
}
