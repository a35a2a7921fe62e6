import /tests/helpers { expect_marked }

test "blank lines and closing brackets stay with the entry above" {
  expect_marked("""
    > settings: \{
    |   port: 80
    | }
    |
    > ready
    """)
}

test "a header that's padded by a space starts an entry, and an indented one doesn't" {
  expect_marked("""
    > ERROR failed
    >  INFO retrying
    > ERROR the child printed
    |   INFO started
    | \tINFO stopped
    """)
}

test "colors don't hide indentation or a header" {
  expect_marked("""
    > \u{1B}[31mfailed
    | \u{1B}[0m\u{1B}[1;31m  detail
    >  INFO retrying
    > \u{1B}[32m INFO ready
    """)
}

test "a Java trace and its causes join the line that they explain" {
  expect_marked("""
    > 2027-01-06 10:00:00 ERROR order 7 was not saved
    |
    | java.lang.IllegalStateException: could not execute
    | \tat shop.Orders.save(Orders.java:41)
    | \tSuppressed: java.io.IOException: closed
    | \t\t... 1 more
    | Caused by: org.postgresql.util.PSQLException: ERROR: duplicate key
    |   Detail: id 7 exists.
    | Hint: use another.
    | \tat org.postgresql.Query.run(Query.java:2)
    | \t... 12 common frames omitted
    > shutting down
    """)
}

test "a cause stays with its error after a pause, and whatever its indentation" {
  expect_marked("""
    >     Error: no config
    ~
    | Caused by: no such file
    | caused by: no such folder
    > retrying
    """)
}

test "frames join even if they've lost their indentation, or the log begins among them" {
  expect_marked("""
    | \tat shop.Orders.save(Orders.java:41)
    | at shop.Main.main(Main.java:3)
    | ... 3 more
    > at noon (or later)
    > ... and more
    """)
}

test "an exception that explains nothing before it is an entry of its own" {
  expect_marked("""
    > listening on port 80
    > java.io.IOException: first
    | \tat shop.Main.main(Main.java:3)
    > java.io.IOException: second
    | \tat shop.Main.main(Main.java:4)
    > Error: third
    > Error: fourth
    > ERROR unrelated
    > Exception in thread "main" java.lang.AssertionError: expected
    | one but was two
    | \tat shop.Main.main(Main.java:5)
    > ERROR long ago
    ~
    > java.io.IOException: fifth
    ~
    > retrying
    """)
}

test "an exception joins a line that has a header or reports trouble" {
  (headline, exception) = each(
    ("INFO retrying", "java.io.IOException: reset"),
    ("could not save:", "TypeError: x is undefined"),
    ("Upload Failed", "Error [ERR_CLOSED]: closed"),
    ("[10:00:00 ERR] no order", "Error"),
    ("W0106 10:00:00.1 1 a.go:1] no order", "Error: gone"),
  )
  expect_marked("> {headline}\n| {exception}")
}

test ".NET's inner exceptions stay with the outer one" {
  expect_marked("""
    > Unhandled exception. System.AggregateException: One or more errors occurred.
    |  ---> System.Data.SqlException (0x80131904): timeout
    |    at Shop.Orders.Save() in /app/Orders.cs:line 41
    |    --- End of inner exception stack trace ---
    | --- End of stack trace from previous location ---
    |    at Shop.Program.Main()
    > restarting
    """)
}

test "PHP's numbered frames join, but only in a trace" {
  expect_marked("""
    > #1 building
    > #2 building
    > [06-Jan-2027 10:00:00 UTC] PHP Fatal error:  Uncaught PDOException: gone in /app/db.php:3
    | Stack trace:
    | #0 \{main}
    |
    | Next App\\OrderException: not saved in /app/order.php:9
    | Stack trace:
    | #0 /app/index.php(5): save()
    |   thrown in /app/order.php on line 9
    > Next order
    """)
}

test "a message that no frame follows can't swallow the log" {
  expect_marked(
    "> java.io.IOException: reset\n" + "| working\n".repeat(64) + "> working\n> working"
  )
}

test "a Python traceback keeps its last line, and the tracebacks that are chained to it" {
  expect_marked("""
    > ERROR:shop:order 7 was not saved
    | Traceback (most recent call last):
    |   File "shop.py", line 3, in save
    |     raise TimeoutError
    | socket.timeout: timed out
    |
    | During handling of the above exception, another exception occurred:
    |
    | Traceback (most recent call last):
    |   File "shop.py", line 5, in save
    |     prices[sku]
    |     ~~~~~~^^^^^
    ~
    | KeyError: 'a'
    |
    | The above exception was the direct cause of the following exception:
    |
    | shop.OrderError: not saved
    > INFO:shop:next order
    """)
}

test "a Python crash doesn't hide in the calm line before it" {
  expect_marked("""
    > INFO:shop:listening
    > Traceback (most recent call last):
    |   File "shop.py", line 9, in <module>
    | KeyboardInterrupt
    > restarting
    > Exception in thread Thread-1 (work):
    | Traceback (most recent call last):
    |   File "shop.py", line 2, in work
    | json.decoder.JSONDecodeError: empty
    > restarting
    """)
}

test "a log that begins inside a traceback keeps the rest of it together" {
  expect_marked("""
    |   File "shop.py", line 3, in save
    |     prices[sku]
    |   File "shop.py", line 9, in price
    """)
}

const syntax_place = `  File "s.py", line 12`

test "a syntax error's place may have any path, and may end with CR LF" {
  place = each(`  File "<string>", line 1`, `  File "a "b", c.py", line 1`, "{syntax_place}\r")
  expect Reader.new([]).read("{place}\n").verdict == :starts
}

test "a line that's only like a syntax error's place is a frame" {
  line = each(
    ` File "s.py", line 12`,
    `   File "s.py", line 12`,
    "\tFile \"s.py\", line 12",
    `  File "s.py", line 12, in f2`,
    `  File "s.py", line 12:`,
    `  File "s.py", line`,
    `  File "s.py", row 12`,
    `  File ", line 12`,
  )
  expect_marked("> ready\n| {line}\n> SyntaxError: bad")
}

test "a syntax error's place is a frame in a traceback whose first line wasn't seen" {
  expect_marked(
    each("", "> INFO:shop:Traceback (most recent call last):\n")
      + "|   File \"m.py\", line 1, in <module>\n|     import s\n| {syntax_place}"
  )
}

test "a pause doesn't end a traceback, but parts a syntax error from anything else" {
  frame = `  File "m.py", line 1, in <module>`
  error = "{syntax_place}\n~\n| SyntaxError: bad"
  expect_marked("> Traceback (most recent call last):\n| {frame}\n~\n| {error}")
  expect_marked("> Stack (most recent call last):\n| {frame}\n~\n> {error}")
  expect_marked("> ERROR long ago\n~\n> {error}")
}

test "a syntax error doesn't hide in a trace of another kind, or after a quoted traceback" {
  before = each(
    "> thread 'main' panicked at r.rs:1:63:\n|",
    "> java.io.IOException: closed\n| \tat a.B.c(B.java:1)",
    "> INFO it said\n|   Traceback (most recent call last):\n|   {syntax_place}\n|   KeyError: 1",
    "> Error: first\n> retrying",
  )
  expect_marked("{before}\n> {syntax_place}\n| SyntaxError: bad")
}

test "a Go panic keeps every goroutine" {
  expect_marked("""
    > 2027/01/06 10:00:00 listening
    > panic: runtime error: invalid memory address or nil pointer dereference
    | [signal SIGSEGV: segmentation violation code=0x1 addr=0x0 pc=0x47]
    |
    | goroutine 1 [running]:
    | main.(*Shop).save(0x0, \{0x4b, 0x1})
    | \t/app/main.go:12 +0x1d
    |
    | goroutine 6 [chan receive, 2 minutes]:
    | main.work(...)
    | \t/app/main.go:20
    | created by main.main in goroutine 1
    | \t/app/main.go:7 +0x25
    | exit status 2
    > restarting (1 of 3)
    > main.main()
    """)
}

test "a Rust panic keeps its message and backtrace" {
  expect_marked("""
    > thread 'main' panicked at src/main.rs:2:5:
    | assertion `left == right` failed
    |   left: 1
    | stack backtrace:
    |    0: rust_begin_unwind
    |              at /rustc/library/std/src/panicking.rs:645:5
    | note: Some details are omitted, run with `RUST_BACKTRACE=full` for a verbose backtrace.
    > thread 'worker' panicked at src/main.rs:9:5:
    | no order
    > restarting
    > Error: no config
    |
    | Caused by:
    |     no such file
    > restarting
    """)
}

test "a header that comes after a pause isn't a panic's message" {
  expect_marked("> thread 'main' panicked at r.rs:1:63:\n~\n> ERROR: no database")
}

test "a Node crash keeps the code that it quotes" {
  expect_marked("""
    > /app/index.js:12
    | throw new Error('not saved', \{ cause });
    | ^
    |
    | Error: not saved
    |     at save (/app/index.js:12:7) \{
    |   [cause]: TypeError: x is undefined
    |       at price (/app/index.js:3:1)
    | }
    |
    | Node.js v22.1.0
    > /app/notes.txt:12
    > restarting
    """)
}

test "once a source has a habit, a line without it is more of the message" {
  (prefix, needed) = each(
    ("2027-01-06 10:00:00", 3),
    ("ts=1", 3),
    ("INFO", 3),
    ("shop 10:00:00", 3),
    ("shop:", 4),
    ("web_1 |", 4),
    ("[shop]", 4),
    ("1800000000.25", 4),
  )
  entry = "> {prefix} ran\n"
  expect_marked(entry.repeat(needed - 1) + "> SELECT *")
  expect_marked(entry.repeat(needed) + "| SELECT *\n| FROM orders\n" + entry)
}

test "repeated words aren't a habit, and nor are a few warnings among them" {
  expect_marked("> Copying a file\n".repeat(20) + "> Done")
  expect_marked("> Copying\n> Copying\n> WARNING: slow\n".repeat(8) + "> Done")
}

test "timestamps are learned even if every message has several lines" {
  expect_marked(
    "> 10:00:00 ran\n> SELECT *\n> FROM orders\n".repeat(2)
      + "> 10:00:00 ran\n| SELECT *\n| FROM orders\n".repeat(20)
  )
}

test "a header starts an entry whatever the habit" {
  expect_marked("> shop: ran\n".repeat(8) + "> 10:00:00 ran\n> WARNING: slow")
}

test "a source's own opening ends an exception's message, and an exception joins it" {
  expect_marked("> [shop] retrying\n".repeat(4) + "| java.io.IOException: reset\n> [shop] done")
}

test "a habit keeps an unmarked trace together" {
  expect_marked(
    "> 10:00:00 ran\n".repeat(3) + """
      | main.save
      | \t/app/main.go:12
      | app/models/order.rb:3:in 'save'
      > 10:00:01 ran
      """
  )
}

test "a second way of starting an entry is learned from pauses" {
  habit = "> 10:00:00 ran\n".repeat(3)
  expect_marked(habit + "~\n> printed\n" + habit + "| printed")
  expect_marked(habit + "~\n> printed\n~\n|\n> printed\n" + habit + "> printed\n| [1, 2]")
}

test "a busy source that changes its format is learned again" {
  line = each("shop: ran", "#1 ran")
  expect_marked(
    "> 10:00:00 ran\n".repeat(16) + "| {line}\n".repeat(64) + "> {line}\n".repeat(4) + "| SELECT *"
  )
}

test "an old habit fades" {
  expect_marked("> shop: ran\n".repeat(4) + "~\n> one\n~\n> two\n> [1, 2]")
  expect_marked("> 10:00:00 ran\n".repeat(3) + "~\n> printed\n".repeat(14) + "> [1, 2]")
}

test "a level needs over half of the entries to be a habit, and a label three quarters" {
  expect_marked("> printed\n".repeat(2) + "> INFO ran\n".repeat(3) + "| SELECT *")
  expect_marked("> printed\n".repeat(3) + "> INFO ran\n".repeat(3) + "> SELECT *")
  expect_marked("> printed\n".repeat(2) + "> shop: ran\n".repeat(6) + "| SELECT *")
  expect_marked("> printed\n".repeat(2) + "> shop: ran\n".repeat(5) + "> SELECT *")
}

test "a habit is still known after 16 entries" {
  expect_marked("> 10:00:00 ran\n".repeat(3) + "~\n> printed\n".repeat(13) + "| [1, 2]")
}

test "each word for trouble lets a traceback join" {
  word = each("error", "warning", "Fatal", "severe", "critical", "failed", "exception", "panicking")
  expect_marked("> the job said {word} today\n| Traceback (most recent call last):")
}

test "the frames of a long trace don't count as guesses" {
  expect_marked(
    "> 10:00:00 ran\n".repeat(3)
      + "> panic: gone\n| goroutine 1 [running]:\n"
      + "| main.work()\n".repeat(64)
      + "| more"
  )
}

test "text that a habit joins is no error line" {
  expect_marked(
    "> 10:00:00 ran\n".repeat(3) + "| SELECT *\n".repeat(64) + "> more\n|   at f (a.js:1:1)"
  )
}

test "the marker starts an entry that a habit would hide, and only at a line's start" {
  expect_marked(
    """
      > INFO one
      > INFO two
      > INFO three
      > job 7
      | jobs: 2
      | Job 8
      |  job 9
      | \tjob 10
      | the job 11
      | \u{1B}[0m job 12
      | j\u{1B}[0mob 13
      > \u{1B}[0m\u{1B}[1;31mjob 14
      > INFO four
      """,
    marker: "job ",
  )
}

test "the marker starts an entry where another line was due" {
  before = each(
    "> Traceback (most recent call last):\n|   File \"a.py\", line 1, in f",
    "> ValueError: bad\n| During handling of the above exception, another exception occurred:",
    "> thread 'main' panicked at r.rs:1:63:",
    "> Jan 06, 2027 6:11:57 AM shop.Orders save",
    "> java.io.IOException: closed",
    "> /app/a.js:1",
  )
  expect_marked("{before}\n> INFO: saved\n|   detail", marker: "INFO:")
}

test "the marker ends a message at a line that's no text of it, even a frame" {
  line = each("[INFO] ran", "[shop] Error: not sent", "[eval]:1", "[signal received]")
  expect_marked(
    """
      > Error: not saved
      > more
      > {line}
      | \tat f (a.js:1:1)
      | Caused by: gone
      """,
    marker: "[",
  )
}

test "the marker ends a message at the source's own name, or past the 64 lines" {
  rest = "[shop] ran\n| \tat f (a.js:1:1)"
  expect_marked("> [shop] ran\n".repeat(4) + "> Error: not saved\n> {rest}", marker: "[")
  expect_marked("> Error: not saved\n" + "|\n".repeat(63) + "| {rest}", marker: "[")
  expect_marked("> Error: not saved\n" + "|\n".repeat(64) + "> {rest}", marker: "[")
}

test "the marker doesn't give way where no error line has come" {
  before =
    each("ERROR failed", "panic: gone", "/app/a.js:1", "thread 'main' panicked at r.rs:1:63:")
  expect_marked("> {before}\n> [name] is missing\n| \tat f (a.js:1:1)", marker: "[")
}

test "a signal with the marker only stays with a panic that's directly before it" {
  signal = each("[signal SIGSEGV]", "\u{1B}[31m[signal SIGSEGV]")
  for between in ["", "~\n", "| \tpanic: again\n"] {
    expect_marked("> panic: gone\n{between}| {signal}\n> {signal}", marker: "[")
  }

  for before in ["panic: gone\n|", "panic: gone\n| more", "fatal error: fault"] {
    expect_marked("> {before}\n> {signal}", marker: "[")
  }

  expect_marked("> panic: gone\n> [signals] are off", marker: "[")
}

test "a line with the marker may begin a message of its own" {
  expect_marked(
    """
      > Error: not saved
      > [shop] Error: not sent
      | more
      | \tat f (a.js:1:1)
      """,
    marker: "[",
  )
}

test "with the marker, a line that looks like a frame or closes brackets is an entry like any other" {
  (marker, line) = each(("[", "[signal received]"), ("}", "}"), ("-", "--- End of day"))
  expect_marked(
    """
      >     ERROR failed
      > {line}
      |   detail
      > java.io.IOException: closed
      > {line}
      > save(order)
      > {line}
      """,
    marker,
  )
}

test "a source learns from the lines that have the marker" {
  line = each("[shop] ran", "[signal received]")
  expect_marked("> {line}\n".repeat(3) + "> SELECT *", marker: "[")
  expect_marked("> {line}\n".repeat(4) + "| SELECT *", marker: "[")
}

test "a cause stays with its error, even if it begins with the marker" {
  cause = each(
    "[cause]: Error: gone",
    "Caused by: gone",
    "Wrapped by: gone",
    "Next RuntimeException: gone",
    "During handling of the above exception, another exception occurred:",
  )
  color = each("", "\u{1B}[31m")
  expect_marked(
    """
      > Error: not saved
      | more
      | {color}{cause}
      > {cause[..1]}x
      """,
    marker: cause[..1],
  )
}
