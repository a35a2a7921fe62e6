import /tests/helpers { expect_marked }

test "blank lines and closing brackets stay with the entry above" {
  expect_marked("""
    > settings: \{
    |   port: 80
    | }
    |
    > ready
    """)
}

test "a header that's padded by a space starts an entry, and an indented one doesn't" {
  expect_marked("""
    > ERROR failed
    >  INFO retrying
    > ERROR the child printed
    |   INFO started
    | \tINFO stopped
    """)
}

test "colors don't hide indentation or a header" {
  expect_marked("""
    > \u{1B}[31mfailed
    | \u{1B}[0m\u{1B}[1;31m  detail
    >  INFO retrying
    > \u{1B}[32m INFO ready
    """)
}

test "a cause stays with its error after a pause, and whatever its indentation" {
  expect_marked("""
    >     Error: no config
    ~
    | Caused by: no such file
    | caused by: no such folder
    > retrying
    """)
}

test "frames join even if they've lost their indentation, or the log begins among them" {
  expect_marked("""
    | \tat shop.Orders.save(Orders.java:41)
    | at shop.Main.main(Main.java:3)
    | ... 3 more
    > at noon (or later)
    > ... and more
    """)
}

test "an exception that explains nothing before it is an entry of its own" {
  expect_marked("""
    > listening on port 80
    > java.io.IOException: first
    | \tat shop.Main.main(Main.java:3)
    > java.io.IOException: second
    | \tat shop.Main.main(Main.java:4)
    > Error: third
    > Error: fourth
    > ERROR unrelated
    > Exception in thread "main" java.lang.AssertionError: expected
    | one but was two
    | \tat shop.Main.main(Main.java:5)
    > ERROR long ago
    ~
    > java.io.IOException: fifth
    ~
    > retrying
    """)
}

test "an exception joins a line that has a header or reports trouble" {
  (headline, exception) = each(
    ("INFO retrying", "java.io.IOException: reset"),
    ("could not save:", "TypeError: x is undefined"),
    ("Upload Failed", "Error [ERR_CLOSED]: closed"),
    ("[10:00:00 ERR] no order", "Error"),
    ("W0106 10:00:00.1 1 a.go:1] no order", "Error: gone"),
  )
  expect_marked("> {headline}\n| {exception}")
}

test "a message that no frame follows can't swallow the log" {
  expect_marked(
    "> java.io.IOException: reset\n" + "| working\n".repeat(64) + "> working\n> working"
  )
}

test "each word for trouble lets a traceback join" {
  word = each("error", "warning", "Fatal", "severe", "critical", "failed", "exception", "panicking")
  expect_marked("> the job said {word} today\n| Traceback (most recent call last):")
}
