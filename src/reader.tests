// Checks a log in which each line that starts an entry is marked "> ", and any other "| ".
fn expect_entries(marked_log: Str) {
  var reader = Reader.new(), judged = List<Text>()
  for marked in marked_log.lines() {
    line = marked[min(2, marked.size)..]
    mark = if reader.read("{line}\n") is :starts { ">" } else { "|" }
    judged.push("{mark} {line}".trim_end())
  }

  expect judged == marked_log.lines().map(line => "{line}")
}

test "blank lines and closing brackets stay with the entry above" {
  expect_entries("""
    > settings: \{
    |   port: 80
    | }
    |
    > ready
    """)
}

test "a header that's padded by a space starts an entry, and an indented one doesn't" {
  expect_entries("""
    > ERROR failed
    >  INFO retrying
    > ERROR the child printed
    |   INFO started
    | \tINFO stopped
    """)
}

test "colors don't hide indentation or a header" {
  expect_entries("""
    > \u{1B}[31mfailed
    | \u{1B}[0m\u{1B}[1;31m  detail
    >  INFO retrying
    > \u{1B}[32m INFO ready
    """)
}
