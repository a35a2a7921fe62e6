// Checks that a line which begins with "at " is only a frame if a runtime could have printed it.

import ./helpers { expect_marked }

test "a parser's place doesn't part an error from its exception" {
  expect_marked("""
    > INFO one
    > INFO two
    > INFO three
    > ERROR not parsed: Unexpected character
    |  at [Source: (String)"\{x}"; line: 1, column: 3]
    | com.fasterxml.jackson.core.JsonParseException: Unexpected character
    |  at [Source: (String)"\{x}"; line: 1, column: 3]
    |     at a.B.c(B.java:1)
    | Caused by: java.io.IOException: closed
    > INFO four
    """)
}

test "a parser's place doesn't end a message" {
  expect_marked("""
    > java.lang.RuntimeException: bad query
    |   at line 3
    | select 1
    |     at M.main(M.java:1)
    | Caused by: java.io.IOException: closed
    """)
}
