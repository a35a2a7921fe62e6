// Checks that a line which begins with "at " is only a frame if a runtime could have printed it.

import ./helpers { events_of, expect_events, expect_marked, whole_texts }

test "a parser's place doesn't part an error from its exception" {
  expect_marked("""
    > INFO one
    > INFO two
    > INFO three
    > ERROR not parsed: Unexpected character
    |  at [Source: (String)"\{x}"; line: 1, column: 3]
    | com.fasterxml.jackson.core.JsonParseException: Unexpected character
    |  at [Source: (String)"\{x}"; line: 1, column: 3]
    |     at a.B.c(B.java:1)
    | Caused by: java.io.IOException: closed
    > INFO four
    """)
}

test "a parser's place doesn't end a message" {
  expect_marked("""
    > java.lang.RuntimeException: bad query
    |   at line 3
    | select 1
    |     at M.main(M.java:1)
    | Caused by: java.io.IOException: closed
    """)
}

test "the frames of each runtime show that the text before them is a message" {
  frame = each(
    "a.B.c(B.java:1)",
    "java.base/java.lang.Thread.sleep(Native Method)",
    "a.B.<init>(Unknown Source) ~[shop.jar:1.0]",
    "a.BTest.saves 2 orders(BTest.kt:12)",
    "Shop.Orders.Save(Int32 id) in C:\\my app\\Orders.cs:line 41",
    "Shop.Program.Main (System.String[] args) [0x00000] in <8f2c>:0",
    "(wrapper managed-to-native) System.Object.MemberwiseClone(object)",
    "lambda_method(Closure , Object )",
    "async Task Shop.Orders.Save(int id)",
    "f (/app/a.js:1:1)",
    "f2 (/my app/a.js:1:1) \{",
    "new Promise (<anonymous>)",
    "async Promise.all (index 0)",
    "get total [as total] (/app/a.js:1:1)",
    "#load (/app/a.js:1:1),",
    "[Symbol.iterator] (node:events:1:1)",
    "4711 (/app/bundle.js:1:1)",
    "async file:///app/a.mjs:1:1",
    "/my app/a.js:1:1",
    "node:events:1:1",
    "[eval]-wrapper:6:24",
    "<anonymous>",
    "native",
    "./src/main.rs:2:5",
  )
  expect_events(["Error: not saved\nmore\n    at {frame}\n"])
}

// What a message may say after "at ".
table Place | text: Str {
  line      | "line 3"
  column    | "line 3, column 5."
  in_file   | "line 3 of /app/orders.sql"
  position  | "position 22 (line 1 column 23)"
  numbers   | "3:5"
  quoted    | `or near "a.b(1)"`
  prose     | "least one order is required."
  jackson   | `[Source: (String)"{"a.b":1}"; line: 1, column: 3] (through reference chain: a.B["c"])`
  no_source | "[No location information]"
  woodstox  | "[row,col \{unknown-source}]: [1,1]"
}

table Margin | text: Str {
  flat       | ""
  space      | " "
  tab        | "\t"
}

table Phrase | text: Str {
  calm       | "INFO ran"
  trouble    | "ERROR not parsed"
  prose      | "select 1"
  exception  | "java.io.IOException: closed"
  error      | "Error: not saved"
  script     | "/app/a.js:1"
  traceback  | "Traceback (most recent call last):"
  rust_panic | "thread 'main' panicked at r.rs:1:63:"
  frame      | "    at a.B.c(B.java:1)"
  cause      | "Caused by: gone"
}

type Line = place(Margin, Place) | other(Phrase)
type Lines = List<Line> where it.size <= 24

// The size of each event, if the places follow this word.
fn sizes(lines: [Line], word: Str) -> List<Int> {
  texts = lines.map(line => match line {
    :place(margin, place) => "{margin.text}{word} {place.text}\n"
    :other(phrase) => "{phrase.text}\n"
  })

  whole_texts(events_of(texts.join(""), 100_000, 100_000)).map(text => text.size)
}

test "wherever a message's text comes, it's grouped the same with 'at' as with 'on'" (
  lines: Lines,
) {
  expect sizes(lines, "at") == sizes(lines, "on")
}

test "text that's like code passes for a frame, and a frame with a value in its name for text" {
  expect_marked("> Error: bad\n|   at {each("path $.total", "EOF")}\n> more\n|   at f (a.js:1:1)")
  expect_marked("> Error: bad\n> more\n|   at step 2 (a.js:1:1)")
}
