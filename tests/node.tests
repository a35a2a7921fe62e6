// Checks what Node prints for an error that nothing caught.

import /joiner { Joiner }
import ./helpers { expect_as_written, expect_marked }

test "a Node crash keeps the code that it quotes" {
  expect_marked("""
    > /app/index.js:12
    | throw new Error('not saved', \{ cause });
    | ^
    |
    | Error: not saved
    |     at save (/app/index.js:12:7) \{
    |   [cause]: TypeError: x is undefined
    |       at price (/app/index.js:3:1)
    | }
    |
    | Node.js v22.1.0
    > /app/notes.txt:12
    > restarting
    """)
}

test "Node's crash for a missing module is one event" {
  expect_marked("""
    > node:internal/modules/cjs/loader:1433
    |   throw err;
    |   ^
    |
    | Error: Cannot find module 'express'
    | Require stack:
    | - /app/server.js
    |     at Function._resolveFilename (node:internal/modules/cjs/loader:1430:15)
    |     at Object.<anonymous> (/app/server.js:1:1) \{
    |   code: 'MODULE_NOT_FOUND',
    |   requireStack: [ '/app/server.js' ]
    | }
    |
    | Node.js v22.23.2
    > restarting
    """)
}

test "an 'error' event that nothing handles keeps its cause" {
  expect_marked("""
    > node:events:497
    |       throw er; // Unhandled 'error' event
    |       ^
    |
    | Error: listen EADDRINUSE: address already in use :::3000
    |     at Server.setupListenHandle [as _listen2] (node:net:1940:16)
    | Emitted 'error' event on Server instance at:
    |     at emitErrorNT (node:net:1976:8) \{
    |   [cause]: 1
    | }
    |
    | Node.js v22.23.2
    > restarting
    """)
}

test "a crash in JSON.parse keeps the text that it quotes" {
  expect_marked("""
    > <anonymous_script>:1
    | <html>
    | ^
    |
    | SyntaxError: Unexpected token '<', "<html>" is not valid JSON
    |     at JSON.parse (<anonymous>)
    > restarting
    """)
}

test "a crash keeps an error that has no frames" {
  expect_marked(
    each("", "> INFO one\n> INFO two\n> INFO three\n") + """
      > /app/a.js:2
      |   if (err) throw err;
      |            ^
      |
      | [Error: ENOENT: no such file or directory, open '/nope'] \{
      |   code: 'ENOENT'
      | }
      |
      | Node.js v22.23.2
      > [Error: not part of the crash]
      """
  )
}

// What Node calls the code that threw.
table Script  | name: Str {
  file        | "/app/a.js"
  typed       | "/app/a.cts"
  markup      | "/app/a.tsx"
  command     | "/app/bin/www"
  url         | "file:///app/a.mts"
  eval_module | "file:///app/[eval1]"
  builtin     | "node:events"
  argument    | "[eval]"
  input       | "[stdin]"
  sandbox     | "evalmachine.<anonymous>"
  json        | "<anonymous_script>"
  older_json  | "undefined"
}

table Excerpt | text: Str {
  statement   | "throw error;\n^\n"
  call        | "save()\n^\n"
  indented    | "  throw error;\n  ^\n"
  json        | "\{\"id\":1,\n        \n"
}

table Thrown | text: Str {
  plain      | "TypeError: x is null\n    at f (/app/a.js:1:1)"
  two_lines  | "Error: not saved\nsecond line\n    at f (/app/a.js:1:1)"
  unusual    | "NotFound: no order\n    at f (/app/a.js:1:1)"
  // An error that has no frames is in brackets, and so may look like a header or a habit.
  frameless  | "[Error: ENOENT: no such file or directory, open '/nope']"
  typed      | "[TypeError: x is null]"
  coded      | "[Error [ERR_CLOSED]: not saved\nsecond line]"
  timed      | "[RangeError: 25:00:00 is no time]"
}

table Emitter | text: Str {
  nothing     | ""
  plain       | "\nEmitted 'error' event at:\n    at g (/app/a.js:2:1)"
  named       | "\nEmitted 'error' event on Socket instance at:\n    at g (/app/a.js:2:1)"
}

data Crash { script: Script, excerpt: Excerpt, thrown: Thrown, emitter: Emitter, has_cause: Bool }

fn Crash.text(self) -> Text {
  properties = if @has_cause { " \{\n  code: 'EPIPE',\n  [cause]: Error: gone\n}" } else { "" }
  "{@script.name}:12\n{@excerpt.text}\n{@thrown.text}{@emitter.text}{properties}\n\nNode.js v22.23.2\n"
}

test "each crash that Node prints is exactly one event" (crashes: List<Crash>) {
  entry =
    each("working\n", "10:00:00 working\n", "INFO working\n", "[shop] working\n", "shop: working\n")
  written = List.filled(4, "{entry}") + crashes.map(crash => crash.text()) + ["{entry}"]
  expect_as_written(written)
}

test "where a crash's error isn't due, a level in brackets starts an entry" {
  before = each(
    "> ERROR failed",
    "> java.io.IOException: closed",
    "> /app/a.js:1\n> INFO ran",
    "> /app/a.js:1\n| Error: not saved",
    "> /app/a.js:1\n| [TypeError: x is null]",
  )
  expect_marked("{before}\n> [Error: gone]")
  expect_marked("> /app/a.js:1\n> [Error] gone")
}

test "a crash's error is no longer due after a quiet period" {
  var joiner = Joiner.new(10_000, 1s)
  events = joiner.push("app", "/app/a.js:1\n", Moment.epoch())
    + joiner.push("app", "[Error: gone]\n", Moment.epoch() + 1s)
    + joiner.close("app")
  expect events.map(event => event.continues) == [none, none]
}

test "the text that a crash quotes may look like an error in brackets" {
  expect_marked("> <anonymous_script>:1\n| [TypeError: x]\n|  ^\n|\n| SyntaxError: bad")
}
