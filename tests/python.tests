// Checks the ways that Python prints an exception and those that are chained to it.

import /src/reader { Reader }
import ./helpers { expect_as_written, expect_marked }

const during = "During handling of the above exception, another exception occurred:"

test "a Python traceback keeps its last line, and the tracebacks that are chained to it" {
  expect_marked("""
    > ERROR:shop:order 7 was not saved
    | Traceback (most recent call last):
    |   File "shop.py", line 3, in save
    |     raise TimeoutError
    | socket.timeout: timed out
    |
    | During handling of the above exception, another exception occurred:
    |
    | Traceback (most recent call last):
    |   File "shop.py", line 5, in save
    |     prices[sku]
    |     ~~~~~~^^^^^
    ~
    | KeyError: 'a'
    |
    | The above exception was the direct cause of the following exception:
    |
    | shop.OrderError: not saved
    > INFO:shop:next order
    """)
}

test "a Python crash doesn't hide in the calm line before it" {
  expect_marked("""
    > INFO:shop:listening
    > Traceback (most recent call last):
    |   File "shop.py", line 9, in <module>
    | KeyboardInterrupt
    > restarting
    > Exception in thread Thread-1 (work):
    | Traceback (most recent call last):
    |   File "shop.py", line 2, in work
    | json.decoder.JSONDecodeError: empty
    > restarting
    """)
}

test "a log that begins inside a traceback keeps the rest of it together" {
  expect_marked("""
    |   File "shop.py", line 3, in save
    |     prices[sku]
    |   File "shop.py", line 9, in price
    """)
}

test "a Python message of several lines keeps the traceback that's chained to it" {
  expect_marked("""
    > Traceback (most recent call last):
    |   File "a.py", line 5, in f
    | ValueError: 2 problems
    | name
    |   field required
    |
    | The above exception was the direct cause of the following exception:
    |
    | Traceback (most recent call last):
    |   File "a.py", line 7, in g
    | RuntimeError: outer
    > ready
    """)
}

test "an exception group is a traceback, though it's indented" {
  group = """
    |   | ExceptionGroup: many (1 sub-exception)
    |   +-+---------------- 1 ----------------
    |     | ValueError: 1
    |     +------------------------------------
    """
  expect_marked("""
    > listening
    >   + Exception Group Traceback (most recent call last):
    {group}
    > ERROR:root:not saved
    |   + Exception Group Traceback (most recent call last):
    {group}
    > Traceback (most recent call last):
    |   File "a.py", line 1, in <module>
    | ZeroDivisionError: division by zero
    """)
}

test "an exception from a pool of processes is one event with its cause" {
  expect_marked("""
    > ERROR:root:job failed
    | concurrent.futures.process._RemoteTraceback:
    | \"\"\"
    | Traceback (most recent call last):
    |   File "a.py", line 2, in f
    | ValueError: x
    | \"\"\"
    |
    | The above exception was the direct cause of the following exception:
    |
    | Traceback (most recent call last):
    |   File "a.py", line 5, in <module>
    | ValueError: x
    > ready
    """)
}

test "a chained exception needs neither a traceback nor a usual name" {
  expect_marked("> ZeroDivisionError: division by zero\n|\n| {during}\n|\n| Gone: b\n> ready")
}

test "a chain of more than 64 exceptions is one event" {
  rest = " Traceback (most recent call last):\n|   File \"a.py\", line 4\n| Busy: try again\n"
  expect_marked(">" + rest + "|\n| {during}\n|\n|{rest}".repeat(70) + "> ready")
}

test "a syntax error in the main script starts an entry, or joins one that reports trouble" {
  expect_marked("""
    > 2027-01-06 10:00:00 INFO starting worker
    >   File "/app/s.py", line 1
    |     print("a"
    |          ^
    | SyntaxError: '(' was never closed
    > 2027-01-06 10:00:01 ERROR worker failed
    |   File "/app/s.py", line 2
    |     x = 1
    | IndentationError: unexpected indent
    > 2027-01-06 10:00:02 INFO restarting
    """)
}

test "a syntax error's place is a frame inside a traceback, and begins another after it" {
  expect_marked("""
    > Traceback (most recent call last):
    |   File "/app/m.py", line 1, in <module>
    |     import s
    |   File "/app/s.py", line 1
    |     print("a"
    |          ^
    | SyntaxError: '(' was never closed
    >   File "/app/s.py", line 1
    |     print("a"
    |          ^
    | SyntaxError: '(' was never closed
    > ready
    """)
}

const syntax_place = `  File "s.py", line 12`

test "a syntax error's place may have any path, and may end with CR LF" {
  place = each(`  File "<string>", line 1`, `  File "a "b", c.py", line 1`, "{syntax_place}\r")
  expect Reader.new([]).read("{place}\n").verdict == :starts
}

test "a line that's only like a syntax error's place is a frame" {
  line = each(
    ` File "s.py", line 12`,
    `   File "s.py", line 12`,
    "\tFile \"s.py\", line 12",
    `  File "s.py", line 12, in f2`,
    `  File "s.py", line 12:`,
    `  File "s.py", line`,
    `  File "s.py", row 12`,
    `  File ", line 12`,
  )
  expect_marked("> ready\n| {line}\n> SyntaxError: bad")
}

test "a syntax error's place is a frame in a traceback whose first line wasn't seen" {
  expect_marked(
    each("", "> INFO:shop:Traceback (most recent call last):\n")
      + "|   File \"m.py\", line 1, in <module>\n|     import s\n| {syntax_place}"
  )
}

test "a pause doesn't end a traceback, but parts a syntax error from anything else" {
  frame = `  File "m.py", line 1, in <module>`
  error = "{syntax_place}\n~\n| SyntaxError: bad"
  expect_marked("> Traceback (most recent call last):\n| {frame}\n~\n| {error}")
  expect_marked("> Stack (most recent call last):\n| {frame}\n~\n> {error}")
  expect_marked("> ERROR long ago\n~\n> {error}")
}

test "a syntax error doesn't hide in a trace of another kind, or after a quoted traceback" {
  before = each(
    "> thread 'main' panicked at r.rs:1:63:\n|",
    "> java.io.IOException: closed\n| \tat a.B.c(B.java:1)",
    "> INFO it said\n|   Traceback (most recent call last):\n|   {syntax_place}\n|   KeyError: 1",
    "> Error: first\n> retrying",
  )
  expect_marked("{before}\n> {syntax_place}\n| SyntaxError: bad")
}

table Link | text: Str {
  context  | "\nDuring handling of the above exception, another exception occurred:\n\n"
  cause    | "\nThe above exception was the direct cause of the following exception:\n\n"
}

table LastLine | text: Str {
  builtin      | "ValueError: bad\n"
  qualified    | "json.decoder.JSONDecodeError: empty\n"
  unusual      | "socket.timeout: timed out\n"
  no_message   | "KeyboardInterrupt\n"
}

// What follows the place of code that doesn't compile.
table Syntax  | text: Str {
  marked      | "    print(1\n         ^\nSyntaxError: '(' was never closed\n"
  unmarked    | "    x = 1\nIndentationError: unexpected indent\n"
  blank       | "    \n    ^\nSyntaxError: unexpected EOF while parsing\n"
  unquoted    | "SyntaxError: 'return' outside function\n"
  like_header | "    DEBUG = True\nTabError: inconsistent use of tabs and spaces in indentation\n"
}

// How one exception is printed. A remote one is quoted from another process.
type Raised =
  | plain(LastLine)
  | group(LastLine)
  | remote(LastLine)
  | bad_script(Syntax)
  | bad_import(Syntax)

// One that's chained may have no traceback.
type Chained = raised(Raised) | untraced(LastLine) | untraced_group

// The message before a link may have several lines.
data Step { has_more_message: Bool, link: Link, next: Chained }

type Steps = List<Step> where it.size <= 3
data Failure { is_logged: Bool, first: Raised, retries: Bool, steps: Steps, then_works: Bool }

// Two are enough to meet, and their headers are too few to teach a habit.
type Failures = List<Failure> where it.size <= 2

fn traceback(last: LastLine) -> Text {
  "Traceback (most recent call last):\n  File \"a.py\", line 1\n    save()\n{last.text}"
}

fn syntax_error(syntax: Syntax) -> Text { "  File \"s.py\", line 12\n{syntax.text}" }

fn group_body(member: LastLine) -> Text {
  "  | ExceptionGroup: many (1 sub-exception)\n  +-+---------------- 1 ----------------\n"
    + traceback(member).lines().map(line => "    | {line}\n").join("")
    + "    +------------------------------------\n"
}

fn Raised.text(self) -> Text {
  match self {
    :plain(last) => traceback(last)
    :group(member) =>
      "  + Exception Group Traceback (most recent call last):\n  |   File \"a.py\", line 1\n"
        + group_body(member)
    :remote(last) => "multiprocessing.pool.RemoteTraceback: \n\"\"\"\n{traceback(last)}\"\"\"\n"
      + Link.cause.text
      + traceback(last)
    :bad_script(syntax) => syntax_error(syntax)
    :bad_import(syntax) =>
      "Traceback (most recent call last):\n  File \"a.py\", line 1, in <module>\n    import s\n"
        + syntax_error(syntax)
  }
}

fn Failure.text(self) -> Text {
  var text = (if @is_logged { "10:00:01 ERROR not saved\n" } else { "" }) + @first.text()
  if @retries { text += (Link.context.text + traceback(:unusual)).repeat(65) }
  for step in @steps {
    if step.has_more_message and not text.ends_with("-\n") { text += "second line\n" }
    text += step.link.text + match step.next {
      :raised(raised) => raised.text()
      :untraced(last) => "{last.text}"
      :untraced_group => group_body(:builtin)
    }
  }

  text
}

test "each failure that Python prints is exactly one event" (has_habit: Bool, failures: Failures) {
  entry = if has_habit { "10:00:00 working\n" } else { "working\n" }
  var written = List.filled(3, "{entry}")
  for failure in failures {
    written.push(failure.text())
    if failure.then_works { written.push(entry) }
  }

  expect_as_written(written)
}
