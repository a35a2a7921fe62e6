// Checks sample logs of containers and syslog from a collector's side.

import /joiner { Joiner }
import /src/event { Ending, Event }
import ./helpers { at, play }

// Writes T1 to T7 out as times.
fn dated(text: Str) -> Text {
  var result = copy text
  for n in 1..=7 { result = result.replace("T{n}", "2027-01-06T10:00:0{n}Z") }
  result
}

fn wrapped(wrapping: Str, size_limit: Int = 256 * 1024) -> Joiner {
  var joiner = Joiner.new(size_limit, 1s)
  joiner.set_wrapping("app", wrapping) catch e { panic("refused: {e}") }
  joiner
}

// An event's stream, stamp, text and ending.
type Seen = (Text, Text, Text, Ending)

fn expect_seen(events: [Event], expected: [Seen]) {
  expect events.all(event => event.source.utf8() == "app")
  expect events.map(
    event => (
      event.stream.utf8_lossy(),
      event.stamp.utf8_lossy(),
      event.bytes.utf8_lossy(),
      event.ending,
    )
  ) == expected.map(((stream, stamp, text, ending)) => (stream, dated(stamp), dated(text), ending))
}

// Pushes a log to a new source, all at one time, and closes it.
fn expect_log(wrapping: Str, log: Str, expected: [Seen]) {
  for chunk_size in [1, 7, 1_000_000] {
    var joiner = wrapped(wrapping)
    expect_seen(play(edit joiner, "app", dated(log), chunk_size), expected)
  }
}

test "cri, with a request logged in the middle of a crash" {
  log = """
    T1 stderr F java.io.IOException: closed
    T2 stdout F INFO served
    T3 stderr F     at a.B.c(B.java:1)
    T4 stderr P Caused
    T5 stdout F INFO served again
    T6 stderr F  by: disk full
    T7 stderr F

    """
  crash = "java.io.IOException: closed\n    at a.B.c(B.java:1)\nCaused by: disk full\n\n"
  expect_log("cri", log, [
    ("stdout", "T2", "INFO served\n", :next_entry),
    ("stdout", "T5", "INFO served again\n", :closed),
    ("stderr", "T1", crash, :closed),
  ])
}

test "docker, with a last line that's cut short" {
  log = [
    `{"log":"Traceback (most recent call last):\n","stream":"stderr","time":"T1"}`,
    `{"time":"T2","attrs":{"log":"x"},"stream":"stderr","log":"  File \"a.py\", line 1, in \u003cmodule\u003e\n"}`,
    `{"log":"KeyError: ","stream":"stderr","time":"T3"}`,
    `{"log":"'\u00e9\ud83d\ude00'\n","stream":"stderr","time":"T4"}`,
    `{"log":"cut sh`,
  ].join("\n")
  crash =
    "Traceback (most recent call last):\n  File \"a.py\", line 1, in <module>\nKeyError: 'é😀'\n"
  expect_log("docker", log, [("stderr", "T1", crash, :closed), ("", "", `{"log":"cut sh`, :closed)])
}

test "syslog, with two processes of one program" {
  log = """
    Jan  6 10:00:01 web1 shop[412]: ERROR not saved
    Jan  6 10:00:02 web1 shop[413]: INFO order #012 saved
    -- MARK --
    Jan 06 10:00:03 web1 shop[412]: java.io.IOException: closed
    T4 web1 shop[412]: #011at a.B.c(B.java:1)

    """
  crash = "ERROR not saved\njava.io.IOException: closed\n\tat a.B.c(B.java:1)\n"
  expect_log("syslog", log, [
    ("web1 shop[413]", "Jan  6 10:00:02", "INFO order #012 saved\n", :closed),
    ("", "", "-- MARK --\n", :closed),
    ("web1 shop[412]", "Jan  6 10:00:01", crash, :closed),
  ])
}

test "a tick or a push ends the events of the quiet streams" {
  var joiner = wrapped("cri")
  expect joiner.push("app", dated("T1 stderr F ERROR one\n"), at(0)) == []
  expect joiner.push("app", dated("T2 stdout F INFO two\n"), at(900)) == []
  first = joiner.tick(at(1000))
  expect_seen(first, [("stderr", "T1", "ERROR one\n", :quiet)])

  expect joiner.push("app", "", at(2000)) == []
  second = joiner.push("app", dated("T3 stderr F Caused by: late\n"), at(2000))
  expect_seen(second, [("stdout", "T2", "INFO two\n", :quiet)])

  third = joiner.close("app")
  expect_seen(third, [("stderr", "T3", "Caused by: late\n", :closed)])
  expect third[0].continues == first[0].id
}

test "the size limit counts only text, and every piece has the first's stamp" {
  var joiner = wrapped("cri", 16)
  log = dated("T1 stderr F ERROR one\nT2 stderr F   two\nT3 stderr F   three\n")
  events = joiner.push("app", log, at(0)) + joiner.close("app")
  expect_seen(events, [
    ("stderr", "T1", "ERROR one\n  two\n", :size_limit),
    ("stderr", "T1", "  three\n", :closed),
  ])
  expect events.map(event => (event.id, event.piece)) == [(1, 1), (1, 2)]
}

test "text for a 257th stream closes the one whose latest text is earliest" {
  var joiner = wrapped("syslog")
  for n in 1..=256 {
    expect joiner.push("app", dated("T1 h p[{n}]: INFO up\n"), at(0)) == []
  }

  expect joiner.push("app", dated("T2 h p[1]:   more\n"), at(0)) == []
  expect_seen(joiner.push("app", dated("T3 h p[257]: INFO up\n"), at(0)), [
    ("h p[2]", "T1", "INFO up\n", :closed),
  ])

  var rest = List<Seen>()
  for n in 3..=256 { rest.push(("h p[{n}]", "T1", "INFO up\n", :closed)) }
  rest.push(("h p[1]", "T1", "INFO up\n  more\n", :closed))
  rest.push(("h p[257]", "T3", "INFO up\n", :closed))
  expect_seen(joiner.close("app"), rest)
}

test "a line of over 128 KiB with its newline is no record" {
  letters = "x".repeat(131_041)
  expect dated("T1 stdout F {letters}\n").size == 131_072
  expect_log("cri", "T1 stdout F {letters}\n", [("stdout", "T1", "{letters}\n", :closed)])
  expect_log("cri", "T1 stdout F {letters}x\n", [("", "", "T1 stdout F {letters}x\n", :closed)])

  // One that a close cuts short has no newline to count.
  expect_log("cri", "T1 stdout F {letters}x", [("stdout", "T1", "{letters}x", :closed)])
}

test "an overlong line arrives once it's past 128 KiB, and its end is no record" {
  var joiner = wrapped("cri")
  start = "x".repeat(131_072)
  expect joiner.push("app", start, at(1)) + joiner.push("app", "x", at(2)) == []
  expect joiner.push("app", dated("T1 stdout F end\nT2 stdout F next\n"), at(3)) == []

  events = joiner.close("app")
  expect_seen(events, [
    ("", "", "{start}xT1 stdout F end\n", :closed),
    ("stdout", "T2", "next\n", :closed),
  ])
  expect events[0].arrived == at(2)
}

test "a record arrives with its newline, or with its last byte if a close cuts it short" {
  var joiner = wrapped("cri"), events = List<Event>()
  for ms, chunk in ["T1 stdout F o", "ne\nT2 std", "out F two"] {
    events += joiner.push("app", dated(chunk), at(ms))
  }

  events += joiner.tick(at(5000)) + joiner.close_all()
  expect_seen(events, [("stdout", "T1", "one\n", :quiet), ("stdout", "T2", "two", :closed)])
  expect events.map(event => event.arrived) == [at(1), at(2)]
}

test "a wrapping is refused if it's unknown or late, and a close forgets it" {
  var joiner = Joiner.new(1000, 1s)
  line = "T1 stdout F INFO one\n"
  expect joiner.set_wrapping("app", "xml") fails :unknown_wrapping
  joiner.set_wrapping("app", "cri")
  expect joiner.push("app", dated(line), at(0)) == []
  expect joiner.set_wrapping("app", "docker") fails :after_bytes
  expect_seen(joiner.close("app"), [("stdout", "T1", "INFO one\n", :closed)])

  expect joiner.push("app", dated(line), at(0)) == []
  expect joiner.set_wrapping("app", "cri") fails :after_bytes
  expect_seen(joiner.close("app"), [("", "", line, :closed)])
}

test "a wrapping may be changed until the first bytes, even if those hold no text" {
  var joiner = wrapped("docker")
  expect joiner.push("app", "", at(0)) + joiner.tick(at(0)) == []
  joiner.set_wrapping("app", "cri")
  expect joiner.set_wrapping("app", each("", "CRI", "cri ")) fails :unknown_wrapping
  expect joiner.push("app", dated("T1 stdout P\n"), at(0)) == []
  expect joiner.set_wrapping("app", "cri") fails :after_bytes
  expect joiner.close("app") == []
}

test "a close forgets a wrapping that has had no bytes" {
  var joiner = wrapped("cri")
  expect (if each(true, false) { joiner.close("app") } else { joiner.close_all() }) == []
  events = joiner.push("app", dated("T1 stdout F one\n"), at(0)) + joiner.close("app")
  expect_seen(events, [("", "", "T1 stdout F one\n", :closed)])
}

test "a source's first line doesn't come after a quiet period, with or without a wrapping" {
  (wrapping, header) = each(("", ""), ("cri", "T1 stdout F "), ("syslog", "T1 web1 shop: "))
  first = ["Starting shop\n", "INFO one\n", "INFO two\n", "INFO three\n"]
  later = ["Cache warmed\n", "INFO four\n", "Shutting down\n"]
  today = Moment.from_seconds(1_799_316_000)  // 2027-01-07 10:00:00 UTC

  // The second time comes after a close.
  var joiner = Joiner.new(256 * 1024, 1s)
  for start in [today, today + 1m] {
    if not wrapping.is_empty() { joiner.set_wrapping("app", wrapping) }
    events = first.flat_map(line => joiner.push("app", dated(header) + line, start))
      + later.flat_map(line => joiner.push("app", dated(header) + line, start + 5s))
      + joiner.close("app")
    expect events.map(event => event.bytes.utf8_lossy()).join("|")
      == "Starting shop\n|INFO one\n|INFO two\n|INFO three\n|Cache warmed\n|INFO four\nShutting down\n"
  }
}
