import ./event { Ending }

type Fixture { streams: Streams = Streams.new("app", 10_000, []), outbox: Outbox = Outbox.new() }

// An event's stream, text and ending.
type Seen = (Text, Text, Ending)

fn Fixture.seen(edit self) -> List<Seen> {
  @outbox.take_events()
    .map(event => (event.stream.utf8_lossy(), event.bytes.utf8_lossy(), event.ending))
}

fn Fixture.push(edit self, name: Str, text: Str, ms: Int = 0) -> List<Seen> {
  @streams.push(name, text, Dating { arrived: Moment.from_ms(ms) }, edit @outbox)
  @seen()
}

fn Fixture.tick(edit self, ms: Int) -> List<Seen> {
  @streams.tick(Moment.from_ms(ms), 1s, edit @outbox)
  @seen()
}

fn Fixture.close(edit self) -> List<Seen> {
  @streams.close(edit @outbox)
  @seen()
}

test "streams are kept apart, and are closed in the order of their latest text" {
  var it = Fixture {}
  for (name, text) in [
    ("a", "one\n"),
    ("b", "two\n  of"),
    ("", "odd\n"),
    ("b", " b\n"),
    ("a", "  of a\n"),
  ] {
    expect it.push(name, text) == []
  }

  expect it.close()
    == [("", "odd\n", :closed), ("b", "two\n  of b\n", :closed), ("a", "one\n  of a\n", :closed)]
  expect it.close() == []
}

test "each stream has its own quiet period, which no empty text puts off" {
  var it = Fixture {}
  _ = it.push("a", "one\n", 0) + it.push("b", "two\n", 900) + it.push("a", "", 900)
  expect it.tick(1000) == [("a", "one\n", :quiet)]
  expect it.tick(1899) == []
  expect it.tick(1900) == [("b", "two\n", :quiet)]
}

test "one stream's habit isn't another's" {
  var it = Fixture {}
  query = "10:00:00 ran\nSELECT *\n"
  _ = it.push("taught", "10:00:00 ran\n".repeat(3))
    + it.push("taught", query)
    + it.push("other", query)
  expect it.close() == [("taught", query, :closed), ("other", "SELECT *\n", :closed)]
}

test "the stream that makes room is the earliest in the log, whatever the times" {
  var it = Fixture {}
  for n in 0..256 { expect it.push("{n}", "up\n", 500 - n) == [] }
  expect it.push("new", "") == [] and it.push("0", "") == []
  expect it.push("new", "up\n") == [("0", "up\n", :closed)]

  // It starts afresh when it's opened again.
  expect it.push("0", "  more\n") == [("1", "up\n", :closed)]
  expect it.close().last() == ("0", "  more\n", :closed)
}

test "a quiet stream is still open" {
  var it = Fixture {}
  _ = it.push("quiet", "one\nhalf")
  expect it.tick(1000) == [("quiet", "one\n", :quiet)]
  for n in 0..255 { expect it.push("{n}", "up\n", 1000) == [] }
  expect it.push("new", "up\n", 1000) == [("quiet", "half", :closed)]
}
