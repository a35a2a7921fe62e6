import ./tests/helpers { at }

fn new_joiner(size_limit: SizeLimit = 10_000) -> Joiner { Joiner.new(size_limit, 1s) }

fn texts(events: [Event]) -> List<Text> { events.map(event => event.bytes.utf8_lossy()) }

test "an event comes out when the next one starts" {
  var joiner = new_joiner()
  expect joiner.push("app", "failed\n  detail\n\n", at(0)) == []

  [event] = joiner.push("app", "next\n", at(1)) else panic("expected one event")
  expect event.bytes.utf8() == "failed\n  detail\n\n" and event.source.utf8() == "app"
  expect event.id == 1 and event.arrived == at(0) and event.ending == :next_entry
  expect event.stream.is_empty() and event.stamp.is_empty()
}

test "a line may arrive in parts, and is dated by its first byte" {
  var joiner = new_joiner()
  expect joiner.push("app", "fai", at(1)) == []
  expect joiner.push("app", "led\r", at(2)) == []
  expect joiner.push("app", "\n  detail\r\nne", at(3)) == []
  expect joiner.push("app", "xt", at(4)) == []

  events = joiner.close("app")
  expect texts(events) == ["failed\r\n  detail\r\n", "next"]
  expect events.map(event => event.arrived) == [at(1), at(3)]
  expect events.map(event => event.ending) == [:next_entry, :closed]
}

test "interleaved sources are kept apart" {
  var joiner = new_joiner()
  for (name, text) in [("a", "one\n"), ("b", "two\n  of"), ("a", "  of a\n"), ("b", " b\n")] {
    expect joiner.push(name, text, at(0)) == []
  }

  events = joiner.close_all()
  expect texts(events) == ["one\n  of a\n", "two\n  of b\n"]
  expect events.map(event => event.source.utf8_lossy()) == ["a", "b"]
  expect joiner.close_all() == []
}

test "a source that's opened again starts afresh, with new ids" {
  var joiner = new_joiner()
  expect joiner.close("app") == []
  _ = joiner.push("app", "old\n", at(0))
  expect joiner.close("app").map(event => event.id) == [1]
  expect joiner.close("app") == []

  _ = joiner.push("app", "  new\n", at(0))
  events = joiner.close("app")
  expect texts(events) == ["  new\n"] and events[0].id == 2
}

test "indentation is measured from the entry's first line" {
  var joiner = new_joiner()
  events = joiner.push("app", "  one\n    detail\n  two\n", at(0)) + joiner.close("app")
  expect texts(events) == ["  one\n    detail\n", "  two\n"]
}

fn pieces(size_limit: SizeLimit, text: Str) -> List<Event> {
  var joiner = new_joiner(size_limit)
  joiner.push("app", text, at(0)) + joiner.close("app")
}

test "a large event comes out as numbered pieces of whole lines" {
  events = pieces(10, "fail\n one\n two\n three\nnext\n")
  expect texts(events) == ["fail\n one\n", " two\n", " three\n", "next\n"]
  expect events.map(event => (event.id, event.piece)) == [(1, 1), (1, 2), (1, 3), (2, 1)]
  expect events.map(event => event.ending) == [:size_limit, :size_limit, :next_entry, :closed]
}

expect texts(pieces(10, "fail\n one\n")) == ["fail\n one\n"]
expect texts(pieces(9, "fail\n one\n")) == ["fail\n", " one\n"]

test "a line over the limit is cut between characters, if the limit has room for one" {
  expect texts(pieces(4, "aé€😀\n")) == ["aé", "€", "😀", "\n"]
  expect pieces(1, "é").map(event => event.bytes) == [[0xC3], [0xA9]]
}

test "a line that never ends isn't held, and stays in one event" {
  var joiner = new_joiner(100), events = List<Event>()
  for _ in 0..100 { events += joiner.push("app", "x".repeat(50), at(0)) }
  expect events.size == 49

  events += joiner.push("app", "x\n detail\nnext\n", at(1))
  expect events.all(event => event.id == 1 and event.arrived == at(0))
  expect texts(events).join("") == "x".repeat(5001) + "\n detail\n"
}

test "each source has its own quiet period, from its latest bytes" {
  var joiner = new_joiner()
  _ = joiner.push("a", "failed\n", at(0))
  _ = joiner.push("b", "other\n", at(0))
  expect joiner.push("a", "  detail\n", at(999)) == []
  expect joiner.push("b", "", at(999)) == []
  expect joiner.tick(at(999)) == []
  expect texts(joiner.tick(at(1000))) == ["other\n"]
  expect joiner.tick(at(1998)) == []

  events = joiner.tick(at(1999))
  expect texts(events) == ["failed\n  detail\n"] and events[0].ending == :quiet
  expect joiner.tick(at(9000)) == [] and joiner.close_all() == []
}

test "late lines name the event that they continue, with or without a tick" {
  ticks = each(true, false)
  var joiner = new_joiner(), events = List<Event>()
  for index, line in ["failed\n", "  late\n", "  later\n", "next\n"] {
    if ticks { events += joiner.tick(at(index * 1000)) }
    events += joiner.push("app", line, at(index * 1000))
  }

  events += joiner.close("app")
  expect events.map(event => event.id) == [1, 2, 3, 4]
  expect events.map(event => event.continues) == [none, 1, 1, none]
  expect events.map(event => event.ending) == [:quiet, :quiet, :quiet, :closed]
}

test "a quiet period doesn't split a line" {
  var joiner = new_joiner()
  _ = joiner.push("app", "failed\n  de", at(0))
  expect texts(joiner.tick(at(1000))) == ["failed\n"]
  _ = joiner.push("app", "tail\n", at(5000))

  events = joiner.close("app")
  expect texts(events) == ["  detail\n"] and events[0].continues == 1
}

test "a quiet period doesn't end an event inside a line that's coming out in pieces" {
  var joiner = new_joiner(1000)
  expect joiner.push("app", "failed\n " + "x".repeat(1500), at(0)).size == 2
  expect joiner.tick(at(1000)) == []
  expect joiner.push("app", "\n", at(5000)) == []
  expect joiner.tick(at(6000)).map(event => (event.id, event.piece)) == [(1, 3)]
}

test "one time far in the future doesn't hold later events back" {
  var joiner = new_joiner()
  _ = joiner.push("app", "failed\n", at(100_000_000_000_000))
  expect joiner.push("app", "  detail\n", at(0)) == []
  expect texts(joiner.tick(at(1000))) == ["failed\n  detail\n"]
}

test "one source's habit isn't another's, and ends when it's closed" {
  var joiner = new_joiner()
  query = "10:00:00 ran\nSELECT *\n"
  for name in ["taught", "reopened"] { _ = joiner.push(name, "10:00:00 ran\n".repeat(3), at(0)) }
  _ = joiner.close("reopened")

  for name in ["taught", "reopened", "other"] { _ = joiner.push(name, query, at(0)) }
  expect texts(joiner.close_all()) == [query, "SELECT *\n", "SELECT *\n"]
}

test "a pause ends a guess, unless it falls inside the line" {
  (before, after, continues) = each(("", "SELECT *\n", false), ("SEL", "ECT *\n", true))
  var joiner = new_joiner()
  _ = joiner.push("app", "10:00:00 ran\n".repeat(3) + before, at(0))
  _ = joiner.push("app", after, at(1000))
  expect joiner.close("app").map(event => event.continues == 3) == [continues]
}
