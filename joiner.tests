fn at(ms: Int) -> Moment { Moment.from_ms(ms) }

fn texts(events: [Event]) -> List<Text> { events.map(event => event.bytes.utf8_lossy()) }

test "an event comes out when the next one starts" {
  var joiner = Joiner.new()
  expect joiner.push("app", "failed\n  detail\n\n", at(0)) == []

  [event] = joiner.push("app", "next\n", at(1)) else panic("expected one event")
  expect event.bytes.utf8() == "failed\n  detail\n\n" and event.source.utf8() == "app"
  expect event.id == 1 and event.arrived == at(0) and event.ending == :next_entry
}

test "a line may arrive in parts, and is dated by its first byte" {
  var joiner = Joiner.new()
  expect joiner.push("app", "fai", at(1)) == []
  expect joiner.push("app", "led\r", at(2)) == []
  expect joiner.push("app", "\n  detail\r\nne", at(3)) == []
  expect joiner.push("app", "xt", at(4)) == []

  events = joiner.close("app")
  expect texts(events) == ["failed\r\n  detail\r\n", "next"]
  expect events.map(event => event.arrived) == [at(1), at(3)]
  expect events.map(event => event.ending) == [:next_entry, :closed]
}

test "interleaved sources are kept apart" {
  var joiner = Joiner.new()
  for (name, text) in [("a", "one\n"), ("b", "two\n  of"), ("a", "  of a\n"), ("b", " b\n")] {
    expect joiner.push(name, text, at(0)) == []
  }

  events = joiner.close_all()
  expect texts(events) == ["one\n  of a\n", "two\n  of b\n"]
  expect events.map(event => event.source.utf8_lossy()) == ["a", "b"]
  expect joiner.close_all() == []
}

test "a source that's opened again starts afresh, with new ids" {
  var joiner = Joiner.new()
  expect joiner.close("app") == []
  _ = joiner.push("app", "old\n", at(0))
  expect joiner.close("app").map(event => event.id) == [1]
  expect joiner.close("app") == []

  _ = joiner.push("app", "  new\n", at(0))
  events = joiner.close("app")
  expect texts(events) == ["  new\n"] and events[0].id == 2
}

test "indentation is measured from the entry's first line" {
  var joiner = Joiner.new()
  events = joiner.push("app", "  one\n    detail\n  two\n", at(0)) + joiner.close("app")
  expect texts(events) == ["  one\n    detail\n", "  two\n"]
}
