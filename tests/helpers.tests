// Checks whole logs from a collector's side.

import /joiner { Joiner }
import /src/event { Event }

pub type Small = Int where 1 <= it <= 60

// Puts the pieces of each event back together.
pub fn whole_texts(events: [Event]) -> List<Text> {
  events
    .chunks_by(event => event.id)
    .map(pieces => { pieces.flat_map(piece => piece.bytes).utf8_lossy() })
}

// Pushes a log to a new source, all at one time, and closes it.
pub fn events_of(log: Str, size_limit: Int, chunk_size: Int, marker: Str = "") -> List<Event> {
  var joiner = Joiner.new(size_limit, 1s, marker), events = List<Event>()
  for chunk in log.bytes.chunks(chunk_size) { events += joiner.push("app", chunk, Moment.epoch()) }
  events + joiner.close("app")
}

// Checks that a log comes out as these events, whatever the size limit and the cuts between pushes.
pub fn expect_events(expected: [Text]) {
  for size_limit in [10, 2000, 100_000] {
    for chunk_size in [1, 700, 100_000] {
      expect whole_texts(events_of(expected.join(""), size_limit, chunk_size)) == expected
    }
  }
}

// The same for a log in which each line that starts an event is marked "> ", and any other "| ".
pub fn expect_marked(marked_log: Str) {
  var expected = List<Text>()
  for marked in marked_log.lines() {
    if marked.starts_with(">") { expected.push("") }
    expected[expected.size - 1].add("{marked[min(2, marked.size)..]}\n")
  }

  expect_events(expected)
}
