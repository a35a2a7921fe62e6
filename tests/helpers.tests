// What the tests share, to play whole logs and check what comes of them.

import /joiner { Joiner }
import /src/event { Event }
import /src/reader { Reader, Reading }

pub type Small = Int where 1 <= it <= 60
pub type Few<Item> = List<Item> where it.size <= 40

pub fn at(ms: Int) -> Moment { Moment.from_ms(ms) }

// Puts the pieces of each event back together.
pub fn whole_texts(events: [Event]) -> List<Text> {
  events
    .chunks_by(event => event.id)
    .map(pieces => { pieces.flat_map(piece => piece.bytes).utf8_lossy() })
}

// Pushes a log, all at one time, and closes its source.
pub fn play(edit joiner: Joiner, name: Str, log: Str, chunk_size: Int) -> List<Event> {
  log.bytes.chunks(chunk_size).list().flat_map(chunk => joiner.push(name, chunk, at(0)))
    + joiner.close(name)
}

// The same with a new joiner.
pub fn events_of(log: Str, size_limit: Int, chunk_size: Int, marker: Str = "") -> List<Event> {
  var joiner = Joiner.new(size_limit, 1s, marker)
  play(edit joiner, "app", log, chunk_size)
}

// Checks that each text that was written comes out as one event. A generated test has many logs to
// try, so this plays each just once.
pub fn expect_as_written(written: [Text], size_limit: Int = 100_000, chunk_size: Int = 100_000) {
  expect whole_texts(events_of(written.join(""), size_limit, chunk_size)) == written
}

// Checks that a log comes out as these events, whatever the size limit and the cuts between pushes,
// and also after a close and from another source.
pub fn expect_events(expected: [Text], marker: Str = "") {
  for size_limit in [10, 2000, 100_000] {
    for chunk_size in [1, 7, 700, 100_000] {
      var joiner = Joiner.new(size_limit, 1s, marker)
      for name in ["app", "app", "other"] {
        expect whole_texts(play(edit joiner, name, expected.join(""), chunk_size)) == expected
      }
    }
  }
}

// Checks a log in which each line that starts an entry is marked "> ", and any other "| ".
// A line of "~" stands for a quiet period.
pub fn expect_marked(marked_log: Str, marker: Str = "") {
  expect_verdicts(marked_log, marker)

  // With no quiet period, each entry is one event.
  if marked_log.lines().has("~") { return }
  var expected = List<Text>()
  for marked in marked_log.lines() {
    if marked.starts_with(">") or expected.is_empty() { expected.push("") }
    expected[expected.size - 1].add("{marked[min(2, marked.size)..]}\n")
  }

  expect_events(expected, marker)
}

// Asks the reader, since no event shows whether a log's first line starts an entry.
fn expect_verdicts(marked_log: Str, marker: Str) {
  var reader = Reader.new(copy marker.bytes), judged = List<Text>(), waiting = 0
  for marked in marked_log.lines() {
    if marked == "~" {
      reader.end_message(false)
      reader.pause()
      waiting = 0
      judged.push(marked)
      continue
    }

    line = marked[min(2, marked.size)..]
    Reading { verdict, outcome } = reader.read("{line}\n")
    if outcome is :joins {
      for at in judged.size - waiting..judged.size { judged[at] = "|" + judged[at][1..] }
    }

    waiting = if outcome is :waits { waiting + 1 } else { 0 }
    mark = if verdict is :starts { ">" } else { "|" }
    judged.push(mark + marked[1..])
  }

  expect judged == marked_log.lines().map(line => "{line}")
}
