// Checks the rules in NOTES.md on generated runs, using only what a collector can see.

import /joiner { Joiner }
import /src/event { Event }
import /src/line { Line, examine, examined_size }
import /src/trace { names_exception }
import ./helpers { Few, Small }

const quiet_period = 1s
const names: List<Text> = ["a", "b"]

table Phrase | text: Str {
  entry      | "10:00:00 ERROR failed\n"
  label      | "shop: ran\n"
  habit      | "shop: ran\nshop: ran\nshop: ran\nshop: ran\n"
  query      | "Query: select 1\n"
  bracketed  | "[name] is missing\n"
  frameless  | "[Error: gone]\n"
  place      | "  at line 3\n"
  prose      | "SELECT é\r\n"
  exception  | "java.io.IOException: reset\n"
  error      | "Error: not saved\n"
  frame      | "\tat a.B.c(B.java:1)\n"
  cause      | "Caused by: gone\n"
  cause_head | "Caused"
  cause_tail | " by: gone\n"
  traceback  | "Traceback (most recent call last):\n"
  chain_link | "During handling of the above exception, another exception occurred:\n"
  rust_panic | "thread 'main' panicked at r.rs:1:63:\n"
  rust_note  | "note: run with `RUST_BACKTRACE=1` to display a backtrace\n"
  crash      | "panic: gone\n"
  signal     | "[signal SIGSEGV]\n"
  script     | "/app/a.js:1\n"
  date_line  | "Jan 06, 2027 6:11:57 AM shop.Orders save\n"
  level_line | "SEVERE: not saved\n"
  java_entry | "Jan 06, 2027 6:11:57 AM shop.Orders save\nINFO: saved\n"
  color      | "\u{1B}[31m"
  newline    | "\n"
}

type Who = Int where 0 <= it < 2

type Step =
  | say(Who, Phrase)
  | noise(Who, List<u8>)
  | long_run(Who)  // More than the reader examines, with no newline.
  | wait(Bool)     // A whole quiet period, or half of one.
  | close(Who)

fn Step.who(self) -> Who? {
  match self {
    :say(who, _) | :noise(who, _) | :long_run(who) | :close(who) => who
    :wait(_) => none
  }
}

fn Step.bytes(self) -> List<u8> {
  match self {
    :say(_, phrase) => copy phrase.text.bytes
    :noise(_, bytes) => bytes
    :long_run(_) => List.filled(1030, u8('x'))
    :wait(_) | :close(_) => []
  }
}

data Run {
  size_limit: Int,
  chunk_size: Int = 10_000,
  ticks: Bool = true,
  marker: Text = "",
  start: Moment = Moment.epoch(),
}

// Plays the steps and closes everything. On the way, it checks that no line is lost or held back.
fn Run.events(self, steps: [Step]) -> List<Event> {
  var joiner = Joiner.new(@size_limit, quiet_period, @marker)
  var now = @start
  var events = List<Event>()
  var pushed = names.map(_ => List<u8>())
  for step in steps {
    if step is :wait(is_long) {
      now += if is_long { quiet_period } else { quiet_period / 2 }
      if @ticks { events += joiner.tick(now) }
      if @ticks and is_long {
        for who, name in names {
          expect not pushed[who][bytes_of(events, name).size..].has('\n')
        }
      }
    }

    who = step.who() else continue
    bytes = step.bytes()
    pushed[who].extend(bytes)
    for chunk in bytes.chunks(@chunk_size) { events += joiner.push(names[who], chunk, now) }
    if step is :close(_) {
      events += joiner.tick(now)  // A close has no time of its own, so it can't notice a pause.
      events += joiner.close(names[who])
      expect bytes_of(events, names[who]) == pushed[who]
    }
  }

  events += joiner.tick(now) + joiner.close_all()
  for who, name in names { expect bytes_of(events, name) == pushed[who] }
  events
}

fn of_source(events: [Event], name: Str) -> List<Event> {
  events.filter(event => event.source == name.bytes)
}

fn bytes_of(events: [Event], name: Str) -> List<u8> {
  of_source(events, name).flat_map(event => event.bytes)
}

// Puts pieces back together, and leaves out the ids, which depend on the other sources.
fn whole_events(events: [Event], name: Str) -> List<(List<u8>, Moment, Bool)> {
  of_source(events, name).chunks_by(event => event.id).map(pieces => {
    (pieces.flat_map(piece => piece.bytes), pieces[0].arrived, pieces[0].continues is not none)
  })
}

test "pieces fit, are numbered in order, and add up to whole lines" (
  steps: List<Step>,
  size_limit: Small,
) {
  events = Run { size_limit }.events(steps)
  var ids = Set<Int>()
  for name in names {
    for pieces in of_source(events, name).chunks_by(event => event.id) {
      expect not ids.has(pieces[0].id)
      ids.add(pieces[0].id)
      expect (pieces.size > 1) == (pieces.sum(piece => piece.bytes.size) > size_limit)
      for index, piece in pieces {
        expect piece.piece == index + 1 and 1 <= piece.bytes.size <= size_limit
        expect (piece.ending is :size_limit) == (index < pieces.size - 1)
        expect piece.bytes.last() == '\n' or piece.ending is :size_limit | :closed
      }
    }
  }
}

// The steps of the first source alone, which is closed only at the end.
fn of_one_source(steps: [Step]) -> List<Step> {
  steps.filter(step => step.who() != 1 and step is not :close(_))
}

fn begins_with_cause(event: Event) -> Bool {
  [Phrase.cause, :chain_link].any(phrase => event.bytes.starts_with(phrase.text))
}

test "a cause is with the line before it, or names that line's entry" (steps: List<Step>) {
  // A source that's opened again may begin with a cause, so the steps are tried without that too.
  kept = each(steps, of_one_source(steps))
  events = of_source(Run { size_limit: 1_000_000 }.events(kept), "a")
  for index in 1..events.size {
    (before, event) = (events[index - 1], events[index])
    if event.continues is some(id) {
      expect before.ending == :quiet and id == (before.continues else before.id)
    } else if begins_with_cause(event) {
      expect kept.has(:close(0)) and before.ending is not :next_entry
    }
  }
}

test "a level line is with its date line, or names that line's entry" (steps: List<Step>) {
  events = Run { size_limit: 1_000_000 }.events(of_one_source(steps))
  for index in 1..events.size {
    (before, event) = (events[index - 1], events[index])
    lines = before.bytes.utf8_lossy().lines()
    if "{lines[lines.size - 1]}\n" == Phrase.date_line.text {
      expect event.continues is not none
        or not ["SEVERE: ", "INFO: "].any(level => event.bytes.starts_with(level))
    }
  }
}

// The start of a phrase, so that the marker meets every kind of line.
data Marker { phrase: Phrase, size: Small }

fn Marker.text(self) -> Text {
  printable = @phrase.text.lines()[0].trim().trim_prefix("\u{1B}")
  if printable.is_empty() { "x" } else { printable.first_bytes(@size) }
}

fn Run.expect_same_if_cut(self, steps: [Step], chunk_size: Small) {
  expect Run { ..self, chunk_size }.events(steps) == @events(steps)
}

test "the cuts between pushes change nothing" (
  steps: List<Step>,
  size_limit: Small,
  chunk_size: Small,
) {
  Run { size_limit }.expect_same_if_cut(steps, chunk_size)
}

// A test has only so much time for its inputs, so the marker gets a test of its own.
test "nor do the cuts with a marker" (
  steps: List<Step>,
  marker: Marker,
  size_limit: Small,
  chunk_size: Small,
) {
  Run { size_limit, marker: marker.text() }.expect_same_if_cut(steps, chunk_size)
}

test "a source's events don't depend on the others, or on ticks" (
  steps: List<Step>,
  size_limit: Small,
) {
  alone = Run { size_limit, ticks: false }.events(steps.filter(step => step.who() != 1))
  expect whole_events(Run { size_limit }.events(steps), "a") == whole_events(alone, "a")
}

fn Run.expect_same_under_larger_limit(self, steps: [Step]) {
  // A pause can't end an event inside a line that's already coming out in pieces. Such lines are
  // the same for every limit up to the size that's examined, so a larger limit is tried without
  // pauses.
  (larger, kept) =
    each((examined_size, steps), (1_000_000, steps.filter(step => step is not :wait(_))))
  expected = whole_events(Run { ..self, size_limit: larger }.events(kept), "a")
  expect whole_events(@events(kept), "a") == expected
}

test "the size limit doesn't change which lines are joined" (steps: List<Step>, size_limit: Small) {
  Run { size_limit }.expect_same_under_larger_limit(steps)
}

test "nor does the size limit with a marker" (
  steps: List<Step>,
  marker: Marker,
  size_limit: Small,
) {
  Run { size_limit, marker: marker.text() }.expect_same_under_larger_limit(steps)
}

test "moving every call's time by the same amount changes only the arrival times" (
  first: Phrase,
  steps: Few<Step>,
  seconds: i32,
  size_limit: Small,
) {
  // A habit makes it matter which lines came after a quiet period.
  said = [Step.say(0, first)]
    + List.filled(3, Step.say(0, :entry))
    + steps.flat_map(step => [step, :say(0, first)])
  shift = Duration.from_seconds(seconds)
  moved = Run { size_limit, start: Moment.epoch() + shift }.events(said)
  expect moved.map(event => Event { ..event, arrived: event.arrived - shift })
    == Run { size_limit }.events(said)
}

fn is_trace(line: Line) -> Bool { line.kind is :frame | :cause(_) | :chain_link }

// Whether a line of an event is unmarked text that has an error before it, and only more of a
// message between it and a frame or a cause.
fn is_in_message(lines: [Line], at: Int) -> Bool {
  size = lines[at..].find_where(is_trace) else return false
  has_error = lines[..at].any(
    line => names_exception(line.text)
      or line.kind is :cause(_) | :chain_link | :traceback | :rust_panic
  )
  has_error
    and size > 0
    and lines[at..at + size].all(
      line => line.indent > 0
        or (line.kind is :text | :possible_frame | :filler and not names_exception(line.text))
    )
}

test "each line with the marker starts an entry, unless it's a cause, a signal or in a message" (
  steps: List<Step>,
  marker: Marker,
) {
  said = steps.flat_map(step => [step, :say(0, marker.phrase)])
  events =
    Run { size_limit: 1_000_000, marker: marker.text() }.events(each(steps, of_one_source(said)))

  // An entry has more than one event if it goes on after a quiet period.
  for _, parts in events.group_by(event => event.continues else event.id) {
    entry = parts.flat_map(event => event.bytes)
    lines = entry.split('\n').map(bytes => examine(bytes))
    for index, line in lines {
      if index > 0 and line.plain.starts_with(marker.text()) {
        expect line.kind is :cause(_) | :chain_link
          or (line.plain.starts_with("[signal ") and lines[index - 1].text.starts_with("panic:"))
          or is_in_message(lines, index)
      }
    }
  }
}

test "no marker parts a cause from the line before it" (steps: List<Step>, marker: Marker) {
  events = Run { size_limit: 1_000_000, marker: marker.text() }.events(of_one_source(steps))
  for index in 1..events.size {
    expect not begins_with_cause(events[index]) or events[index].continues is not none
  }
}

test "a marker that no line has changes nothing" (steps: List<Step>, size_limit: Small) {
  marker = "shop: ran again"
  events = Run { size_limit }.events(steps)
  if names.any(name => bytes_of(events, name).contains(marker)) { return }
  expect Run { size_limit, marker }.events(steps) == events
}
