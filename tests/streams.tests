// Checks on generated logs that a stream's events are those that its text gives as a plain source.

import json
import /joiner { Joiner }
import /src/event { Event }
import /src/wrapping { Wrapping }
import ./helpers { Few }

table Phrase | text: Str {
  entry      | "10:00:00 ERROR failed\n"
  prose      | "SELECT é\r\n"
  exception  | "java.io.IOException: reset\n"
  frame      | "\tat a.B.c(B.java:1)\n"
  cause      | "Caused by: gone\n"
  cause_head | "Caused"
  cause_tail | " by: gone\n"
  traceback  | "Traceback (most recent call last):\n"
  habit      | "10:00:00 ran\n10:00:01 ran\n10:00:02 ran\n"
  several    | "Error: not saved\nmore\nINFO ne"
  newline    | "\n"
  nothing    | ""
}

table Wait | time: Duration {
  short    | 500ms
  long     | 1s
  backward | -700ms
}

type Writer = stdout | stderr

type Step =
  | say(Writer, Phrase)
  | say_slowly(Writer, Phrase, Wait)  // The wait falls inside each line of the log.
  | long_run(Writer)                  // More than the reader examines.
  | unfit(Phrase)
  | overlong(Wait)
  | crowd  // In syslog, enough other streams to leave room for two.
  | wait(Wait)
  | tick
  | neighbor(Phrase)  // A plain source, which is named like a stream.
  | close(Bool)       // Whether it comes just before the newline of a last record.

// A line of the log, and what it stands for.
data Line { bytes: Text, stream: Text = "", stamp: Text = "", text: Text }

fn lines_for(wrapping: Wrapping, writer: Str, text: Str, number: Int) -> List<Line> {
  parts = if wrapping is :docker or text.is_empty() {
    [copy text]
  } else {
    split_after_newlines(text)
  }

  var lines = List<Line>()
  for index, part in parts {
    stamp = "2027-{number}.{index}"
    content = part.trim_suffix("\n")
    lines.push(match wrapping {
      :cri => {
        flag = if part.ends_with("\n") { "F" } else { "P" }
        Line { bytes: "{stamp} {writer} {flag} {content}\n", stream: writer, stamp, text: part }
      }
      :docker => {
        object = json.object().put("log", part).text("stream", writer).put("time", stamp).finish()
        Line { bytes: "{object}\n", stream: writer, stamp, text: part }
      }
      :syslog => {
        bytes = "{stamp} h {writer}: {content.replace("\t", "#011")}\n"
        Line { bytes, stream: "h {writer}", stamp, text: "{content}\n" }
      }
    })
  }

  lines
}

fn split_after_newlines(text: Str) -> List<Text> {
  var parts = text.split('\n').map(part => "{part}\n")
  last = (parts.pop() else panic("a split has a part")).trim_suffix("\n")
  if not last.is_empty() { parts.push(last) }
  parts
}

// Pushes each stream's text to a plain source of that name.
type Model {
  joiner: Joiner,
  // The open streams, by their latest text.
  open: List<Text> = [],
  // The size and the stamp of each text that hasn't come out yet.
  stamps: Map<List<u8>, Deque<(Int, Text)>> = Map(),
  events: List<Event> = [],
}

fn Model.push(edit self, line: Line, now: Moment) {
  if line.text.is_empty() { return }
  @open.retain(stream => stream != line.stream)
  @open.push(line.stream)
  if @open.size > 256 { @events += @joiner.close(@open.remove(0)) }

  @stamps.get_or_insert(line.stream.bytes, Deque()).push_back((line.text.size, line.stamp))
  @events += @joiner.push(line.stream, line.text, now)
}

// Gives the events the labels that they would have in a wrapped source.
fn Model.labeled_events(self) -> List<Event> {
  var stamps = copy @stamps, first_stamps = Map<Int, Text>(), events = List<Event>()
  for event in @events {
    edit texts = stamps[event.source]
    stamp = copy first_stamps.get_or_insert(event.id, texts[0].1)
    texts[0].0 -= event.bytes.size
    while texts.size > 1 and texts[0].0 <= 0 {
      texts[1].0 += texts[0].0
      _ = texts.pop_front()
    }

    events.push(Event {
      ..event,
      source: copy "app".bytes,
      stream: event.source,
      stamp: stamp.into_bytes(),
    })
  }

  events
}

type Run {
  wrapping: Wrapping,
  chunk_size: Int,
  joiner: Joiner,
  model: Model,
  now: Moment,
  events: List<Event> = [],
}

fn Run.push_bytes(edit self, bytes: [u8]) {
  @model.events += @model.joiner.tick(@now)
  for chunk in bytes.chunks(@chunk_size) { @events += @joiner.push("app", chunk, @now) }
}

fn Run.push(edit self, lines: [Line]) {
  for line in lines {
    @push_bytes(line.bytes)
    @model.push(line, @now)
  }
}

fn Run.close(edit self) {
  @events += @joiner.close("app")
  for stream in replace(edit @model.open, []) { @model.events += @model.joiner.close(stream) }
  @joiner.set_wrapping("app", @wrapping.name)
}

fn unfit(text: Str) -> Line { Line { bytes: text, text } }

fn Run.play(edit self, step: Step, number: Int) {
  match step {
    :say(writer, phrase) => @push(lines_for(@wrapping, writer.name, phrase.text, number))
    :say_slowly(writer, phrase, wait) => {
      for line in lines_for(@wrapping, writer.name, phrase.text, number) {
        @push_bytes(line.bytes.bytes[..line.bytes.size - 1])
        @now += wait.time
        @push([Line { ..line, bytes: "\n" }])
      }
    }
    :long_run(writer) => @push(lines_for(@wrapping, writer.name, "x".repeat(1030), number))
    :unfit(phrase) => @push([unfit(phrase.text.trim_suffix("\n") + "\n")])
    :overlong(wait) => {
      start = "2027-01 stdout F p: ".pad_end(128 * 1024, 'x')
      @model.events += @model.joiner.tick(@now)
      @events += @joiner.push("app", start, @now)
      for line in [Line { bytes: "x", text: start + "x" }, unfit("end\n")] {
        @now += wait.time
        @push([line])
      }
    }
    :crowd => {
      if @wrapping is not :syslog { return }
      for n in 0..254 { @push(lines_for(:syslog, "p{n}", "up\n", number)) }
    }
    :wait(wait) => @now += wait.time
    :tick => {
      @events += @joiner.tick(@now)
      @model.events += @model.joiner.tick(@now)
    }
    :neighbor(phrase) => @events += @joiner.push("stdout", phrase.text, @now)
    :close(is_early) => {
      if is_early {
        line = lines_for(@wrapping, "stderr", "  last\n", number)[0]
        text = if @wrapping is :docker { "  last\n" } else { "  last" }
        @push([Line { ..line, bytes: line.bytes.trim_suffix("\n"), text }])
      }

      @close()
    }
  }
}

// Puts each stream's events together, and numbers them afresh.
fn comparable(events: [Event]) -> List<Event> {
  var ids = Map<Int, Int>(), sorted = events.sorted_by(event => event.stream[..])
  for edit event in sorted {
    next_id = ids.size
    event.id = ids.get_or_insert(event.id, next_id)
    event.continues = event.continues.map(id => ids[id])
  }

  sorted
}

table Limit | size: Int {
  small     | 30
  large     | 200_000
}

type ChunkSize = Int where 1 <= it <= 200

test "a stream's events are those of a plain source, however the bytes are cut" (
  steps: List<Step>,
  wrapping: Wrapping,
  limit: Limit,
  chunk_size: ChunkSize,
  start: i32,
) {
  expect_as_plain(steps, wrapping, Joiner.new(limit.size, 1s), chunk_size, start)
}

// The last marker is how each record of cri and syslog begins.
test "so they are with a marker" (
  steps: Few<Step>,
  wrapping: Wrapping,
  limit: Limit,
  chunk_size: ChunkSize,
  start: i32,
) {
  marker = each("SELECT", "2027-")
  expect_as_plain(steps, wrapping, Joiner.new(limit.size, 1s, marker), chunk_size, start)
}

fn expect_as_plain(steps: [Step], wrapping: Wrapping, joiner: Joiner, chunk_size: Int, start: i32) {
  var run = Run {
    wrapping,
    chunk_size,
    joiner,
    model: Model { joiner },
    now: Moment.from_seconds(start),
  }

  run.joiner.set_wrapping("app", wrapping.name)
  for number, step in steps + [:close(false)] {
    run.play(step, number)

    // So each event comes out as soon as a plain source's would.
    expect run.events.count(event => event.source == "app".bytes) == run.model.events.size
  }

  ids = run.events.filter(event => event.piece == 1).map(event => event.id)
  expect Set.of(ids).size == ids.size
  expect comparable(run.events.filter(event => event.source == "app".bytes))
    == comparable(run.model.labeled_events())
}
