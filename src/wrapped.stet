// Turns a wrapped source's bytes into records, and gives their text to its streams.

import ./event { Dating, Event, SizeLimit, text_adds_up, text_from }
import ./line { is_one_line }
import ./marker { Marker }
import ./outbox { Outbox }
import ./streams { Streams }
import ./wrapping { Wrapping, unwrap }

// With its newline. Specs spell the number out on purpose, so that a change to it fails a proof.
const max_line_size = 128 * 1024

pub type Wrapped {
  pub readonly wrapping: Wrapping,
  pub readonly streams: Streams,
  // The start of a line that may still turn out to be a record.
  pub readonly partial: List<u8> = [],
  // Whether the unfinished line is too long for that, and so is passed on as it comes.
  is_overlong: Bool = false,
  // It's none until the first bytes.
  pub readonly last_arrived: Moment? = none,
  // The bytes that came before `partial`, and the events that have been returned. Only proofs keep
  // them.
  pub readonly passed: ProofOnly<List<u8>> = proof_only([]),
  pub readonly history: ProofOnly<List<Event>> = proof_only([]),
}
  claim @partial.size <= 128 * 1024 and not @partial.has('\n')
  claim if @last_arrived is none { @pushed().is_empty() }
  claim every stream: [u8] {
    text_from(@history, stream) + @streams.held(stream) == text_of(@wrapping, @passed, stream)
  }

// All that the lines of a log give to one of its streams.
pub spec fn text_of(wrapping: Wrapping, log: [u8], stream: [u8]) -> [u8] {
  decreases log.size

  if log.is_empty() { return [] }
  start = line_start(log[..log.size - 1])
  text_of(wrapping, log[..start], stream) + text_of_line(wrapping, log[start..], stream)
}

spec fn text_of_line(wrapping: Wrapping, line: [u8], stream: [u8]) -> [u8] {
  if line.size <= 128 * 1024 {
    if unwrap(wrapping, line) returns some(record) {
      return if stream == record.stream { record.text } else { [] }
    }
  }

  if stream.is_empty() { line } else { [] }
}

// Where the line that comes next, or is unfinished, begins.
spec fn line_start(log: [u8]) -> Int {
  claim 0 <= result <= log.size and not log[result..].has('\n')
  claim result == 0 or log[result - 1] == '\n'

  if log.is_empty() or log.last() == '\n' { log.size } else { line_start(log[..log.size - 1]) }
}

proof fn starts_after(log: [u8], more: [u8]) {
  require not more.has('\n')
  claim line_start(log + more) == line_start(log)
}

// More of a log either begins a line, or goes on with one that's overlong.
proof fn text_goes_on(wrapping: Wrapping, log: [u8], more: [u8], stream: [u8]) {
  require is_one_line(more)
  require line_start(log) == log.size or log.size - line_start(log) > 128 * 1024
  claim text_of(wrapping, log + more, stream)
    == text_of(wrapping, log, stream)
      + if line_start(log) == log.size {
        text_of_line(wrapping, more, stream)
      } else if stream.is_empty() {
        more
      } else {
        []
      }

  starts_after(log, more[..more.size - 1])
}

pub spec fn Wrapped.pushed(self) -> [u8] { @passed + @partial }

// Whether each stream's events, and then what it still holds, are its text from all but an
// unfinished line.
pub spec fn Wrapped.has_lost_nothing(self) -> Bool {
  not @partial.has('\n') and every stream: [u8] {
    text_from(@history, stream) + @streams.held(stream) == text_of(@wrapping, @passed, stream)
  }
}

// Whether the events that a close returns bring each stream to the end of its text.
pub spec fn Wrapped.is_finished_by(self, events: [Event]) -> Bool {
  every stream: [u8] {
    text_from(@history + events, stream) == text_of(@wrapping, @pushed(), stream)
  }
}

// Whether the source hasn't been closed, and can go on adding to this outbox.
pub spec fn Wrapped.is_ready(self, outbox: Outbox) -> Bool {
  @streams.is_ready(outbox)
    and if @is_overlong {
      @partial.is_empty() and @passed.size - line_start(@passed) > 128 * 1024
    } else {
      line_start(@passed) == @passed.size
    }
}

pub spec fn Wrapped.goes_on_from(self, before: Wrapped, added: [u8]) -> Bool {
  @wrapping == before.wrapping and @pushed() == before.pushed() + added
}

// Whether it has taken the bytes, and the events that it added to the outbox are in its history.
pub spec fn Wrapped.moves_on(
  self,
  before: Wrapped,
  old_outbox: Outbox,
  added: [u8],
  outbox: Outbox,
) -> Bool {
  @goes_on_from(before, added)
    and @streams.source == before.streams.source
    and @streams.size_limit == before.streams.size_limit
    and @streams.marker == before.streams.marker
    and outbox.follows(old_outbox, @streams.source, @streams.size_limit)
    and @history == before.history + outbox.events[old_outbox.events.size..]
}

// What the streams' events add to an outbox, they add to a history.
proof fn recorded(history: [Event], before: [Event], after: [Event]) {
  require before.is_prefix_of(after)
  claim every stream: [u8] {
    text_from(history + after[before.size..], stream)
        == text_from(history, stream) + text_from(after[before.size..], stream)
      and text_from(after, stream)
        == text_from(before, stream) + text_from(after[before.size..], stream)
  } by {
    text_adds_up(before, after[before.size..], stream)
  }
}

pub fn Wrapped.new(
  name: [u8],
  wrapping: Wrapping,
  size_limit: SizeLimit,
  marker: Marker,
) -> Wrapped {
  Wrapped { wrapping, streams: Streams.new(name, size_limit, marker) }
}

// It doesn't look for a pause, so call tick first.
pub fn Wrapped.push(edit self, bytes: [u8], arrived: Moment, edit outbox: Outbox) {
  proved require @is_ready(outbox)
  claim @moves_on(old self, old outbox, bytes, outbox) and @is_ready(outbox)
  claim @last_arrived == arrived

  @last_arrived = arrived
  var at = 0
  while at < bytes.size {
    end = if bytes[at..].find('\n') is some(offset) { at + offset + 1 } else { bytes.size }
    @add_fragment(bytes[at..end], arrived, edit outbox)
    at = end
  }
}

pub fn Wrapped.tick(edit self, now: Moment, quiet_period: Duration, edit outbox: Outbox) {
  proved require @is_ready(outbox)
  claim @moves_on(old self, old outbox, [], outbox) and @is_ready(outbox)
  claim @streams.has_ticked(old @streams, now, quiet_period) and @last_arrived == old @last_arrived

  spec before = outbox.events
  @streams.tick(now, quiet_period, edit outbox)
  proof recorded(@history, before, outbox.events)
  @history = proof_only(@history + outbox.events[before.size..])
}

// A close has no time, so an unfinished line arrives with its last byte.
pub fn Wrapped.close(edit self, edit outbox: Outbox) {
  proved require @is_ready(outbox)
  claim @moves_on(old self, old outbox, [], outbox)
  claim (old self).is_finished_by(outbox.events[old outbox.events.size..])

  spec before = outbox.events
  line = replace(edit @partial, [])
  if @last_arrived is some(arrived) and not line.is_empty() {
    add_line(edit @streams, @wrapping, line, arrived, edit outbox)
  }

  @streams.close(edit outbox)
  proof recorded(@history, before, outbox.events)
  prove every stream: [u8] {
    if not line.is_empty() {
      text_of(@wrapping, @passed + line, stream)
        == text_of(@wrapping, @passed, stream) + text_of_line(@wrapping, line, stream)
    }
  }

  @passed = proof_only(@passed + line)
  @history = proof_only(@history + outbox.events[before.size..])
}

// Takes a whole line or a part of one.
fn Wrapped.add_fragment(edit self, fragment: [u8], arrived: Moment, edit outbox: Outbox) {
  proved require is_one_line(fragment) and @is_ready(outbox) and @last_arrived == arrived
  claim @moves_on(old self, old outbox, fragment, outbox) and @is_ready(outbox)
  claim @last_arrived == arrived

  spec before = outbox.events
  spec taken = @partial + fragment
  ends_line = fragment.last() == '\n'
  if @is_overlong or @partial.size + fragment.size > max_line_size {
    start = replace(edit @partial, [])
    @streams.push("", start, Dating { arrived }, edit outbox)
    @streams.push("", fragment, Dating { arrived }, edit outbox)
    @is_overlong = not ends_line
  } else if not ends_line {
    @partial.extend(fragment)
    return
  } else if @partial.is_empty() {
    // This usual case saves a copy.
    add_line(edit @streams, @wrapping, fragment, arrived, edit outbox)
  } else {
    line = replace(edit @partial, []) + fragment
    add_line(edit @streams, @wrapping, line, arrived, edit outbox)
  }

  proof recorded(@history, before, outbox.events)

  prove every stream: [u8] {
    text_from(@history + outbox.events[before.size..], stream) + @streams.held(stream)
      == text_of(@wrapping, @passed + taken, stream)
  } by {
    text_goes_on(@wrapping, @passed, taken, stream)
  }

  @passed = proof_only(@passed + taken)
  @history = proof_only(@history + outbox.events[before.size..])
}

// This is no method, since Wrapped's claims don't hold until its caller has added the line to
// `passed`, and the events to `history`.
fn add_line(
  edit streams: Streams,
  wrapping: Wrapping,
  line: [u8],
  arrived: Moment,
  edit outbox: Outbox,
) {
  proved require streams.is_ready(outbox) and line.size <= 128 * 1024
  claim streams.source == old streams.source and streams.size_limit == old streams.size_limit
  claim streams.marker == old streams.marker
  claim streams.is_ready(outbox) and outbox.follows(old outbox, streams.source, streams.size_limit)
  claim every stream: [u8] {
    text_from(outbox.events, stream) + streams.held(stream)
      == text_from(old outbox.events, stream)
        + (old streams).held(stream)
        + text_of_line(wrapping, line, stream)
  }

  if unwrap(wrapping, line) is some(record) {
    streams.push(record.stream, record.text, Dating { arrived, stamp: record.time }, edit outbox)
  } else {
    streams.push("", line, Dating { arrived }, edit outbox)
  }
}
