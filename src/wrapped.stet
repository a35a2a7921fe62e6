// Turns a wrapped source's bytes into records, and gives their text to its streams.

import ./event { Dating, SizeLimit }
import ./outbox { Outbox }
import ./streams { Streams }
import ./wrapping { Wrapping, unwrap }

// With its newline.
const max_line_size = 128 * 1024

pub type Wrapped {
  pub readonly wrapping: Wrapping,
  pub readonly streams: Streams,
  // The start of a line that may still turn out to be a record.
  pub readonly partial: List<u8> = [],
  // Whether the unfinished line is too long for that, and so is passed on as it comes.
  is_overlong: Bool = false,
  // It's none until the first bytes.
  pub readonly last_arrived: Moment? = none,
}
  claim @partial.size <= 128 * 1024

pub fn Wrapped.new(name: [u8], wrapping: Wrapping, size_limit: SizeLimit) -> Wrapped {
  Wrapped { wrapping, streams: Streams.new(name, size_limit) }
}

// It doesn't look for a pause, so call tick first.
pub fn Wrapped.push(edit self, bytes: [u8], arrived: Moment, edit outbox: Outbox) {
  @last_arrived = arrived
  var at = 0
  while at < bytes.size {
    end = if bytes[at..].find('\n') is some(offset) { at + offset + 1 } else { bytes.size }
    @add_fragment(bytes[at..end], arrived, edit outbox)
    at = end
  }
}

pub fn Wrapped.tick(edit self, now: Moment, quiet_period: Duration, edit outbox: Outbox) {
  @streams.tick(now, quiet_period, edit outbox)
}

// A close has no time, so an unfinished line arrives with its last byte.
pub fn Wrapped.close(edit self, edit outbox: Outbox) {
  line = replace(edit @partial, [])
  if @last_arrived is some(arrived) {
    add_line(edit @streams, @wrapping, line, arrived, edit outbox)
  }

  @streams.close(edit outbox)
}

// Takes a whole line or a part of one.
fn Wrapped.add_fragment(edit self, fragment: [u8], arrived: Moment, edit outbox: Outbox) {
  ends_line = fragment.last() == '\n'
  if @is_overlong or @partial.size + fragment.size > max_line_size {
    start = replace(edit @partial, [])
    @streams.push("", start, Dating { arrived }, edit outbox)
    @streams.push("", fragment, Dating { arrived }, edit outbox)
    @is_overlong = not ends_line
  } else if not ends_line {
    @partial.extend(fragment)
  } else if @partial.is_empty() {
    // This usual case saves a copy.
    add_line(edit @streams, @wrapping, fragment, arrived, edit outbox)
  } else {
    line = replace(edit @partial, []) + fragment
    add_line(edit @streams, @wrapping, line, arrived, edit outbox)
  }
}

fn add_line(
  edit streams: Streams,
  wrapping: Wrapping,
  line: [u8],
  arrived: Moment,
  edit outbox: Outbox,
) {
  if unwrap(wrapping, line) is some(record) {
    streams.push(record.stream, record.text, Dating { arrived, stamp: record.time }, edit outbox)
  } else {
    streams.push("", line, Dating { arrived }, edit outbox)
  }
}
