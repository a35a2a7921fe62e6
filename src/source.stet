// Turns one source's bytes into lines, and its lines into events.

import ./draft { Draft }
import ./event { Outbox, SizeLimit }
import ./line { examined_size }
import ./reader { Reader }

pub type Source {
  reader: Reader = Reader.new(),
  draft: Draft,
  // The start of a line that the reader hasn't seen yet, and when it began to arrive.
  partial: List<u8> = [],
  line_arrived: Moment = Moment.epoch(),
  last_arrived: Moment = Moment.epoch(),
}

pub fn Source.new(name: [u8], size_limit: SizeLimit) -> Source {
  Source { draft: Draft.new(name, size_limit) }
}

pub fn Source.push(edit self, bytes: [u8], arrived: Moment, edit outbox: Outbox) {
  @last_arrived = arrived
  var at = 0
  while at < bytes.size {
    end = if bytes[at..].find('\n') is some(offset) { at + offset + 1 } else { bytes.size }
    @add_fragment(bytes[at..end], arrived, edit outbox)
    at = end
  }
}

// Completes the event if the source has been quiet for long enough. An unfinished line stays,
// since its rest would otherwise be in another event.
pub fn Source.tick(edit self, now: Moment, quiet_period: Duration, edit outbox: Outbox) {
  if now - @last_arrived < quiet_period or @draft.ends_mid_line() { return }
  @draft.finish(:quiet, edit outbox)

  // A pause inside a line comes from the writer's buffer, and says nothing about its entries.
  if @partial.is_empty() { @reader.pause() }
}

// Returns everything, including a last line that has no newline.
pub fn Source.close(edit self, edit outbox: Outbox) {
  if not @partial.is_empty() { @add_line(replace(edit @partial, []), edit outbox) }
  @draft.finish(:closed, edit outbox)
}

// Takes a whole line or a part of one.
fn Source.add_fragment(edit self, fragment: [u8], arrived: Moment, edit outbox: Outbox) {
  if @draft.ends_mid_line() {
    @draft.add(fragment, @line_arrived, edit outbox)
    return
  }

  ends_line = fragment.last() == '\n'
  if @partial.is_empty() { @line_arrived = arrived }
  if @partial.is_empty() and ends_line {
    @add_line(fragment, edit outbox)  // This usual case saves a copy.
    return
  }

  // A line that's too long for one piece goes ahead without its end, so that a source with no
  // newlines can't fill the memory. It still waits for all that the reader looks at.
  @partial.extend(fragment)
  if ends_line or @partial.size > max(@draft.size_limit, examined_size) {
    @add_line(replace(edit @partial, []), edit outbox)
  }
}

fn Source.add_line(edit self, line: [u8], edit outbox: Outbox) {
  if @reader.read(line) is :starts { @draft.finish(:next_entry, edit outbox) }
  @draft.add(line, @line_arrived, edit outbox)
}
