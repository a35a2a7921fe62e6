// Turns one source's bytes into lines, and its lines into events.

import ./event { Ending, Event, Outbox }
import ./reader { Reader }

pub type Source {
  name: List<u8>,
  reader: Reader = Reader.new(),
  // The event that lines are being added to. There's none while its bytes are empty.
  draft: Draft,
  // The start of a line whose newline hasn't come yet, and when it began to arrive.
  partial: List<u8> = [],
  line_arrived: Moment,
}

type Draft { id: Int = 0, arrived: Moment, bytes: List<u8> = [] }

pub fn Source.new(name: [u8], now: Moment) -> Source {
  Source { name, draft: Draft { arrived: now }, line_arrived: now }
}

pub fn Source.push(edit self, bytes: [u8], arrived: Moment, edit outbox: Outbox) {
  var at = 0
  while at < bytes.size {
    end = if bytes[at..].find('\n') is some(offset) { at + offset + 1 } else { bytes.size }
    @add_fragment(bytes[at..end], arrived, edit outbox)
    at = end
  }
}

// Returns everything, including a last line that has no newline.
pub fn Source.close(edit self, edit outbox: Outbox) {
  if not @partial.is_empty() { @add_line(replace(edit @partial, []), edit outbox) }
  @finish(:closed, edit outbox)
}

// Takes a whole line or a part of one.
fn Source.add_fragment(edit self, fragment: [u8], arrived: Moment, edit outbox: Outbox) {
  if @partial.is_empty() { @line_arrived = arrived }

  if fragment.last() != '\n' {
    @partial.extend(fragment)
  } else if @partial.is_empty() {
    @add_line(fragment, edit outbox)
  } else {
    @partial.extend(fragment)
    @add_line(replace(edit @partial, []), edit outbox)
  }
}

fn Source.add_line(edit self, line: [u8], edit outbox: Outbox) {
  if @reader.read(line) is :starts { @finish(:next_entry, edit outbox) }
  if @draft.bytes.is_empty() {
    @draft = Draft { id: outbox.new_id(), arrived: @line_arrived }
  }

  @draft.bytes.extend(line)
}

fn Source.finish(edit self, ending: Ending, edit outbox: Outbox) {
  if @draft.bytes.is_empty() { return }
  bytes = replace(edit @draft.bytes, [])
  outbox.events.push(Event { source: @name, id: @draft.id, arrived: @draft.arrived, bytes, ending })
}
