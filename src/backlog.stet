// The lines that wait until it's known whether they're more of an error's message.

import ./draft { Draft }
import ./event { Outbox, are_well_cut, bytes_from, only_adds_to }

// A line, and whether it starts an entry if it turns out to be no part of the message.
data Waiting { bytes: List<u8>, arrived: Moment, starts: Bool }

pub type Backlog { lines: List<Waiting> = [] }

pub fn Backlog.new() -> Backlog { Backlog {} }

pub fn Backlog.ends_mid_line(self) -> Bool {
  @lines.last() is some(line) and line.bytes.last() != '\n'
}

// Takes a line, or the next part of an unfinished one.
pub fn Backlog.add(edit self, bytes: [u8], arrived: Moment, starts: Bool) {
  if @ends_mid_line() {
    @lines[@lines.size - 1].bytes.extend(bytes)
  } else {
    @lines.push(Waiting { bytes, arrived, starts })
  }
}

// Moves the lines on, either as more of the open event or as the entries that they'd otherwise be.
pub fn Backlog.release(edit self, is_message: Bool, edit draft: Draft, edit outbox: Outbox) {
  if @lines.is_empty() { return }

  for line in replace(edit @lines, []) {
    if line.starts and not is_message { draft.finish(:next_entry, edit outbox) }
    draft.add(line.bytes, line.arrived, edit outbox)
  }
}
