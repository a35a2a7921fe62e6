// How the collector says that its entries begin, and where that gives way.

import ./entry { Previous }
import ./line { Line, examine, is_cause }
import ./message { Message }

// An empty one means none.
pub type Marker = List<u8> where is_marker(it)

// What the marker does to a line:
// - nothing: the other rules judge it.
// - starts: it starts an entry, and ends any message.
// - starts_unless_message: it starts an entry, unless it turns out to be text of an error's
//   message.
pub type Effect = nothing | starts | starts_unless_message

const max_size = 64

pub fn is_marker(bytes: [u8]) -> Bool {
  bytes.size <= max_size and bytes.first() != ' ' and not bytes.any(c => c < 0x20 or c == 0x7F)
}

// Whether a line has the marker, and is no cause. A match after a color code is left to the code's
// own word.
pub spec fn starts_by(marker: [u8], line: [u8]) -> Bool {
  opaque
  start = line.first_items(1024)
  not marker.is_empty()
    and (start.starts_with(marker) or examine(start).plain.starts_with(marker))
    and not is_cause(start)
}

// These are all of the marker's exceptions.
pub fn effect_on(line: Line, marker: [u8], previous: Previous, message: Message) -> Effect {
  if marker.is_empty() or not line.plain.starts_with(marker) { return :nothing }

  // A cause stays with its error, and a signal with its Go panic.
  if line.kind is :cause(_) | :chain_link { return :nothing }
  if previous is :go_panic and line.plain.starts_with("[signal ") { return :nothing }

  // Text may stay with an error line. A frame can't, and nor can a crash's text before that line.
  if message.may_be_of_error() and line.kind is not :frame {
    :starts_unless_message
  } else {
    :starts
  }
}

// A line that the marker makes an entry's first is text, even if it looks like a part of a trace.
pub fn as_first_line(take line: Line) -> Line {
  if line.kind is :filler | :frame { Line { ..line, kind: :text } } else { line }
}
