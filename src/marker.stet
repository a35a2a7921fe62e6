// How the collector says that its entries begin.

import ./line { examine, is_cause }

// An empty one means none.
pub type Marker = List<u8> where is_marker(it)

const max_size = 64

pub fn is_marker(bytes: [u8]) -> Bool {
  bytes.size <= max_size and bytes.first() != ' ' and not bytes.any(c => c < 0x20 or c == 0x7F)
}

// Whether a line has the marker, and is no cause. A match after a color code is left to the code's
// own word.
pub spec fn starts_by(marker: [u8], line: [u8]) -> Bool {
  opaque
  start = line.first_items(1024)
  not marker.is_empty()
    and (start.starts_with(marker) or examine(start).plain.starts_with(marker))
    and not is_cause(start)
}
