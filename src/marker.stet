// How the collector says that its entries begin.

// An empty one means none.
pub type Marker = List<u8> where is_marker(it)

const max_size = 64

pub fn is_marker(bytes: [u8]) -> Bool {
  bytes.size <= max_size and bytes.first() != ' ' and not bytes.any(c => c < 0x20 or c == 0x7F)
}
