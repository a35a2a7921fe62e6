// Passes over the codes that color a terminal's text.

const color_parameters = ascii_set("0123456789;")

pub fn without_leading_colors(bytes: [u8]) -> [u8] {
  claim result.size <= bytes.size
  claim if bytes.first() != 0x1B { result == bytes }

  var at = 0
  while bytes.get(at) == 0x1B and bytes.get(at + 1) == '[' {
    end = bytes.skip(at + 2, color_parameters)
    if bytes.get(end) != 'm' { break }
    at = end + 1
  }

  bytes[at..]
}
