// Says what a line looks like on its own, whatever came before it.

import ./header { is_header }

// Only this much of a line is looked at, so that a long one can be placed before its end arrives.
pub const examined_size = 1024

pub type Kind = filler | header | text

pub data Line {
  // In columns.
  indent: Int,
  // The line without its leading colors, or the space around it.
  text: [u8],
  kind: Kind,
}

const tab_width = 8
const indentation = ascii_set(" \t")
const color_parameters = ascii_set("0123456789;")
const closers = ascii_set(")]};,")

pub fn examine(bytes: [u8]) -> Line {
  plain = without_leading_colors(bytes.first_items(examined_size))
  text = plain.trim()
  margin = plain[..plain.skip(0, indentation)]
  Line {
    indent: margin.size + margin.count(c => c == '\t') * (tab_width - 1),
    text,
    kind: kind_of(text),
  }
}

fn without_leading_colors(bytes: [u8]) -> [u8] {
  var at = 0
  while bytes.get(at) == 0x1B and bytes.get(at + 1) == '[' {
    end = bytes.skip(at + 2, color_parameters)
    if bytes.get(end) != 'm' { break }
    at = end + 1
  }

  bytes[at..]
}

fn kind_of(text: [u8]) -> Kind {
  // A filler is blank, or only closes brackets.
  if text.skip(0, closers) == text.size { return :filler }
  if is_header(text) { return :header }
  :text
}
