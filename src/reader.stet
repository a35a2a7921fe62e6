// Decides, line by line, where one source's entries start.

pub type Verdict = starts | continues

pub type Reader {
  // The indentation of the current entry's first line, or none before the first entry.
  entry_indent: Int? = none,
}

// Only this much of a line is looked at, so that a long one can be placed before its end arrives.
pub const examined_size = 1024

const indentation = ascii_set(" \t")

pub fn Reader.new() -> Reader { Reader {} }

pub fn Reader.read(edit self, whole_line: [u8]) -> Verdict {
  line = whole_line.first_items(examined_size)
  if line.trim().is_empty() { return :continues }

  indent = line.skip(0, indentation)
  if @entry_indent is some(first) and indent > first { return :continues }
  @entry_indent = indent
  :starts
}
