// Decides, line by line, where one source's entries start.

import ./line { Line, examine }

pub type Verdict = starts | continues

pub type Reader {
  // The indentation of the current entry's first line, or none before the first entry.
  entry_indent: Int? = none,
}

pub fn Reader.new() -> Reader { Reader {} }

pub fn Reader.read(edit self, bytes: [u8]) -> Verdict {
  line = examine(bytes)
  if line.kind is :filler or @is_indented(line) { return :continues }
  @entry_indent = line.indent
  :starts
}

// Some loggers align their headers with one space, as in " INFO" above "ERROR".
fn Reader.is_indented(self, line: Line) -> Bool {
  first = @entry_indent else return false
  padding = if line.kind is :header { 1 } else { 0 }
  line.indent > first + padding
}
