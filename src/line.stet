// Says what a line looks like on its own, whatever came before it.

import ./color { without_leading_colors }
import ./header { Header, header_of }
import ./trace

// Only this much of a line is looked at, so that a long one can be placed before its end arrives.
// Specs spell the number out on purpose, so that a change to it fails a proof.
pub const examined_size = 1024

pub type Kind =
  | filler            // It's blank, or only closes brackets.
  | header(Header)    // It has a timestamp or a level, or is JSON or logfmt with one.
  | crash             // "Exception in thread …"
  | rust_panic        // "thread 'main' panicked at …:", or "… has overflowed its stack"
  | script_place      // "/app/index.js:12"
  | traceback         // "Traceback (most recent call last):"
  | group_traceback   // "  + Exception Group Traceback (most recent call last):"
  | remote_traceback  // "multiprocessing.pool.RemoteTraceback:"
  | chain_link        // "During handling of the above exception, …"
  | exception(Name)   // "TypeError: …"
  | cause(Name)       // "Caused by: …"
  | frame             // "at …"
  | possible_frame    // "#0 …"
  | text

// Whether a line names an exception's class with its package, as in java.io.IOException.
pub type Name = qualified | bare

pub data Line {
  // In columns. It leaves out the margin that Python gives an exception group.
  indent: Size,
  // The line without its leading colors.
  plain: [u8],
  // The same without the space around it.
  text: [u8],
  kind: Kind,
  // Whether it goes on past what was looked at.
  is_long: Bool,
}

const tab_width = 8
const group_margin = 2
const indentation = ascii_set(" \t")
const closers = ascii_set(")]};,")

// Causes are spelled out, so that a slip in recognizing one can't hide from the claims. That leaves
// PHP's, and any that follows a color code, to the code's own word. Only a line's start is given
// to `examine`, since code takes no list as long as a spec's may be.
pub spec fn is_cause(bytes: [u8]) -> Bool {
  is_plain_cause(bytes) or examine(bytes.first_items(1024)).kind is :cause(_) | :chain_link
}

pub spec fn is_frame_or_cause(bytes: [u8]) -> Bool {
  opaque
  examine(bytes.first_items(1024)).kind is :frame | :cause(_) | :chain_link
}

spec fn is_plain_cause(bytes: [u8]) -> Bool {
  text = bytes.first_items(1024).trim()
  trace.has_cause_prefix(text) or trace.has_chain_prefix(text)
}

// Whether the first line of an event is a cause.
pub spec fn begins_with_cause(bytes: [u8]) -> Bool {
  opaque
  is_cause(examined_part(bytes))
}

spec fn examined_part(bytes: [u8]) -> [u8] {
  start = bytes.first_items(examined_size)
  start.first_items(start.find_or_end('\n') + 1)
}

// Whether there's enough of a first line that no more bytes could change what it looks like.
pub spec fn is_settled(bytes: [u8]) -> Bool { bytes.has('\n') or bytes.size >= examined_size }

pub proof fn stays_settled(bytes: [u8], more: [u8]) {
  require is_settled(bytes)
  claim is_settled(bytes + more) and begins_with_cause(bytes + more) == begins_with_cause(bytes)
}

pub spec fn is_one_line(bytes: [u8]) -> Bool {
  not bytes.is_empty() and not bytes[..bytes.size - 1].has('\n')
}

pub proof fn is_its_first_line(line: [u8]) {
  require is_one_line(line)
  claim begins_with_cause(line) == is_cause(line)
}

pub fn examine(bytes: [u8]) -> Line {
  claim result.text.size <= examined_size
  claim if bytes.first() != 0x1B { result.plain == bytes.first_items(1024) }
  claim if is_plain_cause(bytes) { result.kind is :cause(_) | :chain_link }

  plain = without_leading_colors(bytes.first_items(examined_size))
  text = plain.trim()

  // Such a cause has no color code before it, so `text` is the text that its spec looks at.
  prove if is_plain_cause(bytes) { bytes[0] != 0x1B }
  margin = plain[..plain.skip(0, indentation)]
  columns = margin.size + margin.count(c => c == '\t') * (tab_width - 1)
  kind = kind_of(text, margin.size > 0)
  indent = if kind is :group_traceback { max(columns - group_margin, 0) } else { columns }
  Line { indent, plain, text, kind, is_long: bytes.size > examined_size }
}

fn kind_of(text: [u8], is_indented: Bool) -> Kind {
  claim if trace.has_cause_prefix(text) or trace.has_chain_prefix(text) {
    result is :cause(_) | :chain_link
  }

  if trace.cause(text) is some(error) { return :cause(name_in(error)) }
  if trace.is_chain_link(text) { return :chain_link }
  if text.skip(0, closers) == text.size { return :filler }

  // Memory may hold anything, even a time.
  if trace.is_memory_row(text) { return :possible_frame }
  if header_of(text) is some(header) { return :header(header) }
  if trace.is_frame(text, is_indented) { return :frame }
  if trace.is_crash(text) { return :crash }
  if trace.is_rust_overflow(text) { return :rust_panic }
  if trace.is_rust_panic(text) {
    return if text.ends_with(":") { :rust_panic } else { :crash }
  }

  if trace.is_script_place(text) { return :script_place }
  if trace.is_traceback(text) { return :traceback }
  if trace.is_group_traceback(text) { return :group_traceback }
  if trace.is_remote_traceback(text) { return :remote_traceback }
  if trace.exception_name(text) is not none { return :exception(name_in(text)) }
  if trace.is_possible_frame(text) { return :possible_frame }
  :text
}

fn name_in(text: [u8]) -> Name {
  if trace.exception_name(text) is some(name) and name.has('.') { :qualified } else { :bare }
}
