// Decides, line by line, where one source's entries start.

import ./entry { Entry, Verdict, in_context }
import ./habits { Habits }
import ./line { Line, examine, is_cause, is_frame_or_cause }
import ./marker { Marker, starts_by }
import ./trace

// What a line does for the lines that are waiting, if any, to learn if they're an error's message:
// - waits: it waits with them.
// - joins: it shows that they are, so they all continue the error's entry.
// - parts: it shows that they aren't, so each goes by its own verdict.
pub type Outcome = waits | joins | parts

pub data Reading { verdict: Verdict, outcome: Outcome }

// The most that may come between an error line and the frame or cause that shows it to be a
// message.
const max_message_lines = 64
const max_message_size = 16 * 1024

// The line that a message comes after:
// - error_line: it's known to be one.
// - headline: it began an entry, and is an error line if it names an exception. Most headlines are
//   followed by another, so one isn't searched until it matters.
// - crash: it began a crash, and names no exception. Text joins that anyway, so this message only
//   matters for a line that's like the source's habit.
type Origin = error_line | headline | crash

// The lines since an error line or a crash, while they could all be more of its message.
type Message {
  origin: Origin = :error_line,
  lines: Size = 0,
  // How many more bytes it may have.
  room: Size = max_message_size,
  // Lines wait from the first that would start an entry. They're judged and learned from as usual,
  // so this keeps the habits from before them.
  habits: Habits? = none,
  // Whether its latest line would be an error line, if that turned out to be no part of it.
  ends_with_error: Bool = false,
}
  claim @lines <= max_message_lines and @room <= max_message_size
  claim @habits is none or @lines > 0

pub type Reader {
  pub readonly marker: Marker,
  habits: Habits = Habits.new(),
  entry: Entry = Entry.new(),
  message: Message? = none,
}
  claim every method { @marker == old @marker }

// How many bytes of earlier lines it keeps a copy of.
pub spec fn Reader.copied_size(self) -> Int { @entry.copied_size() }

// The most lines that may be waiting now, and the most bytes.
pub spec fn Reader.waiting_lines(self) -> Int {
  if @message is some(message) and message.habits is not none { message.lines } else { 0 }
}

pub spec fn Reader.waiting_size(self) -> Int {
  if @message is some(message) and message.habits is not none {
    max_message_size - message.room
  } else {
    0
  }
}

pub spec fn Reader.has_message(self) -> Bool { @message is not none }

spec fn Reader.has_counted(self, before: Reader, lines: Int, size: Int) -> Bool {
  @waiting_lines() >= before.waiting_lines() + lines
    and @waiting_size() >= before.waiting_size() + size
}

// The marker gives way to a Go panic's signal.
pub spec fn Reader.takes_for_signal(self, bytes: [u8]) -> Bool {
  opaque
  @entry.previous is :go_panic and examine(bytes.first_items(1024)).plain.starts_with("[signal ")
}

// It may also give way to a line that would be more of an error's message if there were no marker.
pub spec fn Reader.takes_for_message(self, bytes: [u8]) -> Bool {
  opaque
  line = examine(bytes.first_items(1024))
  line.kind is :text | :possible_frame | :filler
    and @message is some(message)
    and message.origin is not :crash
    and message.lines < 64
    and bytes.size <= message.room
    and @may_be_message(line)
}

// Whether the marker gives way to no line that it didn't before.
pub spec fn Reader.is_as_strict_as(self, before: Reader) -> Bool {
  every bytes: [u8] {
    (before.takes_for_signal(bytes) or not @takes_for_signal(bytes))
      and (before.takes_for_message(bytes) or not @takes_for_message(bytes))
  }
}

pub fn Reader.new(marker: Marker) -> Reader { Reader { marker } }

// Notes a quiet period between two lines.
pub fn Reader.pause(edit self) {
  claim if not (old self).has_message() { @is_as_strict_as(old self) }

  @entry.pause()
}

// Notes a quiet period anywhere, which ends a message unless it falls inside the error line itself.
pub fn Reader.end_message(edit self, is_mid_line: Bool) {
  claim is_mid_line or (@is_as_strict_as(old self) and not @has_message())

  if is_mid_line { @end_message_mid_line() } else { @message = none }
}

// The unfinished line is no part of the message after all, but may begin one of its own, as it
// would have if it had come whole.
fn Reader.end_message_mid_line(edit self) {
  message = @message else return
  if message.lines > 0 {
    @message = if message.ends_with_error { Message {} } else { none }
  }
}

// Takes a line, or the start of a long one.
pub fn Reader.read(edit self, bytes: [u8]) -> Reading {
  claim if is_cause(bytes) { result.verdict is :continues and result.outcome is :joins }
  claim if result.outcome is :joins { is_frame_or_cause(bytes) }
  claim if starts_by(@marker, bytes) and not (old self).takes_for_signal(bytes) {
    result.verdict is :starts
      and (result.outcome is :parts
        or (result.outcome is :waits and (old self).takes_for_message(bytes)))
  }

  claim (@entry.previous is :go_panic) == examine(bytes).text.starts_with("panic:")
  claim if result.outcome is :waits { @has_counted(old self, 1, bytes.size) }

  var line = in_context(examine(bytes), @entry.is_in_traceback)
  starts_by_marker = @starts_by_marker(line)
  if starts_by_marker {
    // It's no part of the trace before it, though it may turn out to be in an error's message.
    if line.kind is :frame or @message?.origin is some(:crash) { @message = none }
    if line.kind is :filler | :frame { line.kind = :text }
  }

  verdict: Verdict = if starts_by_marker { :starts } else { @entry.judge(line, @habits) }
  outcome = @follow_message(line, bytes.size, verdict)
  @entry.follow(line, verdict, edit @habits)
  Reading { verdict, outcome }
}

// A cause stays with its error, and a signal with its panic, even if it begins with the marker.
fn Reader.starts_by_marker(self, line: Line) -> Bool {
  not @marker.is_empty()
    and line.plain.starts_with(@marker)
    and line.kind is not (:cause(_) | :chain_link)
    and not (@entry.previous is :go_panic and line.plain.starts_with("[signal "))
}

// Takes more of a long line, which only matters for its size.
pub fn Reader.read_rest(edit self, size: Size) -> Outcome {
  claim if result is :waits { @has_counted(old self, 0, size) }

  edit message = @message else return :parts
  if message.lines > 0 and not message.use_room(size) { @end_message_mid_line() }
  if @message?.habits is none { :parts } else { :waits }
}

// Returns false if the bytes don't fit.
fn Message.use_room(edit self, size: Size) -> Bool {
  if size > @room { return false }
  @room -= size
  true
}

fn Reader.follow_message(edit self, line: Line, size: Size, verdict: Verdict) -> Outcome {
  claim (result is :joins) == (line.kind is :frame | :cause(_) | :chain_link)
  claim if result is :waits { @has_counted(old self, 1, size) and old @message is not none }

  is_trace = line.kind is :frame | :cause(_) | :chain_link
  is_error = verdict is :continues and @is_error_line(line)
  if not is_trace and @may_be_message(line) and edit @message is some(message) {
    if message.lines < max_message_lines and message.use_room(size) {
      message.lines += 1
      message.ends_with_error = is_error
      if verdict is :starts and message.habits is none { message.habits = @habits }
      return if message.habits is none { :parts } else { :waits }
    }
  }

  if is_trace and @message?.habits is some(earlier) { @habits = earlier }
  @message = if verdict is :starts {
    is_crash = line.kind is :crash | :script_place and not trace.names_exception(line.text)
    Message { origin: if is_crash { :crash } else { :headline } }
  } else if is_error {
    Message {}
  } else {
    none
  }

  if is_trace { :joins } else { :parts }
}

fn Reader.may_be_message(self, line: Line) -> Bool {
  message = @message else return false
  is_marked = line.kind is :filler or @entry.is_indented(line)

  // A line that only might be a frame is no better a sign than any other text.
  if not is_marked and (line.kind is not (:text | :possible_frame) or @entry.is_line_due()) {
    return false
  }

  if message.lines == 0
      and message.origin is :headline
      and not trace.names_exception(@entry.headline) {
    return false
  }

  // An error only quotes an indented exception, but a crash has had no error line yet.
  if is_marked {
    return message.origin is not :crash or not trace.names_exception(line.text)
  }

  not (trace.names_exception(line.text) or (message.habits else @habits).ends_message(line.text))
}

// Whether a line that continues the entry has the start of an error's message.
fn Reader.is_error_line(self, line: Line) -> Bool {
  if line.kind is :cause(_) { return true }
  if line.kind is :filler | :frame { return false }
  (@entry.is_line_due() and not @entry.is_indented(line)) or trace.names_exception(line.text)
}
