// Decides, line by line, where one source's entries start.

import ./entry { Entry, Verdict, in_context }
import ./habits { Habits }
import ./line { Line, examine, is_cause, is_frame_or_cause }
import ./marker { Marker, starts_by }
import ./message { Message, Outcome }

pub data Reading { verdict: Verdict, outcome: Outcome }

pub type Reader {
  pub readonly marker: Marker,
  habits: Habits = Habits.new(),
  entry: Entry = Entry.new(),
  message: Message = Message.new(),
}
  claim every method { @marker == old @marker }

// How many bytes of earlier lines it keeps a copy of.
pub spec fn Reader.copied_size(self) -> Int { @entry.copied_size() }

// The most lines that may be waiting now, and the most bytes.
pub spec fn Reader.waiting_lines(self) -> Int { @message.waiting_lines() }

pub spec fn Reader.waiting_size(self) -> Int { @message.waiting_size() }

pub spec fn Reader.has_message(self) -> Bool { @message.is_under_way() }

// The marker gives way to a Go panic's signal.
pub spec fn Reader.takes_for_signal(self, bytes: [u8]) -> Bool {
  opaque
  @entry.previous is :go_panic and examine(bytes.first_items(1024)).plain.starts_with("[signal ")
}

// It may also give way to a line that would be more of an error's message if there were no marker.
pub spec fn Reader.takes_for_message(self, bytes: [u8]) -> Bool {
  opaque
  @message.takes(examine(bytes.first_items(1024)), bytes.size, @entry, @habits)
}

// Whether the marker gives way to no line that it didn't before.
pub spec fn Reader.is_as_strict_as(self, before: Reader) -> Bool {
  every bytes: [u8] {
    (before.takes_for_signal(bytes) or not @takes_for_signal(bytes))
      and (before.takes_for_message(bytes) or not @takes_for_message(bytes))
  }
}

pub fn Reader.new(marker: Marker) -> Reader { Reader { marker } }

// Notes a quiet period between two lines.
pub fn Reader.pause(edit self) {
  claim if not (old self).has_message() { @is_as_strict_as(old self) }

  @entry.pause()
}

// Notes a quiet period anywhere, which ends a message unless it falls inside the error line itself.
pub fn Reader.end_message(edit self, is_mid_line: Bool) {
  claim is_mid_line or (@is_as_strict_as(old self) and not @has_message())

  if is_mid_line { @message.end_mid_line() } else { @message.end() }
}

// Takes a line, or the start of a long one.
pub fn Reader.read(edit self, bytes: [u8]) -> Reading {
  claim if is_cause(bytes) { result.verdict is :continues and result.outcome is :joins }
  claim if result.outcome is :joins { is_frame_or_cause(bytes) }
  claim if starts_by(@marker, bytes) and not (old self).takes_for_signal(bytes) {
    result.verdict is :starts
      and (result.outcome is :parts
        or (result.outcome is :waits and (old self).takes_for_message(bytes)))
  }

  claim (@entry.previous is :go_panic) == examine(bytes).text.starts_with("panic:")
  claim if result.outcome is :waits { @message.has_counted(old @message, 1, bytes.size) }

  var line = in_context(examine(bytes), @entry.is_in_traceback)
  starts_by_marker = @starts_by_marker(line)
  if starts_by_marker {
    // It's no part of the trace before it, though it may turn out to be in an error's message.
    if line.kind is :frame or not @message.may_be_of_error() { @message.end() }
    if line.kind is :filler | :frame { line.kind = :text }
  }

  verdict: Verdict = if starts_by_marker { :starts } else { @entry.judge(line, @habits) }
  outcome = @message.follow(line, bytes.size, verdict, @entry, edit @habits)
  @entry.follow(line, verdict, edit @habits)
  Reading { verdict, outcome }
}

// A cause stays with its error, and a signal with its panic, even if it begins with the marker.
fn Reader.starts_by_marker(self, line: Line) -> Bool {
  not @marker.is_empty()
    and line.plain.starts_with(@marker)
    and line.kind is not (:cause(_) | :chain_link)
    and not (@entry.previous is :go_panic and line.plain.starts_with("[signal "))
}

// Takes more of a long line, which only matters for its size.
pub fn Reader.read_rest(edit self, size: Size) -> Outcome {
  claim if result is :waits { @message.has_counted(old @message, 0, size) }

  @message.follow_rest(size)
}
