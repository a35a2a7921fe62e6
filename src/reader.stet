// Decides, line by line, where one stream's entries start. The marker has the first say, then the
// entry so far, and an error's message may overrule both.

import ./entry { Entry, Verdict, in_context }
import ./habits { Habits }
import ./line { examine, is_cause, is_frame_or_cause }
import ./marker { Marker, as_first_line, effect_on, starts_by }
import ./message { Message, Outcome }

pub data Reading { verdict: Verdict, outcome: Outcome }

pub type Reader {
  pub readonly marker: Marker,
  habits: Habits = Habits.new(),
  entry: Entry = Entry.new(),
  message: Message = Message.new(),
}
  claim every method { @marker == old @marker }

// How many bytes of earlier lines it keeps a copy of.
pub spec fn Reader.copied_size(self) -> Int { @entry.copied_size() }

// The most lines that may be waiting now, and the most bytes.
pub spec fn Reader.waiting_lines(self) -> Int { @message.waiting_lines() }

pub spec fn Reader.waiting_size(self) -> Int { @message.waiting_size() }

pub spec fn Reader.has_message(self) -> Bool { @message.is_under_way() }

// The marker gives way to a Go panic's signal.
pub spec fn Reader.takes_for_signal(self, bytes: [u8]) -> Bool {
  opaque
  @entry.previous is :go_panic and examine(bytes.first_items(1024)).plain.starts_with("[signal ")
}

// It may also give way to a line that would be more of an error's message if there were no marker.
pub spec fn Reader.takes_for_message(self, bytes: [u8]) -> Bool {
  opaque
  @message.takes(examine(bytes.first_items(1024)), bytes.size, @entry, @habits)
}

// Whether the marker gives way to no line that it didn't before.
pub spec fn Reader.is_as_strict_as(self, before: Reader) -> Bool {
  every bytes: [u8] {
    (before.takes_for_signal(bytes) or not @takes_for_signal(bytes))
      and (before.takes_for_message(bytes) or not @takes_for_message(bytes))
  }
}

pub fn Reader.new(marker: Marker) -> Reader { Reader { marker } }

// Notes a quiet period between two lines.
pub fn Reader.pause(edit self) {
  claim if not (old self).has_message() { @is_as_strict_as(old self) }

  @entry.pause()
}

// Notes a quiet period anywhere, which ends a message unless it falls inside the error line itself.
pub fn Reader.end_message(edit self, is_mid_line: Bool) {
  claim is_mid_line or (@is_as_strict_as(old self) and not @has_message())

  if is_mid_line { @message.end_mid_line() } else { @message.end() }
}

// Takes a line, or the start of a long one.
pub fn Reader.read(edit self, bytes: [u8]) -> Reading {
  claim if is_cause(bytes) { result.verdict is :continues and result.outcome is :joins }
  claim if result.outcome is :joins { is_frame_or_cause(bytes) }
  claim if starts_by(@marker, bytes) and not (old self).takes_for_signal(bytes) {
    result.verdict is :starts
      and (result.outcome is :parts
        or (result.outcome is :waits and (old self).takes_for_message(bytes)))
  }

  claim (@entry.previous is :go_panic) == examine(bytes).text.starts_with("panic:")
  claim if result.outcome is :waits { @message.has_counted(old @message, 1, bytes.size) }

  seen = in_context(examine(bytes), @entry.is_in_traceback)
  effect = effect_on(seen, @marker, @entry.previous, @message)
  line = if effect is :nothing { seen } else { as_first_line(seen) }
  verdict: Verdict = if effect is :nothing { @entry.judge(line, @habits) } else { :starts }

  if effect is :starts { @message.end() }
  outcome = @message.follow(line, bytes.size, verdict, @entry, edit @habits)
  @entry.follow(line, verdict, edit @habits)
  Reading { verdict, outcome }
}

// Takes more of a long line, which only matters for its size.
pub fn Reader.read_rest(edit self, size: Size) -> Outcome {
  claim if result is :waits { @message.has_counted(old @message, 0, size) }

  @message.follow_rest(size)
}
