// Finds an error's message of several lines, which stays with the error if a frame or a cause
// follows it. Until that's known, its lines are judged and learned from like any others.

import ./entry { Entry, Verdict }
import ./habits { Habits }
import ./line { Line }
import ./trace { names_exception }

// What a line does for the lines that are waiting, if any, to learn if they're an error's message:
// - waits: it waits with them.
// - joins: it shows that they are, so they all continue the error's entry.
// - parts: it shows that they aren't, so each goes by its own verdict.
pub type Outcome = waits | joins | parts

// The most that may come between an error line and the frame or cause that shows it to be a
// message. Specs spell the numbers out on purpose, so that raising one fails a proof.
const max_lines = 64
const max_size = 16 * 1024

// The line that a message comes after:
// - nothing: no message is under way.
// - error_line: it's known to be one.
// - headline: it began an entry, and is an error line if it names an exception. Most headlines are
//   followed by another, so one isn't searched until it matters.
// - crash: it began a crash, and names no exception. Text joins that anyway, so this message only
//   matters for a line that's like the source's habit.
type Origin = nothing | error_line | headline | crash

// The lines since an error line or a crash, while they could all be more of its message.
pub type Message {
  origin: Origin = :nothing,
  lines: Size = 0,
  // How many more bytes it may have.
  room: Size = max_size,
  // Lines wait from the first that would start an entry. A message teaches no habit, so this keeps
  // the habits from before them.
  earlier_habits: Habits? = none,
  // Whether its latest line would be an error line, if that turned out to be no part of it.
  ends_with_error: Bool = false,
}
  claim @lines <= max_lines and @room <= max_size
  claim @earlier_habits is none or @lines > 0

// The most lines that may be waiting now, and the most bytes.
pub spec fn Message.waiting_lines(self) -> Int {
  if @earlier_habits is none { 0 } else { @lines }
}

pub spec fn Message.waiting_size(self) -> Int {
  if @earlier_habits is none { 0 } else { max_size - @room }
}

pub spec fn Message.has_counted(self, before: Message, lines: Int, size: Int) -> Bool {
  @waiting_lines() >= before.waiting_lines() + lines
    and @waiting_size() >= before.waiting_size() + size
}

pub spec fn Message.is_under_way(self) -> Bool { @origin is not :nothing }

// Whether a line would be more of it, and it's an error's.
pub spec fn Message.takes(self, line: Line, size: Int, entry: Entry, habits: Habits) -> Bool {
  line.kind is :text | :possible_frame | :filler
    and @origin is :error_line | :headline
    and @lines < 64
    and size <= @room
    and @may_include(line, entry, habits)
}

pub fn Message.new() -> Message { Message {} }

// Whether it may be an error's, and not just the text of a crash that has had no error line yet.
pub fn Message.may_be_of_error(self) -> Bool { @origin is :error_line | :headline }

// Whether a line could be more of the message, if there's room for it.
fn Message.may_include(self, line: Line, entry: Entry, habits: Habits) -> Bool {
  if @origin is :nothing { return false }

  // A line that only might be a frame is no better a sign than any other text.
  is_filler_or_indented = line.kind is :filler or entry.is_indented(line)
  is_loose_text = line.kind is :text | :possible_frame and not entry.is_line_due()
  if not is_filler_or_indented and not is_loose_text { return false }
  if @origin is :headline and @lines == 0 and not names_exception(entry.headline) { return false }

  // An error only quotes an indented exception, but for a crash that's its first error line.
  if is_filler_or_indented { return @may_be_of_error() or not names_exception(line.text) }
  not (names_exception(line.text) or (@earlier_habits else habits).ends_message(line.text))
}

// Takes a line that has been judged, and that the entry and the habits haven't yet taken.
pub fn Message.follow(
  edit self,
  line: Line,
  size: Size,
  verdict: Verdict,
  entry: Entry,
  edit habits: Habits,
) -> Outcome {
  claim (result is :joins) == (line.kind is :frame | :cause(_) | :chain_link)
  claim if result is :waits {
    @has_counted(old self, 1, size) and (old self).is_under_way()
  }

  is_trace = line.kind is :frame | :cause(_) | :chain_link
  origin = as_origin(line, verdict, entry)
  if not is_trace and @may_include(line, entry, habits) and @lines < max_lines and @use_room(size) {
    @lines += 1
    @ends_with_error = origin is :error_line
    if verdict is :starts and @earlier_habits is none { @earlier_habits = habits }
    return @outcome()
  }

  // What the waiting lines taught is undone. A swap saves a copy.
  if is_trace and edit @earlier_habits is some(earlier) { swap(edit habits, edit earlier) }
  self = Message { origin }
  if is_trace { :joins } else { :parts }
}

// Takes more of a long line, which only matters for its size.
pub fn Message.follow_rest(edit self, size: Size) -> Outcome {
  claim if result is :waits { @has_counted(old self, 0, size) }

  if @lines > 0 and not @use_room(size) { @end_mid_line() }
  @outcome()
}

pub fn Message.end(edit self) { self = Message {} }

// Ends it before an unfinished line, unless that's the error line itself. The line may begin a
// message of its own, as it would have if it had come whole.
pub fn Message.end_mid_line(edit self) {
  if @lines > 0 {
    self = Message { origin: if @ends_with_error { :error_line } else { :nothing } }
  }
}

// Returns false if the bytes don't fit.
fn Message.use_room(edit self, size: Size) -> Bool {
  if size > @room { return false }
  @room -= size
  true
}

fn Message.outcome(self) -> Outcome {
  if @earlier_habits is none { :parts } else { :waits }
}

// What kind of message a line would begin.
fn as_origin(line: Line, verdict: Verdict, entry: Entry) -> Origin {
  if verdict is :starts {
    is_bare_crash = line.kind is :crash | :script_place and not names_exception(line.text)
    return if is_bare_crash { :crash } else { :headline }
  }

  if is_error_line(line, entry) { :error_line } else { :nothing }
}

// Whether a line that continues the entry has the start of an error's message.
fn is_error_line(line: Line, entry: Entry) -> Bool {
  if line.kind is :cause(_) { return true }
  if line.kind is :filler | :frame { return false }
  (entry.is_line_due() and not entry.is_indented(line)) or names_exception(line.text)
}
