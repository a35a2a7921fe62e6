// Decides, line by line, where one source's entries start.

import ./habits { Habits, Opening, opening_of }
import ./header { is_java_date_line, is_java_level_line, is_json_object }
import ./line { Kind, Line, Name, examine, examined_size, is_cause, is_frame_or_cause }
import ./marker { Marker, starts_by }
import ./trace

pub type Verdict = starts | continues

// What a line does for the lines that are waiting, if any, to learn if they're an error's message:
// - waits: it waits with them.
// - joins: it shows that they are, so they all continue the error's entry.
// - parts: it shows that they aren't, so each goes by its own verdict.
pub type Outcome = waits | joins | parts

pub data Reading { verdict: Verdict, outcome: Outcome }

// How far the current entry has got through a trace:
// - plain: it has no trace.
// - message: an exception has been named, and its message may run on until the first frame.
// - last_line: one unindented line is due, which is Python's exception or Rust's message.
// - chained: Python has said that another exception follows.
// - remote: Python is about to quote another process's traceback.
// - excerpt: Node is quoting the code that threw, and will then name the exception.
// - thrown: Node has printed an error in brackets, unless that was still the text that it quotes.
// - frames: it has a trace, and nothing in particular is due.
type Stage = plain | message | last_line | chained | remote | excerpt | thrown | frames

// What the line directly before was, if that matters to the next:
// - java_date: Java's built-in logger puts the level on the next line.
// - rust_panic: it began a panic's entry, and the message is next.
// - go_panic: a signal may be next. It's indented if it came during another panic.
type Previous = java_date | rust_panic | go_panic | other

// A guess that's wrong would otherwise swallow the rest of a busy log.
const max_guesses = 64

// The most that may come between an error line and the frame or cause that shows it to be a
// message.
const max_message_lines = 64
const max_message_size = 16 * 1024

// The line that a message comes after:
// - error_line: it's known to be one.
// - headline: it began an entry, and is an error line if it names an exception. Most headlines are
//   followed by another, so one isn't searched until it matters.
// - crash: it began a crash, and names no exception. Text joins that anyway, so this message only
//   matters for a line that's like the source's habit.
type Origin = error_line | headline | crash

// The lines since an error line or a crash, while they could all be more of its message.
type Message {
  origin: Origin = :error_line,
  lines: Size = 0,
  // How many more bytes it may have.
  room: Size = max_message_size,
  // Lines wait from the first that would start an entry. They're judged and learned from as usual,
  // so this keeps the habits from before them.
  habits: Habits? = none,
  // Whether its latest line would be an error line, if that turned out to be no part of it.
  ends_with_error: Bool = false,
}
  claim @lines <= max_message_lines and @room <= max_message_size
  claim @habits is none or @lines > 0

pub type Reader {
  pub readonly marker: Marker,
  habits: Habits = Habits.new(),
  // The current entry's first line. Its indentation is none before the first entry.
  headline: List<u8> = [],
  entry_indent: Size? = none,
  // In a record of Java's built-in logger, the headline is a date line, and this is the next.
  level_line: List<u8> = [],
  previous: Previous = :other,
  // Whether a Python traceback is under way, even one whose first line wasn't seen.
  is_in_traceback: Bool = false,
  // Whether the entry has a common logger's header, or the source's usual opening.
  has_header: Bool = false,
  stage: Stage = :plain,
  // How many lines of plain text have joined the entry with nothing to mark them.
  guesses: Size = 0,
  // Whether a quiet period has passed since the last line that wasn't a filler.
  is_after_pause: Bool = false,
  message: Message? = none,
}
  claim @headline.size <= examined_size and @level_line.size <= examined_size
  claim every method { @marker == old @marker }

// How many bytes of earlier lines it keeps a copy of.
pub spec fn Reader.copied_size(self) -> Int { @headline.size + @level_line.size }

// The most lines that may be waiting now, and the most bytes.
pub spec fn Reader.waiting_lines(self) -> Int {
  if @message is some(message) and message.habits is not none { message.lines } else { 0 }
}

pub spec fn Reader.waiting_size(self) -> Int {
  if @message is some(message) and message.habits is not none {
    max_message_size - message.room
  } else {
    0
  }
}

pub spec fn Reader.has_message(self) -> Bool { @message is not none }

spec fn Reader.has_counted(self, before: Reader, lines: Int, size: Int) -> Bool {
  @waiting_lines() >= before.waiting_lines() + lines
    and @waiting_size() >= before.waiting_size() + size
}

// The marker gives way to a Go panic's signal.
pub spec fn Reader.takes_for_signal(self, bytes: [u8]) -> Bool {
  opaque
  @previous is :go_panic and examine(bytes.first_items(1024)).plain.starts_with("[signal ")
}

// It may also give way to a line that would be more of an error's message if there were no marker.
pub spec fn Reader.takes_for_message(self, bytes: [u8]) -> Bool {
  opaque
  line = examine(bytes.first_items(1024))
  line.kind is :text | :possible_frame | :filler
    and @message is some(message)
    and message.origin is not :crash
    and message.lines < 64
    and bytes.size <= message.room
    and @may_be_message(line)
}

// Whether the marker gives way to no line that it didn't before.
pub spec fn Reader.is_as_strict_as(self, before: Reader) -> Bool {
  every bytes: [u8] {
    (before.takes_for_signal(bytes) or not @takes_for_signal(bytes))
      and (before.takes_for_message(bytes) or not @takes_for_message(bytes))
  }
}

pub fn Reader.new(marker: Marker) -> Reader { Reader { marker } }

// Notes a quiet period between two lines. A logger writes an entry all at once, so after that only
// a line that's plainly marked can continue it.
pub fn Reader.pause(edit self) {
  claim if not (old self).has_message() { @is_as_strict_as(old self) }

  @is_after_pause = true

  // Frames alone may have been a dump of the stack, which has no last line to wait for.
  if @stage is not :last_line { @is_in_traceback = false }
}

// Notes a quiet period anywhere, which ends a message unless it falls inside the error line itself.
pub fn Reader.end_message(edit self, is_mid_line: Bool) {
  claim is_mid_line or (@is_as_strict_as(old self) and not @has_message())

  if is_mid_line { @end_message_mid_line() } else { @message = none }
}

// The unfinished line is no part of the message after all, but may begin one of its own, as it
// would have if it had come whole.
fn Reader.end_message_mid_line(edit self) {
  message = @message else return
  if message.lines > 0 {
    @message = if message.ends_with_error { Message {} } else { none }
  }
}

// Takes a line, or the start of a long one.
pub fn Reader.read(edit self, bytes: [u8]) -> Reading {
  claim if is_cause(bytes) { result.verdict is :continues and result.outcome is :joins }
  claim if result.outcome is :joins { is_frame_or_cause(bytes) }
  claim if starts_by(@marker, bytes) and not (old self).takes_for_signal(bytes) {
    result.verdict is :starts
      and (result.outcome is :parts
        or (result.outcome is :waits and (old self).takes_for_message(bytes)))
  }

  claim (@previous is :go_panic) == examine(bytes).text.starts_with("panic:")
  claim if result.outcome is :waits { @has_counted(old self, 1, bytes.size) }

  var line = in_context(examine(bytes), @is_in_traceback)
  starts_by_marker = @starts_by_marker(line)
  if starts_by_marker {
    // It's no part of the trace before it, though it may turn out to be in an error's message.
    if line.kind is :frame or @message?.origin is some(:crash) { @message = none }
    if line.kind is :filler | :frame { line.kind = :text }
  }

  verdict: Verdict = if starts_by_marker { :starts } else { @judge(line) }
  outcome = @follow_message(line, bytes.size, verdict)
  if line.kind is not :filler {
    match verdict {
      :starts => @start_entry(line)
      :continues => @continue_entry(line)
    }

    @is_in_traceback = @is_traceback_line(line, verdict)
    @is_after_pause = false
  }

  @previous = as_previous(line, verdict)
  Reading { verdict, outcome }
}

fn as_previous(line: Line, verdict: Verdict) -> Previous {
  if line.text.starts_with("panic:") { return :go_panic }
  if line.kind is :rust_panic and verdict is :starts { return :rust_panic }
  if is_java_date_line(line.plain) { :java_date } else { :other }
}

// A cause stays with its error, and a signal with its panic, even if it begins with the marker.
fn Reader.starts_by_marker(self, line: Line) -> Bool {
  not @marker.is_empty()
    and line.plain.starts_with(@marker)
    and line.kind is not (:cause(_) | :chain_link)
    and not (@previous is :go_panic and line.plain.starts_with("[signal "))
}

// A syntax error in Python's main script has no "Traceback" line, so its place stands for one.
fn in_context(take line: Line, is_in_traceback: Bool) -> Line {
  if line.kind is :frame and not is_in_traceback and trace.is_syntax_place(line.plain) {
    Line { ..line, kind: :traceback, indent: 0 }
  } else {
    line
  }
}

// Whether the line is part of a Python traceback, and not its last.
fn Reader.is_traceback_line(self, line: Line, verdict: Verdict) -> Bool {
  (line.kind is :traceback and not @is_indented(line))
    or trace.is_python_frame(line.plain)
    or (@is_in_traceback and verdict is :continues and line.indent > 0)
}

// Takes more of a long line, which only matters for its size.
pub fn Reader.read_rest(edit self, size: Size) -> Outcome {
  claim if result is :waits { @has_counted(old self, 0, size) }

  edit message = @message else return :parts
  if message.lines > 0 and not message.use_room(size) { @end_message_mid_line() }
  if @message?.habits is none { :parts } else { :waits }
}

// Returns false if the bytes don't fit.
fn Message.use_room(edit self, size: Size) -> Bool {
  if size > @room { return false }
  @room -= size
  true
}

fn Reader.follow_message(edit self, line: Line, size: Size, verdict: Verdict) -> Outcome {
  claim (result is :joins) == (line.kind is :frame | :cause(_) | :chain_link)
  claim if result is :waits { @has_counted(old self, 1, size) and old @message is not none }

  is_trace = line.kind is :frame | :cause(_) | :chain_link
  is_error = verdict is :continues and @is_error_line(line)
  if not is_trace and @may_be_message(line) and edit @message is some(message) {
    if message.lines < max_message_lines and message.use_room(size) {
      message.lines += 1
      message.ends_with_error = is_error
      if verdict is :starts and message.habits is none { message.habits = @habits }
      return if message.habits is none { :parts } else { :waits }
    }
  }

  if is_trace and @message?.habits is some(earlier) { @habits = earlier }
  @message = if verdict is :starts {
    is_crash = line.kind is :crash | :script_place and not trace.names_exception(line.text)
    Message { origin: if is_crash { :crash } else { :headline } }
  } else if is_error {
    Message {}
  } else {
    none
  }

  if is_trace { :joins } else { :parts }
}

fn Reader.may_be_message(self, line: Line) -> Bool {
  message = @message else return false
  is_marked = line.kind is :filler or @is_indented(line)

  // A line that only might be a frame is no better a sign than any other text.
  if not is_marked and (line.kind is not (:text | :possible_frame) or @is_line_due()) {
    return false
  }

  if message.lines == 0 and message.origin is :headline and not trace.names_exception(@headline) {
    return false
  }

  // An error only quotes an indented exception, but a crash has had no error line yet.
  if is_marked {
    return message.origin is not :crash or not trace.names_exception(line.text)
  }

  not (trace.names_exception(line.text) or (message.habits else @habits).ends_message(line.text))
}

// Whether a line that continues the entry has the start of an error's message.
fn Reader.is_error_line(self, line: Line) -> Bool {
  if line.kind is :cause(_) { return true }
  if line.kind is :filler | :frame { return false }
  (@is_line_due() and not @is_indented(line)) or trace.names_exception(line.text)
}

fn Reader.judge(self, line: Line) -> Verdict {
  if @is_indented(line) or @is_level_line(line) or @is_panic_message(line) { return :continues }
  if @is_thrown_error(line) { return :continues }

  continues = match line.kind {
    :filler | :cause(_) | :chain_link | :frame => true
    :header(_) | :rust_panic | :script_place => false
    :crash =>
      @stage is :message and trace.is_preamble(@headline) and not trace.is_preamble(line.text)
    :traceback | :group_traceback | :remote_traceback => @expects_traceback()
    :exception(name) => @expects_exception(name)
    :possible_frame => @stage is not :plain or @expects_text(line)
    :text => @expects_text(line)
  }

  if continues { :continues } else { :starts }
}

// Some loggers align their headers with one space, as in " INFO" above "ERROR".
fn Reader.is_indented(self, line: Line) -> Bool {
  first = @entry_indent else return false
  padding = if line.kind is :header(_) { 1 } else { 0 }
  line.indent > first + padding
}

fn Reader.is_level_line(self, line: Line) -> Bool {
  @previous is :java_date and is_java_level_line(line.plain)
}

// Rust writes a panic's message with its place, and the message may look like anything. Only
// another thread's panic can come between them.
fn Reader.is_panic_message(self, line: Line) -> Bool {
  @previous is :rust_panic and not @is_after_pause and line.kind is not :rust_panic
}

// The brackets around a Node crash's error may look like a level's, or like the source's habit.
fn Reader.is_thrown_error(self, line: Line) -> Bool {
  @stage is :excerpt
    and not @is_after_pause
    and @guesses < max_guesses
    and trace.is_frameless_error(line.text)
}

fn Reader.reports_trouble(self) -> Bool {
  trace.reports_trouble(@headline) or trace.reports_trouble(@level_line)
}

// Whether the trace so far calls for an unindented line, so that joining one is no guess.
fn Reader.is_line_due(self) -> Bool { @stage is :last_line | :chained | :remote }

// An entry has one trace at most, so a second that isn't chained to it is a new entry.
fn Reader.awaits_trace(self) -> Bool { @stage is :plain and not @is_after_pause }

// Python gives no other sign of a crash, so a traceback only joins a line that reports trouble.
fn Reader.expects_traceback(self) -> Bool {
  if @stage is :chained { return true }
  if @stage is :message { return @headline.starts_with("Exception in thread ") }
  @awaits_trace() and @reports_trouble()
}

// Java and .NET announce a crash, so an exception of theirs below any header was logged with it.
fn Reader.expects_exception(self, name: Name) -> Bool {
  if @stage is :last_line | :chained | :excerpt | :thrown { return true }
  @awaits_trace() and ((@has_header and name is :qualified) or @reports_trouble())
}

// Guesses whether a line that nothing marks is more of the entry's message.
fn Reader.expects_text(self, line: Line) -> Bool {
  if @is_after_pause { return false }
  if @is_line_due() { return true }
  if @guesses >= max_guesses { return false }

  opening = opening_of(line.text)
  if @stage is :message | :excerpt | :thrown {
    not @habits.is_usual(opening)
  } else {
    @habits.rules_out(opening) and not @may_be_usual_record(line)
  }
}

// The fields that mark a record may be past the part of a long line that's looked at.
fn Reader.may_be_usual_record(self, line: Line) -> Bool {
  line.is_long and is_json_object(line.text) and @habits.is_usual(:header(:record))
}

fn Reader.start_entry(edit self, line: Line) {
  proved require line.text.size <= examined_size

  // The source has gone so long without its usual opening that its format may have changed.
  if @guesses >= max_guesses { @habits.forget() }

  @headline.clear()
  @headline.extend(line.text)
  @level_line.clear()
  @entry_indent = line.indent
  @stage = stage_after(:plain, line.kind)
  @guesses = 0

  // A crash isn't how a source normally starts an entry.
  opening = normal_opening(line)
  @habits.learn(line.text, opening, @is_after_pause)
  @has_header = line.kind is :header(_) or (opening is some(normal) and @habits.is_usual(normal))
}

fn Reader.continue_entry(edit self, line: Line) {
  proved require line.text.size <= examined_size

  if @is_level_line(line) {
    @level_line.clear()
    @level_line.extend(line.text)
    return
  }

  // The log began in the middle of a trace, whose first line is taken to have been unindented.
  if @entry_indent is none { @entry_indent = 0 }

  // Indented text may quote anything, so only a frame or a cause there changes the stage.
  if @is_indented(line) and line.kind is not (:frame | :cause(_)) {
    // This is the exception that was due, since a group with no traceback is all indented.
    if @stage is :chained { @stage = :frames }
    return
  }

  // Python's frames come before the line that's due. Rust's begin unindented, and come after it.
  if @stage is :last_line and line.kind is :frame and line.indent > 0 { return }

  is_unmarked = line.kind is :text or (line.kind is :possible_frame and @stage is :plain)
  if is_unmarked and not @is_line_due() { @guesses += 1 }
  @stage = if @is_thrown_error(line) { :thrown } else { stage_after(@stage, line.kind) }
}

fn normal_opening(line: Line) -> Opening? {
  if line.kind is :header(header) { return :header(header) }
  if line.kind is :text | :possible_frame { opening_of(line.text) } else { none }
}

table stage_after(stage: Stage, kind: Kind) -> Stage {
  _                      | :traceback or :rust_panic => :last_line
  _                      | :group_traceback          => :frames
  _                      | :remote_traceback         => :remote
  _                      | :chain_link               => :chained
  :last_line or :chained | _                         => :frames
  :remote                | _                         => :chained
  _                      | :script_place             => :excerpt
  // Frames nearly always follow a qualified name, but "Error: no such file" is often all there is.
  _                      | :crash or :exception(:qualified) or :cause(:qualified) => :message
  _                      | :frame or :exception(:bare) or :cause(:bare) => :frames
  _                      | :filler or :header(_) or :possible_frame or :text => stage
}
