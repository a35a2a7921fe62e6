// Follows the current entry through its trace, and judges whether a line goes on with it.

import ./habits { Habits, Opening, opening_of }
import ./header { is_java_date_line, is_java_level_line, is_json_object }
import ./line { Kind, Line, Name, examined_size }
import ./trace

pub type Verdict = starts | continues

// How far the current entry has got through a trace:
// - plain: it has no trace.
// - message: an exception has been named, and its message may run on until the first frame.
// - last_line: one unindented line is due, which is Python's exception or Rust's message.
// - chained: Python has said that another exception follows.
// - remote: Python is about to quote another process's traceback.
// - excerpt: Node is quoting the code that threw, and will then name the exception.
// - thrown: Node has printed an error in brackets, unless that was still the text that it quotes.
// - frames: it has a trace, and nothing in particular is due.
type Stage = plain | message | last_line | chained | remote | excerpt | thrown | frames

// What the line directly before was, if that matters to the next:
// - java_date: Java's built-in logger puts the level on the next line.
// - rust_panic: it began a panic's entry, and the message is next.
// - go_panic: a signal may be next. It's indented if it came during another panic.
pub type Previous = java_date | rust_panic | go_panic | other

// A guess that's wrong would otherwise swallow the rest of a busy log.
const max_guesses = 64

pub type Entry {
  // Its first line. The indentation is none before the first entry.
  pub readonly headline: List<u8> = [],
  indent: Size? = none,
  // Java's built-in logger writes a date line, which is the headline, and then this.
  level_line: List<u8> = [],
  // Whether it has a common logger's header, or the source's usual opening.
  has_header: Bool = false,
  stage: Stage = :plain,
  // How many lines of plain text have joined it with nothing to mark them.
  guesses: Size = 0,
  pub readonly previous: Previous = :other,
  // Whether a Python traceback is under way, even one whose first line wasn't seen.
  pub readonly is_in_traceback: Bool = false,
  // Whether a quiet period has passed since the last line that wasn't a filler.
  is_after_pause: Bool = false,
}
  claim @headline.size <= examined_size and @level_line.size <= examined_size

// How many bytes of earlier lines it keeps a copy of.
pub spec fn Entry.copied_size(self) -> Int { @headline.size + @level_line.size }

pub fn Entry.new() -> Entry { Entry {} }

// A logger writes an entry all at once, so after a quiet period only a line that's plainly marked
// can continue it.
pub fn Entry.pause(edit self) {
  @is_after_pause = true

  // Frames alone may have been a dump of the stack, which has no last line to wait for.
  if @stage is not :last_line { @is_in_traceback = false }
}

// A syntax error in Python's main script has no "Traceback" line, so its place stands for one.
pub fn in_context(take line: Line, is_in_traceback: Bool) -> Line {
  if line.kind is :frame and not is_in_traceback and trace.is_syntax_place(line.plain) {
    Line { ..line, kind: :traceback, indent: 0 }
  } else {
    line
  }
}

pub fn Entry.judge(self, line: Line, habits: Habits) -> Verdict {
  if @is_indented(line) or @is_level_line(line) or @is_panic_message(line) { return :continues }
  if @is_thrown_error(line) { return :continues }

  continues = match line.kind {
    :filler | :cause(_) | :chain_link | :frame => true
    :header(_) | :rust_panic | :script_place => false
    :crash =>
      @stage is :message and trace.is_preamble(@headline) and not trace.is_preamble(line.text)
    :traceback | :group_traceback | :remote_traceback => @expects_traceback()
    :exception(name) => @expects_exception(name)
    :possible_frame => @stage is not :plain or @expects_text(line, habits)
    :text => @expects_text(line, habits)
  }

  if continues { :continues } else { :starts }
}

// Some loggers align their headers with one space, as in " INFO" above "ERROR".
pub fn Entry.is_indented(self, line: Line) -> Bool {
  first = @indent else return false
  padding = if line.kind is :header(_) { 1 } else { 0 }
  line.indent > first + padding
}

fn Entry.is_level_line(self, line: Line) -> Bool {
  @previous is :java_date and is_java_level_line(line.plain)
}

// Rust writes a panic's message with its place, and the message may look like anything. Only
// another thread's panic can come between them.
fn Entry.is_panic_message(self, line: Line) -> Bool {
  @previous is :rust_panic and not @is_after_pause and line.kind is not :rust_panic
}

// The brackets around a Node crash's error may look like a level's, or like the source's habit.
fn Entry.is_thrown_error(self, line: Line) -> Bool {
  @stage is :excerpt
    and not @is_after_pause
    and @guesses < max_guesses
    and trace.is_frameless_error(line.text)
}

fn Entry.reports_trouble(self) -> Bool {
  trace.reports_trouble(@headline) or trace.reports_trouble(@level_line)
}

// Whether the trace so far calls for an unindented line, so that joining one is no guess.
pub fn Entry.is_line_due(self) -> Bool { @stage is :last_line | :chained | :remote }

// An entry has one trace at most, so a second that isn't chained to it is a new entry.
fn Entry.awaits_trace(self) -> Bool { @stage is :plain and not @is_after_pause }

// Python gives no other sign of a crash, so a traceback only joins a line that reports trouble.
fn Entry.expects_traceback(self) -> Bool {
  if @stage is :chained { return true }
  if @stage is :message { return @headline.starts_with("Exception in thread ") }
  @awaits_trace() and @reports_trouble()
}

// Java and .NET announce a crash, so an exception of theirs below any header was logged with it.
fn Entry.expects_exception(self, name: Name) -> Bool {
  if @stage is :last_line | :chained | :excerpt | :thrown { return true }
  @awaits_trace() and ((@has_header and name is :qualified) or @reports_trouble())
}

// Guesses whether a line that nothing marks is more of the entry's message.
fn Entry.expects_text(self, line: Line, habits: Habits) -> Bool {
  if @is_after_pause { return false }
  if @is_line_due() { return true }
  if @guesses >= max_guesses { return false }

  opening = opening_of(line.text)
  if @stage is :message | :excerpt | :thrown {
    not habits.is_usual(opening)
  } else {
    habits.rules_out(opening) and not may_be_usual_json(line, habits)
  }
}

// The fields that make JSON a header may be past the part of a long line that's looked at.
fn may_be_usual_json(line: Line, habits: Habits) -> Bool {
  line.is_long and is_json_object(line.text) and habits.is_usual(:header(:structured))
}

// Takes a line that has been judged. If that starts an entry, this becomes the new one.
pub fn Entry.follow(edit self, line: Line, verdict: Verdict, edit habits: Habits) {
  proved require line.text.size <= examined_size
  claim (@previous is :go_panic) == line.text.starts_with("panic:")

  if line.kind is not :filler {
    match verdict {
      :starts => @start(line, edit habits)
      :continues => @go_on(line)
    }

    @is_in_traceback = @is_traceback_line(line, verdict)
    @is_after_pause = false
  }

  @previous = as_previous(line, verdict)
}

fn Entry.start(edit self, line: Line, edit habits: Habits) {
  proved require line.text.size <= examined_size

  // The source has gone so long without its usual opening that its format may have changed.
  if @guesses >= max_guesses { habits.forget_usual_openings() }

  @headline.clear()
  @headline.extend(line.text)
  @level_line.clear()
  @indent = line.indent
  @stage = stage_after(:plain, line.kind)
  @guesses = 0

  // A crash isn't how a source normally starts an entry.
  opening = normal_opening(line)
  habits.learn(line.text, opening, @is_after_pause)
  @has_header = line.kind is :header(_) or (opening is some(normal) and habits.is_usual(normal))
}

fn Entry.go_on(edit self, line: Line) {
  proved require line.text.size <= examined_size

  if @is_level_line(line) {
    @level_line.clear()
    @level_line.extend(line.text)
    return
  }

  // The log began in the middle of a trace, whose first line is taken to have been unindented.
  if @indent is none { @indent = 0 }

  // Indented text may quote anything, so only a frame or a cause there changes the stage.
  if @is_indented(line) and line.kind is not (:frame | :cause(_)) {
    // This is the exception that was due, since a group with no traceback is all indented.
    if @stage is :chained { @stage = :frames }
    return
  }

  // Python's frames come before the line that's due. Rust's begin unindented, and come after it.
  if @stage is :last_line and line.kind is :frame and line.indent > 0 { return }

  is_unmarked = line.kind is :text or (line.kind is :possible_frame and @stage is :plain)
  if is_unmarked and not @is_line_due() { @guesses += 1 }
  @stage = if @is_thrown_error(line) { :thrown } else { stage_after(@stage, line.kind) }
}

// Whether the line is part of a Python traceback, and not its last.
fn Entry.is_traceback_line(self, line: Line, verdict: Verdict) -> Bool {
  (line.kind is :traceback and not @is_indented(line))
    or trace.is_python_frame(line.plain)
    or (@is_in_traceback and verdict is :continues and line.indent > 0)
}

fn as_previous(line: Line, verdict: Verdict) -> Previous {
  if line.text.starts_with("panic:") { return :go_panic }
  if line.kind is :rust_panic and verdict is :starts { return :rust_panic }
  if is_java_date_line(line.plain) { :java_date } else { :other }
}

fn normal_opening(line: Line) -> Opening? {
  if line.kind is :header(header) { return :header(header) }
  if line.kind is :text | :possible_frame { opening_of(line.text) } else { none }
}

table stage_after(stage: Stage, kind: Kind) -> Stage {
  _                      | :traceback or :rust_panic => :last_line
  _                      | :group_traceback          => :frames
  _                      | :remote_traceback         => :remote
  _                      | :chain_link               => :chained
  :last_line or :chained | _                         => :frames
  :remote                | _                         => :chained
  _                      | :script_place             => :excerpt
  // Frames nearly always follow a qualified name, but "Error: no such file" is often all there is.
  _                      | :crash or :exception(:qualified) or :cause(:qualified) => :message
  _                      | :frame or :exception(:bare) or :cause(:bare) => :frames
  _                      | :filler or :header(_) or :possible_frame or :text => stage
}
