// Decides, line by line, where one source's entries start.

import ./habits { Habits, Opening, opening_of }
import ./line { Kind, Line, Name, examine, is_cause }
import ./trace

pub type Verdict = starts | continues

// How far the current entry has got through a trace:
// - plain: it has no trace.
// - message: an exception has been named, and its message may run on until the first frame.
// - last_line: one unindented line is due, which is Python's exception or Rust's message.
// - chained: Python has said that another exception follows.
// - excerpt: Node is quoting the code that threw, and will then name the exception.
// - frames: it has a trace, and nothing in particular is due.
type Stage = plain | message | last_line | chained | excerpt | frames

// A guess that's wrong would otherwise swallow the rest of a busy log.
const max_guesses = 64

pub type Reader {
  habits: Habits = Habits.new(),
  // The current entry's first line. Its indentation is none before the first entry.
  headline: List<u8> = [],
  entry_indent: Size? = none,
  // Whether it has a common logger's header, or the source's usual opening.
  has_header: Bool = false,
  stage: Stage = :plain,
  // How many lines of plain text have joined the entry with nothing to mark them.
  guesses: Size = 0,
  // Whether a quiet period has passed since the last line that wasn't a filler.
  is_after_pause: Bool = false,
}

pub fn Reader.new() -> Reader { Reader {} }

// Notes a quiet period between two lines. A logger writes an entry all at once, so after that only
// a line that's plainly marked can continue it.
pub fn Reader.pause(edit self) { @is_after_pause = true }

pub fn Reader.read(edit self, bytes: [u8]) -> Verdict {
  claim if is_cause(bytes) { result is :continues }

  line = examine(bytes)
  if line.kind is :filler { return :continues }

  verdict = @judge(line)
  match verdict {
    :starts => @start_entry(line)
    :continues => @continue_entry(line)
  }

  @is_after_pause = false
  verdict
}

fn Reader.judge(self, line: Line) -> Verdict {
  continues = @is_indented(line) or match line.kind {
    :filler | :cause(_) | :chain_link | :frame => true
    :header(_) | :crash | :rust_panic | :script_place => false
    :traceback => @expects_traceback()
    :exception(name) => @expects_exception(name)
    :possible_frame => @stage is not :plain or @expects_text(line)
    :text => @expects_text(line)
  }

  if continues { :continues } else { :starts }
}

// Some loggers align their headers with one space, as in " INFO" above "ERROR".
fn Reader.is_indented(self, line: Line) -> Bool {
  first = @entry_indent else return false
  padding = if line.kind is :header(_) { 1 } else { 0 }
  line.indent > first + padding
}

// An entry has one trace at most, so a second that isn't chained to it is a new entry.
fn Reader.awaits_trace(self) -> Bool { @stage is :plain and not @is_after_pause }

// Python gives no other sign of a crash, so a traceback only joins a line that reports trouble.
fn Reader.expects_traceback(self) -> Bool {
  if @stage is :chained { return true }
  if @stage is :message { return @headline.starts_with("Exception in thread ") }
  @awaits_trace() and trace.reports_trouble(@headline)
}

// Java and .NET announce a crash, so an exception of theirs below any header was logged with it.
fn Reader.expects_exception(self, name: Name) -> Bool {
  if @stage is :last_line | :chained | :excerpt { return true }
  @awaits_trace() and ((@has_header and name is :qualified) or trace.reports_trouble(@headline))
}

// Guesses whether a line that nothing marks is more of the entry's message.
fn Reader.expects_text(self, line: Line) -> Bool {
  if @is_after_pause or @guesses >= max_guesses { return false }

  opening = opening_of(line.text)
  match @stage {
    :last_line => true
    :message | :excerpt => not @habits.is_usual(opening)
    :plain | :chained | :frames => @habits.rules_out(opening)
  }
}

fn Reader.start_entry(edit self, line: Line) {
  // The source has gone so long without its usual opening that its format may have changed.
  if @guesses >= max_guesses { @habits.forget() }

  @headline.clear()
  @headline.extend(line.text)
  @entry_indent = line.indent
  @stage = stage_after(:plain, line.kind)
  @guesses = 0

  // A crash isn't how a source normally starts an entry.
  opening = normal_opening(line)
  if opening is some(normal) { @habits.learn(normal, @is_after_pause) }
  @has_header = line.kind is :header(_) or (opening is some(normal) and @habits.is_usual(normal))
}

fn Reader.continue_entry(edit self, line: Line) {
  // The log began in the middle of a trace, whose first line is taken to have been unindented.
  if @entry_indent is none { @entry_indent = 0 }

  // Indented text may quote anything, so only a frame or a cause there changes the stage.
  if @is_indented(line) and line.kind is not (:frame | :cause(_)) { return }

  if line.kind is :text or (line.kind is :possible_frame and @stage is :plain) { @guesses += 1 }
  @stage = stage_after(@stage, line.kind)
}

fn normal_opening(line: Line) -> Opening? {
  if line.kind is :header(header) { return :header(header) }
  if line.kind is :text | :possible_frame { opening_of(line.text) } else { none }
}

table stage_after(stage: Stage, kind: Kind) -> Stage {
  _          | :traceback or :rust_panic => :last_line
  _          | :chain_link               => :chained
  _          | :script_place             => :excerpt
  :last_line | :frame                    => :last_line
  :last_line | _                         => :frames
  // Frames nearly always follow a qualified name, but "Error: no such file" is often all there is.
  _          | :crash or :exception(:qualified) or :cause(:qualified) => :message
  _          | :frame or :exception(:bare) or :cause(:bare) => :frames
  _          | :filler or :header(_) or :possible_frame or :text => stage
}
