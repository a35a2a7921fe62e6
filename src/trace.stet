// Recognizes the lines of stack traces. A `text` is a line without its indentation.

import ./header { glog_level, logrus_level }

const digits = ascii_set("0123456789")
const hex_digits = ascii_set("0123456789abcdef")
const word_marks = ascii_set(" <>!")
const line_ends = ascii_set("\r\n")
const code_marks = ascii_set("(<./:")
const value_starts = ascii_set("0123456789\"'`")
const python_frame_prefix = "  File \""

const name_characters =
  ascii_set_where(c => c is 'a'..='z' | 'A'..='Z' | '0'..='9' | '_' | '$' | '.' | '\\')

const cause_prefixes: List<Text> = [
  "Caused by:", "caused by:", "Wrapped by:", "Suppressed: ", "[cause]:", "---> ",
]

const frame_prefixes: List<Text> = [
  "--- End of ",
  "Stack trace:",
  "runtime stack:",
  "[signal ",
  "stack backtrace:",
  "Stack backtrace:",
  "note: run with `RUST_BACKTRACE",
  "note: Some details are omitted",
  "Emitted 'error' event ",
  "Node.js v",
]

const possible_frame_prefixes: List<Text> = [
  "created by ",
  "exit status ",
  "non-Go function",
  "[originating from goroutine ",
  "runtime: g ",
  "stack: frame=\{",
]

const crash_prefixes: List<Text> = [
  "Exception in thread ",
  "Unhandled exception",
  "Unhandled Exception",
  "panic: ",
  "fatal error: ",
  "SIGABRT: abort",
  "SIGBUS: bus error",
  "SIGFPE: floating-point exception",
  "SIGILL: illegal instruction",
  "SIGQUIT: quit",
  "SIGSEGV: segmentation violation",
  "SIGSYS: bad system call",
  "SIGTRAP: trace trap",
]

const preamble_prefixes: List<Text> = [
  "runtime: goroutine stack exceeds ",
  "runtime: out of memory: ",
  "unexpected fault address ",
]

const chain_prefixes: List<Text> = [
  "During handling of the above exception",
  "The above exception was the direct cause",
]

// Node's names for code that has no path. Older versions call JSON.parse's text "undefined".
const script_names: List<Text> = [
  "<anonymous_script>", "undefined", "evalmachine.<anonymous>", "[eval]", "[stdin]",
]

const script_schemes: List<Text> = ["file://", "node:"]
const script_suffixes: List<Text> = [".js", ".mjs", ".cjs", ".jsx", ".ts", ".mts", ".cts", ".tsx"]
const exception_suffixes: List<Text> = ["Exception", "Error", "Throwable"]
const suffix_initials = ascii_set_where(c => exception_suffixes.any(suffix => suffix[0] == c))

const trouble_words: List<Text> = [
  "error", "warn", "fatal", "severe", "critical", "fail", "exception", "panic",
]

fn starts_with_any(text: [u8], prefixes: [Text]) -> Bool {
  prefixes.any(prefix => text.starts_with(prefix))
}

// These two say again what's in the lists above, so that a slip there fails a proof.
pub spec fn has_cause_prefix(text: [u8]) -> Bool {
  text.starts_with("Caused by:")
    or text.starts_with("caused by:")
    or text.starts_with("Wrapped by:")
    or text.starts_with("Suppressed: ")
    or text.starts_with("[cause]:")
    or text.starts_with("---> ")
}

pub spec fn has_chain_prefix(text: [u8]) -> Bool {
  text.starts_with("During handling of the above exception")
    or text.starts_with("The above exception was the direct cause")
}

// If the line gives a cause of the error before it, returns what follows its prefix.
pub fn cause(text: [u8]) -> [u8]? {
  claim if has_cause_prefix(text) { result is not none }

  for prefix in cause_prefixes {
    if text.strip_prefix(prefix) is some(rest) { return rest.trim_start() }
  }

  // PHP's prefix is an ordinary word, so it needs an exception after it.
  rest = try text.strip_prefix("Next ")
  if exception_name(rest) is not none { rest } else { none }
}

// Whether Python is about to print the exception that the one above led to.
pub fn is_chain_link(text: [u8]) -> Bool {
  claim result == has_chain_prefix(text)

  starts_with_any(text, chain_prefixes)
}

pub fn is_traceback(text: [u8]) -> Bool { text.starts_with("Traceback (most recent call last):") }

// Whether a line begins just as Python's frames do.
pub fn is_python_frame(line: [u8]) -> Bool { line.starts_with(python_frame_prefix) }

// Matches `  File "s.py", line 12`. Unlike Python's other frames, it names no function.
pub fn is_syntax_place(line: [u8]) -> Bool {
  rest = line.strip_prefix(python_frame_prefix) else return false
  (path, last_word) = rest.trim_chars(line_ends).cut_last(' ')
  number = last_word else return false
  path.ends_with("\", line") and not number.is_empty() and number.skip(0, digits) == number.size
}

pub fn is_group_traceback(text: [u8]) -> Bool {
  text.starts_with("+ Exception Group Traceback (most recent call last):")
}

// A pool of processes names this class, and then puts a worker's traceback in triple quotes.
pub fn is_remote_traceback(text: [u8]) -> Bool {
  text.ends_with("RemoteTraceback:") and not text.has(' ')
}

// Returns the class in a line such as "java.io.IOException: disk full".
pub fn exception_name(text: [u8]) -> [u8]? {
  name = text[..text.skip(0, name_characters)]
  if not exception_suffixes.any(suffix => name.ends_with(suffix)) { return none }

  // Node and .NET may put a code between the class and the colon.
  rest = text[name.size..]
  ends_name = rest.is_empty() or rest[0] == ':' or rest.starts_with(" [") or rest.starts_with(" (")
  if ends_name { name } else { none }
}

// Node puts an error in brackets if it has no frames, as in "[Error: ENOENT: no such file]".
pub fn is_frameless_error(text: [u8]) -> Bool {
  text.strip_prefix("[") is some(error) and exception_name(error) is not none
}

// Whether an exception is named anywhere in the line, as in "request failed: Error: not saved".
pub fn names_exception(text: [u8]) -> Bool {
  first = text.find_in(suffix_initials) else return false
  for suffix in exception_suffixes {
    var rest = text[first..]
    while rest.find_bytes(suffix) is some(at) {
      if exception_name(rest[at..]) is not none { return true }
      rest = rest[at + suffix.size..]
    }
  }

  false
}

// Whether a runtime is announcing an error that nothing caught.
pub fn is_crash(text: [u8]) -> Bool { starts_with_any(text, crash_prefixes) or is_preamble(text) }

// Whether Go is giving the details of a fatal error, which it will announce next.
pub fn is_preamble(text: [u8]) -> Bool { starts_with_any(text, preamble_prefixes) }

// Rust gives a panic's place, and then its message on the next line.
pub fn is_rust_panic(text: [u8]) -> Bool {
  text.starts_with("thread '") and text.contains(" panicked at ")
}

// It reports a stack overflow in two lines as well.
pub fn is_rust_overflow(text: [u8]) -> Bool {
  text.starts_with("thread '") and text.ends_with(" has overflowed its stack")
}

// Node begins a crash with a place such as "/app/index.js:12", and then quotes that line.
pub fn is_script_place(text: [u8]) -> Bool {
  if text.last() is not some('0'..='9') { return false }
  (name, number) = text.cut_last(':')
  number?.to_u64() is not none and is_script(name)
}

// A path has to look like a script's, since other programs print places too.
fn is_script(name: [u8]) -> Bool {
  if not name.starts_with("/") {
    return starts_with_any(name, script_schemes) or script_names.any(known => known.bytes == name)
  }

  (folder, file) = name.cut_last('/')
  script_suffixes.any(suffix => name.ends_with(suffix))
    or (folder.ends_with("/bin") and file?.has('.') == false)
}

// Whether the line can only be from the body of a trace.
pub fn is_frame(text: [u8], is_indented: Bool) -> Bool {
  if text.strip_prefix("at ") is some(place) {
    return if is_indented { names_code(place) } else { is_call(place) }
  }

  if text.strip_prefix("... ") is some(rest) {
    return starts_with_digit(rest) and (rest.ends_with(" more") or rest.ends_with(" omitted"))
  }

  if text.strip_prefix("goroutine ") is some(rest) {
    return starts_with_digit(rest) and rest.ends_with("]:")
  }

  (is_indented and text.starts_with("File \"")) or starts_with_any(text, frame_prefixes)
}

// A frame names code before it gives any value, unlike "line 3 of a.sql" or "[Source: a.json]".
fn names_code(place: [u8]) -> Bool {
  for index, word in place.words() {
    is_value = word.first() is some(first) and value_starts.has(first)
    has_mark = word.find_in(code_marks) is some(at) and at < word.size - 1
    if not is_value and (has_mark or word.size == place.size) { return true }

    // A bundler may give a function a number for its name.
    if word.ends_with(":") or (is_value and index > 0) { return false }
  }

  false
}

// Whether the line is a frame if a trace is under way. Other programs print such lines too.
pub fn is_possible_frame(text: [u8]) -> Bool {
  if text.strip_prefix("#") is some(rest) { return starts_with_digit(rest) }
  if text.starts_with("...") and text.ends_with(" frames elided...") { return true }
  is_call(text) or is_register(text) or starts_with_any(text, possible_frame_prefixes)
}

// Matches "rax    0x1cac". Go pads a register's name to 7 or 8 columns.
fn is_register(text: [u8]) -> Bool {
  value = text.skip(text.skip(0, name_characters), " ")
  value is 7 | 8
    and text[value..].starts_with("0x")
    and text.skip(value + 2, hex_digits) == text.size
}

// Matches "00007ffe257e0d20: 00000000 …", a row of the memory that Go shows if it can't name a
// frame. Older versions put 0x before each number, and may mark one.
pub fn is_memory_row(text: [u8]) -> Bool {
  address = text.strip_prefix("0x") else text
  if address.get(16) != ':' or address.skip(0, hex_digits) != 16 { return false }
  word = address[address.skip(17, word_marks)..]
  (word.strip_prefix("0x") else word).skip(0, hex_digits) >= 8
}

// Matches "main.(*Server).run(0x1, 0x2)", and not "retrying (3 left)".
fn is_call(text: [u8]) -> Bool {
  open = text.find('(') else return false
  open > 0 and text.ends_with(")") and not text[..open].has(' ')
}

fn starts_with_digit(text: [u8]) -> Bool { text.first() is some(first) and digits.has(first) }

// Whether an entry's first line is one that a trace might explain.
pub fn reports_trouble(text: [u8]) -> Bool {
  if text.ends_with(":") or text.contains("ERR") or text.contains("WRN") { return true }
  if glog_level(text) is some(level) and level != 'I' { return true }
  if logrus_level(text) is some(level) and level.is_trouble { return true }
  lower = text.lower_ascii()
  trouble_words.any(word => lower.contains(word))
}
