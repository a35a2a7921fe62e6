// Recognizes the headers that common loggers put at the start of an entry.

import ./color { without_leading_colors }

pub type Header = timestamp | level | structured

const digits = ascii_set("0123456789")
const alphanumerics = ascii_set_where(c => c is 'a'..='z' | 'A'..='Z' | '0'..='9' | '_')

const levels: List<Text> = [
  "INFO", "ERROR", "WARN", "WARNING", "DEBUG", "TRACE", "FATAL", "SEVERE", "CRITICAL", "NOTICE",
]

pub table LogrusLevel | word: Str | is_trouble: Bool {
  trac                | "TRAC"    | false
  debu                | "DEBU"    | false
  info                | "INFO"    | false
  warn                | "WARN"    | true
  erro                | "ERRO"    | true
  fata                | "FATA"    | true
  pani                | "PANI"    | true
}

pub const months: List<Text> = [
  "Jan", "Feb", "Mar", "Apr", "May", "Jun", "Jul", "Aug", "Sep", "Oct", "Nov", "Dec",
]

const days: List<Text> = ["Mon", "Tue", "Wed", "Thu", "Fri", "Sat", "Sun"]
const months_and_days: List<Text> = months + days

const java_times: List<Text> = ["9:99:99 AM ", "9:99:99 PM ", "99:99:99 AM ", "99:99:99 PM "]

const java_levels: List<Text> = [
  "SEVERE: ", "WARNING: ", "INFO: ", "CONFIG: ", "FINE: ", "FINER: ", "FINEST: ",
]

const header_fields: List<Text> = ["time", "timestamp", "@timestamp", "ts", "level", "severity"]
const json_keys: List<Text> = header_fields.map(field => "\"{field}\":")

// A time may come after a few other fields, such as a priority or a process id.
const timestamp_reach = 80

pub fn header_of(text: [u8]) -> Header? {
  if has_timestamp(text) or is_request(text) { return :timestamp }
  if has_level(text) or logrus_level(text) is not none { return :level }
  if is_structured(text) { return :structured }
  none
}

// A time that follows ordinary words is part of a message, and doesn't count.
fn has_timestamp(text: [u8]) -> Bool {
  first = text.first() else return false
  word = first_word(text)
  may_have_time = first.is_digit()
    or first is '[' | '<'
    or glog_level(text) is not none
    or months_and_days.any(name => name.bytes == word)
  if not may_have_time { return false }
  if has_form(text, "9999-99-99") or has_form(text, "9999/99/99") { return true }

  start = text.first_items(timestamp_reach)
  for at in 0..start.size {
    if has_form(start[at..], "9:99:99") { return true }
  }

  false
}

// Matches "::1 - ann [06/Jan/2027", with which an access log begins whatever the client is called.
fn is_request(text: [u8]) -> Bool {
  (_client, after_client) = text.cut(' ')
  from_user = after_client?.strip_prefix("- ") else return false
  (_user, after_user) = from_user.cut(' ')
  date = after_user else return false
  date.size >= 7 and has_form(date, "[99/") and has_form(date[7..], "/9999")
}

// Without brackets a level has to be in capitals, since "Error" and "Info" also begin sentences.
fn has_level(text: [u8]) -> Bool {
  if text.strip_prefix("[") is some(inside) {
    word = first_word(inside)
    return levels.any(level => word.equals_no_case_ascii(level))
  }

  word = first_word(text)
  levels.any(level => level.bytes == word)
}

// Tells a structured log's entry, in JSON or logfmt, from data that a message quotes.
fn is_structured(text: [u8]) -> Bool {
  if is_json_object(text) { return json_keys.any(key => text.contains(key)) }

  word = first_word(text)
  text.get(word.size) == '=' and header_fields.any(field => field.bytes == word)
}

pub fn is_json_object(text: [u8]) -> Bool { text.starts_with("\{\"") }

// Returns the letter that begins a header such as "E0106 10:00:00".
pub fn glog_level(text: [u8]) -> u8? {
  letter = try text.first()
  if letter is 'I' | 'W' | 'E' | 'F' and has_form(text[1..], "9999 ") { letter } else { none }
}

// Returns the level that begins a header such as "ERRO[0001]". A color may end before the bracket.
pub fn logrus_level(text: [u8]) -> LogrusLevel? {
  if text.size < 4 or without_leading_colors(text[4..]).first() != '[' { return none }
  LogrusLevel.all.first_where(level => text.starts_with(level.word))
}

// Java's built-in logger begins an entry with a line such as "Jan 06, 2027 6:11:57 AM shop.Orders".
pub fn is_java_date_line(line: [u8]) -> Bool {
  line.size >= 13
    and has_form(line[3..], " 99, 9999 ")
    and months.any(month => line.starts_with(month))
    and java_times.any(time => has_form(line[13..], time))
}

// The entry's next line has its level and its message.
pub fn is_java_level_line(line: [u8]) -> Bool { java_levels.any(level => line.starts_with(level)) }

fn first_word(text: [u8]) -> [u8] { text[..text.skip(0, alphanumerics)] }

// Whether the text begins with a form, in which 9 stands for any digit.
pub fn has_form(text: [u8], form: [u8]) -> Bool {
  if text.size < form.size { return false }
  for at, wanted in form {
    matches = if wanted == '9' { digits.has(text[at]) } else { text[at] == wanted }
    if not matches { return false }
  }

  true
}
