// Takes off the header that a container runtime or syslog puts on each line.

import json { Json }
import ./header { has_form, months }

pub type Wrapping = cri | docker | syslog

// What one line of a wrapped source holds. The text needn't be a whole line, or only one.
pub data Record { time: List<u8>, stream: List<u8>, text: List<u8> }

const max_time_size = 64
const max_name_size = 255

// Returns none if the line doesn't fit the wrapping. It has its newline, unless a close cut it
// short.
pub fn unwrap(wrapping: Wrapping, line: [u8]) -> Record? {
  // So no record is in the stream of the lines that don't fit, and what's kept of a header is
  // small.
  claim if result is some(record) {
    1 <= record.stream.size <= 511 and 1 <= record.time.size <= 64
  }

  match wrapping {
    :cri => unwrap_cri(line)
    :docker => unwrap_docker(line)
    :syslog => unwrap_syslog(line)
  }
}

// "TIME STREAM FLAG TEXT"
fn unwrap_cri(line: [u8]) -> Record? {
  (content, newline) = cut_newline(line)
  (time, after_time) = cut_word(content)
  (stream, after_stream) = cut_word(after_time)
  (flag, text) = cut_word(after_stream)
  if not is_time(time) or not is_standard_stream(stream) { return none }

  match flag {
    ['F'] => Record { time, stream, text: concat([text, newline]) }
    ['P'] => Record { time, stream, text }
    else => none
  }
}

data DockerFields is Json { log: Text, stream: Text, time: Text }

fn unwrap_docker(line: [u8]) -> Record? {
  DockerFields { log, stream, time } = take try json.try_decode<DockerFields>(try line.utf8())
  if not is_time(time) or not is_standard_stream(stream) { return none }

  Record { time: time.into_bytes(), stream: stream.into_bytes(), text: log.into_bytes() }
}

// "TIME HOST TAG: TEXT"
fn unwrap_syslog(line: [u8]) -> Record? {
  (content, newline) = cut_newline(line)
  (time, after_time) = try cut_syslog_time(content)
  (host, after_host) = cut_word(after_time)
  (tag_and_colon, text) = cut_word(after_host)
  tag = try tag_and_colon.strip_suffix(":")
  if not is_name(host) or not is_name(tag) { return none }

  Record {
    time,
    stream: concat([host, " ", tag]),
    text: concat([text.replace("#011", "\t"), newline]),
  }
}

fn cut_syslog_time(content: [u8]) -> ([u8], [u8])? {
  (word, rest) = cut_word(content)
  if is_time(word) { return (word, rest) }

  has_day_and_time = has_form(rest, " 9 99:99:99 ") or has_form(rest, "99 99:99:99 ")
  if not has_day_and_time or not months.any(month => month.bytes == word) { return none }
  size = "Jan 06 10:00:00".size
  (content[..size], content[size + 1..])
}

// Each of these returns an empty second part if there's nothing to cut at.
fn cut_newline(line: [u8]) -> ([u8], [u8]) {
  if line.strip_suffix("\n") is some(content) { (content, "\n") } else { (line, []) }
}

fn cut_word(bytes: [u8]) -> ([u8], [u8]) {
  (word, rest) = bytes.cut(' ')
  (word, rest else [])
}

fn is_time(bytes: [u8]) -> Bool {
  bytes.size <= max_time_size and has_form(bytes, "9999-") and not bytes.has(' ')
}

fn is_standard_stream(name: [u8]) -> Bool { name == "stdout" or name == "stderr" }

fn is_name(word: [u8]) -> Bool { 1 <= word.size <= max_name_size }
