// Shows a line's time, stream and text, with a bar between them.
fn shown(wrapping: Wrapping, line: Str) -> Text? {
  record = try unwrap(wrapping, line)
  concat([record.time, "|", record.stream, "|", record.text]).utf8_lossy()
}

test "cri's flag says whether the text has the newline" {
  expect shown(:cri, "2027-01 stdout F one two\n") == "2027-01|stdout|one two\n"
  expect shown(:cri, "2027-01 stderr P one two\n") == "2027-01|stderr|one two"
  expect shown(:cri, "2027-01 stderr F cut sh") == "2027-01|stderr|cut sh"
}

test "cri's text is all that follows one space, which may be missing if there's none" {
  expect shown(:cri, "2027- stdout F   at #011 \r\n") == "2027-|stdout|  at #011 \r\n"
  expect shown(:cri, "2027- stdout F" + each("\n", " \n")) == "2027-|stdout|\n"
  expect shown(:cri, "2027- stdout " + each("P\n", "P \n", "F", "F ")) == "2027-|stdout|"
}

test "lines that don't fit cri" {
  for line in [
    "",
    "\n",
    "2027-01\n",
    "2027-01 stdout\n",
    "2027-01 stdout \n",
    "2027-01 stdin F a\n",
    "2027-01 stdout f a\n",
    "2027-01 stdout FP a\n",
    "2027-01 stdout F\ta\n",
    "2027-01 stdout F\r\n",
    "2027-01  stdout F a\n",
    "2027-01 stdout  F a\n",
    " 2027-01 stdout F a\n",
    "2027 stdout F a\n",
    "202-01 stdout F a\n",
    "20271-01 stdout F a\n",
    "Jan 06 10:00:00 stdout F a\n",
  ] {
    expect shown(:cri, line) is none
  }
}

fn docker_line(fields: Str) -> Text { `{"time":"2027-01","stream":"stderr",` + fields + "}\n" }

test "docker's text is its log, decoded, with no newline added" {
  for (log, text) in [
    (`"a\n"`, "a\n"),
    (`"a"`, "a"),
    (`""`, ""),
    (`"a\nb\r\nc"`, "a\nb\r\nc"),
    (`"\"\\\/\t\u003c#011"`, "\"\\/\t<#011"),
    (`"é\u00e9\ud83d\ude00\u0000"`, "éé😀\u{0}"),
    (`"cut \ud83d"`, "cut \u{FFFD}"),
  ] {
    expect shown(:docker, docker_line(`"log":` + log)) == "2027-01|stderr|{text}"
  }
}

test "docker's fields may be in any order, and have space around them" {
  line = ` { "stream": "stdout", "log": "a", "time": "2027-01" }` + each("", "\n", "\r\n")
  expect shown(:docker, line) == "2027-01|stdout|a"
}

test "docker's other fields are ignored, whatever they hold" {
  deep = "[".repeat(60_000) + "]".repeat(60_000)
  for other in [`"attrs":{"log":"x"}`, `"n":1e999,"n":null`, `"Log":"}"`, `"deep":` + deep] {
    expect shown(:docker, docker_line(other + `,"log":"a"`)) == "2027-01|stderr|a"
  }
}

test "lines that don't fit docker" {
  for fields in [
    `"Log":"a"`,
    `"log":null`,
    `"log":1`,
    `"log":"a","log":"b"`,
    `"log":"\x"`,
    `"log":"a",`,
  ] {
    expect shown(:docker, docker_line(fields)) is none
  }

  whole = docker_line(`"log":"a"`).trim()
  for line in [
    "",
    "\n",
    `["a","stdout","2027-01"]`,
    whole[..whole.size - 1],
    whole + whole,
    whole.replace("stderr", "stdin"),
    whole.replace("2027-01", "2027-01 10"),
    whole.replace("2027-01", "2027-" + "x".repeat(60)),
    whole.replace("2027-01", "today"),
  ] {
    expect shown(:docker, line) is none
  }

  expect unwrap(:docker, whole.bytes.replace(`"a"`, ['"', 0xFF, '"'])) is none
}

test "a time has up to 64 bytes" {
  (wrapping, rest) = each((Wrapping.cri, " stdout F a\n"), (Wrapping.syslog, " h p: a\n"))
  time = "2027-" + "x".repeat(59)
  expect unwrap(wrapping, time + rest)?.time == time.bytes
  expect unwrap(wrapping, time + "x" + rest) is none
}

test "syslog has three forms of time" {
  time = each("2027-01-06T10:00:00+01:00", "Jan  6 10:00:00", "Jan 06 10:00:00", "Dec 31 23:59:60")
  expect shown(:syslog, "{time} web1 shop[412]: a: b\n") == "{time}|web1 shop[412]|a: b\n"
}

test "syslog's text has tabs for #011, and nothing else is decoded" {
  expect shown(:syslog, "2027- h#011 p: #011#011a ##0111 #012 #01\n")
    == "2027-|h#011 p|\t\ta #\t1 #012 #01\n"
}

test "syslog's text is all that follows one space, which may be missing if there's none" {
  expect shown(:syslog, "2027- h: a:b::  c \r\n") == "2027-|h: a:b:| c \r\n"
  expect shown(:syslog, "2027- h p:" + each("\n", " \n")) == "2027-|h p|\n"
  expect shown(:syslog, "2027- h p:") == "2027-|h p|"
}

test "a host and a tag each have up to 255 bytes" {
  name = "x".repeat(255)
  expect shown(:syslog, "2027- {name} {name}: a\n") == "2027-|{name} {name}|a\n"
  expect shown(:syslog, "2027- {name}x p: a\n") is none
  expect shown(:syslog, "2027- h {name}x: a\n") is none
}

test "lines that don't fit syslog" {
  for line in [
    "",
    "\n",
    "-- MARK --\n",
    "2027- h\n",
    "2027- p: a\n",
    "2027-  p: a\n",
    "2027- h : a\n",
    "2027- h  p: a\n",
    "2027- h p:a\n",
    "2027- h p q: a\n",
    "Jan 6 10:00:00 h p: a\n",
    "Jan  06 10:00:00 h p: a\n",
    "jan 06 10:00:00 h p: a\n",
    "Mon 06 10:00:00 h p: a\n",
    "Jan 06 10:00:00.5 h p: a\n",
    "Jan 06 10:00:00\n",
    "Jan 06 10:00:00 \n",
  ] {
    expect shown(:syslog, line) is none
  }
}

test "bytes needn't be UTF-8" {
  expect unwrap(:cri, concat(["2027- stdout P ", [0xFF, 0]]))?.text == [0xFF, 0]
  expect unwrap(:syslog, concat(["2027- h p: ", [0xFF, 0]]))?.text == [0xFF, 0]
}
