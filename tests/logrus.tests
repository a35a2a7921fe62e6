// Checks the lines that logrus writes to a terminal, whose levels are cut to four letters.

import ./helpers { expect_as_written, expect_marked }

fn in_color(word: Str) -> Text { "\u{1B}[31m{word}\u{1B}[0m" }

test "each level starts an entry, even after a habit of INFO" {
  var log = """
    > INFO[0000] starting
    > INFO[0000] listening
    > INFO[0000] ready
    > ERRO[0001] not saved
    > DEBU[0002] query
    | DATA[0] is empty
    > TRAC[0002] row
    > PANI[0003] no order
    > FATA[2027-01-06T10:00:00Z] gone
    | TypeError: x is null
    |     at f (/app/a.js:1:1)
    """
  if each(false, true) {
    for word in ["INFO", "ERRO", "DEBU", "TRAC", "PANI", "FATA"] {
      log = log.replace(word, in_color(word))
    }
  }

  expect_marked(log)
}

table Level | word: Str | is_trouble: Bool {
  tracing   | "TRAC"    | false
  debug     | "DEBU"    | false
  info      | "INFO"    | false
  warning   | "WARN"    | true
  error     | "ERRO"    | true
  fatal     | "FATA"    | true
  panicking | "PANI"    | true
}

table Stamp | text: Str {
  elapsed   | "0001"
  full      | "2027-01-06T10:00:00Z"
  custom    | "3:04PM"
}

type Colors = Int where 0 <= it <= 2

data Entry { level: Level, colors: Colors, stamp: Stamp, has_traceback: Bool }

fn Entry.text(self) -> Text {
  var word = "{@level.word}"
  for _ in 0..@colors { word = in_color(word) }
  "{word}[{@stamp.text}] order 7\n"
}

test "each entry is one event, and has the traceback below it only if its level is trouble" (
  has_habit: Bool,
  entries: List<Entry>,
) {
  traceback = "Traceback (most recent call last):\nKeyError: 7\n"
  var written = List<Text>.filled(if has_habit { 3 } else { 0 }, "INFO[0000] ready\n")
  for entry in entries {
    written.push(entry.text())
    if entry.has_traceback {
      if not entry.level.is_trouble { written.push("") }
      written[written.size - 1].add(traceback)
    }
  }

  expect_as_written(written)
}
