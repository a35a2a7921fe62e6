// Checks the lines that logrus writes to a terminal, whose levels are cut to four letters.

import ./helpers { expect_marked }

fn in_color(word: Str) -> Text { "\u{1B}[31m{word}\u{1B}[0m" }

test "each level starts an entry, even after a habit of INFO" {
  var log = """
    > INFO[0000] starting
    > INFO[0000] listening
    > INFO[0000] ready
    > ERRO[0001] not saved
    > DEBU[0002] query
    | DATA[0] is empty
    > TRAC[0002] row
    > PANI[0003] no order
    > FATA[2027-01-06T10:00:00Z] gone
    | TypeError: x is null
    |     at f (/app/a.js:1:1)
    """
  if each(false, true) {
    for word in ["INFO", "ERRO", "DEBU", "TRAC", "PANI", "FATA"] {
      log = log.replace(word, in_color(word))
    }
  }

  expect_marked(log)
}
