// Pushes each text with its number as its stamp, and closes the stream.
fn stamped(texts: [Str], size_limit: SizeLimit = 10_000) -> List<(Text, Text)> {
  var stream = Stream.new("app", "stderr", size_limit, [], Moment.epoch()), outbox = Outbox.new()
  for index, text in texts {
    stream.push(text, Dating { stamp: concat(["{index}"]) }, edit outbox)
  }

  stream.close(edit outbox)

  events = outbox.take_events()
  expect events.all(event => event.source.utf8() == "app" and event.stream.utf8() == "stderr")
  events.map(event => (event.stamp.utf8_lossy(), event.bytes.utf8_lossy()))
}

test "an event has the stamp of its first byte" {
  expect stamped(["fai", "led\n", "  detail\nne", "xt\n", "last"])
    == [("0", "failed\n  detail\n"), ("2", "next\n"), ("4", "last")]
}

test "every piece has the stamp of the first" {
  expect stamped(["fail\n", " one\n", "two\n"], 5)
    == [("0", "fail\n"), ("0", " one\n"), ("2", "two\n")]
}

test "lines that waited as a possible message keep their own stamps" {
  expect stamped(["Error: lost\n", "one\n", "tw", "o\n", "INFO next\n"])
    == [("0", "Error: lost\n"), ("1", "one\n"), ("2", "two\n"), ("4", "INFO next\n")]
}
