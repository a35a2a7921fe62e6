// Checks that a source's habit doesn't hide one of its own entries in the one before.

import ./helpers { expect_events }

fn request(client: Str) -> Text {
  "{client} - - [06/Jan/2027:10:00:00 +0000] \"GET / HTTP/1.1\" 200 5\n"
}

test "a request is an entry, even if its client's address doesn't begin with a digit" {
  client = each("::1", "::ffff:10.0.0.2", "fd00::7", "crawl.example.com")
  expect_events(List.filled(3, request("10.0.0.1")) + [request(client)])
}

// Some loggers, such as logrus, sort a record's fields by name.
fn sorted_record(error_size: Size) -> Text {
  "\{\"error\":\"" + "x".repeat(error_size) + "\",\"level\":\"error\",\"msg\":\"failed\"}\n"
}

test "a record is an entry, even if a long field comes before its level" {
  expect_events(List.filled(3, sorted_record(10)) + [sorted_record(1100)])
}
