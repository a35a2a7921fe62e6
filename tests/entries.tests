// Checks that a source's habit doesn't hide one of its own entries in the one before.

import ./helpers { expect_as_written, expect_events }

fn request(client: Str) -> Text {
  "{client} - - [06/Jan/2027:10:00:00 +0000] \"GET / HTTP/1.1\" 200 5\n"
}

test "a request is an entry, even if its client's address doesn't begin with a digit" {
  client = each("::1", "::ffff:10.0.0.2", "fd00::7", "crawl.example.com")
  expect_events(List.filled(3, request("10.0.0.1")) + [request(client)])
}

// Some loggers, such as logrus, sort an entry's fields by name.
fn sorted_json(error_size: Size) -> Text {
  "\{\"error\":\"" + "x".repeat(error_size) + "\",\"level\":\"error\",\"msg\":\"failed\"}\n"
}

test "a line of JSON is an entry, even if a long field comes before its level" {
  expect_events(List.filled(3, sorted_json(10)) + [sorted_json(1100)])
}

test "long JSON still joins an error's message, or an entry of a source that writes no JSON" {
  quoted = sorted_json(1100)
  calm = `{"level":"info"}` + "\n"
  expect_events(List.filled(3, calm) + ["Error: refused\n{quoted}Caused by: gone\n"])
  expect_events(List.filled(3, request("::1")) + [request("::1") + quoted])
}

table Client | name: Str {
  ipv4       | "10.0.0.1"
  ipv6       | "2001:db8::1"
  loopback   | "::1"
  private    | "fd00::7"
  host       | "crawl.example.com"
  socket     | "unix:"
  unknown    | "-"
}

type Format = access_log | python_server | sorted_json
type Padding = Int where 0 <= it <= 20

// What differs between one entry and the next. Each format uses some of it.
data Entry { client: Client, has_user: Bool, padding: Padding }

type Entries = List<Entry> where it.size <= 24

fn Entry.text(self, format: Format) -> Text {
  user = if @has_user { "u".repeat(1 + 5 * @padding) } else { "-" }
  match format {
    :access_log => "{@client.name} - {user} [06/Jan/2027:10:00:00 +0000] \"GET / HTTP/1.1\" 200 5\n"
    :python_server => "{@client.name} - - [06/Jan/2027 10:00:00] \"GET / HTTP/1.1\" 200 -\n"
    :sorted_json => sorted_json(100 * @padding)
  }
}

test "in a log of one format, each entry is exactly one event" (format: Format, entries: Entries) {
  written = entries.map(entry => entry.text(format))
  expect_as_written(written)
}
