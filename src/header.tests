test "the headers of common loggers are recognized" {
  expect header_of(
    each(
      "2027-01-06T10:00:00.123Z started",
      "2027/01/06 started",
      "[2027-01-06 10:00:00] production.ERROR: failed",
      "10:00:00.123 [main] INFO started",
      "9:05:01 started",
      "01-06 10:00:00.123 E/App: failed",
      "Jan  6 10:00:00 host app[12]: started",
      "<34>1 2027-01-06T10:00:00Z host app",
      "E0106 10:00:00.123456 1 main.go:12] failed",
      `10.0.0.1 - - [06/Jan/2027:10:00:00 +0000] "GET /"`,
      "ERROR:root:failed",
      "INFO  [main] started",
      "[warn] slow",
      `{"msg":"started","level":"info"}`,
      "ts=1800000000 msg=started",
    )
  ) is not none
}

test "the text of a message isn't a header" {
  expect header_of(
    each(
      "",
      "[",
      "WHERE placed > '2027-01-06 10:00:00'",
      "May be retried",
      "5 files were copied",
      "Error: not found",
      "INFORMATION_SCHEMA.TABLES",
      "ERROR_CODE=5",
      "ERRO",
      "ERRO [0001] failed",
      "erro[0001] failed",
      "TRACK[1] is empty",
      "ERRO\u{1B}[0m failed",
      `{"name":"level"}`,
      "time is up",
      "could not parse [06/Jan/2027:10:00:00 +0000]",
      "disk - usage [80/100]",
    )
  ) is none
}

test "every level is recognized, and in brackets its case doesn't matter" {
  level = each(
    "TRACE",
    "DEBUG",
    "INFO",
    "NOTICE",
    "WARN",
    "WARNING",
    "ERROR",
    "SEVERE",
    "CRITICAL",
    "FATAL",
  )
  expect header_of("{level} ran") == :level and header_of("[{level.lower_ascii()}] ran") == :level
}

test "a timestamp may begin with any day, and may be all of its line" {
  day = each("Mon", "Tue", "Wed", "Thu", "Fri", "Sat", "Sun")
  expect header_of("{day} Jan  6 10:00:00") == :timestamp
}

test "a time has to be in a line's first 80 bytes" {
  expect header_of("[" + " ".repeat(72) + "9:05:01] ran") == :timestamp
  expect header_of("[" + " ".repeat(73) + "9:05:01] ran") is none
}

test "a structured entry is known by a time or a level among its fields" {
  field = each("time", "timestamp", "ts", "level", "severity")
  expect header_of("{field}=1 msg=ran") == :structured
  expect header_of("\{\"msg\":\"ran\",\"{field}\":1}") == :structured
}

expect header_of(`{"@timestamp":1}`) == :structured
