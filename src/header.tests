test "the headers of common loggers are recognized" {
  expect header_of(
    each(
      "2027-01-06T10:00:00.123Z started",
      "2027/01/06 started",
      "[2027-01-06 10:00:00] production.ERROR: failed",
      "10:00:00.123 [main] INFO started",
      "9:05:01 started",
      "01-06 10:00:00.123 E/App: failed",
      "Jan  6 10:00:00 host app[12]: started",
      "<34>1 2027-01-06T10:00:00Z host app",
      "E0106 10:00:00.123456 1 main.go:12] failed",
      `10.0.0.1 - - [06/Jan/2027:10:00:00 +0000] "GET /"`,
      "ERROR:root:failed",
      "INFO  [main] started",
      "[warn] slow",
      `{"msg":"started","level":"info"}`,
      "ts=1800000000 msg=started",
    )
  ) is not none
}

test "the text of a message isn't a header" {
  expect header_of(
    each(
      "",
      "[",
      "WHERE placed > '2027-01-06 10:00:00'",
      "May be retried",
      "5 files were copied",
      "Error: not found",
      "INFORMATION_SCHEMA.TABLES",
      "ERROR_CODE=5",
      `{"name":"level"}`,
      "time is up",
    )
  ) is none
}
