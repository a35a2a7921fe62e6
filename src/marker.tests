test "a marker has up to 64 bytes, no space at its start and no control character" {
  for good in ["", "[", "job ", "é", "a".repeat(64), "é".repeat(32)] { expect is_marker(good) }
  for bad in ["a".repeat(65), "é".repeat(33), " ", " job", "job\n", "\t", "a\u{1B}[0m"] {
    expect not is_marker(bad)
  }

  expect is_marker([0x21, 0x20, 0x7E, 0x80, 0xFF])
  expect not is_marker(['a', each(0x00, 0x1F, 0x7F)])
}
