// Checks each mark that a line is known by, where nothing around the line could stand in for it.

fn kind(line: Str) -> Kind { examine("{line}\n").kind }

test kind {
  "Suppressed: java.io.IOException: closed"     => :cause(:qualified)
  "---> System.Exception: timeout"              => :cause(:qualified)
  "Next Error: not saved"                       => :cause(:bare)
  "runtime stack:"                              => :frame
  "[signal SIGSEGV: segmentation violation]"    => :frame
  "Stack backtrace:"                            => :frame
  "goroutine 1 [running]:"                      => :frame
  "goroutine 1 is slow"                         => :text
  "goroutine pool [main]:"                      => :text
  "...additional frames elided..."              => :possible_frame
  "...and so on..."                             => :text
  "rflags 0xffffffffffffffff"                   => :possible_frame
  "r0      0x1f"                                => :possible_frame
  "allocated 0x1f"                              => :text
  "got 0x1f"                                    => :text
  "opened 0x1f and more"                        => :text
  "4bf92f3577b34da6: added an order"            => :text
  "the last address: 00000000"                  => :text
  "SIGQUIT: draining"                           => :text
  "could not read the RemoteTraceback:"         => :text
  "(none)"                                      => :text
  "Exception in thread \"main\" gone"           => :crash
  "Unhandled exception. System.Exception: gone" => :crash
  "Unhandled Exception: System.Exception: gone" => :crash
  "fatal error: all goroutines are asleep"      => :crash
  "thread 'main' panicked at 'gone', r.rs:1:63" => :crash
  "thread 'main' is waiting for:"               => :text
  "the worker panicked at noon:"                => :text
  "file:///app/a.mjs:1"                         => :script_place
  "/app/a.cjs:1"                                => :script_place
  "/app/a.ts:1"                                 => :script_place
  "/app/a.jsx:1"                                => :script_place
  "/app/bin/run.sh:1"                           => :text
  "/dev/ttyS0:9600"                             => :text
  "undefined orders:1"                          => :text
  "see a.js:1"                                  => :text
  "java.lang.Throwable: gone"                   => :exception(:qualified)
}

test "a line is judged by its first 1,024 bytes" {
  expect kind(" ".repeat(1014) + "Caused by: gone") == :cause(:bare)
  expect kind(" ".repeat(1015) + "Caused by: gone") == :text
}

expect examine(" \tdetail\n").indent == 9

test "only a color code is passed over" {
  line = each("\u{1B}[2Kready", "\u{1B}]0mready", "a[0mready")
  expect examine(line).text == line.bytes
}
