// Checks what Go's runtime prints for a crash. hosts/go/crash_test.go tries the runtime itself.

import ./helpers { expect_marked }

test "a Go panic keeps every goroutine" {
  expect_marked("""
    > 2027/01/06 10:00:00 listening
    > panic: runtime error: invalid memory address or nil pointer dereference
    | [signal SIGSEGV: segmentation violation code=0x1 addr=0x0 pc=0x47]
    |
    | goroutine 1 [running]:
    | main.(*Shop).save(0x0, \{0x4b, 0x1})
    | \t/app/main.go:12 +0x1d
    |
    | goroutine 6 [chan receive, 2 minutes]:
    | main.work(...)
    | \t/app/main.go:20
    | created by main.main in goroutine 1
    | \t/app/main.go:7 +0x25
    | exit status 2
    > restarting (1 of 3)
    > main.main()
    """)
}

test "the frames of a long trace don't count as guesses" {
  expect_marked(
    "> 10:00:00 ran\n".repeat(3)
      + "> panic: gone\n| goroutine 1 [running]:\n"
      + "| main.work()\n".repeat(64)
      + "| more"
  )
}

test "a deep Go stack is one event, though its middle is left out" {
  expect_marked("""
    > panic: too deep
    |
    | goroutine 1 [running]:
    | main.walk(0x1)
    | \t/app/main.go:18 +0x1d
    | ...102 frames elided...
    | main.walk(0x2)
    | \t/app/main.go:18 +0x1d
    | main.main()
    | \t/app/main.go:16 +0x25
    > restarting
    """)
}

test "Go's dump for a signal is one event, with its registers" {
  expect_marked(
    "> 10:00:00 ran\n".repeat(each(0, 3)) + """
      > SIGSEGV: segmentation violation
      | PC=0x4096ae m=0 sigcode=1 addr=0x0
      | signal arrived during cgo execution
      |
      | goroutine 1 gp=0xc000002380 m=0 mp=0xa0c440 [syscall]:
      | non-Go function
      | \tpc=0x4096ae
      | main.main()
      | \t/app/main.go:16 +0x25
      |
      | rax    0x0
      | r8     0x34b585ae5dc0
      | rflags 0x216
      > 10:00:01 restarting
      """
  )
}

test "a fatal error stays with the lines that Go prints before it" {
  preamble = each(
    "runtime: goroutine stack exceeds 1000000000-byte limit\n| runtime: sp=0xc020160388",
    "runtime: out of memory: cannot allocate 4194304-byte block (3866624 in use)",
    "unexpected fault address 0x7f0000000000",
  )
  expect_marked("""
    > {preamble}
    | fatal error: gone
    |
    | goroutine 1 [running]:
    > fatal error: another
    > panic: and another
    """)
}

test "a signal that lands in C code keeps the memory that Go dumps for it" {
  // The last is how Go wrote a row before 1.26.
  row = each(
    "00007ffe257e0d20: 00000000 00000000  00000000 00000000  ................",
    "00007ffe257e0d10:                    00000000 00000000          ........",
    "00007ffe257e0d30: 30303a30 303a3031  00000000 00000000  10:00:00........",
    "0x00007ffe257e0d10: <0x0000000000000000  0x000000000045f0a1 <runtime.main+0x1>",
  )
  expect_marked(
    "> 10:00:00 ran\n".repeat(each(0, 3))
      + """
        > SIGQUIT: quit
        | PC=0x5fada0 m=0 sigcode=0
        |
        | goroutine 0 gp=0x83f980 m=0 mp=0x840980 [idle]:
        | runtime: g 0 gp=0x83f980: unknown pc 0x5fada0
        | stack: frame=\{sp:0x7ffe257e0e18, fp:0x0} stack=[0x7ffe24fe3000,0x7ffe257e1130)

        """
      + "| {row}\n".repeat(66)
      + "> 10:00:01 restarting"
  )
}
