// Checks the ways that Python prints an exception and those that are chained to it.

import ./helpers { expect_marked }

const during = "During handling of the above exception, another exception occurred:"

test "an exception group is a traceback, though it's indented" {
  group = """
    |   | ExceptionGroup: many (1 sub-exception)
    |   +-+---------------- 1 ----------------
    |     | ValueError: 1
    |     +------------------------------------
    """
  expect_marked("""
    > listening
    >   + Exception Group Traceback (most recent call last):
    {group}
    > ERROR:root:not saved
    |   + Exception Group Traceback (most recent call last):
    {group}
    > Traceback (most recent call last):
    |   File "a.py", line 1, in <module>
    | ZeroDivisionError: division by zero
    """)
}

test "an exception from a pool of processes is one event with its cause" {
  expect_marked("""
    > ERROR:root:job failed
    | concurrent.futures.process._RemoteTraceback:
    | \"\"\"
    | Traceback (most recent call last):
    |   File "a.py", line 2, in f
    | ValueError: x
    | \"\"\"
    |
    | The above exception was the direct cause of the following exception:
    |
    | Traceback (most recent call last):
    |   File "a.py", line 5, in <module>
    | ValueError: x
    > ready
    """)
}

test "a chained exception needs neither a traceback nor a usual name" {
  expect_marked("> ZeroDivisionError: division by zero\n|\n| {during}\n|\n| Gone: b\n> ready")
}

test "a chain of more than 64 exceptions is one event" {
  rest = " Traceback (most recent call last):\n|   File \"a.py\", line 4\n| Busy: try again\n"
  expect_marked(">" + rest + "|\n| {during}\n|\n|{rest}".repeat(70) + "> ready")
}
