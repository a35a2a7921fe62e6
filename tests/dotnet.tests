// Checks what .NET prints for an exception.

import ./helpers { expect_marked }

test ".NET's inner exceptions stay with the outer one" {
  expect_marked("""
    > Unhandled exception. System.AggregateException: One or more errors occurred.
    |  ---> System.Data.SqlException (0x80131904): timeout
    |    at Shop.Orders.Save() in /app/Orders.cs:line 41
    |    --- End of inner exception stack trace ---
    | --- End of stack trace from previous location ---
    |    at Shop.Program.Main()
    > restarting
    """)
}
