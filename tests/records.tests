// Checks the records of Java's built-in logger, which have a date line and then a level line.

import ./helpers { expect_marked }

test "a record of Java's built-in logger is one event" {
  expect_marked("""
    > Jan 06, 2027 6:11:57 AM shop.Orders save
    | SEVERE: not saved
    | java.io.IOException: closed
    |     at shop.Orders.save(Orders.java:41)
    > Jan 06, 2027 11:11:58 PM shop.Orders save
    | INFO: next
    > INFO: from elsewhere
    > 2027-01-06 10:00:00 started
    > WARNING: slow
    """)
}
