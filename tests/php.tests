// Checks what PHP prints for an exception.

import ./helpers { expect_marked }

test "PHP's numbered frames join, but only in a trace" {
  expect_marked("""
    > #1 building
    > #2 building
    > [06-Jan-2027 10:00:00 UTC] PHP Fatal error:  Uncaught PDOException: gone in /app/db.php:3
    | Stack trace:
    | #0 \{main}
    |
    | Next App\\OrderException: not saved in /app/order.php:9
    | Stack trace:
    | #0 /app/index.php(5): save()
    |   thrown in /app/order.php on line 9
    > Next order
    """)
}
