// Checks that a source's habit only ends an error's message at one of the source's own entries.

import ./helpers { expect_marked }

test "only a word that has begun an entry ends a message" {
  expect_marked("""
    > shop: ready
    > shop: ready
    > shop: ready
    > shop: ready
    > shop: save failed
    | java.sql.SQLException: bad
    | Query: select 1
    |     at a.B.c(B.java:1)
    | Caused by: java.io.IOException: closed
    > shop: save failed
    | java.sql.SQLException: bad
    > mail: sent
    > shop: save failed
    | java.sql.SQLException: bad
    > shop: stack is
    |     at a.B.c(B.java:1)
    """)
}
