// Checks what Node prints for an error that nothing caught.

import ./helpers { expect_marked }

test "an 'error' event that nothing handles keeps its cause" {
  expect_marked("""
    > node:events:497
    |       throw er; // Unhandled 'error' event
    |       ^
    |
    | Error: listen EADDRINUSE: address already in use :::3000
    |     at Server.setupListenHandle [as _listen2] (node:net:1940:16)
    | Emitted 'error' event on Server instance at:
    |     at emitErrorNT (node:net:1976:8) \{
    |   [cause]: 1
    | }
    |
    | Node.js v22.23.2
    > restarting
    """)
}

test "a crash in JSON.parse keeps the text that it quotes" {
  expect_marked("""
    > <anonymous_script>:1
    | <html>
    | ^
    |
    | SyntaxError: Unexpected token '<', "<html>" is not valid JSON
    |     at JSON.parse (<anonymous>)
    > restarting
    """)
}
