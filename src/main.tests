// Signing in, and what closes a connection. The other scenes are in scenes/.
import server/scenarios { close, write_bytes }
import ./scenes/harness { field, sales, send, sign_in, with_id, with_server }

with scenarios

test "without a valid token, nothing is done and the connection is closed" {
  with_server(() => {
    for first in [with_id("1", sign_in("guess")), with_id("1", sales("de", "1")), "HELLO\n"] {
      reply = write_bytes("stranger", first + with_id("2", sales("de", "1")), 1s)
      expect field(reply.bytes().utf8_lossy(), "error") == "denied"
      expect reply.is_closed()
      close("stranger")
    }

    expect field(send("a", sales("de", "2")), "revision") == "1"
  })
}

test "a line that isn't a request closes the connection, and the lines after it aren't run" {
  with_server(() => {
    reply = write_bytes("b", "HELLO\n{with_id("1", sales("de", "1"))}", 1s)
    expect field(reply.bytes().utf8_lossy(), "error") == "invalid"
    expect reply.is_closed()
    expect field(send("a", sales("de", "2")), "revision") == "1"
  })
}
