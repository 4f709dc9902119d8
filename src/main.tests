// Signing in, and what closes a connection. The other scenes are in scenes/.
import server/scenarios { close, write_bytes }
import ./scenes/harness {
  field, load, outcome, outline, report, sales, send, sign_in, token, usual_tree, with_id,
  with_server,
}

with scenarios

test "without a valid token, nothing is done and the connection is closed" {
  with_server(() => {
    for first in [with_id("1", sign_in("guess")), with_id("1", sales("de", "1")), "HELLO\n"] {
      reply = write_bytes("stranger", first + with_id("2", sales("de", "1")), 1s)
      expect field(reply.bytes().utf8_lossy(), "error") == "denied"
      expect reply.is_closed()
      close("stranger")
    }

    expect field(send("a", sales("de", "2")), "revision") == "1"
  })
}

test "a line that isn't a request closes the connection, and the lines after it aren't run" {
  with_server(() => {
    reply = write_bytes("b", "HELLO\n{with_id("1", sales("de", "1"))}", 1s)
    expect field(reply.bytes().utf8_lossy(), "error") == "invalid"
    expect reply.is_closed()
    expect field(send("a", sales("de", "2")), "revision") == "1"
  })
}

test "a request with a good id leaves the connection open, even if it's invalid" {
  with_server(() => {
    for request in [sign_in(token), `"op":"nothing"`] {
      expect outcome(send("a", request)) == "invalid"
    }

    longest = "x".repeat(64)
    expect outline("a", with_id(longest, usual_tree())) == ["{longest} loaded"]

    reply = write_bytes("a", with_id(longest + "x", usual_tree()), 1s)
    expect outcome(reply.body) == "invalid" and not reply.contains(`"id"`) and reply.is_closed()
  })
}

test "a line that's too long closes the connection, with advice" {
  with_server(() => {
    reply = write_bytes("a", with_id("1", usual_tree() + " ".repeat(4 << 20)), 10s)
    expect reply.is_closed()
    expect field(reply.body, "message")
      == "a request may take 4194304 bytes, and the first 1024. "
        + "A load can't be sent in parts, since each load replaces the last"
  })
}

test "a request has a minute to arrive once it has begun, but a caller may be silent for longer" {
  with_server(() => {
    load([usual_tree(), sales("us", "500")])
    unfinished = with_id("1", sales("us", "450"))
    expect not write_bytes("a", unfinished.trim_end(), 59s).is_closed()

    ending = write_bytes("a", "", 2s)
    expect ending.is_closed() and ending.bytes().is_empty()
    expect field(send("b", report("us")), "total.amount") == "500.00"
  })
}
