// Runs one connection: it signs the caller in, hands each request to the session, and sends the
// replies.
import net
import server/auth_throttle
import server/config
import server/listener
import ./refusal { Refusal }
import ./replies { Reply }
import ./requests { RequestId }
import ./session { Session }

const max_sign_in_size = 1 << 10
const max_line_size = 4 << 20
const max_unread_input = 2 * max_line_size

pub const options: listener.Options = listener.Options {
  idle_timeout: 10s,  // until the caller has signed in
  request_read_timeout: 60s,
  shutdown_timeout: 4s,
  files_per_connection: 0,
  memory_per_connection: 1 << 20,
}

pub fn handle_connection(edit connection: listener.Connection, tokens: config.Tokens) {
  connection.mark_idle()
  line = connection.read_line(max_sign_in_size)
  id = requests.id_of(line)
  token = requests.token_of(line) else return deny(edit connection, id, "sign in first")
  match auth_throttle.verify_token_text(connection.socket, token, tokens) {
    :valid(_) => send(edit connection, id, :signed_in)
    :invalid => return deny(edit connection, id, "that isn't a valid token")
    :try_later => return deny(edit connection, id, "too many tries, so try again later")
  }

  // A report may wait for days. TCP keepalive drops a caller that has gone.
  connection.idle_timeout = forever
  serve_requests(edit connection)
}

fn deny(edit connection: listener.Connection, id: RequestId?, message: Str) {
  send(edit connection, id, :error(Refusal { error: :denied, message }))
}

fn serve_requests(edit connection: listener.Connection) {
  var caller = Session()
  loop {
    if caller.alarm.is_due() {
      caller.answer_waiters((id, reply) => send(edit connection, id, reply))
    }

    line = next_line(edit connection, edit caller) else continue

    // The caller may be speaking another protocol, so its later lines mustn't run as requests.
    id = requests.id_of(line) else {
      problem = refusal.invalid("a request is a JSON object with an id of 1 to 64 bytes of text")
      return send(edit connection, none, :error(problem))
    }

    send(edit connection, id, caller.respond(id, line))
  }
}

// Returns none if the alarm rings first. The bookmark is dropped if its time runs out meanwhile.
fn next_line(edit connection: listener.Connection, edit caller: Session) -> List<u8>? {
  alarm = caller.alarm
  connection.mark_idle()  // A shutdown doesn't wait for a connection that is between requests.
  if caller.bookmark.time_left() is some(left) {
    has_run_out = left <= 0s
      or connection.wait_for_input_or(alarm.key, left, () => alarm.is_due()) is :timed_out
    if has_run_out { caller.bookmark.clear() }
  }

  connection.read_line_or(max_line_size, alarm.key, () => alarm.is_due())
}

// This goes on reading, since a caller may send all of its requests before it reads any reply.
fn send(edit connection: listener.Connection, id: RequestId?, take reply: Reply) {
  connection.send_while_reading(replies.encode(id, reply), max_unread_input)
  connection.mark_idle()
}

pub fn send_goodbye(socket: net.Conn, reason: listener.EndReason) {
  match reason {
    :too_long => {
      problem = refusal.invalid(
        "a request may take {max_line_size} bytes, and the first {max_sign_in_size}. "
          + "A load {refusal.not_in_parts}"
      )
      _ = Net.write(socket, replies.encode(none, :error(problem)))
    }
    :full | :draining | :idle | :stopped(_) | :closed | :aborted => {}
  }
}
