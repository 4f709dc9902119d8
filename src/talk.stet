// Handles one connection: it reads each request, carries it out, and sends the reply.
import cores
import net
import server/listener
import ./books
import ./handles
import ./loading
import ./refusal { Refusal }
import ./replies { Reply }
import ./reports
import ./requests
import ./state { database }

const max_line_size = 4 << 20

pub const options: listener.Options = listener.Options {
  idle_timeout: 5m,
  request_read_timeout: 60s,
  shutdown_timeout: 4s,
  files_per_connection: 0,
  memory_per_connection: 1 << 20,
}

pub fn handle_connection(edit connection: listener.Connection) {
  loop {
    connection.mark_idle()  // A shutdown doesn't wait for a connection that is between requests.
    line = connection.read_line(max_line_size)

    // The caller may be speaking another protocol, so its later lines mustn't run as requests.
    id = requests.id_of(line) else {
      problem = refusal.invalid("a request is a JSON object with an id of 1 to 64 bytes of text")
      return connection.send(replies.encode(none, :error(problem)))
    }

    reply = respond(line) catch Refusal(problem) { Reply.error(problem) }
    connection.send(replies.encode(id, reply))
  }
}

fn respond(line: [u8]) -> Reply {
  match requests.parse(line) {
    :figures(load) => :loaded(loading.load_figures(load))
    :ownership(load) => :loaded(loading.load_tree(load))
    :rates(load) => :loaded(loading.load_rates(load))
    :report(query) => {
      :ready(gathered) = books.gather(database.state(), query)
        else fail refusal.invalid("some figures haven't been loaded")
      compute(() => reports.report(gathered))
    }
    :expand(request) => {
      (gathered, total) = handles.open(database.state(), request.handle)
      compute(() => reports.expand(gathered, total, request.by, request.offset))
    }
    :flags(request) => {
      (gathered, _) = handles.open(database.state(), request.handle)
      compute(() => :flags(reports.page_of_flags(gathered, request.offset)))
    }
  }
}

// Works a reply out on another thread, so that a large group doesn't hold up other connections.
fn compute(work: pure fn() -> Reply uses nothing) -> Reply {
  cores.compute(work) else fail listener.EndReason.aborted
}

pub fn send_goodbye(socket: net.Conn, reason: listener.EndReason) {
  match reason {
    :too_long => {
      problem = refusal.invalid("a request may take {max_line_size} bytes at most")
      _ = Net.write(socket, replies.encode(none, :error(problem)))
    }
    :full | :draining | :idle | :stopped(_) | :closed | :aborted => {}
  }
}
