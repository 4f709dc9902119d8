// Handles one connection: it reads each request, carries it out, and sends the reply. A report
// whose figures are missing is put aside, so that it holds up nothing else.
import net
import tasks
import server/auth_throttle
import server/config
import server/listener
import server/saved_state { Watch }
import ./bookmark { Bookmark }
import ./books { Books }
import ./listings { Subject }
import ./loading
import ./periods
import ./refusal { Refusal }
import ./replies { Reply, Waiting }
import ./reports { Topic }
import ./requests { RequestId }
import ./state { database, State }
import ./threads { compute }
import ./unused
import ./waiting { WaitingRoom }
import ./questions { CompanyMonth, Question }

const max_sign_in_size = 1 << 10
const max_line_size = 4 << 20
const max_unread_input = 2 * max_line_size

pub const options: listener.Options = listener.Options {
  idle_timeout: 10s,  // until the caller has signed in
  request_read_timeout: 60s,
  shutdown_timeout: 4s,
  files_per_connection: 0,
  memory_per_connection: 1 << 20,
}

pub fn handle_connection(edit connection: listener.Connection, tokens: config.Tokens) {
  connection.mark_idle()
  line = connection.read_line(max_sign_in_size)
  id = requests.id_of(line)
  token = requests.token_of(line) else return deny(edit connection, id, "sign in first")
  match auth_throttle.verify_token_text(connection.socket, token, tokens) {
    :valid(_) => send(edit connection, id, :signed_in)
    :invalid => return deny(edit connection, id, "that isn't a valid token")
    :try_later => return deny(edit connection, id, "too many tries, so try again later")
  }

  // A report may wait for days. TCP keepalive drops a caller that has gone.
  connection.idle_timeout = forever
  serve_requests(edit connection)
}

fn deny(edit connection: listener.Connection, id: RequestId?, message: Str) {
  send(edit connection, id, :error(Refusal { error: :denied, message }))
}

fn serve_requests(edit connection: listener.Connection) {
  var room = WaitingRoom(), bookmark = Bookmark(), cache = unused.Cache()
  var news = watch(_ => false)
  loop {
    if news.is_due() {
      answer_waiters(edit connection, edit room, edit cache)
      news = watch(state => room.has_unblocked(state))
    }

    connection.mark_idle()  // A shutdown doesn't wait for a connection that is between requests.
    if bookmark.time_left() is some(left) {
      has_run_out = left <= 0s
        or connection.wait_for_input_or(news.key, left, () => news.is_due()) is :timed_out
      if has_run_out { bookmark.clear() }
    }

    line = connection.read_line_or(max_line_size, news.key, () => news.is_due()) else continue

    // The caller may be speaking another protocol, so its later lines mustn't run as requests.
    id = requests.id_of(line) else {
      problem = refusal.invalid("a request is a JSON object with an id of 1 to 64 bytes of text")
      return send(edit connection, none, :error(problem))
    }

    reply = respond(edit room, edit bookmark, edit cache, id, line) catch Refusal(problem) {
      Reply.error(problem)
    }

    // A caller may ask for thousands of reports in a row, so what they all wait for is only looked
    // up after the next load.
    if reply is :waiting(_) { news = watch(state => room.has_news(state)) }
    send(edit connection, id, reply)
  }
}

// Only a load that changes what `test` read wakes the connection. Thousands may be waiting.
fn watch(test: pure fn(State) -> Bool) -> Watch {
  database.watch(test) catch _ { fail listener.EndReason.aborted }
}

fn answer_waiters(
  edit connection: listener.Connection,
  edit room: WaitingRoom,
  edit cache: unused.Cache,
) {
  for waiter in room.take_unblocked(database.state()) {
    // A report that still has to wait sends nothing, so nothing else here lets other callers in.
    if not tasks.yield_now() { fail listener.EndReason.aborted }

    reply = try_report(edit room, edit cache, waiter.id, waiter.question) catch Refusal(problem) {
      Reply.error(problem)
    }

    // The caller was already told that it's waiting.
    if reply is not :waiting(_) { send(edit connection, waiter.id, reply) }
  }
}

// This goes on reading, since a caller may send all of its requests before it reads any reply.
fn send(edit connection: listener.Connection, id: RequestId?, take reply: Reply) {
  connection.send_while_reading(replies.encode(id, reply), max_unread_input)
  connection.mark_idle()
}

fn respond(
  edit room: WaitingRoom,
  edit bookmark: Bookmark,
  edit cache: unused.Cache,
  id: RequestId,
  line: [u8],
) -> Reply {
  match requests.parse(line) {
    :figures(load) => :loaded(loading.load_figures(load))
    :ownership(load) => :loaded(loading.load_tree(load))
    :rates(load) => :loaded(loading.load_rates(load))
    :tolerance(load) => :loaded(loading.load_tolerance(load))
    :report(question) => try_report(edit room, edit cache, id, question)
    :expand(request) => show_page(edit bookmark, request.handle, :parts(request.by), request.offset)
    :flags(request) => show_page(edit bookmark, request.handle, :flags, request.offset)
  }
}

fn show_page(edit bookmark: Bookmark, handle: Text, topic: Topic, offset: Size) -> Reply {
  subject = Subject { handle, topic }
  listing = bookmark.find(subject) else listings.open(database.state(), subject)
  reply = compute(() => listing.page_at(offset))
  bookmark.mark(subject, listing, reply.has_next_page())
  reply
}

fn try_report(
  edit room: WaitingRoom,
  edit cache: unused.Cache,
  id: RequestId,
  question: Question,
) -> Reply {
  saved = database.state()
  if question.through is not none {
    return try_period(edit room, edit cache, saved, id, question)
  }

  match books.gather(saved, question.about(question.month)) {
    :ready(gathered) => {
      left_out = find_unused(edit cache, saved, gathered)
      compute(() => reports.report(gathered, left_out.shown()))
    }
    :missing(missing) => {
      blockers = waiting.blockers_among(missing)
        .map(company => CompanyMonth { month: question.month, company })
      room.add(saved, id, question, blockers)
      :waiting(Waiting { missing: missing.map(company => :in_month(company)) })
    }
  }
}

// Every month is read from `saved`, whatever is loaded while this is at work.
fn try_period(
  edit room: WaitingRoom,
  edit cache: unused.Cache,
  saved: State,
  id: RequestId,
  question: Question,
) -> Reply {
  match compute(() => periods.gather(saved, question)) {
    :ready(period) => {
      var left_out = unused.UnusedInPeriod {}
      for gathered in period.books {
        left_out.add(gathered.query.month, find_unused(edit cache, saved, gathered))
      }

      compute(() => reports.report(period.value, left_out.shown()))
    }
    :missing(missing) => {
      room.add(saved, id, question, waiting.blockers_among(missing))
      :waiting(Waiting { missing: missing.map(each => :in_period(each)) })
    }
  }
}

fn find_unused(edit cache: unused.Cache, saved: State, gathered: Books) -> unused.Unused {
  month = gathered.query.month
  found = cache.get(saved, month) else compute(() => unused.find(saved, gathered))
  cache.put(saved, month, found)
  found
}

pub fn send_goodbye(socket: net.Conn, reason: listener.EndReason) {
  match reason {
    :too_long => {
      problem = refusal.invalid(
        "a request may take {max_line_size} bytes, and the first {max_sign_in_size}. "
          + "A load can't be sent in parts, since each load replaces the last"
      )
      _ = Net.write(socket, replies.encode(none, :error(problem)))
    }
    :full | :draining | :idle | :stopped(_) | :closed | :aborted => {}
  }
}
