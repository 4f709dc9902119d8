// What the scenes share. A scene runs the real main on a simulated network, disk and clock.
import json
import server/scenarios { close, move_clock, power_loss, start, write_bytes }
import ../main

// ## The server and its connections

pub const token = "0123456789abcdef0123456789abcdef"
pub const usual_callers = ["a", "b", "loader", "reader"]

pub fn with_server(scenario: fn()) {
  scenarios.run(
    main.main,
    settings: ["TOKENS=finance:{token}", "--listen", "127.0.0.1:8090"],
    () => {
      for connection in usual_callers { connect(connection) }
      scenario()
    },
  )
}

// Cuts the power, moves the clock, and starts the server again.
pub fn restart(clock_change: Duration = 0s) {
  power_loss()
  move_clock(clock_change)
  start([])
  for connection in usual_callers {
    close(connection)
    connect(connection)
  }
}

pub fn connect(connection: Str) {
  expect send(connection, sign_in(token)) == `{"type":"signed_in","id":"1"}`
}

// Sends a request, given as its fields other than the id, on a connection that stays open. Returns
// the reply, which is empty if there wasn't one.
pub fn send(connection: Str, fields: Str) -> Text { exchange(connection, with_id("1", fields)) }

pub fn exchange(connection: Str, text: Str) -> Text {
  write_bytes(connection, text, 10s).bytes().utf8_lossy().trim_end()
}

// Sends text, and returns the id and the type of each reply that arrives.
pub fn outline(connection: Str, text: Str = "") -> List<Text> {
  exchange(connection, text).lines().map(reply => "{field(reply, "id")} {field(reply, "type")}")
}

pub fn load(loads: [Text]) {
  for request in loads { expect field(send("loader", request), "type") == "loaded" }
}

pub fn load_in(month: Str, loads: [Text]) { load(loads.map(request => in_month(month, request))) }

// Opens the total at `path` in a reply.
pub fn expand(reply: Str, path: Str, options: Str = "") -> Text {
  send("reader", "\"op\":\"expand\",\"handle\":\"{field(reply, "{path}.handle")}\"{options}")
}

pub fn flags_of(reply: Str, offset: Int) -> Text {
  handle = field(reply, "total.handle")
  send("reader", "\"op\":\"flags\",\"handle\":\"{handle}\",\"offset\":{offset}")
}

// ## Writing requests
// Each is given as its fields other than the id, and is for 2026-12 unless it's moved by
// `in_month`.

pub fn with_id(id: Str, fields: Str) -> Text { "\{\"id\":\"{id}\",{fields}}\n" }

pub fn sign_in(secret: Str) -> Text { "\"op\":\"sign_in\",\"token\":\"{secret}\"" }

pub fn figures(company: Str, currency: Str, lines: [Str]) -> Text {
  `"op":"figures","month":"2026-12",`
    + "\"company\":\"{company}\",\"currency\":\"{currency}\",\"lines\":[{lines.join(",")}]"
}

pub fn line(account: Str, amount: Str) -> Text {
  "\{\"account\":\"{account}\",\"amount\":\"{amount}\"}"
}

pub fn trade(account: Str, amount: Str, partner: Str, reference: Str) -> Text {
  line(account, amount).trim_suffix("}")
    + ",\"trade\":\{\"partner\":\"{partner}\",\"reference\":\"{reference}\"}}"
}

pub fn sales(company: Str, amount: Str) -> Text { figures(company, "EUR", [line("sales", amount)]) }

pub fn dollar_sales(company: Str, amount: Str) -> Text {
  figures(company, "USD", [line("sales", amount)])
}

// Each subsidiary is given as its name, its parent's name and the parent's share.
pub fn ownership(head: Str, subsidiaries: [(Str, Str, Str)]) -> Text {
  listed = subsidiaries.map(((company, parent, share)) => {
    ",\{\"company\":\"{company}\",\"parent\":\"{parent}\",\"share\":\"{share}\"}"
  })

  `"op":"ownership","month":"2026-12",`
    + "\"companies\":[\{\"company\":\"{head}\"}{listed.join("")}]"
}

pub fn usual_tree() -> Text { ownership("hq", [("us", "hq", "80")]) }

pub fn rates(entries: Str) -> Text { `"op":"rates","month":"2026-12","rates":{` + entries + "}" }

pub fn tolerance(percent: Str) -> Text { `"op":"tolerance","percent":` + percent }

pub fn replacing(revision: Str, request: Str) -> Text { "{request},\"replaces\":{revision}" }

pub fn report(company: Str, currency: Str = "EUR") -> Text {
  `"op":"report","month":"2026-12",` + "\"company\":\"{company}\",\"currency\":\"{currency}\""
}

pub fn period(first: Str, last: Str, company: Str = "hq") -> Text {
  "{in_month(first, report(company))},\"through\":\"{last}\""
}

pub const january = "2026-01"
pub const february = "2026-02"
pub const march = "2026-03"

pub fn in_month(month: Str, request: Str) -> Text {
  request.replace(`"month":"2026-12"`, "\"month\":\"{month}\"")
}

pub const by_month = `,"by":"month"`

// ## Reading replies

// Returns the value at a path such as "parts.0.amount" in a reply, as text.
pub fn field(reply: Str, path: Str) -> Text {
  document = json.parse(reply) catch _ { return "not JSON: {reply}" }
  var node = document.root()
  for step in path.split('.') {
    node = if step.to_int() is some(index) { node.item(index) } else { node.at(step) }
  }

  node.json().trim_chars("\"")
}

// Leaves out the handles, whose stamps differ from run to run.
pub fn without_handles(reply: Str) -> Text {
  var pieces = List<Str>()
  for index, piece in reply.split_text(`,"handle":"`).list() {
    pieces.push(if index == 0 { piece } else { piece.cut('"').1 else panic("no closing quote") })
  }

  pieces.join("")
}

// What became of a load, such as "loaded 2" or "conflict 1".
pub fn outcome(reply: Str) -> Text {
  kind = field(reply, if field(reply, "type") == "error" { "error" } else { "type" })
  "{kind} {field(reply, "revision")}".trim_suffix(" null")
}

// The reason and the difference of each flag in a report.
pub fn disputes(reply: Str) -> List<Text> {
  count = field(reply, "flagged.count").to_int() else panic("not a report")
  List.filled_by(count, at => {
    ["reason", "difference"].map(name => field(reply, "flagged.flags.{at}.{name}")).join(" ")
  })
}

// The whole of the reply that confirms a load.
pub fn loaded(revision: Int, warning: Str = "", companies: [Str] = []) -> Text {
  var reply = `{"type":"loaded","id":"1","revision":` + "{revision}"
  if warning != "" { reply.add(",\"warning\":\"{warning}\"") }
  if not companies.is_empty() { reply.add(`,"companies":["` + companies.join(`","`) + `"]`) }
  reply + "}"
}

// ## Groups that several scenes begin with

// hq owns de and 80% of us, and de has sold something to us.
pub fn load_group() {
  load([
    figures("hq", "EUR", [line("costs", "-100")]),
    figures("de", "EUR", [line("sales", "1000"), trade("sales", "90", "us", "inv-1")]),
    figures("us", "USD", [line("sales", "500.05"), trade("costs", "-100", "de", "inv-1")]),
    rates(`"EUR":"1","USD":"0.9"`),
    ownership("hq", [("de", "hq", "100"), ("us", "hq", "80")]),
  ])
}

pub fn load_tree_only() {
  load([ownership("hq", [("eu", "hq", "100"), ("de", "eu", "100"), ("us", "hq", "100")])])
}
