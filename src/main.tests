// These tests run the real main on a simulated network, disk and clock.
import json
import tasks
import server/scenarios { power_loss, set_disk_fault, start, write_bytes }

with scenarios

fn with_server(scenario: fn()) {
  scenarios.run(main, settings: ["--listen", "127.0.0.1:8090"], scenario)
}

// Sends a request, given as its fields other than the id, on a connection that stays open. Returns
// the reply, which is empty if there wasn't one.
fn send(connection: Str, fields: Str) -> Text {
  write_bytes(connection, "\{\"id\":\"1\",{fields}}\n", 10s).bytes().utf8_lossy().trim_end()
}

// Returns a field of a reply, as text.
fn field(reply: Str, name: Str) -> Text {
  value = json.parse(reply).at(name).json() catch _ { return "no {name} in {reply}" }
  value.trim_chars("\"")
}

fn figures(company: Str, currency: Str, lines: [Str]) -> Text {
  `"op":"figures","month":"2026-12",`
    + "\"company\":\"{company}\",\"currency\":\"{currency}\",\"lines\":[{lines.join(",")}]"
}

fn line(account: Str, amount: Str) -> Text {
  "\{\"account\":\"{account}\",\"amount\":\"{amount}\"}"
}

fn trade(account: Str, amount: Str, partner: Str, reference: Str) -> Text {
  line(account, amount).trim_suffix("}")
    + ",\"trade\":\{\"partner\":\"{partner}\",\"reference\":\"{reference}\"}}"
}

fn sales(company: Str, amount: Str) -> Text { figures(company, "EUR", [line("sales", amount)]) }

// Each subsidiary is given as its name, its parent's name and the parent's share.
fn ownership(head: Str, subsidiaries: [(Str, Str, Str)]) -> Text {
  listed = subsidiaries.map(((company, parent, share)) => {
    ",\{\"company\":\"{company}\",\"parent\":\"{parent}\",\"share\":\"{share}\"}"
  })

  `"op":"ownership","month":"2026-12",`
    + "\"companies\":[\{\"company\":\"{head}\"}{listed.join("")}]"
}

fn rates(entries: Str) -> Text { `"op":"rates","month":"2026-12","rates":{` + entries + "}" }

// ## Loading

test "a correction is a new revision, and a repeat isn't" {
  with_server(() => {
    expect send("a", sales("de", "10")) == `{"type":"loaded","id":"1","revision":1}`
    expect field(send("a", sales("de", "10.00")), "revision") == "1"
    expect field(send("a", sales("de", "11")), "revision") == "2"
    expect field(send("a", sales("de", "10")), "revision") == "3"
    expect field(send("a", sales("de2", "10")), "revision") == "1"
  })
}

test "figures that make no sense are refused, with the reason" {
  with_server(() => {
    for (request, reason) in [
      (sales("de", "0.001"), "lines[0]: EUR has 2 decimal places"),
      (figures("jp", "JPY", [line("sales", "0.5")]), "lines[0]: JPY has 0 decimal places"),
      (figures("de", "EUR", [trade("sales", "1", "de", "x")]), "de can't trade with itself"),
      (sales("de", "100000000000000.01"), "lines[0].amount"),
      (sales("d:e", "1"), "must be 1 to 40 letters"),
      (figures("de", "eur", []), "must be three capital letters"),
      (figures("de", "EUR", [`{"account":"sales","amount":1,"trdae":{}}`]), "isn't allowed here"),
      (sales("de", "1").replace("2026-12", "2026-13"), "month"),
    ] {
      reply = send("a", request)
      expect field(reply, "error") == "invalid"
      expect reply.contains(reason)
    }

    expect field(send("a", sales("de", "1")), "revision") == "1"
  })
}

test "an ownership tree has revisions too, and a share is over 0 and at most 100" {
  with_server(() => {
    for (share, revision) in [("100", "1"), ("100", "1"), ("0.0001", "2")] {
      expect field(send("a", ownership("hq", [("de", "hq", share)])), "revision") == revision
    }

    for share in ["0", "-1", "100.0001", "50.00001"] {
      expect field(send("a", ownership("hq", [("de", "hq", share)])), "error") == "invalid"
    }
  })
}

test "rates have revisions too, and each currency has one rate, which is positive" {
  with_server(() => {
    expect field(send("a", rates(`"EUR":"1","USD":"0.9"`)), "revision") == "1"
    expect field(send("a", rates(`"USD":0.9,"EUR":1`)), "revision") == "1"
    expect field(send("a", rates(`"EUR":"1","USD":"0.8"`)), "revision") == "2"

    for entries in [`"USD":"0"`, `"USD":"-1"`, `"USD":"1e-13"`, `"USD":1,"USD":2`, `"usd":1`] {
      expect field(send("a", rates(entries)), "error") == "invalid"
    }
  })
}

test "a line that isn't a request closes the connection, and the lines after it aren't run" {
  with_server(() => {
    reply = write_bytes("stranger", "HELLO\n\{\"id\":\"1\",{sales("de", "1")}}\n", 1s)
    expect field(reply.bytes().utf8_lossy(), "error") == "invalid"
    expect reply.is_closed()
    expect field(send("a", sales("de", "2")), "revision") == "1"
  })
}

test "corrections that arrive together each get their own revision" {
  with_server(() => {
    simulate(only: [], () => {
      answers = tasks.map_index(3, i => send("caller-{i}", sales("de", "{i}")))
      expect answers.map(reply => field(reply, "revision")).sorted() == ["1", "2", "3"]
    })
  })
}

test "a load that can't be saved is refused, and a confirmed one survives a power failure" {
  with_server(() => {
    set_disk_fault(:full)
    expect field(send("a", sales("de", "1")), "error") == "not_saved"
    set_disk_fault(:ok)
    expect field(send("a", sales("de", "2")), "revision") == "1"

    power_loss()
    start([])
    expect field(send("b", sales("de", "3")), "revision") == "2"
  })
}
