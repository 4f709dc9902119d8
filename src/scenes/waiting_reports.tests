// Reports that are asked for before their figures have come.
import tasks
import server/scenarios { checkpoint, send_sigterm, wait, write_bytes }
import ./harness {
  connect, exchange, field, figures, in_month, load, load_tree_only, outcome, outline, ownership,
  period, report, sales, send, with_id, with_server,
}

with scenarios

test "each report waits only for its own companies, and holds up no other" {
  with_server(() => {
    load_tree_only()
    load([sales("de", "1")])
    asked = ["hq", "eu", "de", "us"].map(company => with_id(company, report(company)))
    expect outline("a", asked.join("")) == ["hq waiting", "eu waiting", "de report", "us waiting"]
    expect field(send("b", report("hq")), "missing") == `["hq","eu","us"]`

    load([sales("us", "2")])
    expect outline("a") == ["us report"]
    load([in_month("2027-01", sales("us", "3")), in_month("2026-11", sales("eu", "4"))])
    expect outline("a") == []
    load([sales("eu", "4")])
    expect outline("a") == ["eu report"]

    // The last figures can come on the waiting connection too.
    expect outline("a", with_id("last", sales("hq", "8"))) == ["last loaded", "hq report"]
    expect field(exchange("b", ""), "total.amount") == "15.00"
    load([sales("hq", "9")])
    expect outline("a") == []
  })
}

test "a waiting report follows the newest tree, and can still be refused" {
  with_server(() => {
    load_tree_only()
    load([sales("hq", "1")])
    for company in ["hq", "de", "us"] {
      connect(company)
      expect outline(company, with_id("1", report(company))) == ["1 waiting"]
    }

    load([figures("us", "USD", [])])
    expect field(exchange("us", ""), "error") == "missing_rate"

    load([ownership("hq", [])])
    expect field(exchange("hq", ""), "total.amount") == "1.00"
    expect field(exchange("de", ""), "error") == "unknown_company"
  })
}

test "no report is left waiting when its figures arrive at the same moment" {
  with_server(() => {
    load_tree_only()
    for i in 0..4 { connect("caller-{i}") }
    simulate(only: [], () => {
      sent = [report("eu"), sales("eu", "1"), report("eu"), sales("de", "2")]
      heard = tasks.map_index(4, i => send("caller-{i}", sent[i]))
      for i in [0, 2] {
        answers = "{heard[i]}\n{exchange("caller-{i}", "")}".trim().lines()
        expect answers.count(reply => field(reply, "type") == "report") == 1
        expect field(answers[answers.size - 1], "total.amount") == "3.00"
      }
    })
  })
}

test "a report comes before the reply to any request that follows its last figures" {
  with_server(() => {
    load_tree_only()
    expect outline("a", with_id("de", report("de"))) == ["de waiting"]
    sent = [sales("us", "1"), sales("de", "2"), sales("de", "3")].map(each => with_id("1", each))
    heard = exchange("a", sent.join(""))
    expect heard.lines().map(reply => field(reply, "total.amount"))
      == ["null", "null", "2.00", "null"]
  })
}

test "whatever fails as the last figures are saved, each waiting connection hears once" {
  with_server(() => {
    load_tree_only()
    for (caller, asked) in [("a", report("de")), ("b", period("2026-12", "2026-12", "de"))] {
      expect outline(caller, with_id("1", asked)) == ["1 waiting"]
    }

    load([sales("us", "1")])
    _ = simulate(() => send("loader", sales("de", "2")))

    // The load may have been saved though it wasn't confirmed, and then the repeat saves nothing.
    connect("afterward")
    expect outcome(send("afterward", sales("de", "2"))) == "loaded 1"
    for caller in ["a", "b"] {
      heard = write_bytes(caller, "", 10s)
      amounts = heard.bytes().utf8_lossy().lines().map(reply => field(reply, "total.amount"))
      expect amounts == ["2.00"] or (amounts.is_empty() and heard.is_closed())
    }
  })
}

test "a report can wait for a day, and its connection stays open afterward" {
  with_server(() => {
    load_tree_only()
    expect outline("a", with_id("1", report("de"))) == ["1 waiting"]
    wait(24h, jumps: 10)
    load([sales("de", "1")])
    expect outline("a") == ["1 report"]
    expect outline("a", with_id("2", report("de"))) == ["2 report"]
  })
}

test "a shutdown doesn't wait for a waiting report" {
  with_server(() => {
    load_tree_only()
    expect outline("a", with_id("1", report("hq"))) == ["1 waiting"]
    since = checkpoint()
    send_sigterm()
    expect since.exit_codes() == [0]
    expect checkpoint().at - since.at < 1000
  })
}
