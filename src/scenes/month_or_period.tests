// Where a month's replies differ from those of a period of just that month, and where they don't.
import json
import server/scenarios
import ./harness {
  by_month, disputes, exchange, expand, field, figures, flags_of, load, outcome, ownership, period,
  report, sales, send, trade, with_server,
}

with scenarios

// us comes before de in the tree, and after it in byte order.
fn load_tree() {
  load([ownership("hq", [("us", "hq", "80"), ("de", "hq", "80")])])
}

fn load_figures() {
  load([
    sales("hq", "1"),
    figures("us", "EUR", [trade("sales", "100", "de", "r")]),
    figures("de", "EUR", [trade("sales", "-90", "us", "r")]),
  ])
}

table Asked | request: Text {
  month     | report("hq")
  period    | period("2026-12", "2026-12")
}

fn report_on(asked: Asked) -> Text {
  load_tree()
  load_figures()
  send("a", asked.request)
}

// Each part in a reply, as its company or else its kind, and its amount.
fn parts_in(reply: Str) -> List<Text> {
  json.parse(reply).at("parts").items().map(part => {
    "{part.at("company").opt_text() else part.at("kind").text()} {part.at("amount").text()}"
  })
}

test "a period lists what's missing in byte order, and waiting reports come as they were asked" {
  with_server(() => {
    load_tree()
    in_period = ["de", "hq", "us"].map(name => `{"month":"2026-12","company":"` + name + `"}`)
    expect field(send("a", Asked.period.request), "missing") == "[{in_period.join(",")}]"
    expect field(send("a", Asked.month.request), "missing") == `["hq","us","de"]`

    load_figures()
    heard = exchange("a", "")
    expect heard.lines().map(reply => field(reply, "total.months")) == [`["2026-12"]`, "null"]
    expect heard.lines().all(reply => field(reply, "total.amount") == "1.00")
  })
}

test "a month's parts are in the tree's order and a period's in byte order, but not a flag's" {
  asked = each(Asked.all)
  with_server(() => {
    reply = report_on(asked)
    companies = expand(reply, "total")
    eliminated = expand(companies, "parts.3")
    if asked is :month {
      expect parts_in(companies) == ["hq 1.00", "us 100.00", "de -90.00", "eliminations -10.00"]
      expect parts_in(eliminated) == ["us -100.00", "de 90.00"]
    } else {
      expect parts_in(companies) == ["hq 1.00", "de -90.00", "us 100.00", "eliminations -10.00"]
      expect parts_in(eliminated) == ["de 90.00", "us -100.00"]
    }

    expect disputes(reply) == ["mismatch 10.00"]
    expect field(reply, "flagged.flags.0.sides.0.total.company") == "us"
  })
}

test "a line gives its source at any offset, and opens in the other ways as any total does" {
  asked = each(Asked.all)
  with_server(() => {
    companies = expand(report_on(asked), "total")
    us = expand(companies, if asked is :month { "parts.1" } else { "parts.2" })
    expect field(expand(us, "parts.0", `,"offset":5`), "source.amount") == "100.00"

    by_account = expand(us, "parts.0", `,"by":"account"`)
    expect parts_in(by_account) == ["us 100.00"] and field(by_account, "parts.0.kind") == "line"
    expect parts_in(expand(us, "parts.0", `,"by":"owner"`)) == ["us 80.00", "us 20.00"]

    months = expand(us, "parts.0", by_month)
    if asked is :month {
      expect outcome(months) == "invalid"
      expect field(months, "message") == `\"by\": must be company, account or owner`
    } else {
      expect parts_in(months) == ["us 100.00"]
    }
  })
}

test "an offset may be past the end of a list, but not negative" {
  asked = each(Asked.all)
  with_server(() => {
    reply = report_on(asked)
    expect flags_of(reply, 5) == `{"type":"flags","id":"1","count":1,"flags":[]}`
    expect outcome(expand(reply, "total", `,"offset":-1`)) == "invalid"
  })
}

test "expanding by month is invalid for any handle that doesn't look like a period's" {
  with_server(() => {
    for (handle, in_months) in [("nonsense", "invalid"), ("a..b", "unknown_handle")] {
      request = "\"op\":\"expand\",\"handle\":\"{handle}\""
      expect outcome(send("a", request)) == "unknown_handle"
      expect outcome(send("a", request + by_month)) == in_months
    }
  })
}
