// Trades whose sides disagree, and the tolerance for exchange differences.
import tasks
import server/scenarios
import ./harness {
  disputes, exchange, expand, february, field, figures, flags_of, january, line, load, load_group,
  load_in, loaded, outcome, outline, ownership, period, rates, report, restart, send, tolerance,
  trade, usual_callers, usual_tree, with_id, with_server, without_handles,
}

with scenarios

// ## Flags

test "a trade whose sides disagree is flagged and still removed, until it's corrected" {
  with_server(() => {
    load_group()
    expect field(send("a", report("hq")), "flagged") == `{"count":0,"flags":[]}`

    load([figures("us", "USD", [line("sales", "500.05"), trade("costs", "-110", "de", "inv-1")])])
    disputed = send("a", report("hq"))
    expect field(disputed, "total.amount") == "1350.05"
    expect field(without_handles(disputed), "flagged")
      == `{"count":1,"flags":[{"reason":"mismatch","difference":"-9.00","sides":[`
        + `{"booked":"90.00","currency":"EUR","total":{"kind":"company","company":"de",`
        + `"trade":{"partner":"us","reference":"inv-1"},"amount":"90.00"}},`
        + `{"booked":"-110.00","currency":"USD","total":{"kind":"company","company":"us",`
        + `"trade":{"partner":"de","reference":"inv-1"},"amount":"-99.00"}}],"rounding":"0.00"}]}`

    load_group()
    expect field(send("a", report("hq")), "flagged.count") == "0"
    expect field(flags_of(disputed, 0), "flags") == field(disputed, "flagged.flags")

    side = expand(disputed, "flagged.flags.0.sides.1.total")
    expect field(side, "total.amount") == "-99.00"
    expect field(side, "parts.0.line") == "1"
  })
}

// The report on hq, when each company's lines are given as an amount, a partner and a reference.
fn report_on_trades(hq_lines: [(Str, Str, Str)], us_lines: [(Str, Str, Str)]) -> Text {
  load([usual_tree()])
  for (company, booked) in [("hq", hq_lines), ("us", us_lines)] {
    lines = booked.map(((amount, partner, reference)) => trade("sales", amount, partner, reference))
    load([figures(company, "EUR", lines.map(text => text[..]))])
  }

  send("a", report("hq"))
}

test "a reversed invoice that the partner never booked isn't flagged, and is still eliminated" {
  with_server(() => {
    reversed = report_on_trades([("100", "us", "r"), ("-100", "us", "r")], [])
    expect field(reversed, "total.amount") == "0.00"
    expect disputes(reversed) == []

    eliminated = expand(expand(expand(reversed, "total"), "parts.1"), "parts.0")
    expect field(without_handles(eliminated), "parts")
      == `[{"kind":"elimination","at":"hq","company":"hq","line":0,"account":"sales","amount":"-100.00"},`
        + `{"kind":"elimination","at":"hq","company":"hq","line":1,"account":"sales","amount":"100.00"}]`

    expect disputes(report_on_trades([("100", "us", "r"), ("-99.99", "us", "r")], []))
      == ["one_sided 0.01"]
  })
}

test "a reversed invoice is flagged if the partner still has it, or isn't in the tree" {
  with_server(() => {
    still_booked =
      report_on_trades([("100", "us", "r"), ("-100", "us", "r")], [("-100", "hq", "r")])
    expect disputes(still_booked) == ["mismatch -100.00"]
    expect disputes(report_on_trades([("100", "zz", "r"), ("-100", "zz", "r")], []))
      == ["unknown_partner 0.00"]
  })
}

test "errors in sales both ways don't cancel, if each reference starts with its seller's name" {
  with_server(() => {
    reply = report_on_trades(
      [("100", "us", "hq-1001"), ("-40", "us", "us-1001")],
      [("-110", "hq", "hq-1001"), ("50", "hq", "us-1001")],
    )
    expect field(reply, "total.amount") == "0.00"
    expect disputes(reply) == ["mismatch -10.00", "mismatch 10.00"]
  })
}

test "flags come 1,000 at a time" {
  with_server(() => {
    lines = List.filled_by(1_001, at => trade("sales", "1", "nobody", "inv {at}"))
    load([ownership("hq", []), figures("hq", "EUR", lines)])
    reply = send("a", report("hq"))
    expect (field(reply, "flagged.count"), field(reply, "flagged.next")) == ("1001", "1000")

    rest = flags_of(reply, 1_000)
    expect field(rest, "flags.0.sides.0.total.trade.reference") == "inv 1000"
    expect not rest.contains(`"next"`)
  })
}

// ## Exchange differences

// hq's side of a trade with us.
fn sale_to_us(dollar_rate: Str = "0.8") -> List<Text> {
  [
    usual_tree(),
    rates("\"EUR\":1,\"USD\":{dollar_rate}"),
    figures("hq", "EUR", [trade("sales", "1000", "us", "hq-1")]),
  ]
}

fn purchase(amount: Str, currency: Str = "USD") -> Text {
  figures("us", currency, [trade("costs", amount, "hq", "hq-1")])
}

test "a tolerance accepts an exchange difference, changes no amount and outlasts a restart" {
  with_server(() => {
    load(sale_to_us() + [purchase("-1240")])
    first = without_handles(send("a", report("hq")))
    expect field(first, "total.amount") == "0.00"
    expect field(first, "by_owner.parts.1.amount") == "-198.40"
    expect disputes(first) == ["mismatch 8.00"] and not first.contains("tolerance")

    expect send("b", tolerance("1")) == loaded(1)
    for _ in 0..2 {
      reply = without_handles(send("a", report("hq")))
      expect field(reply, "flagged") == `{"count":0,"tolerance":"1.0000","flags":[]}`
      for path in ["total", "by_account", "by_owner"] {
        expect field(reply, path) == field(first, path)
      }

      restart()
    }
  })
}

test "a gap may be just the tolerance's share of the larger side, in any report's currency" {
  with_server(() => {
    load(sale_to_us() + [tolerance("1")])
    for (amount, in_euros, in_dollars) in [
      ("-1237.50", "", ""),
      ("-1262.62", "", ""),
      ("-1237.49", "mismatch 10.01", "mismatch 12.51"),
      ("-1262.63", "mismatch -10.10", "mismatch -12.63"),
    ] {
      load([purchase(amount)])
      expect disputes(send("a", report("hq"))).join(",") == in_euros
      expect disputes(send("a", report("hq", "USD"))).join(",") == in_dollars
    }
  })
}

test "no tolerance accepts a gap in one currency, a wrong sign or a missing side" {
  with_server(() => {
    load(sale_to_us() + [tolerance("10")])
    for (booked, flag) in [
      (purchase("-999.99", "EUR"), "mismatch 0.01"),
      (purchase("1250"), "mismatch 2000.00"),
      (figures("us", "USD", []), "one_sided 1000.00"),
    ] {
      load([booked])
      reply = send("a", report("hq"))
      expect disputes(reply) == [flag] and field(reply, "flagged.tolerance") == "10.0000"
    }
  })
}

test "a tolerance applies between two currencies that have the same rate" {
  with_server(() => {
    load(sale_to_us("1") + [purchase("-990"), tolerance("1")])
    expect disputes(send("a", report("hq"))) == []
  })
}

test "rounding is still forgiven where it's more than the tolerance" {
  with_server(() => {
    load([usual_tree(), rates(`"EUR":1,"JPY":0.006`), tolerance("0.0001")])
    load([figures("hq", "EUR", [trade("sales", "1", "us", "hq-1")]), purchase("-167", "JPY")])
    expect field(send("a", report("hq")), "flagged")
      == `{"count":0,"tolerance":"0.0001","flags":[]}`
  })
}

test "the newest tolerance applies to every month of a period" {
  with_server(() => {
    load_in(january, sale_to_us("0.8") + [purchase("-1240")])
    load_in(february, sale_to_us("0.75") + [purchase("-1240")])
    load([tolerance("1")])
    reply = send("a", period(january, february))
    expect disputes(reply) == ["mismatch 70.00"] and field(reply, "flagged.tolerance") == "1.0000"
    expect field(reply, "flagged.flags.0.month") == february
    expect field(reply, "flagged.flags.0.clears") == "false"

    load([tolerance("7")])
    expect disputes(send("a", period(january, february))) == []

    load([tolerance("0")])
    strict = send("a", period(january, february))
    expect disputes(strict) == ["mismatch 8.00", "mismatch 70.00"]
    expect not strict.contains("tolerance")
  })
}

test "a waiting report goes on waiting after a tolerance, and then uses it" {
  asked = each(report("hq"), period("2026-12", "2026-12"))
  with_server(() => {
    load(sale_to_us())
    expect outline("a", with_id("1", asked)) == ["1 waiting"]
    load([tolerance("1")])
    expect outline("a") == []
    load([purchase("-1240")])
    expect disputes(exchange("a", "")) == []
  })
}

test "a handle keeps its report's flags, whatever tolerance comes later and after a restart" {
  asked = each(report("hq"), period("2026-12", "2026-12"))
  with_server(() => {
    load(sale_to_us() + [purchase("-1240")])
    var given: List<Text> = [send("a", asked)]
    for percent in ["1", "0.5", "0", "1"] {
      load([tolerance(percent)])
      given.push(send("a", asked))
      restart(clock_change: -1h)
      for reply in given {
        expect flags_of(reply, 0).replace(`"type":"flags","id":"1",`, "") == field(reply, "flagged")
      }
    }

    expect given.map(reply => disputes(reply).size) == [1, 0, 1, 1, 0]
  })
}

test "a tolerance that's loaded between two pages of flags makes neither skip one" {
  asked = each(report("hq"), period("2026-12", "2026-12"))
  with_server(() => {
    // Only the last invoice is out by more than 1%.
    sold = List.filled_by(1_001, at => trade("sales", "1000", "us", "hq-{at}"))
    bought = List.filled_by(
      1_001,
      at => trade("costs", if at < 1_000 { "-1240" } else { "-124" }, "hq", "hq-{at}"),
    )
    load([usual_tree(), rates(`"EUR":1,"USD":0.8`), tolerance("0.5")])
    load([figures("hq", "EUR", sold), figures("us", "USD", bought)])
    reply = send("a", asked)
    expect field(reply, "flagged.next") == "1000"

    load([tolerance("1")])
    rest = flags_of(reply, 1_000)
    expect field(rest, "flags.0.difference") == "900.80" and field(rest, "tolerance") == "0.5000"
    expect disputes(send("a", asked)) == ["mismatch 900.80"]
  })
}

test "a period that races with tolerances uses just one, says which, and keeps it in its handles" {
  with_server(() => {
    for month in [january, february] { load_in(month, sale_to_us() + [purchase("-1240")]) }
    asked = period(january, february)
    sent = [asked, tolerance("1"), asked, tolerance("0.5")]
    heard = simulate(only: [], () => tasks.map_index(4, i => send(usual_callers[i], sent[i])))

    expect [outcome(heard[1]), outcome(heard[3])].sorted() == ["loaded 1", "loaded 2"]
    afterward = send("a", asked)
    expect field(afterward, "flagged.tolerance")
      == if outcome(heard[1]) == "loaded 2" { "1.0000" } else { "0.5000" }
    for reply in [heard[0], heard[2], afterward] {
      applied = field(reply, "flagged.tolerance")
      expect disputes(reply).size == if applied == "1.0000" { 0 } else { 2 }
      listed = flags_of(reply, 0)
      expect field(listed, "tolerance") == applied
      expect field(listed, "flags") == field(reply, "flagged.flags")
    }
  })
}
