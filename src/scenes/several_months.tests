// Reports on a period.
import tasks
import server/scenarios
import ./harness {
  by_month, connect, disputes, dollar_sales, exchange, expand, february, field, figures, flags_of,
  in_month, january, line, load_in, march, outline, ownership, period, rates, report, restart,
  sales, send, trade, usual_tree, with_id, with_server, without_handles,
}

with scenarios

// How `missing` and `unused` list some months' companies.
fn entries(listed: [(Str, Str)]) -> Text {
  texts = listed.map(((month, company)) => "\{\"month\":\"{month}\",\"company\":\"{company}\"}")
  "[{texts.join(",")}]"
}

// The error in a reply, and the month at fault.
fn fault(reply: Str) -> Text { "{field(reply, "error")} {field(reply, "month")}" }

// Each part in a list, as its kind, its company or parent, its months' numbers and its amount.
fn summary(listing: Str) -> List<Text> {
  var parts = List<Text>()
  loop {
    part = field(listing, "parts.{parts.size}")
    if part == "null" { return parts }
    name = field(part, if field(part, "company") == "null" { "at" } else { "company" })
    months = field(part, "months").replace("\"2026-0", "").replace("\"", "")
    parts.push("{field(part, "kind")} {name} {months} {field(part, "amount")}")
  }
}

test "a quarter counts each month at its own rates, and its handle outlasts a correction" {
  with_server(() => {
    for (month, rate) in [(january, "0.9"), (february, "0.8"), (march, "1")] {
      load_in(month, [usual_tree(), sales("hq", "100"), dollar_sales("us", "500")])
      load_in(month, [rates("\"EUR\":1,\"USD\":{rate}")])
    }

    first = send("a", period(january, march))
    expect field(first, "total.amount") == "1650.00"
    expect summary(field(first, "by_month"))
      == ["group hq [1] 550.00", "group hq [2] 500.00", "group hq [3] 600.00"]
    expect summary(field(first, "by_owner"))
      == ["group hq [1,2,3] 1380.00", "group hq [1,2,3] 270.00"]

    companies = expand(first, "total")
    expect summary(companies) == ["company hq [1,2,3] 300.00", "company us [1,2,3] 1350.00"]
    lines = expand(companies, "parts.1")
    expect summary(lines) == ["line us [1] 450.00", "line us [2] 400.00", "line us [3] 500.00"]
    expect field(expand(lines, "parts.1"), "source.rate") == "0.8"

    load_in(february, [dollar_sales("us", "600")])
    for _ in 0..2 {
      expect field(send("a", period(january, march)), "total.amount") == "1730.00"
      months = expand(first, "total", by_month)
      expect field(months, "total") == field(first, "total")
      expect field(months, "parts") == field(first, "by_month.parts")
      restart()
    }
  })
}

test "a company that's bought counts from then on, at each month's share" {
  with_server(() => {
    load_in(january, [ownership("hq", [])])
    load_in(february, [ownership("hq", [("us", "hq", "60")])])
    load_in(march, [usual_tree()])
    for month in [january, february, march] {
      load_in(month, [sales("hq", "100"), sales("us", "500")])
    }

    quarter = send("a", period(january, march))
    expect field(quarter, "total.amount") == "1300.00"
    expect field(quarter, "by_owner.parts.1.amount") == "300.00"
    expect summary(expand(quarter, "total"))[1] == "company us [2,3] 1000.00"
    expect field(quarter, "unused") == "\{\"count\":1,\"companies\":{entries([(january, "us")])}}"
    expect fault(send("a", period(january, march, "us"))) == "unknown_company 2026-01"
  })
}

test "a company that moves is under both parents, and its trade is removed at each month's" {
  with_server(() => {
    for (month, parent, share, sold) in [(january, "a", "50", "10"), (february, "b", "100", "20")] {
      load_in(month, [
        ownership("hq", [("a", "hq", "100"), ("b", "hq", "100"), ("c", parent, share)]),
        figures("hq", "EUR", []),
        figures("b", "EUR", []),
        figures("a", "EUR", [trade("sales", "-100", "c", "c-1")]),
        figures("c", "EUR", [trade("sales", "100", "a", "c-1"), line("sales", sold)]),
      ])
    }

    reply = send("a", period(january, february))
    expect field(reply, "total.amount") == "30.00" and disputes(reply) == []
    expect field(reply, "by_owner.parts.1.amount") == "55.00"

    groups = expand(reply, "total")
    expect summary(groups)
      == ["group a [1,2] -90.00", "group b [1,2] 120.00", "eliminations hq [1,2] 0.00"]
    expect summary(expand(groups, "parts.0"))
      == ["company a [1,2] -200.00", "company c [1] 110.00", "eliminations a [1,2] 0.00"]
    expect summary(expand(groups, "parts.1")) == ["company c [2] 120.00"]

    // c wasn't in a's group in February, so that part is empty, and still opens.
    from_c = expand(expand(expand(groups, "parts.0"), "parts.2"), "parts.1", by_month)
    expect summary(from_c) == ["eliminations c [1] -100.00", "eliminations c [2] 0.00"]
    expect field(expand(from_c, "parts.1"), "parts") == "[]"
  })
}

test "a period's lines and flags come 1,000 at a time, and any of its handles lists every flag" {
  with_server(() => {
    lines = List.filled_by(600, at => trade("sales", "1", "nobody", "inv {at}"))
    for month in [january, february] {
      load_in(month, [ownership("hq", []), figures("hq", "EUR", lines)])
    }

    reply = send("a", period(january, february))
    expect (field(reply, "flagged.count"), field(reply, "flagged.next")) == ("1200", "1000")

    company = expand(reply, "total")
    expect field(expand(company, "parts.0"), "next") == "1000"
    last_line = expand(expand(company, "parts.0", `,"offset":1000`), "parts.199")
    expect field(last_line, "total.line") == "599"
    expect field(last_line, "total.months") == `["2026-02"]`

    rest = flags_of(last_line, 1_000)
    expect field(rest, "flags.0.sides.0.total.trade.reference") == "inv 400"
    expect field(rest, "flags.0.month") == february and not rest.contains(`"next"`)
  })
}

test "a period is rounded once, and its months' rounding is shown" {
  with_server(() => {
    for month in [january, february, march] {
      load_in(month, [ownership("hq", []), rates(`"EUR":1,"USD":0.4`), dollar_sales("hq", "0.01")])
    }

    reply = without_handles(send("a", period(january, march)))
    expect field(reply, "total")
      == `{"kind":"group","company":"hq","months":["2026-01","2026-02","2026-03"],"amount":"0.01"}`
    expect field(reply, "by_month")
      == `{"parts":[{"kind":"group","company":"hq","months":["2026-01"],"amount":"0.00"},`
        + `{"kind":"group","company":"hq","months":["2026-02"],"amount":"0.00"},`
        + `{"kind":"group","company":"hq","months":["2026-03"],"amount":"0.00"}],"rounding":"0.01"}`
  })
}

test "a period waits for all of its months as one report, and then uses their newest loads" {
  with_server(() => {
    load_in(january, [usual_tree(), sales("hq", "100")])
    load_in(february, [usual_tree()])
    expect field(send("a", period(january, february)), "missing")
      == entries([(january, "us"), (february, "hq"), (february, "us")])

    load_in(january, [sales("us", "500")])
    expect field(send("a", in_month(january, report("hq"))), "total.amount") == "600.00"
    load_in(january, [sales("hq", "90")])
    load_in(february, [sales("hq", "100")])
    expect outline("a") == []

    load_in(february, [ownership("hq", [])])
    expect field(exchange("a", ""), "total.amount") == "690.00"
  })
}

test "a period is refused at once for a tree, and for a rate only when its figures are in" {
  with_server(() => {
    load_in(january, [usual_tree()])
    expect fault(send("a", period(january, february))) == "no_ownership 2026-02"
    expect fault(send("a", in_month(february, report("hq")))) == "no_ownership null"

    load_in(february, [usual_tree()])
    load_in(january, [sales("hq", "100"), dollar_sales("us", "500")])
    expect field(send("a", period(january, february)), "missing")
      == entries([(february, "hq"), (february, "us")])

    load_in(february, [sales("hq", "100"), dollar_sales("us", "500")])
    expect fault(exchange("a", "")) == "missing_rate 2026-01"
  })
}

test "a waiting period is refused as soon as a month that was ready loses the company" {
  with_server(() => {
    load_in(january, [usual_tree(), sales("us", "500")])
    load_in(february, [usual_tree()])
    expect outline("a", with_id("1", period(january, february, "us"))) == ["1 waiting"]
    load_in(january, [ownership("hq", [])])
    expect fault(exchange("a", "")) == "unknown_company 2026-01"
  })
}

test "a period has 1 to 24 months, and may cross into a new year" {
  with_server(() => {
    for month in ["2026-12", "2027-01"] {
      load_in(month, [usual_tree(), sales("hq", "100"), sales("us", "500")])
    }

    expect field(send("a", period("2026-12", "2027-01")), "total.amount") == "1200.00"
    december = send("a", period("2026-12", "2026-12"))
    expect field(december, "total.amount") == "600.00"
    expect field(december, "by_month.parts") == "[{field(december, "total")}]"

    expect fault(send("a", period("2026-12", "2028-11"))) == "no_ownership 2027-02"
    expect fault(send("a", period("9999-11", "9999-12"))) == "no_ownership 9999-11"
    for last in [`"2026-11"`, `"2028-12"`, `"2027-13"`, `"2027"`, `""`, "3", "null"] {
      expect fault(send("a", "{report("hq")},\"through\":{last}")) == "invalid null"
    }

    expect fault(send("a", period("2027-01", "2026-12"))) == "invalid null"
    plain = send("a", report("hq"))
    expect not plain.contains("by_month") and not plain.contains("months")
    expect field(expand(plain, "total", by_month), "error") == "invalid"
  })
}

test "an invoice that arrives a month late is flagged in both months, and clears" {
  (amount, currency, difference, clears) = each(
    ("-100", "EUR", "-100.00", "true"),
    ("-90", "EUR", "-90.00", "false"),
    ("-100", "USD", "-100.00", "false"),
  )
  with_server(() => {
    for month in [january, february] { load_in(month, [usual_tree(), rates(`"EUR":1,"USD":1`)]) }
    load_in(january, [
      figures("hq", "EUR", [trade("sales", "100", "us", "hq-7")]),
      figures("us", "EUR", []),
    ])
    load_in(february, [
      figures("hq", "EUR", []),
      figures("us", currency, [trade("sales", amount, "hq", "hq-7")]),
    ])

    reply = send("a", period(january, february))
    expect field(reply, "total.amount") == "0.00"
    expect disputes(reply) == ["one_sided 100.00", "one_sided {difference}"]
    for at, month in [january, february] {
      flag = field(reply, "flagged.flags.{at}")
      expect field(flag, "month") == month and field(flag, "clears") == clears
      expect field(flag, "sides.0.total.months") == "[\"{month}\"]"
    }

    plain = send("a", in_month(january, report("hq")))
    expect disputes(plain) == ["one_sided 100.00"]
    expect not plain.contains("month") and not plain.contains("clears")
  })
}

test "a period that races with corrections sees all of its months as they stood at one moment" {
  with_server(() => {
    for month in [january, february, march] {
      load_in(month, [ownership("hq", []), sales("hq", "0")])
    }

    // The middle month is corrected first, so no order of reading could pass by luck.
    corrections = [(february, "1"), (march, "10"), (january, "100")].map(
      ((month, amount)) => with_id("1", in_month(month, sales("hq", amount)))
    )
    sent = [corrections.join("")] + List.filled(2, with_id("1", period(january, march)))
    heard =
      simulate(only: [], () => tasks.map_index(3, i => exchange(["loader", "a", "b"][i], sent[i])))

    for reply in heard[1..] {
      expect field(reply, "total.amount") is "0.00" | "1.00" | "11.00" | "111.00"
      months = expand(reply, "total", by_month)
      expect field(months, "total") == field(reply, "total")
      expect field(months, "parts") == field(reply, "by_month.parts")
    }
  })
}

test "no period is left waiting when its months' last loads arrive at the same moment" {
  with_server(() => {
    load_in(january, [ownership("hq", [])])
    load_in(february, [usual_tree(), sales("hq", "2")])
    for i in 0..4 { connect("caller-{i}") }
    simulate(only: [], () => {
      asked = period(january, february)
      sent = [
        asked,
        in_month(january, sales("hq", "1")),
        asked,
        in_month(february, ownership("hq", [])),
      ]
      heard = tasks.map_index(4, i => send("caller-{i}", sent[i]))
      for i in [0, 2] {
        answers = "{heard[i]}\n{exchange("caller-{i}", "")}".trim().lines()
        expect answers.count(reply => field(reply, "type") == "report") == 1
        expect field(answers[answers.size - 1], "total.amount") == "3.00"
      }
    })
  })
}
