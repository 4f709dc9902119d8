// A month's report, and opening its totals by their handles.
import tasks
import server/scenarios { wait, write_bytes }
import ./harness {
  connect, expand, field, figures, line, load, load_group, load_tree_only, outline, ownership,
  rates, report, restart, sales, send, trade, usual_tree, with_id, with_server, without_handles,
}

with scenarios

// ## Reports and handles

test "a report gives the result by account and by owner, with its rounding" {
  with_server(() => {
    load_group()
    reply = without_handles(send("a", report("hq")))
    expect field(reply, "total") == `{"kind":"group","company":"hq","amount":"1350.05"}`
    expect field(reply, "by_account")
      == `{"parts":[{"kind":"group","company":"hq","account":"costs","amount":"-100.00"},`
        + `{"kind":"group","company":"hq","account":"sales","amount":"1450.05"}],"rounding":"0.00"}`
    expect field(reply, "by_owner")
      == `{"parts":[{"kind":"group","company":"hq","owners":"group","amount":"1278.04"},`
        + `{"kind":"group","company":"hq","owners":"outside","amount":"72.01"}],"rounding":"0.00"}`

    in_dollars = send("a", report("hq", "USD"))
    expect field(in_dollars, "total.amount") == "1500.05"
    expect field(send("a", report("hq", "GBP")), "error") == "missing_rate"
    expect field(send("a", report("uk")), "error") == "unknown_company"
  })
}

test "a total opens all the way down to a line as it was loaded" {
  with_server(() => {
    load_group()
    costs = expand(send("a", report("hq")), "by_account.parts.0")
    expect field(without_handles(costs), "parts")
      == `[{"kind":"company","company":"hq","account":"costs","amount":"-100.00"},`
        + `{"kind":"company","company":"us","account":"costs","amount":"-90.00"},`
        + `{"kind":"eliminations","at":"hq","account":"costs","amount":"90.00"}]`

    eliminated = expand(expand(expand(costs, "parts.2"), "parts.0"), "parts.0")
    expect field(without_handles(eliminated), "total")
      == `{"kind":"elimination","at":"hq","company":"us","line":1,"account":"costs","amount":"90.00"}`

    outside = expand(expand(costs, "parts.1", `,"by":"owner"`), "parts.1")
    booked = expand(outside, "parts.0")
    expect field(booked, "total.amount") == "-18.00"
    expect field(booked, "source")
      == `{"amount":"-100.00","currency":"USD","trade":{"partner":"de","reference":"inv-1"},`
        + `"rate":"0.9","report_rate":"1","group_share":"80",`
        + `"revisions":{"figures":1,"ownership":1,"rates":1}}`
  })
}

test "a handle explains the same figures after corrections and a power failure" {
  with_server(() => {
    load_group()
    first = send("a", report("hq"))
    parts = expand(first, "total")
    lines = expand(parts, "parts.2")

    load([sales("us", "1"), rates(`"EUR":"1","USD":"2"`), ownership("hq", [("us", "hq", "5")])])
    expect field(send("a", report("hq")), "total.amount") == "-99.00"
    expect expand(first, "total") == parts

    restart()
    expect expand(first, "total") == parts
    expect expand(parts, "parts.2") == lines
  })
}

test "a correction made after the clock is set back still leaves a handle alone" {
  with_server(() => {
    load_group()
    first = send("a", report("hq"))
    parts = expand(first, "total")

    restart(clock_change: -24h)
    load([sales("hq", "0")])
    expect field(send("a", report("hq")), "total.amount") == "1450.05"
    expect expand(first, "total") == parts
  })
}

test "parts come 1,000 at a time" {
  with_server(() => {
    load([ownership("hq", []), figures("hq", "EUR", List.filled(1_001, line("sales", "1")))])
    company = expand(send("a", report("hq")), "total")
    expect field(expand(company, "parts.0"), "next") == "1000"

    rest = without_handles(expand(company, "parts.0", `,"offset":1000`))
    expect rest.ends_with(
      `"parts":[{"kind":"line","company":"hq","line":1000,"account":"sales","amount":"1.00"}],"rounding":"0.00"}`
    )
    expect field(expand(company, "parts.0", `,"offset":72057594037927936`), "parts") == "[]"
  })
}

// This runs many times, each with a different fault: a crash, a power loss, a full disk or a failed
// sync, at each write and sync in turn.
test "whatever fails, a correction is saved whole or not at all, and a confirmed one is kept" {
  with_server(() => {
    load([ownership("hq", []), sales("hq", "1")])
    correction = figures("hq", "EUR", [line("sales", "10"), line("costs", "-3")])
    reply = simulate(() => send("loader", correction))

    connect("afterward")
    amount = field(send("afterward", report("hq")), "total.amount")
    expect amount == "7.00" or (amount == "1.00" and field(reply, "type") != "loaded")
  })
}

test "the same goes for a new tree and for new rates, and an earlier handle still opens" {
  (correction, corrected) = each((ownership("hq", []), "1.00"), (rates(`"EUR":1,"USD":3`), "31.00"))
  with_server(() => {
    load([usual_tree(), rates(`"EUR":1,"USD":2`)])
    load([sales("hq", "1"), figures("us", "USD", [line("sales", "10")])])
    first = send("a", report("hq"))
    parts = expand(first, "total")
    reply = simulate(() => send("loader", correction))

    restart()
    amount = field(send("a", report("hq")), "total.amount")
    expect amount == corrected or (amount == "21.00" and field(reply, "type") != "loaded")
    expect expand(first, "total") == parts
  })
}

test "a report that races with corrections has handles that explain just what it showed" {
  with_server(() => {
    load([usual_tree(), rates(`"EUR":1,"USD":2`)])
    load([sales("hq", "100"), figures("us", "USD", [line("sales", "10")])])
    for i in 0..5 { connect("caller-{i}") }
    sent = [
      sales("hq", "200"),
      report("hq"),
      rates(`"EUR":1,"USD":3`),
      report("hq"),
      ownership("hq", [("us", "hq", "50")]),
    ]
    heard = simulate(only: [], () => tasks.map_index(5, i => send("caller-{i}", sent[i])))

    for i in [0, 2, 4] { expect field(heard[i], "revision") == "2" }

    for reply in [heard[1], heard[3]] {
      expect field(reply, "total.amount") is "120.00" | "130.00" | "220.00" | "230.00"
      by_owner = expand(reply, "total", `,"by":"owner"`)
      expect field(by_owner, "total") == field(reply, "total")
      expect field(by_owner, "parts") == field(reply, "by_owner.parts")
    }

    expect field(send("a", report("hq")), "by_owner.parts.1.amount") == "15.00"
  })
}

// ## Long lists

// Two revisions of some figures, whose lists of accounts, lines and flags all take two pages.
fn load_long_lists() -> List<Text> {
  load([ownership("hq", [])])
  ["1", "2"].flat_map(amount => {
    lines = List.filled_by(1_001, at => trade("a{at}", amount, "nobody", "inv {at}"))
    load([figures("hq", "EUR", lines)])
    handle = field(expand(send("a", report("hq")), "total"), "parts.0.handle")
    [`"op":"flags"`, `"op":"expand"`, `"op":"expand","by":"account"`].map(op => {
      "{op},\"handle\":\"{handle}\""
    })
  })
}

test "a page is the same whichever list the connection was reading before" {
  set_time_limit(120s)
  with_server(() => {
    lists = load_long_lists()
    last_pages = lists.map(list => send("b", "{list},\"offset\":1000"))
    expect Set.of(last_pages).size == lists.size

    for begun in lists {
      expect field(send("a", begun), "next") == "1000"
      for at, list in lists {
        if list != begun { expect send("a", "{list},\"offset\":1000") == last_pages[at] }
      }

      expect last_pages.find(send("a", "{begun},\"offset\":1000")) == lists.find(begun)
    }
  })
}

test "a connection that's partway through a list still gets its waiting reports, and can go on" {
  pause = each(0s, 1m)
  with_server(() => {
    list = load_long_lists()[0]
    load_tree_only()
    expect outline("a", with_id("de", report("de"))) == ["de waiting"]
    _ = write_bytes("a", with_id("1", list), 1s)
    wait(pause)
    _ = write_bytes("loader", with_id("1", sales("de", "1")), 1s)
    expect field(write_bytes("a", "", 1s).bytes().utf8_lossy(), "total.amount") == "1.00"
    expect field(send("a", "{list},\"offset\":1000"), "flags.0.difference") == "1.00"
  })
}
