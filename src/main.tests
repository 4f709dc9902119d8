// These tests run the real main on a simulated network, disk and clock.
import json
import random
import tasks
import server/scenarios { checkpoint, close, send_sigterm, set_disk_fault, wait, write_bytes }
import ./scenes/harness {
  by_month, connect, disputes, dollar_sales, exchange, expand, february, field, figures, loaded,
  flags_of, in_month, january, line, load, load_group, load_in, load_tree_only, march, outcome,
  outline, ownership, period, rates, replacing, report, restart, sales, send, sign_in, tolerance,
  trade, usual_callers, usual_tree, with_id, with_server, without_handles,
}

with scenarios

// ## Signing in

test "without a valid token, nothing is done and the connection is closed" {
  with_server(() => {
    for first in [with_id("1", sign_in("guess")), with_id("1", sales("de", "1")), "HELLO\n"] {
      reply = write_bytes("stranger", first + with_id("2", sales("de", "1")), 1s)
      expect field(reply.bytes().utf8_lossy(), "error") == "denied"
      expect reply.is_closed()
      close("stranger")
    }

    expect field(send("a", sales("de", "2")), "revision") == "1"
  })
}

// ## Loading

test "a correction is a new revision, and a repeat isn't" {
  with_server(() => {
    expect send("a", sales("de", "10")) == loaded(1, "no_tree")
    expect field(send("a", sales("de", "10.00")), "revision") == "1"
    expect field(send("a", sales("de", "11")), "revision") == "2"
    expect field(send("a", sales("de", "10")), "revision") == "3"
    expect field(send("a", sales("de2", "10")), "revision") == "1"
  })
}

test "figures that make no sense are refused, with the reason" {
  with_server(() => {
    for (request, reason) in [
      (sales("de", "0.001"), "lines[0]: EUR has 2 decimal places"),
      (figures("jp", "JPY", [line("sales", "0.5")]), "lines[0]: JPY has 0 decimal places"),
      (figures("de", "EUR", [trade("sales", "1", "de", "x")]), "de can't trade with itself"),
      (sales("de", "100000000000000.01"), "lines[0].amount"),
      (sales("d:e", "1"), "must be 1 to 40 letters"),
      (figures("de", "eur", []), "must be three capital letters"),
      (figures("de", "EUR", [`{"account":"sales","amount":1,"trdae":{}}`]), "isn't allowed here"),
      (in_month("2026-13", sales("de", "1")), "month"),
    ] {
      reply = send("a", request)
      expect field(reply, "error") == "invalid"
      expect reply.contains(reason)
    }

    expect field(send("a", sales("de", "1")), "revision") == "1"
  })
}

test "too many lines are refused with advice, and can be sent once they're added together" {
  with_server(() => {
    load([usual_tree(), sales("us", "500")])
    reply = send("a", figures("us", "EUR", List.filled(12_000, line("sales", "1"))))
    expect field(reply, "error") == "invalid"
    expect field(reply, "message")
      == "there are more than 10000 lines, and figures can't be sent in parts, since each load "
        + "replaces the last. Lines with the same account and trade can be added together first"
    expect field(send("a", report("us")), "total.amount") == "500.00"

    expect outcome(send("a", sales("us", "12000"))) == "loaded 2"
    expect field(send("a", report("us")), "total.amount") == "12000.00"
  })
}

test "whichever limit on their size figures pass, the sender is told not to split them" {
  set_time_limit(120s)
  (count, padding) = each((10_001, 0), (10_001, 500), (10_000, 500), (1, 4 << 20))
  with_server(() => {
    load([usual_tree(), sales("us", "500")])
    lines = List.filled(count, line("sales", "1") + " ".repeat(padding))
    reply = send("a", figures("us", "EUR", lines))
    expect field(reply, "error") == "invalid"
    expect field(reply, "message").contains("can't be sent in parts, since each load replaces")
    expect field(send("b", report("us")), "total.amount") == "500.00"
  })
}

test "an ownership tree has revisions too, and a share is over 0 and at most 100" {
  with_server(() => {
    for (share, revision) in [("100", "1"), ("100", "1"), ("0.0001", "2")] {
      expect field(send("a", ownership("hq", [("de", "hq", share)])), "revision") == revision
    }

    for share in ["0", "-1", "100.0001", "50.00001"] {
      expect field(send("a", ownership("hq", [("de", "hq", share)])), "error") == "invalid"
    }
  })
}

test "rates have revisions too, and each currency has one rate, which is positive" {
  with_server(() => {
    expect field(send("a", rates(`"EUR":"1","USD":"0.9"`)), "revision") == "1"
    expect field(send("a", rates(`"USD":0.9,"EUR":1`)), "revision") == "1"
    expect field(send("a", rates(`"EUR":"1","USD":"0.8"`)), "revision") == "2"

    for entries in [`"USD":"0"`, `"USD":"-1"`, `"USD":"1e-13"`, `"USD":1,"USD":2`, `"usd":1`] {
      expect field(send("a", rates(entries)), "error") == "invalid"
    }
  })
}

test "a tolerance has revisions too, and is just a percent from 0 to 10 with up to four places" {
  with_server(() => {
    for percent in ["-1", "-0.0001", "10.0001", "0.00001", "1e30", "null", "true", `""`, `"1%"`] {
      expect outcome(send("a", tolerance(percent))) == "invalid"
    }

    expect outcome(send("a", `"op":"tolerance"`)) == "invalid"
    for month in [`"2026-12"`, "null"] {
      expect outcome(send("a", "{tolerance("1")},\"month\":{month}")) == "invalid"
    }

    expect send("a", replacing("0", tolerance(`"1"`))) == loaded(1)
    expect outcome(send("a", tolerance("1.0"))) == "loaded 1"
    expect outcome(send("a", replacing("0", tolerance("2")))) == "conflict 1"
    expect outcome(send("a", replacing("1", tolerance("2")))) == "loaded 2"
    for at, percent in ["0", "0.0001", `"10.0000"`] {
      expect outcome(send("a", tolerance(percent))) == "loaded {3 + at}"
    }
  })
}

test "a line that isn't a request closes the connection, and the lines after it aren't run" {
  with_server(() => {
    reply = write_bytes("b", "HELLO\n{with_id("1", sales("de", "1"))}", 1s)
    expect field(reply.bytes().utf8_lossy(), "error") == "invalid"
    expect reply.is_closed()
    expect field(send("a", sales("de", "2")), "revision") == "1"
  })
}

test "corrections that arrive together each get their own revision" {
  with_server(() => {
    for i in 0..3 { connect("caller-{i}") }
    simulate(only: [], () => {
      answers = tasks.map_index(3, i => send("caller-{i}", sales("de", "{i}")))
      expect answers.map(reply => field(reply, "revision")).sorted() == ["1", "2", "3"]
    })
  })
}

test "a load that can't be saved is refused, and a confirmed one survives a power failure" {
  with_server(() => {
    set_disk_fault(:full)
    expect field(send("a", sales("de", "1")), "error") == "not_saved"
    set_disk_fault(:ok)
    expect field(send("a", sales("de", "2")), "revision") == "1"

    restart()
    expect field(send("b", sales("de", "3")), "revision") == "2"
  })
}

// ## Naming the revision that a load replaces

test "a load that's sent again doesn't undo a correction, even after a restart" {
  with_server(() => {
    load([usual_tree()])
    (first, correction) = (replacing("0", sales("us", "500")), replacing("1", sales("us", "450")))
    expect outcome(send("a", first)) == "loaded 1"
    expect outcome(send("b", correction)) == "loaded 2"
    for _ in 0..2 {
      expect outcome(send("a", first)) == "conflict 2"
      expect outcome(send("b", correction)) == "loaded 2"
      expect field(send("a", report("us")), "total.amount") == "450.00"
      restart()
    }

    expect outcome(send("a", replacing("3", sales("us", "400")))) == "conflict 2"
    expect outcome(send("a", replacing("-1", sales("us", "400")))) == "invalid"
    expect outcome(send("a", replacing("1.5", sales("us", "400")))) == "invalid"
    expect outcome(send("a", sales("us", "500"))) == "loaded 3"
    expect outcome(send("a", replacing("1", rates(`"EUR":1`)))) == "conflict 0"
    expect outcome(send("a", replacing("0", rates(`"EUR":1`)))) == "loaded 1"
  })
}

test "a bad `replaces` is invalid even on a repeat, and so is a bad load, whatever it replaces" {
  with_server(() => {
    for request in LoadKind.all.map(kind => version_of(kind, 1)) {
      load([request])
      for revision in ["-1", "1.5", "null", "true", `"one"`, `""`, "[1]"] {
        expect outcome(send("a", replacing(revision, request))) == "invalid"
      }
    }

    bad_loads = [
      sales("us", "0.001"),
      rates(`"USD":0`),
      ownership("hq", [("us", "uk", "80")]),
      tolerance("11"),
    ]
    for request in bad_loads {
      for revision in ["0", "1", "2"] {
        expect outcome(send("a", replacing(revision, request))) == "invalid"
      }
    }
  })
}

test "`replaces` may be text, only a conflict has a revision, and other fields may be null" {
  with_server(() => {
    expect send("a", replacing("9223372036854775807", sales("us", "1")))
      == `{"type":"error","id":"1","error":"conflict","message":"that isn't the latest revision","revision":0}`
    expect outcome(send("a", report("us"))) == "no_ownership"

    outside_sale = figures("us", "EUR", [`{"account":"sales","amount":1,"trade":null}`])
    expect outcome(send("a", replacing(`"0"`, outside_sale))) == "loaded 1"
    only_hq = ownership("hq", []).replace(`"hq"`, `"hq","parent":null,"share":null`)
    expect outcome(send("a", only_hq)) == "loaded 1"
  })
}

test "of two trees that replace the same revision at the same moment, one is refused" {
  with_server(() => {
    load([usual_tree(), figures("hq", "EUR", []), sales("us", "500")])
    sent = ["60", "70"].map(share => replacing("1", ownership("hq", [("us", "hq", share)])))
    heard = simulate(only: [], () => tasks.map_index(2, i => outcome(send(["a", "b"][i], sent[i]))))

    expect heard.sorted() == ["conflict 2", "loaded 2"]
    expect field(send("a", report("hq")), "by_owner.parts.1.amount")
      == if heard[0] == "loaded 2" { "200.00" } else { "150.00" }
  })
}

type LoadKind = figures | rates | tree | tolerance

// A load whose content is different for each `version`.
fn version_of(kind: LoadKind, version: Int) -> Text {
  match kind {
    :figures => sales("us", "{version}")
    :rates => rates("\"USD\":{version}")
    :tree => ownership("hq", [("us", "hq", "{version}")])
    :tolerance => tolerance("{version}")
  }
}

test "whatever fails as callers race, just one replaces a revision, and what they're told lasts" {
  set_time_limit(120s)
  kind = each(LoadKind.all)
  with_server(() => {
    load([version_of(kind, 1)])
    sent = [2, 3].map(version => replacing("1", version_of(kind, version)))
    heard = simulate(() => tasks.map_index(2, i => outcome(send(["a", "b"][i], sent[i]))))

    // A load that names no real revision changes nothing, and finds out which is the latest.
    restart()
    latest = outcome(send("a", replacing("9", version_of(kind, 9))))
    was_told = heard.any(told => told.starts_with("loaded") or told.starts_with("conflict"))
    expect latest == "conflict 2" or (latest == "conflict 1" and not was_told)

    retried = sent.map(request => outcome(send("a", request)))
    expect retried.sorted() == ["conflict 2", "loaded 2"]
    for i, told in heard {
      if told.starts_with("loaded") or told.starts_with("conflict") { expect retried[i] == told }
    }
  })
}

// ## Reports and handles

test "a report gives the result by account and by owner, with its rounding" {
  with_server(() => {
    load_group()
    reply = without_handles(send("a", report("hq")))
    expect field(reply, "total") == `{"kind":"group","company":"hq","amount":"1350.05"}`
    expect field(reply, "by_account")
      == `{"parts":[{"kind":"group","company":"hq","account":"costs","amount":"-100.00"},`
        + `{"kind":"group","company":"hq","account":"sales","amount":"1450.05"}],"rounding":"0.00"}`
    expect field(reply, "by_owner")
      == `{"parts":[{"kind":"group","company":"hq","owners":"group","amount":"1278.04"},`
        + `{"kind":"group","company":"hq","owners":"outside","amount":"72.01"}],"rounding":"0.00"}`

    in_dollars = send("a", report("hq", "USD"))
    expect field(in_dollars, "total.amount") == "1500.05"
    expect field(send("a", report("hq", "GBP")), "error") == "missing_rate"
    expect field(send("a", report("uk")), "error") == "unknown_company"
  })
}

test "a total opens all the way down to a line as it was loaded" {
  with_server(() => {
    load_group()
    costs = expand(send("a", report("hq")), "by_account.parts.0")
    expect field(without_handles(costs), "parts")
      == `[{"kind":"company","company":"hq","account":"costs","amount":"-100.00"},`
        + `{"kind":"company","company":"us","account":"costs","amount":"-90.00"},`
        + `{"kind":"eliminations","at":"hq","account":"costs","amount":"90.00"}]`

    eliminated = expand(expand(expand(costs, "parts.2"), "parts.0"), "parts.0")
    expect field(without_handles(eliminated), "total")
      == `{"kind":"elimination","at":"hq","company":"us","line":1,"account":"costs","amount":"90.00"}`

    outside = expand(expand(costs, "parts.1", `,"by":"owner"`), "parts.1")
    booked = expand(outside, "parts.0")
    expect field(booked, "total.amount") == "-18.00"
    expect field(booked, "source")
      == `{"amount":"-100.00","currency":"USD","trade":{"partner":"de","reference":"inv-1"},`
        + `"rate":"0.9","report_rate":"1","group_share":"80",`
        + `"revisions":{"figures":1,"ownership":1,"rates":1}}`
  })
}

test "a handle explains the same figures after corrections and a power failure" {
  with_server(() => {
    load_group()
    first = send("a", report("hq"))
    parts = expand(first, "total")
    lines = expand(parts, "parts.2")

    load([sales("us", "1"), rates(`"EUR":"1","USD":"2"`), ownership("hq", [("us", "hq", "5")])])
    expect field(send("a", report("hq")), "total.amount") == "-99.00"
    expect expand(first, "total") == parts

    restart()
    expect expand(first, "total") == parts
    expect expand(parts, "parts.2") == lines
  })
}

test "a correction made after the clock is set back still leaves a handle alone" {
  with_server(() => {
    load_group()
    first = send("a", report("hq"))
    parts = expand(first, "total")

    restart(clock_change: -24h)
    load([sales("hq", "0")])
    expect field(send("a", report("hq")), "total.amount") == "1450.05"
    expect expand(first, "total") == parts
  })
}

test "parts come 1,000 at a time" {
  with_server(() => {
    load([ownership("hq", []), figures("hq", "EUR", List.filled(1_001, line("sales", "1")))])
    company = expand(send("a", report("hq")), "total")
    expect field(expand(company, "parts.0"), "next") == "1000"

    rest = without_handles(expand(company, "parts.0", `,"offset":1000`))
    expect rest.ends_with(
      `"parts":[{"kind":"line","company":"hq","line":1000,"account":"sales","amount":"1.00"}],"rounding":"0.00"}`
    )
    expect field(expand(company, "parts.0", `,"offset":72057594037927936`), "parts") == "[]"
  })
}

// This runs many times, each with a different fault: a crash, a power loss, a full disk or a failed
// sync, at each write and sync in turn.
test "whatever fails, a correction is saved whole or not at all, and a confirmed one is kept" {
  with_server(() => {
    load([ownership("hq", []), sales("hq", "1")])
    correction = figures("hq", "EUR", [line("sales", "10"), line("costs", "-3")])
    reply = simulate(() => send("loader", correction))

    connect("afterward")
    amount = field(send("afterward", report("hq")), "total.amount")
    expect amount == "7.00" or (amount == "1.00" and field(reply, "type") != "loaded")
  })
}

test "the same goes for a new tree and for new rates, and an earlier handle still opens" {
  (correction, corrected) = each((ownership("hq", []), "1.00"), (rates(`"EUR":1,"USD":3`), "31.00"))
  with_server(() => {
    load([usual_tree(), rates(`"EUR":1,"USD":2`)])
    load([sales("hq", "1"), figures("us", "USD", [line("sales", "10")])])
    first = send("a", report("hq"))
    parts = expand(first, "total")
    reply = simulate(() => send("loader", correction))

    restart()
    amount = field(send("a", report("hq")), "total.amount")
    expect amount == corrected or (amount == "21.00" and field(reply, "type") != "loaded")
    expect expand(first, "total") == parts
  })
}

test "a report that races with corrections has handles that explain just what it showed" {
  with_server(() => {
    load([usual_tree(), rates(`"EUR":1,"USD":2`)])
    load([sales("hq", "100"), figures("us", "USD", [line("sales", "10")])])
    for i in 0..5 { connect("caller-{i}") }
    sent = [
      sales("hq", "200"),
      report("hq"),
      rates(`"EUR":1,"USD":3`),
      report("hq"),
      ownership("hq", [("us", "hq", "50")]),
    ]
    heard = simulate(only: [], () => tasks.map_index(5, i => send("caller-{i}", sent[i])))

    for i in [0, 2, 4] { expect field(heard[i], "revision") == "2" }

    for reply in [heard[1], heard[3]] {
      expect field(reply, "total.amount") is "120.00" | "130.00" | "220.00" | "230.00"
      by_owner = expand(reply, "total", `,"by":"owner"`)
      expect field(by_owner, "total") == field(reply, "total")
      expect field(by_owner, "parts") == field(reply, "by_owner.parts")
    }

    expect field(send("a", report("hq")), "by_owner.parts.1.amount") == "15.00"
  })
}

// ## Figures that no report uses

test "a correction under a month that has no tree gets a warning, until the month has one" {
  with_server(() => {
    load([usual_tree()])
    expect send("a", figures("hq", "EUR", [])) == loaded(1)
    expect send("a", sales("us", "500")) == loaded(1)
    correction = in_month("2027-12", sales("us", "450"))
    for _ in 0..2 { expect send("a", correction) == loaded(1, "no_tree") }

    reply = send("a", report("hq"))
    expect field(reply, "total.amount") == "500.00"
    expect field(reply, "unused") == `{"count":0,"companies":[]}`

    load_in("2027-12", [usual_tree()])
    expect send("a", correction) == loaded(1)
    expect field(send("a", in_month("2027-12", sales("US", "450"))), "warning") == "not_in_tree"
    expect field(send("a", in_month("2027-12", report("us"))), "total.amount") == "450.00"
  })
}

test "rates and empty figures get that warning too, but a tolerance and the tree don't" {
  with_server(() => {
    expect send("a", rates(`"EUR":1`)) == loaded(1, "no_tree")
    expect send("a", figures("hq", "EUR", [])) == loaded(1, "no_tree")
    expect send("a", tolerance("1")) == loaded(1)
    expect send("a", usual_tree()) == loaded(1)
    expect send("a", rates(`"EUR":1`)) == loaded(1)
  })
}

test "a correction under a misspelled name gets a warning, and shows as unused until it's emptied" {
  with_server(() => {
    load([usual_tree()])
    expect send("a", sales("hq", "100")) == loaded(1)
    expect send("a", sales("us", "500")) == loaded(1)
    expect send("a", sales("US", "450")) == loaded(1, "not_in_tree")

    (first, on_us) = (send("a", report("hq")), send("a", report("us")))
    expect field(first, "total.amount") == "600.00" and field(on_us, "total.amount") == "500.00"
    for reply in [first, on_us] {
      expect field(reply, "unused") == `{"count":1,"companies":["US"]}`
    }

    load([figures("US", "EUR", []), sales("us", "450")])
    corrected = send("a", report("hq"))
    expect field(corrected, "total.amount") == "550.00"
    expect field(corrected, "unused") == `{"count":0,"companies":[]}`
    expect field(expand(first, "total"), "total.amount") == "600.00"
  })
}

test "figures that come before the tree are accepted, and are unused until a tree has them" {
  with_server(() => {
    expect send("a", sales("asia", "7")) == loaded(1, "no_tree")
    expect send("a", sales("US", "450")) == loaded(1, "no_tree")
    load([usual_tree(), sales("hq", "100")])
    expect field(send("a", report("hq")), "missing") == `["us"]`

    load([sales("us", "500")])
    first = exchange("a", "")
    expect field(first, "total.amount") == "600.00"
    expect field(first, "unused") == `{"count":2,"companies":["US","asia"]}`

    load([ownership("hq", [("us", "hq", "80"), ("asia", "hq", "100")])])
    second = send("a", report("hq"))
    expect field(second, "total.amount") == "607.00"
    expect field(second, "unused") == `{"count":1,"companies":["US"]}`
  })
}

test "each month has its own unused figures, and a connection sees each change to them" {
  with_server(() => {
    months: List<Str> = ["2026-12", "2027-01"]
    for month in months {
      load_in(month, [ownership("hq", []), sales("hq", "1"), sales("in-{month}", "1")])
    }

    for month in months + months {
      reply = send("a", in_month(month, report("hq")))
      expect field(reply, "unused.companies") == "[\"in-{month}\"]"
    }

    load([figures("in-2026-12", "EUR", [])])
    expect field(send("a", in_month("2027-01", report("hq"))), "unused.count") == "1"
    expect field(send("a", report("hq")), "unused.count") == "0"
  })
}

test "figures that race with a new tree are in each report's total or in its unused, never both" {
  with_server(() => {
    load([ownership("hq", []), sales("hq", "100"), sales("us", "500")])
    for i in 0..4 { connect("caller-{i}") }
    sent = [report("hq"), usual_tree(), report("hq"), sales("us", "450")]
    heard = simulate(only: [], () => tasks.map_index(4, i => send("caller-{i}", sent[i])))

    for reply in [heard[0], heard[2], send("caller-0", report("hq"))] {
      amounts: List<Str> = match field(reply, "unused.companies") {
        `["us"]` => ["100.00"]
        "[]" => ["600.00", "550.00"]
        else => []
      }

      expect amounts.has(field(reply, "total.amount"))
    }
  })
}

// ## Small shares

test "a share that's written as a fraction gets a warning, and counts as it was written" {
  with_server(() => {
    for _ in 0..2 {
      expect send("a", ownership("hq", [("us", "hq", "0.8")])) == loaded(1, "small_share", ["us"])
    }

    load([figures("hq", "EUR", []), sales("us", "500")])
    expect field(send("a", report("hq")), "by_owner.parts.1.amount") == "496.00"
    expect send("a", usual_tree()) == loaded(2)
    expect field(send("a", report("hq")), "by_owner.parts.1.amount") == "100.00"
  })
}

test "a company's own share is small if it's 50 or less, and a conflict has no warning" {
  with_server(() => {
    first = ownership("hq", [("us", "hq", "50"), ("uk", "hq", "50.0001"), ("Za", "hq", "1")])
    expect send("a", first) == loaded(1, "small_share", ["Za", "us"])
    expect send("a", ownership("hq", [("us", "hq", "80"), ("ca", "us", "60")])) == loaded(2)
    expect send("a", replacing("0", first))
      == `{"type":"error","id":"1","error":"conflict","message":"that isn't the latest revision","revision":2}`
  })
}

test "in any tree, the sender is told of each company whose parent has no majority in it" (
  seed: u64,
) {
  with_server(() => {
    var rng = random.new(seed), names: List<Str> = ["-", "0", "B", "Za", "_", "a", "a.", "us"]
    rng.shuffle(edit names)
    shares: List<Str> = ["0.0001", "0.8", "1", "49.9999", "50", "50.0001", "80", "100"]
    var links = List.filled_by(
      rng.below(8),
      at => (names[at + 1], names[rng.below(at + 1)], shares[rng.below(8)]),
    )
    rng.shuffle(edit links)

    small = links.filter(link => link.2 is not "50.0001" | "80" | "100").map(link => link.0)
    warning = if small.is_empty() { "" } else { "small_share" }
    for _ in 0..2 {
      expect send("a", ownership(names[0], links))
        == loaded(1, warning, small.sorted_by(name => copy name.bytes))
    }
  })
}

// ## Flags

test "a trade whose sides disagree is flagged and still removed, until it's corrected" {
  with_server(() => {
    load_group()
    expect field(send("a", report("hq")), "flagged") == `{"count":0,"flags":[]}`

    load([figures("us", "USD", [line("sales", "500.05"), trade("costs", "-110", "de", "inv-1")])])
    disputed = send("a", report("hq"))
    expect field(disputed, "total.amount") == "1350.05"
    expect field(without_handles(disputed), "flagged")
      == `{"count":1,"flags":[{"reason":"mismatch","difference":"-9.00","sides":[`
        + `{"booked":"90.00","currency":"EUR","total":{"kind":"company","company":"de",`
        + `"trade":{"partner":"us","reference":"inv-1"},"amount":"90.00"}},`
        + `{"booked":"-110.00","currency":"USD","total":{"kind":"company","company":"us",`
        + `"trade":{"partner":"de","reference":"inv-1"},"amount":"-99.00"}}],"rounding":"0.00"}]}`

    load_group()
    expect field(send("a", report("hq")), "flagged.count") == "0"
    expect field(flags_of(disputed, 0), "flags") == field(disputed, "flagged.flags")

    side = expand(disputed, "flagged.flags.0.sides.1.total")
    expect field(side, "total.amount") == "-99.00"
    expect field(side, "parts.0.line") == "1"
  })
}

// The report on hq, when each company's lines are given as an amount, a partner and a reference.
fn report_on_trades(hq_lines: [(Str, Str, Str)], us_lines: [(Str, Str, Str)]) -> Text {
  load([usual_tree()])
  for (company, booked) in [("hq", hq_lines), ("us", us_lines)] {
    lines = booked.map(((amount, partner, reference)) => trade("sales", amount, partner, reference))
    load([figures(company, "EUR", lines.map(text => text[..]))])
  }

  send("a", report("hq"))
}

test "a reversed invoice that the partner never booked isn't flagged, and is still eliminated" {
  with_server(() => {
    reversed = report_on_trades([("100", "us", "r"), ("-100", "us", "r")], [])
    expect field(reversed, "total.amount") == "0.00"
    expect disputes(reversed) == []

    eliminated = expand(expand(expand(reversed, "total"), "parts.1"), "parts.0")
    expect field(without_handles(eliminated), "parts")
      == `[{"kind":"elimination","at":"hq","company":"hq","line":0,"account":"sales","amount":"-100.00"},`
        + `{"kind":"elimination","at":"hq","company":"hq","line":1,"account":"sales","amount":"100.00"}]`

    expect disputes(report_on_trades([("100", "us", "r"), ("-99.99", "us", "r")], []))
      == ["one_sided 0.01"]
  })
}

test "a reversed invoice is flagged if the partner still has it, or isn't in the tree" {
  with_server(() => {
    still_booked =
      report_on_trades([("100", "us", "r"), ("-100", "us", "r")], [("-100", "hq", "r")])
    expect disputes(still_booked) == ["mismatch -100.00"]
    expect disputes(report_on_trades([("100", "zz", "r"), ("-100", "zz", "r")], []))
      == ["unknown_partner 0.00"]
  })
}

test "errors in sales both ways don't cancel, if each reference starts with its seller's name" {
  with_server(() => {
    reply = report_on_trades(
      [("100", "us", "hq-1001"), ("-40", "us", "us-1001")],
      [("-110", "hq", "hq-1001"), ("50", "hq", "us-1001")],
    )
    expect field(reply, "total.amount") == "0.00"
    expect disputes(reply) == ["mismatch -10.00", "mismatch 10.00"]
  })
}

test "flags come 1,000 at a time" {
  with_server(() => {
    lines = List.filled_by(1_001, at => trade("sales", "1", "nobody", "inv {at}"))
    load([ownership("hq", []), figures("hq", "EUR", lines)])
    reply = send("a", report("hq"))
    expect (field(reply, "flagged.count"), field(reply, "flagged.next")) == ("1001", "1000")

    rest = flags_of(reply, 1_000)
    expect field(rest, "flags.0.sides.0.total.trade.reference") == "inv 1000"
    expect not rest.contains(`"next"`)
  })
}

// ## Long lists

// Two revisions of some figures, whose lists of accounts, lines and flags all take two pages.
fn load_long_lists() -> List<Text> {
  load([ownership("hq", [])])
  ["1", "2"].flat_map(amount => {
    lines = List.filled_by(1_001, at => trade("a{at}", amount, "nobody", "inv {at}"))
    load([figures("hq", "EUR", lines)])
    handle = field(expand(send("a", report("hq")), "total"), "parts.0.handle")
    [`"op":"flags"`, `"op":"expand"`, `"op":"expand","by":"account"`].map(op => {
      "{op},\"handle\":\"{handle}\""
    })
  })
}

test "a page is the same whichever list the connection was reading before" {
  set_time_limit(120s)
  with_server(() => {
    lists = load_long_lists()
    last_pages = lists.map(list => send("b", "{list},\"offset\":1000"))
    expect Set.of(last_pages).size == lists.size

    for begun in lists {
      expect field(send("a", begun), "next") == "1000"
      for at, list in lists {
        if list != begun { expect send("a", "{list},\"offset\":1000") == last_pages[at] }
      }

      expect last_pages.find(send("a", "{begun},\"offset\":1000")) == lists.find(begun)
    }
  })
}

test "a connection that's partway through a list still gets its waiting reports, and can go on" {
  pause = each(0s, 1m)
  with_server(() => {
    list = load_long_lists()[0]
    load_tree_only()
    expect outline("a", with_id("de", report("de"))) == ["de waiting"]
    _ = write_bytes("a", with_id("1", list), 1s)
    wait(pause)
    _ = write_bytes("loader", with_id("1", sales("de", "1")), 1s)
    expect field(write_bytes("a", "", 1s).bytes().utf8_lossy(), "total.amount") == "1.00"
    expect field(send("a", "{list},\"offset\":1000"), "flags.0.difference") == "1.00"
  })
}

// ## Waiting

test "each report waits only for its own companies, and holds up no other" {
  with_server(() => {
    load_tree_only()
    load([sales("de", "1")])
    asked = ["hq", "eu", "de", "us"].map(company => with_id(company, report(company)))
    expect outline("a", asked.join("")) == ["hq waiting", "eu waiting", "de report", "us waiting"]
    expect field(send("b", report("hq")), "missing") == `["hq","eu","us"]`

    load([sales("us", "2")])
    expect outline("a") == ["us report"]
    load([in_month("2027-01", sales("us", "3")), in_month("2026-11", sales("eu", "4"))])
    expect outline("a") == []
    load([sales("eu", "4")])
    expect outline("a") == ["eu report"]

    // The last figures can come on the waiting connection too.
    expect outline("a", with_id("last", sales("hq", "8"))) == ["last loaded", "hq report"]
    expect field(exchange("b", ""), "total.amount") == "15.00"
    load([sales("hq", "9")])
    expect outline("a") == []
  })
}

test "a waiting report follows the newest tree, and can still be refused" {
  with_server(() => {
    load_tree_only()
    load([sales("hq", "1")])
    for company in ["hq", "de", "us"] {
      connect(company)
      expect outline(company, with_id("1", report(company))) == ["1 waiting"]
    }

    load([figures("us", "USD", [])])
    expect field(exchange("us", ""), "error") == "missing_rate"

    load([ownership("hq", [])])
    expect field(exchange("hq", ""), "total.amount") == "1.00"
    expect field(exchange("de", ""), "error") == "unknown_company"
  })
}

test "no report is left waiting when its figures arrive at the same moment" {
  with_server(() => {
    load_tree_only()
    for i in 0..4 { connect("caller-{i}") }
    simulate(only: [], () => {
      sent = [report("eu"), sales("eu", "1"), report("eu"), sales("de", "2")]
      heard = tasks.map_index(4, i => send("caller-{i}", sent[i]))
      for i in [0, 2] {
        answers = "{heard[i]}\n{exchange("caller-{i}", "")}".trim().lines()
        expect answers.count(reply => field(reply, "type") == "report") == 1
        expect field(answers[answers.size - 1], "total.amount") == "3.00"
      }
    })
  })
}

test "a report comes before the reply to any request that follows its last figures" {
  with_server(() => {
    load_tree_only()
    expect outline("a", with_id("de", report("de"))) == ["de waiting"]
    sent = [sales("us", "1"), sales("de", "2"), sales("de", "3")].map(each => with_id("1", each))
    heard = exchange("a", sent.join(""))
    expect heard.lines().map(reply => field(reply, "total.amount"))
      == ["null", "null", "2.00", "null"]
  })
}

test "whatever fails as the last figures are saved, each waiting connection hears once" {
  with_server(() => {
    load_tree_only()
    for (caller, asked) in [("a", report("de")), ("b", period("2026-12", "2026-12", "de"))] {
      expect outline(caller, with_id("1", asked)) == ["1 waiting"]
    }

    load([sales("us", "1")])
    _ = simulate(() => send("loader", sales("de", "2")))

    // The load may have been saved though it wasn't confirmed, and then the repeat saves nothing.
    connect("afterward")
    expect outcome(send("afterward", sales("de", "2"))) == "loaded 1"
    for caller in ["a", "b"] {
      heard = write_bytes(caller, "", 10s)
      amounts = heard.bytes().utf8_lossy().lines().map(reply => field(reply, "total.amount"))
      expect amounts == ["2.00"] or (amounts.is_empty() and heard.is_closed())
    }
  })
}

test "a report can wait for a day, and its connection stays open afterward" {
  with_server(() => {
    load_tree_only()
    expect outline("a", with_id("1", report("de"))) == ["1 waiting"]
    wait(24h, jumps: 10)
    load([sales("de", "1")])
    expect outline("a") == ["1 report"]
    expect outline("a", with_id("2", report("de"))) == ["2 report"]
  })
}

test "a shutdown doesn't wait for a waiting report" {
  with_server(() => {
    load_tree_only()
    expect outline("a", with_id("1", report("hq"))) == ["1 waiting"]
    since = checkpoint()
    send_sigterm()
    expect since.exit_codes() == [0]
    expect checkpoint().at - since.at < 1000
  })
}

// ## Periods

// How `missing` and `unused` list some months' companies.
fn entries(listed: [(Str, Str)]) -> Text {
  texts = listed.map(((month, company)) => "\{\"month\":\"{month}\",\"company\":\"{company}\"}")
  "[{texts.join(",")}]"
}

// The error in a reply, and the month at fault.
fn fault(reply: Str) -> Text { "{field(reply, "error")} {field(reply, "month")}" }

// Each part in a list, as its kind, its company or parent, its months' numbers and its amount.
fn summary(listing: Str) -> List<Text> {
  var parts = List<Text>()
  loop {
    part = field(listing, "parts.{parts.size}")
    if part == "null" { return parts }
    name = field(part, if field(part, "company") == "null" { "at" } else { "company" })
    months = field(part, "months").replace("\"2026-0", "").replace("\"", "")
    parts.push("{field(part, "kind")} {name} {months} {field(part, "amount")}")
  }
}

test "a quarter counts each month at its own rates, and its handle outlasts a correction" {
  with_server(() => {
    for (month, rate) in [(january, "0.9"), (february, "0.8"), (march, "1")] {
      load_in(month, [usual_tree(), sales("hq", "100"), dollar_sales("us", "500")])
      load_in(month, [rates("\"EUR\":1,\"USD\":{rate}")])
    }

    first = send("a", period(january, march))
    expect field(first, "total.amount") == "1650.00"
    expect summary(field(first, "by_month"))
      == ["group hq [1] 550.00", "group hq [2] 500.00", "group hq [3] 600.00"]
    expect summary(field(first, "by_owner"))
      == ["group hq [1,2,3] 1380.00", "group hq [1,2,3] 270.00"]

    companies = expand(first, "total")
    expect summary(companies) == ["company hq [1,2,3] 300.00", "company us [1,2,3] 1350.00"]
    lines = expand(companies, "parts.1")
    expect summary(lines) == ["line us [1] 450.00", "line us [2] 400.00", "line us [3] 500.00"]
    expect field(expand(lines, "parts.1"), "source.rate") == "0.8"

    load_in(february, [dollar_sales("us", "600")])
    for _ in 0..2 {
      expect field(send("a", period(january, march)), "total.amount") == "1730.00"
      months = expand(first, "total", by_month)
      expect field(months, "total") == field(first, "total")
      expect field(months, "parts") == field(first, "by_month.parts")
      restart()
    }
  })
}

test "a company that's bought counts from then on, at each month's share" {
  with_server(() => {
    load_in(january, [ownership("hq", [])])
    load_in(february, [ownership("hq", [("us", "hq", "60")])])
    load_in(march, [usual_tree()])
    for month in [january, february, march] {
      load_in(month, [sales("hq", "100"), sales("us", "500")])
    }

    quarter = send("a", period(january, march))
    expect field(quarter, "total.amount") == "1300.00"
    expect field(quarter, "by_owner.parts.1.amount") == "300.00"
    expect summary(expand(quarter, "total"))[1] == "company us [2,3] 1000.00"
    expect field(quarter, "unused") == "\{\"count\":1,\"companies\":{entries([(january, "us")])}}"
    expect fault(send("a", period(january, march, "us"))) == "unknown_company 2026-01"
  })
}

test "a company that moves is under both parents, and its trade is removed at each month's" {
  with_server(() => {
    for (month, parent, share, sold) in [(january, "a", "50", "10"), (february, "b", "100", "20")] {
      load_in(month, [
        ownership("hq", [("a", "hq", "100"), ("b", "hq", "100"), ("c", parent, share)]),
        figures("hq", "EUR", []),
        figures("b", "EUR", []),
        figures("a", "EUR", [trade("sales", "-100", "c", "c-1")]),
        figures("c", "EUR", [trade("sales", "100", "a", "c-1"), line("sales", sold)]),
      ])
    }

    reply = send("a", period(january, february))
    expect field(reply, "total.amount") == "30.00" and disputes(reply) == []
    expect field(reply, "by_owner.parts.1.amount") == "55.00"

    groups = expand(reply, "total")
    expect summary(groups)
      == ["group a [1,2] -90.00", "group b [1,2] 120.00", "eliminations hq [1,2] 0.00"]
    expect summary(expand(groups, "parts.0"))
      == ["company a [1,2] -200.00", "company c [1] 110.00", "eliminations a [1,2] 0.00"]
    expect summary(expand(groups, "parts.1")) == ["company c [2] 120.00"]

    // c wasn't in a's group in February, so that part is empty, and still opens.
    from_c = expand(expand(expand(groups, "parts.0"), "parts.2"), "parts.1", by_month)
    expect summary(from_c) == ["eliminations c [1] -100.00", "eliminations c [2] 0.00"]
    expect field(expand(from_c, "parts.1"), "parts") == "[]"
  })
}

test "a period's lines and flags come 1,000 at a time, and any of its handles lists every flag" {
  with_server(() => {
    lines = List.filled_by(600, at => trade("sales", "1", "nobody", "inv {at}"))
    for month in [january, february] {
      load_in(month, [ownership("hq", []), figures("hq", "EUR", lines)])
    }

    reply = send("a", period(january, february))
    expect (field(reply, "flagged.count"), field(reply, "flagged.next")) == ("1200", "1000")

    company = expand(reply, "total")
    expect field(expand(company, "parts.0"), "next") == "1000"
    last_line = expand(expand(company, "parts.0", `,"offset":1000`), "parts.199")
    expect field(last_line, "total.line") == "599"
    expect field(last_line, "total.months") == `["2026-02"]`

    rest = flags_of(last_line, 1_000)
    expect field(rest, "flags.0.sides.0.total.trade.reference") == "inv 400"
    expect field(rest, "flags.0.month") == february and not rest.contains(`"next"`)
  })
}

test "a period is rounded once, and its months' rounding is shown" {
  with_server(() => {
    for month in [january, february, march] {
      load_in(month, [ownership("hq", []), rates(`"EUR":1,"USD":0.4`), dollar_sales("hq", "0.01")])
    }

    reply = without_handles(send("a", period(january, march)))
    expect field(reply, "total")
      == `{"kind":"group","company":"hq","months":["2026-01","2026-02","2026-03"],"amount":"0.01"}`
    expect field(reply, "by_month")
      == `{"parts":[{"kind":"group","company":"hq","months":["2026-01"],"amount":"0.00"},`
        + `{"kind":"group","company":"hq","months":["2026-02"],"amount":"0.00"},`
        + `{"kind":"group","company":"hq","months":["2026-03"],"amount":"0.00"}],"rounding":"0.01"}`
  })
}

test "a period waits for all of its months as one report, and then uses their newest loads" {
  with_server(() => {
    load_in(january, [usual_tree(), sales("hq", "100")])
    load_in(february, [usual_tree()])
    expect field(send("a", period(january, february)), "missing")
      == entries([(january, "us"), (february, "hq"), (february, "us")])

    load_in(january, [sales("us", "500")])
    expect field(send("a", in_month(january, report("hq"))), "total.amount") == "600.00"
    load_in(january, [sales("hq", "90")])
    load_in(february, [sales("hq", "100")])
    expect outline("a") == []

    load_in(february, [ownership("hq", [])])
    expect field(exchange("a", ""), "total.amount") == "690.00"
  })
}

test "a period is refused at once for a tree, and for a rate only when its figures are in" {
  with_server(() => {
    load_in(january, [usual_tree()])
    expect fault(send("a", period(january, february))) == "no_ownership 2026-02"
    expect fault(send("a", in_month(february, report("hq")))) == "no_ownership null"

    load_in(february, [usual_tree()])
    load_in(january, [sales("hq", "100"), dollar_sales("us", "500")])
    expect field(send("a", period(january, february)), "missing")
      == entries([(february, "hq"), (february, "us")])

    load_in(february, [sales("hq", "100"), dollar_sales("us", "500")])
    expect fault(exchange("a", "")) == "missing_rate 2026-01"
  })
}

test "a waiting period is refused as soon as a month that was ready loses the company" {
  with_server(() => {
    load_in(january, [usual_tree(), sales("us", "500")])
    load_in(february, [usual_tree()])
    expect outline("a", with_id("1", period(january, february, "us"))) == ["1 waiting"]
    load_in(january, [ownership("hq", [])])
    expect fault(exchange("a", "")) == "unknown_company 2026-01"
  })
}

test "a period has 1 to 24 months, and may cross into a new year" {
  with_server(() => {
    for month in ["2026-12", "2027-01"] {
      load_in(month, [usual_tree(), sales("hq", "100"), sales("us", "500")])
    }

    expect field(send("a", period("2026-12", "2027-01")), "total.amount") == "1200.00"
    december = send("a", period("2026-12", "2026-12"))
    expect field(december, "total.amount") == "600.00"
    expect field(december, "by_month.parts") == "[{field(december, "total")}]"

    expect fault(send("a", period("2026-12", "2028-11"))) == "no_ownership 2027-02"
    expect fault(send("a", period("9999-11", "9999-12"))) == "no_ownership 9999-11"
    for last in [`"2026-11"`, `"2028-12"`, `"2027-13"`, `"2027"`, `""`, "3", "null"] {
      expect fault(send("a", "{report("hq")},\"through\":{last}")) == "invalid null"
    }

    expect fault(send("a", period("2027-01", "2026-12"))) == "invalid null"
    plain = send("a", report("hq"))
    expect not plain.contains("by_month") and not plain.contains("months")
    expect field(expand(plain, "total", by_month), "error") == "invalid"
  })
}

test "an invoice that arrives a month late is flagged in both months, and clears" {
  (amount, currency, difference, clears) = each(
    ("-100", "EUR", "-100.00", "true"),
    ("-90", "EUR", "-90.00", "false"),
    ("-100", "USD", "-100.00", "false"),
  )
  with_server(() => {
    for month in [january, february] { load_in(month, [usual_tree(), rates(`"EUR":1,"USD":1`)]) }
    load_in(january, [
      figures("hq", "EUR", [trade("sales", "100", "us", "hq-7")]),
      figures("us", "EUR", []),
    ])
    load_in(february, [
      figures("hq", "EUR", []),
      figures("us", currency, [trade("sales", amount, "hq", "hq-7")]),
    ])

    reply = send("a", period(january, february))
    expect field(reply, "total.amount") == "0.00"
    expect disputes(reply) == ["one_sided 100.00", "one_sided {difference}"]
    for at, month in [january, february] {
      flag = field(reply, "flagged.flags.{at}")
      expect field(flag, "month") == month and field(flag, "clears") == clears
      expect field(flag, "sides.0.total.months") == "[\"{month}\"]"
    }

    plain = send("a", in_month(january, report("hq")))
    expect disputes(plain) == ["one_sided 100.00"]
    expect not plain.contains("month") and not plain.contains("clears")
  })
}

test "a period that races with corrections sees all of its months as they stood at one moment" {
  with_server(() => {
    for month in [january, february, march] {
      load_in(month, [ownership("hq", []), sales("hq", "0")])
    }

    // The middle month is corrected first, so no order of reading could pass by luck.
    corrections = [(february, "1"), (march, "10"), (january, "100")].map(
      ((month, amount)) => with_id("1", in_month(month, sales("hq", amount)))
    )
    sent = [corrections.join("")] + List.filled(2, with_id("1", period(january, march)))
    heard =
      simulate(only: [], () => tasks.map_index(3, i => exchange(["loader", "a", "b"][i], sent[i])))

    for reply in heard[1..] {
      expect field(reply, "total.amount") is "0.00" | "1.00" | "11.00" | "111.00"
      months = expand(reply, "total", by_month)
      expect field(months, "total") == field(reply, "total")
      expect field(months, "parts") == field(reply, "by_month.parts")
    }
  })
}

test "no period is left waiting when its months' last loads arrive at the same moment" {
  with_server(() => {
    load_in(january, [ownership("hq", [])])
    load_in(february, [usual_tree(), sales("hq", "2")])
    for i in 0..4 { connect("caller-{i}") }
    simulate(only: [], () => {
      asked = period(january, february)
      sent = [
        asked,
        in_month(january, sales("hq", "1")),
        asked,
        in_month(february, ownership("hq", [])),
      ]
      heard = tasks.map_index(4, i => send("caller-{i}", sent[i]))
      for i in [0, 2] {
        answers = "{heard[i]}\n{exchange("caller-{i}", "")}".trim().lines()
        expect answers.count(reply => field(reply, "type") == "report") == 1
        expect field(answers[answers.size - 1], "total.amount") == "3.00"
      }
    })
  })
}

// ## Exchange differences

// hq's side of a trade with us.
fn sale_to_us(dollar_rate: Str = "0.8") -> List<Text> {
  [
    usual_tree(),
    rates("\"EUR\":1,\"USD\":{dollar_rate}"),
    figures("hq", "EUR", [trade("sales", "1000", "us", "hq-1")]),
  ]
}

fn purchase(amount: Str, currency: Str = "USD") -> Text {
  figures("us", currency, [trade("costs", amount, "hq", "hq-1")])
}

test "a tolerance accepts an exchange difference, changes no amount and outlasts a restart" {
  with_server(() => {
    load(sale_to_us() + [purchase("-1240")])
    first = without_handles(send("a", report("hq")))
    expect field(first, "total.amount") == "0.00"
    expect field(first, "by_owner.parts.1.amount") == "-198.40"
    expect disputes(first) == ["mismatch 8.00"] and not first.contains("tolerance")

    expect send("b", tolerance("1")) == loaded(1)
    for _ in 0..2 {
      reply = without_handles(send("a", report("hq")))
      expect field(reply, "flagged") == `{"count":0,"tolerance":"1.0000","flags":[]}`
      for path in ["total", "by_account", "by_owner"] {
        expect field(reply, path) == field(first, path)
      }

      restart()
    }
  })
}

test "a gap may be just the tolerance's share of the larger side, in any report's currency" {
  with_server(() => {
    load(sale_to_us() + [tolerance("1")])
    for (amount, in_euros, in_dollars) in [
      ("-1237.50", "", ""),
      ("-1262.62", "", ""),
      ("-1237.49", "mismatch 10.01", "mismatch 12.51"),
      ("-1262.63", "mismatch -10.10", "mismatch -12.63"),
    ] {
      load([purchase(amount)])
      expect disputes(send("a", report("hq"))).join(",") == in_euros
      expect disputes(send("a", report("hq", "USD"))).join(",") == in_dollars
    }
  })
}

test "no tolerance accepts a gap in one currency, a wrong sign or a missing side" {
  with_server(() => {
    load(sale_to_us() + [tolerance("10")])
    for (booked, flag) in [
      (purchase("-999.99", "EUR"), "mismatch 0.01"),
      (purchase("1250"), "mismatch 2000.00"),
      (figures("us", "USD", []), "one_sided 1000.00"),
    ] {
      load([booked])
      reply = send("a", report("hq"))
      expect disputes(reply) == [flag] and field(reply, "flagged.tolerance") == "10.0000"
    }
  })
}

test "a tolerance applies between two currencies that have the same rate" {
  with_server(() => {
    load(sale_to_us("1") + [purchase("-990"), tolerance("1")])
    expect disputes(send("a", report("hq"))) == []
  })
}

test "rounding is still forgiven where it's more than the tolerance" {
  with_server(() => {
    load([usual_tree(), rates(`"EUR":1,"JPY":0.006`), tolerance("0.0001")])
    load([figures("hq", "EUR", [trade("sales", "1", "us", "hq-1")]), purchase("-167", "JPY")])
    expect field(send("a", report("hq")), "flagged")
      == `{"count":0,"tolerance":"0.0001","flags":[]}`
  })
}

test "the newest tolerance applies to every month of a period" {
  with_server(() => {
    load_in(january, sale_to_us("0.8") + [purchase("-1240")])
    load_in(february, sale_to_us("0.75") + [purchase("-1240")])
    load([tolerance("1")])
    reply = send("a", period(january, february))
    expect disputes(reply) == ["mismatch 70.00"] and field(reply, "flagged.tolerance") == "1.0000"
    expect field(reply, "flagged.flags.0.month") == february
    expect field(reply, "flagged.flags.0.clears") == "false"

    load([tolerance("7")])
    expect disputes(send("a", period(january, february))) == []

    load([tolerance("0")])
    strict = send("a", period(january, february))
    expect disputes(strict) == ["mismatch 8.00", "mismatch 70.00"]
    expect not strict.contains("tolerance")
  })
}

test "a waiting report goes on waiting after a tolerance, and then uses it" {
  asked = each(report("hq"), period("2026-12", "2026-12"))
  with_server(() => {
    load(sale_to_us())
    expect outline("a", with_id("1", asked)) == ["1 waiting"]
    load([tolerance("1")])
    expect outline("a") == []
    load([purchase("-1240")])
    expect disputes(exchange("a", "")) == []
  })
}

test "a handle keeps its report's flags, whatever tolerance comes later and after a restart" {
  asked = each(report("hq"), period("2026-12", "2026-12"))
  with_server(() => {
    load(sale_to_us() + [purchase("-1240")])
    var given: List<Text> = [send("a", asked)]
    for percent in ["1", "0.5", "0", "1"] {
      load([tolerance(percent)])
      given.push(send("a", asked))
      restart(clock_change: -1h)
      for reply in given {
        expect flags_of(reply, 0).replace(`"type":"flags","id":"1",`, "") == field(reply, "flagged")
      }
    }

    expect given.map(reply => disputes(reply).size) == [1, 0, 1, 1, 0]
  })
}

test "a tolerance that's loaded between two pages of flags makes neither skip one" {
  asked = each(report("hq"), period("2026-12", "2026-12"))
  with_server(() => {
    // Only the last invoice is out by more than 1%.
    sold = List.filled_by(1_001, at => trade("sales", "1000", "us", "hq-{at}"))
    bought = List.filled_by(
      1_001,
      at => trade("costs", if at < 1_000 { "-1240" } else { "-124" }, "hq", "hq-{at}"),
    )
    load([usual_tree(), rates(`"EUR":1,"USD":0.8`), tolerance("0.5")])
    load([figures("hq", "EUR", sold), figures("us", "USD", bought)])
    reply = send("a", asked)
    expect field(reply, "flagged.next") == "1000"

    load([tolerance("1")])
    rest = flags_of(reply, 1_000)
    expect field(rest, "flags.0.difference") == "900.80" and field(rest, "tolerance") == "0.5000"
    expect disputes(send("a", asked)) == ["mismatch 900.80"]
  })
}

test "a period that races with tolerances uses just one, says which, and keeps it in its handles" {
  with_server(() => {
    for month in [january, february] { load_in(month, sale_to_us() + [purchase("-1240")]) }
    asked = period(january, february)
    sent = [asked, tolerance("1"), asked, tolerance("0.5")]
    heard = simulate(only: [], () => tasks.map_index(4, i => send(usual_callers[i], sent[i])))

    expect [outcome(heard[1]), outcome(heard[3])].sorted() == ["loaded 1", "loaded 2"]
    afterward = send("a", asked)
    expect field(afterward, "flagged.tolerance")
      == if outcome(heard[1]) == "loaded 2" { "1.0000" } else { "0.5000" }
    for reply in [heard[0], heard[2], afterward] {
      applied = field(reply, "flagged.tolerance")
      expect disputes(reply).size == if applied == "1.0000" { 0 } else { 2 }
      listed = flags_of(reply, 0)
      expect field(listed, "tolerance") == applied
      expect field(listed, "flags") == field(reply, "flagged.flags")
    }
  })
}

// ## Any order of requests
// A plain model says what each connection should hear after each step. It tries every waiting
// report again after every load, and keeps a copy of what each handle first opened to.

type Firm = hq | eu | de | us
type Caller = a | b

// Each company is listed after its parent.
table Shape | links: List<(Firm, Firm)> {
  regional  | [(:eu, :hq), (:us, :hq), (:de, :eu)]
  moved     | [(:eu, :hq), (:us, :hq), (:de, :us)]
  sold      | [(:eu, :hq), (:de, :eu)]
  alone     | []
}

fn Shape.has(self, name: Str) -> Bool { name == "hq" or @links.any(link => link.0.name == name) }

// What a dollar is worth in euros, if the rates say.
table Market | dollar: Int? {
  low        | 2
  high       | 3
  euros_only | none
}

data Sales { amount: Int, is_in_dollars: Bool }

// Names that no tree has. They sort before, between and after the others, or begin like them.
const strays = ["US", "e", "eu-2", "eu.", "us_"]

type Step =
  | own(Shape)
  | set_rates(Market)
  | file(Firm, Sales)
  | file_stray(name: Text, amounts: List<Int>)
  | file_next_month(Firm)
  | ask(Caller, Firm)
  | hang_up(Caller)
  | lose_power

// Most steps are figures and reports, so that most runs get to answer some that had to wait.
fn random_step(edit rng: random.Rng) -> Step {
  (firm, caller) = (Firm.all[rng.below(4)], Caller.all[rng.below(2)])
  match rng.below(28) {
    0..=3 => :own(Shape.all[rng.below(4)])
    4..=6 => :set_rates(Market.all[rng.below(3)])
    7..=12 => :file(firm, Sales { amount: 1 + rng.below(3), is_in_dollars: rng.below(3) == 0 })
    13 => :file_next_month(firm)
    14 => :hang_up(caller)
    15 => :lose_power
    16..=19 => :file_stray(strays[rng.below(5)], List.filled(rng.below(2), rng.below(2)))
    else => :ask(caller, firm)
  }
}

data Question { id: Int, caller: Caller, firm: Firm }

// `revisions` is keyed by "tree", "rates" or a company's name.
data Ledger {
  month: Text = "2026-12",
  shape: Shape? = none,
  market: Market? = none,
  filed: Map<Firm, Sales> = Map(),
  filed_by_strays: Map<Text, List<Int>> = Map(),
  revisions: Map<Text, Int> = Map(),
  waiting: List<Question> = [],
}

// What a report would be told now, in the form of `gist`.
fn Ledger.answer(self, head: Firm) -> Text {
  shape = @shape else return "error no_ownership"
  if not shape.has(head.name) { return "error unknown_company" }
  var group: List<Firm> = [head]
  for (company, parent) in shape.links {
    if group.has(parent) { group.push(company) }
  }

  missing = group.filter(firm => not @filed.has(firm)).map(firm => "\"{firm.name}\"")
  if not missing.is_empty() { return "waiting [{missing.join(",")}]" }

  var euros = 0
  for firm in group {
    rate = (if @filed[firm].is_in_dollars { @market?.dollar } else { 1 })
      else return "error missing_rate"
    euros += @filed[firm].amount * weight(firm) * rate
  }

  // Whoever has sent lines is either somewhere in the tree, or is named.
  senders = @filed.map((firm, _) => Text(firm.name))
    + @filed_by_strays.keys().filter(name => not @filed_by_strays[name].is_empty())
  unused = senders.filter(name => not shape.has(name)).sorted()
  "report {euros}.00 {unused.size} {json.encode(unused)}"
}

// Each company's sales show in a digit of their own.
fn weight(firm: Firm) -> Int { 10.pow(Int(firm)) }

fn gist(reply: Str) -> Text {
  kind = field(reply, "type")
  details: List<Str> = match kind {
    "report" => ["total.amount", "unused.count", "unused.companies"]
    "waiting" => ["missing"]
    else => ["error"]
  }

  "{field(reply, "id")} {kind} {details.map(path => field(reply, path)).join(" ")}"
}

// Which revision a load says that it replaces.
type Aim = unsaid | latest | previous | next | first_load

// Most loads go ahead, for the same reason that most steps are figures.
fn random_aim(edit rng: random.Rng) -> Aim { Aim.all[rng.below([2, 5][rng.below(2)])] }

// Returns false if the load is refused.
fn Ledger.load(edit self, name: Str, is_new: Bool, aim: Aim, request: Str) -> Bool {
  latest = @revisions.get(name) else 0
  named: Int? = match aim {
    :unsaid => none
    :latest => latest
    :previous => max(latest - 1, 0)
    :next => latest + 1
    :first_load => 0
  }

  sent = if named is some(number) { replacing("{number}", request) } else { request }
  reply = send("loader", in_month(@month, sent))
  if is_new and named is not none and named != latest {
    expect outcome(reply) == "conflict {latest}"
    return false
  }

  if is_new { @revisions.increment(name) }
  expect outcome(reply) == "loaded {@revisions[name]}"

  expect field(reply, "warning") == @warning_for(name)
  true
}

// A sender is told whenever no report could use what it sent.
fn Ledger.warning_for(self, name: Str) -> Str {
  if name == "tree" { return "null" }
  shape = @shape else return "no_tree"
  if name == "rates" or shape.has(name) { "null" } else { "not_in_tree" }
}

// Takes any step but a question, on the server and in the model.
fn Ledger.take_step(edit self, step: Step, aim: Aim) {
  match step {
    :own(shape) => {
      links = shape.links.map(link => (link.0.name, link.1.name, "60"))
      if @load("tree", @shape != shape, aim, ownership("hq", links)) { @shape = shape }
    }
    :set_rates(market) => {
      entries = if market.dollar is some(rate) { "\"EUR\":1,\"USD\":{rate}" } else { `"EUR":1` }
      if @load("rates", @market != market, aim, rates(entries)) { @market = market }
    }
    :file(firm, filed) => {
      currency = if filed.is_in_dollars { "USD" } else { "EUR" }
      request = figures(firm.name, currency, [line("sales", "{filed.amount * weight(firm)}")])
      if @load(firm.name, @filed.get(firm) != filed, aim, request) { @filed[firm] = filed }
    }
    :file_stray(name, amounts) => {
      lines = amounts.map(amount => line("sales", "{amount}"))
      request = figures(name, "GBP", lines.map(text => text[..]))
      if @load(name, @filed_by_strays.get(name) != amounts, aim, request) {
        @filed_by_strays[name] = amounts
      }
    }
    :file_next_month(firm) => load_in("2027-01", [sales(firm.name, "7")])
    :ask(_, _) => {}
    :hang_up(caller) => {
      close(caller.name)
      connect(caller.name)
      @waiting.retain(question => question.caller != caller)
    }
    :lose_power => {
      restart(clock_change: -1h)
      @waiting.clear()
    }
  }
}

// Returns what the model says that a caller should hear now, in any order.
fn Ledger.take_answers(edit self, caller: Caller) -> List<Text> {
  answered = @waiting.filter(
    question => question.caller == caller and not @answer(question.firm).starts_with("waiting")
  )
  @waiting.retain(question => not answered.has(question))
  answered.map(question => "{question.id} {@answer(question.firm)}")
}

// A report's parts by company, and the source of the first line under them.
fn drill_down(reply: Str) -> List<Text> {
  companies = expand(reply, "total")
  expect field(companies, "total") == field(reply, "total")
  source = expand(expand(companies, "parts.0"), "parts.0")
  expect field(source, "type") == "source"
  [companies, source]
}

test "in any order of loads, corrections and reports, each is answered once, as soon as it can be" (
  seed: u64,
) {
  set_time_limit(120s)
  with_server(() => {
    var rng = random.new(seed), ledger = Ledger {}, opened = List<(Text, List<Text>)>()
    for id in 0..56 {
      step = if id == 1 { Step.own(:regional) } else { random_step(edit rng) }
      ledger.take_step(step, if id == 1 { :unsaid } else { random_aim(edit rng) })
      for caller in Caller.all {
        var request = "", expected = ledger.take_answers(caller)
        if step is :ask(asker, firm) and asker == caller {
          request = with_id("{id}", report(firm.name))
          expected.push("{id} {ledger.answer(firm)}")
          if ledger.answer(firm).starts_with("waiting") {
            ledger.waiting.push(Question { id, caller, firm })
          }
        }

        heard = write_bytes(caller.name, request, 1s)
          .bytes()
          .utf8_lossy()
          .lines()
          .map(reply => Text(reply))
        expect heard.map(reply => gist(reply)).sorted() == expected.sorted()
        for reply in heard {
          if field(reply, "type") == "report" { opened.push((reply, drill_down(reply))) }
        }
      }
    }

    for (reply, parts) in opened { expect drill_down(reply) == parts }
  })
}

// What a period would be told now, in the form of `period_gist`, given what each month would be.
fn period_answer(ledgers: [Ledger], head: Firm) -> Text {
  answers = ledgers.map(
    ledger => (copy ledger.month, ledger.answer(head).split(' ').map(word => Text(word)))
  )
  for (month, words) in answers {
    if words[1] is "no_ownership" | "unknown_company" { return "error {words[1]} {month}" }
  }

  missing = entries_in(answers, "waiting", 1)
  if not missing.is_empty() { return "waiting {json.encode(missing)}" }
  for (month, words) in answers {
    if words[0] == "error" { return "error {words[1]} {month}" }
  }

  euros = answers.sum(((_, words)) => words[1].trim_suffix(".00").to_int() else panic("not whole"))
  unused = entries_in(answers, "report", 3)
  "report {euros}.00 {unused.size} {json.encode(unused)}"
}

data MonthEntry is json.Json { month: Text, company: Text }

// The names that the months' answers of one kind list in their word number `at`.
fn entries_in(answers: [(Text, List<Text>)], kind: Str, at: Size) -> List<MonthEntry> {
  answers.filter(((_, words)) => words[0] == kind).flat_map(((month, words)) => {
    json.decode<List<Text>>(words[at]).sorted().map(company => MonthEntry { month, company })
  })
}

fn period_gist(reply: Str) -> Text {
  if field(reply, "type") == "error" {
    "{gist(reply)} {field(reply, "month")}"
  } else {
    gist(reply)
  }
}

test "in any order of loads for any of its months, a period is answered once, as soon as it can be" (
  seed: u64,
) {
  set_time_limit(120s)
  with_server(() => {
    var rng = random.new(seed), opened = List<(Text, List<Text>)>()
    var ledgers = [january, february, march].map(month => Ledger { month })
    var waiting = List<(Int, Firm, Size, Size)>()
    for id in 0..72 {
      step = if id is 1 | 3 | 5 { Step.own(:regional) } else { random_step(edit rng) }
      at = if id is 1 | 3 | 5 { id / 2 } else { rng.below(3) }
      ledgers[at].take_step(step, :unsaid)
      if step is :lose_power | :hang_up(:a) { waiting.clear() }

      var request = "", expected = List<Text>()
      if step is :ask(_, firm) {
        last = at + rng.below(3 - at)
        request = with_id("{id}", period(ledgers[at].month, ledgers[last].month, firm.name))
        waiting.push((id, firm, at, last))
      }

      for (asked, firm, first, last) in waiting.split_off(0) {
        answer = period_answer(ledgers[first..=last], firm)
        if asked == id or not answer.starts_with("waiting") { expected.push("{asked} {answer}") }
        if answer.starts_with("waiting") { waiting.push((asked, firm, first, last)) }
      }

      heard = write_bytes("a", request, 1s).bytes().utf8_lossy().lines().map(reply => Text(reply))
      expect heard.map(reply => period_gist(reply)).sorted() == expected.sorted()
      for reply in heard {
        if field(reply, "type") == "report" { opened.push((reply, drill_down(reply))) }
      }
    }

    for (reply, parts) in opened { expect drill_down(reply) == parts }
  })
}
