// Loads, their revisions, and what's kept when something fails.
import tasks
import server/scenarios { set_disk_fault }
import ./harness {
  connect, field, figures, in_month, line, load, loaded, outcome, ownership, rates, replacing,
  report, restart, sales, send, tolerance, trade, usual_tree, with_server,
}

with scenarios

// ## Loading

test "a correction is a new revision, and a repeat isn't" {
  with_server(() => {
    expect send("a", sales("de", "10")) == loaded(1, "no_tree")
    expect field(send("a", sales("de", "10.00")), "revision") == "1"
    expect field(send("a", sales("de", "11")), "revision") == "2"
    expect field(send("a", sales("de", "10")), "revision") == "3"
    expect field(send("a", sales("de2", "10")), "revision") == "1"
  })
}

test "figures that make no sense are refused, with the reason" {
  with_server(() => {
    for (request, reason) in [
      (sales("de", "0.001"), "lines[0]: EUR has 2 decimal places"),
      (figures("jp", "JPY", [line("sales", "0.5")]), "lines[0]: JPY has 0 decimal places"),
      (figures("de", "EUR", [trade("sales", "1", "de", "x")]), "de can't trade with itself"),
      (sales("de", "100000000000000.01"), "lines[0].amount"),
      (sales("d:e", "1"), "must be 1 to 40 letters"),
      (figures("de", "eur", []), "must be three capital letters"),
      (figures("de", "EUR", [`{"account":"sales","amount":1,"trdae":{}}`]), "isn't allowed here"),
      (in_month("2026-13", sales("de", "1")), "month"),
    ] {
      reply = send("a", request)
      expect field(reply, "error") == "invalid"
      expect reply.contains(reason)
    }

    expect field(send("a", sales("de", "1")), "revision") == "1"
  })
}

test "a reference has 1 to 64 bytes, and a name up to 40" {
  with_server(() => {
    load([usual_tree()])
    longest = "é".repeat(32)
    for (reference, told) in [(longest, "loaded 1"), (longest + "x", "invalid"), ("", "invalid")] {
      expect outcome(send("a", figures("us", "EUR", [trade("sales", "1", "hq", reference)])))
        == told
    }

    expect send("a", sales("x".repeat(40), "1")) == loaded(1, "not_in_tree")
    expect outcome(send("a", sales("x".repeat(41), "1"))) == "invalid"
  })
}

test "too many lines are refused with advice, and can be sent once they're added together" {
  with_server(() => {
    load([usual_tree(), sales("us", "500")])
    reply = send("a", figures("us", "EUR", List.filled(12_000, line("sales", "1"))))
    expect field(reply, "error") == "invalid"
    expect field(reply, "message")
      == "there are more than 10000 lines, and figures can't be sent in parts, since each load "
        + "replaces the last. Lines with the same account and trade can be added together first"
    expect field(send("a", report("us")), "total.amount") == "500.00"

    expect outcome(send("a", sales("us", "12000"))) == "loaded 2"
    expect field(send("a", report("us")), "total.amount") == "12000.00"
  })
}

test "whichever limit on their size figures pass, the sender is told not to split them" {
  set_time_limit(120s)
  (count, padding) = each((10_001, 0), (10_001, 500), (10_000, 500), (1, 4 << 20))
  with_server(() => {
    load([usual_tree(), sales("us", "500")])
    lines = List.filled(count, line("sales", "1") + " ".repeat(padding))
    reply = send("a", figures("us", "EUR", lines))
    expect field(reply, "error") == "invalid"
    expect field(reply, "message").contains("can't be sent in parts, since each load replaces")
    expect field(send("b", report("us")), "total.amount") == "500.00"
  })
}

test "an ownership tree has revisions too, and a share is over 0 and at most 100" {
  with_server(() => {
    for (share, revision) in [("100", "1"), ("100", "1"), ("0.0001", "2")] {
      expect field(send("a", ownership("hq", [("de", "hq", share)])), "revision") == revision
    }

    for share in ["0", "-1", "100.0001", "50.00001"] {
      expect field(send("a", ownership("hq", [("de", "hq", share)])), "error") == "invalid"
    }
  })
}

test "rates have revisions too, and each currency has one rate, which is positive" {
  with_server(() => {
    expect field(send("a", rates(`"EUR":"1","USD":"0.9"`)), "revision") == "1"
    expect field(send("a", rates(`"USD":0.9,"EUR":1`)), "revision") == "1"
    expect field(send("a", rates(`"EUR":"1","USD":"0.8"`)), "revision") == "2"

    for entries in [`"USD":"0"`, `"USD":"-1"`, `"USD":"1e-13"`, `"USD":1,"USD":2`, `"usd":1`] {
      expect field(send("a", rates(entries)), "error") == "invalid"
    }
  })
}

test "a tolerance has revisions too, and is just a percent from 0 to 10 with up to four places" {
  with_server(() => {
    for percent in ["-1", "-0.0001", "10.0001", "0.00001", "1e30", "null", "true", `""`, `"1%"`] {
      expect outcome(send("a", tolerance(percent))) == "invalid"
    }

    expect outcome(send("a", `"op":"tolerance"`)) == "invalid"
    for month in [`"2026-12"`, "null"] {
      expect outcome(send("a", "{tolerance("1")},\"month\":{month}")) == "invalid"
    }

    expect send("a", replacing("0", tolerance(`"1"`))) == loaded(1)
    expect outcome(send("a", tolerance("1.0"))) == "loaded 1"
    expect outcome(send("a", replacing("0", tolerance("2")))) == "conflict 1"
    expect outcome(send("a", replacing("1", tolerance("2")))) == "loaded 2"
    for at, percent in ["0", "0.0001", `"10.0000"`] {
      expect outcome(send("a", tolerance(percent))) == "loaded {3 + at}"
    }
  })
}

test "corrections that arrive together each get their own revision" {
  with_server(() => {
    for i in 0..3 { connect("caller-{i}") }
    simulate(only: [], () => {
      answers = tasks.map_index(3, i => send("caller-{i}", sales("de", "{i}")))
      expect answers.map(reply => field(reply, "revision")).sorted() == ["1", "2", "3"]
    })
  })
}

test "a load that can't be saved is refused, and a confirmed one survives a power failure" {
  with_server(() => {
    set_disk_fault(:full)
    expect field(send("a", sales("de", "1")), "error") == "not_saved"
    set_disk_fault(:ok)
    expect field(send("a", sales("de", "2")), "revision") == "1"

    restart()
    expect field(send("b", sales("de", "3")), "revision") == "2"
  })
}

// ## Naming the revision that a load replaces

test "a load that's sent again doesn't undo a correction, even after a restart" {
  with_server(() => {
    load([usual_tree()])
    (first, correction) = (replacing("0", sales("us", "500")), replacing("1", sales("us", "450")))
    expect outcome(send("a", first)) == "loaded 1"
    expect outcome(send("b", correction)) == "loaded 2"
    for _ in 0..2 {
      expect outcome(send("a", first)) == "conflict 2"
      expect outcome(send("b", correction)) == "loaded 2"
      expect field(send("a", report("us")), "total.amount") == "450.00"
      restart()
    }

    expect outcome(send("a", replacing("3", sales("us", "400")))) == "conflict 2"
    expect outcome(send("a", replacing("-1", sales("us", "400")))) == "invalid"
    expect outcome(send("a", replacing("1.5", sales("us", "400")))) == "invalid"
    expect outcome(send("a", sales("us", "500"))) == "loaded 3"
    expect outcome(send("a", replacing("1", rates(`"EUR":1`)))) == "conflict 0"
    expect outcome(send("a", replacing("0", rates(`"EUR":1`)))) == "loaded 1"
  })
}

test "a bad `replaces` is invalid even on a repeat, and so is a bad load, whatever it replaces" {
  with_server(() => {
    for request in LoadKind.all.map(kind => version_of(kind, 1)) {
      load([request])
      for revision in ["-1", "1.5", "null", "true", `"one"`, `""`, "[1]"] {
        expect outcome(send("a", replacing(revision, request))) == "invalid"
      }
    }

    bad_loads = [
      sales("us", "0.001"),
      rates(`"USD":0`),
      ownership("hq", [("us", "uk", "80")]),
      tolerance("11"),
    ]
    for request in bad_loads {
      for revision in ["0", "1", "2"] {
        expect outcome(send("a", replacing(revision, request))) == "invalid"
      }
    }
  })
}

test "`replaces` may be text, only a conflict has a revision, and other fields may be null" {
  with_server(() => {
    expect send("a", replacing("9223372036854775807", sales("us", "1")))
      == `{"type":"error","id":"1","error":"conflict","message":"that isn't the latest revision","revision":0}`
    expect outcome(send("a", report("us"))) == "no_ownership"

    outside_sale = figures("us", "EUR", [`{"account":"sales","amount":1,"trade":null}`])
    expect outcome(send("a", replacing(`"0"`, outside_sale))) == "loaded 1"
    only_hq = ownership("hq", []).replace(`"hq"`, `"hq","parent":null,"share":null`)
    expect outcome(send("a", only_hq)) == "loaded 1"
  })
}

test "of two trees that replace the same revision at the same moment, one is refused" {
  with_server(() => {
    load([usual_tree(), figures("hq", "EUR", []), sales("us", "500")])
    sent = ["60", "70"].map(share => replacing("1", ownership("hq", [("us", "hq", share)])))
    heard = simulate(only: [], () => tasks.map_index(2, i => outcome(send(["a", "b"][i], sent[i]))))

    expect heard.sorted() == ["conflict 2", "loaded 2"]
    expect field(send("a", report("hq")), "by_owner.parts.1.amount")
      == if heard[0] == "loaded 2" { "200.00" } else { "150.00" }
  })
}

type LoadKind = figures | rates | tree | tolerance

// A load whose content is different for each `version`.
fn version_of(kind: LoadKind, version: Int) -> Text {
  match kind {
    :figures => sales("us", "{version}")
    :rates => rates("\"USD\":{version}")
    :tree => ownership("hq", [("us", "hq", "{version}")])
    :tolerance => tolerance("{version}")
  }
}

test "whatever fails as callers race, just one replaces a revision, and what they're told lasts" {
  set_time_limit(120s)
  kind = each(LoadKind.all)
  with_server(() => {
    load([version_of(kind, 1)])
    sent = [2, 3].map(version => replacing("1", version_of(kind, version)))
    heard = simulate(() => tasks.map_index(2, i => outcome(send(["a", "b"][i], sent[i]))))

    // A load that names no real revision changes nothing, and finds out which is the latest.
    restart()
    latest = outcome(send("a", replacing("9", version_of(kind, 9))))
    was_told = heard.any(told => told.starts_with("loaded") or told.starts_with("conflict"))
    expect latest == "conflict 2" or (latest == "conflict 1" and not was_told)

    retried = sent.map(request => outcome(send("a", request)))
    expect retried.sorted() == ["conflict 2", "loaded 2"]
    for i, told in heard {
      if told.starts_with("loaded") or told.starts_with("conflict") { expect retried[i] == told }
    }
  })
}
