// The warnings about a sender's likely slips, and the figures that no report uses.
import random
import tasks
import server/scenarios
import ./harness {
  connect, exchange, expand, field, figures, in_month, load, load_in, loaded, ownership, rates,
  replacing, report, sales, send, tolerance, usual_tree, with_server,
}

with scenarios

// ## Figures that no report uses

test "a correction under a month that has no tree gets a warning, until the month has one" {
  with_server(() => {
    load([usual_tree()])
    expect send("a", figures("hq", "EUR", [])) == loaded(1)
    expect send("a", sales("us", "500")) == loaded(1)
    correction = in_month("2027-12", sales("us", "450"))
    for _ in 0..2 { expect send("a", correction) == loaded(1, "no_tree") }

    reply = send("a", report("hq"))
    expect field(reply, "total.amount") == "500.00"
    expect field(reply, "unused") == `{"count":0,"companies":[]}`

    load_in("2027-12", [usual_tree()])
    expect send("a", correction) == loaded(1)
    expect field(send("a", in_month("2027-12", sales("US", "450"))), "warning") == "not_in_tree"
    expect field(send("a", in_month("2027-12", report("us"))), "total.amount") == "450.00"
  })
}

test "rates and empty figures get that warning too, but a tolerance and the tree don't" {
  with_server(() => {
    expect send("a", rates(`"EUR":1`)) == loaded(1, "no_tree")
    expect send("a", figures("hq", "EUR", [])) == loaded(1, "no_tree")
    expect send("a", tolerance("1")) == loaded(1)
    expect send("a", usual_tree()) == loaded(1)
    expect send("a", rates(`"EUR":1`)) == loaded(1)
  })
}

test "a correction under a misspelled name gets a warning, and shows as unused until it's emptied" {
  with_server(() => {
    load([usual_tree()])
    expect send("a", sales("hq", "100")) == loaded(1)
    expect send("a", sales("us", "500")) == loaded(1)
    expect send("a", sales("US", "450")) == loaded(1, "not_in_tree")

    (first, on_us) = (send("a", report("hq")), send("a", report("us")))
    expect field(first, "total.amount") == "600.00" and field(on_us, "total.amount") == "500.00"
    for reply in [first, on_us] {
      expect field(reply, "unused") == `{"count":1,"companies":["US"]}`
    }

    load([figures("US", "EUR", []), sales("us", "450")])
    corrected = send("a", report("hq"))
    expect field(corrected, "total.amount") == "550.00"
    expect field(corrected, "unused") == `{"count":0,"companies":[]}`
    expect field(expand(first, "total"), "total.amount") == "600.00"
  })
}

test "figures that come before the tree are accepted, and are unused until a tree has them" {
  with_server(() => {
    expect send("a", sales("asia", "7")) == loaded(1, "no_tree")
    expect send("a", sales("US", "450")) == loaded(1, "no_tree")
    load([usual_tree(), sales("hq", "100")])
    expect field(send("a", report("hq")), "missing") == `["us"]`

    load([sales("us", "500")])
    first = exchange("a", "")
    expect field(first, "total.amount") == "600.00"
    expect field(first, "unused") == `{"count":2,"companies":["US","asia"]}`

    load([ownership("hq", [("us", "hq", "80"), ("asia", "hq", "100")])])
    second = send("a", report("hq"))
    expect field(second, "total.amount") == "607.00"
    expect field(second, "unused") == `{"count":1,"companies":["US"]}`
  })
}

test "each month has its own unused figures, and a connection sees each change to them" {
  with_server(() => {
    months: List<Str> = ["2026-12", "2027-01"]
    for month in months {
      load_in(month, [ownership("hq", []), sales("hq", "1"), sales("in-{month}", "1")])
    }

    for month in months + months {
      reply = send("a", in_month(month, report("hq")))
      expect field(reply, "unused.companies") == "[\"in-{month}\"]"
    }

    load([figures("in-2026-12", "EUR", [])])
    expect field(send("a", in_month("2027-01", report("hq"))), "unused.count") == "1"
    expect field(send("a", report("hq")), "unused.count") == "0"
  })
}

test "figures that race with a new tree are in each report's total or in its unused, never both" {
  with_server(() => {
    load([ownership("hq", []), sales("hq", "100"), sales("us", "500")])
    for i in 0..4 { connect("caller-{i}") }
    sent = [report("hq"), usual_tree(), report("hq"), sales("us", "450")]
    heard = simulate(only: [], () => tasks.map_index(4, i => send("caller-{i}", sent[i])))

    for reply in [heard[0], heard[2], send("caller-0", report("hq"))] {
      amounts: List<Str> = match field(reply, "unused.companies") {
        `["us"]` => ["100.00"]
        "[]" => ["600.00", "550.00"]
        else => []
      }

      expect amounts.has(field(reply, "total.amount"))
    }
  })
}

// ## Small shares

test "a share that's written as a fraction gets a warning, and counts as it was written" {
  with_server(() => {
    for _ in 0..2 {
      expect send("a", ownership("hq", [("us", "hq", "0.8")])) == loaded(1, "small_share", ["us"])
    }

    load([figures("hq", "EUR", []), sales("us", "500")])
    expect field(send("a", report("hq")), "by_owner.parts.1.amount") == "496.00"
    expect send("a", usual_tree()) == loaded(2)
    expect field(send("a", report("hq")), "by_owner.parts.1.amount") == "100.00"
  })
}

test "a company's own share is small if it's 50 or less, and a conflict has no warning" {
  with_server(() => {
    first = ownership("hq", [("us", "hq", "50"), ("uk", "hq", "50.0001"), ("Za", "hq", "1")])
    expect send("a", first) == loaded(1, "small_share", ["Za", "us"])
    expect send("a", ownership("hq", [("us", "hq", "80"), ("ca", "us", "60")])) == loaded(2)
    expect send("a", replacing("0", first))
      == `{"type":"error","id":"1","error":"conflict","message":"that isn't the latest revision","revision":2}`
  })
}

test "in any tree, the sender is told of each company whose parent has no majority in it" (
  seed: u64,
) {
  with_server(() => {
    var rng = random.new(seed), names: List<Str> = ["-", "0", "B", "Za", "_", "a", "a.", "us"]
    rng.shuffle(edit names)
    shares: List<Str> = ["0.0001", "0.8", "1", "49.9999", "50", "50.0001", "80", "100"]
    var links = List.filled_by(
      rng.below(8),
      at => (names[at + 1], names[rng.below(at + 1)], shares[rng.below(8)]),
    )
    rng.shuffle(edit links)

    small = links.filter(link => link.2 is not "50.0001" | "80" | "100").map(link => link.0)
    warning = if small.is_empty() { "" } else { "small_share" }
    for _ in 0..2 {
      expect send("a", ownership(names[0], links))
        == loaded(1, warning, small.sorted_by(name => copy name.bytes))
    }
  })
}
