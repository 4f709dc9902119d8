import ./helpers { line, Office, trade }
import ./tolerance { Tolerance }

fn office() -> Office {
  var made = Office()
  made.own([("de", "hq", 80)])
  made.file("hq", "EUR", [line("sales", 1)])
  made.file("de", "EUR", [line("costs", -1), trade("sales", 2, "hq")])
  made
}

test "a handle reads back as the total that it was written for" (total: Total) {
  gathered = office().books("hq")
  expect read(write(gathered, total)) == (gathered.query, gathered.stamp, total)
}

test "handles that were given out before still open" {
  (_, total) = open(office().state, "2026-12:000003:hq:EUR:outside:sales:e.0.1.1")
  entry = Entry { company: 1, line: 1, eliminated_at: 0 }
  expect total == Total { place: :entry(entry), account: "sales", owners: :outside }
}

test "a handle that names nothing is refused" {
  handle = each(
    "",
    "2026-12:000004:hq:EUR:all::g.0",  // a load that hasn't happened
    "2026-12:000002:hq:EUR:all::g.0",  // a moment when figures were missing
    "2026-12::hq:EUR:all::g.0",
    "2026-11:000003:hq:EUR:all::g.0",
    "2026-12:000003:uk:EUR:all::g.0",
    "2026-12:000003:hq:USD:all::g.0",
    "2026-12:000003:hq:EUR:all::g.2",
    "2026-12:000003:hq:EUR:all::g.-1",
    "2026-12:000003:hq:EUR:all::g.99999999999999999999",
    "2026-12:000003:hq:EUR:all::c.2.0",
    "2026-12:000003:hq:EUR:all::c.1.2",
    "2026-12:000003:hq:EUR:all::e.2.1",
    "2026-12:000003:hq:EUR:all::e.0.1.0",  // a line that isn't internal
    "2026-12:000003:hq:EUR:all::e.1.1.1",  // a line that's eliminated somewhere else
    "2026-12:000003:hq:EUR:all:sales:c.1.0",
    "2026-12:000003:hq:EUR:all::c.1:hq",
    "2026-12:000003:hq:EUR:all::c.1:hq:%ff",
    "2026-12:000003:hq:EUR:all::c.1.0:hq:inv",
  )
  expect open(office().state, handle) fails Refusal { error: :unknown_handle, .. }
}

test "a handle is refused if its tolerance was lost in a restore, even once there's another" {
  var original = office(), restored = office()
  original.set_tolerance(1)
  handle = write(original.books("hq"), totals.result_of_group)
  expect open(original.state, handle).0.tolerance == 1
  expect open(restored.state, handle) fails Refusal { error: :unknown_handle, .. }

  _ = restored.state.load_tolerance("000005", Frozen.of(Tolerance(2)))
  expect open(restored.state, handle) fails Refusal { error: :unknown_handle, .. }
}

test "a stamp that's too long to be a key is refused too" {
  handle = "2026-12:{"9".repeat(100_000)}:hq:EUR:all::g.0"
  expect open(office().state, handle) fails Refusal { error: :unknown_handle, .. }
}
