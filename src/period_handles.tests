import ./helpers { line, nth_month, Office, trade }

fn office() -> Office {
  var made = Office()
  made.own([])
  made.file("hq", "EUR", [line("sales", 1)])
  made.turn_to(1)
  made.own([("de", "hq", 80)])
  made.file("hq", "EUR", [])
  made.file("de", "EUR", [line("costs", -1), trade("sales", 2, "hq")])
  made
}

test "a handle reads back as the total that it was written for" (drawn: PeriodTotal) {
  period = office().period(2)
  total = PeriodTotal {
    ..drawn,
    months: period_totals.months_where(period, at => drawn.months[at]),
  }

  expect read(write(period, total)) == (period.question, period.stamp, total)
  expect is_for_a_period(write(period, total))
}

test "handles that were given out before still open" {
  (_, total) =
    open(office().state, "2026-12..2027-01:000005:hq:EUR:outside:sales:e/hq/de/2027-01/1:01")
  entry = NamedEntry { month: nth_month(1), company: "de", line: 1, eliminated_at: "hq" }
  months = period_totals.only_month(1)
  expect total == PeriodTotal { place: :entry(entry), months, account: "sales", owners: :outside }
}

test "a month's handle isn't taken for a period's, whatever its names" {
  expect not is_for_a_period("2026-12:000003:a..b:EUR:all:c..d:g.0")
}

test "a handle that names nothing is refused" {
  handle = each(
    "..",
    "2026-12..2027-01:000006:hq:EUR:all::g/hq:11",  // a load that hasn't happened
    "2026-12..2027-01:000004:hq:EUR:all::g/hq:11",  // a moment when figures were missing
    "2026-12..2026-12:000005:hq:EUR:all::g/hq:1",   // a load for another month
    "2026-12..2027-02:000005:hq:EUR:all::g/hq:111",
    "2027-01..2026-12:000005:hq:EUR:all::g/hq:",
    "2026-12..2028-12:000005:hq:EUR:all::g/hq:1111111111111111111111111",
    "2026-12..2027-01:000005:de:EUR:all::g/de:01",
    "2026-12..2027-01:000005:hq:USD:all::g/hq:11",
    "2026-12..2027-01:000005:hq:EUR:all::g/hq:00",
    "2026-12..2027-01:000005:hq:EUR:all::g/hq:12",
    "2026-12..2027-01:000005:hq:EUR:all::g/hq:111",
    "2026-12..2027-01:000005:hq:EUR:all::g/hq",
    "2026-12..2027-01:000005:hq:EUR:all::g/uk:11",
    "2026-12..2027-01:000005:hq:EUR:all::c/de/2027-01/2:01",
    "2026-12..2027-01:000005:hq:EUR:all::c/de/2027-01/0:11",  // a line has just its own month
    "2026-12..2027-01:000005:hq:EUR:all::c/de/2026-12/0:10",
    "2026-12..2027-01:000005:hq:EUR:all::c/hq/2026-11/0:10",
    "2026-12..2027-01:000005:hq:EUR:all::c/hq/2029-11/0:10",
    "2026-12..2027-01:000005:hq:EUR:all::e/hq/de/2027-01/0:01",  // a line that isn't internal
    "2026-12..2027-01:000005:hq:EUR:all:sales:c/de/2027-01/0:01",
    "2026-12..2027-01:000005:hq:EUR:all::c/de:01:hq",
  )
  expect open(office().state, handle) fails Refusal { error: :unknown_handle, .. }
}
