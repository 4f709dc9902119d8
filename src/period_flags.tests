import ./figures { Line }
import ./helpers { Office, trade }
import ./tolerance { Tolerance }

// Each month is given as hq's lines, and us's currency and lines. It has no us if that's none.
// Returns each flag's month and whether it clears.
fn cleared(
  months: [(List<Line>, (Currency, List<Line>)?)],
  tolerance: Tolerance? = none,
) -> List<(Size, Bool)> {
  var office = Office()
  if tolerance is some(percent) { office.set_tolerance(percent) }
  for at, (hq_lines, us) in months {
    office.turn_to(at)
    office.own(if us is none { [] } else { [("us", "hq", 100)] })
    office.set_rates([("EUR", 1), ("USD", 1)])
    office.file("hq", "EUR", hq_lines)
    if us is some((currency, lines)) { office.file("us", currency, lines) }
  }

  period = office.period(months.size)
  found = PeriodFlags(period)
  answers = found.flags.map(flag => (flag.at, found.clears(period, flag)))

  // A flag that isn't kept still counts toward those that are.
  for max_kept in 0..=found.count {
    first = PeriodFlags(period, max_kept)
    expect first.count == answers.size
    expect first.flags.map(flag => (flag.at, first.clears(period, flag))) == answers[..max_kept]
  }

  answers
}

fn sale(amount: money.Amount, reference: Reference = "inv") -> List<Line> {
  [trade("sales", amount, "us", reference)]
}

fn cost(amount: money.Amount, currency: Currency = "EUR") -> (Currency, List<Line>) {
  (currency, [trade("costs", amount, "hq")])
}

const idle: (Currency, List<Line>) = ("EUR", [])

test "a trade clears if the rest of it is booked later, by either company" {
  expect cleared([(sale(100), cost(-60)), ([], idle), ([], cost(-40))]) == [(0, true), (2, true)]
  expect cleared([(sale(100), idle), (sale(-100), idle)]) == [(0, true), (1, true)]
  expect cleared([(sale(100), cost(-60)), ([], cost(-40.01))]) == [(0, false), (1, false)]
}

test "one trade doesn't clear another" {
  expect cleared([(sale(100, "other"), idle), ([], cost(-100))]) == [(0, false), (1, false)]
}

test "a flagged side in a second currency stops a trade from clearing, even if it's zero" {
  expect cleared([(sale(100), cost(0, "USD")), (sale(-100), idle)]) == [(0, false), (1, false)]
}

test "a month in which the trade agreed, or had an unknown partner, makes no difference" {
  expect cleared([(sale(5), cost(-5, "USD")), (sale(100), idle), ([], cost(-100))])
    == [(1, true), (2, true)]
  expect cleared([(sale(100), none), ([], cost(-100))]) == [(0, false), (1, false)]
  expect cleared([(sale(0), none), (sale(100), idle), ([], cost(-100))])
    == [(0, false), (1, true), (2, true)]
}

test "nor does a month in which it agreed only because of the tolerance" {
  months: List<(List<Line>, (Currency, List<Line>)?)> = [
    (sale(100), cost(-99, "USD")),
    (sale(5), idle),
    ([], cost(-5)),
  ]
  expect cleared(months) == [(0, false), (1, false), (2, false)]
  expect cleared(months, tolerance: 1) == [(1, true), (2, true)]
}
