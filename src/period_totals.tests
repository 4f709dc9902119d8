import ./helpers { line, Office }

// Writes an explanation as a sum, in the currency's smallest unit, with the rounding last.
fn sum_of(period: Period, split: PeriodSplit) -> Text {
  amounts = explain(period, result_of_group(period), split).amounts
  "{amounts.total} = {amounts.parts.map(part => part.decimal()).join(" ")} ~{amounts.rounding}"
}

test "each month counts at its own rates and shares" {
  var office = Office()
  for at in 0..2 {
    office.turn_to(at)
    office.own([("us", "hq", if at == 0 { 60 } else { 33.3333 })])
    office.set_rates([("EUR", if at == 0 { 2 } else { 5 }), ("USD", 1)])
    office.file("hq", "EUR", if at == 0 { [] } else { [line("costs", -7)] })
    office.file("us", "USD", [line("sales", 100)])
  }

  expect sum_of(office.period(2), :month) == "6300 = 5000 1300 ~0"
  expect sum_of(office.period(2), :account) == "6300 = -700 7000 ~0"
  expect sum_of(office.period(2), :owner) == "6300 = 2967 3333 ~0"
}

test "thirds and sixths of a cent from different months make exactly a tie" {
  var office = Office()
  for at in 0..3 {
    office.turn_to(at)
    office.own([])
    office.set_rates([("EUR", if at == 0 { 3 } else { 6 }), ("USD", 1)])
    office.file("hq", "USD", if at == 1 { [] } else { [line("costs", -0.01)] })
  }

  expect sum_of(office.period(2), :month) == "0 = 0 0 ~0"
  expect sum_of(office.period(3), :month) == "-1 = 0 0 0 ~-1"
}
