import ./helpers { line, Office, trade }

// Writes an explanation as a sum, in the currency's smallest unit, with the rounding last.
fn sum_of(period: Period, split: Split) -> Text {
  amounts = explain(period, result_of_group(period), split).amounts
  "{amounts.total} = {amounts.parts.map(part => part.decimal()).join(" ")} ~{amounts.rounding}"
}

test "each month counts at its own rates and shares" {
  var office = Office()
  for at in 0..2 {
    office.turn_to(at)
    office.own([("us", "hq", if at == 0 { 60 } else { 33.3333 })])
    office.set_rates([("EUR", if at == 0 { 2 } else { 5 }), ("USD", 1)])
    office.file("hq", "EUR", if at == 0 { [] } else { [line("costs", -7)] })
    office.file("us", "USD", [line("sales", 100)])
  }

  expect sum_of(office.period(2), :month) == "6300 = 5000 1300 ~0"
  expect sum_of(office.period(2), :account) == "6300 = -700 7000 ~0"
  expect sum_of(office.period(2), :owner) == "6300 = 2967 3333 ~0"
}

test "thirds and sixths of a cent from different months make exactly a tie" {
  var office = Office()
  for at in 0..3 {
    office.turn_to(at)
    office.own([])
    office.set_rates([("EUR", if at == 0 { 3 } else { 6 }), ("USD", 1)])
    office.file("hq", "USD", if at == 1 { [] } else { [line("costs", -0.01)] })
  }

  expect sum_of(office.period(2), :month) == "0 = 0 0 ~0"
  expect sum_of(office.period(3), :month) == "-1 = 0 0 0 ~-1"
}

// Each part by company, as its place, a digit for whether it has each month, and its amount.
fn outline(period: Period, total: PeriodTotal) -> List<Text> {
  Explanation { parts, amounts } = explain(period, total, :company)
  List.filled_by(parts.size, at => {
    label = match parts[at].place {
      :group(top) => "group {top}"
      :company(company) | :eliminations_of(_, company) => Text(company)
      :eliminations(_) => "eliminations"
      :entry(entry) => "line {entry.line}"
    }

    digits = parts[at].months[..period.books.size].map(has => if has { "1" } else { "0" })
    "{label} {digits.join("")} {amounts.parts[at]}"
  })
}

fn part_of(period: Period, total: PeriodTotal, at: Size) -> PeriodTotal {
  explain(period, total, :company).parts[at]
}

test "a parent and its subsidiary can change places, and each line still counts once" {
  var office = Office()
  for at, (upper, lower) in [("us", "Z"), ("Z", "us"), ("us", "Z")] {
    office.turn_to(at)
    office.own([(upper, "hq", 100), (lower, if at == 2 { "hq" } else { upper }, 100)])
    office.file("hq", "EUR", [trade("sales", 1, "us")])
    office.file("us", "EUR", [line("sales", 10), trade("costs", -1, "hq")])
    office.file("Z", "EUR", [line("sales", 100)])
  }

  period = office.period(3)
  group = result_of_group(period)
  expect outline(period, group)
    == ["hq 111 300", "group Z 011 20900", "group us 101 11800", "eliminations 111 0"]
  expect outline(period, part_of(period, group, 1)) == ["Z 011 20000", "us 010 900"]
  expect outline(period, part_of(period, group, 3)) == ["hq 111 -300", "us 111 300"]

  us = part_of(period, group, 2)
  expect outline(period, us) == ["us 101 1800", "Z 100 10000"]
  expect outline(period, part_of(period, us, 0))
    == ["line 0 100 1000", "line 1 100 -100", "line 0 001 1000", "line 1 001 -100"]
}
