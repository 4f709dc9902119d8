import ./helpers { line, Office, trade }

// Writes an explanation as a sum, in the currency's smallest unit, with the rounding last.
fn sum_of(books: Books, split: SplitInMonth, total: Total = result_of_group) -> Text {
  amounts = explain(books, total, split).amounts
  "{amounts.total} = {amounts.parts.map(part => part.decimal()).join(" ")} ~{amounts.rounding}"
}

test "figures are converted at the ratio of two rates, whatever places their currencies have" {
  var office = Office()
  office.own([("jp", "hq", 100), ("kw", "hq", 100)])
  office.set_rates([("EUR", 1), ("JPY", 0.006), ("KWD", 3)])
  office.file("hq", "EUR", [line("sales", 10)])
  office.file("jp", "JPY", [line("sales", 1_001)])
  office.file("kw", "KWD", [line("sales", 0.002)])
  expect sum_of(office.books("hq", "EUR"), :company) == "1601 = 1000 601 1 ~-1"
  expect sum_of(office.books("hq", "JPY"), :company) == "2669 = 1667 1001 1 ~0"
  expect sum_of(office.books("hq", "KWD"), :company) == "5337 = 3333 2002 2 ~0"
}

test "an internal sale counts below the lowest shared parent, and not at it or above it" {
  var office = Office()
  office.own([("eu", "hq", 100), ("de", "eu", 100), ("fr", "eu", 100)])
  for company in ["hq", "eu"] { office.file(company, "EUR", []) }
  office.file("de", "EUR", [line("sales", 5), trade("sales", 2, "fr")])
  office.file("fr", "EUR", [line("sales", 3), trade("costs", -2, "de")])

  sales = Total { ..result_of_group, account: "sales" }
  expect sum_of(office.books("de"), :company, sales) == "700 = 700 ~0"
  expect sum_of(office.books("eu"), :company, sales) == "800 = 700 300 -200 ~0"
  expect sum_of(office.books("hq"), :company, sales) == "800 = 800 ~0"
  expect sum_of(office.books("hq"), :account) == "800 = 0 800 ~0"
}

test "outside owners get their part of each company's own result, at every level" {
  var office = Office()
  office.own([("eu", "hq", 80), ("de", "eu", 60)])
  office.file("hq", "EUR", [line("sales", 100), trade("costs", -10, "de")])
  office.file("eu", "EUR", [line("costs", -5)])
  office.file("de", "EUR", [trade("sales", 10, "hq")])

  // They have 20% of eu's loss of 5, and 52% of de's profit of 10.
  expect sum_of(office.books("hq"), :owner) == "9500 = 9080 420 ~0"
  expect sum_of(office.books("eu"), :owner) == "500 = 100 400 ~0"
  expect sum_of(office.books("de"), :owner) == "1000 = 1000 0 ~0"
}

test "the largest amounts at the furthest rates are still exact" {
  var office = Office()
  office.own([])
  office.set_rates([("EUR", 0.000000000001), ("USD", 1_000_000)])
  office.file("hq", "USD", List.filled(1_000, line("sales", -100_000_000_000_000)))
  expect explain(office.books("hq"), result_of_group, :account).amounts.total.decimal()
    == "-1" + "0".repeat(3 + 14 + 18 + 2)
}
