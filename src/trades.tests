import ./figures { Line }
import ./helpers { Office, trade }
import ./money { Currency }

// The flags in hq's report, when hq's figures are in euros and its subsidiary's are in `currency`.
fn flagged(hq_lines: List<Line>, currency: Currency, sub_lines: List<Line>) -> Text {
  var office = Office()
  office.own([("sub", "hq", 100)])
  office.set_rates([("EUR", 1), ("JPY", 0.006)])
  office.file("hq", "EUR", hq_lines)
  office.file("sub", currency, sub_lines)
  reasons = flags(office.books("hq", "JPY")).map(flag => match flag {
    :mismatch(_, _) => "mismatch"
    :one_sided(_) => "one_sided"
    :unknown_partner(_) => "unknown_partner"
  })

  reasons.join(" ")
}

test "in one currency, a cent is a mismatch, even if the report's currency hides it" {
  sale: List<Line> = [trade("sales", 10, "sub")]
  expect flagged(sale, "EUR", [trade("costs", -10, "hq")]) == ""
  expect flagged(sale, "EUR", [trade("costs", -7, "hq"), trade("freight", -3, "hq")]) == ""
  expect flagged(sale, "EUR", [trade("costs", -10.01, "hq")]) == "mismatch"
  expect flagged(sale, "EUR", [trade("sales", 10, "hq")]) == "mismatch"
}

test "in two currencies, only rounding is forgiven" {
  sale: List<Line> = [trade("sales", 10, "sub")]  // That's 1,666.67 yen.
  for yen in [-1_666, -1_667] {
    expect flagged(sale, "JPY", [trade("costs", money.Money(yen), "hq")]) == ""
  }

  for yen in [-1_665, -1_668] {
    expect flagged(sale, "JPY", [trade("costs", money.Money(yen), "hq")]) == "mismatch"
  }
}

test "a gap is forgiven until it's half of both units together, which is 0.8 cents here" {
  sale: List<Line> = [trade("sales", 0.02, "sub")]  // That's 3.33 yen, and a yen is 0.6 cents.
  expect flagged(sale, "JPY", [trade("costs", -2, "hq")]) == "mismatch"  // 0.8 cents short
  expect flagged(sale, "JPY", [trade("costs", -4, "hq")]) == ""
  expect flagged([trade("sales", 0.03, "sub")], "JPY", [trade("costs", -4, "hq")]) == ""  // 0.6
}

test "errors in two trades don't cancel each other" {
  sales: List<Line> = [trade("sales", 1, "sub", "a"), trade("sales", 2, "sub", "b")]
  costs: List<Line> = [trade("costs", -2, "hq", "a"), trade("costs", -1, "hq", "b")]
  expect flagged(sales, "EUR", costs) == "mismatch mismatch"
}

test "a missing side and a misspelled partner are flagged" {
  expect flagged([], "EUR", [trade("costs", -1, "hq")]) == "one_sided"
  expect flagged([trade("sales", 1, "sub")], "EUR", [trade("costs", -1, "HQ")])
    == "one_sided unknown_partner"
}

test "only exactly zero agrees with a missing side, however coarse the partner's currency" {
  sale = trade("sales", 10, "hq")
  expect flagged([], "JPY", [sale, trade("returns", -10, "hq")]) == ""
  expect flagged([], "JPY", [trade("sales", 0, "hq")]) == ""
  expect flagged([], "JPY", [sale, trade("returns", -9, "hq")]) == "one_sided"  // 0.6 cents
  expect flagged([], "JPY", [sale, trade("returns", -10, "hq", "other")]) == "one_sided one_sided"
}

test "a trade that leaves a subgroup isn't flagged in its report" {
  var office = Office()
  office.own([("sub", "hq", 100)])
  office.file("sub", "EUR", [trade("costs", -1, "hq")])
  expect flags(office.books("sub")).is_empty()
}
