import ./helpers { line, month, Office }

fn office() -> Office {
  var made = Office()
  made.own([("eu", "hq", 100), ("de", "eu", 80), ("us", "hq", 60)])
  made
}

fn outcome(office: Office, company: Name, currency: Currency = "EUR") -> Text {
  gathered = gather(office.state, Query { month, company, currency }) catch e {
    return e.error.name
  }

  match gathered {
    :ready(_) => "ready"
    :missing(companies) => companies.map(name => Text(name)).join(" ")
  }
}

test "a report needs its own companies' figures, and no others" {
  var group = office()
  expect outcome(group, "eu") == "eu de"
  group.file("de", "EUR", [])
  group.file("eu", "EUR", [])
  expect outcome(group, "eu") == "ready"
  expect outcome(group, "hq") == "hq us"
  expect outcome(group, "uk") == "unknown_company"
  expect outcome(Office(), "hq") == "no_ownership"
}

test "rates are needed only when there's something to convert" {
  var group = office()
  group.file("us", "USD", [])
  expect outcome(group, "us", "USD") == "ready"
  expect outcome(group, "us", "EUR") == "missing_rate"
  group.set_rates([("USD", 0.9)])
  expect outcome(group, "us", "EUR") == "missing_rate"
  group.set_rates([("EUR", 1)])
  expect outcome(group, "us", "EUR") == "missing_rate"
  group.set_rates([("EUR", 1), ("USD", 0.9)])
  expect outcome(group, "us", "EUR") == "ready"
}

test "the books can be gathered again as they were" {
  var group = office()
  group.set_rates([("EUR", 1), ("USD", 0.9)])
  group.file("us", "USD", [line("sales", 5)])
  first = group.books("us")

  group.file("de", "EUR", [])
  expect group.books("us").stamp == first.stamp

  group.file("us", "USD", [line("sales", 6)])
  group.set_rates([("EUR", 1), ("USD", 0.8)])
  group.own([])
  expect gather(group.state, first.query, first.stamp) == :ready(first)
}
