import ./helpers { line, Office, question }

// What a report on the first `count` months would be told. Months are numbered from 0.
fn outcome(office: Office, count: Size, company: Name = "hq") -> Text {
  gathered = gather(office.state, question(count, company)) catch e {
    return "{e.error.name} {helpers.month.months_until(e.month else panic("no month"))}"
  }

  match gathered {
    :ready(_) => "ready"
    :missing(missing) =>
      missing.map(each => "{helpers.month.months_until(each.month)}:{each.company}").join(" ")
  }
}

test "the earliest month that lacks a tree or the company refuses a period at once" {
  var office = Office()
  office.own([("us", "hq", 80)])
  office.turn_to(1)
  office.own([])
  expect outcome(office, 4) == "no_ownership 2"
  expect outcome(office, 4, "us") == "unknown_company 1"

  office.turn_to(3)
  office.own([])
  office.turn_to(1)
  office.own([("us", "hq", 80)])
  expect outcome(office, 4, "us") == "no_ownership 2"
}

test "a period waits for every month's figures, and only then is refused for a rate" {
  var office = Office()
  for at in 0..3 {
    office.turn_to(at)
    office.own([("us", "hq", 80), ("Z", "us", 80)])
    if at < 2 { office.file("us", "USD", []) }
  }

  expect outcome(office, 3) == "0:Z 0:hq 1:Z 1:hq 2:Z 2:hq 2:us"
  for at in 0..3 {
    office.turn_to(at)
    for company in ["hq", "Z"] { office.file(company, "EUR", []) }
  }

  expect outcome(office, 3) == "2:us"
  office.file("us", "EUR", [])
  for at in 0..2 {
    expect outcome(office, 3) == "missing_rate {at}"
    office.turn_to(at)
    office.set_rates([("EUR", 1), ("USD", 0.9)])
  }

  expect outcome(office, 3) == "ready"
}

test "a period can be gathered again as it was, whichever month was loaded last" {
  var office = Office()
  for at in each([0, 1, 2], [2, 1, 0], [0, 2, 1]) {
    office.turn_to(at)
    office.own([])
    office.file("hq", "EUR", [line("sales", 1)])
  }

  first = office.period(3)
  for at in 0..3 {
    office.turn_to(at)
    office.file("hq", "USD", [])
    office.own([("us", "hq", 80)])
  }

  expect gather(office.state, first.question, first.stamp) == :ready(first)
}
