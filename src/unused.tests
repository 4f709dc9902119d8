import ./helpers { line, Office }
import ./money

test "the first 1,000 names are listed in byte order, and each is counted once" {
  var office = Office()
  office.own([])
  senders = List.filled_by(1_002, at => Name("{["a", "Z", "_", "-", "."][at % 5]}{at / 5}"))
  for amount in [1, 2] {
    for company in senders + ["hq"] {
      office.file(company, "EUR", [line("sales", money.Money(amount))])
    }
  }

  found = find(office.state, office.books("hq"))
  expect found.count == 1_002
  expect found.companies == senders.sorted_by(name => copy name.bytes)[..1_000]
}

test "a period lists its first 1,000 entries, and counts them all" {
  names = List.filled_by(600, at => Name(at.zero_pad(3)))
  var found = UnusedInPeriod {}
  for at in 0..3 {
    found.add(helpers.nth_month(at), Unused { count: 600, companies: names })
  }

  expect (found.count, found.companies.size) == (1_800, 1_000)
  expect found.companies[999] == CompanyMonth { month: helpers.nth_month(1), company: "399" }
}

test "what was found for a month is kept until that month gets a tree or figures" {
  var office = Office(), cache = Cache()
  office.own([])
  found = Unused { count: 0, companies: [] }
  cache.put(office.state, helpers.month, found)

  office.turn_to(1)
  office.own([])
  office.file("us", "EUR", [])
  expect cache.get(office.state, helpers.month) == found

  office.turn_to(0)
  if each(true, false) { office.own([("us", "hq", 80)]) } else { office.file("us", "EUR", []) }
  expect cache.get(office.state, helpers.month) is none
}
