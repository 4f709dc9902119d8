import ./helpers { line, Office, trade }

const eu = 1
const de = 3
const fr = 4

fn office() -> Office {
  var made = Office()
  made.own([("eu", "hq", 100), ("us", "hq", 60), ("de", "eu", 80), ("fr", "eu", 100)])
  for company in ["hq", "eu", "us", "fr"] { made.file(company, "EUR", []) }
  made.file("de", "EUR", [
    trade("sales", 1, "fr"),
    trade("sales", 2, "us"),
    trade("sales", 3, "eu"),
    trade("sales", 4, "stranger"),
    line("sales", 5),
  ])
  made
}

// Where each of de's lines is eliminated.
fn eliminated_at(head: Str) -> Text {
  gathered = office().books(head)
  company = gathered.tree.members.find_where(member => member.name == "de") else panic("no de")
  names = List.filled_by(5, index => match elimination(gathered, company, index) {
    some(entry) => Text(gathered.name(entry.bearer()))
    none => "-"
  })

  names.join(" ")
}

test "a trade is eliminated at the lowest shared parent, if the report has both companies" {
  expect eliminated_at("hq") == "eu hq eu - -"
  expect eliminated_at("eu") == "eu - eu - -"
  expect eliminated_at("de") == "- - - - -"
}

test "an elimination is reached through its parent, and then the company that booked it" {
  tree = office().books("hq").tree
  entry = Entry { company: de, line: 0, eliminated_at: eu }
  expect Place.group(0).part_with(tree, entry) == :group(eu)
  expect Place.group(eu).part_with(tree, entry) == :eliminations(eu)
  expect Place.eliminations(eu).part_with(tree, entry) == :eliminations_of(eu, de)
  expect Place.eliminations_of(eu, de).part_with(tree, entry) == :entry(entry)
  expect Place.group(de).part_with(tree, entry) is none
  expect Place.eliminations_of(eu, fr).part_with(tree, entry) is none
}
