// Works out a total and the parts behind it.
import big { Integer }
import ./books { Books }
import ./figures { Line, Trade }
import ./names { Name }
import ./places { Entry, Place }
import ./rounding { Breakdown }
import ./stakes { Owners, Stakes }

// Says which amounts a total adds up. An `account` or a `trade` narrows it to the lines that have
// that one.
pub data Total { place: Place, account: Name? = none, trade: Trade? = none, owners: Owners = :all }

pub fn Total.selects(self, line: Line) -> Bool {
  (@account is none or @account == line.account) and (@trade is none or @trade == line.trade)
}

pub const result_of_group = Total { place: :group(0) }

// The ways to open a total.
pub type Split = company | account | owner

// `amounts.parts` has the amount of each of `parts`.
pub data Explanation { parts: List<Total>, amounts: Breakdown }
  where parts.size == amounts.parts.size

pub fn explain(books: Books, total: Total, split: Split) -> Explanation {
  group_stakes = Stakes(books.tree)
  parts = match split {
    :company => parts_by_company(books, group_stakes, total)
    :account => parts_by_account(books, group_stakes, total)
    :owner => parts_by_owner(books, group_stakes, total)
  }

  // An exact amount is a product of a line's units, its rate and a weight.
  divisor = books.unit_value().mul(group_stakes.whole())
  Explanation {
    parts: parts.map(part => part.total),
    amounts: rounding.break_down(parts.map(part => part.exact), divisor),
  }
}

data Part { total: Total, exact: Integer }

fn parts_by_company(books: Books, group_stakes: Stakes, total: Total) -> List<Part> {
  sums = sum_by(books, group_stakes, total, (entry, _) => {
    total.place.part_with(books.tree, entry) else panic("the entry is in this place")
  })

  // A company with no subsidiaries would be the only part of its own group, so skip that level.
  parents = Set.of(books.tree.members.map(member => member.parent))
  parts = sums.map((part, exact) => {
    place: Place = if part is :group(top) and not parents.has(top) { :company(top) } else { part }
    Part { total: Total { ..total, place }, exact }
  })

  parts.sorted_by(part => listing_order(part.total.place))
}

// Companies come in the tree's order, and then their eliminations.
table listing_order(place: Place) -> (Int, Int) {
  :group(company) or :company(company) => (0, company)
  :eliminations(parent)                => (1, parent)
  :eliminations_of(_, company)         => (2, company)
  :entry(entry)                        => (3, entry.line)
}

fn parts_by_account(books: Books, group_stakes: Stakes, total: Total) -> List<Part> {
  sums = sum_by(books, group_stakes, total, (_, account) => copy account)
  sums.keys()
    .sorted()
    .map(account => Part { total: Total { ..total, account }, exact: sums[account] })
}

fn parts_by_owner(books: Books, group_stakes: Stakes, total: Total) -> List<Part> {
  kinds: List<Owners> = if total.owners is :all { [:group, :outside] } else { [total.owners] }
  kinds.map(owners => {
    part = Total { ..total, owners }
    sums = sum_by(books, group_stakes, part, (_, _) => true)
    Part { total: part, exact: sums.get(true) else Integer.from_int(0) }
  })
}

// Adds up a total's entries exactly, with a sum for each key that `key_of` gives.
fn sum_by<K: Key + Copy + Owned>(
  books: Books,
  group_stakes: Stakes,
  total: Total,
  key_of: fn(Entry, Name) -> K,
) -> Map<K, Integer> {
  weights = List.filled_by(books.filings.size, at => group_stakes.weight(at, total.owners))
  var sums = Map<K, Integer>()
  for company, filing in books.filings {
    if not total.place.draws_on(books.tree, company) { continue }
    for index, line in filing.figures.lines {
      if not total.selects(line) { continue }
      value = i128(line.amount.units) * filing.rate.units
      booked = Entry { company, line: index }
      if total.place.has(books.tree, booked) {
        add_to(edit sums, key_of(booked, line.account), value, weights[company])
      }

      if places.elimination(books, company, index) is some(entry)
          and total.place.has(books.tree, entry) {
        add_to(edit sums, key_of(entry, line.account), -value, weights[entry.bearer()])
      }
    }
  }

  sums
}

fn add_to<K: Key + Copy + Owned>(edit sums: Map<K, Integer>, key: K, value: i128, weight: Integer) {
  edit sum = sums.get_or_insert(key, Integer.from_int(0))
  sum = sum.add(Integer.from_i128(value).mul(weight))
}
