// Works out a total and the parts behind it.
part proofs/totals

import big { Integer }
import ./books { Books }
import ./explanations { Explanation, Part, Split }
import ./figures { Line, Trade }
import ./money
import ./names { Name }
import ./places { Entry, Place }
import ./rounding
import ./stakes { Owners, Stakes }

// Says which amounts a total adds up. An `account` or a `trade` narrows it to the lines that have
// that one.
pub data Total { place: Place, account: Name? = none, trade: Trade? = none, owners: Owners = :all }

pub fn Total.selects(self, line: Line) -> Bool {
  (@account is none or @account == line.account) and (@trade is none or @trade == line.trade)
}

pub const result_of_group = Total { place: :group(0) }

// The ways to open a total from a report on one month.
pub type SplitInMonth = Split where it is not :month

pub fn explain(books: Books, total: Total, split: SplitInMonth) -> Explanation<Total> {
  claim if Stakes(books.tree) returns owned { explains(result, books, owned, total) }

  group_stakes = Stakes(books.tree)
  parts = match split {
    :company => parts_by_company(books, group_stakes, total)
    :account => parts_by_account(books, group_stakes, total)
    :owner => parts_by_owner(books, group_stakes, total)
    :month => never
  }

  // An exact amount is a product of a line's units, its rate and a weight.
  divisor = books.unit_value().mul(group_stakes.whole())
  prove divisor.value()
    == books.rate.units * money.unit_size(books.query.currency) * group_stakes.owned[0].value()
  prove parts.map(part => part.exact).sum(exact => exact.value())
    == exact_sum(books, group_stakes, total)
  prove if books.is_valid() {
    parts.sum(part => exact_sum(books, group_stakes, part.total))
      == exact_sum(books, group_stakes, total)
  }

  Explanation {
    parts: parts.map(part => part.total),
    amounts: rounding.break_down(parts.map(part => part.exact), divisor),
  }
}

fn parts_by_company(books: Books, group_stakes: Stakes, total: Total) -> List<Part<Total>> {
  proved require group_stakes.owned.size == books.filings.size
  claim are_parts_of(result, books, group_stakes, total)

  sums = sum_by(books, group_stakes, total, (entry, _) => total.place.part_with(books.tree, entry))

  prove every key, sum in sums {
    key is some(part)
      and sum.value() == exact_sum(books, group_stakes, Total { ..total, place: part })
  } by {
    parts_open_as_they_were_summed(books, total)
  }

  // A company with no subsidiaries would be the only part of its own group, so skip that level.
  parents = Set.of(books.tree.members.map(member => member.parent))
  parts = sums.map((key, exact) => {
    part = key else panic("each entry of a place is in one of its parts")
    place: Place = if part is :group(top) and not parents.has(top) { :company(top) } else { part }
    Part { total: Total { ..total, place }, exact }
  })

  prove parts.sum(part => part.exact.value()) == sums.values().sum(sum => sum.value())
  prove if books.is_valid() {
    every part in parts {
      part.exact.value() == exact_sum(books, group_stakes, part.total)
    }
  } by {
    leaves_sum_as_groups(books, group_stakes, total)
  }

  parts.sorted_by(part => listing_order(part.total.place))
}

// Companies come in the tree's order, and then their eliminations.
table listing_order(place: Place) -> (Int, Int) {
  :group(company) or :company(company) => (0, company)
  :eliminations(parent)                => (1, parent)
  :eliminations_of(_, company)         => (2, company)
  :entry(entry)                        => (3, entry.line)
}

fn parts_by_account(books: Books, group_stakes: Stakes, total: Total) -> List<Part<Total>> {
  proved require group_stakes.owned.size == books.filings.size
  claim are_parts_of(result, books, group_stakes, total)

  sums = sum_by(books, group_stakes, total, (_, account) => copy account)

  prove sums.keys().sum(account => sum_at(sums, account)) == sums.values().sum(sum => sum.value())
  prove sums.keys().sorted().sum(account => sum_at(sums, account))
    == sums.values().sum(sum => sum.value())
  accounts = sums.keys().sorted()
  parts = accounts.map(account => Part { total: Total { ..total, account }, exact: sums[account] })
  prove every at in 0..accounts.size { parts[at].exact.value() == sum_at(sums, accounts[at]) }
  prove parts.sum(part => part.exact.value()) == accounts.sum(account => sum_at(sums, account))
  parts
}

fn parts_by_owner(books: Books, group_stakes: Stakes, total: Total) -> List<Part<Total>> {
  proved require group_stakes.owned.size == books.filings.size
  claim are_parts_of(result, books, group_stakes, total)

  kinds: List<Owners> = if total.owners is :all { [:group, :outside] } else { [total.owners] }
  proof owners_share_each_total(books, group_stakes, total)
  kinds.map(owners => whole_part(books, group_stakes, Total { ..total, owners }))
}

fn whole_part(books: Books, group_stakes: Stakes, total: Total) -> Part<Total> {
  proved require group_stakes.owned.size == books.filings.size
  claim result.total == total and result.exact.value() == exact_sum(books, group_stakes, total)

  sums = sum_by(books, group_stakes, total, (_, _) => true)
  Part { total, exact: sums.get(true) else Integer.from_int(0) }
}

// Adds up a total's entries exactly, with a sum for each key that `key_of` gives.
pub fn sum_by<K: Key + Copy + Owned>(
  books: Books,
  group_stakes: Stakes,
  total: Total,
  key_of: fn(Entry, Name) -> K,
) -> Map<K, Integer> {
  proved require group_stakes.owned.size == books.filings.size

  claim result.values().sum(sum => sum.value()) == exact_sum(books, group_stakes, total)
  claim every key, _ in result {
    any entry in places.all_entries(books) { has_key(books, total, key_of, key, entry) }
  }

  // A key's sum is that of any total which counts just the entries with that key.
  claim every key: K, part: Total {
    if part.owners == total.owners and every entry in places.all_entries(books) {
      part.counts(books, entry) == has_key(books, total, key_of, key, entry)
    } {
      sum_at(result, key) == exact_sum(books, group_stakes, part)
    }
  }

  weights = List.filled_by(books.filings.size, at => group_stakes.weight(at, total.owners))
  var sums = Map<K, Integer>()
  for company, filing in books.filings {
    spec before = places.entries_of_companies(books, company)

    invariant are_sums_of(sums, books, group_stakes, total, key_of, before)

    proof skip_company(sums, books, group_stakes, total, key_of, company)
    if not total.place.draws_on(books.tree, company) { continue }
    for index, line in filing.figures.lines {
      spec done = before + places.entries_of_lines(books, company, index)

      invariant are_sums_of(sums, books, group_stakes, total, key_of, done)

      proof skip_line(sums, books, group_stakes, total, key_of, company, index)
      if not total.selects(line) { continue }
      value = i128(line.amount.units) * filing.rate.units
      booked = Entry { company, line: index }
      spec at_first = sums
      if total.place.has(books.tree, booked) {
        add_to(edit sums, key_of(booked, line.account), value, weights[company])
      }

      proof add_entry(at_first, sums, books, group_stakes, total, key_of, done, booked)
      spec between = sums
      if places.elimination(books, company, index) is some(entry)
          and total.place.has(books.tree, entry) {
        add_to(edit sums, key_of(entry, line.account), -value, weights[entry.bearer()])
      }

      proof if places.opposite_entry(books, company, index) is some(entry) {
        add_entry(between, sums, books, group_stakes, total, key_of, done + [booked], entry)
      }
    }
  }

  proof sums_are_exact(sums, books, group_stakes, total, key_of)
  sums
}

fn add_to<K: Key + Copy + Owned>(edit sums: Map<K, Integer>, key: K, value: i128, weight: Integer) {
  claim has_added(sums, old sums, key, value * weight.value())

  edit sum = sums.get_or_insert(key, Integer.from_int(0))
  sum = sum.add(Integer.from_i128(value).mul(weight))
}

// **Drilling down.** Opening a part, in any way, gives just the amount that was shown for it.
pub proof fn a_part_opens_to_its_amount(
  books: Books,
  total: Total,
  split: SplitInMonth,
  at: Size,
  next_split: SplitInMonth,
) {
  require books.is_valid() and Stakes(books.tree) returns _

  claim if explain(books, total, split) returns first
      and at < first.parts.size
      and explain(books, first.parts[at], next_split) returns opened {
    opened.amounts.total.value() == first.amounts.parts[at].value()
  }
}

// **Internal trade.** A line adds its whole worth to each group that holds its company, unless
// that group holds its partner too. Then it adds nothing.
pub proof fn only_outside_dealings_count(
  books: Books,
  group_stakes: Stakes,
  top: Size,
  company: Size,
  index: Size,
) {
  require company < books.filings.size and index < books.lines(company).size
  require group_stakes.owned.size == books.filings.size and books.is_valid()

  spec line = books.lines(company)[index]
  spec is_internal = any at, member in books.tree.members {
    line.trade?.partner == member.name and books.tree.is_within(at, top)
  }

  claim places.entries_of_line(books, company, index)
      .sum(entry => Total { place: :group(top) }.takes(books, group_stakes, entry))
    == if books.tree.is_within(company, top) and not is_internal {
      line.amount.units * books.filings[company].rate.units * group_stakes.owned[0].value()
    } else {
      0
    }
}

// **Owners.** The group's owners and the outside owners together get the whole of any total.
pub proof fn owners_share_each_total(books: Books, group_stakes: Stakes, total: Total) {
  claim exact_sum(books, group_stakes, Total { ..total, owners: :group })
      + exact_sum(books, group_stakes, Total { ..total, owners: :outside })
    == exact_sum(books, group_stakes, Total { ..total, owners: :all })

  prove every entry in places.all_entries(books) {
    worth(books, group_stakes, :group, entry) + worth(books, group_stakes, :outside, entry)
      == worth(books, group_stakes, :all, entry)
  }
}

// **Tolerance.** No total's amount depends on it.
pub proof fn a_tolerance_changes_no_amount(
  one: Books,
  other: Books,
  group_stakes: Stakes,
  total: Total,
) {
  require one.differ_only_in_tolerance(other)

  claim exact_sum(one, group_stakes, total) == exact_sum(other, group_stakes, total)
  claim amount_of(one, group_stakes, total) == amount_of(other, group_stakes, total)

  places.entries_ignore_the_tolerance(one, other, one.filings.size)
}

// ## Terms for claims

// **Sums.** The total and each part are the rounded sums of their own entries, and before rounding,
// the parts make up the whole total.
pub spec fn explains(
  found: Explanation<Total>,
  books: Books,
  group_stakes: Stakes,
  total: Total,
) -> Bool {
  found.amounts.total.value() == amount_of(books, group_stakes, total)
    and if books.is_valid() {
      found.parts.sum(part => exact_sum(books, group_stakes, part))
          == exact_sum(books, group_stakes, total)
        and every at, part in found.parts {
          found.amounts.parts[at].value() == amount_of(books, group_stakes, part)
        }
    }
}

// Whether an entry is one of those that the total adds up.
pub spec fn Total.counts(self, books: Books, entry: Entry) -> Bool {
  places.line_of(books, entry) is some(line)
    and (if @account is some(account) { line.account == account })
    and (if @trade is some(trade) { line.trade == trade })
    and @place.holds(books.tree, entry)
}

// A line's amount, times its company's rate, times these owners' stake in whoever bears it.
pub spec fn worth(books: Books, group_stakes: Stakes, owners: Owners, entry: Entry) -> Int {
  opaque
  line = places.line_of(books, entry) else return 0
  value = line.amount.units * books.filings[entry.company].rate.units
  (if entry.eliminated_at is none { value } else { -value })
    * group_stakes.held_by(entry.bearer(), owners)
}

// What an entry adds to the total.
pub spec fn Total.takes(self, books: Books, group_stakes: Stakes, entry: Entry) -> Int {
  if @counts(books, entry) { worth(books, group_stakes, @owners, entry) } else { 0 }
}

// What a total comes to, before it's divided into the report's currency and rounded.
pub spec fn exact_sum(books: Books, group_stakes: Stakes, total: Total) -> Int {
  opaque
  places.all_entries(books).sum(entry => total.takes(books, group_stakes, entry))
}

// What a total comes to, in the smallest unit of the report's currency.
pub spec fn amount_of(books: Books, group_stakes: Stakes, total: Total) -> Int {
  divisor = books.rate.units * money.unit_size(books.query.currency) * group_stakes.owned[0].value()
  rounding.rounded(exact_sum(books, group_stakes, total), divisor)
}
