// Works out a total over several months, and the parts behind it. Each month is added up from its
// own books, and nothing is rounded until the months have been added together.
part proofs/period_totals

import big { Integer }
import ./books { Books }
import ./explanations { Explanation, Part, Split }
import ./figures { Trade }
import ./named_places { NamedPlace }
import ./names { Name }
import ./periods { Period }
import ./places { Entry }
import ./rounding
import ./scales { Scales }
import ./stakes { Owners }
import ./state { State }
import ./totals { sum_at, Total }
import ./questions { max_months }

// Says which of a period's months a total covers, by their positions.
pub type Months = [Bool; max_months]

pub fn months_where(period: Period, is_covered: fn(Size) -> Bool) -> Months {
  claim every at in 0..max_months { result[at] == (at < period.books.size and is_covered(at)) }

  var months = [false; max_months]
  for at in 0..period.books.size { months[at] = is_covered(at) }

  months
}

pub fn only_month(at: Size) -> Months {
  var months = [false; max_months]
  months[at] = true
  months
}

// Says which amounts a total adds up, as a Total does for one month.
pub data PeriodTotal {
  place: NamedPlace,
  months: Months,
  account: Name? = none,
  trade: Trade? = none,
  owners: Owners = :all,
}

pub fn result_of_group(period: Period) -> PeriodTotal {
  PeriodTotal { place: :group(period.question.company), months: months_where(period, _ => true) }
}

// What the total takes from one month, or none if it takes nothing.
pub fn PeriodTotal.in_month(self, period: Period, at: Size) -> Total? {
  if not @months[at] { return none }
  place = try @place.place_in(period.books[at])
  Total { place, account: @account, trade: @trade, owners: @owners }
}

pub fn explain(period: Period, total: PeriodTotal, split: Split) -> Explanation<PeriodTotal> {
  claim if Scales(period) returns scaled { explains(result, period, scaled, total) }

  common = Scales(period)
  parts = match split {
    :company => parts_by_company(period, common, total)
    :account => parts_by_account(period, common, total)
    :owner => parts_by_owner(period, common, total)
    :month => parts_by_month(period, common, total)
  }

  // There may be millions of accounts, so the parts are moved and not copied.
  var part_totals = List<PeriodTotal>(), exact_parts = List<Integer>()
  spec all_parts = parts
  for done, Part { total: part_total, exact } in take parts {
    invariant identical(part_totals, all_parts[..done].map(part => part.total))
    invariant identical(exact_parts, all_parts[..done].map(part => part.exact))

    part_totals.push(part_total)
    exact_parts.push(exact)
  }

  prove exact_parts.sum(exact => exact.value()) == exact_sum(period, common, total)

  Explanation { parts: part_totals, amounts: rounding.break_down(exact_parts, common.divisor) }
}

fn parts_by_company(period: Period, common: Scales, total: PeriodTotal) -> List<Part<PeriodTotal>> {
  proved require common.fit(period)
  claim are_parts_of(result, period, common, total)

  sums = sum_by(period, common, total, (books, entry, _) => total.place.part_with(books, entry))
  parents = parents_in(period)
  prove every key, _ in sums {
    if key is some(place) { place.could_be_part_of(total.place) }
  }

  parts = sums.map((key, exact) => {
    place = key else panic("each entry of a place is in one of its parts")
    part = part_at(period, parents, total, place)
    proof if period.is_valid() { a_part_has_just_its_entries(period, total, place, part) }
    prove if period.is_valid() { exact.value() == exact_sum(period, common, part) }
    Part { total: part, exact }
  })

  prove parts.sum(part => part.exact.value()) == sums.values().sum(sum => sum.value())
  prove if period.is_valid() {
    every part in parts { part.exact.value() == exact_sum(period, common, part.total) }
  }

  parts.sorted_by(part => listing_order(period, total.place, part.total.place))
}

// Each company that has subsidiaries, with the position of a month in which it has.
fn parents_in(period: Period) -> Set<(Size, Name)> {
  claim has_every_parent(result, period)

  var parents = Set<(Size, Name)>()
  for at, books in period.books {
    for member in books.tree.members { parents.add((at, books.name(member.parent))) }
  }

  parents
}

// Narrows a total to one of the parts of its place, and to the months in which that's a part of it.
fn part_at(
  period: Period,
  parents: Set<(Size, Name)>,
  total: PeriodTotal,
  place: NamedPlace,
) -> PeriodTotal {
  claim if has_every_parent(parents, period) { is_part_at(result, period, total, place) }

  match (total.place, place) {
    (:group(top), :group(subsidiary)) => {
      months = months_where(period, at => {
        total.months[at] and named_places.is_directly_under(period.books[at], subsidiary, top)
      })

      // A company with no subsidiaries would be the only part of its own group, so skip that level.
      is_parent = months_where(period, at => months[at] and parents.has((at, subsidiary))).has(true)
      PeriodTotal { ..total, months, place: if is_parent { place } else { :company(subsidiary) } }
    }
    (_, :entry(entry)) => PeriodTotal {
      ..total,
      place,
      months: months_where(period, at => total.months[at] and period.month(at) == entry.month),
    }
    else => PeriodTotal { ..total, place }
  }
}

// Companies come in byte order, between a group's own company and its eliminations. Entries come by
// month and then by number.
fn listing_order(period: Period, whole: NamedPlace, part: NamedPlace) -> (Int, Str, Int) {
  match part {
    :company(company) if whole == :group(company) => (0, "", 0)
    :group(company) | :company(company) | :eliminations_of(_, company) => (1, company, 0)
    :eliminations(_) => (2, "", 0)
    :entry(entry) => (period.month(0).months_until(entry.month), "", entry.line)
  }
}

fn parts_by_account(period: Period, common: Scales, total: PeriodTotal) -> List<Part<PeriodTotal>> {
  proved require common.fit(period)
  claim are_parts_of(result, period, common, total)

  sums = sum_by(period, common, total, (_, _, account) => copy account)
  prove every account, sum in sums {
    sum.value() == exact_sum(period, common, PeriodTotal { ..total, account })
  } by {
    prove is_part_for(period, total, (_, _, name) => copy name, account, PeriodTotal {
      ..total,
      account,
    })
  }

  sorted = sums.into_list().sorted_by(sum => sum.0[..])
  spec all_sums = sorted
  prove all_sums.sum(sum => sum.1.value()) == exact_sum(period, common, total)
  prove every (account, sum) in all_sums {
    sum.value() == exact_sum(period, common, PeriodTotal { ..total, account })
  }

  var parts = List<Part<PeriodTotal>>()
  for done, (account, exact) in take sorted {
    invariant parts.sum(part => part.exact.value()) == all_sums[..done].sum(sum => sum.1.value())
    invariant every part in parts { part.exact.value() == exact_sum(period, common, part.total) }

    parts.push(Part { total: PeriodTotal { ..total, account }, exact })
  }

  parts
}

fn parts_by_owner(period: Period, common: Scales, total: PeriodTotal) -> List<Part<PeriodTotal>> {
  proved require common.fit(period)
  claim are_parts_of(result, period, common, total)

  kinds: List<Owners> = if total.owners is :all { [:group, :outside] } else { [total.owners] }
  proof owners_share_each_total(period, common, total)
  kinds.map(owners => whole_part(period, common, PeriodTotal { ..total, owners }))
}

fn parts_by_month(period: Period, common: Scales, total: PeriodTotal) -> List<Part<PeriodTotal>> {
  proved require common.fit(period)
  claim are_parts_of(result, period, common, total)

  var parts = List<Part<PeriodTotal>>()
  for at in 0..period.books.size {
    invariant parts.sum(part => part.exact.value()) == sum_before(period, common, total, at)
    invariant every part in parts { part.exact.value() == exact_sum(period, common, part.total) }

    if not total.months[at] { continue }
    proof a_month_has_its_own_sum(period, common, total, at)
    parts.push(whole_part(period, common, PeriodTotal { ..total, months: only_month(at) }))
  }

  parts
}

fn whole_part(period: Period, common: Scales, total: PeriodTotal) -> Part<PeriodTotal> {
  proved require common.fit(period)
  claim result.total == total and result.exact.value() == exact_sum(period, common, total)

  sums = sum_by(period, common, total, (_, _, _) => true)
  Part { total, exact: sums.get(true) else Integer.from_int(0) }
}

// Adds up a total's entries exactly, with a sum for each key that `key_of` gives.
fn sum_by<K: Key + Copy + Owned>(
  period: Period,
  common: Scales,
  total: PeriodTotal,
  key_of: fn(Books, Entry, Name) -> K,
) -> Map<K, Integer> {
  proved require common.fit(period)

  claim result.values().sum(sum => sum.value()) == exact_sum(period, common, total)
  claim every key: K {
    if result.has(key) { is_used(period, total, key_of, key) }
  }

  // A key's sum is that of any total which counts just the entries with that key.
  claim every key: K, part: PeriodTotal {
    if is_part_for(period, total, key_of, key, part) {
      sum_at(result, key) == exact_sum(period, common, part)
    }
  }

  var sums = Map<K, Integer>()
  for at, month_books in period.books {
    invariant sums.values().sum(sum => sum.value()) == sum_before(period, common, total, at)

    invariant every key: K, part: PeriodTotal {
      if is_part_for(period, total, key_of, key, part) {
        sum_at(sums, key) == sum_before(period, common, part, at)
      }
    }

    proof skip_month(period, common, total, key_of, at)
    month_total = total.in_month(period, at) else continue
    scale = common.months[at]
    month_sums = totals.sum_by(
      month_books,
      scale.stakes,
      month_total,
      (entry, account) => key_of(month_books, entry, account),
    )
    prove every key: K {
      if month_sums.has(key) { is_used(period, total, key_of, key) }
    }

    prove every key: K, part: PeriodTotal {
      if is_part_for(period, total, key_of, key, part) {
        sum_at(month_sums, key) == month_sum(period, common, part, at)
      }
    } by {
      prove every entry in places.all_entries(month_books) {
        part.counts(period, at, entry) == has_key(period, total, key_of, key, at, entry)
      }
    }

    add_scaled(edit sums, month_sums, scale.factor)
  }

  sums
}

fn add_scaled<K: Key + Copy + Owned>(
  edit sums: Map<K, Integer>,
  more: Map<K, Integer>,
  factor: Integer,
) {
  claim sums.values().sum(sum => sum.value())
    == (old sums).values().sum(sum => sum.value())
      + more.values().sum(sum => sum.value()) * factor.value()
  claim every key: K { sums.has(key) == ((old sums).has(key) or more.has(key)) }
  claim every key: K {
    sum_at(sums, key) == sum_at(old sums, key) + sum_at(more, key) * factor.value()
  }

  for key, exact in more {
    edit sum = sums.get_or_insert(key, Integer.from_int(0))
    sum = sum.add(exact.mul(factor))
  }
}

// **Months.** Before rounding, a period's result is the sum of the results that reports on its
// months would give, for any account and any kind of owner.
pub proof fn a_period_is_the_sum_of_its_months(
  state: State,
  period: Period,
  common: Scales,
  account: Name?,
  owners: Owners,
) {
  require period.is_from(state, none) and period.is_valid() and common.fit(period)

  spec whole = PeriodTotal { ..result_of_group(period), account, owners }
  spec monthly = Total { ..totals.result_of_group, account, owners }

  claim exact_sum(period, common, whole)
    == range_list(0, period.books.size).sum(at => scaled_sum(period, common, monthly, at))

  months_add_up(period, common, whole, monthly, period.books.size)
}

// **Drilling down.** Opening a part, in any way, gives just the amount that was shown for it.
pub proof fn a_part_opens_to_its_amount(
  period: Period,
  total: PeriodTotal,
  split: Split,
  at: Size,
  next_split: Split,
) {
  require period.is_valid() and Scales(period) returns _

  claim if explain(period, total, split) returns first
      and at < first.parts.size
      and explain(period, first.parts[at], next_split) returns opened {
    opened.amounts.total.value() == first.amounts.parts[at].value()
  }
}

// **Owners.** The group's owners and the outside owners together get the whole of any total.
pub proof fn owners_share_each_total(period: Period, common: Scales, total: PeriodTotal) {
  require common.fit(period)

  claim exact_sum(period, common, PeriodTotal { ..total, owners: :group })
      + exact_sum(period, common, PeriodTotal { ..total, owners: :outside })
    == exact_sum(period, common, PeriodTotal { ..total, owners: :all })

  owners_share_each_month(period, common, total, period.books.size)
}

// ## Terms for claims

// **Sums.** The total and each part are rounded once from their own exact sums, and before
// rounding, the parts make up the whole total.
pub spec fn explains(
  found: Explanation<PeriodTotal>,
  period: Period,
  common: Scales,
  total: PeriodTotal,
) -> Bool {
  found.amounts.total.value() == amount_of(period, common, total)
    and if period.is_valid() {
      found.parts.sum(part => exact_sum(period, common, part)) == exact_sum(period, common, total)
        and every at, part in found.parts {
          found.amounts.parts[at].value() == amount_of(period, common, part)
        }
    }
}

// Whether an entry of one month is one of those that the total adds up.
spec fn PeriodTotal.counts(self, period: Period, at: Int, entry: Entry) -> Bool {
  0 <= at < period.books.size
    and @in_month(period, at) is some(own)
    and own.counts(period.books[at], entry)
}

// What a total takes from one month, on that month's own scale.
spec fn month_sum(period: Period, common: Scales, total: PeriodTotal, at: Int) -> Int {
  opaque
  books = period.books.get(at) else return 0
  scale = common.months.get(at) else return 0
  own = total.in_month(period, at) else return 0
  totals.exact_sum(books, scale.stakes, own)
}

// What one month's total comes to, over the common divisor.
spec fn scaled_sum(period: Period, common: Scales, total: Total, at: Int) -> Int {
  books = period.books.get(at) else return 0
  scale = common.months.get(at) else return 0
  totals.exact_sum(books, scale.stakes, total) * scale.factor.value()
}

// What a total takes from the months before `end`, over the common divisor.
spec fn sum_before(period: Period, common: Scales, total: PeriodTotal, end: Int) -> Int {
  scale = common.months.get(end - 1) else return 0
  sum_before(period, common, total, end - 1)
    + month_sum(period, common, total, end - 1) * scale.factor.value()
}

pub spec fn exact_sum(period: Period, common: Scales, total: PeriodTotal) -> Int {
  sum_before(period, common, total, period.books.size)
}

// What a total comes to, in the smallest unit of the report's currency.
pub spec fn amount_of(period: Period, common: Scales, total: PeriodTotal) -> Int {
  rounding.rounded(exact_sum(period, common, total), common.divisor.value())
}
