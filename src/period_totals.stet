// Works out a total over several months, and the parts behind it. Each month is added up from its
// own books, and nothing is rounded until the months have been added together.
import big { Integer }
import ./books { Books }
import ./figures { Trade }
import ./named_places { NamedPlace }
import ./names { Name }
import ./periods { max_months, Period }
import ./places { Entry }
import ./rounding { Breakdown }
import ./scales { Scales }
import ./stakes { Owners }
import ./totals { Split, Total }

// Says which of a period's months a total covers, by their positions.
pub type Months = [Bool; max_months]

pub fn months_where(period: Period, is_covered: fn(Size) -> Bool) -> Months {
  var months = [false; max_months]
  for at in 0..period.books.size { months[at] = is_covered(at) }

  months
}

pub fn only_month(at: Size) -> Months {
  var months = [false; max_months]
  months[at] = true
  months
}

// Says which amounts a total adds up, as a Total does for one month.
pub data PeriodTotal {
  place: NamedPlace,
  months: Months,
  account: Name? = none,
  trade: Trade? = none,
  owners: Owners = :all,
}

pub fn result_of_group(period: Period) -> PeriodTotal {
  PeriodTotal { place: :group(period.question.company), months: months_where(period, _ => true) }
}

// What the total takes from one month, or none if it takes nothing.
pub fn PeriodTotal.in_month(self, period: Period, at: Size) -> Total? {
  if not @months[at] { return none }
  place = try @place.place_in(period.books[at])
  Total { place, account: @account, trade: @trade, owners: @owners }
}

// The ways to open a period's total.
pub type PeriodSplit = company | account | owner | month

// The same way of opening a total from a report on one month, if there is one.
pub fn PeriodSplit.for_a_month(self) -> Split? {
  match self {
    :company => :company
    :account => :account
    :owner => :owner
    :month => none
  }
}

// `amounts.parts` has the amount of each of `parts`.
pub data Explanation { parts: List<PeriodTotal>, amounts: Breakdown }
  where parts.size == amounts.parts.size

pub fn explain(period: Period, total: PeriodTotal, split: PeriodSplit) -> Explanation {
  common = Scales(period)
  parts = match split {
    :company => parts_by_company(period, common, total)
    :account => parts_by_account(period, common, total)
    :owner => parts_by_owner(period, common, total)
    :month => parts_by_month(period, common, total)
  }

  // There may be millions of accounts, so the parts are moved and not copied.
  var part_totals = List<PeriodTotal>(), exact_parts = List<Integer>()
  for Part { total: part_total, exact } in take parts {
    part_totals.push(part_total)
    exact_parts.push(exact)
  }

  Explanation { parts: part_totals, amounts: rounding.break_down(exact_parts, common.divisor) }
}

data Part { total: PeriodTotal, exact: Integer }

fn parts_by_company(period: Period, common: Scales, total: PeriodTotal) -> List<Part> {
  sums = sum_by(period, common, total, (books, entry, _) => total.place.part_with(books, entry))
  parents = parents_in(period)
  sums
    .map((key, exact) => {
      place = key else panic("each entry of a place is in one of its parts")
      Part { total: part_at(period, parents, total, place), exact }
    })
    .sorted_by(part => listing_order(period, total.place, part.total.place))
}

// Each company that has subsidiaries, with the position of a month in which it has.
fn parents_in(period: Period) -> Set<(Size, Name)> {
  var parents = Set<(Size, Name)>()
  for at, books in period.books {
    for member in books.tree.members { parents.add((at, books.name(member.parent))) }
  }

  parents
}

// Narrows a total to one of the parts of its place, and to the months in which that's a part of it.
fn part_at(
  period: Period,
  parents: Set<(Size, Name)>,
  total: PeriodTotal,
  place: NamedPlace,
) -> PeriodTotal {
  match (total.place, place) {
    (:group(top), :group(subsidiary)) => {
      months = months_where(period, at => {
        total.months[at] and named_places.is_directly_under(period.books[at], subsidiary, top)
      })

      // A company with no subsidiaries would be the only part of its own group, so skip that level.
      is_parent = months_where(period, at => months[at] and parents.has((at, subsidiary))).has(true)
      PeriodTotal { ..total, months, place: if is_parent { place } else { :company(subsidiary) } }
    }
    (_, :entry(entry)) => PeriodTotal {
      ..total,
      place,
      months: months_where(period, at => period.month(at) == entry.month),
    }
    else => PeriodTotal { ..total, place }
  }
}

// Companies come in byte order, between a group's own company and its eliminations. Entries come by
// month and then by number.
fn listing_order(period: Period, whole: NamedPlace, part: NamedPlace) -> (Int, Str, Int) {
  match part {
    :company(company) if whole == :group(company) => (0, "", 0)
    :group(company) | :company(company) | :eliminations_of(_, company) => (1, company, 0)
    :eliminations(_) => (2, "", 0)
    :entry(entry) => (period.month(0).months_until(entry.month), "", entry.line)
  }
}

fn parts_by_account(period: Period, common: Scales, total: PeriodTotal) -> List<Part> {
  sums = sum_by(period, common, total, (_, _, account) => copy account)
  var parts = List<Part>()
  for (account, exact) in take sums.into_list().sorted_by(sum => sum.0[..]) {
    parts.push(Part { total: PeriodTotal { ..total, account }, exact })
  }

  parts
}

fn parts_by_owner(period: Period, common: Scales, total: PeriodTotal) -> List<Part> {
  kinds: List<Owners> = if total.owners is :all { [:group, :outside] } else { [total.owners] }
  kinds.map(owners => whole_part(period, common, PeriodTotal { ..total, owners }))
}

fn parts_by_month(period: Period, common: Scales, total: PeriodTotal) -> List<Part> {
  var parts = List<Part>()
  for at in 0..period.books.size {
    if not total.months[at] { continue }
    parts.push(whole_part(period, common, PeriodTotal { ..total, months: only_month(at) }))
  }

  parts
}

fn whole_part(period: Period, common: Scales, total: PeriodTotal) -> Part {
  sums = sum_by(period, common, total, (_, _, _) => true)
  Part { total, exact: sums.get(true) else Integer.from_int(0) }
}

// Adds up a total's entries exactly, with a sum for each key that `key_of` gives.
fn sum_by<K: Key + Copy + Owned>(
  period: Period,
  common: Scales,
  total: PeriodTotal,
  key_of: fn(Books, Entry, Name) -> K,
) -> Map<K, Integer> {
  var sums = Map<K, Integer>()
  for at, month_books in period.books {
    month_total = total.in_month(period, at) else continue
    scale = common.months[at]
    month_sums = totals.sum_by(
      month_books,
      scale.stakes,
      month_total,
      (entry, account) => key_of(month_books, entry, account),
    )
    add_scaled(edit sums, month_sums, scale.factor)
  }

  sums
}

fn add_scaled<K: Key + Copy + Owned>(
  edit sums: Map<K, Integer>,
  more: Map<K, Integer>,
  factor: Integer,
) {
  for key, exact in more {
    edit sum = sums.get_or_insert(key, Integer.from_int(0))
    sum = sum.add(exact.mul(factor))
  }
}
