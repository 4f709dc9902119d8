// A report's scope is one month's books, or a period's. This is all that their replies do
// differently, and reports.stet has the rest.
import time { YearMonth }
import ./books { Books }
import ./explanations { Explanation, Split }
import ./figures { Trade }
import ./handles
import ./named_places { NamedPlace }
import ./names { Name }
import ./period_flags { PeriodFlags }
import ./period_handles
import ./period_totals { PeriodTotal }
import ./periods { Period }
import ./places { Entry }
import ./stakes { Owners }
import ./totals { SplitInMonth, Total }
import ./trades { Flag, Side }

// What a reply says that a total adds up.
pub data Label {
  place: NamedPlace,
  account: Name?,
  trade: Trade?,
  owners: Owners,
  months: List<YearMonth>?,
}

// A flag, with the position of its month.
pub data PlacedFlag { at: Size, flag: read Flag, clears: Bool? }

// A month is known by its position in the scope, so a single month is at 0.
pub trait Scope: Copy + Owned {
  type Total: Copy + Owned
  type Flags: Copy + Owned

  // Whether a report has `by_month`, and each flag has its `month`.
  const shows_months: Bool

  books_at(self, at: Size) -> read Books uses nothing

  result_of_group(self) -> Self.Total uses nothing
  explain(self, total: Self.Total, split: Split) -> Explanation<Self.Total> uses nothing
  label(self, total: Self.Total) -> Label uses nothing
  handle(self, total: Self.Total) -> Text uses nothing

  // If the total is one line or one elimination, returns its month's position and its entry there.
  entry_of(self, total: Self.Total) -> (Size, Entry)? uses nothing

  // Returns the flags and their count. If there's a `max_kept`, those after it may only be counted.
  find_flags(self, max_kept: Size?) -> (Self.Flags, Size) uses nothing
  flag_at(self, flags: Self.Flags, index: Size) -> PlacedFlag uses nothing
  total_of_side(self, at: Size, side: Side) -> Self.Total uses nothing
}

pub Books is Scope {
  Total = Total
  Flags = List<Flag>
  shows_months = false

  fn books_at(self, _at: Size) -> read Books { self }

  fn result_of_group(self) -> Total { totals.result_of_group }

  fn explain(self, total: Total, split: Split) -> Explanation<Total> {
    totals.explain(self, total, SplitInMonth(split))
  }

  fn label(self, total: Total) -> Label {
    Total { place, account, trade, owners } = total
    Label { place: named_places.name_of(self, place), account, trade, owners, months: none }
  }

  fn handle(self, total: Total) -> Text { handles.write(self, total) }

  fn entry_of(self, total: Total) -> (Size, Entry)? {
    if total.place is :entry(entry) { (0, entry) } else { none }
  }

  fn find_flags(self, _max_kept: Size?) -> (List<Flag>, Size) {
    found = trades.flags(self)
    count = found.size
    (found, count)
  }

  fn flag_at(self, flags: List<Flag>, index: Size) -> PlacedFlag {
    PlacedFlag { at: 0, flag: flags[index], clears: none }
  }

  fn total_of_side(self, _at: Size, side: Side) -> Total {
    Total { place: :company(side.company), trade: side.trade }
  }
}

pub Period is Scope {
  Total = PeriodTotal
  Flags = PeriodFlags
  shows_months = true

  fn books_at(self, at: Size) -> read Books { @books[at] }

  fn result_of_group(self) -> PeriodTotal { period_totals.result_of_group(self) }

  fn explain(self, total: PeriodTotal, split: Split) -> Explanation<PeriodTotal> {
    period_totals.explain(self, total, split)
  }

  fn label(self, total: PeriodTotal) -> Label {
    var months = List<YearMonth>()
    for at, books in @books {
      if total.months[at] { months.push(books.query.month) }
    }

    PeriodTotal { place, account, trade, owners, .. } = total
    Label { place, account, trade, owners, months }
  }

  fn handle(self, total: PeriodTotal) -> Text { period_handles.write(self, total) }

  fn entry_of(self, total: PeriodTotal) -> (Size, Entry)? {
    :entry(named) = total.place else return none
    at = @position(named.month) else panic("an entry is in one of the months")
    some(:entry(entry)) = total.place.place_in(@books[at]) else panic("its month has it")
    (at, entry)
  }

  fn find_flags(self, max_kept: Size?) -> (PeriodFlags, Size) {
    found = PeriodFlags(self, max_kept)
    count = found.count
    (found, count)
  }

  fn flag_at(self, flags: PeriodFlags, index: Size) -> PlacedFlag {
    found = flags.flags[index]
    PlacedFlag { at: found.at, flag: found.flag, clears: flags.clears(self, found) }
  }

  fn total_of_side(self, at: Size, side: Side) -> PeriodTotal {
    PeriodTotal {
      place: :company(@books[at].name(side.company)),
      months: period_totals.only_month(at),
      trade: side.trade,
    }
  }
}
