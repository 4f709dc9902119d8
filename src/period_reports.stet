// Turns a period's books into the replies that callers see.
import big { Integer }
import format
import time { YearMonth }
import ./explanations { Explanation, Split }
import ./money
import ./names { Name }
import ./period_flags { MonthFlag, PeriodFlags }
import ./period_handles
import ./period_totals { PeriodTotal }
import ./periods { Period }
import ./places { Entry }
import ./replies { Flags, Kind, Parts, Reply, Report, ShownFlag, ShownTotal }
import ./reports
import ./rounding
import ./unused { UnusedInPeriod }

pub fn report(period: Period, unused: UnusedInPeriod) -> Reply {
  group = period_totals.result_of_group(period)
  by_month = period_totals.explain(period, group, :month)
  :report(Report {
    currency: period.question.currency,
    total: show(period, group, by_month.amounts.total),
    by_account: page_of_parts(period, period_totals.explain(period, group, :account), 0),
    by_owner: page_of_parts(period, period_totals.explain(period, group, :owner), 0),
    by_month: page_of_parts(period, by_month, 0),
    flagged: page_of_flags(period, PeriodFlags(period, reports.page_size), 0),
    unused: replies.ShownUnused {
      count: unused.count,
      companies: unused.companies.map(each => :in_period(each)),
    },
  })
}

// The whole of a list that's sent a page at a time.
pub type Listing =
  | parts(Frozen<Period>, PeriodTotal, Split, Explanation<PeriodTotal>)
  | flags(Frozen<Period>, PeriodFlags)

pub fn list_parts(period: Frozen<Period>, total: PeriodTotal, split: Split) -> Listing {
  :parts(period, total, split, period_totals.explain(period, total, split))
}

pub fn list_flags(period: Frozen<Period>) -> Listing { :flags(period, PeriodFlags(period)) }

pub fn Listing.page_at(self, offset: Size) -> Reply {
  match self {
    :parts(period, total, split, explanation) =>
      expansion(period, total, split, explanation, offset)
    :flags(period, found) => :flags(page_of_flags(period, found, offset))
  }
}

fn expansion(
  period: Period,
  total: PeriodTotal,
  split: Split,
  explanation: Explanation<PeriodTotal>,
  offset: Size,
) -> Reply {
  currency = period.question.currency
  shown = show(period, total, explanation.amounts.total)
  if split is :company and entry_of(period, total) is some((at, entry)) {
    source = reports.source_of(period.books[at], entry)
    return :source(replies.Sourced { currency, total: shown, source })
  }

  parts = page_of_parts(period, explanation, offset)
  :parts(replies.Expanded { currency, total: shown, page: format.Flat(parts) })
}

fn page_of_parts(period: Period, explanation: Explanation<PeriodTotal>, offset: Size) -> Parts {
  // Each part is sent with its own amount and its own handle.
  claim every at, shown in result.parts {
    offset + at < explanation.parts.size
      and shown.amount == amount_text(period, explanation.amounts.parts[offset + at])
      and shown.handle == period_handles.write(period, explanation.parts[offset + at])
  }

  claim result.parts.size == max(min(explanation.parts.size - offset, 1_000), 0)
  claim result.next
    == if offset + 1_000 < explanation.parts.size { some(offset + 1_000) } else { none }
  claim result.rounding == amount_text(period, explanation.amounts.rounding)

  Explanation { parts, amounts } = explanation
  (shown, next) = reports.page(parts.size, offset, at => show(period, parts[at], amounts.parts[at]))
  Parts { parts: shown, rounding: amount_text(period, amounts.rounding), next }
}

fn page_of_flags(period: Period, found: PeriodFlags, offset: Size) -> Flags {
  (shown, next) = reports.page(found.count, offset, at => show_flag(period, found, found.flags[at]))
  tolerance = reports.show_tolerance(period.books[0])  // Every month has the same one.
  Flags { count: found.count, tolerance, flags: shown, next }
}

fn show_flag(period: Period, found: PeriodFlags, flag: MonthFlag) -> ShownFlag {
  books = period.books[flag.at]
  shown = reports.show_flag(books, flag.flag, (side, amount) => {
    total = PeriodTotal {
      place: :company(books.name(side.company)),
      months: period_totals.only_month(flag.at),
      trade: side.trade,
    }

    show(period, total, amount)
  })

  ShownFlag { ..shown, month: books.query.month, clears: found.clears(period, flag) }
}

fn show(period: Period, total: PeriodTotal, amount: Integer) -> ShownTotal {
  (kind, at, company, line): (Kind, Name?, Name?, Size?) = match total.place {
    :group(top) => (:group, none, top, none)
    :company(only) => (:company, none, only, none)
    :eliminations(parent) => (:eliminations, parent, none, none)
    :eliminations_of(parent, only) => (:eliminations, parent, only, none)
    :entry(entry) => {
      entry_kind: Kind = if entry.eliminated_at is none { :line } else { :elimination }
      (entry_kind, entry.eliminated_at, entry.company, entry.line)
    }
  }

  ShownTotal {
    kind,
    at,
    company,
    line,
    account: account_of(period, total),
    trade: total.trade,
    owners: if total.owners is :all { none } else { total.owners },
    months: months_of(period, total),
    amount: amount_text(period, amount),
    handle: period_handles.write(period, total),
  }
}

fn account_of(period: Period, total: PeriodTotal) -> Name? {
  (at, entry) = entry_of(period, total) else return total.account
  period.books[at].lines(entry.company)[entry.line].account
}

// If the total is one line or one elimination, returns its month's position and its entry there.
fn entry_of(period: Period, total: PeriodTotal) -> (Size, Entry)? {
  :entry(named) = total.place else return none
  at = period.position(named.month) else panic("an entry is in one of the months")
  some(:entry(entry)) = total.place.place_in(period.books[at]) else panic("its month has it")
  (at, entry)
}

fn months_of(period: Period, total: PeriodTotal) -> List<YearMonth> {
  var months = List<YearMonth>()
  for at, books in period.books {
    if total.months[at] { months.push(books.query.month) }
  }

  months
}

fn amount_text(period: Period, amount: Integer) -> Text {
  rounding.decimal_text(amount, money.places(period.question.currency))
}
