// Turns a group's books into the replies that callers see.
import big { Integer }
import format
import ./books { Books }
import ./explanations { Explanation, Split }
import ./handles
import ./money
import ./names { Name }
import ./period_reports
import ./places { Entry }
import ./replies { Flags, Kind, Parts, Reply, Report, ShownFlag, ShownSide, ShownTotal, Source }
import ./rounding
import ./stakes { Stakes }
import ./totals { result_of_group, SplitInMonth, Total }
import ./trades { Flag, Side }
import ./unused { Unused }

pub const page_size = 1_000

pub fn report(books: Books, unused: Unused) -> Reply {
  by_account = totals.explain(books, result_of_group, :account)
  :report(Report {
    currency: books.query.currency,
    total: show(books, result_of_group, by_account.amounts.total),
    by_account: page_of_parts(books, by_account, 0),
    by_owner: page_of_parts(books, totals.explain(books, result_of_group, :owner), 0),
    flagged: page_of_flags(books, trades.flags(books), 0),
    unused: replies.ShownUnused {
      count: unused.count,
      companies: unused.companies.map(company => :in_month(company)),
    },
  })
}

// The whole of a list that's sent a page at a time.
pub type Listing =
  | parts(Books, Total, Split, Explanation<Total>)
  | flags(Books, List<Flag>)
  | of_period(period_reports.Listing)

pub fn list_parts(books: Books, total: Total, split: SplitInMonth) -> Listing {
  :parts(books, total, split, totals.explain(books, total, split))
}

pub fn list_flags(books: Books) -> Listing { :flags(books, trades.flags(books)) }

pub fn Listing.page_at(self, offset: Size) -> Reply {
  match self {
    :parts(books, total, split, explanation) => expansion(books, total, split, explanation, offset)
    :flags(books, flags) => :flags(page_of_flags(books, flags, offset))
    :of_period(listing) => listing.page_at(offset)
  }
}

fn expansion(
  books: Books,
  total: Total,
  split: Split,
  explanation: Explanation<Total>,
  offset: Size,
) -> Reply {
  currency = books.query.currency
  shown = show(books, total, explanation.amounts.total)
  if total.place is :entry(entry) and split is :company {
    return :source(replies.Sourced { currency, total: shown, source: source_of(books, entry) })
  }

  parts = page_of_parts(books, explanation, offset)
  :parts(replies.Expanded { currency, total: shown, page: format.Flat(parts) })
}

// Shows one page of `count` items, and returns the next page's offset if there is one.
pub fn page<T: Owned>(count: Size, offset: Size, show_item: fn(Size) -> T) -> (List<T>, Size?) {
  // **Pages.** Following `next` skips no item, repeats none, and stops at the last.
  claim result.0.size == max(min(count - offset, 1_000), 0)
  claim result.1 == if offset + 1_000 < count { some(offset + result.0.size) } else { none }

  end = min(offset + page_size, count)
  var shown = List<T>()
  for at in offset..end { shown.push(show_item(at)) }

  (shown, if end < count { end } else { none })
}

fn page_of_parts(books: Books, explanation: Explanation<Total>, offset: Size) -> Parts {
  // Each part is sent with its own amount and its own handle.
  claim every at, shown in result.parts {
    offset + at < explanation.parts.size
      and shown.amount == amount_text(books, explanation.amounts.parts[offset + at])
      and shown.handle == handles.write(books, explanation.parts[offset + at])
  }

  claim result.parts.size == max(min(explanation.parts.size - offset, 1_000), 0)
  claim result.next
    == if offset + 1_000 < explanation.parts.size { some(offset + 1_000) } else { none }
  claim result.rounding == amount_text(books, explanation.amounts.rounding)

  Explanation { parts, amounts } = explanation
  (shown, next) = page(parts.size, offset, at => show(books, parts[at], amounts.parts[at]))
  Parts { parts: shown, rounding: amount_text(books, amounts.rounding), next }
}

fn page_of_flags(books: Books, flags: [Flag], offset: Size) -> Flags {
  (shown, next) = page(flags.size, offset, at => {
    show_flag(books, flags[at], (side, amount) => {
      show(books, Total { place: :company(side.company), trade: side.trade }, amount)
    })
  })

  Flags { count: flags.size, tolerance: show_tolerance(books), flags: shown, next }
}

pub fn show_tolerance(books: Books) -> Text? {
  if books.tolerance == 0 { none } else { books.tolerance.text() }
}

pub fn show_flag(
  books: Books,
  flag: Flag,
  show_total: fn(Side, Integer) -> ShownTotal,
) -> ShownFlag {
  (reason, sides): (trades.Reason, List<Side>) = match flag {
    :mismatch(one, other) => (:mismatch, [one, other])
    :one_sided(side) => (:one_sided, [side])
    :unknown_partner(side) => (:unknown_partner, [side])
  }

  amounts = rounding.break_down(sides.map(side => side.value()), books.unit_value())
  ShownFlag {
    reason,
    difference: amount_text(books, amounts.total),
    sides: List.filled_by(
      sides.size,
      at => show_side(books, sides[at], show_total(sides[at], amounts.parts[at])),
    ),
    rounding: amount_text(books, amounts.rounding),
  }
}

fn show_side(books: Books, side: Side, take total: ShownTotal) -> ShownSide {
  currency = books.filings[side.company].figures.currency
  ShownSide {
    booked: rounding.decimal_text(Integer.from_i128(side.units), money.places(currency)),
    currency,
    total,
  }
}

fn show(books: Books, total: Total, amount: Integer) -> ShownTotal {
  (kind, parent, company, line): (Kind, Size?, Size?, Size?) = match total.place {
    :group(top) => (:group, none, top, none)
    :company(only) => (:company, none, only, none)
    :eliminations(at) => (:eliminations, at, none, none)
    :eliminations_of(at, only) => (:eliminations, at, only, none)
    :entry(entry) => {
      entry_kind: Kind = if entry.eliminated_at is none { :line } else { :elimination }
      (entry_kind, entry.eliminated_at, entry.company, entry.line)
    }
  }

  ShownTotal {
    kind,
    at: parent.map(at => books.name(at)),
    company: company.map(at => books.name(at)),
    line,
    account: account_of(books, total),
    trade: total.trade,
    owners: if total.owners is :all { none } else { total.owners },
    amount: amount_text(books, amount),
    handle: handles.write(books, total),
  }
}

fn account_of(books: Books, total: Total) -> Name? {
  :entry(entry) = total.place else return total.account
  books.lines(entry.company)[entry.line].account
}

fn amount_text(books: Books, amount: Integer) -> Text {
  rounding.decimal_text(amount, money.places(books.query.currency))
}

pub fn source_of(books: Books, entry: Entry) -> Source {
  filing = books.filings[entry.company]
  line = filing.figures.lines[entry.line]
  currency = filing.figures.currency
  units = Integer.from_int(line.amount.units / money.smallest_unit(currency).units)
  Source {
    amount: rounding.decimal_text(units, money.places(currency)),
    currency,
    trade: line.trade,
    rate: filing.rate.text().without_trailing_zeros(),
    report_rate: books.rate.text().without_trailing_zeros(),
    group_share: Stakes(books.tree).percent_text(entry.bearer()),
    revisions: replies.Revisions {
      figures: filing.revision,
      ownership: books.tree_revision,
      rates: books.rates_revision,
    },
  }
}
