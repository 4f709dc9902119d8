// Turns a month's books or a period's into the replies that callers see.
import big { Integer }
import format
import ./books { Books }
import ./explanations { Explanation, Split }
import ./money { Currency }
import ./names { Name }
import ./places { Entry }
import ./replies {
  Flags, Kind, Parts, Reply, Report, ShownFlag, ShownSide, ShownTotal, ShownUnused, Source,
}
import ./rounding
import ./scopes { Label, PlacedFlag, Scope }
import ./stakes { Stakes }
import ./trades { Side }

const page_size = 1_000

pub fn report<S: Scope>(scope: S, take unused: ShownUnused) -> Reply {
  group = scope.result_of_group()
  by_owner = scope.explain(group, :owner)
  :report(Report {
    currency: copy currency_of(scope),
    total: show(scope, group, by_owner.amounts.total),
    by_account: page_of_parts(scope, scope.explain(group, :account), 0),
    by_owner: page_of_parts(scope, by_owner, 0),
    by_month: if S.shows_months {
      page_of_parts(scope, scope.explain(group, :month), 0)
    } else {
      none
    },
    flagged: page_of_flags(scope, scope.find_flags(page_size), 0),
    unused,
  })
}

// What a list has: a total's parts, or the flags of its report.
pub type Topic = parts(Split) | flags

// The whole of a list that's sent a page at a time.
pub type Listing<S: Scope> =
  | parts(Frozen<S>, S.Total, Split, Explanation<S.Total>)
  | flags(Frozen<S>, (S.Flags, Size))

pub fn list<S: Scope>(scope: Frozen<S>, total: S.Total, topic: Topic) -> Listing<S> {
  match topic {
    :parts(split) => :parts(scope, total, split, scope.value.explain(total, split))
    :flags => :flags(scope, scope.value.find_flags(none))
  }
}

pub fn Listing.page_at(self, offset: Size) -> Reply {
  match self {
    :parts(scope, total, split, explanation) =>
      expansion(scope.value, total, split, explanation, offset)
    :flags(scope, found) => :flags(page_of_flags(scope.value, found, offset))
  }
}

fn expansion<S: Scope>(
  scope: S,
  total: S.Total,
  split: Split,
  explanation: Explanation<S.Total>,
  offset: Size,
) -> Reply {
  currency = currency_of(scope)
  shown = show(scope, total, explanation.amounts.total)
  if split is :company and scope.entry_of(total) is some((at, entry)) {
    source = source_of(scope.books_at(at), entry)
    return :source(replies.Sourced { currency, total: shown, source })
  }

  parts = page_of_parts(scope, explanation, offset)
  :parts(replies.Expanded { currency, total: shown, page: format.Flat(parts) })
}

// Shows one page of `count` items, and returns the next page's offset if there is one.
fn page<T: Owned>(count: Size, offset: Size, show_item: fn(Size) -> T) -> (List<T>, Size?) {
  // **Pages.** Following `next` skips no item, repeats none, and stops at the last.
  claim result.0.size == max(min(count - offset, 1_000), 0)
  claim result.1 == if offset + 1_000 < count { some(offset + result.0.size) } else { none }

  end = min(offset + page_size, count)
  var shown = List<T>()
  for at in offset..end { shown.push(show_item(at)) }

  (shown, if end < count { end } else { none })
}

fn page_of_parts<S: Scope>(scope: S, explanation: Explanation<S.Total>, offset: Size) -> Parts {
  // Each part is sent with its own amount and its own handle.
  claim every at, shown in result.parts {
    offset + at < explanation.parts.size
      and shown.amount == amount_text(scope, explanation.amounts.parts[offset + at])
      and shown.handle == scope.handle(explanation.parts[offset + at])
  }

  claim result.parts.size == max(min(explanation.parts.size - offset, 1_000), 0)
  claim result.next
    == if offset + 1_000 < explanation.parts.size { some(offset + 1_000) } else { none }
  claim result.rounding == amount_text(scope, explanation.amounts.rounding)

  Explanation { parts, amounts } = explanation
  (shown, next) = page(parts.size, offset, at => show(scope, parts[at], amounts.parts[at]))
  Parts { parts: shown, rounding: amount_text(scope, amounts.rounding), next }
}

fn page_of_flags<S: Scope>(scope: S, found: (S.Flags, Size), offset: Size) -> Flags {
  (flags, count) = found
  (shown, next) = page(count, offset, index => show_flag(scope, scope.flag_at(flags, index)))
  tolerance = scope.books_at(0).tolerance  // Every month has the same one.
  Flags {
    count,
    tolerance: if tolerance == 0 { none } else { tolerance.text() },
    flags: shown,
    next,
  }
}

fn show_flag<S: Scope>(scope: S, placed: PlacedFlag) -> ShownFlag {
  (reason, sides): (trades.Reason, List<Side>) = match placed.flag {
    :mismatch(one, other) => (:mismatch, [one, other])
    :one_sided(side) => (:one_sided, [side])
    :unknown_partner(side) => (:unknown_partner, [side])
  }

  books = scope.books_at(placed.at)
  amounts = rounding.break_down(sides.map(side => side.value()), books.unit_value())
  ShownFlag {
    month: if S.shows_months { books.query.month } else { none },
    reason,
    difference: amount_text(scope, amounts.total),
    sides: List.filled_by(sides.size, index => {
      total = scope.total_of_side(placed.at, sides[index])
      show_side(books, sides[index], show(scope, total, amounts.parts[index]))
    }),
    rounding: amount_text(scope, amounts.rounding),
    clears: placed.clears,
  }
}

fn show_side(books: Books, side: Side, take total: ShownTotal) -> ShownSide {
  currency = books.filings[side.company].figures.currency
  ShownSide {
    booked: rounding.decimal_text(Integer.from_i128(side.units), money.places(currency)),
    currency,
    total,
  }
}

fn show<S: Scope>(scope: S, total: S.Total, amount: Integer) -> ShownTotal {
  Label { place, account, trade, owners, months } = scope.label(total)
  (kind, at, company, line): (Kind, Name?, Name?, Size?) = match take place {
    :group(top) => (:group, none, top, none)
    :company(only) => (:company, none, only, none)
    :eliminations(parent) => (:eliminations, parent, none, none)
    :eliminations_of(parent, only) => (:eliminations, parent, only, none)
    :entry(entry) => {
      entry_kind: Kind = if entry.eliminated_at is none { :line } else { :elimination }
      (entry_kind, entry.eliminated_at, entry.company, entry.line)
    }
  }

  ShownTotal {
    kind,
    at,
    company,
    line,
    account: account_of_entry(scope, total) else account,
    trade,
    owners: if owners is :all { none } else { owners },
    months,
    amount: amount_text(scope, amount),
    handle: scope.handle(total),
  }
}

// A line or an elimination shows its account, even if its total wasn't narrowed to that.
fn account_of_entry<S: Scope>(scope: S, total: S.Total) -> Name? {
  (at, entry) = try scope.entry_of(total)
  scope.books_at(at).lines(entry.company)[entry.line].account
}

fn currency_of(scope: any Scope) -> read Currency { scope.books_at(0).query.currency }

fn amount_text(scope: any Scope, amount: Integer) -> Text {
  rounding.decimal_text(amount, money.places(currency_of(scope)))
}

fn source_of(books: Books, entry: Entry) -> Source {
  filing = books.filings[entry.company]
  line = filing.figures.lines[entry.line]
  currency = filing.figures.currency
  units = Integer.from_int(line.amount.units / money.smallest_unit(currency).units)
  Source {
    amount: rounding.decimal_text(units, money.places(currency)),
    currency,
    trade: line.trade,
    rate: filing.rate.text().without_trailing_zeros(),
    report_rate: books.rate.text().without_trailing_zeros(),
    group_share: Stakes(books.tree).percent_text(entry.bearer()),
    revisions: replies.Revisions {
      figures: filing.revision,
      ownership: books.tree_revision,
      rates: books.rates_revision,
    },
  }
}
