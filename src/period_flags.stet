// Lists each month's flags, and finds the trades whose disagreements cancel over a period, as they
// do when an invoice arrives a month late.
import ./books { Books }
import ./money { Currency }
import ./names { Name, Reference }
import ./periods { Period }
import ./trades { Flag, Side }

// A trade as either of its companies knows it, in any month. The two are in byte order.
data Deal { first: Name, second: Name, reference: Reference }

// What a deal's flagged sides come to, in the smallest unit of the one currency that they're in.
type Balance = booked(currency: Currency, units: i128) | mixed_currencies

// `at` is the position of the flag's month.
pub data MonthFlag { at: Size, flag: Flag }

// `flags` may be only the first of them, and `count` is for them all.
pub type PeriodFlags {
  pub readonly count: Size,
  pub readonly flags: List<MonthFlag>,
  balances: Map<Deal, Balance>,
}

// Keeps the first `max_kept` flags, or all of them if that's none. A report shows only one page,
// and would take twice as long if it kept a balance for every deal.
pub fn PeriodFlags.new(period: Period, max_kept: Size? = none) -> PeriodFlags {
  var found = PeriodFlags { count: 0, flags: [], balances: Map() }
  for at, books in period.books {
    for flag in take trades.flags(books) {
      is_kept = max_kept != found.flags.size
      if flag is :mismatch(side, _) | :one_sided(side) {
        deal = deal_of(books, side)
        if is_kept and not found.balances.has(deal) {
          found.balances[deal] = nothing_in(books, side)
        }

        if edit found.balances.get(deal) is some(balance) {
          balance.add(books, side)
          if flag is :mismatch(_, other) { balance.add(books, other) }
        }
      }

      found.count += 1
      if is_kept { found.flags.push(MonthFlag { at, flag }) }
    }
  }

  found
}

// Whether all of the flagged sides of this flag's trade are in one currency, and come to zero.
pub fn PeriodFlags.clears(self, period: Period, found: MonthFlag) -> Bool {
  match found.flag {
    :mismatch(side, _) | :one_sided(side) =>
      @balances[deal_of(period.books[found.at], side)] is :booked(_, 0)
    :unknown_partner(_) => false
  }
}

fn deal_of(books: Books, side: Side) -> Deal {
  (own, partner) = (books.name(side.company), side.trade.partner)
  Deal { first: min(own, partner), second: max(own, partner), reference: side.trade.reference }
}

fn nothing_in(books: Books, side: Side) -> Balance {
  :booked(books.filings[side.company].figures.currency, 0)
}

fn Balance.add(edit self, books: Books, side: Side) {
  match edit self {
    :booked(currency, units) if currency == books.filings[side.company].figures.currency =>
      units += side.units
    else => self = :mixed_currencies
  }
}
