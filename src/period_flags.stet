// Lists each month's flags, and finds the trades whose disagreements cancel over a period, as they
// do when an invoice arrives a month late.
import ./books { Books }
import ./money { Currency }
import ./names { Name, Reference }
import ./periods { Period }
import ./trades { Flag, Side }

// A trade as either of its companies knows it, in any month. The two are in byte order.
data Deal { first: Name, second: Name, reference: Reference }

// What a deal's flagged sides come to, in the smallest unit of the one currency that they're in.
type Balance = booked(currency: Currency, units: i128) | mixed_currencies

// `at` is the position of the flag's month.
pub data MonthFlag { at: Size, flag: Flag }

pub type PeriodFlags { pub readonly flags: List<MonthFlag>, balances: Map<Deal, Balance> }

pub fn PeriodFlags.new(period: Period) -> PeriodFlags {
  var flags = List<MonthFlag>(), balances = Map<Deal, Balance>()
  for at, books in period.books {
    for flag in take trades.flags(books) {
      match flag {
        :mismatch(one, other) => {
          edit balance = balances.get_or_insert(deal_of(books, one), nothing_in(books, one))
          balance.add(books, one)
          balance.add(books, other)
        }
        :one_sided(side) =>
          balances.get_or_insert(deal_of(books, side), nothing_in(books, side)).add(books, side)
        :unknown_partner(_) => {}
      }

      flags.push(MonthFlag { at, flag })
    }
  }

  PeriodFlags { flags, balances }
}

// Whether all of the flagged sides of this flag's trade are in one currency, and come to zero.
pub fn PeriodFlags.clears(self, period: Period, found: MonthFlag) -> Bool {
  match found.flag {
    :mismatch(side, _) | :one_sided(side) =>
      @balances[deal_of(period.books[found.at], side)] is :booked(_, 0)
    :unknown_partner(_) => false
  }
}

fn deal_of(books: Books, side: Side) -> Deal {
  (own, partner) = (books.name(side.company), side.trade.partner)
  Deal { first: min(own, partner), second: max(own, partner), reference: side.trade.reference }
}

fn nothing_in(books: Books, side: Side) -> Balance {
  :booked(books.filings[side.company].figures.currency, 0)
}

fn Balance.add(edit self, books: Books, side: Side) {
  match edit self {
    :booked(currency, units) if currency == books.filings[side.company].figures.currency =>
      units += side.units
    else => self = :mixed_currencies
  }
}
