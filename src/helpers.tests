// Builds some months' data for the tests that need no server.
import time { YearMonth }
import ./books { Books, Query }
import ./figures { CheckedFigures, Line, Trade }
import ./money { Amount, Currency }
import ./names { Name, Reference }
import ./ownership { CheckedTree, Holding, Share }
import ./periods { Period }
import ./rates { Rate, Rates }
import ./state { Stamp, State }
import ./tolerance { Tolerance }
import ./questions { Question }

pub const month = YearMonth { year: 2026, month: 12 }

pub fn nth_month(at: Size) -> YearMonth { month.plus_months(at) else panic("too late") }

// Asks about `count` months, starting with `month`.
pub fn question(count: Size, company: Name = "hq", currency: Currency = "EUR") -> Question {
  Question { month, through: nth_month(count - 1), company, currency }
}

pub type Office {
  pub state: State = State(),
  pub last_revision: Int = 0,
  loads: Int = 0,
  open_month: YearMonth = month,
}

pub fn Office.new() -> Office { Office {} }

// Later loads are for the month that's this many after the first.
pub fn Office.turn_to(edit self, at: Size) { @open_month = nth_month(at) }

pub fn Office.last_stamp(self) -> Stamp { @loads.zero_pad(6) }

// The head is always "hq". Each subsidiary is given as its name, its parent and the parent's share.
pub fn Office.own(edit self, subsidiaries: [(Name, Name, Share)]) {
  holdings = subsidiaries.map(((company, parent, share)) => Holding { company, parent, share })
  tree = CheckedTree([Holding { company: "hq" }] + holdings)
  @loads += 1
  @last_revision = @state.load_tree(@open_month, @last_stamp(), tree)
}

pub fn Office.set_rates(edit self, entries: [(Currency, Rate)]) {
  @loads += 1
  @last_revision = @state.load_rates(
    @open_month,
    @last_stamp(),
    Frozen.of(Rates { by_currency: Map.of_pairs(entries) }),
  )
}

pub fn Office.set_tolerance(edit self, percent: Tolerance) {
  @loads += 1
  @last_revision = @state.load_tolerance(@last_stamp(), Frozen.of(percent))
}

pub fn Office.file(edit self, company: Name, currency: Currency, take lines: List<Line>) {
  checked = CheckedFigures(company, currency, lines)
  @loads += 1
  @last_revision = @state.load_figures(@open_month, @last_stamp(), checked)
}

pub fn Office.books(self, company: Name, currency: Currency = "EUR") -> Books {
  :ready(ready) =
    books.gather(@state, Query { month, company, currency }) else panic("some figures are missing")
  ready
}

pub fn Office.period(
  self,
  count: Size,
  company: Name = "hq",
  currency: Currency = "EUR",
) -> Frozen<Period> {
  :ready(ready) = periods.gather(@state, question(count, company, currency))
    else panic("some figures are missing")
  ready
}

pub fn line(account: Name, amount: Amount) -> Line { Line { account, amount } }

pub fn trade(account: Name, amount: Amount, partner: Name, reference: Reference = "inv") -> Line {
  Line { account, amount, trade: Trade { partner, reference } }
}
