// Builds a month's data for the tests that need no server.
import time { YearMonth }
import ./books { Books, Query }
import ./figures { CheckedFigures, Line, Trade }
import ./money { Amount, Currency }
import ./names { Name, Reference }
import ./ownership { CheckedTree, Holding, Share }
import ./rates { Rate, Rates }
import ./state { Stamp, State }

pub const month = YearMonth { year: 2026, month: 12 }

pub type Office { pub state: State = State(), pub last_revision: Int = 0, loads: Int = 0 }

pub fn Office.new() -> Office { Office {} }

pub fn Office.last_stamp(self) -> Stamp { @loads.zero_pad(6) }

// The head is always "hq". Each subsidiary is given as its name, its parent and the parent's share.
pub fn Office.own(edit self, subsidiaries: [(Name, Name, Share)]) {
  holdings = subsidiaries.map(((company, parent, share)) => Holding { company, parent, share })
  tree = CheckedTree([Holding { company: "hq" }] + holdings)
  @loads += 1
  @last_revision = @state.load_tree(month, @last_stamp(), tree)
}

pub fn Office.set_rates(edit self, entries: [(Currency, Rate)]) {
  @loads += 1
  @last_revision =
    @state.load_rates(month, @last_stamp(), Frozen.of(Rates { by_currency: Map.of_pairs(entries) }))
}

pub fn Office.file(edit self, company: Name, currency: Currency, take lines: List<Line>) {
  checked = CheckedFigures(company, currency, lines)
  @loads += 1
  @last_revision = @state.load_figures(month, @last_stamp(), checked)
}

pub fn Office.books(self, company: Name, currency: Currency = "EUR") -> Books {
  :ready(ready) =
    books.gather(@state, Query { month, company, currency }) else panic("some figures are missing")
  ready
}

pub fn line(account: Name, amount: Amount) -> Line { Line { account, amount } }

pub fn trade(account: Name, amount: Amount, partner: Name, reference: Reference = "inv") -> Line {
  Line { account, amount, trade: Trade { partner, reference } }
}
