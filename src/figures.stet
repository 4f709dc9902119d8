// One company's results for one month.
import server/store
import ./money { Amount, Currency }
import ./names { Name, Reference }
import ./refusal

pub const max_lines = 10_000

// Marks a line as one side of a trade with another company of the group.
pub data Trade { partner: Name, reference: Reference }

// Income is positive, and a cost is negative.
pub data Line { account: Name, amount: Amount, trade: Trade? = none }

pub type Figures { pub readonly currency: Currency, pub readonly lines: List<Line> }
pub Figures is store.Row

pub data SavedFigures { currency: Currency, lines: List<Line> }

// A list that's read from disk has spare capacity. With that, the loads that were accepted might
// not fit in memory after a restart.
pub Figures is StandIn {
  fn stand_in(self) -> SavedFigures { SavedFigures { currency: @currency, lines: @lines } }

  fn from_stand_in(take saved: SavedFigures) -> Figures? {
    saved.lines.shrink_to_fit()
    Figures { currency: saved.currency, lines: take saved.lines }
  }
}

// A company doesn't trade with itself, and books only whole units of its currency.
pub spec fn Figures.are_valid_for(self, company: Name) -> Bool {
  every line in @lines {
    line.trade?.partner != company and line.amount.units % money.unit_size(@currency) == 0
  }
}

pub fn Figures.new(company: Name, currency: Currency, take lines: List<Line>) -> Figures {
  claim if succeeds {
    result.currency == currency and result.lines == old lines and result.are_valid_for(company)
  }

  if lines.size > max_lines {
    fail refusal.invalid(
      "there are more than {max_lines} lines, and figures {refusal.not_in_parts}. "
        + "Lines with the same account and trade can be added together first"
    )
  }

  unit = money.smallest_unit(currency)
  for index, line in lines {
    if line.amount % unit != 0 {
      fail refusal.invalid("lines[{index}]: {currency} has {money.places(currency)} decimal places")
    }

    if line.trade is some(trade) and trade.partner == company {
      fail refusal.invalid("lines[{index}]: {company} can't trade with itself")
    }
  }

  Figures { currency, lines }
}

// Figures on their way to being saved, with the company that they were checked for.
pub type CheckedFigures { pub readonly company: Name, pub readonly figures: Frozen<Figures> }
  claim @figures.are_valid_for(@company)

pub fn CheckedFigures.new(
  company: Name,
  currency: Currency,
  take lines: List<Line>,
) -> CheckedFigures {
  CheckedFigures { company, figures: Frozen.of(Figures(company, currency, lines)) }
}
