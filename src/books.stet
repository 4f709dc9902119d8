// Gathers all that one report is made from: a group's tree, its companies' figures and their rates.
import big { Integer }
import time { YearMonth }
import ./figures { Figures, Line }
import ./money { Currency }
import ./names { Name }
import ./ownership { Tree }
import ./rates { Rate, Rates }
import ./refusal { Refusal }
import ./state { Revision, Stamp, State }

// Asks for the results of `company` and everything under it, shown in `currency`.
pub data Query { month: YearMonth, company: Name, currency: Currency }

// One company's figures, and the rate of their currency.
pub data Filing { revision: Int, figures: Frozen<Figures>, rate: Rate }

// A company is known by its position, which is the same in `tree` and in `filings`.
pub type Books {
  pub readonly query: Query,
  pub readonly stamp: Stamp,  // The latest of the loads that were used.
  pub readonly tree: Tree,
  pub readonly whole_tree: Frozen<Tree>,  // With the companies outside this report.
  pub readonly filings: List<Filing>,
  pub readonly rate: Rate,  // The rate of the report's currency.
  pub readonly tree_revision: Int,
  pub readonly rates_revision: Int?,  // None if there was nothing to convert.
  positions: Map<Name, Size>,
} where filings.size == tree.members.size

pub type Gathered = ready(Books) | missing(List<Name>)

// Uses the loads up to and including `as_of`, or all of them if that's none.
pub fn gather(state: State, query: Query, as_of: Stamp? = none) -> Gathered {
  whole_tree = state.tree_of(query.month, as_of)
    else fail Refusal { error: :no_ownership, message: "{query.month} has no ownership tree" }
  tree = whole_tree.content.headed_by(query.company) else fail Refusal {
    error: :unknown_company,
    message: "{query.company} isn't in the month's tree",
  }

  var found = List<Revision<Figures>>(), missing = List<Name>(), positions = Map<Name, Size>()
  for at, member in tree.members {
    positions[member.name] = at
    match state.figures_of(query.month, member.name, as_of) {
      some(revision) => found.push(revision)
      none => missing.push(member.name)
    }
  }

  if not missing.is_empty() { return :missing(missing) }

  needs_rates = found.any(revision => revision.content.currency != query.currency)
  month_rates = if needs_rates { state.rates_of(query.month, as_of) } else { none }
  var stamp = copy whole_tree.stamp, filings = List<Filing>()
  if month_rates is some(used) and used.stamp > stamp { stamp = used.stamp }
  for revision in found {
    if revision.stamp > stamp { stamp = revision.stamp }
    rate: Rate = if needs_rates { rate_of(month_rates, revision.content.currency) } else { 1 }
    filings.push(Filing { revision: revision.number, figures: revision.content, rate })
  }

  :ready(Books {
    query,
    stamp,
    tree,
    whole_tree: whole_tree.content,
    filings,
    rate: if needs_rates { rate_of(month_rates, query.currency) } else { 1 },
    tree_revision: whole_tree.number,
    rates_revision: month_rates?.number,
    positions,
  })
}

fn rate_of(month_rates: Revision<Rates>?, currency: Currency) -> Rate {
  if month_rates is some(loaded) and loaded.content.by_currency.get(currency) is some(rate) {
    return rate
  }

  fail Refusal { error: :missing_rate, message: "the month has no rate for {currency}" }
}

// Dividing a line's units times its rate by this converts it into the smallest unit of the report's
// currency.
pub fn Books.unit_value(self) -> Integer {
  claim result.value() > 0

  Integer.from_int(@rate.units).mul_int(money.smallest_unit(@query.currency).units)
}

pub fn Books.name(self, company: Size) -> Name { @tree.members[company].name }

pub fn Books.lines(self, company: Size) -> [Line] { @filings[company].figures.lines }

// Returns none if the company isn't in this report.
pub fn Books.position(self, company: Name) -> Size? { @positions.get(company) }

// Returns the company on the other side of a line, if that's in this report too.
pub fn Books.partner_of(self, line: Line) -> Size? {
  trade = try line.trade
  @position(trade.partner)
}
