// Finds a sender's likely slips in a load that's accepted. These only read the state, so a warning
// can't change what's saved.
import time { YearMonth }
import ./names { Name }
import ./ownership { Holding }
import ./state { State }
import ./unused

pub type Warning = no_tree | not_in_tree | small_share

// The month may be a slip, or its tree may just come later.
pub fn for_month(state: State, month: YearMonth) -> Warning? {
  claim result == if state.latest_tree(month, none) is none { some(Warning.no_tree) } else { none }

  if state.tree_of(month) is none { :no_tree } else { none }
}

pub fn for_figures(state: State, month: YearMonth, company: Name) -> Warning? {
  spec tree = state.latest_tree(month, none)

  // There's no warning just when the month's tree has a place for the figures.
  claim (result is none) == (tree is some(latest) and latest.content.has(company))
  claim (result is some(:no_tree)) == (tree is none)
  claim result is none | some(:no_tree | :not_in_tree)

  if unused.tree_lacks(state, month, company) { :not_in_tree } else { for_month(state, month) }
}

// A share may have been written as a fraction, like 0.8 for 80%. The names are in byte order.
pub fn small_shares(holdings: [Holding]) -> List<Name> {
  claim every company: Name {
    result.has(company) == any holding in holdings {
      holding.company == company and holding.share is some(share) and share <= 50
    }
  }

  holdings
    .filter(holding => holding.share is some(share) and share <= 50)
    .map(holding => holding.company)
    .sorted()
}
