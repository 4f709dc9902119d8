// Finds a sender's likely slips in a load that's accepted. These only read the state, so a warning
// can't change what's saved.
import time { YearMonth }
import ./names { Name }
import ./ownership { Holding }
import ./state { State }

pub type Warning = no_tree | not_in_tree | small_share(companies: List<Name>)

// The month may be a slip, or its tree may just come later.
pub fn for_month(state: State, month: YearMonth) -> Warning? {
  claim result == if state.latest_tree(month, none) is none { some(Warning.no_tree) } else { none }

  if state.tree_of(month) is none { :no_tree } else { none }
}

pub fn for_figures(state: State, month: YearMonth, company: Name) -> Warning? {
  spec tree = state.latest_tree(month, none)

  // There's no warning just when the month's tree has a place for the figures.
  claim (result is none) == (tree is some(latest) and latest.content.has(company))
  claim (result is some(:no_tree)) == (tree is none)
  claim result is none | some(:no_tree | :not_in_tree)

  if tree_lacks(state, month, company) { :not_in_tree } else { for_month(state, month) }
}

// This is false while the month has no tree.
fn tree_lacks(state: State, month: YearMonth, company: Name) -> Bool {
  claim result
    == (state.latest_tree(month, none) is some(latest) and not latest.content.has(company))

  tree = state.tree_of(month) else return false
  not tree.content.members.any(member => member.name == company)
}

// A share may have been written as a fraction, like 0.8 for 80%.
pub fn for_tree(holdings: [Holding]) -> Warning? {
  claim (result is none) == small_shares(holdings).is_empty()
  claim result is none or result == :small_share(small_shares(holdings))

  companies = small_shares(holdings)
  if companies.is_empty() { none } else { :small_share(companies) }
}

// The names are in byte order.
fn small_shares(holdings: [Holding]) -> List<Name> {
  claim every company: Name {
    result.has(company) == any holding in holdings {
      holding.company == company and holding.share is some(share) and share <= 50
    }
  }

  holdings
    .filter(holding => holding.share is some(share) and share <= 50)
    .map(holding => holding.company)
    .sorted()
}
