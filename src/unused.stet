// Finds the figures that no report uses, such as those that were sent under a misspelled name.
import time { YearMonth }
import ./books { Books, Query }
import ./names { Name }
import ./ownership
import ./state { State }

const max_listed = 1_000

// `companies` has the first of them in byte order, and `count` is for them all.
pub data Unused { count: Size, companies: List<Name> }

// `books` have to come from this same state, or some figures could be in neither.
pub fn find(state: State, books: Books) -> Unused {
  spec all = companies_left_out(state, books)

  claim result.count == all.size and result.companies == all[..min(all.size, 1_000)]

  companies = companies_left_out(state, books)
  Unused { count: companies.size, companies: companies.first_items(max_listed) }
}

fn companies_left_out(state: State, books: Books) -> List<Name> {
  claim result
    == state.companies_with_lines(books.query.month).filter(name => not books.whole_tree.has(name))

  in_tree = Set.of(books.whole_tree.members.map(member => member.name))
  state.companies_with_lines(books.query.month).filter(company => not in_tree.has(company))
}

// **Nothing vanishes.** In the report on the top of the tree, a company that was found to have
// lines either has its latest figures used or is counted as unused, and never both.
pub proof fn figures_are_used_or_counted(state: State, query: Query, made: Books, company: Name) {
  require books.gather(state, query) returns :ready(gathered) and identical(gathered, made)
  require made.whole_tree.members[0].name == query.company

  claim if state.companies_with_lines(query.month).has(company) {
    if made.position(company) is some(at) {
      identical(
        state.latest_figures(query.month, company, none)?.content,
        some(made.filings[at].figures),
      ) and not companies_left_out(state, made).has(company)
    } else {
      companies_left_out(state, made).has(company)
    }
  }

  ownership.the_top_leads_everyone(made.whole_tree, company)
}

// This is false while the month has no tree.
pub fn tree_lacks(state: State, month: YearMonth, company: Name) -> Bool {
  claim result
    == (state.latest_tree(month, none) is some(latest) and not latest.content.has(company))

  tree = state.tree_of(month) else return false
  not tree.content.members.any(member => member.name == company)
}

// What one connection has found since the last load. Finding it takes far longer than a small
// report does, and a caller may ask for thousands of those.
pub type Cache { load_count: Int = 0, by_month: Map<YearMonth, Unused> = Map() }

pub fn Cache.new() -> Cache { Cache {} }

pub fn Cache.get(self, state: State, month: YearMonth) -> Unused? {
  if state.load_count() == @load_count { @by_month.get(month) } else { none }
}

pub fn Cache.put(edit self, state: State, month: YearMonth, found: Unused) {
  if state.load_count() != @load_count { @by_month.clear() }
  @load_count = state.load_count()
  @by_month[month] = found
}
