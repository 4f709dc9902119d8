// Finds the figures that no report uses, such as those that were sent under a misspelled name.
import time { YearMonth }
import ./books { Books, Query }
import ./names { Name }
import ./ownership
import ./replies { ShownUnused }
import ./state { State }
import ./questions { CompanyMonth }

const max_listed = 1_000

// `companies` has the first of them in byte order, and `count` is for them all.
pub data Unused { count: Size, companies: List<Name> }

pub fn Unused.shown(self) -> ShownUnused {
  ShownUnused { count: @count, companies: @companies.map(company => :in_month(company)) }
}

// The same for a period, in order of month.
pub data UnusedInPeriod { count: Size = 0, companies: List<CompanyMonth> = [] }

// Call this for each month in order.
pub fn UnusedInPeriod.add(edit self, month: YearMonth, found: Unused) {
  listed = found.companies.first_items(max_listed - @companies.size)
  @companies.append(listed.map(company => CompanyMonth { month, company }))
  @count += found.count
}

pub fn UnusedInPeriod.shown(self) -> ShownUnused {
  ShownUnused { count: @count, companies: @companies.map(each => :in_period(each)) }
}

// `books` have to come from this same state, or some figures could be in neither. The senders may
// fill the server's memory, so this never makes a list of them all.
pub fn find(state: State, books: Books) -> Unused {
  claim every company in result.companies { is_unused(state, books, company) }
  claim result.companies.size == min(result.count, 1_000)

  month = books.query.month
  in_tree = Set.of(books.whole_tree.members.map(member => member.name))
  var found = Unused { count: 0, companies: [] }, previous: Name? = none
  while state.next_sender(month, previous) is some(company) {
    if not in_tree.has(company) and has_lines(state, month, company) {
      if found.count < max_listed { found.companies.push(company) }
      found.count += 1
    }

    previous = company
  }

  found
}

fn has_lines(state: State, month: YearMonth, company: Name) -> Bool {
  state.figures_of(month, company) is some(latest) and not latest.content.lines.is_empty()
}

spec fn is_unused(state: State, books: Books, company: Name) -> Bool {
  not books.whole_tree.has(company)
    and state.latest_figures(books.query.month, company, none) is some(latest)
    and latest.content.lines.size > 0
}

// **Nothing vanishes.** If a company's latest figures have any lines, then either the report on the
// top of the tree uses them or they're unused, and never both.
pub proof fn figures_are_used_or_unused(state: State, query: Query, made: Books, company: Name) {
  require books.gather(state, query) returns :ready(gathered) and identical(gathered, made)
  require made.whole_tree.members[0].name == query.company

  claim if state.latest_figures(query.month, company, none) is some(latest)
      and latest.content.lines.size > 0 {
    if made.position(company) is some(at) {
      identical(made.filings[at].figures, latest.content) and not is_unused(state, made, company)
    } else {
      is_unused(state, made, company)
    }
  }

  ownership.the_top_leads_everyone(made.whole_tree, company)
}

// What one connection has found for each month, and how many trees and figures the month had then.
// Finding it takes far longer than a small report does, and a caller may ask for thousands.
pub type Cache { by_month: Map<YearMonth, (Int, Unused)> = Map() }

pub fn Cache.new() -> Cache { Cache {} }

pub fn Cache.get(self, state: State, month: YearMonth) -> Unused? {
  (count, found) = try @by_month.get(month)
  if count == state.count_trees_and_figures(month) { found } else { none }
}

pub fn Cache.put(edit self, state: State, month: YearMonth, found: Unused) {
  @by_month[month] = (state.count_trees_and_figures(month), found)
}
