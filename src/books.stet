// Gathers all that one report is made from: a group's tree, its companies' figures, their rates and
// the tolerance.
import big { Integer }
import time { YearMonth }
import ./figures { Figures, Line }
import ./money { Currency }
import ./names { Name }
import ./ownership { Tree }
import ./rates { Rate, Rates }
import ./refusal { Refusal }
import ./state { Revision, Stamp, State }
import ./tolerance { Tolerance }

// Asks for the results of `company` and everything under it, shown in `currency`.
pub data Query { month: YearMonth, company: Name, currency: Currency }

// One company's figures, and the rate of their currency.
pub data Filing { revision: Int, figures: Frozen<Figures>, rate: Rate }

// A company is known by its position, which is the same in `tree` and in `filings`.
pub type Books {
  pub readonly query: Query,
  pub readonly stamp: Stamp,  // The latest of the loads that were used.
  pub readonly tree: Tree,
  pub readonly whole_tree: Frozen<Tree>,  // With the companies outside this report.
  pub readonly filings: List<Filing>,
  pub readonly rate: Rate,  // The rate of the report's currency.
  pub readonly tree_revision: Int,
  pub readonly rates_revision: Int?,  // None if there was nothing to convert.
  pub readonly tolerance: Tolerance,
  positions: Map<Name, Size>,
} where filings.size == tree.members.size
  claim are_positions_in(@positions, @tree)

pub type Gathered = ready(Books) | missing(List<Name>)

// Uses the loads up to and including `as_of`, or all of them if that's none.
pub fn gather(state: State, query: Query, as_of: Stamp? = none) -> Gathered {
  spec group = group_for(state, query, as_of)

  // **Waiting.** It names just the group's companies that have no figures, if there are any.
  claim if group is some(tree) and missing_from(state, query.month, tree, as_of).size > 0 {
    succeeds
      and result is :missing(names)
      and names == missing_from(state, query.month, tree, as_of)
  } else {
    fails or result is :ready(_)
  }

  // Otherwise it's only refused for lack of a tree or a rate.
  claim if group is none {
    fails Refusal { error: :no_ownership | :unknown_company, .. }
  } else {
    succeeds or fails Refusal { error: :missing_rate, .. }
  }

  claim if group is some(tree) and has_rates(state, query, tree, as_of) { succeeds }

  // **Sources.** The books hold the right loads, and their stamp is that of the latest of them.
  claim if succeeds and result is :ready(books) {
    books.query == query and books.are_from(state, as_of) and books.has_stamp_from(state, as_of)
  }

  claim if succeeds and result is :ready(books) and state.is_valid() { books.is_valid() }

  whole_tree = state.tree_of(query.month, as_of)
    else fail Refusal { error: :no_ownership, message: "{query.month} has no ownership tree" }
  tree = whole_tree.content.headed_by(query.company) else fail Refusal {
    error: :unknown_company,
    message: "{query.company} isn't in the month's tree",
  }

  var found = List<Revision<Figures>>(), missing = List<Name>()
  for done, member in tree.members {
    invariant missing == tree.members[..done]
      .map(each => each.name)
      .filter(name => state.latest_figures(query.month, name, as_of) is none)
    invariant if missing.is_empty() {
      found.size == done and every at in 0..done {
        identical(state.latest_figures(query.month, tree.members[at].name, as_of), some(found[at]))
      }
    }

    match state.figures_of(query.month, member.name, as_of) {
      some(revision) => found.push(revision)
      none => missing.push(member.name)
    }
  }

  if not missing.is_empty() { return :missing(missing) }

  needs_rates = found.any(revision => revision.content.currency != query.currency)
  month_rates = if needs_rates { state.rates_of(query.month, as_of) } else { none }
  loaded_tolerance = state.tolerance_of(as_of)
  var stamp = copy whole_tree.stamp, filings = List<Filing>()
  if month_rates is some(used) and used.stamp > stamp { stamp = used.stamp }
  if loaded_tolerance is some(used) and used.stamp > stamp { stamp = used.stamp }
  for done, revision in found {
    invariant filings.size == done
    invariant stamp >= whole_tree.stamp and if month_rates is some(used) { stamp >= used.stamp }
    invariant stamp == whole_tree.stamp
      or month_rates?.stamp == stamp
      or loaded_tolerance?.stamp == stamp
      or any at in 0..done { found[at].stamp == stamp }
    invariant every at in 0..done {
      found[at].stamp <= stamp
        and filings[at].revision == found[at].number
        and identical(filings[at].figures, found[at].content)
        and is_rate(filings[at].rate, needs_rates, month_rates, found[at].content.currency)
    }

    if revision.stamp > stamp { stamp = revision.stamp }
    rate: Rate = if needs_rates { rate_of(month_rates, revision.content.currency) } else { 1 }
    filings.push(Filing { revision: revision.number, figures: revision.content, rate })
  }

  :ready(Books {
    query,
    stamp,
    tree,
    whole_tree: whole_tree.content,
    filings,
    rate: if needs_rates { rate_of(month_rates, query.currency) } else { 1 },
    tree_revision: whole_tree.number,
    rates_revision: month_rates?.number,
    tolerance: if loaded_tolerance is some(used) { used.content.value } else { 0 },
    positions: positions_in(tree),
  })
}

fn positions_in(tree: Tree) -> Map<Name, Size> {
  claim are_positions_in(result, tree)

  var positions = Map<Name, Size>()
  for at, member in tree.members { positions[member.name] = at }

  positions
}

fn rate_of(month_rates: Revision<Rates>?, currency: Currency) -> Rate {
  if month_rates is some(loaded) and loaded.content.by_currency.get(currency) is some(rate) {
    return rate
  }

  fail Refusal { error: :missing_rate, message: "the month has no rate for {currency}" }
}

// Dividing a line's units times its rate by this converts it into the smallest unit of the report's
// currency.
pub fn Books.unit_value(self) -> Integer {
  claim result.value() > 0
  claim result.value() == @rate.units * money.unit_size(@query.currency)

  Integer.from_int(@rate.units).mul_int(money.smallest_unit(@query.currency).units)
}

pub fn Books.name(self, company: Size) -> Name { @tree.members[company].name }

pub fn Books.lines(self, company: Size) -> [Line] { @filings[company].figures.lines }

// Returns none if the company isn't in this report.
pub fn Books.position(self, company: Name) -> Size? {
  claim (result is not none) == @tree.has(company)
  claim if result is some(at) {
    at < @tree.members.size and @tree.members[at].name == company
  }

  @positions.get(company)
}

// Returns the company on the other side of a line, if that's in this report too.
pub fn Books.partner_of(self, line: Line) -> Size? {
  trade = try line.trade
  @position(trade.partner)
}

// Gathering as of a report's stamp gives that report's books, whatever has been loaded since.
pub proof fn books_repeat(before: State, after: State, query: Query, made: Books) {
  require before.is_valid() and after.is_valid() and after.agrees_through(before, made.stamp)
  require gather(before, query) returns :ready(first) and identical(first, made)

  claim gather(after, query, made.stamp) is :ready(again) and identical(again, made)

  loads_stay_the_latest(before, after, made, made.stamp)
  if gather(after, query, made.stamp) is :ready(again) {
    same_loads_give_same_books(after, made.stamp, again, made)
  }
}

// `limit` is the books' own stamp, or a later one that had been reached by then, as a period's has.
pub proof fn loads_stay_the_latest(before: State, after: State, made: Books, limit: Stamp) {
  require before.is_valid() and after.is_valid() and after.agrees_through(before, limit)
  require made.are_from(before, none) and made.has_stamp_from(before, none) and made.stamp <= limit

  claim made.are_from(after, limit) and made.has_stamp_from(after, limit)
  claim missing_from(after, made.query.month, made.tree, limit).size == 0
  claim has_rates(after, made.query, made.tree, limit)

  state.reads_repeat(before, after, made.query.month, limit)

  prove identical(made.rates_used(after, limit), made.rates_used(before, none))
}

pub proof fn same_loads_give_same_books(state: State, as_of: Stamp, one: Books, other: Books) {
  require one.query == other.query
  require one.are_from(state, as_of) and one.has_stamp_from(state, as_of)
  require other.are_from(state, as_of) and other.has_stamp_from(state, as_of)

  claim identical(one, other)

  prove every at in 0..one.filings.size {
    identical(one.filings[at].figures, other.filings[at].figures)
  }
}

// **Tolerance.** Loading one changes nothing else that a report is made from.
pub proof fn a_tolerance_leaves_the_books_alone(
  before: State,
  after: State,
  query: Query,
  made: Books,
) {
  require before.is_valid() and after.is_valid() and after.differs_only_in_tolerance(before)
  require gather(before, query) returns :ready(first) and identical(first, made)

  claim gather(after, query) is :ready(again) and again.differ_only_in_tolerance(made)
}

// ## Terms for claims

spec fn are_positions_in(positions: Map<Name, Size>, tree: Tree) -> Bool {
  (every member in tree.members { positions.has(member.name) })
    and every name, at in positions { at < tree.members.size and tree.members[at].name == name }
}

// What was checked as the tree and the figures were loaded.
pub spec fn Books.is_valid(self) -> Bool {
  @tree.has_distinct_names()
    and every at, filing in @filings { filing.figures.are_valid_for(@tree.members[at].name) }
}

// The stamp may be the tolerance's, so that can differ too.
pub spec fn Books.differ_only_in_tolerance(self, other: Books) -> Bool {
  identical(self, Books { ..other, tolerance: @tolerance, stamp: @stamp })
}

// The companies that a report covers.
pub spec fn group_for(state: State, query: Query, as_of: Stamp?) -> Tree? {
  whole_tree = try state.latest_tree(query.month, as_of)
  whole_tree.content.headed_by(query.company)
}

pub spec fn missing_from(state: State, month: YearMonth, group: Tree, as_of: Stamp?) -> [Name] {
  group.members
    .map(member => member.name)
    .filter(name => state.latest_figures(month, name, as_of) is none)
}

// Whether the month has each rate that it takes to show the group's figures in the query's
// currency.
pub spec fn has_rates(state: State, query: Query, group: Tree, as_of: Stamp?) -> Bool {
  month_rates = state.latest_rates(query.month, as_of)
  (every member in group.members {
    if state.latest_figures(query.month, member.name, as_of) is some(loaded) {
      loaded.content.currency == query.currency
    }
  })
    or (month_rates is some(rates)
      and rates.content.by_currency.has(query.currency)
      and every member in group.members {
        if state.latest_figures(query.month, member.name, as_of) is some(loaded) {
          rates.content.by_currency.has(loaded.content.currency)
        }
      })
}

pub spec fn is_rate(
  rate: Rate,
  converts: Bool,
  month_rates: Revision<Rates>?,
  currency: Currency,
) -> Bool {
  if converts {
    month_rates is some(loaded) and loaded.content.by_currency.get(currency) == rate
  } else {
    rate == 1
  }
}

pub spec fn Books.converts(self) -> Bool {
  any filing in @filings { filing.figures.currency != @query.currency }
}

pub spec fn Books.rates_used(self, state: State, as_of: Stamp?) -> Revision<Rates>? {
  if @converts() { state.latest_rates(@query.month, as_of) } else { none }
}

// Whether the tree, each company's figures, each rate and the tolerance are the latest up to
// `as_of`.
pub spec fn Books.are_from(self, state: State, as_of: Stamp?) -> Bool {
  month_rates = @rates_used(state, as_of)
  state.latest_tree(@query.month, as_of) is some(whole_tree)
    and identical(@whole_tree, whole_tree.content)
    and @tree_revision == whole_tree.number
    and identical(group_for(state, @query, as_of), some(@tree))
    and positions_in(@tree) returns _
    and identical(@positions, positions_in(@tree))
    and @rates_revision == month_rates?.number
    and @tolerance == (state.latest_tolerance(as_of)?.content.value else 0)
    and is_rate(@rate, @converts(), month_rates, @query.currency)
    and every at, filing in @filings {
      state.latest_figures(@query.month, @tree.members[at].name, as_of) is some(loaded)
        and identical(filing.figures, loaded.content)
        and filing.revision == loaded.number
        and is_rate(filing.rate, @converts(), month_rates, loaded.content.currency)
    }
}

// Whether no load that was used comes after the books' stamp, and one of them has it.
pub spec fn Books.has_stamp_from(self, state: State, as_of: Stamp?) -> Bool {
  tree_stamp = state.latest_tree(@query.month, as_of)?.stamp
  rates_stamp = @rates_used(state, as_of)?.stamp
  tolerance_stamp = state.latest_tolerance(as_of)?.stamp
  (if tree_stamp is some(used) { used <= @stamp })
    and (if rates_stamp is some(used) { used <= @stamp })
    and (if tolerance_stamp is some(used) { used <= @stamp })
    and (every member in @tree.members {
      if state.latest_figures(@query.month, member.name, as_of) is some(used) {
        used.stamp <= @stamp
      }
    })
    and (tree_stamp == @stamp
      or rates_stamp == @stamp
      or tolerance_stamp == @stamp
      or any member in @tree.members {
        state.latest_figures(@query.month, member.name, as_of)?.stamp == @stamp
      })
}
