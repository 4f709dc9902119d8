// Gathers all that a report on several months is made from: each month's books, as they all stood
// at one moment.
import json { Json }
import time { YearMonth }
import ./books { Books, Query }
import ./money { Currency }
import ./names { Name }
import ./refusal { Refusal }
import ./state { Stamp, State }

pub const max_months = 24

// Asks for a report on `month`, or on the period from there through `through`.
pub data Question {
  month: YearMonth,
  through: YearMonth? = none,
  company: Name,
  currency: Currency,
} where 0 <= month.months_until(through else month) < max_months, "a period has 1 to 24 months"

// If a null `through` counted as none, a caller's slip would turn a year into one month.
pub Question is Json { null_is_none = false }

pub fn Question.last_month(self) -> YearMonth { @through else @month }

pub fn Question.ends(self) -> (YearMonth, YearMonth) { (@month, @last_month()) }

pub fn Question.months(self) -> List<YearMonth> { @month.through(@last_month()) }

pub fn Question.about(self, month: YearMonth) -> Query {
  Query { month, company: @company, currency: @currency }
}

// Names one company's figures for one month.
pub data CompanyMonth { month: YearMonth, company: Name }

// A month is known by its position in `books`.
pub type Period {
  pub readonly question: Question,
  pub readonly stamp: Stamp,  // The latest of the loads that any month used.
  pub readonly books: List<Books>,
} where 1 <= books.size <= max_months

pub fn Period.month(self, at: Size) -> YearMonth { @books[at].query.month }

// Returns none if the month isn't in this period.
pub fn Period.position(self, month: YearMonth) -> Size? {
  @books.find_where(each => each.query.month == month)
}

// `missing` is in order of month, and then of name.
pub type Gathered = ready(Frozen<Period>) | missing(List<CompanyMonth>)

// Uses the loads up to and including `as_of`, or all of them if that's none.
pub fn gather(state: State, question: Question, as_of: Stamp? = none) -> Gathered {
  var ready = List<Books>(), missing = List<CompanyMonth>(), first_without_rate: Refusal? = none
  var stamp: Stamp = ""
  for month in question.months() {
    gathered = books.gather(state, question.about(month), as_of) catch Refusal(problem) {
      at_fault = Refusal { ..problem, month }
      if problem.error is not :missing_rate { fail at_fault }

      // The rate may still come while another month's figures are awaited.
      if first_without_rate is none { first_without_rate = at_fault }
      continue
    }

    match take gathered {
      :ready(found) => {
        if found.stamp > stamp { stamp = found.stamp }
        ready.push(found)
      }
      :missing(companies) =>
        missing.append(companies.sorted().map(company => CompanyMonth { month, company }))
    }
  }

  if not missing.is_empty() { return :missing(missing) }
  if first_without_rate is some(problem) { fail problem }
  :ready(Frozen.of(Period { question, stamp, books: ready }))
}
