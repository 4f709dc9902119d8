// What a caller asks a report about, whether that's one month or a period.
import json { Json }
import time { YearMonth }
import ./books { Query }
import ./money { Currency }
import ./names { Name }
import ./state { Stamp, State }

pub const max_months = 24

// Asks for a report on `month`, or on the period from there through `through`.
pub data Question {
  month: YearMonth,
  through: YearMonth? = none,
  company: Name,
  currency: Currency,
} where 0 <= month.months_until(through else month) < max_months, "a period has 1 to 24 months"

// If a null `through` counted as none, a caller's slip would turn a year into one month.
pub Question is Json { null_is_none = false }

pub fn Question.last_month(self) -> YearMonth { @through else @month }

pub fn Question.ends(self) -> (YearMonth, YearMonth) { (@month, @last_month()) }

pub fn Question.months(self) -> List<YearMonth> {
  // Each month from the first to the last is there once, in order.
  claim result.size == @month.months_until(@last_month()) + 1
  claim every at, month in result { @month.months_until(month) == at }
  claim every month: YearMonth { result.has(month) == @covers(month) }

  @month.through(@last_month())
}

pub fn Question.about(self, month: YearMonth) -> Query {
  Query { month, company: @company, currency: @currency }
}

// Names one company's figures for one month.
pub data CompanyMonth { month: YearMonth, company: Name }

// ## Terms for claims

pub spec fn Question.covers(self, month: YearMonth) -> Bool {
  0 <= @month.months_until(month) <= @month.months_until(@last_month())
}

// Whether each month has a tree with the company in it.
pub spec fn Question.has_groups(self, state: State, as_of: Stamp?) -> Bool {
  every month: YearMonth {
    if @covers(month) { books.group_for(state, @about(month), as_of) is not none }
  }
}

// Whether these are figures that the report needs, and that haven't come.
pub spec fn Question.lacks(self, state: State, awaited: CompanyMonth, as_of: Stamp?) -> Bool {
  @covers(awaited.month)
    and books.group_for(state, @about(awaited.month), as_of) is some(group)
    and books.missing_from(state, awaited.month, group, as_of).has(awaited.company)
}

pub spec fn Question.has_rates(self, state: State, as_of: Stamp?) -> Bool {
  every month: YearMonth {
    if @covers(month) and books.group_for(state, @about(month), as_of) is some(group) {
      books.has_rates(state, @about(month), group, as_of)
    }
  }
}
