// Gathers all that a report on several months is made from: each month's books, as they all stood
// at one moment.
import time { YearMonth }
import ./books { Books, Query }
import ./names { Name }
import ./refusal { Refusal }
import ./state { Stamp, State }
import ./questions { CompanyMonth, max_months, Question }

// A month is known by its position in `books`.
pub type Period {
  pub readonly question: Question,
  pub readonly stamp: Stamp,  // The latest of the loads that any month used.
  pub readonly books: List<Books>,
} where 1 <= books.size <= max_months
  // It has each of its months once, in order.
  claim @books.size == @question.month.months_until(@question.last_month()) + 1
  claim every at, each in @books { @question.month.months_until(each.query.month) == at }

pub fn Period.month(self, at: Size) -> YearMonth { @books[at].query.month }

// Returns none if the month isn't in this period.
pub fn Period.position(self, month: YearMonth) -> Size? {
  @books.find_where(each => each.query.month == month)
}

// `missing` is in order of month, and then of name.
pub type Gathered = ready(Frozen<Period>) | missing(List<CompanyMonth>)

// Uses the loads up to and including `as_of`, or all of them if that's none.
pub fn gather(state: State, question: Question, as_of: Stamp? = none) -> Gathered {
  spec has_groups = question.has_groups(state, as_of)

  // **Waiting.** It's refused at once if any month lacks a tree or the company. Otherwise it names
  // just the figures that are missing, if there are any, whatever rates are missing too.
  claim if succeeds { has_groups }
  claim every awaited: CompanyMonth {
    if has_groups {
      (succeeds and result is :missing(listed) and listed.has(awaited))
        == question.lacks(state, awaited, as_of)
    }
  }

  claim if succeeds and result is :missing(listed) { listed.size > 0 }

  // Once they're in, it's only refused for lack of a rate.
  claim if has_groups and question.has_rates(state, as_of) { succeeds }

  // **One moment.** Every month's books hold the right loads from this one state.
  claim if succeeds and result is :ready(period) {
    period.question == question and period.is_from(state, as_of)
  }

  // So the first month's tolerance is that of them all.
  claim if succeeds and result is :ready(period) {
    every each in period.books { each.tolerance == period.books[0].tolerance }
  }

  claim if succeeds and result is :ready(period) and state.is_valid() { period.is_valid() }

  months = question.months()
  var ready = List<Books>(), missing = List<CompanyMonth>(), first_without_rate: Refusal? = none
  var stamp: Stamp = ""
  for done, month in months {
    invariant every at in 0..done {
      books.group_for(state, question.about(months[at]), as_of) is not none
    }

    invariant every awaited: CompanyMonth {
      missing.has(awaited)
        == (question.lacks(state, awaited, as_of)
          and question.month.months_until(awaited.month) < done)
    }

    invariant if question.has_rates(state, as_of) { first_without_rate is none }
    invariant if missing.is_empty() and first_without_rate is none { ready.size == done }
    invariant ready.size <= done
    invariant if ready.size == done {
      every at, each in ready { each.query == question.about(months[at]) }
    }

    // Each month so far has its books from this one state.
    invariant every each in ready {
      each.are_from(state, as_of) and each.has_stamp_from(state, as_of) and each.stamp <= stamp
    }

    invariant if ready.is_empty() {
      stamp == ""
    } else {
      any each in ready { each.stamp == stamp }
    }

    gathered = books.gather(state, question.about(month), as_of) catch Refusal(problem) {
      at_fault = Refusal { ..problem, month }
      if problem.error is not :missing_rate { fail at_fault }

      // The rate may still come while another month's figures are awaited.
      if first_without_rate is none { first_without_rate = at_fault }
      continue
    }

    match take gathered {
      :ready(found) => {
        if found.stamp > stamp { stamp = found.stamp }
        spec earlier = ready
        ready.push(found)

        // The stamp is this month's, or still that of an earlier one.
        prove ready[earlier.size].stamp == stamp
          or any at in 0..earlier.size { ready[at].stamp == stamp }
      }
      :missing(companies) =>
        missing.append(companies.sorted().map(company => CompanyMonth { month, company }))
    }
  }

  if not missing.is_empty() { return :missing(missing) }
  if first_without_rate is some(problem) { fail problem }
  :ready(Frozen.of(Period { question, stamp, books: ready }))
}

// Gathering as of a period's stamp gives that period, whatever has been loaded since.
pub proof fn a_period_repeats(before: State, after: State, made: Period) {
  require before.is_valid() and after.is_valid() and after.agrees_through(before, made.stamp)
  require made.is_from(before, none)

  claim gather(after, made.question, made.stamp) is :ready(again) and identical(again.value, made)

  spec limit = made.stamp
  prove every each in made.books {
    each.are_from(after, limit)
      and each.has_stamp_from(after, limit)
      and books.missing_from(after, each.query.month, each.tree, limit).size == 0
      and books.has_rates(after, each.query, each.tree, limit)
  } by {
    books.loads_stay_the_latest(before, after, each, limit)
  }

  prove every month: YearMonth {
    if made.question.covers(month) {
      made.books[made.question.month.months_until(month)].query == made.question.about(month)
    }
  }

  prove made.question.has_groups(after, limit) and made.question.has_rates(after, limit)
  prove every awaited: CompanyMonth { not made.question.lacks(after, awaited, limit) }
  if gather(after, made.question, limit) is :missing(listed) { prove listed.has(listed[0]) }
  if gather(after, made.question, limit) is :ready(again) {
    prove every at in 0..made.books.size { identical(again.books[at], made.books[at]) } by {
      books.same_loads_give_same_books(after, limit, again.books[at], made.books[at])
    }
  }
}

// ## Terms for claims

// Whether each month has the books that a report on it alone would have, and the stamp is the
// latest of theirs.
pub spec fn Period.is_from(self, state: State, as_of: Stamp?) -> Bool {
  (every each in @books {
    each.query == @question.about(each.query.month)
      and each.are_from(state, as_of)
      and each.has_stamp_from(state, as_of)
      and each.stamp <= @stamp
  }) and any each in @books { each.stamp == @stamp }
}

pub spec fn Period.is_valid(self) -> Bool {
  every each in @books { each.is_valid() }
}
