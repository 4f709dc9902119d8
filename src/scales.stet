// Puts a period's months on one scale. A month's exact amounts are fractions whose divisor comes
// from its own rate and stakes, so they can only be added up over a common one.
import big { Integer }
import ./books { Books }
import ./money
import ./periods { Period }
import ./stakes { Stakes }

// Multiplying one of a month's exact amounts by `factor` puts it over the common divisor.
pub data MonthScale { stakes: Stakes, factor: Integer }

pub type Scales { pub readonly months: List<MonthScale>, pub readonly divisor: Integer }
  claim @divisor.value() > 0

pub fn Scales.new(period: Period) -> Scales {
  // **One scale.** Each month has its own tree's stakes, and its amounts keep just their true size.
  claim result.fit(period)
  claim every at, each in period.books {
    if Stakes(each.tree) returns own { identical(result.months[at].stakes, own) }
  }

  claim every at, each in period.books {
    result.months[at].factor.value() * own_divisor(each, result.months[at].stakes)
      == result.divisor.value()
  }

  month_stakes = period.books.map(each => Stakes(each.tree))
  divisors = List.filled_by(
    period.books.size,
    at => period.books[at].unit_value().mul(month_stakes[at].whole()),
  )

  var divisor = Integer.from_int(1)
  prove every at in 0..divisors.size {
    divisors[at].value() == own_divisor(period.books[at], month_stakes[at])
      and divisors[at].value() > 0
  }

  for own in divisors { divisor = least_common_multiple(divisor, own) }

  months = List.filled_by(divisors.size, at => MonthScale {
    stakes: month_stakes[at],
    factor: exact_quotient(divisor, divisors[at]),
  })

  Scales { months, divisor }
}

// A plain product would do, but in a deep tree it would make every sum many times as long.
fn least_common_multiple(one: Integer, other: Integer) -> Integer {
  claim if one.value() > 0 and other.value() > 0 { result.value() > 0 }

  one.mul(exact_quotient(other, one.magnitude.gcd(other.magnitude).to_integer()))
}

fn exact_quotient(multiple: Integer, divisor: Integer) -> Integer {
  claim result.value() * divisor.value() == multiple.value()

  division = multiple.div_rem_floor(divisor) else panic("no divisor is 0")
  if not division.remainder.is_zero() { panic("that's a multiple of the divisor") }
  division.quotient
}

// ## Terms for claims

// Whether there's a stake for each company in each month.
pub spec fn Scales.fit(self, period: Period) -> Bool {
  @months.size == period.books.size
    and every at, each in period.books { @months[at].stakes.owned.size == each.filings.size }
}

// What a month's exact amounts are divided by in a report on it alone.
spec fn own_divisor(books: Books, stakes: Stakes) -> Int {
  books.rate.units * money.unit_size(books.query.currency) * stakes.owned[0].value()
}
