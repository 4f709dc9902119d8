// Puts a period's months on one scale. A month's exact amounts are fractions whose divisor comes
// from its own rate and stakes, so they can only be added up over a common one.
import big { Integer }
import ./books { Books }
import ./periods { Period }
import ./stakes { Stakes }

// Multiplying one of a month's exact amounts by `factor` puts it over the common divisor.
pub data MonthScale { stakes: Stakes, factor: Integer }

pub type Scales { pub readonly months: List<MonthScale>, pub readonly divisor: Integer }

pub fn Scales.new(period: Period) -> Scales {
  month_stakes = period.books.map(each => Stakes(each.tree))
  divisors = List.filled_by(
    period.books.size,
    at => period.books[at].unit_value().mul(month_stakes[at].whole()),
  )

  var divisor = Integer.from_int(1)
  for own in divisors { divisor = least_common_multiple(divisor, own) }

  months = List.filled_by(divisors.size, at => MonthScale {
    stakes: month_stakes[at],
    factor: exact_quotient(divisor, divisors[at]),
  })

  Scales { months, divisor }
}

// A plain product would do, but in a deep tree it would make every sum many times as long.
fn least_common_multiple(one: Integer, other: Integer) -> Integer {
  one.mul(exact_quotient(other, one.magnitude.gcd(other.magnitude).to_integer()))
}

fn exact_quotient(multiple: Integer, divisor: Integer) -> Integer {
  division = multiple.div_rem_floor(divisor) else panic("no divisor is 0")
  if not division.remainder.is_zero() { panic("that's a multiple of the divisor") }
  division.quotient
}
