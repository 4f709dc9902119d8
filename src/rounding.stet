// Turns exact amounts into ones that can be shown. Nothing is rounded anywhere else, and nothing is
// worked out from a rounded amount, so errors never build up.
import big { Integer }

// Each amount counts a currency's smallest unit.
pub type Breakdown {
  pub readonly total: Integer,
  pub readonly parts: List<Integer>,
  pub readonly rounding: Integer,
}
  // **Adding up.** The parts and the rounding make the total exactly.
  claim @total.value() == @parts.sum(part => part.value()) + @rounding.value()

// Whether `shown` is within half a unit of `exact / divisor`.
spec fn is_nearest(shown: Int, exact: Int, divisor: Int) -> Bool {
  -divisor <= 2 * (shown * divisor - exact) <= divisor
}

// `exact / divisor` as a whole number, with a tie going away from zero.
pub spec fn rounded(exact: Int, divisor: Int) -> Int {
  opaque
  if divisor <= 0 { return 0 }
  if exact < 0 {
    -((divisor - 2 * exact) / (2 * divisor))
  } else {
    (divisor + 2 * exact) / (2 * divisor)
  }
}

// Ties go away from zero, so that an amount and its opposite still cancel.
pub fn nearest(exact: Integer, divisor: Integer) -> Integer {
  proved require divisor.value() > 0
  claim is_nearest(result.value(), exact.value(), divisor.value())
  claim result.value() == rounded(exact.value(), divisor.value())

  exact.div_rounded(divisor, :half_up) else panic("the divisor is positive")
}

// Rounds some parts and their total. The true size of each is `exact / divisor`.
pub fn break_down(exact_parts: [Integer], divisor: Integer) -> Breakdown {
  proved require divisor.value() > 0

  // The total and each part are as close as can be to their true sizes.
  claim is_nearest(result.total.value(), exact_parts.sum(part => part.value()), divisor.value())
  claim result.parts.size == exact_parts.size
  claim every at in 0..exact_parts.size {
    is_nearest(result.parts[at].value(), exact_parts[at].value(), divisor.value())
  }

  // The same exact amount is always shown in the same way, as a part or as a total.
  claim result.total.value() == rounded(exact_parts.sum(part => part.value()), divisor.value())
  claim every at in 0..exact_parts.size {
    result.parts[at].value() == rounded(exact_parts[at].value(), divisor.value())
  }

  // Rounding can't hide a real amount: it's at most half a unit for the total and for each part.
  claim -(exact_parts.size + 1) <= 2 * result.rounding.value() <= exact_parts.size + 1

  var parts = List<Integer>(), exact_sum = Integer.from_int(0), shown_sum = Integer.from_int(0)
  for done, exact in exact_parts {
    invariant parts.size == done
    invariant exact_sum.value() == exact_parts[..done].sum(part => part.value())
    invariant -done * divisor.value()
      <= 2 * (shown_sum.value() * divisor.value() - exact_sum.value())
      <= done * divisor.value()

    shown = nearest(exact, divisor)
    exact_sum = exact_sum.add(exact)
    shown_sum = shown_sum.add(shown)
    parts.push(shown)
  }

  total = nearest(exact_sum, divisor)
  Breakdown { total, parts, rounding: total.sub(shown_sum) }
}

// Writes a count of units with a decimal point, as in "-0.50".
pub fn decimal_text(units: Integer, places: Size) -> Text {
  digits = units.abs().decimal().pad_start(places + 1, '0')
  point = digits.size - places
  sign = if units.negative { "-" } else { "" }
  if places == 0 { "{sign}{digits}" } else { "{sign}{digits[..point]}.{digits[point..]}" }
}
