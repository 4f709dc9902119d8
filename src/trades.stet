// Finds the internal trades whose two sides disagree.
import big { Integer }
import ./books { Books, Filing }
import ./figures { Line, Trade }
import ./money
import ./names { Name }
import ./ownership { Percent }
import ./state { Stamp, State }
import ./tolerance { Tolerance }

// All of one company's lines that name the same partner and reference. `units` counts the smallest
// unit of its currency, and `unit_value` is what one of those is worth at the month's rate.
pub data Side { company: Size, trade: Trade, units: i128, unit_value: i128 } where unit_value > 0

pub type Flag =
  | mismatch(Side, Side)
  | one_sided(Side)        // The partner has no line for it, and it doesn't come to zero.
  | unknown_partner(Side)  // The partner isn't in the month's tree, so nothing was eliminated.

pub type Reason = mismatch | one_sided | unknown_partner

pub fn Side.value(self) -> Integer {
  Integer.from_i128(@units).mul(Integer.from_i128(@unit_value))
}

fn sides_agree(books: Books, one: Side, other: Side) -> Bool {
  if is_within_rounding(one, other) { return true }
  if books.tolerance == 0 { return false }  // This only saves time.
  books.filings[one.company].figures.currency != books.filings[other.company].figures.currency
    and is_within_tolerance(one, other, books.tolerance)
}

// Each side may have been rounded by less than half of its smallest unit.
fn is_within_rounding(one: Side, other: Side) -> Bool {
  spec net = one.units * one.unit_value + other.units * other.unit_value
  spec gap = max(net, -net)

  // **Agreeing.** The gap is less than half of each side's smallest unit, added together.
  claim result == (2 * gap < one.unit_value + other.unit_value)

  // In one currency, the sides have to cancel exactly.
  claim if one.unit_value == other.unit_value { result == (one.units + other.units == 0) }

  // In two, a side that was converted from the other and rounded is accepted, and a gap of a whole
  // unit of the coarser currency never is.
  claim if 2 * gap <= max(one.unit_value, other.unit_value) { result }
  claim if gap >= max(one.unit_value, other.unit_value) { not result }

  // Nobody is flagged for rounding alone, even if both sides rounded the trade's true worth.
  claim every worth: i128 {
    if -one.unit_value < 2 * (one.units * one.unit_value - worth) < one.unit_value
        and -other.unit_value < 2 * (other.units * other.unit_value + worth) < other.unit_value {
      result
    }
  }

  allowance = Integer.from_i128(one.unit_value).add(Integer.from_i128(other.unit_value))
  one.value().add(other.value()).abs().mul_int(2).compare(allowance) < 0
}

// Each side may have been booked at its own day's rate.
fn is_within_tolerance(one: Side, other: Side, tolerance: Tolerance) -> Bool {
  spec one_size = size_of(one.units * one.unit_value)
  spec other_size = size_of(other.units * other.unit_value)

  claim result == tolerates(tolerance, one.units * one.unit_value, other.units * other.unit_value)

  // No tolerance hides a side with the wrong sign, or one that's over a tenth short of the other.
  claim if one.units != 0 and one.units.sign() == other.units.sign() { not result }
  claim if 10 * min(one_size, other_size) < 9 * max(one_size, other_size) { not result }

  (ours, theirs) = (one.value(), other.value())
  larger = if ours.abs().compare(theirs.abs()) > 0 { ours.abs() } else { theirs.abs() }
  ours.add(theirs).abs().mul_int(Percent(100).units).compare(larger.mul_int(tolerance.units)) <= 0
}

// A trade with a company of the tree that's outside this report isn't internal to it, and isn't
// looked at.
pub fn flags(books: Books) -> List<Flag> {
  // **Flags.** Each side of a disputed trade is in just one flag, and no other side is in any.
  claim if books.is_valid() {
    every company in 0..books.filings.size {
      every trade: Trade {
        result.count(flag => flag.shows(company, trade))
          == if is_disputed(books, company, trade) { 1 } else { 0 }
      }
    }
  }

  // Each flag has the right reason, and what each company booked.
  claim if books.is_valid() {
    every flag in result { flag.is_true_of(books) }
  }

  sides = List.filled_by(books.filings.size, company => units_by_trade(books, company))
  in_tree = Set.of(books.whole_tree.members.map(member => member.name))
  var found = List<Flag>()
  for company, own_sides in sides {
    invariant if books.is_valid() {
      every flag in found { flag.is_true_of(books) }
    }

    invariant if books.is_valid() {
      every c in 0..books.filings.size {
        every t: Trade {
          found.count(flag => flag.shows(c, t))
            == if is_disputed(books, c, t) and first_side(books, c, t).0 < company { 1 } else { 0 }
        }
      }
    }

    for trade, units in own_sides {
      invariant if books.is_valid() {
        every flag in found { flag.is_true_of(books) }
      }

      invariant if books.is_valid() {
        every c in 0..books.filings.size {
          every t: Trade {
            found.count(flag => flag.shows(c, t))
              == if is_disputed(books, c, t)
                  and (first_side(books, c, t).0 < company
                    or (first_side(books, c, t).0 == company
                      and not _rest.has(first_side(books, c, t).1))) {
                        1
                      } else {
                        0
                      }
          }
        }
      }

      side = side_of(books, company, trade, units)
      if flag_from(books, sides, in_tree, side) is some(flag) { found.push(flag) }
    }
  }

  found
}

// Returns the flag for one side's trade, unless the two sides agree or the other one comes first.
fn flag_from(books: Books, sides: [Map<Trade, i128>], in_tree: Set<Name>, side: Side) -> Flag? {
  proved require side.company < books.filings.size and sides.size == books.filings.size
  proved require every name: Name { in_tree.has(name) == books.whole_tree.has(name) }
  proved require if books.is_valid() {
    side.is_in(books) and every company, sums in sides { are_sides_of(sums, books, company) }
  }

  claim if books.is_valid() and result is some(flag) { flag.is_true_of(books) }
  claim if books.is_valid() {
    every company in 0..books.filings.size {
      every trade: Trade {
        (result is some(flag) and flag.shows(company, trade))
          == (is_disputed(books, company, trade)
            and first_side(books, company, trade) == (side.company, side.trade))
      }
    }
  }

  partner = books.position(side.trade.partner) else {
    return if in_tree.has(side.trade.partner) { none } else { :unknown_partner(side) }
  }

  reverse_trade = Trade { partner: books.name(side.company), reference: side.trade.reference }
  partner_units = sides[partner].get(reverse_trade) else {
    return if side.units == 0 { none } else { :one_sided(side) }
  }

  if partner < side.company { return none }  // It was compared from the partner's side.
  other = side_of(books, partner, reverse_trade, partner_units)
  proof if books.is_valid() { sides_agree_as_their_filings_do(books, side, other) }
  prove if books.is_valid() {
    other_side(books, partner, other.trade) == (side.company, side.trade)
  }

  prove if books.is_valid() {
    dispute(books, partner, other.trade) == dispute(books, side.company, side.trade)
  }

  if sides_agree(books, side, other) { none } else { :mismatch(side, other) }
}

fn units_by_trade(books: Books, company: Size) -> Map<Trade, i128> {
  claim if books.is_valid() { are_sides_of(result, books, company) }

  figures = books.filings[company].figures
  unit = money.smallest_unit(figures.currency)
  var sums = Map<Trade, i128>()
  for done, line in figures.lines {
    invariant every trade: Trade {
      sums.has(trade) == any earlier in figures.lines[..done] { earlier.trade == trade }
    }

    invariant if books.is_valid() {
      every trade: Trade {
        (sums.get(trade) else 0) * unit.units == booked(figures.lines[..done], trade)
      }
    }

    if line.trade is some(trade) {
      sums.get_or_insert(trade, 0) += line.amount.units / unit.units
    }
  }

  sums
}

fn side_of(books: Books, company: Size, take trade: Trade, units: i128) -> Side {
  filing = books.filings[company]
  unit = money.smallest_unit(filing.figures.currency)
  Side { company, trade, units, unit_value: i128(unit.units) * filing.rate.units }
}

// **Nothing owed.** Nobody has to chase a trade whose lines in the two companies cancel exactly,
// however many each has for it, including none.
pub proof fn a_settled_trade_is_never_flagged(books: Books, company: Size, trade: Trade) {
  require books.is_valid() and company < books.filings.size

  claim if other_side(books, company, trade) is some((partner, reverse_trade))
      and worth(books, company, trade) + worth(books, partner, reverse_trade) == 0 {
    flags(books).count(flag => flag.shows(company, trade)) == 0
  }
}

// **One currency.** Whatever the tolerance, two sides in one currency are flagged unless they
// cancel exactly.
pub proof fn a_gap_in_one_currency_is_always_flagged(
  state: State,
  as_of: Stamp?,
  books: Books,
  company: Size,
  trade: Trade,
) {
  require books.is_valid() and books.are_from(state, as_of) and has_side(books, company, trade)

  claim if other_side(books, company, trade) is some((partner, reverse_trade))
      and has_side(books, partner, reverse_trade)
      and books.filings[company].figures.currency == books.filings[partner].figures.currency
      and worth(books, company, trade) + worth(books, partner, reverse_trade) != 0
      and flags(books) returns found {
    found.count(flag => flag.shows(company, trade)) == 1
  }

  (partner, reverse_trade) = other_side(books, company, trade) else return
  (one, other) = (books.filings[company], books.filings[partner])
  if one.figures.currency != other.figures.currency { return }
  prove one.rate == other.rate
  unit = money.unit_size(one.figures.currency)
  (ours, theirs) = (booked(one.figures.lines, trade), booked(other.figures.lines, reverse_trade))
  a_side_has_whole_units(one.figures.lines, trade, unit)
  a_side_has_whole_units(other.figures.lines, reverse_trade, unit)
  a_gap_is_a_whole_unit(ours, theirs, unit, one.rate.units)

  prove if ours + theirs != 0 and has_side(books, partner, reverse_trade) {
    is_disputed(books, company, trade)
  }
}

proof fn a_side_has_whole_units(lines: [Line], trade: Trade, unit: Int) {
  require unit > 0 and every line in lines { line.amount.units % unit == 0 }

  claim booked(lines, trade) % unit == 0

  if lines.size > 0 { a_side_has_whole_units(lines[..lines.size - 1], trade, unit) }
}

proof fn a_gap_is_a_whole_unit(ours: Int, theirs: Int, unit: Int, rate: Int) {
  require unit > 0 and rate > 0 and ours % unit == 0 and theirs % unit == 0

  claim if ours + theirs != 0 { size_of(ours * rate + theirs * rate) >= unit * rate }
}

// **A larger tolerance** never flags a side that a smaller one accepts on the same figures.
pub proof fn a_larger_tolerance_flags_no_more(
  strict: Books,
  lenient: Books,
  company: Size,
  trade: Trade,
) {
  require lenient.differ_only_in_tolerance(strict) and strict.tolerance <= lenient.tolerance
  require strict.is_valid() and company < strict.filings.size

  claim if flags(lenient) returns fewer and flags(strict) returns more {
    fewer.count(flag => flag.shows(company, trade))
      <= more.count(flag => flag.shows(company, trade))
  }

  // The tolerance only comes into whether two sides agree, and those that did still do.
  if other_side(strict, company, trade) is some((partner, reverse_trade)) {
    (one, other) = (strict.filings[company], strict.filings[partner])
    prove if filings_agree(strict.tolerance, one, trade, other, reverse_trade) {
      filings_agree(lenient.tolerance, one, trade, other, reverse_trade)
    }
  }

  prove if is_disputed(lenient, company, trade) { is_disputed(strict, company, trade) }
}

proof fn sides_agree_as_their_filings_do(books: Books, one: Side, other: Side) {
  require one.is_in(books) and other.is_in(books)

  claim sides_agree(books, one, other) == filings_agree(
    books.tolerance,
    books.filings[one.company],
    one.trade,
    books.filings[other.company],
    other.trade,
  )
  claim sides_agree(books, one, other) == filings_agree(
    books.tolerance,
    books.filings[other.company],
    other.trade,
    books.filings[one.company],
    one.trade,
  )
}

// ## Terms for claims

// Whether a company has any line for a trade.
pub spec fn has_side(books: Books, company: Int, trade: Trade) -> Bool {
  books.filings.get(company) is some(filing)
    and any line in filing.figures.lines { line.trade == trade }
}

// What some lines come to for one trade, in ten-thousandths.
pub spec fn booked(lines: [Line], trade: Trade) -> Int {
  lines.sum(line => if line.trade == trade { line.amount.units } else { 0 })
}

// What a company has booked for a trade, at its rate.
spec fn worth(books: Books, company: Int, trade: Trade) -> Int {
  filing = books.filings.get(company) else return 0
  booked(filing.figures.lines, trade) * filing.rate.units
}

// The other company of a trade and what that calls it, if it's in this report.
pub spec fn other_side(books: Books, company: Int, trade: Trade) -> (Int, Trade)? {
  member = try books.tree.members.get(company)
  partner = try books.position(trade.partner)
  (partner, Trade { partner: member.name, reference: trade.reference })
}

// Whether the gap between a trade's two sides, at the month's rates, is under half of each one's
// unit, or is within the tolerance if they're in different currencies.
pub spec fn filings_agree(
  tolerance: Tolerance,
  one: Filing,
  trade: Trade,
  other: Filing,
  reverse_trade: Trade,
) -> Bool {
  ours = booked(one.figures.lines, trade) * one.rate.units
  theirs = booked(other.figures.lines, reverse_trade) * other.rate.units
  if one.figures.currency != other.figures.currency and tolerates(tolerance, ours, theirs) {
    return true
  }

  net = ours + theirs
  2 * max(net, -net)
    < money.unit_size(one.figures.currency) * one.rate.units
      + money.unit_size(other.figures.currency) * other.rate.units
}

// **Tolerance.** The gap is at most that percentage of the larger side, leaving out their signs. A
// tolerance's units are millionths.
pub spec fn tolerates(tolerance: Tolerance, ours: Int, theirs: Int) -> Bool {
  1_000_000 * size_of(ours + theirs) <= tolerance.units * max(size_of(ours), size_of(theirs))
}

spec fn size_of(amount: Int) -> Int { max(amount, -amount) }

// Why a company's side of a trade should be flagged, if it should.
pub spec fn dispute(books: Books, company: Int, trade: Trade) -> Reason? {
  opaque
  if not has_side(books, company, trade) { return none }
  (partner, reverse_trade) = other_side(books, company, trade) else {
    return if books.whole_tree.has(trade.partner) { none } else { :unknown_partner }
  }

  if not has_side(books, partner, reverse_trade) {
    return if booked(books.filings[company].figures.lines, trade) == 0 { none } else { :one_sided }
  }

  if filings_agree(
    books.tolerance,
    books.filings[company],
    trade,
    books.filings[partner],
    reverse_trade,
  ) {
    none
  } else {
    :mismatch
  }
}

pub spec fn is_disputed(books: Books, company: Int, trade: Trade) -> Bool {
  dispute(books, company, trade) is not none
}

// The side that a trade's flag is made from.
spec fn first_side(books: Books, company: Int, trade: Trade) -> (Int, Trade) {
  claim if has_side(books, company, trade) { has_side(books, result.0, result.1) }

  if other_side(books, company, trade) is some(other)
      and other.0 < company
      and has_side(books, other.0, other.1) {
    other
  } else {
    (company, trade)
  }
}

pub spec fn Flag.shows(self, company: Int, trade: Trade) -> Bool {
  match self {
    :mismatch(one, other) => (one.company == company and one.trade == trade)
      or (other.company == company and other.trade == trade)
    :one_sided(side) | :unknown_partner(side) => side.company == company and side.trade == trade
  }
}

pub spec fn Flag.is_true_of(self, books: Books) -> Bool {
  match self {
    :mismatch(one, other) => one.is_in(books)
      and other.is_in(books)
      and dispute(books, one.company, one.trade) == :mismatch
      and other_side(books, one.company, one.trade) == (other.company, other.trade)
    :one_sided(side) => side.is_in(books) and dispute(books, side.company, side.trade) == :one_sided
    :unknown_partner(side) =>
      side.is_in(books) and dispute(books, side.company, side.trade) == :unknown_partner
  }
}

// Whether a side has the sum of its company's lines, and that company's rate.
pub spec fn Side.is_in(self, books: Books) -> Bool {
  has_side(books, @company, @trade)
    and books.filings.get(@company) is some(filing)
    and @units * money.unit_size(filing.figures.currency) == booked(filing.figures.lines, @trade)
    and @unit_value == money.unit_size(filing.figures.currency) * filing.rate.units
}

spec fn are_sides_of(sums: Map<Trade, i128>, books: Books, company: Int) -> Bool {
  books.filings.get(company) is some(filing) and every trade: Trade {
    sums.has(trade) == has_side(books, company, trade)
      and (sums.get(trade) else 0) * money.unit_size(filing.figures.currency)
        == booked(filing.figures.lines, trade)
  }
}
