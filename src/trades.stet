// Finds the internal trades whose two sides disagree.
import big { Integer }
import ./books { Books }
import ./figures { Trade }
import ./money

// All of one company's lines that name the same partner and reference. `units` counts the smallest
// unit of its currency, and `unit_value` is what one of those is worth at the month's rate.
pub data Side { company: Size, trade: Trade, units: i128, unit_value: i128 } where unit_value > 0

pub type Flag =
  | mismatch(Side, Side)
  | one_sided(Side)        // The partner has no line for it.
  | unknown_partner(Side)  // The partner isn't in the month's tree, so nothing was eliminated.

pub fn Side.value(self) -> Integer {
  Integer.from_i128(@units).mul(Integer.from_i128(@unit_value))
}

// Each side may have been rounded by less than half of its smallest unit.
fn sides_agree(one: Side, other: Side) -> Bool {
  spec net = one.units * one.unit_value + other.units * other.unit_value
  spec gap = max(net, -net)

  // **Flags.** In one currency, the sides have to cancel exactly.
  claim if one.unit_value == other.unit_value { result == (one.units + other.units == 0) }

  // In two, a side that was converted from the other and rounded is accepted, and a gap of a whole
  // unit of the coarser currency never is.
  claim if 2 * gap <= max(one.unit_value, other.unit_value) { result }
  claim if gap >= max(one.unit_value, other.unit_value) { not result }

  allowance = Integer.from_i128(one.unit_value).add(Integer.from_i128(other.unit_value))
  one.value().add(other.value()).abs().mul_int(2).compare(allowance) < 0
}

// A trade with a company of the tree that's outside this report isn't internal to it, and isn't
// looked at.
pub fn flags(books: Books) -> List<Flag> {
  sides = List.filled_by(books.filings.size, company => units_by_trade(books, company))
  in_tree = Set.of(books.whole_tree.members.map(member => member.name))
  var found = List<Flag>()
  for company, own_sides in sides {
    for trade, units in own_sides {
      side = side_of(books, company, trade, units)
      partner = books.position(trade.partner) else {
        if not in_tree.has(trade.partner) { found.push(:unknown_partner(side)) }
        continue
      }

      reverse_trade = Trade { partner: books.name(company), reference: trade.reference }
      partner_units = sides[partner].get(reverse_trade) else {
        found.push(:one_sided(side))
        continue
      }

      if partner < company { continue }  // It was compared from the partner's side.
      other = side_of(books, partner, reverse_trade, partner_units)
      if not sides_agree(side, other) { found.push(:mismatch(side, other)) }
    }
  }

  found
}

fn units_by_trade(books: Books, company: Size) -> Map<Trade, i128> {
  figures = books.filings[company].figures
  unit = money.smallest_unit(figures.currency)
  var sums = Map<Trade, i128>()
  for line in figures.lines {
    if line.trade is some(trade) {
      sums.get_or_insert(trade, 0) += line.amount.units / unit.units
    }
  }

  sums
}

fn side_of(books: Books, company: Size, take trade: Trade, units: i128) -> Side {
  filing = books.filings[company]
  unit = money.smallest_unit(filing.figures.currency)
  Side { company, trade, units, unit_value: i128(unit.units) * filing.rate.units }
}
