// Compares every total that can be reached from a report with a slow, plain model, on random
// groups. The model is written from the spec's words, and calls none of the code's arithmetic.
import random
import ./figures { Line, Trade }
import ./helpers { Office }
import ./money { Currency, Money }
import ./ownership { Percent, Share }
import ./rates { Price, Rate }
import ./stakes { Owners }

// `unit` is the smallest amount, in ten-thousandths, and `rate` is in millionths.
table Coin | code: Str | unit: Int | rate: Int {
  euro     | "EUR"     | 100       | 1_000_000
  dollar   | "USD"     | 100       | 917_431
  yen      | "JPY"     | 10_000    | 6_173
  dinar    | "KWD"     | 10        | 2_987_654
}

// `share` is in hundredths of a percent.
data Firm { parent: Text?, share: Int, coin: Coin, lines: List<Line> = [] }
data Model { firms: Map<Text, Firm>, head: Text, coin: Coin }

const max_firms = 5
const whole: i128 = 10_000_000_000_000_000  // 100%, with room for four shares to be multiplied

fn Model.owns(self, top: Str, company: Str) -> Bool {
  top == company or (@firms.get(company)?.parent is some(parent) and @owns(top, parent))
}

fn Model.subsidiaries(self, top: Str) -> List<Text> {
  @firms.keys().filter(name => @firms[name].parent == top)
}

fn Model.is_inside(self, top: Str, company: Str, line: Line) -> Bool {
  line.trade is some(trade) and @owns(top, company) and @owns(top, trade.partner)
}

// A parent eliminates the trades that are inside its group, but inside none of its subsidiaries'.
fn Model.eliminates(self, top: Str, company: Str, line: Line) -> Bool {
  @is_inside(top, company, line)
    and not @subsidiaries(top).any(sub => @is_inside(sub, company, line))
}

fn Model.stake(self, company: Str) -> i128 {
  if company == @head { return whole }
  firm = @firms[company]
  @stake(firm.parent else panic("it's under the head")) * firm.share / 10_000
}

// The sum of the lines that a total's labels select and `counts` accepts, for the owners of
// `bearer`.
fn Model.sum(self, total: ShownTotal, bearer: Str, counts: fn(Str, Line) -> Bool) -> i128 {
  var sum: i128 = 0
  for name, firm in @firms {
    for index, line in firm.lines {
      is_selected = (total.account is none or total.account == line.account)
        and (total.trade is none or total.trade == line.trade)
        and (total.line is none or total.line == index)
      if is_selected and counts(name, line) { sum += i128(line.amount.units) * firm.coin.rate }
    }
  }

  sum * match total.owners else Owners.all {
    :all => whole
    :group => @stake(bearer)
    :outside => whole - @stake(bearer)
  }
}

fn Model.group_sum(self, total: ShownTotal, top: Str) -> i128 {
  var sum = @sum(total, top, (name, _) => name == top)
    - @sum(total, top, (name, line) => @eliminates(top, name, line))
  for subsidiary in @subsidiaries(top) { sum += @group_sum(total, subsidiary) }

  sum
}

fn Model.exact(self, total: ShownTotal) -> i128 {
  if total.at is some(parent) {
    return -@sum(total, parent, (name, line) => {
      (total.company is none or total.company == name) and @eliminates(parent, name, line)
    })
  }

  company = total.company else panic("a total has a parent or a company")
  if total.kind is not :group { return @sum(total, company, (name, _) => name == company) }
  if total.owners is not none { return @group_sum(total, company) }

  // A group's result is just its dealings with everyone else.
  @sum(total, company, (name, line) => @owns(company, name) and not @is_inside(company, name, line))
}

// In ten-thousandths, with a tie going away from zero.
fn Model.rounded(self, exact: i128) -> i128 {
  divisor = whole * @coin.rate * @coin.unit
  (2 * exact.abs() + divisor) / (2 * divisor) * exact.sign() * @coin.unit
}

// What one company has booked for a trade, in ten-thousandths of its currency.
fn Model.side(self, company: Str, trade: Trade) -> Int? {
  lines = @firms[company].lines.filter(line => line.trade == trade)
  if lines.is_empty() { none } else { lines.sum(line => line.amount.units) }
}

fn Model.is_disputed(self, company: Str, trade: Trade) -> Bool {
  if not @firms.has(trade.partner) { return true }
  if not @owns(@head, trade.partner) { return false }
  ours = @side(company, trade) else panic("the company has this trade")
  theirs = @side(trade.partner, Trade { ..trade, partner: company }) else return true
  (one, other) = (@firms[company].coin, @firms[trade.partner].coin)
  2 * (ours * one.rate + theirs * other.rate).abs() >= one.unit * one.rate + other.unit * other.rate
}

fn Model.disputed_sides(self) -> Set<(Text, Trade)> {
  var sides = Set<(Text, Trade)>()
  for name, firm in @firms {
    for trade in firm.lines.filter_map(line => line.trade) {
      if @owns(@head, name) and @is_disputed(name, trade) { sides.add((name, trade)) }
    }
  }

  sides
}

fn random_model(edit rng: random.Rng) -> Model {
  names = List.filled_by(1 + rng.below(max_firms), at => if at == 0 { "hq" } else { "c{at}" })
  var firms = Map<Text, Firm>()
  for at, name in names {
    firms[name] = Firm {
      parent: if at == 0 { none } else { names[rng.below(at)] },
      share: [10_000, 5_000, 3_333, 1][rng.below(4)],
      coin: Coin.all[rng.below(4)],
    }
  }

  for _ in 0..rng.below(8) { add_dealing(edit firms, edit rng) }

  Model { firms, head: names[rng.below(names.size) / 2], coin: Coin.all[rng.below(4)] }
}

// Adds an outside sale or an internal one, whose other side may be right, nearly right or missing.
fn add_dealing(edit firms: Map<Text, Firm>, edit rng: random.Rng) {
  names = firms.keys()
  (seller, buyer) =
    (names[rng.below(names.size)], (names + ["stranger"])[rng.below(names.size + 1)])
  (account, reference) = (["sales", "costs"][rng.below(2)], ["a", "b:%"][rng.below(2)])
  coin = firms[seller].coin
  units = (rng.below(20_000) - 5_000) * coin.unit
  trade: Trade? = if buyer == seller { none } else { Trade { partner: buyer, reference } }
  firms[seller].lines.push(Line { account, amount: Money.units(units), trade })
  if trade is none or rng.below(5) == 0 { return }

  edit other = firms.get(buyer) else return
  count = units * coin.rate / other.coin.rate / other.coin.unit + [0, 0, 1, -1][rng.below(4)]
  other.lines.push(Line {
    account: "costs",
    amount: Money.units(-count * other.coin.unit),
    trade: Trade { partner: seller, reference },
  })
}

fn Office.load(edit self, model: Model) {
  @set_rates(Coin.all.map(coin => (Currency(coin.code), Rate(Price.units(coin.rate * 1_000_000)))))
  var subsidiaries = List<(Name, Name, Share)>()
  for name, firm in model.firms {
    @file(name, firm.coin.code, firm.lines)
    if firm.parent is some(parent) {
      subsidiaries.push((name, parent, Percent.units(firm.share * 100)))
    }
  }

  @own(subsidiaries)
}

fn units_of(amount: Str) -> i128 { (Money.read(amount) else panic("not an amount")).units }

// Checks one breakdown, and returns its parts.
fn check_parts(model: Model, total: ShownTotal, listing: Parts) -> List<ShownTotal> {
  expect listing.parts.sum(part => units_of(part.amount)) + units_of(listing.rounding)
    == units_of(total.amount)

  // The parts make up the total before rounding too, so none was left out or counted twice.
  expect listing.parts.sum(part => model.exact(part)) == model.exact(total)
  listing.parts
}

fn check_flags(model: Model, flagged: Flags) {
  var sides = List<(Text, Trade)>()
  for flag in flagged.flags {
    expect units_of(flag.difference)
      == model.rounded(flag.sides.sum(side => model.exact(side.total)))
    expect flag.sides.sum(side => units_of(side.total.amount)) + units_of(flag.rounding)
      == units_of(flag.difference)
    for side in flag.sides {
      company = side.total.company else panic("a side has a company")
      trade = side.total.trade else panic("a side has a trade")
      expect units_of(side.booked) == i128(model.side(company, trade) else panic("no such side"))
      sides.push((company, trade))
    }
  }

  expect Set.of(sides) == model.disputed_sides() and sides.size == model.disputed_sides().size
}

test "every total in reach of a report matches the model, after all of its data is replaced" (
  seed: u64,
) {
  var rng = random.new(seed), office = Office()
  model = random_model(edit rng)
  office.load(random_model(edit rng))
  office.load(model)
  :report(first) = report(office.books(model.head, model.coin.code)) else panic("not a report")
  office.load(random_model(edit rng))

  check_flags(model, first.flagged)
  var unopened: List<ShownTotal> = [first.total], seen = Set<Text>()
  unopened.append(check_parts(model, first.total, first.by_account))
  unopened.append(check_parts(model, first.total, first.by_owner))
  unopened.append(first.flagged.flags.flat_map(flag => flag.sides.map(side => side.total)))
  while unopened.pop() is some(total) {
    expect units_of(total.amount) == model.rounded(model.exact(total))
    if not seen.add(total.handle) { continue }

    (gathered, selection) = handles.open(office.state, total.handle)
    for split in Split.all {
      match expand(gathered, selection, split, 0) {
        :parts(opened) => {
          expect opened.total == total
          unopened.append(check_parts(model, total, opened.page.value))
        }
        :source(opened) => expect opened.total == total
        else => panic("not an expansion")
      }
    }
  }
}
