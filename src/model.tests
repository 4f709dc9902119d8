// A slow, plain model of one month's report, on random groups. It's written from the spec's words,
// and calls none of the code's arithmetic.
import random
import ./figures { Line, Trade }
import ./helpers { Office }
import ./money { Currency, Money }
import ./names { Name }
import ./ownership { Percent, Share }
import ./rates { Price, Rate }
import ./replies { Flags, ShownTotal, Source }
import ./stakes { Owners }
import ./trades

// `unit` is the smallest amount, in ten-thousandths, and `usual_rate` is in millionths.
pub table Coin | code: Str | unit: Int | usual_rate: Int {
  euro         | "EUR"     | 100       | 1_000_000
  dollar       | "USD"     | 100       | 917_431
  yen          | "JPY"     | 10_000    | 6_173
  dinar        | "KWD"     | 10        | 2_987_654
}

// `share` is in hundredths of a percent.
pub data Firm { parent: Text?, share: Int, coin: Coin, lines: List<Line> = [] }

// `tolerance` is in millionths of the larger side.
pub data Model { firms: Map<Text, Firm>, rates: List<Int>, tolerance: Int, head: Text, coin: Coin }

// The revision that each load was given.
pub data Receipts { figures: Map<Text, Int> = Map(), ownership: Int = 0, rates: Int = 0 }

// The most companies and dealings that a random group may have.
pub data Scale { firms: Int, dealings: Int }

pub const small = Scale { firms: 5, dealings: 7 }
pub const large = Scale { firms: 40, dealings: 150 }
pub const whole: i128 = 10_000_000_000_000_000  // 100%, with room for four shares to be multiplied

pub fn Model.rate(self, coin: Coin) -> Int { @rates[Int(coin)] }

pub fn Model.owns(self, top: Str, company: Str) -> Bool {
  top == company or (@firms.get(company)?.parent is some(parent) and @owns(top, parent))
}

pub fn Model.subsidiaries(self, top: Str) -> List<Text> {
  @firms.keys().filter(name => @firms[name].parent == top)
}

fn Model.is_inside(self, top: Str, company: Str, line: Line) -> Bool {
  line.trade is some(trade) and @owns(top, company) and @owns(top, trade.partner)
}

// A parent eliminates the trades that are inside its group, but inside none of its subsidiaries'.
pub fn Model.eliminates(self, top: Str, company: Str, line: Line) -> Bool {
  @is_inside(top, company, line)
    and not @subsidiaries(top).any(sub => @is_inside(sub, company, line))
}

fn Model.stake(self, company: Str) -> i128 {
  if company == @head { return whole }
  firm = @firms[company]
  @stake(firm.parent else panic("it's under the head")) * firm.share / 10_000
}

// The sum of the lines that a total's labels select and `counts` accepts, for the owners of
// `bearer`.
fn Model.sum(self, total: ShownTotal, bearer: Str, counts: fn(Str, Line) -> Bool) -> i128 {
  var sum: i128 = 0
  for name, firm in @firms {
    for index, line in firm.lines {
      is_selected = (total.account is none or total.account == line.account)
        and (total.trade is none or total.trade == line.trade)
        and (total.line is none or total.line == index)
      if is_selected and counts(name, line) { sum += i128(line.amount.units) * @rate(firm.coin) }
    }
  }

  sum * match total.owners else Owners.all {
    :all => whole
    :group => @stake(bearer)
    :outside => whole - @stake(bearer)
  }
}

fn Model.group_sum(self, total: ShownTotal, top: Str) -> i128 {
  var sum = @sum(total, top, (name, _) => name == top)
    - @sum(total, top, (name, line) => @eliminates(top, name, line))
  for subsidiary in @subsidiaries(top) { sum += @group_sum(total, subsidiary) }

  sum
}

pub fn Model.exact(self, total: ShownTotal) -> i128 {
  if total.at is some(parent) {
    return -@sum(total, parent, (name, line) => {
      (total.company is none or total.company == name) and @eliminates(parent, name, line)
    })
  }

  company = total.company else panic("a total has a parent or a company")
  if total.kind is not :group { return @sum(total, company, (name, _) => name == company) }
  if total.owners is not none { return @group_sum(total, company) }

  // A group's result is just its dealings with everyone else.
  @sum(total, company, (name, line) => @owns(company, name) and not @is_inside(company, name, line))
}

// In ten-thousandths, with a tie going away from zero.
pub fn Model.rounded(self, exact: i128) -> i128 {
  divisor = whole * @rate(@coin) * @coin.unit
  (2 * exact.abs() + divisor) / (2 * divisor) * exact.sign() * @coin.unit
}

// What one company has booked for a trade, in ten-thousandths of its currency.
fn Model.side(self, company: Str, trade: Trade) -> Int? {
  lines = @firms[company].lines.filter(line => line.trade == trade)
  if lines.is_empty() { none } else { lines.sum(line => line.amount.units) }
}

fn Model.is_disputed(self, company: Str, trade: Trade) -> Bool {
  if not @firms.has(trade.partner) { return true }
  if not @owns(@head, trade.partner) { return false }
  ours = @side(company, trade) else panic("the company has this trade")
  theirs = @side(trade.partner, Trade { ..trade, partner: company }) else return ours != 0
  (one, other) = (@firms[company].coin, @firms[trade.partner].coin)
  values = [i128(ours) * @rate(one), i128(theirs) * @rate(other)]
  gap = (values[0] + values[1]).abs()
  if one != other and values.any(value => gap <= value.abs() * @tolerance / 1_000_000) {
    return false
  }

  2 * gap >= one.unit * @rate(one) + other.unit * @rate(other)
}

fn Model.reason(self, company: Str, trade: Trade) -> trades.Reason {
  if not @firms.has(trade.partner) { return :unknown_partner }
  if @side(trade.partner, Trade { ..trade, partner: company }) is none {
    :one_sided
  } else {
    :mismatch
  }
}

fn Model.disputed_sides(self) -> Set<(Text, Trade)> {
  var sides = Set<(Text, Trade)>()
  for name, firm in @firms {
    for trade in firm.lines.filter_map(line => line.trade) {
      if @owns(@head, name) and @is_disputed(name, trade) { sides.add((name, trade)) }
    }
  }

  sides
}

pub fn random_model(scale: Scale, edit rng: random.Rng) -> Model {
  names = List.filled_by(1 + rng.below(scale.firms), at => if at == 0 { "hq" } else { "c{at}" })
  random_model_of(names, scale, random_tolerance(edit rng), edit rng)
}

pub fn random_tolerance(edit rng: random.Rng) -> Int {
  if rng.below(2) == 0 { 0 } else { [1, 10_000, 100_000, rng.below(100_000)][rng.below(4)] }
}

// The first of `names` is at the top, and each of the others is under an earlier one.
pub fn random_model_of(names: [Text], scale: Scale, tolerance: Int, edit rng: random.Rng) -> Model {
  var firms = Map<Text, Firm>()
  reach = [2, 6, names.size][rng.below(3)]  // A parent is this near, so some trees are deep.
  for at, name in names {
    parent: Text? = if at == 0 { none } else { names[at - 1 - rng.below(min(at, reach))] }
    may_be_part_owned = part_owned_links(firms, parent) < 4
    firms[name] = Firm {
      parent,
      share: if may_be_part_owned { [10_000, 5_000, 3_333, 1][rng.below(4)] } else { 10_000 },
      coin: Coin.all[rng.below(4)],
    }
  }

  // Round rates make ties, and gaps that are just at the limit.
  rates = Coin.all.map(coin => [coin.usual_rate, 500_000, 1 + rng.below(3_000_000)][rng.below(3)])
  for _ in 0..rng.below(scale.dealings + 1) { add_dealing(edit firms, rates, tolerance, edit rng) }

  Model {
    firms,
    rates,
    tolerance,
    head: names[rng.below(names.size) / 2],
    coin: Coin.all[rng.below(4)],
  }
}

// How many of the shares from the top down to a company are under 100%.
fn part_owned_links(firms: Map<Text, Firm>, company: Text?) -> Int {
  firm = firms[company else return 0]
  if firm.parent is none { return 0 }
  part_owned_links(firms, firm.parent) + if firm.share < 10_000 { 1 } else { 0 }
}

// Adds an outside sale or an internal one, whose other side may be right, nearly right or missing.
// The seller may have reversed it, in full or all but one unit. The buyer's rate may be as far off
// as the tolerance allows, either way.
fn add_dealing(edit firms: Map<Text, Firm>, rates: [Int], tolerance: Int, edit rng: random.Rng) {
  names = firms.keys()
  (seller, buyer) =
    (names[rng.below(names.size)], (names + ["stranger"])[rng.below(names.size + 1)])
  (account, reference) = (["sales", "costs"][rng.below(2)], ["a", "b:%"][rng.below(2)])
  coin = firms[seller].coin
  units = (rng.below(20_000) - 5_000) * coin.unit
  trade: Trade? = if buyer == seller { none } else { Trade { partner: buyer, reference } }
  firms[seller].lines.push(Line { account, amount: Money.units(units), trade })
  is_reversed = rng.below(4) == 0
  if is_reversed {
    left = [0, 0, 1, -1][rng.below(4)] * coin.unit
    firms[seller].lines.push(Line { account: "sales", amount: Money.units(left - units), trade })
  }

  if trade is none or rng.below(if is_reversed { 2 } else { 5 }) == 0 { return }

  edit other = firms.get(buyer) else return
  worth = i128(units) * rates[Int(coin)]
  (least, most) =
    (worth * (1_000_000 - tolerance) / 1_000_000, worth * 1_000_000 / (1_000_000 - tolerance))
  booked_worth = [worth, worth, least, most][rng.below(4)]
  count = Int(booked_worth) / rates[Int(other.coin)] / other.coin.unit + [0, 0, 1, -1][rng.below(4)]
  other.lines.push(Line {
    account: "costs",
    amount: Money.units(-count * other.coin.unit),
    trade: Trade { partner: seller, reference },
  })
}

type Load = tree | rates | tolerance | figures(Text)

// The loads come in any order, so that any of them may be the one whose stamp a handle has.
pub fn Model.load_into(self, edit office: Office, edit rng: random.Rng) -> Receipts {
  var loads = @firms.keys().map(name => Load.figures(name)) + [:tree, :rates]
  if @tolerance > 0 or office.state.tolerance_of() is not none { loads.push(:tolerance) }
  rng.shuffle(edit loads)

  var receipts = Receipts {}
  for load in loads {
    match load {
      :tree => {
        office.own(@holdings())
        receipts.ownership = office.last_revision
      }
      :rates => {
        office.set_rates(
          Coin.all.map(coin => (Currency(coin.code), Rate(Price.units(@rate(coin) * 1_000_000))))
        )
        receipts.rates = office.last_revision
      }
      :tolerance => office.set_tolerance(Percent.units(@tolerance))
      :figures(name) => {
        office.file(name, @firms[name].coin.code, @firms[name].lines)
        receipts.figures[name] = office.last_revision
      }
    }
  }

  receipts
}

fn Model.holdings(self) -> List<(Name, Name, Share)> {
  @firms.filter_map(
    (name, firm) => (Name(name), Name(try firm.parent), Share(Percent.units(firm.share * 100)))
  )
}

pub fn units_of(amount: Str) -> i128 { (Money.read(amount) else panic("not an amount")).units }

pub fn check_source(model: Model, receipts: Receipts, total: ShownTotal, source: Source) {
  company = total.company else panic("a line has a company")
  firm = model.firms[company]
  line = firm.lines[total.line else panic("a line has a number")]
  expect (total.account, source.trade) == (some(line.account), line.trade)
  expect units_of(source.amount) == line.amount.units and source.currency == firm.coin.code
  expect source.revisions.figures == receipts.figures[company]
  expect source.revisions.ownership == receipts.ownership
  expect scaled(source.group_share, 14) == model.stake(total.at else company)

  if model.firms.any((name, each) => model.owns(model.head, name) and each.coin != model.coin) {
    expect scaled(source.rate, 6) == model.rate(firm.coin)
    expect scaled(source.report_rate, 6) == model.rate(model.coin)
    expect source.revisions.rates == receipts.rates
  } else {
    expect source.rate == "1" and source.report_rate == "1" and source.revisions.rates is none
  }
}

// A decimal number, times ten to the power of `places`.
fn scaled(number: Str, places: Size) -> i128 {
  (before, after) = number.cut('.')
  ("{before}{(after else "").pad_end(places, '0')}").to_int() else panic("not a number")
}

pub fn check_flags(model: Model, flagged: Flags) {
  percent = "{model.tolerance / 10_000}.{(model.tolerance % 10_000).zero_pad(4)}"
  expect flagged.tolerance == if model.tolerance == 0 { none } else { some(percent) }

  var sides = List<(Text, Trade)>()
  for flag in flagged.flags {
    expect units_of(flag.difference)
      == model.rounded(flag.sides.sum(side => model.exact(side.total)))
    expect flag.sides.sum(side => units_of(side.total.amount)) + units_of(flag.rounding)
      == units_of(flag.difference)
    for side in flag.sides {
      company = side.total.company else panic("a side has a company")
      trade = side.total.trade else panic("a side has a trade")
      expect units_of(side.booked) == i128(model.side(company, trade) else panic("no such side"))
      expect side.currency == model.firms[company].coin.code
      expect flag.reason == model.reason(company, trade)
      sides.push((company, trade))
    }
  }

  expect Set.of(sides) == model.disputed_sides() and sides.size == model.disputed_sides().size
}
