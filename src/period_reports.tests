// Compares every total that can be reached from a period's report with a plain model, which adds up
// the plain models of its months. Companies are bought, sold and moved at random between them.
import big { Integer }
import random
import time { YearMonth }
import ./explanations { Split }
import ./figures { Line, Trade }
import ./helpers { nth_month, Office }
import ./model as plain { large, Model, Receipts, Scale, small, units_of }
import ./money { Money }
import ./names { Name }
import ./ownership { Percent }
import ./period_handles
import ./replies { Flags, Kind, Parts, Reply, Report, ShownFlag, ShownTotal, ShownUnused }
import ./reports
import ./stakes { Owners }

const none_unused = ShownUnused { count: 0, companies: [] }

// The names don't sort as any tree has them.
fn random_names(scale: Scale, edit rng: random.Rng) -> List<Text> {
  var others = List.filled_by(scale.firms - 1, at => "{["c", "Z", "x.."][at % 3]}{at}")
  rng.shuffle(edit others)
  ["hq"] + others.first_items(others.size - rng.below(scale.firms) / (1 + rng.below(4)))
}

fn random_months(scale: Scale, count: Size, edit rng: random.Rng) -> List<Model> {
  tolerance = plain.random_tolerance(edit rng)
  var models = List<Model>()
  for _ in 0..count {
    models.push(plain.random_model_of(random_names(scale, edit rng), scale, tolerance, edit rng))
  }

  kept = models[0].firms.keys().filter(name => models.all(model => model.firms.has(name)))
  (head, coin) = (kept[rng.below(kept.size) / 2], models[0].coin)
  for edit model in models { model = Model { ..model, head, coin } }

  // Invoices whose other sides are booked in any month, for the right amount or not.
  for _ in 0..2 * kept.size {
    (seller, buyer) = (kept[rng.below(kept.size)], kept[rng.below(kept.size)])
    if seller == buyer { continue }
    for (company, partner, amount) in [(seller, buyer, 7), (buyer, seller, -7 + rng.below(5) / 4)] {
      line = Line {
        account: "late",
        amount: Money(amount),
        trade: Trade { partner, reference: "late" },
      }

      models[rng.below(count)].firms[company].lines.push(line)
    }
  }

  models
}

// A report on a random period, whose data has been replaced since.
data Trial { office: Office, models: List<Model>, receipts: List<Receipts>, report: Report }

fn random_trial(scale: Scale, count: Size, edit rng: random.Rng) -> Trial {
  models = random_months(scale, count, edit rng)
  var office = Office()
  var receipts = List.filled(count, Receipts {})
  var order = List.filled_by(count, at => at)
  rng.shuffle(edit order)
  for at in order {
    office.turn_to(at)
    if rng.below(2) == 0 {
      _ = plain.random_model(small, edit rng).load_into(edit office, edit rng)
    }

    receipts[at] = models[at].load_into(edit office, edit rng)
  }

  period = office.period(count, models[0].head, models[0].coin.code)
  :report(first) = reports.report(period.value, none_unused) else panic("not a report")
  for at in order {
    office.turn_to(at)
    _ = plain.random_model(small, edit rng).load_into(edit office, edit rng)
  }

  Trial { office, models, receipts, report: first }
}

fn months_in(total: ShownTotal) -> List<YearMonth> { total.months else panic("a total has months") }

fn Trial.model(self, month: YearMonth) -> Model { @models[helpers.month.months_until(month)] }

// The numbers of a company's lines that a total counts in one month.
fn lines_in(model: Model, total: ShownTotal, company: Str) -> List<Int> {
  lines = model.firms[company].lines
  List.filled_by(lines.size, at => at).filter(at => {
    is_here = match (total.kind, total.at, total.company) {
      (:group, _, some(top)) => model.owns(top, company)
      (_, some(parent), only) => (only is none or only == company)
        and model.owns(model.head, parent)
        and model.eliminates(parent, company, lines[at])
      (_, _, only) => only == company
    }

    is_here
      and (total.account is none or total.account == lines[at].account)
      and (total.trade is none or total.trade == lines[at].trade)
  })
}

fn Trial.has_lines(self, total: ShownTotal) -> Bool {
  months_in(total).any(month => {
    model = @model(month)
    model.firms.any((company, _) => not lines_in(model, total, company).is_empty())
  })
}

// What the total comes to, times all of the months' rates for the report's currency.
fn Trial.exact(self, total: ShownTotal) -> Integer {
  var sum = Integer.from_int(0)
  for month in months_in(total) {
    model = @model(month)
    var own = Integer.from_i128(model.exact(total))
    for at, other in @models {
      if nth_month(at) != month { own = own.mul_int(other.rate(other.coin)) }
    }

    sum = sum.add(own)
  }

  sum
}

// The amount is the nearest to the exact one, with a tie going away from zero.
fn Trial.check_amount(self, total: ShownTotal) {
  var one = Integer.from_i128(plain.whole)
  for model in @models { one = one.mul_int(model.rate(model.coin)) }

  exact = @exact(total)
  excess = Integer.from_i128(units_of(total.amount)).mul(one).sub(exact)
  against_half = excess.abs().mul_int(2).compare(one.mul_int(@models[0].coin.unit))
  expect against_half < 0 or (against_half == 0 and excess.sign() == exact.sign())
}

// Each line or elimination in a total of one company's.
fn Trial.entries_of(self, total: ShownTotal, company: Name) -> List<ShownTotal> {
  kind: Kind = if total.at is none { :line } else { :elimination }
  months_in(total).filter(month => @model(month).firms.has(company)).flat_map(month => {
    model = @model(month)
    lines_in(model, total, company).map(line => {
      ShownTotal {
        ..total,
        kind,
        line,
        months: [month],
        account: model.firms[company].lines[line].account,
      }
    })
  })
}

fn Trial.parts_of_group(self, total: ShownTotal, top: Name, names: [Name]) -> List<ShownTotal> {
  subsidiaries = names.map(company => {
    months = months_in(total).filter(month => @model(month).subsidiaries(top).has(company))
    is_group = months.any(month => not @model(month).subsidiaries(company).is_empty())
    ShownTotal { ..total, kind: if is_group { :group } else { :company }, company, months }
  })

  [ShownTotal { ..total, kind: :company }]
    + subsidiaries
    + [ShownTotal { ..total, kind: :eliminations, at: top, company: none }]
}

// The parts that README.md describes, in order, with no amounts or handles of their own.
fn Trial.parts_of(self, total: ShownTotal, split: Split) -> List<ShownTotal> {
  names = Set.of(@models.flat_map(model => model.firms.keys().map(name => Name(name))))
    .keys()
    .sorted_by(name => copy name.bytes)
  accounts: List<Name> = if total.account is some(only) {
    [only]
  } else {
    ["costs", "late", "sales"]
  }

  kinds: List<Owners> = if total.owners is some(only) { [only] } else { [:group, :outside] }
  candidates = match (split, total.company) {
    (:month, _) => return months_in(total).map(month => ShownTotal { ..total, months: [month] })
    (:owner, _) => return kinds.map(owners => ShownTotal { ..total, owners })
    (:account, _) => accounts.map(account => ShownTotal { ..total, account })
    (:company, none) => names.map(company => ShownTotal { ..total, company })
    (:company, some(top)) if total.kind is :group => @parts_of_group(total, top, names)
    (:company, some(company)) => @entries_of(total, company)
  }

  candidates.filter(part => @has_lines(part))
}

fn Trial.check_parts(self, total: ShownTotal, split: Split, listing: Parts) -> List<ShownTotal> {
  expect listing.parts.map(part => ShownTotal {
    ..part,
    amount: total.amount,
    handle: total.handle,
  }) == @parts_of(total, split)

  expect listing.parts.sum(part => units_of(part.amount)) + units_of(listing.rounding)
    == units_of(total.amount)

  // The parts make up the total before rounding too, so no line was left out or counted twice.
  var left = @exact(total)
  for part in listing.parts { left = left.sub(@exact(part)) }

  expect left.is_zero()
  listing.parts
}

// The two companies of a flag's trade, and its reference.
fn trade_of(flag: ShownFlag) -> (Set<Name>, Text) {
  side = flag.sides[0].total
  (some(company), some(trade)) = (side.company, side.trade) else panic("a side has a trade")
  (Set.of([company, trade.partner]), trade.reference)
}

fn Trial.check_flags(self) {
  Flags { count, tolerance, flags, next } = @report.flagged
  expect count == flags.size and next is none
  expect flags.map(flag => flag.month else panic("a flag has a month")).is_sorted()
  for at, model in @models {
    own = flags.filter(flag => flag.month == nth_month(at))
    plain.check_flags(model, Flags { count: own.size, tolerance, flags: own, next: none })
    expect own.all(flag => flag.sides.all(side => months_in(side.total) == [nth_month(at)]))
  }

  for flag in flags {
    sides = flags
      .filter(other => other.reason is not :unknown_partner and trade_of(other) == trade_of(flag))
      .flat_map(other => other.sides)
    expect flag.clears
      == (flag.reason is not :unknown_partner
        and sides.all(side => side.currency == sides[0].currency)
        and sides.sum(side => units_of(side.booked)) == 0)
  }
}

// Checks the report itself, and returns the totals that it shows.
fn Trial.check_report(self) -> List<ShownTotal> {
  total = @report.total
  expect months_in(total) == List.filled_by(@models.size, at => nth_month(at))
  expect total.kind is :group and total.company == @models[0].head
  @check_flags()
  [total]
    + @check_parts(total, :account, @report.by_account)
    + @check_parts(total, :owner, @report.by_owner)
    + @check_parts(total, :month, @report.by_month else panic("a period has months"))
    + @report.flagged.flags.flat_map(flag => flag.sides.map(side => side.total))
}

// Checks one way to open a total, and returns its parts.
fn Trial.check_expansion(self, total: ShownTotal, split: Split) -> List<ShownTotal> {
  (period, selection) = period_handles.open(@office.state, total.handle)
  match reports.list(period, selection, :parts(split)).page_at(0) {
    :parts(opened) => {
      expect opened.total == total
      @check_parts(total, split, opened.page.value)
    }
    :source(opened) => {
      expect opened.total == total and split is :company
      [month] = months_in(total) else panic("a line has one month")
      receipts = @receipts[helpers.month.months_until(month)]
      plain.check_source(@model(month), receipts, total, opened.source)
      []
    }
    else => panic("not an expansion")
  }
}

test "every total in reach of a period matches the model, after all of its data is replaced" (
  seed: u64,
) {
  set_time_limit(120s)
  var rng = random.new(seed)
  trial = random_trial(Scale { firms: 5, dealings: 3 }, 1 + rng.below(3), edit rng)
  var unopened = trial.check_report(), seen = Set<Text>()
  while unopened.pop() is some(total) {
    trial.check_amount(total)
    if not seen.add(total.handle) { continue }
    for split in Split.all { unopened.append(trial.check_expansion(total, split)) }
  }
}

test "in a long period or a large group, so does each total on a random way down" (seed: u64) {
  set_time_limit(120s)
  var rng = random.new(seed)
  (scale, count) = if rng.below(2) == 0 {
    (small, 24)
  } else {
    (Scale { ..large, dealings: 50 }, 3)
  }

  trial = random_trial(scale, count, edit rng)
  var parts = trial.check_report().filter(total => total.trade is none)
  while rng.choice(parts) is some(total) {
    trial.check_amount(total)
    split: Split = if rng.below(5) == 0 { Split.all[rng.below(4)] } else { :company }
    parts = trial.check_expansion(copy total, split)
  }
}

// The amounts in a report, and each flag's month, trade and difference.
fn amounts_and_flags(reply: Reply) -> (List<Text>, List<(YearMonth?, (Set<Name>, Text), Text)>) {
  :report(shown) = reply else panic("not a report")
  parts = shown.by_account.parts + shown.by_owner.parts + (shown.by_month?.parts else [])
  flags = shown.flagged.flags.map(flag => (flag.month, trade_of(flag), copy flag.difference))
  ([shown.total.amount] + parts.map(part => copy part.amount), flags)
}

test "a larger tolerance changes no amount and adds no flag, in a period or in a month" (
  seed: u64,
) {
  var rng = random.new(seed), office = Office()
  models = random_months(small, 3, edit rng)
  for at, model in models {
    office.turn_to(at)
    _ = model.load_into(edit office, edit rng)
  }

  is_for_a_period = rng.below(2) == 0
  seen = List.filled_by(4, _ => plain.random_tolerance(edit rng)).sorted().map(millionths => {
    office.set_tolerance(Percent.units(millionths))
    period = office.period(3, models[0].head, models[0].coin.code)
    amounts_and_flags(
      if is_for_a_period {
        reports.report(period.value, none_unused)
      } else {
        reports.report(period.books[0], none_unused)
      }
    )
  })

  for at in 1..seen.size {
    ((amounts, flags), (earlier_amounts, earlier_flags)) = (seen[at], seen[at - 1])
    expect amounts == earlier_amounts and flags.all(flag => earlier_flags.has(flag))
  }
}
