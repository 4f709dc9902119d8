// Compares every total that can be reached from a report with the plain model, on random groups.
import random
import ./handles
import ./helpers { Office }
import ./model as plain {
  check_flags, check_source, large, Model, random_model, Receipts, Scale, small, units_of,
}
import ./totals { SplitInMonth }
import ./unused

const splits: List<SplitInMonth> = [:company, :account, :owner]

// Checks one breakdown, and returns its parts.
fn check_parts(model: Model, total: ShownTotal, listing: Parts) -> List<ShownTotal> {
  expect listing.parts.sum(part => units_of(part.amount)) + units_of(listing.rounding)
    == units_of(total.amount)

  // The parts make up the total before rounding too, so none was left out or counted twice.
  expect listing.parts.sum(part => model.exact(part)) == model.exact(total)
  listing.parts
}

// A report on a random group, whose data replaced other groups' and has itself been replaced since.
data Trial { office: Office, model: Model, receipts: Receipts, report: Report }

fn random_trial(scale: Scale, edit rng: random.Rng) -> Trial {
  var office = Office()
  for _ in 0..rng.below(4) {
    _ = random_model(small, edit rng).load_into(edit office, edit rng)
  }

  model = random_model(scale, edit rng)
  receipts = model.load_into(edit office, edit rng)
  gathered = office.books(model.head, model.coin.code)
  :report(first) =
    report(gathered, unused.find(office.state, gathered).shown()) else panic("not a report")
  _ = random_model(scale, edit rng).load_into(edit office, edit rng)
  Trial { office, model, receipts, report: first }
}

// Checks the report itself, and returns the totals that it shows.
fn Trial.check_report(self) -> List<ShownTotal> {
  check_flags(@model, @report.flagged)
  [@report.total]
    + check_parts(@model, @report.total, @report.by_account)
    + check_parts(@model, @report.total, @report.by_owner)
    + @report.flagged.flags.flat_map(flag => flag.sides.map(side => side.total))
}

fn Trial.check_amount(self, total: ShownTotal) {
  expect units_of(total.amount) == @model.rounded(@model.exact(total))
}

// Checks one way to open a total, and returns its parts.
fn Trial.check_expansion(self, total: ShownTotal, split: SplitInMonth) -> List<ShownTotal> {
  (gathered, selection) = handles.open(@office.state, total.handle)
  match list(gathered, selection, :parts(split)).page_at(0) {
    :parts(opened) => {
      expect opened.total == total
      check_parts(@model, total, opened.page.value)
    }
    :source(opened) => {
      expect opened.total == total
      check_source(@model, @receipts, total, opened.source)
      []
    }
    else => panic("not an expansion")
  }
}

test "every total in reach of a report matches the model, after all of its data is replaced" (
  seed: u64,
) {
  var rng = random.new(seed)
  trial = random_trial(small, edit rng)
  var unopened = trial.check_report(), seen = Set<Text>()
  while unopened.pop() is some(total) {
    trial.check_amount(total)
    if not seen.add(total.handle) { continue }
    for split in splits { unopened.append(trial.check_expansion(total, split)) }
  }
}

test "in a large group, so does each total on a random way down to a line" (seed: u64) {
  set_time_limit(120s)
  var rng = random.new(seed)
  trial = random_trial(large, edit rng)
  var parts = trial.check_report().filter(total => total.trade is none)
  while rng.choice(parts) is some(total) {
    trial.check_amount(total)
    split: SplitInMonth = if rng.below(5) == 0 { splits[rng.below(3)] } else { :company }
    parts = trial.check_expansion(copy total, split)
  }
}
