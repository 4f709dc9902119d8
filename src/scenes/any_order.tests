// Random runs of requests. A plain model says what each connection should hear after each step. It
// tries every waiting report again after every load, and keeps a copy of what each handle first
// opened to.
import json { Json }
import random
import server/scenarios { close, write_bytes }
import ./harness {
  connect, expand, february, field, figures, in_month, january, line, load, load_in, march, outcome,
  ownership, period, rates, replacing, report, restart, sales, send, with_id, with_server,
}

with scenarios

type Firm = hq | eu | de | us
type Caller = a | b

// Each company is listed after its parent.
table Shape | links: List<(Firm, Firm)> {
  regional  | [(:eu, :hq), (:us, :hq), (:de, :eu)]
  moved     | [(:eu, :hq), (:us, :hq), (:de, :us)]
  sold      | [(:eu, :hq), (:de, :eu)]
  alone     | []
}

fn Shape.has(self, name: Str) -> Bool { name == "hq" or @links.any(link => link.0.name == name) }

// What a dollar is worth in euros, if the rates say.
table Market | dollar: Int? {
  low        | 2
  high       | 3
  euros_only | none
}

data Sales { amount: Int, is_in_dollars: Bool }

// Names that no tree has. They sort before, between and after the others, or begin like them.
const strays = ["US", "e", "eu-2", "eu.", "us_"]

type Step =
  | own(Shape)
  | set_rates(Market)
  | file(Firm, Sales)
  | file_stray(name: Text, amounts: List<Int>)
  | file_next_month(Firm)
  | ask(Caller, Firm)
  | hang_up(Caller)
  | lose_power

// Most steps are figures and reports, so that most runs get to answer some that had to wait.
fn random_step(edit rng: random.Rng) -> Step {
  (firm, caller) = (Firm.all[rng.below(4)], Caller.all[rng.below(2)])
  match rng.below(28) {
    0..=3 => :own(Shape.all[rng.below(4)])
    4..=6 => :set_rates(Market.all[rng.below(3)])
    7..=12 => :file(firm, Sales { amount: 1 + rng.below(3), is_in_dollars: rng.below(3) == 0 })
    13 => :file_next_month(firm)
    14 => :hang_up(caller)
    15 => :lose_power
    16..=19 => :file_stray(strays[rng.below(5)], List.filled(rng.below(2), rng.below(2)))
    else => :ask(caller, firm)
  }
}

data Question { id: Int, caller: Caller, firm: Firm }

// `revisions` is keyed by "tree", "rates" or a company's name.
data Ledger {
  month: Text = "2026-12",
  shape: Shape? = none,
  market: Market? = none,
  filed: Map<Firm, Sales> = Map(),
  filed_by_strays: Map<Text, List<Int>> = Map(),
  revisions: Map<Text, Int> = Map(),
  waiting: List<Question> = [],
}

type Code = no_ownership | unknown_company | missing_rate

// What a report is told. An `Entry` names a company, and for a period its month too.
type Answer<Entry> =
  | refused(code: Code, month: Text?)
  | waiting(missing: List<Entry>)
  | report(euros: Int, unused: List<Entry>)

// The parts of a reply that the model knows.
fn gist(reply: Str) -> Text {
  kind = field(reply, "type")
  details: List<Str> = match kind {
    "report" => ["total.amount", "unused.count", "unused.companies"]
    "waiting" => ["missing"]
    else => ["error", "month"]
  }

  "{field(reply, "id")} {kind} {details.map(path => field(reply, path)).join(" ")}"
}

// The gist of the reply that gives this answer to request `id`.
fn gist_for<Entry: Json>(id: Int, answer: Answer<Entry>) -> Text {
  match answer {
    :refused(code, month) => "{id} error {code.name} {month else "null"}"
    :waiting(missing) => "{id} waiting {json.encode(missing)}"
    :report(euros, unused) => "{id} report {euros}.00 {unused.size} {json.encode(unused)}"
  }
}

// What a report would be told now.
fn Ledger.answer(self, head: Firm) -> Answer<Text> {
  shape = @shape else return :refused(:no_ownership, none)
  if not shape.has(head.name) { return :refused(:unknown_company, none) }
  var group: List<Firm> = [head]
  for (company, parent) in shape.links {
    if group.has(parent) { group.push(company) }
  }

  missing = group.filter(firm => not @filed.has(firm)).map(firm => Text(firm.name))
  if not missing.is_empty() { return :waiting(missing) }

  var euros = 0
  for firm in group {
    rate = (if @filed[firm].is_in_dollars { @market?.dollar } else { 1 })
      else return :refused(:missing_rate, none)
    euros += @filed[firm].amount * weight(firm) * rate
  }

  // Whoever has sent lines is either somewhere in the tree, or is named.
  senders = @filed.map((firm, _) => Text(firm.name))
    + @filed_by_strays.keys().filter(name => not @filed_by_strays[name].is_empty())
  :report(euros, senders.filter(name => not shape.has(name)).sorted())
}

// Each company's sales show in a digit of their own.
fn weight(firm: Firm) -> Int { 10.pow(Int(firm)) }

// Which revision a load says that it replaces.
type Aim = unsaid | latest | previous | next | first_load

// Most loads go ahead, for the same reason that most steps are figures.
fn random_aim(edit rng: random.Rng) -> Aim { Aim.all[rng.below([2, 5][rng.below(2)])] }

// Returns false if the load is refused.
fn Ledger.load(edit self, name: Str, is_new: Bool, aim: Aim, request: Str) -> Bool {
  latest = @revisions.get(name) else 0
  named: Int? = match aim {
    :unsaid => none
    :latest => latest
    :previous => max(latest - 1, 0)
    :next => latest + 1
    :first_load => 0
  }

  sent = if named is some(number) { replacing("{number}", request) } else { request }
  reply = send("loader", in_month(@month, sent))
  if is_new and named is not none and named != latest {
    expect outcome(reply) == "conflict {latest}"
    return false
  }

  if is_new { @revisions.increment(name) }
  expect outcome(reply) == "loaded {@revisions[name]}"

  expect field(reply, "warning") == @warning_for(name)
  true
}

// A sender is told whenever no report could use what it sent.
fn Ledger.warning_for(self, name: Str) -> Str {
  if name == "tree" { return "null" }
  shape = @shape else return "no_tree"
  if name == "rates" or shape.has(name) { "null" } else { "not_in_tree" }
}

// Takes any step but a question, on the server and in the model.
fn Ledger.take_step(edit self, step: Step, aim: Aim) {
  match step {
    :own(shape) => {
      links = shape.links.map(link => (link.0.name, link.1.name, "60"))
      if @load("tree", @shape != shape, aim, ownership("hq", links)) { @shape = shape }
    }
    :set_rates(market) => {
      entries = if market.dollar is some(rate) { "\"EUR\":1,\"USD\":{rate}" } else { `"EUR":1` }
      if @load("rates", @market != market, aim, rates(entries)) { @market = market }
    }
    :file(firm, filed) => {
      currency = if filed.is_in_dollars { "USD" } else { "EUR" }
      request = figures(firm.name, currency, [line("sales", "{filed.amount * weight(firm)}")])
      if @load(firm.name, @filed.get(firm) != filed, aim, request) { @filed[firm] = filed }
    }
    :file_stray(name, amounts) => {
      lines = amounts.map(amount => line("sales", "{amount}"))
      request = figures(name, "GBP", lines.map(text => text[..]))
      if @load(name, @filed_by_strays.get(name) != amounts, aim, request) {
        @filed_by_strays[name] = amounts
      }
    }
    :file_next_month(firm) => load_in("2027-01", [sales(firm.name, "7")])
    :ask(_, _) => {}
    :hang_up(caller) => {
      close(caller.name)
      connect(caller.name)
      @waiting.retain(question => question.caller != caller)
    }
    :lose_power => {
      restart(clock_change: -1h)
      @waiting.clear()
    }
  }
}

// Returns what the model says that a caller should hear now, in any order.
fn Ledger.take_answers(edit self, caller: Caller) -> List<Text> {
  answered = @waiting.filter(
    question => question.caller == caller and @answer(question.firm) is not :waiting(_)
  )
  @waiting.retain(question => not answered.has(question))
  answered.map(question => gist_for(question.id, @answer(question.firm)))
}

// A report's parts by company, and the source of the first line under them.
fn drill_down(reply: Str) -> List<Text> {
  companies = expand(reply, "total")
  expect field(companies, "total") == field(reply, "total")
  source = expand(expand(companies, "parts.0"), "parts.0")
  expect field(source, "type") == "source"
  [companies, source]
}

test "in any order of loads, corrections and reports, each is answered once, as soon as it can be" (
  seed: u64,
) {
  set_time_limit(120s)
  with_server(() => {
    var rng = random.new(seed), ledger = Ledger {}, opened = List<(Text, List<Text>)>()
    for id in 0..56 {
      step = if id == 1 { Step.own(:regional) } else { random_step(edit rng) }
      ledger.take_step(step, if id == 1 { :unsaid } else { random_aim(edit rng) })
      for caller in Caller.all {
        var request = "", expected = ledger.take_answers(caller)
        if step is :ask(asker, firm) and asker == caller {
          request = with_id("{id}", report(firm.name))
          expected.push(gist_for(id, ledger.answer(firm)))
          if ledger.answer(firm) is :waiting(_) {
            ledger.waiting.push(Question { id, caller, firm })
          }
        }

        heard = write_bytes(caller.name, request, 1s)
          .bytes()
          .utf8_lossy()
          .lines()
          .map(reply => Text(reply))
        expect heard.map(reply => gist(reply)).sorted() == expected.sorted()
        for reply in heard {
          if field(reply, "type") == "report" { opened.push((reply, drill_down(reply))) }
        }
      }
    }

    for (reply, parts) in opened { expect drill_down(reply) == parts }
  })
}

data MonthEntry is Json { month: Text, company: Text }

// What a period would be told now, given what each of its months would be.
fn period_answer(ledgers: [Ledger], head: Firm) -> Answer<MonthEntry> {
  var missing = List<MonthEntry>(), unused = List<MonthEntry>(), euros = 0
  var first_without_rate: Text? = none
  for ledger in ledgers {
    match ledger.answer(head) {
      :refused(:missing_rate, _) => first_without_rate = first_without_rate else ledger.month
      :refused(code, _) => return :refused(code, ledger.month)
      :waiting(names) => missing.append(ledger.entries(names))
      :report(result, names) => {
        euros += result
        unused.append(ledger.entries(names))
      }
    }
  }

  if not missing.is_empty() { return :waiting(missing) }
  if first_without_rate is not none { return :refused(:missing_rate, first_without_rate) }
  :report(euros, unused)
}

fn Ledger.entries(self, names: [Text]) -> List<MonthEntry> {
  names.sorted().map(company => MonthEntry { month: @month, company })
}

test "in any order of loads for any of its months, a period is answered once, as soon as it can be" (
  seed: u64,
) {
  set_time_limit(120s)
  with_server(() => {
    var rng = random.new(seed), opened = List<(Text, List<Text>)>()
    var ledgers = [january, february, march].map(month => Ledger { month })
    var waiting = List<(Int, Firm, Size, Size)>()
    for id in 0..72 {
      step = if id is 1 | 3 | 5 { Step.own(:regional) } else { random_step(edit rng) }
      at = if id is 1 | 3 | 5 { id / 2 } else { rng.below(3) }
      ledgers[at].take_step(step, :unsaid)
      if step is :lose_power | :hang_up(:a) { waiting.clear() }

      var request = "", expected = List<Text>()
      if step is :ask(_, firm) {
        last = at + rng.below(3 - at)
        request = with_id("{id}", period(ledgers[at].month, ledgers[last].month, firm.name))
        waiting.push((id, firm, at, last))
      }

      for (asked, firm, first, last) in waiting.split_off(0) {
        answer = period_answer(ledgers[first..=last], firm)
        if asked == id or answer is not :waiting(_) { expected.push(gist_for(asked, answer)) }
        if answer is :waiting(_) { waiting.push((asked, firm, first, last)) }
      }

      heard = write_bytes("a", request, 1s).bytes().utf8_lossy().lines().map(reply => Text(reply))
      expect heard.map(reply => gist(reply)).sorted() == expected.sorted()
      for reply in heard {
        if field(reply, "type") == "report" { opened.push((reply, drill_down(reply))) }
      }
    }

    for (reply, parts) in opened { expect drill_down(reply) == parts }
  })
}
