// A period's handle is like a month's, with one stamp for all of its months. It begins with both
// ends of the period, names its companies, and has a digit for whether the total covers each month.
//
// Callers keep handles indefinitely, so this format can't change.
import time { YearMonth }
import ./handles { Fields }
import ./named_places { NamedEntry, NamedPlace }
import ./names { Name }
import ./period_totals { PeriodTotal }
import ./periods { Period }
import ./refusal { Refusal }
import ./state { Stamp, State }
import ./questions { max_months, Question }

pub fn write(period: Period, total: PeriodTotal) -> Text {
  Question { month, company, currency, .. } = period.question
  asked = "{month}..{period.question.last_month()}:{period.stamp}:{company}:{currency}"
  selection = "{total.owners.name}:{total.account else ""}:{write_place(total.place)}"
  digits = total.months[..period.books.size].map(is_covered => if is_covered { "1" } else { "0" })
  "{asked}:{selection}:{digits.join("")}{handles.write_trade(total.trade)}"
}

fn write_place(place: NamedPlace) -> Text {
  match place {
    :group(top) => "g/{top}"
    :company(company) => "c/{company}"
    :eliminations(parent) => "e/{parent}"
    :eliminations_of(parent, company) => "e/{parent}/{company}"
    :entry(NamedEntry { month, company, line, eliminated_at: some(parent) }) =>
      "e/{parent}/{company}/{month}/{line}"
    :entry(NamedEntry { month, company, line, eliminated_at: none }) => "c/{company}/{month}/{line}"
  }
}

// Tells the two kinds of handle apart. It doesn't say that this one will open.
pub fn is_for_a_period(handle: Str) -> Bool { handle.cut(':').0.contains("..") }

// Returns the period that a handle was made from, and the total that it names.
pub fn open(state: State, handle: Str) -> (Frozen<Period>, PeriodTotal) {
  find(state, handle) else fail refusal.unknown_handle()
}

fn find(state: State, handle: Str) -> (Frozen<Period>, PeriodTotal)? {
  (question, stamp, total) = try read(handle)
  found = try period_at(state, question, stamp)
  if not exists(found, total) { return none }
  (found, total)
}

// **Handles.** The question and the stamp in a period's handles lead back to just the books that it
// was made from, after any number of later loads for any month.
pub proof fn a_handle_keeps_its_period(
  before: State,
  after: State,
  question: Question,
  made: Frozen<Period>,
) {
  require before.is_valid() and after.is_valid() and after.agrees_through(before, made.stamp)
  require periods.gather(before, question) returns :ready(first) and identical(first, made)

  claim identical(period_at(after, made.question, made.stamp), some(made))

  periods.a_period_repeats(before, after, made)
}

fn period_at(state: State, question: Question, stamp: Stamp) -> Frozen<Period>? {
  gathered = periods.gather(state, question, stamp) catch Refusal(_) { return none }
  :ready(found) = gathered else return none

  // As with a month's handle, a load that was lost mustn't be stood in for by an earlier one.
  if found.stamp == stamp { found } else { none }
}

fn read(handle: Str) -> (Question, Stamp, PeriodTotal)? {
  Fields { months, stamp, company, currency, owners, account, place, trade } =
    try handles.read_fields(handle, place_size: 2)
  (first, last) = months.cut_text("..")
  (month, through) = (try YearMonth.parse(first), try YearMonth.parse(try last))
  digits = place[1]
  if digits.size != month.months_until(through) + 1 or not 1 <= digits.size <= max_months {
    return none
  }

  question = Question { month, through, company, currency }
  total = PeriodTotal {
    place: try read_place(place[0]),
    months: try read_months(digits),
    account,
    trade,
    owners,
  }

  (question, stamp, total)
}

fn read_months(digits: Str) -> period_totals.Months? {
  var months = [false; max_months]
  for at, digit in digits.bytes { months[at] = (try digit.to_digit(2)) == 1 }

  months
}

fn read_place(text: Str) -> NamedPlace? {
  match text.split('/').list()[..] {
    ["g", top] => :group(try Name.of(top))
    ["c", company] => :company(try Name.of(company))
    ["c", company, month, line] => :entry(try read_entry(company, month, line))
    ["e", parent] => :eliminations(try Name.of(parent))
    ["e", parent, company] => :eliminations_of(try Name.of(parent), try Name.of(company))
    ["e", parent, company, month, line] => :entry(NamedEntry {
      ..try read_entry(company, month, line),
      eliminated_at: try Name.of(parent),
    })
    else => none
  }
}

fn read_entry(company: Str, month: Str, line: Str) -> NamedEntry? {
  NamedEntry {
    month: try YearMonth.parse(month),
    company: try Name.of(company),
    line: try Size.of(try line.parse_digits(10)),
  }
}

fn exists(period: Period, total: PeriodTotal) -> Bool {
  if total.place is :entry(entry) {
    at = period.position(entry.month) else return false
    return total.months == period_totals.only_month(at)
      and total.in_month(period, at) is some(month_total)
      and handles.exists(period.books[at], month_total)
  }

  // One company's eliminations have a part for each month, even those before it was bought.
  total.months.has(true) and period.books.any(books => total.place.place_in(books) is not none)
}
