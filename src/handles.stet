// A handle names a total, along with the latest load that its report used. Loads are never changed,
// so that's enough to work the total out again, and the server keeps nothing for a handle.
//
// Callers keep handles indefinitely. So this format can't change, and nor can the positions that
// `Tree.headed_by` gives to companies.
import time { YearMonth }
import ./books { Books, Query }
import ./figures { Trade }
import ./money { Currency }
import ./names { Name, Reference }
import ./places { Entry, Place }
import ./refusal { Refusal }
import ./stakes { Owners }
import ./state { Stamp, State }
import ./totals { Total }

pub fn write(books: Books, total: Total) -> Text {
  Query { month, company, currency } = books.query
  selection = "{total.owners.name}:{total.account else ""}:{write_place(total.place)}"
  "{month}:{books.stamp}:{company}:{currency}:{selection}{write_trade(total.trade)}"
}

pub fn write_trade(trade: Trade?) -> Text {
  Trade { partner, reference } = trade else return ""
  ":{partner}:{reference.percent_encode()}"
}

fn write_place(place: Place) -> Text {
  match place {
    :group(top) => "g.{top}"
    :company(company) => "c.{company}"
    :eliminations(parent) => "e.{parent}"
    :eliminations_of(parent, company) => "e.{parent}.{company}"
    :entry(Entry { company, line, eliminated_at: some(parent) }) => "e.{parent}.{company}.{line}"
    :entry(Entry { company, line, eliminated_at: none }) => "c.{company}.{line}"
  }
}

// Returns the books that a handle was made from, and the total that it names.
pub fn open(state: State, handle: Str) -> (Frozen<Books>, Total) {
  find(state, handle) else fail refusal.unknown_handle()
}

fn find(state: State, handle: Str) -> (Frozen<Books>, Total)? {
  (query, stamp, total) = try read(handle)
  found = try books_at(state, query, stamp)
  if not exists(found, total) { return none }
  (Frozen.of(found), total)
}

// **Handles.** The query and the stamp in a report's handles lead back to just the books that it
// was made from, after any number of later loads.
pub proof fn a_handle_keeps_its_books(before: State, after: State, query: Query, made: Books) {
  require before.is_valid() and after.is_valid() and after.agrees_through(before, made.stamp)
  require books.gather(before, query) returns :ready(first) and identical(first, made)

  claim identical(books_at(after, made.query, made.stamp), some(made))

  books.books_repeat(before, after, query, made)
}

fn books_at(state: State, query: Query, stamp: Stamp) -> Books? {
  gathered = books.gather(state, query, stamp) catch Refusal(_) { return none }
  :ready(found) = gathered else return none

  // If this store never made that load, as after a restore from a backup, then these are some other
  // figures, and mustn't be passed off as the handle's.
  if found.stamp == stamp { found } else { none }
}

fn read(handle: Str) -> (Query, Stamp, Total)? {
  Fields { months, stamp, company, currency, owners, account, place, trade } =
    try read_fields(handle, place_size: 1)
  query = Query { month: try YearMonth.parse(months), company, currency }
  (query, stamp, Total { place: try read_place(place[0]), account, trade, owners })
}

// What a month's handle and a period's both have. Each has its own way to write `months` and
// `place`, so those are still text.
pub data Fields {
  months: Str,
  stamp: Stamp,
  company: Name,
  currency: Currency,
  owners: Owners,
  account: Name?,
  place: List<Str>,
  trade: Trade?,
}

// `place_size` is how many fields come between the account and any trade.
pub fn read_fields(handle: Str, place_size: Size) -> Fields? {
  fields = handle.split(':').list()
  [months, stamp, company, currency, owners, account, ..] = fields else return none
  rest = fields[6..]
  if rest.size < place_size { return none }
  Fields {
    months,
    stamp,
    company: try Name.of(company),
    currency: try Currency.of(currency),
    owners: try Owners.from_name(owners),
    account: if account == "" { none } else { try Name.of(account) },
    place: copy rest[..place_size],
    trade: if rest.size == place_size { none } else { try read_trade(rest[place_size..]) },
  }
}

fn read_trade(fields: [Str]) -> Trade? {
  [partner, encoded] = fields else return none
  Trade { partner: try Name.of(partner), reference: try Reference.of(try encoded.percent_decode()) }
}

fn read_place(text: Str) -> Place? {
  (kind, rest) = text.cut('.')
  var numbers = List<Size>()
  for digits in (try rest).split('.') { numbers.push(try Size.of(try digits.parse_digits(10))) }

  match (kind, numbers[..]) {
    ("g", [top]) => :group(top)
    ("c", [company]) => :company(company)
    ("c", [company, line]) => :entry(Entry { company, line })
    ("e", [parent]) => :eliminations(parent)
    ("e", [parent, company]) => :eliminations_of(parent, company)
    ("e", [parent, company, line]) => :entry(Entry { company, line, eliminated_at: parent })
    else => none
  }
}

pub fn exists(books: Books, total: Total) -> Bool {
  count = books.filings.size
  match total.place {
    :group(at) | :company(at) | :eliminations(at) => at < count
    :eliminations_of(parent, company) => parent < count and company < count
    :entry(entry) => {
      if entry.company >= count { return false }
      line = books.lines(entry.company).get(entry.line) else return false
      if not total.selects(line) { return false }
      entry.eliminated_at is none or places.elimination(books, entry.company, entry.line) == entry
    }
  }
}
