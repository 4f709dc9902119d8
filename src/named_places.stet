// A place that's the same in every month of a period. Its companies go by name, since their
// positions change with the tree.
import time { YearMonth }
import ./books { Books }
import ./names { Name }
import ./ownership
import ./places { Entry, Place }

pub data NamedEntry { month: YearMonth, company: Name, line: Size, eliminated_at: Name? = none }

pub type NamedPlace =
  | group(Name)
  | company(Name)
  | eliminations(Name)
  | eliminations_of(parent: Name, company: Name)
  | entry(NamedEntry)

// Returns none if the month has no such place.
pub fn NamedPlace.place_in(self, books: Books) -> Place? {
  claim never panics

  match self {
    :group(top) => :group(try books.position(top))
    :company(company) => :company(try books.position(company))
    :eliminations(parent) => :eliminations(try books.position(parent))
    :eliminations_of(parent, company) =>
      :eliminations_of(try books.position(parent), try books.position(company))
    :entry(entry) if entry.month != books.query.month => none
    :entry(entry) => :entry(Entry {
      company: try books.position(entry.company),
      line: entry.line,
      eliminated_at: if entry.eliminated_at is some(parent) {
        try books.position(parent)
      } else {
        none
      },
    })
  }
}

pub fn name_of(books: Books, place: Place) -> NamedPlace {
  require is_in_range(place, books)
  claim never panics

  match place {
    :group(top) => :group(books.name(top))
    :company(company) => :company(books.name(company))
    :eliminations(parent) => :eliminations(books.name(parent))
    :eliminations_of(parent, company) => :eliminations_of(books.name(parent), books.name(company))
    :entry(entry) => :entry(NamedEntry {
      month: books.query.month,
      company: books.name(entry.company),
      line: entry.line,
      eliminated_at: entry.eliminated_at.map(parent => books.name(parent)),
    })
  }
}

fn is_in_range(place: Place, books: Books) -> Bool {
  count = books.filings.size
  match place {
    :group(at) | :company(at) | :eliminations(at) => at < count
    :eliminations_of(parent, company) => parent < count and company < count
    :entry(entry) => entry.company < count and entry.bearer() < count
  }
}

// Returns the part of this place that one of a month's entries is in, or none if it isn't here.
pub fn NamedPlace.part_with(self, books: Books, entry: Entry) -> NamedPlace? {
  claim never panics
  claim terminates
  claim if result is some(part) { part.could_be_part_of(self) }
  claim if places.is_entry(books, entry) { (result is not none) == @holds(books, entry) }

  if entry.company >= books.filings.size { return none }
  place = try @place_in(books)
  name_of(books, try place.part_with(books.tree, entry))
}

// Whether `company` is one of `parent`'s own subsidiaries in this month.
pub fn is_directly_under(books: Books, company: Name, parent: Name) -> Bool {
  books.position(company) is some(at)
    and at != 0
    and books.name(books.tree.members[at].parent) == parent
}

// **Drilling down.** In any month, the entries that are counted in a part are just those that
// opening it finds. A subsidiary has none while it's under some other parent.
pub proof fn parts_divide_a_place(whole: NamedPlace, part: NamedPlace, books: Books, entry: Entry) {
  require books.is_valid() and places.is_entry(books, entry) and part.could_be_part_of(whole)

  claim (whole.part_with(books, entry) == part)
    == (part.holds(books, entry)
      and if whole is :group(top) and part is :group(subsidiary) {
        is_directly_under(books, subsidiary, top)
      })

  prove every at in 0..books.filings.size { books.position(books.name(at)) == at }

  if whole is :group(top)
      and part is :group(subsidiary)
      and books.position(subsidiary) is some(branch)
      and branch > 0
      and books.tree.is_within(entry.bearer(), branch) {
    ownership.is_within_parent(books.tree, entry.bearer(), branch)
  }
}

// ## Terms for claims

pub spec fn NamedPlace.holds(self, books: Books, entry: Entry) -> Bool {
  @place_in(books) is some(place) and place.holds(books.tree, entry)
}

// Whether `whole` opens into this place in some tree.
pub spec fn NamedPlace.could_be_part_of(self, whole: NamedPlace) -> Bool {
  match (whole, self) {
    (:group(_), :group(_)) => true
    (:group(top), :company(name) | :eliminations(name)) => name == top
    (:eliminations(parent), :eliminations_of(name, _)) => name == parent
    (:company(company), :entry(entry)) => entry.company == company and entry.eliminated_at is none
    (:eliminations_of(parent, company), :entry(entry)) =>
      entry.company == company and entry.eliminated_at == parent
    (:entry(only), :entry(entry)) => entry == only
    else => false
  }
}
