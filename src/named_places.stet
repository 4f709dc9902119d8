// A place that's the same in every month of a period. Its companies go by name, since their
// positions change with the tree.
import time { YearMonth }
import ./books { Books }
import ./names { Name }
import ./places { Entry, Place }

pub data NamedEntry { month: YearMonth, company: Name, line: Size, eliminated_at: Name? = none }

pub type NamedPlace =
  | group(Name)
  | company(Name)
  | eliminations(Name)
  | eliminations_of(parent: Name, company: Name)
  | entry(NamedEntry)

// Returns none if the month has no such place.
pub fn NamedPlace.place_in(self, books: Books) -> Place? {
  match self {
    :group(top) => :group(try books.position(top))
    :company(company) => :company(try books.position(company))
    :eliminations(parent) => :eliminations(try books.position(parent))
    :eliminations_of(parent, company) =>
      :eliminations_of(try books.position(parent), try books.position(company))
    :entry(entry) if entry.month != books.query.month => none
    :entry(entry) => :entry(Entry {
      company: try books.position(entry.company),
      line: entry.line,
      eliminated_at: if entry.eliminated_at is some(parent) {
        try books.position(parent)
      } else {
        none
      },
    })
  }
}

pub fn name_of(books: Books, place: Place) -> NamedPlace {
  match place {
    :group(top) => :group(books.name(top))
    :company(company) => :company(books.name(company))
    :eliminations(parent) => :eliminations(books.name(parent))
    :eliminations_of(parent, company) => :eliminations_of(books.name(parent), books.name(company))
    :entry(entry) => :entry(NamedEntry {
      month: books.query.month,
      company: books.name(entry.company),
      line: entry.line,
      eliminated_at: entry.eliminated_at.map(parent => books.name(parent)),
    })
  }
}

// Returns the part of this place that one of a month's entries is in, or none if it isn't here.
pub fn NamedPlace.part_with(self, books: Books, entry: Entry) -> NamedPlace? {
  place = try @place_in(books)
  name_of(books, try place.part_with(books.tree, entry))
}

// Whether `company` is one of `parent`'s own subsidiaries in this month.
pub fn is_directly_under(books: Books, company: Name, parent: Name) -> Bool {
  books.position(company) is some(at)
    and at != 0
    and books.name(books.tree.members[at].parent) == parent
}
