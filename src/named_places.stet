// A place that's the same in every month of a period. Its companies go by name, since their
// positions change with the tree.
import time { YearMonth }
import ./books { Books }
import ./names { Name }
import ./places { Entry, Place }

pub data NamedEntry { month: YearMonth, company: Name, line: Size, eliminated_at: Name? = none }

pub type NamedPlace =
  | group(Name)
  | company(Name)
  | eliminations(Name)
  | eliminations_of(parent: Name, company: Name)
  | entry(NamedEntry)

// Returns none if the month has no such place.
pub fn NamedPlace.place_in(self, books: Books) -> Place? {
  match self {
    :group(top) => :group(try books.position(top))
    :company(company) => :company(try books.position(company))
    :eliminations(parent) => :eliminations(try books.position(parent))
    :eliminations_of(parent, company) =>
      :eliminations_of(try books.position(parent), try books.position(company))
    :entry(entry) if entry.month != books.query.month => none
    :entry(entry) => :entry(Entry {
      company: try books.position(entry.company),
      line: entry.line,
      eliminated_at: if entry.eliminated_at is some(parent) {
        try books.position(parent)
      } else {
        none
      },
    })
  }
}
