// Where each amount sits in a group, and how a place opens into smaller ones.
//
// Each line of a company's figures is an entry in that company. If it's a trade with another
// company of the report, there's also an opposite entry in their lowest shared parent, which
// eliminates it. Every total is the sum of the entries in some place.
import ./books { Books }
import ./figures { Line }
import ./ownership { Tree }

// `line` is a position in the company's figures. An elimination has `eliminated_at`.
pub data Entry { company: Size, line: Size, eliminated_at: Size? = none }

// The company whose owners gain or lose by an entry.
pub fn Entry.bearer(self) -> Size { @eliminated_at else @company }

pub type Place =
  | group(Size)         // A company and everything under it.
  | company(Size)       // One company's own figures.
  | eliminations(Size)  // All that's eliminated at one parent.
  | eliminations_of(parent: Size, company: Size)
  | entry(Entry)

// Returns the entry that eliminates a line, if it's internal to this report.
pub fn elimination(books: Books, company: Size, line: Size) -> Entry? {
  require company < books.filings.size and line < books.lines(company).size

  spec partner = books.partner_of(books.lines(company)[line])

  claim (result is none) == (partner is none)
  claim if result is some(entry) { entry.company == company and entry.line == line }

  // **Internal trade.** A group eliminates a line exactly when it holds both of the companies.
  claim if result is some(entry) and partner is some(other) {
    entry.eliminated_at is some(parent) and every top: Int {
      books.tree.is_within(parent, top)
        == (books.tree.is_within(company, top) and books.tree.is_within(other, top))
    }
  }

  claim result == opposite_entry(books, company, line)

  other = try books.partner_of(books.lines(company)[line])
  Entry { company, line, eliminated_at: books.tree.lowest_shared_parent(company, other) }
}

pub fn Place.has(self, tree: Tree, entry: Entry) -> Bool {
  require entry.bearer() < tree.members.size
  claim result == @holds(tree, entry)

  match self {
    :group(top) => tree.has_within(top, entry.bearer())
    :company(company) => entry.company == company and entry.eliminated_at is none
    :eliminations(parent) => entry.eliminated_at == parent
    :eliminations_of(parent, company) => entry.company == company and entry.eliminated_at == parent
    :entry(only) => entry == only
  }
}

// Returns the part of this place that an entry is in, or none if the entry isn't in this place. A
// single entry is its own only part.
pub fn Place.part_with(self, tree: Tree, entry: Entry) -> Place? {
  claim (result is not none) == (entry.bearer() < tree.members.size and @holds(tree, entry))
  claim terminates
  claim never panics

  if entry.bearer() >= tree.members.size or not @has(tree, entry) { return none }
  match self {
    :group(top) if entry.bearer() != top => :group(tree.branch_toward(top, entry.bearer()))
    :group(top) => if entry.eliminated_at is none { :company(top) } else { :eliminations(top) }
    :eliminations(parent) => :eliminations_of(parent, entry.company)
    :company(_) | :eliminations_of(_, _) | :entry(_) => :entry(entry)
  }
}

// **Drilling down.** Each entry of a place is counted in one of its parts, and opening that part
// finds just the entries that were counted in it.
pub proof fn parts_divide_a_place(place: Place, tree: Tree, entry: Entry, other: Entry) {
  require entry.bearer() < tree.members.size and other.bearer() < tree.members.size

  claim (place.part_with(tree, entry) is not none) == place.has(tree, entry)
  claim if place.part_with(tree, entry) is some(part) {
    part.has(tree, other) == (place.part_with(tree, other) == part)
  }

  if place.part_with(tree, entry) is some(:group(branch))
      and tree.is_within(other.bearer(), branch) {
    ownership.is_within_parent(tree, other.bearer(), branch)
  }
}

// Whether any of a company's lines could have an entry in this place, to save reading the others.
pub fn Place.draws_on(self, tree: Tree, company: Size) -> Bool {
  // No company is skipped that has an entry here.
  claim every entry: Entry {
    if entry.company == company
        and tree.is_within(company, entry.bearer())
        and @holds(tree, entry) {
      result
    }
  } by {
    if self is :group(top) { ownership.is_within_chain(tree, company, top) }
  }

  match self {
    :group(top) | :eliminations(top) => tree.has_within(top, company)
    :company(only) | :eliminations_of(_, only) => company == only
    :entry(entry) => company == entry.company
  }
}

// **Leaves.** A company with no subsidiaries has just the entries of its own group.
pub proof fn a_leaf_is_its_group(books: Books, leaf: Size, entry: Entry) {
  require books.is_valid() and is_entry(books, entry)
  require every member in books.tree.members { member.parent != leaf }

  claim Place.group(leaf).holds(books.tree, entry) == Place.company(leaf).holds(books.tree, entry)

  ownership.nothing_is_under_a_leaf(books.tree, entry.company, leaf)
  if line_of(books, entry) is some(line) and books.partner_of(line) is some(partner) {
    ownership.nothing_is_under_a_leaf(books.tree, partner, leaf)
  }
}

pub proof fn entries_ignore_the_tolerance(one: Books, other: Books, end: Size) {
  require one.differ_only_in_tolerance(other)

  claim entries_of_companies(one, end) == entries_of_companies(other, end)

  if one.filings.get(end - 1) is some(filing) {
    entries_ignore_the_tolerance(one, other, end - 1)
    lines_ignore_the_tolerance(one, other, end - 1, filing.figures.lines.size)
  }
}

proof fn lines_ignore_the_tolerance(one: Books, other: Books, company: Size, end: Size) {
  require one.differ_only_in_tolerance(other)

  claim entries_of_lines(one, company, end) == entries_of_lines(other, company, end)

  if end > 0 { lines_ignore_the_tolerance(one, other, company, end - 1) }
}

// ## Terms for claims

pub spec fn Place.holds(self, tree: Tree, entry: Entry) -> Bool {
  match self {
    :group(top) => tree.is_within(entry.bearer(), top)
    :company(company) => entry.company == company and entry.eliminated_at is none
    :eliminations(parent) => entry.eliminated_at == parent
    :eliminations_of(parent, company) => entry.company == company and entry.eliminated_at == parent
    :entry(only) => entry == only
  }
}

pub spec fn line_of(books: Books, entry: Entry) -> Line? {
  filing = try books.filings.get(entry.company)
  filing.figures.lines.get(entry.line)
}

pub spec fn opposite_entry(books: Books, company: Size, line: Size) -> Entry? {
  partner = try books.partner_of(try line_of(books, Entry { company, line }))
  Entry { company, line, eliminated_at: books.tree.meeting_point(company, partner) }
}

// A line's entry, and the one that eliminates it if it's internal.
pub spec fn entries_of_line(books: Books, company: Size, line: Size) -> [Entry] {
  booked = Entry { company, line }
  if opposite_entry(books, company, line) is some(opposite) { [booked, opposite] } else { [booked] }
}

// The entries for a company's lines before `end`.
pub spec fn entries_of_lines(books: Books, company: Size, end: Size) -> [Entry] {
  claim every entry in result {
    entry.company == company
      and if books.filings.get(company) is some(filing) and end <= filing.figures.lines.size {
        is_entry(books, entry)
      }
  }

  if end == 0 {
    []
  } else {
    entries_of_lines(books, company, end - 1) + entries_of_line(books, company, end - 1)
  }
}

// The entries for the lines of the companies before `end`.
pub spec fn entries_of_companies(books: Books, end: Size) -> [Entry] {
  claim every entry in result { is_entry(books, entry) }

  filing = books.filings.get(end - 1) else return []
  entries_of_companies(books, end - 1) + entries_of_lines(books, end - 1, filing.figures.lines.size)
}

pub spec fn all_entries(books: Books) -> [Entry] { entries_of_companies(books, books.filings.size) }

// Whether this is a line of the books, or a line's elimination.
pub spec fn is_entry(books: Books, entry: Entry) -> Bool {
  claim if result {
    entry.bearer() < books.filings.size and books.tree.is_within(entry.company, entry.bearer())
  }

  line_of(books, entry) is not none
    and (entry.eliminated_at is none or opposite_entry(books, entry.company, entry.line) == entry)
}
