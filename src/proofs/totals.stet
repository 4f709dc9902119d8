// The steps that prove the sums in totals.stet. Nothing here runs.
part of totals

spec fn sum_with_key<K: Key>(
  books: Books,
  group_stakes: Stakes,
  total: Total,
  key_of: fn(Entry, Name) -> K,
  key: K,
  entries: [Entry],
) -> Int {
  entries.sum(entry => if has_key(books, total, key_of, key, entry) {
    worth(books, group_stakes, total.owners, entry)
  } else {
    0
  })
}

spec fn has_key<K: Key>(
  books: Books,
  total: Total,
  key_of: fn(Entry, Name) -> K,
  key: K,
  entry: Entry,
) -> Bool {
  places.is_entry(books, entry)
    and total.counts(books, entry)
    and places.line_of(books, entry) is some(line)
    and key_of(entry, line.account) == key
}

// Whether each part has the sum that opening it would give, and together they have the total's.
spec fn are_parts_of(
  parts: [Part<Total>],
  books: Books,
  group_stakes: Stakes,
  total: Total,
) -> Bool {
  parts.sum(part => part.exact.value()) == exact_sum(books, group_stakes, total)
    and if books.is_valid() {
      every part in parts {
        part.exact.value() == exact_sum(books, group_stakes, part.total)
      }
    }
}

pub spec fn sum_at<K: Key>(sums: Map<K, Integer>, key: K) -> Int {
  if sums.get(key) is some(sum) { sum.value() } else { 0 }
}

spec fn has_added<K: Key>(
  sums: Map<K, Integer>,
  before: Map<K, Integer>,
  key: K,
  amount: Int,
) -> Bool {
  sums.values().sum(sum => sum.value()) == before.values().sum(sum => sum.value()) + amount
    and (every other: K { sums.has(other) == (before.has(other) or other == key) })
    and every other: K {
      sum_at(sums, other) == sum_at(before, other) + if other == key { amount } else { 0 }
    }
}

// Whether each key has the sum of its entries, and no entry is left out or counted twice.
spec fn are_sums_of<K: Key>(
  sums: Map<K, Integer>,
  books: Books,
  group_stakes: Stakes,
  total: Total,
  key_of: fn(Entry, Name) -> K,
  entries: [Entry],
) -> Bool {
  opaque
  sums.values().sum(sum => sum.value())
      == entries.sum(entry => total.takes(books, group_stakes, entry))
    and (every key: K {
      if sums.has(key) {
        any entry in entries { has_key(books, total, key_of, key, entry) }
      }
    })
    and every key: K {
      sum_at(sums, key) == sum_with_key(books, group_stakes, total, key_of, key, entries)
    }
}

proof fn skip_entries<K: Key>(
  sums: Map<K, Integer>,
  books: Books,
  group_stakes: Stakes,
  total: Total,
  key_of: fn(Entry, Name) -> K,
  done: [Entry],
  more: [Entry],
) {
  require are_sums_of(sums, books, group_stakes, total, key_of, done)
  claim if every entry in more { not total.counts(books, entry) } {
    are_sums_of(sums, books, group_stakes, total, key_of, done + more)
  }
}

proof fn skip_company<K: Key>(
  sums: Map<K, Integer>,
  books: Books,
  group_stakes: Stakes,
  total: Total,
  key_of: fn(Entry, Name) -> K,
  company: Size,
) {
  spec before = places.entries_of_companies(books, company)

  require company < books.filings.size
    and are_sums_of(sums, books, group_stakes, total, key_of, before)

  claim if not total.place.draws_on(books.tree, company) {
    are_sums_of(
      sums,
      books,
      group_stakes,
      total,
      key_of,
      places.entries_of_companies(books, company + 1),
    )
  }

  skip_entries(
    sums,
    books,
    group_stakes,
    total,
    key_of,
    before,
    places.entries_of_lines(books, company, books.filings[company].figures.lines.size),
  )
}

proof fn skip_line<K: Key>(
  sums: Map<K, Integer>,
  books: Books,
  group_stakes: Stakes,
  total: Total,
  key_of: fn(Entry, Name) -> K,
  company: Size,
  line: Size,
) {
  spec before = places.entries_of_companies(books, company)
  spec done = before + places.entries_of_lines(books, company, line)
  spec next = before + places.entries_of_lines(books, company, line + 1)

  require company < books.filings.size
    and line < books.lines(company).size
    and are_sums_of(sums, books, group_stakes, total, key_of, done)

  claim if not total.selects(books.lines(company)[line]) {
    are_sums_of(sums, books, group_stakes, total, key_of, next)
  }

  claim next == done + places.entries_of_line(books, company, line)

  skip_entries(
    sums,
    books,
    group_stakes,
    total,
    key_of,
    done,
    places.entries_of_line(books, company, line),
  )
}

proof fn add_entry<K: Key>(
  before: Map<K, Integer>,
  sums: Map<K, Integer>,
  books: Books,
  group_stakes: Stakes,
  total: Total,
  key_of: fn(Entry, Name) -> K,
  done: [Entry],
  entry: Entry,
) {
  require are_sums_of(before, books, group_stakes, total, key_of, done)
  require places.is_entry(books, entry)
  require if total.counts(books, entry) and places.line_of(books, entry) is some(line) {
    has_added(
      sums,
      before,
      key_of(entry, line.account),
      worth(books, group_stakes, total.owners, entry),
    )
  } else {
    identical(sums, before)
  }

  claim are_sums_of(sums, books, group_stakes, total, key_of, done + [entry])
}

proof fn sums_are_exact<K: Key>(
  sums: Map<K, Integer>,
  books: Books,
  group_stakes: Stakes,
  total: Total,
  key_of: fn(Entry, Name) -> K,
) {
  require are_sums_of(sums, books, group_stakes, total, key_of, places.all_entries(books))
  claim every key: K, part: Total {
    if part.owners == total.owners and every entry in places.all_entries(books) {
      part.counts(books, entry) == has_key(books, total, key_of, key, entry)
    } {
      sum_at(sums, key) == exact_sum(books, group_stakes, part)
    }
  } by {
    sum_same(
      places.all_entries(books),
      entry => part.takes(books, group_stakes, entry),
      entry => if has_key(books, total, key_of, key, entry) {
        worth(books, group_stakes, total.owners, entry)
      } else {
        0
      },
    )
  }
}

proof fn parts_open_as_they_were_summed(books: Books, total: Total) {
  claim every entry in places.all_entries(books) {
    if total.place.part_with(books.tree, entry) is some(part) {
      every other in places.all_entries(books) {
        part.holds(books.tree, other) == (total.place.part_with(books.tree, other) == part)
      }
    }
  } by {
    prove every other in places.all_entries(books) {
      if total.place.part_with(books.tree, entry) is some(part) {
        part.holds(books.tree, other) == (total.place.part_with(books.tree, other) == part)
      }
    } by {
      places.parts_divide_a_place(total.place, books.tree, entry, other)
    }
  }
}

proof fn leaves_sum_as_groups(books: Books, group_stakes: Stakes, total: Total) {
  require books.is_valid()
  claim every leaf: Size {
    if every member in books.tree.members { member.parent != leaf } {
      exact_sum(books, group_stakes, Total { ..total, place: :company(leaf) })
        == exact_sum(books, group_stakes, Total { ..total, place: :group(leaf) })
    }
  } by {
    prove every entry in places.all_entries(books) {
      Place.group(leaf).holds(books.tree, entry) == Place.company(leaf).holds(books.tree, entry)
    } by {
      places.a_leaf_is_its_group(books, leaf, entry)
    }
  }
}
