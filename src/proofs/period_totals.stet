// The steps that prove the sums in period_totals.stet. Nothing here runs.
part of period_totals

// Whether each part has the sum that opening it would give, and together they have the total's.
spec fn are_parts_of(
  parts: [Part<PeriodTotal>],
  period: Period,
  common: Scales,
  total: PeriodTotal,
) -> Bool {
  parts.sum(part => part.exact.value()) == exact_sum(period, common, total)
    and if period.is_valid() {
      every part in parts { part.exact.value() == exact_sum(period, common, part.total) }
    }
}

spec fn has_key<K: Key>(
  period: Period,
  total: PeriodTotal,
  key_of: fn(Books, Entry, Name) -> K,
  key: K,
  at: Int,
  entry: Entry,
) -> Bool {
  total.counts(period, at, entry)
    and places.is_entry(period.books[at], entry)
    and places.line_of(period.books[at], entry) is some(line)
    and key_of(period.books[at], entry, line.account) == key
}

spec fn is_used<K: Key>(
  period: Period,
  total: PeriodTotal,
  key_of: fn(Books, Entry, Name) -> K,
  key: K,
) -> Bool {
  any at in 0..period.books.size {
    any entry in places.all_entries(period.books[at]) {
      has_key(period, total, key_of, key, at, entry)
    }
  }
}

// Whether `part` counts just those of the total's entries that have the key.
spec fn is_part_for<K: Key>(
  period: Period,
  total: PeriodTotal,
  key_of: fn(Books, Entry, Name) -> K,
  key: K,
  part: PeriodTotal,
) -> Bool {
  part.owners == total.owners and every at in 0..period.books.size {
    every entry in places.all_entries(period.books[at]) {
      part.counts(period, at, entry) == has_key(period, total, key_of, key, at, entry)
    }
  }
}

proof fn skip_month<K: Key>(
  period: Period,
  common: Scales,
  total: PeriodTotal,
  key_of: fn(Books, Entry, Name) -> K,
  at: Size,
) {
  require common.fit(period) and at < period.books.size

  claim every key: K, part: PeriodTotal {
    if total.in_month(period, at) is none and is_part_for(period, total, key_of, key, part) {
      month_sum(period, common, part, at) == 0
    }
  } by {
    nothing_sums_to_zero(period, common, part, at)
  }
}

proof fn nothing_sums_to_zero(period: Period, common: Scales, total: PeriodTotal, at: Size) {
  require common.fit(period) and at < period.books.size
  require every entry in places.all_entries(period.books[at]) {
    not total.counts(period, at, entry)
  }

  claim month_sum(period, common, total, at) == 0
}

proof fn a_month_has_its_own_sum(period: Period, common: Scales, total: PeriodTotal, at: Size) {
  require common.fit(period) and at < period.books.size and total.months[at]

  claim exact_sum(period, common, PeriodTotal { ..total, months: only_month(at) })
    == month_sum(period, common, total, at) * common.months[at].factor.value()

  only_one_month_counts(
    period,
    common,
    PeriodTotal { ..total, months: only_month(at) },
    at,
    period.books.size,
  )
}

proof fn only_one_month_counts(
  period: Period,
  common: Scales,
  total: PeriodTotal,
  at: Size,
  end: Size,
) {
  require common.fit(period) and at < period.books.size and end <= period.books.size
  require every other in 0..period.books.size { other == at or not total.months[other] }

  claim sum_before(period, common, total, end)
    == if at < end {
      month_sum(period, common, total, at) * common.months[at].factor.value()
    } else {
      0
    }

  if end > 0 { only_one_month_counts(period, common, total, at, end - 1) }
}

proof fn owners_share_each_month(period: Period, common: Scales, total: PeriodTotal, end: Size) {
  require common.fit(period) and end <= period.books.size

  claim sum_before(period, common, PeriodTotal { ..total, owners: :group }, end)
      + sum_before(period, common, PeriodTotal { ..total, owners: :outside }, end)
    == sum_before(period, common, PeriodTotal { ..total, owners: :all }, end)

  if end > 0 {
    owners_share_each_month(period, common, total, end - 1)
    if total.in_month(period, end - 1) is some(own) {
      totals.owners_share_each_total(period.books[end - 1], common.months[end - 1].stakes, own)
    }

    prove month_sum(period, common, PeriodTotal { ..total, owners: :group }, end - 1)
        + month_sum(period, common, PeriodTotal { ..total, owners: :outside }, end - 1)
      == month_sum(period, common, PeriodTotal { ..total, owners: :all }, end - 1)
  }
}

spec fn has_every_parent(parents: Set<(Size, Name)>, period: Period) -> Bool {
  every at, books in period.books {
    every member in books.tree.members {
      if books.tree.members.get(member.parent) is some(parent) { parents.has((at, parent.name)) }
    }
  }
}

spec fn is_leaf(books: Books, company: Name) -> Bool {
  every member in books.tree.members { books.tree.members.get(member.parent)?.name != company }
}

// Whether `part` is the total narrowed to `place`, in the months in which that's one of its parts.
spec fn is_part_at(
  part: PeriodTotal,
  period: Period,
  total: PeriodTotal,
  place: NamedPlace,
) -> Bool {
  (part.account, part.trade, part.owners) == (total.account, total.trade, total.owners)
    and every at, books in period.books {
      match (total.place, place) {
        (:group(top), :group(subsidiary)) => part.months[at]
            == (total.months[at] and named_places.is_directly_under(books, subsidiary, top))
          and (part.place == place
            or (part.place == :company(subsidiary)
              and if part.months[at] { is_leaf(books, subsidiary) }))
        (_, :entry(entry)) => part.place == place
          and part.months[at] == (total.months[at] and books.query.month == entry.month)
        else => part.place == place and part.months[at] == total.months[at]
      }
    }
}

proof fn a_part_has_just_its_entries(
  period: Period,
  total: PeriodTotal,
  place: NamedPlace,
  part: PeriodTotal,
) {
  require period.is_valid()
    and place.could_be_part_of(total.place)
    and is_part_at(part, period, total, place)

  claim is_part_for(
    period,
    total,
    (books, entry, _) => total.place.part_with(books, entry),
    some(place),
    part,
  )

  prove every at in 0..period.books.size {
    every entry in places.all_entries(period.books[at]) {
      part.counts(period, at, entry)
        == (total.counts(period, at, entry)
          and total.place.part_with(period.books[at], entry) == place)
    }
  } by {
    a_part_has_an_entry(period, total, place, part, at, entry)
  }
}

proof fn a_part_has_an_entry(
  period: Period,
  total: PeriodTotal,
  place: NamedPlace,
  part: PeriodTotal,
  at: Size,
  entry: Entry,
) {
  require period.is_valid()
    and place.could_be_part_of(total.place)
    and is_part_at(part, period, total, place)
  require at < period.books.size and places.is_entry(period.books[at], entry)

  claim part.counts(period, at, entry)
    == (total.counts(period, at, entry) and total.place.part_with(period.books[at], entry) == place)

  spec books = period.books[at]
  named_places.parts_divide_a_place(total.place, place, books, entry)
  if place is :group(subsidiary)
      and is_leaf(books, subsidiary)
      and books.position(subsidiary) is some(leaf) {
    places.a_leaf_is_its_group(books, leaf, entry)
  }
}

proof fn months_add_up(
  period: Period,
  common: Scales,
  whole: PeriodTotal,
  monthly: Total,
  end: Size,
) {
  require common.fit(period) and end <= period.books.size
  require every at in 0..period.books.size { whole.in_month(period, at) == monthly }

  claim sum_before(period, common, whole, end)
    == range_list(0, end).sum(at => scaled_sum(period, common, monthly, at))

  if end > 0 { months_add_up(period, common, whole, monthly, end - 1) }
}
