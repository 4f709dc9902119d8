// The saved data. A load only ever adds a row, so what was known at an earlier moment can always be
// read again.
import time { YearMonth }
import server/saved_state
import server/store
import ./figures { CheckedFigures, Figures }
import ./names { Name }
import ./ownership { CheckedTree, Tree }
import ./rates { Rates }
import ./refusal
import ./tolerance { Tolerance }

// Identifies a load. A later load's stamp sorts after an earlier one's, and no stamp is ever given
// out twice, even after the data is restored from a backup.
pub type Stamp = Text

// One load. Its `number` is 1 at first, and goes up with each correction.
pub data Revision<T: Owned> { number: Int, stamp: Stamp, content: Frozen<T> }

pub type State {
  figures: store.Table<(YearMonth, Name, Stamp), Revision<Figures>> = store.Table(),
  trees: store.Table<(YearMonth, Stamp), Revision<Tree>> = store.Table(),
  rates: store.Table<(YearMonth, Stamp), Revision<Rates>> = store.Table(),
  tolerances: store.Table<Stamp, Revision<Tolerance>> = store.Table(),
}

pub State is store.Tables

pub const database = saved_state.Database<State>.new()

pub State is saved_state.Stored {
  fn rules(before: State, after: State, edit tx: saved_state.Tx) {
    figures_are_kept = after.figures.all_old_rows(before.figures, _ => false)
    figures_rule_holds = tx.keeps_rule("figures are never changed or removed", figures_are_kept)
    proved require figures_rule_holds

    trees_are_kept = after.trees.all_old_rows(before.trees, _ => false)
    trees_rule_holds = tx.keeps_rule("a tree is never changed or removed", trees_are_kept)
    proved require trees_rule_holds

    rates_are_kept = after.rates.all_old_rows(before.rates, _ => false)
    rates_rule_holds = tx.keeps_rule("rates are never changed or removed", rates_are_kept)
    proved require rates_rule_holds

    tolerances_are_kept = after.tolerances.all_old_rows(before.tolerances, _ => false)
    tolerances_rule_holds =
      tx.keeps_rule("a tolerance is never changed or removed", tolerances_are_kept)
    proved require tolerances_rule_holds

    proved require if before.is_valid() { after.is_valid() }
  }
}

pub fn State.new() -> State {
  claim result.is_valid()

  State {}
}

// What the proofs rely on in the saved rows. Every change is proved to keep it true.
pub spec fn State.is_valid(self) -> Bool {
  (every key: (YearMonth, Name, Stamp) {
    if @figures.row(key) is some(row) { row.stamp == key.2 and row.content.are_valid_for(key.1) }
  })
    and (every key: (YearMonth, Stamp) {
      if @trees.row(key) is some(row) { row.stamp == key.1 and row.content.has_distinct_names() }
    })
    and (every key: (YearMonth, Stamp) {
      if @rates.row(key) is some(row) { row.stamp == key.1 }
    })
    and (every key: Stamp {
      if @tolerances.row(key) is some(row) { row.stamp == key }
    })
}

// This goes up with each new revision, since no row is ever removed.
pub fn State.load_count(self) -> Int {
  @figures.size() + @trees.size() + @rates.size() + @tolerances.size()
}

// This goes up with each new revision of the month's tree, or of any company's figures for it.
pub fn State.count_trees_and_figures(self, month: YearMonth) -> Int {
  @figures.count_under(month) + @trees.count_under(month)
}

// ## Reads
// Each returns the latest revision that was loaded at or before `as_of`, or the latest of all. It
// steps back over the later corrections, since a proof can't follow `through` on a key with a
// month.

fn is_by(stamp: Stamp, as_of: Stamp?) -> Bool {
  limit = as_of else return true
  stamp <= limit
}

// Whether `found` is the row with the last stamp up to `as_of`, or none if there's no such row.
spec fn is_latest<T: Owned>(
  found: Revision<T>?,
  as_of: Stamp?,
  row_at: fn(Stamp) -> Revision<T>?,
) -> Bool {
  (if found is some(revision) {
    is_by(revision.stamp, as_of) and identical(row_at(revision.stamp), found)
  })
    and every stamp: Stamp {
      if is_by(stamp, as_of) and row_at(stamp) is not none {
        found is some(revision) and stamp <= revision.stamp
      }
    }
}

pub spec fn State.latest_figures(
  self,
  month: YearMonth,
  company: Name,
  as_of: Stamp?,
) -> Revision<Figures>? {
  opaque

  claim if @is_valid() {
    is_latest(result, as_of, stamp => @figures.row((month, company, stamp)))
  }

  entries = @figures.entries()
  at = try entries.find_last_where(
    ((key, row)) => key.0 == month and key.1 == company and is_by(row.stamp, as_of)
  )
  entries[at].1
}

pub spec fn State.latest_tree(self, month: YearMonth, as_of: Stamp?) -> Revision<Tree>? {
  opaque

  claim if @is_valid() {
    is_latest(result, as_of, stamp => @trees.row((month, stamp)))
  }

  entries = @trees.entries()
  at = try entries.find_last_where(((key, row)) => key.0 == month and is_by(row.stamp, as_of))
  entries[at].1
}

pub spec fn State.latest_rates(self, month: YearMonth, as_of: Stamp?) -> Revision<Rates>? {
  opaque

  claim if @is_valid() {
    is_latest(result, as_of, stamp => @rates.row((month, stamp)))
  }

  entries = @rates.entries()
  at = try entries.find_last_where(((key, row)) => key.0 == month and is_by(row.stamp, as_of))
  entries[at].1
}

pub spec fn State.latest_tolerance(self, as_of: Stamp?) -> Revision<Tolerance>? {
  opaque

  claim if @is_valid() { is_latest(result, as_of, stamp => @tolerances.row(stamp)) }

  entries = @tolerances.entries()
  at = try entries.find_last_where(((_, row)) => is_by(row.stamp, as_of))
  entries[at].1
}

pub fn State.figures_of(
  self,
  month: YearMonth,
  company: Name,
  as_of: Stamp? = none,
) -> Revision<Figures>? {
  claim identical(result, @latest_figures(month, company, as_of))

  for row in @figures.all().under((month, company)).reversed() {
    if row.read(revision => is_by(revision.stamp, as_of)) { return row.value() }
  }

  none
}

pub fn State.tree_of(self, month: YearMonth, as_of: Stamp? = none) -> Revision<Tree>? {
  claim identical(result, @latest_tree(month, as_of))

  for row in @trees.all().under(month).reversed() {
    if row.read(revision => is_by(revision.stamp, as_of)) { return row.value() }
  }

  none
}

pub fn State.rates_of(self, month: YearMonth, as_of: Stamp? = none) -> Revision<Rates>? {
  claim identical(result, @latest_rates(month, as_of))

  for row in @rates.all().under(month).reversed() {
    if row.read(revision => is_by(revision.stamp, as_of)) { return row.value() }
  }

  none
}

pub fn State.tolerance_of(self, as_of: Stamp? = none) -> Revision<Tolerance>? {
  claim identical(result, @latest_tolerance(as_of))

  for row in @tolerances.all().reversed() {
    if row.read(revision => is_by(revision.stamp, as_of)) { return row.value() }
  }

  none
}

// The next company in byte order that has sent figures for the month, or the first if `previous` is
// none. It jumps over the corrections, which a proof can't follow, so it's only tested.
pub fn State.next_sender(self, month: YearMonth, previous: Name?) -> Name? {
  start = previous.map(company => (month, company))
  row = try @figures.all().under(month).after(start).first()
  row.key().1
}

// ## Loads
// Each makes its content the latest, and returns the revision's number. New content is refused if
// `replaces` is given and isn't the latest revision.

// Whether two states have just the same loads up to and including `limit`.
pub spec fn State.agrees_through(self, other: State, limit: Stamp) -> Bool {
  (every key: (YearMonth, Name, Stamp) {
    key.2 > limit or identical(@figures.row(key), other.figures.row(key))
  })
    and (every key: (YearMonth, Stamp) {
      key.1 > limit or identical(@trees.row(key), other.trees.row(key))
    })
    and (every key: (YearMonth, Stamp) {
      key.1 > limit or identical(@rates.row(key), other.rates.row(key))
    })
    and (every key: Stamp {
      key > limit or identical(@tolerances.row(key), other.tolerances.row(key))
    })
}

// **Loads.** A load leaves all that comes before its own stamp as it was.
pub spec fn State.only_adds_at(self, before: State, stamp: Stamp) -> Bool {
  every limit: Stamp {
    if limit < stamp { @agrees_through(before, limit) }
  }
}

// Whether two states have just the same loads, apart from their tolerances.
pub spec fn State.differs_only_in_tolerance(self, other: State) -> Bool {
  identical(self, State { ..other, tolerances: @tolerances })
}

spec fn comes_before<T: Owned>(latest: Revision<T>?, stamp: Stamp) -> Bool {
  if latest is some(revision) { revision.stamp < stamp } else { true }
}

// **Replacing.** A load that names any revision but the latest changes nothing.
spec fn names_another<T: Owned>(latest: Revision<T>?, replaces: Int?) -> Bool {
  replaces is some(named) and named != (latest?.number else 0)
}

// Such a load is refused unless it repeats the latest, and no other load is.
spec fn is_conflict<T: Owned + Equal>(
  latest: Revision<T>?,
  content: Frozen<T>,
  replaces: Int?,
) -> Bool {
  names_another(latest, replaces) and not (latest is some(revision) and revision.content == content)
}

// Waiting reports are only looked at when the count changes.
pub spec fn State.counts_any_change(self, before: State) -> Bool {
  identical(self, before) or @load_count() > before.load_count()
}

// A read that found a load up to `limit` finds it again, whatever has been loaded since.
pub proof fn reads_repeat(before: State, after: State, month: YearMonth, limit: Stamp) {
  require before.is_valid() and after.is_valid() and after.agrees_through(before, limit)

  claim every company: Name {
    if before.latest_figures(month, company, none) is some(found) and found.stamp <= limit {
      identical(after.latest_figures(month, company, limit), some(found))
    }
  }

  claim if before.latest_tree(month, none) is some(found) and found.stamp <= limit {
    identical(after.latest_tree(month, limit), some(found))
  }

  claim if before.latest_rates(month, none) is some(found) and found.stamp <= limit {
    identical(after.latest_rates(month, limit), some(found))
  }

  claim if before.latest_tolerance(none) is some(found) and found.stamp <= limit {
    identical(after.latest_tolerance(limit), some(found))
  }

  // A report can be made before any tolerance is loaded, and a later one isn't found in its place.
  claim if before.latest_tolerance(none) is none { after.latest_tolerance(limit) is none }
}

pub fn State.load_figures(
  edit self,
  month: YearMonth,
  stamp: Stamp,
  load: CheckedFigures,
  replaces: Int? = none,
) -> Int {
  spec previous = (old self).latest_figures(month, load.company, none)

  claim @only_adds_at(old self, stamp) and @counts_any_change(old self)
  claim fails == is_conflict(previous, load.figures, replaces)
  claim if fails { identical(self, old self) }
  claim if (old self).is_valid() and names_another(previous, replaces) { identical(self, old self) }
  claim if succeeds and (old self).is_valid() and comes_before(previous, stamp) {
    @latest_figures(month, load.company, none) is some(latest)
      and latest.content == load.figures
      and latest.number == result
  }

  revision = revise(@figures_of(month, load.company), stamp, load.figures, replaces)
  if revision.stamp == stamp { @figures.insert((month, load.company, stamp), revision) }
  revision.number
}

pub fn State.load_tree(
  edit self,
  month: YearMonth,
  stamp: Stamp,
  load: CheckedTree,
  replaces: Int? = none,
) -> Int {
  spec previous = (old self).latest_tree(month, none)

  claim @only_adds_at(old self, stamp) and @counts_any_change(old self)
  claim fails == is_conflict(previous, load.tree, replaces)
  claim if fails { identical(self, old self) }
  claim if (old self).is_valid() and names_another(previous, replaces) { identical(self, old self) }
  claim if succeeds and (old self).is_valid() and comes_before(previous, stamp) {
    @latest_tree(month, none) is some(latest)
      and latest.content == load.tree
      and latest.number == result
  }

  revision = revise(@tree_of(month), stamp, load.tree, replaces)
  if revision.stamp == stamp { @trees.insert((month, stamp), revision) }
  revision.number
}

pub fn State.load_rates(
  edit self,
  month: YearMonth,
  stamp: Stamp,
  content: Frozen<Rates>,
  replaces: Int? = none,
) -> Int {
  spec previous = (old self).latest_rates(month, none)

  claim @only_adds_at(old self, stamp) and @counts_any_change(old self)
  claim fails == is_conflict(previous, content, replaces)
  claim if fails { identical(self, old self) }
  claim if (old self).is_valid() and names_another(previous, replaces) { identical(self, old self) }
  claim if succeeds and (old self).is_valid() and comes_before(previous, stamp) {
    @latest_rates(month, none) is some(latest)
      and latest.content == content
      and latest.number == result
  }

  revision = revise(@rates_of(month), stamp, content, replaces)
  if revision.stamp == stamp { @rates.insert((month, stamp), revision) }
  revision.number
}

pub fn State.load_tolerance(
  edit self,
  stamp: Stamp,
  content: Frozen<Tolerance>,
  replaces: Int? = none,
) -> Int {
  spec previous = (old self).latest_tolerance(none)

  claim @differs_only_in_tolerance(old self)
  claim @only_adds_at(old self, stamp) and @counts_any_change(old self)
  claim fails == is_conflict(previous, content, replaces)
  claim if fails { identical(self, old self) }
  claim if (old self).is_valid() and names_another(previous, replaces) { identical(self, old self) }
  claim if succeeds and (old self).is_valid() and comes_before(previous, stamp) {
    @latest_tolerance(none) is some(latest)
      and latest.content == content
      and latest.number == result
  }

  revision = revise(@tolerance_of(), stamp, content, replaces)
  if revision.stamp == stamp { @tolerances.insert(stamp, revision) }
  revision.number
}

// A load that repeats the latest one isn't a new revision, so a caller can safely send it again.
fn revise<T: Owned + Equal>(
  latest: Revision<T>?,
  stamp: Stamp,
  content: Frozen<T>,
  replaces: Int?,
) -> Revision<T> {
  if latest is some(previous) and previous.content == content { return previous }
  number = latest?.number else 0
  if replaces is some(named) and named != number { fail refusal.conflict(number) }
  Revision { number: number + 1, stamp, content }
}
