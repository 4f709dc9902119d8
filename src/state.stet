// The saved data. A load only ever adds a row, so what was known at an earlier moment can always be
// read again.
import time { YearMonth }
import server/saved_state
import server/store
import ./figures { CheckedFigures, Figures }
import ./names { Name }
import ./ownership { CheckedTree, Tree }
import ./rates { Rates }

// Identifies a load. A later load's stamp sorts after an earlier one's, and no stamp is ever given
// out twice, even after the data is restored from a backup.
pub type Stamp = Text

// One load. Its `number` is 1 at first, and goes up with each correction.
pub data Revision<T: Owned> { number: Int, stamp: Stamp, content: Frozen<T> }

pub type State {
  figures: store.Table<(YearMonth, Name, Stamp), Revision<Figures>> = store.Table(),
  trees: store.Table<(YearMonth, Stamp), Revision<Tree>> = store.Table(),
  rates: store.Table<(YearMonth, Stamp), Revision<Rates>> = store.Table(),
}

pub State is store.Tables

pub const database = saved_state.Database<State>.new()

pub State is saved_state.Stored {
  fn rules(before: State, after: State, edit tx: saved_state.Tx) {
    figures_are_kept = after.figures.all_old_rows(before.figures, _ => false)
    figures_rule_holds = tx.keeps_rule("figures are never changed or removed", figures_are_kept)
    proved require figures_rule_holds

    trees_are_kept = after.trees.all_old_rows(before.trees, _ => false)
    trees_rule_holds = tx.keeps_rule("a tree is never changed or removed", trees_are_kept)
    proved require trees_rule_holds

    rates_are_kept = after.rates.all_old_rows(before.rates, _ => false)
    rates_rule_holds = tx.keeps_rule("rates are never changed or removed", rates_are_kept)
    proved require rates_rule_holds

    proved require if before.is_valid() { after.is_valid() }
  }
}

pub fn State.new() -> State {
  claim result.is_valid()

  State {}
}

// What the proofs rely on in the saved rows. Every change is proved to keep it true.
pub spec fn State.is_valid(self) -> Bool {
  (every key: (YearMonth, Name, Stamp) {
    if @figures.row(key) is some(row) { row.stamp == key.2 and row.content.are_valid_for(key.1) }
  })
    and (every key: (YearMonth, Stamp) {
      if @trees.row(key) is some(row) { row.stamp == key.1 and row.content.has_distinct_names() }
    })
    and (every key: (YearMonth, Stamp) {
      if @rates.row(key) is some(row) { row.stamp == key.1 }
    })
}

// This goes up with each new revision, since no row is ever removed.
pub fn State.load_count(self) -> Int { @figures.size() + @trees.size() + @rates.size() }

// ## Reads
// Each returns the latest revision that was loaded at or before `as_of`, or the latest of all. It
// steps back over the later corrections, since a proof can't follow `through` on a key with a
// month.

fn is_by(stamp: Stamp, as_of: Stamp?) -> Bool {
  limit = as_of else return true
  stamp <= limit
}

// Whether `found` is the row with the last stamp up to `as_of`, or none if there's no such row.
spec fn is_latest<T: Owned>(
  found: Revision<T>?,
  as_of: Stamp?,
  row_at: fn(Stamp) -> Revision<T>?,
) -> Bool {
  (if found is some(revision) {
    is_by(revision.stamp, as_of) and identical(row_at(revision.stamp), found)
  })
    and every stamp: Stamp {
      if is_by(stamp, as_of) and row_at(stamp) is not none {
        found is some(revision) and stamp <= revision.stamp
      }
    }
}

pub fn State.figures_of(
  self,
  month: YearMonth,
  company: Name,
  as_of: Stamp? = none,
) -> Revision<Figures>? {
  claim if @is_valid() {
    is_latest(result, as_of, stamp => @figures.row((month, company, stamp)))
  }

  for row in @figures.all().under((month, company)).reversed() {
    if row.read(revision => is_by(revision.stamp, as_of)) { return row.value() }
  }

  none
}

pub fn State.tree_of(self, month: YearMonth, as_of: Stamp? = none) -> Revision<Tree>? {
  claim if @is_valid() {
    is_latest(result, as_of, stamp => @trees.row((month, stamp)))
  }

  for row in @trees.all().under(month).reversed() {
    if row.read(revision => is_by(revision.stamp, as_of)) { return row.value() }
  }

  none
}

pub fn State.rates_of(self, month: YearMonth, as_of: Stamp? = none) -> Revision<Rates>? {
  claim if @is_valid() {
    is_latest(result, as_of, stamp => @rates.row((month, stamp)))
  }

  for row in @rates.all().under(month).reversed() {
    if row.read(revision => is_by(revision.stamp, as_of)) { return row.value() }
  }

  none
}

// ## Loads
// Each returns the revision's number.

pub fn State.load_figures(edit self, month: YearMonth, stamp: Stamp, load: CheckedFigures) -> Int {
  revision = revise(@figures_of(month, load.company), stamp, load.figures)
  if revision.stamp == stamp { @figures.insert((month, load.company, stamp), revision) }
  revision.number
}

pub fn State.load_tree(edit self, month: YearMonth, stamp: Stamp, load: CheckedTree) -> Int {
  revision = revise(@tree_of(month), stamp, load.tree)
  if revision.stamp == stamp { @trees.insert((month, stamp), revision) }
  revision.number
}

pub fn State.load_rates(edit self, month: YearMonth, stamp: Stamp, content: Frozen<Rates>) -> Int {
  revision = revise(@rates_of(month), stamp, content)
  if revision.stamp == stamp { @rates.insert((month, stamp), revision) }
  revision.number
}

// A load that repeats the latest one isn't a new revision, so a caller can safely send it again.
fn revise<T: Owned + Equal>(latest: Revision<T>?, stamp: Stamp, content: Frozen<T>) -> Revision<T> {
  previous = latest else return Revision { number: 1, stamp, content }
  if previous.content == content { return previous }
  Revision { number: previous.number + 1, stamp, content }
}
