// The reports that one connection has asked for, and whose figures haven't all arrived.
// alarm.stet says when they're looked at again, and why no load is missed.
import time { YearMonth }
import ./books
import ./periods
import ./refusal { Refusal }
import ./requests { RequestId }
import ./state { Stamp, State }
import ./questions { CompanyMonth, Question }

pub const max_waiting = 5_000
const max_blockers = 8

// A report can't be ready until all of its `blockers` have sent their figures, or one of its
// months' trees is replaced. `tree` is the newest of those.
pub data Waiter { id: RequestId, question: Question, tree: Stamp, blockers: List<CompanyMonth> }

// `loads_seen` is how many loads there were when the waiters were last looked at.
pub type WaitingRoom { waiters: List<Waiter> = [], loads_seen: Int = 0 }

pub fn WaitingRoom.new() -> WaitingRoom { WaitingRoom {} }

// Any of the missing would do, but each try at a report looks up all of its figures, and keeping
// them all could take gigabytes. With a few that are spread out, it's tried only a few times in
// whatever order they're sent. The two ends come first, since one of them is usually sent last.
pub fn blockers_among<T: Copy + Owned>(missing: [T]) -> List<T> {
  count = min(missing.size, max_blockers)
  [missing[missing.size - 1]] + List.filled_by(count - 1, at => missing[at * missing.size / count])
}

pub fn WaitingRoom.add(
  edit self,
  state: State,
  id: RequestId,
  question: Question,
  blockers: [CompanyMonth],
) {
  proved require is_waiting_for(state, question, blockers)

  claim fails == (old @waiters.size >= max_waiting)
  claim if fails { identical(self, old self) }
  claim if succeeds {
    @waiters.last() is some(waiter)
      and identical(@waiters, old @waiters + [waiter])
      and waiter.id == id
      and waiter.question == question
      and waiter.has_reason(state)
      and waiter.stays_blocked(state)
  }

  if @waiters.size >= max_waiting {
    message = "a connection may have {max_waiting} reports waiting at most"
    fail Refusal { error: :too_many_waiting, message }
  }

  @waiters.push(Waiter { id, question, tree: newest_tree(state, question), blockers })
}

pub fn WaitingRoom.has_unseen_loads(self, state: State) -> Bool {
  not @waiters.is_empty() and state.load_count() != @loads_seen
}

// While this is false, it reads only the rows that could make it true.
pub fn WaitingRoom.has_unblocked(self, state: State) -> Bool {
  claim result == any waiter in @waiters { not waiter.stays_blocked(state) }

  trees = newest_trees(state, @waiters)
  @waiters.any(waiter => not waiter.is_blocked(state, trees))
}

// Removes and returns the reports that are worth trying again.
pub fn WaitingRoom.take_unblocked(edit self, state: State) -> List<Waiter> {
  // Once there's been a load, just the blocked waiters stay, and none is lost or returned twice.
  claim if state.load_count() != old @loads_seen {
    result == (old @waiters).filter(waiter => not waiter.stays_blocked(state))
      and @waiters == (old @waiters).filter(waiter => waiter.stays_blocked(state))
  } else {
    result.is_empty() and identical(self, old self)
  }

  claim not @has_unseen_loads(state)

  if not @has_unseen_loads(state) { return [] }
  @loads_seen = state.load_count()
  trees = newest_trees(state, @waiters)
  unblocked = @waiters.filter(waiter => not waiter.is_blocked(state, trees))
  if not unblocked.is_empty() { @waiters.retain(waiter => waiter.is_blocked(state, trees)) }
  unblocked
}

// The stamp of the latest tree that was loaded for any of the months. Replacing any of them changes
// it.
fn newest_tree(state: State, question: Question) -> Stamp {
  claim is_newest_tree(state, question, result)

  months = question.months()
  var newest: Stamp = ""
  for done, month in months {
    invariant every at in 0..done {
      if state.latest_tree(months[at], none) is some(tree) { tree.stamp <= newest }
    }

    if state.tree_of(month) is some(tree) and tree.stamp > newest { newest = tree.stamp }
  }

  newest
}

// Each waiter's newest tree, by its first and last months. Thousands of waiters may share the same
// 24 months, so those are only looked up once.
fn newest_trees(state: State, waiters: [Waiter]) -> Map<(YearMonth, YearMonth), Stamp> {
  claim every waiter in waiters { has_newest_tree(result, state, waiter.question) }

  var trees = Map<(YearMonth, YearMonth), Stamp>()
  for done, Waiter { question, .. } in waiters {
    invariant every waiter in waiters[..done] { trees.has(waiter.question.ends()) }
    invariant every asked: Question {
      if trees.has(asked.ends()) { has_newest_tree(trees, state, asked) }
    }

    if not trees.has(question.ends()) { trees[question.ends()] = newest_tree(state, question) }
  }

  trees
}

fn Waiter.is_blocked(self, state: State, trees: Map<(YearMonth, YearMonth), Stamp>) -> Bool {
  claim if has_newest_tree(trees, state, @question) { result == @stays_blocked(state) }

  @blockers.any(blocker => state.figures_of(blocker.month, blocker.company) is none)
    and trees[@question.ends()] == @tree
}

spec fn Waiter.stays_blocked(self, state: State) -> Bool {
  (any blocker in @blockers {
    state.latest_figures(blocker.month, blocker.company, none) is none
  }) and is_newest_tree(state, @question, @tree)
}

// Whether `stamp` is that of the latest tree for any of the months, or is empty if they have none.
spec fn is_newest_tree(state: State, question: Question, stamp: Stamp) -> Bool {
  (every month: YearMonth {
    if question.covers(month) and state.latest_tree(month, none) is some(tree) {
      tree.stamp <= stamp
    }
  })
    and (stamp == "" or any month: YearMonth {
      question.covers(month) and state.latest_tree(month, none)?.stamp == stamp
    })
}

spec fn has_newest_tree(
  trees: Map<(YearMonth, YearMonth), Stamp>,
  state: State,
  question: Question,
) -> Bool {
  trees.get(question.ends()) is some(stamp) and is_newest_tree(state, question, stamp)
}

spec fn is_waiting_for(state: State, question: Question, blockers: [CompanyMonth]) -> Bool {
  question.has_groups(state, none)
    and blockers.size > 0
    and every blocker in blockers { question.lacks(state, blocker, none) }
}

// Whether each blocker is one of the report's companies, in the latest trees.
spec fn Waiter.has_reason(self, state: State) -> Bool {
  is_newest_tree(state, @question, @tree) and is_waiting_for(state, @question, @blockers)
}

// **Waiting.** A report that's left blocked couldn't have been answered, or even refused.
pub proof fn a_blocked_report_must_wait(waiter: Waiter, asked: State, now: State) {
  require asked.is_valid() and now.is_valid() and now.agrees_through(asked, waiter.tree)
  require waiter.has_reason(asked) and waiter.stays_blocked(now)

  claim if waiter.question.through is none {
    books.gather(now, waiter.question.about(waiter.question.month)) is :missing(missing)
      and any blocker in waiter.blockers { missing.has(blocker.company) }
  }

  claim periods.gather(now, waiter.question) is :missing(missing)
    and any blocker in waiter.blockers { missing.has(blocker) }

  prove every month: YearMonth {
    if waiter.question.covers(month) {
      identical(now.latest_tree(month, none), asked.latest_tree(month, none))
    }
  }

  prove waiter.question.has_groups(now, none)
  prove any blocker in waiter.blockers { waiter.question.lacks(now, blocker, none) }
}
