// The reports that one connection has asked for, and whose figures haven't all arrived.
import ./books { Query }
import ./names { Name }
import ./refusal { Refusal }
import ./requests { RequestId }
import ./state { Stamp, State }

pub const max_waiting = 5_000

// A report can't be ready until `blocker` sends its figures, or the tree is replaced.
pub data Waiter { id: RequestId, query: Query, tree: Stamp, blocker: Name }

// `loads_seen` is how many loads there were when the waiters were last looked at.
pub type WaitingRoom { waiters: List<Waiter> = [], loads_seen: Int = 0 }

pub fn WaitingRoom.new() -> WaitingRoom { WaitingRoom {} }

pub fn WaitingRoom.add(edit self, state: State, id: RequestId, query: Query, missing: [Name]) {
  require not missing.is_empty()
  proved require is_waiting_for(state, query, missing)

  claim fails == (old @waiters.size >= max_waiting)
  claim if fails { identical(self, old self) }
  claim if succeeds {
    @waiters.last() is some(waiter)
      and identical(@waiters, old @waiters + [waiter])
      and waiter.id == id
      and waiter.query == query
      and waiter.has_reason(state)
      and waiter.stays_blocked(state)
  }

  if @waiters.size >= max_waiting {
    message = "a connection may have {max_waiting} reports waiting at most"
    fail Refusal { error: :too_many_waiting, message }
  }

  // Any missing company would do. With the middle one, a report is tried only a few times even if
  // the companies send their figures in the tree's order, or in its reverse.
  blocker = missing[missing.size / 2]
  tree = state.tree_of(query.month) else panic("the missing companies came from a tree")
  @waiters.push(Waiter { id, query, tree: tree.stamp, blocker })
}

pub fn WaitingRoom.has_news(self, state: State) -> Bool {
  not @waiters.is_empty() and state.load_count() != @loads_seen
}

// Removes and returns the reports that are worth trying again.
pub fn WaitingRoom.take_unblocked(edit self, state: State) -> List<Waiter> {
  // Once there's been a load, just the blocked waiters stay, and none is lost or returned twice.
  claim if state.load_count() != old @loads_seen {
    result == (old @waiters).filter(waiter => not waiter.stays_blocked(state))
      and @waiters == (old @waiters).filter(waiter => waiter.stays_blocked(state))
  } else {
    result.is_empty() and identical(self, old self)
  }

  claim not @has_news(state)

  if not @has_news(state) { return [] }
  @loads_seen = state.load_count()
  unblocked = @waiters.filter(waiter => not waiter.is_blocked(state))
  if not unblocked.is_empty() { @waiters.retain(waiter => waiter.is_blocked(state)) }
  unblocked
}

fn Waiter.is_blocked(self, state: State) -> Bool {
  claim result == @stays_blocked(state)

  state.figures_of(@query.month, @blocker) is none and state.tree_of(@query.month)?.stamp == @tree
}

spec fn Waiter.stays_blocked(self, state: State) -> Bool {
  state.latest_figures(@query.month, @blocker, none) is none
    and state.latest_tree(@query.month, none)?.stamp == @tree
}

spec fn is_waiting_for(state: State, query: Query, missing: [Name]) -> Bool {
  books.group_for(state, query, none) is some(group)
    and missing == books.missing_from(state, query.month, group, none)
}

// Whether the blocker is one of the report's companies, in the latest tree.
spec fn Waiter.has_reason(self, state: State) -> Bool {
  state.latest_tree(@query.month, none)?.stamp == @tree
    and books.group_for(state, @query, none) is some(group)
    and group.has(@blocker)
}

// **Waiting.** A report that's left blocked couldn't have been answered, or even refused.
pub proof fn a_blocked_report_must_wait(waiter: Waiter, asked: State, now: State) {
  require asked.is_valid() and now.is_valid() and now.agrees_through(asked, waiter.tree)
  require waiter.has_reason(asked) and waiter.stays_blocked(now)

  claim books.gather(now, waiter.query) is :missing(missing) and missing.has(waiter.blocker)
}
