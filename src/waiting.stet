// The reports that one connection has asked for, and whose figures haven't all arrived.
import ./books { Query }
import ./names { Name }
import ./refusal { Refusal }
import ./requests { RequestId }
import ./state { Stamp, State }

pub const max_waiting = 5_000

// A report can't be ready until `blocker` sends its figures, or the tree is replaced.
pub data Waiter { id: RequestId, query: Query, tree: Stamp, blocker: Name }

// `loads_seen` is how many loads there were when the waiters were last looked at.
pub type WaitingRoom { waiters: List<Waiter> = [], loads_seen: Int = 0 }

pub fn WaitingRoom.new() -> WaitingRoom { WaitingRoom {} }

pub fn WaitingRoom.add(edit self, state: State, id: RequestId, query: Query, missing: [Name]) {
  require not missing.is_empty()

  if @waiters.size >= max_waiting {
    message = "a connection may have {max_waiting} reports waiting at most"
    fail Refusal { error: :too_many_waiting, message }
  }

  // Any missing company would do. With the middle one, a report is tried only a few times even if
  // the companies send their figures in the tree's order, or in its reverse.
  blocker = missing[missing.size / 2]
  tree = state.tree_of(query.month) else panic("the missing companies came from a tree")
  @waiters.push(Waiter { id, query, tree: tree.stamp, blocker })
}

pub fn WaitingRoom.has_news(self, state: State) -> Bool {
  not @waiters.is_empty() and state.load_count() != @loads_seen
}

// Removes and returns the reports that are worth trying again.
pub fn WaitingRoom.take_unblocked(edit self, state: State) -> List<Waiter> {
  if not @has_news(state) { return [] }
  @loads_seen = state.load_count()
  unblocked = @waiters.filter(waiter => not waiter.is_blocked(state))
  if not unblocked.is_empty() { @waiters.retain(waiter => waiter.is_blocked(state)) }
  unblocked
}

fn Waiter.is_blocked(self, state: State) -> Bool {
  state.figures_of(@query.month, @blocker) is none and state.tree_of(@query.month)?.stamp == @tree
}
