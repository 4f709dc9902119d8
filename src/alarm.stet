// Tells a connection when to look at its waiting reports again. It's set in one of two ways.
//
// Usually it's set for just the loads that could unblock a report. Thousands of connections may be
// waiting, and loads would crawl if each one woke them all. But finding those loads means going
// through every waiting report, and a caller may ask for thousands in a row. So after a report is
// put aside, it's set for any load at all, which costs nothing to find. The next load makes it
// ring, the reports are looked at once, and it's set in the usual way again.
//
// No load is missed between one setting and the next, because neither depends on seeing a load
// arrive. Each tests the saved state as it's set, and rings at once if the load has already come:
// - "Any load" means any since the room last looked at its reports. A report that's put aside was
//   tried after that look, so a load that it didn't see counts, even if it came during the try. So
//   does one that had made the previous alarm ring.
// - "Could unblock" means that a report's blockers have sent figures or its tree has been replaced,
//   however long ago. That covers a load that came while other reports were being answered.
//
// Either way, `take_unblocked` then finds the report. It only skips its search if the count of
// loads hasn't changed, and each load that changes anything is proved to raise it
// (`counts_any_change`).
import server/listener
import server/saved_state { Watch }
import ./state { database, State }
import ./waiting { WaitingRoom }

pub fn for_any_load(room: WaitingRoom) -> Watch { watch(state => room.has_unseen_loads(state)) }

pub fn for_unblocking_loads(room: WaitingRoom) -> Watch {
  watch(state => room.has_unblocked(state))
}

// It's due at once if `test` is true, and otherwise when a load changes what `test` read.
fn watch(test: pure fn(State) -> Bool) -> Watch {
  database.watch(test) catch _ { fail listener.EndReason.aborted }
}
