// Keeps one connection's long work from holding up the others.
import cores
import server/listener

// Does the work on another thread, unless it reads saved rows. Then it stays on this one, and is
// paused to let other connections in.
pub fn compute<T: Copy + Owned, E: Copy>(work: pure fn() -> T fails E uses nothing) -> T {
  cores.compute(work) else fail listener.EndReason.aborted
}
