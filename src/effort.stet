// Some short expressions, such as (1 + √2)^999999999999, would take longer than anyone could wait.
import runtime
import tasks

const max_memory = 2 << 30

// The runtime logs a call stack when it stops work at a limit, but not when the work is canceled.
// So memory is watched from outside, and the runtime's limit is this many times as far off. One
// multiplication can double the memory in use before the watcher has its next turn.
const headroom = 4

// Returns none if `work` ran out of time or memory.
pub fn attempt<R: Copy + Owned, E: Copy>(
  time_limit: Duration,
  work: concurrent fn() -> R fails E,
) -> R? fails E {
  allowed = min(max_memory, (runtime.read(:memory_limit) else Int.max_value()) / headroom)
  limits = tasks.Limits { memory: allowed * headroom }
  tasks.cancel_when(
    () => tasks.isolated_yielding(limits, time_limit, work),
    () => wait_for_memory_to_grow(allowed),
  ) catch tasks.StopReport(stop) {
    if stop.reason is not (:canceled | :memory) { panic("the work was stopped: {stop}") }
    return none
  }
}

// Returns none if `work` panicked, as on a stack overflow, or took the last of the process's
// memory. The runtime logs why. This is for work that the rest can go on without.
pub fn contain<R: Copy + Owned>(work: concurrent fn() -> R) -> R? {
  tasks.isolated(work) catch tasks.StopReport(_) { return none }
}

// Also returns if it's canceled. Growth is measured from the lowest reading, since the first may be
// a sample from before the last attempt's memory was freed.
fn wait_for_memory_to_grow(bytes: Int) {
  var least = Int.max_value()
  while runtime.read(:memory) is some(in_use) {
    least = min(least, in_use)
    if in_use - least > bytes or tasks.sleep(5ms) != :woke { return }
  }

  // A simulated machine has no readings, which leaves just the runtime's limit.
  _ = tasks.sleep(forever)
}
