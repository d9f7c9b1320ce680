// Some short expressions, such as (1 + √2)^999999999999, would take longer than anyone could wait.
import tasks

const max_memory = 2 << 30

// Returns none if `work` ran out of time or memory.
pub fn attempt<R: Copy + Owned, E: Copy>(
  time_limit: Duration,
  work: concurrent fn() -> R fails E,
) -> R? fails E {
  // A deadline stops the work quietly, where a limit on CPU time would log a call stack.
  limits = tasks.Limits { memory: max_memory }
  tasks.isolated_yielding(limits, time_limit, work) catch tasks.StopReport(stop) {
    if stop.reason is not (:canceled | :memory) { panic("the work was stopped: {stop}") }
    return none
  }
}
