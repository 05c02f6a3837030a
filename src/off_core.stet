// Runs a load's long computations on another core. Queries are answered meanwhile, so one
// developer's many records keep nobody waiting.
import cores
import error
import tasks

pub fn run<R: Copy + Owned, E: Copy>(work: pure fn() -> R fails E allowing tasks.Pauses) -> R {
  cores.compute(work) else fail error.other("the load was canceled")
}
