// Solving a river can take a second, which is too long to hold up the page.
import worker

// Does the work in a worker. A worker's script can't be loaded once the page is offline, so then
// the page does it after all.
pub fn run<R: Owned + Copy>(work: pure fn() -> R uses nothing) -> R {
  await worker.run(work) else work()
}
