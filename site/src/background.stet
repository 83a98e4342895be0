// Slow work, which goes to a worker if one is at hand.
import worker

// A new worker has to fetch its script, and a poor connection can keep it waiting for minutes.
const time_to_start = 500ms

// Only the worker's start is timed, so that a long job isn't begun again on the page's own thread.
fn has_worker() -> Bool {
  await race(
    () => (await worker.run(() => true)) else false,
    () => {
      await sleep(time_to_start)
      false
    },
  )
}

pub fn run<R: Owned + Copy>(job: pure fn() -> R uses nothing) -> R {
  if await has_worker() and await worker.run(job) is some(done) { return done }
  done = job()

  // The page has been deaf meanwhile. A press or another tab's save may make the job pointless.
  await sleep(10ms)
  done
}
