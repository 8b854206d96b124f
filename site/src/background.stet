// Long searches, kept from freezing the page.
import worker
import ./rules/job { Job, finished }

// A worker does it. If none can be loaded, the page does a little between frames.
pub fn finish<T: Job + Owned + Copy>(job: T) -> T {
  done = await worker.run(() => finished(job))
  done else await finish_here(job)
}

fn finish_here<T: Job>(take job: T) -> T {
  while not job.is_over() {
    await sleep(1ms)
    start = Clock.monotonic()
    while not job.is_over() and Clock.monotonic() - start < 20ms { job.try_next() }
  }

  job
}
