// A long search that goes a place at a time, so that a page can do it between frames.
pub trait Job {
  is_over(self) -> Bool
  try_next(edit self)
}

pub fn finished<T: Job>(take job: T) -> T {
  while not job.is_over() { job.try_next() }
  job
}
