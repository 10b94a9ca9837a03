// Runs jobs on helper threads, a slice at a time, so that they take turns and can stop on time.
import ./job { Job }
import ./queues { SliceQueue }
import ./room { Bulk }

// How much a slice does, in the bytes that its steps read. A megabyte takes a few milliseconds.
const first_slice_work = 128 << 10
const slice_work = 4 << 20

// The connection has ended, so there's nobody to reply to.
pub data Canceled {}

// Makes a job and runs its first slice. That ignores the call's deadline, so that every call makes
// progress, and a flawed diagram is refused however little time it was given.
pub fn begin<E: Copy>(bulk: Bulk, make: pure fn() -> Job fails E) -> Job fails E | Canceled {
  queue: SliceQueue = if bulk is :light { :prompt } else { :heavy_request }
  queue.compute(forever, () => after_first_slice(make())) else fail Canceled {}
}

// A few crossings need no handle, even if they're simplified first.
fn after_first_slice(work: Job) -> Job {
  claim result.continues(work)

  next = work.advanced(first_slice_work)
  if work.is_simplifying() and not next.is_simplifying() {
    next.advanced(first_slice_work)
  } else {
    next
  }
}

// Runs the work of writing out a finished job's result. That's slow for a long polynomial, so only
// a job that a first slice could read shares their queue.
pub fn finish<R: Copy + Owned>(work: Job, write: pure fn() -> R) -> R fails Canceled {
  queue: SliceQueue = if work.bytes() <= first_slice_work { :prompt } else { :large_result }
  queue.compute(forever, write) else fail Canceled {}
}

// No slice that this call ran took the job further than `steps`.
pub spec fn no_slice_passed(steps: Int) -> Bool {
  every after_slice(_, _, _, _) returned sliced {
    if sliced is some(work) { work.steps_taken() <= steps }
  }
}

// A job can grow by about as much as it reads, so a small seat passes its size as `max_work`.
pub fn after_slice(queue: SliceQueue, work: Job, max_wait: Duration, max_work: Size) -> Job? {
  claim if result is some(after) { after.continues(work) }

  queue.compute(max_wait, () => work.advanced(min(slice_work, max_work)))
}
