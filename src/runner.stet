// Runs jobs on helper threads, a slice at a time, so that they take turns and can stop on time.
import cores
import server/listener
import server/slots
import ./job { Job }
import ./memory { Budget }

// How much a slice does, in the bytes that its steps read. A megabyte takes a few milliseconds.
const first_slice_work = 128 << 10
const slice_work = 4 << 20

pub data Limits { deadline: MonotonicTime, memory: Budget }

// The job has outgrown the largest seat.
pub data TooLarge {}

// The connection has ended, so there's nobody to reply to.
pub data Canceled {}

// Makes a job and runs its first slice. That ignores the call's deadline, so that every call makes
// progress, and a flawed diagram is refused however little time it was given.
pub fn begin<E: Copy>(make: pure fn() -> Job fails E) -> Job fails E | Canceled {
  promptly(() => make().advanced(first_slice_work))
}

// Runs the short work at the start and the end of a call. It has a line of its own, so a trivial
// diagram never waits behind the slices of slow ones.
pub fn promptly<R: Copy + Owned, E: Copy>(work: pure fn() -> R fails E) -> R fails E | Canceled {
  in_turn("prompt", forever, work) else fail Canceled {}
}

// Advances the job until it finishes, the deadline passes, the call is canceled or the server shuts
// down.
pub fn run(edit work: Job, limits: Limits) fails TooLarge {
  run_in_seat(edit work, limits, seat_bytes: 0)
}

// A job that outgrows its seat keeps it while it waits for a larger one, since it still holds that
// memory. The largest seats never wait for another, so some job can always go on.
// allow(may-not-terminate): each call inside another has a larger seat, and there are three sizes.
fn run_in_seat(edit work: Job, limits: Limits, seat_bytes: Size) fails TooLarge {
  while not work.is_finished()
      and Clock.monotonic() < limits.deadline
      and not listener.is_draining() {
    time_left = limits.deadline - Clock.monotonic()
    if work.bytes() > seat_bytes {
      seat = limits.memory.smallest_seat(work.bytes()) else fail TooLarge {}
      _ = slots.run_when_free(seat.name, () => seat.count, time_left, () => {
        run_in_seat(edit work, limits, limits.memory.for_seat(seat))
      })

      return
    }

    // A job can grow by about as much as it reads, so a small seat gets short slices.
    work = in_turn("slice", time_left, () => work.advanced(min(slice_work, seat_bytes))) else return
  }
}

// Returns none if the turn doesn't come in time, or the call is canceled.
fn in_turn<R: Copy + Owned, E: Copy>(
  line: Str,
  timeout: Duration,
  work: pure fn() -> R fails E,
) -> R? fails E {
  threads = cores.count()
  try slots.run_when_free(line, () => threads, timeout, () => cores.compute(work))
}
