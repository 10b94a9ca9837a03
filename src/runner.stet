// Runs jobs on helper threads, a slice at a time, so that they take turns and can stop on time.
import cores
import tasks
import server/listener
import server/slots
import ./handles { Handle, Handles, Snapshot }
import ./job { Job }
import ./memory { Budget, Lane }

// How much a slice does, in the bytes that its steps read. A megabyte takes a few milliseconds.
const first_slice_work = 128 << 10
const slice_work = 4 << 20

pub data Limits { deadline: MonotonicTime, memory: Budget }

fn Limits.time_left(self) -> Duration { @deadline - Clock.monotonic() }

// One of the job's calculations has outgrown the largest seat.
pub data TooLarge {}

// The connection has ended, so there's nobody to reply to.
pub data Canceled {}

// Makes a job and runs its first slice. That ignores the call's deadline, so that every call makes
// progress, and a flawed diagram is refused however little time it was given. It has a line of its
// own, so a trivial diagram never waits behind the slices of slow ones.
pub fn begin<E: Copy>(make: pure fn() -> Job fails E) -> Job fails E | Canceled {
  in_turn("prompt", forever, () => make().advanced(first_slice_work)) else fail Canceled {}
}

// Runs the work of writing out a finished job's result. That's slow for a long polynomial, so only
// a job that a first slice could read shares their line.
pub fn finish<R: Copy + Owned>(work: Job, write: pure fn() -> R) -> R fails Canceled {
  line = if work.bytes() <= first_slice_work { "prompt" } else { "long result" }
  in_turn(line, forever, write) else fail Canceled {}
}

// Advances the job until it finishes, the deadline passes, the call is canceled or the server shuts
// down. A job `is_known_slow` once it has outgrown the doubtful lane, and isn't tried there again.
// `handle` is the one that's being resumed, if any.
pub fn run(edit work: Job, edit is_known_slow: Bool, limits: Limits, handle: Handle? = none)
    fails TooLarge {
  claim work.continues(old work)

  // Whether a job is too large depends on all of its steps, and not on where its slices ended.
  claim succeeds == work.has_always_fit(limits.memory.total / 8)

  if can_go_on(work, limits) {
    run_in_lanes_and_seats(edit work, edit is_known_slow, limits, handle)
  }

  if is_too_large(work, limits) { fail TooLarge {} }
}

fn run_in_lanes_and_seats(
  edit work: Job,
  edit is_known_slow: Bool,
  limits: Limits,
  handle: Handle?,
) {
  claim work.continues(old work)

  // A job mustn't wait in a lane, or hold memory without a seat. So what it did in a lane is
  // dropped whenever it has to wait for its next place.
  var reached = copy work
  for lane in lanes_for(work, is_known_slow, limits.memory) {
    if not run_in_lane(edit reached, limits, lane, max_wait: 0s) {
      reached = copy work
      _ = run_in_lane(edit reached, limits, lane, limits.time_left())
    }

    if not can_go_on(reached, limits) {
      work = reached
      return
    }

    if lane is :doubtful { is_known_slow = true }
  }

  var fallback = replace(edit work, reached)
  if run_in_new_seat(edit work, limits, max_wait: 0s) { return }
  if handle is some(own) { run_in_table(edit work, edit fallback, limits, own) }
  if can_go_on(work, limits) {
    work = fallback
    run_in_seat(edit work, limits, seat_bytes: 0)
  }
}

fn lanes_for(work: Job, is_known_slow: Bool, memory: Budget) -> List<Lane> {
  work_left = work.work_left()
  var lanes = Lane.all.filter(lane => lane.max_estimate is some(most) and work_left <= F64(most))
  if lanes.is_empty() and not is_known_slow { lanes.push(:doubtful) }
  lanes.filter(lane => work.bytes() <= memory.for_lane(lane))
}

fn is_too_large(work: Job, limits: Limits) -> Bool {
  work.peak_bytes() > limits.memory.for_seat(:large)
}

fn can_go_on(work: Job, limits: Limits) -> Bool {
  not work.is_finished()
    and not is_too_large(work, limits)
    and Clock.monotonic() < limits.deadline
    and not tasks.is_canceled()
    and not listener.is_draining()
}

// Also stops if the job proves too slow or too large for the lane. Returns false if no place in the
// lane comes free in time.
fn run_in_lane(edit work: Job, limits: Limits, lane: Lane, max_wait: Duration) -> Bool {
  claim work.continues(old work)

  (seat_bytes, max_work_done) = (limits.memory.for_lane(lane), work.work_done() + lane.max_work)
  slots.run_when_free(lane.name, () => lane.count, max_wait, () => {
    while can_go_on(work, limits)
        and work.bytes() <= seat_bytes
        and work.work_done() < max_work_done {
      work = after_slice("quick slice", work, limits, seat_bytes) else return
    }
  }) is not none
}

// Returns false if no seat of the job's size comes free in time.
fn run_in_new_seat(edit work: Job, limits: Limits, max_wait: Duration) -> Bool {
  claim work.continues(old work)

  seat = limits.memory.seat_for(work.bytes())
  slots.run_when_free(seat.name, () => seat.count, max_wait, () => {
    run_in_seat(edit work, limits, limits.memory.for_seat(seat))
  }) is not none
}

// The largest paused job may be the only one whose work can be saved, so it mustn't wait behind the
// others. It needs no seat while it saves each slice, since the table then counts its memory.
fn run_in_table(edit work: Job, edit last_saved: Job, limits: Limits, handle: Handle) {
  claim work.continues(old work)
  claim identical(last_saved, old last_saved) or last_saved.continues(old work)

  if not Handles.is_largest(handle) { return }
  _ = slots.run_when_free("table", () => 1, 0s, () => {
    while can_go_on(work, limits) and save(work, handle) {
      last_saved = copy work
      work = after_slice("slice", work, limits, limits.memory.for_seat(:large)) else return
    }
  })
}

// Returns true if the handle now holds just this work.
fn save(work: Job, handle: Handle) -> Bool {
  Handles.update(handle, Snapshot.of(work), Clock.monotonic())?.snapshot?.steps == work.steps()
}

// A job that outgrows its seat keeps it while it waits for a larger one, since it still holds that
// memory. The largest seats never wait for another, so some job can always go on.
// allow(may-not-terminate): each call inside another has a larger seat, and there are three sizes.
fn run_in_seat(edit work: Job, limits: Limits, seat_bytes: Size) {
  claim work.continues(old work)

  while can_go_on(work, limits) {
    needed = limits.memory.seat_for(work.bytes())
    if limits.memory.for_seat(needed) > seat_bytes {
      _ = run_in_new_seat(edit work, limits, limits.time_left())
      return
    }

    work = after_slice("slice", work, limits, seat_bytes) else return
  }
}

// A job can grow by about as much as it reads, so a small seat gets short slices.
fn after_slice(line: Str, work: Job, limits: Limits, seat_bytes: Size) -> Job? {
  claim if result is some(after) { after.continues(work) }

  in_turn(line, limits.time_left(), () => work.advanced(min(slice_work, seat_bytes)))
}

// Returns none if the turn doesn't come in time, or the call is canceled.
fn in_turn<R: Copy + Owned, E: Copy>(
  line: Str,
  timeout: Duration,
  work: pure fn() -> R fails E,
) -> R? fails E {
  threads = cores.count()
  try slots.run_when_free(line, () => threads, timeout, () => cores.compute(work))
}
