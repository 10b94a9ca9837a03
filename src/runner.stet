// Runs jobs on helper threads, a slice at a time, so that they take turns and can stop on time.
import tasks
import ./attempt { Attempt }
import ./handles { Handle, Handles }
import ./job { Job }
import ./memory { Budget, Lane, Seat }
import ./origin
import ./parking { Parked }
import ./queues { Queue, SliceQueue }
import ./room { Bulk, Room }

// How much a slice does, in the bytes that its steps read. A megabyte takes a few milliseconds.
const first_slice_work = 128 << 10
const slice_work = 4 << 20

// One of the job's calculations has outgrown the largest seat.
pub data TooLarge {}

// The connection has ended, so there's nobody to reply to.
pub data Canceled {}

// Makes a job and runs its first slice. That ignores the call's deadline, so that every call makes
// progress, and a flawed diagram is refused however little time it was given.
pub fn begin<E: Copy>(bulk: Bulk, make: pure fn() -> Job fails E) -> Job fails E | Canceled {
  queue: SliceQueue = if bulk is :light { :prompt } else { :heavy_request }
  queue.compute(forever, () => after_first_slice(make())) else fail Canceled {}
}

// A few crossings need no handle, even if they're simplified first.
fn after_first_slice(work: Job) -> Job {
  claim result.continues(work)

  next = work.advanced(first_slice_work)
  if work.is_simplifying() and not next.is_simplifying() {
    next.advanced(first_slice_work)
  } else {
    next
  }
}

// Runs the work of writing out a finished job's result. That's slow for a long polynomial, so only
// a job that a first slice could read shares their queue.
pub fn finish<R: Copy + Owned>(work: Job, write: pure fn() -> R) -> R fails Canceled {
  queue: SliceQueue = if work.bytes() <= first_slice_work { :prompt } else { :large_result }
  queue.compute(forever, write) else fail Canceled {}
}

// Advances the job until it finishes, the deadline passes, the call is canceled or turned away, or
// the server shuts down.
pub fn run(edit attempt: Attempt) fails TooLarge {
  // A job only goes back if it's being resumed, and its handle can't give it back after a wait.
  claim if attempt.origin is :new_call {
    attempt.work.continues(old attempt.work)
  } else {
    attempt.work.keeps_plans_of(old attempt.work)
  }

  claim attempt.keeps_furthest_of(old attempt)

  // Whether a job is too large depends on all of its steps, and not on where its slices ended.
  claim succeeds == attempt.work.has_always_fit(attempt.limits.memory.total / 8)

  simplify(edit attempt)
  if attempt.can_go_on() {
    fallback = origin.prepare_fallback(attempt)
    run_in_lanes(edit attempt, fallback)
    if attempt.can_go_on() { run_as_slow_call(edit attempt, fallback) }
  }

  if attempt.is_too_large() { fail TooLarge {} }
}

// Runs a job that the lanes didn't finish, unless there's no room for another slow call.
fn run_as_slow_call(edit attempt: Attempt, fallback: Job) {
  proved require attempt.work.continues(fallback)

  claim attempt.work.continues(fallback) and attempt.keeps_furthest_of(old attempt)

  stay = Room.stay(attempt.limits.call_bytes)
  if stay is not none and seat_for(attempt).enter(edit attempt, max_wait: 0s) { return }

  // The largest paused job may be the only one whose work can be saved, so it mustn't wait behind
  // the others, or be turned away.
  if attempt.origin.handle_if_largest() is some(handle) { run_without_seat(edit attempt, handle) }
  if not attempt.can_go_on() { return }

  if stay is none {
    attempt.was_turned_away = true
  } else {
    seat_for(attempt).enter_or_park(edit attempt, fallback)
  }
}

// No slice that this call ran took the job further than `steps`.
pub spec fn no_slice_passed(steps: Int) -> Bool {
  every after_slice(_, _, _, _) returned sliced {
    if sliced is some(work) { work.steps_taken() <= steps }
  }
}

// A job can grow by about as much as it reads, so a small seat passes its size as `max_work`.
pub fn after_slice(queue: SliceQueue, work: Job, max_wait: Duration, max_work: Size) -> Job? {
  claim if result is some(after) { after.continues(work) }

  queue.compute(max_wait, () => work.advanced(min(slice_work, max_work)))
}

// How long simplifying will take can't be foreseen, so it's done in ever longer stints. A job only
// waits for others of about its size that have had as few, and keeps no calculation out of a lane.
pub table Stint | max_work: Size? | queue: SliceQueue | slice_work: Size {
  glance        | 256 << 10       | :first_stint      | 256 << 10
  brief         | 1 << 20         | :later_stint      | 1 << 20
  medium        | 4 << 20         | :later_stint      | 1 << 20
  long          | 16 << 20        | :later_stint      | 1 << 20
  last          | none            | :later_stint      | 1 << 20
}

// A stint lasts this much longer for each crossing that it removes, so a huge diagram that's
// quickly coming undone needs only the first.
const work_per_removed_crossing = 2 << 10

fn simplify(edit attempt: Attempt) {
  claim attempt.continues(old attempt)

  limits = attempt.limits
  for stint in Stint.all {
    invariant attempt.continues(old attempt)

    if not attempt.work.is_simplifying() or not attempt.can_go_on() { return }
    queue = Queue.stint(stint, size_class: attempt.work.crossings().bit_width())
    _ = queue.run(limits.memory, limits.time_left(), () => run_stint(edit attempt, stint))
  }
}

fn run_stint(edit attempt: Attempt, stint: Stint) {
  claim attempt.continues(old attempt)

  (work_before, crossings_before) = (attempt.work.work_done(), attempt.work.crossings())
  while attempt.work.is_simplifying() and attempt.can_go_on() {
    invariant attempt.continues(old attempt)

    spent = attempt.work.work_done() - work_before
    earned = work_per_removed_crossing * (crossings_before - attempt.work.crossings())
    if stint.max_work is some(most) and spent >= most + earned { return }
    if not attempt.run_slice(stint.queue, stint.slice_work) { return }
  }
}

// Runs the job in each lane that suits it, from the quickest.
fn run_in_lanes(edit attempt: Attempt, fallback: Job) {
  proved require attempt.work.continues(fallback)

  claim attempt.work.continues(fallback) and attempt.keeps_furthest_of(old attempt)

  work_before = attempt.work.work_done()
  for lane in lanes_for(attempt.work, attempt.is_known_slow, attempt.limits.memory) {
    invariant attempt.work.continues(fallback) and attempt.keeps_furthest_of(old attempt)

    Place.lane(lane).enter_or_park(edit attempt, fallback)
    if lane is :doubtful and has_outgrown(attempt, lane, work_before) {
      attempt.is_known_slow = true
    }

    if not attempt.can_go_on() { return }
  }
}

fn lanes_for(work: Job, is_known_slow: Bool, memory: Budget) -> List<Lane> {
  work_left = work.work_left()
  var lanes = Lane.all.filter(lane => lane.max_estimate is some(most) and work_left <= F64(most))
  if lanes.is_empty() and not is_known_slow { lanes.push(:doubtful) }
  lanes.filter(lane => work.bytes() <= memory.for_lane(lane))
}

// Also stops if the job proves too slow or too large for the lane.
fn run_in_lane(edit attempt: Attempt, lane: Lane) {
  claim attempt.continues(old attempt)

  work_before = attempt.work.work_done()
  while attempt.can_go_on() and not has_outgrown(attempt, lane, work_before) {
    invariant attempt.continues(old attempt)

    if not attempt.run_slice(:in_lane, attempt.limits.memory.for_lane(lane)) { return }
  }
}

// `work_before` is what the job had done when it entered the lane.
fn has_outgrown(attempt: Attempt, lane: Lane, work_before: Size) -> Bool {
  attempt.work.bytes() > attempt.limits.memory.for_lane(lane)
    or attempt.work.work_done() - work_before >= lane.max_work
}

fn seat_for(attempt: Attempt) -> Place {
  :seat(attempt.limits.memory.seat_for(attempt.work.bytes()))
}

// A job that outgrows its seat keeps it while it waits for a larger one, since it still holds that
// memory. The largest seats never wait for another, so some job can always go on.
// allow(may-not-terminate): each call inside another has a larger seat, and there are three sizes.
fn run_in_seat(edit attempt: Attempt, seat: Seat) {
  claim attempt.continues(old attempt)

  memory = attempt.limits.memory
  while attempt.can_go_on() {
    invariant attempt.continues(old attempt)

    needed = memory.seat_for(attempt.work.bytes())
    if memory.for_seat(needed) > memory.for_seat(seat) {
      _ = Place.seat(needed).enter(edit attempt, attempt.limits.time_left())
      return
    }

    if not attempt.run_slice(:slow, memory.for_seat(seat)) { return }
  }
}

// A job needs no seat for as long as each slice is saved, since its handle then counts its memory.
// Only one may run like that at a time, and no other waits to.
fn run_without_seat(edit attempt: Attempt, handle: Handle) {
  claim attempt.continues(old attempt)

  memory = attempt.limits.memory
  _ = Queue.no_seat.run(memory, 0s, () => {
    while attempt.can_go_on() and attempt.save_to(handle)?.snapshot?.steps == attempt.work.steps() {
      invariant attempt.continues(old attempt)

      if not attempt.run_slice(:slow, memory.for_seat(:large)) { return }
    }
  })
}

type Place = lane(Lane) | seat(Seat)

// Runs the job there. Returns false if the place doesn't come free in time.
fn Place.enter(self, edit attempt: Attempt, max_wait: Duration) -> Bool {
  claim attempt.continues(old attempt)

  memory = attempt.limits.memory
  @queue().run(memory, max_wait, () => @run(edit attempt)) is not none
}

// Runs the job there, if the place comes free in the call's time. A job mustn't wait in a lane, or
// hold memory without a place. So it's parked while it waits, and the call only holds `fallback`.
fn Place.enter_or_park(self, edit attempt: Attempt, fallback: Job) {
  proved require attempt.work.continues(fallback)

  claim attempt.work.continues(fallback) and attempt.keeps_furthest_of(old attempt)

  if @enter(edit attempt, max_wait: 0s) { return }

  limits = attempt.limits
  ticket = park(edit attempt, fallback)
  _ = @queue().run(limits.memory, limits.time_left(), () => {
    ticket.take_back(edit attempt)
    @run(edit attempt)
  })

  ticket.take_back(edit attempt)
}

fn Place.queue(self) -> Queue {
  match self {
    :lane(lane) => :lane(lane)
    :seat(seat) => :seat(seat)
  }
}

fn Place.run(self, edit attempt: Attempt) {
  match self {
    :lane(lane) => run_in_lane(edit attempt, lane)
    :seat(seat) => run_in_seat(edit attempt, seat)
  }
}

unique type Ticket { key: tasks.Notify } cleanup Handles.unpark(key)

// Puts the work down, if it's further on than the fallback and the handle. It may be dropped there.
fn park(edit attempt: Attempt, fallback: Job) -> Ticket {
  claim identical(attempt.work, fallback) and attempt.furthest_steps >= old attempt.furthest_steps

  ticket = Ticket { key: tasks.Notify.new() }
  reached = attempt.replace_work(copy fallback)
  if reached.steps() > max(fallback.steps(), attempt.origin.saved()?.steps else 0) {
    Handles.park(Parked {
      key: ticket.key,
      bytes: reached.bytes(),
      job: Frozen.of(reached),
      deadline: attempt.limits.deadline,
    })
  }

  ticket
}

// Takes whatever is furthest, of the work that's still parked and the handle's.
fn Ticket.take_back(self, edit attempt: Attempt) {
  claim attempt.continues(old attempt)

  if Handles.unpark(@key) is some(parked) { attempt.catch_up_with(parked.value) }
  if attempt.origin.saved() is some(saved) and saved.steps > attempt.work.steps() {
    attempt.catch_up_with(saved.job.value)
  }
}
