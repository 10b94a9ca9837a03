// Runs jobs on helper threads, a slice at a time, so that they take turns and can stop on time.
import tasks
import server/listener
import ./handles { Handle, Handles, Snapshot }
import ./job { Job }
import ./memory { Budget, Lane, Seat }
import ./parking { Parked }
import ./queues { Queue, SliceQueue }
import ./room { Bulk, Room }

// How much a slice does, in the bytes that its steps read. A megabyte takes a few milliseconds.
const first_slice_work = 128 << 10
const slice_work = 4 << 20

// `call_bytes` is what the call is counted as holding, apart from any seat.
pub data Limits { deadline: MonotonicTime, memory: Budget, call_bytes: Size = 0 }

pub fn Limits.time_left(self) -> Duration { @deadline - Clock.monotonic() }

// What a call has learned about its job. A job `is_known_slow` once it has outgrown the doubtful
// lane, and isn't tried there again. It's behind `furthest_steps` if work had to be dropped. The
// call `was_turned_away` if it stopped early because there was no room for another slow one.
pub data History {
  is_known_slow: Bool = false,
  furthest_steps: Size = 0,
  was_turned_away: Bool = false,
}

// One of the job's calculations has outgrown the largest seat.
pub data TooLarge {}

// The connection has ended, so there's nobody to reply to.
pub data Canceled {}

// Makes a job and runs its first slice. That ignores the call's deadline, so that every call makes
// progress, and a flawed diagram is refused however little time it was given.
pub fn begin<E: Copy>(bulk: Bulk, make: pure fn() -> Job fails E) -> Job fails E | Canceled {
  queue: SliceQueue = if bulk is :light { :prompt } else { :heavy_request }
  queue.compute(forever, () => after_first_slice(make())) else fail Canceled {}
}

// A few crossings need no handle, even if they're simplified first.
fn after_first_slice(work: Job) -> Job {
  claim result.continues(work)

  next = work.advanced(first_slice_work)
  if work.is_simplifying() and not next.is_simplifying() {
    next.advanced(first_slice_work)
  } else {
    next
  }
}

// Runs the work of writing out a finished job's result. That's slow for a long polynomial, so only
// a job that a first slice could read shares their queue.
pub fn finish<R: Copy + Owned>(work: Job, write: pure fn() -> R) -> R fails Canceled {
  queue: SliceQueue = if work.bytes() <= first_slice_work { :prompt } else { :large_result }
  queue.compute(forever, write) else fail Canceled {}
}

// Advances the job until it finishes, the deadline passes, the call is canceled or the server shuts
// down. `handle` is the one that's being resumed, if any.
pub fn run(edit work: Job, edit history: History, limits: Limits, handle: Handle? = none)
    fails TooLarge {
  // A job only goes back if it's being resumed, and its handle can't give it back after a wait.
  claim if handle is none { work.continues(old work) } else { work.keeps_plans_of(old work) }
  claim if succeeds { (old work).steps_taken() <= history.furthest_steps }

  // Whether a job is too large depends on all of its steps, and not on where its slices ended.
  claim succeeds == work.has_always_fit(limits.memory.total / 8)

  claim if succeeds { work.steps_taken() <= history.furthest_steps }
  claim if succeeds { no_slice_passed(history.furthest_steps) }

  simplify(edit work, limits)
  if can_go_on(work, limits) {
    // Work that was resumed is left with its handle while the call waits. It's counted there, and
    // freed if the handle is forgotten.
    if handle is some(own) { _ = save(work, own) }
    fallback = if handle is none { copy work } else { work.restarted() }
    run_in_lanes_and_seats(edit work, fallback, edit history, limits, handle)
  }

  if is_too_large(work, limits) { fail TooLarge {} }
  history.furthest_steps = max(history.furthest_steps, work.steps())
}

// No slice that this call ran took the job further than `steps`.
pub spec fn no_slice_passed(steps: Int) -> Bool {
  every after_slice(_, _, _, _) returned sliced {
    if sliced is some(work) { work.steps_taken() <= steps }
  }
}

// How long simplifying will take can't be foreseen, so it's done in ever longer stints. A job only
// waits for others of about its size that have had as few, and keeps no calculation out of a lane.
pub table Stint | max_work: Size? | queue: SliceQueue | slice_work: Size {
  glance        | 256 << 10       | :first_stint      | 256 << 10
  brief         | 1 << 20         | :later_stint      | 1 << 20
  medium        | 4 << 20         | :later_stint      | 1 << 20
  long          | 16 << 20        | :later_stint      | 1 << 20
  last          | none            | :later_stint      | 1 << 20
}

// A stint lasts this much longer for each crossing that it removes, so a huge diagram that's
// quickly coming undone needs only the first.
const work_per_removed_crossing = 2 << 10

fn simplify(edit work: Job, limits: Limits) {
  claim work.continues(old work)
  claim no_slice_passed(work.steps_taken())

  for stint in Stint.all {
    invariant work.continues(old work)
    invariant no_slice_passed(work.steps_taken())

    if not work.is_simplifying() or not can_go_on(work, limits) { return }
    queue = Queue.stint(stint, size_class: work.crossings().bit_width())
    _ = queue.run(limits.memory, limits.time_left(), () => run_stint(edit work, limits, stint))
  }
}

fn run_stint(edit work: Job, limits: Limits, stint: Stint) {
  claim work.continues(old work)
  claim no_slice_passed(work.steps_taken())

  (work_before, crossings_before) = (work.work_done(), work.crossings())
  while work.is_simplifying() and can_go_on(work, limits) {
    earned = work_per_removed_crossing * (crossings_before - work.crossings())
    if stint.max_work is some(most) and work.work_done() - work_before >= most + earned { return }
    work = after_slice(stint.queue, work, limits, stint.slice_work) else return
  }
}

// `fallback` is all that the call may hold without a place.
fn run_in_lanes_and_seats(
  edit work: Job,
  fallback: Job,
  edit history: History,
  limits: Limits,
  handle: Handle?,
) {
  proved require work.continues(fallback)

  claim work.continues(fallback)
  claim max(history.furthest_steps, work.steps_taken())
    >= max(old history.furthest_steps, (old work).steps_taken())
  claim no_slice_passed(max(history.furthest_steps, work.steps_taken()))

  work_before = work.work_done()
  for lane in lanes_for(work, history.is_known_slow, limits.memory) {
    invariant work.continues(fallback)
    invariant no_slice_passed(max(history.furthest_steps, work.steps_taken()))
    invariant max(history.furthest_steps, work.steps_taken())
      >= max(old history.furthest_steps, (old work).steps_taken())

    run_in_place(:lane(lane), edit work, fallback, edit history, limits, handle)
    if lane is :doubtful and has_outgrown(work, lane, work_before, limits) {
      history.is_known_slow = true
    }

    if not can_go_on(work, limits) { return }
  }

  stay = Room.stay(limits.call_bytes)
  if stay is not none and run_in_new_seat(edit work, limits, max_wait: 0s) { return }

  // The largest paused job may be the only one whose work can be saved, so it mustn't wait behind
  // the others.
  if handle is some(own) and Handles.is_largest(own) {
    _ = Queue.no_seat.run(limits.memory, 0s, () => run_in_table(edit work, limits, own))
  }

  if not can_go_on(work, limits) { return }

  if stay is none {
    history.was_turned_away = true
    return
  }

  seat = limits.memory.seat_for(work.bytes())
  run_in_place(:seat(seat), edit work, fallback, edit history, limits, handle)
}

type Place = lane(Lane) | seat(Seat)

// Runs the job there, if the place comes free in time. A job mustn't wait in a lane, or hold memory
// without a place. So it's parked while it waits, and goes back to `fallback` if there's no room.
fn run_in_place(
  place: Place,
  edit work: Job,
  fallback: Job,
  edit history: History,
  limits: Limits,
  handle: Handle?,
) {
  proved require work.continues(fallback)

  claim work.continues(fallback) and history.furthest_steps >= old history.furthest_steps
  claim max(history.furthest_steps, work.steps_taken())
    >= max(old history.furthest_steps, (old work).steps_taken())
  claim no_slice_passed(work.steps_taken())

  if place.enter(limits.memory, 0s, () => place.run(edit work, limits)) { return }

  history.furthest_steps = max(history.furthest_steps, work.steps())
  ticket = park(edit work, fallback, limits, handle)
  _ = place.enter(limits.memory, limits.time_left(), () => {
    ticket.take_back(edit work)
    place.run(edit work, limits)
  })

  ticket.take_back(edit work)
}

// Returns false if the place doesn't come free in time.
fn Place.enter(self, memory: Budget, max_wait: Duration, inside: fn()) -> Bool {
  queue: Queue = match self {
    :lane(lane) => :lane(lane)
    :seat(seat) => :seat(seat)
  }

  queue.run(memory, max_wait, inside) is not none
}

fn Place.run(self, edit work: Job, limits: Limits) {
  match self {
    :lane(lane) => run_in_lane(edit work, limits, lane)
    :seat(seat) => run_in_seat(edit work, limits, limits.memory.for_seat(seat))
  }
}

unique type Ticket { key: tasks.Notify, handle: Handle? } cleanup Handles.unpark(key)

fn park(edit work: Job, fallback: Job, limits: Limits, handle: Handle?) -> Ticket {
  claim identical(work, fallback)

  ticket = Ticket { key: tasks.Notify.new(), handle }
  reached = replace(edit work, copy fallback)
  if reached.steps() > max(fallback.steps(), saved_under(handle)?.steps else 0) {
    Handles.park(Parked {
      key: ticket.key,
      bytes: reached.bytes(),
      job: Frozen.of(reached),
      deadline: limits.deadline,
    })
  }

  ticket
}

// Takes whatever is furthest, of the work that's still parked and the handle's.
fn Ticket.take_back(self, edit work: Job) {
  claim work.continues(old work)

  if Handles.unpark(@key) is some(parked) { work = work.caught_up_with(parked.value) }
  if saved_under(@handle) is some(saved) and saved.steps > work.steps() {
    work = work.caught_up_with(saved.job.value)
  }
}

fn saved_under(handle: Handle?) -> Snapshot? {
  (try Handles.get(try handle, Clock.monotonic())).snapshot
}

fn lanes_for(work: Job, is_known_slow: Bool, memory: Budget) -> List<Lane> {
  work_left = work.work_left()
  var lanes = Lane.all.filter(lane => lane.max_estimate is some(most) and work_left <= F64(most))
  if lanes.is_empty() and not is_known_slow { lanes.push(:doubtful) }
  lanes.filter(lane => work.bytes() <= memory.for_lane(lane))
}

fn is_too_large(work: Job, limits: Limits) -> Bool {
  work.peak_bytes() > limits.memory.for_seat(:large)
}

fn can_go_on(work: Job, limits: Limits) -> Bool {
  not work.is_finished()
    and not is_too_large(work, limits)
    and Clock.monotonic() < limits.deadline
    and not tasks.is_canceled()
    and not listener.is_draining()
}

// Also stops if the job proves too slow or too large for the lane.
fn run_in_lane(edit work: Job, limits: Limits, lane: Lane) {
  claim work.continues(old work)
  claim no_slice_passed(work.steps_taken())

  work_before = work.work_done()
  while can_go_on(work, limits) and not has_outgrown(work, lane, work_before, limits) {
    invariant no_slice_passed(work.steps_taken())

    work = after_slice(:in_lane, work, limits, limits.memory.for_lane(lane)) else return
  }
}

// `work_before` is what the job had done when it entered the lane.
fn has_outgrown(work: Job, lane: Lane, work_before: Size, limits: Limits) -> Bool {
  work.bytes() > limits.memory.for_lane(lane) or work.work_done() - work_before >= lane.max_work
}

// Returns false if no seat of the job's size comes free in time.
fn run_in_new_seat(edit work: Job, limits: Limits, max_wait: Duration) -> Bool {
  claim work.continues(old work)
  claim no_slice_passed(work.steps_taken())

  place = Place.seat(limits.memory.seat_for(work.bytes()))
  place.enter(limits.memory, max_wait, () => place.run(edit work, limits))
}

// A job needs no seat for as long as each slice is saved, since the table then counts its memory.
fn run_in_table(edit work: Job, limits: Limits, handle: Handle) {
  claim work.continues(old work)
  claim no_slice_passed(work.steps_taken())

  while can_go_on(work, limits) and save(work, handle) {
    invariant no_slice_passed(work.steps_taken())

    work = after_slice(:slow, work, limits, limits.memory.for_seat(:large)) else return
  }
}

// Returns true if the handle now holds just this work.
fn save(work: Job, handle: Handle) -> Bool {
  saved = Handles.update(handle, Snapshot.of(work), Clock.monotonic(), is_known_slow: false)
  saved?.snapshot?.steps == work.steps()
}

// A job that outgrows its seat keeps it while it waits for a larger one, since it still holds that
// memory. The largest seats never wait for another, so some job can always go on.
// allow(may-not-terminate): each call inside another has a larger seat, and there are three sizes.
fn run_in_seat(edit work: Job, limits: Limits, seat_bytes: Size) {
  claim work.continues(old work)
  claim no_slice_passed(work.steps_taken())

  while can_go_on(work, limits) {
    invariant no_slice_passed(work.steps_taken())

    needed = limits.memory.seat_for(work.bytes())
    if limits.memory.for_seat(needed) > seat_bytes {
      _ = run_in_new_seat(edit work, limits, limits.time_left())
      return
    }

    work = after_slice(:slow, work, limits, seat_bytes) else return
  }
}

// A job can grow by about as much as it reads, so a small seat passes its size as `max_work`.
fn after_slice(queue: SliceQueue, work: Job, limits: Limits, max_work: Size) -> Job? {
  claim if result is some(after) { after.continues(work) }

  queue.compute(limits.time_left(), () => work.advanced(min(slice_work, max_work)))
}
