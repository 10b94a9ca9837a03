// Takes a job through its stages: stints of simplifying, the lanes for quick jobs, and a seat.
import tasks
import ./attempt { Attempt }
import ./handles { Handle, Handles }
import ./job { Job }
import ./memory { Budget, Lane, Seat }
import ./origin
import ./parking { Parked }
import ./queues { Queue, SliceQueue }
import ./room { Bulk, Room }
import ./stints

// One of the job's calculations has outgrown the largest seat.
pub data TooLarge {}

// Advances the job until it finishes, the deadline passes, the call is canceled or turned away, or
// the server shuts down.
pub fn run(edit attempt: Attempt) fails TooLarge {
  // A job only goes back if it's being resumed, and its handle can't give it back after a wait.
  claim if attempt.origin is :new_call {
    attempt.work.continues(old attempt.work)
  } else {
    attempt.work.keeps_plans_of(old attempt.work)
  }

  claim attempt.keeps_furthest_of(old attempt)

  // Whether a job is too large depends on all of its steps, and not on where its slices ended.
  claim succeeds == attempt.work.has_always_fit(attempt.limits.memory.total / 8)

  stints.simplify(edit attempt)
  if attempt.can_go_on() {
    fallback = origin.prepare_fallback(attempt)
    run_in_lanes(edit attempt, fallback)
    if attempt.can_go_on() { run_as_slow_call(edit attempt, fallback) }
  }

  if attempt.is_too_large() { fail TooLarge {} }
}

// Runs a job that the lanes didn't finish, unless there's no room for another slow call.
fn run_as_slow_call(edit attempt: Attempt, fallback: Job) {
  proved require attempt.work.continues(fallback)

  claim attempt.work.continues(fallback) and attempt.keeps_furthest_of(old attempt)

  stay = Room.stay(attempt.limits.call_bytes)
  if stay is not none and seat_for(attempt).enter(edit attempt, max_wait: 0s) { return }

  // The largest paused job may be the only one whose work can be saved, so it mustn't wait behind
  // the others, or be turned away.
  if attempt.origin.handle_if_largest() is some(handle) { run_without_seat(edit attempt, handle) }
  if not attempt.can_go_on() { return }

  if stay is none {
    attempt.was_turned_away = true
  } else {
    seat_for(attempt).enter_or_park(edit attempt, fallback)
  }
}

// Runs the job in each lane that suits it, from the quickest.
fn run_in_lanes(edit attempt: Attempt, fallback: Job) {
  proved require attempt.work.continues(fallback)

  claim attempt.work.continues(fallback) and attempt.keeps_furthest_of(old attempt)

  work_before = attempt.work.work_done()
  for lane in lanes_for(attempt.work, attempt.is_known_slow, attempt.limits.memory) {
    invariant attempt.work.continues(fallback) and attempt.keeps_furthest_of(old attempt)

    Place.lane(lane).enter_or_park(edit attempt, fallback)
    if lane is :doubtful and has_outgrown(attempt, lane, work_before) {
      attempt.is_known_slow = true
    }

    if not attempt.can_go_on() { return }
  }
}

fn lanes_for(work: Job, is_known_slow: Bool, memory: Budget) -> List<Lane> {
  work_left = work.work_left()
  var lanes = Lane.all.filter(lane => lane.max_estimate is some(most) and work_left <= F64(most))
  if lanes.is_empty() and not is_known_slow { lanes.push(:doubtful) }
  lanes.filter(lane => work.bytes() <= memory.for_lane(lane))
}

// Also stops if the job proves too slow or too large for the lane.
fn run_in_lane(edit attempt: Attempt, lane: Lane) {
  claim attempt.continues(old attempt)

  work_before = attempt.work.work_done()
  while attempt.can_go_on() and not has_outgrown(attempt, lane, work_before) {
    invariant attempt.continues(old attempt)

    if not attempt.run_slice(:in_lane, attempt.limits.memory.for_lane(lane)) { return }
  }
}

// `work_before` is what the job had done when it entered the lane.
fn has_outgrown(attempt: Attempt, lane: Lane, work_before: Size) -> Bool {
  attempt.work.bytes() > attempt.limits.memory.for_lane(lane)
    or attempt.work.work_done() - work_before >= lane.max_work
}

fn seat_for(attempt: Attempt) -> Place {
  :seat(attempt.limits.memory.seat_for(attempt.work.bytes()))
}

// A job that outgrows its seat keeps it while it waits for a larger one, since it still holds that
// memory. The largest seats never wait for another, so some job can always go on.
// allow(may-not-terminate): each call inside another has a larger seat, and there are three sizes.
fn run_in_seat(edit attempt: Attempt, seat: Seat) {
  claim attempt.continues(old attempt)

  memory = attempt.limits.memory
  while attempt.can_go_on() {
    invariant attempt.continues(old attempt)

    needed = memory.seat_for(attempt.work.bytes())
    if memory.for_seat(needed) > memory.for_seat(seat) {
      _ = Place.seat(needed).enter(edit attempt, attempt.limits.time_left())
      return
    }

    if not attempt.run_slice(:slow, memory.for_seat(seat)) { return }
  }
}

// A job needs no seat for as long as each slice is saved, since its handle then counts its memory.
// Only one may run like that at a time, and no other waits to.
fn run_without_seat(edit attempt: Attempt, handle: Handle) {
  claim attempt.continues(old attempt)

  memory = attempt.limits.memory
  _ = Queue.no_seat.run(memory, 0s, () => {
    while attempt.can_go_on() and attempt.save_to(handle)?.snapshot?.steps == attempt.work.steps() {
      invariant attempt.continues(old attempt)

      if not attempt.run_slice(:slow, memory.for_seat(:large)) { return }
    }
  })
}

type Place = lane(Lane) | seat(Seat)

// Runs the job there. Returns false if the place doesn't come free in time.
fn Place.enter(self, edit attempt: Attempt, max_wait: Duration) -> Bool {
  claim attempt.continues(old attempt)

  memory = attempt.limits.memory
  @queue().run(memory, max_wait, () => @run(edit attempt)) is not none
}

// Runs the job there, if the place comes free in the call's time. A job mustn't wait in a lane, or
// hold memory without a place. So it's parked while it waits, and the call only holds `fallback`.
fn Place.enter_or_park(self, edit attempt: Attempt, fallback: Job) {
  proved require attempt.work.continues(fallback)

  claim attempt.work.continues(fallback) and attempt.keeps_furthest_of(old attempt)

  if @enter(edit attempt, max_wait: 0s) { return }

  limits = attempt.limits
  ticket = park(edit attempt, fallback)
  _ = @queue().run(limits.memory, limits.time_left(), () => {
    ticket.take_back(edit attempt)
    @run(edit attempt)
  })

  ticket.take_back(edit attempt)
}

fn Place.queue(self) -> Queue {
  match self {
    :lane(lane) => :lane(lane)
    :seat(seat) => :seat(seat)
  }
}

fn Place.run(self, edit attempt: Attempt) {
  match self {
    :lane(lane) => run_in_lane(edit attempt, lane)
    :seat(seat) => run_in_seat(edit attempt, seat)
  }
}

unique type Ticket { key: tasks.Notify } cleanup Handles.unpark(key)

// Puts the work down, if it's further on than the fallback and the handle. It may be dropped there.
fn park(edit attempt: Attempt, fallback: Job) -> Ticket {
  claim identical(attempt.work, fallback) and attempt.furthest_steps >= old attempt.furthest_steps

  ticket = Ticket { key: tasks.Notify.new() }
  reached = attempt.replace_work(copy fallback)
  if reached.steps() > max(fallback.steps(), attempt.origin.saved()?.steps else 0) {
    Handles.park(Parked {
      key: ticket.key,
      bytes: reached.bytes(),
      job: Frozen.of(reached),
      deadline: attempt.limits.deadline,
    })
  }

  ticket
}

// Takes whatever is furthest, of the work that's still parked and the handle's.
fn Ticket.take_back(self, edit attempt: Attempt) {
  claim attempt.continues(old attempt)

  if Handles.unpark(@key) is some(parked) { attempt.catch_up_with(parked.value) }
  if attempt.origin.saved() is some(saved) and saved.steps > attempt.work.steps() {
    attempt.catch_up_with(saved.job.value)
  }
}
