// Takes a job through its stages: stints of simplifying, the lanes for quick jobs, and a seat.
import ./attempt { Attempt }
import ./job { Job }
import ./lanes
import ./origin
import ./room { Room }
import ./seats
import ./stints

// One of the job's calculations has outgrown the largest seat.
pub data TooLarge {}

// Advances the job until it finishes, the deadline passes, the call is canceled or turned away, or
// the server shuts down.
pub fn run(edit attempt: Attempt) fails TooLarge {
  // A job only goes back if it's being resumed, and its handle can't give it back after a wait.
  // That it takes back all that the handle does have is claimed of `Ticket.take_back`.
  claim if attempt.origin is :new_call {
    attempt.work.continues(old attempt.work)
  } else {
    attempt.work.keeps_plans_of(old attempt.work)
  }

  claim attempt.keeps_furthest_of(old attempt)

  // Whether a job is too large depends on all of its steps, and not on where its slices ended.
  claim succeeds == attempt.work.has_always_fit(attempt.limits.memory.total / 8)

  stints.simplify(edit attempt)
  if attempt.can_go_on() {
    fallback = origin.prepare_fallback(attempt)
    lanes.run_in_lanes(edit attempt, fallback)
    if attempt.can_go_on() { run_as_slow_call(edit attempt, fallback) }
  }

  if attempt.is_too_large() { fail TooLarge {} }
}

// Runs a job that the lanes didn't finish, unless there's no room for another slow call.
fn run_as_slow_call(edit attempt: Attempt, fallback: Job) {
  proved require attempt.work.continues(fallback)

  claim attempt.work.continues(fallback)
  claim attempt.keeps_furthest_of(old attempt)

  stay = Room.stay(attempt.limits.call_bytes)
  if stay is not none and seats.place_for(attempt).enter(edit attempt, max_wait: 0s) { return }

  // The largest paused job may be the only one whose work can be saved, so it mustn't wait behind
  // the others, or be turned away.
  if attempt.origin.handle_if_largest() is some(handle) {
    seats.run_without_seat(edit attempt, handle)
  }

  if not attempt.can_go_on() { return }

  if stay is none {
    attempt.was_turned_away = true
  } else {
    seats.place_for(attempt).enter_or_park(edit attempt, fallback)
  }
}
