// Runs a slow job, which may hold its memory for hours.
import ./attempt { Attempt }
import ./handles { Handle }
import ./memory { Seat }
import ./places { Place }
import ./queues { Queue }

pub fn place_for(attempt: Attempt) -> Place {
  :seat(attempt.limits.memory.seat_for(attempt.work.bytes()))
}

// A job that outgrows its seat keeps it while it waits for a larger one, since it still holds that
// memory. The largest seats never wait for another, so some job can always go on.
// allow(may-not-terminate): each call inside another has a larger seat, and there are three sizes.
pub fn run_in_seat(edit attempt: Attempt, seat: Seat) {
  claim attempt.work.continues(old attempt.work)
  claim attempt.keeps_furthest_of(old attempt)

  memory = attempt.limits.memory
  while attempt.can_go_on() {
    invariant attempt.keeps_furthest_of(old attempt)

    needed = memory.seat_for(attempt.work.bytes())
    if memory.for_seat(needed) > memory.for_seat(seat) {
      _ = Place.seat(needed).enter(edit attempt, attempt.limits.time_left())
      return
    }

    if not attempt.run_slice(:slow, memory.for_seat(seat)) { return }
  }
}

// A job needs no seat for as long as each slice is saved, since its handle then counts its memory.
// Only one may run like that at a time, and no other waits to.
pub fn run_without_seat(edit attempt: Attempt, handle: Handle) {
  claim attempt.work.continues(old attempt.work)
  claim attempt.keeps_furthest_of(old attempt)

  memory = attempt.limits.memory
  _ = Queue.no_seat.run(memory, 0s, () => run_while_saved(edit attempt, handle))
}

fn run_while_saved(edit attempt: Attempt, handle: Handle) {
  claim attempt.work.continues(old attempt.work)
  claim attempt.keeps_furthest_of(old attempt)

  while attempt.can_go_on() and attempt.save_to(handle)?.snapshot?.steps == attempt.work.steps() {
    invariant attempt.work.continues(old attempt.work)
    invariant attempt.keeps_furthest_of(old attempt)

    if not attempt.run_slice(:slow, attempt.limits.memory.for_seat(:large)) { return }
  }
}
