// Gets a job into a lane or a seat, and looks after its work while it waits for one.
import tasks
import ./attempt { Attempt }
import ./handles { Handles }
import ./job { Job }
import ./lanes
import ./memory { Lane, Seat }
import ./origin
import ./parking { Parked }
import ./queues { Queue }
import ./seats

pub type Place = lane(Lane) | seat(Seat)

// Runs the job there. Returns false if the place doesn't come free in time.
pub fn Place.enter(self, edit attempt: Attempt, max_wait: Duration) -> Bool {
  claim attempt.work.continues(old attempt.work)
  claim attempt.keeps_furthest_of(old attempt)

  memory = attempt.limits.memory
  @queue().run(memory, max_wait, () => @run(edit attempt)) is not none
}

// Runs the job there, if the place comes free in the call's time. A job mustn't wait in a lane, or
// hold memory without a place. So it's parked while it waits, and the call only holds `fallback`.
pub fn Place.enter_or_park(self, edit attempt: Attempt, fallback: Job) {
  proved require attempt.work.continues(fallback)

  claim attempt.work.continues(fallback)
  claim attempt.keeps_furthest_of(old attempt)

  if @enter(edit attempt, max_wait: 0s) { return }

  limits = attempt.limits
  ticket = park(edit attempt, fallback)
  _ = @queue().run(limits.memory, limits.time_left(), () => {
    ticket.take_back(edit attempt)
    @run(edit attempt)
  })

  ticket.take_back(edit attempt)
}

fn Place.queue(self) -> Queue {
  match self {
    :lane(lane) => :lane(lane)
    :seat(seat) => :seat(seat)
  }
}

fn Place.run(self, edit attempt: Attempt) {
  claim attempt.work.continues(old attempt.work)
  claim attempt.keeps_furthest_of(old attempt)

  match self {
    :lane(lane) => lanes.run_in_lane(edit attempt, lane)
    :seat(seat) => seats.run_in_seat(edit attempt, seat)
  }
}

unique type Ticket { key: tasks.Notify } cleanup Handles.unpark(key)

// Puts the work down, if it's further on than the fallback and the handle. It may be dropped there.
fn park(edit attempt: Attempt, fallback: Job) -> Ticket {
  claim identical(attempt.work, fallback) and attempt.furthest_steps >= old attempt.furthest_steps

  ticket = Ticket { key: tasks.Notify.new() }
  reached = attempt.replace_work(copy fallback)
  if reached.steps() > max(fallback.steps(), attempt.origin.saved()?.steps else 0) {
    Handles.park(Parked {
      key: ticket.key,
      bytes: reached.bytes(),
      job: Frozen.of(reached),
      deadline: attempt.limits.deadline,
    })
  }

  ticket
}

// Takes whatever is furthest, of the work that's still parked and the handle's.
fn Ticket.take_back(self, edit attempt: Attempt) {
  claim attempt.work.continues(old attempt.work)
  claim attempt.keeps_furthest_of(old attempt)
  claim origin.is_not_behind_handle(attempt)

  if Handles.unpark(@key) is some(parked) { attempt.catch_up_with(parked.value) }
  if attempt.origin.saved() is some(saved) and saved.steps > attempt.work.steps() {
    attempt.catch_up_with(saved.job.value)
  }
}
