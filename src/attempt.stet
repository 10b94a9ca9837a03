// One call's attempt at a job: how far it has got, and whether it may go on.
import tasks
import server/listener
import ./handles { Entry, Handle, Handles, Snapshot }
import ./job { Job }
import ./memory { Budget }
import ./origin { Origin }
import ./queues { SliceQueue }
import ./slices

// `call_bytes` is the room that the call takes, apart from any seat.
pub data Limits { deadline: MonotonicTime, memory: Budget, call_bytes: Size }

pub fn Limits.time_left(self) -> Duration { @deadline - Clock.monotonic() }

// `work` is behind `furthest_steps` if some had to be dropped while the call waited. A job
// `is_known_slow` once it has outgrown the doubtful lane, and isn't tried there again. The call
// `was_turned_away` if it stopped early because there was no room for another slow one.
pub type Attempt {
  pub readonly origin: Origin,
  pub readonly limits: Limits,
  pub readonly work: Job,
  pub readonly furthest_steps: Size,
  pub is_known_slow: Bool,
  pub was_turned_away: Bool = false,
}
  claim @work.steps_taken() <= @furthest_steps

pub fn Attempt.new(
  take origin: Origin,
  take work: Job,
  limits: Limits,
  is_known_slow: Bool = false,
) -> Attempt {
  Attempt { origin, limits, furthest_steps: work.steps(), work, is_known_slow }
}

// Its furthest point is no less than it was, or than any slice has reached since.
pub spec fn Attempt.keeps_furthest_of(self, before: Attempt) -> Bool {
  @furthest_steps >= before.furthest_steps and slices.no_slice_passed(@furthest_steps)
}

// Returns the work that it had. Nothing else changes `work`, so the furthest point can't be missed.
pub fn Attempt.replace_work(edit self, take next: Job) -> Job {
  @furthest_steps = max(@furthest_steps, next.steps())
  replace(edit @work, next)
}

// `later` has to be a later stage of the same job.
pub fn Attempt.catch_up_with(edit self, later: Job) {
  claim @work.continues(old @work) and @work.steps_taken() == later.steps_taken()
  claim @furthest_steps >= old @furthest_steps

  _ = @replace_work(@work.caught_up_with(later))
}

// Returns false if the slice's turn doesn't come in time, or the call is canceled.
pub fn Attempt.run_slice(edit self, queue: SliceQueue, max_work: Size) -> Bool {
  claim @work.continues(old @work)
  claim @keeps_furthest_of(old self)

  next = slices.after_slice(queue, @work, @limits.time_left(), max_work) else return false
  _ = @replace_work(next)
  true
}

// Returns what the handle now holds, which is behind this work if there was no room for it.
pub fn Attempt.save_to(self, handle: Handle) -> Entry? {
  Handles.update(handle, Snapshot.of(@work), Clock.monotonic(), @is_known_slow)
}

pub fn Attempt.is_too_large(self) -> Bool { @work.peak_bytes() > @limits.memory.for_seat(:large) }

pub fn Attempt.can_go_on(self) -> Bool {
  not @work.is_finished()
    and not @is_too_large()
    and Clock.monotonic() < @limits.deadline
    and not tasks.is_canceled()
    and not listener.is_draining()
}
