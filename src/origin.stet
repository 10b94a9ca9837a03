// All that differs between a new call and a resume while they run. A resume has a handle to keep
// its work in, and a new call doesn't yet.
import ./attempt { Attempt }
import ./handles { Handle, Handles, Snapshot }
import ./job { Job }

pub type Origin = new_call | resume(Handle)

// Returns all that the call may hold while it waits for a place. A new call's work is still small.
// A resume's may not be, so it's left with the handle, which counts it and frees it if forgotten.
pub fn prepare_fallback(attempt: Attempt) -> Job {
  claim attempt.work.continues(result) and result.keeps_plans_of(attempt.work)
  claim if attempt.origin is :new_call { result.continues(attempt.work) }

  match attempt.origin {
    :new_call => attempt.work
    :resume(handle) => {
      _ = attempt.save_to(handle)
      attempt.work.restarted()
    }
  }
}

// Returns the work that the call's handle holds, if it has one that hasn't been forgotten.
pub fn Origin.saved(self) -> Snapshot? {
  match self {
    :new_call => none
    :resume(handle) => (try Handles.get(handle, Clock.monotonic())).snapshot
  }
}

// If the call is a resume, it has looked at its handle, and its work is at least as far on as that.
pub spec fn is_not_behind_handle(attempt: Attempt) -> Bool {
  if attempt.origin is :resume(own) {
    last Handles.get(handle, _) returned entry
      and handle == own
      and attempt.work.steps_taken() >= (entry?.snapshot?.steps else 0)
  }
}

// Returns the call's handle if that holds the largest paused job.
pub fn Origin.handle_if_largest(self) -> Handle? {
  match self {
    :new_call => none
    :resume(handle) => if Handles.is_largest(handle) { handle } else { none }
  }
}
