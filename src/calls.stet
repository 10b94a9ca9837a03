// Answers one call.
import tasks
import uuid
import server/listener
import ./attempt { Attempt, Limits }
import ./diagram { Crossing, Diagram }
import ./handles { Entry, Handle, Handles, Snapshot }
import ./job { BadDiagram, Job }
import ./jones { Jones }
import ./memory { Budget }
import ./protocol { CallId, Compared, Done, Forgotten, Reply, Request }
import ./queues { Queue }
import ./replies
import ./room { Room }
import ./runner { TooLarge }
import ./slices { Canceled }

pub fn answer(request: Request, memory: Budget) -> Reply fails Canceled {
  // A call that finishes in time gets the Jones polynomials of the crossings that it sent. That
  // simplifying first doesn't change them is only tested.
  claim if succeeds and request is :jones(call) and not call.simplify and result is :done(reply) {
    reply.id == call.id and any polynomial: Jones {
      is_answer(polynomial, call.crossings, call.circles) and replies.reports(reply, polynomial)
    }
  }

  claim if succeeds
      and request is :compare(call)
      and not call.simplify
      and result is :compared(reply) {
    reply.id == call.id and any left: Jones {
      any right: Jones {
        is_answer(left, call.left, call.left_circles)
          and is_answer(right, call.right, call.right_circles)
          and reply.left == jones.spelled(left.terms)
          and reply.right == jones.spelled(right.terms)
          and (reply.verdict is :different) == (left != right)
      }
    }
  }

  // Whether or not it was resumed, a knot is never named by its polynomial alone.
  claim if succeeds and result is :done(reply) { replies.is_rightly_named(reply) }

  // A diagram never comes back with more crossings than were sent.
  claim if succeeds and request is :simplify(call) and result is :simplified(reply) {
    reply.id == call.id and reply.crossings.size <= call.crossings.size
  }

  // A call that a shutdown cut short is never told that its time ran out.
  claim if succeeds and says_time_ran_out(result) { last listener.is_draining returned false }

  // Progress is only called saved if the handle is as far on as every slice that the call ran.
  claim if succeeds and result is :paused(reply) and reply.progress_saved {
    last Handles.update returned some(entry)
      and entry.snapshot is some(saved)
      and slices.no_slice_passed(saved.steps)
  }

  // A handle's work is only freed if its own job is too large, or it's given up.
  claim before Handles.mark_too_large(handle, _) {
    request is :resume(call) and handle == call.handle and runner.run failed _
  }

  claim before Handles.forget(handle) { request is :forget(call) and handle == call.handle }

  limits = Limits {
    deadline: Clock.monotonic() + request.time(),
    memory,
    call_bytes: room.needed_for(request),
  }

  {
    match request {
      :jones(call) =>
        start(request, limits, () => job.for_jones(call.crossings, call.circles, call.simplify))
      :compare(call) => start(
        request,
        limits,
        () => job.for_compare(
          call.left, call.right, call.left_circles, call.right_circles, call.simplify,
        ),
      )
      :simplify(call) =>
        start(request, limits, () => job.for_simplify(call.crossings, call.circles))
      :resume(call) => resume(call.id, limits, call.handle)
      :forget(call) => forget(call.id, call.handle)
      :handles(call) => replies.listed(call.id, Handles.list(protocol.max_listed))
    }
  } catch TooLarge(_) {
    replies.refused(
      request.id(),
      :too_large,
      "the calculation needs more than {memory.for_seat(:large) >> 20} MiB",
    )
  }
}

spec fn is_answer(polynomial: Jones, crossings: [Crossing], circles: Size?) -> Bool {
  any diagram: Diagram {
    diagram.has_code(crossings, circles) and polynomial.is_polynomial_of(diagram)
  }
}

spec fn says_time_ran_out(reply: Reply) -> Bool {
  reply is :paused(_) or (reply is :refused(refusal) and refusal.reason is :busy)
}

fn start(request: Request, limits: Limits, make: pure fn() -> Job fails BadDiagram) -> Reply {
  id = request.id()
  first = slices.begin(room.bulk_of(request), make) catch BadDiagram(bad) {
    return replies.bad_diagram(id, bad)
  }

  go_on(id, first, limits)
}

// `first` is a new call's work after its first slice.
fn go_on(id: CallId, first: Job, limits: Limits) -> Reply {
  claim if succeeds and result is :done(reply) { reply.id == id and is_done_from(reply, first) }
  claim if succeeds and result is :compared(reply) {
    reply.id == id and is_compared_from(reply, first)
  }

  claim if succeeds and result is :simplified(reply) {
    reply.id == id and reply.crossings.size <= first.pipelines()[0].crossings()
  }

  claim if succeeds and result is :done(reply) { replies.is_rightly_named(reply) }
  claim if succeeds and says_time_ran_out(result) { last listener.is_draining returned false }
  claim if succeeds and result is :paused(reply) and reply.progress_saved {
    last Handles.update returned some(entry)
      and entry.snapshot is some(saved)
      and slices.no_slice_passed(saved.steps)
  }

  var attempt = Attempt(:new_call, copy first, limits)
  runner.run(edit attempt)
  if tasks.is_canceled() { fail Canceled {} }  // Nobody would ever learn the handle.
  if reply_unless_paused(id, attempt) is some(reply) { return reply }

  // The first slice is small, so the call gets a handle even if there's no room for the rest.
  handle = "{uuid.v4(Random.bytes(16))}"
  if not Handles.add(handle, id, Snapshot.of(first), Clock.monotonic()) {
    return replies.refused(id, :busy, "the time ran out, and there's no room for another handle")
  }

  paused(id, handle, attempt.save_to(handle), attempt.furthest_steps)
}

spec fn is_done_from(reply: Done, first: Job) -> Bool {
  if first.pipelines()[0].calculation is some(sent) {
    any polynomial: Jones {
      polynomial.is_polynomial_of(sent.diagram) and replies.reports(reply, polynomial)
    }
  }
}

spec fn is_compared_from(reply: Compared, first: Job) -> Bool {
  if first.pipelines() is [one, other]
      and one.calculation is some(sent_left)
      and other.calculation is some(sent_right) {
    any left: Jones {
      any right: Jones {
        left.is_polynomial_of(sent_left.diagram)
          and right.is_polynomial_of(sent_right.diagram)
          and reply.left == jones.spelled(left.terms)
          and reply.right == jones.spelled(right.terms)
          and (reply.verdict is :different) == (left != right)
      }
    }
  }
}

fn resume(id: CallId, limits: Limits, handle: Handle) -> Reply {
  turn = take_turn(handle, limits, () => advance(handle, limits)) else return cut_short(id)
  Outcome { attempt, saved } = turn else return unknown_handle(id)
  reply_unless_paused(id, attempt) else paused(id, handle, saved, attempt.furthest_steps)
}

// Calls take turns with a handle, so each goes on from where the last one stopped, even if that
// one's connection has dropped and nobody knows yet. Returns none if the call would have to wait,
// and there's no room for that.
fn take_turn<R, E>(handle: Handle, limits: Limits, work: fn() -> R fails E) -> R? fails E {
  // The wait may take hours, so it counts as a slow call.
  var stay = Room.stay(limits.call_bytes)
  max_wait = if stay is none { 0s } else { limits.time_left() }
  in_turn = Queue.handle(handle).run(limits.memory, max_wait, () => {
    stay = none  // The runner takes its own if the job is slow, and one call mustn't hold two.
    work()
  })

  // A call whose time ran out while it waited still does its first slice, out of turn.
  if in_turn is none and stay is not none { some(work()) } else { in_turn }
}

// How far a call got, and what its handle held afterward.
data Outcome { attempt: Attempt, saved: Entry? }

// Returns none if there's no such handle.
fn advance(handle: Handle, limits: Limits) -> Outcome? {
  // The job that was saved is let go of here, so that it's freed as soon as the handle moves on.
  var attempt = {
    saved = try Handles.get(handle, Clock.monotonic())
    snapshot = snapshot_in(saved)
    first = slices.begin(:light, () => copy snapshot.job.value)
    Attempt(:resume(handle), first, limits, saved.is_known_slow)
  }

  runner.run(edit attempt) catch e {
    Handles.mark_too_large(handle, Clock.monotonic())
    fail e
  }

  // Even a job that has finished or was canceled is saved, since the client may not get this reply.
  Outcome { saved: attempt.save_to(handle), attempt }
}

// Decides how a call ends, once its attempt has stopped. Returns none if its time just ran out.
fn reply_unless_paused(id: CallId, attempt: Attempt) -> Reply? {
  claim if succeeds and result is some(reply) and not attempt.work.is_finished() {
    reply is :refused(_)
  }

  claim if succeeds and result is some(:done(reply)) { replies.is_rightly_named(reply) }
  claim if succeeds { result is not some(:paused(_)) }
  claim if succeeds and (result is none or (result is some(reply) and says_time_ran_out(reply))) {
    last listener.is_draining returned false
  }

  work = attempt.work
  if work.is_finished() { return slices.finish(work, () => replies.finished(id, work)) }
  if attempt.was_turned_away or listener.is_draining() { return cut_short(id) }
  none
}

// Refuses a call that had to stop before its time ran out. At shutdown a handle would be no use,
// since it ends with the server, and nor would trying again.
fn cut_short(id: CallId) -> Reply {
  if listener.is_draining() {
    replies.refused(id, :shutting_down, "the server is shutting down")
  } else {
    replies.refused(id, :busy, "there's no room for another slow call")
  }
}

// `saved` is what the handle holds, which is none if it was forgotten during the call.
fn paused(id: CallId, handle: Handle, saved: Entry?, furthest_steps: Size) -> Reply {
  claim if succeeds { result is :paused(_) | :refused(_) }
  claim if succeeds and result is :paused(reply) and reply.progress_saved {
    saved?.snapshot is some(snapshot) and snapshot.steps >= furthest_steps
  }

  entry = saved else return unknown_handle(id)
  replies.paused(id, handle, snapshot_in(entry).job.value, furthest_steps)
}

fn snapshot_in(entry: Entry) -> Snapshot { entry.snapshot else fail TooLarge {} }

fn forget(id: CallId, handle: Handle) -> Reply {
  claim not says_time_ran_out(result) and result is not :done(_)

  if Handles.forget(handle) { :forgotten(Forgotten { id }) } else { unknown_handle(id) }
}

fn unknown_handle(id: CallId) -> Reply {
  replies.refused(
    id,
    :unknown_handle,
    "the handle has expired, was forgotten or isn't from this run of the server",
  )
}
