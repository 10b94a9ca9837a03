// These tests call `answer` while they hold seats themselves, as slow calls would.
import runtime
import ./parking { Parked }
import ./protocol { ForgetCall, JonesCall, Milliseconds, Paused, ResumeCall, SimplifyCall }
import ./queues { Queue }
import ./samples
import ./solving { to_the_end }

// A job's first slice fits the lanes, and T(8,9) then needs a large seat.
const budget = Budget { total: 64 << 20 }

with Handles = handles.new(budget.for_handles()), Room = room.new(budget.for_share(:calls))

// Any of these may be full when a job moves on from a lane.
fn later_places() -> List<Queue> { [:lane(:quicker), :seat(:medium), :seat(:large)] }

fn larger_seats() -> List<Queue> { [:seat(:medium), :seat(:large)] }

fn while_full(full: [Queue], scenario: fn()) { queues.while_full(full, budget, scenario) }

fn send(crossings: [Crossing], time_ms: Milliseconds) -> Reply {
  answer(:jones(JonesCall { id: "knot", crossings: copy crossings, time_ms }), budget)
}

fn send_again(handle: Str, time_ms: Milliseconds) -> Reply {
  answer(:resume(ResumeCall { id: "knot", handle, time_ms }), budget)
}

fn as_paused(reply: Reply) -> Paused {
  :paused(pause) = reply else panic("it should have paused")
  pause
}

test "the largest paused job goes on while others hold the seats, from wherever it paused" {
  set_time_limit(120s)
  (knot, pauses) = (samples.torus_knot(8, 9), each(0, 15, 30))
  whole = send(knot, 10_000)
  handle = as_paused(send(knot, 0)).handle
  for _ in 0..pauses { expect as_paused(send_again(handle, 0)).progress_saved }

  while_full(larger_seats(), () => { expect send_again(handle, 1_000) == whole })
}

// With these in the table, the handle that's being tested has to wait for a seat like any other.
fn add_larger_handles(bytes: Size) {
  long = Snapshot.of(job.for_jones(samples.torus_knot(2, 2_001)))
  for n in 0..bytes.ceil_div(long.bytes) {
    expect Handles.add("other {n}", "other", long, Clock.monotonic())
  }
}

test "a call that runs out of time waiting is paused no further back than its first lane got it" {
  set_time_limit(120s)
  knot = samples.torus_knot(8, 9)
  var in_lane = job.for_jones(knot)
  while in_lane.bytes() <= budget.for_lane(:quickest) { in_lane = in_lane.advanced(1) }

  add_larger_handles(bytes: 1)
  (places, is_resumed) = (later_places(), each(false, true))
  while_full(places[each(0..places.size)..], () => {
    reply = as_paused(
      if is_resumed {
        send_again(as_paused(send(knot, 0)).handle, 1_000)
      } else {
        send(knot, 1_000)
      }
    )
    expect reply.progress_saved and reply.crossings_done >= in_lane.crossings_done()
  })
}

// Stands in for waiting calls that have less time left than any other.
fn park_others(room_left: Size) {
  used = Handles.list(1_000).largest.sum(((_, entry)) => entry.bytes())
  bytes = budget.for_handles() - used - room_left
  unknot = Frozen.of(job.for_jones([]))
  Handles.park(Parked { key: tasks.Notify.new(), job: unknot, bytes, deadline: Clock.monotonic() })
}

test "calls whose work was dropped while they waited say so, and the rest have it saved" {
  set_time_limit(120s)
  knot = samples.torus_knot(8, 9)
  while_full(larger_seats(), () => {
    alone = as_paused(send(knot, 1_000))
    expect answer(:forget(ForgetCall { id: "gone", handle: alone.handle }), budget) is :forgotten(_)

    // This leaves room for just one of the two calls below.
    park_others(room_left: budget.for_lane(:quick) * 3 / 2)
    [sooner, later] = tasks.map([1_000, 3_000], time_ms => as_paused(send(knot, time_ms)))
      else panic("there are two")
    expect sooner.progress_saved and sooner.crossings_done == alone.crossings_done
    expect not later.progress_saved and later.crossings_done < alone.crossings_done
  })
}

test "a call that waited for its seat has the right answer, whether or not its work was dropped" {
  set_time_limit(120s)
  knot = samples.torus_knot(8, 9)
  whole = send(knot, 10_000)
  if each(false, true) { park_others(room_left: 0) }

  tasks.each_index(3, n => {
    if n == 0 {
      while_full(later_places(), () => { _ = tasks.sleep(1s) })
    } else {
      expect send(knot, 10_000) == whole
    }
  })
}

test "a resumed call that waited has the right answer, even if its handle was forgotten meanwhile" {
  set_time_limit(120s)
  knot = samples.torus_knot(8, 9)
  (whole, handle) = (send(knot, 10_000), as_paused(send(knot, 0)).handle)
  for _ in 0..each(0, 20) { expect as_paused(send_again(handle, 0)).progress_saved }

  add_larger_handles(bytes: 1)
  (is_dropped, is_forgotten) = (each(false, true), each(false, true))
  tasks.each_index(2, n => {
    if n == 0 {
      while_full(later_places(), () => {
        _ = tasks.sleep(1s)
        if is_dropped { park_others(room_left: 0) }
        if is_forgotten { expect Handles.forget(handle) }
      })
    } else {
      expect send_again(handle, 10_000) == whole
    }
  })
}

// Work takes no time here, so T(13,14) goes on until it's too large, unless it waits for the lane.
fn is_tried_in_doubtful_lane(handle: Str) -> Bool {
  var reply: Reply? = none
  while_full([:lane(:doubtful)], () => { reply = send_again(handle, 1_000) })
  if reply is some(:paused(_)) { return true }
  expect reply is some(:refused(refusal)) and refusal.reason is :too_large
  false
}

// What the job did in the lane is lost either way, or its handle would hold too much for the lane.
test "a job that has outgrown the doubtful lane isn't tried there again when it's resumed" {
  set_time_limit(120s)
  knot = samples.torus_knot(13, 14)
  for name in ["untried", "resumed"] {
    expect Handles.add(name, "knot", Snapshot.of(job.for_jones(knot)), Clock.monotonic())
  }

  expect is_tried_in_doubtful_lane("untried")

  if each(false, true) {
    add_larger_handles(budget.for_handles() / 3)  // So there's no room to save it.
  } else {
    add_larger_handles(bytes: 1)
    park_others(room_left: budget.for_lane(:doubtful))  // The first slice is saved in this.
  }

  is_resumed = each(false, true)
  var handle = ""
  while_full(later_places(), () => {
    handle =
      as_paused(if is_resumed { send_again("resumed", 1_000) } else { send(knot, 1_000) }).handle
  })

  expect Handles.get(handle, Clock.monotonic()) is some(entry)
    and entry.bytes() <= budget.for_lane(:doubtful)
  expect not is_tried_in_doubtful_lane(handle)
}

fn while_slow_calls_fill_their_room(scenario: fn()) {
  stay = Room.stay(budget.for_share(:calls) * 3 / 4)
  scenario()
  expect stay is not none
}

fn is_busy(reply: Reply) -> Bool { reply is :refused(refusal) and refusal.reason is :busy }

test "with no room for another slow call, one is refused, but quick ones and handles go on" {
  set_time_limit(120s)
  knot = samples.torus_knot(8, 9)
  (whole, handle) = (send(knot, 10_000), as_paused(send(knot, 0)).handle)
  add_larger_handles(bytes: 1)
  while_slow_calls_fill_their_room(() => {
    expect is_busy(send(knot, 10_000))
    expect send(samples.torus_knot(6, 7), 10_000) is :done(_)

    // It keeps what it did in the lanes, and ends once it's the largest.
    expect is_busy(send_again(handle, 10_000))
    expect send_again(handle, 10_000) == whole
  })
}

// Work takes no time here, so it's measured in the steps that the test has run.
fn steps_so_far() -> Int { runtime.read(:test_steps) else panic("this is a test") }

fn wait_for_steps(steps: Int) {
  while steps_so_far() < steps and tasks.yield_now() {}
}

// Gives the job a handle, after as many steps as it takes to be `far_enough`.
fn add_handle(handle: Str, take work: Job, far_enough: fn(Job) -> Bool) -> Job {
  while not far_enough(work) { work = work.advanced(1) }

  expect not work.is_finished()
  expect Handles.add(handle, "knot", Snapshot.of(work), Clock.monotonic())
  work
}

// The first knot waits for a seat, and the second for a lane.
test "a resume that had to wait goes on from its handle, and doesn't begin again" {
  set_time_limit(120s)
  knot = each(samples.torus_knot(8, 9), samples.torus_knot(5, 51))
  before = steps_so_far()
  whole = send(knot, 10_000)
  steps_for_all = steps_so_far() - before

  first = job.for_jones(knot)
  all_work = first.advanced(to_the_end).work_done()
  partway = add_handle("paused", first, work => work.work_done() >= all_work * 3 / 4)
  _ = add_handle(
    "larger",
    job.for_jones(samples.torus_knot(9, 10)),
    work => work.bytes() > 2 * partway.bytes(),
  )

  started = Clock.monotonic()
  var end_of_wait = 0
  (_, (reply, finish)) = tasks.all(
    () => while_full(later_places() + [Queue.lane(:quickest)], () => {
      _ = tasks.sleep(1s)
      end_of_wait = steps_so_far()
    }),
    () => {
      reply = send_again("paused", 10_000)
      expect Clock.monotonic() - started >= 1s
      (reply, steps_so_far())
    },
  )

  expect reply == whole and finish - end_of_wait < steps_for_all / 2
}

type Tenths = Int where 0 <= it <= 8

// The client comes back some way through the first call, which is seen to have dropped before that,
// later, or never.
test "no work is done twice, whenever a second call resumes a handle" (
  comes_back: Tenths,
  is_dropped: Tenths?,
  is_simplifying: Bool,
) {
  set_time_limit(120s)
  call = if is_simplifying {
    Request.simplify(SimplifyCall { id: "knot", crossings: samples.torus_knot(5, 201), time_ms: 0 })
  } else {
    Request.jones(JonesCall { id: "knot", crossings: samples.torus_knot(7, 15), time_ms: 0 })
  }

  (spare, handle) = (as_paused(answer(call, budget)).handle, as_paused(answer(call, budget)).handle)
  before = steps_so_far()
  whole = send_again(spare, 10_000)
  started = steps_so_far()
  tenth = (started - before) / 10

  _ = tasks.all(
    () => {
      wait_for_steps(started + comes_back * tenth)
      expect send_again(handle, 10_000) == whole
    },
    () => {
      if is_dropped is some(tenths) {
        tasks.cancel_when(
          () => {
            _ = send_again(handle, 10_000) catch _ {}
          },
          () => wait_for_steps(started + tenths * tenth),
        )
      } else {
        expect send_again(handle, 10_000) == whole
      }
    },
  )

  // Waiting takes steps too, so leave out the stretch when neither call is open.
  idle = max(0, comes_back - (is_dropped else comes_back))
  expect steps_so_far() - started - idle * tenth < 13 * tenth
}

test "a call that resumes a handle which is in use is paused in its own time" {
  set_time_limit(120s)
  knot = samples.torus_knot(8, 9)
  (whole, handle) = (send(knot, 10_000), as_paused(send(knot, 0)).handle)
  add_larger_handles(bytes: 1)
  started = Clock.monotonic()
  tasks.each_index(3, n => match n {
    0 => while_full(later_places(), () => { _ = tasks.sleep(5s) })
    1 => { expect send_again(handle, 10_000) == whole }
    else => {
      _ = tasks.sleep(1s)
      reply = as_paused(send_again(handle, 500))
      expect reply.handle == handle and reply.progress_saved
      expect 1.5s <= Clock.monotonic() - started < 1.6s
    }
  })
}

test "a resume only needs room for a slow call while it waits, and never needs it twice" {
  set_time_limit(120s)
  knot = samples.torus_knot(8, 9)
  (whole, handle) = (send(knot, 10_000), as_paused(send(knot, 0)).handle)
  while_slow_calls_fill_their_room(() => {
    while_full([:handle(handle)], () => { expect is_busy(send_again(handle, 10_000)) })
    expect as_paused(send_again(handle, 0)).progress_saved
  })

  // With room for just this call, it waits for the handle and then takes a seat.
  add_larger_handles(bytes: 1)
  call_bytes = room.needed_for(:resume(ResumeCall { id: "knot", handle }))
  others = Room.stay(budget.for_share(:calls) * 3 / 4 - call_bytes)
  started = Clock.monotonic()
  tasks.each_index(2, n => {
    if n == 0 {
      while_full([:handle(handle)], () => { _ = tasks.sleep(1s) })
    } else {
      expect send_again(handle, 10_000) == whole and Clock.monotonic() - started >= 1s
    }
  })

  expect others is not none
}

fn send_to_simplify_first(crossings: [Crossing], time_ms: Milliseconds) -> Reply {
  answer(
    :jones(JonesCall { id: "knot", crossings: copy crossings, simplify: true, time_ms }),
    budget,
  )
}

test "a huge diagram that comes down to a few crossings needs no seat" {
  set_time_limit(120s)
  knot = samples.disguised_torus_knot(5, 6, rounds: 600)
  while_full(larger_seats(), () => {
    expect send_to_simplify_first(knot, 1_000) is :done(reply) and reply.crossings_left == 24
    expect answer(:simplify(SimplifyCall { id: "knot", crossings: copy knot }), budget)
      is :simplified(_)
  })
}

test "a call that has to wait once it's simplified keeps the simplified diagram, with no room to park" {
  set_time_limit(120s)
  park_others(room_left: 0)
  while_full(larger_seats(), () => {
    reply =
      as_paused(send_to_simplify_first(samples.disguised_torus_knot(8, 9, rounds: 100), 1_000))
    expect reply.simplifying is none and reply.crossings_total == 63
  })
}

// This one takes more work than the first two stints allow.
test "a call that waited partway through simplifying has the right answer" {
  set_time_limit(120s)
  call = Request.simplify(SimplifyCall { id: "knot", crossings: samples.torus_knot(1_200, 2) })
  whole = answer(call, budget)
  expect whole is :simplified(reply) and reply.crossings.size == 1_200

  started = Clock.monotonic()
  tasks.each_index(3, n => {
    if n == 0 {
      stints = [1_200, 2_400].map(size => Queue.stint(:medium, size_class: size.bit_width()))
      while_full(stints, () => { _ = tasks.sleep(1s) })
    } else {
      expect answer(call, budget) == whole and Clock.monotonic() - started >= 1s
    }
  })
}

test "simplifying needs no lane or seat" {
  set_time_limit(120s)
  call = Request.simplify(SimplifyCall { id: "knot", crossings: samples.torus_knot(2, 999) })
  while_full(later_places() + [Queue.lane(:quickest)], () => {
    expect answer(call, budget) is :simplified(_)
  })
}
