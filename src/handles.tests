import random
import ./diagram { Crossing }
import ./samples
import ./solving { to_the_end }

// Returns a job as it is after each of its steps. It grows at first, and ends up small.
fn stages() -> List<Snapshot> { stages_of(job.for_jones(samples.torus_knot(5, 6))) }

fn stages_of(take work: Job) -> List<Snapshot> {
  var all: List<Snapshot> = [Snapshot.of(work)]
  while not work.is_finished() {
    work = work.advanced(1)
    all.push(Snapshot.of(work))
  }

  all
}

test "a handle keeps the snapshot that has come furthest" {
  var table = new(1 << 20), now = Clock.monotonic()
  stage = stages()
  expect table.add("a", "id", stage[1], now)
  expect table.update("a", stage[5], now)?.snapshot?.steps == 5
  expect table.update("a", stage[3], now)?.snapshot?.steps == 5
  expect table.get("a", now)?.snapshot?.steps == 5
  expect table.update("b", stage[9], now) is none
}

test "growing jobs leave room for new handles, and can always shrink" {
  [first, .., last] = stages() else panic("there are many")
  largest = stages().max_by(stage => stage.bytes) else panic("there are many")
  now = Clock.monotonic()

  var too_small = new(2 * largest.bytes - 1)
  expect too_small.add("a", "id", first, now)
  expect too_small.update("a", largest, now)?.snapshot?.steps == first.steps

  // Only one of two may grow, unless a quarter of the table would hold the other.
  for capacity in [2 * largest.bytes, 4 * largest.bytes - 1, 4 * largest.bytes] {
    var table = new(capacity)
    expect table.add("a", "id", first, now) and table.add("b", "id", first, now)
    expect table.update("a", largest, now)?.snapshot?.steps == largest.steps
    expect table.update("b", largest, now)?.snapshot?.steps
      == if capacity == 4 * largest.bytes { largest.steps } else { first.steps }

    room = (capacity / 2 - (table.used - largest.bytes)) / first.bytes
    expect room > 0
    for n in 0..room { expect table.add("c{n}", "id", first, now) }

    expect not table.add("d", "id", first, now)
    expect table.update("a", last, now)?.snapshot?.steps == last.steps
    expect table.forget("a") and not table.forget("a")
    expect table.forget("b") and table.add("d", "id", largest, now)
  }
}

test "a finished job isn't kept room for, even if it's the largest" {
  stage = stages()
  largest = stage.max_by(one => one.bytes) else panic("there are many")
  result = Snapshot.of(job_for(:jones(:loops)).advanced(to_the_end))
  expect stage[0].bytes < result.bytes < largest.bytes

  var table = new(2 * largest.bytes), now = Clock.monotonic()
  expect table.add("finished", "id", result, now) and table.add("paused", "id", stage[0], now)
  expect table.used - stage[0].bytes > table.capacity / 4
  expect table.update("paused", largest, now)?.snapshot?.steps == largest.steps
}

test "a handle expires three days after its last use, and frees its room" {
  var table = new(1 << 20), now = Clock.monotonic()
  snapshot = stages()[0]
  for handle in ["unused", "read", "updated"] { expect table.add(handle, "id", snapshot, now) }

  _ = table.get("read", now + 1s)
  _ = table.update("updated", snapshot, now + 1s)
  table.expire(now + 72h)
  expect table.entries.keys() == ["read", "updated"]
  expect table.used == 2 * snapshot.bytes
}

test "a listing has the largest handles first, and ties in order of handle" {
  var table = new(1 << 20), now = Clock.monotonic()
  stage = stages()
  for (handle, at) in [("d", 0), ("c", 9), ("e", 19), ("a", 0), ("b", 9)] {
    expect table.add(handle, "id", stage[at], now)
  }

  limit = each(0..7)
  listing = table.list(limit)
  expect listing.count == 5
  expect listing.largest.map(((handle, _)) => handle).join("") == "ebcad".first_bytes(limit)
}

test "a call that was already running can't save work under a handle that's too large" {
  var table = new(1 << 20), now = Clock.monotonic()
  stage = stages()
  expect table.add("a", "id", stage[9], now)
  table.mark_too_large("a", now)
  expect table.update("a", stage[19], now) is some(entry) and entry.snapshot is none
  expect table.used == 1_024
}

// Separate loops are largest at the end, so comparing them needs room for both sides at once.
type Shape = wide | narrow | loops
type Question = jones(Shape) | compare(Shape, Shape)
type Questions = List<Question> where 1 <= it.size <= 4

fn crossings_of(shape: Shape) -> List<Crossing> {
  match shape {
    :wide => samples.torus_knot(5, 6)
    :narrow => samples.torus_knot(3, 10)
    :loops => List.filled_by(150, n => [2 * n, 2 * n, 2 * n + 1, 2 * n + 1])
  }
}

fn job_for(question: Question) -> Job {
  match question {
    :jones(shape) => job.for_jones(crossings_of(shape))
    :compare(left, right) => job.for_compare(crossings_of(left), crossings_of(right))
  }
}

test "each round of resumes gets some job further, whatever new calls come" (
  questions: Questions,
  seed: u64,
) {
  set_time_limit(120s)
  runs = questions.map(question => stages_of(job_for(question)))

  // This is the least memory in which none of them is too large.
  peak = runs.map(run => run[run.size - 1].job.peak_bytes()).max() else panic("there's a run")
  var table = new(2 * peak), now = Clock.monotonic(), rng = random.new(seed)
  var paused = List<(Handle, Size)>(), calls = 0
  while calls < 40 or not paused.is_empty() {
    for _ in 0..if calls < 40 { rng.below(20) } else { 0 } {
      calls += 1
      which = rng.below(runs.size)
      if table.add("{calls}", "id", runs[which][0], now) { paused.push(("{calls}", which)) }
    }

    rng.shuffle(edit paused)
    var has_advanced = paused.is_empty()
    for (handle, which) in replace(edit paused, []) {
      before = table.get(handle, now)?.snapshot?.steps else panic("it keeps its work")
      ahead = runs[which][runs[which].partition_point(stage => stage.steps <= before)..]
      reached = ahead[rng.below(min(6, ahead.size))]
      after = table.update(handle, reached, now)?.snapshot?.steps
      expect after == before or after == reached.steps
      if reached.is_finished { expect table.forget(handle) } else { paused.push((handle, which)) }

      if after == reached.steps or not table.entries.has(handle) { has_advanced = true }
    }

    expect has_advanced
  }
}

test "parked work gives way to handles, and to calls with less time left" {
  stage = stages()
  largest = stage.max_by(one => one.bytes) else panic("there are many")
  var table = new(3 * largest.bytes + stage[0].bytes), now = Clock.monotonic()
  expect table.add("a", "id", stage[0], now)

  calls = [2h, 1s, 3h, 1m].map(time => {
    Parked { key: tasks.Notify.new(), job: largest.job, bytes: largest.bytes, deadline: now + time }
  })

  for parked in calls { table.park(parked) }

  kept = match each("nothing", "a new handle", "growth") {
    "a new handle" => {
      expect table.add("b", "id", stage[0], now)
      [false, true, false, true]
    }
    "growth" => {
      expect table.update("a", largest, now)?.snapshot?.steps == largest.steps
      [false, true, false, true]
    }
    else => [true, true, false, true]
  }

  expect calls.map(parked => table.unpark(parked.key) is not none) == kept
  expect table.parking.bytes == 0 and table.unpark(calls[1].key) is none
}
