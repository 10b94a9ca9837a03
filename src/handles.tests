import ./samples

// Returns a job as it is after each of its steps. It grows at first, and ends up small.
fn stages() -> List<Snapshot> {
  var work = job.for_jones(samples.torus_knot(5, 6)), all: List<Snapshot> = [Snapshot.of(work)]
  while not work.is_finished() {
    work = work.advanced(1)
    all.push(Snapshot.of(work))
  }

  all
}

test "a handle keeps the snapshot that has come furthest" {
  var table = new(1 << 20), now = Clock.monotonic()
  stage = stages()
  expect table.add("a", "id", stage[1], now)
  expect table.update("a", stage[5], now)?.snapshot?.steps == 5
  expect table.update("a", stage[3], now)?.snapshot?.steps == 5
  expect table.get("a", now)?.snapshot?.steps == 5
  expect table.update("b", stage[9], now) is none
}

test "growing jobs leave room for new handles, and can always shrink" {
  [first, .., last] = stages() else panic("there are many")
  largest = stages().max_by(stage => stage.bytes) else panic("there are many")
  now = Clock.monotonic()
  capacity = 4 * largest.bytes.ceil_div(3)

  var too_small = new(capacity - 4)
  expect too_small.add("a", "id", first, now)
  expect too_small.update("a", largest, now)?.snapshot?.steps == first.steps

  var table = new(capacity)
  expect table.add("a", "id", first, now)
  expect table.update("a", largest, now)?.snapshot?.steps == largest.steps
  room = (capacity - largest.bytes) / first.bytes
  expect room > 0
  for n in 0..room { expect table.add("b{n}", "id", first, now) }

  expect not table.add("c", "id", first, now)
  expect table.update("a", last, now)?.snapshot?.steps == last.steps
  expect table.forget("b0") and not table.forget("b0")
  expect table.add("c", "id", largest, now)
}

test "a handle expires three days after its last use, and frees its room" {
  var table = new(1 << 20), now = Clock.monotonic()
  snapshot = stages()[0]
  for handle in ["unused", "read", "updated"] { expect table.add(handle, "id", snapshot, now) }

  _ = table.get("read", now + 1s)
  _ = table.update("updated", snapshot, now + 1s)
  table.expire(now + 72h)
  expect table.entries.keys() == ["read", "updated"]
  expect table.used == 2 * snapshot.bytes
}

test "a listing has the largest handles first, and ties in order of handle" {
  var table = new(1 << 20), now = Clock.monotonic()
  stage = stages()
  for (handle, at) in [("d", 0), ("c", 9), ("e", 19), ("a", 0), ("b", 9)] {
    expect table.add(handle, "id", stage[at], now)
  }

  limit = each(0..7)
  listing = table.list(limit)
  expect listing.count == 5
  expect listing.largest.map(((handle, _)) => handle).join("") == "ebcad".first_bytes(limit)
}

test "a call that was already running can't save work under a handle that's too large" {
  var table = new(1 << 20), now = Clock.monotonic()
  stage = stages()
  expect table.add("a", "id", stage[9], now)
  table.mark_too_large("a", now)
  expect table.update("a", stage[19], now) is some(entry) and entry.snapshot is none
  expect table.used == 1_024
}
