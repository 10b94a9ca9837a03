fn snapshot(steps: Size, bytes: Size) -> Snapshot {
  Snapshot { job: Frozen.of(job.for_jones([])), steps, bytes }
}

test "a handle keeps the snapshot that has come furthest" {
  var table = new(100), now = Clock.monotonic()
  expect table.add("a", snapshot(1, 10), now)
  expect table.update("a", snapshot(5, 20), now)?.steps == 5
  expect table.update("a", snapshot(3, 20), now)?.steps == 5
  expect table.get("a", now)?.steps == 5
  expect table.update("b", snapshot(9, 20), now) is none
}

test "growing jobs leave room for new handles, and can always shrink" {
  var table = new(100), now = Clock.monotonic()
  expect table.add("a", snapshot(1, 10), now)
  expect table.update("a", snapshot(2, 76), now)?.steps == 1
  expect table.update("a", snapshot(2, 75), now)?.steps == 2
  expect table.add("b", snapshot(1, 25), now)
  expect not table.add("c", snapshot(1, 1), now)
  expect table.update("a", snapshot(3, 74), now)?.steps == 3
  expect table.forget("b") and not table.forget("b")
  expect table.add("c", snapshot(1, 26), now)
}

test "a handle expires three days after its last use, and frees its room" {
  var table = new(100), now = Clock.monotonic()
  for handle in ["unused", "read", "updated"] { expect table.add(handle, snapshot(1, 30), now) }

  _ = table.get("read", now + 1s)
  _ = table.update("updated", snapshot(1, 30), now + 1s)
  table.expire(now + 72h)
  expect table.entries.keys() == ["read", "updated"]
  expect table.used == 60
}
