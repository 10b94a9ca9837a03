import ./samples

with Handles = handles.new(16 << 20), Room = room.new(32 << 20)

test "a job that looks slow is tried in the doubtful lane until it has outgrown it" {
  memory = Budget { total: 64 << 20 }
  first = job.for_jones(samples.torus_knot(14, 15))
  var work = copy first, history = History {}
  run(edit work, edit history, Limits { deadline: Clock.monotonic(), memory })
  expect lanes_for(first, history.is_known_slow, memory) == [Lane.doubtful]

  expect run(edit work, edit history, Limits {
    deadline: Clock.monotonic() + 1s,
    memory,
  }) fails TooLarge {}

  expect lanes_for(first, history.is_known_slow, memory).is_empty()
}

test "once a job is simplified, it waits where the simplified diagram would" {
  set_time_limit(120s)
  var work = job.for_jones(samples.disguised_torus_knot(14, 15, rounds: 20), simplify: true)
  var history = History {}
  expect run(edit work, edit history, Limits {
    deadline: Clock.monotonic() + 1s,
    memory: Budget { total: 64 << 20 },
  }) fails TooLarge {}

  expect history.is_known_slow
}
