import ./samples

with Handles = handles.new(16 << 20)

test "a job that looks slow is tried in the doubtful lane until it has outgrown it" {
  memory = Budget { total: 64 << 20 }
  first = job.for_jones(samples.torus_knot(14, 15))
  var work = copy first, history = History {}
  run(edit work, edit history, Limits { deadline: Clock.monotonic(), memory })
  expect lanes_for(first, history.is_known_slow, memory) == [Lane.doubtful]

  expect run(edit work, edit history, Limits {
    deadline: Clock.monotonic() + 1s,
    memory,
  }) fails TooLarge {}

  expect lanes_for(first, history.is_known_slow, memory).is_empty()
}
