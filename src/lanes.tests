import ./attempt { Limits }
import ./handles { Handles }
import ./room { Room }
import ./runner { TooLarge }
import ./samples

const budget = Budget { total: 64 << 20 }

with Handles = handles.new(16 << 20), Room = room.new(32 << 20)

fn new_attempt(work: Job, time: Duration) -> Attempt {
  limits = Limits { deadline: Clock.monotonic() + time, memory: budget, call_bytes: 0 }
  Attempt(:new_call, work, limits)
}

test "a job that looks slow is tried in the doubtful lane until it has outgrown it" {
  first = job.for_jones(samples.torus_knot(14, 15))
  var untried = new_attempt(first, time: 0s)
  runner.run(edit untried)
  expect lanes_for(first, untried.is_known_slow, budget) == [Lane.doubtful]

  var tried = new_attempt(first, time: 1s)
  expect runner.run(edit tried) fails TooLarge {}
  expect lanes_for(first, tried.is_known_slow, budget).is_empty()
}

test "once a job is simplified, it waits where the simplified diagram would" {
  set_time_limit(120s)
  work = job.for_jones(samples.disguised_torus_knot(14, 15, rounds: 20), simplify: true)
  var attempt = new_attempt(work, time: 1s)
  expect runner.run(edit attempt) fails TooLarge {}
  expect attempt.is_known_slow
}
