// Runs the scenario while every place in these queues is taken.
pub fn while_full(queues: [Queue], memory: Budget, scenario: fn()) {
  queue = queues.first() else return scenario()
  while_taken(queue, memory, queue.places(memory), () => while_full(queues[1..], memory, scenario))
}

fn while_taken(queue: Queue, memory: Budget, places: Int, scenario: fn()) {
  if places == 0 { return scenario() }
  expect queue.run(memory, 0s, () => while_taken(queue, memory, places - 1, scenario)) is not none
}

test "a full queue keeps calls out of that queue, and no other" {
  queues: List<Queue> = [
    :long_line,
    :door(:light),
    :door(:heavy),
    :handle("a"),
    :handle("no_seat"),
    :stint(:medium, 5),
    :stint(:medium, 6),
    :stint(:last, 5),
    :lane(:quick),
    :lane(:doubtful),
    :no_seat,
    :seat(:medium),
    :seat(:large),
  ]
  budget = Budget { total: 1 << 30 }
  full = each(0..queues.size)
  while_full([queues[full]], budget, () => {
    for at, queue in queues {
      expect (queue.run(budget, 0s, () => {}) is none) == (at == full)
    }
  })
}
