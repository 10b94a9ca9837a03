// Why merging keeps the total: what a partial diagram will come to is linear in its weight, and
// routing sends each of its two splits to just one new batch.
part of sweep

// As `Plan.sum_from`, but times a weight.
spec fn worth(plan: Plan, weight: Weight, at: Int, pairing: [Slot], loops: Int, power: Int) -> Int {
  opaque

  decreases plan.moves.size - at

  move = plan.moves.get(at) else return weight.with_loops(loops, power)
  (a, b) = (move.applied(:a, pairing), move.applied(:b, pairing))
  worth(plan, weight, at + 1, a.pairing, loops + a.loops, power - 1)
    + worth(plan, weight, at + 1, b.pairing, loops + b.loops, power + 1)
}

// The moves and loops that are still to come, and the power whose coefficient is wanted.
spec data Rest { plan: Plan, at: Int, loops: Int, power: Int } where loops >= 0

spec fn Rest.worth(self, weight: Weight, pairing: [Slot], more_loops: Int, shift: Int) -> Int {
  worth(@plan, weight, @at, pairing, @loops + more_loops, @power - shift)
}

spec fn Sweep.rest(self, plan: Plan, power: Int) -> Rest {
  uncounted = if @moves_done >= plan.moves.size { 1 } else { 0 }
  Rest { plan, at: @moves_done, loops: max(plan.circles - @circles_done, 0) + uncounted, power }
}

spec fn worth_of_partials(partials: [Partial], rest: Rest) -> Int {
  partials.sum(partial => rest.worth(partial.weight, partial.pairing, 0, 0))
}

spec fn worth_of_batches(batches: [Frozen<Batch>], rest: Rest) -> Int {
  batches.sum(batch => worth_of_partials(batch.partials, rest))
}

spec fn worth_of_entries(entries: [MapEntry<Pairing, Weight>], rest: Rest) -> Int {
  entries.sum(entry => rest.worth(entry.value, entry.key, 0, 0))
}

spec fn worth_of_weights(weights: Map<Pairing, Weight>, rest: Rest) -> Int {
  worth_of_entries(weights.entry_list(), rest)
}

spec fn worth_of_split(partial: Partial, turn: Turn, smoothing: Smoothing, rest: Rest) -> Int {
  outcome = turn.move.applied(smoothing, partial.pairing)
  rest.worth(partial.weight, outcome.pairing, outcome.loops - Int(turn.is_last), smoothing.power)
}

spec fn worth_of_splits(partials: [Partial], turn: Turn, rest: Rest) -> Int {
  partials.sum(
    partial => worth_of_split(partial, turn, :a, rest) + worth_of_split(partial, turn, :b, rest)
  )
}

spec fn worth_of_route(route: Route, partials: [Partial], turn: Turn, rest: Rest) -> Int {
  partial = partials.get(route.source) else return 0
  worth_of_split(partial, turn, route.smoothing, rest)
}

spec fn worth_of_routes(routes: [Route], partials: [Partial], turn: Turn, rest: Rest) -> Int {
  routes.sum(route => worth_of_route(route, partials, turn, rest))
}

spec fn below(routes: [Route], target: Int) -> Int { routes.count(route => route.target < target) }

// What the first `count` batches send to the new batches before `target`.
spec fn worth_of_routed(
  batches: [Frozen<Batch>],
  routes: [Frozen<List<Route>>],
  turn: Turn,
  target: Int,
  count: Int,
  rest: Rest,
) -> Int {
  if count <= 0 or count > min(routes.size, batches.size) { return 0 }
  last = routes[count - 1].value
  worth_of_routed(batches, routes, turn, target, count - 1, rest)
    + worth_of_routes(last[..below(last, target)], batches[count - 1].partials, turn, rest)
}

spec fn are_sorted(routes: [Route]) -> Bool {
  every at, route in routes {
    every before in 0..at { routes[before].target <= route.target }
  }
}

// The routes are worth as much as splitting each partial diagram both ways.
spec fn are_routes_for(
  routes: [Route],
  partials: [Partial],
  turn: Turn,
  target_count: Int,
) -> Bool {
  are_sorted(routes)
    and (every route in routes { route.target < target_count })
    and every rest: Rest {
      worth_of_routes(routes, partials, turn, rest) == worth_of_splits(partials, turn, rest)
    }
}

// Partway through a move, the merged batches hold just what has been routed to them.
pub spec fn Sweep.is_consistent(self, plan: Plan) -> Bool {
  opaque
  if @moves_done >= plan.moves.size { return true }
  turn = turn_at(plan, @moves_done)
  @routes.size <= @current.size
    and (@merged.size == 0 or @routes.size == @current.size)
    and (every at, routes in @routes {
      are_routes_for(routes.value, @current[at].partials, turn, @target_count)
    })
    and every rest: Rest {
      worth_of_batches(@merged, rest)
        == worth_of_routed(@current, @routes, turn, @merged.size, @routes.size, rest)
    }
}

// Once all the new batches are built, they're worth what the old ones were before the move.
proof fn all_is_routed(sweep: Sweep, plan: Plan, next: Rest, count: Int) {
  require sweep.is_consistent(plan),
    sweep.moves_done < plan.moves.size,
    0 <= count <= sweep.routes.size
  require identical(next.plan, plan), next.at == sweep.moves_done + 1
  require next.loops
    == sweep.rest(plan, next.power).loops + if next.at == plan.moves.size { 1 } else { 0 }

  claim count <= sweep.current.size
  claim worth_of_routed(
    sweep.current,
    sweep.routes,
    turn_at(plan, sweep.moves_done),
    sweep.target_count,
    count,
    next,
  ) == worth_of_batches(sweep.current[..count], sweep.rest(plan, next.power))

  if count > 0 {
    all_is_routed(sweep, plan, next, count - 1)
    spec turn = turn_at(plan, sweep.moves_done)
    spec rest = sweep.rest(plan, next.power)
    spec (routes, partials) = (sweep.routes[count - 1].value, sweep.current[count - 1].partials)
    prove are_routes_for(routes, partials, turn, sweep.target_count)
    prove every partial in partials {
      rest.worth(partial.weight, partial.pairing, 0, 0)
        == worth_of_split(partial, turn, :a, next) + worth_of_split(partial, turn, :b, next)
    }
  }
}

spec fn is_zero(weight: Weight) -> Bool {
  every power: Power { weight.coefficient(power.value) == 0 }
}

// `sum` is `first` plus `second` times A^shift, times the worth of some loops.
spec fn is_sum(sum: Weight, first: Weight, second: Weight, loops: Int, shift: Int) -> Bool {
  every power: Power {
    sum.coefficient(power.value)
      == first.coefficient(power.value) + second.with_loops(loops, power.value - shift)
  }
}

spec fn times_terms(weight: Weight, terms: [(Int, Int)], power: Int) -> Int {
  (shift, factor) = terms.last() else return 0
  times_terms(weight, terms[..terms.size - 1], power) + factor * weight.coefficient(power - shift)
}

proof fn loops_add_up(
  sum: Weight,
  first: Weight,
  second: Weight,
  more: Int,
  shift: Int,
  loops: Int,
  power: Int,
) {
  require is_sum(sum, first, second, more, shift), more >= 0, loops >= 0

  claim sum.with_loops(loops, power)
    == first.with_loops(loops, power) + second.with_loops(loops + more, power - shift)

  if loops > 0 {
    loops_add_up(sum, first, second, more, shift, loops - 1, power - 2)
    loops_add_up(sum, first, second, more, shift, loops - 1, power + 2)
  }
}

// This is why partial diagrams of the same shape can be merged.
proof fn worth_adds_up(
  plan: Plan,
  sum: Weight,
  first: Weight,
  second: Weight,
  more: Int,
  shift: Int,
  at: Int,
  pairing: [Slot],
  loops: Int,
  power: Int,
) {
  require is_sum(sum, first, second, more, shift), more >= 0, loops >= 0
  decreases plan.moves.size - at

  claim worth(plan, sum, at, pairing, loops, power)
    == worth(plan, first, at, pairing, loops, power)
      + worth(plan, second, at, pairing, loops + more, power - shift)

  if plan.moves.get(at) is some(move) {
    spec (a, b) = (move.applied(:a, pairing), move.applied(:b, pairing))
    worth_adds_up(
      plan,
      sum,
      first,
      second,
      more,
      shift,
      at + 1,
      a.pairing,
      loops + a.loops,
      power - 1,
    )
    worth_adds_up(
      plan,
      sum,
      first,
      second,
      more,
      shift,
      at + 1,
      b.pairing,
      loops + b.loops,
      power + 1,
    )
  } else {
    loops_add_up(sum, first, second, more, shift, loops, power)
  }
}

proof fn loops_of_zero(weight: Weight, loops: Int, power: Int) {
  require is_zero(weight)

  claim weight.with_loops(loops, power) == 0

  if loops > 0 {
    loops_of_zero(weight, loops - 1, power - 2)
    loops_of_zero(weight, loops - 1, power + 2)
  }
}

proof fn worth_of_zero(
  plan: Plan,
  weight: Weight,
  at: Int,
  pairing: [Slot],
  loops: Int,
  power: Int,
) {
  require is_zero(weight), loops >= 0

  claim worth(plan, weight, at, pairing, loops, power) == 0

  // Zero is its own double.
  worth_adds_up(plan, weight, weight, weight, 0, 0, at, pairing, loops, power)
}

proof fn worth_of_equal(
  plan: Plan,
  first: Weight,
  second: Weight,
  at: Int,
  pairing: [Slot],
  loops: Int,
  power: Int,
) {
  require loops >= 0,
    every each: Power {
      first.coefficient(each.value) == second.coefficient(each.value)
    }

  claim worth(plan, first, at, pairing, loops, power)
    == worth(plan, second, at, pairing, loops, power)
}

spec fn is_one(weight: Weight) -> Bool {
  every power: Power {
    weight.coefficient(power.value) == if power.value == 0 { 1 } else { 0 }
  }
}

proof fn loops_of_one(weight: Weight, loops: Int, power: Int) {
  require is_one(weight)

  claim weight.with_loops(loops, power) == state_sum.worth_of_loops(loops, power)

  if loops > 0 {
    loops_of_one(weight, loops - 1, power - 2)
    loops_of_one(weight, loops - 1, power + 2)
  }
}

proof fn worth_of_one(
  plan: Plan,
  weight: Weight,
  at: Int,
  pairing: [Slot],
  loops: Int,
  power: Int,
) {
  require is_one(weight)
  decreases plan.moves.size - at

  claim worth(plan, weight, at, pairing, loops, power) == plan.sum_from(at, pairing, loops, power)

  if plan.moves.get(at) is some(move) {
    spec (a, b) = (move.applied(:a, pairing), move.applied(:b, pairing))
    worth_of_one(plan, weight, at + 1, a.pairing, loops + a.loops, power - 1)
    worth_of_one(plan, weight, at + 1, b.pairing, loops + b.loops, power + 1)
  } else {
    loops_of_one(weight, loops, power)
  }
}
