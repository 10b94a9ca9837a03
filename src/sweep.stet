// Computes a diagram's Kauffman bracket. It splits one crossing after another both ways, and merges
// the partial diagrams that have the same shape by adding their weights.
//
// Partial diagrams are kept in batches that never change. So each step is short however many there
// are, and a copy of a Sweep is cheap. A crossing takes two rounds of steps. The first routes each
// batch's results to new batches, by a hash of their shape, and the second builds each new batch.
part proofs/sweep

import ./plan { Move, Pairing, Plan, Slot, Smoothing }
import ./polynomial { Polynomial, Power }
import ./state_sum

// In the plane, all the powers of A in a partial diagram's weight are equal modulo 4. So this is
// A^offset times a polynomial in A^4, which takes a quarter of the room.
pub data Weight { offset: Int, in_fourth_powers: Polynomial }

pub spec fn Weight.coefficient(self, power: Int) -> Int {
  if (power - @offset) % 4 == 0 { @in_fourth_powers.coefficient((power - @offset) / 4) } else { 0 }
}

// Returns the coefficient of A^power in the weight times the worth of some loops.
pub spec fn Weight.with_loops(self, loops: Int, power: Int) -> Int {
  if loops <= 0 { return @coefficient(power) }
  -@with_loops(loops - 1, power - 2) - @with_loops(loops - 1, power + 2)
}

data Partial { pairing: Pairing, weight: Weight }
data Batch { partials: List<Partial>, bytes: Size }

// Says that splitting the partial diagram at `source` gives one that belongs in the batch `target`.
data Route { target: u32, source: u32, smoothing: Smoothing }

// The move that's being made. The last one closes a loop that isn't counted.
data Turn { move: Move, is_last: Bool }

fn turn_at(plan: Plan, at: Size) -> Turn {
  Turn { move: plan.moves[at], is_last: at == plan.moves.size - 1 }
}

// `routes` has a list for each of the `current` batches that has been routed, sorted by target.
// They lead to `target_count` new batches, each of about `batch_bytes`. `work` counts the bytes
// that steps have read.
pub type Sweep {
  batch_bytes: Size,
  current: List<Frozen<Batch>>,
  target_count: Size = 1,
  routes: List<Frozen<List<Route>>> = [],
  merged: List<Frozen<Batch>> = [],
  pub readonly moves_done: Size = 0,
  circles_done: Size = 0,
  pub readonly work: Size = 0,
}

// What a Partial and its allocations take, apart from its slots and coefficients.
const partial_overhead = 160
const route_bytes = 12

// Each loop is worth -A^2 - A^-2. These are the powers and factors for no loops, one and two, which
// is the most that one crossing can close.
const loop_terms: List<List<(Int, Int)>> = [
  [(0, 1)],
  [(-2, -1), (2, -1)],
  [(-4, 1), (0, 2), (4, 1)],
]

// Returns the coefficient of A^power that the partial diagrams would add up to, if the rest of the
// plan were carried out on each of them with nothing merged. No step ever changes it.
pub spec fn Sweep.total(self, plan: Plan, power: Int) -> Int {
  opaque
  worth_of_batches(@current, @rest(plan, power))
}

pub fn start(plan: Plan, batch_bytes: Size) -> Sweep {
  claim result.is_consistent(plan)
  claim every power: Power {
    result.total(plan, power.value)
      == plan.sum_from(0, plan.empty_pairing(), plan.circles, power.value)
  }

  if plan.moves.is_empty() and plan.circles == 0 { panic("a diagram has at least one loop") }
  first = Partial {
    pairing: plan.empty_pairing(),
    weight: Weight { offset: 0, in_fourth_powers: polynomial.one() },
  }

  prove every power: Power {
    worth(plan, first.weight, 0, first.pairing, plan.circles, power.value)
      == plan.sum_from(0, first.pairing, plan.circles, power.value)
  } by {
    worth_of_one(plan, first.weight, 0, first.pairing, plan.circles, power.value)
  }

  Sweep {
    batch_bytes,
    current: [batch_of([first])],
    // The unknot's bracket is 1, so one loop isn't counted: the last move's, or else a circle.
    circles_done: if plan.moves.is_empty() { 1 } else { 0 },
  }
}

pub fn Sweep.is_finished(self, plan: Plan) -> Bool {
  @moves_done >= plan.moves.size and @circles_done >= plan.circles
}

// Estimates the memory that it holds.
pub fn Sweep.bytes(self) -> Size {
  (@current + @merged).sum(batch => batch.bytes)
    + @routes.sum(routes => route_bytes * routes.value.size)
}

pub fn Sweep.bracket(self, plan: Plan) -> Weight {
  require @is_finished(plan)

  claim every power: Power {
    result.with_loops(1, power.value) == @total(plan, power.value)
  }

  sum_of_weights(@current, loops: 0)
}

pub fn Sweep.step(edit self, plan: Plan) {
  proved require @is_consistent(plan) and not @is_finished(plan)

  claim @is_consistent(plan)
  claim every power: Power {
    @total(plan, power.value) == (old self).total(plan, power.value)
  }

  if @moves_done >= plan.moves.size {
    @add_circle(plan)
  } else if @routes.size < @current.size {
    @route_batch(plan)
  } else {
    @merge_batch(plan)
    if @merged.size == @target_count { @finish_move(plan) }
  }
}

fn Sweep.route_batch(edit self, plan: Plan) {
  proved require @is_consistent(plan)
    and @moves_done < plan.moves.size
    and @routes.size < @current.size

  claim @is_consistent(plan)
  claim identical(@current, old @current)
    and @moves_done == old @moves_done
    and @circles_done == old @circles_done

  partials = @current[@routes.size].partials
  @routes.push(Frozen.of(routes_for(partials, turn_at(plan, @moves_done), @target_count)))
  @work += partials.size * partial_overhead
}

fn routes_for(partials: [Partial], turn: Turn, target_count: Size) -> List<Route> {
  claim are_routes_for(result, partials, turn, target_count)

  var routes = List<Route>(), pairing = Pairing()
  routes.reserve(2 * partials.size)
  for source, partial in partials {
    invariant every rest: Rest {
      worth_of_routes(routes, partials, turn, rest)
        == worth_of_splits(partials[..source], turn, rest)
    }

    routes.push(route_for(partial, source, turn.move, :a, target_count, edit pairing))
    routes.push(route_for(partial, source, turn.move, :b, target_count, edit pairing))
  }

  routes.sort_by_int(route => Int(route.target))

  routes
}

fn route_for(
  partial: Partial,
  source: Size,
  move: Move,
  smoothing: Smoothing,
  target_count: Size,
  edit pairing: Pairing,
) -> Route {
  claim result.source == source and result.smoothing == smoothing and result.target < target_count

  _ = split(partial, move, smoothing, edit pairing)
  Route { target: u32(hash(pairing) % u64(target_count)), source: u32(source), smoothing }
}

// Returns how many of the sorted routes lead to a batch before `target`.
fn count_below(routes: [Route], target: Size) -> Size {
  proved require are_sorted(routes)

  claim result == below(routes, target)

  routes.partition_point(route => route.target < target)
}

fn Sweep.merge_batch(edit self, plan: Plan) {
  proved require @is_consistent(plan)
    and @moves_done < plan.moves.size
    and @routes.size == @current.size

  claim @is_consistent(plan) and @routes.size == @current.size
  claim identical(@current, old @current)
    and @moves_done == old @moves_done
    and @circles_done == old @circles_done

  (target, turn) = (@merged.size, turn_at(plan, @moves_done))
  var weights = Map<Pairing, Weight>(), work: Size = 0
  for at, routes in @routes {
    invariant every rest: Rest {
      worth_of_weights(weights, rest)
        == worth_of_routed(@current, @routes, turn, target + 1, at, rest)
          - worth_of_routed(@current, @routes, turn, target, at, rest)
    }

    (first, end) = (count_below(routes.value, target), count_below(routes.value, target + 1))
    work += gather(edit weights, routes.value[first..end], @current[at].partials, turn)
    prove every rest: Rest {
      worth_of_routes(routes.value[..end], @current[at].partials, turn, rest)
        == worth_of_routes(routes.value[..first], @current[at].partials, turn, rest)
          + worth_of_routes(routes.value[first..end], @current[at].partials, turn, rest)
    }
  }

  @merged.push(batch_of(partials_of(weights)))
  @work += work
}

// Follows each route, and adds what it gives to the weight for its shape. Returns the bytes read.
fn gather(
  edit weights: Map<Pairing, Weight>,
  routes: [Route],
  partials: [Partial],
  turn: Turn,
) -> Size {
  claim every rest: Rest {
    worth_of_weights(weights, rest)
      == worth_of_weights(old weights, rest) + worth_of_routes(routes, partials, turn, rest)
  }

  var pairing = Pairing(), work: Size = 0
  for at, route in routes {
    invariant every rest: Rest {
      worth_of_weights(weights, rest)
        == worth_of_weights(old weights, rest) + worth_of_routes(routes[..at], partials, turn, rest)
    }

    partial = partials[route.source]
    loops = split(partial, turn.move, route.smoothing, edit pairing) - Int(turn.is_last)
    merge(edit weights, pairing, partial.weight, route.smoothing.power, loops)
    work += partial.bytes()
  }

  work
}

fn merge(
  edit weights: Map<Pairing, Weight>,
  pairing: Pairing,
  other: Weight,
  power: Int,
  loops: Size,
) {
  claim every rest: Rest {
    worth_of_weights(weights, rest)
      == worth_of_weights(old weights, rest) + rest.worth(other, pairing, loops, power)
  }

  edit weight = weights.get_or_insert_by(pairing, () => zero_weight())
  spec before = weight
  weight.add(other, power, loops)
  spec after = weight
  prove every rest: Rest {
    rest.worth(after, pairing, 0, 0)
        == rest.worth(before, pairing, 0, 0) + rest.worth(other, pairing, loops, power)
      and ((old weights).has(pairing) or rest.worth(before, pairing, 0, 0) == 0)
  } by {
    worth_adds_up(
      rest.plan, after, before, other, loops, power, rest.at, pairing, rest.loops, rest.power,
    )
    if not (old weights).has(pairing) {
      worth_of_zero(rest.plan, before, rest.at, pairing, rest.loops, rest.power)
    }
  }
}

// Leaves out the shapes whose weights have canceled.
fn partials_of(weights: Map<Pairing, Weight>) -> List<Partial> {
  claim every rest: Rest {
    worth_of_partials(result, rest) == worth_of_weights(weights, rest)
  }

  var partials = List<Partial>()
  partials.reserve(weights.size)
  spec var done = 0
  for shape, weight in weights {
    invariant 0 <= done <= weights.size and _rest.entry_list() == weights.entry_list()[done..]

    // The shapes that are kept are worth as much as all those seen so far.
    invariant every rest: Rest {
      worth_of_partials(partials, rest) == worth_of_entries(weights.entry_list()[..done], rest)
    }

    spec done += 1
    if weight.in_fourth_powers.is_zero() {
      prove every rest: Rest { rest.worth(weight, shape, 0, 0) == 0 } by {
        worth_of_zero(rest.plan, weight, rest.at, shape, rest.loops, rest.power)
      }
    } else {
      trimmed = weight.trimmed()
      prove every rest: Rest {
        rest.worth(trimmed, shape, 0, 0) == rest.worth(weight, shape, 0, 0)
      } by {
        worth_of_equal(rest.plan, trimmed, weight, rest.at, shape, rest.loops, rest.power)
      }

      partials.push(Partial { pairing: shape, weight: trimmed })
    }
  }

  partials
}

fn Sweep.finish_move(edit self, plan: Plan) {
  proved require @is_consistent(plan)
    and @moves_done < plan.moves.size
    and @routes.size == @current.size
    and @merged.size == @target_count

  claim @is_consistent(plan)
  claim every power: Power {
    @total(plan, power.value) == (old self).total(plan, power.value)
  }

  spec before = self
  @current = replace(edit @merged, [])
  @routes.clear()
  @moves_done += 1
  @target_count = @current.sum(batch => batch.bytes).ceil_div(@batch_bytes)
  prove every power: Power { @total(plan, power.value) == before.total(plan, power.value) } by {
    all_is_routed(before, plan, @rest(plan, power.value), before.routes.size)
  }
}

fn Sweep.add_circle(edit self, plan: Plan) {
  proved require @is_consistent(plan)
    and @moves_done >= plan.moves.size
    and @circles_done < plan.circles

  claim @is_consistent(plan)
  claim every power: Power {
    @total(plan, power.value) == (old self).total(plan, power.value)
  }

  weight = sum_of_weights(@current, loops: 1)
  @work += @current.sum(batch => batch.bytes)
  @current = [batch_of([Partial { pairing: [], weight }])]
  @circles_done += 1
}

// Adds up the weights, each times the worth of some loops. It's for when no moves are left, and
// shapes no longer matter.
fn sum_of_weights(batches: [Frozen<Batch>], loops: Size) -> Weight {
  claim every rest: Rest {
    if rest.at >= rest.plan.moves.size and rest.loops >= loops {
      worth_of_batches(batches, rest) == result.with_loops(rest.loops - loops, rest.power)
    }
  }

  var sum = zero_weight()
  prove every rest: Rest { sum.with_loops(rest.loops - loops, rest.power) == 0 } by {
    loops_of_zero(sum, rest.loops - loops, rest.power)
  }

  for done, batch in batches {
    invariant every rest: Rest {
      if rest.at >= rest.plan.moves.size and rest.loops >= loops {
        worth_of_batches(batches[..done], rest) == sum.with_loops(rest.loops - loops, rest.power)
      }
    }

    for at, partial in batch.partials {
      invariant every rest: Rest {
        if rest.at >= rest.plan.moves.size and rest.loops >= loops {
          worth_of_batches(batches[..done], rest) + worth_of_partials(batch.partials[..at], rest)
            == sum.with_loops(rest.loops - loops, rest.power)
        }
      }

      spec before = sum
      sum.add(partial.weight, 0, loops)
      prove every rest: Rest {
        if rest.loops >= loops {
          sum.with_loops(rest.loops - loops, rest.power)
            == before.with_loops(rest.loops - loops, rest.power)
              + partial.weight.with_loops(rest.loops, rest.power)
        }
      } by {
        loops_add_up(sum, before, partial.weight, loops, 0, rest.loops - loops, rest.power)
      }
    }
  }

  sum
}

// Sets `pairing` to the shape that the split gives, and returns the number of loops that it closes.
fn split(partial: Partial, move: Move, smoothing: Smoothing, edit pairing: Pairing) -> Size {
  claim pairing == move.applied(smoothing, partial.pairing).pairing
  claim result == move.applied(smoothing, partial.pairing).loops

  pairing.clear()
  pairing.extend(partial.pairing)
  move.apply(smoothing, edit pairing)
}

fn hash(pairing: [Slot]) -> u64 {
  var mixed: u64 = 0
  for slot in pairing { mixed = (mixed +% u64(slot)) *% 0x9e37_79b9_7f4a_7c15 }

  mixed >> 32
}

fn zero_weight() -> Weight {
  claim is_zero(result)

  Weight { offset: 0, in_fourth_powers: polynomial.zero() }
}

fn Weight.trimmed(self) -> Weight {
  claim every power: Power { result.coefficient(power.value) == @coefficient(power.value) }

  Weight { offset: @offset, in_fourth_powers: @in_fourth_powers.trimmed() }
}

// Adds `other` times A^power, times the worth of `loops` loops.
fn Weight.add(edit self, other: Weight, power: Int, loops: Size) {
  claim is_sum(self, old self, other, loops, power)

  for at, (loop_power, factor) in loop_terms[loops] {
    invariant every each: Power {
      @coefficient(each.value)
        == (old self).coefficient(each.value)
          + times_terms(other, loop_terms[loops][..at], each.value - power)
    }

    @add_multiple(other, factor, power + loop_power)
  }

  prove every each: Power {
    times_terms(other, loop_terms[loops], each.value - power)
      == other.with_loops(loops, each.value - power)
  }
}

fn Weight.add_multiple(edit self, other: Weight, factor: Int, shift: Int) {
  claim every power: Power {
    @coefficient(power.value)
      == (old self).coefficient(power.value) + factor * other.coefficient(power.value - shift)
  }

  offset = other.offset + shift
  if @in_fourth_powers.is_zero() { @offset = offset }
  if (offset - @offset) % 4 != 0 { panic("a planar diagram's powers are equal modulo 4") }
  @in_fourth_powers.add_multiple(other.in_fourth_powers, factor, (offset - @offset) / 4)
}

fn batch_of(take partials: List<Partial>) -> Frozen<Batch> {
  claim identical(result.partials, old partials)

  bytes = partials.sum(partial => partial.bytes())
  Frozen.of(Batch { partials, bytes })
}

fn Partial.bytes(self) -> Size {
  partial_overhead + 2 * @pairing.size + @weight.in_fourth_powers.bytes()
}
