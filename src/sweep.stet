// Computes a diagram's Kauffman bracket. It splits one crossing after another both ways, and merges
// the partial diagrams that have the same shape by adding their weights.
//
// Partial diagrams are kept in batches that never change. So each step is short however many there
// are, and a copy of a Sweep is cheap. A crossing takes two rounds of steps. The first routes each
// batch's results to new batches, by a hash of their shape, and the second builds each new batch.
import ./plan { Move, Pairing, Plan, Slot, Smoothing }
import ./polynomial { Polynomial }

// In the plane, all the powers of A in a partial diagram's weight are equal modulo 4. So this is
// A^offset times a polynomial in A^4, which takes a quarter of the room.
pub data Weight { offset: Int, in_fourth_powers: Polynomial }

pub spec fn Weight.coefficient(self, power: Int) -> Int {
  if (power - @offset) % 4 == 0 { @in_fourth_powers.coefficient((power - @offset) / 4) } else { 0 }
}

data Partial { pairing: Pairing, weight: Weight }
data Batch { partials: List<Partial>, bytes: Size }

// Says that splitting the partial diagram at `source` gives one that belongs in the batch `target`.
data Route { target: u32, source: u32, smoothing: Smoothing }

// `routes` has a list for each of the `current` batches that has been routed, sorted by target.
// `batch_bytes` is the size that batches aim for, and `work` counts the bytes that steps have read.
pub type Sweep {
  batch_bytes: Size,
  current: List<Frozen<Batch>>,
  routes: List<Frozen<List<Route>>> = [],
  merged: List<Frozen<Batch>> = [],
  pub readonly moves_done: Size = 0,
  circles_done: Size = 0,
  pub readonly work: Size = 0,
}

// What a Partial and its allocations take, apart from its slots and coefficients.
const partial_overhead = 160
const route_bytes = 12

// Each loop is worth -A^2 - A^-2. These are the powers and factors for no loops, one and two, which
// is the most that one crossing can close.
const loop_terms: List<List<(Int, Int)>> = [
  [(0, 1)],
  [(-2, -1), (2, -1)],
  [(-4, 1), (0, 2), (4, 1)],
]

pub fn start(plan: Plan, batch_bytes: Size) -> Sweep {
  weight = Weight { offset: 0, in_fourth_powers: polynomial.one() }
  Sweep {
    batch_bytes,
    current: [batch_of([Partial { pairing: plan.empty_pairing(), weight }])],
    // The unknot's bracket is 1, so one loop isn't counted: the last move's, or else a circle.
    circles_done: if plan.moves.is_empty() { 1 } else { 0 },
  }
}

pub fn Sweep.is_finished(self, plan: Plan) -> Bool {
  @moves_done >= plan.moves.size and @circles_done >= plan.circles
}

// Estimates the memory that it holds.
pub fn Sweep.bytes(self) -> Size {
  (@current + @merged).sum(batch => batch.bytes)
    + @routes.sum(routes => route_bytes * routes.value.size)
}

pub fn Sweep.bracket(self) -> Weight { @only_partial().weight }

fn Sweep.only_partial(self) -> read Partial {
  batch = @current.first_where(batch => not batch.partials.is_empty())
    else panic("a bracket is never zero")
  batch.partials[0]
}

pub fn Sweep.step(edit self, plan: Plan) {
  if @moves_done >= plan.moves.size {
    @add_circle()
  } else if @routes.size < @current.size {
    @route_batch(plan.moves[@moves_done])
  } else {
    @merge_batch(plan.moves[@moves_done], is_last_move: @moves_done == plan.moves.size - 1)
  }
}

fn Sweep.target_count(self) -> Size { @current.sum(batch => batch.bytes).ceil_div(@batch_bytes) }

fn Sweep.route_batch(edit self, move: Move) {
  batch = @current[@routes.size]
  target_count = u64(@target_count())
  var routes = List<Route>(), pairing = Pairing()
  routes.reserve(2 * batch.partials.size)
  for source, partial in batch.partials {
    for smoothing in Smoothing.all {
      _ = split(partial, move, smoothing, edit pairing)
      routes.push(Route {
        target: u32(hash(pairing) % target_count),
        source: u32(source),
        smoothing,
      })
    }
  }

  routes.sort_by_int(route => Int(route.target))
  @work += batch.partials.size * partial_overhead
  @routes.push(Frozen.of(routes))
}

fn Sweep.merge_batch(edit self, move: Move, is_last_move: Bool) {
  target = @merged.size
  var weights = Map<Pairing, Weight>(), pairing = Pairing()
  for at, routes in @routes {
    first = routes.value.partition_point(route => route.target < target)
    for route in routes.value[first..] {
      if route.target != target { break }
      partial = @current[at].partials[route.source]
      loops = split(partial, move, route.smoothing, edit pairing) - Int(is_last_move)
      edit weight = weights.get_or_insert_by(pairing, () => zero_weight())
      weight.add(partial.weight, route.smoothing.power, loops)
      @work += partial.bytes()
    }
  }

  var partials = List<Partial>()
  partials.reserve(weights.size)
  for shape, weight in weights {
    if weight.in_fourth_powers.is_zero() { continue }
    trimmed = Weight { offset: weight.offset, in_fourth_powers: weight.in_fourth_powers.trimmed() }
    partials.push(Partial { pairing: shape, weight: trimmed })
  }

  @merged.push(batch_of(partials))
  if @merged.size == @target_count() {
    @current = replace(edit @merged, [])
    @routes.clear()
    @moves_done += 1
  }
}

fn Sweep.add_circle(edit self) {
  var weight = zero_weight()
  partial = copy @only_partial()
  weight.add(partial.weight, 0, 1)
  @work += partial.bytes()
  @current = [batch_of([Partial { pairing: partial.pairing, weight }])]
  @circles_done += 1
}

// Sets `pairing` to the shape that the split gives, and returns the number of loops that it closes.
fn split(partial: Partial, move: Move, smoothing: Smoothing, edit pairing: Pairing) -> Size {
  pairing.clear()
  pairing.extend(partial.pairing)
  move.apply(smoothing, edit pairing)
}

fn hash(pairing: [Slot]) -> u64 {
  var mixed: u64 = 0
  for slot in pairing { mixed = (mixed +% u64(slot)) *% 0x9e37_79b9_7f4a_7c15 }

  mixed >> 32
}

fn zero_weight() -> Weight { Weight { offset: 0, in_fourth_powers: polynomial.zero() } }

// Adds `other` times A^power, times the worth of `loops` loops.
fn Weight.add(edit self, other: Weight, power: Int, loops: Size) {
  for (loop_power, factor) in loop_terms[loops] {
    offset = other.offset + power + loop_power
    if @in_fourth_powers.is_zero() { @offset = offset }
    if (offset - @offset) % 4 != 0 { panic("a planar diagram's powers are equal modulo 4") }
    @in_fourth_powers.add_multiple(other.in_fourth_powers, factor, (offset - @offset) / 4)
  }
}

fn batch_of(take partials: List<Partial>) -> Frozen<Batch> {
  bytes = partials.sum(partial => partial.bytes())
  Frozen.of(Batch { partials, bytes })
}

fn Partial.bytes(self) -> Size {
  partial_overhead + 2 * @pairing.size + @weight.in_fourth_powers.bytes()
}
