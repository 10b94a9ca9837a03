// One diagram's calculation, as a value that can be advanced a little at a time and put aside.
import ./diagram { Diagram }
import ./jones { Jones }
import ./plan { Plan }
import ./polynomial { Power }
import ./state_sum
import ./sweep { Sweep }
import ./twists

// A step reads about one batch, which takes a few milliseconds.
const usual_batch_bytes = 1 << 20

pub type Calculation {
  pub readonly diagram: ProofOnly<Diagram>,
  pub readonly plan: Frozen<Plan>,
  pub readonly batch_bytes: Size,
  pub readonly sweep: Sweep,
  pub readonly steps: Size,
  pub readonly peak_bytes: Size,
  pub readonly twists_removed: Size,
  pub readonly components: Size,
}
  // Pauses leave no trace: it's always just where an uninterrupted run would be after as many
  // steps.
  claim identical(@sweep, uninterrupted(@plan.value, @batch_bytes, @steps))
  // What it has done and what it has left to do always add up to the diagram's state sum.
  claim @sweep.is_consistent(@plan.value)
  claim adds_up(@sweep, @plan.value, @diagram)
  claim has_plans_total(@sweep, @plan.value)
  claim @peak_bytes == peak_of(@plan.value, @batch_bytes, @steps)
  claim @components == @diagram.components

spec fn adds_up(state: Sweep, moves: Plan, diagram: Diagram) -> Bool {
  every power: Power {
    state_sum.coefficient(diagram, power.value)
      == (if moves.writhe % 2 == 0 { 1 } else { -1 })
        * state.total(moves, power.value + 3 * moves.writhe)
  }
}

spec fn has_plans_total(state: Sweep, moves: Plan) -> Bool {
  every power: Power {
    state.total(moves, power.value)
      == moves.sum_from(0, moves.empty_pairing(), moves.circles, power.value)
  }
}

spec fn uninterrupted(moves: Plan, batch_bytes: Size, steps: Int) -> Sweep {
  if steps <= 0 { return sweep.start(moves, batch_bytes) }
  before = uninterrupted(moves, batch_bytes, steps - 1)
  if before.is_consistent(moves) { stepped(before, moves) } else { before }
}

// The most memory that it has held after any step, and not just those where it paused.
spec fn peak_of(moves: Plan, batch_bytes: Size, steps: Int) -> Int {
  bytes = bytes_of(moves, uninterrupted(moves, batch_bytes, steps))
  if steps <= 0 { bytes } else { max(peak_of(moves, batch_bytes, steps - 1), bytes) }
}

fn stepped(take state: Sweep, moves: Plan) -> Sweep {
  proved require state.is_consistent(moves)

  claim result.is_consistent(moves)
  claim every power: Power {
    result.total(moves, power.value) == (old state).total(moves, power.value)
  }

  if not state.is_finished(moves) { state.step(moves) }
  state
}

pub fn start(diagram: Diagram, batch_bytes: Size = usual_batch_bytes) -> Calculation {
  proved require diagram.is_directed()

  claim identical(result.diagram, diagram) and result.components == diagram.components

  simpler = twists.remove_all(diagram)
  moves = plan.of(simpler)
  state = sweep.start(moves, batch_bytes)
  Calculation {
    diagram: proof_only(diagram),
    peak_bytes: bytes_of(moves, state),
    sweep: state,
    plan: Frozen.of(moves),
    batch_bytes,
    steps: 0,
    twists_removed: diagram.crossing_count() - simpler.crossing_count(),
    components: diagram.components,
  }
}

pub fn Calculation.is_finished(self) -> Bool { @sweep.is_finished(@plan.value) }

// Estimates the memory that it holds, allowing for its plan and its handle.
pub fn Calculation.bytes(self) -> Size { bytes_of(@plan.value, @sweep) }

fn bytes_of(moves: Plan, state: Sweep) -> Size { 1_024 + 48 * moves.moves.size + state.bytes() }

pub spec fn Calculation.has_always_fit(self, limit: Int) -> Bool {
  peak_of(@plan.value, @batch_bytes, @steps) <= limit
}

// Takes steps until they've read `work` bytes, or there are none left.
pub fn Calculation.advanced(self, work: Size) -> Calculation {
  claim result.has_same_start(self) and result.steps >= @steps
  claim @is_finished() or work == 0 or result.steps > @steps

  var state = copy @sweep, steps = @steps, peak_bytes = @peak_bytes
  while not state.is_finished(@plan.value) and state.work - @sweep.work < work {
    // The state is on the uninterrupted run's path, and each pass takes that run's next step.
    invariant identical(state, uninterrupted(@plan.value, @batch_bytes, steps))

    // A step moves worth from what's left to what's done, and loses none.
    invariant state.is_consistent(@plan.value) and adds_up(state, @plan.value, @diagram)
    invariant has_plans_total(state, @plan.value)

    invariant peak_bytes == peak_of(@plan.value, @batch_bytes, steps)

    state = stepped(state, @plan.value)
    steps += 1
    peak_bytes = max(peak_bytes, bytes_of(@plan.value, state))
  }

  Calculation { ..self, sweep: state, steps, peak_bytes }
}

// Returns it as it was before its first step.
pub fn Calculation.restarted(self) -> Calculation {
  claim result.has_same_start(self) and result.steps == 0

  state = sweep.start(@plan.value, @batch_bytes)
  Calculation { ..self, peak_bytes: bytes_of(@plan.value, state), sweep: state, steps: 0 }
}

// Takes over the work of a later stage that was kept elsewhere. It checks that the plan is the
// same, so that the result is right whatever happened there.
pub fn Calculation.caught_up_with(self, later: Calculation) -> Calculation {
  claim result.has_same_start(self) and result.steps == later.steps >= @steps

  if later.plan.value != @plan.value or later.batch_bytes != @batch_bytes or later.steps < @steps {
    panic("it's a later stage of the same calculation")
  }

  Calculation { ..self, sweep: later.sweep, steps: later.steps, peak_bytes: later.peak_bytes }
}

// Returns none until the calculation has finished.
pub fn Calculation.jones(self) -> Jones? {
  claim (result is not none) == @is_finished()
  claim if result is some(polynomial) { polynomial.is_polynomial_of(@diagram) }

  if @is_finished() {
    jones.from_bracket(@sweep.bracket(@plan.value), @plan.writhe)
  } else {
    none
  }
}

pub spec fn Calculation.has_same_start(self, other: Calculation) -> Bool {
  identical(@diagram, other.diagram)
    and identical(@plan.value, other.plan.value)
    and @batch_bytes == other.batch_bytes
}

// However two runs of a calculation were paused and resumed, they end with the same polynomial.
pub proof fn pauses_never_change_the_result(first: Calculation, second: Calculation) {
  require first.has_same_start(second), first.is_finished(), second.is_finished()

  claim first.jones() == second.jones()

  stays_finished(
    first.plan.value,
    first.batch_bytes,
    min(first.steps, second.steps),
    max(first.steps, second.steps),
  )
}

// If one run of a calculation gets to its end within a limit, no other run ever goes over it.
pub proof fn pauses_never_make_it_too_large(whole: Calculation, other: Calculation, limit: Int) {
  require whole.has_same_start(other), whole.is_finished(), whole.has_always_fit(limit)

  claim other.has_always_fit(limit)

  peak_is_final(whole.plan.value, whole.batch_bytes, whole.steps, other.steps)
}

proof fn peak_is_final(moves: Plan, batch_bytes: Size, last: Int, steps: Int) {
  require 0 <= last, 0 <= steps, uninterrupted(moves, batch_bytes, last).is_finished(moves)

  claim peak_of(moves, batch_bytes, steps) <= peak_of(moves, batch_bytes, last)

  if steps > last {
    stays_finished(moves, batch_bytes, last, steps)
    peak_is_final(moves, batch_bytes, last, steps - 1)
  }
}

proof fn stays_finished(moves: Plan, batch_bytes: Size, steps: Int, later: Int) {
  require 0 <= steps <= later, uninterrupted(moves, batch_bytes, steps).is_finished(moves)

  claim identical(
    uninterrupted(moves, batch_bytes, later),
    uninterrupted(moves, batch_bytes, steps),
  )

  if later > steps { stays_finished(moves, batch_bytes, steps, later - 1) }
}
