// Helpers for tests that need a diagram's polynomial, computed without a pause.
import ./diagram { Diagram }
import ./jones { Jones }
import ./plan
import ./sweep

// More work than any test's diagram needs, for `advanced`.
pub const to_the_end = 1 << 40

pub fn solve(diagram: Diagram, batch_bytes: Size = 1 << 20) -> Jones {
  moves = plan.of(diagram)
  var state = sweep.start(moves, batch_bytes)
  while not state.is_finished(moves) { state.step(moves) }

  jones.from_bracket(state.bracket(moves), moves.writhe)
}

// Returns the terms in the form that the model gives them.
pub fn small_terms(polynomial: Jones) -> List<(Int, Int)> {
  polynomial.terms.map(
    term => (term.half_powers, term.coefficient.to_int() else panic("too large"))
  )
}
