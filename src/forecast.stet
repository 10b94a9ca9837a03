// Estimates from a plan how much work a sweep has left. That only decides where a job waits for its
// turn, so a poor estimate can't change a result.
import ./plan { Plan }

// What a step reads for each partial diagram, apart from its coefficients.
const bytes_per_partial = 560.0

// Returns the bytes that the steps will read. It supposes that every shape turns up that the open
// strands could have, and that each weight gains a coefficient with every other crossing.
pub fn work_left(plan: Plan, moves_done: Size) -> F64 {
  var work = 0.0, open_strands = 0
  for at, move in plan.moves {
    if at >= moves_done {
      work += shapes(open_strands / 2) * (bytes_per_partial + F64(8 * at))
    }

    open_strands += 4 - 2 * move.joins.count(join => join is not none)
  }

  work + F64(8 * plan.circles * (plan.moves.size + plan.circles))
}

// Returns the number of ways to draw some arcs in a disk without crossings, a Catalan number.
fn shapes(arcs: Int) -> F64 {
  var count = 1.0
  for n in 0..arcs { count *= F64(4 * n + 2) / F64(n + 2) }

  count
}
