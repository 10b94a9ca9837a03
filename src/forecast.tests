import ./calculation
import ./diagram
import ./samples
import ./solving { to_the_end }

expect [0, 1, 2, 3, 4, 9].map(arcs => shapes(arcs).round()) == [1.0, 1.0, 2.0, 5.0, 14.0, 4862.0]

test "the estimate is close, for wide and long diagrams, and from partway through" {
  (strands, turns) = each((7, 8), (4, 30), (3, 150))
  paused =
    calculation.start(diagram.read(samples.torus_knot(strands, turns))).advanced(each(0, 500_000))
  actual = F64(paused.advanced(to_the_end).sweep.work - paused.sweep.work)
  expect 0.8 * actual < work_left(paused.plan.value, paused.sweep.moves_done) < 2.0 * actual
}
