import ./diagram
import ./samples { SmallLetter, braid_closure, word_of }
import ./solving { to_the_end }

test "a calculation can be paused anywhere" (letters: List<SmallLetter>, pauses: List<u8>) {
  knot = diagram.read(braid_closure(word_of(letters.first_items(30))))
  var calculation = start(knot, batch_bytes: 500)
  for work in pauses { calculation = calculation.advanced(20 * Size(work)) }

  expect calculation.advanced(to_the_end).jones() == solving.solve(knot)
}

test "a paused calculation has no result, and can be resumed more than once" {
  paused = start(diagram.read(samples.right_trefoil)).advanced(1)
  expect paused.jones() is none
  for _ in 0..2 {
    expect paused.advanced(to_the_end).jones()?.text() == "t + t^3 - t^4"
  }
}

test "twists are counted, and an unknot of twists needs no steps" {
  calculation = start(diagram.read(samples.torus_knot(8, 1)))
  expect calculation.twists_removed == 7
  expect calculation.jones()?.text() == "1"
}
