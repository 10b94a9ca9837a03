import ./diagram { Crossing }
import ./samples { SmallLetter, braid_closure, word_of }

// Splits every crossing the same way, and counts the loops.
fn loops(crossings: [Crossing], smoothing: Smoothing) -> Int {
  plan = of(diagram.read(crossings))
  var pairing = plan.empty_pairing(), count = 0
  for move in plan.moves { count += move.apply(smoothing, edit pairing) }

  expect pairing == plan.empty_pairing()
  count
}

test "splitting every crossing leaves only loops" {
  expect loops(samples.right_trefoil, :a) == 2
  expect loops(samples.right_trefoil, :b) == 3
  expect loops([[1, 1, 2, 2]], :a) == 2
  expect loops([[1, 1, 2, 2]], :b) == 1
  expect loops(samples.torus_knot(7, 9), :a) == 7
}

test "no strand is left open" (letters: List<SmallLetter>, smoothing: Smoothing) {
  expect (loops(braid_closure(word_of(letters)), smoothing) == 0) == letters.is_empty()
}

test "slots are used again" {
  expect of(diagram.read(samples.torus_knot(2, 99))).slot_count == 8
}
