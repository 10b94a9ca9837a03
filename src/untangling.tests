import random
import ./diagram { Crossing }
import ./model
import ./samples { Letter, SmallLetter, braid_closure, word_of }
import ./solving

fn untangled(crossings: [Crossing]) -> Tangle {
  var untangling = start(diagram.read(crossings))
  while not untangling.is_finished() { _ = untangling.step() }

  untangling.tangle
}

fn check(crossings: [Crossing]) {
  (before, tangle) = (diagram.read(crossings), untangled(crossings))
  code = tangle.code()
  after = diagram.read(code, tangle.circles)
  expect solving.solve(after) == solving.solve(before) and after.components == before.components
  expect not model.has_shortening(code) and model.has_rising_labels(code)
  expect code.size == tangle.crossing_count
  expect code.size + after.circles <= crossings.size + before.circles
}

test "a link keeps its polynomial, and no shortening is left" (letters: List<SmallLetter>) {
  set_time_limit(120s)
  check(braid_closure(word_of(letters.first_items(30))))
}

// Where the lower-numbered strand is mostly on top, the runs are long and whole components come
// away.
test "the same goes for long runs, with the crossings in any order" (seed: u64) {
  set_time_limit(120s)
  var rng = random.new(seed), word = List<Letter>()
  var strands = List.filled_by(3 + rng.below(6), at => at)
  for _ in 0..40 {
    position = rng.below(strands.size - 1)
    is_positive = (strands[position] < strands[position + 1]) != (rng.below(6) == 0)
    word.push(Letter { position, is_positive })
    strands.swap(position, position + 1)
  }

  var crossings = braid_closure(word)
  rng.shuffle(edit crossings)
  check(crossings)
}

// 8_17 differs from itself run backward, which no Jones polynomial can show.
test "a knot keeps its direction" (letters: List<(Bool, Bool)>) {
  braid = [0, 0, 1, 0, 1, 0, 1, 1].map(position => Letter { position, is_positive: position == 0 })
  forward = braid_closure(braid)
  backward: List<Crossing> = forward.map(([a, b, c, d]) => [c, d, a, b])
  expect model.standard_form(backward) != model.standard_form(forward)

  wrapping =
    letters.map(((is_right, is_positive)) => Letter { position: Size(is_right), is_positive })
  expect model.standard_form(untangled(samples.disguised(braid, wrapping)).code())
    == model.standard_form(forward)
}

test "diagrams come down to the crossings and circles that they should" {
  (crossings, left, circles): (List<Crossing>, Int, Int) = each(
    ([], 0, 1),
    (copy samples.tangled_trefoil, 3, 0),
    (copy samples.hard_unknot, 0, 1),
    (copy samples.overlapping_rings, 0, 2),
    (copy samples.hopf_link_and_ring, 2, 1),
    (copy samples.borromean_rings, 6, 0),
    (samples.torus_knot(9, 10), 80, 0),
    (samples.disguised_torus_knot(9, 10, rounds: 30), 80, 0),
    (samples.disguised_torus_knot(16, 1, rounds: 166), 0, 1),
  )
  tangle = untangled(crossings)
  expect (tangle.code().size, tangle.circles) == (left, circles)
}
