import ./diagram { Crossing }
import ./model
import ./samples { SmallLetter, braid_closure, word_of }
import ./solving

// `place` picks the crossing whose incoming under-strand gets the twist.
data Twist { place: u8, is_positive: Bool, goes_under_first: Bool }

fn add_twist(edit crossings: List<Crossing>, twist: Twist) {
  (curl, after) = (1_000 + 2 * crossings.size, 1_001 + 2 * crossings.size)
  before = replace(edit crossings[Size(twist.place) % crossings.size][0], after)
  crossings.push(match (twist.goes_under_first, twist.is_positive) {
    (true, true) => [before, after, curl, curl]
    (true, false) => [before, curl, curl, after]
    (false, true) => [curl, curl, after, before]
    (false, false) => [curl, before, after, curl]
  })
}

fn untwisted(crossings: [Crossing]) -> Diagram { remove_all(diagram.read(crossings)) }

test "twists come off a trefoil, and leave it as it was" (twists: List<Twist>) {
  var crossings = copy samples.right_trefoil
  for twist in twists { add_twist(edit crossings, twist) }

  expect untwisted(crossings) == diagram.read(samples.right_trefoil)
}

test "a coiled unknot comes apart, one twist after another" {
  expect untwisted(samples.torus_knot(500, 1)) == diagram.read([])
}

test "separate twisted loops become separate circles" {
  expect untwisted([[1, 1, 2, 2], [3, 4, 4, 3]]).circles == 2
}

test "removing twists never changes the polynomial" (
  letters: List<SmallLetter>,
  twists: List<Twist>,
) {
  if letters.is_empty() { return }
  word = word_of(letters.first_items(6))
  var crossings = braid_closure(word), writhe = samples.writhe_of(word)
  for twist in twists.first_items(2) {
    add_twist(edit crossings, twist)
    writhe += if twist.is_positive { 1 } else { -1 }
  }

  simpler = untwisted(crossings)
  for end, other in simpler.links { expect crossing_of(end) != crossing_of(other) }

  expect solving.small_terms(solving.solve(simpler)) == model.jones(crossings, writhe)
}
