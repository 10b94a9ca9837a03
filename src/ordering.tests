import random
import ./diagram { Crossing }
import ./samples { SmallLetter, braid_closure, word_of }

// Returns the most strands that ever run between the split crossings and the rest.
fn width(crossings: [Crossing]) -> Int {
  var open = Set<Int>(), widest = 0
  for at in choose(diagram.read(crossings)) {
    for label in crossings[at] {
      if not open.add(label) { open.swap_remove(label) }
    }

    widest = max(widest, open.size)
  }

  widest
}

test "each crossing is chosen once" (letters: List<SmallLetter>) {
  order = choose(diagram.read(braid_closure(word_of(letters))))
  expect order.sorted() == List<Size>.filled_by(letters.size, at => at)
}

test "a long braid is swept along its length, however its crossings are listed" {
  strands = each(2, 5, 8)
  var crossings = samples.torus_knot(strands, 41), rng = random.new(1)
  rng.shuffle(edit crossings)
  expect width(crossings) <= 2 * strands
}

test "a wide, short braid is swept across" { expect width(samples.torus_knot(41, 3)) <= 8 }
