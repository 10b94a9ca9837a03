import arrays
import random
import ./diagram { Crossing }
import ./samples { SmallLetter, braid_closure, word_of }

// Returns the most strands that ever run between the split crossings and the rest.
fn width(crossings: [Crossing]) -> Int {
  var open = Set<Int>(), widest = 0
  for at in choose(undirected(crossings)) {
    for label in crossings[at] {
      if not open.add(label) { open.swap_remove(label) }
    }

    widest = max(widest, open.size)
  }

  widest
}

test "each crossing is chosen once" (letters: List<SmallLetter>) {
  order = choose(diagram.read(braid_closure(word_of(letters))))
  expect order.sorted() == List<Size>.filled_by(letters.size, at => at)
}

test "a long braid is swept along its length, however its crossings are listed" {
  strands = each(2, 5, 8)
  var crossings = samples.torus_knot(strands, 41), rng = random.new(1)
  rng.shuffle(edit crossings)
  expect width(crossings) <= 2 * strands
}

test "a wide, short braid is swept across" { expect width(samples.torus_knot(41, 3)) <= 8 }

// A closed braid is a tube, which is narrow if it has few strands or few rounds. A `plat` has its
// strands joined in pairs at each end, and a `necklace` has two that still go all the way around.
type Shape = few_strands | few_rounds | plat | necklace
type Girth = Int where 4 <= it <= 7  // Any less, and a better order needn't repay the search.
type Length = Int where 100 <= it <= 380
data Strip { shape: Shape, girth: Girth, length: Length }
type Strips = List<Strip> where it.size <= 2

// No cut across it meets more than twice its girth in strands.
fn Strip.crossings(self) -> List<Crossing> {
  match @shape {
    :few_strands => samples.torus_knot(@girth, @length)
    :few_rounds => samples.torus_knot(@length, @girth)
    :plat => bricks(2 * @girth, @length, going_around: 0)
    :necklace => bricks(2 * @girth - 2, @length, going_around: 2)
  }
}

// Crosses each strand with its neighbors by turns.
fn bricks(strands: Size, rounds: Size, going_around: Size) -> List<Crossing> {
  var labels = List.filled_by(strands, at => if at < going_around { at } else { at - at % 2 })
  var crossings = List<Crossing>()
  for row in 0..2 * rounds {
    for at in row % 2..strands - 1 by 2 {
      (left, right) = (strands + 2 * crossings.size, strands + 2 * crossings.size + 1)
      crossings.push([labels[at + 1], right, left, labels[at]])
      labels[at] = left
      labels[at + 1] = right
    }
  }

  crossings.map(crossing => arrays.map(crossing, label => {
    at = labels.find(label) else return label
    if at < going_around { at } else { labels[at - at % 2] }
  }))
}

// Only how the crossings are linked matters to the order, so these needn't have directions.
fn undirected(crossings: [Crossing]) -> Diagram {
  var links = List<Size>.filled(4 * crossings.size, 0), first_ends = Map<Int, Size>()
  for end in 0..links.size {
    first = first_ends.get_or_insert(crossings[end / 4][end % 4], end)
    links[end] = first
    links[first] = end
  }

  Diagram { links, signs: List.filled(crossings.size, 1), circles: 0, components: 1 }
}

test "long, narrow diagrams side by side are each swept along their length, however they're listed" (
  first: Strip,
  others: Strips,
  seed: u32,
) {
  set_time_limit(120s)
  strips = [first] + others
  var crossings = List<Crossing>(), rng = random.new(u64(seed))
  for at, strip in strips {
    for crossing in strip.crossings() {
      crossings.push(arrays.map(crossing, label => label + at * 100_000))
    }
  }

  rng.shuffle(edit crossings)
  girth = strips.map(strip => strip.girth).max() else panic("there is one")
  expect width(crossings) <= 2 * girth + 2
}
