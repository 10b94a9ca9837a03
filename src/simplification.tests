import ./calculation
import ./samples { SmallLetter, braid_closure, word_of }
import ./solving { to_the_end }

test "a simplification can be paused anywhere, and its crossings never rise" (
  letters: List<SmallLetter>,
  pauses: List<u8>,
) {
  crossings = braid_closure(word_of(letters))
  first = start(diagram.read(crossings))
  var paused = copy first, remaining = crossings.size
  for work in pauses {
    paused = paused.advanced(4 * Size(work))
    expect paused.crossing_count() <= replace(edit remaining, paused.crossing_count())
  }

  (whole, resumed) = (first.advanced(to_the_end), paused.advanced(to_the_end))
  expect whole.simplified() is not none and resumed.simplified() == whole.simplified()
  expect resumed.peak_bytes == whole.peak_bytes
}

test "twists are counted as a calculation counts them" (letters: List<SmallLetter>) {
  link = diagram.read(braid_closure(word_of(letters)))
  expect start(link).twists_removed == calculation.start(link).twists_removed
}

test "a huge diagram is counted as holding its links, until it has come down to nothing" {
  first = start(diagram.read(samples.disguised_torus_knot(16, 1, rounds: 166)))
  expect first.simplified() is none and first.bytes() > 16 * 4_995

  last = first.advanced(to_the_end)
  expect last.simplified() == Simplified { crossings: [], circles: 1, components: 1 }
  expect last.bytes() == 1_024 and first.bytes() <= last.peak_bytes < 2 * first.bytes()
}
