import ./model
import ./samples { Letter, SmallLetter, braid_closure, word_of }
import ./solving

fn tangle_of(crossings: [Crossing]) -> Tangle { of(diagram.read(crossings)) }

fn Tangle.jones(self) -> Text { solving.solve(diagram.read(@code(), @circles)).text() }

test "the code is the same diagram, with rising labels" (letters: List<SmallLetter>) {
  if letters.is_empty() { return }

  // Every component of a positive braid passes under, so it has a direction.
  word = word_of(letters).map(letter => Letter { ..letter, is_positive: true })
  code = tangle_of(braid_closure(word)).code()
  expect diagram.read(code) == diagram.read(braid_closure(word))
  expect model.has_rising_labels(code)
}

test "lifting a kink leaves a circle" {
  var tangle = tangle_of([each([1, 1, 2, 2], [1, 2, 2, 1])])
  _ = tangle.shorten([tangle.entries()[each(0, 1)]], [])
  expect (tangle.code(), tangle.crossing_count, tangle.circles) == ([], 0, 1)
}

test "a component that's all over or all under comes away, and frees the other" {
  var tangle = tangle_of(samples.overlapping_rings)
  entry = tangle.entries()[each(0..4)]
  _ = tangle.shorten([entry, tangle.next_entry(entry)], [])
  expect (tangle.code(), tangle.crossing_count, tangle.circles) == ([], 0, 2)
}

// Most routes lead nowhere, and give a code that can't be drawn.
test "a run that's laid across another strand keeps the knot, whenever it can be drawn" {
  before = tangle_of(each(copy samples.tangled_trefoil, samples.mirrored(samples.tangled_trefoil)))
  var drawn = 0
  for entry in before.entries() {
    run = [entry, before.next_entry(entry)]
    if is_over(run[0]) != is_over(run[1]) { continue }
    own: List<End> = [run[0], run[1], before.next_entry(run[1])]
    for crossed in 0..before.links.size {
      if own.has(End(crossed)) or own.has(before.links[crossed]) { continue }
      var after = copy before
      _ = after.shorten(run, [End(crossed)])
      polynomial = after.jones() catch :not_planar { continue }
      expect polynomial == before.jones() and after.code().size == 5
      for end in after.entries() {
        expect after.faces[after.next_on_border(end)] == after.faces[end]
      }

      drawn += 1
    }
  }

  expect drawn > 0
}
