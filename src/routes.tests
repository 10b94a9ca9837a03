import ./diagram { Crossing }
import ./model
import ./samples { SmallLetter, braid_closure, word_of }
import ./solving

fn polynomial_of(tangle: Tangle) -> Text {
  solving.solve(diagram.read(tangle.code(), tangle.circles)).text()
}

fn label_at(crossings: [Crossing], end: End) -> Int { crossings[end / 4][end % 4] }

test "a route is as short as the model's, and keeps the polynomial" (letters: List<SmallLetter>) {
  if letters.is_empty() { return }
  crossings = braid_closure(word_of(letters.first_items(16)))
  before = tangle.of(diagram.read(crossings))
  for entry in before.entries() {
    run = run_through(before, entry)
    finish = before.next_entry(run[run.size - 1])
    expect run.has(entry) and run.all(other => is_over(other) == is_over(entry))
    expect finish == run[0]
      or [finish, before.previous_entry(run[0])].all(other => is_over(other) != is_over(entry))

    fewest =
      model.fewest_crossings(crossings, (run + [finish]).map(end => label_at(crossings, end)))
    var visits: Size = 0, after = copy before
    route = shorter_route(before, run, edit visits)
    expect (route?.size else run.size) == fewest
    _ = after.shorten(run, route else continue)
    expect polynomial_of(after) == polynomial_of(before)
  }
}

test "lifting a needless run keeps the polynomial" (letters: List<SmallLetter>) {
  before = tangle.of(diagram.read(braid_closure(word_of(letters.first_items(16)))))
  for entry in before.entries() {
    var after = copy before
    _ = after.shorten(needless_run(before, entry) else continue, [])
    expect polynomial_of(after) == polynomial_of(before)
  }
}

test "a kink and an overlap are needless, and a clasp isn't" {
  (crossings, sizes): (List<Crossing>, List<Int>) = each(
    ([[1, 1, 2, 2]], [1, 1]),
    (copy samples.overlapping_rings, [2, 2, 2, 2]),
    (copy samples.left_hopf_link, []),
  )
  link = tangle.of(diagram.read(crossings))
  expect link.entries().filter_map(entry => needless_run(link, entry)?.size) == sizes
}

test "the model finds a shortening just where there is one" {
  expect model.has_shortening(
    each([[1, 1, 2, 2]], copy samples.overlapping_rings, copy samples.hard_unknot)
  )
  expect not model.has_shortening(each(copy samples.borromean_rings, samples.torus_knot(4, 5)))
}
