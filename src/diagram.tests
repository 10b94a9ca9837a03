import ./samples { SmallLetter, braid_closure, word_of }

test "each strand needs exactly two ends" {
  check_labels([])
  check_labels([-7, 0, 0, -7])
  expect check_labels([1, 1, 2, 3]) fails :loose_strand(2)
  expect check_labels([1, 1, 1, 1]) fails :overused_label(1)
  expect check_labels([1, 1, 1, 2]) fails :loose_strand(2)
}

test "crossings get their signs, and components are counted" {
  expect read(samples.right_trefoil).signs == [1, 1, 1]
  expect read(samples.left_trefoil).signs == [-1, -1, -1]
  expect read(samples.figure_eight).signs == [1, 1, -1, -1]
  expect read(samples.figure_eight).components == 1
  expect read(samples.left_hopf_link).components == 2
  expect read(samples.torus_knot(6, 9)).components == 3
  expect read([]).components == 1
}

test "a strand can't leave the crossings at both of its ends" {
  expect read([[1, 5, 2, 4], [4, 6, 3, 1], [5, 3, 6, 2]]) fails :conflicting_directions(3)
}

test "crossings that can't be drawn are refused, even beside ones that can" {
  virtual_trefoil: List<Crossing> = [[13, 12, 14, 11], [14, 13, 11, 12]]
  expect read(virtual_trefoil) fails :not_planar
  expect read(samples.right_trefoil + virtual_trefoil) fails :not_planar
  expect read([[1, 2, 1, 2]]) fails :not_planar
}

test "every closed braid is accepted" (letters: List<SmallLetter>) {
  word = word_of(letters)
  expect read(braid_closure(word)).writhe() == samples.writhe_of(word)
}

test "cutting any strand leaves a loose one" (letters: List<SmallLetter>, choice: u16) {
  if letters.is_empty() { return }
  var crossings = braid_closure(word_of(letters))
  end = Size(choice) % (4 * crossings.size)
  crossings[crossing_of(end)][side_of(end)] = -1
  expect read(crossings) fails :loose_strand(_)
}
