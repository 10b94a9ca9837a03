// Knot and link diagrams, which are read from lists of crossings.
part proofs/diagram

// The labels of the four strands at a crossing, counterclockwise from the one that enters under it.
// A list of these is known as a planar diagram (PD) code.
pub type Crossing = [Int; 4]

// Why a list of crossings isn't a diagram.
pub type Flaw =
  | loose_strand(label: Int)
  | overused_label(label: Int)
  | conflicting_directions(label: Int)
  | not_planar

// Crossing c has the *ends* 4c to 4c + 3, in the order of its labels, and `links` gives the other
// end of the strand at each. `circles` counts the closed strands that have no crossings.
pub data Diagram { links: List<Size>, signs: List<Sign>, circles: Size, components: Size }
  where links.size == 4 * signs.size,
    every end, other in links { other != end and links.get(other) == end }

// It's 1 for a right-handed crossing, and -1 for a left-handed one.
pub type Sign = Int where it == 1 or it == -1

// The sides of a crossing.
const under_in = 0
const over_right = 1
const under_out = 2
const over_left = 3

pub fn end_at(crossing: Size, side: Size) -> Size { 4 * crossing + side }

pub fn crossing_of(end: Size) -> Size { end / 4 }

pub fn side_of(end: Size) -> Size { end % 4 }

// Returns the end that is some quarter turns counterclockwise around the same crossing.
pub fn turned(end: Size, quarters: Size) -> Size { end_at(crossing_of(end), (end + quarters) % 4) }

pub fn Diagram.crossing_count(self) -> Size { @signs.size }

pub fn Diagram.writhe(self) -> Int { @signs.sum() }

// Says whether a strand runs into its crossing at this end. The over-strand of a right-handed
// crossing runs from left to right.
pub spec fn enters(signs: [Sign], end: Int) -> Bool {
  end % 4 == 0 or end % 4 == if signs.get(end / 4) == 1 { 3 } else { 1 }
}

// Each strand leaves a crossing at one of its ends, and enters one at the other.
spec fn is_directed(links: [Size], signs: [Sign]) -> Bool {
  every end, other in links { enters(signs, end) != enters(signs, other) }
}

pub spec fn Diagram.is_directed(self) -> Bool { is_directed(@links, @signs) }

// The same, for strands that are given by their labels.
spec fn directs_labels(labels: [Int], signs: [Sign]) -> Bool {
  every end, label in labels {
    every other in 0..labels.size {
      other == end or labels[other] != label or enters(signs, end) != enters(signs, other)
    }
  }
}

// Each end is linked to the other one that has its label.
spec fn are_links_of(links: [Size], labels: [Int]) -> Bool {
  links.size == labels.size and every end, other in links {
    other != end and links.get(other) == end and labels.get(other) == labels[end]
  }
}

// It's the diagram that the crossings and circles describe. If no number of circles is given, an
// empty list is the unknot.
pub spec fn Diagram.has_code(self, crossings: [Crossing], circles: Size?) -> Bool {
  @is_directed()
    and @links.size == 4 * crossings.size
    and @circles == (circles else if crossings.size == 0 { 1 } else { 0 })
    and every end, other in @links {
      crossings[end / 4][end % 4] == crossings[other / 4][other % 4]
    }
}

pub fn circle_count(crossings: [Crossing], given: Size?) -> Size {
  given else if crossings.is_empty() { 1 } else { 0 }
}

pub fn read(crossings: [Crossing], given_circles: Size? = none) -> Diagram fails Flaw {
  claim if succeeds { result.has_code(crossings, given_circles) }
  claim if succeeds {
    every label in labels_of(crossings) { ends_of(labels_of(crossings), label) == 2 }
  }

  claim if fails :loose_strand(label) { ends_of(labels_of(crossings), label) == 1 }
  claim every label in labels_of(crossings) {
    if ends_of(labels_of(crossings), label) == 1 { fails :loose_strand(_) }
  }

  claim if fails :overused_label(label) { ends_of(labels_of(crossings), label) > 2 }

  // Directions are only said to conflict if no choice of them would do.
  claim if fails :conflicting_directions(_) {
    every signs: List<Sign> { not directs_labels(labels_of(crossings), signs) }
  }

  labels = labels_of(crossings)
  check_labels(labels)
  links = link_ends(labels)
  (signs, components) = orient(links) catch BackwardStrand { end } {
    fail :conflicting_directions(labels[end])
  }

  if not is_planar(links) { fail :not_planar }
  circles = circle_count(crossings, given_circles)
  Diagram { links, signs, circles, components: components + circles }
}

fn labels_of(crossings: [Crossing]) -> List<Int> {
  claim result.size == 4 * crossings.size
  claim every end, label in result { label == crossings[end / 4][end % 4] }

  List.filled_by(4 * crossings.size, end => crossings[crossing_of(end)][side_of(end)])
}

spec fn ends_of(labels: [Int], label: Int) -> Int { labels.count(each => each == label) }

// Fails unless each strand has two ends. A loose one is reported ahead of any other flaw.
fn check_labels(labels: [Int]) fails Flaw {
  claim succeeds == every label in labels { ends_of(labels, label) == 2 }
  claim if fails :loose_strand(label) { ends_of(labels, label) == 1 }
  claim if fails :overused_label(overused) {
    ends_of(labels, overused) > 2 and every label in labels { ends_of(labels, label) != 1 }
  }

  claim if fails { fails :loose_strand(_) or fails :overused_label(_) }

  var counts = Map<Int, Int>()
  for at, label in labels {
    invariant every other: Int { (counts.get(other) else 0) == ends_of(labels[..at], other) }

    counts.increment(label)
  }

  if labels.first_where(label => counts[label] == 1) is some(label) { fail :loose_strand(label) }
  if labels.first_where(label => counts[label] > 2) is some(label) { fail :overused_label(label) }
}

fn link_ends(labels: [Int]) -> List<Size> {
  proved require every label in labels { ends_of(labels, label) == 2 }

  claim are_links_of(result, labels)

  var links = List<Size>.filled(labels.size, 0), first_ends = Map<Int, Size>()
  for end, label in labels {
    invariant every seen, first in first_ends { first < end and labels[first] == seen }
    invariant every at in 0..end {
      links[at] < end
        and links[links[at]] == at
        and labels[links[at]] == labels[at]
        and first_ends.get(labels[at]) == min(at, links[at])
    }

    proof ends_come_in_twos(labels, end)
    first = first_ends.get_or_insert(label, end)
    links[end] = first
    links[first] = end
  }

  links
}

data BackwardStrand { end: Size }

// Follows each component around, and returns the crossings' signs and the number of components.
// A component that never passes under has no given direction. It lies above all the others, so its
// signs add up to 0 either way.
fn orient(links: [Size]) -> (List<Sign>, Size) fails BackwardStrand {
  proved require links.size % 4 == 0
  proved require every end, other in links { other != end and links.get(other) == end }

  claim if succeeds { is_directed(links, result.0) }
  claim if fails {
    every signs: List<Sign> { not is_directed(links, signs) }
  }

  var signs = List<Sign>.filled(links.size / 4, 1), is_passed = List.filled(links.size, false)
  var components: Size = 0
  for crossing in 0..signs.size {
    invariant is_passed.size == links.size and 4 * signs.size == links.size

    // Every component so far runs one way, and this loop reaches each that ever passes under.
    invariant has_whole_components(links, signs, is_passed)

    // So the next loop can't meet a backward strand.
    invariant every at in 0..crossing { is_passed[4 * at] }

    if not is_passed[end_at(crossing, under_in)] { components += 1 }
    follow(links, end_at(crossing, under_in), edit signs, edit is_passed)
  }

  for crossing in 0..signs.size {
    invariant has_whole_components(links, signs, is_passed)
    invariant every at in 0..signs.size { is_passed[4 * at] }
    invariant every at in 0..crossing { is_passed[4 * at + 3] }

    if not is_passed[end_at(crossing, over_left)] { components += 1 }
    follow(links, end_at(crossing, over_left), edit signs, edit is_passed)
  }

  (signs, components)
}

spec fn across(end: Int) -> Int {
  if end % 4 < 2 { end + 2 } else { end - 2 }
}

// The ends that have been passed are whole components, each of which runs one way. Other crossings
// are still taken to be right-handed.
spec fn has_whole_components(links: [Size], signs: [Sign], is_passed: [Bool]) -> Bool {
  every end, other in links {
    is_passed.get(across(end)) == is_passed.get(end)
      and is_passed.get(other) == is_passed.get(end)
      and if is_passed.get(end) == true {
        enters(signs, end) != enters(signs, other)
      } else {
        end % 4 != 3 or enters(signs, end)
      }
  }
}

// Goes once around the component that enters a crossing at `start`, unless it has been passed.
fn follow(links: [Size], start: Size, edit signs: [Sign], edit is_passed: [Bool])
    fails BackwardStrand {
  proved require is_passed.size == links.size
    and 4 * signs.size == links.size
    and start < links.size
  proved require every end, other in links { other != end and links.get(other) == end }
  proved require has_whole_components(links, signs, is_passed)

  claim if succeeds {
    has_whole_components(links, signs, is_passed) and is_passed[start]
  }

  claim every end in 0..links.size { is_passed[end] or not (old is_passed)[end] }
  claim if fails {
    any at in 0..signs.size { not (old is_passed)[4 * at] }
  }

  claim if fails {
    every choice: List<Sign> { not (is_directed(links, choice) and enters(choice, start)) }
  }

  if is_passed[start] { return }
  var end = start
  loop {
    invariant end < links.size and not is_passed[end] and not is_passed[links[start]]
    invariant every choice: List<Sign> {
      if is_directed(links, choice) and enters(choice, start) { enters(choice, end) }
    }

    invariant end == start
      or (is_passed[start]
        and enters(signs, start)
        and is_passed[links[end]]
        and not enters(signs, links[end]))
    invariant every at in 0..links.size {
      is_passed[across(at)] == is_passed[at] and (is_passed[at] or at % 4 != 3 or enters(signs, at))
    }

    invariant every at, other in links {
      if is_passed[at] and at != start and other != end {
        is_passed[other] and enters(signs, at) != enters(signs, other)
      }
    }

    if side_of(end) == under_out { fail BackwardStrand { end } }
    if side_of(end) == over_right { signs[crossing_of(end)] = -1 }
    is_passed[end] = true
    is_passed[turned(end, 2)] = true
    prove turned(end, 2) == across(end)
    end = links[turned(end, 2)]
    if end == start { return }
  }
}

// Applies Euler's formula, by which a connected piece of n crossings can be drawn on a sphere just
// when it has n + 2 faces. It can't have more.
fn is_planar(links: [Size]) -> Bool {
  faces = count_groups(links.size, end => [turned(links[end], 1)])
  pieces = count_groups(links.size, end => [links[end], turned(end, 1)])
  faces == links.size / 4 + 2 * pieces
}

// Counts the groups of ends that can reach each other through `neighbors`.
fn count_groups(end_count: Size, neighbors: fn(Size) -> List<Size>) -> Size {
  var is_seen = List.filled(end_count, false), groups: Size = 0
  for start in 0..end_count {
    if is_seen[start] { continue }
    groups += 1
    var to_visit: List<Size> = [start]
    while to_visit.pop() is some(end) {
      if not replace(edit is_seen[end], true) { to_visit.append(neighbors(end)) }
    }
  }

  groups
}
