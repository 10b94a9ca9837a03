// Knot and link diagrams, which are read from lists of crossings.

// The labels of the four strands at a crossing, counterclockwise from the one that enters under it.
// A list of these is known as a planar diagram (PD) code.
pub type Crossing = [Int; 4]

// Why a list of crossings isn't a diagram.
pub type Flaw =
  | loose_strand(label: Int)
  | overused_label(label: Int)
  | conflicting_directions(label: Int)
  | not_planar

// Crossing c has the *ends* 4c to 4c + 3, in the order of its labels, and `links` gives the other
// end of the strand at each. `circles` counts the closed strands that have no crossings.
pub data Diagram { links: List<Size>, signs: List<Sign>, circles: Size, components: Size }
  where links.size == 4 * signs.size,
    every end, other in links { other != end and links.get(other) == end }

// It's 1 for a right-handed crossing, and -1 for a left-handed one.
pub type Sign = Int where it == 1 or it == -1

// The sides of a crossing.
const under_in = 0
const over_right = 1
const under_out = 2
const over_left = 3

pub fn end_at(crossing: Size, side: Size) -> Size { 4 * crossing + side }

pub fn crossing_of(end: Size) -> Size { end / 4 }

pub fn side_of(end: Size) -> Size { end % 4 }

// Returns the end that is some quarter turns counterclockwise around the same crossing.
pub fn turned(end: Size, quarters: Size) -> Size { end_at(crossing_of(end), (end + quarters) % 4) }

pub fn Diagram.crossing_count(self) -> Size { @signs.size }

pub fn Diagram.writhe(self) -> Int { @signs.sum() }

// An empty list is the unknot.
pub fn read(crossings: [Crossing]) -> Diagram fails Flaw {
  claim if succeeds {
    every label in labels_of(crossings) { ends_of(labels_of(crossings), label) == 2 }
  }

  claim if fails :loose_strand(label) { ends_of(labels_of(crossings), label) == 1 }
  claim every label in labels_of(crossings) {
    if ends_of(labels_of(crossings), label) == 1 { fails :loose_strand(_) }
  }

  labels = labels_of(crossings)
  check_labels(labels)
  if crossings.is_empty() {
    return Diagram { links: [], signs: [], circles: 1, components: 1 }
  }

  links = link_ends(labels)
  (signs, components) = orient(links) catch BackwardStrand { end } {
    fail :conflicting_directions(labels[end])
  }

  if not is_planar(links) { fail :not_planar }
  Diagram { links, signs, circles: 0, components }
}

fn labels_of(crossings: [Crossing]) -> List<Int> {
  claim result.size == 4 * crossings.size
  claim every end, label in result { label == crossings[end / 4][end % 4] }

  List.filled_by(4 * crossings.size, end => crossings[crossing_of(end)][side_of(end)])
}

spec fn ends_of(labels: [Int], label: Int) -> Int { labels.count(each => each == label) }

// Fails unless each strand has two ends. A loose one is reported ahead of any other flaw.
fn check_labels(labels: [Int]) fails Flaw {
  claim succeeds == every label in labels { ends_of(labels, label) == 2 }
  claim if fails :loose_strand(label) { ends_of(labels, label) == 1 }
  claim if fails :overused_label(_) {
    every label in labels { ends_of(labels, label) != 1 }
  }

  var counts = Map<Int, Int>()
  for at, label in labels {
    invariant every other: Int { (counts.get(other) else 0) == ends_of(labels[..at], other) }

    counts.increment(label)
  }

  if labels.first_where(label => counts[label] == 1) is some(label) { fail :loose_strand(label) }
  if labels.first_where(label => counts[label] > 2) is some(label) { fail :overused_label(label) }
}

fn link_ends(labels: [Int]) -> List<Size> {
  var links = List<Size>.filled(labels.size, 0), first_ends = Map<Int, Size>()
  for end, label in labels {
    first = first_ends.get_or_insert(label, end)
    links[end] = first
    links[first] = end
  }

  links
}

data BackwardStrand { end: Size }

// Follows each component around, and returns the crossings' signs and the number of components.
// A component that never passes under has no given direction. It lies above all the others, so its
// signs add up to 0 either way.
fn orient(links: [Size]) -> (List<Sign>, Size) fails BackwardStrand {
  var signs = List<Sign>.filled(links.size / 4, 1), is_passed = List.filled(links.size, false)
  var components: Size = 0
  for side in [under_in, over_left] {
    for crossing in 0..signs.size {
      var end = end_at(crossing, side)
      if not is_passed[end] { components += 1 }
      while not is_passed[end] {
        if side_of(end) == under_out { fail BackwardStrand { end } }
        if side_of(end) == over_right { signs[crossing_of(end)] = -1 }
        is_passed[end] = true
        is_passed[turned(end, 2)] = true
        end = links[turned(end, 2)]
      }
    }
  }

  (signs, components)
}

// Applies Euler's formula, by which a connected piece of n crossings can be drawn on a sphere just
// when it has n + 2 faces. It can't have more.
fn is_planar(links: [Size]) -> Bool {
  faces = count_groups(links.size, end => [turned(links[end], 1)])
  pieces = count_groups(links.size, end => [links[end], turned(end, 1)])
  faces == links.size / 4 + 2 * pieces
}

// Counts the groups of ends that can reach each other through `neighbors`.
fn count_groups(end_count: Size, neighbors: fn(Size) -> List<Size>) -> Size {
  var is_seen = List.filled(end_count, false), groups: Size = 0
  for start in 0..end_count {
    if is_seen[start] { continue }
    groups += 1
    var to_visit: List<Size> = [start]
    while to_visit.pop() is some(end) {
      if not replace(edit is_seen[end], true) { to_visit.append(neighbors(end)) }
    }
  }

  groups
}
