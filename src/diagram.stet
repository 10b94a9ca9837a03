// Knot and link diagrams, which are read from lists of crossings.

// The labels of the four strands at a crossing, counterclockwise from the one that enters under it.
// A list of these is known as a planar diagram (PD) code.
pub type Crossing = [Int; 4]

// Why a list of crossings isn't a diagram.
pub type Flaw = loose_strand(label: Int) | overused_label(label: Int)

pub spec fn ends_of(labels: [Int], label: Int) -> Int { labels.count(each => each == label) }

// Fails unless each strand has two ends. A loose one is reported ahead of any other flaw.
pub fn check_labels(labels: [Int]) fails Flaw {
  claim succeeds == every label in labels { ends_of(labels, label) == 2 }
  claim if fails :loose_strand(label) { ends_of(labels, label) == 1 }
  claim if fails :overused_label(_) {
    every label in labels { ends_of(labels, label) != 1 }
  }

  var counts = Map<Int, Int>()
  for at, label in labels {
    invariant every other: Int { (counts.get(other) else 0) == ends_of(labels[..at], other) }

    counts.increment(label)
  }

  if labels.first_where(label => counts[label] == 1) is some(label) { fail :loose_strand(label) }
  if labels.first_where(label => counts[label] > 2) is some(label) { fail :overused_label(label) }
}

pub fn labels_of(crossings: [Crossing]) -> List<Int> {
  crossings.flat_map(crossing => copy crossing[..])
}
