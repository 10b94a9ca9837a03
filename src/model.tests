// The Jones polynomial, straight from its definition as a sum over every way to split the
// crossings. It shares no code with the server, and mustn't.

// Returns (half powers of t, coefficient) for each term, from the lowest power up.
pub fn jones(crossings: [[Int; 4]], writhe: Int) -> List<(Int, Int)> {
  if crossings.is_empty() { return [(0, 1)] }

  var bracket = Map<Int, Int>()
  for state in 0..1 << crossings.size {
    var joins = List<(Int, Int)>(), power = 0
    for at, [a, b, c, d] in crossings {
      is_a_split = ((state >> at) & 1) == 0
      joins.extend(if is_a_split { [(a, b), (c, d)] } else { [(a, d), (b, c)] })
      power += if is_a_split { 1 } else { -1 }
    }

    // The binomial expansion of (-A^2 - A^-2)^n.
    n = count_loops(joins) - 1
    var coefficient = (-1).pow(n)
    for k in 0..=n {
      bracket.get_or_insert(power + 2 * n - 4 * k, 0) += coefficient
      coefficient = coefficient * (n - k) / (k + 1)
    }
  }

  bracket
    .filter((_, coefficient) => coefficient != 0)
    .map((power, coefficient) => ((3 * writhe - power) / 2, coefficient * (-1).pow(writhe.abs())))
    .sorted()
}

fn count_loops(joins: [(Int, Int)]) -> Int {
  var loops = List<List<Int>>()
  for (first, second) in joins {
    var joined: List<Int> = [first, second]
    for labels in loops {
      if labels.has(first) or labels.has(second) { joined.extend(labels) }
    }

    loops.retain(labels => not labels.has(first) and not labels.has(second))
    loops.push(joined)
  }

  loops.size
}

// Returns the writhe for each way to direct the strands so that each leaves one crossing and enters
// one. The under-strands' directions are given, so it tries both for each over-strand.
pub fn writhes(crossings: [[Int; 4]]) -> List<Int> {
  var found = List<Int>()
  for choice in 0..1 << crossings.size {
    var entering = List<Int>(), leaving = List<Int>(), writhe = 0
    for at, [a, b, c, d] in crossings {
      is_right_handed = ((choice >> at) & 1) == 0
      entering.extend([a, if is_right_handed { d } else { b }])
      leaving.extend([c, if is_right_handed { b } else { d }])
      writhe += if is_right_handed { 1 } else { -1 }
    }

    if entering.sorted() == leaving.sorted() { found.push(writhe) }
  }

  found
}

pub fn components(crossings: [[Int; 4]]) -> Int {
  var joins = List<(Int, Int)>()
  for [a, b, c, d] in crossings { joins.extend([(a, c), (b, d)]) }

  max(count_loops(joins), 1)
}

// Shrinks strands until each connected piece is one point, with a ring of strands around it. Those
// can be drawn just when they nest like brackets. Unlike the server, this counts no faces.
pub fn can_be_drawn(crossings: [[Int; 4]]) -> Bool {
  var rings: List<List<Int>> = crossings.map(([a, b, c, d]) => [a, b, c, d])
  while rings.pop() is some(ring) {
    if ring.first_where(label => rings.any(other => other.has(label))) is some(label) {
      other = rings.remove(rings.find_where(other => other.has(label)) else panic("it was found"))
      rings.push(opened_at(ring, label) + opened_at(other, label))
    } else if not is_nested(ring) {
      return false
    }
  }

  true
}

fn opened_at(ring: [Int], label: Int) -> List<Int> {
  at = ring.find(label) else panic("it's in the ring")
  ring[at + 1..] + ring[..at]
}

fn is_nested(ring: [Int]) -> Bool {
  var open = List<Int>()
  for label in ring {
    if open.last() == label { _ = open.pop() } else { open.push(label) }
  }

  open.is_empty()
}

// Returns each component's labels, in order along its direction. Each has to pass under somewhere.
pub fn strands(crossings: [[Int; 4]]) -> List<List<Int>> {
  var all = List<List<Int>>()
  for start, [first, _, _, _] in crossings {
    if all.any(labels => labels.has(first)) { continue }
    var labels = List<Int>(), place = (start, 0)
    while labels.is_empty() or place != (start, 0) {
      labels.push(crossings[place.0][place.1])
      place = other_end(crossings, (place.0, (place.1 + 2) % 4))
    }

    all.push(labels)
  }

  all
}

// A place is a crossing and one of its sides.
fn other_end(crossings: [[Int; 4]], place: (Int, Int)) -> (Int, Int) {
  for at, crossing in crossings {
    for side, label in crossing {
      if label == crossings[place.0][place.1] and (at, side) != place { return (at, side) }
    }
  }

  panic("a strand has two ends")
}

// The labels are 1 to 2n, and each component has consecutive ones, which rise along its direction.
pub fn has_rising_labels(crossings: [[Int; 4]]) -> Bool {
  var in_order = List<Int>()
  for labels in strands(crossings).sorted() {
    lowest = labels.find_min_by(label => label) else panic("it has a label")
    in_order += labels[lowest..] + labels[..lowest]
  }

  in_order == List.filled_by(2 * crossings.size, at => at + 1)
}

// Tries every run, in both directions. One that goes all the way around needs no crossings.
pub fn has_shortening(crossings: [[Int; 4]]) -> Bool {
  for at in 0..crossings.size {
    for side in 0..4 {
      var labels: List<Int> = [crossings[at][side]], place = (at, side)
      while place.1 % 2 == side % 2 {
        labels.push(crossings[place.0][(place.1 + 2) % 4])
        if fewest_crossings(crossings, labels) < labels.size - 1 { return true }
        place = other_end(crossings, (place.0, (place.1 + 2) % 4))
      }
    }
  }

  false
}

// Returns the fewest strands that a path from the first of the lifted ones to the last has to
// cross. Each crossing has a corner after each of its sides, and costs spread among those.
pub fn fewest_crossings(crossings: [[Int; 4]], lifted: [Int]) -> Int {
  var costs = List.filled(crossings.size, [lifted.size; 4])
  var steps = List<((Int, Int), (Int, Int), Int)>()
  var goal = (0, 0)
  for at, crossing in crossings {
    for side, label in crossing {
      if label == lifted.first() { costs[at][side] = 0 }
      if label == lifted.last() { goal = (at, side) }
      (other, other_side) = other_end(crossings, (at, side))
      steps.push(((at, side), (other, (other_side + 3) % 4), 0))
      steps.push(((at, side), (at, (side + 3) % 4), if lifted.has(label) { 0 } else { 1 }))
    }
  }

  var before = List<[Int; 4]>()
  while costs != before {
    before = copy costs
    for ((a, i), (b, j), cost) in steps {
      costs[a][i] = min(costs[a][i], costs[b][j] + cost)
      costs[b][j] = min(costs[b][j], costs[a][i] + cost)
    }
  }

  costs[goal.0][goal.1]
}

// Two codes of knots have the same form just when they're the same diagram, in the same direction.
pub fn standard_form(crossings: [[Int; 4]]) -> List<List<Int>> {
  [labels] = strands(crossings) else panic("it's a knot")
  forms = List.filled_by(labels.size, start => {
    order = labels[start..] + labels[..start]
    crossings
      .map(crossing => crossing.map(label => order.find(label) else panic("it's there")))
      .sorted()
  })

  forms.min() else panic("it has a label")
}
