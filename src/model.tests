// The Jones polynomial, straight from its definition as a sum over every way to split the
// crossings. It shares no code with the server, and mustn't.

// Returns (half powers of t, coefficient) for each term, from the lowest power up.
pub fn jones(crossings: [[Int; 4]], writhe: Int) -> List<(Int, Int)> {
  if crossings.is_empty() { return [(0, 1)] }

  var bracket = Map<Int, Int>()
  for state in 0..1 << crossings.size {
    var joins = List<(Int, Int)>(), power = 0
    for at, [a, b, c, d] in crossings {
      is_a_split = ((state >> at) & 1) == 0
      joins.extend(if is_a_split { [(a, b), (c, d)] } else { [(a, d), (b, c)] })
      power += if is_a_split { 1 } else { -1 }
    }

    // The binomial expansion of (-A^2 - A^-2)^n.
    n = count_loops(joins) - 1
    var coefficient = (-1).pow(n)
    for k in 0..=n {
      bracket.get_or_insert(power + 2 * n - 4 * k, 0) += coefficient
      coefficient = coefficient * (n - k) / (k + 1)
    }
  }

  bracket
    .filter((_, coefficient) => coefficient != 0)
    .map((power, coefficient) => ((3 * writhe - power) / 2, coefficient * (-1).pow(writhe.abs())))
    .sorted()
}

fn count_loops(joins: [(Int, Int)]) -> Int {
  var loops = List<List<Int>>()
  for (first, second) in joins {
    var joined: List<Int> = [first, second]
    for labels in loops {
      if labels.has(first) or labels.has(second) { joined.extend(labels) }
    }

    loops.retain(labels => not labels.has(first) and not labels.has(second))
    loops.push(joined)
  }

  loops.size
}
