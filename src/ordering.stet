// Chooses the order in which to split a diagram's crossings. The order can't change the result, but
// the work doubles with each strand that runs between the split crossings and the rest.
import ./diagram { Diagram, crossing_of, end_at }

// The search visits about this many crossings at most, which takes a few milliseconds.
const max_effort = 100_000

// Among equally good crossings, the oldest keeps the split region round, which suits a dense
// diagram. The newest finishes one branch at a time, which suits a sum of many knots.
type TieBreak = oldest | newest

// `cost` estimates the number of partial diagrams, over all the steps.
data Order { crossings: List<Size>, cost: F64 }

pub spec fn has_each_once(order: [Size], count: Int) -> Bool {
  (every at, crossing in order {
    crossing < count and every before in 0..at { order[before] != crossing }
  }) and every crossing in 0..count { order.has(crossing) }
}

pub fn choose(diagram: Diagram) -> List<Size> {
  claim has_each_once(result, diagram.signs.size)

  count = diagram.crossing_count()
  if count == 0 { return [] }

  var best = greedy_order(diagram, 0, :oldest), effort = count
  starts = min(count, max_effort.ceil_div(2 * count))
  for at in 0..starts {
    for tie_break in TieBreak.all {
      // Searching would cost more than it saves.
      if best.cost < F64(effort) { return best.crossings }
      order = greedy_order(diagram, at * count / starts, tie_break)
      if order.cost < best.cost { best = order }
      effort += count
    }
  }

  best.crossings
}

// Always takes a crossing that has the most strands in common with those already taken.
fn greedy_order(diagram: Diagram, first: Size, tie_break: TieBreak) -> Order {
  claim has_each_once(result.crossings, diagram.signs.size)

  count = diagram.crossing_count()
  var order = Order { crossings: [], cost: 0.0 }, open_strands = 0
  var is_taken = List.filled(count, false), contacts = List<Size>.filled(count, 0)

  // A crossing is added again whenever it gains a contact, and its older entries are skipped.
  var by_contacts = List.filled_by(5, _ => Deque<Size>())
  by_contacts[0] = all_from(first, count)

  while by_contacts.find_last_where(candidates => not candidates.is_empty()) is some(most) {
    invariant every crossing in 0..count { is_taken[crossing] == order.crossings.has(crossing) }
    invariant every crossing in 0..count {
      is_taken[crossing] or by_contacts[0].items().has(crossing)
    }

    edit candidates = by_contacts[most]
    next = if most > 0 and tie_break is :newest {
      candidates.pop_back()
    } else {
      candidates.pop_front()
    }

    crossing = next else panic("there is a candidate")
    if is_taken[crossing] { continue }

    for side in 0..4 {
      neighbor = crossing_of(diagram.links[end_at(crossing, side)])
      if is_taken[neighbor] {
        open_strands -= 1
      } else if neighbor != crossing {
        open_strands += 1
        contacts[neighbor] += 1
        by_contacts[contacts[neighbor]].push_back(neighbor)
      }
    }

    is_taken[crossing] = true
    order.crossings.push(crossing)
    order.cost += F64(2).pow(F64(open_strands))
  }

  order
}

// Returns all the crossings, going around from `first`.
fn all_from(first: Size, count: Size) -> Deque<Size> {
  claim every crossing in 0..count { result.items().has(crossing) }

  var all = Deque<Size>()
  for crossing in first..count {
    invariant every added in first..crossing { all.items().has(added) }

    all.push_back(crossing)
  }

  for crossing in 0..first {
    invariant every added in 0..count { crossing <= added < first or all.items().has(added) }

    all.push_back(crossing)
  }

  all
}
