// Removes simple twists, where a strand leaves a crossing and comes straight back to it. That's the
// first Reidemeister move, which changes neither the knot nor its Jones polynomial.
import ./diagram { Diagram, Sign, crossing_of, end_at, side_of, turned }

// Also removes the twists that appear once others have gone.
pub fn remove_all(diagram: Diagram) -> Diagram {
  var links = copy diagram.links, circles = diagram.circles
  var is_kept = List.filled(diagram.crossing_count(), true)
  var to_check = List<Size>.filled_by(links.size, end => end)
  while to_check.pop() is some(end) {
    if not is_kept[crossing_of(end)] or links[end] != turned(end, 1) { continue }
    is_kept[crossing_of(end)] = false

    // Join the strands at the crossing's other two ends, unless they're one strand already.
    (first, second) = (links[turned(end, 2)], links[turned(end, 3)])
    if first == turned(end, 3) {
      circles += 1
    } else {
      links[first] = second
      links[second] = first
      to_check.extend([first, second])
    }
  }

  var signs = List<Sign>(), new_numbers = List<Size>()
  for crossing, sign in diagram.signs {
    new_numbers.push(signs.size)
    if is_kept[crossing] { signs.push(sign) }
  }

  var kept_links = List<Size>()
  for end, other in links {
    if is_kept[crossing_of(end)] {
      kept_links.push(end_at(new_numbers[crossing_of(other)], side_of(other)))
    }
  }

  Diagram { links: kept_links, signs, circles, components: diagram.components }
}
