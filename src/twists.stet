// Removes simple twists, where a strand leaves a crossing and comes straight back to it. That's the
// first Reidemeister move, which changes neither the knot nor its Jones polynomial.
part proofs/twists

import ./diagram { Diagram, Sign, crossing_of, end_at, side_of, turned }
import ./polynomial { Power }
import ./state_sum { State }

// A diagram that has lost some of its crossings, but still has their numbers.
data Remains { links: List<Size>, is_kept: List<Bool>, circles: Size }

// Also removes the twists that appear once others have gone.
pub fn remove_all(diagram: Diagram) -> Diagram {
  proved require diagram.is_directed()

  claim every power: Power {
    state_sum.coefficient(result, power.value) == state_sum.coefficient(diagram, power.value)
  }

  var remains = Remains {
    links: copy diagram.links,
    is_kept: List.filled(diagram.crossing_count(), true),
    circles: diagram.circles,
  }

  proof whole_diagram_stands_for_itself(remains, diagram)

  var to_check = List<Size>.filled_by(diagram.links.size, end => end)
  while to_check.pop() is some(end) {
    invariant stands_for(remains, diagram)

    if remains.is_kept[crossing_of(end)] and remains.links[end] == turned(end, 1) {
      spec before = remains
      if remains.remove_twist(end) is some((first, second)) { to_check.extend([first, second]) }
      proof removal_keeps_polynomial(before, remains, diagram, end)
    }
  }

  remains.renumbered(diagram)
}

// Joins the strands at the crossing's other two ends, and returns the ends of the new strand.
// Returns none if they were one strand already, which is now a circle.
fn Remains.remove_twist(edit self, end: Size) -> (Size, Size)? {
  proved require is_twist(@state(), end)

  claim identical(@state(), straightened((old self).state(), end))

  @is_kept[crossing_of(end)] = false
  (first, second) = (@links[turned(end, 2)], @links[turned(end, 3)])
  if first == turned(end, 3) {
    @circles += 1
    return none
  }

  @links[first] = second
  @links[second] = first
  (first, second)
}

fn Remains.renumbered(self, whole: Diagram) -> Diagram {
  proved require stands_for(self, whole)

  claim every power: Power {
    state_sum.coefficient(result, power.value) == state_sum.coefficient(whole, power.value)
  }

  var signs = List<Sign>(), old_numbers = List<Size>(), new_numbers = List<Size>()
  for crossing, sign in whole.signs {
    invariant new_numbers.size == crossing and signs.size == old_numbers.size

    // The two lists translate between the old numbers and the new ones.
    invariant are_numbers_of(old_numbers, new_numbers, @is_kept)
    invariant signs.sum() == kept_writhe(whole.signs, @is_kept, crossing)

    new_numbers.push(signs.size)
    if @is_kept[crossing] {
      signs.push(sign)
      old_numbers.push(crossing)
    }
  }

  links = List<Size>.filled_by(
    4 * signs.size,
    end => renumber(@links[renumber(end, old_numbers)], new_numbers),
  )
  simpler = Diagram { links, signs, circles: @circles, components: whole.components }
  proof numbers_give_renumbering(self, simpler, old_numbers, new_numbers)
  prove every power: Power {
    state_sum.coefficient(simpler, power.value) == state_sum.coefficient(whole, power.value)
  } by {
    renumbering_keeps_sum(
      @state(),
      state_sum.of(simpler),
      old_numbers,
      new_numbers,
      power.value + 3 * simpler.signs.sum(),
    )
  }

  simpler
}

fn renumber(end: Size, numbers: [Size]) -> Size { end_at(numbers[crossing_of(end)], side_of(end)) }
