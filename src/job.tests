// Compares the whole calculation with the model, on codes that needn't be braids or even diagrams.
import random
import ./model
import ./samples { SmallLetter, braid_closure, word_of }
import ./solving { to_the_end }

type Outcome = answered | conflicting_directions | not_planar

// Every label has to have two ends.
fn check_against_model(crossings: [Crossing]) -> Outcome {
  writhes = model.writhes(crossings)
  work = for_jones(crossings) catch bad {
    if writhes.is_empty() {
      expect bad.flaw is :conflicting_directions(_)
      return :conflicting_directions
    }

    expect bad.flaw is :not_planar and not model.can_be_drawn(crossings)
    return :not_planar
  }

  expect not writhes.is_empty() and model.can_be_drawn(crossings)
  expect writhes.min() == writhes.max()  // so it doesn't matter which directions were chosen

  :jones(finished) = work.advanced(to_the_end) else panic("it's the same job")
  expect finished.calculation?.components == model.components(crossings)
  expect finished.jones().map(polynomial => solving.small_terms(polynomial))
    == model.jones(crossings, writhes[0])
  :answered
}

// Returns the nth way to pair up the ends of some crossings.
fn nth_code(count: Size, n: Size) -> List<Crossing> {
  var crossings = List<Crossing>.filled(count, [0; 4]), rest = n
  var ends = List.filled_by(4 * count, end => end)
  while ends.pop() is some(first) {
    choices = ends.size
    for end in [first, ends.remove(rest % choices)] { crossings[end / 4][end % 4] = first }

    rest /= choices
  }

  crossings
}

test "every code of up to three crossings is answered or refused as the model says" {
  set_time_limit(120s)
  (count, codes) = each((1, 3), (2, 105), (3, 10_395))
  outcomes = List.filled_by(codes, n => check_against_model(nth_code(count, n)))
  for outcome in Outcome.all { expect outcomes.has(outcome) or count == 1 }
}

// Changes to one crossing of a sound diagram, which may or may not leave it sound.
type Change = turn(quarters: u8) | reflect | swap_end_with(other: u8)

fn change(edit crossings: List<Crossing>, place: u8, how: Change) {
  at = Size(place) % crossings.size
  [a, b, c, d] = copy crossings[at]
  match how {
    :turn(quarters) => crossings[at] = [[b, c, d, a], [c, d, a, b], [d, a, b, c]][quarters % 3]
    :reflect => crossings[at] = [a, d, c, b]
    :swap_end_with(other) => {
      crossings[at][0] = replace(edit crossings[Size(other) / 4 % crossings.size][other % 4], a)
    }
  }
}

test "a changed link is answered or refused as the model says" (
  letters: List<SmallLetter>,
  changes: List<(u8, Change)>,
  seed: u64,
) {
  var crossings = braid_closure(word_of(letters.first_items(7))), rng = random.new(seed)
  if crossings.is_empty() { return }
  rng.shuffle(edit crossings)
  for (place, how) in changes.first_items(2) { change(edit crossings, place, how) }

  _ = check_against_model(crossings)
}

test "a backward strand is refused in whichever component it is" {
  three_rings = samples.torus_knot(3, 3).map(([a, b, c, d]) => [a + 10, b + 10, c + 10, d + 10])
  link = each(copy samples.borromean_rings, samples.left_hopf_link + three_rings)
  for at, [a, b, c, d] in link {
    var changed = copy link
    changed[at] = [c, d, a, b]

    // Each component of a Hopf link passes under just once, so turning that only reverses it.
    is_in_hopf_link = link.size == 8 and at < 2
    expect check_against_model(changed)
      == if is_in_hopf_link { Outcome.answered } else { :conflicting_directions }
  }
}
