import big
import ./diagram { Crossing }
import ./jones { Jones }
import ./model
import ./samples { Letter, SmallLetter, braid_closure, word_of }
import ./solving { small_terms, solve }

fn jones_of(crossings: [Crossing], batch_bytes: Size = 1 << 20) -> Jones {
  solve(diagram.read(crossings), batch_bytes)
}

test "the polynomials match the knot tables" {
  expect jones_of([]).text() == "1"
  expect jones_of(samples.right_trefoil).text() == "t + t^3 - t^4"
  expect jones_of(samples.left_trefoil).text() == "-t^-4 + t^-3 + t^-1"
  expect jones_of(samples.figure_eight).text() == "t^-2 - t^-1 + 1 - t + t^2"
  expect jones_of(samples.cinquefoil).text() == "-t^-7 + t^-6 - t^-5 + t^-4 + t^-2"
  expect jones_of(samples.knot_10_132).text() == "-t^-7 + t^-6 - t^-5 + t^-4 + t^-2"
  expect jones_of(samples.left_hopf_link).text() == "-t^(-5/2) - t^(-1/2)"
  expect jones_of(samples.borromean_rings).text()
    == "-t^-3 + 3*t^-2 - 2*t^-1 + 4 - 2*t + 3*t^2 - t^3"
}

test "it agrees with the definition, for any size of batch" (letters: List<SmallLetter>, size: u8) {
  word = word_of(letters.first_items(8))
  crossings = braid_closure(word)
  expect small_terms(jones_of(crossings, 4 * Size(size) + 50))
    == model.jones(crossings, samples.writhe_of(word))
}

// The proofs would still hold if nothing were ever merged.
test "no two partial diagrams have the same shape, even in different batches" {
  moves = plan.of(diagram.read(samples.torus_knot(5, 6)))
  var state = start(moves, batch_bytes: 1_000), most = 0
  while not state.is_finished(moves) {
    state.step(moves)
    shapes = state.current.flat_map(batch => batch.partials.map(partial => partial.pairing))
    expect Set.of(shapes).size == shapes.size
    most = max(most, shapes.size)
  }

  expect 14 <= most <= 42  // the ways to join 8 ends in a disk, and 10
}

test "the estimate of memory covers all that a sweep holds, at every step" {
  moves = plan.of(diagram.read(samples.torus_knot(5, 6)))
  var state = start(moves, batch_bytes: 1_000)
  while not state.is_finished(moves) {
    var least = state.routes.sum(routes => 9 * routes.value.size)
    for batch in state.current + state.merged {
      for partial in batch.partials {
        least += 80 + 2 * moves.slot_count + 8 * partial.weight.in_fourth_powers.terms().size
      }
    }

    expect least <= state.bytes() <= 3 * least
    state.step(moves)
  }
}

// V = t^((p-1)(q-1)/2) (1 - t^(p+1) - t^(q+1) + t^(p+q)) / (1 - t^2)
test "torus knots match Jones's formula" {
  (p, q) = each((2, 101), (3, 50), (5, 12), (7, 8))
  var product = Map<Int, Int>()
  for (half_powers, coefficient) in small_terms(jones_of(samples.torus_knot(p, q), 4_000)) {
    power = (half_powers - (p - 1) * (q - 1)) / 2
    product.get_or_insert(power, 0) += coefficient
    product.get_or_insert(power + 2, 0) -= coefficient
  }

  product.retain((_, coefficient) => coefficient != 0)
  expect product == Map.of_pairs([(0, 1), (p + 1, -1), (q + 1, -1), (p + q, 1)])
}

// A figure-eight's coefficients alternate in sign, and their magnitudes add up to 5. The
// polynomial of a sum of knots is the product of theirs.
test "a sum of 50 figure-eights has exact coefficients, far beyond 64 bits" {
  word =
    List.filled_by(200, at => Letter { position: 2 * (at / 4) + at % 2, is_positive: at % 2 == 0 })
  var total = big.Integer.from_int(0)
  for term in jones_of(braid_closure(word)).terms { total = total.add(term.coefficient.abs()) }

  expect total == big.Integer.from_int(5).pow(50)
}
