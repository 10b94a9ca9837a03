// Why a polynomial has one form, and a diagram one polynomial.
part of jones

proof fn term_gives_coefficient(terms: [Term], at: Int) {
  require is_standard(terms), 0 <= at < terms.size

  claim coefficient_in(terms, terms[at].half_powers) == terms[at].coefficient.value()
}

// Two standard lists with the same coefficients agree on their first `count` terms.
proof fn same_terms(left: [Term], right: [Term], count: Int) {
  require is_standard(left), is_standard(right), 0 <= count <= min(left.size, right.size)
  require every half_powers: Int {
    coefficient_in(left, half_powers) == coefficient_in(right, half_powers)
  }

  claim every at in 0..count { left[at] == right[at] }
  claim count < min(left.size, right.size) or left.size == right.size

  if count > 0 {
    same_terms(left, right, count - 1)
    term_gives_coefficient(left, count - 1)
    term_gives_coefficient(right, count - 1)
    left[count - 1].coefficient.equals_by_value(right[count - 1].coefficient)
  }

  if count < left.size { term_gives_coefficient(left, count) }
  if count < right.size { term_gives_coefficient(right, count) }
}

// Each coefficient follows from the one that's a whole power lower, and the lowest ones are zero.
proof fn same_coefficient(left: Jones, right: Jones, diagram: Diagram, lowest: Int, halves: Int) {
  require left.is_polynomial_of(diagram), right.is_polynomial_of(diagram)
  require every term in left.terms + right.terms { lowest <= term.half_powers }
  decreases halves - lowest + 2

  claim left.coefficient(halves) == right.coefficient(halves)

  if halves >= lowest { same_coefficient(left, right, diagram, lowest, halves - 2) }
}
