// The Jones polynomial, as a function of t.
part proofs/jones

import big { Integer }
import ./diagram { Diagram }
import ./state_sum
import ./polynomial { Power }
import ./sweep { Weight }

// A link with an even number of components has powers such as 1/2, so they're counted in halves.
pub data Term { half_powers: Int, coefficient: Integer }

// The terms go from the lowest power up, and none is zero, so `==` compares polynomials.
pub type Jones { pub readonly terms: List<Term> }
  claim is_standard(@terms)

spec fn is_standard(terms: [Term]) -> Bool {
  every at, term in terms {
    term.coefficient.value() != 0
      and every before in 0..at { terms[before].half_powers < term.half_powers }
  }
}

pub spec fn Jones.coefficient(self, half_powers: Int) -> Int { coefficient_in(@terms, half_powers) }

spec fn coefficient_in(terms: [Term], half_powers: Int) -> Int {
  term = terms.first_where(term => term.half_powers == half_powers) else return 0
  term.coefficient.value()
}

// The state sum counts every loop, so it's the Jones polynomial times the worth of one loop. Here
// t^(1/2) is A^-2.
pub spec fn Jones.is_polynomial_of(self, diagram: Diagram) -> Bool {
  every halves: Power {
    -@coefficient(halves.value - 1) - @coefficient(halves.value + 1)
      == state_sum.coefficient(diagram, -2 * halves.value)
  }
}

// That leaves no choice: a diagram has just one polynomial.
pub proof fn is_unique(left: Jones, right: Jones, diagram: Diagram) {
  require left.is_polynomial_of(diagram), right.is_polynomial_of(diagram)

  claim left == right

  spec lowest = min(left.terms.first()?.half_powers else 0, right.terms.first()?.half_powers else 0)
  prove every half_powers: Int {
    left.coefficient(half_powers) == right.coefficient(half_powers)
  } by {
    same_coefficient(left, right, diagram, lowest, half_powers)
  }

  has_one_form(left, right)
}

// A polynomial has just one form, so two that aren't `==` differ in some coefficient.
pub proof fn has_one_form(left: Jones, right: Jones) {
  claim (left == right) == every half_powers: Int {
    left.coefficient(half_powers) == right.coefficient(half_powers)
  }

  if every half_powers: Int {
    left.coefficient(half_powers) == right.coefficient(half_powers)
  } {
    same_terms(left.terms, right.terms, min(left.terms.size, right.terms.size))
  }
}

// Multiplies the bracket by (-A^3)^-writhe, and substitutes t for A^-4.
pub fn from_bracket(bracket: Weight, writhe: Int) -> Jones {
  require (3 * writhe - bracket.offset) % 2 == 0

  claim every halves: Power {
    result.coefficient(halves.value)
      == (if writhe % 2 == 0 { 1 } else { -1 }) * bracket.coefficient(3 * writhe - 2 * halves.value)
  }

  Jones {
    terms: bracket.in_fourth_powers.terms().reversed().map(term => Term {
      half_powers: (3 * writhe - bracket.offset) / 2 - 2 * term.power,
      coefficient: if writhe % 2 == 0 { term.coefficient } else { term.coefficient.neg() },
    }),
  }
}

// How terms are written, with every digit of each coefficient.
pub spec fn spelled(terms: [Term]) -> [u8] {
  last = terms.last() else return []
  value = last.coefficient.value()
  sign = if terms.size == 1 {
    if value < 0 { "-" } else { "" }
  } else {
    if value < 0 { " - " } else { " + " }
  }

  spelled(terms[..terms.size - 1]) + sign + spelled_term(max(value, -value), last.half_powers)
}

spec fn spelled_term(size: Int, halves: Int) -> [u8] {
  if halves == 0 { return decimal(size) }
  factor = if size == 1 { "" } else { decimal(size) + "*" }
  if halves == 2 { return factor + "t" }
  factor
    + if halves % 2 == 0 {
      "t^" + signed_decimal(halves / 2)
    } else {
      "t^(" + signed_decimal(halves) + "/2)"
    }
}

// Writes it as in "-t^-2 + 3 - 2*t", or for a link "-t^(1/2) - t^(5/2)".
pub fn Jones.text(self) -> Text {
  claim result == spelled(@terms)

  var text = ""
  for at, term in @terms {
    is_negative = term.coefficient.negative
    if at > 0 {
      text.add(if is_negative { " - " } else { " + " })
    } else if is_negative {
      text.add("-")
    }

    text.add(term.unsigned_text())
  }

  text
}

fn Term.unsigned_text(self) -> Text {
  claim result == spelled_term(@coefficient.magnitude.value(), @half_powers)

  digits = @coefficient.magnitude.decimal()
  power = match @half_powers {
    0 => return digits
    2 => "t"
    halves if halves % 2 == 0 => "t^{halves / 2}"
    halves => "t^({halves}/2)"
  }

  if digits == "1" { power } else { "{digits}*{power}" }
}
