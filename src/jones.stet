// The Jones polynomial, as a function of t.
import big { Integer }
import ./sweep { Weight }

// A link with an even number of components has powers such as 1/2, so they're counted in halves.
pub data Term { half_powers: Int, coefficient: Integer }

// The terms go from the lowest power up, and none is zero, so `==` compares polynomials.
pub data Jones { terms: List<Term> }

// Multiplies the bracket by (-A^3)^-writhe, and substitutes t for A^-4.
pub fn from_bracket(bracket: Weight, writhe: Int) -> Jones {
  Jones {
    terms: bracket.in_fourth_powers.terms().reversed().map(term => Term {
      half_powers: (3 * writhe - bracket.offset) / 2 - 2 * term.power,
      coefficient: if writhe % 2 == 0 { term.coefficient } else { term.coefficient.neg() },
    }),
  }
}

// Writes it as in "-t^-2 + 3 - 2*t", or for a link "-t^(1/2) - t^(5/2)".
pub fn Jones.text(self) -> Text {
  var text = ""
  for at, term in @terms {
    is_negative = term.coefficient.negative
    if at > 0 {
      text.add(if is_negative { " - " } else { " + " })
    } else if is_negative {
      text.add("-")
    }

    text.add(term.unsigned_text())
  }

  text
}

fn Term.unsigned_text(self) -> Text {
  digits = @coefficient.magnitude.decimal()
  power = match @half_powers {
    0 => return digits
    2 => "t"
    halves if halves % 2 == 0 => "t^{halves / 2}"
    halves => "t^({halves}/2)"
  }

  if digits == "1" { power } else { "{digits}*{power}" }
}
