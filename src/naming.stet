// Names a small knot, where it can't be any other.
//
// Different knots can share a polynomial, so that alone never gives a name. But a diagram with few
// crossings can only be one of a few knots, and among those the polynomial does settle it.

// No other knot with that polynomial can be drawn with `sure_up_to` crossings or fewer. That's
// checked by slow/naming.py.
pub table SmallKnot | label: Str | sure_up_to: Size | jones: Str {
  k0_1              | "0_1"      | 12               | "1"
  k3_1              | "3_1"      | 12               | "t + t^3 - t^4"
  m3_1              | "m3_1"     | 12               | "-t^-4 + t^-3 + t^-1"
  k4_1              | "4_1"      | 10               | "t^-2 - t^-1 + 1 - t + t^2"
  k5_1              | "5_1"      | 9                | "t^2 + t^4 - t^5 + t^6 - t^7"
  m5_1              | "m5_1"     | 9                | "-t^-7 + t^-6 - t^-5 + t^-4 + t^-2"
  k5_2              | "5_2"      | 10               | "t - t^2 + 2*t^3 - t^4 + t^5 - t^6"
  m5_2              | "m5_2"     | 10               | "-t^-6 + t^-5 - t^-4 + 2*t^-3 - t^-2 + t^-1"
  k6_1              | "6_1"      | 12               | "t^-2 - t^-1 + 2 - 2*t + t^2 - t^3 + t^4"
  m6_1              | "m6_1"     | 12               | "t^-4 - t^-3 + t^-2 - 2*t^-1 + 2 - t + t^2"
  k6_2              | "6_2"      | 11               | "t^-1 - 1 + 2*t - 2*t^2 + 2*t^3 - 2*t^4 + t^5"
  m6_2              | "m6_2"     | 11               | "t^-5 - 2*t^-4 + 2*t^-3 - 2*t^-2 + 2*t^-1 - 1 + t"
  k6_3              | "6_3"      | 12               | "-t^-3 + 2*t^-2 - 2*t^-1 + 3 - 2*t + 2*t^2 - t^3"
}

// `jones` is a diagram's polynomial, as a reply spells it.
pub fn identify(jones: Str, components: Size, crossings: Size) -> SmallKnot? {
  claim every knot: SmallKnot { (result == knot) == knot.fits(jones, components, crossings) }

  // 10_132 has this polynomial, or its mirror image does, and neither is a cinquefoil.
  claim if crossings >= 10
      and jones is "t^2 + t^4 - t^5 + t^6 - t^7" | "-t^-7 + t^-6 - t^-5 + t^-4 + t^-2" {
    result is none
  }

  // No polynomial is enough by itself to name a large diagram.
  claim if crossings > 12 { result is none }

  knot = try SmallKnot.all.first_where(knot => knot.jones == jones)
  if components == 1 and crossings <= knot.sure_up_to { knot } else { none }
}

pub spec fn SmallKnot.fits(self, jones: Str, components: Int, crossings: Int) -> Bool {
  jones == @jones and components == 1 and crossings <= @sure_up_to
}
