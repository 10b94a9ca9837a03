fn shown(polynomial: Polynomial) -> Text {
  polynomial.terms().map(term => "{term.coefficient}@{term.power}").join(" ")
}

test "terms are added at both ends, and those that cancel are left out" {
  var sum = one()
  sum.add_multiple(one(), -2, 3)
  sum.add_multiple(one(), 5, -2)
  expect shown(sum) == "5@-2 1@0 -2@3"

  sum.add_multiple(one(), 2, 3)
  expect shown(sum.trimmed()) == "5@-2 1@0"
  expect sum.trimmed().bytes() == 3 * 8
}

test "the middle coefficient of (1 - x)^200 is exact" {
  var power = one()
  for _ in 0..200 { power.add_multiple(copy power, -1, 1) }

  expect "{power.terms()[100].coefficient}"
    == "90548514656103281165404177077484163874504589675413336841320"
}

test "large coefficients can cancel" {
  var sum = zero()
  for _ in 0..3 { sum.add_multiple(one(), Int.min_value(), 0) }

  expect shown(sum) == "-27670116110564327424@0"
  sum.add_multiple(copy sum, -1, 0)
  expect sum.trimmed().is_zero()
}
