import json
import ./diagram { Crossing }
import ./samples { braid_closure, mirrored, sigmas }
import ./solving { to_the_end }
import ./simplification

// Other knots that have these knots' polynomials, with as few crossings as any such knot has.
const like_4_1 = """
  [[0,18,1,17],[12,21,13,0],[18,7,19,8],[16,2,17,1],[11,5,12,4],[20,13,21,14],
  [6,19,7,20],[15,9,16,8],[9,3,10,2],[3,11,4,10],[5,15,6,14]]
  """

const like_5_2 = """
  [[0,12,1,11],[6,21,7,0],[12,4,13,3],[1,17,2,16],[15,11,16,10],[8,6,9,5],
  [20,7,21,8],[4,20,5,19],[13,19,14,18],[17,3,18,2],[9,15,10,14]]
  """

const like_6_2 = """
  [[0,12,1,11],[23,7,0,6],[12,7,13,8],[10,2,11,1],[5,14,6,15],[13,23,14,22],
  [8,17,9,18],[18,9,19,10],[19,3,20,2],[15,20,16,21],[21,4,22,5],[3,17,4,16]]
  """

const like_6_3 = """
  [[0,17,1,18],[8,0,9,25],[23,17,24,16],[18,1,19,2],[6,10,7,9],[24,8,25,7],[15,11,16,10],
  [11,22,12,23],[19,12,20,13],[2,13,3,14],[14,5,15,6],[21,4,22,5],[3,20,4,21]]
  """

// Small knots with crossings that they don't need, but no shortening.
const tangled_0_1 = """
  [[0,20,1,19],[6,25,7,0],[20,4,21,3],[1,13,2,12],[11,19,12,18],[24,5,25,6],[4,7,5,8],
  [14,21,15,22],[13,3,14,2],[17,11,18,10],[23,16,24,17],[8,16,9,15],[22,9,23,10]]
  """

const tangled_m5_1 = """
  [[0,5,1,6],[10,15,11,0],[11,4,12,5],[6,1,7,2],[14,9,15,10],[3,8,4,9],
  [7,12,8,13],[13,3,14,2]]
  """

const tangled_5_2 = """
  [[0,13,1,14],[19,7,0,6],[12,8,13,7],[14,1,15,2],[5,19,6,18],[4,12,5,11],
  [8,4,9,3],[2,15,3,16],[17,11,18,10],[9,17,10,16]]
  """

const tangled_m6_1 = """
  [[0,14,1,13],[6,0,7,23],[5,14,6,15],[12,2,13,1],[22,8,23,7],[15,8,16,9],
  [9,4,10,5],[18,12,19,11],[17,2,18,3],[21,16,22,17],[3,20,4,21],[10,20,11,19]]
  """

const tangled_m6_2 = """
  [[0,7,1,8],[21,17,0,16],[6,14,7,13],[8,1,9,2],[15,11,16,10],[11,20,12,21],
  [17,12,18,13],[18,5,19,6],[14,4,15,3],[2,9,3,10],[4,19,5,20]]
  """

const tangled_6_3 = """
  [[0,19,1,20],[4,0,5,23],[18,9,19,10],[1,9,2,8],[7,20,8,21],[14,6,15,5],
  [15,22,16,23],[3,17,4,16],[10,17,11,18],[11,3,12,2],[21,12,22,13],[6,14,7,13]]
  """

fn code(text: Str) -> List<Crossing> { json.decode<List<Crossing>>(text) }

// Returns the crossings that are left, the polynomial and the name.
fn examine(crossings: [Crossing]) -> (Size, Text, Text?) {
  simplified = simplification.start(diagram.read(crossings)).advanced(to_the_end).simplified()
    else panic("it has finished")
  jones = solving.solve(simplified.diagram()).text()
  left = simplified.crossings.size
  (left, jones, identify(jones, simplified.components, left).map(knot => copy knot.label))
}

fn name_of(crossings: [Crossing]) -> Text? { examine(crossings).2 }

fn mirror_name(name: Str) -> Text {
  if name is "0_1" | "4_1" | "6_3" { return name }
  name.strip_prefix("m") else "m{name}"
}

test "each small knot has its name, and so has its mirror image" {
  (name, word): (Str, List<Int>) = each(
    ("0_1", [1]),
    ("3_1", [1, 1, 1]),
    ("4_1", [1, -2, 1, -2]),
    ("5_1", [1, 1, 1, 1, 1]),
    ("5_2", [1, 1, 1, 2, -1, 2]),
    ("6_1", [1, 1, 2, -1, -3, 2, -3]),
    ("6_2", [1, 1, 1, -2, 1, -2]),
    ("6_3", [1, 1, -2, 1, -2, -2]),
  )
  expect name_of(braid_closure(sigmas(word))) == name
  expect name_of(braid_closure(sigmas(word.map(n => -n)))) == mirror_name(name)
}

test "a knot with another polynomial has no name, and nor has a link" {
  word: List<Int> =
    each([1, 1, 1, 1, 1, 1, 1], [1, 1, 1, 2, 2, 2], [1, 1], [1, -1], [1, 1, 1, 2, -2])
  expect name_of(braid_closure(sigmas(word))) is none
}

test "a different knot with a small knot's polynomial isn't given its name" {
  (small, crossings, size): (SmallKnot, List<Crossing>, Int) = each(
    (:k4_1, code(like_4_1), 11),
    (:m5_1, copy samples.knot_10_132, 10),
    (:k5_2, code(like_5_2), 11),
    (:k6_2, code(like_6_2), 12),
    (:k6_3, code(like_6_3), 13),
  )
  expect examine(crossings) == (size, small.jones, none)
  expect name_of(mirrored(crossings)) is none
}

test "a small knot that stays tangled is still named, while it can't be any other" {
  (name, crossings, size): (Str, List<Crossing>, Int) = each(
    ("m5_1", code(tangled_m5_1), 8),
    ("5_2", code(tangled_5_2), 10),
    ("m6_1", code(tangled_m6_1), 12),
    ("m6_2", code(tangled_m6_2), 11),
    ("6_3", code(tangled_6_3), 12),
  )
  expect examine(crossings) is (left, _, some(found)) and (left, found) == (size, name)
  expect name_of(mirrored(crossings)) == mirror_name(name)
}

test "a knot that stays tangled beyond its limit has no name, even if it's the unknot" {
  expect examine(code(tangled_0_1)) == (13, "1", none)
}

test "a mirror image has the mirror image's name, or neither has one" (
  letters: List<samples.SmallLetter>,
) {
  crossings = braid_closure(samples.word_of(letters))
  expect name_of(mirrored(crossings)) == name_of(crossings).map(name => mirror_name(name))
}
