// Diagrams for the tests. The named knots have the codes that the standard tables give them.
import ./diagram { Crossing }

pub const right_trefoil: List<Crossing> = [[1, 5, 2, 4], [3, 1, 4, 6], [5, 3, 6, 2]]
pub const left_trefoil: List<Crossing> = [[1, 4, 2, 5], [3, 6, 4, 1], [5, 2, 6, 3]]
pub const figure_eight: List<Crossing> = [[4, 2, 5, 1], [8, 6, 1, 5], [6, 3, 7, 4], [2, 7, 3, 8]]
pub const right_hopf_link: List<Crossing> = [[1, 3, 2, 4], [3, 1, 4, 2]]
pub const left_hopf_link: List<Crossing> = [[4, 1, 3, 2], [2, 3, 1, 4]]

// One ring lies on top of the other, so they come apart.
pub const overlapping_rings: List<Crossing> = [[2, 4, 1, 3], [1, 4, 2, 3]]

// A right-handed Hopf link, and a third ring that only overlaps it.
pub const hopf_link_and_ring: List<Crossing> = [
  [6, 2, 5, 1],
  [8, 3, 7, 2],
  [7, 3, 8, 4],
  [4, 6, 1, 5],
]

pub const borromean_rings: List<Crossing> = [
  [6, 1, 7, 2],
  [12, 8, 9, 7],
  [4, 12, 1, 11],
  [10, 5, 11, 6],
  [8, 4, 5, 3],
  [2, 9, 3, 10],
]

// A right-handed trefoil, with three crossings that it doesn't need.
pub const tangled_trefoil: List<Crossing> = [
  [6, 2, 7, 1],
  [12, 4, 1, 3],
  [9, 5, 10, 4],
  [10, 5, 11, 6],
  [2, 8, 3, 7],
  [11, 9, 12, 8],
]

// It has no kink, and no two strands that can be pulled apart.
pub const hard_unknot: List<Crossing> = [
  [8, 2, 9, 1],
  [10, 3, 11, 4],
  [2, 5, 3, 6],
  [9, 6, 10, 7],
  [12, 8, 1, 7],
  [4, 11, 5, 12],
]

// Reflects the diagram in a line in its plane.
pub fn mirrored(crossings: [Crossing]) -> List<Crossing> {
  crossings.map(([a, b, c, d]) => [a, d, c, b])
}

// These two are different knots with the same Jones polynomial.
pub const cinquefoil: List<Crossing> = [
  [1, 6, 2, 7],
  [3, 8, 4, 9],
  [5, 10, 6, 1],
  [7, 2, 8, 3],
  [9, 4, 10, 5],
]

pub const knot_10_132: List<Crossing> = [
  [4, 2, 5, 1],
  [8, 4, 9, 3],
  [5, 12, 6, 13],
  [15, 18, 16, 19],
  [9, 16, 10, 17],
  [17, 10, 18, 11],
  [13, 20, 14, 1],
  [19, 14, 20, 15],
  [11, 6, 12, 7],
  [2, 8, 3, 7],
]

// One crossing of a braid, between the strand at `position` and the one on its right.
pub data Letter { position: Size, is_positive: Bool }

// Few positions, so that generated words are well tangled.
pub data SmallLetter { position: SmallPosition, is_positive: Bool }
pub type SmallPosition = Int where 0 <= it <= 4

pub fn word_of(letters: [SmallLetter]) -> List<Letter> {
  letters.map(letter => Letter { position: letter.position, is_positive: letter.is_positive })
}

pub fn writhe_of(word: [Letter]) -> Int {
  word.sum(letter => if letter.is_positive { 1 } else { -1 })
}

// Writes σ1 as 1, σ2⁻¹ as -2, and so on.
pub fn sigmas(generators: [Int]) -> List<Letter> {
  generators.map(n => Letter { position: n.abs() - 1, is_positive: n > 0 })
}

// Joins a braid's top to its bottom. Strands that cross nothing are left out.
pub fn braid_closure(word: [Letter]) -> List<Crossing> {
  strands = (word.map(letter => letter.position).max() else 0) + 2
  var labels = List.filled_by(strands, i => Int(i)), crossings = List<Crossing>()
  for at, letter in word {
    (left_in, right_in) = (labels[letter.position], labels[letter.position + 1])
    (left_out, right_out) = (strands + 2 * at, strands + 2 * at + 1)
    crossings.push(
      if letter.is_positive {
        [right_in, right_out, left_out, left_in]
      } else {
        [left_in, right_in, right_out, left_out]
      }
    )

    labels[letter.position] = left_out
    labels[letter.position + 1] = right_out
  }

  for edit crossing in crossings {
    for edit label in crossing { label = labels.find(label) else label }
  }

  crossings
}

pub fn torus_knot(strands: Size, turns: Size) -> List<Crossing> {
  braid_closure(torus_braid(strands, turns))
}

fn torus_braid(strands: Size, turns: Size) -> List<Letter> {
  List.filled_by((strands - 1) * turns, at => {
    Letter { position: at % (strands - 1), is_positive: true }
  })
}

// The strands go over and under by turns, as in (σ1 σ2⁻¹ σ3 …)^rounds.
pub fn weave(strands: Size, rounds: Size) -> List<Letter> {
  List.filled_by((strands - 1) * rounds, at => {
    Letter { position: at % (strands - 1), is_positive: at % (strands - 1) % 2 == 0 }
  })
}

// Closes the braid w b w⁻¹, which is the same knot as closing b.
pub fn disguised(braid: [Letter], wrapping: [Letter]) -> List<Crossing> {
  inverse =
    wrapping.reversed().map(letter => Letter { ..letter, is_positive: not letter.is_positive })
  braid_closure(wrapping + braid + inverse)
}

// T(p,q) inside a weave, with 2(p - 1) more crossings for each round.
pub fn disguised_torus_knot(strands: Size, turns: Size, rounds: Size) -> List<Crossing> {
  disguised(torus_braid(strands, turns), weave(strands, rounds))
}
