// Turns a diagram into a list of moves, each of which adds one split crossing to a partial diagram.
import ./diagram { Diagram, end_at }
import ./ordering

// A place for the open end of a strand. It's used again once that end is joined to another.
pub type Slot = u16

// All that matters about a partial diagram's shape: for each slot, the slot at the other end of its
// strand. An empty slot is paired with itself, so that equal shapes have equal pairings.
pub type Pairing = List<Slot>

// The two ways to split a crossing, with the power of A that each contributes to the bracket.
pub table Smoothing | power: Int | sides: [(Size, Size); 2] {
  a                 | 1          | [(0, 1), (2, 3)]
  b                 | -1         | [(0, 3), (1, 2)]
}

// The crossing's ends go into `slots`, and each is then joined to the slot in `joins`, if any.
pub data Move { slots: [Slot; 4], joins: [Slot?; 4] }

pub data Plan { moves: List<Move>, slot_count: Size, circles: Size, writhe: Int }

pub fn of(diagram: Diagram) -> Plan {
  var plan = Plan { moves: [], slot_count: 0, circles: diagram.circles, writhe: diagram.writhe() }
  var slot_of = List<Slot?>.filled(diagram.links.size, none), free_slots = List<Slot>()
  for crossing in ordering.choose(diagram) {
    var move = Move { slots: [0; 4], joins: [none; 4] }
    for side in 0..4 {
      end = end_at(crossing, side)
      move.slots[side] = free_slots.pop() else plan.add_slot()
      move.joins[side] = slot_of[diagram.links[end]]
      slot_of[end] = move.slots[side]
    }

    for side, join in move.joins {
      if join is some(other) { free_slots.extend([move.slots[side], other]) }
    }

    plan.moves.push(move)
  }

  plan
}

fn Plan.add_slot(edit self) -> Slot {
  @slot_count += 1
  Slot(@slot_count - 1)
}

pub fn Plan.empty_pairing(self) -> Pairing { List.filled_by(@slot_count, slot => Slot(slot)) }

// Adds the split crossing to `pairing`, and returns the number of loops that this closes.
pub fn Move.apply(self, smoothing: Smoothing, edit pairing: [Slot]) -> Size {
  for (first, second) in smoothing.sides { pair(edit pairing, @slots[first], @slots[second]) }

  var loops: Size = 0
  for side, slot in @slots {
    other = @joins[side] else continue
    if pairing[slot] == other {
      loops += 1
    } else {
      pair(edit pairing, pairing[slot], pairing[other])
    }

    pairing[slot] = slot
    pairing[other] = other
  }

  loops
}

fn pair(edit pairing: [Slot], first: Slot, second: Slot) {
  pairing[first] = second
  pairing[second] = first
}
