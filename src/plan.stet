// Turns a diagram into a list of moves, each of which adds one split crossing to a partial diagram.
part proofs/plan

import ./diagram { Diagram, end_at }
import ./ordering
import ./polynomial { Power }
import ./state_sum { State }

// A place for the open end of a strand. It's used again once that end is joined to another.
pub type Slot = u16

// All that matters about a partial diagram's shape: for each slot, the slot at the other end of its
// strand. An empty slot is paired with itself, so that equal shapes have equal pairings.
pub type Pairing = List<Slot>

// The two ways to split a crossing, with the power of A that each contributes to the bracket.
pub table Smoothing | power: Int | sides: [(Size, Size); 2] {
  a                 | 1          | [(0, 1), (2, 3)]
  b                 | -1         | [(0, 3), (1, 2)]
}

// The crossing's ends go into `slots`, and each is then joined to the slot in `joins`, if any.
pub data Move { slots: [Slot; 4], joins: [Slot?; 4] }

pub data Plan { moves: List<Move>, slot_count: Size, circles: Size, writhe: Int }

// Returns the coefficient of A^power that comes of making the moves from `at` on in both ways, with
// nothing merged.
pub spec fn Plan.sum_from(self, at: Int, pairing: [Slot], loops: Int, power: Int) -> Int {
  decreases @moves.size - at

  move = @moves.get(at) else return state_sum.worth_of_loops(loops, power)
  (a, b) = (move.applied(:a, pairing), move.applied(:b, pairing))
  @sum_from(at + 1, a.pairing, loops + a.loops, power - 1)
    + @sum_from(at + 1, b.pairing, loops + b.loops, power + 1)
}

// The moves add up to the diagram's state sum, whatever the empty slots hold at first.
pub spec fn Plan.is_for(self, diagram: Diagram) -> Bool {
  @writhe == diagram.signs.sum() and every pairing: Pairing {
    pairing.size != @slot_count or every power: Power {
      @sum_from(0, pairing, @circles, power.value) == state_sum.of(diagram).sum(power.value)
    }
  }
}

pub fn of(diagram: Diagram) -> Plan {
  claim result.is_for(diagram)

  var slots = Slots { of_end: List.filled(diagram.links.size, none), free: [], count: 0 }
  var moves = List<Move>()
  spec var layouts: List<Layout> = [Layout { of_end: slots.of_end, count: 0 }]
  order = ordering.choose(diagram)
  for at, crossing in order {
    invariant moves.size == at
      and layouts.size == at + 1
      and slots.of_end.size == diagram.links.size
    invariant identical(layouts[at], slots.layout())
      and every slot in layouts[0].of_end { slot is none }
    invariant layouts[0].of_end.size == diagram.links.size
      and every layout in layouts { layout.count <= slots.count }
    invariant every done in 0..at {
      follows(diagram.links, order[done], moves[done], layouts[done], layouts[done + 1])
    }

    moves.push(slots.move_for(crossing, diagram.links))
    spec layouts += [slots.layout()]
  }

  plan = Plan { moves, slot_count: slots.count, circles: diagram.circles, writhe: diagram.writhe() }
  proof plan_is_right(plan, diagram, order, layouts)
  plan
}

// Keeps track of which end is in which slot.
type Slots { of_end: List<Slot?>, free: List<Slot>, count: Size }
  // No slot is ever used for two things at once.
  claim are_apart(@of_end, @count)
  claim every at, slot in @free {
    slot < @count and not @of_end.has(slot) and every before in 0..at { @free[before] != slot }
  }

fn Slots.move_for(edit self, crossing: Size, links: [Size]) -> Move {
  proved require links.size == @of_end.size

  claim follows(links, crossing, result, (old self).layout(), @layout())
  claim @of_end.size == links.size and @count >= old @count

  var move = Move { slots: [0; 4], joins: [none; 4] }
  for side in 0..4 {
    invariant @of_end.size == links.size
      and @count >= old @count
      and (side == 0 or 4 * crossing + side <= links.size)
    invariant every end, slot in @of_end {
      slot
        == if 4 * crossing <= end < 4 * crossing + side {
          some(move.slots[end - 4 * crossing])
        } else {
          (old @of_end)[end]
        }
    }

    invariant every done in 0..side {
      move.joins[done] == join_for(links, crossing, move, old @of_end, done)
    }

    end = end_at(crossing, side)
    move.joins[side] = @of_end[links[end]]
    move.slots[side] = @assign(end)
  }

  prove @of_end == with_crossing(old @of_end, crossing, move)
  spec (filled, filled_count) = (@of_end, @count)
  for side, join in move.joins {
    invariant @of_end.size == links.size and @count == filled_count
    invariant every end, slot in @of_end {
      slot == if is_joined(links, crossing, move, side, end) { none } else { filled[end] }
    }

    if join is not none {
      @release(end_at(crossing, side))
      @release(links[end_at(crossing, side)])
    }
  }

  move
}

fn Slots.assign(edit self, end: Size) -> Slot {
  claim end < @of_end.size
    and @of_end == (old @of_end).with_item_at(end, some(result))
    and @count >= old @count

  slot = @free.pop() else Slot(replace(edit @count, @count + 1))
  @of_end[end] = slot
  slot
}

fn Slots.release(edit self, end: Size) {
  claim end < @of_end.size
    and @of_end == (old @of_end).with_item_at(end, none)
    and @count == old @count

  @free.push(@of_end[end].take() else panic("an end is only joined once"))
}

pub fn Plan.empty_pairing(self) -> Pairing { List.filled_by(@slot_count, slot => Slot(slot)) }

// What a move makes of a pairing, and the loops that it closes.
pub spec data Outcome { pairing: List<Slot>, loops: Int }

pub spec fn Move.applied(self, smoothing: Smoothing, pairing: [Slot]) -> Outcome {
  claim result.loops >= 0

  @with_joins(@with_arcs(smoothing, pairing), 4)
}

// Adds the split crossing to `pairing`, and returns the number of loops that this closes.
pub fn Move.apply(self, smoothing: Smoothing, edit pairing: [Slot]) -> Size {
  claim pairing == @applied(smoothing, old pairing).pairing
  claim result == @applied(smoothing, old pairing).loops

  for (first, second) in smoothing.sides { pair(edit pairing, @slots[first], @slots[second]) }

  prove pairing == @with_arcs(smoothing, old pairing)
  spec with_arcs = pairing
  var loops: Size = 0
  for side, slot in @slots {
    invariant pairing == @with_joins(with_arcs, side).pairing
      and loops == @with_joins(with_arcs, side).loops

    other = @joins[side] else continue
    if pairing[slot] == other {
      loops += 1
    } else {
      pair(edit pairing, pairing[slot], pairing[other])
    }

    pairing[slot] = slot
    pairing[other] = other
  }

  loops
}

fn pair(edit pairing: [Slot], first: Slot, second: Slot) {
  claim pairing == paired(old pairing, first, second)

  pairing[first] = second
  pairing[second] = first
}
