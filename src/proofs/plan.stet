// Why a plan adds up to the state sum: each move does to the slots what splitting its crossing and
// following its strands does to the ends.
part of plan

spec fn partner(pairing: [Slot], slot: Slot) -> Slot { pairing.get(slot) else slot }

spec fn put(pairing: [Slot], slot: Slot, other: Slot) -> [Slot] {
  if slot < pairing.size { pairing.with_item_at(slot, other) } else { pairing }
}

spec fn paired(pairing: [Slot], first: Slot, second: Slot) -> [Slot] {
  put(put(pairing, first, second), second, first)
}

spec fn Move.with_arcs(self, smoothing: Smoothing, pairing: [Slot]) -> [Slot] {
  match smoothing {
    :a => paired(paired(pairing, @slots[0], @slots[1]), @slots[2], @slots[3])
    :b => paired(paired(pairing, @slots[0], @slots[3]), @slots[1], @slots[2])
  }
}

spec fn spliced(pairing: [Slot], slot: Slot, other: Slot) -> [Slot] {
  joined = if partner(pairing, slot) == other {
    pairing
  } else {
    paired(pairing, partner(pairing, slot), partner(pairing, other))
  }

  put(put(joined, slot, slot), other, other)
}

// Makes the joins at the first few sides.
spec fn Move.with_joins(self, pairing: [Slot], sides: Int) -> Outcome {
  claim result.loops >= 0 and result.pairing.size == pairing.size

  if sides <= 0 or sides > 4 { return Outcome { pairing, loops: 0 } }
  before = @with_joins(pairing, sides - 1)
  other = @joins[sides - 1] else return before
  Outcome {
    pairing: spliced(before.pairing, @slots[sides - 1], other),
    loops: before.loops + if partner(before.pairing, @slots[sides - 1]) == other { 1 } else { 0 },
  }
}

// Which end is in which slot, between two moves.
spec data Layout { of_end: List<Slot?>, count: Int }

spec fn Slots.layout(self) -> Layout { Layout { of_end: @of_end, count: @count } }

spec fn slot_of(of_end: [Slot?], end: Int) -> Slot? {
  if 0 <= end < of_end.size { of_end[end] } else { none }
}

spec fn are_apart(of_end: [Slot?], count: Int) -> Bool {
  every end, held in of_end {
    if held is some(slot) {
      slot < count and every other in 0..of_end.size { other == end or of_end[other] != held }
    }
  }
}

spec fn with_crossing(of_end: [Slot?], crossing: Int, move: Move) -> [Slot?] {
  claim result.size == of_end.size
  claim every end, slot in result {
    slot == if end / 4 == crossing { some(move.slots[end % 4]) } else { of_end[end] }
  }

  range_list(0, of_end.size)
    .map(end => if end / 4 == crossing { some(move.slots[end % 4]) } else { slot_of(of_end, end) })
}

spec fn link_of(links: [Size], end: Int) -> Int { links.get(end) else end }

// A side is joined to its strand's other end, if that has a slot by then.
spec fn join_for(links: [Size], crossing: Int, move: Move, before: [Slot?], side: Int) -> Slot? {
  other = link_of(links, 4 * crossing + side)
  if other >= 0 and other / 4 == crossing and other % 4 < side {
    some(move.slots[other % 4])
  } else {
    slot_of(before, other)
  }
}

// Says whether one of the first few sides' joins takes in `end`.
spec fn is_joined(links: [Size], crossing: Int, move: Move, sides: Int, end: Int) -> Bool {
  any side in 0..4 {
    side < sides
      and move.joins[side] is not none
      and (end == 4 * crossing + side or end == link_of(links, 4 * crossing + side))
  }
}

spec fn follows(links: [Size], crossing: Int, move: Move, before: Layout, after: Layout) -> Bool {
  opaque
  filled = with_crossing(before.of_end, crossing, move)
  are_apart(filled, after.count)
    and after.of_end.size == filled.size
    and (every side in 0..4 {
      move.joins[side] == join_for(links, crossing, move, before.of_end, side)
    })
    and every end, slot in after.of_end {
      slot == if is_joined(links, crossing, move, 4, end) { none } else { filled[end] }
    }
}

// The pairing has the state's arcs, with each end in its slot.
spec fn shows(pairing: [Slot], of_end: [Slot?], state: State) -> Bool {
  every end in 0..state.arcs.size {
    not state.is_open(end)
      or (slot_of(of_end, end) is some(slot)
        and slot_of(of_end, state.arc(end)) == partner(pairing, slot))
  }
}

// Between moves, just the open ends have slots, and no strand is waiting to be joined.
spec fn is_settled(state: State, links: [Size], of_end: [Slot?]) -> Bool {
  state.is_sound()
    and state.links == links
    and of_end.size == links.size
    and every end, slot in of_end {
      state.is_open(end) == (slot is not none) and not state.can_join(end)
    }
}

proof fn arcs_are_shown(
  state: State,
  pairing: [Slot],
  of_end: [Slot?],
  crossing: Int,
  move: Move,
  smoothing: Smoothing,
) {
  require state.is_sound(),
    state.awaits(crossing),
    of_end.size == state.arcs.size,
    shows(pairing, of_end, state)
  require are_apart(with_crossing(of_end, crossing, move), pairing.size)

  claim shows(
    move.with_arcs(smoothing, pairing),
    with_crossing(of_end, crossing, move),
    state.split(crossing, smoothing is :a),
  )

  spec filled = with_crossing(of_end, crossing, move)
  spec next = state.split(crossing, smoothing is :a)
  prove filled[4 * crossing] == move.slots[0]
    and filled[4 * crossing + 1] == move.slots[1]
    and filled[4 * crossing + 2] == move.slots[2]
    and filled[4 * crossing + 3] == move.slots[3]
  prove every end in 0..state.arcs.size {
    if next.is_open(end) {
      slot_of(filled, end) is some(slot)
        and slot_of(filled, next.arc(end)) == partner(move.with_arcs(smoothing, pairing), slot)
    }
  } by {
    state_sum.sound_at(state, end)
    state_sum.sound_at(state, state.arc(end))
  }
}

proof fn join_is_shown(
  state: State,
  pairing: [Slot],
  of_end: [Slot?],
  end: Int,
  slot: Slot,
  other: Slot,
) {
  require state.is_sound(), state.can_join(end), of_end.size == state.arcs.size
  require shows(pairing, of_end, state), are_apart(of_end, pairing.size)
  require slot_of(of_end, end) == slot, slot_of(of_end, state.link(end)) == other

  claim shows(spliced(pairing, slot, other), of_end, state.joined(end))
  claim (partner(pairing, slot) == other) == (state.arc(end) == state.link(end))

  prove slot_of(of_end, state.arc(state.link(end))) == partner(pairing, other)
  prove every at in 0..state.arcs.size {
    if state.joined(end).is_open(at) {
      slot_of(of_end, at) is some(own)
        and slot_of(of_end, state.joined(end).arc(at))
          == partner(spliced(pairing, slot, other), own)
    }
  }
}

// The state once the move's joins at the first few sides have been made.
spec fn joined_as(state: State, crossing: Int, move: Move, sides: Int) -> State {
  claim identical(result.links, state.links)
    and identical(result.is_unsplit, state.is_unsplit)
    and result.arcs.size == state.arcs.size

  if sides <= 0 or sides > 4 { return state }
  before = joined_as(state, crossing, move, sides - 1)
  if move.joins[sides - 1] is none { before } else { before.joined(4 * crossing + sides - 1) }
}

// A crossing has just been split, and its joins are next.
spec fn is_ready(state: State, links: [Size], filled: [Slot?], crossing: Int, move: Move) -> Bool {
  state.is_sound()
    and state.links == links
    and filled.size == links.size
    and 0 <= crossing
    and 4 * crossing + 4 <= links.size
    and (every end, slot in filled { state.is_open(end) == (slot is not none) })
    and every side in 0..4 {
      filled[4 * crossing + side] == move.slots[side]
        and move.joins[side]
          == if 4 * crossing + side < links[4 * crossing + side] < 4 * crossing + 4 {
            none
          } else {
            slot_of(filled, links[4 * crossing + side])
          }
    }
}

proof fn joins_are_shown(
  state: State,
  pairing: [Slot],
  links: [Size],
  filled: [Slot?],
  crossing: Int,
  move: Move,
  sides: Int,
  power: Int,
) {
  require is_ready(state, links, filled, crossing, move), 0 <= sides <= 4
  require shows(pairing, filled, state), are_apart(filled, pairing.size)

  spec next = joined_as(state, crossing, move, sides)
  claim next.is_sound() and next.sum(power) == state.sum(power)
  claim shows(move.with_joins(pairing, sides).pairing, filled, next)
  claim next.loops == state.loops + move.with_joins(pairing, sides).loops
  claim every end in 0..links.size {
    next.is_open(end) == (state.is_open(end) and not is_joined(links, crossing, move, sides, end))
  }

  if sides > 0 {
    joins_are_shown(state, pairing, links, filled, crossing, move, sides - 1, power)
    if move.joins[sides - 1] is some(other) {
      spec before = joined_as(state, crossing, move, sides - 1)
      spec end = 4 * crossing + sides - 1
      prove every side in 0..4 { state.is_sound_at(4 * crossing + side) }

      prove not is_joined(links, crossing, move, sides - 1, links[end])
      state_sum.joined_is_sound(before, end)
      state_sum.join_any(before, end, power)
      join_is_shown(
        before,
        move.with_joins(pairing, sides - 1).pairing,
        filled,
        end,
        move.slots[sides - 1],
        other,
      )
    }
  }
}

spec fn moved(state: State, crossing: Int, move: Move, smoothing: Smoothing) -> State {
  joined_as(state.split(crossing, smoothing is :a), crossing, move, 4)
}

// A move does to a pairing just what splitting its crossing does to the state.
proof fn move_is_right(
  state: State,
  pairing: [Slot],
  links: [Size],
  crossing: Int,
  move: Move,
  smoothing: Smoothing,
  before: Layout,
  after: Layout,
  power: Int,
) {
  require is_settled(state, links, before.of_end), shows(pairing, before.of_end, state)
  require state.awaits(crossing),
    follows(links, crossing, move, before, after),
    after.count <= pairing.size

  spec next = moved(state, crossing, move, smoothing)
  claim is_settled(next, links, after.of_end)
  claim shows(move.applied(smoothing, pairing).pairing, after.of_end, next)
  claim next.loops == state.loops + move.applied(smoothing, pairing).loops
  claim next.sum(power) == state.split(crossing, smoothing is :a).sum(power)

  spec filled = with_crossing(before.of_end, crossing, move)
  spec split = state.split(crossing, smoothing is :a)
  state_sum.sound_at(state, 0)
  state_sum.split_is_sound(state, crossing, smoothing is :a)
  arcs_are_shown(state, pairing, before.of_end, crossing, move, smoothing)
  prove every side in 0..4 {
    move.joins[side]
      == if 4 * crossing + side < links[4 * crossing + side] < 4 * crossing + 4 {
        none
      } else {
        slot_of(filled, links[4 * crossing + side])
      }
  } by {
    state_sum.sound_at(state, 4 * crossing + side)
  }

  joins_are_shown(
    split,
    move.with_arcs(smoothing, pairing),
    links,
    filled,
    crossing,
    move,
    4,
    power,
  )
  prove every end in 0..links.size { not next.can_join(end) } by {
    state_sum.sound_at(split, end)
    prove if split.can_join(end)
        and end / 4 == crossing
        and not (end < links[end] < 4 * crossing + 4) {
      move.joins[end % 4] is not none and is_joined(links, crossing, move, 4, end)
    }

    prove if split.can_join(end)
        and links[end] / 4 == crossing
        and not (links[end] < end < 4 * crossing + 4) {
      move.joins[links[end] % 4] is not none and is_joined(links, crossing, move, 4, end)
    }
  }

  prove every end in 0..links.size {
    not next.is_open(end) or slot_of(after.of_end, next.arc(end)) == slot_of(filled, next.arc(end))
  } by {
    state_sum.sound_at(next, end)
  }
}

// `layouts` has the slots before each move, and after the last.
spec fn are_moves_for(plan: Plan, links: [Size], order: [Size], layouts: [Layout]) -> Bool {
  plan.moves.size == order.size
    and layouts.size == order.size + 1
    and (every layout in layouts { layout.count <= plan.slot_count })
    and every at, move in plan.moves {
      follows(links, order[at], move, layouts[at], layouts[at + 1])
    }
}

proof fn rest_is_right(
  plan: Plan,
  links: [Size],
  order: [Size],
  layouts: [Layout],
  at: Int,
  state: State,
  pairing: [Slot],
  power: Int,
) {
  require are_moves_for(plan, links, order, layouts),
    ordering.has_each_once(order, state.is_unsplit.size)
  require 0 <= at <= order.size, pairing.size == plan.slot_count
  require is_settled(state, links, layouts[at].of_end), shows(pairing, layouts[at].of_end, state)
  require every place, crossing in order { state.awaits(crossing) == (place >= at) }
  decreases order.size - at

  claim plan.sum_from(at, pairing, state.loops, power) == state.sum(power)

  if plan.moves.get(at) is some(move) {
    move_is_right(
      state,
      pairing,
      links,
      order[at],
      move,
      :a,
      layouts[at],
      layouts[at + 1],
      power - 1,
    )
    move_is_right(
      state,
      pairing,
      links,
      order[at],
      move,
      :b,
      layouts[at],
      layouts[at + 1],
      power + 1,
    )
    rest_is_right(
      plan,
      links,
      order,
      layouts,
      at + 1,
      moved(state, order[at], move, :a),
      move.applied(:a, pairing).pairing,
      power - 1,
    )
    rest_is_right(
      plan,
      links,
      order,
      layouts,
      at + 1,
      moved(state, order[at], move, :b),
      move.applied(:b, pairing).pairing,
      power + 1,
    )
    state_sum.split_any(state, order[at], power)
  } else {
    prove every crossing in 0..state.is_unsplit.size { not state.awaits(crossing) }

    // Every crossing has been split and no strand waits to be joined, so only loops are left.
    state_sum.sum_of_loops(state, power)
  }
}

proof fn plan_is_right(plan: Plan, diagram: Diagram, order: [Size], layouts: [Layout]) {
  require are_moves_for(plan, diagram.links, order, layouts),
    ordering.has_each_once(order, diagram.signs.size)
  require layouts[0].of_end.size == diagram.links.size,
    every slot in layouts[0].of_end { slot is none }
  require plan.circles == diagram.circles, plan.writhe == diagram.signs.sum()

  claim plan.is_for(diagram)

  prove every pairing: Pairing {
    if pairing.size == plan.slot_count {
      every power: Power {
        plan.sum_from(0, pairing, plan.circles, power.value)
          == state_sum.of(diagram).sum(power.value)
      }
    }
  } by {
    prove every power: Power {
      plan.sum_from(0, pairing, plan.circles, power.value) == state_sum.of(diagram).sum(power.value)
    } by {
      rest_is_right(
        plan,
        diagram.links,
        order,
        layouts,
        0,
        state_sum.of(diagram),
        pairing,
        power.value,
      )
    }
  }
}
