// Why the state sum doesn't depend on the order in which crossings are split and strands followed.
part of state_sum

pub spec fn State.is_open(self, end: Int) -> Bool { @arc(end) != end }

pub spec fn State.awaits(self, crossing: Int) -> Bool { @is_unsplit.get(crossing) == true }

pub spec fn State.has(self, end: Int) -> Bool {
  0 <= end < @arcs.size and (@is_open(end) or @awaits(end / 4))
}

// The arcs pair up the open ends, and the links pair up all those that are left.
pub spec fn State.is_sound(self) -> Bool {
  opaque
  @links.size == @arcs.size
    and @arcs.size == 4 * @is_unsplit.size
    and @loops >= 0
    and every end in 0..@arcs.size { @is_sound_at(end) }
}

pub spec fn State.is_sound_at(self, end: Int) -> Bool {
  0 <= @arc(end) < @arcs.size
    and @arc(@arc(end)) == end
    and not (@is_open(end) and @awaits(end / 4))
    and (not @has(end) or (@has(@link(end)) and @link(end) != end and @link(@link(end)) == end))
}

pub spec fn State.can_join(self, end: Int) -> Bool { @is_open(end) and @is_open(@link(end)) }

pub proof fn joining_closes_ends(state: State, end: Int, limit: Int) {
  require state.is_open(end), limit <= state.arcs.size

  claim state.joined(end).open_below(limit)
    <= state.open_below(limit) - if end < limit { 1 } else { 0 }

  if limit > 0 { joining_closes_ends(state, end, limit - 1) }
}

pub proof fn sound_at(state: State, end: Int) {
  require state.is_sound()

  claim state.links.size == state.arcs.size
    and state.arcs.size == 4 * state.is_unsplit.size
    and state.loops >= 0
  claim if 0 <= end < state.arcs.size { state.is_sound_at(end) }
}

pub proof fn split_is_sound(state: State, crossing: Int, is_a: Bool) {
  require state.is_sound(), state.awaits(crossing)

  claim state.split(crossing, is_a).is_sound()
  claim state.split(crossing, is_a).unsplit_count() < state.unsplit_count()
}

pub proof fn joined_is_sound(state: State, end: Int) {
  require state.is_sound(), state.can_join(end)

  claim state.joined(end).is_sound()
  claim every at in 0..state.arcs.size {
    state.joined(end).is_open(at) == (state.is_open(at) and at != end and at != state.link(end))
  }

  claim state.joined(end).open_below(state.arcs.size) < state.open_below(state.arcs.size)

  joining_closes_ends(state, end, state.arcs.size)

  prove every at in 0..state.arcs.size { state.joined(end).is_sound_at(at) } by {
    sound_at(state, at)
  }
}

proof fn splits_commute(
  state: State,
  first: Int,
  is_first_a: Bool,
  second: Int,
  is_second_a: Bool,
) {
  require first != second

  claim identical(
    state.split(first, is_first_a).split(second, is_second_a),
    state.split(second, is_second_a).split(first, is_first_a),
  )
}

// The crossings may be split in any order.
pub proof fn split_any(state: State, crossing: Int, power: Int) {
  require state.awaits(crossing)
  decreases state.unsplit_count()

  claim state.sum(power)
    == state.split(crossing, true).sum(power - 1) + state.split(crossing, false).sum(power + 1)

  if state.is_unsplit.find(true) is some(first) and first != crossing {
    split_any(state.split(first, true), crossing, power - 1)
    split_any(state.split(first, false), crossing, power + 1)

    // The four ways to split the two crossings are the same in either order.
    splits_commute(state, first, true, crossing, true)

    // A, then B
    splits_commute(state, first, true, crossing, false)

    // B, then A
    splits_commute(state, first, false, crossing, true)

    // B, then B
    splits_commute(state, first, false, crossing, false)
    prove state.split(crossing, true).is_unsplit.find(true) == first
  }
}

proof fn split_and_join_commute(state: State, crossing: Int, is_a: Bool, end: Int) {
  require state.is_sound(), state.awaits(crossing), state.can_join(end)

  claim identical(state.split(crossing, is_a).joined(end), state.joined(end).split(crossing, is_a))
  claim state.split(crossing, is_a).can_join(end)
}

proof fn joins_commute(state: State, first: Int, second: Int) {
  require state.is_sound(), state.can_join(first), state.can_join(second)
  require second != first, second != state.link(first)

  claim identical(state.joined(first).joined(second), state.joined(second).joined(first))

  sound_at(state, first)
  sound_at(state, state.link(first))
  sound_at(state, second)
  sound_at(state, state.link(second))
  prove every at in 0..state.arcs.size {
    state.joined(first).joined(second).arcs[at] == state.joined(second).joined(first).arcs[at]
  } by {
    sound_at(state, at)
  }
}

// A strand may be followed as soon as the crossings at both of its ends have been split.
pub proof fn join_any(state: State, end: Int, power: Int) {
  require state.is_sound(), state.can_join(end)
  decreases (state.unsplit_count(), state.open_below(state.arcs.size))

  claim state.sum(power) == state.joined(end).sum(power)

  sound_at(state, end)
  joined_is_sound(state, end)
  if state.is_unsplit.find(true) is some(crossing) {
    split_is_sound(state, crossing, true)
    split_is_sound(state, crossing, false)
    split_and_join_commute(state, crossing, true, end)
    split_and_join_commute(state, crossing, false, end)
    join_any(state.split(crossing, true), end, power - 1)
    join_any(state.split(crossing, false), end, power + 1)
  } else if state.last_open_below(state.arcs.size) is some(last) {
    sound_at(state, last)
    if last == state.link(end) {
      prove identical(state.joined(last), state.joined(end))
    } else if last != end {
      joined_is_sound(state, last)
      joins_commute(state, end, last)
      join_any(state.joined(last), end, power)
      join_any(state.joined(end), last, power)
    }
  }
}

pub proof fn diagram_is_sound(diagram: Diagram) {
  claim of(diagram).is_sound()
  claim every end in 0..diagram.links.size {
    not of(diagram).is_open(end) and of(diagram).link(end) == diagram.links[end]
  }

  claim every crossing in 0..diagram.signs.size { of(diagram).awaits(crossing) }
}

// Once nothing is left to split or to join, only the loops count.
pub proof fn sum_of_loops(state: State, power: Int) {
  require every crossing in 0..state.is_unsplit.size { not state.awaits(crossing) }
  require every end in 0..state.arcs.size { not state.is_open(end) }

  claim state.sum(power) == worth_of_loops(state.loops, power)
}
