// Why removing a twist keeps the polynomial: it divides the sum by -A^3 or -A^-3, which the change
// in writhe makes up for. Renumbering the crossings afterward changes nothing.
part of twists

spec fn Remains.state(self) -> State {
  State {
    links: @links.map(end => end),
    arcs: range_list(0, @links.size),
    is_unsplit: @is_kept,
    loops: @circles,
  }
}

// What remains is a directed diagram with the same polynomial as the whole.
spec fn stands_for(remains: Remains, whole: Diagram) -> Bool {
  remains.state().is_sound()
    and remains.is_kept.size == whole.signs.size
    and (every end, other in remains.links {
      remains.is_kept.get(end / 4) != true
        or diagram.enters(whole.signs, end) != diagram.enters(whole.signs, other)
    })
    and every power: Power {
      remains.state()
          .unframed(kept_writhe(whole.signs, remains.is_kept, whole.signs.size), power.value)
        == state_sum.coefficient(whole, power.value)
    }
}

proof fn whole_diagram_stands_for_itself(remains: Remains, whole: Diagram) {
  require whole.is_directed(), remains.links == whole.links, remains.circles == whole.circles
  require remains.is_kept.size == whole.signs.size, every kept in remains.is_kept { kept }

  claim stands_for(remains, whole)
}

proof fn removal_keeps_polynomial(before: Remains, after: Remains, whole: Diagram, end: Int) {
  require stands_for(before, whole), is_twist(before.state(), end)
  require identical(after.state(), straightened(before.state(), end))

  claim stands_for(after, whole)

  spec writhe = kept_writhe(whole.signs, before.is_kept, whole.signs.size)
  spec sign = if end % 2 == 0 { 1 } else { -1 }
  spec (u, v) = (around(end, 2), around(end, 3))
  straightened_is_sound(before.state(), end)
  writhe_without(whole.signs, before.is_kept, end / 4, whole.signs.size)
  prove diagram.enters(whole.signs, end) != diagram.enters(whole.signs, around(end, 1))
  prove whole.signs[end / 4] == sign
    and diagram.enters(whole.signs, u) != diagram.enters(whole.signs, v)

  prove every at, other in after.links {
    after.is_kept.get(at / 4) != true
      or diagram.enters(whole.signs, at) != diagram.enters(whole.signs, other)
  } by {
    prove other == after.state().link(at)
  }

  prove every power: Power {
    after.state().unframed(writhe - sign, power.value)
      == before.state().unframed(writhe, power.value)
  } by {
    twist_is_a_factor(before.state(), end, power.value + 3 * writhe)
  }
}

// `olds` lists the kept crossings, as far as `news` goes, and `news` says where each is in that
// list.
spec fn are_numbers_of(olds: [Int], news: [Int], is_kept: [Bool]) -> Bool {
  (every new, was in olds { news.get(was) == new and is_kept.get(was) == true })
    and every was, new in news { is_kept.get(was) != true or olds.get(new) == was }
}

proof fn numbers_give_renumbering(remains: Remains, simpler: Diagram, olds: [Int], news: [Int]) {
  require remains.state().is_sound(), are_numbers_of(olds, news, remains.is_kept)
  require news.size == remains.is_kept.size,
    olds.size == simpler.signs.size,
    simpler.circles == remains.circles
  require every end, other in simpler.links {
    other == renamed(news, remains.state().link(renamed(olds, end)))
  }

  claim is_renumbering(remains.state(), state_sum.of(simpler), olds, news)
}

spec fn kept_writhe(signs: [Sign], is_kept: [Bool], count: Int) -> Int {
  if count <= 0 { return 0 }
  kept_writhe(signs, is_kept, count - 1)
    + if is_kept.get(count - 1) == true { signs.get(count - 1) else 0 } else { 0 }
}

proof fn writhe_without(signs: [Sign], is_kept: [Bool], crossing: Int, count: Int) {
  require 0 <= crossing < signs.size, is_kept.size == signs.size, is_kept[crossing]

  claim kept_writhe(signs, is_kept.with_item_at(crossing, false), count)
    == kept_writhe(signs, is_kept, count) - if crossing < count { signs[crossing] } else { 0 }
}

spec fn around(end: Int, quarters: Int) -> Int { 4 * (end / 4) + (end + quarters) % 4 }

spec fn with_loop(state: State) -> State { State { ..state, loops: state.loops + 1 } }

proof fn loop_is_a_factor(state: State, power: Int) {
  require state.is_sound()
  decreases (state.unsplit_count(), state.open_below(state.arcs.size))

  claim with_loop(state).sum(power) == -state.sum(power - 2) - state.sum(power + 2)

  state_sum.sound_at(state, 0)
  if state.is_unsplit.find(true) is some(crossing) {
    state_sum.split_is_sound(state, crossing, true)
    state_sum.split_is_sound(state, crossing, false)
    loop_is_a_factor(state.split(crossing, true), power - 1)
    loop_is_a_factor(state.split(crossing, false), power + 1)
  } else if state.last_open_below(state.arcs.size) is some(end) {
    state_sum.joined_is_sound(state, end)
    loop_is_a_factor(state.joined(end), power)
    prove every at in 0..state.arcs.size { with_loop(state).is_sound_at(at) } by {
      state_sum.sound_at(state, at)
    }

    state_sum.join_any(with_loop(state), end, power)
  }
}

// The links of ends that have gone don't matter.
proof fn stale_links_are_ignored(first: State, second: State, power: Int) {
  require first.is_sound(),
    second.is_sound(),
    identical(second, State { ..first, links: second.links })
  require first.is_unsplit.find(true) is none
  require every end in 0..first.arcs.size {
    not first.is_open(end) or first.link(end) == second.link(end)
  }

  decreases first.open_below(first.arcs.size)

  claim first.sum(power) == second.sum(power)

  if first.last_open_below(first.arcs.size) is some(end) {
    state_sum.joined_is_sound(first, end)
    state_sum.joined_is_sound(second, end)
    stale_links_are_ignored(first.joined(end), second.joined(end), power)
  }
}

// Where `long` has a strand, an arc from `u` to `v` and another strand, `short` has just one
// strand.
spec fn is_shortcut(long: State, short: State, u: Int, v: Int) -> Bool {
  long.is_sound()
    and short.is_sound()
    and long.is_unsplit == short.is_unsplit
    and long.loops == short.loops
    and long.arcs.size == short.arcs.size
    and u != v
    and long.arc(u) == v
    and long.link(u) != v
    and not short.is_open(u)
    and not short.is_open(v)
    and short.link(long.link(u)) == long.link(v)
    and short.link(long.link(v)) == long.link(u)
    and every end in 0..long.arcs.size {
      (end == u or end == v or short.arc(end) == long.arc(end))
        and (end == long.link(u) or end == long.link(v) or short.link(end) == long.link(end))
    }
}

proof fn shortcut_keeps_sum(long: State, short: State, u: Int, v: Int, power: Int) {
  require is_shortcut(long, short, u, v)
  decreases long.unsplit_count()

  claim long.sum(power) == short.sum(power)

  spec x = long.link(u)
  spec y = long.link(v)
  state_sum.sound_at(long, u)
  state_sum.sound_at(long, v)
  if long.is_unsplit.find(true) is some(crossing) {
    state_sum.split_is_sound(long, crossing, true)
    state_sum.split_is_sound(long, crossing, false)
    state_sum.split_is_sound(short, crossing, true)
    state_sum.split_is_sound(short, crossing, false)
    shortcut_keeps_sum(long.split(crossing, true), short.split(crossing, true), u, v, power - 1)
    shortcut_keeps_sum(long.split(crossing, false), short.split(crossing, false), u, v, power + 1)
  } else {
    state_sum.sound_at(long, y)
    prove long.can_join(u) and long.can_join(v) and short.can_join(x)
    state_sum.joined_is_sound(long, u)
    state_sum.joined_is_sound(long.joined(u), v)
    state_sum.joined_is_sound(short, x)
    state_sum.join_any(long, u, power)
    prove every at in 0..long.arcs.size {
      long.joined(u).joined(v).arcs[at] == short.joined(x).arcs[at]
    } by {
      state_sum.sound_at(long, at)
    }

    prove long.joined(u).joined(v).loops == short.joined(x).loops
    stale_links_are_ignored(long.joined(u).joined(v), short.joined(x), power)
  }
}

// What's left once the twist at `end` has been pulled straight.
spec fn straightened(state: State, end: Int) -> State {
  (u, v) = (around(end, 2), around(end, 3))
  (x, y) = (state.link(u), state.link(v))
  State {
    links: range_list(0, state.links.size).map(at => if x == v {
      state.link(at)
    } else if at == x {
      y
    } else if at == y {
      x
    } else {
      state.link(at)
    }),
    arcs: state.arcs,
    is_unsplit: state.split(end / 4, true).is_unsplit,
    loops: state.loops + if x == v { 1 } else { 0 },
  }
}

spec fn is_twist(state: State, end: Int) -> Bool {
  state.is_sound()
    and 0 <= end < state.arcs.size
    and state.awaits(end / 4)
    and state.link(end) == around(end, 1)
    and every at in 0..state.arcs.size { not state.is_open(at) }
}

// The ends of a crossing, starting from any one of them.
proof fn four_ends(end: Int) {
  require end >= 0

  claim every quarters in 1..4 {
    around(end, quarters) / 4 == end / 4
      and around(end, quarters) != end
      and around(end, quarters) >= 0
  }

  claim around(end, 1) != around(end, 2),
    around(end, 1) != around(end, 3),
    around(end, 2) != around(end, 3)
  claim every at in 4 * (end / 4)..4 * (end / 4) + 4 {
    at == end or at == around(end, 1) or at == around(end, 2) or at == around(end, 3)
  }
}

proof fn straightened_is_sound(state: State, end: Int) {
  require is_twist(state, end)

  claim straightened(state, end).is_sound()

  four_ends(end)
  state_sum.sound_at(state, end)
  state_sum.sound_at(state, around(end, 2))
  state_sum.sound_at(state, around(end, 3))
  prove every at in 0..state.arcs.size { straightened(state, end).is_sound_at(at) } by {
    state_sum.sound_at(state, at)
  }
}

// Splitting a twist and following its curl leaves one arc, and a loop too if it was split along the
// curl.
spec fn uncurled(state: State, end: Int, is_a: Bool) -> State {
  state.split(end / 4, is_a).joined(end)
}

proof fn uncurling(state: State, end: Int, is_a: Bool, power: Int) {
  require is_twist(state, end)

  claim uncurled(state, end, is_a).is_sound()
  claim state.split(end / 4, is_a).sum(power) == uncurled(state, end, is_a).sum(power)
  claim uncurled(state, end, is_a).loops == state.loops + if is_a == (end % 2 == 0) { 1 } else { 0 }
  claim every at in 0..state.arcs.size {
    uncurled(state, end, is_a).arcs[at]
      == if at == around(end, 2) {
        around(end, 3)
      } else if at == around(end, 3) {
        around(end, 2)
      } else {
        at
      }
  }

  four_ends(end)
  state_sum.sound_at(state, end)
  state_sum.split_is_sound(state, end / 4, is_a)
  spec split = state.split(end / 4, is_a)
  prove if is_a == (end % 2 == 0) {
    split.arc(end) == around(end, 1)
      and split.arc(around(end, 1)) == end
      and split.arc(around(end, 2)) == around(end, 3)
      and split.arc(around(end, 3)) == around(end, 2)
  } else {
    split.arc(end) == around(end, 3)
      and split.arc(around(end, 3)) == end
      and split.arc(around(end, 2)) == around(end, 1)
      and split.arc(around(end, 1)) == around(end, 2)
  }

  state_sum.joined_is_sound(split, end)
  state_sum.join_any(split, end, power)
}

proof fn uncurled_is_straight(state: State, end: Int, power: Int) {
  require is_twist(state, end)

  claim uncurled(state, end, end % 2 != 0).sum(power) == straightened(state, end).sum(power)

  spec long = uncurled(state, end, end % 2 != 0)
  spec (u, v) = (around(end, 2), around(end, 3))
  four_ends(end)
  uncurling(state, end, end % 2 != 0, power)
  straightened_is_sound(state, end)
  state_sum.sound_at(state, u)
  state_sum.sound_at(state, v)
  if state.link(u) == v {
    state_sum.join_any(long, u, power)
    prove identical(long.joined(u), straightened(state, end))
  } else {
    shortcut_keeps_sum(long, straightened(state, end), u, v, power)
  }
}

// A right-handed twist is worth -A^3, and a left-handed one -A^-3.
proof fn twist_is_a_factor(state: State, end: Int, power: Int) {
  require is_twist(state, end)

  claim state.sum(power) == -straightened(state, end).sum(power - if end % 2 == 0 { 3 } else { -3 })

  spec sign = if end % 2 == 0 { 1 } else { -1 }
  spec long = uncurled(state, end, end % 2 != 0)
  state_sum.split_any(state, end / 4, power)
  uncurling(state, end, end % 2 == 0, power - sign)
  uncurling(state, end, end % 2 != 0, power + sign)
  prove identical(uncurled(state, end, end % 2 == 0), with_loop(long))
  loop_is_a_factor(long, power - sign)
  uncurled_is_straight(state, end, power - 3 * sign)
}

spec fn renamed(numbers: [Int], end: Int) -> Int { 4 * (numbers.get(end / 4) else -1) + end % 4 }

// Crossing c of `small` is crossing olds[c] of `large`, which has no others left. `news` goes back.
spec fn is_renumbering(large: State, small: State, olds: [Int], news: [Int]) -> Bool {
  large.is_sound()
    and small.is_sound()
    and large.loops == small.loops
    and olds.size == small.is_unsplit.size
    and news.size == large.is_unsplit.size
    and (every new, was in olds {
      news.get(was) == new and large.awaits(was) == small.awaits(new)
    })
    and (every end in 0..small.arcs.size {
      large.arc(renamed(olds, end)) == renamed(olds, small.arc(end))
        and large.link(renamed(olds, end)) == renamed(olds, small.link(end))
    })
    and every end in 0..large.arcs.size {
      not large.has(end) or olds.get(news.get(end / 4) else -1) == end / 4
    }
}

proof fn renaming_is_one_to_one(olds: [Int], news: [Int], end: Int) {
  require every new, was in olds { news.get(was) == new }
  require 0 <= end < 4 * olds.size

  claim 0 <= renamed(olds, end) < 4 * news.size and renamed(news, renamed(olds, end)) == end
  claim renamed(olds, end) / 4 == olds[end / 4] and renamed(olds, end) % 4 == end % 4
}

proof fn renumbered_split(
  large: State,
  small: State,
  olds: [Int],
  news: [Int],
  crossing: Int,
  is_a: Bool,
) {
  require is_renumbering(large, small, olds, news), small.awaits(crossing)

  claim is_renumbering(large.split(olds[crossing], is_a), small.split(crossing, is_a), olds, news)

  state_sum.split_is_sound(large, olds[crossing], is_a)
  state_sum.split_is_sound(small, crossing, is_a)
  prove every end in 0..small.arcs.size {
    large.split(olds[crossing], is_a).arc(renamed(olds, end))
      == renamed(olds, small.split(crossing, is_a).arc(end))
  }
}

proof fn renumbered_join(large: State, small: State, olds: [Int], news: [Int], end: Int) {
  require is_renumbering(large, small, olds, news), small.can_join(end)

  claim large.can_join(renamed(olds, end))
  claim is_renumbering(large.joined(renamed(olds, end)), small.joined(end), olds, news)

  state_sum.sound_at(large, 0)
  state_sum.sound_at(small, end)
  renaming_is_one_to_one(olds, news, end)
  renaming_is_one_to_one(olds, news, small.link(end))
  renaming_is_one_to_one(olds, news, small.arc(end))
  renaming_is_one_to_one(olds, news, small.arc(small.link(end)))
  state_sum.joined_is_sound(large, renamed(olds, end))
  state_sum.joined_is_sound(small, end)
  prove every at in 0..small.arcs.size {
    large.joined(renamed(olds, end)).arc(renamed(olds, at))
      == renamed(olds, small.joined(end).arc(at))
  } by {
    renaming_is_one_to_one(olds, news, at)
    renaming_is_one_to_one(olds, news, small.arc(at))
  }
}

proof fn renumbering_keeps_sum(large: State, small: State, olds: [Int], news: [Int], power: Int) {
  require is_renumbering(large, small, olds, news)
  decreases (small.unsplit_count(), small.open_below(small.arcs.size))

  claim large.sum(power) == small.sum(power)

  if small.is_unsplit.find(true) is some(crossing) {
    renumbered_split(large, small, olds, news, crossing, true)
    renumbered_split(large, small, olds, news, crossing, false)
    renumbering_keeps_sum(
      large.split(olds[crossing], true),
      small.split(crossing, true),
      olds,
      news,
      power - 1,
    )
    renumbering_keeps_sum(
      large.split(olds[crossing], false),
      small.split(crossing, false),
      olds,
      news,
      power + 1,
    )
    state_sum.split_any(large, olds[crossing], power)
  } else if small.last_open_below(small.arcs.size) is some(end) {
    renumbered_join(large, small, olds, news, end)
    renumbering_keeps_sum(large.joined(renamed(olds, end)), small.joined(end), olds, news, power)
    state_sum.join_any(large, renamed(olds, end), power)
  } else {
    prove every end in 0..large.arcs.size { not large.has(end) } by {
      prove if large.has(end) {
        renamed(olds, renamed(news, end)) == end and 0 <= renamed(news, end) < small.arcs.size
      }
    }

    prove every crossing in 0..large.is_unsplit.size { not large.awaits(crossing) } by {
      prove not large.has(4 * crossing)
    }
  }
}
