// The definition of the Jones polynomial, which the claims in other modules refer to. None of it
// is ever run. It's Kauffman's sum over all the ways to split the crossings, in which an A-split is
// worth A, a B-split is worth 1/A and each loop is worth -A^2 - A^-2.
part proofs/state_sum

import ./diagram { Diagram }

// A diagram that's being taken apart. Splitting a crossing leaves two `arcs` between its four ends,
// and `links` has the strands between crossings. An end that no arc reaches is its own partner.
pub spec data State { links: List<Int>, arcs: List<Int>, is_unsplit: List<Bool>, loops: Int }

pub spec fn of(diagram: Diagram) -> State {
  State {
    links: diagram.links.map(end => end),
    arcs: range_list(0, diagram.links.size),
    is_unsplit: diagram.signs.map(_ => true),
    loops: diagram.circles,
  }
}

// Returns the coefficient of A^power in the diagram's sum times (-A^3)^-writhe.
pub spec fn coefficient(diagram: Diagram, power: Int) -> Int {
  of(diagram).unframed(diagram.signs.sum(), power)
}

pub spec fn State.link(self, end: Int) -> Int { @links.get(end) else end }

pub spec fn State.arc(self, end: Int) -> Int { @arcs.get(end) else end }

// An A-split has arcs between sides 0 and 1, and 2 and 3. A B-split has 0 and 3, and 1 and 2.
pub spec fn State.split(self, crossing: Int, is_a: Bool) -> State {
  claim result.arcs.size == @arcs.size
  claim every end in 0..@arcs.size {
    result.arcs[end] == if end / 4 == crossing { beside(end, is_a) } else { @arcs[end] }
  }

  State {
    ..self,
    arcs: range_list(0, @arcs.size)
      .map(end => if end / 4 == crossing { beside(end, is_a) } else { @arc(end) }),
    is_unsplit: if 0 <= crossing < @is_unsplit.size {
      @is_unsplit.with_item_at(crossing, false)
    } else {
      @is_unsplit
    },
  }
}

pub spec fn beside(end: Int, is_a: Bool) -> Int {
  if not is_a { 4 * (end / 4) + 3 - end % 4 } else if end % 2 == 0 { end + 1 } else { end - 1 }
}

// Follows the strand at `end`. That makes one arc of two, or else closes an arc into a loop.
pub spec fn State.joined(self, end: Int) -> State {
  claim result.arcs.size == @arcs.size
  claim every at in 0..@arcs.size { result.arcs[at] == @arc_once_joined(end, at) }

  State {
    ..self,
    arcs: range_list(0, @arcs.size).map(at => @arc_once_joined(end, at)),
    loops: @loops + if @arc(end) == @link(end) { 1 } else { 0 },
  }
}

pub spec fn State.arc_once_joined(self, end: Int, at: Int) -> Int {
  if at == end or at == @link(end) { return at }
  if @arc(at) == end { return @arc(@link(end)) }
  if @arc(at) == @link(end) { @arc(end) } else { @arc(at) }
}

// Returns the coefficient of A^power. It splits every crossing both ways, and then counts loops.
pub spec fn State.sum(self, power: Int) -> Int {
  opaque

  decreases (@unsplit_count(), @open_below(@arcs.size))

  if @is_unsplit.find(true) is some(crossing) {
    return @split(crossing, true).sum(power - 1) + @split(crossing, false).sum(power + 1)
  }

  end = @last_open_below(@arcs.size) else return worth_of_loops(@loops, power)
  proof joining_closes_ends(self, end, @arcs.size)
  @joined(end).sum(power)
}

// Returns the coefficient of A^power in (-A^2 - A^-2)^count.
pub spec fn worth_of_loops(count: Int, power: Int) -> Int {
  if count <= 0 {
    return if power == 0 { 1 } else { 0 }
  }

  -worth_of_loops(count - 1, power - 2) - worth_of_loops(count - 1, power + 2)
}

pub spec fn State.unframed(self, writhe: Int, power: Int) -> Int {
  if writhe % 2 == 0 { @sum(power + 3 * writhe) } else { -@sum(power + 3 * writhe) }
}

pub spec fn State.last_open_below(self, limit: Int) -> Int? {
  claim if result is some(end) {
    0 <= end < limit and @arc(end) != end
  } else {
    every end in 0..limit { @arc(end) == end }
  }

  if limit <= 0 { return none }
  if @arc(limit - 1) != limit - 1 { limit - 1 } else { @last_open_below(limit - 1) }
}

pub spec fn State.unsplit_count(self) -> Int { @is_unsplit.count_of(true) }

pub spec fn State.open_below(self, limit: Int) -> Int {
  claim result >= 0

  if limit <= 0 { return 0 }
  @open_below(limit - 1) + if @arc(limit - 1) != limit - 1 { 1 } else { 0 }
}
