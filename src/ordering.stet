// Chooses the order in which to split a diagram's crossings. The order can't change the result, but
// the work doubles with each strand that runs between the split crossings and the rest.
import arrays
import ./diagram { Diagram, crossing_of, end_at }

// The search for a start visits about this many crossings at most, which takes a few milliseconds.
const max_effort = 100_000

// How many more starts it takes to find a long piece's ends.
const turnarounds = 4

// Among equally good crossings, the oldest keeps the split region round, which suits a dense
// diagram. The newest finishes one branch at a time, which suits a sum of many knots.
type TieBreak = oldest | newest

// `cost` estimates the number of partial diagrams, over all the steps.
data Order { crossings: List<Size>, cost: F64 }

pub spec fn has_each_once(order: [Size], count: Int) -> Bool {
  (every at, crossing in order {
    crossing < count and every before in 0..at { order[before] != crossing }
  }) and every crossing in 0..count { order.has(crossing) }
}

// Finishes one piece before it begins another. The costliest goes first, while weights are short.
pub fn choose(diagram: Diagram) -> List<Size> {
  claim has_each_once(result, diagram.signs.size)

  count = diagram.crossing_count()
  if count == 0 { return [] }

  starts = max_effort.ceil_div(2 * count)
  orders = pieces_of(diagram).map(piece => piece.best_order(starts))
  costliest_first = orders.sorted_by(order => -order.cost / F64(order.crossings.size))
  as_permutation(costliest_first.flat_map(order => order.crossings), count)
}

// Returns `proposed` unchanged if it has each crossing once, as the search's orders do. The proof
// of the polynomial relies on that, but the search isn't proved. So this sorts all the crossings by
// their turns in `proposed`, which gives each one once whatever the search did.
fn as_permutation(proposed: [Size], count: Size) -> List<Size> {
  claim has_each_once(result, count)

  var turns = List.filled(count, 0)
  for turn, crossing in proposed { turns[crossing] = turn }

  List<Size>.filled_by(count, crossing => crossing).sorted_by(crossing => turns[crossing])
}

// A part of the diagram that no strand leaves. It numbers its crossings by their places in
// `crossings`, and `neighbors` has the four that each one's strands lead to.
data Piece { crossings: List<Size>, neighbors: List<[Size; 4]> }

fn pieces_of(diagram: Diagram) -> List<Piece> {
  count = diagram.crossing_count()
  var pieces = List<Piece>(), places = List<Size>.filled(count, 0)
  var is_seen = List.filled(count, false)
  for first in 0..count {
    if replace(edit is_seen[first], true) { continue }
    var crossings: List<Size> = [first], done = 0
    while crossings.get(done) is some(crossing) {
      for neighbor in neighbors_of(diagram, crossing) {
        if not replace(edit is_seen[neighbor], true) { crossings.push(neighbor) }
      }

      done += 1
    }

    crossings.sort_by_int(crossing => crossing)
    for place, crossing in crossings { places[crossing] = place }

    neighbors = crossings.map(crossing => {
      arrays.map(neighbors_of(diagram, crossing), neighbor => places[neighbor])
    })

    pieces.push(Piece { crossings, neighbors })
  }

  pieces
}

fn neighbors_of(diagram: Diagram, crossing: Size) -> [Size; 4] {
  arrays.map([0, 1, 2, 3], side => crossing_of(diagram.links[end_at(crossing, side)]))
}

// The result has the diagram's own numbers.
fn Piece.best_order(self, max_starts: Size) -> Order {
  var search = Search { best: @greedy_order(0, :oldest), effort: @crossings.size }
  search.try_spread_starts(self, min(max_starts, @crossings.size))
  search.try_ends(self)
  Order { ..search.best, crossings: search.best.crossings.map(place => @crossings[place]) }
}

// `effort` counts the crossings that have been visited.
data Search { best: Order, effort: Size }

// Tries starts from all over the piece's list.
fn Search.try_spread_starts(edit self, piece: Piece, starts: Size) {
  for at in 0..starts {
    if @costs_more_than_it_saves() { return }
    _ = @try_start(piece, at * piece.crossings.size / starts)
  }
}

// A long piece has to be swept from one end, or it's cut in two places at once, and its ends may be
// listed anywhere. An order finishes at an end, so each try starts where the one before finished.
fn Search.try_ends(edit self, piece: Piece) {
  var end = @best.finish()
  for _ in 0..turnarounds {
    if @costs_more_than_it_saves() { return }
    end = @try_start(piece, end)
  }
}

fn Search.costs_more_than_it_saves(self) -> Bool { @best.cost < F64(@effort) }

// Tries both ways of breaking ties from `first`, and returns where the better one finishes.
fn Search.try_start(edit self, piece: Piece, first: Size) -> Size {
  (oldest, newest) = (piece.greedy_order(first, :oldest), piece.greedy_order(first, :newest))
  order = if newest.cost < oldest.cost { newest } else { oldest }
  finish = order.finish()
  if order.cost < @best.cost { @best = order }
  @effort += 2 * piece.crossings.size
  finish
}

fn Order.finish(self) -> Size { @crossings.last() else panic("a piece has a crossing") }

// Always takes a crossing that has the most strands in common with those already taken.
fn Piece.greedy_order(self, first: Size, tie_break: TieBreak) -> Order {
  count = @crossings.size
  var order = Order { crossings: [], cost: 0.0 }, partials = 1.0
  var is_taken = List.filled(count, false), contacts = List<Size>.filled(count, 0)

  // A crossing is added again whenever it gains a contact, and its older entries are skipped.
  var by_contacts = List.filled_by(5, _ => Deque<Size>())
  by_contacts[0].push_back(first)

  while by_contacts.find_last_where(candidates => not candidates.is_empty()) is some(most) {
    edit candidates = by_contacts[most]
    next = if tie_break is :newest { candidates.pop_back() } else { candidates.pop_front() }
    crossing = next else panic("there is a candidate")
    if is_taken[crossing] { continue }

    for neighbor in @neighbors[crossing] {
      if is_taken[neighbor] {
        partials *= 0.5
      } else if neighbor != crossing {
        partials *= 2.0
        contacts[neighbor] += 1
        by_contacts[contacts[neighbor]].push_back(neighbor)
      }
    }

    is_taken[crossing] = true
    order.crossings.push(crossing)
    order.cost += partials
  }

  order
}
