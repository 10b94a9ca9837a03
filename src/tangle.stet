// A diagram that's changed in place, by lifting its runs and laying them down again.
//
// A *run* is a stretch of a strand that's over at all of its crossings, or under at all of them.
// It's given by its *entries*, which are the ends at which it enters each of those in turn.
import ./diagram { Crossing, Diagram, end_at, side_of, turned }

// Ends are numbered as in a Diagram. There are never twice as many as at first, so this is enough
// for 8,000 crossings.
pub type End = u16

// A region between the strands, which is named after one of the ends on its border.
pub type Face = u16
const unnamed: Face = 65_535

// `faces` has the face on one's right on leaving a crossing by each end. `unused` has the crossings
// that have gone, whose numbers are used again. None of their ends `is_entry`.
pub type Tangle {
  links: List<End>,
  faces: List<Face>,
  is_entry: List<Bool>,
  unused: List<u16> = [],
  pub readonly crossing_count: Size,
  pub readonly circles: Size,
}

pub fn of(diagram: Diagram) -> Tangle {
  var tangle = Tangle {
    links: diagram.links.map(end => End(end)),
    faces: List.filled(diagram.links.size, unnamed),
    is_entry: diagram.signs.flat_map(sign => entries_for(sign)),
    crossing_count: diagram.crossing_count(),
    circles: diagram.circles,
  }

  _ = tangle.name_faces(List.filled_by(diagram.links.size, end => End(end)))
  tangle
}

// Says at which sides the strands enter a crossing.
fn entries_for(sign: Int) -> List<Bool> { [true, sign < 0, false, sign > 0] }

pub fn is_over(end: Size) -> Bool { end % 2 == 1 }

pub fn Tangle.bytes(self) -> Size { 5 * @links.size + 2 * @unused.size }

pub fn Tangle.has_entry(self, end: Size) -> Bool { @is_entry[end] }

pub fn Tangle.entries(self) -> List<End> {
  List.filled_by(@links.size, end => End(end)).filter(end => @is_entry[end])
}

pub fn Tangle.next_entry(self, entry: Size) -> End { @links[turned(entry, 2)] }

pub fn Tangle.previous_entry(self, entry: Size) -> End { End(turned(@links[entry], 2)) }

// Returns the faces on the right and the left of the strand that leaves a crossing by this end.
pub fn Tangle.faces_beside(self, end: Size) -> [Face; 2] { [@faces[end], @faces[@links[end]]] }

// Returns the next end that has the same face on its right.
pub fn Tangle.next_on_border(self, end: Size) -> End { End(turned(@links[end], 1)) }

// `relinked` has the ends that are now on a new strand, and `visits` counts the ends looked at.
pub data Change { relinked: List<End>, visits: Size }

// Lays the run down along a route, which crosses the strand at each of its ends from right to left.
// The route has to lead from where the run starts to where it finishes. A run that's a whole
// component needs none, and becomes a circle.
pub fn Tangle.shorten(edit self, run: [End], route: [End]) -> Change {
  require route.size < run.size

  // The new crossings go in first, since the route is given in terms of the old ones.
  var relinked = List<End>()
  finish = @next_entry(run[run.size - 1])
  if finish == run[0] {
    @circles += 1
  } else {
    var exit = @links[run[0]]
    for crossed in route {
      entry = @add_crossing(crossed, is_over(run[0]), edit relinked)
      @link(exit, entry, edit relinked)
      exit = End(turned(entry, 2))
    }

    @link(exit, finish, edit relinked)
  }

  for entry in run { @remove_crossing(entry, edit relinked) }

  @crossing_count -= run.size - route.size
  relinked.retain(end => @is_entry[end] or @is_entry[turned(end, 2)])
  visits = @name_faces(relinked)
  Change { relinked, visits }
}

// Puts a crossing on the strand at `crossed`, and returns the end at which a run enters it.
fn Tangle.add_crossing(
  edit self,
  crossed: End,
  is_run_over: Bool,
  edit relinked: List<End>,
) -> End {
  crossing = @unused.pop() else u16(@links.size / 4)
  size = end_at(crossing + 1, 0)
  @links.grow_to(size, 0)
  @faces.grow_to(size, unnamed)
  @is_entry.grow_to(size, false)

  // Whichever strand is underneath has to enter at side 0.
  entry = end_at(crossing, if not is_run_over { 0 } else if @is_entry[crossed] { 3 } else { 1 })
  (near, far, beyond) = (End(turned(entry, 3)), End(turned(entry, 1)), @links[crossed])
  @is_entry[entry] = true
  @is_entry[if @is_entry[crossed] { far } else { near }] = true
  @link(crossed, near, edit relinked)
  @link(far, beyond, edit relinked)
  End(entry)
}

// Joins up the strand that the run crossed, which becomes a circle if it had no other crossing.
fn Tangle.remove_crossing(edit self, entry: End, edit relinked: List<End>) {
  (first, second) = (@links[turned(entry, 1)], @links[turned(entry, 3)])
  if first == turned(entry, 3) { @circles += 1 } else { @link(first, second, edit relinked) }

  for quarters in 0..4 { @is_entry[turned(entry, quarters)] = false }

  @unused.push(entry / 4)
}

fn Tangle.link(edit self, first: End, second: End, edit relinked: List<End>) {
  @links[first] = second
  @links[second] = first
  relinked.extend([first, second])
}

// Names the faces at these ends afresh, and returns the number of ends on their borders.
fn Tangle.name_faces(edit self, ends: [End]) -> Size {
  for end in ends { @faces[end] = unnamed }

  var visits: Size = 0
  for first in ends {
    if @faces[first] != unnamed { continue }
    var end = first
    loop {
      @faces[end] = first
      end = @next_on_border(end)
      visits += 1
      if end == first { break }
    }
  }

  visits
}

// Returns a PD code, whose labels rise from 1 along one component after another.
pub fn Tangle.code(self) -> List<Crossing> {
  var labels = List.filled(@links.size, 0), count = 0
  entries = @entries()
  for first in entries.sorted_by(entry => is_over(entry)) {
    var entry = first
    while labels[entry] == 0 {
      count += 1
      labels[entry] = count
      labels[@links[entry]] = count
      entry = @next_entry(entry)
    }
  }

  entries
    .filter(entry => side_of(entry) == 0)
    .map(end => [labels[end], labels[end + 1], labels[end + 2], labels[end + 3]])
}
