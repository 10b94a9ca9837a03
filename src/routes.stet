// Finds the runs of a tangle, and the shortest way to lay one down.
import ./tangle { End, Face, Tangle, is_over }

// Returns the longest run that has this entry. If part of a run can be shortened, so can the whole.
pub fn run_through(tangle: Tangle, entry: End) -> List<End> {
  var first = entry
  loop {
    before = tangle.previous_entry(first)
    if before == entry or is_over(before) != is_over(entry) { break }
    first = before
  }

  var run: List<End> = [first], next = tangle.next_entry(first)
  while next != first and is_over(next) == is_over(entry) {
    run.push(next)
    next = tangle.next_entry(next)
  }

  run
}

// Returns a run of one or two crossings from this entry, if it can be laid down with none. That
// finds kinks and strands that overlap, without a search.
pub fn needless_run(tangle: Tangle, entry: End) -> List<End>? {
  next = tangle.next_entry(entry)
  if share_a_face(tangle, entry, next) { return [entry] }
  if is_over(next) == is_over(entry) and share_a_face(tangle, entry, tangle.next_entry(next)) {
    return [entry, next]
  }

  none
}

fn share_a_face(tangle: Tangle, first: End, second: End) -> Bool {
  tangle.faces_beside(first).any(face => tangle.faces_beside(second).has(face))
}

// A search outward from where a run starts. `reached` has the faces in order of distance, each with
// the end whose strand was crossed to get there. `joined` has the faces that are one, once the run
// has been lifted from between them.
data Search { reached: Map<Face, End?> = Map(), joined: Map<Face, List<Face>> = Map() }

// Returns a route with as few crossings as possible, if that's fewer than the run has. It adds the
// number of ends and faces that it looked at to `visits`.
pub fn shorter_route(tangle: Tangle, run: [End], edit visits: Size) -> List<End>? {
  finish = tangle.next_entry(run[run.size - 1])
  var search = Search {}
  for end in run + [finish] {
    [right, left] = tangle.faces_beside(end)
    search.joined.get_or_insert(right, []).push(left)
    search.joined.get_or_insert(left, []).push(right)
  }

  [start, _] = tangle.faces_beside(run[0])
  [goal, _] = tangle.faces_beside(finish)
  search.reach(start, none)

  // Each round reaches the faces that are one more crossing away.
  var done: Size = 0
  for _ in 1..run.size {
    round_end = search.reached.size
    while done < round_end and not search.reached.has(goal) {
      visits += search.cross_border(tangle, search.reached.key_at(done))
      done += 1
    }
  }

  visits += search.reached.size
  var route = List<End>(), last_crossed = try search.reached.get(goal)
  while last_crossed is some(end) {
    route.push(end)
    last_crossed = search.reached[tangle.faces_beside(end)[0]]
  }

  route.reversed()
}

// Reaches the face's neighbors, and returns the number of ends on its border.
fn Search.cross_border(edit self, tangle: Tangle, face: Face) -> Size {
  var end = face, count: Size = 0
  loop {
    @reach(tangle.faces_beside(end)[1], end)
    end = tangle.next_on_border(end)
    count += 1
    if end == face { return count }
  }
}

fn Search.reach(edit self, face: Face, crossed: End?) {
  var next = @reached.size
  _ = @reached.position_or_insert(face, crossed)
  while next < @reached.size {
    if @joined.get(@reached.key_at(next)) is some(others) {
      for other in others { _ = @reached.position_or_insert(other, crossed) }
    }

    next += 1
  }
}
