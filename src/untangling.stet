// Shortens a diagram's runs, one at a time, until none can be shortened.
//
// Kinks and overlaps always go first, since they're quick to find, and laying a longer run down
// somewhere else could get in their way. One shortening often allows another beside it, so that's
// where it looks next. It only stops once it has searched every run and changed nothing.
import ./diagram { Diagram, turned }
import ./routes
import ./tangle { End, Tangle }

// Work is counted in the bytes that a sweep would read in the same time.
const work_per_look = 16
const work_per_run = 200
const work_per_visit = 8
const work_per_renamed_end = 2

// `to_look_at` has the entries where there may be a kink or an overlap, and `to_search` those whose
// runs may have a shorter route. One search serves all of a run's entries, so an entry is skipped
// unless it still `is_pending`. `has_changed` is about the time since all of them were listed.
pub type Untangling {
  pub readonly tangle: Tangle,
  to_look_at: List<End>,
  to_search: List<End> = [],
  is_pending: List<Bool> = [],
  has_changed: Bool = true,
}

pub fn start(diagram: Diagram) -> Untangling {
  whole = tangle.of(diagram)
  Untangling { to_look_at: whole.entries(), tangle: whole }
}

pub fn Untangling.is_finished(self) -> Bool {
  @to_look_at.is_empty() and @to_search.is_empty() and not @has_changed
}

// Estimates the memory that it holds.
pub fn Untangling.bytes(self) -> Size {
  @tangle.bytes() + 2 * (@to_look_at.size + @to_search.size) + @is_pending.size
}

// Makes one shortening at most, and returns the work that it did.
pub fn Untangling.step(edit self) -> Size {
  claim @tangle.crossing_count <= old @tangle.crossing_count

  if @to_look_at.pop() is some(entry) { return work_per_look + @look_at(entry) }
  if @to_search.pop() is some(entry) { return work_per_look + @search_from(entry) }

  @has_changed = false
  for entry in @tangle.entries() { @add_search(entry) }

  work_per_look + @tangle.bytes()
}

fn Untangling.look_at(edit self, entry: End) -> Size {
  if not @tangle.has_entry(entry) { return 0 }
  run = routes.needless_run(@tangle, entry) else return 0
  @shorten(run, [])
}

fn Untangling.search_from(edit self, entry: End) -> Size {
  if not replace(edit @is_pending[entry], false) or not @tangle.has_entry(entry) { return 0 }
  run = routes.run_through(@tangle, entry)
  for other in run { @set_pending(other, false) }

  var visits: Size = run.size
  route = routes.shorter_route(@tangle, run, edit visits)
  work = work_per_run + work_per_visit * visits
  if route is some(shorter) { work + @shorten(run, shorter) } else { work }
}

fn Untangling.shorten(edit self, run: [End], route: [End]) -> Size {
  change = @tangle.shorten(run, route)
  @has_changed = true
  for end in change.relinked {
    for quarters in 0..4 {
      entry = End(turned(end, quarters))
      if not @tangle.has_entry(entry) { continue }
      @add_search(entry)
      if quarters % 2 == 0 { @to_look_at.push(entry) }
    }
  }

  work_per_run + work_per_renamed_end * change.visits
}

fn Untangling.add_search(edit self, entry: End) {
  if @is_pending.get(entry) != true { @to_search.push(entry) }
  @set_pending(entry, true)
}

fn Untangling.set_pending(edit self, entry: End, is_pending: Bool) {
  @is_pending.grow_to(entry + 1, false)
  @is_pending[entry] = is_pending
}
