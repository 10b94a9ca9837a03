// One diagram's simplification, as a value that can be advanced a little at a time and put aside.
import ./diagram { Crossing, Diagram }
import ./twists
import ./untangling { Untangling }

// Writing out the result and checking it, in the bytes that a sweep would read in that time.
const work_per_crossing_left = 500

// `diagram` is the one that was sent, without its twists.
pub type Simplification {
  pub readonly diagram: ProofOnly<Diagram>,
  progress: Frozen<Progress>,
  pub readonly steps: Size,
  pub readonly peak_bytes: Size,
  pub readonly twists_removed: Size,
}
  // Pauses leave no trace: it's always just where an uninterrupted run would be after as many
  // steps.
  claim identical(@progress.value, uninterrupted(@diagram, @steps))
  claim @peak_bytes == peak_of(@diagram, @steps)
  claim @progress.value.crossing_count() <= @diagram.signs.size

data Progress { stage: Stage, components: Size, work: Size = 0 }
type Stage = untangling(Untangling) | finished(Simplified)

pub data Simplified { crossings: List<Crossing>, circles: Size, components: Size }

spec fn uninterrupted(diagram: Diagram, steps: Int) -> Progress {
  if steps <= 0 { first_progress(diagram) } else { stepped(uninterrupted(diagram, steps - 1)) }
}

// The most memory that it has held after any step, and not just those where it paused.
spec fn peak_of(diagram: Diagram, steps: Int) -> Int {
  bytes = uninterrupted(diagram, steps).bytes()
  if steps <= 0 { bytes } else { max(peak_of(diagram, steps - 1), bytes) }
}

pub fn start(diagram: Diagram) -> Simplification {
  proved require diagram.is_directed()

  claim identical(result.diagram, twists.remove_all(diagram)) and not result.is_finished()
  claim result.diagram.signs.size <= diagram.signs.size

  simpler = twists.remove_all(diagram)
  progress = first_progress(simpler)
  Simplification {
    diagram: proof_only(simpler),
    steps: 0,
    peak_bytes: progress.bytes(),
    twists_removed: diagram.crossing_count() - simpler.crossing_count(),
    progress: Frozen.of(progress),
  }
}

fn first_progress(diagram: Diagram) -> Progress {
  Progress { stage: :untangling(untangling.start(diagram)), components: diagram.components }
}

fn stepped(take progress: Progress) -> Progress {
  claim result.crossing_count() <= (old progress).crossing_count()

  :untangling(state) = edit progress.stage else return progress
  if state.is_finished() {
    progress.work += work_per_crossing_left * state.tangle.crossing_count
    progress.stage = :finished(checked_result(state, progress.components))
  } else {
    progress.work += state.step()
  }

  progress
}

// A run that's all over or all under may be laid anywhere without changing the link, so long as the
// result can be drawn. Reading it back checks that.
fn checked_result(state: Untangling, components: Size) -> Simplified {
  claim result.crossings.size == state.tangle.crossing_count

  simplified = Simplified {
    crossings: state.tangle.code(),
    circles: state.tangle.circles,
    components,
  }

  if simplified.diagram().components != components
      or simplified.crossings.size != state.tangle.crossing_count {
    panic("no component or crossing is lost")
  }

  simplified
}

pub fn Simplified.diagram(self) -> Diagram {
  claim result.has_code(@crossings, @circles)

  diagram.read(@crossings, @circles) catch flaw { panic("a simplified diagram is flawed: {flaw}") }
}

fn Progress.crossing_count(self) -> Size {
  match @stage {
    :untangling(state) => state.tangle.crossing_count
    :finished(simplified) => simplified.crossings.size
  }
}

fn Progress.bytes(self) -> Size {
  1_024 + match @stage {
    :untangling(state) => state.bytes()
    :finished(simplified) => 32 * simplified.crossings.size
  }
}

pub fn Simplification.is_finished(self) -> Bool { @progress.stage is :finished(_) }

// Returns none until it has finished.
pub fn Simplification.simplified(self) -> Simplified? {
  if @progress.stage is :finished(simplified) { simplified } else { none }
}

// Returns the number of crossings that remain.
pub fn Simplification.crossing_count(self) -> Size { @progress.value.crossing_count() }

pub fn Simplification.work_done(self) -> Size { @progress.work }

// Estimates the memory that it holds, allowing for its handle.
pub fn Simplification.bytes(self) -> Size { @progress.value.bytes() }

pub spec fn Simplification.has_always_fit(self, limit: Int) -> Bool {
  peak_of(@diagram, @steps) <= limit
}

// Takes steps until they've done this much work, or there are none left.
pub fn Simplification.advanced(self, work: Size) -> Simplification {
  claim identical(result.diagram, @diagram) and result.steps >= @steps
  claim @is_finished() or work == 0 or result.steps > @steps
  claim result.crossing_count() <= @crossing_count()

  var progress = copy @progress.value, steps = @steps, peak_bytes = @peak_bytes
  while progress.stage is :untangling(_) and progress.work - @progress.work < work {
    // The progress is on the uninterrupted run's path, and each pass takes that run's next step.
    invariant identical(progress, uninterrupted(@diagram, steps))

    progress = stepped(progress)
    steps += 1
    peak_bytes = max(peak_bytes, progress.bytes())
  }

  Simplification { ..self, progress: Frozen.of(progress), steps, peak_bytes }
}

// However two runs of a simplification were paused and resumed, they end with the same labels.
pub proof fn pauses_never_change_the_result(first: Simplification, second: Simplification) {
  require identical(first.diagram, second.diagram), first.is_finished(), second.is_finished()

  claim first.simplified() == second.simplified()

  stays_finished(first.diagram, min(first.steps, second.steps), max(first.steps, second.steps))
}

// If one run gets to its end within a limit, no other run ever goes over it.
pub proof fn pauses_never_make_it_too_large(
  whole: Simplification,
  other: Simplification,
  limit: Int,
) {
  require identical(whole.diagram, other.diagram), whole.is_finished(), whole.has_always_fit(limit)

  claim other.has_always_fit(limit)

  peak_is_final(whole.diagram, whole.steps, other.steps)
}

proof fn peak_is_final(diagram: Diagram, last: Int, steps: Int) {
  require 0 <= last, 0 <= steps, uninterrupted(diagram, last).stage is :finished(_)

  claim peak_of(diagram, steps) <= peak_of(diagram, last)

  if steps > last {
    stays_finished(diagram, last, steps)
    peak_is_final(diagram, last, steps - 1)
  }
}

proof fn stays_finished(diagram: Diagram, steps: Int, later: Int) {
  require 0 <= steps <= later, uninterrupted(diagram, steps).stage is :finished(_)

  claim identical(uninterrupted(diagram, later), uninterrupted(diagram, steps))

  if later > steps { stays_finished(diagram, steps, later - 1) }
}
