// The work that one question needs: a calculation for each of its diagrams.
import ./calculation { Calculation }
import ./diagram { Crossing, Flaw }
import ./forecast

pub type Job = jones(Calculation) | compare(left: Calculation, right: Calculation)

// `field` is the name that the request gave the diagram.
pub data BadDiagram { field: Text, flaw: Flaw }

pub fn for_jones(crossings: [Crossing], circles: Size? = none) -> Job fails BadDiagram {
  claim if succeeds {
    result is :jones(only) and only.diagram.has_code(crossings, circles)
  }

  :jones(start("crossings", crossings, circles))
}

pub fn for_compare(
  left: [Crossing],
  right: [Crossing],
  left_circles: Size? = none,
  right_circles: Size? = none,
) -> Job fails BadDiagram {
  claim if succeeds {
    result is :compare(first, second)
      and first.diagram.has_code(left, left_circles)
      and second.diagram.has_code(right, right_circles)
  }

  :compare(start("left", left, left_circles), start("right", right, right_circles))
}

fn start(field: Str, crossings: [Crossing], circles: Size?) -> Calculation fails BadDiagram {
  calculation.start(diagram.read(crossings, circles) catch flaw { fail BadDiagram { field, flaw } })
}

pub spec fn Job.calculations(self) -> [Calculation] {
  match self {
    :jones(only) => [only]
    :compare(left, right) => [left, right]
  }
}

pub spec fn Job.steps_taken(self) -> Int { @calculations().sum(part => part.steps) }

// It's still the same question about the same diagrams, and no calculation has gone backward.
pub spec fn Job.continues(self, before: Job) -> Bool {
  @calculations().size == before.calculations().size and every at, part in before.calculations() {
    @calculations()[at].has_same_start(part) and @calculations()[at].steps >= part.steps
  }
}

pub spec fn Job.has_always_fit(self, limit: Int) -> Bool {
  every part in @calculations() { part.has_always_fit(limit) }
}

pub fn Job.is_finished(self) -> Bool {
  claim result == every part in @calculations() { part.is_finished() }

  match self {
    :jones(only) => only.is_finished()
    :compare(left, right) => left.is_finished() and right.is_finished()
  }
}

pub fn Job.advanced(self, work: Size) -> Job {
  claim result.continues(self)
  claim @is_finished() or work == 0 or result.steps_taken() > @steps_taken()

  match self {
    :jones(only) => :jones(only.advanced(work))
    :compare(left, right) => {
      // Two trivial diagrams finish in one call, and two slow ones never take up memory together.
      next = left.advanced(work)
      :compare(next, if next.is_finished() { right.advanced(work) } else { right })
    }
  }
}

// `later` has to be a later stage of this job.
pub fn Job.caught_up_with(self, later: Job) -> Job {
  claim result.continues(self) and result.steps_taken() == later.steps_taken()

  match (self, later) {
    (:jones(only), :jones(later_only)) => :jones(only.caught_up_with(later_only))
    (:compare(left, right), :compare(later_left, later_right)) =>
      :compare(left.caught_up_with(later_left), right.caught_up_with(later_right))
    else => panic("it's the same job")
  }
}

pub fn Job.steps(self) -> Size {
  claim result == @steps_taken()

  @total(calculation => calculation.steps)
}

pub fn Job.bytes(self) -> Size {
  claim if self is :jones(only) { result == only.bytes() }
  claim if self is :compare(left, right) { result == left.bytes() + right.bytes() }

  @total(calculation => calculation.bytes())
}

// The most that any one of its calculations has held.
pub fn Job.peak_bytes(self) -> Size {
  match self {
    :jones(only) => only.peak_bytes
    :compare(left, right) => max(left.peak_bytes, right.peak_bytes)
  }
}

pub fn Job.work_done(self) -> Size { @total(calculation => calculation.sweep.work) }

// This is only an estimate.
pub fn Job.work_left(self) -> F64 {
  match self {
    :jones(only) => work_left_in(only)
    :compare(left, right) => work_left_in(left) + work_left_in(right)
  }
}

fn work_left_in(calculation: Calculation) -> F64 {
  forecast.work_left(calculation.plan.value, calculation.sweep.moves_done)
}

pub fn Job.crossings_done(self) -> Size { @total(calculation => calculation.sweep.moves_done) }

// Leaves out the twists that were removed.
pub fn Job.crossings(self) -> Size { @total(calculation => calculation.plan.moves.size) }

fn Job.total(self, measure: fn(Calculation) -> Size) -> Size {
  match self {
    :jones(only) => measure(only)
    :compare(left, right) => measure(left) + measure(right)
  }
}
