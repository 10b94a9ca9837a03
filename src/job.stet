// The work that one question needs: a pipeline for each of its diagrams.
import ./diagram { Crossing, Flaw }
import ./pipeline { Goal, Pipeline }

pub type Job = jones(Pipeline) | compare(left: Pipeline, right: Pipeline) | simplify(Pipeline)

// `field` is the name that the request gave the diagram.
pub data BadDiagram { field: Text, flaw: Flaw }

pub fn for_jones(crossings: [Crossing], circles: Size? = none, simplify: Bool = false) -> Job
    fails BadDiagram {
  claim if succeeds and not simplify {
    result is :jones(only) and calculates_from(only, crossings, circles)
  }

  :jones(start("crossings", crossings, circles, polynomial_goal(simplify)))
}

pub fn for_compare(
  left: [Crossing],
  right: [Crossing],
  left_circles: Size? = none,
  right_circles: Size? = none,
  simplify: Bool = false,
) -> Job fails BadDiagram {
  claim if succeeds and not simplify {
    result is :compare(first, second)
      and calculates_from(first, left, left_circles)
      and calculates_from(second, right, right_circles)
  }

  :compare(
    start("left", left, left_circles, polynomial_goal(simplify)),
    start("right", right, right_circles, polynomial_goal(simplify)),
  )
}

pub fn for_simplify(crossings: [Crossing], circles: Size? = none) -> Job fails BadDiagram {
  claim if succeeds {
    result is :simplify(only) and only.crossings() <= crossings.size
  }

  :simplify(start("crossings", crossings, circles, :simplified_diagram))
}

fn polynomial_goal(simplify: Bool) -> Goal {
  if simplify { :polynomial_of_simplified } else { :polynomial }
}

fn start(field: Str, crossings: [Crossing], circles: Size?, goal: Goal) -> Pipeline
    fails BadDiagram {
  pipeline.start(
    diagram.read(crossings, circles) catch flaw { fail BadDiagram { field, flaw } },
    goal,
  )
}

pub spec fn calculates_from(part: Pipeline, crossings: [Crossing], circles: Size?) -> Bool {
  part.calculation is some(only) and only.diagram.has_code(crossings, circles)
}

pub spec fn Job.pipelines(self) -> [Pipeline] {
  match self {
    :jones(only) | :simplify(only) => [only]
    :compare(left, right) => [left, right]
  }
}

pub spec fn Job.steps_taken(self) -> Int { @pipelines().sum(part => part.steps_taken()) }

// No pipeline has gone backward, and each calculation is still about the same diagram.
pub spec fn Job.continues(self, before: Job) -> Bool {
  @pipelines().size == before.pipelines().size
    and every at, part in before.pipelines() { @pipelines()[at].continues(part) }
}

// The same, but it may have gone back.
pub spec fn Job.keeps_plans_of(self, before: Job) -> Bool {
  @pipelines().size == before.pipelines().size
    and every at, part in before.pipelines() { @pipelines()[at].keeps_plan_of(part) }
}

pub spec fn Job.has_always_fit(self, limit: Int) -> Bool {
  every part in @pipelines() { part.has_always_fit(limit) }
}

pub fn Job.is_finished(self) -> Bool {
  claim result == every part in @pipelines() { part.is_finished() }

  match self {
    :jones(only) | :simplify(only) => only.is_finished()
    :compare(left, right) => left.is_finished() and right.is_finished()
  }
}

pub fn Job.is_simplifying(self) -> Bool {
  match self {
    :jones(only) | :simplify(only) => only.is_simplifying()
    :compare(left, right) => left.is_simplifying() or right.is_simplifying()
  }
}

// Stops once every diagram has been simplified, and calculates none before that.
pub fn Job.advanced(self, work: Size) -> Job {
  claim result.continues(self)
  claim @is_finished() or work == 0 or result.steps_taken() > @steps_taken()

  match self {
    :jones(only) => :jones(only.advanced(work))
    :simplify(only) => :simplify(only.advanced(work))
    :compare(left, right) if @is_simplifying() => {
      next = left.simplified_further(work)
      :compare(next, if next.is_simplifying() { right } else { right.simplified_further(work) })
    }
    :compare(left, right) => {
      // Two trivial diagrams finish in one call, and two slow ones never take up memory together.
      next = left.advanced(work)
      :compare(next, if next.is_finished() { right.advanced(work) } else { right })
    }
  }
}

// Undoes any calculating, so that it holds little more than its diagrams.
pub fn Job.restarted(self) -> Job {
  claim @continues(result) and result.keeps_plans_of(self)

  match self {
    :jones(only) => :jones(only.restarted())
    :simplify(only) => :simplify(only.restarted())
    :compare(left, right) => :compare(left.restarted(), right.restarted())
  }
}

// `later` has to be a later stage of this job.
pub fn Job.caught_up_with(self, later: Job) -> Job {
  claim result.continues(self) and result.steps_taken() == later.steps_taken()

  match (self, later) {
    (:jones(only), :jones(later_only)) => :jones(only.caught_up_with(later_only))
    (:simplify(only), :simplify(later_only)) => :simplify(only.caught_up_with(later_only))
    (:compare(left, right), :compare(later_left, later_right)) =>
      :compare(left.caught_up_with(later_left), right.caught_up_with(later_right))
    else => panic("it's the same job")
  }
}

pub fn Job.steps(self) -> Size {
  claim result == @steps_taken()

  @total(part => part.steps())
}

pub fn Job.bytes(self) -> Size {
  claim if self is :jones(only) | :simplify(only) { result == only.bytes() }
  claim if self is :compare(left, right) { result == left.bytes() + right.bytes() }

  @total(part => part.bytes())
}

// The most that any one of its pipelines has held.
pub fn Job.peak_bytes(self) -> Size {
  match self {
    :jones(only) | :simplify(only) => only.peak_bytes()
    :compare(left, right) => max(left.peak_bytes(), right.peak_bytes())
  }
}

pub fn Job.work_done(self) -> Size { @total(part => part.work_done()) }

// This is only an estimate.
pub fn Job.work_left(self) -> F64 {
  match self {
    :jones(only) | :simplify(only) => only.work_left()
    :compare(left, right) => left.work_left() + right.work_left()
  }
}

pub fn Job.crossings_done(self) -> Size { @total(part => part.crossings_done()) }

// Leaves out the crossings that have been removed.
pub fn Job.crossings(self) -> Size { @total(part => part.crossings()) }

fn Job.total(self, measure: fn(Pipeline) -> Size) -> Size {
  match self {
    :jones(only) | :simplify(only) => measure(only)
    :compare(left, right) => measure(left) + measure(right)
  }
}
