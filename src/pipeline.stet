// The work on one diagram: simplifying it, calculating its polynomial, or one and then the other.
import ./calculation { Calculation }
import ./diagram { Diagram }
import ./forecast
import ./jones { Jones }
import ./simplification { Simplification }

pub table Goal             | simplifies: Bool | calculates: Bool {
  polynomial               | false            | true
  simplified_diagram       | true             | false
  polynomial_of_simplified | true             | true
}

pub type Pipeline {
  pub readonly goal: Goal,
  pub readonly simplification: Simplification?,
  pub readonly calculation: Calculation?,
}
  claim (@simplification is not none) == @goal.simplifies
  claim (@calculation is not none) == (@goal.calculates and @simplification?.is_finished() != false)
  // It calculates from the very diagram that simplifying gave.
  claim if @simplification is some(first) and @calculation is some(second) {
    first.simplified() is some(simplified)
      and identical(second.diagram, simplified.diagram())
      and second.diagram.has_code(simplified.crossings, simplified.circles)
  }

pub fn start(diagram: Diagram, goal: Goal) -> Pipeline {
  proved require diagram.is_directed()

  claim result.goal == goal
  claim if goal.simplifies { result.crossings() <= diagram.signs.size }
  claim if goal is :polynomial {
    result.calculation is some(only) and identical(only.diagram, diagram)
  }

  if goal.simplifies {
    Pipeline { goal, simplification: simplification.start(diagram), calculation: none }
  } else {
    Pipeline { goal, simplification: none, calculation: calculation.start(diagram) }
  }
}

pub spec fn Pipeline.steps_taken(self) -> Int {
  (@simplification?.steps else 0) + (@calculation?.steps else 0)
}

// It has the same goal, has gone no further back, and has the same calculation if it had one.
pub spec fn Pipeline.continues(self, before: Pipeline) -> Bool {
  @goal == before.goal
    and @steps_taken() >= before.steps_taken()
    and @crossings() <= before.crossings()
    and if before.calculation is some(earlier) {
      @calculation is some(later) and later.has_same_start(earlier) and later.steps >= earlier.steps
    }
}

// The same, but it may have gone back.
pub spec fn Pipeline.keeps_plan_of(self, before: Pipeline) -> Bool {
  @goal == before.goal
    and @crossings() <= before.crossings()
    and if before.calculation is some(earlier) {
      @calculation is some(later) and later.has_same_start(earlier)
    }
}

pub spec fn Pipeline.has_always_fit(self, limit: Int) -> Bool {
  (if @simplification is some(first) { first.has_always_fit(limit) })
    and if @calculation is some(second) {
      second.has_always_fit(limit - (@simplification?.bytes() else 0))
    }
}

pub fn Pipeline.is_simplifying(self) -> Bool { @simplification?.is_finished() == false }

pub fn Pipeline.is_finished(self) -> Bool {
  not @is_simplifying() and @calculation?.is_finished() != false
}

// Stops at the end of simplifying, where it first becomes known how much work is left.
pub fn Pipeline.advanced(self, work: Size) -> Pipeline {
  claim result.continues(self)
  claim @is_finished() or work == 0 or result.steps_taken() > @steps_taken()

  if @is_simplifying() { return @simplified_further(work) }
  Pipeline { ..self, calculation: @calculation?.advanced(work) }
}

// Does nothing unless it's simplifying.
pub fn Pipeline.simplified_further(self, work: Size) -> Pipeline {
  claim result.continues(self)
  claim not @is_simplifying() or work == 0 or result.steps_taken() > @steps_taken()

  if not @is_simplifying() { return self }
  next = @simplification?.advanced(work)
  if @goal.calculates and next?.simplified() is some(simplified) {
    return Pipeline {
      ..self,
      simplification: next,
      calculation: calculation.start(simplified.diagram()),
    }
  }

  Pipeline { ..self, simplification: next }
}

// Undoes any calculating, but keeps the simplifying.
pub fn Pipeline.restarted(self) -> Pipeline {
  claim @continues(result) and result.keeps_plan_of(self)

  Pipeline { ..self, calculation: @calculation?.restarted() }
}

// `later` has to be a later stage of this pipeline. A simplification doesn't keep the diagram that
// it began with, so less can be checked of that than of a calculation.
pub fn Pipeline.caught_up_with(self, later: Pipeline) -> Pipeline {
  claim result.continues(self) and result.steps_taken() == later.steps_taken()

  if later.goal != @goal or later.steps() < @steps() or later.crossings() > @crossings() {
    panic("it's a later stage of the same pipeline")
  }

  own = @calculation else return later
  if later.simplification?.steps != @simplification?.steps {
    panic("it was simplified the same way")
  }

  Pipeline {
    ..self,
    calculation: own.caught_up_with(later.calculation else panic("it has begun calculating")),
  }
}

// Returns none until it has been calculated.
pub fn Pipeline.jones(self) -> Jones? { (try @calculation).jones() }

// Simplifying takes the twists off first, so it's the one that knows how many were sent.
pub fn Pipeline.twists_removed(self) -> Size {
  @simplification?.twists_removed else @calculation?.twists_removed else 0
}

pub fn Pipeline.steps(self) -> Size {
  claim result == @steps_taken()

  (@simplification?.steps else 0) + (@calculation?.steps else 0)
}

pub fn Pipeline.bytes(self) -> Size {
  (@simplification?.bytes() else 0) + (@calculation?.bytes() else 0)
}

// A calculation is held along with the simplified diagram that it began from.
pub fn Pipeline.peak_bytes(self) -> Size {
  max(
    @simplification?.peak_bytes else 0,
    (@simplification?.bytes() else 0) + (@calculation?.peak_bytes else 0),
  )
}

pub fn Pipeline.work_done(self) -> Size {
  (@simplification?.work_done() else 0) + (@calculation?.sweep.work else 0)
}

// This is only an estimate. It leaves out simplifying, which can't be foreseen and is mostly quick.
pub fn Pipeline.work_left(self) -> F64 {
  current = @calculation else return 0.0
  forecast.work_left(current.plan.value, current.sweep.moves_done)
}

pub fn Pipeline.crossings_done(self) -> Size { @calculation?.sweep.moves_done else 0 }

// Leaves out the crossings that have been removed.
pub fn Pipeline.crossings(self) -> Size {
  @simplification?.crossing_count() else @calculation?.plan.moves.size else 0
}

// However two runs that simplify first were paused and resumed, they end with the same polynomial.
pub proof fn pauses_never_change_the_result(first: Pipeline, second: Pipeline) {
  require first.simplification is some(one)
    and second.simplification is some(other)
    and identical(one.diagram, other.diagram)
  require first.jones() is not none, second.jones() is not none

  claim first.jones() == second.jones()

  if first.simplification is some(one) and second.simplification is some(other) {
    simplification.pauses_never_change_the_result(one, other)
  }

  if first.calculation is some(own)
      and first.jones() is some(left)
      and second.jones() is some(right) {
    jones.is_unique(left, right, own.diagram)
  }
}
