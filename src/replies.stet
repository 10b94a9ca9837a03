// Puts the outcome of a job into the words of the protocol.
import ./handles { Entry, Listing }
import ./job { BadDiagram, Job }
import ./jones { Jones }
import ./naming { SmallKnot }
import ./pipeline { Pipeline }
import ./simplification
import ./protocol {
  CallId, Compared, Done, Listed, ListedHandle, Paused, Reason, Refusal, Reply, Untangled,
}

pub fn finished(id: CallId, work: Job) -> Reply {
  claim result is :done(_) | :compared(_) | :simplified(_)

  claim if work is :jones(only) {
    result is :done(reply)
      and reply.id == id
      and only.jones() is some(polynomial)
      and reports(reply, polynomial)
  }

  claim if result is :done(reply) { is_rightly_named(reply) }

  claim if work is :compare(left, right) {
    result is :compared(reply)
      and reply.id == id
      and left.jones() is some(first)
      and reply.left == jones.spelled(first.terms)
      and right.jones() is some(second)
      and reply.right == jones.spelled(second.terms)
  }

  // Polynomials can tell two knots apart, but equal ones prove nothing.
  claim if work is :compare(left, right) {
    result is :compared(reply)
      and (reply.verdict is :inconclusive) == (left.jones() == right.jones())
  }

  claim if work is :simplify(only) {
    result is :simplified(reply)
      and reply.id == id
      and only.simplification?.simplified() is some(simplified)
      and reply.crossings == simplified.crossings
      and reply.circles == simplified.circles
      and reply.components == simplified.components
      and reply.crossings.size == only.crossings()
  }

  match work {
    :jones(only) => :done(describe(id, only))
    :compare(left, right) => :compared(compare(id, polynomial_of(left), polynomial_of(right)))
    :simplify(only) => :simplified(untangled(id, only))
  }
}

// The text and the list both have every term, with every digit of its coefficient.
pub spec fn reports(reply: Done, polynomial: Jones) -> Bool {
  reply.jones == jones.spelled(polynomial.terms)
    and reply.terms.size == polynomial.terms.size
    and every at, term in polynomial.terms {
      identical(reply.terms[at].0, F64(term.half_powers) / 2.0)
        and reply.terms[at].1 == signed_decimal(term.coefficient.value())
    }
}

// It has a name exactly when it was simplified, and its other fields leave only that knot.
pub spec fn is_rightly_named(reply: Done) -> Bool {
  left = reply.crossings_left else return reply.knot is none
  (reply.knot is none or any knot: SmallKnot { reply.knot == knot.label })
    and every knot: SmallKnot {
      (reply.knot == knot.label) == knot.fits(reply.jones, reply.components, left)
    }
}

fn describe(id: CallId, work: Pipeline) -> Done {
  polynomial = polynomial_of(work)
  calculation = work.calculation else panic("it has a polynomial")
  (text, left) = (polynomial.text(), work.simplification?.crossing_count())
  Done {
    id,
    jones: text,
    // A half is exact as a float.
    terms: polynomial.terms.map(term => (F64(term.half_powers) / 2.0, term.coefficient.decimal())),
    components: calculation.components,
    twists_removed: work.twists_removed(),
    crossings_left: left,
    knot: knot_name(text, calculation.components, left),
  }
}

fn knot_name(polynomial: Str, components: Size, crossings_left: Size?) -> Text? {
  (try naming.identify(polynomial, components, try crossings_left)).label
}

// However two runs that simplify first were paused and resumed, they get the same name, or none.
pub proof fn pauses_never_change_the_name(id: CallId, first: Pipeline, second: Pipeline) {
  require first.simplification is some(one)
    and second.simplification is some(other)
    and identical(one.diagram, other.diagram)
  require first.jones() is not none, second.jones() is not none

  claim if describe(id, first) returns whole {
    if describe(id, second) returns resumed { whole.knot == resumed.knot }
  }

  pipeline.pauses_never_change_the_result(first, second)
  if first.simplification is some(one) and second.simplification is some(other) {
    simplification.pauses_never_change_the_result(one, other)
  }
}

fn compare(id: CallId, left: Jones, right: Jones) -> Compared {
  verdict: protocol.Verdict = if left == right { :inconclusive } else { :different }
  Compared { id, verdict, message: verdict.meaning, left: left.text(), right: right.text() }
}

fn polynomial_of(work: Pipeline) -> Jones {
  work.jones() else panic("the calculation has finished")
}

fn untangled(id: CallId, work: Pipeline) -> Untangled {
  simplified = work.simplification?.simplified() else panic("the simplification has finished")
  Untangled {
    id,
    crossings: simplified.crossings,
    circles: simplified.circles,
    components: simplified.components,
  }
}

// `saved` is what the handle holds, which is behind the furthest point that this call reached if
// there was no room for that.
pub fn paused(id: CallId, handle: Str, saved: Job, furthest_steps: Size) -> Reply {
  claim result is :paused(reply)
    and reply.handle == handle
    and reply.progress_saved == (saved.steps_taken() >= furthest_steps)

  :paused(Paused {
    id,
    handle,
    crossings_done: saved.crossings_done(),
    crossings_total: saved.crossings(),
    progress_saved: saved.steps() >= furthest_steps,
    simplifying: simplifying_field(saved),
  })
}

fn simplifying_field(work: Job) -> Bool? {
  if work.is_simplifying() { true } else { none }
}

pub fn listed(id: CallId, listing: Listing) -> Reply {
  :listed(Listed {
    id,
    count: listing.count,
    handles: listing.largest.map(((handle, entry)) => listed_handle(handle, entry)),
  })
}

fn listed_handle(handle: Str, entry: Entry) -> ListedHandle {
  (first_id, bytes) = (entry.first_id, entry.bytes())
  snapshot = entry.snapshot else return ListedHandle { handle, first_id, state: :too_large, bytes }
  work = snapshot.job.value
  if work.is_finished() {
    return ListedHandle { handle, first_id, state: :finished, bytes }
  }

  ListedHandle {
    handle,
    first_id,
    state: :paused,
    bytes,
    crossings_done: work.crossings_done(),
    crossings_total: work.crossings(),
    simplifying: simplifying_field(work),
  }
}

pub fn bad_diagram(id: CallId, bad: BadDiagram) -> Reply {
  claim result is :refused(refusal) and refusal.reason is not :busy

  (reason, problem) = match bad.flaw {
    :loose_strand(label) => (Reason.loose_strand, "strand {label} has only one end")
    :overused_label(label) => (Reason.overused_label, "strand {label} has more than two ends")
    :conflicting_directions(label) =>
      (Reason.conflicting_directions, "strand {label} runs both ways")
    :not_planar => (Reason.not_planar, "the diagram can't be drawn in the plane")
  }

  refused(id, reason, "{bad.field}: {problem}")
}

pub fn refused(id: CallId?, reason: Reason, message: Str) -> Reply {
  :refused(Refusal { id, reason, message })
}
