// Answers one call. Its work runs on helper threads, a slice at a time, so that calls take turns.
import cores
import server/slots
import ./job { BadDiagram, Job }
import ./protocol { Reply, Request }
import ./replies

// How much a slice does, in the bytes that its steps read. A megabyte takes a few milliseconds.
const first_slice_work = 128 << 10
const slice_work = 4 << 20

// A call's first and last slices have a line of their own. A trivial diagram needs no others, so it
// never waits behind the slices of slow ones.
type Line = quick | slow

// The connection has ended, so there's nobody to reply to.
pub data Canceled {}

pub fn answer(request: Request) -> Reply fails Canceled {
  var work = in_turn(
    :quick,
    () => job_for(request).advanced(first_slice_work),
  ) catch BadDiagram(bad) {
    return replies.bad_diagram(request.id(), bad)
  }

  while not work.is_finished() { work = in_turn(:slow, () => work.advanced(slice_work)) }

  in_turn(:quick, () => replies.finished(request.id(), work))
}

fn job_for(request: Request) -> Job fails BadDiagram {
  match request {
    :jones(call) => job.for_jones(call.crossings)
    :compare(call) => job.for_compare(call.left, call.right)
  }
}

fn in_turn<R: Copy + Owned, E: Copy>(line: Line, slice: pure fn() -> R fails E) -> R
    fails E | Canceled {
  threads = cores.count()
  slots.run_when_free(
    line.name,
    () => threads,
    forever,
    () => cores.compute(slice) else fail Canceled {},
  ) else fail Canceled {}
}
