// Answers one call. Its work runs on helper threads, a slice at a time, so that calls take turns.
import cores
import server/slots
import ./calculation { Calculation }
import ./diagram
import ./protocol { CallId, Reply, Request }

// How much a slice does, in the bytes that its steps read. A megabyte takes a few milliseconds.
const first_slice_work = 128 << 10
const slice_work = 4 << 20

// A call's first and last slices have a line of their own. A trivial diagram needs no others, so it
// never waits behind the slices of slow ones.
type Line = quick | slow

// The connection has ended, so there's nobody to reply to.
pub data Canceled {}

pub fn answer(request: Request) -> Reply fails Canceled {
  :jones(call) = request
  var work = in_turn(:quick, () => {
    calculation.start(diagram.read(call.crossings)).advanced(first_slice_work)
  }) catch diagram.Flaw(flaw) {
    return :refused(protocol.refusal_of(call.id, flaw))
  }

  while not work.is_finished() { work = in_turn(:slow, () => work.advanced(slice_work)) }

  in_turn(:quick, () => result_of(call.id, work))
}

fn result_of(id: CallId, work: Calculation) -> Reply {
  jones = work.jones() else panic("the calculation has finished")
  :done(protocol.Done {
    id,
    jones: jones.text(),
    terms: protocol.terms_of(jones),
    components: work.components,
    twists_removed: work.twists_removed,
  })
}

fn in_turn<R: Copy + Owned, E: Copy>(line: Line, slice: pure fn() -> R fails E) -> R
    fails E | Canceled {
  threads = cores.count()
  slots.run_when_free(
    line.name,
    () => threads,
    forever,
    () => cores.compute(slice) else fail Canceled {},
  ) else fail Canceled {}
}
