// How long simplifying will take can't be foreseen, so it's done in ever longer stints. A job only
// waits for others of about its size that have had as few, and keeps no calculation out of a lane.
import ./attempt { Attempt }
import ./queues { Queue, SliceQueue }

// A stint ends after `max_work`, and its slices wait in `queue`.
pub table Stint | max_work: Size? | queue: SliceQueue | slice_work: Size {
  glance        | 256 << 10       | :first_stint      | 256 << 10
  brief         | 1 << 20         | :later_stint      | 1 << 20
  medium        | 4 << 20         | :later_stint      | 1 << 20
  long          | 16 << 20        | :later_stint      | 1 << 20
  last          | none            | :later_stint      | 1 << 20
}

// A stint lasts this much longer for each crossing that it removes, so a huge diagram that's
// quickly coming undone needs only the first.
const work_per_removed_crossing = 2 << 10

pub fn simplify(edit attempt: Attempt) {
  claim attempt.work.continues(old attempt.work)
  claim attempt.keeps_furthest_of(old attempt)

  limits = attempt.limits
  for stint in Stint.all {
    if not attempt.work.is_simplifying() or not attempt.can_go_on() { return }
    queue = Queue.stint(stint, size_class: attempt.work.crossings().bit_width())
    _ = queue.run(limits.memory, limits.time_left(), () => run_stint(edit attempt, stint))
  }
}

fn run_stint(edit attempt: Attempt, stint: Stint) {
  claim attempt.work.continues(old attempt.work)
  claim attempt.keeps_furthest_of(old attempt)

  (work_before, crossings_before) = (attempt.work.work_done(), attempt.work.crossings())
  while attempt.work.is_simplifying() and attempt.can_go_on() {
    spent = attempt.work.work_done() - work_before
    earned = work_per_removed_crossing * (crossings_before - attempt.work.crossings())
    if stint.max_work is some(most) and spent >= most + earned { return }
    if not attempt.run_slice(stint.queue, stint.slice_work) { return }
  }
}
