// Runs a job in the lanes. None can stay there for long, so quick jobs overtake slow ones.
import ./attempt { Attempt }
import ./job { Job }
import ./memory { Budget, Lane }
import ./places { Place }

// Runs the job in each lane that suits it, from the quickest.
pub fn run_in_lanes(edit attempt: Attempt, fallback: Job) {
  proved require attempt.work.continues(fallback)

  claim attempt.work.continues(fallback)
  claim attempt.keeps_furthest_of(old attempt)

  work_before = attempt.work.work_done()
  for lane in lanes_for(attempt.work, attempt.is_known_slow, attempt.limits.memory) {
    invariant attempt.keeps_furthest_of(old attempt)

    Place.lane(lane).enter_or_park(edit attempt, fallback)
    if lane is :doubtful and has_outgrown(attempt, lane, work_before) {
      attempt.is_known_slow = true
    }

    if not attempt.can_go_on() { return }
  }
}

fn lanes_for(work: Job, is_known_slow: Bool, memory: Budget) -> List<Lane> {
  work_left = work.work_left()
  var lanes = Lane.all.filter(lane => lane.max_estimate is some(most) and work_left <= F64(most))
  if lanes.is_empty() and not is_known_slow { lanes.push(:doubtful) }
  lanes.filter(lane => work.bytes() <= memory.for_lane(lane))
}

// Also stops if the job proves too slow or too large for the lane.
pub fn run_in_lane(edit attempt: Attempt, lane: Lane) {
  claim attempt.work.continues(old attempt.work)
  claim attempt.keeps_furthest_of(old attempt)

  work_before = attempt.work.work_done()
  while attempt.can_go_on() and not has_outgrown(attempt, lane, work_before) {
    if not attempt.run_slice(:in_lane, attempt.limits.memory.for_lane(lane)) { return }
  }
}

// `work_before` is what the job had done when it entered the lane.
fn has_outgrown(attempt: Attempt, lane: Lane, work_before: Size) -> Bool {
  attempt.work.bytes() > attempt.limits.memory.for_lane(lane)
    or attempt.work.work_done() - work_before >= lane.max_work
}
