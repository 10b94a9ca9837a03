// Everywhere that a call can wait for its turn. Two calls share a queue exactly when they name the
// same value, and in each queue the connections take turns.
import cores
import server/slots
import ./memory { Budget, Lane, Seat }
import ./protocol { max_line_size }
import ./room { Bulk }
import ./stints { Stint }

// A call holds a place in one of these for a whole stage of its work. They're listed in the order
// in which it comes to them.
pub type Queue =
  | long_line                       // to read a line that a connection's own memory can't hold
  | door(Bulk)                      // to be the next that's let into the room
  | handle(Str)                     // to resume that handle
  | stint(Stint, size_class: Size)  // to simplify for a while
  | lane(Lane)                      // to calculate for a while, if the job may be quick
  | no_seat                         // to calculate without a seat, as the largest paused job may
  | seat(Seat)                      // to calculate for as long as it takes

const memory_per_long_line = 2 * max_line_size

pub fn Queue.places(self, memory: Budget) -> Int {
  match self {
    :long_line => memory.for_share(:long_lines) / memory_per_long_line
    :door(_) | :handle(_) | :no_seat => 1
    :stint(_, _) => cores.count()
    :lane(lane) => lane.count
    :seat(seat) => memory.seat_count(seat)
  }
}

// Returns none, without running `inside`, if no place comes free in time or the call is canceled.
pub fn Queue.run<R, E>(self, memory: Budget, max_wait: Duration, inside: fn() -> R fails E) -> R?
    fails E {
  places = @places(memory)
  slots.run_when_free("{self}", () => places, max_wait, inside)
}

// A call waits in one of these for each slice that it runs on a helper thread. Each has a place for
// every core, so the slices in one never wait for those in another.
pub type SliceQueue =
  | prompt         // the first slice of a light request or a resume, or writing out a small result
  | heavy_request  // the first slice of a heavy request, which takes milliseconds to check
  | large_result   // writing out any other result
  | first_stint    // simplifying, in a job's first stint
  | later_stint    // simplifying, in any other
  | in_lane        // calculating in a lane
  | slow           // calculating in a seat, or without one

// Returns none if the turn doesn't come in time, or the call is canceled.
pub fn SliceQueue.compute<R: Copy + Owned, E: Copy>(
  self,
  max_wait: Duration,
  work: pure fn() -> R fails E,
) -> R? fails E {
  threads = cores.count()
  try slots.run_when_free("{self} slice", () => threads, max_wait, () => cores.compute(work))
}
