// Divides the server's memory. The shares leave a sixteenth of it for the program itself, the
// request that's being parsed, the slice by which a job can outgrow its seat, and the side by which
// a comparison can overfill its seat or the handles' share. Replies aren't counted.

// With any less, clients still get what they would with this much, so the shares don't fit.
const least_total = 256 << 20

pub data Budget { total: Size }

// After its first slice, a job needs a seat for its size, so that hundreds of slow ones can't all
// grow at once. Each seat is one part in `parts` of the total.
pub table Seat | count: Int | parts: Int {
  small        | 960        | 16_384
  medium       | 32         | 1_024
  large        | 3          | 8
}

// Slow jobs can hold those seats for hours. So the lanes have seats of their own, where no job
// stays for more than `max_work`, and a quick job only waits for others that are about as quick.
// An irregular diagram's work is often overestimated, so `quick` gives the benefit of the doubt. A
// job that looks too slow even for that is tried in `doubtful`, since its terms may all cancel.
// It stays small if they do, so that lane has little memory, and a slow job soon outgrows it.
pub table Lane | max_estimate: Size? | max_work: Size | count: Int | parts: Int {
  quickest     | 32 << 20            | 32 << 20       | 16         | 2_048
  quicker      | 256 << 20           | 256 << 20      | 8          | 1_024
  quick        | 4 << 30             | 512 << 20      | 4          | 256
  doubtful     | none                | 512 << 20      | 4          | 1_024
}

// What clients hold apart from their jobs' seats.
pub table Share | least: Size | parts: Int {
  calls         | 32 << 20    | 8
  connections   | 40 << 20    | 64
  long_lines    | 8 << 20     | 64
}

pub fn Budget.for_share(self, share: Share) -> Size { max(share.least, @total / share.parts) }

// The least shares take more of a small server, which has one large seat fewer to make room.
pub fn Budget.seat_count(self, seat: Seat) -> Int {
  if seat is :large and @total < 1 << 30 { seat.count - 1 } else { seat.count }
}

// Half of this is kept for one paused job, so it has to be twice the largest seat.
pub fn Budget.for_handles(self) -> Size { @total / 4 }

pub fn Budget.for_seat(self, seat: Seat) -> Size { @total / seat.parts }

pub fn Budget.for_lane(self, lane: Lane) -> Size { @total / lane.parts }

// A comparison may overfill the largest seat, by the plan or the result of the side that's at rest.
pub fn Budget.seat_for(self, bytes: Size) -> Seat {
  Seat.all.first_where(seat => bytes <= @for_seat(seat)) else :large
}

test "the shares for jobs add up to three quarters" {
  budget = Budget { total: 1 << 30 }
  seats = Seat.all.sum(seat => seat.count * budget.for_seat(seat))
  lanes = Lane.all.sum(lane => lane.count * budget.for_lane(lane))
  expect seats + lanes + budget.for_handles() == 3 << 28
}

test "all the shares fit, with a sixteenth to spare" (extra_mb: u16) {
  budget = Budget { total: least_total + (Int(extra_mb) << 20) }
  seats = Seat.all.sum(seat => budget.seat_count(seat) * budget.for_seat(seat))
  lanes = Lane.all.sum(lane => lane.count * budget.for_lane(lane))
  clients = Share.all.sum(share => budget.for_share(share))
  expect seats + lanes + budget.for_handles() + clients <= budget.total / 16 * 15
}
