// Divides the server's memory. The shares add up to three quarters of it, which leaves the rest for
// requests, replies and the slice by which a job can outgrow its seat.

pub data Budget { total: Size }

// After its first slice, a job needs a seat for its size, so that hundreds of slow ones can't all
// grow at once. Each seat is one part in `parts` of the total.
pub table Seat | count: Int | parts: Int {
  small        | 1_024      | 16_384
  medium       | 64         | 1_024
  large        | 3          | 8
}

pub fn Budget.for_handles(self) -> Size { @total / 4 }

pub fn Budget.for_seat(self, seat: Seat) -> Size { @total / seat.parts }

// Returns none if the job is too large for any seat.
pub fn Budget.smallest_seat(self, bytes: Size) -> Seat? {
  Seat.all.first_where(seat => bytes <= @for_seat(seat))
}

test "the shares add up to three quarters" {
  budget = Budget { total: 1 << 30 }
  expect Seat.all.sum(seat => seat.count * budget.for_seat(seat)) + budget.for_handles() == 3 << 28
}
