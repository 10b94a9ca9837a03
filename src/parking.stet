// The work that calls have put down while they wait for a lane or a seat. Unlike a handle's, it may
// be dropped to make room, and the call then has to do it again.
import tasks
import ./job { Job }

// `deadline` is the call's.
pub data Parked { key: tasks.Notify, job: Frozen<Job>, bytes: Size, deadline: MonotonicTime }

// `all` is in order of deadline.
pub type Parking { all: List<Parked> = [], pub readonly bytes: Int = 0 }
  claim @bytes == @all.sum(parked => parked.bytes)

pub fn new() -> Parking {
  claim result.bytes == 0

  Parking {}
}

pub fn Parking.add(edit self, take parked: Parked, room: Size) {
  proved require @bytes <= room

  claim never panics
  claim @bytes <= room

  if parked.bytes > room { return }
  @bytes += parked.bytes
  @all.insert(@all.count(other => other.deadline <= parked.deadline), parked)
  @shrink_to(room)
}

// Returns none if the work has been dropped, or removed already.
pub fn Parking.remove(edit self, key: tasks.Notify) -> Frozen<Job>? {
  claim never panics
  claim @bytes <= old @bytes

  parked = @all.remove(try @all.find_where(parked => parked.key == key))
  @bytes -= parked.bytes
  parked.job
}

// Drops the work of the calls with the most time left, which are the likeliest to make it up.
pub fn Parking.shrink_to(edit self, room: Size) {
  claim never panics
  claim @bytes <= room
  claim old @bytes > room or identical(self, old self)

  while @bytes > room and @all.pop() is some(parked) { @bytes -= parked.bytes }
}
