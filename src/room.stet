// Counts the memory that open calls hold apart from their seats: their requests, their tasks and
// the start of their work.
//
// A panic in one of these methods would end the server, so they're proved not to have one.
import tasks

pub shared port Room = CallRoom {
  let_in,
  let_out,
  leave,
  is_crowded_by,
  could_stay,
  stay,
  end_stay,
}

pub type ConnectionId = Int

// `freed` is woken whenever room comes free.
pub const freed = tasks.Notify.new()

// `slow` is the part of `used` that slow calls hold.
pub type CallRoom {
  capacity: Size,
  used: Int = 0,
  slow: Size = 0,
  held: Map<ConnectionId, Size> = Map(),
}
  claim @used == @held.values().sum() and @used <= @capacity
  claim @slow <= for_slow_calls(@capacity)

pub fn new(capacity: Size) -> CallRoom { CallRoom { capacity } }

// Slow calls may stay for a day, so they only get this much. The rest keeps coming free.
fn for_slow_calls(capacity: Size) -> Size { capacity - capacity / 4 }

// Returns false if there's no room. The last eighth is kept for short requests.
pub fn CallRoom.let_in(edit self, connection: ConnectionId, bytes: Size, is_short: Bool) -> Bool {
  claim never panics
  claim result
    == (old @used + bytes <= if is_short { @capacity } else { @capacity - @capacity / 8 })
  claim @used == old @used + if result { bytes } else { 0 }

  if @used + bytes > (if is_short { @capacity } else { @capacity - @capacity / 8 }) { return false }
  @held[connection] = (@held.get(connection) else 0) + bytes
  @used += bytes
  true
}

// Does nothing if the connection has left.
pub fn CallRoom.let_out(edit self, connection: ConnectionId, bytes: Size) {
  claim never panics

  held = @held.get(connection) else return
  if bytes > held { return }
  @held[connection] = held - bytes
  @used -= bytes
  freed.wake_all()
}

// Frees all that the connection holds, even for calls that never got to start.
pub fn CallRoom.leave(edit self, connection: ConnectionId) {
  claim never panics
  claim not @held.has(connection)

  @used -= @held.swap_remove(connection) else 0
  freed.wake_all()
}

// Says whether the connection holds over a third of the room.
pub fn CallRoom.is_crowded_by(self, connection: ConnectionId) -> Bool {
  claim never panics

  (@held.get(connection) else 0) > @capacity / 3
}

// Says whether a new call would be sure of room to stay, if it turned out to be slow.
pub fn CallRoom.could_stay(self, bytes: Size) -> Bool {
  claim never panics

  @used + bytes <= for_slow_calls(@capacity)
}

// A call holds one of these for any part of it that may take hours.
pub unique type Stay { bytes: Size } cleanup Room.end_stay(bytes)

// Returns none if there's no room for another slow call.
pub fn CallRoom.stay(edit self, bytes: Size) -> Stay? {
  claim never panics
  claim (result is none) == (old @slow + bytes > for_slow_calls(@capacity))

  if @slow + bytes > for_slow_calls(@capacity) { return none }
  @slow += bytes
  Stay { bytes }
}

pub fn CallRoom.end_stay(edit self, bytes: Size) {
  claim never panics

  if bytes <= @slow { @slow -= bytes }
}
