// Decides which calls are let in. The room is the memory that open calls hold apart from their
// seats: their requests, their tasks and the start of their work.
//
// A call takes its room before it starts, and waits if there's none. If it turns out to be slow, it
// needs a Stay as well, and is refused if there's none.
import tasks
import server/listener { EndReason }
import ./handles { Handles }
import ./memory { Budget }
import ./outbox
import ./protocol { Request }
import ./queues { Queue }

// A light request has room and queues of its own, so it never waits for heavy ones.
pub type Bulk = light | heavy

const max_light_crossings = 500

pub fn bulk_of(request: Request) -> Bulk {
  if request.crossings() <= max_light_crossings { :light } else { :heavy }
}

const bytes_per_call = 128 << 10  // for its tasks and its first slice
const bytes_per_crossing = 128    // for a few copies of its diagrams

// Estimates the room that a call takes.
pub fn needed_for(request: Request) -> Size {
  crossings = if request is :resume(call) {
    Handles.get(call.handle, Clock.monotonic())?.snapshot?.job.value.crossings() else 0
  } else {
    request.crossings()
  }

  bytes_per_call + bytes_per_crossing * crossings
}

// A heavy request may only fill the room this far. The last eighth is kept for light ones.
fn limit_for_heavy_requests(capacity: Size) -> Size { capacity - capacity / 8 }

// Slow calls may stay for a day, so they only get three quarters. The rest keeps coming free.
fn limit_for_slow_calls(capacity: Size) -> Size { capacity - capacity / 4 }

// A connection crowds the room while it holds more than this.
fn limit_for_crowding(capacity: Size) -> Size { capacity / 3 }

pub type ConnectionId = Int

// One connection. `crowding_since` is when its calls came to crowd the room.
pub data Caller { id: ConnectionId, crowding_since: MonotonicTime? = none }

// Waits until the call is let in, and returns how much room it has taken.
pub fn Caller.wait_for_room(edit self, request: Request, memory: Budget) -> Size fails EndReason {
  (id, bytes, bulk) = (@id, needed_for(request), bulk_of(request))
  @wait_while_crowding(bytes, request.time())

  // Only the call at the head of the door's queue watches for room, so none is passed over.
  door = Queue.door(bulk)
  is_in = door.run(memory, forever, () => freed.wait_until(() => Room.let_in(id, bytes, bulk)))
  if is_in != true { fail EndReason.aborted }
  bytes
}

// Rather than have its slow calls refused, a batch that crowds the room waits for its own to end.
// That lasts until the next call's `time` would have run out, had there been room for them all.
fn Caller.wait_while_crowding(edit self, bytes: Size, time: Duration) fails EndReason {
  id = @id
  if not Room.is_crowded_by(id) {
    @crowding_since = none
    return
  }

  since = @crowding_since else Clock.monotonic()
  @crowding_since = since
  outbox.probe_until(freed, () => {
    Room.could_stay(bytes) or not Room.is_crowded_by(id) or Clock.monotonic() >= since + time
  })
}

// A panic in one of these methods would end the server, so they're proved not to have one.
pub shared port Room = CallRoom {
  let_in,
  let_out,
  leave,
  is_crowded_by,
  could_stay,
  stay,
  end_stay,
}

// `freed` is woken whenever room comes free.
const freed = tasks.Notify.new()

// `slow` is the part of `used` that slow calls hold.
pub type CallRoom {
  capacity: Size,
  used: Int = 0,
  slow: Size = 0,
  held: Map<ConnectionId, Size> = Map(),
}
  claim @used == @held.values().sum() and @used <= @capacity
  claim @slow <= limit_for_slow_calls(@capacity)

pub fn new(capacity: Size) -> CallRoom { CallRoom { capacity } }

// Returns false if there's no room.
pub fn CallRoom.let_in(edit self, connection: ConnectionId, bytes: Size, bulk: Bulk) -> Bool {
  claim never panics
  claim result
    == (old @used + bytes <= if bulk is :light { @capacity } else { @capacity - @capacity / 8 })
  claim @used == old @used + if result { bytes } else { 0 }

  limit = if bulk is :light { @capacity } else { limit_for_heavy_requests(@capacity) }
  if @used + bytes > limit { return false }
  @held[connection] = (@held.get(connection) else 0) + bytes
  @used += bytes
  true
}

// Does nothing if the connection has left.
pub fn CallRoom.let_out(edit self, connection: ConnectionId, bytes: Size) {
  claim never panics

  held = @held.get(connection) else return
  if bytes > held { return }
  @held[connection] = held - bytes
  @used -= bytes
  freed.wake_all()
}

// Frees all that the connection holds, even for calls that never got to start.
pub fn CallRoom.leave(edit self, connection: ConnectionId) {
  claim never panics
  claim not @held.has(connection)

  @used -= @held.swap_remove(connection) else 0
  freed.wake_all()
}

pub fn CallRoom.is_crowded_by(self, connection: ConnectionId) -> Bool {
  claim never panics

  (@held.get(connection) else 0) > limit_for_crowding(@capacity)
}

// Says whether a new call would be sure of room to stay, if it turned out to be slow.
pub fn CallRoom.could_stay(self, bytes: Size) -> Bool {
  claim never panics

  @used + bytes <= limit_for_slow_calls(@capacity)
}

// A call holds one of these for any part of it that may take hours.
pub unique type Stay { bytes: Size } cleanup Room.end_stay(bytes)

// Returns none if there's no room for another slow call.
pub fn CallRoom.stay(edit self, bytes: Size) -> Stay? {
  claim never panics
  claim (result is none) == (old @slow + bytes > limit_for_slow_calls(@capacity))

  if @slow + bytes > limit_for_slow_calls(@capacity) { return none }
  @slow += bytes
  Stay { bytes }
}

pub fn CallRoom.end_stay(edit self, bytes: Size) {
  claim never panics

  if bytes <= @slow { @slow -= bytes }
}
