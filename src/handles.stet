// The paused jobs of all connections, each under the handle that its client was given.
//
// Jobs that all grew at once could fill the table before any had ended. So half of it is kept for
// the largest paused job, which can then always get further, and the rest share the other half.
//
// A panic in one of these methods would end the server, so they're proved not to have one.
import tasks
import ./job { Job }
import ./parking { Parked, Parking }
import ./protocol { CallId }

// A handle expires once it has gone unused for this long, which covers a weekend.
pub const lifetime = 72h

// What a handle is counted as holding once its job has been freed.
const bare_handle_bytes = 1_024

pub shared port Handles = HandleTable {
  add,
  get,
  update,
  mark_too_large,
  is_largest,
  forget,
  expire,
  list,
  park,
  unpark,
}

pub type Handle = Text

// What the table needs to know of a job is worked out ahead of time, so that its methods needn't
// run code that could panic.
pub type Snapshot {
  pub readonly job: Frozen<Job>,
  pub readonly steps: Size,
  pub readonly bytes: Size,
  pub readonly peak_bytes: Size,
  pub readonly is_finished: Bool,
}
  claim @steps == @job.value.steps_taken() and @bytes == @job.value.bytes()
  claim @peak_bytes == @job.value.peak_bytes() and @is_finished == @job.value.is_finished()
  claim bare_handle_bytes
    <= @bytes
    <= if @job.value is :compare(_, _) { 2 * @peak_bytes } else { @peak_bytes }

pub fn Snapshot.of(work: Job) -> Snapshot {
  claim identical(result.job.value, work)

  Snapshot {
    job: Frozen.of(work),
    steps: work.steps(),
    bytes: work.bytes(),
    peak_bytes: work.peak_bytes(),
    is_finished: work.is_finished(),
  }
}

// `first_id` is the id of the call that was first given the handle. There's no snapshot once the
// job has been found to be too large.
pub data Entry {
  first_id: CallId,
  snapshot: Snapshot?,
  last_used: MonotonicTime,
  is_known_slow: Bool = false,  // see Attempt
}

pub fn Entry.bytes(self) -> Size { @snapshot?.bytes else bare_handle_bytes }

pub fn Entry.is_paused(self) -> Bool { @snapshot is some(saved) and not saved.is_finished }

// `count` includes the handles that were left out.
pub data Listing { count: Size, largest: List<(Handle, Entry)> }

// `parking` borrows the room that no handle is using, and never keeps a handle from having it.
pub type HandleTable {
  capacity: Size,
  used: Int = 0,
  entries: Map<Handle, Entry> = Map(),
  parking: Parking = parking.new(),
}
  claim @parking.bytes <= max(@capacity - @used, 0)
  claim @used == @entries.values().sum(entry => entry.bytes())
  claim every _, entry in @entries {
    (entry.snapshot?.peak_bytes else bare_handle_bytes) <= @capacity / 2
  }
  // Some job always has half of the table to itself, which is all that a calculation may take.
  claim @used <= @capacity / 2
    or any _, entry in @entries { @used - entry.bytes() <= @capacity / 2 }

pub fn new(capacity: Size) -> HandleTable { HandleTable { capacity } }

pub spec fn HandleTable.saved(self, handle: Handle) -> Snapshot? {
  (try @entries.get(handle)).snapshot
}

spec fn HandleTable.last_used(self, handle: Handle) -> MonotonicTime? {
  @entries.get(handle)?.last_used
}

pub spec fn HandleTable.differs_only_at(self, before: HandleTable, handle: Handle) -> Bool {
  every other: Handle {
    other == handle or identical(@entries.get(other), before.entries.get(other))
  }
}

// A comparison may overfill the table, by the plan or the result of the side that's at rest.
pub proof fn only_a_comparison_overfills(table: HandleTable) {
  claim table.used <= table.capacity or any _, entry in table.entries {
    entry.snapshot is some(saved) and saved.job.value is :compare(_, _)
  }

  claim table.used <= table.capacity + table.capacity / 2
}

// No paused job is larger than the handle's, and handles that have ended haven't taken its room.
pub spec fn HandleTable.keeps_room_for(self, handle: Handle) -> Bool {
  @entries.get(handle) is some(own)
    and own.is_paused()
    and @used - own.bytes() <= @capacity / 2
    and every _, other in @entries { not other.is_paused() or other.bytes() <= own.bytes() }
}

// So as long as each handle that ends is forgotten, a round of resumes gets some job further.
pub proof fn some_job_has_room(table: HandleTable) {
  require table.entries.size > 0, every _, entry in table.entries { entry.is_paused() }

  claim any handle, _ in table.entries { table.keeps_room_for(handle) }

  if table.entries.entry_list().max_by(entry => entry.value.bytes()) is some(largest) {
    prove table.keeps_room_for(largest.key)
  }
}

// Returns 0 if no job is paused.
fn HandleTable.largest_paused(self) -> Size {
  claim every _, entry in @entries { not entry.is_paused() or entry.bytes() <= result }
  claim result == 0 or any _, entry in @entries { entry.is_paused() and entry.bytes() == result }

  var largest: Size = 0
  for _, entry in @entries {
    if entry.is_paused() { largest = max(largest, entry.bytes()) }
  }

  largest
}

// Says whether a job that holds `bytes` may become `next`. All but the largest have to fit in
// `share`.
fn HandleTable.has_room(self, bytes: Size, next: Snapshot, share: Size) -> Bool {
  if next.peak_bytes > @capacity / 2 { return false }
  rest = @used - bytes
  if next.bytes <= bytes or rest <= share { return true }
  largest = @largest_paused()
  rest + next.bytes - largest <= share or (bytes >= largest and rest <= @capacity / 2)
}

// Returns false if the handle is taken, or there's no room.
pub fn HandleTable.add(
  edit self,
  handle: Handle,
  first_id: CallId,
  snapshot: Snapshot,
  now: MonotonicTime,
) -> Bool {
  claim never panics
  claim @differs_only_at(old self, handle)
  claim result
    == (not (old @entries).has(handle)
      and snapshot.peak_bytes <= @capacity / 2
      and (old @used <= @capacity / 2 or any _, entry in old @entries {
        entry.is_paused() and old @used - entry.bytes() + snapshot.bytes <= @capacity / 2
      }))

  claim identical(@saved(handle), if result { some(snapshot) } else { (old self).saved(handle) })
  claim @last_used(handle) == if result { some(now) } else { (old self).last_used(handle) }

  if @entries.has(handle) or not @has_room(0, snapshot, share: @capacity / 2) { return false }
  @entries[handle] = Entry { first_id, snapshot, last_used: now }
  @used += snapshot.bytes
  @parking.shrink_to(max(@capacity - @used, 0))
  true
}

// Leaves the job where it is, so that a call whose reply is lost can be made again.
pub fn HandleTable.get(edit self, handle: Handle, now: MonotonicTime) -> Entry? {
  claim never panics
  claim @differs_only_at(old self, handle)
  claim identical(result, @entries.get(handle)) and (result is none) != (old @entries).has(handle)
  claim identical(@saved(handle), (old self).saved(handle))
  claim result is none or @last_used(handle) == now

  edit entry = @entries.get(handle) else return none
  entry.last_used = now
  entry
}

// Saves the snapshot if it has come further and there's room, and returns what the handle now
// holds. All but the largest may only grow into a quarter of the table, which leaves room for new
// handles.
pub fn HandleTable.update(
  edit self,
  handle: Handle,
  snapshot: Snapshot,
  now: MonotonicTime,
  is_known_slow: Bool = false,
) -> Entry? {
  claim never panics
  claim @differs_only_at(old self, handle)
  claim identical(result, @entries.get(handle))
  claim identical(@saved(handle), (old self).saved(handle))
    or identical(@saved(handle), some(snapshot))
  claim result is none or @last_used(handle) == now

  // Progress is only ever turned away for lack of room, and never from the job that it's kept for.
  claim if (old self).saved(handle) is some(before)
      and snapshot.steps > before.steps
      and snapshot.peak_bytes <= @capacity / 2 {
    identical(@saved(handle), some(snapshot))
      or (snapshot.bytes > before.bytes
        and old @used - before.bytes > @capacity / 4
        and not (old self).keeps_room_for(handle)
        and every _, other in old @entries {
          not other.is_paused()
            or old @used - before.bytes + snapshot.bytes - other.bytes() > @capacity / 4
        })
  }

  // What any call has learned of the job is kept, even if its progress isn't.
  claim if result is some(after) and (old @entries).get(handle) is some(before) {
    after.is_known_slow == (before.is_known_slow or is_known_slow)
  }

  // Two calls that resume the same handle can't set it back, or bring it back once it has gone.
  claim @entries.has(handle) == (old @entries).has(handle)
  claim (@saved(handle) is none) == ((old self).saved(handle) is none)
  claim if @saved(handle) is some(after) and (old self).saved(handle) is some(before) {
    after.steps >= before.steps
  }

  var entry = try @entries.get(handle)
  entry.last_used = now
  if is_known_slow { entry.is_known_slow = true }
  if entry.snapshot is some(saved)
      and snapshot.steps > saved.steps
      and @has_room(saved.bytes, snapshot, share: @capacity / 4) {
    @used += snapshot.bytes - saved.bytes
    @parking.shrink_to(max(@capacity - @used, 0))
    entry.snapshot = snapshot
  }

  @entries[handle] = entry
  entry
}

// Says whether the handle's job is the one that the table keeps room for, or ties with it.
pub fn HandleTable.is_largest(self, handle: Handle) -> Bool {
  claim never panics
  claim if @keeps_room_for(handle) { result }

  @entries.get(handle) is some(entry) and entry.is_paused() and entry.bytes() == @largest_paused()
}

// Frees the handle's job for good.
pub fn HandleTable.mark_too_large(edit self, handle: Handle, now: MonotonicTime) {
  claim never panics
  claim @differs_only_at(old self, handle) and @saved(handle) is none
  claim @entries.has(handle) == (old @entries).has(handle)
  claim not @entries.has(handle) or @last_used(handle) == now

  edit entry = @entries.get(handle) else return
  @used -= entry.bytes() - bare_handle_bytes
  entry.snapshot = none
  entry.last_used = now
}

// Returns false if there's no such handle.
pub fn HandleTable.forget(edit self, handle: Handle) -> Bool {
  claim never panics
  claim @differs_only_at(old self, handle) and not @entries.has(handle)

  entry = @entries.swap_remove(handle) else return false
  @used -= entry.bytes()
  true
}

pub fn HandleTable.expire(edit self, now: MonotonicTime) {
  claim never panics
  claim every handle, entry in old @entries {
    identical(@entries.get(handle), if now - entry.last_used < 72h { some(entry) } else { none })
  }

  @entries.retain((_, entry) => now - entry.last_used < lifetime)
  prove 0 <= @entries.values().sum(entry => entry.bytes()) <= @used
  @used = @entries.values().sum(entry => entry.bytes())
}

// Lists the handles that hold the most memory, largest first, with ties in order of handle.
pub fn HandleTable.list(self, limit: Size) -> Listing {
  claim never panics
  claim result.count == @entries.size and result.largest.size == min(limit, @entries.size)
  claim every (handle, entry) in result.largest { identical(@entries.get(handle), some(entry)) }

  var order = @entries.map((handle, entry) => (-entry.bytes(), handle))
  order.sort()
  Listing {
    count: @entries.size,
    largest: order.first_items(limit).map(((_, handle)) => (handle, @entries[handle])),
  }
}

pub fn HandleTable.park(edit self, take parked: Parked) {
  claim never panics
  claim identical(@entries, old @entries)

  @parking.add(parked, room: max(@capacity - @used, 0))
}

pub fn HandleTable.unpark(edit self, key: tasks.Notify) -> Frozen<Job>? {
  claim never panics
  claim identical(@entries, old @entries)

  @parking.remove(key)
}
