// The paused jobs of all connections, each under the handle that its client was given.
//
// A panic in one of these methods would end the server, so they're proved not to have one.
import ./job { Job }
import ./protocol { CallId }

// A handle expires once it has gone unused for this long, which covers a weekend.
pub const lifetime = 72h

// What a handle is counted as holding once its job has been freed.
const bare_handle_bytes = 1_024

pub shared port Handles = HandleTable { add, get, update, mark_too_large, forget, expire, list }

pub type Handle = Text

// `steps` says how far the job has come, and `bytes` how much memory it holds. They're worked out
// ahead of time, so that the table's methods needn't run code that could panic.
pub type Snapshot {
  pub readonly job: Frozen<Job>,
  pub readonly steps: Size,
  pub readonly bytes: Size,
  pub readonly is_known_slow: Bool,  // see runner.run
}
  claim @steps == @job.value.steps_taken() and @bytes == @job.value.bytes()
  claim @bytes >= bare_handle_bytes

pub fn Snapshot.of(work: Job, is_known_slow: Bool = false) -> Snapshot {
  claim identical(result.job.value, work)

  Snapshot { job: Frozen.of(work), steps: work.steps(), bytes: work.bytes(), is_known_slow }
}

// `first_id` is the id of the call that was first given the handle. There's no snapshot once the
// job has been found to be too large.
pub data Entry { first_id: CallId, snapshot: Snapshot?, last_used: MonotonicTime }

pub fn Entry.bytes(self) -> Size { @snapshot?.bytes else bare_handle_bytes }

// `count` includes the handles that were left out.
pub data Listing { count: Size, largest: List<(Handle, Entry)> }

pub type HandleTable { capacity: Size, used: Size = 0, entries: Map<Handle, Entry> = Map() }
  claim @used == @entries.values().sum(entry => entry.bytes())
  claim @used <= @capacity
  // Some job always has half of the table to itself, which is all that a calculation may take.
  claim @used <= @capacity / 2
    or any _, entry in @entries { @used - entry.bytes() <= @capacity / 2 }

pub fn new(capacity: Size) -> HandleTable { HandleTable { capacity } }

pub spec fn HandleTable.saved(self, handle: Handle) -> Snapshot? {
  (try @entries.get(handle)).snapshot
}

spec fn HandleTable.last_used(self, handle: Handle) -> MonotonicTime? {
  @entries.get(handle)?.last_used
}

pub spec fn HandleTable.differs_only_at(self, before: HandleTable, handle: Handle) -> Bool {
  every other: Handle {
    other == handle or identical(@entries.get(other), before.entries.get(other))
  }
}

// Returns false if the handle is taken, or there's no room.
pub fn HandleTable.add(
  edit self,
  handle: Handle,
  first_id: CallId,
  snapshot: Snapshot,
  now: MonotonicTime,
) -> Bool {
  claim never panics
  claim @differs_only_at(old self, handle)
  claim result == (not (old @entries).has(handle) and old @used + snapshot.bytes <= @capacity)
  claim identical(@saved(handle), if result { some(snapshot) } else { (old self).saved(handle) })
  claim @last_used(handle) == if result { some(now) } else { (old self).last_used(handle) }

  if @entries.has(handle) or snapshot.bytes > @capacity - @used { return false }
  @entries[handle] = Entry { first_id, snapshot, last_used: now }
  @used += snapshot.bytes
  true
}

// Leaves the job where it is, so that a call whose reply is lost can be made again.
pub fn HandleTable.get(edit self, handle: Handle, now: MonotonicTime) -> Entry? {
  claim never panics
  claim @differs_only_at(old self, handle)
  claim identical(result, @entries.get(handle)) and (result is none) != (old @entries).has(handle)
  claim identical(@saved(handle), (old self).saved(handle))
  claim result is none or @last_used(handle) == now

  edit entry = @entries.get(handle) else return none
  entry.last_used = now
  entry
}

// Saves the snapshot if it has come further and there's room, and returns what the handle now
// holds. Jobs may only grow into three quarters of the table, so that there's room left for new
// handles.
pub fn HandleTable.update(
  edit self,
  handle: Handle,
  snapshot: Snapshot,
  now: MonotonicTime,
) -> Entry? {
  claim never panics
  claim @differs_only_at(old self, handle)
  claim identical(result, @entries.get(handle))
  claim identical(@saved(handle), (old self).saved(handle))
    or identical(@saved(handle), some(snapshot))
  claim result is none or @last_used(handle) == now

  // Progress is only ever turned away for lack of room.
  claim if (old self).saved(handle) is some(before) and snapshot.steps > before.steps {
    identical(@saved(handle), some(snapshot))
      or (snapshot.bytes > before.bytes
        and old @used - before.bytes + snapshot.bytes > @capacity / 4 * 3)
  }

  // Two calls that resume the same handle can't set it back, or bring it back once it has gone.
  claim @entries.has(handle) == (old @entries).has(handle)
  claim (@saved(handle) is none) == ((old self).saved(handle) is none)
  claim if @saved(handle) is some(after) and (old self).saved(handle) is some(before) {
    after.steps >= before.steps
  }

  edit entry = @entries.get(handle) else return none
  entry.last_used = now
  growth = snapshot.bytes - entry.bytes()
  if entry.snapshot is some(saved)
      and snapshot.steps > saved.steps
      and (growth <= 0 or @used + growth <= @capacity / 4 * 3) {
    entry.snapshot = snapshot
    @used += growth
  }

  entry
}

// Frees the handle's job for good.
pub fn HandleTable.mark_too_large(edit self, handle: Handle, now: MonotonicTime) {
  claim never panics
  claim @differs_only_at(old self, handle) and @saved(handle) is none
  claim @entries.has(handle) == (old @entries).has(handle)
  claim not @entries.has(handle) or @last_used(handle) == now

  edit entry = @entries.get(handle) else return
  @used -= entry.bytes() - bare_handle_bytes
  entry.snapshot = none
  entry.last_used = now
}

// Returns false if there's no such handle.
pub fn HandleTable.forget(edit self, handle: Handle) -> Bool {
  claim never panics
  claim @differs_only_at(old self, handle) and not @entries.has(handle)

  entry = @entries.swap_remove(handle) else return false
  @used -= entry.bytes()
  true
}

pub fn HandleTable.expire(edit self, now: MonotonicTime) {
  claim never panics
  claim every handle, entry in old @entries {
    identical(@entries.get(handle), if now - entry.last_used < 72h { some(entry) } else { none })
  }

  @entries.retain((_, entry) => now - entry.last_used < lifetime)
  prove 0 <= @entries.values().sum(entry => entry.bytes()) <= @used
  @used = @entries.values().sum(entry => entry.bytes())
}

// Lists the handles that hold the most memory, largest first, with ties in order of handle.
pub fn HandleTable.list(self, limit: Size) -> Listing {
  var order = @entries.map((handle, entry) => (-entry.bytes(), handle))
  order.sort()
  Listing {
    count: @entries.size,
    largest: order.first_items(limit).map(((_, handle)) => (handle, @entries[handle])),
  }
}
