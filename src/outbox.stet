// The replies that one connection owes, from when a call is read until the client has its reply.
import net
import tasks
import server/listener { EndReason }

// No more calls are read from a client that's further behind than this.
const max_unsent = 256 << 20

// How long a client may go without reading, while it's within that and once it's beyond.
const patience = 1h
const patience_when_behind = 10s

pub const probe_interval = 2s

// Short replies are joined into pieces of about this size, which are each one write.
const piece_size = 64 << 10

pub shared port Outbox = Replies {
  expect_reply,
  add,
  lose_reply,
  probe,
  close,
  take_piece,
  mark_received,
  status,
}

pub type Replies { changed: tasks.Notify, pieces: Deque<Text> = Deque(), now: Status = Status {} }

// `open_calls` have no reply yet. `unsent_bytes` leaves out the piece that's being written, and
// `is_sending` lasts until the client's system has all that was written.
pub data Status {
  open_calls: Size = 0,
  unsent_bytes: Size = 0,
  is_sending: Bool = false,
  is_closed: Bool = false,
  has_lost_reply: Bool = false,
}

pub fn Status.is_behind(self) -> Bool { @unsent_bytes > max_unsent }

pub fn Status.is_settled(self) -> Bool { @open_calls == 0 and not @is_sending }

// `changed` is woken whenever a wait on the status may be over.
pub fn new(changed: tasks.Notify) -> Replies { Replies { changed } }

pub fn Replies.status(self) -> Status { @now }

pub fn Replies.expect_reply(edit self) { @now.open_calls += 1 }

// Calls that were open when the client fell behind may put it as far behind again.
pub fn Replies.add(edit self, line: Str) {
  if line.size > 2 * max_unsent - @now.unsent_bytes { return @lose_reply() }
  @now.open_calls -= 1
  @push(line)
}

// Has the connection reset, so that its client doesn't wait forever.
pub fn Replies.lose_reply(edit self) {
  @now.has_lost_reply = true
  @changed.wake_all()
}

// Sends a space, which JSON readers skip, unless something else is being sent.
pub fn Replies.probe(edit self) {
  if not @now.is_sending { @push(" ") }
}

fn Replies.push(edit self, text: Str) {
  if @pieces.last() is some(last) and last.size + text.size <= piece_size {
    @pieces[@pieces.size - 1].add(text)
  } else {
    @pieces.push_back(text)
  }

  @now.unsent_bytes += text.size
  @now.is_sending = true
  @changed.wake_all()
}

// Says that the client has all that it will be sent.
pub fn Replies.close(edit self) {
  @now.is_closed = true
  @changed.wake_all()
}

pub fn Replies.take_piece(edit self) -> Text? {
  piece = try @pieces.pop_front()
  @now.unsent_bytes -= piece.size
  @changed.wake_all()
  piece
}

pub fn Replies.mark_received(edit self) {
  @now.is_sending = not @pieces.is_empty()
  @changed.wake_all()
}

// Waits on `key` until `test` passes. While nothing is being read, only a write can show that the
// client has gone, and that its calls should stop. So it's probed now and then.
pub fn probe_until(
  key: tasks.Notify,
  first_probe: Duration = probe_interval,
  test: nonblocking fn() -> Bool,
) fails EndReason {
  var pause = first_probe
  while not key.wait_until(pause, test) {
    if tasks.is_canceled() { fail EndReason.aborted }
    Outbox.probe()
    pause = probe_interval
  }
}

// Sends each reply as soon as the client will take it, until the outbox is closed.
pub fn send_replies(socket: net.Conn, changed: tasks.Notify) fails EndReason {
  while changed.wait_until(() => has_news()) {
    if Outbox.status().has_lost_reply { fail EndReason.aborted }
    piece = Outbox.take_piece() else return
    write(socket, piece)
    wait_until_received(socket, changed)
    Outbox.mark_received()
  }
}

fn has_news() -> Bool {
  status = Outbox.status()
  status.unsent_bytes > 0 or status.is_closed or status.has_lost_reply
}

fn write(socket: net.Conn, bytes: [u8]) fails EndReason {
  var sent = 0, last_progress = Clock.monotonic()
  loop {
    (outcome, count) = net.write_counted(socket, bytes[sent..], 2s)
    if outcome is :sent { return }
    if outcome is not :timed_out { fail EndReason.aborted }
    sent += count
    if count > 0 { last_progress = Clock.monotonic() }
    drop_if_hopeless(socket, last_progress)
  }
}

// The system soon gives up on what it holds for a connection that's been closed, so that has to
// stay open until then. It returns sooner if there's more to send, or the server is shutting down.
fn wait_until_received(socket: net.Conn, changed: tasks.Notify) fails EndReason {
  var unacked = Net.unacked_bytes(socket), last_progress = Clock.monotonic(), pause = 10ms
  while unacked > 0 and not listener.is_draining() {
    if changed.wait_until(pause, () => has_news()) { return }
    before = replace(edit unacked, Net.unacked_bytes(socket))
    if unacked < before { last_progress = Clock.monotonic() }
    drop_if_hopeless(socket, last_progress)
    pause = min(2 * pause, 1s)
  }
}

fn drop_if_hopeless(socket: net.Conn, last_progress: MonotonicTime) fails EndReason {
  status = Outbox.status()
  limit = if status.is_behind() { patience_when_behind } else { patience }
  if Clock.monotonic() - last_progress >= limit
      or status.has_lost_reply
      or tasks.is_canceled()
      or Net.peek(socket) is :broken {
    fail EndReason.aborted
  }
}
