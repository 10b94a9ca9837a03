// Handles one connection. Its own task reads the requests, each call runs in another, and one more
// sends the replies. So reading goes on however long the client leaves its replies unread.
import net
import queue
import runtime
import tasks
import server/listener { Connection, EndReason }
import ./calls
import ./memory { Budget }
import ./outbox { Outbox, Status, probe_interval }
import ./protocol { Reason, Refusal, Reply, Request, max_line_size }
import ./queues { Queue }
import ./replies
import ./room { Caller, ConnectionId, Room }

// Further requests aren't read until some of these have been answered.
const max_open_calls = 1_000

const idle_timeout = 10m

// The end of the input usually means that the client has gone, and it may be back at once.
const first_probe_after_input = 100ms

// A connection has to queue to read a line that's any longer. Its memory covers a short one.
const max_short_line = 4 << 10
const memory_per_connection = 40 << 10

pub fn options(memory: Budget) -> listener.Options {
  listener.Options {
    max_connections: memory.for_share(:connections) / memory_per_connection,
    evict_when_full: :any_idle,
    idle_timeout,
    read_timeout: 60s,
    shutdown_timeout: 4s,
    files_per_connection: 0,
    memory_per_connection,
  }
}

// `changed` is the outbox's.
type Session {
  caller: Caller,
  changed: tasks.Notify,
  last_input: MonotonicTime,
  has_input_ended: Bool = false,
}

unique type Visit { id: ConnectionId } cleanup Room.leave(id)

// A request that has been let in, with the room that it holds.
data Call { request: Request, bytes: Size }

pub fn handle_connection(edit connection: Connection, memory: Budget) fails EndReason {
  visit = Visit { id: 1 + Random.below(1 << 62) }

  // Wherever calls wait for their turn, connections take turns, so that none waits for another's
  // whole batch.
  runtime.set_tenant(visit.id)

  (socket, changed) = (connection.socket, tasks.Notify.new())
  var session = Session { caller: Caller { id: visit.id }, changed, last_input: Clock.monotonic() }
  with Outbox = outbox.new(changed) {
    _ = tasks.all(
      () => session.answer_calls(edit connection, memory),
      () => outbox.send_replies(socket, changed),
    ) catch reason {
      // A goodbye mustn't land in the middle of a reply.
      fail if Outbox.status().is_sending { EndReason.aborted } else { reason }
    }
  }
}

fn Session.answer_calls(edit self, edit connection: Connection, memory: Budget) fails EndReason {
  id = @caller.id
  queue.Queue<Call>.new(max_open_calls).feed_workers(
    max_tasks: tasks.unlimited,
    start => {
      @read_requests(edit connection, memory, start)
      @discard_input(edit connection)
      @wait_until(first_probe_after_input, status => status.is_settled())
    },
    call => {
      reply_to(call.request, memory)
      Room.let_out(id, call.bytes)
    },
  ) catch queue.Unfinished(_) {
    fail EndReason.aborted
  }

  Outbox.close()
}

unique type OwedReply {} cleanup Outbox.lose_reply()

// Even a call that panics or runs out of memory gets a reply, and the others carry on.
fn reply_to(request: Request, memory: Budget) {
  owed = OwedReply {}
  line = tasks.isolated(() => calls.answer(request, memory).line()) catch e {
    tasks.StopReport(report) = e else return
    replies.refused(request.id(), :failed, "{report}").line()
  }

  Outbox.add(line)
  owed.cancel_cleanup()
}

// Returns at the end of the input, or after a line that isn't a call, since the client may then be
// speaking some other protocol.
fn Session.read_requests(
  edit self,
  edit connection: Connection,
  memory: Budget,
  start: fn(take Call) -> Bool,
) {
  var is_speaking_calls = true
  while is_speaking_calls and not @has_input_ended {
    @wait_until(
      probe_interval,
      status => status.open_calls < max_open_calls and not status.is_behind(),
    )

    var line = List<u8>()
    @wait_for_input(edit connection)
    is_speaking_calls = if @read_line(edit connection, edit line, max_short_line) {
      @take_line(line, memory, start)
    } else {
      Queue.long_line.run(memory, forever, () => {
        if @read_line(edit connection, edit line, max_line_size) {
          return @take_line(line, memory, start)
        }

        message = "a line is over {max_line_size} bytes"
        refuse(Refusal { id: none, reason: :bad_request, message })
        false
      }) else fail EndReason.aborted
    }
  }
}

// Starts the line's call, or refuses it. Returns false for a line that's neither blank nor a call.
fn Session.take_line(edit self, line: [u8], memory: Budget, start: fn(take Call) -> Bool) -> Bool {
  if line.trim().is_empty() { return true }
  request = protocol.parse_request(without_ending(line)) catch refusal {
    refuse(refusal)
    return refusal.id is not none
  }

  bytes = @caller.wait_for_room(request, memory)
  Outbox.expect_reply()
  if not start(Call { request, bytes }) { fail EndReason.aborted }
  true
}

// Waits for the start of a line, or the end of the input.
fn Session.wait_for_input(edit self, edit connection: Connection) {
  {
    _ = connection.wait_for_input_or(@changed, forever, () => Outbox.status().is_settled())
    if connection.buffered_size() > 0 { return }

    // The listener counts from the last input, but the client has only been idle since its last
    // reply.
    connection.idle_timeout = (Clock.monotonic() - @last_input) + idle_timeout
    connection.mark_idle()
    _ = connection.peek(1)
  } catch :closed {
    @has_input_ended = true
  }
}

// Adds the rest of a line to `line`, or returns false once that's over `max_size` without its
// ending. The last line needn't have one. The listener's `read_line` and `fill_buffer` read 64 KB
// ahead, which is too much for every connection to hold, whereas `peek` reads 4 KB.
fn Session.read_line(
  edit self,
  edit connection: Connection,
  edit line: List<u8>,
  max_size: Size,
) -> Bool {
  while line.last() != '\n' and not @has_input_ended and without_ending(line).size <= max_size {
    _ = connection.peek(1) catch :closed { @has_input_ended = true }
    size = connection.buffered().find('\n').map(at => at + 1) else connection.buffered_size()
    line.extend(connection.buffered()[..size])
    connection.skip(size)
  }

  @last_input = Clock.monotonic()
  without_ending(line).size <= max_size
}

fn without_ending(line: [u8]) -> [u8] {
  before_newline = line.strip_suffix("\n") else line
  before_newline.strip_suffix("\r") else before_newline
}

fn refuse(refusal: Refusal) {
  Outbox.expect_reply()
  Outbox.add(Reply.refused(refusal).line())
}

// The client may not read the replies that it's owed until it has sent the rest of its batch.
fn Session.discard_input(edit self, edit connection: Connection) {
  while not @has_input_ended and not Outbox.status().is_settled() {
    connection.skip(connection.buffered_size())
    _ = connection.wait_for_input_or(
      @changed,
      forever,
      () => Outbox.status().is_settled(),
    ) catch :closed {
      return
    }
  }
}

fn Session.wait_until(self, first_probe: Duration, test: pure fn(Status) -> Bool) fails EndReason {
  outbox.probe_until(@changed, first_probe, () => test(Outbox.status()))
}

// The listener calls this whenever a connection ends, unless handle_connection returned normally.
pub fn send_goodbye(socket: net.Conn, reason: EndReason) {
  match reason {
    :full => send_refusal(socket, :busy, "the server has no room for this connection")
    :draining => send_refusal(socket, :shutting_down, "the server is shutting down")
    :idle => send_refusal(socket, :idle, "the connection was silent for too long")
    :too_long | :stopped(_) | :closed | :aborted => {}
  }
}

fn send_refusal(socket: net.Conn, reason: Reason, message: Str) {
  _ = Net.write(socket, replies.refused(none, reason, message).line())
}
