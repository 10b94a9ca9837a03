// Handles one connection. Each call runs in a task of its own, and only the connection's task uses
// the socket, to read requests and to send each reply as soon as it's ready.
import net
import queue
import tasks
import server/listener { Connection, EndReason }
import ./calls
import ./memory { Budget }
import ./outbox { Outbox }
import ./protocol { Reason, Refusal, Reply, Request, max_line_size }
import ./replies

// Further requests aren't read until some of these have been answered.
const max_open_calls = 1_000

// A client may send this much more while it isn't reading its replies.
const max_unread_input = 16 << 20

const idle_timeout = 10m
const probe_interval = 2s

pub const options: listener.Options = listener.Options {
  idle_timeout,
  read_timeout: 60s,
  shutdown_timeout: 4s,
  files_per_connection: 0,
  memory_per_connection: 4 * max_line_size,
}

// `open_calls` counts the requests that have been read, and whose replies haven't been sent.
type Session {
  reply_added: tasks.Notify,
  last_input: MonotonicTime,
  has_input_ended: Bool = false,
  open_calls: Size = 0,
}

pub fn handle_connection(edit connection: Connection, memory: Budget) fails EndReason {
  var session = Session { reply_added: tasks.Notify.new(), last_input: Clock.monotonic() }
  with Outbox = outbox.new(session.reply_added) {
    queue.Queue<Request>.new(max_open_calls).feed_workers(
      max_tasks: tasks.unlimited,
      start => {
        session.read_requests(edit connection, start)
        while session.open_calls > 0 { session.wait_for_replies(edit connection) }
      },
      request => reply_to(request, memory),
    ) catch queue.Unfinished(_) {
      fail :aborted
    }
  }
}

unique type OwedReply {} cleanup Outbox.lose_reply()

// Even a call that panics or runs out of memory gets a reply, and the others carry on.
fn reply_to(request: Request, memory: Budget) {
  owed = OwedReply {}
  line = tasks.isolated(() => calls.answer(request, memory).line()) catch e {
    tasks.StopReport(report) = e else return
    replies.refused(request.id(), :failed, "{report}").line()
  }

  Outbox.add(line)
  owed.cancel_cleanup()
}

// Returns at the end of the input, or after a line that isn't a call, since the client may then be
// speaking some other protocol.
fn Session.read_requests(edit self, edit connection: Connection, start: fn(take Request) -> Bool) {
  while not @has_input_ended {
    @send_replies(edit connection)
    while @open_calls >= max_open_calls { @wait_for_replies(edit connection) }

    line = @next_line(edit connection) catch :too_long {
      return @refuse(Refusal {
        id: none,
        reason: :bad_request,
        message: "a line is over {max_line_size} bytes",
      })
    }

    if line.trim().is_empty() { continue }
    request = protocol.parse_request(line) catch refusal {
      @refuse(refusal)
      if refusal.id is none { return }
      continue
    }

    @open_calls += 1
    if not start(request) { fail EndReason.aborted }
  }
}

// Returns an empty line if a reply is ready first. The last line needn't end in a newline.
fn Session.next_line(edit self, edit connection: Connection) -> List<u8> {
  if @open_calls > 0 {
    connection.idle_timeout = forever
  } else {
    // The listener counts from the last input, but the client has only been idle since its last
    // reply.
    connection.idle_timeout = (Clock.monotonic() - @last_input) + idle_timeout
    connection.mark_idle()
  }

  line = connection.read_line_or(
    max_line_size,
    @reply_added,
    () => Outbox.has_news(),
  ) catch :closed {
    @has_input_ended = true
    return copy connection.buffered()
  }

  if line is not none { @last_input = Clock.monotonic() }
  line else []
}

fn Session.refuse(edit self, refusal: Refusal) {
  @open_calls += 1
  Outbox.add(Reply.refused(refusal).line())
}

// While nothing is being read, only a write can show that the client has gone, and that its calls
// should stop. So it's sent a space now and then, which JSON readers skip.
fn Session.wait_for_replies(edit self, edit connection: Connection) {
  match connection.wait_for(@reply_added, probe_interval, () => Outbox.has_news()) {
    :condition_met => @send_replies(edit connection)
    :timed_out => connection.send_while_reading(" ", max_unread_input)
    :peer_closed => {}
  }
}

fn Session.send_replies(edit self, edit connection: Connection) {
  if not Outbox.has_news() { return }
  unsent = Outbox.take_all()
  if unsent.has_lost_reply { fail EndReason.aborted }
  connection.send_while_reading(unsent.lines, max_unread_input)
  @open_calls -= unsent.count
}

// The listener calls this whenever a connection ends, unless handle_connection returned normally.
pub fn send_goodbye(socket: net.Conn, reason: EndReason) {
  match reason {
    :full => send_refusal(socket, :busy, "the server has no room for this connection")
    :draining => send_refusal(socket, :shutting_down, "the server is shutting down")
    :idle => send_refusal(socket, :idle, "the connection was silent for too long")
    :too_long | :stopped(_) | :closed | :aborted => {}
  }
}

fn send_refusal(socket: net.Conn, reason: Reason, message: Str) {
  _ = Net.write(socket, replies.refused(none, reason, message).line())
}
