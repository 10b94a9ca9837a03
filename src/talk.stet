// Handles one connection: it reads each request, and sends the reply.
import net
import server/listener
import ./calls
import ./protocol { Reason, Refusal, Reply, max_line_size }

pub const options: listener.Options = listener.Options {
  shutdown_timeout: 4s,
  files_per_connection: 0,
  memory_per_connection: 4 * max_line_size,
}

pub fn handle_connection(edit connection: listener.Connection) {
  loop {
    connection.mark_idle()
    line = connection.read_line(max_line_size)
    request = protocol.parse_request(line) catch refusal {
      connection.send(Reply.refused(refusal).line())

      // Without an id, the client may be speaking some other protocol.
      if refusal.id is none { return }
      continue
    }

    reply = calls.answer(request) catch _ { fail listener.EndReason.aborted }
    connection.send(reply.line())
  }
}

// The listener calls this whenever a connection ends, unless handle_connection returned normally.
pub fn send_goodbye(socket: net.Conn, reason: listener.EndReason) {
  match reason {
    :full => send_refusal(socket, :busy, "the server has no room for this connection")
    :draining => send_refusal(socket, :shutting_down, "the server is shutting down")
    :idle => send_refusal(socket, :idle, "the connection was silent for too long")
    :too_long => send_refusal(socket, :bad_request, "a line is over {max_line_size} bytes")
    :stopped(_) | :closed | :aborted => {}
  }
}

fn send_refusal(socket: net.Conn, reason: Reason, message: Str) {
  _ = Net.write(socket, Reply.refused(Refusal { id: none, reason, message }).line())
}
