// knots --listen HOST:PORT [--calculation-mb N] [--paused-mb N]
//
// Computes the Jones polynomials of knot diagrams. README.md describes the protocol.

import cli
import net
import tasks
import server/listener
import ./handles { Handles }
import ./talk

type Megabytes = Int where 1 <= it <= 1 << 30

data Options is cli.Cli {
  listen: net.Address,                // where clients connect
  calculation_mb: Megabytes = 1_024,  // the memory for one calculation
  paused_mb: Megabytes = 4_096,       // the memory for all paused calculations together
}

// The exit code is 2 for a bad option, and 1 for any other failure.
fn main() {
  Options { listen: address, calculation_mb, paused_mb } = cli.read<Options>("knots")
  with Handles = handles.new(paused_mb << 20) {
    has_listened = listener.serve(
      address.host,
      address.port,
      talk.options,
      port => Console.line("listening on {address.line_with_port(port)}"),
      connection => talk.handle_connection(edit connection, calculation_mb << 20),
      talk.send_goodbye,
      background: expire_handles,
    )
    if not has_listened { tasks.quit(1) }
  }
}

fn expire_handles() {
  while tasks.sleep(10m) is :woke { Handles.expire(Clock.monotonic()) }
}
