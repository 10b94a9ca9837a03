// knots --listen HOST:PORT [--memory-mb N]
//
// Computes the Jones polynomials of knot diagrams. README.md describes the protocol.

import cli
import net
import runtime
import tasks
import server/listener
import ./handles { Handles }
import ./memory { Budget }
import ./room { Room }
import ./talk

const assumed_memory = 8 << 30  // for when the process's limit isn't known

type Megabytes = Int where 1 <= it <= 1 << 30

data Options is cli.Cli {
  listen: net.Address,    // where clients connect
  memory_mb: Megabytes?,  // the memory to plan for, if not all that the process may use
}

// The exit code is 2 for a bad option, and 1 for any other failure.
fn main() {
  Options { listen: address, memory_mb } = cli.read<Options>("knots")
  budget = Budget {
    total: memory_mb.map(mb => mb << 20) else runtime.read(:memory_limit) else assumed_memory,
  }

  with Handles = handles.new(budget.for_handles()), Room = room.new(budget.for_share(:calls)) {
    has_listened = listener.serve(
      address.host,
      address.port,
      talk.options(budget),
      port => Console.line("listening on {address.line_with_port(port)}"),
      connection => talk.handle_connection(edit connection, budget),
      talk.send_goodbye,
      background: expire_handles,
    )
    if not has_listened { tasks.quit(1) }
  }
}

fn expire_handles() {
  while tasks.sleep(10m) is :woke { Handles.expire(Clock.monotonic()) }
}
