// mattress --listen HOST:PORT
//
// A simulated alternating air mattress on a workshop bench. README.md lists the commands.

import cli
import net
import shared_state
import tasks
import server/listener
import ./bench { Bench }
import ./talk { Workshop }

data Options is cli.Cli {
  listen: net.Address,  // where the workshop's software connects
}

// The exit code is 2 for a bad option, and 1 for any other failure.
fn main() {
  Options { listen: address } = cli.read<Options>("mattress")
  with Workshop = shared_state.new(Bench.new()) {
    has_listened = listener.serve(
      address.host,
      address.port,
      talk.options,
      port => Console.line("listening on {address.line_with_port(port)}"),
      connection => talk.handle_connection(edit connection),
      talk.send_goodbye,
    )
    if not has_listened { tasks.quit(1) }
  }
}
