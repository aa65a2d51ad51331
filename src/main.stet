// mattress --listen HOST:PORT [--speed N]
//
// A simulated alternating air mattress on a workshop bench. README.md lists the commands.

must only panic explicitly

import cli
import net
import shared_state
import tasks
import server/listener
import ./bench { Bench }
import ./talk
import ./workshop { Speed, Workshop }

data Options is cli.Cli {
  listen: net.Address,  // where the workshop's software connects
  speed: Speed = 1,     // simulated seconds for each real one, up to 3600; 0 stops the clock
}

// The exit code is 2 for a bad option, and 1 for any other failure.
fn main() {
  Options { listen: address, speed } = cli.read<Options>("mattress")
  with Workshop = shared_state.new(Bench.new()) {
    has_listened = listener.serve(
      address.host,
      address.port,
      talk.options,
      port => Console.line("listening on {address.line_with_port(port)}"),
      connection => talk.handle_connection(edit connection),
      talk.send_goodbye,
      background: () => workshop.run_clock(speed),
    )
    if not has_listened { tasks.quit(1) }
  }
}
