// broker --listen HOST:PORT
//
// Passes clients' calls to the workers that have registered for them. README.md has the protocol.
must only panic explicitly

import cli
import net
import tasks
import server/listener
import ./broker { Broker, Hub }
import ./session
import ./turnstile { Stint, Turnstile }

data Options is cli.Cli {
  listen: net.Address,  // where clients and workers connect
}

// The exit code is 2 for a bad option, and 1 for any other failure.
fn main() {
  Options { listen: address } = cli.read<Options>("broker")
  with Hub = Broker.new(), Turnstile = Stint.new() {
    has_listened = listener.serve(
      address.host,
      address.port,
      session.options,
      port => Console.line("listening on {address.line_with_port(port)}"),
      connection => session.handle_connection(edit connection),
      session.send_goodbye,
      background: () => {
        _ = tasks.all(broker.watch_deadlines_and_graces, turnstile.keep_turning)
      },
    )
    if not has_listened { tasks.quit(1) }
  }
}
