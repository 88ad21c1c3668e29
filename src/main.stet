// relay --listen HOST:PORT
//
// Keeps the freshest element set for each satellite. README.md describes the protocol.
must only panic explicitly

import cli
import net
import tasks
import server/listener
import ./relay { Relay }
import ./talk

data Options is cli.Cli {
  listen: net.Address,  // where trackers and stations connect
}

// The exit code is 2 for a bad option, and 1 for any other failure.
fn main() {
  Options { listen: address } = cli.read<Options>("relay")
  with Relay = relay.State.new() {
    has_listened = listener.serve(
      address.host,
      address.port,
      talk.options,
      port => Console.line("listening on {address.line_with_port(port)}"),
      connection => talk.handle_connection(edit connection),
      talk.send_goodbye,
    )
    if not has_listened { tasks.quit(1) }
  }
}
