// Reads the settings and starts the listener.
//
// The cell is edited in place, where a panic would end the server and lose every session. The next
// line has the guards proved in every module, which it only does if it's in main's file.
must only panic explicitly

import cli
import net
import tasks
import server/config
import server/listener
import ./cell { Cell }
import ./names { Neighbor }
import ./policy { Policy }
import ./station { SharedStation, Station }
import ./talk

// Nothing reaches the cell except over a connection that has signed in.
claim never uses SharedStation except [talk.handle_connection]

// A simulated mobile cell, which hands sessions to and from its neighbors.
data Options is cli.Cli {
  listen: net.Address,  // where neighbors connect
  policy: Policy,
}

// The error doesn't repeat a bad name, since that may be a token in the wrong place.
fn neighbors_of(tokens: config.Tokens) -> List<Neighbor> {
  tokens.names().map(name => {
    Neighbor.of(name) else fail config.exit_error(
      2,
      "NEIGHBORS has a name that isn't 1 to 64 letters, digits or + - . : _",
    )
  })
}

// The exit code is 2 for a bad setting, and 1 for any other failure.
fn main() {
  Options { listen: address, policy } = cli.read<Options>("cell")
  tokens = config.tokens_from_env("NEIGHBORS")
  with SharedStation = Station(Cell(policy, neighbors_of(tokens))) {
    has_listened = listener.serve(
      address.host,
      address.port,
      talk.options,
      port => Console.line("listening on {address.line_with_port(port)}"),
      connection => talk.handle_connection(edit connection, tokens),
      talk.send_goodbye,
    )
    if not has_listened { tasks.quit(1) }
  }
}
