// Reads the settings and starts the listener.
//
// The cell is edited in place, where a panic would end the server and lose every session. The next
// line has the guards proved in every module, which it only does if it's in main's file.
must only panic explicitly

import cli
import json
import net
import settings
import tasks
import server/config
import server/listener
import ./cell { Cell }
import ./history
import ./names { Neighbor }
import ./policy { Policy }
import ./station { SharedStation, Station }
import ./talk

// Nothing reaches the cell except over a connection that has signed in.
claim never uses SharedStation except [talk.handle_connection]

// The history has to leave this much free, since its own block may be rounded up by 2 MB.
const min_bytes_to_serve = 4 << 20

// A simulated mobile cell, which hands sessions to and from its neighbors.
data Options is cli.Cli {
  listen: net.Address,  // where neighbors connect
  policy: Policy,
}

// The error doesn't repeat a bad name, since that may be a token in the wrong place.
fn neighbors_of(tokens: config.Tokens) -> List<Neighbor> {
  tokens.names().map(name => {
    Neighbor.of(name) else fail config.exit_error(
      2,
      "NEIGHBORS has a name that isn't 1 to 64 letters, digits or + - . : _",
    )
  })
}

// Returns the tokens in a setting that's either NAME:TOKEN pairs, or JSON from tokens to names.
fn tokens_in(setting: Str) -> List<Text> {
  if json.try_decode<Map<Text, Text>>(setting) is some(names) { return names.keys() }
  setting.split(',').filter_map(pair => Text(try pair.cut(':').1))
}

fn read_tokens() -> config.Tokens {
  tokens = config.tokens_from_env("NEIGHBORS")

  // That checked the setting's form, but it kept only the tokens' hashes.
  setting = settings.secret("NEIGHBORS") else panic("tokens_from_env fails if it isn't set")
  if not tokens_in(setting.expose()).all(token => talk.fits_in_hello(token)) {
    fail config.exit_error(2, "NEIGHBORS has a token that isn't one word of up to 4,090 bytes")
  }

  tokens
}

// The exit code is 2 for a bad setting, and 1 for any other failure.
fn main() {
  Options { listen: address, policy } = cli.read<Options>("cell")
  tokens = read_tokens()
  neighbors = neighbors_of(tokens)
  history_bytes = history.bytes_for(policy.history, neighbors)
  if not config.has_memory_for_growth(history_bytes + min_bytes_to_serve) {
    fail config.exit_error(2, "--history is more than the memory limit can hold")
  }

  with SharedStation = Station(Cell(policy, neighbors)) {
    has_listened = listener.serve(
      address.host,
      address.port,
      talk.options,
      port => Console.line("listening on {address.line_with_port(port)}"),
      connection => talk.handle_connection(edit connection, tokens),
      talk.send_goodbye,
    )
    if not has_listened { tasks.quit(1) }
  }
}
