// Handles one connection: it reads each line, parses it, and sends the reply.
import net
import server/auth_throttle
import server/config
import server/listener
import ./names { Neighbor }
import ./protocol
import ./station { SharedStation }

const max_line_size = 4_096

pub const options: listener.Options = listener.Options { idle_timeout: 10m, shutdown_timeout: 4s }

pub fn handle_connection(edit connection: listener.Connection, tokens: config.Tokens) {
  // A request only reaches the cell as it was parsed, and in the name of a token's owner.
  claim before SharedStation.respond(_, asked) {
    last protocol.parse_request returned some(parsed) and identical(parsed, asked)
  }

  claim before SharedStation.respond(who, _) {
    last auth_throttle.verify_token_text returned :valid(name) and Text(who) == name
  }

  caller = sign_in(edit connection, tokens) else return
  loop {
    connection.mark_idle()  // A shutdown doesn't wait for a connection that is between requests.
    line = connection.read_line(max_line_size)

    // A bad line closes the connection, since the client may be speaking some other protocol.
    request = protocol.parse_request(line) else return connection.send("error bad_request\n")
    send_reply(edit connection, SharedStation.respond(caller, request))
  }
}

// A long listing isn't copied to add its newline, since there may be no memory for that.
fn send_reply(edit connection: listener.Connection, reply: Str) {
  if reply.size <= max_line_size { return connection.send("{reply}\n") }
  connection.send(reply)
  connection.send("\n")
}

// Answers the first line, and returns the neighbor whose token it has.
fn sign_in(edit connection: listener.Connection, tokens: config.Tokens) -> Neighbor? {
  connection.mark_idle()
  token = protocol.parse_hello(connection.read_line(max_line_size)) else {
    connection.send("error hello_first\n")
    return none
  }

  match auth_throttle.verify_token_text(connection.socket, token, tokens) {
    :valid(name) => {
      connection.send("welcome {name}\n")
      return Neighbor.of(name) else panic("main checked every token's name")
    }
    :invalid => connection.send("error bad_token\n")
    :try_later => connection.send("error busy\n")
  }

  none
}

pub fn fits_in_hello(token: Str) -> Bool {
  line = "hello {token}"
  line.size <= max_line_size and protocol.parse_hello(line) == token
}

pub fn send_goodbye(socket: net.Conn, reason: listener.EndReason) {
  match reason {
    :full => _ = Net.write(socket, "error busy\n")
    :too_long => _ = Net.write(socket, "error too_long\n")
    :draining | :idle | :stopped(_) | :closed | :aborted => {}
  }
}
