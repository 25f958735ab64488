// Reads a caller's line. README.md describes the protocol.
import ./names { SessionId }

pub type Request =
  | call(SessionId)
  | offer(SessionId)
  | arrive(SessionId)
  | cancel(SessionId)
  | session(SessionId)
  | status

// Returns the token from a connection's first line, or none if that isn't a greeting.
pub fn parse_hello(line: [u8]) -> Text? {
  ["hello", token] = (try line.utf8()).words().list() else return none
  token
}

// Returns none if the line isn't a request.
pub fn parse_request(line: [u8]) -> Request? {
  match (try line.utf8()).words().list() {
    ["call", id] => :call(try SessionId.of(id))
    ["offer", id] => :offer(try SessionId.of(id))
    ["arrive", id] => :arrive(try SessionId.of(id))
    ["cancel", id] => :cancel(try SessionId.of(id))
    ["session", id] => :session(try SessionId.of(id))
    ["status"] => :status
    else => none
  }
}
