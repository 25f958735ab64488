// Reads a caller's line. README.md describes the protocol.
import ./names { SessionId }

pub type Request = | call(SessionId)

// Returns none if the line isn't a request.
pub fn parse_request(line: [u8]) -> Request? {
  match (try line.utf8()).words().list() {
    ["call", id] => :call(try SessionId.of(id))
    else => none
  }
}
