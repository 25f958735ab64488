// Reads a caller's line. README.md describes the protocol.
import ./clock { Time }
import ./names { Neighbor, SessionId }
import ./policy { Capacity }
import ./signals { Dbm, PhoneTime, Report }
import ./verdicts { Reconnection }

// What a phone's clock may read. This is about as much as a Duration holds.
type PhoneMilliseconds = Int where 0 <= it <= 1_000_000_000_000_000

// What the cell's manual clock may be advanced to.
type ManualMilliseconds = Int where 0 <= it <= 100_000_000_000_000

type EventNumber = Int where 0 <= it <= 1_000_000_000_000_000

pub type Request =
  | call(SessionId)
  | offer(SessionId)
  | arrive(SessionId)
  | cancel(SessionId)
  | report(SessionId, Report)
  | moves
  | confirm(SessionId)
  | decline(SessionId)
  | drop(SessionId, Reconnection)
  | session(SessionId)
  | status
  | neighbors
  | clock
  | advance(Time)
  | events(after: Size)
  | capacity
  | set_capacity(Capacity)

// Returns the token from a connection's first line, or none if that isn't a greeting.
pub fn parse_hello(line: [u8]) -> Text? {
  ["hello", token] = (try line.utf8()).words().list() else return none
  token
}

// Returns none if the line isn't a request.
pub fn parse_request(line: [u8]) -> Request? {
  words = (try line.utf8()).words().list()
  match words {
    ["call", id] => :call(try SessionId.of(id))
    ["offer", id] => :offer(try SessionId.of(id))
    ["arrive", id] => :arrive(try SessionId.of(id))
    ["cancel", id] => :cancel(try SessionId.of(id))
    ["report", id, at, serving, ..] =>
      :report(try SessionId.of(id), try parse_report(at, serving, words[4..]))
    ["moves"] => :moves
    ["confirm", id] => :confirm(try SessionId.of(id))
    ["decline", id] => :decline(try SessionId.of(id))
    ["drop", id] => :drop(try SessionId.of(id), :nowhere)
    ["drop", id, "here"] => :drop(try SessionId.of(id), :here)
    ["drop", id, "at", name] => :drop(try SessionId.of(id), :at(try Neighbor.of(name)))
    ["session", id] => :session(try SessionId.of(id))
    ["status"] => :status
    ["neighbors"] => :neighbors
    ["clock"] => :clock
    ["advance", to] =>
      :advance(Duration.from_ms(try ManualMilliseconds.of(try to.parse_digits(10))))
    ["events", after] => :events(try EventNumber.of(try after.parse_digits(10)))
    ["capacity"] => :capacity
    ["capacity", places] => :set_capacity(try Capacity.of(try places.parse_digits(10)))
    else => none
  }
}

// Each measurement is NEIGHBOR=DBM, and no neighbor may have two.
fn parse_report(at: Str, serving: Str, measurements: [Str]) -> Report? {
  var levels = Map<Neighbor, Dbm>()
  for measurement in measurements {
    (name, level) = measurement.cut('=')
    neighbor = try Neighbor.of(name)
    if levels.has(neighbor) { return none }
    levels[neighbor] = try parse_level(try level)
  }

  ms = try PhoneMilliseconds.of(try at.parse_digits(10))
  Report { at: PhoneTime(Duration.from_ms(ms)), serving: try parse_level(serving), levels }
}

fn parse_level(word: Str) -> Dbm? { Dbm.of(try word.to_int()) }
