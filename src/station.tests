// Lets a test call the station directly, so that a request takes no time and memory can be made
// short. The tests are in tests/.
import ./main { three_neighbors }
import ./policy { Policy }

pub type TestStation { station: Station }

pub fn TestStation.new(
  policy: Policy = Policy {},
  neighbors: [Text] = three_neighbors,
) -> TestStation {
  TestStation { station: Station(Cell(policy, neighbors.map(name => Neighbor(name)))) }
}

pub fn TestStation.cell(self) -> read Cell { @station.cell }

pub fn TestStation.ask(edit self, caller: Str, line: Str) -> Text {
  @station.respond(Neighbor(caller), request_in(line))
}

// Sends each line, and ignores the replies.
pub fn TestStation.run(edit self, caller: Str, lines: Str) {
  for line in lines.lines() { _ = @ask(caller, line) }
}

// Answers as if no memory were free or earmarked.
pub fn TestStation.ask_when_short(edit self, caller: Str, line: Str) -> Text {
  request = request_in(line)
  now = @station.clock.tick(none)
  @station.cell.expire(now)
  has_memory = not budget.needs_memory(@station.cell, request)
  answer(edit @station.cell, Neighbor(caller), request, now, has_memory)
}

fn request_in(line: Str) -> Request {
  protocol.parse_request(line) else panic("the test sends only requests")
}
