// When each neighbor last missed one phone, by declining its move or letting that run out.
import ./clock { Time }
import ./names { Neighbor, Roster }

// The times are in the roster's order. Memory is kept free for every neighbor to miss every phone,
// and a map by name would need many times as much.
pub type Misses { times: List<Time?> = [] }

pub fn Misses.new() -> Misses { Misses {} }

pub fn Misses.latest(self, neighbor: Neighbor, roster: Roster) -> Time? {
  try @times.get(try roster.position(neighbor))
}

pub fn Misses.record(edit self, neighbor: Neighbor, at: Time, roster: Roster) {
  claim @has_recorded(old self, neighbor, at, roster)

  position = roster.position(neighbor) else panic("phones are only sent to neighbors")
  @times.grow_to(roster.size, none)
  @times[position] = at
}

// These misses are `before`, except that the neighbor's latest is `at`.
pub spec fn Misses.has_recorded(
  self,
  before: Misses,
  neighbor: Neighbor,
  at: Time,
  roster: Roster,
) -> Bool {
  every other: Neighbor {
    @latest(other, roster)
      == if other == neighbor { some(at) } else { before.latest(other, roster) }
  }
}
