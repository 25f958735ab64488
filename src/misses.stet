// When each neighbor last missed one phone, by declining its move or letting that run out.
import ./clock { Time }
import ./names { Neighbor }
import ./tuning { Tuner }

// The times are in the order of the tuner's neighbors, which never changes. Memory is kept free for
// every neighbor to miss every phone, and a map by name would need many times as much.
pub type Misses { times: List<Time?> = [] }

pub fn Misses.new() -> Misses { Misses {} }

pub fn Misses.latest(self, neighbor: Neighbor, tuner: Tuner) -> Time? {
  try @times.get(try tuner.thresholds.position(neighbor))
}

pub fn Misses.record(edit self, neighbor: Neighbor, at: Time, tuner: Tuner) {
  claim @has_recorded(old self, neighbor, at, tuner)

  position = tuner.thresholds.position(neighbor) else panic("phones are only sent to neighbors")
  @times.grow_to(tuner.thresholds.size, none)
  @times[position] = at
}

// These misses are `before`, except that the neighbor's latest is `at`.
pub spec fn Misses.has_recorded(
  self,
  before: Misses,
  neighbor: Neighbor,
  at: Time,
  tuner: Tuner,
) -> Bool {
  every other: Neighbor {
    @latest(other, tuner) == if other == neighbor { some(at) } else { before.latest(other, tuner) }
  }
}
