// What has happened in the cell, as numbered events, of which the latest are kept.
import ./clock { Time }
import ./names { Neighbor, SessionId, max_name_size }
import ./policy { HistorySize }
import ./verdicts { Verdict, with_verdict }

// README.md says when each of these happens.
pub type What =
  | called(Verdict?)
  | arrived(Neighbor, Verdict?)
  | reserved(Neighbor)
  | canceled(Neighbor)
  | no_show(Neighbor)
  | move(Neighbor)
  | released(Neighbor)
  | declined(Neighbor)
  | unanswered(Neighbor)
  | lost(Verdict)
  | recovered(Verdict)
  | judged(Verdict)
  | silent

pub data Event { at: Time, id: SessionId, what: What }

// Each event is kept as it's worded, padded with spaces, in a ring of equal slots. Those are all
// made at the start, so that a later shortage of memory can't lose an event.
pub type History {
  slot_count: HistorySize,
  slot_size: SlotSize,
  slots: List<u8>,
  count: Int = 0,
  pub readonly events: ProofOnly<List<Event>> = proof_only([]),
}
  claim @slots.size == @slot_count * @slot_size
  claim @count == @events.size

type SlotSize = Int where 1 <= it <= 256

pub fn History.new(size: HistorySize, neighbors: [Neighbor]) -> History {
  claim result.events.size == 0

  slot_size = slot_size_for(neighbors)
  History { slot_count: size, slot_size, slots: List.filled(size * slot_size, u8(' ')) }
}

pub fn bytes_for(size: HistorySize, neighbors: [Neighbor]) -> Int {
  size * slot_size_for(neighbors)
}

// No event is longer than an arrival that's a quick return, since only that names two neighbors.
fn slot_size_for(neighbors: [Neighbor]) -> SlotSize {
  name_size = neighbors.map(name => Text(name).size).max() else 0
  size = "1000000000000000  arrived  quick_return ".size + max_name_size + 2 * name_size
  SlotSize.of(size) else panic("no name is over 64 bytes")
}

pub fn History.record(edit self, at: Time, id: SessionId, what: What) {
  claim @events == old @events + [Event { at, id, what }]

  line = "{at.ms()} {id} {describe(what)}"
  if line.size > @slot_size { panic("a slot holds the longest event") }

  start = (@count % @slot_count) * @slot_size
  @slots[start..start + @slot_size].fill(' ')
  @slots[start..start + line.size].copy_from(line)
  @count += 1
  @events = proof_only(@events + [Event { at, id, what }])
}

// Returns a line for each of the oldest kept events that are numbered above `after`.
pub fn History.lines_after(self, after: Size, at_most: Size) -> List<Text> {
  var lines = List<Text>()
  for index in max(after, @count - @slot_count)..@count {
    if lines.size == at_most { break }
    start = (index % @slot_count) * @slot_size
    lines.push("event {index + 1} {@slots[start..start + @slot_size].trim_end().utf8_lossy()}")
  }

  lines
}

fn describe(what: What) -> Text {
  match what {
    :called(verdict) => with_verdict("called", verdict)
    :arrived(source, verdict) => with_verdict("arrived {source}", verdict)
    :reserved(source) => "reserved {source}"
    :canceled(source) => "canceled {source}"
    :no_show(source) => "no_show {source}"
    :move(target) => "move {target}"
    :released(target) => "released {target}"
    :declined(target) => "declined {target}"
    :unanswered(target) => "unanswered {target}"
    :lost(verdict) => with_verdict("lost", verdict)
    :recovered(verdict) => with_verdict("recovered", verdict)
    :judged(verdict) => with_verdict("judged", verdict)
    :silent => "silent"
  }
}
