// Gives back the memory that the cell's maps no longer use.
part of cell

// The most entries that each map has had since it last gave its spare memory back.
data Peaks { sessions: Size = 0, reservations: Size = 0, departures: Size = 0 }

// A map keeps the memory of its busiest moment, and the other maps can't use that.
pub fn Cell.shrink(edit self) {
  claim has_same_entries(@reservations, old @reservations)
  claim has_same_entries(@departures, old @departures)

  shrink_if_half_empty(edit @sessions, edit @peaks.sessions)
  shrink_if_half_empty(edit @reservations, edit @peaks.reservations)
  shrink_if_half_empty(edit @departures, edit @peaks.departures)
}

// Shrinking visits every entry, so it waits until more have left than remain.
fn shrink_if_half_empty<V>(edit entries: Map<SessionId, V>, edit peak: Size) {
  claim has_same_entries(entries, old entries)

  peak = max(peak, entries.size)
  if entries.size < peak / 2 {
    entries.shrink_to_fit()
    peak = entries.size
  }
}

spec fn has_same_entries<V>(a: Map<SessionId, V>, b: Map<SessionId, V>) -> Bool {
  a.size == b.size and every id: SessionId { identical(a.get(id), b.get(id)) }
}
