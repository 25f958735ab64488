// Terms that the claims of more than one part of the cell use. None of this runs.
part of cell

spec fn keeps_other_sessions(before: Cell, after: Cell, id: SessionId) -> Bool {
  every other: SessionId {
    other == id or identical(after.sessions.get(other), before.sessions.get(other))
  }
}

spec fn keeps_other_reservations(before: Cell, after: Cell, id: SessionId) -> Bool {
  every other: SessionId {
    other == id or after.reservations.get(other) == before.reservations.get(other)
  }
}

spec fn keeps_other_departures(before: Cell, after: Cell, id: SessionId) -> Bool {
  every other: SessionId {
    other == id or after.departures.get(other) == before.departures.get(other)
  }
}

// This one event was recorded, and no other.
spec fn records(before: Cell, after: Cell, at: Time, id: SessionId, what: What) -> Bool {
  after.history.events == before.history.events + [Event { at, id, what }]
}

// The cell serves the phone, or still remembers its move.
pub spec fn knows_phone(cell: Cell, id: SessionId) -> Bool {
  cell.sessions.has(id) or cell.departures.has(id)
}

// The time of the last report that was accepted since the cell came to know the phone.
pub spec fn phone_time(cell: Cell, id: SessionId) -> PhoneTime? {
  match cell.sessions.get(id) {
    some(session) => session.tracker.latest
    none => cell.departures.get(id)?.latest_report
  }
}

pub spec fn last_miss(cell: Cell, id: SessionId, neighbor: Neighbor) -> Time? {
  (try cell.sessions.get(id)).misses.latest(neighbor, cell.roster)
}

// Hearing from a phone at `now` can only put its silence off, so its timer needn't change.
pub spec fn Cell.is_no_later_than(self, now: Time) -> Bool {
  every _, session in @sessions { session.last_heard <= now }
}

// Every timeout that's due by `now` has taken effect.
pub spec fn Cell.has_nothing_overdue(self, now: Time) -> Bool {
  (every _, held in @reservations { now < held.expires })
    and (every _, left in @departures { now < left.expires })
    and every _, session in @sessions {
      now < session.last_heard + @policy.silence_timeout
        and if session.move is some(move) { now < move.expires }
    }
}

spec fn timer_of(cell: Cell, id: SessionId, record: Record) -> Time? {
  match record {
    :reservation => cell.reservations.get(id)?.expires
    :session => cell.sessions.get(id)?.next_check
    :departure => cell.departures.get(id)?.expires
  }
}
