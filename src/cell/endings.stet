// The one way in which each kind of record leaves the cell, with its timer.
part of cell

// Frees the session's place, counts it as moved or lost, and records how it ended.
fn Cell.end_session(edit self, id: SessionId, at: Time, ending: What) {
  proved require @sessions.has(id) and ending is :released(_) | :lost(_) | :silent

  session = @sessions.swap_remove(id) else never
  @timers.stop(session.next_check, id, :session)
  if ending is :released(_) { @moved += 1 } else { @lost += 1 }
  @history.record(at, id, ending)
}

fn Cell.end_reservation(edit self, id: SessionId) {
  proved require @reservations.has(id)

  reservation = @reservations.swap_remove(id) else never
  @timers.stop(reservation.expires, id, :reservation)
}

// Forgets the phone's completed move, so that nothing later is blamed on it. Returns that move, or
// none if it wasn't remembered.
fn Cell.forget_departure(edit self, id: SessionId) -> ignorable Departure? {
  departure = try @departures.swap_remove(id)
  @timers.stop(departure.expires, id, :departure)
  departure
}
