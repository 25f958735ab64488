// The cell: whom it serves, and every way in which that can change. Nothing here waits or reads the
// clock. A request that's refused changes nothing, so each method makes its checks first.
import ./names { Neighbor, SessionId }
import ./policy { Policy }

// Why the cell turned a request down. Callers see these names.
pub type Refusal =
  | full            // There's no room for this kind of session.
  | duplicate       // The cell already has a session or a reservation with this id.
  | no_reservation  // The caller has no reservation with this id.

// A place that's held for a session that a neighbor has offered.
pub data Reservation { source: Neighbor, expires: MonotonicTime }

pub data Session {}

pub type Cell {
  pub readonly policy: Policy,
  pub readonly sessions: Map<SessionId, Session> = Map(),
  pub readonly reservations: Map<SessionId, Reservation> = Map(),
}
  // **Capacity.** The cell never holds or promises more than it can carry.
  claim @sessions.size + @reservations.size <= @policy.capacity

  // No phone takes two places.
  claim every id, _ in @reservations { not @sessions.has(id) }

pub fn Cell.new(policy: Policy) -> Cell { Cell { policy } }

pub fn Cell.free_places(self) -> Int {
  claim result + @sessions.size + @reservations.size == @policy.capacity

  @policy.capacity - @sessions.size - @reservations.size
}

// ## Admission

pub fn Cell.admit_call(edit self, id: SessionId) {
  // **Handover room.** After a new call, all of the room that's kept for handovers is still free.
  claim if succeeds {
    @sessions.has(id) and @free_places() >= @policy.handover_room
  }

  claim identical(@reservations, old @reservations)

  // A call is only turned away for that reason, or if its id is in use.
  claim succeeds == (not old @holds(id) and old @free_places() > @policy.handover_room)
  claim if fails { identical(self, old self) }

  if @holds(id) { fail Refusal.duplicate }
  if @free_places() <= @policy.handover_room { fail Refusal.full }
  @sessions[id] = Session {}
}

// Holds a place for a session that `source` wants to hand over. Repeating an offer renews it.
pub fn Cell.reserve(edit self, source: Neighbor, id: SessionId, now: MonotonicTime) {
  // A handover may take any place that's free.
  claim if not old @holds(id) { succeeds == (old @free_places() > 0) }
  claim if succeeds {
    @reservations.get(id) == Reservation { source, expires: now + @policy.reservation_timeout }
  }

  claim if fails { identical(self, old self) }

  if not @is_reserved_by(source, id) {
    if @holds(id) { fail Refusal.duplicate }
    if @free_places() == 0 { fail Refusal.full }
  }

  @reservations[id] = Reservation { source, expires: now + @policy.reservation_timeout }
}

pub fn Cell.admit_arrival(edit self, source: Neighbor, id: SessionId) {
  // **Promises.** A phone that has a reservation gets in, however full the cell is.
  claim succeeds == ((old @reservations).get(id)?.source == source)
  claim if succeeds { @sessions.has(id) } else { identical(self, old self) }
  claim keeps_other_reservations(old self, self, id)

  @cancel_reservation(source, id)
  @sessions[id] = Session {}
}

pub fn Cell.cancel_reservation(edit self, source: Neighbor, id: SessionId) {
  claim succeeds == ((old @reservations).get(id)?.source == source)
  claim if succeeds { not @reservations.has(id) } else { identical(self, old self) }
  claim keeps_other_reservations(old self, self, id)

  if not @is_reserved_by(source, id) { fail Refusal.no_reservation }
  @reservations.swap_remove(id)
}

fn Cell.holds(self, id: SessionId) -> Bool { @sessions.has(id) or @reservations.has(id) }

fn Cell.is_reserved_by(self, source: Neighbor, id: SessionId) -> Bool {
  @reservations.get(id)?.source == source
}

spec fn keeps_other_reservations(before: Cell, after: Cell, id: SessionId) -> Bool {
  every other: SessionId {
    other == id or after.reservations.get(other) == before.reservations.get(other)
  }
}

// ## Time

// Ends whatever has run out of time.
pub fn Cell.expire(edit self, now: MonotonicTime) {
  claim every id, reservation in old @reservations {
    @reservations.has(id) == (now < reservation.expires)
  }

  @reservations.retain((_, reservation) => now < reservation.expires)
}
