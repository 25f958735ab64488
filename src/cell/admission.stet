// How a phone gets a place: as a new call, or by an offer and then its arrival.
part of cell

import ../refusals

pub fn Cell.admit_call(edit self, id: SessionId, now: Time) -> Verdict? {
  // **Handover room.** After a new call, all of the room that's kept for handovers is still free.
  claim if succeeds { @free_places() >= @policy.handover_room }
  claim if succeeds { has_new_session(old self, self, id, now, arrived: none) }
  claim keeps_other_sessions(old self, self, id)

  // A call is only turned away for that reason, or if its id is in use.
  claim succeeds == (is_unused(old self, id) and old @free_places() > @policy.handover_room)
  claim if fails { identical(self, old self) }
  claim if succeeds { judges_return(old self, self, id, result) }
  claim if succeeds { records(old self, self, now, id, :called(result)) }

  if @holds(id) { fail Refusal.duplicate }
  if @free_places() <= @policy.handover_room { fail Refusal.full }
  @admit(id, now, source: none)
}

// Holds a place for a session that `source` wants to hand over. Repeating an offer renews it.
pub fn Cell.reserve(edit self, source: Neighbor, id: SessionId, now: Time) {
  // A handover may take any place that's free.
  claim if is_unused(old self, id) { succeeds == (old @free_places() > 0) }
  claim if succeeds {
    @reservations.get(id) == Reservation { source, expires: now + @policy.reservation_timeout }
  }

  claim if fails { identical(self, old self) }

  // It never displaces another promise.
  claim if (old @reservations).get(id) is some(held) { succeeds == (held.source == source) }
  claim keeps_other_reservations(old self, self, id)

  claim if succeeds and is_unused(old self, id) {
    records(old self, self, now, id, :reserved(source))
  } else {
    identical(@history, old @history)
  }

  if @reservations.get(id) is some(held) {
    if held.source != source { fail Refusal.duplicate }
  } else {
    if @sessions.has(id) { fail Refusal.duplicate }
    if @free_places() == 0 { fail Refusal.full }
  }

  expires = now + @policy.reservation_timeout
  if @reservations.put(id, Reservation { source, expires }) is some(renewed) {
    @timers.stop(renewed.expires, id, :reservation)
  } else {
    @history.record(now, id, :reserved(source))
  }

  @timers.start(expires, id, :reservation)
}

pub fn Cell.admit_arrival(edit self, source: Neighbor, id: SessionId, now: Time) -> Verdict? {
  // **Promises.** A phone that has a reservation gets in, however full the cell is.
  claim succeeds == ((old @reservations).get(id)?.source == source)
  claim if succeeds {
    has_new_session(old self, self, id, now, arrived: now)
  } else {
    identical(self, old self)
  }

  claim keeps_other_sessions(old self, self, id)
  claim keeps_other_reservations(old self, self, id)
  claim if succeeds { judges_return(old self, self, id, result) }
  claim if succeeds { records(old self, self, now, id, :arrived(source, result)) }

  @check_reserved_by(source, id)
  @end_reservation(id)
  @admit(id, now, source)
}

pub fn Cell.cancel_reservation(edit self, source: Neighbor, id: SessionId, now: Time) {
  claim succeeds == ((old @reservations).get(id)?.source == source)
  claim if succeeds { not @reservations.has(id) } else { identical(self, old self) }
  claim keeps_other_reservations(old self, self, id)
  claim if succeeds { records(old self, self, now, id, :canceled(source)) }

  @check_reserved_by(source, id)
  @end_reservation(id)
  @history.record(now, id, :canceled(source))
}

// Starts serving a session, which `source` handed over unless it's a new call. Returns a verdict if
// that's a quick return.
fn Cell.admit(edit self, id: SessionId, now: Time, source: Neighbor?) -> Verdict? {
  proved require @free_places() > 0 and not @holds(id)

  departure = @forget_departure(id)
  next_check = now + @policy.silence_timeout
  tracker = Tracker(departure?.latest_report)
  @sessions[id] = Session { last_heard: now, arrived: source.map(_ => now), next_check, tracker }
  @timers.start(next_check, id, :session)
  @admitted += 1

  verdict = departure.map(left => Verdict.blame(:quick_return, left.target))
  if verdict is some(quick_return) { @tuner.learn(quick_return, @policy) }

  what: What = if source is some(name) { :arrived(name, verdict) } else { :called(verdict) }
  @history.record(now, id, what)
  verdict
}

// It has no leads or misses. Only the phone's time carries on, and only from a remembered move.
spec fn has_new_session(
  before: Cell,
  after: Cell,
  id: SessionId,
  now: Time,
  arrived: Time?,
) -> Bool {
  next_check = now + after.policy.silence_timeout
  tracker = Tracker(phone_time(before, id))
  identical(after.sessions.get(id), Session { last_heard: now, arrived, next_check, tracker })
}

// An admission is a quick return exactly if the phone's move is still remembered. That move is then
// forgotten, and the verdict is learned from.
spec fn judges_return(before: Cell, after: Cell, id: SessionId, verdict: Verdict?) -> Bool {
  is_due = match before.departures.get(id) {
    some(departure) => verdict == Verdict.blame(:quick_return, departure.target)
    none => verdict is none
  }

  is_due
    and not after.departures.has(id)
    and keeps_other_departures(before, after, id)
    and tuning.moves_as_told(before.tuner, after.tuner, verdict, before.policy)
}

fn Cell.holds(self, id: SessionId) -> Bool { @sessions.has(id) or @reservations.has(id) }

// The claims use this in place of `holds`, so that a slip there can't change them too.
pub spec fn is_unused(cell: Cell, id: SessionId) -> Bool {
  cell.sessions.get(id) is none and cell.reservations.get(id) is none
}

fn Cell.check_reserved_by(self, source: Neighbor, id: SessionId) {
  if @reservations.get(id)?.source != source { fail Refusal.no_reservation }
}
