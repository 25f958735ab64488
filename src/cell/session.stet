// One phone that the cell serves, and its pending move.
part of cell

// A request that a neighbor take a session.
pub data Move { target: Neighbor, expires: Time }

pub data Session {
  last_heard: Time,
  arrived: Time?,    // This is none for a call that began here.
  next_check: Time,  // When its timer goes off. That may be early, so a report needn't reset it.
  tracker: Tracker,
  move: Move? = none,
  misses: Misses = Misses(),
}

// The target has to earn its lead again. This alone isn't a miss, so it keeps its turn.
fn Session.withdraw_move(edit self) {
  if @move.take() is some(move) { @tracker.forget_lead(move.target) }
}

// The session has no move, and only a neighbor that it was moving to has lost its lead.
spec fn Session.is_withdrawn_from(self, before: Session) -> Bool {
  @move is none and @arrived == before.arrived and match before.move {
    some(move) => @tracker.has_forgotten(before.tracker, move.target)
    none => identical(@tracker, before.tracker)
  }
}

// Sets the session's timer for the first of its deadlines.
fn Session.reset_timer(edit self, id: SessionId, policy: Policy, edit timers: Timers) {
  timers.stop(@next_check, id, :session)
  @next_check = @last_heard + policy.silence_timeout
  if @move is some(move) { @next_check = min(@next_check, move.expires) }
  timers.start(@next_check, id, :session)
}

// Returns the neighbor that let the move run out, if it has.
fn Session.expire_move(edit self, now: Time, roster: Roster) -> Neighbor? {
  claim @has_applied_move_timeout(old self, now, roster)

  Move { target, expires } = copy (try @move)
  if now < expires { return none }
  @misses.record(target, expires, roster)
  @withdraw_move()
  target
}

// A move is withdrawn when its own time is up, and no sooner. That's when its target missed it.
spec fn Session.has_applied_move_timeout(self, before: Session, now: Time, roster: Roster) -> Bool {
  opaque

  if before.move is some(move) and now >= move.expires {
    @is_withdrawn_from(before)
      and @misses.has_recorded(before.misses, move.target, move.expires, roster)
  } else {
    @is_same_but_for_timer(before)
  }
}

spec fn Session.is_same_but_for_timer(self, before: Session) -> Bool {
  identical(self, Session { ..before, next_check: @next_check })
}
