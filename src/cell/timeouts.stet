// What the cell does when a deadline passes.
part of cell

// Ends whatever has run out of time, and declares the silent sessions lost. Each timeout happens as
// of its own deadline, and in order, so it doesn't matter how often this is called.
pub fn Cell.expire(edit self, now: Time) {
  claim every id: SessionId {
    held = (old @reservations).get(id)
    @reservations.get(id) == if held is some(record) and now < record.expires { held } else { none }
  }

  claim every id: SessionId {
    left = (old @departures).get(id)
    @departures.get(id) == if left is some(record) and now < record.expires { left } else { none }
  }

  // A move that runs out doesn't end its session.
  claim every id, session in old @sessions {
    @sessions.has(id) == (now < session.last_heard + @policy.silence_timeout)
  }

  claim every id, session in @sessions {
    (old @sessions).get(id) is some(was) and session.has_applied_move_timeout(was, now, @roster)
  }

  // A move whose time isn't up stays as it is.
  claim every id, session in @sessions {
    if (old @sessions).get(id)?.move is some(move) and now < move.expires { session.move == move }
  }

  claim @lost >= old @lost
    and @reservations.size <= old @reservations.size
    and @departures.size <= old @departures.size

  while @timers.first_due(now) is some(timer) {
    invariant @policy == old @policy and identical(@tuner, old @tuner)
    invariant every id: SessionId {
      held = (old @reservations).get(id)
      @reservations.get(id) == held
        or (not @reservations.has(id) and held is some(record) and record.expires <= now)
    }

    invariant every id: SessionId {
      left = (old @departures).get(id)
      @departures.get(id) == left
        or (not @departures.has(id) and left is some(record) and record.expires <= now)
    }

    invariant every id, was in old @sessions {
      @sessions.has(id) or was.last_heard + @policy.silence_timeout <= now
    }

    invariant every id, session in @sessions {
      (old @sessions).get(id) is some(was)
        and session.last_heard == was.last_heard
        and identical(session.tracker.reports, was.tracker.reports)
        and session.tracker.latest == was.tracker.latest
        and (session.is_same_but_for_timer(was)
          or session.has_applied_move_timeout(was, now, @roster))
    }

    @run_timeout(timer)
  }

  prove every id, held in @reservations {
    @timers.has(Timer { at: held.expires, id, record: :reservation }) and now < held.expires
  }

  prove every id, left in @departures {
    @timers.has(Timer { at: left.expires, id, record: :departure }) and now < left.expires
  }

  prove every id, session in @sessions {
    @timers.has(Timer { at: session.next_check, id, record: :session }) and now < session.next_check
  }
}

// Ends whatever of the timer's record has run out, as of the timer's own time. A session that has
// been heard from since its timer was set just has that set again.
fn Cell.run_timeout(edit self, timer: Timer) {
  proved require @timers.has(timer)

  // Only the timer's own record is touched, and as of the time that it was set for.
  claim every id: SessionId {
    is_due = id == timer.id and timer.record is :reservation
    @reservations.get(id) == if is_due { none } else { (old @reservations).get(id) }
  }

  claim every id: SessionId {
    is_due = id == timer.id and timer.record is :departure
    @departures.get(id) == if is_due { none } else { (old @departures).get(id) }
  }

  claim keeps_other_sessions(old self, self, timer.id)
  claim if timer.record is :session and (old @sessions).get(timer.id) is some(was) {
    @sessions.has(timer.id) == (timer.at < was.last_heard + @policy.silence_timeout)
      and if @sessions.get(timer.id) is some(session) {
        session.has_applied_move_timeout(was, timer.at, @roster)
      }
  } else {
    identical(@sessions, old @sessions)
  }

  claim @history.events == old @history.events + timeouts_of(old self, timer)

  Timer { at, id, record } = timer
  match record {
    :reservation => {
      @history.record(at, id, :no_show(@reservations[id].source))
      @end_reservation(id)
    }
    :departure => @forget_departure(id)
    :session => {
      edit session = @sessions[id]
      if session.expire_move(at, @roster) is some(target) {
        @history.record(at, id, :unanswered(target))
      }

      if at < session.last_heard + @policy.silence_timeout {
        session.reset_timer(id, @policy, edit @timers)
      } else {
        @end_session(id, at, :silent)
      }
    }
  }
}

// A timeout's event has its deadline. If a move and a silence end together, the move's is first.
spec fn timeouts_of(cell: Cell, timer: Timer) -> [Event] {
  Timer { at, id, record } = timer
  if record is :reservation and cell.reservations.get(id) is some(held) {
    return [Event { at: held.expires, id, what: :no_show(held.source) }]
  }

  if record is not :session { return [] }
  session = cell.sessions.get(id) else return []
  unanswered: [Event] = match session.move {
    some(move) if move.expires == at => [Event { at, id, what: :unanswered(move.target) }]
    else => []
  }

  is_silent = session.last_heard + cell.policy.silence_timeout == at
  if is_silent { unanswered + [Event { at, id, what: :silent }] } else { unanswered }
}
