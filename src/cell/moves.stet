// How a phone moves on: its reports start a move, which the target confirms or declines.
part of cell

import ../refusals

// Returns the neighbor that the phone should move to, if any. Until that move is settled, each
// report repeats it.
pub fn Cell.hear_report(edit self, id: SessionId, report: Report, now: Time) -> Neighbor? {
  proved require @is_no_later_than(now)

  // **Spikes.** A phone is only sent to a neighbor whose lead has lasted for the time to trigger.
  claim if succeeds and (old @sessions).get(id)?.move is none and result is some(target) {
    @sessions[id].tracker.has_lasting_lead(target, @policy.time_to_trigger)
  }

  // So one brief spike never moves it, however high that is and however often it's reported.
  claim if succeeds and (old @sessions).get(id)?.move is none and result is some(target) {
    not signals.is_one_spike(@sessions[id].tracker.reports, target, @policy.time_to_trigger)
  }

  // A lead that has lasted does start a move, and the neighbor whose turn it is gets the phone.
  claim if succeeds and (old @sessions).get(id)?.move is none {
    @sessions[id].tracker.is_best_choice(
      result,
      @policy.time_to_trigger,
      @sessions[id].misses,
      @roster,
    )
  }

  // A report is only refused for these reasons.
  claim succeeds == is_valid_report(old self, id, report)

  // A report neither redirects a move nor affects any other phone.
  claim if (old @sessions).get(id)?.move is some(move) { @sessions.get(id)?.move == move }
  claim keeps_other_sessions(old self, self, id)

  // A new move has its whole timeout.
  claim if succeeds and (old @sessions).get(id)?.move is none and result is some(target) {
    @sessions[id].move == Move { target, expires: now + @policy.move_timeout }
  }

  claim if succeeds {
    heard = Heard { report, thresholds: @tuner.thresholds, max_gap: @policy.report_gap }
    identical(@sessions[id].tracker.reports, (old @sessions)[id].tracker.reports + [heard])
      and identical(@sessions[id].tracker.restarts, (old @sessions)[id].tracker.restarts)
  }

  claim if succeeds {
    result == @sessions[id].move?.target
      and @sessions[id].last_heard == now
      and @sessions[id].arrived == (old @sessions)[id].arrived
  } else {
    identical(self, old self)
  }

  claim if succeeds and (old @sessions)[id].move is none and result is some(target) {
    records(old self, self, now, id, :move(target))
  } else {
    identical(@history, old @history)
  }

  edit session = @sessions.get(id) else fail Refusal.unknown_session
  if report.levels.any((name, _) => not @tuner.knows(name)) { fail Refusal.unknown_neighbor }

  if session.tracker.is_stale(report) { fail Refusal.stale_report }

  session.last_heard = now
  session.tracker.record(report, @tuner.thresholds, @policy.report_gap)
  if session.move is none
      and session.tracker.best_target(@policy.time_to_trigger, session.misses, @roster)
        is some(best) {
    session.move = Move { target: best, expires: now + @policy.move_timeout }
    session.reset_timer(id, @policy, edit @timers)
    @history.record(now, id, :move(best))
  }

  session.move?.target
}

// The report isn't stale, and the cell knows its session and its neighbors.
pub spec fn is_valid_report(cell: Cell, id: SessionId, report: Report) -> Bool {
  cell.sessions.has(id)
    and (every name, _ in report.levels { cell.tuner.thresholds.has(name) })
    and if phone_time(cell, id) is some(latest) { report.at > latest }
}

pub fn Cell.confirm_move(edit self, caller: Neighbor, id: SessionId, now: Time) {
  // Only the cell that a session was sent to can release it, and it releases no other.
  claim succeeds == ((old @sessions).get(id)?.move?.target == caller)
  claim if succeeds { not @sessions.has(id) } else { identical(self, old self) }
  claim keeps_other_sessions(old self, self, id)

  // The move is counted, and is remembered for the settling time.
  claim if succeeds {
    @moved == old @moved + 1
      and @departures.get(id) == Departure {
        target: caller,
        expires: now + @policy.settling_time,
        latest_report: phone_time(old self, id),
      }
  }

  claim keeps_other_departures(old self, self, id)
  claim if succeeds { records(old self, self, now, id, :released(caller)) }

  @check_moving_to(caller, id)
  latest_report = @sessions[id].tracker.latest
  @end_session(id, now, :released(caller))

  expires = now + @policy.settling_time
  @departures[id] = Departure { target: caller, expires, latest_report }
  @timers.start(expires, id, :departure)
}

pub fn Cell.decline_move(edit self, caller: Neighbor, id: SessionId, now: Time) {
  claim succeeds == ((old @sessions).get(id)?.move?.target == caller)
  claim if succeeds {
    @sessions[id].is_withdrawn_from((old @sessions)[id])
      and @sessions[id].misses.has_recorded((old @sessions)[id].misses, caller, now, @roster)
  } else {
    identical(self, old self)
  }

  claim keeps_other_sessions(old self, self, id)
  claim if succeeds { records(old self, self, now, id, :declined(caller)) }

  @check_moving_to(caller, id)
  @sessions[id].misses.record(caller, now, @roster)
  @sessions[id].withdraw_move()
  @history.record(now, id, :declined(caller))
}

pub fn Cell.target_of(self, id: SessionId) -> Neighbor? { @sessions.get(id)?.move?.target }

// Returns the sessions that are waiting for this neighbor to take them, the most urgent first.
pub fn Cell.moves_to(self, target: Neighbor) -> List<SessionId> {
  var waiting = List<(Time, SessionId)>()
  for id, session in @sessions {
    if session.move is some(move) and move.target == target { waiting.push((move.expires, id)) }
  }

  waiting.sort_by(((expires, _)) => expires)
  waiting.map(((_, id)) => id)
}

fn Cell.check_moving_to(self, caller: Neighbor, id: SessionId) {
  if not @sessions.has(id) { fail Refusal.unknown_session }
  if @target_of(id) != caller { fail Refusal.no_move }
}
