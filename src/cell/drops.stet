// What the cell does when a phone's link drops.
part of cell

import ../refusals

// A caller says that a phone's link has dropped. The session is lost, unless the phone found this
// cell again.
pub fn Cell.drop(edit self, id: SessionId, reconnection: Reconnection, now: Time) -> Verdict {
  // A move that has run out only counts as a miss once `expire` has withdrawn it.
  proved require @is_no_later_than(now) and @has_nothing_overdue(now)

  claim every other, _ in old @sessions {
    @sessions.has(other) == (fails or other != id or reconnection is :here)
  }

  claim every other, session in @sessions {
    session.last_heard
      == if succeeds and other == id { now } else { (old @sessions)[other].last_heard }
  }

  // It withdraws this phone's move, and no other's.
  claim if succeeds and @sessions.get(id) is some(session) {
    session.is_withdrawn_from((old @sessions)[id])
  }

  claim keeps_other_sessions(old self, self, id)

  // Every drop of a phone that the cell has, or has just released, gets the verdict that it's due.
  claim succeeds
    == (progress_of(old self, id, now) is not none
      and if reconnection is :at(name) { @tuner.thresholds.has(name) })

  claim if succeeds and progress_of(old self, id, now) is some(progress) {
    verdicts.is_due(result, progress, reconnection)
  }

  // A completed move is judged only once.
  claim if succeeds { not @departures.has(id) } else { identical(self, old self) }
  claim keeps_other_departures(old self, self, id)

  claim if succeeds { tuning.moves_as_told(old @tuner, @tuner, result, @policy) }

  // Whatever the verdict, it only gets easier to move to a cell that the phone needed and hadn't
  // been released to, and only gets harder to move to one that it was sent to and didn't end up in.
  claim every neighbor, was in old @tuner.thresholds {
    @tuner.thresholds.get(neighbor) is some(threshold)
      and (threshold >= was or (reconnection == :at(neighbor) and (old @sessions).has(id)))
      and (threshold <= was
        or (reconnection != :at(neighbor) and progress_of(old self, id, now)?.sent_to == neighbor))
  }

  claim if succeeds {
    what: What = match ((old @sessions).has(id), @sessions.has(id)) {
      (true, true) => :recovered(result)
      (true, false) => :lost(result)
      (false, _) => :judged(result)
    }

    records(old self, self, now, id, what)
  }

  if reconnection is :at(name) and not @tuner.knows(name) { fail Refusal.unknown_neighbor }
  verdict = @judge_drop(id, reconnection, now) else fail Refusal.unknown_session
  @tuner.learn(verdict, @policy)

  if not @sessions.has(id) {
    @forget_departure(id)
    @history.record(now, id, :judged(verdict))
  } else if reconnection is :here {
    @sessions[id].withdraw_move()
    @sessions[id].last_heard = now
    @history.record(now, id, :recovered(verdict))
  } else {
    @end_session(id, now, :lost(verdict))
  }

  verdict
}

spec fn progress_of(cell: Cell, id: SessionId, now: Time) -> Progress? {
  if cell.departures.get(id) is some(departure) {
    return Progress { sent_to: departure.target, was_released: true }
  }

  session = try cell.sessions.get(id)
  Progress {
    sent_to: session.move?.target,
    was_released: false,
    had_just_arrived: session.arrived is some(time) and now - time < cell.policy.settling_time,
    just_missed_by: cell.tuner.thresholds.keys()
      .filter(name => has_just_missed(cell, id, name, now)),
  }
}

// Within the settling time, the neighbor declined a move of this session or let one run out.
pub spec fn has_just_missed(cell: Cell, id: SessionId, neighbor: Neighbor, now: Time) -> Bool {
  last_miss(cell, id, neighbor) is some(time) and now - time < cell.policy.settling_time
}

// Returns none unless the cell has this session, or has only just released it.
fn Cell.judge_drop(self, id: SessionId, reconnection: Reconnection, now: Time) -> Verdict? {
  claim match progress_of(self, id, now) {
    some(progress) => result is some(verdict) and verdicts.is_due(verdict, progress, reconnection)
    none => result is none
  }

  if @sessions.get(id) is some(session) {
    has_arrived = session.arrived is some(arrived) and now - arrived < @policy.settling_time
    was_missed = reconnection is :at(found)
      and session.misses.latest(found, @roster) is some(missed)
      and now - missed < @policy.settling_time
    recent = Recent { has_arrived, was_missed }
    return verdicts.judge_drop(reconnection, moving_to: session.move?.target, recent)
  }

  departure = try @departures.get(id)
  verdicts.judge_drop_after_move(reconnection, departure.target)
}
