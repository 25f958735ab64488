// The cell: whom it serves, and what holds after each of its methods. Its parts have the ways in
// which it changes. Nothing in them waits or reads the clock. A request that's refused changes
// nothing, so each method makes its checks first.
part cell/admission, cell/moves, cell/drops, cell/timeouts, cell/endings, cell/shrinking
part cell/session, cell/terms

import ./clock { Time }
import ./history { Event, History, What }
import ./misses { Misses }
import ./names { Neighbor, Roster, SessionId }
import ./policy { Capacity, Policy }
import ./refusals { Refusal }
import ./signals { Heard, PhoneTime, Report, Tracker }
import ./timers { Record, Timer, Timers }
import ./tuning { Tuner }
import ./verdicts { Progress, Recent, Reconnection, Verdict }

// A place that's held for a session that a neighbor has offered.
pub data Reservation { source: Neighbor, expires: Time }

// A session that has moved on, but whose drop or return would still be blamed on that move.
pub data Departure {
  target: Neighbor,
  expires: Time,
  latest_report: PhoneTime?,  // A quick return carries on from this.
}

pub type Cell {
  pub readonly policy: Policy,
  pub readonly capacity: Capacity,  // This is the one in force. The policy only has the first.
  pub readonly roster: Roster,
  pub readonly tuner: Tuner,
  pub readonly history: History,
  pub readonly sessions: Map<SessionId, Session> = Map(),
  pub readonly reservations: Map<SessionId, Reservation> = Map(),
  pub readonly departures: Map<SessionId, Departure> = Map(),
  pub readonly admitted: Int = 0,
  pub readonly moved: Int = 0,
  pub readonly lost: Int = 0,
  timers: Timers = Timers(),
  peaks: Peaks = Peaks {},
}
  // **Capacity.** The cell never holds or promises more than it can carry.
  claim @sessions.size + @reservations.size <= @capacity
  claim every method except [set_capacity] { @capacity == old @capacity }

  // No phone takes two places.
  claim every id, _ in @reservations { not @sessions.has(id) }

  // **Reservations.** No other method touches a reservation, and these say when they do.
  claim every method except [
    reserve,
    admit_arrival,
    cancel_reservation,
    end_reservation,
    expire,
    run_timeout,
    shrink,
  ] { identical(@reservations, old @reservations) }

  // **Sessions.** No other method starts a session.
  claim every method except [admit_call, admit_arrival, admit] {
    every id, _ in @sessions { (old @sessions).has(id) }
  }

  // No other method ends a session, and these say when they do.
  claim every method except [confirm_move, drop, expire, run_timeout, end_session] {
    every id, _ in old @sessions { @sessions.has(id) }
  }

  // Every session is accounted for.
  claim @admitted == @sessions.size + @moved + @lost and @moved >= 0 and @lost >= 0
  claim every method except [confirm_move, end_session] { @moved == old @moved }
  claim every method except [drop, expire, run_timeout, end_session] { @lost == old @lost }
  claim every method except [admit_call, admit_arrival, admit] { @admitted == old @admitted }

  // No other method withdraws a move or changes a session at all, and these say when they do.
  claim every method except [
    hear_report,
    confirm_move,
    decline_move,
    drop,
    expire,
    run_timeout,
    end_session,
  ] {
    every id, was in old @sessions { identical(@sessions.get(id), was) }
  }

  // A session's silence counts from its admission, or from the last report or drop.
  claim every method except [hear_report, drop] {
    every id, session in @sessions {
      if (old @sessions).get(id) is some(was) { session.last_heard == was.last_heard }
    }
  }

  // **Reports and moves.** Only a signal report starts a move.
  claim every method except [hear_report] {
    every id, session in @sessions {
      session.move is none or session.move == (old @sessions).get(id)?.move
    }
  }

  // Nothing else adds to a phone's reports, or takes from them.
  claim every method except [hear_report] {
    every id, session in @sessions {
      match (old @sessions).get(id) {
        some(was) => identical(session.tracker.reports, was.tracker.reports)
        none => session.tracker.reports.size == 0
      }
    }
  }

  // Nothing else moves a phone's time, which lasts through its release and a quick return.
  claim every method except [hear_report] {
    every id: SessionId {
      if knows_phone(self, id) { phone_time(self, id) == phone_time(old self, id) }
    }
  }

  // Phones are only sent to neighbors.
  claim every _, session in @sessions {
    if session.move is some(move) { @tuner.knows(move.target) }
  }
  claim every _, departure in @departures { @tuner.knows(departure.target) }

  // A session starts with no misses, and only a decline or a move's timeout changes them.
  claim every method except [decline_move, expire, run_timeout] {
    every id, _ in @sessions {
      every neighbor: Neighbor {
        last_miss(self, id, neighbor) == last_miss(old self, id, neighbor)
      }
    }
  }

  // **Completed moves.** A phone that's served has no earlier move left to judge.
  claim every id, _ in @departures { not @sessions.has(id) }

  // No other method remembers or forgets a completed move, and these say when they do.
  claim every method except [
    admit_call,
    admit_arrival,
    admit,
    confirm_move,
    drop,
    expire,
    run_timeout,
    forget_departure,
    shrink,
  ] { identical(@departures, old @departures) }

  // **Thresholds.** No threshold ever leaves the set limits.
  claim every _, threshold in @tuner.thresholds {
    @policy.min_threshold <= threshold <= @policy.max_threshold
  }

  // No other method moves a threshold, and these move it as their verdict says.
  claim every method except [admit_call, admit_arrival, admit, drop] {
    identical(@tuner, old @tuner)
  }

  // **Timers.** Each record has one timer, which goes off no later than any of its deadlines.
  claim every timer: Timer {
    @timers.has(timer) == (timer_of(self, timer.id, timer.record) == timer.at)
  }
  claim every _, session in @sessions {
    session.next_check <= session.last_heard + @policy.silence_timeout
      and if session.move is some(move) { session.next_check <= move.expires }
  }

  // **Events.** Every admission, and every end of a session, makes exactly one event.
  claim @history.events.count(event => event.what is :called(_) | :arrived(_, _)) == @admitted
  claim @history.events.count(event => event.what is :released(_)) == @moved
  claim @history.events.count(event => event.what is :lost(_) | :silent) == @lost

  // **Settings.** The flags and the neighbors never change, and each neighbor has a threshold.
  claim every method { @policy == old @policy }
  claim every method { identical(@roster, old @roster) }
  claim every name: Neighbor { @roster.has(name) == @tuner.knows(name) }

pub fn Cell.new(policy: Policy, neighbors: [Neighbor]) -> Cell {
  // The other claims read their limits from the cell, so those have to be the ones that were set.
  claim result.policy == policy and result.capacity == policy.capacity
  claim every neighbor in neighbors { result.tuner.thresholds.get(neighbor) == policy.threshold }

  Cell {
    policy,
    capacity: policy.capacity,
    roster: Set.of(neighbors),
    tuner: Tuner(policy, neighbors),
    history: History(policy.history, neighbors),
  }
}

pub fn Cell.held_places(self) -> Int { @sessions.size + @reservations.size }

pub fn Cell.free_places(self) -> Int {
  claim result + @sessions.size + @reservations.size == @capacity

  @capacity - @held_places()
}

// The cell may neither end a session nor break a promise to make room, so all of them have to fit.
pub fn Cell.set_capacity(edit self, places: Capacity) {
  claim succeeds == (old @sessions.size + old @reservations.size <= places)
  claim @capacity == if succeeds { places } else { old @capacity }
  claim is_same_but_for_capacity(self, old self)

  if places < @held_places() { fail Refusal.in_use }
  @capacity = places
}

// Every session, lead, reservation, timer, threshold and event is as it was.
pub spec fn is_same_but_for_capacity(after: Cell, before: Cell) -> Bool {
  identical(after, Cell { ..before, capacity: after.capacity })
}
