// The cell: whom it serves, and every way in which that can change. Nothing here waits or reads the
// clock. A request that's refused changes nothing, so each method makes its checks first.
import ./clock { Time }
import ./history { Event, History, What }
import ./misses { Misses }
import ./names { Neighbor, SessionId }
import ./policy { Capacity, Policy }
import ./signals { Heard, Report, Tracker }
import ./timers { Record, Timer, Timers }
import ./tuning { Tuner }
import ./verdicts { Progress, Reconnection, Verdict }

// Why the cell turned a request down. Callers see these names.
pub type Refusal =
  | full              // There's no room for this kind of session.
  | duplicate         // The cell already has a session or a reservation with this id.
  | no_reservation    // The caller has no reservation with this id.
  | unknown_session   // The cell doesn't serve this session.
  | unknown_neighbor  // The request names a cell that isn't a neighbor.
  | stale_report      // The cell has already had this report, or a later one.
  | no_move           // This session isn't moving to the caller.
  | in_use            // The cell's sessions and reservations wouldn't fit in that capacity.

// A place that's held for a session that a neighbor has offered.
pub data Reservation { source: Neighbor, expires: Time }

// A request that a neighbor take a session.
pub data Move { target: Neighbor, expires: Time }

pub data Session {
  last_heard: Time,
  arrived: Time?,    // This is none for a call that began here.
  next_check: Time,  // When its timer goes off. That may be early, so a report needn't reset it.
  tracker: Tracker,
  move: Move? = none,
  misses: Misses = Misses(),
}

// A session that has moved on, but whose drop or return would still be blamed on that move.
pub data Departure {
  target: Neighbor,
  expires: Time,
  latest_report: Duration?,  // This is by the phone's clock, and a quick return carries on from it.
}

// The most entries that each map has had since it last gave its spare memory back.
data Peaks { sessions: Size = 0, reservations: Size = 0, departures: Size = 0 }

pub type Cell {
  pub readonly policy: Policy,
  pub readonly capacity: Capacity,  // This is the one in force. The policy only has the first.
  pub readonly tuner: Tuner,
  pub readonly history: History,
  pub readonly sessions: Map<SessionId, Session> = Map(),
  pub readonly reservations: Map<SessionId, Reservation> = Map(),
  pub readonly departures: Map<SessionId, Departure> = Map(),
  pub readonly admitted: Int = 0,
  pub readonly moved: Int = 0,
  pub readonly lost: Int = 0,
  timers: Timers = Timers(),
  peaks: Peaks = Peaks {},
}
  // **Capacity.** The cell never holds or promises more than it can carry.
  claim @sessions.size + @reservations.size <= @capacity
  claim every method except [set_capacity] { @capacity == old @capacity }

  // No phone takes two places.
  claim every id, _ in @reservations { not @sessions.has(id) }

  // No other method touches a reservation, and these say when they do.
  claim every method except [
    reserve,
    admit_arrival,
    cancel_reservation,
    end_reservation,
    expire,
    act_on,
    shrink,
  ] { identical(@reservations, old @reservations) }

  // **Release.** No other method ends a session, and these say when they do.
  claim every method except [confirm_move, drop, expire, act_on] {
    every id, _ in old @sessions { @sessions.has(id) }
  }

  // Every session is accounted for.
  claim @admitted == @sessions.size + @moved + @lost and @moved >= 0 and @lost >= 0
  claim every method except [confirm_move] { @moved == old @moved }
  claim every method except [drop, expire, act_on] { @lost == old @lost }
  claim every method except [admit_call, admit_arrival, admit] { @admitted == old @admitted }

  // Only a signal report starts a move.
  claim every method except [hear_report] {
    every id, session in @sessions {
      session.move is none or session.move == (old @sessions).get(id)?.move
    }
  }

  // No other method starts a session.
  claim every method except [admit_call, admit_arrival, admit] {
    every id, _ in @sessions { (old @sessions).has(id) }
  }

  // No other method withdraws a move or changes a session at all, and these say when they do.
  claim every method except [hear_report, confirm_move, decline_move, drop, expire, act_on] {
    every id, was in old @sessions { identical(@sessions.get(id), was) }
  }

  // Nothing else adds to a phone's reports, or takes from them.
  claim every method except [hear_report] {
    every id, session in @sessions {
      match (old @sessions).get(id) {
        some(was) => identical(session.tracker.history, was.tracker.history)
        none => session.tracker.history.size == 0
      }
    }
  }

  // Nothing else moves a phone's time, which lasts through its release and a quick return.
  claim every method except [hear_report] {
    every id: SessionId {
      if knows_phone(self, id) { phone_time(self, id) == phone_time(old self, id) }
    }
  }

  // A session starts with no misses, and only a decline or a move's timeout changes them.
  claim every method except [decline_move, expire, act_on] {
    every id, _ in @sessions {
      every neighbor: Neighbor {
        last_miss(self, id, neighbor) == last_miss(old self, id, neighbor)
      }
    }
  }

  // A session's silence counts from its admission, or from the last report or drop.
  claim every method except [hear_report, drop] {
    every id, session in @sessions {
      if (old @sessions).get(id) is some(was) { session.last_heard == was.last_heard }
    }
  }

  // A phone that's served has no earlier move left to judge.
  claim every id, _ in @departures { not @sessions.has(id) }

  // No other method remembers or forgets a completed move, and these say when they do.
  claim every method except [
    admit_call,
    admit_arrival,
    admit,
    confirm_move,
    drop,
    expire,
    act_on,
    shrink,
  ] { identical(@departures, old @departures) }

  // Phones are only sent to neighbors.
  claim every _, session in @sessions {
    if session.move is some(move) { @tuner.knows(move.target) }
  }
  claim every _, departure in @departures { @tuner.knows(departure.target) }

  // **Limits.** No threshold ever leaves the set limits.
  claim every _, threshold in @tuner.thresholds {
    @policy.min_threshold <= threshold <= @policy.max_threshold
  }

  // No other method moves a threshold, and these move it as their verdict says.
  claim every method except [admit_call, admit_arrival, admit, drop] {
    identical(@tuner, old @tuner)
  }

  // Each record has one timer, which goes off no later than any of its deadlines.
  claim every timer: Timer {
    @timers.has(timer) == (timer_of(self, timer.id, timer.record) == timer.at)
  }
  claim every _, session in @sessions {
    session.next_check <= session.last_heard + @policy.silence_timeout
      and if session.move is some(move) { session.next_check <= move.expires }
  }

  // **Events.** Every admission, and every end of a session, makes exactly one event.
  claim @history.events.count(event => event.what is :called(_) | :arrived(_, _)) == @admitted
  claim @history.events.count(event => event.what is :released(_)) == @moved
  claim @history.events.count(event => event.what is :lost(_) | :silent) == @lost

  claim every method { @policy == old @policy }

// This one event was recorded, and no other.
spec fn records(before: Cell, after: Cell, at: Time, id: SessionId, what: What) -> Bool {
  after.history.events == before.history.events + [Event { at, id, what }]
}

spec fn timer_of(cell: Cell, id: SessionId, record: Record) -> Time? {
  match record {
    :reservation => cell.reservations.get(id)?.expires
    :session => cell.sessions.get(id)?.next_check
    :departure => cell.departures.get(id)?.expires
  }
}

// Hearing from a phone at `now` can only put its silence off, so its timer needn't change.
pub spec fn Cell.is_no_later_than(self, now: Time) -> Bool {
  every _, session in @sessions { session.last_heard <= now }
}

pub fn Cell.new(policy: Policy, neighbors: [Neighbor]) -> Cell {
  // The other claims read their limits from the cell, so those have to be the ones that were set.
  claim result.policy == policy and result.capacity == policy.capacity
  claim every neighbor in neighbors { result.tuner.thresholds.get(neighbor) == policy.threshold }

  Cell {
    policy,
    capacity: policy.capacity,
    tuner: Tuner(policy, neighbors),
    history: History(policy.history, neighbors),
  }
}

pub fn Cell.free_places(self) -> Int {
  claim result + @sessions.size + @reservations.size == @capacity

  @capacity - @sessions.size - @reservations.size
}

// The cell may neither end a session nor break a promise to make room, so all of them have to fit.
pub fn Cell.set_capacity(edit self, places: Capacity) {
  claim succeeds == (old @sessions.size + old @reservations.size <= places)
  claim @capacity == if succeeds { places } else { old @capacity }
  claim is_same_but_for_capacity(self, old self)

  if places < @sessions.size + @reservations.size { fail Refusal.in_use }
  @capacity = places
}

// Every session, lead, reservation, timer, threshold and event is as it was.
pub spec fn is_same_but_for_capacity(after: Cell, before: Cell) -> Bool {
  identical(after, Cell { ..before, capacity: after.capacity })
}

// ## Admission

pub fn Cell.admit_call(edit self, id: SessionId, now: Time) -> Verdict? {
  // **Handover room.** After a new call, all of the room that's kept for handovers is still free.
  claim if succeeds { @free_places() >= @policy.handover_room }
  claim if succeeds { has_new_session(old self, self, id, now, arrived: none) }
  claim keeps_other_sessions(old self, self, id)

  // A call is only turned away for that reason, or if its id is in use.
  claim succeeds == (is_unused(old self, id) and old @free_places() > @policy.handover_room)
  claim if fails { identical(self, old self) }
  claim if succeeds { judges_return(old self, self, id, result) }
  claim if succeeds { records(old self, self, now, id, :called(result)) }

  if @holds(id) { fail Refusal.duplicate }
  if @free_places() <= @policy.handover_room { fail Refusal.full }
  @admit(id, now, source: none)
}

// Holds a place for a session that `source` wants to hand over. Repeating an offer renews it.
pub fn Cell.reserve(edit self, source: Neighbor, id: SessionId, now: Time) {
  // A handover may take any place that's free.
  claim if is_unused(old self, id) { succeeds == (old @free_places() > 0) }
  claim if succeeds {
    @reservations.get(id) == Reservation { source, expires: now + @policy.reservation_timeout }
  }

  claim if fails { identical(self, old self) }

  // It never displaces another promise.
  claim if (old @reservations).get(id) is some(held) { succeeds == (held.source == source) }
  claim keeps_other_reservations(old self, self, id)

  claim if succeeds and is_unused(old self, id) {
    records(old self, self, now, id, :reserved(source))
  } else {
    identical(@history, old @history)
  }

  if not @is_reserved_by(source, id) {
    if @holds(id) { fail Refusal.duplicate }
    if @free_places() == 0 { fail Refusal.full }
  }

  expires = now + @policy.reservation_timeout
  if @reservations.put(id, Reservation { source, expires }) is some(renewed) {
    @timers.stop(renewed.expires, id, :reservation)
  } else {
    @history.record(now, id, :reserved(source))
  }

  @timers.start(expires, id, :reservation)
}

pub fn Cell.admit_arrival(edit self, source: Neighbor, id: SessionId, now: Time) -> Verdict? {
  // **Promises.** A phone that has a reservation gets in, however full the cell is.
  claim succeeds == ((old @reservations).get(id)?.source == source)
  claim if succeeds {
    has_new_session(old self, self, id, now, arrived: now)
  } else {
    identical(self, old self)
  }

  claim keeps_other_sessions(old self, self, id)
  claim keeps_other_reservations(old self, self, id)
  claim if succeeds { judges_return(old self, self, id, result) }
  claim if succeeds { records(old self, self, now, id, :arrived(source, result)) }

  @end_reservation(source, id)
  @admit(id, now, source)
}

pub fn Cell.cancel_reservation(edit self, source: Neighbor, id: SessionId, now: Time) {
  claim succeeds == ((old @reservations).get(id)?.source == source)
  claim if succeeds { not @reservations.has(id) } else { identical(self, old self) }
  claim keeps_other_reservations(old self, self, id)
  claim if succeeds { records(old self, self, now, id, :canceled(source)) }

  @end_reservation(source, id)
  @history.record(now, id, :canceled(source))
}

fn Cell.end_reservation(edit self, source: Neighbor, id: SessionId) {
  if not @is_reserved_by(source, id) { fail Refusal.no_reservation }
  @timers.stop(@reservations[id].expires, id, :reservation)
  @reservations.swap_remove(id)
}

// Starts serving a session, which `source` handed over unless it's a new call. Returns a verdict if
// that's a quick return.
fn Cell.admit(edit self, id: SessionId, now: Time, source: Neighbor?) -> Verdict? {
  proved require @free_places() > 0 and not @holds(id)

  next_check = now + @policy.silence_timeout
  tracker = Tracker(@departures.get(id)?.latest_report)
  @sessions[id] = Session { last_heard: now, arrived: source.map(_ => now), next_check, tracker }
  @timers.start(next_check, id, :session)
  @admitted += 1

  var verdict: Verdict? = none
  if @departures.swap_remove(id) is some(departure) {
    @timers.stop(departure.expires, id, :departure)
    quick_return = Verdict.blame(:quick_return, departure.target)
    @tuner.learn(quick_return, @policy)
    verdict = quick_return
  }

  what: What = if source is some(name) { :arrived(name, verdict) } else { :called(verdict) }
  @history.record(now, id, what)
  verdict
}

// It has no leads or misses. Only the phone's time carries on, and only from a remembered move.
spec fn has_new_session(
  before: Cell,
  after: Cell,
  id: SessionId,
  now: Time,
  arrived: Time?,
) -> Bool {
  next_check = now + after.policy.silence_timeout
  tracker = Tracker(phone_time(before, id))
  identical(after.sessions.get(id), Session { last_heard: now, arrived, next_check, tracker })
}

// An admission is a quick return exactly if the phone's move is still remembered. That move is then
// forgotten, and the verdict is learned from.
spec fn judges_return(before: Cell, after: Cell, id: SessionId, verdict: Verdict?) -> Bool {
  is_due = match before.departures.get(id) {
    some(departure) => verdict == Verdict.blame(:quick_return, departure.target)
    none => verdict is none
  }

  is_due
    and not after.departures.has(id)
    and keeps_other_departures(before, after, id)
    and tuning.moves_as_told(before.tuner, after.tuner, verdict, before.policy)
}

spec fn keeps_other_departures(before: Cell, after: Cell, id: SessionId) -> Bool {
  every other: SessionId {
    other == id or after.departures.get(other) == before.departures.get(other)
  }
}

fn Cell.holds(self, id: SessionId) -> Bool { @sessions.has(id) or @reservations.has(id) }

// The claims use this in place of `holds`, so that a slip there can't change them too.
pub spec fn is_unused(cell: Cell, id: SessionId) -> Bool {
  cell.sessions.get(id) is none and cell.reservations.get(id) is none
}

fn Cell.is_reserved_by(self, source: Neighbor, id: SessionId) -> Bool {
  @reservations.get(id)?.source == source
}

spec fn keeps_other_reservations(before: Cell, after: Cell, id: SessionId) -> Bool {
  every other: SessionId {
    other == id or after.reservations.get(other) == before.reservations.get(other)
  }
}

// ## Moving on

// Returns the neighbor that the phone should move to, if any. Until that move is settled, each
// report repeats it.
pub fn Cell.hear_report(edit self, id: SessionId, report: Report, now: Time) -> Neighbor? {
  proved require @is_no_later_than(now)

  // **Spikes.** A phone is only sent to a neighbor whose lead has lasted for the time to trigger.
  claim if succeeds and (old @sessions).get(id)?.move is none and result is some(target) {
    @sessions[id].tracker.has_lasting_lead(target, @policy.time_to_trigger)
  }

  // So one brief spike never moves it, however high that is and however often it's reported.
  claim if succeeds and (old @sessions).get(id)?.move is none and result is some(target) {
    not signals.is_one_spike(@sessions[id].tracker.history, target, @policy.time_to_trigger)
  }

  // A lead that has lasted does start a move, and the neighbor whose turn it is gets the phone.
  claim if succeeds and (old @sessions).get(id)?.move is none {
    @sessions[id].tracker.is_best_choice(
      result,
      @policy.time_to_trigger,
      @sessions[id].misses,
      @tuner,
    )
  }

  // A report is only refused for these reasons.
  claim succeeds == is_valid_report(old self, id, report)

  // A report neither redirects a move nor affects any other phone.
  claim if (old @sessions).get(id)?.move is some(move) { @sessions.get(id)?.move == move }
  claim keeps_other_sessions(old self, self, id)

  // A new move has its whole timeout.
  claim if succeeds and (old @sessions).get(id)?.move is none and result is some(target) {
    @sessions[id].move == Move { target, expires: now + @policy.move_timeout }
  }

  claim if succeeds {
    heard = Heard { report, thresholds: @tuner.thresholds, max_gap: @policy.report_gap }
    identical(@sessions[id].tracker.history, (old @sessions)[id].tracker.history + [heard])
      and identical(@sessions[id].tracker.restarts, (old @sessions)[id].tracker.restarts)
  }

  claim if succeeds {
    result == @sessions[id].move?.target
      and @sessions[id].last_heard == now
      and @sessions[id].arrived == (old @sessions)[id].arrived
  } else {
    identical(self, old self)
  }

  claim if succeeds and (old @sessions)[id].move is none and result is some(target) {
    records(old self, self, now, id, :move(target))
  } else {
    identical(@history, old @history)
  }

  edit session = @sessions.get(id) else fail Refusal.unknown_session
  if report.levels.any((name, _) => not @tuner.knows(name)) { fail Refusal.unknown_neighbor }
  if session.tracker.is_stale(report) { fail Refusal.stale_report }

  session.last_heard = now
  session.tracker.record(report, @tuner.thresholds, @policy.report_gap)
  if session.move is none
      and session.tracker.best_target(@policy.time_to_trigger, session.misses, @tuner)
        is some(best) {
    session.move = Move { target: best, expires: now + @policy.move_timeout }
    session.reset_timer(id, @policy, edit @timers)
    @history.record(now, id, :move(best))
  }

  session.move?.target
}

// The report isn't stale, and the cell knows its session and its neighbors.
pub spec fn is_valid_report(cell: Cell, id: SessionId, report: Report) -> Bool {
  cell.sessions.has(id)
    and (every name, _ in report.levels { cell.tuner.thresholds.has(name) })
    and if phone_time(cell, id) is some(latest) { report.at > latest }
}

// The cell serves the phone, or still remembers its move.
pub spec fn knows_phone(cell: Cell, id: SessionId) -> Bool {
  cell.sessions.has(id) or cell.departures.has(id)
}

// The time of the last report that was accepted since the cell came to know the phone.
pub spec fn phone_time(cell: Cell, id: SessionId) -> Duration? {
  match cell.sessions.get(id) {
    some(session) => session.tracker.latest
    none => cell.departures.get(id)?.latest_report
  }
}

pub fn Cell.confirm_move(edit self, caller: Neighbor, id: SessionId, now: Time) {
  // Only the cell that a session was sent to can release it, and it releases no other.
  claim succeeds == ((old @sessions).get(id)?.move?.target == caller)
  claim if succeeds { not @sessions.has(id) } else { identical(self, old self) }
  claim keeps_other_sessions(old self, self, id)

  // The move is counted, and is remembered for the settling time.
  claim if succeeds {
    @moved == old @moved + 1
      and @departures.get(id) == Departure {
        target: caller,
        expires: now + @policy.settling_time,
        latest_report: phone_time(old self, id),
      }
  }

  claim keeps_other_departures(old self, self, id)
  claim if succeeds { records(old self, self, now, id, :released(caller)) }

  @check_moving_to(caller, id)
  latest_report = @sessions[id].tracker.latest
  @timers.stop(@sessions[id].next_check, id, :session)
  @sessions.swap_remove(id)
  @moved += 1
  @history.record(now, id, :released(caller))

  expires = now + @policy.settling_time
  @departures[id] = Departure { target: caller, expires, latest_report }
  @timers.start(expires, id, :departure)
}

pub fn Cell.decline_move(edit self, caller: Neighbor, id: SessionId, now: Time) {
  claim succeeds == ((old @sessions).get(id)?.move?.target == caller)
  claim if succeeds {
    @sessions[id].is_withdrawn_from((old @sessions)[id])
      and @sessions[id].misses.has_recorded((old @sessions)[id].misses, caller, now, @tuner)
  } else {
    identical(self, old self)
  }

  claim keeps_other_sessions(old self, self, id)
  claim if succeeds { records(old self, self, now, id, :declined(caller)) }

  @check_moving_to(caller, id)
  @sessions[id].misses.record(caller, now, @tuner)
  @sessions[id].abandon_move()
  @history.record(now, id, :declined(caller))
}

pub fn Cell.target_of(self, id: SessionId) -> Neighbor? { @sessions.get(id)?.move?.target }

// Returns the sessions that are waiting for this neighbor to take them, the most urgent first.
pub fn Cell.moves_to(self, target: Neighbor) -> List<SessionId> {
  var waiting = List<(Time, SessionId)>()
  for id, session in @sessions {
    if session.move is some(move) and move.target == target { waiting.push((move.expires, id)) }
  }

  waiting.sort_by(((expires, _)) => expires)
  waiting.map(((_, id)) => id)
}

fn Cell.check_moving_to(self, caller: Neighbor, id: SessionId) {
  if not @sessions.has(id) { fail Refusal.unknown_session }
  if @target_of(id) != caller { fail Refusal.no_move }
}

// The target loses its lead, so that the next best neighbor gets a turn.
fn Session.abandon_move(edit self) {
  if @move.take() is some(move) { @tracker.forget_lead(move.target) }
}

// The session has no move, and only a neighbor that it was moving to has lost its lead.
spec fn Session.is_withdrawn_from(self, before: Session) -> Bool {
  @move is none and @arrived == before.arrived and match before.move {
    some(move) => @tracker.has_forgotten(before.tracker, move.target)
    none => identical(@tracker, before.tracker)
  }
}

spec fn keeps_other_sessions(before: Cell, after: Cell, id: SessionId) -> Bool {
  every other: SessionId {
    other == id or identical(after.sessions.get(other), before.sessions.get(other))
  }
}

// ## Losses

// A caller says that a phone's link has dropped. The session is lost, unless the phone found this
// cell again.
pub fn Cell.drop(edit self, id: SessionId, reconnection: Reconnection, now: Time) -> Verdict {
  proved require @is_no_later_than(now)

  claim every other, _ in old @sessions {
    @sessions.has(other) == (fails or other != id or reconnection is :here)
  }

  claim every other, session in @sessions {
    session.last_heard
      == if succeeds and other == id { now } else { (old @sessions)[other].last_heard }
  }

  // It withdraws this phone's move, and no other's.
  claim if succeeds and @sessions.get(id) is some(session) {
    session.is_withdrawn_from((old @sessions)[id])
  }

  claim keeps_other_sessions(old self, self, id)

  // Every drop of a phone that the cell has, or has just released, gets the verdict that it's due.
  claim succeeds
    == (progress_of(old self, id, now) is not none
      and if reconnection is :at(name) { @tuner.thresholds.has(name) })

  claim if succeeds and progress_of(old self, id, now) is some(progress) {
    verdicts.is_due(result, progress, reconnection)
  }

  // A completed move is judged only once.
  claim if succeeds { not @departures.has(id) } else { identical(self, old self) }
  claim keeps_other_departures(old self, self, id)

  claim if succeeds { tuning.moves_as_told(old @tuner, @tuner, result, @policy) }

  // Whatever the verdict, it only gets easier to move to a cell that the phone needed and hadn't
  // been released to, and only gets harder to move to one that it was sent to and didn't end up in.
  claim every neighbor, was in old @tuner.thresholds {
    @tuner.thresholds.get(neighbor) is some(threshold)
      and (threshold >= was or (reconnection == :at(neighbor) and (old @sessions).has(id)))
      and (threshold <= was
        or (reconnection != :at(neighbor) and progress_of(old self, id, now)?.sent_to == neighbor))
  }

  claim if succeeds {
    what: What = match ((old @sessions).has(id), @sessions.has(id)) {
      (true, true) => :recovered(result)
      (true, false) => :lost(result)
      (false, _) => :judged(result)
    }

    records(old self, self, now, id, what)
  }

  if reconnection is :at(name) and not @tuner.knows(name) { fail Refusal.unknown_neighbor }
  verdict = @judge_drop(id, reconnection, now) else fail Refusal.unknown_session
  @tuner.learn(verdict, @policy)

  if not @sessions.has(id) {
    @timers.stop(@departures[id].expires, id, :departure)
    @departures.swap_remove(id)  // A move is only judged once.
    @history.record(now, id, :judged(verdict))
  } else if reconnection is :here {
    @sessions[id].abandon_move()
    @sessions[id].last_heard = now
    @history.record(now, id, :recovered(verdict))
  } else {
    @timers.stop(@sessions[id].next_check, id, :session)
    @sessions.swap_remove(id)
    @lost += 1
    @history.record(now, id, :lost(verdict))
  }

  verdict
}

spec fn progress_of(cell: Cell, id: SessionId, now: Time) -> Progress? {
  if cell.departures.get(id) is some(departure) {
    return Progress { sent_to: departure.target, was_released: true }
  }

  session = try cell.sessions.get(id)
  Progress {
    sent_to: session.move?.target,
    was_released: false,
    had_just_arrived: session.arrived is some(time) and now - time < cell.policy.settling_time,
    just_missed_by: cell.tuner.thresholds.keys()
      .filter(name => has_just_missed(cell, id, name, now)),
  }
}

pub spec fn last_miss(cell: Cell, id: SessionId, neighbor: Neighbor) -> Time? {
  (try cell.sessions.get(id)).misses.latest(neighbor, cell.tuner)
}

// Within the settling time, the neighbor declined a move of this session or let one run out.
pub spec fn has_just_missed(cell: Cell, id: SessionId, neighbor: Neighbor, now: Time) -> Bool {
  latest = match cell.sessions.get(id)?.move {
    some(move) if move.target == neighbor and move.expires <= now => some(move.expires)
    else => last_miss(cell, id, neighbor)
  }

  latest is some(time) and now - time < cell.policy.settling_time
}

// Returns none unless the cell has this session, or has only just released it.
fn Cell.judge_drop(self, id: SessionId, reconnection: Reconnection, now: Time) -> Verdict? {
  claim match progress_of(self, id, now) {
    some(progress) => result is some(verdict) and verdicts.is_due(verdict, progress, reconnection)
    none => result is none
  }

  if @sessions.get(id) is some(session) {
    has_just_arrived = session.arrived is some(arrived) and now - arrived < @policy.settling_time
    was_just_missed = reconnection is :at(found)
      and session.missed_at(found, now, @tuner) is some(missed)
      and now - missed < @policy.settling_time
    return verdicts.judge_drop(
      session.move?.target,
      has_just_arrived,
      reconnection,
      was_just_missed,
    )
  }

  departure = try @departures.get(id)
  verdicts.judge_drop_after_move(departure.target, reconnection)
}

// A move is missed at its deadline, even if `expire` hasn't withdrawn it yet.
fn Session.missed_at(self, neighbor: Neighbor, now: Time, tuner: Tuner) -> Time? {
  if @move is some(move) and move.target == neighbor and now >= move.expires { return move.expires }

  @misses.latest(neighbor, tuner)
}

// ## Timeouts

// Ends whatever has run out of time, and declares the silent sessions lost. Each timeout happens as
// of its own deadline, and in order, so it doesn't matter how often this is called.
pub fn Cell.expire(edit self, now: Time) {
  claim every id: SessionId {
    held = (old @reservations).get(id)
    @reservations.get(id) == if held is some(record) and now < record.expires { held } else { none }
  }

  claim every id: SessionId {
    left = (old @departures).get(id)
    @departures.get(id) == if left is some(record) and now < record.expires { left } else { none }
  }

  // A move that runs out doesn't end its session.
  claim every id, session in old @sessions {
    @sessions.has(id) == (now < session.last_heard + @policy.silence_timeout)
  }

  claim every id, session in @sessions {
    (old @sessions).get(id) is some(was) and session.is_swept_from(was, now, @tuner)
  }

  claim @lost >= old @lost
    and @reservations.size <= old @reservations.size
    and @departures.size <= old @departures.size

  while @timers.first_due(now) is some(timer) {
    invariant @policy == old @policy and identical(@tuner, old @tuner)
    invariant every id: SessionId {
      held = (old @reservations).get(id)
      @reservations.get(id) == held
        or (not @reservations.has(id) and held is some(record) and record.expires <= now)
    }

    invariant every id: SessionId {
      left = (old @departures).get(id)
      @departures.get(id) == left
        or (not @departures.has(id) and left is some(record) and record.expires <= now)
    }

    invariant every id, was in old @sessions {
      @sessions.has(id) or was.last_heard + @policy.silence_timeout <= now
    }

    invariant every id, session in @sessions {
      (old @sessions).get(id) is some(was)
        and session.last_heard == was.last_heard
        and identical(session.tracker.history, was.tracker.history)
        and session.tracker.latest == was.tracker.latest
        and (session.is_same_but_for_timer(was) or session.is_swept_from(was, now, @tuner))
    }

    @act_on(timer)
  }

  prove every id, held in @reservations {
    @timers.has(Timer { at: held.expires, id, record: :reservation }) and now < held.expires
  }

  prove every id, left in @departures {
    @timers.has(Timer { at: left.expires, id, record: :departure }) and now < left.expires
  }

  prove every id, session in @sessions {
    @timers.has(Timer { at: session.next_check, id, record: :session }) and now < session.next_check
  }
}

fn Cell.act_on(edit self, timer: Timer) {
  proved require @timers.has(timer)

  // Only the timer's own record is touched, and as of the time that it was set for.
  claim every id: SessionId {
    is_due = id == timer.id and timer.record is :reservation
    @reservations.get(id) == if is_due { none } else { (old @reservations).get(id) }
  }

  claim every id: SessionId {
    is_due = id == timer.id and timer.record is :departure
    @departures.get(id) == if is_due { none } else { (old @departures).get(id) }
  }

  claim keeps_other_sessions(old self, self, timer.id)
  claim if timer.record is :session and (old @sessions).get(timer.id) is some(was) {
    @sessions.has(timer.id) == (timer.at < was.last_heard + @policy.silence_timeout)
      and if @sessions.get(timer.id) is some(session) {
        session.is_swept_from(was, timer.at, @tuner)
      }
  } else {
    identical(@sessions, old @sessions)
  }

  claim @history.events == old @history.events + timeouts_of(old self, timer)

  Timer { at, id, record } = timer
  @timers.stop(at, id, record)
  match record {
    :reservation => {
      @history.record(at, id, :no_show(@reservations[id].source))
      @reservations.swap_remove(id)
    }
    :departure => _ = @departures.swap_remove(id)
    :session => {
      edit session = @sessions[id]
      if session.expire_move(at, @tuner) is some(target) {
        @history.record(at, id, :unanswered(target))
      }

      if at < session.last_heard + @policy.silence_timeout {
        session.reset_timer(id, @policy, edit @timers)
      } else {
        @sessions.swap_remove(id)
        @lost += 1
        @history.record(at, id, :silent)
      }
    }
  }
}

// A timeout's event has its deadline. If a move and a silence end together, the move's is first.
spec fn timeouts_of(cell: Cell, timer: Timer) -> [Event] {
  Timer { at, id, record } = timer
  if record is :reservation and cell.reservations.get(id) is some(held) {
    return [Event { at: held.expires, id, what: :no_show(held.source) }]
  }

  if record is not :session { return [] }
  session = cell.sessions.get(id) else return []
  unanswered: [Event] = match session.move {
    some(move) if move.expires == at => [Event { at, id, what: :unanswered(move.target) }]
    else => []
  }

  is_silent = session.last_heard + cell.policy.silence_timeout == at
  if is_silent { unanswered + [Event { at, id, what: :silent }] } else { unanswered }
}

// Sets the session's timer for the first of its deadlines.
fn Session.reset_timer(edit self, id: SessionId, policy: Policy, edit timers: Timers) {
  timers.stop(@next_check, id, :session)
  @next_check = @last_heard + policy.silence_timeout
  if @move is some(move) { @next_check = min(@next_check, move.expires) }
  timers.start(@next_check, id, :session)
}

// Returns the neighbor that let the move run out, if it has.
fn Session.expire_move(edit self, now: Time, tuner: Tuner) -> Neighbor? {
  claim @is_swept_from(old self, now, tuner)

  Move { target, expires } = copy (try @move)
  if now < expires { return none }
  @misses.record(target, expires, tuner)
  @abandon_move()
  target
}

// A move is withdrawn when its own time is up, and no sooner. That's when its target missed it.
spec fn Session.is_swept_from(self, before: Session, now: Time, tuner: Tuner) -> Bool {
  opaque

  if before.move is some(move) and now >= move.expires {
    @is_withdrawn_from(before)
      and @misses.has_recorded(before.misses, move.target, move.expires, tuner)
  } else {
    @is_same_but_for_timer(before)
  }
}

spec fn Session.is_same_but_for_timer(self, before: Session) -> Bool {
  identical(self, Session { ..before, next_check: @next_check })
}

// ## Memory

// A map keeps the memory of its busiest moment, and the other maps can't use that.
pub fn Cell.shrink(edit self) {
  claim has_same_entries(@reservations, old @reservations)
  claim has_same_entries(@departures, old @departures)

  shrink_if_half_empty(edit @sessions, edit @peaks.sessions)
  shrink_if_half_empty(edit @reservations, edit @peaks.reservations)
  shrink_if_half_empty(edit @departures, edit @peaks.departures)
}

// Shrinking visits every entry, so it waits until more have left than remain.
fn shrink_if_half_empty<V>(edit entries: Map<SessionId, V>, edit peak: Size) {
  claim has_same_entries(entries, old entries)

  peak = max(peak, entries.size)
  if entries.size < peak / 2 {
    entries.shrink_to_fit()
    peak = entries.size
  }
}

spec fn has_same_entries<V>(a: Map<SessionId, V>, b: Map<SessionId, V>) -> Bool {
  a.size == b.size and every id: SessionId { identical(a.get(id), b.get(id)) }
}
