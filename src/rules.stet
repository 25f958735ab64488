// The rules as callers see them, which the station claims of every request. None of this runs.
//
// Each rule compares the cell `before` a request with the cell `after` it. So it also covers a
// request that's added later, and one that's refused for lack of memory.
import ./cell {
  Cell, Move, Reservation, Session, has_just_missed, is_same_but_for_capacity, is_unused,
  is_valid_report, knows_phone, last_miss, phone_time,
}
import ./clock { Time }
import ./names { Neighbor, SessionId }
import ./protocol { Request }
import ./signals { Heard }

// ## Admission

// A session starts only on an arrival that was promised, or a call that leaves the handover room.
pub spec fn admits_only_with_room(
  before: Cell,
  after: Cell,
  caller: Neighbor,
  request: Request,
) -> Bool {
  every id, _ in after.sessions {
    before.sessions.has(id) or match request {
      :arrive(named) => named == id and before.reservations.get(id)?.source == caller
      :call(named) => named == id and after.free_places() >= after.policy.handover_room
      else => false
    }
  }
}

// A new call or offer is taken just when there's room for it.
pub spec fn takes_what_fits(before: Cell, after: Cell, caller: Neighbor, request: Request) -> Bool {
  match request {
    :call(id) if is_unused(before, id) =>
      after.sessions.has(id) == (before.free_places() > after.policy.handover_room)
    :offer(id) if is_unused(before, id) =>
      (after.reservations.get(id)?.source == caller) == (before.free_places() > 0)
    else => true
  }
}

// ## Reservations

// Only its own neighbor can renew, complete or cancel a reservation.
pub spec fn keeps_reservations(
  before: Cell,
  after: Cell,
  caller: Neighbor,
  request: Request,
) -> Bool {
  every id, held in before.reservations {
    after.reservations.get(id) == held or may_change_reservation(request, caller, id, held)
  }
}

pub spec fn may_change_reservation(
  request: Request,
  caller: Neighbor,
  id: SessionId,
  held: Reservation,
) -> Bool {
  match request {
    :offer(named) | :arrive(named) | :cancel(named) => named == id and held.source == caller
    else => false
  }
}

// Its neighbor's arrival or renewal is never refused.
pub spec fn honors_reservations(
  before: Cell,
  after: Cell,
  caller: Neighbor,
  request: Request,
  now: Time,
) -> Bool {
  match request {
    :arrive(id) if before.reservations.get(id)?.source == caller => after.sessions.has(id)
    :offer(id) if before.reservations.get(id)?.source == caller =>
      after.reservations.get(id)?.expires == now + after.policy.reservation_timeout
    else => true
  }
}

// ## Reports

// Every valid report counts, just as it was sent. It keeps its phone from being lost, and moves it
// if a lead has lasted.
pub spec fn hears_valid_report(before: Cell, after: Cell, request: Request, now: Time) -> Bool {
  if request is :report(id, report) and is_valid_report(before, id, report) {
    was = before.sessions[id]
    heard = Heard { report, thresholds: after.tuner.thresholds, max_gap: after.policy.report_gap }
    after.sessions.get(id) is some(session)
      and session.last_heard == now
      and identical(session.tracker.reports, was.tracker.reports + [heard])
      and if was.move is none {
        session.tracker.is_best_choice(
          session.move?.target,
          after.policy.time_to_trigger,
          session.misses,
          after.roster,
        )
      }
  }
}

// A late copy changes nothing, so it can't start, delay or prevent a move. That goes for any report
// that the session has accepted, and for the time that a quick return carried on.
pub spec fn ignores_late_report(before: Cell, after: Cell, request: Request) -> Bool {
  if request is :report(id, report) {
    is_late_in_session = before.sessions.get(id) is some(was)
      and any heard in was.tracker.reports { report.at <= heard.report.at }
    is_late_for_phone = phone_time(before, id) is some(latest) and report.at <= latest
    if is_late_in_session or is_late_for_phone { identical(after, before) }
  }
}

// A phone's time is that of its last valid report, for as long as the cell knows the phone, and one
// that it didn't know has none.
pub spec fn keeps_phone_times(before: Cell, after: Cell, request: Request) -> Bool {
  every id: SessionId {
    if request is :report(named, report) and named == id and is_valid_report(before, id, report) {
      phone_time(after, id) == report.at
    } else {
      not knows_phone(after, id) or phone_time(after, id) == phone_time(before, id)
    }
  }
}

// ## Moves

// The session's move, if it has just started.
spec fn new_move(before: Cell, after: Cell, id: SessionId) -> Move? {
  if before.sessions.get(id)?.move is none { after.sessions.get(id)?.move } else { none }
}

// A move starts only on that phone's report, and to a neighbor whose lead has lasted.
pub spec fn moves_only_on_lasting_lead(
  before: Cell,
  after: Cell,
  request: Request,
  reply: Str,
) -> Bool {
  every id, session in after.sessions {
    if new_move(before, after, id) is some(move) {
      request is :report(named, _)
        and named == id
        and session.tracker.has_lasting_lead(move.target, after.policy.time_to_trigger)
        and reply == "move {id} {move.target}"
    }
  }
}

// A move stays as it is until its target answers, or its phone drops.
pub spec fn keeps_moves(before: Cell, after: Cell, caller: Neighbor, request: Request) -> Bool {
  every id, was in before.sessions {
    was.move is none
      or after.sessions.get(id)?.move == was.move
      or may_settle_move(request, caller, id, was)
  }
}

pub spec fn may_settle_move(
  request: Request,
  caller: Neighbor,
  id: SessionId,
  was: Session,
) -> Bool {
  match request {
    :confirm(named) | :decline(named) => named == id and was.move?.target == caller
    :drop(named, _) => named == id
    else => false
  }
}

// ## Release

// A session ends only when its new cell confirms it, or a caller declares it lost.
pub spec fn keeps_sessions(before: Cell, after: Cell, caller: Neighbor, request: Request) -> Bool {
  every id, was in before.sessions {
    after.sessions.has(id) or may_end_session(request, caller, id, was)
  }
}

pub spec fn may_end_session(
  request: Request,
  caller: Neighbor,
  id: SessionId,
  was: Session,
) -> Bool {
  match request {
    :confirm(named) => named == id and was.move?.target == caller
    :drop(named, reconnection) => named == id and reconnection is not :here
    else => false
  }
}

// The target's confirmation is never refused.
pub spec fn releases_on_confirmation(
  before: Cell,
  after: Cell,
  caller: Neighbor,
  request: Request,
  reply: Str,
) -> Bool {
  if request is :confirm(id) and before.sessions.get(id)?.move?.target == caller {
    not after.sessions.has(id) and reply == "released {id}"
  }
}

// ## Misses

pub spec fn counts_decline_as_miss(
  before: Cell,
  after: Cell,
  caller: Neighbor,
  request: Request,
  now: Time,
) -> Bool {
  if request is :decline(id) and before.sessions.get(id)?.move?.target == caller {
    last_miss(after, id, caller) == now
  }
}

// A neighbor that has missed a session isn't asked while one that hasn't is waiting its turn.
pub spec fn asks_neighbors_in_turn(before: Cell, after: Cell) -> Bool {
  every id, session in after.sessions {
    if new_move(before, after, id) is some(move) {
      last_miss(after, id, move.target) is none or every other: Neighbor {
        if session.tracker.has_lasting_lead(other, after.policy.time_to_trigger) {
          last_miss(after, id, other) is not none
        }
      }
    }
  }
}

// ## Thresholds

pub spec fn tunes_only_on_drop_or_return(before: Cell, after: Cell, request: Request) -> Bool {
  identical(after.tuner, before.tuner) or match request {
    :drop(_, _) => true
    :call(id) | :arrive(id) => before.departures.has(id)
    else => false
  }
}

// A neighbor's threshold never falls over a phone that it has just failed to take.
pub spec fn never_rewards_miss(before: Cell, after: Cell, request: Request, now: Time) -> Bool {
  if request is :drop(id, _) {
    every neighbor, was in before.tuner.thresholds {
      if has_just_missed(before, id, neighbor, now) {
        after.tuner.thresholds.get(neighbor) is some(threshold) and threshold >= was
      }
    }
  }
}

// ## Timers

// Each timer that a request starts has its whole length, and no request turns one back.
pub spec fn starts_whole_timers(before: Cell, after: Cell, now: Time) -> Bool {
  for_sessions = every id, session in after.sessions {
    (session.last_heard == now or session.last_heard == before.sessions.get(id)?.last_heard)
      and if new_move(before, after, id) is some(move) {
        move.expires == now + after.policy.move_timeout
      }
  }

  for_reservations = every id, held in after.reservations {
    before.reservations.get(id) == held or held.expires == now + after.policy.reservation_timeout
  }

  for_sessions and for_reservations
}

pub spec fn restarts_silence_on_recovery(
  before: Cell,
  after: Cell,
  request: Request,
  now: Time,
) -> Bool {
  if request is :drop(id, :here) and before.sessions.has(id) {
    after.sessions.get(id)?.last_heard == now
  }
}

// ## Capacity

// The capacity changes just when it's asked to and all that the cell holds would fit.
pub spec fn resizes_if_all_fits(before: Cell, after: Cell, request: Request, reply: Str) -> Bool {
  match request {
    :set_capacity(places) if before.sessions.size + before.reservations.size <= places =>
      after.capacity == places and reply == "capacity {places}"
    else => after.capacity == before.capacity
  }
}

// That moves no threshold, restarts no timer, breaks no lead and isn't an event.
pub spec fn resizing_changes_nothing_else(before: Cell, after: Cell, request: Request) -> Bool {
  if request is :set_capacity(_) { is_same_but_for_capacity(after, before) }
}

pub spec fn raising_takes_no_room_away(before: Cell, after: Cell, request: Request) -> Bool {
  if request is :set_capacity(places) and places >= before.capacity {
    after.capacity == places and after.free_places() >= before.free_places()
  }
}

// ## Memory

// Only a call or an offer that has the memory takes a place, and it takes just one. A phone that
// moves on is still counted here.
pub spec fn takes_place_only_with_memory(
  before: Cell,
  after: Cell,
  request: Request,
  has_memory: Bool,
) -> Bool {
  allowed = if has_memory and request is :call(_) | :offer(_) { 1 } else { 0 }
  after.sessions.size + after.reservations.size + after.moved
    <= before.sessions.size + before.reservations.size + before.moved + allowed
}

// Only a phone that gives up its place is remembered.
pub spec fn remembers_only_moved_phones(before: Cell, after: Cell) -> Bool {
  after.moved >= before.moved
    and after.departures.size - before.departures.size <= after.moved - before.moved
}

// ## Questions

// A question changes nothing, and nor does `advance`, apart from the timeouts that came before.
pub spec fn questions_change_nothing(before: Cell, after: Cell, request: Request) -> Bool {
  is_question =
    request is :moves | :session(_) | :status | :neighbors | :clock | :events(_) | :capacity
  if is_question or request is :advance(_) { identical(after, before) }
}
