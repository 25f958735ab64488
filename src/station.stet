// The one cell that all connections share. It carries out each request, and words its reply.
import ./budget { Budget }
import ./cell {
  Cell, Reservation, Session, has_just_missed, is_same_but_for_capacity, is_unused, is_valid_report,
  knows_phone, last_miss, phone_time,
}
import ./clock { CellClock, Time }
import ./names { Neighbor, SessionId }
import ./protocol { Request }
import ./refusals { Refusal }
import ./signals
import ./tuning { Tuner }
import ./verdicts { Fault, with_verdict }

const max_listed_moves = 1_000
const max_listed_events = 1_000

pub shared port SharedStation = Station { respond }

pub type Station { cell: Cell, clock: CellClock, budget: Budget }
  claim @clock.kind == @cell.policy.clock and @cell.is_no_later_than(@clock.now)

pub fn Station.new(take cell: Cell) -> Station {
  proved require cell.sessions.is_empty()
  claim result.clock.now == 0s

  budget = Budget(cell.roster)
  clock = CellClock(cell.policy.clock)
  Station { cell, clock, budget }
}

// Callers only see the cell through its replies, so it needs no timer of its own.
fn Station.respond(edit self, caller: Neighbor, request: Request) -> Text {
  // The cell is given this caller's request, and a time that the clock has reached.
  claim before answer(_, who, asked, at, _) {
    who == caller and identical(asked, request) and CellClock.tick returned at
  }

  claim before Cell.expire(_, at) { CellClock.tick returned at }

  // Each request is answered once, and no check here can turn it away first.
  claim answer.calls.size == 1 and last answer returned reply and reply == result

  // Besides the request, only its own timeout ends a session, a move or a reservation.
  claim last answer(now: at) returned _ and every id, was in old @cell.sessions {
    at >= was.last_heard + @cell.policy.silence_timeout or match @cell.sessions.get(id) {
      none => may_end_session(request, caller, id, was)
      some(session) => if was.move is some(move) and at < move.expires {
        session.move == move or may_settle_move(request, caller, id, was)
      }
    }
  }

  claim last answer(now: at) returned _ and every id, held in old @cell.reservations {
    @cell.reservations.get(id) == held
      or may_change_reservation(request, caller, id, held)
      or at >= held.expires
  }

  claim @cell.policy == old @cell.policy
  claim @cell.capacity == old @cell.capacity or request == :set_capacity(@cell.capacity)

  // Only `advance` moves the manual clock, and only forward.
  claim if @cell.policy.clock is :manual {
    last answer(now: at) returned _
      and at == @clock.now
      and at == if request is :advance(to) { max(to, old @clock.now) } else { old @clock.now }
  }

  // No request finds anything that's past its deadline.
  claim before answer(found, _, _, at, _) { found.has_nothing_overdue(at) }

  // **Handover room.** A call that gets in leaves memory for a roomful of offers. Only an offer
  // takes from that, and while any is left, no offer is turned away for lack of memory.
  claim if request is :call(_) and @cell.admitted > old @cell.admitted {
    @budget.offers_left(@cell) >= @cell.policy.handover_room
  }

  claim @budget.offers_left(@cell) + (if request is :offer(_) { 1 } else { 0 })
    >= min(old @budget.offers_left(old @cell), @cell.policy.handover_room)

  claim before answer(_, _, asked, _, has_memory) {
    if asked is :offer(_) and not has_memory {
      min(old @budget.offers_left(old @cell), old @cell.policy.handover_room) <= 0
    }
  }

  now = @clock.tick(if request is :advance(to) { to } else { none })
  @cell.expire(now)

  // These come after the timeouts, since those may be the only thing that can free any memory.
  @cell.shrink()
  has_memory = @budget.approve(@cell, request)

  answer(edit @cell, caller, request, now, has_memory)
}

fn answer(edit cell: Cell, caller: Neighbor, request: Request, now: Time, has_memory: Bool) -> Text
    uses nothing {
  proved require cell.is_no_later_than(now) and cell.has_nothing_overdue(now)
  proved require has_memory or budget.needs_memory(cell, request)

  // These are the rules as callers see them, so they cover a request that's added later, and a cell
  // that's short of memory.

  // A session ends only when its new cell confirms it, or a caller declares it lost.
  claim every id, was in old cell.sessions {
    cell.sessions.has(id) or may_end_session(request, caller, id, was)
  }

  // A move starts only on that phone's report, and to a neighbor whose lead has lasted.
  claim every id, session in cell.sessions {
    if session.move is some(move) and (old cell.sessions).get(id)?.move is none {
      request is :report(named, _)
        and named == id
        and session.tracker.has_lasting_lead(move.target, cell.policy.time_to_trigger)
        and result == "move {id} {move.target}"
    }
  }

  // A neighbor that has missed a session isn't asked while one that hasn't is waiting its turn.
  claim every id, session in cell.sessions {
    if session.move is some(move) and (old cell.sessions).get(id)?.move is none {
      last_miss(cell, id, move.target) is none or every other: Neighbor {
        if session.tracker.has_lasting_lead(other, cell.policy.time_to_trigger) {
          last_miss(cell, id, other) is not none
        }
      }
    }
  }

  // A move stays as it is until its target answers, or its phone drops.
  claim every id, was in old cell.sessions {
    was.move is none
      or cell.sessions.get(id)?.move == was.move
      or may_settle_move(request, caller, id, was)
  }

  // Only its own neighbor can renew, complete or cancel a reservation.
  claim every id, held in old cell.reservations {
    cell.reservations.get(id) == held or may_change_reservation(request, caller, id, held)
  }

  // A session starts only on an arrival that was promised, or a call that leaves the handover room.
  claim every id, _ in cell.sessions {
    (old cell.sessions).has(id) or match request {
      :arrive(named) => named == id and (old cell.reservations).get(id)?.source == caller
      :call(named) => named == id and cell.free_places() >= cell.policy.handover_room
      else => false
    }
  }

  // What the cell has promised is never refused.
  claim if request is :arrive(id) and (old cell.reservations).get(id)?.source == caller {
    cell.sessions.has(id)
  }

  claim if request is :offer(id) and (old cell.reservations).get(id)?.source == caller {
    cell.reservations.get(id)?.expires == now + cell.policy.reservation_timeout
  }

  claim if request is :confirm(id) and (old cell.sessions).get(id)?.move?.target == caller {
    not cell.sessions.has(id) and result == "released {id}"
  }

  // Every valid report counts, just as it was sent. It keeps its phone from being lost, and moves
  // it if a lead has lasted.
  claim if request is :report(id, report) and is_valid_report(old cell, id, report) {
    was = (old cell.sessions)[id]
    heard = signals.Heard {
      report,
      thresholds: cell.tuner.thresholds,
      max_gap: cell.policy.report_gap,
    }

    cell.sessions.get(id) is some(session)
      and session.last_heard == now
      and identical(session.tracker.reports, was.tracker.reports + [heard])
      and if was.move is none {
        session.tracker.is_best_choice(
          session.move?.target,
          cell.policy.time_to_trigger,
          session.misses,
          cell.roster,
        )
      }
  }

  // A late copy changes nothing, so it can't start, delay or prevent a move.
  claim if request is :report(id, report) and (old cell.sessions).get(id) is some(was) {
    every heard in was.tracker.reports {
      if report.at <= heard.report.at { identical(cell, old cell) }
    }
  }

  // That's so after a quick return too. A phone's time is that of its last valid report, for as
  // long as the cell knows the phone, and one that it didn't know has none.
  claim if request is :report(id, report) and phone_time(old cell, id) is some(latest) {
    if report.at <= latest { identical(cell, old cell) }
  }

  claim every id: SessionId {
    if request is :report(named, report) and named == id and is_valid_report(old cell, id, report) {
      phone_time(cell, id) == report.at
    } else {
      not knows_phone(cell, id) or phone_time(cell, id) == phone_time(old cell, id)
    }
  }

  // While there's memory, a new call or offer is taken if there's room for it.
  claim if has_memory and request is :call(id) and is_unused(old cell, id) {
    cell.sessions.has(id) == (old cell.free_places() > cell.policy.handover_room)
  }

  claim if has_memory and request is :offer(id) and is_unused(old cell, id) {
    (cell.reservations.get(id)?.source == caller) == (old cell.free_places() > 0)
  }

  // Only a call or an offer takes a place, and only a phone that gives one up is remembered.
  claim cell.sessions.size + cell.reservations.size + cell.moved
    <= old cell.sessions.size
      + old cell.reservations.size
      + old cell.moved
      + (if has_memory and request is :call(_) | :offer(_) { 1 } else { 0 })

  claim cell.moved >= old cell.moved
    and cell.departures.size - old cell.departures.size <= cell.moved - old cell.moved

  claim if not has_memory and request is :call(_) { identical(cell, old cell) }

  // Each timer that a request starts has its whole length, and no request turns one back.
  claim every id, session in cell.sessions {
    was = (old cell.sessions).get(id)
    (session.last_heard == now or session.last_heard == was?.last_heard)
      and if session.move is some(move) and was?.move is none {
        move.expires == now + cell.policy.move_timeout
      }
  }

  claim every id, held in cell.reservations {
    (old cell.reservations).get(id) == held or held.expires == now + cell.policy.reservation_timeout
  }

  claim if request is :drop(id, :here) and (old cell.sessions).has(id) {
    cell.sessions.get(id)?.last_heard == now
  }

  // The capacity changes just when it's asked to and all that the cell holds would fit.
  claim match request {
    :set_capacity(places) if old cell.sessions.size + old cell.reservations.size <= places =>
      cell.capacity == places and result == "capacity {places}"
    else => cell.capacity == old cell.capacity
  }

  // That moves no threshold, restarts no timer, breaks no lead and isn't an event.
  claim if request is :set_capacity(_) { is_same_but_for_capacity(cell, old cell) }

  // Raising it takes no room away.
  claim if request is :set_capacity(places) and places >= old cell.capacity {
    cell.capacity == places and cell.free_places() >= old cell.free_places()
  }

  // Only a drop or a return moves a threshold, and no request changes any other setting.
  claim identical(cell.tuner, old cell.tuner) or match request {
    :drop(_, _) => true
    :call(id) | :arrive(id) => (old cell.departures).has(id)
    else => false
  }

  claim cell.policy == old cell.policy

  // A neighbor's threshold never falls over a phone that it has just failed to take.
  claim if request is :drop(id, _) {
    every neighbor, was in old cell.tuner.thresholds {
      if has_just_missed(old cell, id, neighbor, now) {
        cell.tuner.thresholds.get(neighbor) is some(threshold) and threshold >= was
      }
    }
  }

  claim if request is :decline(id) and (old cell.sessions).get(id)?.move?.target == caller {
    last_miss(cell, id, caller) == now
  }

  // A question changes nothing, and nor does `advance`, apart from the timeouts that came before.
  claim if request is :moves
      | :session(_)
      | :status
      | :neighbors
      | :clock
      | :events(_)
      | :capacity
      | :advance(_) {
    identical(cell, old cell)
  }

  {
    if not has_memory { fail Refusal.out_of_memory }
    carry_out(edit cell, caller, request, now)
  } catch refusal {
    "refused {refusal.name}"
  }
}

spec fn may_end_session(request: Request, caller: Neighbor, id: SessionId, was: Session) -> Bool {
  match request {
    :confirm(named) => named == id and was.move?.target == caller
    :drop(named, reconnection) => named == id and reconnection is not :here
    else => false
  }
}

spec fn may_settle_move(request: Request, caller: Neighbor, id: SessionId, was: Session) -> Bool {
  match request {
    :confirm(named) | :decline(named) => named == id and was.move?.target == caller
    :drop(named, _) => named == id
    else => false
  }
}

spec fn may_change_reservation(
  request: Request,
  caller: Neighbor,
  id: SessionId,
  held: Reservation,
) -> Bool {
  match request {
    :offer(named) | :arrive(named) | :cancel(named) => named == id and held.source == caller
    else => false
  }
}

fn carry_out(edit cell: Cell, caller: Neighbor, request: Request, now: Time) -> Text {
  proved require cell.is_no_later_than(now) and cell.has_nothing_overdue(now)

  match request {
    :call(id) => with_verdict("serving {id}", cell.admit_call(id, now))
    :offer(id) => {
      cell.reserve(caller, id, now)
      "reserved {id} {cell.policy.reservation_timeout.ms()}"
    }
    :arrive(id) => with_verdict("serving {id}", cell.admit_arrival(caller, id, now))
    :cancel(id) => {
      cell.cancel_reservation(caller, id, now)
      "canceled {id}"
    }
    :report(id, report) => {
      if cell.hear_report(id, report, now) is some(target) {
        "move {id} {target}"
      } else {
        "stay {id}"
      }
    }
    :moves => {
      waiting = cell.moves_to(caller)
      listing("moves", waiting.first_items(max_listed_moves).map(id => "move {id} {caller}"))
    }
    :confirm(id) => {
      cell.confirm_move(caller, id, now)
      "released {id}"
    }
    :decline(id) => {
      cell.decline_move(caller, id, now)
      "serving {id}"
    }
    :drop(id, reconnection) => {
      verdict = cell.drop(id, reconnection, now)
      with_verdict(if cell.sessions.has(id) { "serving {id}" } else { "lost {id}" }, verdict)
    }
    :session(id) => describe_session(cell, id)
    :status => describe_cell(cell)
    :neighbors => listing("neighbors", describe_neighbors(cell.tuner).sorted())
    :events(after) => listing("events", cell.history.lines_after(after, max_listed_events))
    :capacity => "capacity {cell.capacity}"
    :set_capacity(places) => {
      cell.set_capacity(places)
      "capacity {cell.capacity}"
    }
    // If the clock could be advanced, `respond` has already done so.
    :advance(_) if cell.policy.clock is :real => fail Refusal.real_clock
    :advance(to) if to < now => fail Refusal.stale_time
    :advance(_) | :clock => "clock {now.ms()}"
  }
}

// A listing begins with a line that has its title and size.
fn listing(title: Str, take lines: List<Text>) -> Text {
  lines.insert(0, "{title} {lines.size}")
  lines.join("\n")
}

fn describe_session(cell: Cell, id: SessionId) -> Text {
  if cell.target_of(id) is some(target) { return "moving {id} {target}" }
  if cell.sessions.has(id) { return "serving {id}" }
  if cell.reservations.get(id) is some(reservation) { return "expected {id} {reservation.source}" }
  if cell.departures.get(id) is some(departure) { return "departed {id} {departure.target}" }
  "unknown {id}"
}

fn describe_cell(cell: Cell) -> Text {
  "status active={cell.sessions.size} reserved={cell.reservations.size} free={cell.free_places()}"
    + " admitted={cell.admitted} moved={cell.moved} lost={cell.lost}"
}

fn describe_neighbors(tuner: Tuner) -> List<Text> {
  tuner.thresholds.map((neighbor, threshold) => {
    counts = Fault.all.map(fault => "{fault.name}={tuner.count(neighbor, fault)}")
    "neighbor {neighbor} threshold={threshold} {counts.join(" ")}"
  })
}
