// The one cell that all connections share. It carries out each request, and words its reply.
import ./budget { Budget }
import ./cell { Cell }
import ./clock { CellClock, Time }
import ./names { Neighbor, SessionId }
import ./protocol { Request }
import ./refusals { Refusal }
import ./rules { may_change_reservation, may_end_session, may_settle_move }
import ./tuning { Tuner }
import ./verdicts { Fault, with_verdict }

const max_listed_moves = 1_000
const max_listed_events = 1_000

pub shared port SharedStation = Station { respond }

pub type Station { cell: Cell, clock: CellClock, budget: Budget }
  claim @clock.kind == @cell.policy.clock and @cell.is_no_later_than(@clock.now)

pub fn Station.new(take cell: Cell) -> Station {
  proved require cell.sessions.is_empty()
  claim result.clock.now == 0s

  budget = Budget(cell.roster)
  clock = CellClock(cell.policy.clock)
  Station { cell, clock, budget }
}

// Callers only see the cell through its replies, so it needs no timer of its own.
fn Station.respond(edit self, caller: Neighbor, request: Request) -> Text {
  // The cell is given this caller's request, and a time that the clock has reached.
  claim before answer(_, who, asked, at, _) {
    who == caller and identical(asked, request) and CellClock.tick returned at
  }

  claim before Cell.expire(_, at) { CellClock.tick returned at }

  // Each request is answered once, and no check here can turn it away first.
  claim answer.calls.size == 1 and last answer returned reply and reply == result

  // Besides the request, only its own timeout ends a session, a move or a reservation.
  claim last answer(now: at) returned _ and every id, was in old @cell.sessions {
    at >= was.last_heard + @cell.policy.silence_timeout or match @cell.sessions.get(id) {
      none => may_end_session(request, caller, id, was)
      some(session) => if was.move is some(move) and at < move.expires {
        session.move == move or may_settle_move(request, caller, id, was)
      }
    }
  }

  claim last answer(now: at) returned _ and every id, held in old @cell.reservations {
    @cell.reservations.get(id) == held
      or may_change_reservation(request, caller, id, held)
      or at >= held.expires
  }

  claim @cell.policy == old @cell.policy
  claim @cell.capacity == old @cell.capacity or request == :set_capacity(@cell.capacity)

  // Only `advance` moves the manual clock, and only forward.
  claim if @cell.policy.clock is :manual {
    last answer(now: at) returned _
      and at == @clock.now
      and at == if request is :advance(to) { max(to, old @clock.now) } else { old @clock.now }
  }

  // No request finds anything that's past its deadline.
  claim before answer(found, _, _, at, _) { found.has_nothing_overdue(at) }

  // **Handover room.** A call that gets in leaves memory for a roomful of offers. Only an offer
  // takes from that, and while any is left, no offer is turned away for lack of memory.
  claim if request is :call(_) and @cell.admitted > old @cell.admitted {
    @budget.offers_left(@cell) >= @cell.policy.handover_room
  }

  claim @budget.offers_left(@cell) + (if request is :offer(_) { 1 } else { 0 })
    >= min(old @budget.offers_left(old @cell), @cell.policy.handover_room)

  claim before answer(_, _, asked, _, has_memory) {
    if asked is :offer(_) and not has_memory {
      min(old @budget.offers_left(old @cell), old @cell.policy.handover_room) <= 0
    }
  }

  now = @clock.tick(if request is :advance(to) { to } else { none })
  @cell.expire(now)

  // These come after the timeouts, since those may be the only thing that can free any memory.
  @cell.shrink()
  has_memory = @budget.approve(@cell, request)

  answer(edit @cell, caller, request, now, has_memory)
}

// Carries out the request or refuses it. `has_memory` is what the budget said of this request.
fn answer(edit cell: Cell, caller: Neighbor, request: Request, now: Time, has_memory: Bool) -> Text
    uses nothing {
  proved require cell.is_no_later_than(now) and cell.has_nothing_overdue(now)
  proved require has_memory or budget.needs_memory(cell, request)

  // Admission and reservations
  claim rules.admits_only_with_room(old cell, cell, caller, request)
  claim if has_memory { rules.takes_what_fits(old cell, cell, caller, request) }
  claim rules.keeps_reservations(old cell, cell, caller, request)
  claim rules.honors_reservations(old cell, cell, caller, request, now)

  // Reports
  claim rules.hears_valid_report(old cell, cell, request, now)
  claim rules.ignores_late_report(old cell, cell, request)
  claim rules.keeps_phone_times(old cell, cell, request)

  // Moves and release
  claim rules.moves_only_on_lasting_lead(old cell, cell, request, result)
  claim rules.keeps_moves(old cell, cell, caller, request)
  claim rules.keeps_sessions(old cell, cell, caller, request)
  claim rules.releases_on_confirmation(old cell, cell, caller, request, result)

  // Misses and thresholds
  claim rules.counts_decline_as_miss(old cell, cell, caller, request, now)
  claim rules.asks_neighbors_in_turn(old cell, cell)
  claim rules.tunes_only_on_drop_or_return(old cell, cell, request)
  claim rules.never_rewards_miss(old cell, cell, request, now)

  // Timers
  claim rules.starts_whole_timers(old cell, cell, now)
  claim rules.restarts_silence_on_recovery(old cell, cell, request, now)

  // Capacity, which is the only setting that a request can change
  claim rules.resizes_if_all_fits(old cell, cell, request, result)
  claim rules.resizing_changes_nothing_else(old cell, cell, request)
  claim rules.raising_takes_no_room_away(old cell, cell, request)
  claim cell.policy == old cell.policy

  // Memory
  claim rules.takes_place_only_with_memory(old cell, cell, request, has_memory)
  claim rules.remembers_only_moved_phones(old cell, cell)
  claim if not has_memory { identical(cell, old cell) }

  // Questions
  claim rules.questions_change_nothing(old cell, cell, request)

  {
    if not has_memory { fail Refusal.out_of_memory }
    carry_out(edit cell, caller, request, now)
  } catch refusal {
    "refused {refusal.name}"
  }
}

fn carry_out(edit cell: Cell, caller: Neighbor, request: Request, now: Time) -> Text {
  proved require cell.is_no_later_than(now) and cell.has_nothing_overdue(now)

  match request {
    :call(id) => with_verdict("serving {id}", cell.admit_call(id, now))
    :offer(id) => {
      cell.reserve(caller, id, now)
      "reserved {id} {cell.policy.reservation_timeout.ms()}"
    }
    :arrive(id) => with_verdict("serving {id}", cell.admit_arrival(caller, id, now))
    :cancel(id) => {
      cell.cancel_reservation(caller, id, now)
      "canceled {id}"
    }
    :report(id, report) => {
      if cell.hear_report(id, report, now) is some(target) {
        "move {id} {target}"
      } else {
        "stay {id}"
      }
    }
    :moves => {
      waiting = cell.moves_to(caller)
      listing("moves", waiting.first_items(max_listed_moves).map(id => "move {id} {caller}"))
    }
    :confirm(id) => {
      cell.confirm_move(caller, id, now)
      "released {id}"
    }
    :decline(id) => {
      cell.decline_move(caller, id, now)
      "serving {id}"
    }
    :drop(id, reconnection) => {
      verdict = cell.drop(id, reconnection, now)
      with_verdict(if cell.sessions.has(id) { "serving {id}" } else { "lost {id}" }, verdict)
    }
    :session(id) => describe_session(cell, id)
    :status => describe_cell(cell)
    :neighbors => listing("neighbors", describe_neighbors(cell.tuner).sorted())
    :events(after) => listing("events", cell.history.lines_after(after, max_listed_events))
    :capacity => "capacity {cell.capacity}"
    :set_capacity(places) => {
      cell.set_capacity(places)
      "capacity {cell.capacity}"
    }
    // If the clock could be advanced, `respond` has already done so.
    :advance(_) if cell.policy.clock is :real => fail Refusal.real_clock
    :advance(to) if to < now => fail Refusal.stale_time
    :advance(_) | :clock => "clock {now.ms()}"
  }
}

// A listing begins with a line that has its title and size.
fn listing(title: Str, take lines: List<Text>) -> Text {
  lines.insert(0, "{title} {lines.size}")
  lines.join("\n")
}

fn describe_session(cell: Cell, id: SessionId) -> Text {
  if cell.target_of(id) is some(target) { return "moving {id} {target}" }
  if cell.sessions.has(id) { return "serving {id}" }
  if cell.reservations.get(id) is some(reservation) { return "expected {id} {reservation.source}" }
  if cell.departures.get(id) is some(departure) { return "departed {id} {departure.target}" }
  "unknown {id}"
}

fn describe_cell(cell: Cell) -> Text {
  "status active={cell.sessions.size} reserved={cell.reservations.size} free={cell.free_places()}"
    + " admitted={cell.admitted} moved={cell.moved} lost={cell.lost}"
}

fn describe_neighbors(tuner: Tuner) -> List<Text> {
  tuner.thresholds.map((neighbor, threshold) => {
    counts = Fault.all.map(fault => "{fault.name}={tuner.count(neighbor, fault)}")
    "neighbor {neighbor} threshold={threshold} {counts.join(" ")}"
  })
}
