// When the cell next has to look at each of its records, so that it never has to search them all.
import sorted
import ./clock { Time }
import ./names { SessionId }

pub type Record = reservation | session | departure

pub data Timer { at: Time, id: SessionId, record: Record }

// Timers go off in order of time, and then of id. A variant has no order, so the key numbers it.
type SortKey = (Time, SessionId, RecordNumber)
type RecordNumber = Int where 0 <= it <= 2

pub type Timers { queue: sorted.SortedMap<SortKey, ()> = sorted.SortedMap() }
  claim @queue.is_valid()

pub fn Timers.new() -> Timers {
  claim every timer: Timer { not result.has(timer) }

  Timers {}
}

pub spec fn Timers.has(self, timer: Timer) -> Bool {
  @queue.has((timer.at, timer.id, Int(timer.record)))
}

pub fn Timers.start(edit self, at: Time, id: SessionId, record: Record) {
  claim every timer: Timer {
    @has(timer) == ((old self).has(timer) or timer == Timer { at, id, record })
  }

  _ = @queue.put((at, id, Int(record)), ())
}

pub fn Timers.stop(edit self, at: Time, id: SessionId, record: Record) {
  claim every timer: Timer {
    @has(timer) == ((old self).has(timer) and timer != Timer { at, id, record })
  }

  _ = @queue.remove((at, id, Int(record)))
}

// Returns the first timer, if it has gone off by `now`.
pub fn Timers.first_due(self, now: Time) -> Timer? {
  claim match result {
    some(first) => @has(first) and first.at <= now and every timer: Timer {
      if @has(timer) { (first.at, first.id) <= (timer.at, timer.id) }
    }
    none => every timer: Timer {
      if @has(timer) { now < timer.at }
    }
  }

  (at, id, number) = (try @queue.first()).key
  if at <= now { Timer { at, id, record: Record.all[number] } } else { none }
}
