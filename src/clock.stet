// The cell's own clock, which all of its timeouts follow.

// A time by the cell's clock, which starts at 0.
pub type Time = Duration

pub type ClockKind = real | manual

pub type CellClock = real(started: MonotonicTime) | manual(now: Time)

pub fn CellClock.new(kind: ClockKind) -> CellClock {
  claim if kind is :manual { result == :manual(0s) } else { result is :real(_) }

  match kind {
    :real => :real(Clock.monotonic())
    :manual => :manual(0s)
  }
}

pub fn CellClock.now(self) -> Time {
  claim match self {
    :real(started) => last Clock.monotonic returned at and result == at - started
    :manual(now) => result == now
  }

  match self {
    :real(started) => Clock.monotonic() - started
    :manual(now) => now
  }
}

// Only a manual clock can be moved, and only forward.
pub fn CellClock.advance(edit self, to: Time) {
  if self is :manual(now) and to > now { self = :manual(to) }
}
