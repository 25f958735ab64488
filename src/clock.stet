// The cell's own clock, which all of its timeouts follow.

// A time by the cell's clock, which starts at 0.
pub type Time = Duration

pub type ClockKind = real | manual

pub type CellClock {
  pub readonly kind: ClockKind,
  pub readonly now: Time = 0s,
  started: MonotonicTime,
}
  // The clock never goes back, which the cell's timers rely on.
  claim every method {
    @now >= old @now and @kind == old @kind and @started == old @started
  }

pub fn CellClock.new(kind: ClockKind) -> CellClock {
  claim result.kind == kind and result.now == 0s

  CellClock { kind, started: Clock.monotonic() }
}

// Brings the clock up to date, and returns its time. Only a manual one heeds `asked`.
pub fn CellClock.tick(edit self, asked: Time?) -> Time {
  claim result == @now
  claim match @kind {
    :real => last Clock.monotonic returned at and @now == max(old @now, at - @started)
    :manual => @now == if asked is some(to) and to > old @now { to } else { old @now }
  }

  reached = if @kind is :real { some(Clock.monotonic() - @started) } else { asked }
  if reached is some(time) and time > @now { @now = time }
  @now
}
