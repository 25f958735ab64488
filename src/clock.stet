// The cell's own clock, which all of its timeouts follow.

// A time by the cell's clock, which starts at 0.
pub type Time = Duration

pub type CellClock { started: MonotonicTime }

pub fn CellClock.new() -> CellClock { CellClock { started: Clock.monotonic() } }

pub fn CellClock.now(self) -> Time {
  claim last Clock.monotonic returned at and result == at - @started

  Clock.monotonic() - @started
}
