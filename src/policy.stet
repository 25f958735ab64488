// The settings of one run of the cell. Each field is a flag, and its comment is the flag's help.
import cli

pub type Capacity = Int where 1 <= it <= 100_000
pub type Decibels = Int where 0 <= it <= 200
pub type Timeout = Duration where it > 0s, "must be above 0"

pub data Policy {
  capacity: Capacity = 100,           // how many sessions and reservations the cell can hold
  handover_room: Size = 10,           // how many of those places new calls have to leave free
  reservation_timeout: Timeout = 5s,  // how long room is held for an offered session
} where handover_room <= capacity, "--handover-room is above --capacity"

pub Policy is cli.Cli
