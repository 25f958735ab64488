// The settings of one run of the cell. Each field is a flag, and its comment is the flag's help.
import cli
import ./clock { ClockKind }

pub type Capacity = Int where 1 <= it <= 100_000
pub type HistorySize = Int where 1 <= it <= 1_000_000
pub type Decibels = Int where 0 <= it <= 200
pub type Timeout = Duration where it > 0s, "must be above 0"

// The lower limit keeps any setting from letting a spike through.
pub type TimeToTrigger = Duration where it >= 100ms, "must be at least 100ms"

pub data Policy {
  capacity: Capacity = 100,                // how many sessions and reservations fit at first
  handover_room: Size = 10,                // how many of those places new calls have to leave free
  reservation_timeout: Timeout = 5s,       // how long room is held for an offered session
  move_timeout: Timeout = 5s,              // how long a neighbor has to confirm a move
  silence_timeout: Timeout = 60s,          // how long a session may go without a report
  settling_time: Timeout = 5s,             // how long a handover is blamed for a drop or a return
  time_to_trigger: TimeToTrigger = 500ms,  // how long a neighbor has to lead before a move
  report_gap: Timeout = 2s,                // the longest gap between the reports of one lead
  threshold: Decibels = 3,                 // how many dB a neighbor's lead has to exceed at first
  min_threshold: Decibels = 1,             // the lowest that a threshold may be nudged
  max_threshold: Decibels = 10,            // the highest that a threshold may be nudged
  clock: ClockKind = :real,                // whether timeouts follow real time, or only `advance`
  history: HistorySize = 10_000,           // how many of the latest events are kept
}
  where handover_room <= capacity, "--handover-room is above --capacity",
    min_threshold <= threshold <= max_threshold, "--threshold is outside its limits"

pub Policy is cli.Cli { clock as "--clock" }
