// What a dropped session or a quick return says about the timing of this cell's handovers.
import ./names { Neighbor }

// Where a phone found service again after its link dropped.
pub type Reconnection = nowhere | here | at(Neighbor)

pub type Fault =
  | too_late      // The phone dropped before it was handed to the neighbor, and then went there.
  | too_early     // The phone dropped on being handed to the neighbor, and came back here.
  | wrong_cell    // The phone dropped on being handed to the neighbor, and went to another.
  | quick_return  // The phone was handed to the neighbor, and was soon admitted here again.
  | not_taken     // The neighbor had just failed to take the phone, which dropped and went there.

pub type Verdict =
  | blame(Fault, Neighbor)
  | coverage     // No other cell would have done better.
  | bad_arrival  // The phone had only just been handed here, so the fault is its last cell's.

// How far a phone had got when it dropped.
pub spec data Progress {
  sent_to: Neighbor?,
  was_released: Bool,
  had_just_arrived: Bool = false,
  just_missed_by: List<Neighbor> = [],
}

// README.md's table of verdicts. Each is given exactly when its row applies, which leaves
// `coverage` for any other drop.
pub spec fn is_due(verdict: Verdict, progress: Progress, reconnection: Reconnection) -> Bool {
  Progress { sent_to, was_released, had_just_arrived, just_missed_by } = progress
  went_astray = reconnection is :at(found) and sent_to is some(target) and found != target
  was_held_back = reconnection is :at(_) and not went_astray and not was_released
  (verdict is :bad_arrival) == (was_held_back and had_just_arrived) and every neighbor: Neighbor {
    was_needed = was_held_back and not had_just_arrived and reconnection == :at(neighbor)
    (verdict == :blame(:too_late, neighbor)) == (was_needed and not just_missed_by.has(neighbor))
      and (verdict == :blame(:not_taken, neighbor)) == (was_needed and just_missed_by.has(neighbor))
      and (verdict == :blame(:too_early, neighbor))
        == (sent_to == neighbor and reconnection is :here)
      and (verdict == :blame(:wrong_cell, neighbor)) == (sent_to == neighbor and went_astray)
      and verdict != :blame(:quick_return, neighbor)
  }
}

// What had happened to a session within the settling time before it dropped.
pub data Recent {
  has_arrived: Bool = false,  // It was handed to this cell.
  was_missed: Bool = false,   // The neighbor that the phone then found failed to take it.
}

// Judges the drop of a session that this cell still had.
pub fn judge_drop(reconnection: Reconnection, moving_to: Neighbor?, recent: Recent) -> Verdict {
  // A handover is only late or not taken if the phone went on to choose that neighbor, and only
  // hasty if it didn't.
  claim if result is :blame(fault, neighbor) {
    if fault is :too_late | :not_taken {
      reconnection == :at(neighbor)
    } else {
      moving_to == neighbor and reconnection != :at(neighbor)
    }
  }

  if moving_to is some(target) and reconnection != :at(target) {
    return judge_drop_after_move(reconnection, target)
  }

  match reconnection {
    :at(_) if recent.has_arrived => :bad_arrival
    :at(found) => :blame(if recent.was_missed { :not_taken } else { :too_late }, found)
    :here | :nowhere => :coverage
  }
}

// Judges the drop of a session that was just sent to `target`.
pub fn judge_drop_after_move(reconnection: Reconnection, target: Neighbor) -> Verdict {
  claim if result is :blame(fault, neighbor) {
    fault is not :too_late and neighbor == target and reconnection != :at(target)
  }

  match reconnection {
    :here => :blame(:too_early, target)
    :at(found) => if found == target { :coverage } else { :blame(:wrong_cell, target) }
    :nowhere => :coverage
  }
}

// A verdict is worded the same way in a reply and in an event.
pub fn with_verdict(words: Str, verdict: Verdict?) -> Text {
  match verdict {
    none => words
    some(:blame(fault, neighbor)) => "{words} {fault.name} {neighbor}"
    some(:coverage) => "{words} coverage"
    some(:bad_arrival) => "{words} bad_arrival"
  }
}
