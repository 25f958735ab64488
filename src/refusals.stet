// Why the cell turned a request down. Callers see these names.
pub type Refusal =
  | full              // There's no room for this kind of session.
  | duplicate         // The cell already has a session or a reservation with this id.
  | no_reservation    // The caller has no reservation with this id.
  | unknown_session   // The cell doesn't serve this session.
  | unknown_neighbor  // The request names a cell that isn't a neighbor.
  | stale_report      // The cell has already had this report, or a later one.
  | no_move           // This session isn't moving to the caller.
  | in_use            // The cell's sessions and reservations wouldn't fit in that capacity.
  | out_of_memory     // There isn't the memory to see another phone through.
  | real_clock        // Only the manual clock can be advanced.
  | stale_time        // The manual clock is already past this time.
