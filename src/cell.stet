// The cell: whom it serves, and every way in which that can change. Nothing here waits or reads the
// clock. A request that's refused changes nothing, so each method makes its checks first.
import ./names { SessionId }
import ./policy { Policy }

// Why the cell turned a request down. Callers see these names.
pub type Refusal =
  | full       // There's no room for this kind of session.
  | duplicate  // The cell already has a session with this id.

pub data Session {}

pub type Cell {
  pub readonly policy: Policy,
  pub readonly sessions: Map<SessionId, Session> = Map(),
}
  // **Capacity.** The cell never holds more than it can carry.
  claim @sessions.size <= @policy.capacity

pub fn Cell.new(policy: Policy) -> Cell { Cell { policy } }

pub fn Cell.free_places(self) -> Int { @policy.capacity - @sessions.size }

pub fn Cell.admit_call(edit self, id: SessionId) {
  // **Handover room.** After a new call, all of the room that's kept for handovers is still free.
  claim if succeeds { @sessions.size + @policy.handover_room <= @policy.capacity }

  if @sessions.has(id) { fail Refusal.duplicate }
  if @free_places() <= @policy.handover_room { fail Refusal.full }
  @sessions[id] = Session {}
}
