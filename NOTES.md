# Notes

## What must always hold
1. The cell never takes on more than it can carry: its sessions and reservations together stay within its capacity.
2. A new call never takes the room that's kept for handovers, neither its places nor its memory.
3. A phone that was promised room gets it, if it arrives in time.
4. The cell keeps a session until the cell that it was sent to confirms it, or it's declared lost.
5. One brief signal spike never starts a move.
6. A neighbor's threshold never leaves the set limits. It rises only when a handover came too soon. It falls only when one came too late, and never over a phone that the neighbor has just failed to take.
7. A shortage of memory only turns away new calls and offers, even when every neighbor has declined every phone. A phone that has a place is still heard and handed over, the clock still moves, and no event is lost.
8. A late copy of a report never starts, delays or prevents a move, during its session or after a quick return.
9. A neighbor that has missed a session is never asked ahead of one that hasn't and whose lead has lasted.
10. On the manual clock, one jump leaves the same cell and history as any smaller steps to the same time, and real waiting changes neither. But a replay in which a request gets `refused out_of_memory` may not repeat exactly.
11. Every admission, and every end of a session, makes exactly one event.
12. A change of capacity moves no threshold, restarts no timer and breaks no lead. Raising it never turns away a call or an offer that the cell would otherwise have taken at that moment.

## Other rules
- Any neighbor may place a call or report a drop for any phone, since one team plays them all.
- There's no hang-up. A caller ends a call with `drop ID`, which moves no threshold but counts as lost.
- Repeating an offer renews its reservation, and takes no second place.
- A phone that has only a reservation isn't served yet, so its reports are refused.
- A report that leaves a neighbor out ends that neighbor's lead.
- If neither misses nor strength decide between two neighbors, the phone goes to the one that its last report lists first.
- Once a move is asked for, each report repeats it until it's settled, even if the signal recovers, since the target may already be acting on it.
- Moves that began at the same moment are equally urgent. `moves` lists them in no promised order, but in the same one whenever a drive is replayed.
- For a phone that was already released, `drop ID here` only gives a verdict. The phone needs a `call` or an `offer` to get back in.
- A timeout that isn't whole milliseconds keeps its exact length. Its event's TIME is rounded down, and the manual clock only ends it at the next whole millisecond.
- A call needs memory for the whole handover room, even while the capacity is below that.
