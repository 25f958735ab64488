# Notes

## Open questions
None.

## What must always hold
1. The cell never takes on more than it can carry: its sessions and reservations together stay within its capacity.
2. A new call never takes the room that's kept for handovers, neither its places nor its memory.
3. A phone that was promised room gets it, if it arrives in time.
4. The cell keeps my session until the cell that I was sent to confirms it, or it's declared lost.
5. One brief signal spike never moves my phone.
6. A neighbor's threshold never leaves the set limits. It falls only when a handover came too late, and rises only when one came too soon.
7. A shortage of memory only turns away new calls and offers, even when every neighbor has declined every phone. A phone that has a place is still heard and handed over, the clock still moves, and no event is lost.
8. A late copy of a report never starts, delays or prevents a move, during its session or after a quick return.
9. A neighbor's threshold never falls over a phone that it has just failed to take.
10. On the manual clock, one jump leaves the same cell and history as any smaller steps to the same time, and real waiting changes neither. But a replay in which a request gets `refused out_of_memory` may not repeat exactly.
11. Every admission, and every end of a session, makes exactly one event.
12. Raising the capacity never turns away a call or an offer that the cell would otherwise have taken at that moment.
13. A change of capacity moves no threshold, restarts no timer and breaks no neighbor's lead.
14. A neighbor that has missed a session is never asked ahead of one that hasn't and whose lead has lasted.

## Other rules
- Any neighbor may place a call or report a drop for any phone, since one team plays them all.
- There's no hang-up. A caller ends a call with `drop ID`, which moves no threshold but counts as lost.
- Repeating an offer renews its reservation, and takes no second place.
- A phone that has only a reservation isn't served yet, so its reports are refused.
- Once a move is asked for, each report repeats it until it's settled, even if the signal recovers, since the target may already be acting on it.
- A confirmation that comes after the move's timeout is refused, and the session stays here.
- If neither misses nor strength decide between two neighbors, the phone goes to the one that its last report lists first.
- A report that leaves a neighbor out ends that neighbor's lead.
- Only an admission, an accepted report or `drop ID here` restarts a session's silence timer. A session that's lost to silence gets no verdict.
- `drop ID here` withdraws a pending move. For a phone that was already released it only gives a verdict, and the phone needs a `call` or an `offer` to get back in.
- A completed move is judged at most once, by the first drop or return that follows it. A return counts whether it comes by a handover or as a new call.
- A fault is counted even if the threshold is already at its limit.
- On either clock, a timeout never ends early, and a request that comes at its deadline or later finds it ended.
- A timeout that isn't whole milliseconds keeps its exact length. Its event's TIME is rounded down, and the manual clock only ends it at the next whole millisecond.
- Moves that began at the same moment are equally urgent. `moves` lists them in no promised order, but in the same one whenever a drive is replayed.
- The capacity may be lowered to just what the cell holds, even if that leaves none of the handover room free.
- A call needs memory for the whole handover room, even while the capacity is below that.
- A refused change of capacity isn't remembered, so it doesn't take effect when the cell has emptied.
