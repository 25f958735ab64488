# Notes

## Open questions
- **How does a call end normally?** SPEC.md releases a session only when its new cell confirms or it's declared lost, so there's no hang-up. A caller ends a call by declaring it lost, which moves no threshold but is counted as a drop.
- **Should anything survive a restart?** SPEC.md doesn't ask for it, and an experiment should start from a known state. So each start is an empty cell with its starting thresholds.
- **Who places new calls and reports drops?** The only callers are neighbors, so any of them may, for any phone.

## What must always hold
1. The cell never takes on more than it can carry: its sessions and reservations together stay within its capacity.
2. A new call never takes the room that's kept for handovers.
3. A phone that was promised room gets it, if it arrives in time.
4. The cell keeps my session until the cell that I was sent to confirms it, or it's declared lost.
5. One brief signal spike never moves my phone.
6. A neighbor's threshold never leaves the set limits. It falls only when a handover came too late, and rises only when one came too soon.
