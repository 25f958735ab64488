# Reviews

## 2027-01-08, at 6ecc997, after the capacity request was added
**No bug found.**

### What I tried
All of it ran against the built server, over sockets.
- A million random requests from three neighbors, under 200 sets of flags, against a separate model. They reached every verdict and every kind of event, with changes of capacity among them, and every reply matched.
- Eight neighbors at once on the real clock, changing the capacity during calls, offers and timeouts. `free` was never negative, and the history agreed with the totals.
- Strangers, wrong tokens, 500 silent connections, up to 900 that stop reading, and a shutdown meanwhile.
- A line cut short, lines of 4,096 and 4,097 bytes, odd numbers and spaces, the IDs `here` and `at`, the largest times, and odd forms of NEIGHBORS.
- About 100,000 sessions with 65 neighbors. Limits of 16 to 512 MB, with leads that grow in stages, and with cells that thin out and fill again. A phone that had a place was always heard.

### Gaps for the owner to decide
I saw each of these. README.md or NOTES.md allows them, but they could spoil an experiment. Bole sends each line, on the manual clock. "Lead a" means `report a TIME -100 bole=-90` at 0, 250 and 500.

1. **New calls can use up the memory that the handover room needs.** With `STET_MEMORY=64M`, two neighbors and `--capacity 100000 --handover-room 10000`, 41,972 calls get in. The very first `offer x` then gets `refused out_of_memory`, while `status` says `free=58028`. So the room that SPEC.md keeps for handovers is there in name only. Neither the flag nor `capacity 100000` warns that the memory can't hold that many. Should calls stop sooner than offers?
2. **Late copies of reports can move a phone that has come back.** `call a`, lead a, `confirm a`, `offer a` and `arrive a`. The same three reports, relayed late, now get `move a bole`, and so does a fresh `report a 3000 -60 bole=-120`. After `confirm a` and `drop a here`, Bole's threshold rises over that move. This follows from the rule that a new session's first report may have any TIME.
3. **A busy cell can't be drained to a lower capacity.** With `--capacity 3 --handover-room 1`, after `call a` and `call b`, `capacity 1` gets `refused in_use`. After `drop b`, `call c` takes the freed place, and `capacity 1` is refused again. A replay that doesn't check that reply runs its night at the day's capacity. This is the first open question in NOTES.md.
4. **Lowering the capacity can leave the whole handover room to calls.** In that cell, with its two calls, `capacity 2` is accepted, and `offer d` gets `refused full`.
5. **One mistyped TIME loses a healthy session.** After `call a` and `report a 999999999 -60`, its reports at 30000 and 59000 get `refused stale_report`, and at 60000 it's lost as `silent`.
6. **A confirmation that's just too late turns a handover into a loss.** After `call a`, lead a and `advance 5000`, `confirm a` gets `refused no_move`. If the phone did go to Bole, it keeps its place here until it's counted as lost at 60000, and meanwhile `offer a` gets `refused duplicate`.
7. **A cell at its memory limit gets only part of its room back when it thins out.** With 20 neighbors at 192 MB, 29,009 calls got in, and each reported every neighbor leading. After nine in ten were dropped, the cell filled only to 14,044 sessions, and a few seconds later to 21,083. So near that limit, a replay's answers depend on real waiting, even on the manual clock.
