# Reviews

## 2027-01-08, at 6ecc997, after the capacity request was added
**No bug found.**

### What I tried
All of it ran against the built server, over sockets.
- A million random requests from three neighbors, under 200 sets of flags, against a separate model. They reached every verdict and every kind of event, with changes of capacity among them, and every reply matched.
- Eight neighbors at once on the real clock, changing the capacity during calls, offers and timeouts. `free` was never negative, and the history agreed with the totals.
- Strangers, wrong tokens, 500 silent connections, up to 900 that stop reading, and a shutdown meanwhile.
- A line cut short, lines of 4,096 and 4,097 bytes, odd numbers and spaces, the IDs `here` and `at`, the largest times, and odd forms of NEIGHBORS.
- About 100,000 sessions with 65 neighbors. Limits of 16 to 512 MB, with leads that grow in stages, and with cells that thin out and fill again. A phone that had a place was always heard.

### Gaps for the owner to decide
I saw each of these. README.md or NOTES.md allows them, but they could spoil an experiment. Bole sends each line, on the manual clock. "Lead a" means `report a TIME -100 bole=-90` at 0, 250 and 500.

1. **New calls can use up the memory that the handover room needs.** With `STET_MEMORY=64M`, two neighbors and `--capacity 100000 --handover-room 10000`, 41,972 calls get in. The very first `offer x` then gets `refused out_of_memory`, while `status` says `free=58028`. So the room that SPEC.md keeps for handovers is there in name only. Neither the flag nor `capacity 100000` warns that the memory can't hold that many. Should calls stop sooner than offers?
2. **Late copies of reports can move a phone that has come back.** `call a`, lead a, `confirm a`, `offer a` and `arrive a`. The same three reports, relayed late, now get `move a bole`, and so does a fresh `report a 3000 -60 bole=-120`. After `confirm a` and `drop a here`, Bole's threshold rises over that move. This follows from the rule that a new session's first report may have any TIME.
3. **A busy cell can't be drained to a lower capacity.** With `--capacity 3 --handover-room 1`, after `call a` and `call b`, `capacity 1` gets `refused in_use`. After `drop b`, `call c` takes the freed place, and `capacity 1` is refused again. A replay that doesn't check that reply runs its night at the day's capacity. This is the first open question in NOTES.md.
4. **Lowering the capacity can leave the whole handover room to calls.** In that cell, with its two calls, `capacity 2` is accepted, and `offer d` gets `refused full`.
5. **One mistyped TIME loses a healthy session.** After `call a` and `report a 999999999 -60`, its reports at 30000 and 59000 get `refused stale_report`, and at 60000 it's lost as `silent`.
6. **A confirmation that's just too late turns a handover into a loss.** After `call a`, lead a and `advance 5000`, `confirm a` gets `refused no_move`. If the phone did go to Bole, it keeps its place here until it's counted as lost at 60000, and meanwhile `offer a` gets `refused duplicate`.
7. **A cell at its memory limit gets only part of its room back when it thins out.** With 20 neighbors at 192 MB, 29,009 calls got in, and each reported every neighbor leading. After nine in ten were dropped, the cell filled only to 14,044 sessions, and a few seconds later to 21,083. So near that limit, a replay's answers depend on real waiting, even on the manual clock.

## 2027-01-08, at 15a3cbf, a second look where that review didn't go
**One bug found.**

### Bug: a long drive, replayed as README.md shows, hangs for a minute and is mostly lost
**Input.** Start the cell as in README.md, with `--clock manual`. Send a ten-minute drive of 90 phones (9 MB), and then read the replies, as "Replaying a drive" does:

    { echo 'hello demo-token-for-bole'
      printf 'call +2519000000%s\n' {10..99}
      for t in $(seq 0 250 600000); do
        echo "advance $t"
        printf "report +2519000000%s $t -80 bole=-90\n" {10..99}
      done
    } > drive.txt
    exec 3<>/dev/tcp/127.0.0.1/9000
    cat drive.txt >&3
    head -n 218582 <&3 | wc -l

**The right answer** is 218,582 replies, with the clock then at 600000. README.md says that each request gets one reply. Sending first and reading afterwards is the only way of replaying that it shows, and it sets no limit on a drive's length or speed. Its one warning about unread replies is for a cell that's short of memory, which this isn't.

**What it did.** It hung for 61 s, five times out of five. `cat` then exited with 0, and `head` got at most 22,102 replies before "Connection reset by peer". No `error` line came. On a new connection, `clock` said about 60000, so nine tenths of the drive never ran. README.md's `printf` fails in the same way. The size that fails depends on the socket's buffers: here 4.9 MB passed and 5.3 MB failed.

With `cat drive.txt >&3 &`, so that the replies are read meanwhile, the same drive takes 0.3 s. The disconnection itself is the listener's write timeout, which the cell logs once. I count this as a bug all the same, since the documented way of replaying leads to it on an ordinary drive.

### What else I tried
All of it ran against the built server, and did as README.md says.
- That drive with a reader alongside: with CRLF, with the sending side closed early, and with a blank, bad or overlong line in the middle. No earlier reply was lost. Also a shutdown during a replay, and a restart on the same port.
- Memory filled by remembered moves (up to 524,289), at 16 to 128 MB. In 212 such cells, with up to 33 neighbors and names of up to 64 bytes, neighbors could still sign in, and every reserved phone arrived, was declined and moved on.
- Ten real idle minutes, a process that was paused past its deadlines, a full listener, one neighbor's flood beside another's handover, and odd or huge lengths of time in a flag.
- Repeats of `arrive`, `confirm` and `drop`, and a drop of a phone that's both departed and expected.

### More gaps for the owner to decide
I saw each of these, and README.md or NOTES.md allows them. Bole sends each line, on the manual clock.

8. **Two neighbors that don't answer keep a phone from a third.** With a third neighbor, Kera, send `call a`. Every 250 ms for ten minutes, advance and send `report a TIME -110 bole=-70 piassa=-71 kera=-72`, and confirm nothing. Bole and Piassa are each asked 60 times, and Kera never, though it leads by 38 dB throughout. Three neighbors that decline at once shut out a fourth in the same way, and a drop there then lowers that one's threshold as `too_late`. Should a neighbor that hasn't been asked yet go first?
9. **One spike can choose where a phone goes.** After `call a`, send `report a TIME -100 bole=-70 piassa=-96` at 0 and 250, and at 500 the same with `piassa=-60`. That gets `move a piassa`, and so does the next report, in which Piassa is 26 dB weaker than Bole again. The spike doesn't trigger the move, but it does pick the target.
10. **A late copy of a drop ends the phone's next session.** `call a`, `drop a at bole` and `call a`. Piassa then passes on the same `drop a at bole`. The new session is lost too, and Bole's threshold has fallen from 3 to 1 over one drop.
11. **Asking for `moves` often makes a replay in a large cell slow.** With 99,990 sessions, three reports for each take 0.4 s. With `moves` after each report they take 131 s, though no phone is moving.
