// These tests run the real main on a simulated network and clock.
import json
import tasks
import server/scenarios { checkpoint, close, send_sigterm, start, wait, write_bytes }

with scenarios

// ## Starting a cell

const manual_clock: List<Text> = ["--clock=manual"]

// One of the three is kept for handovers.
const three_places: List<Text> = ["--capacity=3", "--handover-room=1"]

const two_neighbors: List<Text> = ["bole", "piassa"]
const three_neighbors: List<Text> = ["bole", "merkato", "piassa"]

fn token_of(name: Str) -> Text { "{name}-0123456789abcdef" }

// Each setting is a flag, or an environment variable as NAME=value.
fn run_main(settings: [Text], autostart: Bool = true, scene: fn()) {
  scenarios.run(main, autostart, settings: ["--listen=127.0.0.1:8090"] + settings, scene: scene)
}

// Starts a cell, and signs each neighbor in on a connection that has its name.
fn with_cell(flags: [Text] = [], neighbors: [Text] = two_neighbors, scene: fn()) {
  tokens = neighbors.map(name => "{name}:{token_of(name)}").join(",")
  run_main(["NEIGHBORS={tokens}"] + flags, () => {
    for name in neighbors {
      expect send(name, "hello {token_of(name)}") == "welcome {name}"
    }

    scene()
  })
}

// ## Playing its neighbors

// Sends lines on the named connection, and returns the replies. This takes 100 ms.
fn send(connection: Str, lines: Str) -> Text {
  write_bytes(connection, "{lines}\n", 1s).bytes().utf8_lossy().trim_end()
}

// The lines of three reports that are just enough for a lead to last. This cell is at -100 dBm.
fn lead_reports(id: Str, levels: Str, from_ms: Int = 0) -> Text {
  [0, 250, 500].map(ms => "report {id} {from_ms + ms} -100 {levels}").join("\n")
}

// Starts a move. Unless `levels` says otherwise, the phone only hears `to`, which leads by 20 dB.
fn lead(id: Str, to: Str, from_ms: Int = 0, levels: Str? = none, reporter: Str = "bole") {
  only_target = "{to}=-80"
  replies = send(reporter, lead_reports(id, levels else only_target, from_ms))
  expect replies == "stay {id}\nstay {id}\nmove {id} {to}"
}

fn call_and_hand_over(id: Str, to: Str) {
  expect send(to, "call {id}") == "serving {id}"
  lead(id, to)
  expect send(to, "confirm {id}") == "released {id}"
}

// ## Tests

test "new calls are admitted until only the handover room is left" {
  with_cell(three_places, () => {
    expect send("bole", "call abebe") == "serving abebe"
    expect send("piassa", "call abebe") == "refused duplicate"
    expect send("piassa", "call hana") == "serving hana"
    expect send("bole", "call dawit") == "refused full"
  })
}

test "calls that come at once can't take the handover room" {
  with_cell(three_places, three_neighbors, () => {
    replies = simulate(only: [], () => {
      tasks.map(three_neighbors, name => send(name, "call from-{name}"))
    })

    expect replies.count(reply => reply.starts_with("serving")) == 2
    expect replies.has("refused full")
  })
}

test "a handover can take the room that calls can't, and no more" {
  with_cell(three_places, () => {
    expect send("bole", "call abebe\ncall hana") == "serving abebe\nserving hana"
    expect send("bole", "offer dawit") == "reserved dawit 5000"
    expect send("piassa", "offer meron") == "refused full"
    expect send("piassa", "session dawit") == "expected dawit bole"
    expect send("bole", "status").starts_with("status active=2 reserved=1 free=0")

    expect send("bole", "arrive dawit") == "serving dawit"
    expect send("bole", "status").starts_with("status active=3 reserved=0 free=0")
  })
}

test "a reservation belongs to the neighbor that asked for it" {
  with_cell(three_places, () => {
    expect send("bole", "offer dawit") == "reserved dawit 5000"
    expect send("piassa", "offer dawit") == "refused duplicate"
    expect send("piassa", "call dawit") == "refused duplicate"
    expect send("piassa", "arrive dawit") == "refused no_reservation"
    expect send("piassa", "cancel dawit") == "refused no_reservation"
    expect send("bole", "cancel dawit") == "canceled dawit"
    expect send("bole", "session dawit") == "unknown dawit"
  })
}

test "a reservation runs out, unless the offer is repeated" {
  with_cell(three_places, () => {
    _ = send("bole", "offer dawit\noffer meron")
    wait(3s)
    expect send("bole", "offer meron") == "reserved meron 5000"
    wait(3s)
    expect send("bole", "arrive dawit") == "refused no_reservation"
    expect send("bole", "arrive meron") == "serving meron"
  })
}

test "of the offers that come at once for the last place, one gets it" {
  with_cell(three_places, three_neighbors, () => {
    _ = send("bole", "call abebe\ncall hana")
    replies =
      simulate(only: [], () => tasks.map(three_neighbors, name => send(name, "offer {name}")))
    expect replies.count(reply => reply.starts_with("reserved")) == 1
    expect replies.count(reply => reply == "refused full") == 2
  })
}

test "a session keeps its place until its new cell confirms" {
  with_cell(three_places, three_neighbors, () => {
    _ = send("bole", "call abebe\ncall hana")
    expect send("bole", "confirm abebe") == "refused no_move"
    lead("abebe", to: "bole", reporter: "merkato")
    expect send("bole", "moves") == "moves 1\nmove abebe bole"
    expect send("piassa", "moves") == "moves 0"
    expect send("piassa", "report abebe 750 -70") == "move abebe bole"
    expect send("piassa", "confirm abebe") == "refused no_move"
    expect send("piassa", "decline abebe") == "refused no_move"
    expect send("piassa", "session abebe") == "moving abebe bole"
    expect send("piassa", "call dawit") == "refused full"

    expect send("bole", "confirm abebe") == "released abebe"
    expect send("bole", "confirm abebe") == "refused unknown_session"
    expect send("piassa", "call dawit") == "serving dawit"
  })
}

test "a move that isn't confirmed in time is withdrawn, and the session stays" {
  with_cell(three_places, () => {
    _ = send("bole", "call abebe")
    lead("abebe", to: "bole")
    wait(5s)
    expect send("bole", "confirm abebe") == "refused no_move"
    expect send("bole", "session abebe") == "serving abebe"
  })
}

test "a move outlasts whatever happens to another phone's" {
  with_cell(three_places, () => {
    _ = send("bole", "call abebe\ncall hana")
    lead("hana", to: "bole")
    wait(2s)
    lead("abebe", to: "bole")
    _ = send("bole", each("confirm hana", "decline hana", "drop hana", "drop hana here", "status"))
    wait(4s)  // Hana's move runs out here, if it's still pending.
    expect send("bole", "moves") == "moves 1\nmove abebe bole"
    expect send("bole", "confirm abebe") == "released abebe"
  })
}

test "when a neighbor declines, the next best gets the phone" {
  with_cell(three_places, () => {
    _ = send("bole", "call abebe")
    for ms in [0, 250, 500] {
      _ = send("bole", "report abebe {ms} -100 piassa=-90 bole=-80")
    }

    expect send("bole", "decline abebe") == "serving abebe"
    expect send("bole", "report abebe 750 -100 piassa=-90 bole=-80") == "move abebe piassa"
  })
}

test "one spike moves nothing, even if every neighbor passes it along" {
  with_cell(three_places, three_neighbors, () => {
    _ = send("bole", "call abebe")
    expect send("bole", "report abebe 40 -100 bole=-40") == "stay abebe"
    for name in three_neighbors {
      wait(400ms)
      expect send(name, "report abebe 40 -100 bole=-40") == "refused stale_report"
    }
  })
}

test "sparse reports only move a phone if the report gap allows for them" {
  (flags, last_reply): (List<Text>, Text) =
    each((["--report-gap=5120ms"], "move a bole"), ([], "stay a"))
  with_cell(flags, () => {
    _ = send("bole", "call a\ncall b")
    replies = [0, 5_120, 10_240].map(ms => send("bole", "report a {ms} -100 bole=-90"))
    expect replies == ["stay a", "stay a", last_reply]
    for ms in [0, 5_121, 10_241] {
      expect send("bole", "report b {ms} -100 bole=-90") == "stay b"
    }
  })
}

test "a report that's relayed late doesn't hold up a move" {
  with_cell(() => {
    _ = send("bole", "call a")
    expect send("bole", "report a 10000 -100 bole=-90") == "stay a"
    expect send("bole", "report a 10250 -100 bole=-90") == "stay a"
    expect send("piassa", "report a 7250 -100 bole=-110") == "refused stale_report"
    expect send("bole", "report a 10500 -100 bole=-90") == "move a bole"
  })
}

test "a late batch of old reports doesn't start a move" {
  with_cell(() => {
    _ = send("bole", "call a")
    lead("a", to: "bole")
    _ = send("bole", "decline a")
    expect send("bole", "report a 10000 -60 bole=-120") == "stay a"
    for ms in [0, 250, 500] {
      expect send("piassa", "report a {ms} -100 bole=-90") == "refused stale_report"
    }

    expect send("bole", "session a") == "serving a"
  })
}

test "a phone's time starts again after a loss, but not after a drop here" {
  with_cell(() => {
    _ = send("bole", "call a")
    expect send("bole", "report a 900000 -80") == "stay a"
    expect send("bole", "drop a here") == "serving a coverage"
    expect send("bole", "report a 0 -80") == "refused stale_report"
    _ = send("bole", "drop a\ncall a")
    expect send("bole", "report a 0 -80") == "stay a"
  })
}

test "a phone whose clock went back is lost to silence, though it keeps reporting" {
  with_cell(() => {
    _ = send("bole", "call a\nreport a 1000000000000000 -80")
    wait(59s)
    expect send("bole", "report a 0 -80 gondar=-80") == "refused unknown_neighbor"
    expect send("bole", "report a 0 -80") == "refused stale_report"
    wait(1s)
    expect send("bole", "report a 1000 -80") == "refused unknown_session"
  })
}

test "a report has to be about a session and neighbors that the cell knows" {
  with_cell(three_places, () => {
    _ = send("bole", "call abebe\noffer hana")
    expect send("bole", "report hana 0 -100") == "refused unknown_session"
    expect send("bole", "report abebe 0 -100 gondar=-80") == "refused unknown_neighbor"
    expect send("bole", "report abebe 0 -100") == "stay abebe"
  })
}

test "a drop frees the session's place, unless the phone found this cell again" {
  with_cell(three_places, () => {
    _ = send("bole", "call abebe")
    expect send("bole", "drop abebe at gondar") == "refused unknown_neighbor"
    expect send("bole", "drop abebe here") == "serving abebe coverage"
    expect send("bole", "drop abebe") == "lost abebe coverage"
    expect send("bole", "drop abebe") == "refused unknown_session"
    expect send("bole", "status") == "status active=0 reserved=0 free=3 admitted=1 moved=0 lost=1"
  })
}

test "a session outlives its caller's connection, and is lost after a minute of silence" {
  with_cell(three_places, () => {
    _ = send("bole", "call abebe\ncall hana")
    close("bole")
    wait(59s)
    expect send("piassa", "report hana 0 -90") == "stay hana"
    expect send("piassa", "session abebe") == "serving abebe"
    wait(1s)
    expect send("piassa", "session abebe\nsession hana") == "unknown abebe\nserving hana"
    expect send("piassa", "status").ends_with("lost=1")
  })
}

test "a session that's confirmed and dropped at once ends just once" {
  with_cell(three_places, () => {
    _ = send("bole", "call abebe")
    lead("abebe", to: "bole")
    (confirmed, _) = simulate(only: [], () => {
      tasks.all(() => send("bole", "confirm abebe"), () => send("piassa", "drop abebe"))
    })

    ending = if confirmed == "released abebe" { "moved=1 lost=0" } else { "moved=0 lost=1" }
    expect send("bole", "status") == "status active=0 reserved=0 free=3 admitted=1 {ending}"
  })
}

test "a drop soon after a move is blamed on that move, once" {
  with_cell(three_places, () => {
    call_and_hand_over("abebe", to: "bole")
    expect send("piassa", "session abebe") == "departed abebe bole"
    expect send("bole", "drop abebe here") == "lost abebe too_early bole"
    expect send("piassa", "drop abebe here") == "refused unknown_session"
    expect send("bole", "call abebe") == "serving abebe"
  })
}

test "a phone that's handed back is a quick return only within the settling time" {
  with_cell(three_places, () => {
    (away, reply) = each((4s, "serving abebe quick_return bole"), (5s, "serving abebe"))
    call_and_hand_over("abebe", to: "bole")
    wait(away)
    expect send("bole", "offer abebe") == "reserved abebe 5000"
    expect send("bole", "arrive abebe") == reply
  })
}

test "a drop is its last cell's fault until an arrival has settled" {
  with_cell(three_places, () => {
    (stay, verdict) = each((4s, "bad_arrival"), (5s, "too_late bole"))
    _ = send("bole", "offer abebe\narrive abebe")
    wait(stay)
    expect send("bole", "drop abebe at bole") == "lost abebe {verdict}"
  })
}

test "after a late handover, phones move to that neighbor sooner" {
  with_cell(three_places, () => {
    _ = send("bole", "call abebe\ncall hana")
    for ms in [0, 250, 500] {
      expect send("bole", "report abebe {ms} -100 bole=-97") == "stay abebe"
    }

    expect send("bole", "drop abebe at bole") == "lost abebe too_late bole"

    replies = [0, 250, 500].map(ms => send("bole", "report hana {ms} -100 piassa=-97 bole=-97"))
    expect replies == ["stay hana", "stay hana", "move hana bole"]
  })
}

test "a neighbor that declined a session doesn't get a lower threshold from its drop" {
  with_cell(() => {
    _ = send("bole", "call a")
    lead("a", to: "bole")
    _ = send("bole", "decline a")
    lead("a", to: "bole", from_ms: 750)
    expect send("bole", "drop a at bole") == "lost a not_taken bole"
    expect send("bole", "neighbors").lines()[1]
      == "neighbor bole threshold=3 too_late=0 too_early=0 wrong_cell=0 quick_return=0 not_taken=1"
    expect send("bole", "status").ends_with("lost=1")

    _ = send("bole", "call a")
    lead("a", to: "bole")
    expect send("bole", "drop a at bole") == "lost a too_late bole"
    expect send("bole", "neighbors").contains("bole threshold=2 ")
  })
}

test "each decline counts against its own neighbor" {
  with_cell(() => {
    _ = send("bole", "call a")
    lead("a", to: "bole")
    _ = send("bole", "decline a")
    lead("a", to: "piassa", from_ms: 750)
    expect send("piassa", "decline a") == "serving a"
    expect send("bole", "drop a at bole") == "lost a not_taken bole"

    _ = send("bole", "call b")
    lead("b", to: "bole")
    _ = send("bole", "decline b")
    expect send("bole", "drop b at piassa") == "lost b too_late piassa"
  })
}

test "a decline doesn't hide a bad arrival or a wrong cell" {
  with_cell(() => {
    _ = send("bole", "offer a\narrive a")
    lead("a", to: "bole")
    _ = send("bole", "decline a")
    expect send("bole", "drop a at bole") == "lost a bad_arrival"

    _ = send("bole", "call b")
    lead("b", to: "bole")
    _ = send("bole", "decline b")
    lead("b", to: "piassa", from_ms: 750)
    expect send("bole", "drop b at bole") == "lost b wrong_cell piassa"
  })
}

test "a move that ran out counts for the settling time from its deadline" {
  with_cell(["--move-timeout=200ms", "--settling-time=2s"], () => {
    _ = send("bole", "call a")
    lead("a", to: "bole")
    wait(1s)
    expect send("bole", "drop a at bole") == "lost a not_taken bole"

    _ = send("bole", "call b")
    lead("b", to: "bole")
    wait(3s)
    expect send("bole", "drop b at bole") == "lost b too_late bole"
  })
}

test "each neighbor's threshold stops at its limit" {
  with_cell(three_places, three_neighbors, () => {
    for _ in 0..9 {
      call_and_hand_over("abebe", to: "bole")
      expect send("bole", "call abebe") == "serving abebe quick_return bole"
      expect send("piassa", "drop abebe at piassa") == "lost abebe too_late piassa"
    }

    expect send("bole", "neighbors").lines() == [
      "neighbors 3",
      "neighbor bole threshold=10 too_late=0 too_early=0 wrong_cell=0 quick_return=9 not_taken=0",
      "neighbor merkato threshold=3 too_late=0 too_early=0 wrong_cell=0 quick_return=0 not_taken=0",
      "neighbor piassa threshold=1 too_late=9 too_early=0 wrong_cell=0 quick_return=0 not_taken=0",
    ]
  })
}

test "neighbors that never answer don't keep a phone from a third" {
  with_cell(manual_clock, neighbors: ["bole", "piassa", "kera"], () => {
    _ = send("bole", "call a")
    for ms in 0..=20_500 by 250 {
      _ = send("bole", "advance {ms}\nreport a {ms} -110 bole=-70 piassa=-71 kera=-72")
    }

    expect send("bole", "events 1") == """
      events 9
      event 2 500 a move bole
      event 3 5500 a unanswered bole
      event 4 5500 a move piassa
      event 5 10500 a unanswered piassa
      event 6 10500 a move kera
      event 7 15500 a unanswered kera
      event 8 15500 a move bole
      event 9 20500 a unanswered bole
      event 10 20500 a move piassa
      """
  })
}

test "neighbors that decline at once are each asked, and then the strongest is asked again" {
  with_cell(manual_clock, neighbors: ["bole", "piassa", "kera", "saris"], () => {
    levels = "-110 saris=-73 kera=-72 piassa=-71 bole=-70"
    _ = send("bole", "call a")
    for ms in [0, 250] { expect send("bole", "report a {ms} {levels}") == "stay a" }

    for turn, name in ["bole", "piassa", "kera", "saris", "bole"] {
      expect send("bole", "report a {500 + 250 * turn} {levels}") == "move a {name}"
      expect send(name, "decline a") == "serving a"
    }
  })
}

test "a decline puts a neighbor last for that session, but a withdrawn move doesn't" {
  both = "bole=-80 piassa=-90"  // Both neighbors lead, and Bole is the stronger.
  with_cell(manual_clock, () => {
    _ = send("bole", "call a")
    lead("a", to: "bole")
    expect send("bole", "drop a here") == "serving a too_early bole"
    lead("a", to: "bole", from_ms: 750, levels: both)
    _ = send("bole", "decline a\nreport a 1500 -100")
    lead("a", to: "piassa", from_ms: 1_750, levels: both)
    _ = send("piassa", "confirm a")
    expect send("bole", "call a") == "serving a quick_return piassa"
    lead("a", to: "bole", from_ms: 2_500, levels: both)
  })
}

test "late copies of the reports that moved a phone don't move it again after a quick return" {
  with_cell(manual_clock, () => {
    _ = send("bole", "call a")
    lead("a", to: "bole")
    _ = send("bole", "confirm a\noffer a")
    expect send("bole", "arrive a") == "serving a quick_return bole"
    for ms in [0, 250, 500] {
      expect send("piassa", "report a {ms} -100 bole=-90") == "refused stale_report"
    }

    _ = send("bole", "advance 30000")
    expect send("piassa", "report a 500 -100 bole=-90") == "refused stale_report"
    expect send("bole", "report a 501 -60 bole=-120\nsession a") == "stay a\nserving a"
  })
}

test "a phone that comes back after its move was judged or has settled may report any time" {
  with_cell(manual_clock, () => {
    _ = send("bole", "call a\ncall b")
    for id in ["a", "b"] { lead(id, to: "bole") }
    _ = send("bole", "confirm a\nconfirm b")
    expect send("bole", "drop b here") == "lost b too_early bole"
    expect send("bole", "call b\nreport b 0 -80") == "serving b\nstay b"
    _ = send("bole", "advance 5000")
    expect send("bole", "call a\nreport a 0 -80") == "serving a\nstay a"
  })
}

test "only advance moves the manual clock, and never back" {
  with_cell(manual_clock, () => {
    _ = send("bole", "call a\nreport a 10240 -100")
    wait(2m)
    expect send("bole", "clock\nadvance 0\nsession a") == "clock 0\nclock 0\nserving a"
    expect send("piassa", "advance 199\nadvance 199") == "clock 199\nclock 199"
    expect send("bole", "advance 198\nclock") == "refused stale_time\nclock 199"

    expect send("bole", "advance 100000000000000") == "clock 100000000000000"
    expect send("bole", "session a\ncall b\nsession b") == "unknown a\nserving b\nserving b"
  })
}

test "the real clock can't be advanced" {
  with_cell(() => {
    _ = send("bole", "call a")
    expect send("bole", "advance {each(0, 5, 100_000_000_000_000)}") == "refused real_clock"
    expect send("bole", "session a") == "serving a"
  })
}

test "a number that's missing or out of range is a bad request on either clock" {
  with_cell([each("--clock=real", "--clock=manual")], neighbors: ["bole"], () => {
    expect send("bole", each("advance -1", "advance 100000000000001", "events"))
      == "error bad_request"
  })
}

test "when neighbors advance at once, the latest time wins" {
  with_cell(manual_clock, () => {
    _ = send("bole", "offer a")
    (early, late) = simulate(only: [], () => {
      tasks.all(() => send("bole", "advance 5000"), () => send("piassa", "advance 6000"))
    })

    expect early is "clock 5000" | "refused stale_time" and late == "clock 6000"
    expect send("bole", "clock\nsession a") == "clock 6000\nunknown a"
  })
}

test "an idle connection is closed in real time, whatever the manual clock says" {
  with_cell(manual_clock, () => {
    _ = send("bole", "advance 1800000000000")
    wait(9m)
    expect send("piassa", "clock") == "clock 1800000000000"
    wait(2m)
    expect write_bytes("bole", "clock\n", 1s).is_closed()
    expect send("piassa", "clock") == "clock 1800000000000"
  })
}

test "a return is judged by the manual clock, and the history shows it" {
  with_cell(manual_clock, () => {
    _ = send("bole", "call a")
    lead("a", to: "bole")
    _ = send("bole", "confirm a")
    expect send("bole", "advance 4999") == "clock 4999"
    _ = send("bole", "offer a")
    expect send("bole", "arrive a") == "serving a quick_return bole"
    lead("a", to: "bole", from_ms: 750)
    _ = send("bole", "confirm a\nadvance 9999")
    expect send("bole", "call a") == "serving a"
    expect send("bole", "events 0") == """
      events 8
      event 1 0 a called
      event 2 0 a move bole
      event 3 0 a released bole
      event 4 4999 a reserved bole
      event 5 4999 a arrived bole quick_return bole
      event 6 4999 a move bole
      event 7 4999 a released bole
      event 8 9999 a called
      """
  })
}

test "timeouts happen in order of deadline and then of id, wherever the clock stops" {
  stops: List<Int> = each([], [5_999, 6_000, 8_500])
  with_cell(manual_clock + ["--silence-timeout=8s"], () => {
    _ = send("bole", "call b\ncall a\nadvance 1000")
    _ = send("piassa", "offer c")
    lead("a", to: "bole")
    for ms in stops { _ = send("bole", "advance {ms}") }
    _ = send("bole", "advance 1800000000000")
    expect send("bole", "status") == "status active=0 reserved=0 free=100 admitted=2 moved=0 lost=2"
    expect send("bole", "events 4") == """
      events 4
      event 5 6000 a unanswered bole
      event 6 6000 c no_show piassa
      event 7 8000 b silent
      event 8 9000 a silent
      """
  })
}

test "ids are ordered by their bytes, whatever has run out" {
  with_cell(manual_clock + ["--silence-timeout=5s"], () => {
    _ = send("bole", "call a9\noffer a10\ncall a\noffer B\ncall +1\nadvance 5000")
    expect send("bole", "events 5").lines()[1..].map(line => line.words().list()[3])
      == ["+1", "B", "a", "a10", "a9"]
  })
}

test "a move runs out before a silence that ends with it, and not after one that's earlier" {
  (flag, events) = each(
    ("--silence-timeout=5s", "events 2\nevent 3 5000 a unanswered bole\nevent 4 5000 a silent"),
    ("--silence-timeout=4s", "events 1\nevent 3 4000 a silent"),
  )
  with_cell(manual_clock + [flag], () => {
    _ = send("bole", "call a")
    lead("a", to: "bole")
    _ = send("bole", "advance 20000")
    expect send("bole", "events 2") == events
  })
}

test "a reservation outlasts real waiting, and its renewal isn't an event" {
  with_cell(
    manual_clock + ["--capacity=1", "--handover-room=0", "--reservation-timeout=100ms"],
    () => {
      _ = send("bole", "offer a")
      wait(1s)
      expect send("bole", "call b") == "refused full"
      _ = send("bole", "advance 99\noffer a\nadvance 198")
      expect send("bole", "session a") == "expected a bole"
      _ = send("bole", "advance 199")
      expect send("bole", "arrive a") == "refused no_reservation"
      expect send("bole", "advance 199") == "clock 199"
      expect send("piassa", "advance 198") == "refused stale_time"
      expect send("bole", "clock") == "clock 199"
      expect send("bole", "events 0")
        == "events 2\nevent 1 0 a reserved bole\nevent 2 199 a no_show bole"
    },
  )
}

test "a move that ran out during a jump counts from its deadline" {
  with_cell(manual_clock, () => {
    _ = send("bole", "call a\ncall b")
    lead("a", to: "bole")
    lead("b", to: "bole")
    _ = send("bole", "advance 9999")
    expect send("bole", "drop a at bole") == "lost a not_taken bole"
    _ = send("bole", "advance 10000")
    expect send("bole", "drop b at bole") == "lost b too_late bole"
    expect send("bole", "events 4") == """
      events 4
      event 5 5000 a unanswered bole
      event 6 5000 b unanswered bole
      event 7 9999 a lost not_taken bole
      event 8 10000 b lost too_late bole
      """
  })
}

test "a short history keeps the latest events, for every neighbor and every reading" {
  with_cell(manual_clock + ["--history=5"], () => {
    _ = send("bole", "offer b\ncancel b\ncall a")
    lead("a", to: "bole")
    _ = send("bole", "decline a\ndrop a here")
    lead("a", to: "piassa", from_ms: 750)
    _ = send("piassa", "confirm a")
    _ = send("bole", "drop a here")
    for name in ["bole", "piassa", "bole"] {
      expect send(name, "events 0") == """
        events 5
        event 5 0 a declined bole
        event 6 0 a recovered coverage
        event 7 0 a move piassa
        event 8 0 a released piassa
        event 9 0 a judged too_early piassa
        """
    }

    expect send("bole", "events 8") == "events 1\nevent 9 0 a judged too_early piassa"
    for after in [9, 500, 1_000_000_000_000_000] {
      expect send("bole", "events {after}") == "events 0"
    }
  })
}

test "the README's replay has no quick return, and shows the loss" {
  with_cell(manual_clock + ["--report-gap=2048ms"], () => {
    _ = send("bole", "call abebe")
    for ms in [0, 2_048, 4_096] {
      _ = send("bole", "advance {ms}\nreport abebe {ms} -100 bole=-90")
    }

    _ = send("bole", "confirm abebe\nadvance 600000\noffer abebe\narrive abebe\nadvance 900000")
    expect send("bole", "events 0") == """
      events 6
      event 1 0 abebe called
      event 2 4096 abebe move bole
      event 3 4096 abebe released bole
      event 4 600000 abebe reserved bole
      event 5 600000 abebe arrived bole
      event 6 660000 abebe silent
      """
  })
}

test "a caller that stops reading is cut off, and the clock shows how far its drive got" {
  with_cell(manual_clock, () => {
    for id in 0..90 { _ = send("bole", "call {id}") }

    // Each listing is about 2 KB, and the network holds 64 KB of unread replies.
    drive = List.filled_by(200, ms => "advance {ms}\nevents 0\n")
    _ = write_bytes("piassa", drive.join(""), 0s)
    wait(61s)
    unread = write_bytes("piassa", "", 1s)
    expect unread.is_closed() and not unread.bytes().contains("error")

    reached = send("bole", "clock").trim_prefix("clock ").to_int() else panic("it has a time")
    expect 0 < reached < 199
    expect send("bole", "status").starts_with("status active=90 ")
  })
}

test "on the real clock, a timeout's event has its deadline" {
  with_cell(["--silence-timeout=200ms"], () => {
    _ = send("bole", "call a")
    wait(1s)
    reply = send("bole", "events 0")
    called = reply.words().get(4)?.to_int() else panic("the first event has a time")
    expect reply == "events 2\nevent 1 {called} a called\nevent 2 {called + 200} a silent"
  })
}

test "a higher capacity takes more calls and offers, and keeps the handover room" {
  with_cell(manual_clock + three_places, () => {
    expect send("bole", "capacity") == "capacity 3"
    _ = send("bole", "call a\ncall b")
    expect send("bole", "call c") == "refused full"
    expect send("bole", "capacity 4") == "capacity 4"
    expect send("bole", "call c\ncall d") == "serving c\nrefused full"
    expect send("bole", "offer d\noffer e") == "reserved d 5000\nrefused full"
    expect send("bole", "status") == "status active=3 reserved=1 free=0 admitted=3 moved=0 lost=0"
  })
}

test "one neighbor lowers the capacity for all of them" {
  with_cell(manual_clock + three_places, () => {
    _ = send("bole", "call a")
    expect send("piassa", "capacity 2") == "capacity 2"
    expect send("bole", "capacity") == "capacity 2"
    expect send("bole", "call b") == "refused full"
    expect send("bole", "offer b\narrive b") == "reserved b 5000\nserving b"
    expect send("bole", "offer c") == "refused full"
    expect send("bole", "status") == "status active=2 reserved=0 free=0 admitted=2 moved=0 lost=0"
  })
}

test "a change of capacity isn't an event, and restarts no timer" {
  with_cell(manual_clock + three_places, () => {
    _ = send("bole", "offer a\nadvance 4000\ncapacity 50\nadvance 5000")
    expect send("bole", "events 0")
      == "events 2\nevent 1 0 a reserved bole\nevent 2 5000 a no_show bole"
    expect send("bole", "status") == "status active=0 reserved=0 free=50 admitted=0 moved=0 lost=0"
  })
}

test "a change of capacity keeps every lead, move and threshold" {
  with_cell(manual_clock + three_places, () => {
    _ = send("bole", "call a\ncall b")
    expect send("bole", "drop b at piassa") == "lost b too_late piassa"
    for ms in [0, 250] {
      expect send("bole", "report a {ms} -100 bole=-90") == "stay a"
    }

    expect send("bole", "capacity 10\nreport a 500 -100 bole=-90") == "capacity 10\nmove a bole"
    expect send("bole", "capacity 5\nconfirm a") == "capacity 5\nreleased a"
    listing = send("bole", "neighbors")
    expect listing.contains("bole threshold=3 ") and listing.contains("piassa threshold=2 ")
  })
}

test "the capacity can be changed on the real clock too, up to its limit" {
  with_cell(three_places, () => {
    expect send("bole", "capacity 3\ncapacity 100000") == "capacity 3\ncapacity 100000"
    expect send("bole", "status")
      == "status active=0 reserved=0 free=100000 admitted=0 moved=0 lost=0"
    expect send("bole", "events 0") == "events 0"
  })
}

test "a capacity that isn't one whole number in range is a bad request" {
  with_cell(manual_clock + three_places, () => {
    expect send("bole", "capacity {each("0", "100001", "-1", "2.5", "4 5")}") == "error bad_request"
    expect send("piassa", "capacity") == "capacity 3"
  })
}

test "the capacity can't go below what the cell holds and has promised" {
  with_cell(manual_clock + three_places, () => {
    _ = send("bole", "call a\ncall b\noffer c")
    expect send("piassa", "capacity {each(1, 2)}\ncapacity") == "refused in_use\ncapacity 3"
    expect send("bole", "arrive c") == "serving c"
    expect send("bole", "status") == "status active=3 reserved=0 free=0 admitted=3 moved=0 lost=0"

    expect send("bole", "drop a\ncapacity") == "lost a coverage\ncapacity 3"
    expect send("piassa", "capacity 2") == "capacity 2"
  })
}

test "a reservation stands in the way of a lower capacity only until its deadline" {
  with_cell(manual_clock + three_places, () => {
    _ = send("bole", "call a\noffer b")
    expect send("bole", "advance 4999\ncapacity 1") == "clock 4999\nrefused in_use"
    expect send("bole", "advance 5000\ncapacity 1") == "clock 5000\ncapacity 1"
  })
}

test "a capacity below the handover room is all for handovers, and the room keeps its size" {
  with_cell(() => {
    expect send("bole", "capacity 1\ncall a") == "capacity 1\nrefused full"
    expect send("bole", "offer a\noffer b") == "reserved a 5000\nrefused full"
    expect send("bole", "capacity 11\ncall b") == "capacity 11\nrefused full"
    expect send("bole", "capacity 12\ncall b") == "capacity 12\nserving b"
  })
}

test "of a lower capacity and offers that come at once for the last place, one succeeds" {
  with_cell(three_places, three_neighbors, () => {
    _ = send("bole", "call abebe\ncall hana")
    replies = simulate(only: [], () => {
      tasks.map(three_neighbors, name => {
        send(name, if name == "bole" { "capacity 2" } else { "offer {name}" })
      })
    })

    expect replies.count(reply => reply.starts_with("refused")) == 2
    reserved = if replies[0] == "capacity 2" { 0 } else { 1 }
    expect send("bole", "status").starts_with("status active=2 reserved={reserved} free=0 ")
  })
}

test "each start takes its capacity from the flag" {
  with_cell(three_places, () => {
    expect send("bole", "capacity 50") == "capacity 50"
    send_sigterm()
    start([])
    expect send("again", "hello {token_of("bole")}\ncapacity") == "welcome bole\ncapacity 3"
  })
}

test "a stranger can't do anything" {
  with_cell(three_places, () => {
    (greeting, answer) = each(("", "error hello_first\n"), ("hello bole\n", "error bad_token\n"))
    reply = write_bytes("stranger", "{greeting}call abebe\ncall abebe\n", 1s)
    expect reply.bytes() == answer and reply.is_closed()
    expect send("bole", "call abebe") == "serving abebe"
  })
}

test "a token has to match exactly, and a connection can't change its neighbor" {
  with_cell(three_places, () => {
    token = token_of("bole")
    guess = each(token.first_bytes(token.size - 1), "{token}0", token.upper_ascii())
    expect send("stranger", "hello {guess}") == "error bad_token"
    expect send("piassa", "hello {token}") == "error bad_request"
  })
}

// Returns all that the cell says to its neighbors and to strangers, if each token ends in `secret`.
fn replies_with_secret(secret: Str) -> List<Text> {
  neighbors = three_neighbors.map(name => "{name}:{name}-{secret}").join(",")
  var replies = List<Text>()
  run_main(["NEIGHBORS={neighbors}"], () => {
    for name in three_neighbors { replies.push(send(name, "hello {name}-{secret}")) }
    for line in ["hello bole", "hello bole-0123456789abcdef", "status"] {
      replies.push(send("stranger who says {line}", line))
    }

    call_and_hand_over("abebe", to: "bole")
    for line in ["offer hana", "arrive abebe", "session abebe", "moves", "status", "neighbors"] {
      replies.push(send("piassa", line))
    }

    replies.push(send("piassa", "dial"))
  })

  replies
}

test "no reply depends on what the tokens are" {
  expect replies_with_secret("0123456789abcde0") == replies_with_secret("fedcba9876543210fedcba")
}

// Starts a cell, and returns its exit codes and all that it prints or logs.
fn startup_with(settings: [Text]) -> (List<Int>, Text) {
  var exit_codes = List<Int>(), output = ""
  run_main(settings, autostart: false, () => {
    since = checkpoint()
    start([])
    exit_codes = since.exit_codes()
    output = since.output() + since.log_lines().join("\n")
  })

  (exit_codes, output)
}

test "a bad setting stops the cell from starting" {
  (neighbors, flag) = each(
    ("NEIGHBORS=a=b:0123456789abcdef", "--capacity=10"),
    ("NEIGHBORS=bole:0123456789abcdef", "--capacity=9"),
    ("NEIGHBORS=bole:0123456789abcdef", "--threshold=11"),
    ("NEIGHBORS=bole:0123456789abcdef", "--time-to-trigger=99ms"),
    ("NEIGHBORS=bole:0123456789abcdef", "--move-timeout=0s"),
    ("NEIGHBORS=bole:0123456789abcdef", "--report-gap=0s"),
    ("NEIGHBORS=bole:0123456789abcdef", "--clock=fast"),
    ("NEIGHBORS=bole:0123456789abcdef", "--history=0"),
    ("NEIGHBORS=bole:0123456789abcdef", "--history=1000001"),
    ("OTHER=1", "--capacity=10"),
  )
  (exit_codes, _) = startup_with([neighbors, flag])
  expect exit_codes == [2]
}

test "a token that's put where its name belongs stops the cell, and isn't logged" {
  (exit_codes, output) = startup_with(["NEIGHBORS=c2VjcmV0/dG9rZW4gaGVyZQ==:bole"])
  expect exit_codes == [2] and output.contains("NEIGHBORS")
  expect not output.contains("c2VjcmV0")
}

// Starts a cell with these neighbors, and returns its reply to the token.
fn greeting_for(neighbors: Str, token: Str) -> Text {
  var reply = ""
  run_main(["NEIGHBORS={neighbors}"], () => { reply = send("caller", "hello {token}") })

  reply
}

test "a token that hello can't carry stops the cell, and the longest that it can signs in" {
  token = each("demo token for bole", "x".repeat(4_091))
  (exit_codes, output) = startup_with(["NEIGHBORS=bole:{token}"])
  expect exit_codes == [2] and output.contains("NEIGHBORS")
  expect not ["listening", "demo", "bole", "xx"].any(word => output.contains(word))

  longest = "x".repeat(4_090)
  expect greeting_for("bole:{longest}", longest) == "welcome bole"
}

test "the cell starts exactly when a token can sign in, in either form of NEIGHBORS" {
  (middle, is_word) = each(
    (" ", false),
    ("\t", false),
    ("\r", false),
    ("\n", false),
    (" :", false),
    (": ", false),
    (":", true),
    (`{}`, true),
    (`\u0020`, true),
    ("ቦሌ", true),
    ("\u{a0}", true),
  )
  size = each(16, 4_090, 4_091)
  token = "x{middle}{"x".repeat(size - middle.size - 1)}"
  quoted = json.quote(token)
  neighbors = each(
    "bole:{token}",
    "bole:first,bole:{token},piassa:last",
    ` {"a,\"b": "piassa", TOKEN: "bole"} `.replace("TOKEN", quoted),
    `{TOKEN:"bole"}`.replace("TOKEN", quoted.replace(" ", `\u0020`).replace("x", `\u0078`)),
  )
  if is_word and size <= 4_090 {
    expect greeting_for(neighbors, token) == "welcome bole"
  } else {
    (exit_codes, output) = startup_with(["NEIGHBORS={neighbors}"])
    expect exit_codes == [2] and output.contains("NEIGHBORS") and not output.contains("listening")
  }
}

test "nothing that's said at startup depends on a token, however NEIGHBORS is written" {
  layout = each(
    "bole:TOKEN",
    "TOKEN:bole",
    "TOKEN",
    "bole=TOKEN",
    "bole:TOKEN,piassa:TOKEN",
    "bole=TOKEN piassa:0123456789abcdef",
    `{"TOKEN":"bole"}`,
    `{"bole":"TOKEN"}`,
    `{"TOKEN":`,
  )
  ending = each("", "/==", " 0", "0".repeat(64), "0".repeat(4_090))
  expect startup_with(["NEIGHBORS={layout.replace("TOKEN", "0123456789abcde0{ending}")}"])
    == startup_with(["NEIGHBORS={layout.replace("TOKEN", "fedcba9876543210{ending}")}"])
}

test "a bad line closes the connection, and the lines after it aren't run" {
  with_cell(three_places, three_neighbors, () => {
    reply = write_bytes("bole", "dial abebe\ncall abebe\n", 1s)
    expect reply.bytes() == "error bad_request\n" and reply.is_closed()
    expect send("piassa", "call {"x".repeat(4_096)}") == "error too_long"
    expect send("merkato", "call abebe") == "serving abebe"
  })
}

test "a shutdown doesn't wait for an idle neighbor" {
  with_cell(three_places, () => {
    expect send("bole", "call abebe") == "serving abebe"
    since = checkpoint()
    send_sigterm()
    expect since.exit_codes() == [0]
    elapsed_ms = checkpoint().at - since.at
    expect elapsed_ms < 1000
  })
}
