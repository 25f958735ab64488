// When reservations, moves, silent sessions and remembered moves run out, and in what order.
import server/scenarios { close, wait }
import ../main { lead, manual_clock, send, three_places, with_cell }

with scenarios

test "a reservation runs out, unless the offer is repeated" {
  with_cell(three_places, () => {
    _ = send("bole", "offer dawit\noffer meron")
    wait(3s)
    expect send("bole", "offer meron") == "reserved meron 5000"
    wait(3s)
    expect send("bole", "arrive dawit") == "refused no_reservation"
    expect send("bole", "arrive meron") == "serving meron"
  })
}

test "a reservation outlasts real waiting, and its renewal isn't an event" {
  with_cell(
    manual_clock + ["--capacity=1", "--handover-room=0", "--reservation-timeout=100ms"],
    () => {
      _ = send("bole", "offer a")
      wait(1s)
      expect send("bole", "call b") == "refused full"
      _ = send("bole", "advance 99\noffer a\nadvance 198")
      expect send("bole", "session a") == "expected a bole"
      _ = send("bole", "advance 199")
      expect send("bole", "arrive a") == "refused no_reservation"
      expect send("bole", "advance 199") == "clock 199"
      expect send("piassa", "advance 198") == "refused stale_time"
      expect send("bole", "clock") == "clock 199"
      expect send("bole", "events 0")
        == "events 2\nevent 1 0 a reserved bole\nevent 2 199 a no_show bole"
    },
  )
}

test "a move that isn't confirmed in time is withdrawn, and the session stays" {
  with_cell(three_places, () => {
    _ = send("bole", "call abebe")
    lead("abebe", to: "bole")
    wait(5s)
    expect send("bole", "confirm abebe") == "refused no_move"
    expect send("bole", "session abebe") == "serving abebe"
  })
}

test "a session outlives its caller's connection, and is lost after a minute of silence" {
  with_cell(three_places, () => {
    _ = send("bole", "call abebe\ncall hana")
    close("bole")
    wait(59s)
    expect send("piassa", "report hana 0 -90") == "stay hana"
    expect send("piassa", "session abebe") == "serving abebe"
    wait(1s)
    expect send("piassa", "session abebe\nsession hana") == "unknown abebe\nserving hana"
    expect send("piassa", "status").ends_with("lost=1")
  })
}

test "timeouts happen in order of deadline and then of id, wherever the clock stops" {
  stops: List<Int> = each([], [5_999, 6_000, 8_500])
  with_cell(manual_clock + ["--silence-timeout=8s"], () => {
    _ = send("bole", "call b\ncall a\nadvance 1000")
    _ = send("piassa", "offer c")
    lead("a", to: "bole")
    for ms in stops { _ = send("bole", "advance {ms}") }
    _ = send("bole", "advance 1800000000000")
    expect send("bole", "status") == "status active=0 reserved=0 free=100 admitted=2 moved=0 lost=2"
    expect send("bole", "events 4") == """
      events 4
      event 5 6000 a unanswered bole
      event 6 6000 c no_show piassa
      event 7 8000 b silent
      event 8 9000 a silent
      """
  })
}

test "ids are ordered by their bytes, whatever has run out" {
  with_cell(manual_clock + ["--silence-timeout=5s"], () => {
    _ = send("bole", "call a9\noffer a10\ncall a\noffer B\ncall +1\nadvance 5000")
    expect send("bole", "events 5").lines()[1..].map(line => line.words().list()[3])
      == ["+1", "B", "a", "a10", "a9"]
  })
}

test "a move runs out before a silence that ends with it, and not after one that's earlier" {
  (flag, events) = each(
    ("--silence-timeout=5s", "events 2\nevent 3 5000 a unanswered bole\nevent 4 5000 a silent"),
    ("--silence-timeout=4s", "events 1\nevent 3 4000 a silent"),
  )
  with_cell(manual_clock + [flag], () => {
    _ = send("bole", "call a")
    lead("a", to: "bole")
    _ = send("bole", "advance 20000")
    expect send("bole", "events 2") == events
  })
}
