// What the history shows to callers.
import server/scenarios { wait }
import ../main { lead, manual_clock, send, with_cell }

with scenarios

test "a return is judged by the manual clock, and the history shows it" {
  with_cell(manual_clock, () => {
    _ = send("bole", "call a")
    lead("a", to: "bole")
    _ = send("bole", "confirm a")
    expect send("bole", "advance 4999") == "clock 4999"
    _ = send("bole", "offer a")
    expect send("bole", "arrive a") == "serving a quick_return bole"
    lead("a", to: "bole", from_ms: 750)
    _ = send("bole", "confirm a\nadvance 9999")
    expect send("bole", "call a") == "serving a"
    expect send("bole", "events 0") == """
      events 8
      event 1 0 a called
      event 2 0 a move bole
      event 3 0 a released bole
      event 4 4999 a reserved bole
      event 5 4999 a arrived bole quick_return bole
      event 6 4999 a move bole
      event 7 4999 a released bole
      event 8 9999 a called
      """
  })
}

test "a short history keeps the latest events, for every neighbor and every reading" {
  with_cell(manual_clock + ["--history=5"], () => {
    _ = send("bole", "offer b\ncancel b\ncall a")
    lead("a", to: "bole")
    _ = send("bole", "decline a\ndrop a here")
    lead("a", to: "piassa", from_ms: 750)
    _ = send("piassa", "confirm a")
    _ = send("bole", "drop a here")
    for name in ["bole", "piassa", "bole"] {
      expect send(name, "events 0") == """
        events 5
        event 5 0 a declined bole
        event 6 0 a recovered coverage
        event 7 0 a move piassa
        event 8 0 a released piassa
        event 9 0 a judged too_early piassa
        """
    }

    expect send("bole", "events 8") == "events 1\nevent 9 0 a judged too_early piassa"
    for after in [9, 500, 1_000_000_000_000_000] {
      expect send("bole", "events {after}") == "events 0"
    }
  })
}

test "the README's replay has no quick return, and shows the loss" {
  with_cell(manual_clock + ["--report-gap=2048ms"], () => {
    _ = send("bole", "call abebe")
    for ms in [0, 2_048, 4_096] {
      _ = send("bole", "advance {ms}\nreport abebe {ms} -100 bole=-90")
    }

    _ = send("bole", "confirm abebe\nadvance 600000\noffer abebe\narrive abebe\nadvance 900000")
    expect send("bole", "events 0") == """
      events 6
      event 1 0 abebe called
      event 2 4096 abebe move bole
      event 3 4096 abebe released bole
      event 4 600000 abebe reserved bole
      event 5 600000 abebe arrived bole
      event 6 660000 abebe silent
      """
  })
}

test "on the real clock, a timeout's event has its deadline" {
  with_cell(["--silence-timeout=200ms"], () => {
    _ = send("bole", "call a")
    wait(1s)
    reply = send("bole", "events 0")
    called = reply.words().get(4)?.to_int() else panic("the first event has a time")
    expect reply == "events 2\nevent 1 {called} a called\nevent 2 {called + 200} a silent"
  })
}
