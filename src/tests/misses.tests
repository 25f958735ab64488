// Neighbors that decline a move or let it run out: who is asked next, and how a drop is judged.
import tasks
import server/scenarios { wait }
import ../main { lead, lead_reports, manual_clock, send, three_places, with_cell }
import ../station { TestStation }

with scenarios

test "when a neighbor declines, the next best gets the phone" {
  with_cell(three_places, () => {
    _ = send("bole", "call abebe")
    for ms in [0, 250, 500] {
      _ = send("bole", "report abebe {ms} -100 piassa=-90 bole=-80")
    }

    expect send("bole", "decline abebe") == "serving abebe"
    expect send("bole", "report abebe 750 -100 piassa=-90 bole=-80") == "move abebe piassa"
  })
}

test "neighbors that never answer don't keep a phone from a third" {
  with_cell(manual_clock, neighbors: ["bole", "piassa", "kera"], () => {
    _ = send("bole", "call a")
    for ms in 0..=20_500 by 250 {
      _ = send("bole", "advance {ms}\nreport a {ms} -110 bole=-70 piassa=-71 kera=-72")
    }

    expect send("bole", "events 1") == """
      events 9
      event 2 500 a move bole
      event 3 5500 a unanswered bole
      event 4 5500 a move piassa
      event 5 10500 a unanswered piassa
      event 6 10500 a move kera
      event 7 15500 a unanswered kera
      event 8 15500 a move bole
      event 9 20500 a unanswered bole
      event 10 20500 a move piassa
      """
  })
}

test "neighbors that decline at once are each asked, and then the strongest is asked again" {
  with_cell(manual_clock, neighbors: ["bole", "piassa", "kera", "saris"], () => {
    levels = "-110 saris=-73 kera=-72 piassa=-71 bole=-70"
    _ = send("bole", "call a")
    for ms in [0, 250] { expect send("bole", "report a {ms} {levels}") == "stay a" }

    for turn, name in ["bole", "piassa", "kera", "saris", "bole"] {
      expect send("bole", "report a {500 + 250 * turn} {levels}") == "move a {name}"
      expect send(name, "decline a") == "serving a"
    }
  })
}

test "the cell doesn't wait for a lead that hasn't lasted" {
  with_cell(manual_clock, () => {
    _ = send("bole", "call a")
    lead("a", to: "bole", levels: "bole=-90")
    _ = send("bole", "decline a")
    expect send("bole", "report a 750 -100 bole=-90") == "stay a"
    expect send("bole", lead_reports("a", "bole=-90 piassa=-60", from_ms: 1_000))
      == "stay a\nmove a bole\nmove a bole"
  })
}

test "a decline puts a neighbor last for that session, but a withdrawn move doesn't" {
  both = "bole=-80 piassa=-90"  // Both neighbors lead, and Bole is the stronger.
  with_cell(manual_clock, () => {
    _ = send("bole", "call a")
    lead("a", to: "bole")
    expect send("bole", "drop a here") == "serving a too_early bole"
    lead("a", to: "bole", from_ms: 750, levels: both)
    _ = send("bole", "decline a\nreport a 1500 -100")
    lead("a", to: "piassa", from_ms: 1_750, levels: both)
    _ = send("piassa", "confirm a")
    expect send("bole", "call a") == "serving a quick_return piassa"
    lead("a", to: "bole", from_ms: 2_500, levels: both)
  })
}

test "a neighbor that declined a session doesn't get a lower threshold from its drop" {
  with_cell(() => {
    _ = send("bole", "call a")
    lead("a", to: "bole")
    _ = send("bole", "decline a")
    lead("a", to: "bole", from_ms: 750)
    expect send("bole", "drop a at bole") == "lost a not_taken bole"
    expect send("bole", "neighbors").lines()[1]
      == "neighbor bole threshold=3 too_late=0 too_early=0 wrong_cell=0 quick_return=0 not_taken=1"
    expect send("bole", "status").ends_with("lost=1")

    _ = send("bole", "call a")
    lead("a", to: "bole")
    expect send("bole", "drop a at bole") == "lost a too_late bole"
    expect send("bole", "neighbors").contains("bole threshold=2 ")
  })
}

test "each decline counts against its own neighbor" {
  with_cell(() => {
    _ = send("bole", "call a")
    lead("a", to: "bole")
    _ = send("bole", "decline a")
    lead("a", to: "piassa", from_ms: 750)
    expect send("piassa", "decline a") == "serving a"
    expect send("bole", "drop a at bole") == "lost a not_taken bole"

    _ = send("bole", "call b")
    lead("b", to: "bole")
    _ = send("bole", "decline b")
    expect send("bole", "drop b at piassa") == "lost b too_late piassa"
  })
}

test "a decline doesn't hide a bad arrival or a wrong cell" {
  with_cell(() => {
    _ = send("bole", "offer a\narrive a")
    lead("a", to: "bole")
    _ = send("bole", "decline a")
    expect send("bole", "drop a at bole") == "lost a bad_arrival"

    _ = send("bole", "call b")
    lead("b", to: "bole")
    _ = send("bole", "decline b")
    lead("b", to: "piassa", from_ms: 750)
    expect send("bole", "drop b at bole") == "lost b wrong_cell piassa"
  })
}

test "a move that ran out counts for the settling time from its deadline" {
  with_cell(["--move-timeout=200ms", "--settling-time=2s"], () => {
    _ = send("bole", "call a")
    lead("a", to: "bole")
    wait(1s)
    expect send("bole", "drop a at bole") == "lost a not_taken bole"

    _ = send("bole", "call b")
    lead("b", to: "bole")
    wait(3s)
    expect send("bole", "drop b at bole") == "lost b too_late bole"
  })
}

test "a move that ran out during a jump counts from its deadline" {
  with_cell(manual_clock, () => {
    _ = send("bole", "call a\ncall b")
    lead("a", to: "bole")
    lead("b", to: "bole")
    _ = send("bole", "advance 9999")
    expect send("bole", "drop a at bole") == "lost a not_taken bole"
    _ = send("bole", "advance 10000")
    expect send("bole", "drop b at bole") == "lost b too_late bole"
    expect send("bole", "events 4") == """
      events 4
      event 5 5000 a unanswered bole
      event 6 5000 b unanswered bole
      event 7 9999 a lost not_taken bole
      event 8 10000 b lost too_late bole
      """
  })
}

test "a move counts as not taken from its deadline, whenever the last request was" {
  (delay, verdict) =
    each((4_999ms, "too_late"), (5s, "not_taken"), (9_999ms, "not_taken"), (10s, "too_late"))
  since_request = each(0ms, 5ms, 4s)
  var station = TestStation()
  station.run("bole", "call abebe\n{lead_reports("abebe", "bole=-80")}")
  _ = tasks.sleep(delay - since_request)
  _ = station.ask("bole", "status")
  _ = tasks.sleep(since_request)
  expect station.ask("bole", "drop abebe at bole") == "lost abebe {verdict} bole"
}
