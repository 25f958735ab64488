// Drops and quick returns: their verdicts, and the thresholds that those move.
import tasks
import server/scenarios { wait }
import ../main {
  call_and_hand_over, lead, manual_clock, send, three_neighbors, three_places, with_cell,
}

with scenarios

test "a drop frees the session's place, unless the phone found this cell again" {
  with_cell(three_places, () => {
    _ = send("bole", "call abebe")
    expect send("bole", "drop abebe at gondar") == "refused unknown_neighbor"
    expect send("bole", "drop abebe here") == "serving abebe coverage"
    expect send("bole", "drop abebe") == "lost abebe coverage"
    expect send("bole", "drop abebe") == "refused unknown_session"
    expect send("bole", "status") == "status active=0 reserved=0 free=3 admitted=1 moved=0 lost=1"
  })
}

test "a drop's own words can be ids" {
  with_cell(manual_clock, () => {
    _ = send("bole", "call here\ncall at")
    expect send("bole", "drop here here") == "serving here coverage"
    expect send("bole", "drop here") == "lost here coverage"
    expect send("bole", "drop at at here") == "refused unknown_neighbor"
    expect send("bole", "drop at at bole") == "lost at too_late bole"
  })
}

test "a session that's confirmed and dropped at once ends just once" {
  with_cell(three_places, () => {
    _ = send("bole", "call abebe")
    lead("abebe", to: "bole")
    (confirmed, _) = simulate(only: [], () => {
      tasks.all(() => send("bole", "confirm abebe"), () => send("piassa", "drop abebe"))
    })

    ending = if confirmed == "released abebe" { "moved=1 lost=0" } else { "moved=0 lost=1" }
    expect send("bole", "status") == "status active=0 reserved=0 free=3 admitted=1 {ending}"
  })
}

test "a drop soon after a move is blamed on that move, once" {
  with_cell(three_places, () => {
    call_and_hand_over("abebe", to: "bole")
    expect send("piassa", "session abebe") == "departed abebe bole"
    expect send("bole", "drop abebe here") == "lost abebe too_early bole"
    expect send("piassa", "drop abebe here") == "refused unknown_session"
    expect send("bole", "call abebe") == "serving abebe"
  })
}

test "a drop judges a move, and leaves the phone's reservation alone" {
  with_cell(manual_clock, () => {
    _ = send("bole", "call a")
    lead("a", to: "bole", levels: "bole=-90")
    _ = send("bole", "confirm a")
    _ = send("piassa", "offer a")
    expect send("bole", "session a") == "expected a piassa"
    expect send("bole", "drop a here") == "lost a too_early bole"
    expect send("piassa", "arrive a") == "serving a"
    expect send("bole", "status") == "status active=1 reserved=0 free=99 admitted=2 moved=1 lost=0"
  })
}

test "a drop is its last cell's fault until an arrival has settled" {
  with_cell(three_places, () => {
    (stay, verdict) = each((4s, "bad_arrival"), (5s, "too_late bole"))
    _ = send("bole", "offer abebe\narrive abebe")
    wait(stay)
    expect send("bole", "drop abebe at bole") == "lost abebe {verdict}"
  })
}

test "a phone that's handed back is a quick return only within the settling time" {
  with_cell(three_places, () => {
    (away, reply) = each((4s, "serving abebe quick_return bole"), (5s, "serving abebe"))
    call_and_hand_over("abebe", to: "bole")
    wait(away)
    expect send("bole", "offer abebe") == "reserved abebe 5000"
    expect send("bole", "arrive abebe") == reply
  })
}

test "a refused call or a canceled offer isn't a return" {
  with_cell(manual_clock + ["--capacity=2", "--handover-room=1"], () => {
    _ = send("bole", "call a")
    lead("a", to: "bole", levels: "bole=-90")
    _ = send("bole", "confirm a\ncall b")
    expect send("bole", "call a") == "refused full"
    _ = send("bole", "offer a\ncancel a")
    expect send("bole", "session a") == "departed a bole"
    _ = send("piassa", "offer a")
    expect send("piassa", "arrive a") == "serving a quick_return bole"
    expect send("bole", "report a 500 -80") == "refused stale_report"
  })
}

test "after a late handover, phones move to that neighbor sooner" {
  with_cell(three_places, () => {
    _ = send("bole", "call abebe\ncall hana")
    for ms in [0, 250, 500] {
      expect send("bole", "report abebe {ms} -100 bole=-97") == "stay abebe"
    }

    expect send("bole", "drop abebe at bole") == "lost abebe too_late bole"

    replies = [0, 250, 500].map(ms => send("bole", "report hana {ms} -100 piassa=-97 bole=-97"))
    expect replies == ["stay hana", "stay hana", "move hana bole"]
  })
}

test "each neighbor's threshold stops at its limit" {
  with_cell(three_places, three_neighbors, () => {
    for _ in 0..9 {
      call_and_hand_over("abebe", to: "bole")
      expect send("bole", "call abebe") == "serving abebe quick_return bole"
      expect send("piassa", "drop abebe at piassa") == "lost abebe too_late piassa"
    }

    expect send("bole", "neighbors").lines() == [
      "neighbors 3",
      "neighbor bole threshold=10 too_late=0 too_early=0 wrong_cell=0 quick_return=9 not_taken=0",
      "neighbor merkato threshold=3 too_late=0 too_early=0 wrong_cell=0 quick_return=0 not_taken=0",
      "neighbor piassa threshold=1 too_late=9 too_early=0 wrong_cell=0 quick_return=0 not_taken=0",
    ]
  })
}
