// Reports that come twice or out of order, and how long the cell keeps a phone's time.
import random
import server/scenarios { wait }
import ../main { lead, manual_clock, send, three_neighbors, with_cell }
import ../policy { Policy }
import ../station { TestStation }
import ./model { pick }

with scenarios

test "a report that's relayed late doesn't hold up a move" {
  with_cell(() => {
    _ = send("bole", "call a")
    expect send("bole", "report a 10000 -100 bole=-90") == "stay a"
    expect send("bole", "report a 10250 -100 bole=-90") == "stay a"
    expect send("piassa", "report a 7250 -100 bole=-110") == "refused stale_report"
    expect send("bole", "report a 10500 -100 bole=-90") == "move a bole"
  })
}

test "a late batch of old reports doesn't start a move" {
  with_cell(() => {
    _ = send("bole", "call a")
    lead("a", to: "bole")
    _ = send("bole", "decline a")
    expect send("bole", "report a 10000 -60 bole=-120") == "stay a"
    for ms in [0, 250, 500] {
      expect send("piassa", "report a {ms} -100 bole=-90") == "refused stale_report"
    }

    expect send("bole", "session a") == "serving a"
  })
}

test "a phone whose clock went back is lost to silence, though it keeps reporting" {
  with_cell(() => {
    _ = send("bole", "call a\nreport a 1000000000000000 -80")
    wait(59s)
    expect send("bole", "report a 0 -80 gondar=-80") == "refused unknown_neighbor"
    expect send("bole", "report a 0 -80") == "refused stale_report"
    wait(1s)
    expect send("bole", "report a 1000 -80") == "refused unknown_session"
  })
}

test "a phone's time starts again after a loss, but not after a drop here" {
  with_cell(() => {
    _ = send("bole", "call a")
    expect send("bole", "report a 900000 -80") == "stay a"
    expect send("bole", "drop a here") == "serving a coverage"
    expect send("bole", "report a 0 -80") == "refused stale_report"
    _ = send("bole", "drop a\ncall a")
    expect send("bole", "report a 0 -80") == "stay a"
  })
}

test "late copies of the reports that moved a phone don't move it again after a quick return" {
  with_cell(manual_clock, () => {
    _ = send("bole", "call a")
    lead("a", to: "bole")
    _ = send("bole", "confirm a\noffer a")
    expect send("bole", "arrive a") == "serving a quick_return bole"
    for ms in [0, 250, 500] {
      expect send("piassa", "report a {ms} -100 bole=-90") == "refused stale_report"
    }

    _ = send("bole", "advance 30000")
    expect send("piassa", "report a 500 -100 bole=-90") == "refused stale_report"
    expect send("bole", "report a 501 -60 bole=-120\nsession a") == "stay a\nserving a"
  })
}

test "a phone that comes back after its move was judged or has settled may report any time" {
  with_cell(manual_clock, () => {
    _ = send("bole", "call a\ncall b")
    for id in ["a", "b"] { lead(id, to: "bole") }
    _ = send("bole", "confirm a\nconfirm b")
    expect send("bole", "drop b here") == "lost b too_early bole"
    expect send("bole", "call b\nreport b 0 -80") == "serving b\nstay b"
    _ = send("bole", "advance 5000")
    expect send("bole", "call a\nreport a 0 -80") == "serving a\nstay a"
  })
}

// Both cells get the same drive, but one hears its old reports again too.
test "late copies change no reply or event, during a session or after a quick return" (seed: u64) {
  var rng = random.new(seed), accepted = List<Text>()
  policy = Policy { clock: :manual, max_threshold: 3, silence_timeout: 6s }
  var plain = TestStation(policy), echoed = TestStation(policy), now_ms = 0
  for step in 0..200 {
    caller = pick(edit rng, three_neighbors)
    if rng.below(8) == 0 { now_ms += 500 * rng.below(12) }
    levels = three_neighbors.map(name => "{name}={-98 + rng.below(10)}")
    verb = pick(edit rng, ["call", "offer", "arrive", "confirm", "confirm", "confirm", "decline"])
    for line in [
      "advance {now_ms}",
      "report abebe {250 * step} -100 {levels.join(" ")}",
      if rng.below(30) == 0 { "drop abebe here" } else { "{verb} abebe" },
    ] {
      reply = plain.ask(caller, line)
      expect echoed.ask(caller, line) == reply
      if reply == "serving abebe" and verb != "decline" { accepted.clear() }
      if line.starts_with("report") and not reply.starts_with("refused") { accepted.push(line) }
      for late in accepted.last_items(rng.below(8)) {
        expect echoed.ask(caller, late).starts_with("refused")
      }
    }
  }

  expect echoed.ask("bole", "events 0") == plain.ask("bole", "events 0")
}
