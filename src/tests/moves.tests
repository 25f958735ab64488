// When reports start a move, and how that is listed and confirmed.
import tasks
import server/scenarios { wait }
import ../main { lead, lead_reports, manual_clock, send, three_neighbors, three_places, with_cell }
import ../policy { Policy }
import ../station { TestStation }

with scenarios

test "a report has to be about a session and neighbors that the cell knows" {
  with_cell(three_places, () => {
    _ = send("bole", "call abebe\noffer hana")
    expect send("bole", "report hana 0 -100") == "refused unknown_session"
    expect send("bole", "report abebe 0 -100 gondar=-80") == "refused unknown_neighbor"
    expect send("bole", "report abebe 0 -100") == "stay abebe"
  })
}

test "one spike moves nothing, even if every neighbor passes it along" {
  with_cell(three_places, three_neighbors, () => {
    _ = send("bole", "call abebe")
    expect send("bole", "report abebe 40 -100 bole=-40") == "stay abebe"
    for name in three_neighbors {
      wait(400ms)
      expect send(name, "report abebe 40 -100 bole=-40") == "refused stale_report"
    }
  })
}

test "sparse reports only move a phone if the report gap allows for them" {
  (flags, last_reply): (List<Text>, Text) =
    each((["--report-gap=5120ms"], "move a bole"), ([], "stay a"))
  with_cell(flags, () => {
    _ = send("bole", "call a\ncall b")
    replies = [0, 5_120, 10_240].map(ms => send("bole", "report a {ms} -100 bole=-90"))
    expect replies == ["stay a", "stay a", last_reply]
    for ms in [0, 5_121, 10_241] {
      expect send("bole", "report b {ms} -100 bole=-90") == "stay b"
    }
  })
}

test "each report is judged by the threshold of its own moment" {
  (last_level, reply) = each((-95, "move a bole"), (-96, "stay a"))
  with_cell(manual_clock, () => {
    _ = send("bole", "call a\ncall b")
    for ms in [0, 250] {
      expect send("bole", "report a {ms} -100 bole=-96") == "stay a"
    }

    lead("b", to: "bole", levels: "bole=-90")
    expect send("bole", "drop b here") == "serving b too_early bole"
    expect send("bole", "report a 500 -100 bole={last_level}") == reply
  })
}

test "a session keeps its place until its new cell confirms" {
  with_cell(three_places, three_neighbors, () => {
    _ = send("bole", "call abebe\ncall hana")
    expect send("bole", "confirm abebe") == "refused no_move"
    lead("abebe", to: "bole", reporter: "merkato")
    expect send("bole", "moves") == "moves 1\nmove abebe bole"
    expect send("piassa", "moves") == "moves 0"
    expect send("piassa", "report abebe 750 -70") == "move abebe bole"
    expect send("piassa", "confirm abebe") == "refused no_move"
    expect send("piassa", "decline abebe") == "refused no_move"
    expect send("piassa", "session abebe") == "moving abebe bole"
    expect send("piassa", "call dawit") == "refused full"

    expect send("bole", "confirm abebe") == "released abebe"
    expect send("bole", "confirm abebe") == "refused unknown_session"
    expect send("piassa", "call dawit") == "serving dawit"
  })
}

test "a move outlasts whatever happens to another phone's" {
  with_cell(three_places, () => {
    _ = send("bole", "call abebe\ncall hana")
    lead("hana", to: "bole")
    wait(2s)
    lead("abebe", to: "bole")
    _ = send("bole", each("confirm hana", "decline hana", "drop hana", "drop hana here", "status"))
    wait(4s)  // Hana's move runs out here, if it's still pending.
    expect send("bole", "moves") == "moves 1\nmove abebe bole"
    expect send("bole", "confirm abebe") == "released abebe"
  })
}

test "a neighbor is told of its thousand most urgent moves" {
  var station = TestStation(Policy { capacity: 2_000 }, neighbors: ["bole"])
  for id in 0..=1_000 { _ = station.ask("bole", "call {id}") }
  for id in reverse 0..1_001 {
    station.run("bole", lead_reports("{id}", "bole=-80"))
    _ = tasks.sleep(1ms)
  }

  lines = station.ask("bole", "moves").lines().map(line => Text(line))
  expect lines[0] == "moves 1000"
  expect lines[1..] == List.filled_by(1_000, i => "move {1_000 - i} bole")
}
