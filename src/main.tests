// Helpers that run the real main on a simulated network and clock. The tests are in tests/.
import server/scenarios { write_bytes }

// ## Starting a cell

pub const manual_clock: List<Text> = ["--clock=manual"]

// One of the three is kept for handovers.
pub const three_places: List<Text> = ["--capacity=3", "--handover-room=1"]

const two_neighbors: List<Text> = ["bole", "piassa"]
pub const three_neighbors: List<Text> = ["bole", "merkato", "piassa"]

pub fn token_of(name: Str) -> Text { "{name}-0123456789abcdef" }

// Each setting is a flag, or an environment variable as NAME=value.
pub fn run_main(settings: [Text], autostart: Bool = true, scene: fn()) {
  scenarios.run(main, autostart, settings: ["--listen=127.0.0.1:8090"] + settings, scene: scene)
}

// Starts a cell, and signs each neighbor in on a connection that has its name.
pub fn with_cell(flags: [Text] = [], neighbors: [Text] = two_neighbors, scene: fn()) {
  tokens = neighbors.map(name => "{name}:{token_of(name)}").join(",")
  run_main(["NEIGHBORS={tokens}"] + flags, () => {
    for name in neighbors {
      expect send(name, "hello {token_of(name)}") == "welcome {name}"
    }

    scene()
  })
}

// ## Playing its neighbors

// Sends lines on the named connection, and returns the replies. This takes 100 ms.
pub fn send(connection: Str, lines: Str) -> Text {
  write_bytes(connection, "{lines}\n", 1s).bytes().utf8_lossy().trim_end()
}

// The lines of three reports that are just enough for a lead to last. This cell is at -100 dBm.
pub fn lead_reports(id: Str, levels: Str, from_ms: Int = 0) -> Text {
  [0, 250, 500].map(ms => "report {id} {from_ms + ms} -100 {levels}").join("\n")
}

// Starts a move. Unless `levels` says otherwise, the phone only hears `to`, which leads by 20 dB.
pub fn lead(id: Str, to: Str, from_ms: Int = 0, levels: Str? = none, reporter: Str = "bole") {
  only_target = "{to}=-80"
  replies = send(reporter, lead_reports(id, levels else only_target, from_ms))
  expect replies == "stay {id}\nstay {id}\nmove {id} {to}"
}

pub fn call_and_hand_over(id: Str, to: Str) {
  expect send(to, "call {id}") == "serving {id}"
  lead(id, to)
  expect send(to, "confirm {id}") == "released {id}"
}
