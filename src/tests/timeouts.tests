// When reservations, moves, silent sessions and remembered moves run out, and in what order.
import random
import tasks
import server/scenarios { close, wait }
import ../clock { ClockKind, Time }
import ../main { lead, lead_reports, manual_clock, send, three_neighbors, three_places, with_cell }
import ../names { SessionId }
import ../policy { Policy }
import ../station { TestStation }
import ./model { Model, pick, random_policy }

with scenarios

test "a reservation runs out, unless the offer is repeated" {
  with_cell(three_places, () => {
    _ = send("bole", "offer dawit\noffer meron")
    wait(3s)
    expect send("bole", "offer meron") == "reserved meron 5000"
    wait(3s)
    expect send("bole", "arrive dawit") == "refused no_reservation"
    expect send("bole", "arrive meron") == "serving meron"
  })
}

test "a reservation outlasts real waiting, and its renewal isn't an event" {
  with_cell(
    manual_clock + ["--capacity=1", "--handover-room=0", "--reservation-timeout=100ms"],
    () => {
      _ = send("bole", "offer a")
      wait(1s)
      expect send("bole", "call b") == "refused full"
      _ = send("bole", "advance 99\noffer a\nadvance 198")
      expect send("bole", "session a") == "expected a bole"
      _ = send("bole", "advance 199")
      expect send("bole", "arrive a") == "refused no_reservation"
      expect send("bole", "advance 199") == "clock 199"
      expect send("piassa", "advance 198") == "refused stale_time"
      expect send("bole", "clock") == "clock 199"
      expect send("bole", "events 0")
        == "events 2\nevent 1 0 a reserved bole\nevent 2 199 a no_show bole"
    },
  )
}

test "a move that isn't confirmed in time is withdrawn, and the session stays" {
  with_cell(three_places, () => {
    _ = send("bole", "call abebe")
    lead("abebe", to: "bole")
    wait(5s)
    expect send("bole", "confirm abebe") == "refused no_move"
    expect send("bole", "session abebe") == "serving abebe"
  })
}

test "a session outlives its caller's connection, and is lost after a minute of silence" {
  with_cell(three_places, () => {
    _ = send("bole", "call abebe\ncall hana")
    close("bole")
    wait(59s)
    expect send("piassa", "report hana 0 -90") == "stay hana"
    expect send("piassa", "session abebe") == "serving abebe"
    wait(1s)
    expect send("piassa", "session abebe\nsession hana") == "unknown abebe\nserving hana"
    expect send("piassa", "status").ends_with("lost=1")
  })
}

test "timeouts happen in order of deadline and then of id, wherever the clock stops" {
  stops: List<Int> = each([], [5_999, 6_000, 8_500])
  with_cell(manual_clock + ["--silence-timeout=8s"], () => {
    _ = send("bole", "call b\ncall a\nadvance 1000")
    _ = send("piassa", "offer c")
    lead("a", to: "bole")
    for ms in stops { _ = send("bole", "advance {ms}") }
    _ = send("bole", "advance 1800000000000")
    expect send("bole", "status") == "status active=0 reserved=0 free=100 admitted=2 moved=0 lost=2"
    expect send("bole", "events 4") == """
      events 4
      event 5 6000 a unanswered bole
      event 6 6000 c no_show piassa
      event 7 8000 b silent
      event 8 9000 a silent
      """
  })
}

test "ids are ordered by their bytes, whatever has run out" {
  with_cell(manual_clock + ["--silence-timeout=5s"], () => {
    _ = send("bole", "call a9\noffer a10\ncall a\noffer B\ncall +1\nadvance 5000")
    expect send("bole", "events 5").lines()[1..].map(line => line.words().list()[3])
      == ["+1", "B", "a", "a10", "a9"]
  })
}

test "a move runs out before a silence that ends with it, and not after one that's earlier" {
  (flag, events) = each(
    ("--silence-timeout=5s", "events 2\nevent 3 5000 a unanswered bole\nevent 4 5000 a silent"),
    ("--silence-timeout=4s", "events 1\nevent 3 4000 a silent"),
  )
  with_cell(manual_clock + [flag], () => {
    _ = send("bole", "call a")
    lead("a", to: "bole")
    _ = send("bole", "advance 20000")
    expect send("bole", "events 2") == events
  })
}

test "a timeout never ends early, or late" {
  reports = lead_reports("abebe", "bole=-80")
  (lines, timeout, before, after) = each(
    ("offer abebe", 5s, "expected abebe bole", "unknown abebe"),
    ("call abebe", 60s, "serving abebe", "unknown abebe"),
    ("call abebe\n{reports}", 5s, "moving abebe bole", "serving abebe"),
    ("call abebe\n{reports}\nconfirm abebe", 5s, "departed abebe bole", "unknown abebe"),
  )
  var station = TestStation(Policy { clock: each(ClockKind.all) })
  station.run("bole", lines)
  _ = tasks.sleep(timeout - 1ms)
  _ = station.ask("bole", "advance {timeout.ms() - 1}")
  expect station.ask("bole", "session abebe") == before
  _ = tasks.sleep(1ms)
  _ = station.ask("bole", "advance {timeout.ms()}")
  expect station.ask("bole", "session abebe") == after
}

test "a timeout that was put off ends at its new deadline, and not at the old one" {
  reports = lead_reports("abebe", "bole=-80")
  later_reports = lead_reports("abebe", "bole=-80", from_ms: 750)
  (lines, wait, renewal, timeout, before) = each(
    ("offer abebe", 4s, "offer abebe", 5s, "expected abebe bole"),
    ("offer abebe", 4s, "cancel abebe\noffer abebe", 5s, "expected abebe bole"),
    ("offer abebe", 4s, "arrive abebe", 60s, "serving abebe"),
    ("call abebe", 59s, "report abebe 0 -100", 60s, "serving abebe"),
    ("call abebe", 59s, "drop abebe\ncall abebe", 60s, "serving abebe"),
    ("call abebe\n{reports}", 4s, "drop abebe here", 60s, "serving abebe"),
    (
      "call abebe\n{reports}\nconfirm abebe",
      4s,
      "call abebe\n{later_reports}\nconfirm abebe",
      5s,
      "departed abebe bole",
    ),
  )
  var station = TestStation()
  station.run("bole", lines)
  _ = tasks.sleep(wait)
  station.run("bole", renewal)
  _ = tasks.sleep(timeout - 1ms)
  expect station.ask("bole", "session abebe") == before
  _ = tasks.sleep(1ms)
  expect station.ask("bole", "session abebe") == "unknown abebe"
}

test "a timeout that isn't whole milliseconds doesn't end early, and its event is rounded down" {
  var station = TestStation(Policy { clock: :manual, reservation_timeout: 1_500us })
  station.run("bole", "offer abebe\nadvance 1")
  expect station.ask("bole", "events 1") == "events 0"
  _ = station.ask("bole", "advance 2")
  expect station.ask("bole", "events 1") == "events 1\nevent 2 1 abebe no_show bole"
}

test "the longest timeout outlasts the manual clock" {
  longest = Duration.from_ms(Int.max_value())
  var station = TestStation(Policy { clock: :manual, silence_timeout: longest })
  station.run("bole", "advance 1\ncall abebe\nadvance 100000000000000")
  expect station.ask("bole", "session abebe") == "serving abebe"
}

fn times_of_sessions(station: TestStation) -> List<(SessionId, Time, Time, Time?)> {
  station.cell().sessions.map((id, session) => {
    (id, session.last_heard, session.next_check, session.move?.expires)
  })
}

test "one jump leaves the same cell and history as any smaller steps" (seed: u64) {
  var rng = random.new(seed)
  policy = Policy { ..random_policy(edit rng), clock: :manual }
  var jumper = TestStation(policy), stepper = TestStation(policy), model = Model { policy }
  for _ in 0..10 {
    for _ in 0..rng.below(80) {
      caller = pick(edit rng, three_neighbors)
      (line, expected) = model.random_request(edit rng, caller)
      expect jumper.ask(caller, line) == expected and stepper.ask(caller, line) == expected
    }

    var stop_ms = model.now_ms
    model.wait(500 * rng.below(20))
    _ = jumper.ask("bole", "advance {model.now_ms}")
    while stop_ms < model.now_ms {
      stop_ms = min(stop_ms + pick(edit rng, [0, 1, 499, 500, 1_300]), model.now_ms)
      _ = stepper.ask("piassa", "advance {stop_ms}")
      _ = tasks.sleep(1m)
    }

    for line in ["events 0", "status", "neighbors", "moves", "clock", "capacity"] {
      expect jumper.ask("bole", line) == stepper.ask("bole", line)
    }

    expect times_of_sessions(jumper) == times_of_sessions(stepper)
    expect jumper.cell().reservations == stepper.cell().reservations
    expect jumper.cell().departures == stepper.cell().departures
    expect jumper.ask("bole", "events 0") == model.events_after(0)
  }
}
