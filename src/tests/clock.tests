// The cell's real and manual clocks.
import tasks
import server/scenarios { wait }
import ../main { manual_clock, send, with_cell }
import ../station { TestStation }

with scenarios

test "only advance moves the manual clock, and never back" {
  with_cell(manual_clock, () => {
    _ = send("bole", "call a\nreport a 10240 -100")
    wait(2m)
    expect send("bole", "clock\nadvance 0\nsession a") == "clock 0\nclock 0\nserving a"
    expect send("piassa", "advance 199\nadvance 199") == "clock 199\nclock 199"
    expect send("bole", "advance 198\nclock") == "refused stale_time\nclock 199"

    expect send("bole", "advance 100000000000000") == "clock 100000000000000"
    expect send("bole", "session a\ncall b\nsession b") == "unknown a\nserving b\nserving b"
  })
}

test "the real clock can't be advanced" {
  with_cell(() => {
    _ = send("bole", "call a")
    expect send("bole", "advance {each(0, 5, 100_000_000_000_000)}") == "refused real_clock"
    expect send("bole", "session a") == "serving a"
  })
}

test "a number that's missing or out of range is a bad request on either clock" {
  with_cell([each("--clock=real", "--clock=manual")], neighbors: ["bole"], () => {
    expect send("bole", each("advance -1", "advance 100000000000001", "events"))
      == "error bad_request"
  })
}

test "when neighbors advance at once, the latest time wins" {
  with_cell(manual_clock, () => {
    _ = send("bole", "offer a")
    (early, late) = simulate(only: [], () => {
      tasks.all(() => send("bole", "advance 5000"), () => send("piassa", "advance 6000"))
    })

    expect early is "clock 5000" | "refused stale_time" and late == "clock 6000"
    expect send("bole", "clock\nsession a") == "clock 6000\nunknown a"
  })
}

test "the real clock counts whole milliseconds from the cell's start" {
  _ = tasks.sleep(1h)
  var station = TestStation()
  expect station.ask("bole", "clock") == "clock 0"
  _ = tasks.sleep(1_500ms)
  expect station.ask("piassa", "clock") == "clock 1500"
}
