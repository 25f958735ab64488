// Changing the capacity while the cell runs.
import tasks
import server/scenarios { send_sigterm, start }
import ../main { manual_clock, send, three_neighbors, three_places, token_of, with_cell }

with scenarios

test "a higher capacity takes more calls and offers, and keeps the handover room" {
  with_cell(manual_clock + three_places, () => {
    expect send("bole", "capacity") == "capacity 3"
    _ = send("bole", "call a\ncall b")
    expect send("bole", "call c") == "refused full"
    expect send("bole", "capacity 4") == "capacity 4"
    expect send("bole", "call c\ncall d") == "serving c\nrefused full"
    expect send("bole", "offer d\noffer e") == "reserved d 5000\nrefused full"
    expect send("bole", "status") == "status active=3 reserved=1 free=0 admitted=3 moved=0 lost=0"
  })
}

test "one neighbor lowers the capacity for all of them" {
  with_cell(manual_clock + three_places, () => {
    _ = send("bole", "call a")
    expect send("piassa", "capacity 2") == "capacity 2"
    expect send("bole", "capacity") == "capacity 2"
    expect send("bole", "call b") == "refused full"
    expect send("bole", "offer b\narrive b") == "reserved b 5000\nserving b"
    expect send("bole", "offer c") == "refused full"
    expect send("bole", "status") == "status active=2 reserved=0 free=0 admitted=2 moved=0 lost=0"
  })
}

test "a change of capacity isn't an event, and restarts no timer" {
  with_cell(manual_clock + three_places, () => {
    _ = send("bole", "offer a\nadvance 4000\ncapacity 50\nadvance 5000")
    expect send("bole", "events 0")
      == "events 2\nevent 1 0 a reserved bole\nevent 2 5000 a no_show bole"
    expect send("bole", "status") == "status active=0 reserved=0 free=50 admitted=0 moved=0 lost=0"
  })
}

test "a change of capacity keeps every lead, move and threshold" {
  with_cell(manual_clock + three_places, () => {
    _ = send("bole", "call a\ncall b")
    expect send("bole", "drop b at piassa") == "lost b too_late piassa"
    for ms in [0, 250] {
      expect send("bole", "report a {ms} -100 bole=-90") == "stay a"
    }

    expect send("bole", "capacity 10\nreport a 500 -100 bole=-90") == "capacity 10\nmove a bole"
    expect send("bole", "capacity 5\nconfirm a") == "capacity 5\nreleased a"
    listing = send("bole", "neighbors")
    expect listing.contains("bole threshold=3 ") and listing.contains("piassa threshold=2 ")
  })
}

test "the capacity can be changed on the real clock too, up to its limit" {
  with_cell(three_places, () => {
    expect send("bole", "capacity 3\ncapacity 100000") == "capacity 3\ncapacity 100000"
    expect send("bole", "status")
      == "status active=0 reserved=0 free=100000 admitted=0 moved=0 lost=0"
    expect send("bole", "events 0") == "events 0"
  })
}

test "a capacity that isn't one whole number in range is a bad request" {
  with_cell(manual_clock + three_places, () => {
    expect send("bole", "capacity {each("0", "100001", "-1", "2.5", "4 5")}") == "error bad_request"
    expect send("piassa", "capacity") == "capacity 3"
  })
}

test "the capacity can't go below what the cell holds and has promised" {
  with_cell(manual_clock + three_places, () => {
    _ = send("bole", "call a\ncall b\noffer c")
    expect send("piassa", "capacity {each(1, 2)}\ncapacity") == "refused in_use\ncapacity 3"
    expect send("bole", "arrive c") == "serving c"
    expect send("bole", "status") == "status active=3 reserved=0 free=0 admitted=3 moved=0 lost=0"

    expect send("bole", "drop a\ncapacity") == "lost a coverage\ncapacity 3"
    expect send("piassa", "capacity 2") == "capacity 2"
  })
}

test "a reservation stands in the way of a lower capacity only until its deadline" {
  with_cell(manual_clock + three_places, () => {
    _ = send("bole", "call a\noffer b")
    expect send("bole", "advance 4999\ncapacity 1") == "clock 4999\nrefused in_use"
    expect send("bole", "advance 5000\ncapacity 1") == "clock 5000\ncapacity 1"
  })
}

test "a capacity below the handover room is all for handovers, and the room keeps its size" {
  with_cell(() => {
    expect send("bole", "capacity 1\ncall a") == "capacity 1\nrefused full"
    expect send("bole", "offer a\noffer b") == "reserved a 5000\nrefused full"
    expect send("bole", "capacity 11\ncall b") == "capacity 11\nrefused full"
    expect send("bole", "capacity 12\ncall b") == "capacity 12\nserving b"
  })
}

test "of a lower capacity and offers that come at once for the last place, one succeeds" {
  with_cell(three_places, three_neighbors, () => {
    _ = send("bole", "call abebe\ncall hana")
    replies = simulate(only: [], () => {
      tasks.map(three_neighbors, name => {
        send(name, if name == "bole" { "capacity 2" } else { "offer {name}" })
      })
    })

    expect replies.count(reply => reply.starts_with("refused")) == 2
    reserved = if replies[0] == "capacity 2" { 0 } else { 1 }
    expect send("bole", "status").starts_with("status active=2 reserved={reserved} free=0 ")
  })
}

test "each start takes its capacity from the flag" {
  with_cell(three_places, () => {
    expect send("bole", "capacity 50") == "capacity 50"
    send_sigterm()
    start([])
    expect send("again", "hello {token_of("bole")}\ncapacity") == "welcome bole\ncapacity 3"
  })
}
