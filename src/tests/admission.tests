// Who gets a place: new calls, offers and arrivals.
import tasks
import server/scenarios
import ../main { send, three_neighbors, three_places, with_cell }

with scenarios

test "new calls are admitted until only the handover room is left" {
  with_cell(three_places, () => {
    expect send("bole", "call abebe") == "serving abebe"
    expect send("piassa", "call abebe") == "refused duplicate"
    expect send("piassa", "call hana") == "serving hana"
    expect send("bole", "call dawit") == "refused full"
  })
}

test "calls that come at once can't take the handover room" {
  with_cell(three_places, three_neighbors, () => {
    replies = simulate(only: [], () => {
      tasks.map(three_neighbors, name => send(name, "call from-{name}"))
    })

    expect replies.count(reply => reply.starts_with("serving")) == 2
    expect replies.has("refused full")
  })
}

test "a handover can take the room that calls can't, and no more" {
  with_cell(three_places, () => {
    expect send("bole", "call abebe\ncall hana") == "serving abebe\nserving hana"
    expect send("bole", "offer dawit") == "reserved dawit 5000"
    expect send("piassa", "offer meron") == "refused full"
    expect send("piassa", "session dawit") == "expected dawit bole"
    expect send("bole", "status").starts_with("status active=2 reserved=1 free=0")

    expect send("bole", "arrive dawit") == "serving dawit"
    expect send("bole", "status").starts_with("status active=3 reserved=0 free=0")
  })
}

test "a reservation belongs to the neighbor that asked for it" {
  with_cell(three_places, () => {
    expect send("bole", "offer dawit") == "reserved dawit 5000"
    expect send("piassa", "offer dawit") == "refused duplicate"
    expect send("piassa", "call dawit") == "refused duplicate"
    expect send("piassa", "arrive dawit") == "refused no_reservation"
    expect send("piassa", "cancel dawit") == "refused no_reservation"
    expect send("bole", "cancel dawit") == "canceled dawit"
    expect send("bole", "session dawit") == "unknown dawit"
  })
}

test "of the offers that come at once for the last place, one gets it" {
  with_cell(three_places, three_neighbors, () => {
    _ = send("bole", "call abebe\ncall hana")
    replies =
      simulate(only: [], () => tasks.map(three_neighbors, name => send(name, "offer {name}")))
    expect replies.count(reply => reply.starts_with("reserved")) == 1
    expect replies.count(reply => reply == "refused full") == 2
  })
}
