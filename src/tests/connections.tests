// Signing in, and what ends a connection.
import server/scenarios { checkpoint, send_sigterm, wait, write_bytes }
import ../main {
  call_and_hand_over, manual_clock, run_main, send, three_neighbors, three_places, token_of,
  with_cell,
}

with scenarios

test "a stranger can't do anything" {
  with_cell(three_places, () => {
    (greeting, answer) = each(("", "error hello_first\n"), ("hello bole\n", "error bad_token\n"))
    reply = write_bytes("stranger", "{greeting}call abebe\ncall abebe\n", 1s)
    expect reply.bytes() == answer and reply.is_closed()
    expect send("bole", "call abebe") == "serving abebe"
  })
}

test "a token has to match exactly, and a connection can't change its neighbor" {
  with_cell(three_places, () => {
    token = token_of("bole")
    guess = each(token.first_bytes(token.size - 1), "{token}0", token.upper_ascii())
    expect send("stranger", "hello {guess}") == "error bad_token"
    expect send("piassa", "hello {token}") == "error bad_request"
  })
}

// Returns all that the cell says to its neighbors and to strangers, if each token ends in `secret`.
fn replies_with_secret(secret: Str) -> List<Text> {
  neighbors = three_neighbors.map(name => "{name}:{name}-{secret}").join(",")
  var replies = List<Text>()
  run_main(["NEIGHBORS={neighbors}"], () => {
    for name in three_neighbors { replies.push(send(name, "hello {name}-{secret}")) }
    for line in ["hello bole", "hello bole-0123456789abcdef", "status"] {
      replies.push(send("stranger who says {line}", line))
    }

    call_and_hand_over("abebe", to: "bole")
    for line in ["offer hana", "arrive abebe", "session abebe", "moves", "status", "neighbors"] {
      replies.push(send("piassa", line))
    }

    replies.push(send("piassa", "dial"))
  })

  replies
}

test "no reply depends on what the tokens are" {
  expect replies_with_secret("0123456789abcde0") == replies_with_secret("fedcba9876543210fedcba")
}

test "a bad line closes the connection, and the lines after it aren't run" {
  with_cell(three_places, three_neighbors, () => {
    reply = write_bytes("bole", "dial abebe\ncall abebe\n", 1s)
    expect reply.bytes() == "error bad_request\n" and reply.is_closed()
    expect send("piassa", "call {"x".repeat(4_096)}") == "error too_long"
    expect send("merkato", "call abebe") == "serving abebe"
  })
}

test "a line may have 4,096 bytes, and a longer one closes the connection" {
  with_cell(manual_clock, () => {
    expect send("bole", "call a".pad_end(4_096)) == "serving a"
    reply = write_bytes("bole", "{"call b".pad_end(4_097)}\n", 1s)
    expect reply.bytes() == "error too_long\n" and reply.is_closed()
    expect send("piassa", "session a\nsession b") == "serving a\nunknown b"
  })
}

test "an idle connection is closed in real time, whatever the manual clock says" {
  with_cell(manual_clock, () => {
    _ = send("bole", "advance 1800000000000")
    wait(9m)
    expect send("piassa", "clock") == "clock 1800000000000"
    wait(2m)
    expect write_bytes("bole", "clock\n", 1s).is_closed()
    expect send("piassa", "clock") == "clock 1800000000000"
  })
}

test "a caller that stops reading is cut off, and the clock shows how far its drive got" {
  with_cell(manual_clock, () => {
    for id in 0..90 { _ = send("bole", "call {id}") }

    // Each listing is about 2 KB, and the network holds 64 KB of unread replies.
    drive = List.filled_by(200, ms => "advance {ms}\nevents 0\n")
    _ = write_bytes("piassa", drive.join(""), 0s)
    wait(61s)
    unread = write_bytes("piassa", "", 1s)
    expect unread.is_closed() and not unread.bytes().contains("error")

    reached = send("bole", "clock").trim_prefix("clock ").to_int() else panic("it has a time")
    expect 0 < reached < 199
    expect send("bole", "status").starts_with("status active=90 ")
  })
}

test "a shutdown doesn't wait for an idle neighbor" {
  with_cell(three_places, () => {
    expect send("bole", "call abebe") == "serving abebe"
    since = checkpoint()
    send_sigterm()
    expect since.exit_codes() == [0]
    elapsed_ms = checkpoint().at - since.at
    expect elapsed_ms < 1000
  })
}
