// Which settings the cell starts with, and what it says about them.
import json
import server/scenarios { checkpoint, start }
import ../main { run_main, send }

with scenarios

// Starts a cell, and returns its exit codes and all that it prints or logs.
fn startup_with(settings: [Text]) -> (List<Int>, Text) {
  var exit_codes = List<Int>(), output = ""
  run_main(settings, autostart: false, () => {
    since = checkpoint()
    start([])
    exit_codes = since.exit_codes()
    output = since.output() + since.log_lines().join("\n")
  })

  (exit_codes, output)
}

test "a bad setting stops the cell from starting" {
  (neighbors, flag) = each(
    ("NEIGHBORS=a=b:0123456789abcdef", "--capacity=10"),
    ("NEIGHBORS=bole:0123456789abcdef", "--capacity=9"),
    ("NEIGHBORS=bole:0123456789abcdef", "--threshold=11"),
    ("NEIGHBORS=bole:0123456789abcdef", "--time-to-trigger=99ms"),
    ("NEIGHBORS=bole:0123456789abcdef", "--move-timeout=0s"),
    ("NEIGHBORS=bole:0123456789abcdef", "--report-gap=0s"),
    ("NEIGHBORS=bole:0123456789abcdef", "--clock=fast"),
    ("NEIGHBORS=bole:0123456789abcdef", "--history=0"),
    ("NEIGHBORS=bole:0123456789abcdef", "--history=1000001"),
    ("OTHER=1", "--capacity=10"),
  )
  (exit_codes, _) = startup_with([neighbors, flag])
  expect exit_codes == [2]
}

test "a token that's put where its name belongs stops the cell, and isn't logged" {
  (exit_codes, output) = startup_with(["NEIGHBORS=c2VjcmV0/dG9rZW4gaGVyZQ==:bole"])
  expect exit_codes == [2] and output.contains("NEIGHBORS")
  expect not output.contains("c2VjcmV0")
}

// Starts a cell with these neighbors, and returns its reply to the token.
fn greeting_for(neighbors: Str, token: Str) -> Text {
  var reply = ""
  run_main(["NEIGHBORS={neighbors}"], () => { reply = send("caller", "hello {token}") })

  reply
}

test "a token that hello can't carry stops the cell, and the longest that it can signs in" {
  token = each("demo token for bole", "x".repeat(4_091))
  (exit_codes, output) = startup_with(["NEIGHBORS=bole:{token}"])
  expect exit_codes == [2] and output.contains("NEIGHBORS")
  expect not ["listening", "demo", "bole", "xx"].any(word => output.contains(word))

  longest = "x".repeat(4_090)
  expect greeting_for("bole:{longest}", longest) == "welcome bole"
}

test "the cell starts exactly when a token can sign in, in either form of NEIGHBORS" {
  (middle, is_word) = each(
    (" ", false),
    ("\t", false),
    ("\r", false),
    ("\n", false),
    (" :", false),
    (": ", false),
    (":", true),
    (`{}`, true),
    (`\u0020`, true),
    ("ቦሌ", true),
    ("\u{a0}", true),
  )
  size = each(16, 4_090, 4_091)
  token = "x{middle}{"x".repeat(size - middle.size - 1)}"
  quoted = json.quote(token)
  neighbors = each(
    "bole:{token}",
    "bole:first,bole:{token},piassa:last",
    ` {"a,\"b": "piassa", TOKEN: "bole"} `.replace("TOKEN", quoted),
    `{TOKEN:"bole"}`.replace("TOKEN", quoted.replace(" ", `\u0020`).replace("x", `\u0078`)),
  )
  if is_word and size <= 4_090 {
    expect greeting_for(neighbors, token) == "welcome bole"
  } else {
    (exit_codes, output) = startup_with(["NEIGHBORS={neighbors}"])
    expect exit_codes == [2] and output.contains("NEIGHBORS") and not output.contains("listening")
  }
}

test "nothing that's said at startup depends on a token, however NEIGHBORS is written" {
  layout = each(
    "bole:TOKEN",
    "TOKEN:bole",
    "TOKEN",
    "bole=TOKEN",
    "bole:TOKEN,piassa:TOKEN",
    "bole=TOKEN piassa:0123456789abcdef",
    `{"TOKEN":"bole"}`,
    `{"bole":"TOKEN"}`,
    `{"TOKEN":`,
  )
  ending = each("", "/==", " 0", "0".repeat(64), "0".repeat(4_090))
  expect startup_with(["NEIGHBORS={layout.replace("TOKEN", "0123456789abcde0{ending}")}"])
    == startup_with(["NEIGHBORS={layout.replace("TOKEN", "fedcba9876543210{ending}")}"])
}
