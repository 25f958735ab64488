// Compares the station's replies to random requests with the model's.
import random
import tasks
import ../main { three_neighbors }
import ../policy { Policy }
import ../station { TestStation }
import ./model { Model, phone_names, pick, random_policy }

// The timeouts all differ, so that using the wrong one shows.
const small_policy = Policy {
  capacity: 3,
  handover_room: 1,
  reservation_timeout: 2s,
  move_timeout: 3s,
  settling_time: 4s,
  silence_timeout: 5s,
  time_to_trigger: 500ms,
  threshold: 3,
  min_threshold: 2,
  max_threshold: 4,
}

// Real time always passes, though a manual clock shouldn't notice.
fn pass_time(edit station: TestStation, edit model: Model, ms: Int) {
  model.wait(ms)
  if model.policy.clock is :manual {
    expect station.ask("piassa", "advance {model.now_ms}") == "clock {model.now_ms}"
  }

  _ = tasks.sleep(ms * 1ms)
  expect station.ask("bole", "clock") == "clock {model.now_ms}"
}

// Returns each word that appeared in a reply, and `several_moves` if a listing had more than one.
fn compare_with_model(policy: Policy, seed: u64, requests: Int) -> Set<Text> {
  var station = TestStation(policy)
  var model = Model { policy }, rng = random.new(seed), words = Set<Text>()
  for _ in 0..requests {
    if rng.below(5) == 0 { pass_time(edit station, edit model, 500) }

    caller = pick(edit rng, three_neighbors)
    moves = station.ask(caller, "moves")
    expect moves == model.moves(caller, moves)

    model.is_short_of_memory = rng.below(10) == 0
    (line, expected) = model.random_request(edit rng, caller)
    reply = if model.is_short_of_memory {
      station.ask_when_short(caller, line)
    } else {
      station.ask(caller, line)
    }

    expect (line, reply) == (line, expected)
    expect station.ask(caller, "status") == model.status()
    expect station.ask(caller, "capacity") == "capacity {model.capacity()}"
    id = pick(edit rng, phone_names)
    session = station.ask(caller, "session {id}")
    expect session == model.session(id)

    after = max(model.events.size - rng.below(10), 0)
    events = station.ask(caller, "events {after}")
    expect events == model.events_after(after)

    for word in "{reply} {session} {events}".words() { words.add(word) }
    if moves.lines().size > 2 { words.add("several_moves") }
  }

  expect station.ask("bole", "neighbors") == model.neighbors()
  expect station.ask("bole", "events 0") == model.events_after(0)
  words
}

test "every reply matches the model's" (seed: u64) {
  _ = compare_with_model(small_policy, seed, 300)
}

test "every reply matches under any flags" (seed: u64) {
  var rng = random.new(seed)
  policy = random_policy(edit rng)
  _ = compare_with_model(policy, u64(rng.below(1 << 32)), 300)
}

test "a long run matches too, and reaches every verdict, refusal, state and event" {
  words = compare_with_model(small_policy, 1, 20_000)
  wanted = """
    too_late too_early wrong_cell quick_return not_taken coverage bad_arrival
    full duplicate no_reservation unknown_session unknown_neighbor stale_report no_move out_of_memory
    in_use unknown expected serving moving departed several_moves
    called arrived no_show unanswered declined recovered judged silent
    """
  expect wanted.words().filter(word => not words.has(word)).is_empty()
}

// The runs above seldom have several failed moves in one session, so this one is about little else.
test "every verdict matches for a phone that its neighbors keep failing to take" (seed: u64) {
  var rng = random.new(seed)
  policy = Policy { ..random_policy(edit rng), handover_room: 0, time_to_trigger: 500ms }
  var station = TestStation(policy)
  var model = Model { policy }, phone_ms = 0
  for _ in 0..200 {
    name = pick(edit rng, three_neighbors)
    expect station.ask(name, "call abebe") == model.answer(name, "call", "abebe")
    match rng.below(10) {
      0 => expect station.ask(name, "drop abebe at {name}") == model.drop("abebe", name)
      1 => expect station.ask(name, "drop abebe here") == model.drop("abebe", "here")
      2 | 3 => pass_time(edit station, edit model, 500 * (1 + rng.below(8)))
      4 | 5 => for caller in three_neighbors {
        expect station.ask(caller, "decline abebe") == model.answer(caller, "decline", "abebe")
      }
      else => for _ in 0..3 {
        phone_ms += 250
        expect station.ask(name, "report abebe {phone_ms} -100 {name}=-80")
          == model.report("abebe", phone_ms, [(name, 20)])
      }
    }
  }

  expect station.ask("bole", "neighbors") == model.neighbors()
  expect station.ask("bole", "events 0") == model.events_after(0)
}

// This one is about a phone that several neighbors lead at once, and that they keep missing.
test "every choice of a neighbor matches, however they have missed the phone" (seed: u64) {
  var rng = random.new(seed)
  policy = Policy { ..random_policy(edit rng), handover_room: 0, time_to_trigger: 500ms }
  var station = TestStation(policy), model = Model { policy }
  for step in 0..200 {
    name = pick(edit rng, three_neighbors)
    expect station.ask(name, "call abebe") == model.answer(name, "call", "abebe")
    margins = model.random_margins(edit rng).map(((neighbor, margin)) => (neighbor, margin + 1))
    levels = margins.map(((neighbor, margin)) => "{neighbor}={margin - 100}")
    expect station.ask(name, "report abebe {250 * step} -100 {levels.join(" ")}")
      == model.report("abebe", 250 * step, margins)

    match rng.below(20) {
      0 => expect station.ask(name, "drop abebe here") == model.drop("abebe", "here")
      1 => expect station.ask(name, "confirm abebe") == model.answer(name, "confirm", "abebe")
      2..=5 => pass_time(edit station, edit model, 500 * (1 + rng.below(4)))
      else => expect station.ask(name, "decline abebe") == model.answer(name, "decline", "abebe")
    }
  }
}
