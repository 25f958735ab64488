// Compares the station's replies with those of a slow, plain model. The model is written from the
// protocol's description, keeps every report, and shares no code with the cell.
import random
import tasks
import ./clock { ClockKind }
import ./policy { Policy }

const neighbor_names: List<Text> = ["bole", "merkato", "piassa"]
const phone_names: List<Text> = ["abebe", "dawit", "hana", "meron"]
const stranger = "gondar"  // This cell isn't a neighbor.

// The timeouts all differ, so that using the wrong one shows.
const small_policy = Policy {
  capacity: 3,
  handover_room: 1,
  reservation_timeout: 2s,
  move_timeout: 3s,
  settling_time: 4s,
  silence_timeout: 5s,
  time_to_trigger: 500ms,
  threshold: 3,
  min_threshold: 2,
  max_threshold: 4,
}

data Heard { phone_ms: Int, leaders: List<(Text, Int)> }

type Place = away | expected(by: Text) | here | moving(to: Text)

data Phone {
  place: Place = :away,
  since_ms: Int = 0,
  heard_ms: Int = 0,
  arrived_ms: Int? = none,
  reports: List<Heard> = [],
  latest_ms: Int? = none,  // The time of its last accepted report, which outlasts a quick return.
  not_taken: List<(Text, Int)> = [],  // Each is who declined a move or let it run out, and when.
  left_for: Text? = none,
  left_ms: Int = 0,
}

data Model {
  policy: Policy,
  changed_capacity: Int? = none,
  now_ms: Int = 0,
  is_short_of_memory: Bool = false,
  phones: Map<Text, Phone> = Map.of(phone_names, name => (name, Phone {})),
  faults: List<(Text, Text)> = [],  // Each is a neighbor and what it was blamed for.
  totals: List<Text> = [],
  events: List<Text> = [],
}

fn Model.threshold(self, neighbor: Str) -> Int {
  var threshold: Int = @policy.threshold
  for (blamed, fault) in @faults {
    if blamed != neighbor or fault == "not_taken" { continue }
    if fault == "too_late" and threshold > @policy.min_threshold { threshold -= 1 }
    if fault != "too_late" and threshold < @policy.max_threshold { threshold += 1 }
  }

  threshold
}

fn Model.serves(self, id: Str) -> Bool { @phones[id].place is :here | :moving(_) }
fn Model.active(self) -> Int { phone_names.count(id => @serves(id)) }
fn Model.reserved(self) -> Int { @phones.count((_, phone) => phone.place is :expected(_)) }
fn Model.capacity(self) -> Int { @changed_capacity else @policy.capacity }
fn Model.free(self) -> Int { @capacity() - @active() - @reserved() }

fn Model.set_capacity(edit self, places: Int) -> Text {
  if @active() + @reserved() > places { return "refused in_use" }
  @changed_capacity = places
  "capacity {places}"
}

fn Model.put(edit self, id: Str, place: Place) {
  @phones[id].place = place
  @phones[id].since_ms = @now_ms
}

fn Model.record(edit self, id: Str, what: Str) { @events.push("{@now_ms} {id} {what}") }

fn Model.blame(edit self, fault: Str, neighbor: Str) -> Text {
  @faults.push((neighbor, fault))
  "{fault} {neighbor}"
}

fn Model.withdraw_move(edit self, id: Str) {
  :moving(target) = @phones[id].place else return
  for edit heard in @phones[id].reports { heard.leaders.retain(((name, _)) => name != target) }
  @put(id, :here)
}

fn Model.lose(edit self, id: Str) {
  @put(id, :away)
  @totals.push("lost")
}

// Every wait and timeout is a multiple of 500 ms, so the model's clock stops at each deadline.
fn Model.wait(edit self, ms: Int) {
  for _ in 0..ms / 500 { @tick() }
}

fn Model.tick(edit self) {
  @now_ms += 500
  for id in phone_names.sorted() {
    age = @now_ms - @phones[id].since_ms
    match copy @phones[id].place {
      :expected(source) => if age >= @policy.reservation_timeout.ms() {
        @put(id, :away)
        @record(id, "no_show {source}")
      }
      :moving(target) => if age >= @policy.move_timeout.ms() {
        @phones[id].not_taken.push((target, @phones[id].since_ms + @policy.move_timeout.ms()))
        @withdraw_move(id)
        @record(id, "unanswered {target}")
      }
      :away | :here => {}
    }

    if @now_ms - @phones[id].left_ms >= @policy.settling_time.ms() { @phones[id].left_for = none }
    if @serves(id) and @now_ms - @phones[id].heard_ms >= @policy.silence_timeout.ms() {
      @lose(id)
      @record(id, "silent")
    }
  }
}

fn Model.admit(edit self, id: Str, arrived_ms: Int?, what: Str) -> Text {
  before = replace(edit @phones[id], Phone { place: :here, heard_ms: @now_ms, arrived_ms })
  if before.left_for is not none { @phones[id].latest_ms = before.latest_ms }
  @totals.push("admitted")
  ending = if before.left_for is some(target) { " {@blame("quick_return", target)}" } else { "" }
  @record(id, "{what}{ending}")
  "serving {id}{ending}"
}

fn Model.answer(edit self, caller: Str, verb: Str, id: Str) -> Text {
  match (verb, @phones[id].place) {
    ("call", _) | ("offer", :away | :here | :moving(_)) if @is_short_of_memory =>
      "refused out_of_memory"
    ("call", :away) => if @free() > @policy.handover_room {
      @admit(id, none, "called")
    } else {
      "refused full"
    }
    ("offer", :away) if @free() == 0 => "refused full"
    ("offer", :expected(source)) if source != caller => "refused duplicate"
    ("offer", :away | :expected(_)) => {
      if @phones[id].place is :away { @record(id, "reserved {caller}") }
      @put(id, :expected(caller))
      "reserved {id} {@policy.reservation_timeout.ms()}"
    }
    ("call" | "offer", _) => "refused duplicate"
    ("arrive", :expected(source)) if source == caller => @admit(id, @now_ms, "arrived {caller}")
    ("cancel", :expected(source)) if source == caller => {
      @put(id, :away)
      @record(id, "canceled {caller}")
      "canceled {id}"
    }
    ("arrive" | "cancel", _) => "refused no_reservation"
    ("confirm", :moving(target)) if target == caller => {
      @phones[id] = Phone { left_for: caller, left_ms: @now_ms, latest_ms: @phones[id].latest_ms }
      @totals.push("moved")
      @record(id, "released {caller}")
      "released {id}"
    }
    ("decline", :moving(target)) if target == caller => {
      @phones[id].not_taken.push((caller, @now_ms))
      @withdraw_move(id)
      @record(id, "declined {caller}")
      "serving {id}"
    }
    else => if @serves(id) { "refused no_move" } else { "refused unknown_session" }
  }
}

fn has_lasted(reports: [Heard], neighbor: Str, policy: Policy) -> Bool {
  trigger_ms = policy.time_to_trigger.ms()
  gap_ms = policy.report_gap.ms()
  for size in 3..=reports.size {
    run = reports.last_items(size)
    has_no_gap = every i in 1..size { 0 < run[i].phone_ms - run[i - 1].phone_ms <= gap_ms }
    always_leads = run.all(heard => heard.leaders.any(((name, _)) => name == neighbor))
    if has_no_gap and always_leads and run[size - 1].phone_ms - run[0].phone_ms >= trigger_ms {
      return true
    }
  }

  false
}

// This is before the clock's start for a neighbor that has never missed the session.
fn Phone.last_missed_ms(self, neighbor: Str) -> Int {
  @not_taken.filter(((name, _)) => name == neighbor).map(((_, ms)) => ms).max() else -1
}

fn Model.report(edit self, id: Str, phone_ms: Int, margins: [(Text, Int)]) -> Text {
  if not @serves(id) { return "refused unknown_session" }
  if margins.any(((name, _)) => name == stranger) { return "refused unknown_neighbor" }
  if @phones[id].latest_ms is some(latest) and phone_ms <= latest { return "refused stale_report" }

  leaders = margins.filter(((name, margin)) => margin > @threshold(name))
  @phones[id].heard_ms = @now_ms
  @phones[id].latest_ms = phone_ms
  @phones[id].reports.push(Heard { phone_ms, leaders })
  in_turn = leaders.sorted_by(((name, margin)) => (@phones[id].last_missed_ms(name), -margin))
  for (name, _) in in_turn {
    if @phones[id].place is :here and has_lasted(@phones[id].reports, name, @policy) {
      @put(id, :moving(name))
      @record(id, "move {name}")
    }
  }

  if @phones[id].place is :moving(target) { "move {id} {target}" } else { "stay {id}" }
}

// `found` is a neighbor, "here" or "".
fn Model.drop(edit self, id: Str, found: Str) -> Text {
  if found == stranger { return "refused unknown_neighbor" }
  is_new = @phones[id].arrived_ms is some(ms) and @now_ms - ms < @policy.settling_time.ms()
  sent_to = if @phones[id].place is :moving(target) { some(target) } else { @phones[id].left_for }
  if not @serves(id) and sent_to is none { return "refused unknown_session" }

  was_not_taken = @phones[id].not_taken.any(((name, ms)) => {
    name == found and @now_ms - ms < @policy.settling_time.ms()
  })

  verdict = match (sent_to, found) {
    (_, "") | (none, "here") => "coverage"
    (some(target), "here") => @blame("too_early", target)
    (some(target), _) if target != found => @blame("wrong_cell", target)
    _ if not @serves(id) => "coverage"
    _ if is_new => "bad_arrival"
    else => @blame(if was_not_taken { "not_taken" } else { "too_late" }, found)
  }

  if not @serves(id) {
    @phones[id].left_for = none
    @record(id, "judged {verdict}")
  } else if found == "here" {
    @withdraw_move(id)
    @phones[id].heard_ms = @now_ms
    @record(id, "recovered {verdict}")
    return "serving {id} {verdict}"
  } else {
    @lose(id)
    @record(id, "lost {verdict}")
  }

  "lost {id} {verdict}"
}

fn Model.session(self, id: Str) -> Text {
  match (@phones[id].place, @phones[id].left_for) {
    (:moving(target), _) => "moving {id} {target}"
    (:here, _) => "serving {id}"
    (:expected(source), _) => "expected {id} {source}"
    (:away, some(target)) => "departed {id} {target}"
    (:away, none) => "unknown {id}"
  }
}

// Moves that began at the same moment are equally urgent, so they're put as `reply` has them.
fn Model.moves(self, caller: Str, reply: Str) -> Text {
  lines = phone_names
    .filter(id => @phones[id].place == :moving(caller))
    .sorted_by(id => (@phones[id].since_ms, reply.bytes.find_bytes(id) else 0))
    .map(id => "\nmove {id} {caller}")
  "moves {lines.size}{lines.join("")}"
}

fn Model.status(self) -> Text {
  totals = ["admitted", "moved", "lost"].map(kind => "{kind}={@totals.count(word => word == kind)}")
  "status active={@active()} reserved={@reserved()} free={@free()} {totals.join(" ")}"
}

fn Model.neighbors(self) -> Text {
  var text = "neighbors 3"
  for name in neighbor_names {
    text += "\nneighbor {name} threshold={@threshold(name)}"
    for kind in ["too_late", "too_early", "wrong_cell", "quick_return", "not_taken"] {
      text += " {kind}={@faults.count(((blamed, fault)) => blamed == name and fault == kind)}"
    }
  }

  text
}

fn Model.events_after(self, after: Int) -> Text {
  var text = "", count = 0
  for number in after + 1..=@events.size {
    if number > @events.size - @policy.history and count < 1_000 {
      text += "\nevent {number} {@events[number - 1]}"
      count += 1
    }
  }

  "events {count}{text}"
}

fn pick<T: Copy>(edit rng: random.Rng, choices: [T]) -> T { choices[rng.below(choices.size)] }

fn random_policy(edit rng: random.Rng) -> Policy {
  capacity = 1 + rng.below(5)
  timeouts = List.filled_by(4, _ => 500ms * (1 + rng.below(16)))
  limits = List.filled_by(3, _ => rng.below(7)).sorted()
  Policy {
    capacity,
    handover_room: rng.below(capacity + 1),
    reservation_timeout: timeouts[0],
    move_timeout: timeouts[1],
    settling_time: timeouts[2],
    silence_timeout: timeouts[3] * pick(edit rng, [1, 10]),
    time_to_trigger: pick(edit rng, [100ms, 251ms, 500ms, 501ms, 750ms, 2_500ms]),
    report_gap: pick(edit rng, [250ms, 2s, 2s, 5_120ms]),
    min_threshold: limits[0],
    threshold: limits[1],
    max_threshold: limits[2],
    clock: pick(edit rng, ClockKind.all),
    history: pick(edit rng, [1, 7, 1_000]),
  }
}

// Most neighbors are listed, in any order, and each is close to its threshold.
fn Model.random_margins(self, edit rng: random.Rng) -> List<(Text, Int)> {
  var names = neighbor_names.filter(_ => rng.below(10) > 0)
  if rng.below(30) == 0 { names.push(stranger) }
  rng.shuffle(edit names)
  names.map(name => (name, @threshold(name) - 1 + rng.below(6)))
}

// Makes up a request and runs it. Returns its line and the model's reply.
fn Model.random_request(edit self, edit rng: random.Rng, caller: Str) -> (Text, Text) {
  id = pick(edit rng, phone_names)
  match rng.below(21) {
    0 => {
      found: Text = pick(edit rng, ["", "here", stranger] + neighbor_names)
      ending = if found == "" or found == "here" { found } else { "at {found}" }
      ("drop {id} {ending}", @drop(id, found))
    }
    1..=9 => {
      verb = pick(edit rng, [
        "call", "offer", "arrive", "arrive", "cancel", "confirm", "confirm", "decline",
      ])
      ("{verb} {id}", @answer(caller, verb, id))
    }
    10 => {
      places = 1 + rng.below(5)
      ("capacity {places}", @set_capacity(places))
    }
    else => {
      step = if rng.below(5) > 0 {
        250
      } else {
        gap = @policy.report_gap.ms()
        pick(edit rng, [-100_000, -2_001, -2_000, -1, 0, 1, 249, gap, gap + 1])
      }

      phone_ms = (@phones[id].latest_ms else 10_000_000) + step
      serving = -150 + rng.below(100)
      margins = @random_margins(edit rng)
      levels = margins.map(((name, margin)) => "{name}={serving + margin}")
      ("report {id} {phone_ms} {serving} {levels.join(" ")}", @report(id, phone_ms, margins))
    }
  }
}

fn Station.ask(edit self, caller: Str, line: Str) -> Text {
  request = protocol.parse_request(line) else panic("the test sends only requests")
  @respond(Neighbor(caller), request)
}

fn Station.ask_when_short(edit self, caller: Str, line: Str) -> Text {
  request = protocol.parse_request(line) else panic("the test sends only requests")
  answer(edit @cell, Neighbor(caller), request, @clock.tick(none), is_short: true)
}

// Real time always passes, though a manual clock shouldn't notice.
fn pass_time(edit station: Station, edit model: Model, ms: Int) {
  model.wait(ms)
  if model.policy.clock is :manual {
    expect station.ask("piassa", "advance {model.now_ms}") == "clock {model.now_ms}"
  }

  _ = tasks.sleep(ms * 1ms)
  expect station.ask("bole", "clock") == "clock {model.now_ms}"
}

// Returns each word that appeared in a reply, and `several_moves` if a listing had more than one.
fn compare_with_model(policy: Policy, seed: u64, requests: Int) -> Set<Text> {
  var station = station_with(policy)
  var model = Model { policy }, rng = random.new(seed), words = Set<Text>()
  for _ in 0..requests {
    if rng.below(5) == 0 { pass_time(edit station, edit model, 500) }

    caller = pick(edit rng, neighbor_names)
    moves = station.ask(caller, "moves")
    expect moves == model.moves(caller, moves)

    model.is_short_of_memory = rng.below(10) == 0
    (line, expected) = model.random_request(edit rng, caller)
    reply = if model.is_short_of_memory {
      station.ask_when_short(caller, line)
    } else {
      station.ask(caller, line)
    }

    expect (line, reply) == (line, expected)
    expect station.ask(caller, "status") == model.status()
    expect station.ask(caller, "capacity") == "capacity {model.capacity()}"
    id = pick(edit rng, phone_names)
    session = station.ask(caller, "session {id}")
    expect session == model.session(id)

    after = max(model.events.size - rng.below(10), 0)
    events = station.ask(caller, "events {after}")
    expect events == model.events_after(after)

    for word in "{reply} {session} {events}".words() { words.add(word) }
    if moves.lines().size > 2 { words.add("several_moves") }
  }

  expect station.ask("bole", "neighbors") == model.neighbors()
  expect station.ask("bole", "events 0") == model.events_after(0)
  words
}

test "every reply matches the model's" (seed: u64) {
  _ = compare_with_model(small_policy, seed, 300)
}

test "every reply matches under any flags" (seed: u64) {
  var rng = random.new(seed)
  policy = random_policy(edit rng)
  _ = compare_with_model(policy, u64(rng.below(1 << 32)), 300)
}

test "a long run matches too, and reaches every verdict, refusal, state and event" {
  words = compare_with_model(small_policy, 1, 20_000)
  wanted = """
    too_late too_early wrong_cell quick_return not_taken coverage bad_arrival
    full duplicate no_reservation unknown_session unknown_neighbor stale_report no_move out_of_memory
    in_use unknown expected serving moving departed several_moves
    called arrived no_show unanswered declined recovered judged silent
    """
  expect wanted.words().filter(word => not words.has(word)).is_empty()
}

// The runs above seldom have several failed moves in one session, so this one is about little else.
test "every verdict matches for a phone that its neighbors keep failing to take" (seed: u64) {
  var rng = random.new(seed)
  policy = Policy { ..random_policy(edit rng), handover_room: 0, time_to_trigger: 500ms }
  var station = station_with(policy)
  var model = Model { policy }, phone_ms = 0
  for _ in 0..200 {
    name = pick(edit rng, neighbor_names)
    expect station.ask(name, "call abebe") == model.answer(name, "call", "abebe")
    match rng.below(10) {
      0 => expect station.ask(name, "drop abebe at {name}") == model.drop("abebe", name)
      1 => expect station.ask(name, "drop abebe here") == model.drop("abebe", "here")
      2 | 3 => pass_time(edit station, edit model, 500 * (1 + rng.below(8)))
      4 | 5 => for caller in neighbor_names {
        expect station.ask(caller, "decline abebe") == model.answer(caller, "decline", "abebe")
      }
      else => for _ in 0..3 {
        phone_ms += 250
        expect station.ask(name, "report abebe {phone_ms} -100 {name}=-80")
          == model.report("abebe", phone_ms, [(name, 20)])
      }
    }
  }

  expect station.ask("bole", "neighbors") == model.neighbors()
  expect station.ask("bole", "events 0") == model.events_after(0)
}

// This one is about a phone that several neighbors lead at once, and that they keep missing.
test "every choice of a neighbor matches, however they have missed the phone" (seed: u64) {
  var rng = random.new(seed)
  policy = Policy { ..random_policy(edit rng), handover_room: 0, time_to_trigger: 500ms }
  var station = station_with(policy), model = Model { policy }
  for step in 0..200 {
    name = pick(edit rng, neighbor_names)
    expect station.ask(name, "call abebe") == model.answer(name, "call", "abebe")
    margins = model.random_margins(edit rng).map(((neighbor, margin)) => (neighbor, margin + 1))
    levels = margins.map(((neighbor, margin)) => "{neighbor}={margin - 100}")
    expect station.ask(name, "report abebe {250 * step} -100 {levels.join(" ")}")
      == model.report("abebe", 250 * step, margins)

    match rng.below(20) {
      0 => expect station.ask(name, "drop abebe here") == model.drop("abebe", "here")
      1 => expect station.ask(name, "confirm abebe") == model.answer(name, "confirm", "abebe")
      2..=5 => pass_time(edit station, edit model, 500 * (1 + rng.below(4)))
      else => expect station.ask(name, "decline abebe") == model.answer(name, "decline", "abebe")
    }
  }
}

// This needs no model. Both cells get the same drive, but one hears its old reports again too.
test "late copies change no reply or event, during a session or after a quick return" (seed: u64) {
  var rng = random.new(seed), accepted = List<Text>()
  policy = Policy { clock: :manual, max_threshold: 3, silence_timeout: 6s }
  var plain = station_with(policy), echoed = station_with(policy), now_ms = 0
  for step in 0..200 {
    caller = pick(edit rng, neighbor_names)
    if rng.below(8) == 0 { now_ms += 500 * rng.below(12) }
    levels = neighbor_names.map(name => "{name}={-98 + rng.below(10)}")
    verb = pick(edit rng, ["call", "offer", "arrive", "confirm", "confirm", "confirm", "decline"])
    for line in [
      "advance {now_ms}",
      "report abebe {250 * step} -100 {levels.join(" ")}",
      if rng.below(30) == 0 { "drop abebe here" } else { "{verb} abebe" },
    ] {
      reply = plain.ask(caller, line)
      expect echoed.ask(caller, line) == reply
      if reply == "serving abebe" and verb != "decline" { accepted.clear() }
      if line.starts_with("report") and not reply.starts_with("refused") { accepted.push(line) }
      for late in accepted.last_items(rng.below(8)) {
        expect echoed.ask(caller, late).starts_with("refused")
      }
    }
  }

  expect echoed.ask("bole", "events 0") == plain.ask("bole", "events 0")
}

fn times_of_sessions(station: Station) -> List<(SessionId, Time, Time, Time?)> {
  station.cell.sessions.map((id, session) => {
    (id, session.last_heard, session.next_check, session.move?.expires)
  })
}

test "one jump leaves the same cell and history as any smaller steps" (seed: u64) {
  var rng = random.new(seed)
  policy = Policy { ..random_policy(edit rng), clock: :manual }
  var jumper = station_with(policy), stepper = station_with(policy), model = Model { policy }
  for _ in 0..10 {
    for _ in 0..rng.below(80) {
      caller = pick(edit rng, neighbor_names)
      (line, expected) = model.random_request(edit rng, caller)
      expect jumper.ask(caller, line) == expected and stepper.ask(caller, line) == expected
    }

    var stop_ms = model.now_ms
    model.wait(500 * rng.below(20))
    _ = jumper.ask("bole", "advance {model.now_ms}")
    while stop_ms < model.now_ms {
      stop_ms = min(stop_ms + pick(edit rng, [0, 1, 499, 500, 1_300]), model.now_ms)
      _ = stepper.ask("piassa", "advance {stop_ms}")
      _ = tasks.sleep(1m)
    }

    for line in ["events 0", "status", "neighbors", "moves", "clock", "capacity"] {
      expect jumper.ask("bole", line) == stepper.ask("bole", line)
    }

    expect times_of_sessions(jumper) == times_of_sessions(stepper)
    expect jumper.cell.reservations == stepper.cell.reservations
    expect jumper.cell.departures == stepper.cell.departures
    expect jumper.ask("bole", "events 0") == model.events_after(0)
  }
}

test "a timeout that isn't whole milliseconds doesn't end early, and its event is rounded down" {
  var station = station_with(Policy { clock: :manual, reservation_timeout: 1_500us })
  for line in ["offer abebe", "advance 1"] { _ = station.ask("bole", line) }
  expect station.ask("bole", "events 1") == "events 0"
  _ = station.ask("bole", "advance 2")
  expect station.ask("bole", "events 1") == "events 1\nevent 2 1 abebe no_show bole"
}

test "the longest timeout outlasts the manual clock" {
  longest = Duration.from_ms(Int.max_value())
  var station = station_with(Policy { clock: :manual, silence_timeout: longest })
  for line in ["advance 1", "call abebe", "advance 100000000000000"] {
    _ = station.ask("bole", line)
  }

  expect station.ask("bole", "session abebe") == "serving abebe"
}

test "a neighbor is told of its thousand most urgent moves" {
  var station = Station(Cell(Policy { capacity: 2_000 }, [Neighbor("bole")]))
  for id in 0..=1_000 { _ = station.ask("bole", "call {id}") }
  for id in reverse 0..1_001 {
    for ms in [0, 250, 500] { _ = station.ask("bole", "report {id} {ms} -100 bole=-80") }
    _ = tasks.sleep(1ms)
  }

  lines = station.ask("bole", "moves").lines().map(line => Text(line))
  expect lines[0] == "moves 1000"
  expect lines[1..] == List.filled_by(1_000, i => "move {1_000 - i} bole")
}

fn station_with(policy: Policy) -> Station {
  Station(Cell(policy, neighbor_names.map(name => Neighbor(name))))
}

fn default_station() -> Station { station_with(Policy {}) }

test "a cell that's short of memory takes on nothing new, and keeps its promises" {
  var station = default_station()
  _ = station.ask("bole", "offer dawit")
  expect station.ask_when_short("bole", each("call hana", "offer hana")) == "refused out_of_memory"

  _ = tasks.sleep(3s)
  expect station.ask_when_short("bole", "offer dawit") == "reserved dawit 5000"
  _ = tasks.sleep(3s)
  expect station.ask("bole", "session dawit") == "expected dawit bole"
  expect station.ask_when_short("bole", "arrive dawit") == "serving dawit"
}

test "a cell that's short of memory still hears a phone, and finishes a handover" {
  var station = default_station()
  _ = station.ask("bole", "call abebe")
  _ = tasks.sleep(40s)
  expect station.ask_when_short("bole", "report abebe 0 -100 bole=-97") == "stay abebe"
  _ = tasks.sleep(40s)
  expect station.ask("bole", "report abebe 250 -100 bole=-80") == "stay abebe"

  expect station.ask_when_short("bole", "report abebe 500 -100 bole=-80 piassa=-80") == "stay abebe"
  expect station.ask_when_short("bole", "report abebe 750 -100 bole=-80") == "move abebe bole"
  expect station.ask_when_short("bole", "confirm abebe") == "released abebe"
}

test "a phone that keeps reporting isn't lost while memory is short" {
  var station = default_station()
  _ = station.ask("bole", "call abebe")
  for second in 0..=60 {
    _ = station.ask_when_short("bole", "report abebe {second * 1_000} -100 bole=-80")
    _ = tasks.sleep(1s)
  }

  expect station.ask("bole", "status").ends_with("lost=0")
}

test "separate spikes don't add up to a move while memory is short" {
  var station = default_station()
  _ = station.ask("bole", "call abebe")
  _ = station.ask("bole", "report abebe 0 -100 bole=-80")
  for (ms, bole, piassa) in [
    (250, -120, -80),
    (500, -80, -120),
    (750, -120, -80),
    (1_000, -80, -120),
  ] {
    _ = station.ask_when_short("bole", "report abebe {ms} -100 bole={bole} piassa={piassa}")
  }

  expect station.ask("bole", "session abebe") == "serving abebe"
}

const move_abebe = """
  call abebe
  report abebe 0 -100 bole=-80
  report abebe 250 -100 bole=-80
  report abebe 500 -100 bole=-80
  """

const move_abebe_again = """
  call abebe
  report abebe 750 -100 bole=-80
  report abebe 1000 -100 bole=-80
  report abebe 1250 -100 bole=-80
  """

test "a timeout never ends early, or late" {
  (lines, timeout, before, after) = each(
    ("offer abebe", 5s, "expected abebe bole", "unknown abebe"),
    ("call abebe", 60s, "serving abebe", "unknown abebe"),
    (move_abebe, 5s, "moving abebe bole", "serving abebe"),
    ("{move_abebe}\nconfirm abebe", 5s, "departed abebe bole", "unknown abebe"),
  )
  var station = station_with(Policy { clock: each(ClockKind.all) })
  for line in lines.lines() { _ = station.ask("bole", line) }
  _ = tasks.sleep(timeout - 1ms)
  _ = station.ask("bole", "advance {timeout.ms() - 1}")
  expect station.ask("bole", "session abebe") == before
  _ = tasks.sleep(1ms)
  _ = station.ask("bole", "advance {timeout.ms()}")
  expect station.ask("bole", "session abebe") == after
}

test "a move counts as not taken from its deadline, whenever the last request was" {
  (delay, verdict) =
    each((4_999ms, "too_late"), (5s, "not_taken"), (9_999ms, "not_taken"), (10s, "too_late"))
  since_request = each(0ms, 5ms, 4s)
  var station = default_station()
  for line in move_abebe.lines() { _ = station.ask("bole", line) }
  _ = tasks.sleep(delay - since_request)
  _ = station.ask("bole", "status")
  _ = tasks.sleep(since_request)
  expect station.ask("bole", "drop abebe at bole") == "lost abebe {verdict} bole"
}

test "the real clock counts whole milliseconds from the cell's start" {
  _ = tasks.sleep(1h)
  var station = default_station()
  expect station.ask("bole", "clock") == "clock 0"
  _ = tasks.sleep(1_500ms)
  expect station.ask("piassa", "clock") == "clock 1500"
}

test "a timeout that was put off ends at its new deadline, and not at the old one" {
  (lines, wait, renewal, timeout, before) = each(
    ("offer abebe", 4s, "offer abebe", 5s, "expected abebe bole"),
    ("offer abebe", 4s, "cancel abebe\noffer abebe", 5s, "expected abebe bole"),
    ("offer abebe", 4s, "arrive abebe", 60s, "serving abebe"),
    ("call abebe", 59s, "report abebe 0 -100", 60s, "serving abebe"),
    ("call abebe", 59s, "drop abebe\ncall abebe", 60s, "serving abebe"),
    (move_abebe, 4s, "drop abebe here", 60s, "serving abebe"),
    (
      "{move_abebe}\nconfirm abebe",
      4s,
      "{move_abebe_again}\nconfirm abebe",
      5s,
      "departed abebe bole",
    ),
  )
  var station = default_station()
  for line in lines.lines() { _ = station.ask("bole", line) }
  _ = tasks.sleep(wait)
  for line in renewal.lines() { _ = station.ask("bole", line) }
  _ = tasks.sleep(timeout - 1ms)
  expect station.ask("bole", "session abebe") == before
  _ = tasks.sleep(1ms)
  expect station.ask("bole", "session abebe") == "unknown abebe"
}
