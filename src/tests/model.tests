// A slow, plain model of the cell. It's written from the protocol's description, keeps every
// report, and shares no code with the cell.
import random
import ../clock { ClockKind }
import ../main { three_neighbors }
import ../policy { Policy }

pub const phone_names: List<Text> = ["abebe", "dawit", "hana", "meron"]
const stranger = "gondar"  // This cell isn't a neighbor.

pub data Heard { phone_ms: Int, leaders: List<(Text, Int)> }

pub type Place = away | expected(by: Text) | here | moving(to: Text)

pub data Phone {
  place: Place = :away,
  since_ms: Int = 0,
  heard_ms: Int = 0,
  arrived_ms: Int? = none,
  reports: List<Heard> = [],
  latest_ms: Int? = none,  // The time of its last accepted report, which outlasts a quick return.
  not_taken: List<(Text, Int)> = [],  // Each is who declined a move or let it run out, and when.
  left_for: Text? = none,
  left_ms: Int = 0,
}

pub data Model {
  policy: Policy,
  changed_capacity: Int? = none,
  now_ms: Int = 0,
  is_short_of_memory: Bool = false,
  phones: Map<Text, Phone> = Map.of(phone_names, name => (name, Phone {})),
  faults: List<(Text, Text)> = [],  // Each is a neighbor and what it was blamed for.
  totals: List<Text> = [],
  events: List<Text> = [],
}

fn Model.threshold(self, neighbor: Str) -> Int {
  var threshold: Int = @policy.threshold
  for (blamed, fault) in @faults {
    if blamed != neighbor or fault == "not_taken" { continue }
    if fault == "too_late" and threshold > @policy.min_threshold { threshold -= 1 }
    if fault != "too_late" and threshold < @policy.max_threshold { threshold += 1 }
  }

  threshold
}

fn Model.serves(self, id: Str) -> Bool { @phones[id].place is :here | :moving(_) }
fn Model.active(self) -> Int { phone_names.count(id => @serves(id)) }
fn Model.reserved(self) -> Int { @phones.count((_, phone) => phone.place is :expected(_)) }
pub fn Model.capacity(self) -> Int { @changed_capacity else @policy.capacity }
fn Model.free(self) -> Int { @capacity() - @active() - @reserved() }

fn Model.set_capacity(edit self, places: Int) -> Text {
  if @active() + @reserved() > places { return "refused in_use" }
  @changed_capacity = places
  "capacity {places}"
}

fn Model.put(edit self, id: Str, place: Place) {
  @phones[id].place = place
  @phones[id].since_ms = @now_ms
}

fn Model.record(edit self, id: Str, what: Str) { @events.push("{@now_ms} {id} {what}") }

fn Model.blame(edit self, fault: Str, neighbor: Str) -> Text {
  @faults.push((neighbor, fault))
  "{fault} {neighbor}"
}

fn Model.withdraw_move(edit self, id: Str) {
  :moving(target) = @phones[id].place else return
  for edit heard in @phones[id].reports { heard.leaders.retain(((name, _)) => name != target) }
  @put(id, :here)
}

fn Model.lose(edit self, id: Str) {
  @put(id, :away)
  @totals.push("lost")
}

// Every wait and timeout is a multiple of 500 ms, so the model's clock stops at each deadline.
pub fn Model.wait(edit self, ms: Int) {
  for _ in 0..ms / 500 { @tick() }
}

fn Model.tick(edit self) {
  @now_ms += 500
  for id in phone_names.sorted() {
    age = @now_ms - @phones[id].since_ms
    match copy @phones[id].place {
      :expected(source) => if age >= @policy.reservation_timeout.ms() {
        @put(id, :away)
        @record(id, "no_show {source}")
      }
      :moving(target) => if age >= @policy.move_timeout.ms() {
        @phones[id].not_taken.push((target, @phones[id].since_ms + @policy.move_timeout.ms()))
        @withdraw_move(id)
        @record(id, "unanswered {target}")
      }
      :away | :here => {}
    }

    if @now_ms - @phones[id].left_ms >= @policy.settling_time.ms() { @phones[id].left_for = none }
    if @serves(id) and @now_ms - @phones[id].heard_ms >= @policy.silence_timeout.ms() {
      @lose(id)
      @record(id, "silent")
    }
  }
}

fn Model.admit(edit self, id: Str, arrived_ms: Int?, what: Str) -> Text {
  before = replace(edit @phones[id], Phone { place: :here, heard_ms: @now_ms, arrived_ms })
  if before.left_for is not none { @phones[id].latest_ms = before.latest_ms }
  @totals.push("admitted")
  ending = if before.left_for is some(target) { " {@blame("quick_return", target)}" } else { "" }
  @record(id, "{what}{ending}")
  "serving {id}{ending}"
}

pub fn Model.answer(edit self, caller: Str, verb: Str, id: Str) -> Text {
  match (verb, @phones[id].place) {
    ("call", _) | ("offer", :away | :here | :moving(_)) if @is_short_of_memory =>
      "refused out_of_memory"
    ("call", :away) => if @free() > @policy.handover_room {
      @admit(id, none, "called")
    } else {
      "refused full"
    }
    ("offer", :away) if @free() == 0 => "refused full"
    ("offer", :expected(source)) if source != caller => "refused duplicate"
    ("offer", :away | :expected(_)) => {
      if @phones[id].place is :away { @record(id, "reserved {caller}") }
      @put(id, :expected(caller))
      "reserved {id} {@policy.reservation_timeout.ms()}"
    }
    ("call" | "offer", _) => "refused duplicate"
    ("arrive", :expected(source)) if source == caller => @admit(id, @now_ms, "arrived {caller}")
    ("cancel", :expected(source)) if source == caller => {
      @put(id, :away)
      @record(id, "canceled {caller}")
      "canceled {id}"
    }
    ("arrive" | "cancel", _) => "refused no_reservation"
    ("confirm", :moving(target)) if target == caller => {
      @phones[id] = Phone { left_for: caller, left_ms: @now_ms, latest_ms: @phones[id].latest_ms }
      @totals.push("moved")
      @record(id, "released {caller}")
      "released {id}"
    }
    ("decline", :moving(target)) if target == caller => {
      @phones[id].not_taken.push((caller, @now_ms))
      @withdraw_move(id)
      @record(id, "declined {caller}")
      "serving {id}"
    }
    else => if @serves(id) { "refused no_move" } else { "refused unknown_session" }
  }
}

fn has_lasted(reports: [Heard], neighbor: Str, policy: Policy) -> Bool {
  trigger_ms = policy.time_to_trigger.ms()
  gap_ms = policy.report_gap.ms()
  for size in 3..=reports.size {
    run = reports.last_items(size)
    has_no_gap = every i in 1..size { 0 < run[i].phone_ms - run[i - 1].phone_ms <= gap_ms }
    always_leads = run.all(heard => heard.leaders.any(((name, _)) => name == neighbor))
    if has_no_gap and always_leads and run[size - 1].phone_ms - run[0].phone_ms >= trigger_ms {
      return true
    }
  }

  false
}

// This is before the clock's start for a neighbor that has never missed the session.
fn Phone.last_missed_ms(self, neighbor: Str) -> Int {
  @not_taken.filter(((name, _)) => name == neighbor).map(((_, ms)) => ms).max() else -1
}

pub fn Model.report(edit self, id: Str, phone_ms: Int, margins: [(Text, Int)]) -> Text {
  if not @serves(id) { return "refused unknown_session" }
  if margins.any(((name, _)) => name == stranger) { return "refused unknown_neighbor" }
  if @phones[id].latest_ms is some(latest) and phone_ms <= latest { return "refused stale_report" }

  leaders = margins.filter(((name, margin)) => margin > @threshold(name))
  @phones[id].heard_ms = @now_ms
  @phones[id].latest_ms = phone_ms
  @phones[id].reports.push(Heard { phone_ms, leaders })
  in_turn = leaders.sorted_by(((name, margin)) => (@phones[id].last_missed_ms(name), -margin))
  for (name, _) in in_turn {
    if @phones[id].place is :here and has_lasted(@phones[id].reports, name, @policy) {
      @put(id, :moving(name))
      @record(id, "move {name}")
    }
  }

  if @phones[id].place is :moving(target) { "move {id} {target}" } else { "stay {id}" }
}

// `found` is a neighbor, "here" or "".
pub fn Model.drop(edit self, id: Str, found: Str) -> Text {
  if found == stranger { return "refused unknown_neighbor" }
  is_new = @phones[id].arrived_ms is some(ms) and @now_ms - ms < @policy.settling_time.ms()
  sent_to = if @phones[id].place is :moving(target) { some(target) } else { @phones[id].left_for }
  if not @serves(id) and sent_to is none { return "refused unknown_session" }

  was_not_taken = @phones[id].not_taken.any(((name, ms)) => {
    name == found and @now_ms - ms < @policy.settling_time.ms()
  })

  verdict = match (sent_to, found) {
    (_, "") | (none, "here") => "coverage"
    (some(target), "here") => @blame("too_early", target)
    (some(target), _) if target != found => @blame("wrong_cell", target)
    _ if not @serves(id) => "coverage"
    _ if is_new => "bad_arrival"
    else => @blame(if was_not_taken { "not_taken" } else { "too_late" }, found)
  }

  if not @serves(id) {
    @phones[id].left_for = none
    @record(id, "judged {verdict}")
  } else if found == "here" {
    @withdraw_move(id)
    @phones[id].heard_ms = @now_ms
    @record(id, "recovered {verdict}")
    return "serving {id} {verdict}"
  } else {
    @lose(id)
    @record(id, "lost {verdict}")
  }

  "lost {id} {verdict}"
}

pub fn Model.session(self, id: Str) -> Text {
  match (@phones[id].place, @phones[id].left_for) {
    (:moving(target), _) => "moving {id} {target}"
    (:here, _) => "serving {id}"
    (:expected(source), _) => "expected {id} {source}"
    (:away, some(target)) => "departed {id} {target}"
    (:away, none) => "unknown {id}"
  }
}

// Moves that began at the same moment are equally urgent, so they're put as `reply` has them.
pub fn Model.moves(self, caller: Str, reply: Str) -> Text {
  lines = phone_names
    .filter(id => @phones[id].place == :moving(caller))
    .sorted_by(id => (@phones[id].since_ms, reply.bytes.find_bytes(id) else 0))
    .map(id => "\nmove {id} {caller}")
  "moves {lines.size}{lines.join("")}"
}

pub fn Model.status(self) -> Text {
  totals = ["admitted", "moved", "lost"].map(kind => "{kind}={@totals.count(word => word == kind)}")
  "status active={@active()} reserved={@reserved()} free={@free()} {totals.join(" ")}"
}

pub fn Model.neighbors(self) -> Text {
  var text = "neighbors 3"
  for name in three_neighbors {
    text += "\nneighbor {name} threshold={@threshold(name)}"
    for kind in ["too_late", "too_early", "wrong_cell", "quick_return", "not_taken"] {
      text += " {kind}={@faults.count(((blamed, fault)) => blamed == name and fault == kind)}"
    }
  }

  text
}

pub fn Model.events_after(self, after: Int) -> Text {
  var text = "", count = 0
  for number in after + 1..=@events.size {
    if number > @events.size - @policy.history and count < 1_000 {
      text += "\nevent {number} {@events[number - 1]}"
      count += 1
    }
  }

  "events {count}{text}"
}

// ## Random settings and requests

pub fn pick<T: Copy>(edit rng: random.Rng, choices: [T]) -> T { choices[rng.below(choices.size)] }

pub fn random_policy(edit rng: random.Rng) -> Policy {
  capacity = 1 + rng.below(5)
  timeouts = List.filled_by(4, _ => 500ms * (1 + rng.below(16)))
  limits = List.filled_by(3, _ => rng.below(7)).sorted()
  Policy {
    capacity,
    handover_room: rng.below(capacity + 1),
    reservation_timeout: timeouts[0],
    move_timeout: timeouts[1],
    settling_time: timeouts[2],
    silence_timeout: timeouts[3] * pick(edit rng, [1, 10]),
    time_to_trigger: pick(edit rng, [100ms, 251ms, 500ms, 501ms, 750ms, 2_500ms]),
    report_gap: pick(edit rng, [250ms, 2s, 2s, 5_120ms]),
    min_threshold: limits[0],
    threshold: limits[1],
    max_threshold: limits[2],
    clock: pick(edit rng, ClockKind.all),
    history: pick(edit rng, [1, 7, 1_000]),
  }
}

// Most neighbors are listed, in any order, and each is close to its threshold.
pub fn Model.random_margins(self, edit rng: random.Rng) -> List<(Text, Int)> {
  var names = three_neighbors.filter(_ => rng.below(10) > 0)
  if rng.below(30) == 0 { names.push(stranger) }
  rng.shuffle(edit names)
  names.map(name => (name, @threshold(name) - 1 + rng.below(6)))
}

// Makes up a request and runs it. Returns its line and the model's reply.
pub fn Model.random_request(edit self, edit rng: random.Rng, caller: Str) -> (Text, Text) {
  id = pick(edit rng, phone_names)
  match rng.below(21) {
    0 => {
      found: Text = pick(edit rng, ["", "here", stranger] + three_neighbors)
      ending = if found == "" or found == "here" { found } else { "at {found}" }
      ("drop {id} {ending}", @drop(id, found))
    }
    1..=9 => {
      verb = pick(edit rng, [
        "call", "offer", "arrive", "arrive", "cancel", "confirm", "confirm", "decline",
      ])
      ("{verb} {id}", @answer(caller, verb, id))
    }
    10 => {
      places = 1 + rng.below(5)
      ("capacity {places}", @set_capacity(places))
    }
    else => {
      step = if rng.below(5) > 0 {
        250
      } else {
        gap = @policy.report_gap.ms()
        pick(edit rng, [-100_000, -2_001, -2_000, -1, 0, 1, 249, gap, gap + 1])
      }

      phone_ms = (@phones[id].latest_ms else 10_000_000) + step
      serving = -150 + rng.below(100)
      margins = @random_margins(edit rng)
      levels = margins.map(((name, margin)) => "{name}={serving + margin}")
      ("report {id} {phone_ms} {serving} {levels.join(" ")}", @report(id, phone_ms, margins))
    }
  }
}
