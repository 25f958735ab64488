const bole = Neighbor("bole")
const piassa = Neighbor("piassa")

// Records each neighbor's margin over this cell, with thresholds of 3 dB and 500 ms to trigger.
fn Tracker.hear(edit self, ms: Int, margins: [(Neighbor, Int)]) -> Neighbor? {
  var levels = Map<Neighbor, Dbm>(), thresholds = Map<Neighbor, Decibels>()
  for (neighbor, margin) in margins {
    levels[neighbor] = -100 + margin
    thresholds[neighbor] = 3
  }

  report = Report { at: PhoneTime(ms * 1ms), serving: -100, levels }
  if not @is_stale(report) { @record(report, thresholds, max_gap: 2s) }
  @best_target(500ms, Misses(), Set.of([bole, piassa]))
}

// Takes pairs of a time and Bole's margin, and returns the time of the first that triggers a move.
fn first_move(trace: [(Int, Int)]) -> Int? {
  var tracker = Tracker()
  for (ms, margin) in trace {
    if tracker.hear(ms, [(bole, margin)]) is not none { return ms }
  }

  none
}

test "a lead needs three reports over the time to trigger" {
  expect first_move([(0, 4), (250, 4), (500, 4)]) == 500
  expect first_move([(0, 4), (250, 4), (499, 4)]) is none
  expect first_move([(0, 4), (1_000, 4)]) is none
}

test "a neighbor has to beat its threshold, and not just meet it" {
  expect first_move([(0, 3), (250, 3), (500, 3)]) is none
}

test "a dip, a gap or a report without the neighbor starts its lead again" {
  expect first_move([(0, 9), (250, 9), (500, 3), (750, 9), (1_000, 9), (1_250, 9)]) == 1_250
  expect first_move([(0, 9), (250, 9), (2_250, 9)]) == 2_250
  expect first_move([(0, 9), (250, 9), (2_251, 9)]) is none

  var tracker = Tracker()
  for ms in [0, 250] { _ = tracker.hear(ms, [(bole, 9)]) }
  _ = tracker.hear(400, [])
  expect tracker.hear(500, [(bole, 9)]) is none
}

test "a time far in the future triggers no move, and makes the reports after it stale" {
  expect first_move([(0, 9), (1, 9), (9_000_000_000, 9), (2, 9), (300, 9), (502, 9)]) is none
}

test "a late report neither adds to a lead nor breaks it" {
  late = (each(0, 4_999, 5_000), each(-5, 100))
  expect first_move([(5_000, 100), late, (5_500, 100)]) is none
  expect first_move([(5_000, 100), (5_001, 100), late, (5_500, 100)]) == 5_500
}

test "a spike moves nothing, however high it is and however often it's reported" {
  step = each(1, 40, 499)
  trace =
    List.filled_by(1_500 / step, i => (i * step, if 499 <= i * step < 999 { 100 } else { -5 }))
  expect first_move(trace) is none
}

test "the strongest lasting lead wins, and a tie goes to the first listed" {
  (piassa_margin, winner) = each((5, bole), (6, bole), (7, piassa))
  var tracker = Tracker()
  for ms in [0, 250] { _ = tracker.hear(ms, [(piassa, 9), (bole, 9)]) }
  expect tracker.hear(500, [(bole, 6), (piassa, piassa_margin)]) == winner
}

test "a spike can't take over another neighbor's move" {
  var tracker = Tracker()
  for ms in [0, 250] { _ = tracker.hear(ms, [(bole, 5), (piassa, 0)]) }
  expect tracker.hear(500, [(bole, 5), (piassa, 40)]) == bole
}

test "separate spikes don't add up to a lead" {
  expect first_move([(0, 100), (3_000, 100), (6_000, 100), (9_000, 100)]) is none
  expect first_move(List.filled_by(20, i => (i * 250, if i % 3 == 2 { -5 } else { 100 }))) is none
}
