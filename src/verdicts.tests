const bole = Neighbor("bole")
const piassa = Neighbor("piassa")

test "a drop with no move under way" {
  expect judge_drop(none, false, :at(bole), false) == :blame(:too_late, bole)
  expect judge_drop(none, false, :at(bole), true) == :blame(:not_taken, bole)

  was_missed = each(false, true)
  expect judge_drop(none, true, :at(bole), was_missed) == :bad_arrival
  expect judge_drop(none, each(false, true), each(:here, :nowhere), was_missed) == :coverage
}

test "a drop during a move" {
  expect judge_drop(bole, false, :at(bole), false) == :blame(:too_late, bole)
  expect judge_drop(bole, false, :at(bole), true) == :blame(:not_taken, bole)

  was_missed = each(false, true)
  expect judge_drop(bole, true, :at(bole), was_missed) == :bad_arrival

  has_just_arrived = each(false, true)
  expect judge_drop(bole, has_just_arrived, :here, was_missed) == :blame(:too_early, bole)
  expect judge_drop(bole, has_just_arrived, :at(piassa), was_missed) == :blame(:wrong_cell, bole)
  expect judge_drop(bole, has_just_arrived, :nowhere, was_missed) == :coverage
}

test "a drop just after a move" {
  expect judge_drop_after_move(bole, :here) == :blame(:too_early, bole)
  expect judge_drop_after_move(bole, :at(piassa)) == :blame(:wrong_cell, bole)
  expect judge_drop_after_move(bole, each(:at(bole), :nowhere)) == :coverage
}
