const bole = Neighbor("bole")
const piassa = Neighbor("piassa")

test "a drop with no move under way" {
  expect judge_drop(none, false, :at(bole)) == :blame(:too_late, bole)
  expect judge_drop(none, true, :at(bole)) == :bad_arrival
  expect judge_drop(none, each(false, true), each(:here, :nowhere)) == :coverage
}

test "a drop during a move" {
  expect judge_drop(bole, false, :at(bole)) == :blame(:too_late, bole)
  expect judge_drop(bole, true, :at(bole)) == :bad_arrival

  has_just_arrived = each(false, true)
  expect judge_drop(bole, has_just_arrived, :here) == :blame(:too_early, bole)
  expect judge_drop(bole, has_just_arrived, :at(piassa)) == :blame(:wrong_cell, bole)
  expect judge_drop(bole, has_just_arrived, :nowhere) == :coverage
}

test "a drop just after a move" {
  expect judge_drop_after_move(bole, :here) == :blame(:too_early, bole)
  expect judge_drop_after_move(bole, :at(piassa)) == :blame(:wrong_cell, bole)
  expect judge_drop_after_move(bole, each(:at(bole), :nowhere)) == :coverage
}
