const bole = Neighbor("bole")
const piassa = Neighbor("piassa")

test "a drop with no move under way" {
  expect judge_drop(:at(bole), moving_to: none, Recent {}) == :blame(:too_late, bole)
  expect judge_drop(:at(bole), moving_to: none, Recent { was_missed: true })
    == :blame(:not_taken, bole)

  was_missed = each(false, true)
  expect judge_drop(:at(bole), moving_to: none, Recent { has_arrived: true, was_missed })
    == :bad_arrival

  recent = Recent { has_arrived: each(false, true), was_missed }
  expect judge_drop(each(:here, :nowhere), moving_to: none, recent) == :coverage
}

test "a drop during a move" {
  expect judge_drop(:at(bole), moving_to: bole, Recent {}) == :blame(:too_late, bole)
  expect judge_drop(:at(bole), moving_to: bole, Recent { was_missed: true })
    == :blame(:not_taken, bole)

  was_missed = each(false, true)
  expect judge_drop(:at(bole), moving_to: bole, Recent { has_arrived: true, was_missed })
    == :bad_arrival

  recent = Recent { has_arrived: each(false, true), was_missed }
  expect judge_drop(:here, moving_to: bole, recent) == :blame(:too_early, bole)
  expect judge_drop(:at(piassa), moving_to: bole, recent) == :blame(:wrong_cell, bole)
  expect judge_drop(:nowhere, moving_to: bole, recent) == :coverage
}

test "a drop just after a move" {
  expect judge_drop_after_move(:here, target: bole) == :blame(:too_early, bole)
  expect judge_drop_after_move(:at(piassa), target: bole) == :blame(:wrong_cell, bole)
  expect judge_drop_after_move(each(:at(bole), :nowhere), target: bole) == :coverage
}
