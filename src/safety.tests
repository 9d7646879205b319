import ./helpers { clinic, plan_of, store }

test "looking ahead refuses a shift only if the store's reserve can't cover it" {
  (reserve, is_covered) = each((0, false), (200, true))
  tree = plan_of(10, [
    store("East", interval: 26, reserve: reserve),
    clinic("Gahini", "East", interval: 13, first_week: 13),
    clinic("Kabare", "East", interval: 12),
  ])
  before = Replay.of(tree)
  after = Replay.of(tree.with_shift(0, 1, 12).with_shift(2, 3, 2))
  expect keeps_supply(before, after) and keeps_later_supply(before, after) == is_covered
}
