import ./helpers { clinic, plan_of, store }
import ./plan { Site, Weeks }

fn weeks_checked(intervals: [Weeks]) -> Int {
  weeks_to_repeat(plan_of(intervals.map(interval => store("s{interval}", interval: interval))))
}

test "a shift is checked until the rhythms repeat, for ten years at most" {
  expect weeks_checked([]) == 1
  expect weeks_checked([2, 4, 12]) == 12
  expect weeks_checked([8, 12, 26]) == 312
  expect weeks_checked(List<Weeks>.filled_by(52, n => n + 1)) == 520
}

test "looking ahead refuses a shift only if the store's reserve can't cover it" {
  (reserve, is_covered) = each((0, false), (200, true))
  tree = plan_of([
    Site { ..store("East", interval: 26), reserve },
    Site { ..clinic("Gahini", "East"), interval: 13, first_week: 13 },
    Site { ..clinic("Kabare", "East"), interval: 12 },
  ])
  before = Replay.of(tree)
  after = Replay.of(tree.with_shift(0, 1, 12).with_shift(2, 3, 2))
  expect keeps_supply(before, after) and keeps_later_supply(before, after) == is_covered
}
