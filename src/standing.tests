import ./helpers { clinic, plan_of, store }
import ./plan { Site }

fn standing_of_first(sites: [Site]) -> Standing { Standing.of(Replay.of(plan_of(10, sites)), 0) }

test "a refrigerator that is exactly full isn't overfull" {
  expect standing_of_first([clinic("Gahini", none, space: 4)]) == Standing { peak: 4 }
}

test "one box too many is overfull in each delivery week, up to the last week of the year" {
  found = standing_of_first([clinic("Gahini", none, first_week: 4, space: 3)])
  expect found.overfull_weeks == List.filled_by(13, n => 4 * n + 4)
}

test "an opened box takes a whole place" {
  expect standing_of_first([clinic("Gahini", none, demand: 0, reserve: 11)]).peak == 2
}

test "boxes that go straight on need no room in the store" {
  expect standing_of_first([store("East"), clinic("Gahini", "East")]).peak == 0
  expect standing_of_first([store("East"), clinic("Gahini", "East", first_week: 2)]).peak == 4
}

test "a store is short when it can't fill an order, and its clinic when it runs dry" {
  replay = Replay.of(plan_of(10, [store("East", interval: 2), clinic("Gahini", "East")]))
  expect Standing.of(replay, 0).short_weeks.first_items(3) == [1, 5, 9]
  expect Standing.of(replay, 1).short_weeks.first_items(3) == [3, 4, 7]
}
