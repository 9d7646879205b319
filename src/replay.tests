import ./helpers { clinic, plan_of, store }
import ./samples { two_districts }

fn weeks_1_to_8(replay: Replay, at: Size, field: fn(Entry) -> Int) -> List<Int> {
  List.filled_by(8, week => field(replay.entry(week + 1, at)))
}

test "a store's demand takes in its whole branch" {
  expect branch_demands(two_districts()) == [40, 30, 10, 20, 10, 10]
}

test "a clinic is topped up in its delivery weeks" {
  replay = Replay.of(plan_of(10, [clinic("Gahini", none, first_week: 2, reserve: 20)]))
  expect weeks_1_to_8(replay, 0, entry => entry.received) == [0, 4, 0, 0, 0, 4, 0, 0]
  expect weeks_1_to_8(replay, 0, entry => entry.closing) == [20, 50, 40, 30, 20, 50, 40, 30]
}

test "a clinic that changes to a later week has to wait once, and then catches up" {
  tree = plan_of(10, [clinic("Gahini", none, first_week: 4, reserve: 10)])
  replay = Replay.of_changeover(tree, Replay.of(tree.with_shift(0, 1, 2)).stock_left_for(tree), 52)
  expect replay.entry(1, 0).opening == 20
  expect weeks_1_to_8(replay, 0, entry => entry.unmet) == [0, 0, 10, 0, 0, 0, 0, 0]
  expect weeks_1_to_8(replay, 0, entry => entry.received) == [0, 0, 0, 5, 0, 0, 0, 4]
}

test "stock goes by a site's name in any case, wherever it is now, and a new site has none" {
  next = plan_of(10, [clinic("Annex", none), clinic("KABARE", none), store("east", none)])
  expect Replay.of(two_districts()).stock_left_for(next) == [0, 0, 40]
}

test "a clinic with one delivery a year gets the whole year's doses in it" {
  replay = Replay.of(plan_of(10, [clinic("Gahini", none, interval: 52, reserve: 20)]))
  expect replay.entry(1, 0).received == 52 and replay.entry(52, 0).closing == 20
}

test "an order is rounded up to whole boxes, and what's left over makes a later one smaller" {
  replay = Replay.of(plan_of(10, [clinic("Gahini", none, demand: 15, interval: 1)]))
  expect weeks_1_to_8(replay, 0, entry => entry.received) == [2, 1, 2, 1, 2, 1, 2, 1]
  expect weeks_1_to_8(replay, 0, entry => entry.closing) == [5, 0, 5, 0, 5, 0, 5, 0]
}

test "a store that gets two weeks' stock can't fill an order for four" {
  replay = Replay.of(plan_of(10, [store("East", interval: 2), clinic("Gahini", "East")]))
  expect weeks_1_to_8(replay, 0, entry => entry.unfilled) == [2, 0, 0, 0, 2, 0, 0, 0]
  expect weeks_1_to_8(replay, 1, entry => entry.received) == [2, 0, 0, 0, 2, 0, 0, 0]
  expect weeks_1_to_8(replay, 1, entry => entry.unmet) == [0, 0, 10, 10, 0, 0, 10, 10]
}

test "a short store serves its own patients, and then its clinics in order" {
  east = store("East", demand: 10, interval: 1)
  replay = Replay.of(plan_of(10, [east, clinic("B", "East"), clinic("A", "East")]))
  expect replay.entry(1, 0).given == 10
  expect replay.entry(1, 1).received == 2 and replay.entry(1, 2).received == 0
}

test "an empty plan has nothing to play" {
  expect Replay.of(Plan.empty()).ledger.all(w => w.is_empty())
}

test "a store with a small demand has a whole box to send" {
  // East is topped up to 80 doses, which takes one box. Gahini needs one every five weeks.
  tree = plan_of(100, [store("East"), clinic("Gahini", "East", demand: 20, reserve: 20)])
  replay = Replay.of(tree)
  for week in 1..=52 {
    expect replay.entry(week, 0).unfilled == 0 and replay.entry(week, 1).unmet == 0
  }
}
