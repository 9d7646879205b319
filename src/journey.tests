import ./helpers { clinic, plan_of, store }
import ./plan { Site }

fn journeys(sites: [Site]) -> List<Text> {
  replay = Replay.of(plan_of(10, sites))
  longest_journeys(replay, replay).map(longest => longest?.text() else "none")
}

test "the last dose of a four-week delivery waits three weeks" {
  expect journeys([clinic("Gahini", none)]) == ["3"]
}

test "a reserve adds the weeks that it would last" {
  expect journeys([clinic("Gahini", none, reserve: 20)]) == ["5"]
}

test "the wait in a store counts toward the clinic's journey" {
  expect journeys([store("East"), clinic("Gahini", "East")]) == ["0", "3"]
  expect journeys([store("East"), clinic("Gahini", "East", first_week: 3)]) == ["2", "5"]
}

test "a dose that is never used has an age that the replay can't tell" {
  expect journeys([clinic("Gahini", none, demand: 0, reserve: 1)]) == ["208+"]
}

test "a site that holds nothing has no journey" { expect journeys([store("East")]) == ["none"] }
