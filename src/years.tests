import ./helpers { clinic, plan_of, store }
import ./journey { Journey }
import ./plan { Site }
import ./samples { Sketch, sketched }

test "a plan in force has a first year just like its settled one" (
  box: u8,
  sketches: List<Sketch>,
) {
  both = Years.of(Plans.in_force_as_it_stands(sketched(box, sketches)))
  expect both.first.replay.ledger == both.settled.replay.ledger.last_items(52)
  expect both.first.journeys == both.settled.journeys
}

test "a clinic that moves uses its oldest doses first, even if they arrive last" {
  // Gahini opens with 20 doses from week -3. In week 1 it gets 40 of West's, which are from before
  // the replay, and uses those by week 4. From week 5 West has only new ones to send.
  west = store("West", interval: 1, reserve: 40)
  gahini = clinic("Gahini", none, reserve: 20)
  was = plan_of(10, [west, gahini])
  now = plan_of(10, [Site { ..west, reserve: 0 }, Site { ..gahini, supplier: "West" }])
  expect Years.of(Plans.new(now, was)).first.journeys[1] == Journey { weeks: 160, is_unknown: true }
}

test "a site that no longer has patients keeps the box that it opened" {
  was = plan_of(10, [clinic("Gahini", none, demand: 3, first_week: 2)])
  both = Years.of(Plans.new(plan_of(10, [clinic("Gahini", none, demand: 0)]), was))
  left = Replay.of(was).entry(1, 0).opening
  expect left % 10 != 0 and both.first.replay.entry(52, 0).closing == left
  expect both.first.standings[0].peak == left.ceil_div(10)
}
