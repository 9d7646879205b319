import ./helpers { first_weeks, plan_of }
import ./model { changeover_shortages }
import ./plan { Plan }
import ./samples { crowded_country, linked_shifts }

fn suggested(tree: Plan, in_force: Plan, store: Size) -> Suggestion? {
  var search = Search.new(Replay.of(tree), store, Replay.of(in_force).stock_left_for(tree))
  while not search.is_done() { search.step() }
  if search.lowers_peak() { Suggestion.new(search) } else { none }
}

// Returns the first week in which the model has a site lack more after the shifts than before.
fn first_worse_week(before: Plan, after: Plan, ran_before: Plan, ran_after: Plan) -> Int? {
  earlier = changeover_shortages(before, ran_before)
  for row, now in changeover_shortages(after, ran_after) {
    was = earlier[row]
    if now.turned_away > was.turned_away or now.boxes_refused > was.boxes_refused {
      return now.week
    }
  }

  none
}

test "a shift that was safe along with another isn't safe alone" {
  tree = linked_shifts()
  var offer = suggested(tree, tree, 0) else panic("there's no suggestion")
  expect first_weeks(offer.replay.plan) == [2, 2, 2] and not offer.causes_shortage

  offer.toggle(2)
  expect offer.ticked_shifts() == [Shift { at: 1, from: 1, to: 2 }]
  expect first_weeks(offer.replay.plan) == [2, 2, 1] and offer.causes_shortage

  offer.toggle(1)
  expect offer.ticked_shifts() == [] and offer.replay.plan == tree and not offer.causes_shortage
}

test "a shortage is found if it's only in the changeover, only once settled, or in a later year" {
  (seed, at, changeover_week, settled_week): (u32, Size, Int?, Int?) =
    each((14, 5, 8, none), (3297, 1, none, 13), (13944, 6, 105, 105))
  tree = crowded_country(seed)
  var offer = suggested(tree, tree, 0) else panic("there's no suggestion")
  offer.toggle(at)
  ticked = offer.replay.plan
  expect first_worse_week(tree, ticked, tree, tree) == changeover_week
  expect first_worse_week(tree, ticked, tree, ticked) == settled_week
  expect offer.causes_shortage
}

test "any ticks cause a shortage just if the model finds one" (
  seeds: [u32; 2],
  is_in_force: Bool,
  is_unticked: [Bool; 7],
) {
  tree = crowded_country(seeds[0])
  other = crowded_country(seeds[1]).with_box_size(tree.doses_per_box)
  in_force = if is_in_force { tree } else { other }
  var offer = suggested(tree, in_force, 0) else return
  var sites = tree.sites()
  for shift in offer.search.shifts() {
    if is_unticked[shift.at] {
      offer.toggle(shift.at)
    } else {
      sites[shift.at].first_week = shift.to
    }
  }

  by_hand = plan_of(tree.doses_per_box, sites)
  expect offer.replay.value == Replay.of(by_hand)
  expect offer.causes_shortage
    == (first_worse_week(tree, by_hand, in_force, in_force) is not none
      or first_worse_week(tree, by_hand, tree, by_hand) is not none)
}
