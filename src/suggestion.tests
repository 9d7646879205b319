import ./helpers { finished_search, first_weeks, plan_of }
import ./model { changeover_shortages, first_worse_week, settled_shortages }
import ./samples { crowded_country, linked_shifts }

test "a shift that was safe along with another isn't safe alone" {
  tree = linked_shifts()
  var offer = Suggestion.new(finished_search(tree, 0))
  expect first_weeks(offer.replay.plan) == [2, 2, 2] and not offer.causes_shortage

  offer.toggle(2)
  expect offer.ticked_shifts() == [Shift { at: 1, from: 1, to: 2 }]
  expect first_weeks(offer.replay.plan) == [2, 2, 1] and offer.causes_shortage

  offer.toggle(1)
  expect offer.ticked_shifts() == [] and offer.replay.plan == tree and not offer.causes_shortage
}

test "a shortage is found if it's only in the changeover, only once settled, or in a later year" {
  (seed, at, changeover_week, settled_week): (u32, Size, Int?, Int?) =
    each((14, 5, 8, none), (3297, 1, none, 13), (13944, 6, 105, 105))
  tree = crowded_country(seed)
  var offer = Suggestion.new(finished_search(tree, 0))
  offer.toggle(at)
  ticked = offer.replay.plan
  before = settled_shortages(tree)
  expect first_worse_week(before, changeover_shortages(ticked, tree)) == changeover_week
  expect first_worse_week(before, settled_shortages(ticked)) == settled_week
  expect offer.causes_shortage
}

test "any ticks cause a shortage just if the model finds one" (
  seeds: [u32; 2],
  is_in_force: Bool,
  is_unticked: [Bool; 7],
) {
  tree = crowded_country(seeds[0])
  other = crowded_country(seeds[1]).with_box_size(tree.doses_per_box)
  in_force = if is_in_force { tree } else { other }
  search = finished_search(tree, 0, in_force)
  if not search.lowers_peak() { return }

  var offer = Suggestion.new(search), sites = tree.sites()
  for shift in offer.search.shifts() {
    if is_unticked[shift.at] {
      offer.toggle(shift.at)
    } else {
      sites[shift.at].first_week = shift.to
    }
  }

  by_hand = plan_of(tree.doses_per_box, sites)
  expect offer.replay.value == Replay.of(by_hand)
  changeover_week =
    first_worse_week(changeover_shortages(tree, in_force), changeover_shortages(by_hand, in_force))
  settled_week = first_worse_week(settled_shortages(tree), settled_shortages(by_hand))
  expect offer.causes_shortage == (changeover_week is not none or settled_week is not none)
}
