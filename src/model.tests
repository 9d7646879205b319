// A slow model, written from NOTES.md, that moves one dose at a time. It shares no code with the
// replay.
import ./helpers { clinic, plan_of, store }
import ./journey { Journey, longest_journeys }
import ./plan { Plan, Site }
import ./plans { Plans }
import ./replay { Entry, Replay }
import ./samples { Sketch, sketched }
import ./years { Years }

// A plan has run for three years before week 1, from a first stock that is a week older.
const first_week_run = -155
const first_stock_week = -156

// `doses` has the week in which each dose entered the tree.
type Fridge {
  site: Site,
  full: Int,
  doses: List<Int>,
  boxes_in: Int = 0,
  turned_away: Int = 0,
  boxes_refused: Int = 0,
  longest: Journey? = none,
}

fn demand_through(site: Site, sites: [Site]) -> Int {
  below = sites.filter(other => other.supplier == site.name)
  site.demand + below.sum(other => demand_through(other, sites))
}

fn full_stock(site: Site, sites: [Site]) -> Int {
  site.reserve + site.interval * demand_through(site, sites)
}

fn has_delivery(first_week: Int, interval: Int, week: Int) -> Bool {
  var next = first_week - 160 * interval
  while next < week { next += interval }
  next == week
}

fn deliver(edit fridges: List<Fridge>, at: Size, box: Int, week: Int) {
  above = fridges.find_where(other => fridges[at].site.supplier == other.site.name)
  var expected = fridges[at].doses.size
  while expected < fridges[at].full {
    expected += box
    if above is some(store) and fridges[store].doses.size < box {
      fridges[store].boxes_refused += 1
      continue
    }

    fridges[at].boxes_in += 1
    for _ in 0..box {
      dose = if above is some(store) { fridges[store].doses.remove(0) } else { week }
      fridges[at].doses.push(dose)
    }
  }
}

fn Fridge.vaccinate(edit self, week: Int) {
  @doses.sort()
  if week >= 1 and @doses.min() is some(entered) {
    @longest = Journey {
      weeks: max(@longest?.weeks else 0, week - entered),
      is_unknown: (@longest?.is_unknown else false) or entered == first_stock_week,
    }
  }

  for _ in 0..@site.demand {
    if @doses.is_empty() { @turned_away += 1 } else { _ = @doses.remove(0) }
  }
}

fn filled_fridges(tree: Plan) -> List<Fridge> {
  sites = tree.sites()
  sites.map(site => {
    full = full_stock(site, sites)
    var doses = List<Int>()
    while doses.size < full { doses.grow_by(tree.doses_per_box, first_stock_week) }
    Fridge { site, full, doses }
  })
}

fn play(edit fridges: List<Fridge>, box: Int, week: Int) {
  for at in 0..fridges.size {
    if has_delivery(fridges[at].site.first_week, fridges[at].site.interval, week) {
      deliver(edit fridges, at, box, week)
    }

    fridges[at].vaccinate(week)
  }
}

// The plan in force runs for three years, and then each site of `tree` keeps the doses that it has.
fn fridges_taken_over(tree: Plan, in_force: Plan) -> List<Fridge> {
  var earlier = filled_fridges(in_force)
  for week in first_week_run..=0 { play(edit earlier, in_force.doses_per_box, week) }

  sites = tree.sites()
  sites.map(site => {
    own = earlier.first_where(fridge => fridge.site.name.lower_ascii() == site.name.lower_ascii())
    Fridge { site, full: full_stock(site, sites), doses: own?.doses else [] }
  })
}

pub data Shortage { week: Int, name: Text, turned_away: Int, boxes_refused: Int }

// Returns what every site lacks in every week of ten years.
pub fn changeover_shortages(tree: Plan, in_force: Plan) -> List<Shortage> {
  var fridges = fridges_taken_over(tree, in_force), shortages = List<Shortage>()
  for week in 1..=520 {
    play(edit fridges, tree.doses_per_box, week)
    for edit fridge in fridges {
      turned_away = replace(edit fridge.turned_away, 0)
      boxes_refused = replace(edit fridge.boxes_refused, 0)
      shortages.push(Shortage { week, name: fridge.site.name, turned_away, boxes_refused })
    }
  }

  shortages
}

// A plan that takes over from itself is already settled.
pub fn settled_shortages(tree: Plan) -> List<Shortage> { changeover_shortages(tree, tree) }

// Returns the first week in which some site lacks more than it did. Both lists are of the same
// sites.
pub fn first_worse_week(before: [Shortage], after: [Shortage]) -> Int? {
  for row, now in after {
    was = before[row]
    if now.turned_away > was.turned_away or now.boxes_refused > was.boxes_refused {
      return now.week
    }
  }

  none
}

// Also clears the week's counts.
fn Fridge.compare_week(edit self, entry: Entry) {
  expect entry.closing == @doses.size
  expect entry.received == replace(edit @boxes_in, 0)
  expect entry.unmet == replace(edit @turned_away, 0)
  expect entry.unfilled == replace(edit @boxes_refused, 0)
}

fn compare_with_model(tree: Plan) {
  replay = Replay.of(tree)
  longer = Replay.of(tree, 80)
  var fridges = filled_fridges(tree)
  for week in first_week_run..=80 {
    play(edit fridges, tree.doses_per_box, week)
    for at, edit fridge in fridges {
      entry = longer.entry(week, at)
      if week <= 52 { expect replay.entry(week, at) == entry }
      fridge.compare_week(entry)
    }

    if week == 52 {
      expect longest_journeys(replay, replay) == fridges.map(fridge => fridge.longest)
    }
  }
}

test "the replay and the journeys agree with the model" (box: u8, sketches: List<Sketch>) {
  compare_with_model(sketched(box, sketches))
}

fn compare_changeover(tree: Plan, in_force: Plan) {
  changeover = Replay.of_changeover(tree, Replay.of(in_force).stock_left_for(tree), 80)
  first = Years.of(Plans.new(tree, in_force)).first
  expect first.replay.ledger == changeover.ledger.first_items(52)

  var fridges = fridges_taken_over(tree, in_force)
  for at, fridge in fridges { expect changeover.entry(1, at).opening == fridge.doses.size }
  for week in 1..=80 {
    play(edit fridges, tree.doses_per_box, week)
    for at, edit fridge in fridges { fridge.compare_week(changeover.entry(week, at)) }
    if week == 52 {
      expect first.journeys == fridges.map(fridge => fridge.longest)
    }
  }
}

test "they agree in a changeover from any weeks" (
  box: u8,
  sketches: List<Sketch>,
  shifts: [u8; 8],
) {
  tree = sketched(box, sketches)
  in_force = List.filled_by(tree.nodes.size, at => tree.nodes[at].site.shifted(shifts[at]))
  compare_changeover(tree, plan_of(tree.doses_per_box, in_force))
}

// Sketched plans share their names, so sites are added, removed, moved and changed in every way.
test "they agree in a changeover from any plan" (box: u8, now: List<Sketch>, was: List<Sketch>) {
  compare_changeover(sketched(box, now), sketched(box, was))
}

test "they agree at every interval, for a store and for a clinic" {
  for interval in 1..=52 {
    compare_with_model(plan_of(10, [
      store("East", interval: interval, first_week: interval),
      clinic("Gahini", "East", demand: 3, interval: 53 - interval),
      clinic("Kabare", "East", demand: 2, reserve: 5),
    ]))
  }
}
