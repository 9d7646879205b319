// A slow model, written from NOTES.md, that moves one dose at a time. It shares no code with the
// replay.
import ./helpers { Sketch, clinic, plan_of, sketched, store }
import ./journey { Journey, longest_journeys }
import ./plan { Plan, Site }
import ./replay { Replay }

// `doses` has the week in which each dose entered the tree.
type Fridge {
  site: Site,
  doses: List<Int>,
  boxes_in: Int = 0,
  turned_away: Int = 0,
  boxes_refused: Int = 0,
  longest: Journey? = none,
}

fn demand_through(site: Site, sites: [Site]) -> Int {
  below = sites.filter(other => other.supplier == site.name)
  site.demand + below.sum(other => demand_through(other, sites))
}

fn full_stock(site: Site, sites: [Site]) -> Int {
  site.reserve + site.interval * demand_through(site, sites)
}

fn has_delivery(site: Site, week: Int) -> Bool {
  var next = site.first_week - 60 * site.interval
  while next < week { next += site.interval }
  next == week
}

fn deliver(edit fridges: List<Fridge>, at: Size, full: Int, box: Int, week: Int) {
  above = fridges.find_where(other => fridges[at].site.supplier == other.site.name)
  var expected = fridges[at].doses.size
  while expected < full {
    expected += box
    if above is some(store) and fridges[store].doses.size < box {
      fridges[store].boxes_refused += 1
      continue
    }

    fridges[at].boxes_in += 1
    for _ in 0..box {
      dose = if above is some(store) { fridges[store].doses.remove(0) } else { week }
      fridges[at].doses.push(dose)
    }
  }
}

fn Fridge.vaccinate(edit self, week: Int) {
  @doses.sort()
  if week >= 1 and @doses.min() is some(entered) {
    @longest = Journey {
      weeks: max(@longest?.weeks else 0, week - entered),
      may_be_longer: (@longest?.may_be_longer else false) or entered == -52,
    }
  }

  for _ in 0..@site.demand {
    if @doses.is_empty() { @turned_away += 1 } else { _ = @doses.remove(0) }
  }
}

fn compare_with_model(tree: Plan) {
  sites = tree.sites()
  year = Replay.of(tree)
  fulls = sites.map(site => full_stock(site, sites))
  var fridges = List<Fridge>()
  for at, site in sites {
    var doses = List<Int>()
    while doses.size < fulls[at] { doses.grow_by(tree.doses_per_box, -52) }
    fridges.push(Fridge { site, doses })
  }

  longer = Replay.of(tree, 80)
  for week in -51..=80 {
    for at, site in sites {
      if has_delivery(site, week) {
        deliver(edit fridges, at, fulls[at], tree.doses_per_box, week)
      }

      fridges[at].vaccinate(week)
    }

    for at, edit fridge in fridges {
      entry = longer.entry(week, at)
      if week <= 52 { expect year.entry(week, at) == entry }
      expect entry.closing == fridge.doses.size
      expect entry.received == replace(edit fridge.boxes_in, 0)
      expect entry.unmet == replace(edit fridge.turned_away, 0)
      expect entry.unfilled == replace(edit fridge.boxes_refused, 0)
    }

    if week == 52 {
      expect longest_journeys(year) == fridges.map(fridge => fridge.longest)
    }
  }
}

test "the replay and the journeys agree with the model" (box: u8, sketches: List<Sketch>) {
  compare_with_model(sketched(box, sketches))
}

test "they agree at every interval, for a store and for a clinic" {
  for interval in 1..=52 {
    compare_with_model(plan_of([
      Site { ..store("East", interval: interval), first_week: interval },
      Site { ..clinic("Gahini", "East", demand: 3), interval: 53 - interval },
      Site { ..clinic("Kabare", "East", demand: 2), reserve: 5 },
    ]))
  }
}
