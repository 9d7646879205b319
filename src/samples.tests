// The plans that several test files share: first the fixed ones, and then the generated ones.
import random
import ./helpers { clinic, plan_of, store }
import ./plan { Plan, Site, Weeks }

pub const example_file: [u8] = embed "../examples/rwanda.json"

// Central supplies East and West. East supplies Gahini and Kabare, and West supplies Murunda.
pub fn two_districts() -> Plan {
  plan_of(10, [
    clinic("Murunda", "West"),
    clinic("Kabare", "East", demand: 20, first_week: 3),
    store("West", "Central"),
    store("Central"),
    clinic("Gahini", "East"),
    store("East", "Central"),
  ])
}

// East is overfull while it waits for Kabare's week, and West can't fill Murunda's order.
pub fn troubled() -> Plan {
  plan_of(10, [
    store("East", space: 5),
    clinic("Gahini", "East"),
    clinic("Kabare", "East", demand: 20, first_week: 3),
    store("West", interval: 2),
    clinic("Murunda", "West", reserve: 5),
  ])
}

// Store opens week 1 with 400 doses, and Clinic with 200.
pub fn store_and_clinic() -> Plan {
  plan_of(100, [
    store("Store", reserve: 400, space: 9),
    clinic("Clinic", "Store", demand: 100, first_week: 2, reserve: 100, space: 5),
  ])
}

// Each store waits three weeks to pass its delivery on, so both are overfull.
pub fn three_levels() -> Plan {
  plan_of(100, [
    store("Central", first_week: 3, reserve: 200, space: 5),
    store("District", "Central", first_week: 2, reserve: 200, space: 5),
    clinic("Clinic", "District", demand: 100, reserve: 100, space: 9),
  ])
}

// Central is relieved if District and Clinic both move to week 2. If District moves alone, it has
// only its reserve of 2 boxes for Clinic's order of 4 in week 1.
pub fn linked_shifts() -> Plan {
  plan_of(100, [
    store("Central", first_week: 2, reserve: 200, space: 3),
    store("District", "Central", reserve: 200, space: 9),
    clinic("Clinic", "District", demand: 100, reserve: 100, space: 9),
  ])
}

// Store is relieved if all three of its clinics move to week 1.
pub fn three_clinics() -> Plan {
  plan_of(100, [
    store("Store", reserve: 1200, space: 13),
    clinic("Gahini", "Store", demand: 300, first_week: 3, reserve: 300, space: 20),
    clinic("Kabare", "Store", demand: 200, first_week: 2, reserve: 200, space: 20),
    clinic("Rukara", "Store", demand: 100, first_week: 2, reserve: 100, space: 20),
  ])
}

type Few = Int where 0 <= it <= 7

// A generated site, with numbers small enough for a model to follow every dose.
pub data Sketch {
  above: u8,
  demand: Few,
  interval: Weeks,
  pace: Few,
  first_week: u8,
  reserve: Few,
  space: Few,
}

// Any interval can be drawn, but most are eight weeks or less, so that deliveries often meet.
fn Sketch.weeks_apart(self) -> Weeks {
  if @pace % 4 == 3 { @interval } else { (@interval - 1) % 8 + 1 }
}

// The first site is a store. Each later one is a store or a clinic under an earlier store, or
// sometimes a second top.
pub fn sketched(doses_per_box: u8, sketches: [Sketch]) -> Plan {
  var sites = List<Site>()
  for at, sketch in sketches.first_items(8) {
    stores = sites.filter(site => site.kind is :store)
    is_top = at == 0 or sketch.above == 255
    interval = sketch.weeks_apart()
    sites.push(Site {
      name: "s{at}",
      kind: if at % 3 == 0 { :store } else { :clinic },
      supplier: if is_top { none } else { stores[sketch.above % stores.size].name },
      demand: sketch.demand,
      interval,
      first_week: sketch.first_week % interval + 1,
      reserve: sketch.reserve * 5,
      space: sketch.space * 3 * interval.ceil_div(8),
    })
  }

  plan_of(doses_per_box % 6 + 1, sites)
}

// Few sketched plans get a suggestion. Here the stores are overfull, deliveries often meet, and the
// reserves cover some waits and not others.
pub fn crowded_country(seed: u32) -> Plan {
  var rng = random.new(seed)
  var sites: List<Site> = [store("Central"), store("East", "Central"), store("West", "Central")]
  for n in 0..4 {
    sites.push(clinic("c{n}", sites[rng.below(3)].name, demand: rng.between(1, 6)))
  }

  for edit site in sites {
    site.interval = [2, 3, 4, 4, 4, 4, 6, 8][rng.below(8)]
    site.first_week = rng.between(1, site.interval)
    site.reserve = rng.below(4) * if site.kind is :store { 10 } else { site.demand }
    if site.kind is :store { site.space = 0 }
  }

  plan_of(rng.between(1, 6), sites)
}
