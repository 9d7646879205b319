// Small plans for the tests to share.
import ./plan { Amount, Name, Plan, Site, Weeks }
import ./replay { Replay }

pub fn store(name: Name, supplier: Text? = none, interval: Weeks = 4, space: Amount = 100) -> Site {
  Site { name, kind: :store, supplier, demand: 0, interval, reserve: 0, space }
}

pub fn clinic(name: Name, supplier: Text?, demand: Amount = 10, first_week: Weeks = 1) -> Site {
  Site { name, kind: :clinic, supplier, demand, interval: 4, first_week, reserve: 0, space: 100 }
}

// A box holds ten doses.
pub fn plan_of(sites: [Site]) -> Plan {
  Plan.of(10, sites) catch e { panic("{e.message()}") }
}

pub fn first_weeks(tree: Plan) -> List<Weeks> { tree.nodes.map(node => node.site.first_week) }

// What a plan that is in force leaves to any shift of itself.
pub fn own_stock(tree: Plan) -> List<Size> { Replay.of(tree).stock_left_for(tree) }

// Central supplies East and West. East supplies Gahini and Kabare, and West supplies Murunda.
pub fn two_districts() -> Plan {
  plan_of([
    clinic("Murunda", "West"),
    clinic("Kabare", "East", demand: 20, first_week: 3),
    store("West", "Central"),
    store("Central"),
    clinic("Gahini", "East"),
    store("East", "Central"),
  ])
}

// Store opens week 1 with 400 doses, and Clinic with 200.
pub fn store_and_clinic() -> Plan {
  Plan.of(100, [
    Site { ..store("Store", space: 9), reserve: 400 },
    Site { ..clinic("Clinic", "Store", 100, first_week: 2), reserve: 100, space: 5 },
  ]) catch e {
    panic("{e.message()}")
  }
}

type Few = Int where 0 <= it <= 7

// A generated site, with numbers small enough for a model to follow every dose.
pub data Sketch {
  above: u8,
  demand: Few,
  interval: Weeks,
  pace: Few,
  first_week: u8,
  reserve: Few,
  space: Few,
}

// Any interval can be drawn, but most are eight weeks or less, so that deliveries often meet.
fn Sketch.weeks_apart(self) -> Weeks {
  if @pace % 4 == 3 { @interval } else { (@interval - 1) % 8 + 1 }
}

// The first site is a store. Each later one is a store or a clinic under an earlier store, or
// sometimes a second top.
pub fn sketched(doses_per_box: u8, sketches: [Sketch]) -> Plan {
  var sites = List<Site>()
  for at, sketch in sketches.first_items(8) {
    stores = sites.filter(site => site.kind is :store)
    is_top = at == 0 or sketch.above == 255
    interval = sketch.weeks_apart()
    sites.push(Site {
      name: "s{at}",
      kind: if at % 3 == 0 { :store } else { :clinic },
      supplier: if is_top { none } else { stores[sketch.above % stores.size].name },
      demand: sketch.demand,
      interval,
      first_week: sketch.first_week % interval + 1,
      reserve: sketch.reserve * 5,
      space: sketch.space * 3 * interval.ceil_div(8),
    })
  }

  Plan.of(doses_per_box % 6 + 1, sites) catch e { panic("{e.message()}") }
}
