// Small plans for the tests to share.
import ./plan { Amount, Name, Plan, Site, Weeks }

pub fn store(name: Name, supplier: Text? = none, interval: Weeks = 4, space: Amount = 100) -> Site {
  Site { name, kind: :store, supplier, demand: 0, interval, reserve: 0, space }
}

pub fn clinic(name: Name, supplier: Text?, demand: Amount = 10, first_week: Weeks = 1) -> Site {
  Site { name, kind: :clinic, supplier, demand, interval: 4, first_week, reserve: 0, space: 100 }
}

// A box holds ten doses.
pub fn plan_of(sites: [Site]) -> Plan {
  Plan.of(10, sites) catch e { panic("{e.message()}") }
}

// Central supplies East and West. East supplies Gahini and Kabare, and West supplies Murunda.
pub fn two_districts() -> Plan {
  plan_of([
    clinic("Murunda", "West"),
    clinic("Kabare", "East", demand: 20, first_week: 3),
    store("West", "Central"),
    store("Central"),
    clinic("Gahini", "East"),
    store("East", "Central"),
  ])
}
