// Ways for the tests to make a plan, and to read one.
import ./plan { Amount, BoxSize, Name, Plan, Site, Weeks }
import ./replay { Replay }
import ./search { Search }

pub fn store(
  name: Name,
  supplier: Text? = none,
  demand: Amount = 0,
  interval: Weeks = 4,
  first_week: Weeks = 1,
  reserve: Amount = 0,
  space: Amount = 100,
) -> Site {
  Site { name, kind: :store, supplier, demand, interval, first_week, reserve, space }
}

pub fn clinic(
  name: Name,
  supplier: Text?,
  demand: Amount = 10,
  interval: Weeks = 4,
  first_week: Weeks = 1,
  reserve: Amount = 0,
  space: Amount = 100,
) -> Site {
  Site { name, kind: :clinic, supplier, demand, interval, first_week, reserve, space }
}

// For sites that are known to form a tree.
pub fn plan_of(doses_per_box: BoxSize, sites: [Site]) -> Plan {
  Plan.of(doses_per_box, sites) catch e { panic("{e.message()}") }
}

pub fn first_weeks(tree: Plan) -> List<Weeks> { tree.nodes.map(node => node.site.first_week) }

// What a plan that is in force leaves to any shift of itself.
pub fn own_stock(tree: Plan) -> List<Size> { Replay.of(tree).stock_left_for(tree) }

// Runs a search for the store at `at` to its end. Unless another is given, the plan is in force.
pub fn finished_search(tree: Plan, at: Size, in_force: Plan? = none) -> Search {
  stock = Replay.of(in_force else tree).stock_left_for(tree)
  var search = Search.new(Replay.of(tree), at, stock)
  while not search.is_done() { search.step() }
  search
}
