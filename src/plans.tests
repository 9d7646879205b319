import ./samples { store_and_clinic, two_districts }
import ./screen { clear, down, escape, open, right, up }

test "a new box size or a rename applies to both plans, and so does undoing it" {
  var shown = open(store_and_clinic())
  shown.press("b{clear}200\re{clear}Depot\r")
  expect not shown.state.plans().differ() and shown.state.plans().in_force.doses_per_box == 200
  expect shown.state.plans().in_force.nodes[1].site.supplier == "Depot"
  shown.press("uu")
  expect shown.state.plans() == Plans.in_force_as_it_stands(store_and_clinic())
}

test "of an edit that renames a site, only the name reaches the plan in force" {
  var shown = open(store_and_clinic())
  name: Name = each("Gahini", "CLINIC")
  shown.press("{down}{right}e{clear}{name}\t0\r")
  expect shown.state.site().demand == 1000 and shown.state.site().first_week == 3
  expect shown.state.plans().in_force.nodes[1].site
    == Site { ..store_and_clinic().nodes[1].site, name }
}

test "a store that is renamed keeps the clinics that it has in force" {
  // Gahini is removed, and Kabare is moved to West.
  var shown = open(two_districts())
  shown.press("{down}{down}x{down}m{down}\r{up.repeat(2)}e{clear}Zone\r")
  expect shown.state.plans().in_force.sites().filter(site => site.supplier == "Zone").size == 2
  expect shown.state.plan().sites().all(site => site.supplier != "Zone")
}

test "a site can't be renamed to another that is in force" {
  var shown = open(store_and_clinic())
  shown.press("{down}xaPost\t100\t\t\t\t5\r" + each("", up))
  before = copy shown.state.plans()
  shown.press("e{clear}clinic\r")
  expect shown.shows("Not changed: the plan in force has another site called Clinic.")
  shown.press(escape)
  expect shown.state.plans() == before
}

test "renaming a site that isn't in force leaves the plan in force alone" {
  var shown = open(store_and_clinic())
  shown.press("aPost\t100\t\t\t\t5\re Two\r")
  expect shown.state.site().name == "Post Two"
  expect shown.state.plans().in_force.value == store_and_clinic()
}

test "a site that is added again in another case is the one in force, and is renamed with it" {
  var shown = open(store_and_clinic())
  shown.press("{down}xaclinic\t100\t\t\t\t5\re\t0\r")
  expect shown.state.plans().in_force.value == store_and_clinic()
  shown.press("e{clear}Gahini\r")
  expect shown.state.plans().in_force.nodes[1].site.name == "Gahini"
}
