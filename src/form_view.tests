import ./helpers { clinic, plan_of }
import ./plan { Plan, Site }
import ./samples { two_districts }
import ./screen { clear, down, escape, open }

test "a tree can be built from nothing" {
  var shown = open(Plan.empty())
  expect shown.shows("Press a to add the first store.")
  shown.press("aEast\t0\t\t\t\t9\r")
  shown.press("aGahini{down}150{down}{down}{clear}3{down}{down}7\r")
  expect shown.state.plan().sites() == [
    Site { name: "East", kind: :store, demand: 0, interval: 4, reserve: 0, space: 9 },
    Site {
      name: "Gahini",
      kind: :clinic,
      supplier: "East",
      demand: 150,
      interval: 4,
      first_week: 3,
      reserve: 0,
      space: 7,
    },
  ]
  expect shown.shows("Added. Peaks: East 0→6")
}

test "a site that is added at a clinic shares its supplier" {
  var shown = open(two_districts())
  shown.press("{down}{down}aRwinkwavu\t5\t\t\t\t9\t \r")
  expect shown.state.site().supplier == "East" and shown.state.site().kind is :store
}

test "adding a site leaves the other sites and the size of a box alone" {
  var shown = open(two_districts())
  shown.press("{down}aRwinkwavu\t10\t\t\t\t100\r")
  expect shown.state.plan() == plan_of(10, two_districts().sites() + [clinic("Rwinkwavu", "East")])
}

test "a mistake is explained, and the form stays open to mend it" {
  var shown = open(two_districts())
  shown.press("{down}e{clear}west\r")
  expect shown.text.contains("there is already a site called")
  shown.press(" two\t\t{clear}0\r")
  expect shown.text.contains("the interval must be")
  shown.press("{clear}8\r")
  expect shown.state.mode is :tree and shown.shows("west two 30 8")
}

test "a store with clinics can't become a clinic, or be removed" {
  var shown = open(two_districts())
  shown.press("{down}e\t\t\t\t\t\t \r")
  expect shown.text.contains("East supplies other sites, so it has to be a store")
  shown.press(escape)
  shown.press("x")
  expect shown.shows("Move or remove the sites that East supplies first.")
  expect shown.state.plan() == two_districts()
}

test "every site can be removed, from the bottom up" {
  var shown = open(two_districts())
  shown.press(down.repeat(5) + "xxxxxxx")
  expect shown.state.plan().nodes.is_empty()
  shown.press("uuuuuu")
  expect shown.state.plan() == two_districts()
}

test "the size of a box can be changed" {
  var shown = open(two_districts())
  shown.press("b{clear}0\r")
  expect shown.text.contains("the box size must be")
  shown.press("{clear}20\r")
  expect shown.shows("20 doses a box") and shown.text.contains("East 8→4")
}
