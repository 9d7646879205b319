import ./differences
import ./helpers { clinic, plan_of }
import ./samples { two_districts }
import ./screen { down, left, open, right }

test "single keys change a site's rhythm" {
  var shown = open(two_districts())
  shown.press("{down}{down}++{left}")
  expect shown.state.site().interval == 6 and shown.state.site().first_week == 6
  shown.press("{right}------")
  expect shown.state.site().interval == 1 and shown.shows("An interval is from 1 to 52 weeks.")
}

test "- moves the first week to 1 if it's outside the new interval, and + doesn't move it back" {
  var shown =
    open(plan_of(100, [clinic("A", none, demand: 100, first_week: 4, reserve: 100, space: 99)]))
  shown.press("-")
  expect shown.shows("Every 3 weeks.") and shown.shows("A 100 3 1 100 4 -1 99")
  shown.press("+")
  expect shown.shows("A 100 4 1 100 5 +1 99")
  shown.press("p")
  expect shown.shows("A: first week 4 → 1") and differences.list(shown.state.plans()).size == 1
}

test "undo goes back through every change" {
  var shown = open(two_districts())
  shown.press("{down}{down}+{right}m{down}\ruuu")
  expect shown.state.plan() == two_districts() and shown.state.site().name == "Gahini"
  shown.press("u")
  expect shown.shows("There is nothing to undo.")
}
