import ./helpers { clinic, plan_of }
import ./plan { Site }
import ./plans { Plans }
import ./samples { store_and_clinic, troubled }
import ./screen { down, open, open_both, right }

test "f switches the year, which isn't a change" {
  var shown = open(troubled())
  expect shown.shows("Showing the settled year") and not shown.text.contains("year:")
  shown.press("f")
  expect shown.shows("Showing the first year") and not shown.text.contains("year:")
  shown.press("u")
  expect shown.shows("There is nothing to undo.") and not shown.shows("unsaved")
  shown.press("f")
  expect shown.shows("Showing the settled year")
}

test "the year is named whatever dialog is open" {
  var shown = open(troubled())
  (keys, year) = each(("", "settled year"), ("f", "first year"))
  shown.press("{down}{right}{keys}" + each("\r", "m", "e", "a", "b", "p", "q", "?"))
  expect shown.state.mode is not :tree
  expect shown.text.lower_ascii().contains("showing the {year}")
    or shown.text.lines()[0].lower_ascii().contains("{year} at gahini")
}

test "both years' counts fit at 80 by 24, for a whole country" {
  // Every clinic waits for its first delivery, which doesn't fit.
  sites = List.filled_by(1000, n => clinic("c{n}", none, first_week: 2, space: 0))
  var shown = open_both(Plans.new(plan_of(10, sites), plan_of(10, [])))
  expect shown.shows("Showing the settled year") and shown.shows("1000 overfull 0 short")
  expect shown.shows("First year: 1000 overfull, 1000 short")
  shown.press("f")
  expect shown.shows("Showing the first year") and shown.shows("1000 overfull 1000 short")
  expect shown.shows("Settled year: 1000 overfull, 0 short")
}

test "n doesn't say that all is well if the other year has trouble" {
  var shown = open(store_and_clinic())
  shown.press("{down}{right}{right}n")
  expect shown.shows("No site is short or overfull in the settled year. Press f for the other.")
}

test "s switches to the settled year and judges crowding there, unless no site is in force" {
  var shown = open(troubled())
  shown.press("f")
  shown.ask()
  expect shown.shows("Relieve East") and shown.shows("Showing the settled year")

  // Store is overfull only while it holds the reserve that it used to have.
  store = Site { ..store_and_clinic().nodes[0].site, first_week: 2, reserve: 0, space: 3 }
  shown = open_both(Plans.new(store_and_clinic().with_site(0, store), store_and_clinic()))
  shown.press("fs")
  expect shown.shows("No store is overfull.") and shown.shows("First year: 1 overfull, 0 short")

  shown = open_both(Plans.new(troubled(), plan_of(10, [])))
  shown.press("fs")
  expect shown.text.contains("press p first") and shown.shows("Showing the first year")
}
