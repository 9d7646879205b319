import ./helpers { clinic, plan_of }
import ./plans { Plans }
import ./samples { troubled }
import ./screen { down, open, open_both, right }

test "f switches the year, which isn't a change" {
  var shown = open(troubled())
  expect shown.shows("Showing the settled year") and not shown.text.contains("year:")
  shown.press("f")
  expect shown.shows("Showing the first year") and not shown.text.contains("year:")
  shown.press("u")
  expect shown.shows("There is nothing to undo.") and not shown.shows("unsaved")
  shown.press("f")
  expect shown.shows("Showing the settled year")
}

test "the year is named whatever dialog is open" {
  var shown = open(troubled())
  (keys, year) = each(("", "settled year"), ("f", "first year"))
  shown.press("{down}{right}{keys}" + each("\r", "m", "e", "a", "b", "p", "q", "?"))
  expect shown.state.mode is not :tree
  expect shown.text.lower_ascii().contains("showing the {year}")
    or shown.text.lines()[0].lower_ascii().contains("{year} at gahini")
}

test "both years' counts fit at 80 by 24, for a whole country" {
  // Every clinic waits for its first delivery, which doesn't fit.
  sites = List.filled_by(1000, n => clinic("c{n}", none, first_week: 2, space: 0))
  var shown = open_both(Plans.new(plan_of(10, sites), plan_of(10, [])))
  expect shown.shows("Showing the settled year") and shown.shows("1000 overfull 0 short")
  expect shown.shows("First year: 1000 overfull, 1000 short")
  shown.press("f")
  expect shown.shows("Showing the first year") and shown.shows("1000 overfull 1000 short")
  expect shown.shows("Settled year: 1000 overfull, 0 short")
}
