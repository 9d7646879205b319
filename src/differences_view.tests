import ./helpers { clinic, plan_of, store }
import ./plans { Plans }
import ./samples { Sketch, sketched, store_and_clinic, two_districts }
import ./screen { clear, down, end, escape, open, open_both, open_year, right }
import ./trouble { replay_of, tallies }
import ./years { Year }

test "p lists a site that was added, and one that was removed with its doses" {
  var shown = open(store_and_clinic())
  shown.press("{down}xaPost\t100\t\t{clear}3\t{clear}100\t5\rp")
  expect shown.shows("Post: added") and shown.shows("Clinic: removed with 200 doses")
}

test "p says so if there are no differences" {
  var shown = open(store_and_clinic())
  shown.press(each("", right.repeat(4), "b{clear}200\re{clear}Depot\r") + "p")
  expect shown.shows("This plan is already in force.") and shown.state.mode is :tree
}

test "Escape closes the list, and Enter puts the plan in force, which u undoes" {
  both = Plans.new(store_and_clinic().with_shift(1, 2, 2), store_and_clinic())
  var shown = open_both(both)
  shown.press("p")
  expect shown.shows("Clinic: first week 2 → 4")
  shown.press(escape)
  expect shown.state.mode is :tree and shown.state.plans() == both

  shown.press("p\r")
  expect shown.state.plans() == Plans.in_force_as_it_stands(both.on_screen)
  expect shown.shows("unsaved") and shown.shows("This plan is now in force.")
  shown.press("u")
  expect shown.state.plans() == both and not shown.shows("unsaved")
}

test "a plan with no sites left can be put in force" {
  var shown = open(two_districts())
  shown.press(down.repeat(5) + "xxxxxxp\r")
  expect shown.state.plans().in_force.nodes.is_empty()
}

test "the list scrolls, and a long name doesn't hide its values" {
  long = "Z".repeat(60)
  sites = List.filled_by(40, n => clinic("c{n}", none))
  was = plan_of(10, [clinic("{long} Post", none)])
  var shown =
    open_both(Plans.new(plan_of(10, sites + [clinic("{long} Post", none, demand: 77)]), was))
  shown.press("p")
  expect shown.shows("c0: added") and not shown.text.contains("→ 77")
  shown.press(end)
  expect shown.shows("c9: added") and shown.text.contains("10 → 77")
}

test "p warns that the first year's shortage will be hidden, from either year" {
  var shown = open(plan_of(100, [
    store("Store", reserve: 400, space: 99),
    clinic("Clinic", "Store", demand: 100, space: 99),
  ]))
  shown.press("{down}{right}")
  expect shown.shows("0 overfull 0 short")
    and shown.state.years.first.replay.entry(1, 1).unmet == 100

  shown.press(each("p", "fp"))
  expect shown.shows("Clinic: first week 1 → 2")
  expect shown.shows("Put this in force only once it is running.")
  expect shown.shows("Its first year (0 overfull, 1 short) will no longer be shown or checked.")

  shown.press("\rp")
  expect shown.shows("This plan is already in force.") and not shown.shows("Put this in force")
}

test "p counts the trouble that it would hide, from either year and with a list of any length" (
  box: u8,
  now: List<Sketch>,
  was: List<Sketch>,
  extra: List<u8>,
) {
  // Each of these adds a line to the list, and a long name wraps. A new site may be short at first.
  added = List.filled_by(min(extra.size * 3, 40), n => {
    letters = extra[n / 3]
    clinic("new {n}{"x".repeat(letters)}", none, demand: 1, first_week: letters % 2 + 1)
  })

  sketch = sketched(box, now)
  both = Plans.new(plan_of(sketch.doses_per_box, sketch.sites() + added), sketched(box, was))
  if not both.differ() { return }
  first = tallies(replay_of(both, :first))
  overfull = first.count(tally => tally.overfull > 0)
  short = first.count(tally => tally.short > 0)

  year = each(Year.all)
  var shown = open_year(both, year)
  for keys in ["p", end] {
    shown.press(keys)
    expect shown.shows("Put this in force only once it is running.")
    expect shown.shows(
      "Its first year ({overfull} overfull, {short} short) will no longer be shown or checked."
    )
    expect shown.shows("enter put this plan in force escape close")
    expect shown.shows("Showing the {year.words}")
  }
}
