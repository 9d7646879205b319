import ./helpers { clinic, plan_of, store }
import ./samples { Sketch, sketched, store_and_clinic, two_districts }
import ./screen { clear, down, end, escape, open, open_both, right }

test "each changed detail is listed with its old and new value" {
  was = plan_of(10, [store("East"), clinic("Gahini", "East")])
  now = plan_of(10, [
    store("East"),
    Site {
      name: "Gahini",
      kind: :store,
      demand: 1,
      interval: 2,
      first_week: 2,
      reserve: 3,
      space: 5,
    },
  ])
  expect list(Plans.new(now, was)) == [
    "Gahini: kind clinic → store",
    "Gahini: supplier East → outside",
    "Gahini: demand 10 → 1",
    "Gahini: interval 4 → 2",
    "Gahini: first week 1 → 2",
    "Gahini: reserve 0 → 3",
    "Gahini: space 100 → 5",
  ]
}

test "a store whose name is in another case is the same store, and still supplies its clinics" {
  was = plan_of(10, [store("Hôpital"), clinic("Gahini", "Hôpital")])
  now = plan_of(10, [store("HÔPITAL"), clinic("Gahini", "HÔPITAL")])
  expect list(Plans.new(now, was)) == ["HÔPITAL: name Hôpital → HÔPITAL"]
}

test "a site is listed just if it differs" (box: u8, now: List<Sketch>, was: List<Sketch>) {
  on_screen = sketched(box, now)
  in_force = sketched(box, each(was, now, now + was, now.first_items(3) + was))
  lines = list(Plans.new(on_screen, in_force))
  for site in on_screen.sites() + in_force.sites() {
    is_in_both = on_screen.sites().has(site) and in_force.sites().has(site)
    expect lines.any(line => line.starts_with("{site.name}: ")) == not is_in_both
  }

  expect lines.is_empty() == (on_screen == in_force)
}

test "p lists a site that was added, and one that was removed with its doses" {
  var shown = open(store_and_clinic())
  shown.press("{down}xaPost\t100\t\t{clear}3\t{clear}100\t5\rp")
  expect shown.shows("Post: added") and shown.shows("Clinic: removed with 200 doses")
}

test "p says so if there are no differences" {
  var shown = open(store_and_clinic())
  shown.press(each("", right.repeat(4), "b{clear}200\re{clear}Depot\r") + "p")
  expect shown.shows("This plan is already in force.") and shown.state.mode is :tree
}

test "Escape closes the list, and Enter puts the plan in force, which u undoes" {
  both = Plans.new(store_and_clinic().with_shift(1, 2, 2), store_and_clinic())
  var shown = open_both(both)
  shown.press("p")
  expect shown.shows("Clinic: first week 2 → 4")
  shown.press(escape)
  expect shown.state.mode is :tree and shown.state.plans() == both

  shown.press("p\r")
  expect shown.state.plans() == Plans.in_force_as_it_stands(both.on_screen)
  expect shown.shows("unsaved") and shown.shows("This plan is now in force.")
  shown.press("u")
  expect shown.state.plans() == both and not shown.shows("unsaved")
}

test "p warns that the first year's shortage will be hidden, from either year" {
  var shown = open(plan_of(100, [
    store("Store", reserve: 400, space: 99),
    clinic("Clinic", "Store", demand: 100, space: 99),
  ]))
  shown.press("{down}{right}")
  expect shown.shows("0 overfull 0 short")
    and shown.state.years.first.replay.entry(1, 1).unmet == 100

  shown.press(each("p", "fp"))
  expect shown.shows("Clinic: first week 1 → 2")
  expect shown.shows("Put this in force only once it is running.")
  expect shown.shows("Its first year (0 overfull, 1 short) will no longer be shown or checked.")

  shown.press("\rp")
  expect shown.shows("This plan is already in force.") and not shown.shows("Put this in force")
}

test "a plan with no sites left can be put in force" {
  var shown = open(two_districts())
  shown.press(down.repeat(5) + "xxxxxxp\r")
  expect shown.state.plans().in_force.nodes.is_empty()
}

test "the list scrolls, and a long name doesn't hide its values" {
  long = "Z".repeat(60)
  sites = List.filled_by(40, n => clinic("c{n}", none))
  was = plan_of(10, [clinic("{long} Post", none)])
  var shown =
    open_both(Plans.new(plan_of(10, sites + [clinic("{long} Post", none, demand: 77)]), was))
  shown.press("p")
  expect shown.shows("c0: added") and not shown.text.contains("→ 77")
  shown.press(end)
  expect shown.shows("c9: added") and shown.text.contains("10 → 77")
}
