import ./helpers { clinic, plan_of, store }
import ./samples { Sketch, sketched }

test "each changed detail is listed with its old and new value" {
  was = plan_of(10, [store("East"), clinic("Gahini", "East")])
  now = plan_of(10, [
    store("East"),
    Site {
      name: "Gahini",
      kind: :store,
      demand: 1,
      interval: 2,
      first_week: 2,
      reserve: 3,
      space: 5,
    },
  ])
  expect list(Plans.new(now, was)) == [
    "Gahini: kind clinic → store",
    "Gahini: supplier East → outside",
    "Gahini: demand 10 → 1",
    "Gahini: interval 4 → 2",
    "Gahini: first week 1 → 2",
    "Gahini: reserve 0 → 3",
    "Gahini: space 100 → 5",
  ]
}

test "a store whose name is in another case is the same store, and still supplies its clinics" {
  was = plan_of(10, [store("Hôpital"), clinic("Gahini", "Hôpital")])
  now = plan_of(10, [store("HÔPITAL"), clinic("Gahini", "HÔPITAL")])
  expect list(Plans.new(now, was)) == ["HÔPITAL: name Hôpital → HÔPITAL"]
}

test "a site is listed just if it differs" (box: u8, now: List<Sketch>, was: List<Sketch>) {
  on_screen = sketched(box, now)
  in_force = sketched(box, each(was, now, now + was, now.first_items(3) + was))
  lines = list(Plans.new(on_screen, in_force))
  for site in on_screen.sites() + in_force.sites() {
    is_in_both = on_screen.sites().has(site) and in_force.sites().has(site)
    expect lines.any(line => line.starts_with("{site.name}: ")) == not is_in_both
  }

  expect lines.is_empty() == (on_screen == in_force)
}
