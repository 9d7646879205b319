import ./helpers { clinic, finished_search, own_stock, plan_of, store }
import ./plan { Plan, Site, Weeks }
import ./samples { Sketch, sketched }
import ./standing { Standing }

test "the largest clinic is brought into its store's week, and no more is shifted than is needed" {
  search = finished_search(
    plan_of(10, [
      store("East", space: 5),
      clinic("Gahini", "East", first_week: 2),
      clinic("Kabare", "East", demand: 20, first_week: 3),
    ]),
    0,
  )
  expect search.lowers_peak() and search.shifts() == [Shift { at: 2, from: 3, to: 1 }]
}

test "a district takes its clinics along, if it has no room to wait for them" {
  search = finished_search(
    plan_of(10, [
      store("Central", space: 0),
      store("East", "Central", first_week: 2, space: 0),
      clinic("Gahini", "East", first_week: 2),
    ]),
    0,
  )
  expect search.shifts() == [Shift { at: 1, from: 2, to: 1 }, Shift { at: 2, from: 2, to: 1 }]
}

test "a shift that would make room is refused if it causes a shortage" {
  // East is topped up with four boxes every two weeks, which is enough for one clinic at a time.
  tree = plan_of(10, [
    store("East", interval: 2, space: 3),
    clinic("Gahini", "East"),
    clinic("Kabare", "East", first_week: 4),
  ])
  expect not is_safe(Replay.of(tree), Replay.of(tree.with_shift(2, 3, 1)), own_stock(tree))
  expect finished_search(tree, 0).shifts() == [Shift { at: 2, from: 4, to: 3 }]
}

// Returns the weeks of ten settled years in which a site is short.
fn short_weeks(tree: Plan, at: Size) -> List<Int> {
  decade = Replay.of(tree, 520)
  List.filled_by(520, n => n + 1).filter(week => {
    entry = decade.entry(week, at)
    entry.unmet + entry.unfilled > 0
  })
}

// East gets two deliveries a year, which its clinics' rhythms don't fit, so it's short at times.
fn out_of_step(gahini_interval: Weeks, gahini_week: Weeks, kabare_interval: Weeks) -> Plan {
  plan_of(10, [
    store("East", interval: 26, space: 0),
    clinic("Gahini", "East", interval: gahini_interval, first_week: gahini_week),
    clinic("Kabare", "East", interval: kabare_interval),
  ])
}

test "a search doesn't pass a short store's shortage on to the clinic that is spared" {
  // Gahini is spared in the first plan, and Kabare in the second. In both, any shift would cause
  // a new shortage within 52 weeks.
  (tree, spared) = each((out_of_step(3, 1, 12), 1), (out_of_step(13, 13, 12), 2))
  expect short_weeks(tree, 0) != [] and short_weeks(tree, spared) == []
  expect short_weeks(finished_search(tree, 0).best.plan, spared) == []
}

test "a shift is refused if its shortage only comes after the year on the screen" {
  // East would be less crowded a week later, but then Kabare would run out in the third year.
  tree = out_of_step(6, 2, 4)
  tempting = tree.with_shift(0, 1, 1)
  expect Crowding.of(Replay.of(tempting), 0) < Crowding.of(Replay.of(tree), 0)
  expect short_weeks(tree, 2) == [] and short_weeks(tempting, 2).first() == 105
  expect short_weeks(finished_search(tree, 0).best.plan, 2) == []
}

test "a shift is refused if its shortage comes later, as leftovers in opened boxes build up" {
  // The delivery weeks repeat every four weeks, but the orders don't. East would fit if it had its
  // clinics' week, but then it would be short in the second year.
  tree = plan_of(100, [
    store("East", first_week: 2, space: 12),
    clinic("Gahini", "East", demand: 184, interval: 2, reserve: 184),
    clinic("Kabare", "East", demand: 276, reserve: 276),
  ])
  tempting = tree.with_shift(0, 1, -1)
  expect not Standing.of(Replay.of(tempting), 0).is_overfull()
  expect short_weeks(tempting, 0).first() == 71

  best = finished_search(tree, 0).best.plan
  for at in 0..tree.nodes.size {
    expect short_weeks(tree, at) == [] and short_weeks(best, at) == []
  }
}

test "a district isn't shifted if rounding to boxes would make it more overfull" {
  (space, can_help) = each((160, false), (400, true))
  var sites: List<Site> = [
    store("Central", reserve: 30_000, space: 0),
    store("East", "Central", first_week: 2, reserve: 6_000, space: space),
  ]
  for n in 0..40 {
    sites.push(clinic("c{n}", "East", demand: 50 + 5 * n, first_week: n % 4 + 1, reserve: 200))
  }

  tree = plan_of(100, sites)
  shifted = tree.with_shift(1, 42, 3)
  expect is_safe(Replay.of(tree), Replay.of(shifted), own_stock(shifted)) == can_help

  // That leaves out the changeover, in which the clinics of week 1 would run out waiting for
  // week 4.
  expect not is_safe(Replay.of(tree), Replay.of(shifted), own_stock(tree))
}

test "a clinic isn't shifted if that adds to its excess over the year, though not to its peak" {
  // From week 5 Gahini has four deliveries in the year, and from week 1 it has five.
  (space, can_help) = each((11, false), (12, true))
  tree = plan_of(10, [
    store("East", interval: 12, space: 0),
    clinic("Gahini", "East", interval: 12, first_week: 5, space: space),
  ])
  expect is_safe(Replay.of(tree), Replay.of(tree.with_shift(1, 2, -4)), own_stock(tree)) == can_help
  expect finished_search(tree, 0).shifts().any(shift => shift.at == 1 and shift.to == 1) == can_help
}

test "a store that is too small for its reserve can't be helped" {
  tree = plan_of(10, [store("East", reserve: 50, space: 1), clinic("Gahini", "East")])
  expect not finished_search(tree, 0).lowers_peak()
}

test "pushing an overfull week into next year isn't relief" {
  tree = plan_of(10, [store("East", demand: 10, interval: 12, space: 11)])
  expect not finished_search(tree, 0).lowers_peak()
}

test "a search changes only delivery weeks, and harms no site" (box: u8, sketches: List<Sketch>) {
  tree = sketched(box, sketches)
  before = Replay.of(tree)
  for crowded, node in tree.nodes {
    if node.site.kind is :clinic { continue }
    search = finished_search(tree, crowded)
    expect search.shifts().all(shift => crowded <= shift.at < tree.branch_end(crowded))

    // The shifts are made by hand, as they're listed, and the year is played again.
    var sites = tree.sites()
    for shift in search.shifts() { sites[shift.at].first_week = shift.to }
    after = Replay.of(plan_of(tree.doses_per_box, sites))
    expect after.plan == search.best.plan
    for at, site in sites {
      was = Standing.of(before, at)
      now = Standing.of(after, at)
      expect now.short_weeks.all(week => was.short_weeks.has(week))
      expect now.peak <= max(was.peak, site.space)
      if at == crowded {
        expect search.lowers_peak() == (was.is_overfull() and now.peak < was.peak)
      }
    }
  }
}

test "a store is shifted to its clinic's week, if the clinic can't come to the store's" {
  search = finished_search(
    plan_of(10, [
      store("East", interval: 12, space: 0),
      clinic("Gahini", "East", interval: 12, first_week: 5, space: 11),
    ]),
    0,
  )
  expect search.shifts().any(shift => shift.at == 0) and Standing.of(search.best.value, 0).peak == 0
}

test "a search goes on until no single shift would help" (box: u8, sketches: List<Sketch>) {
  tree = sketched(box, sketches)
  if tree.nodes.is_empty() { return }
  search = finished_search(tree, 0)
  for at, node in tree.nodes {
    if at != 0 and node.supplier != 0 { continue }
    for weeks in 1..node.site.interval {
      trial = Replay.of(search.best.plan.with_shift(at, at + 1, weeks))
      expect Crowding.of(trial, 0) >= Crowding.of(search.best.value, 0)
        or not is_safe(search.before.value, trial, own_stock(tree))
    }
  }
}
