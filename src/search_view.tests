import ./helpers { clinic, plan_of, store }
import ./plan { Site }
import ./plans { Plans }
import ./replay { Replay }
import ./samples { Sketch, sketched, store_and_clinic, three_clinics, troubled, two_districts }
import ./screen { Screen, down, escape, open, open_both, right, spaced }

// Reads the dialog as a planner would, scrolling to its end, and returns each site's new week.
fn Screen.read_shifts(edit self) -> Map<Text, Int> {
  var weeks = Map<Text, Int>()
  for _ in 0..@state.plan().nodes.size {
    for site in @state.plan().sites() {
      for week in 1..=site.interval {
        row = "[x] {site.name} every {site.interval} weeks from week {week}, not {site.first_week}"
        if spaced(@text.replace("┃", " ")).contains("│ {row} │") { weeks[site.name] = week }
      }
    }

    @press(down)
  }

  weeks
}

// Presses Enter, which has to make the listed shifts and no others, with the promised results.
// Returns how many were listed.
fn Screen.accept_as_listed(edit self) -> Size {
  before = copy @state.plan()
  weeks = @read_shifts()
  dialog = copy @text
  sites = before.sites()
    .map(site => Site { ..site, first_week: weeks.get(site.name) else site.first_week })
  by_hand = plan_of(before.doses_per_box, sites)

  @press("\r")
  expect @state.plan() == by_hand
  expect @shows("Made {weeks.size.with_noun("shift", "shifts")}.")

  was = Standing.of(Replay.of(before), @state.selected)
  now = Standing.of(Replay.of(by_hand), @state.selected)
  expect now.peak < was.peak and dialog.contains("Relieve {@state.site().name} ")
  expect dialog.contains("Peak {was.peak}→{now.peak} boxes, with space for {@state.site().space}.")
  expect dialog.contains("Overfull weeks {was.overfull_weeks.size}→{now.overfull_weeks.size}.")
  weeks.size
}

test "s finds an overfull store, and Enter makes the shifts that it lists" {
  var shown = open(troubled())
  shown.press("{down}{down}{down}")
  shown.ask()
  expect shown.shows("Peak 8→0 boxes, with space for 5.")
  expect shown.shows("Kabare every 4 weeks from week 1, not 3")
  expect shown.state.plan() == troubled()

  shown.press("\r")
  expect shown.shows("Made 1 shift. Peaks: East 8→0") and shown.shows("0 overfull 2 short")
  shown.press("u")
  expect shown.state.plan() == troubled()
}

test "a suggestion says that its changeover is safe" {
  // Gahini's last delivery lasts five weeks, and a shift to East's week would make it wait six.
  var shown = open(plan_of(100, [
    store("East", first_week: 4, reserve: 600, space: 10),
    clinic("Gahini", "East", demand: 200, first_week: 2, reserve: 200),
  ]))
  shown.ask()
  expect shown.shows("Peak 14→6 boxes,") and not shown.shows("Gahini every 4 weeks from week 4,")
  expect shown.shows("Made together in week 1, these shifts cause no shortage for ten")
  expect shown.shows("years, changeover included.") and not shown.text.contains("isn't checked")
}

test "a search can be stopped, and its suggestion declined" {
  var shown = open(troubled())
  shown.press("s")
  if each(true, false) { shown.finish_search() }
  shown.press(escape)
  expect shown.state.mode is :tree and shown.state.plan() == troubled()
}

test "it says so if no shift helps, and then Enter does nothing" {
  tree = plan_of(10, [store("East", reserve: 50, space: 1), clinic("Gahini", "East")])
  var shown = open(tree)
  shown.ask()
  shown.press("\r")
  expect shown.text.contains("No shift was found") and shown.state.plan() == tree
}

test "it says so if no store is overfull" {
  var shown = open(two_districts())
  shown.press("s")
  expect shown.shows("No store is overfull.")
}

test "Space ends a search early, and keeps what it has found" {
  var shown = open(plan_of(10, [
    store("East", space: 0),
    clinic("Gahini", "East", first_week: 2),
    clinic("Kabare", "East", demand: 20, first_week: 3),
  ]))
  shown.press("s")
  shown.session.advance(1ms)
  shown.press("")
  expect shown.shows("The lowest peak so far is 4.")
  shown.press(" \r")
  expect shown.shows("Made 1 shift. Peaks: East 12→4")
}

test "a search that is stopped at once has found no shift, and the next one starts afresh" {
  var shown = open(three_clinics())
  shown.press("s ")
  expect shown.shows("No shift was found")
  shown.press(escape)
  shown.ask()
  expect shown.shows("Peak 36→12 boxes, with space for 13.") and shown.read_shifts().size == 3
}

test "the Space that ends a search unticks nothing, and the next one does" {
  var shown = open(plan_of(10, [
    store("East", space: 0),
    clinic("Gahini", "East", first_week: 2),
    clinic("Kabare", "East", demand: 20, first_week: 3),
  ]))
  shown.press("s")
  shown.session.advance(1ms)
  shown.press("")
  shown.press(" ")
  expect shown.shows("[x] Kabare") and shown.shows("Peak 12→4 boxes,")
  shown.press(" ")
  expect shown.shows("[ ] Kabare") and shown.shows("Peak 12→12 boxes,")
}

test "every shift is listed, even if the list has to scroll" {
  count = each(2, 10, 11, 25)
  clinics = List.filled_by(count, n => clinic("c{n}", "East", first_week: 2 + n % 3))
  var shown = open(plan_of(10, clinics + [store("East", space: 0)]))
  shown.ask()
  expect shown.accept_as_listed() == count
}

test "the list cuts long names, however wide the window" {
  var shown = open(plan_of(100, [
    store("Store", reserve: 1200, space: 13),
    clinic(
      "Centre de Santé de Nyarugenge Secteur 1",
      "Store",
      demand: 300,
      first_week: 3,
      reserve: 300,
      space: 20,
    ),
    clinic(
      "Centre de Santé de Nyarugenge Secteur 2",
      "Store",
      demand: 300,
      first_week: 3,
      reserve: 300,
      space: 20,
    ),
  ]))
  shown.resize(each(80, 160), 24)
  shown.ask()
  row = "[x] Centre de Santé de Nyarugenge… every 4 weeks from week 1, not 3"
  expect shown.text.lines().count(line => spaced(line).contains(row)) == 2
}

test "Enter makes just what the dialog lists, in any plan" (box: u8, sketches: List<Sketch>) {
  tree = sketched(box, sketches)
  var shown = open(tree)
  shown.ask()
  if shown.text.contains("make these shifts") {
    expect shown.accept_as_listed() > 0
  } else {
    shown.press("\r")
    expect shown.state.plan() == tree
  }
}

test "the plan can't be changed under a search, and Enter waits for its list" {
  var shown = open(troubled())
  shown.press("{down}+")
  before = copy shown.state.plan()
  shown.press("s\r")
  if each(true, false) { shown.finish_search() }
  shown.press(each("+", "-", right, "u", "x", "m"))
  expect shown.state.mode is :searching(_) and shown.state.plan() == before
}

test "neither the plan nor the year shown can be changed under a list of shifts" {
  var shown = open(troubled())
  shown.press("{down}{down}{right}")
  before = copy shown.state.plan()
  shown.ask()
  shown.press(each("+", "-", right, "u", "x", "m", "f"))
  expect shown.state.mode is :ticking(_, _) and shown.state.plan() == before
  expect shown.state.year is :settled
}

test "s relieves the selected store if it's overfull, and never a clinic" {
  (steps, name) = each((0, "East"), (1, "West"), (2, "West"))
  var shown = open(plan_of(10, [
    store("East", reserve: 10, space: 0),
    clinic("Gahini", "East", space: 0),
    store("West", reserve: 10, space: 0),
  ]))
  shown.press("{down.repeat(steps)}s")
  expect shown.shows("Relieve {name}")
}

test "s switches to the settled year and judges crowding there, unless no site is in force" {
  var shown = open(troubled())
  shown.press("f")
  shown.ask()
  expect shown.shows("Relieve East") and shown.shows("Showing the settled year")

  // Store is overfull only while it holds the reserve that it used to have.
  smaller = Site { ..store_and_clinic().nodes[0].site, first_week: 2, reserve: 0, space: 3 }
  shown = open_both(Plans.new(store_and_clinic().with_site(0, smaller), store_and_clinic()))
  shown.press("fs")
  expect shown.shows("No store is overfull.") and shown.shows("First year: 1 overfull, 0 short")

  shown = open_both(Plans.new(troubled(), plan_of(10, [])))
  shown.press("fs")
  expect shown.text.contains("press p first") and shown.shows("Showing the first year")
}
