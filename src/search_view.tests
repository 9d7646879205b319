import ./helpers { clinic, plan_of, store, two_districts }
import ./plan { Site }
import ./screen { Screen, down, escape, open, troubled }

fn Screen.finish_search(edit self) {
  while @text.contains("Trying delivery weeks") {
    @session.advance(1ms)
    @press("")
  }
}

test "s finds an overfull store, and Enter makes the shifts that it lists" {
  var shown = open(troubled())
  shown.press("{down}{down}{down}s")
  shown.finish_search()
  expect shown.shows("Peak 8→0 boxes, with space for 5.")
  expect shown.shows("Kabare every 4 weeks from week 1, not 3")
  expect shown.state.plan() == troubled()

  shown.press("\r")
  expect shown.shows("Made 1 shift. Peaks: East 8→0") and shown.shows("0 overfull 2 short")
  shown.press("u")
  expect shown.state.plan() == troubled()
}

test "a search can be stopped, and its suggestion declined" {
  var shown = open(troubled())
  shown.press("s")
  if each(true, false) { shown.finish_search() }
  shown.press(escape)
  expect shown.state.mode is :tree and shown.state.plan() == troubled()
}

test "it says so if no shift helps, and then Enter does nothing" {
  tree = plan_of([Site { ..store("East", space: 1), reserve: 50 }, clinic("Gahini", "East")])
  var shown = open(tree)
  shown.press("s")
  shown.finish_search()
  shown.press("\r")
  expect shown.text.contains("No shift was found") and shown.state.plan() == tree
}

test "it says so if no store is overfull" {
  var shown = open(two_districts())
  shown.press("s")
  expect shown.shows("No store is overfull.")
}

test "Space ends a search early, and keeps what it has found" {
  var shown = open(plan_of([
    store("East", space: 0),
    clinic("Gahini", "East", first_week: 2),
    clinic("Kabare", "East", demand: 20, first_week: 3),
  ]))
  shown.press("s")
  shown.session.advance(1ms)
  shown.press("")
  expect shown.shows("The lowest peak so far is 4.")
  shown.press(" \r")
  expect shown.shows("Made 1 shift. Peaks: East 12→4")
}
