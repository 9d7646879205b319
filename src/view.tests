import ./helpers { plan_of, store }
import ./plan { Plan }
import ./samples { troubled, two_districts }
import ./screen { down, open }

test "the tree is drawn with its branches, and a total for each level" {
  shown = open(two_districts())
  expect shown.text.lines()[3..9].map(line => line.cut_text("   ").0.trim_end()).first_items(5)
    == ["Central", "├ East", "│ ├ Gahini", "│ └ Kabare", "└ West"]
  expect shown.shows("Kabare 20 4 3 0 8 100 - - 5")
  expect shown.shows("Peak/space by level 1: 0/100 2: 8/200 3: 16/300")
  expect shown.shows("0 overfull 0 short")
}

test "each site's overfull and short weeks are counted" {
  shown = open(troubled())
  expect shown.shows("1 overfull 2 short")
  expect shown.shows("East 30 4 1 0 8 5 26w - 2")
  expect shown.shows("West 10 2 1 0 2 100 - 13w 2")
}

test "an empty plan can be shown" {
  var shown = open(Plan.empty())
  shown.press("n{down}")
  expect shown.shows("0 overfull 0 short")
}

test "any keys, on a screen of any size, can all be undone" (
  choices: List<u8>,
  columns: u8,
  rows: u8,
) {
  var shown = open(troubled())
  shown.resize(columns, rows % 50)
  for choice in choices.first_items(40) {
    events = shown.session.active_events()
    if events.is_empty() { break }
    shown.session.send_event(events[choice % events.size])
    shown.session.advance(1ms)
    shown.press("")
  }

  while not shown.state.history.is_empty() { shown.state.undo() }
  expect shown.state.plan() == troubled() and not shown.state.plans().differ()
}

test "a narrow window keeps the names and the trouble, and doesn't chart part of a year" {
  var shown = open(troubled())
  shown.resize(60, 24)
  expect shown.shows("Murunda 4 1 2 100 - 26w 3") and shown.shows("No room for the chart.")
}

test "a very deep tree leaves room for the table" {
  sites = List.filled_by(200, n => store("s{n}", if n == 0 { none } else { "s{n - 1}" }))
  expect open(plan_of(10, sites)).shows("s3 0 4 1")
}
