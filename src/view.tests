import io
import system { FsError }
import ./differences
import ./helpers { clinic, plan_of, store }
import ./plan { Plan }
import ./samples { troubled, two_districts }
import ./screen { down, end, escape, left, open, right, up }

test "the tree is drawn with its branches, and a total for each level" {
  shown = open(two_districts())
  expect shown.text.lines()[3..9].map(line => line.cut_text("   ").0.trim_end()).first_items(5)
    == ["Central", "├ East", "│ ├ Gahini", "│ └ Kabare", "└ West"]
  expect shown.shows("Kabare 20 4 3 0 8 100 - - 5")
  expect shown.shows("Peak/space by level 1: 0/100 2: 8/200 3: 16/300")
  expect shown.shows("0 overfull 0 short")
}

test "each site's overfull and short weeks are counted" {
  shown = open(troubled())
  expect shown.shows("1 overfull 2 short")
  expect shown.shows("East 30 4 1 0 8 5 26w - 2")
  expect shown.shows("West 10 2 1 0 2 100 - 13w 2")
}

test "n goes round the sites that have trouble" {
  var shown = open(troubled())
  for expected in [3, 4, 0] {
    shown.press("n")
    expect shown.state.selected == expected
  }
}

test "an empty plan can be shown" {
  var shown = open(Plan.empty())
  shown.press("n{down}")
  expect shown.shows("0 overfull 0 short")
}

test "moving a clinic replays the year, and shows what changed at each store" {
  var shown = open(two_districts())
  shown.press("{down}{down}{down}m{down}\r")
  expect shown.state.site().name == "Kabare" and shown.state.site().supplier == "West"
  expect shown.shows("Moved. Peaks: East 8→0, West 0→8")
  expect shown.shows("East 10 4 1 0 0 -8 100") and shown.shows("West 30 4 1 0 8 +8 100")
}

test "a store isn't offered itself or its own branch as a supplier" {
  var shown = open(two_districts())
  expect shown.state.possible_suppliers() == [none]
  shown.press(down)
  expect shown.state.possible_suppliers() == [0, 4, none]
  shown.press("m{end}\r")
  expect shown.state.site().supplier is none and shown.state.plan().nodes[4].site.name == "Gahini"
}

test "each supplier is offered with its own peak and space" {
  var shown = open(troubled())
  shown.press("{down}m")
  expect shown.shows("East peak 8 of 5") and shown.shows("West peak 2 of 100")
}

test "a move that is canceled, or goes nowhere, changes nothing" {
  var shown = open(two_districts())
  shown.press("{down}{down}m" + each("{up}{escape}", "\r"))
  expect shown.state.mode is :tree and shown.state.plan() == two_districts()
  expect shown.state.history.is_empty()
}

test "single keys change a site's rhythm" {
  var shown = open(two_districts())
  shown.press("{down}{down}++{left}")
  expect shown.state.site().interval == 6 and shown.state.site().first_week == 6
  shown.press("{right}------")
  expect shown.state.site().interval == 1 and shown.shows("An interval is from 1 to 52 weeks.")
}

test "- moves the first week to 1 if it's outside the new interval, and + doesn't move it back" {
  var shown =
    open(plan_of(100, [clinic("A", none, demand: 100, first_week: 4, reserve: 100, space: 99)]))
  shown.press("-")
  expect shown.shows("Every 3 weeks.") and shown.shows("A 100 3 1 100 4 -1 99")
  shown.press("+")
  expect shown.shows("A 100 4 1 100 5 +1 99")
  shown.press("p")
  expect shown.shows("A: first week 4 → 1") and differences.list(shown.state.plans()).size == 1
}

test "undo goes back through every change" {
  var shown = open(two_districts())
  shown.press("{down}{down}+{right}m{down}\ruuu")
  expect shown.state.plan() == two_districts() and shown.state.site().name == "Gahini"
  shown.press("u")
  expect shown.shows("There is nothing to undo.")
}

test "? explains the keys and the columns, on one screen" {
  var shown = open(two_districts())
  shown.press("?")
  expect shown.shows("m Move it to another supplier") and shown.shows("Age The most weeks")
  expect shown.shows("f Show the settled year, or") and shown.shows("p List the changes from")
  expect shown.shows("escape close")
  shown.press(escape)
  expect shown.state.mode is :tree
}

test "any keys, on a screen of any size, can all be undone" (
  choices: List<u8>,
  columns: u8,
  rows: u8,
) {
  var shown = open(troubled())
  shown.resize(columns, rows % 50)
  for choice in choices.first_items(40) {
    events = shown.session.active_events()
    if events.is_empty() { break }
    shown.session.send_event(events[choice % events.size])
    shown.session.advance(1ms)
    shown.press("")
  }

  while not shown.state.history.is_empty() { shown.state.undo() }
  expect shown.state.plan() == troubled() and not shown.state.plans().differ()
}

test "a narrow window keeps the names and the trouble, and doesn't chart part of a year" {
  var shown = open(troubled())
  shown.resize(60, 24)
  expect shown.shows("Murunda 4 1 2 100 - 26w 3") and shown.shows("No room for the chart.")
}

test "a very deep tree leaves room for the table" {
  sites = List.filled_by(200, n => store("s{n}", if n == 0 { none } else { "s{n - 1}" }))
  expect open(plan_of(10, sites)).shows("s3 0 4 1")
}

test "every reason for a failed save is whole, as the window is resized" (name: Text) {
  var shown = open(troubled())
  for reason in FsError.all {
    shown.state.report_not_saved(io.Error { path: "{name}/".repeat(120), reason })
    for columns in [120, 10, 80] {
      shown.resize(columns, 24)
      if columns >= 80 {
        expect shown.text.contains("Not saved: \"…") and shown.text.contains("/\": {reason}")
      }
    }
  }
}
