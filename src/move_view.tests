import ./samples { troubled, two_districts }
import ./screen { down, end, escape, open, up }

test "moving a clinic replays the year, and shows what changed at each store" {
  var shown = open(two_districts())
  shown.press("{down}{down}{down}m{down}\r")
  expect shown.state.site().name == "Kabare" and shown.state.site().supplier == "West"
  expect shown.shows("Moved. Peaks: East 8→0, West 0→8")
  expect shown.shows("East 10 4 1 0 0 -8 100") and shown.shows("West 30 4 1 0 8 +8 100")
}

test "a store isn't offered itself or its own branch as a supplier" {
  var shown = open(two_districts())
  expect shown.state.possible_suppliers() == [none]
  shown.press(down)
  expect shown.state.possible_suppliers() == [0, 4, none]
  shown.press("m{end}\r")
  expect shown.state.site().supplier is none and shown.state.plan().nodes[4].site.name == "Gahini"
}

test "each supplier is offered with its own peak and space" {
  var shown = open(troubled())
  shown.press("{down}m")
  expect shown.shows("East peak 8 of 5") and shown.shows("West peak 2 of 100")
}

test "a move that is canceled, or goes nowhere, changes nothing" {
  var shown = open(two_districts())
  shown.press("{down}{down}m" + each("{up}{escape}", "\r"))
  expect shown.state.mode is :tree and shown.state.plan() == two_districts()
  expect shown.state.history.is_empty()
}
