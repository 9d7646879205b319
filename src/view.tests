import ./helpers { two_districts }
import ./plan { Plan }
import ./screen { down, open, troubled }

test "the tree is drawn with its branches, and a total for each level" {
  shown = open(two_districts())
  expect shown.text.lines()[2..8].map(line => line.cut_text("   ").0.trim_end()).first_items(5)
    == ["Central", "├ East", "│ ├ Gahini", "│ └ Kabare", "└ West"]
  expect shown.shows("Kabare 20 4 3 0 8 100 - - 5")
  expect shown.shows("Peak/space by level 1: 0/100 2: 8/200 3: 16/300")
  expect shown.shows("0 overfull 0 short")
}

test "each site's overfull and short weeks are counted" {
  shown = open(troubled())
  expect shown.shows("1 overfull 2 short")
  expect shown.shows("East 30 4 1 0 8 5 26w - 2")
  expect shown.shows("West 10 2 1 0 2 100 - 13w 2")
}

test "n goes round the sites that have trouble" {
  var shown = open(troubled())
  for expected in [3, 4, 0] {
    shown.press("n")
    expect shown.state.selected == expected
  }
}

test "an empty plan can be shown" {
  var shown = open(Plan.empty())
  shown.press("n{down}")
  expect shown.shows("0 overfull 0 short")
}
