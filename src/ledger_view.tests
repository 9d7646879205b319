import ./helpers { clinic, plan_of }
import ./samples { troubled }
import ./screen { end, escape, open, spaced }

test "the ledger has each week's figures, and says what went wrong" {
  var shown = open(troubled())
  shown.press("\r")
  expect shown.shows("1 0 120 40 0 80 8 3 boxes over") and shown.shows("3 80 0 80 0 0 0")
  shown.press(escape)
  shown.press("n\r")
  expect shown.shows("1 20 0 20 0 0 0 3 boxes not sent")
  shown.press(escape)
  shown.press("n\r{end}")
  expect shown.shows("52 0 0 0 0 0 0 10 doses short")
}

test "a window that is too narrow for the chart still says which weeks go wrong" {
  var shown = open(plan_of(100, [clinic("Gahini", none, demand: 10_000, space: 399)]))
  shown.resize(50, 24)
  expect shown.shows("Enter lists the weeks.")
  shown.press("\r")
  expect shown.shows("400 1 box over")
}

test "a bad week is named in a window of any width, however large the figures" {
  demand = each(1, 999, 99_999, 9_999_999, 999_999_999)
  var shown = open(plan_of(1, [clinic("Gahini", none, demand: demand, space: 0)]))
  for columns in 40..=120 {
    shown.resize(columns, 24)
    shown.press("\r")

    // The trouble may wrap, and its next line has nothing else on it.
    words = spaced(shown.text.replace("│", " ").replace("┃", " "))
    expect words.contains(" {4 * demand} {(4 * demand).with_noun("box", "boxes")} over 2 ")
    shown.press(escape)
  }
}
