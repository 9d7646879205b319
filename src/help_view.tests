import ./samples { two_districts }
import ./screen { escape, open }

test "? explains the keys and the columns, on one screen" {
  var shown = open(two_districts())
  shown.press("?")
  expect shown.shows("m Move it to another supplier") and shown.shows("Age The most weeks")
  expect shown.shows("f Show the settled year, or") and shown.shows("p List the changes from")
  expect shown.shows("escape close")
  shown.press(escape)
  expect shown.state.mode is :tree
}
