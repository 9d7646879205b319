import ./helpers { two_districts }

test "the tree is indented by level" {
  var state = App.new(two_districts()), session = ui.Session.new((80, 24))
  frame = session.render((edit provider) => with ui.View = edit provider { show(edit state) })
  expect frame.text().contains("\n  East") and frame.text().contains("\n    Gahini")
}
