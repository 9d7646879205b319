import ./helpers { Sketch, sketched }
import ./screen { Screen, down, open, troubled }

// Returns the weeks that have this letter, in the row of marks with this title.
fn marked_weeks(shown: Screen, title: Str, letter: Char) -> List<Int> {
  line = shown.text.lines().first_where(line => line.starts_with("│ {title.pad_start(8)} "))
    else panic("there's no row of marks in {shown.text}")
  marks = line.char_list()
  List.filled_by(52, n => n + 1).filter(week => marks[10 + week] == letter)
}

test "the chart says what the selected site needs" {
  var shown = open(troubled())
  expect shown.shows("Needs room for 8 boxes, has 5. A dose is up to 2 weeks on the way.")
  expect marked_weeks(shown, "overfull", 'O').first_items(4) == [1, 2, 5, 6]
  shown.press(down)
  expect shown.shows("Needs room for 4 boxes, has 100. A dose is up to 3 weeks on the way.")
}

test "every short or overfull week has its mark" (box: u8, sketches: List<Sketch>) {
  tree = sketched(box, sketches)
  var shown = open(tree)
  for at, node in tree.nodes {
    var short = List<Int>(), overfull = List<Int>()
    for week in 1..=52 {
      entry = shown.state.outlook.year.entry(week, at)
      if entry.unmet + entry.unfilled > 0 { short.push(week) }
      if entry.closing + entry.given > node.site.space * tree.doses_per_box { overfull.push(week) }
    }

    expect marked_weeks(shown, "short", 'S') == short
    expect marked_weeks(shown, "overfull", 'O') == overfull
    shown.press(down)
  }
}
