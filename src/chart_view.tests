import ./helpers { clinic, plan_of, store }
import ./plans { Plans }
import ./samples { Sketch, sketched, troubled }
import ./screen { Screen, down, open, open_year }
import ./years { Year }

// Returns the weeks that have this letter, in the row of marks with this title.
fn marked_weeks(shown: Screen, title: Str, letter: Char, week_columns: Int = 1) -> List<Int> {
  line = shown.text.lines().first_where(line => line.starts_with("│ {title.pad_start(8)} "))
    else panic("there's no row of marks in {shown.text}")
  marks = line.char_list()
  List.filled_by(52, n => n + 1).filter(week => marks[11 + (week - 1) * week_columns] == letter)
}

test "the chart says what the selected site needs" {
  var shown = open(troubled())
  expect shown.shows("Needs room for 8 boxes, has 5. A dose is up to 2 weeks on the way.")
  expect marked_weeks(shown, "overfull", 'O').first_items(4) == [1, 2, 5, 6]
  shown.press(down)
  expect shown.shows("Needs room for 4 boxes, has 100. A dose is up to 3 weeks on the way.")
}

test "every short or overfull week of either year has its mark" (
  box: u8,
  sketches: List<Sketch>,
  in_force: List<Sketch>,
) {
  tree = sketched(box, sketches)
  year = each(Year.all)
  var shown = open_year(Plans.new(tree, sketched(box, in_force)), year)
  played = if year is :first {
    shown.state.years.first.replay
  } else {
    shown.state.years.settled.replay
  }

  for at, node in tree.nodes {
    var short = List<Int>(), overfull = List<Int>()
    for week in 1..=52 {
      entry = played.entry(week, at)
      if entry.unmet + entry.unfilled > 0 { short.push(week) }
      if entry.closing + entry.given > node.site.space * tree.doses_per_box { overfull.push(week) }
    }

    expect marked_weeks(shown, "short", 'S') == short
    expect marked_weeks(shown, "overfull", 'O') == overfull
    shown.press(down)
  }
}

test "at any width, the chart marks the whole year or says that it has no room" {
  // Gahini gets half of what it orders, so it's overfull in weeks 1 and 2, and short in 3 and 4.
  var shown = open(plan_of(10, [store("East", interval: 2), clinic("Gahini", "East", space: 0)]))
  shown.press(down)
  weeks = List.filled_by(52, n => n + 1)
  rows = each(12, 24, 50)
  for columns in 50..=180 {
    shown.resize(columns, rows)
    week_columns = (columns - 13) / 52
    expect shown.shows("No room for the chart.") == (week_columns == 0)
    if week_columns == 0 { continue }
    expect marked_weeks(shown, "overfull", 'O', week_columns) == weeks.filter(n => n % 4 is 1 | 2)
    expect marked_weeks(shown, "short", 'S', week_columns) == weeks.filter(n => n % 4 is 3 | 0)
  }
}

test "a bar is as tall as its week's stock, and the dotted line is at the space" {
  shown = open(plan_of(10, [clinic("Gahini", none, space: 3)]))
  expect shown.shows("│ 4 {"█ ".repeat(13)}│")
  expect shown.shows("│ {"██┄┄".repeat(13)} space 3 │")
  expect shown.shows("│ {"███ ".repeat(13)}│")
  expect shown.shows("│ boxes {"█".repeat(52)} │")
}

test "the line's label isn't cut to a smaller number" {
  var shown = open(plan_of(10, [clinic("Gahini", none, space: 420)]))
  shown.resize(126, 24)
  expect not shown.shows("space 42")
}

test "at any width, a figure beside the bars is whole or left out" {
  space = each(7, 420, 12_345_678, 987_654_321)
  var shown = open(plan_of(10, [clinic("Gahini", none, space: space)]))
  for columns in 65..=190 {
    shown.resize(columns, 24)

    // The top of the scale and the dotted line are both at the space, so they share a row.
    row = shown.text.lines().first_where(line => line.contains("┄")) else panic("there's no line")
    words = row.replace("┄", " ").replace("│", " ").words().list()
    expect words.all(word => word == "space" or word == "{space}")
    if columns == 82 { expect shown.shows("space {space}") }
  }
}

test "a bar has the warning color only in a week that is overfull" {
  // Gahini holds 4, 3, 2 and 1 boxes in turn, and three fit exactly.
  var shown = open(plan_of(10, [clinic("Gahini", none, space: 3)]))
  frame = shown.session.render((edit provider) => with ui.View = edit provider {
    show(shown.state.outlook(), 0)
  })

  bottom_row = frame.runs().first_where(
    runs => runs.any(run => run.text.contains("boxes")) and runs.any(run => run.text.contains("█"))
  ) else panic("there are no bars")
  bars = bottom_row.filter(run => run.text.contains("█"))
  expect bars.size == 26
  for at, run in bars {
    expect run.text == if at % 2 == 0 { "█" } else { "███" }
    expect run.style == if at % 2 == 0 { styles.overfull } else { styles.stock }
  }
}
