// The selected site's year: a bar for each week's stock, and a mark under each week that goes
// wrong.
import extra/term_ui as ui
import extra/tui { Frame }
import ./outlook { Outlook }
import ./plan { weeks_in_year }
import ./standing { boxes_kept }
import ./styles

const label_columns = 9
const rows_below_bars = 3
const too_narrow = "No room for the chart. Enter lists the weeks."
const eighths = [" ", "▁", "▂", "▃", "▄", "▅", "▆", "▇", "█"]

pub fn show(outlook: Outlook, at: Size) {
  ui.panel(outlook.replay.plan.nodes[at].site.name, height: :percent(42), padding: (1, 0), () => {
    ui.label(summary(outlook, at))
    ui.canvas((edit frame) => {
      // Part of a year would hide the trouble in the rest of it.
      week_columns = (frame.columns - label_columns) / weeks_in_year
      if week_columns < 1 { return frame.put(0, 0, too_narrow, styles.muted) }
      draw_bars(edit frame, outlook, at, week_columns)
      draw_marks(edit frame, outlook, at, week_columns)
    })
  })
}

fn summary(outlook: Outlook, at: Size) -> Text {
  peak = outlook.standings[at].peak.with_noun("box", "boxes")
  room = "Needs room for {peak}, has {outlook.replay.plan.nodes[at].site.space}."
  longest = outlook.journeys[at] else return room
  unit = if longest.weeks == 1 { "week" } else { "weeks" }
  "{room} A dose is up to {longest.text()} {unit} on the way."
}

fn draw_bars(edit frame: Frame, outlook: Outlook, at: Size, week_columns: Int) {
  rows = frame.rows - rows_below_bars
  if rows < 1 { return }

  space = outlook.replay.plan.nodes[at].site.space
  top = max(max(outlook.standings[at].peak, space), 1)
  put_if_whole(edit frame, 0, label_columns, 0, "{top} ".pad_start(label_columns))
  if rows > 1 {
    frame.put(0, rows - 1, "boxes".pad_start(label_columns - 1), styles.muted)
  }

  // The bars are drawn over this line, which is in the row where the refrigerator is full.
  full_row = rows - max((space * rows).ceil_div(top), 1)
  frame.put(label_columns, full_row, "┄".repeat(weeks_in_year * week_columns), styles.muted)
  line_end = column_of(weeks_in_year + 1, week_columns)
  put_if_whole(edit frame, line_end, frame.columns, full_row, " space {space}")

  for week in 1..=weeks_in_year {
    boxes = boxes_kept(outlook.replay, week, at)
    height = (boxes * rows * 8).ceil_div(top)
    style = if boxes > space { styles.overfull } else { styles.stock }
    for row in 0..height.ceil_div(8) {
      bar = eighths[min(height - row * 8, 8)].repeat(week_columns)
      frame.put(column_of(week, week_columns), rows - 1 - row, bar, style)
    }
  }
}

// A figure that was cut short would read as a smaller one. The summary has them in any case.
fn put_if_whole(edit frame: Frame, start: Int, end: Int, row: Int, label: Str) {
  if start + label.size <= end { frame.put(start, row, label, styles.muted) }
}

fn draw_marks(edit frame: Frame, outlook: Outlook, at: Size, week_columns: Int) {
  first_row = max(frame.rows - rows_below_bars, 0)
  for row, title in ["overfull", "short", "week"] {
    frame.put(0, first_row + row, title.pad_start(label_columns - 1), styles.muted)
  }

  standing = outlook.standings[at]
  for week in 1..=weeks_in_year {
    column = column_of(week, week_columns)
    mark(edit frame, column, first_row, standing.overfull_weeks.has(week), "O", styles.overfull)
    mark(edit frame, column, first_row + 1, standing.short_weeks.has(week), "S", styles.short)
    if week % 4 == 1 { frame.put(column, first_row + 2, "{week}", styles.muted) }
  }
}

fn mark(edit frame: Frame, column: Int, row: Int, is_bad: Bool, letter: Str, style: tui.Style) {
  if is_bad {
    frame.put(column, row, letter, style)
  } else {
    frame.put(column, row, "·", styles.muted)
  }
}

fn column_of(week: Int, week_columns: Int) -> Int { label_columns + (week - 1) * week_columns }
