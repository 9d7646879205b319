// One site's ledger, with a row for each week.
import extra/term_ui as ui
import ./app { App }
import ./outlook { Outlook }
import ./plan { weeks_in_year }
import ./standing { boxes_kept }
import ./styles

const titles = ["Week", "Opening", "In", "Sent", "Given", "Closing", "Boxes"]

// The trouble wraps, but it needs about this many columns, with the scroll bar's.
const min_trouble_width = 14

// This dialog covers the heading, so its title names the year.
pub fn dialog(edit state: App, row: Size) {
  title = "{state.year.title} at {state.site().name}: doses week by week"
  ui.dialog("ledger", title, width: :fill, height: :fill, () => {
    state.mode = :ledger(weeks_table(state.outlook(), state.selected, row))
    if ui.is_pressed(:escape, help: "close") { state.close_dialog() }
    ui.key_help()
  })
}

// Returns the row that is selected after any key or click.
fn weeks_table(outlook: Outlook, at: Size, selected: Size) -> Size {
  var chosen = selected
  ui.with_size((width, _) => {
    kept = figures_that_fit(outlook, at, width)
    var columns =
      kept.map(figure => ui.TableColumn { title: titles[figure], width: :fit, align: :right })
    columns.push(ui.TableColumn { title: "Trouble" })
    chosen = ui.table_list("ledger", columns, weeks_in_year, selected, (row, column) => {
      week = row + 1
      if column < kept.size {
        return ui.label("{figures(outlook, week, at)[kept[column]]}", align: :right)
      }

      style = if outlook.standings[at].short_weeks.has(week) {
        styles.short
      } else {
        styles.overfull
      }

      ui.text(trouble(outlook, week, at), style: style)
    })
  })

  chosen
}

// Returns positions in `titles`. If the doses would squeeze out the trouble, they're left out.
fn figures_that_fit(outlook: Outlook, at: Size, width: Int) -> List<Int> {
  var widths = titles.map(title => title.size)
  for week in 1..=weeks_in_year {
    for column, figure in figures(outlook, week, at) {
      widths[column] = max(widths[column], "{figure}".size)
    }
  }

  if widths.sum() + titles.size + min_trouble_width > width { return [0, titles.size - 1] }
  List.filled_by(titles.size, column => column)
}

// Stock is in doses, so that each row can be added up.
fn figures(outlook: Outlook, week: Int, at: Size) -> [Int; 7] {
  entry = outlook.replay.entry(week, at)
  box = outlook.replay.plan.doses_per_box
  boxes = boxes_kept(outlook.replay, week, at)
  [week, entry.opening, entry.received * box, entry.sent * box, entry.given, entry.closing, boxes]
}

fn trouble(outlook: Outlook, week: Int, at: Size) -> Text {
  entry = outlook.replay.entry(week, at)
  excess = boxes_kept(outlook.replay, week, at) - outlook.replay.plan.nodes[at].site.space
  var parts = List<Text>()
  if entry.unmet > 0 { parts.push("{entry.unmet.with_noun("dose", "doses")} short") }
  if entry.unfilled > 0 {
    parts.push("{entry.unfilled.with_noun("box", "boxes")} not sent")
  }

  if excess > 0 { parts.push("{excess.with_noun("box", "boxes")} over") }
  parts.join(", ")
}
