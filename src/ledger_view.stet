// One site's ledger, with a row for each week.
import extra/term_ui as ui
import ./app { App }
import ./outlook { Outlook }
import ./plan { weeks_in_year }
import ./standing { boxes_kept }
import ./styles

// The columns before the trouble.
table Column | title: Str | is_essential: Bool {
  week       | "Week"     | true
  opening    | "Opening"  | false
  received   | "In"       | false
  sent       | "Sent"     | false
  given      | "Given"    | false
  closing    | "Closing"  | false
  boxes      | "Boxes"    | true
}

// The trouble wraps, but it needs about this many columns, with the scroll bar's.
const min_trouble_width = 14

// This dialog covers the heading, so its title names the year.
pub fn dialog(edit state: App, row: Size) {
  title = "{state.year.title} at {state.site().name}: doses week by week"
  ui.dialog("ledger", title, width: :fill, height: :fill, () => {
    state.mode = :ledger(weeks_table(state.outlook(), state.selected, row))
    if ui.is_pressed(:escape, help: "close") { state.close_dialog() }
    ui.key_help()
  })
}

// Returns the row that is selected after any key or click.
fn weeks_table(outlook: Outlook, at: Size, selected: Size) -> Size {
  var chosen = selected
  ui.with_size((width, _) => {
    columns = columns_that_fit(outlook, at, width)
    var headings =
      columns.map(column => ui.TableColumn { title: column.title, width: :fit, align: :right })
    headings.push(ui.TableColumn { title: "Trouble" })
    chosen = ui.table_list("ledger", headings, weeks_in_year, selected, (row, column) => {
      week = row + 1
      if column < columns.size {
        return ui.label("{figure(outlook, week, at, columns[column])}", align: :right)
      }

      is_short = outlook.standings[at].short_weeks.has(week)
      ui.text(
        trouble(outlook, week, at),
        style: if is_short { styles.short } else { styles.overfull },
      )
    })
  })

  chosen
}

// If the doses would squeeze out the trouble, they're left out.
fn columns_that_fit(outlook: Outlook, at: Size, width: Int) -> List<Column> {
  // Each column has a gap after it.
  needed = Column.all.sum(column => width_of(outlook, at, column) + 1) + min_trouble_width
  Column.all.filter(column => column.is_essential or needed <= width)
}

fn width_of(outlook: Outlook, at: Size, column: Column) -> Size {
  var width = column.title.size
  for week in 1..=weeks_in_year {
    width = max(width, "{figure(outlook, week, at, column)}".size)
  }

  width
}

// Stock is in doses, so that each row can be added up.
fn figure(outlook: Outlook, week: Int, at: Size, column: Column) -> Int {
  entry = outlook.replay.entry(week, at)
  box = outlook.replay.plan.doses_per_box
  match column {
    :week => week
    :opening => entry.opening
    :received => entry.received * box
    :sent => entry.sent * box
    :given => entry.given
    :closing => entry.closing
    :boxes => boxes_kept(outlook.replay, week, at)
  }
}

fn trouble(outlook: Outlook, week: Int, at: Size) -> Text {
  entry = outlook.replay.entry(week, at)
  excess = boxes_kept(outlook.replay, week, at) - outlook.replay.plan.nodes[at].site.space
  var parts = List<Text>()
  if entry.unmet > 0 { parts.push("{entry.unmet.with_noun("dose", "doses")} short") }
  if entry.unfilled > 0 {
    parts.push("{entry.unfilled.with_noun("box", "boxes")} not sent")
  }

  if excess > 0 { parts.push("{excess.with_noun("box", "boxes")} over") }
  parts.join(", ")
}
