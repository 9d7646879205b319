// One site's ledger, with a row for each week.
import extra/term_ui as ui
import ./outlook { Outlook }
import ./plan { weeks_in_year }
import ./standing { boxes_kept }
import ./styles

const titles = ["Week", "Opening", "In", "Sent", "Given", "Closing", "Boxes"]

// Returns the row that is selected after any key or click.
pub fn show(shown: Outlook, at: Size, selected: Size) -> Size {
  var columns = titles.map(title => ui.TableColumn { title, width: :fit, align: :right })
  columns.push(ui.TableColumn { title: "Trouble" })
  ui.table_list("ledger", columns, weeks_in_year, selected, (row, column) => {
    week = row + 1
    if column < titles.size {
      return ui.label("{figures(shown, week, at)[column]}", align: :right)
    }

    style = if shown.standings[at].short_weeks.has(week) { styles.short } else { styles.overfull }
    ui.text(trouble(shown, week, at), style: style)
  })
}

// Stock is in doses, so that each row can be added up.
fn figures(shown: Outlook, week: Int, at: Size) -> [Int; 7] {
  entry = shown.year.entry(week, at)
  box = shown.year.plan.doses_per_box
  boxes = boxes_kept(shown.year, week, at)
  [week, entry.opening, entry.received * box, entry.sent * box, entry.given, entry.closing, boxes]
}

fn trouble(shown: Outlook, week: Int, at: Size) -> Text {
  entry = shown.year.entry(week, at)
  excess = boxes_kept(shown.year, week, at) - shown.year.plan.nodes[at].site.space
  var parts = List<Text>()
  if entry.unmet > 0 { parts.push("{entry.unmet.with_noun("dose", "doses")} short") }
  if entry.unfilled > 0 {
    parts.push("{entry.unfilled.with_noun("box", "boxes")} not sent")
  }

  if excess > 0 { parts.push("{excess.with_noun("box", "boxes")} over") }
  parts.join(", ")
}
