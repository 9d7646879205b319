// The table of sites, with a row for each in tree order.
import extra/term_ui as ui
import extra/tui { Run }
import ./app { App }
import ./plan { Node }
import ./styles

table Column | title: Str | is_essential: Bool {
  site       | "Site"     | true
  demand     | "Demand"   | false
  interval   | "Every"    | true
  first_week | "From"     | true
  reserve    | "Reserve"  | false
  peak       | "Peak"     | true
  change     | "+/-"      | true
  space      | "Space"    | true
  overfull   | "Over"     | true
  short      | "Short"    | true
  journey    | "Age"      | true
}

// A narrower table has only the essential columns, to leave room for the names.
const full_width = 80

// On a wider table, a name would be too far from its figures.
const max_width = 100

pub fn show(edit state: App) {
  ui.with_size((width, _) => {
    columns = Column.all.filter(column => column.is_essential or width >= full_width)
    headings = columns.map(column => match column {
      :site => ui.TableColumn { title: column.title }
      else => ui.TableColumn { title: column.title, width: :fit, align: :right }
    })

    count = state.plan().nodes.size
    table_width: ui.Length = :fixed(min(width, max_width))
    state.selected = ui.table_list(
      "tree",
      headings,
      count,
      state.selected,
      width: table_width,
      (row, column) => {
        content = cell(state, row, columns[column])
        ui.label(content.text, style: content.style, align: headings[column].align)
      },
    )
  })
}

fn cell(state: App, at: Size, column: Column) -> Run {
  site = state.plan().nodes[at].site
  standing = state.outlook().standings[at]
  match column {
    :site => Run {
      text: branch_lines(state.plan().nodes, at) + site.name,
      style: if site.kind is :store { styles.strong } else { styles.plain },
    }
    :demand => Run { text: "{state.outlook().demands[at]}" }
    :interval => Run { text: "{site.interval}" }
    :first_week => Run { text: "{site.first_week}" }
    :reserve => Run { text: "{site.reserve}" }
    :peak => Run {
      text: "{standing.peak}",
      style: if standing.is_overfull() { styles.overfull } else { styles.stock },
    }
    :change => signed(state.peak_change(at))
    :space => Run { text: "{site.space}" }
    :overfull => week_count(standing.overfull_weeks, styles.overfull)
    :short => week_count(standing.short_weeks, styles.short)
    :journey => Run { text: state.outlook().journeys[at]?.text() else "-" }
  }
}

fn signed(boxes: Int) -> Run {
  if boxes == 0 { return Run { text: "" } }
  if boxes > 0 { Run { text: "+{boxes}" } } else { Run { text: "{boxes}", style: styles.good } }
}

fn week_count(weeks: [Int], style: tui.Style) -> Run {
  if weeks.is_empty() { return Run { text: "-", style: styles.muted } }
  Run { text: "{weeks.size}w", style }
}

// Returns the lines that join a site to its supplier, and that run past it to later sites.
fn branch_lines(nodes: [Node], at: Size) -> Text {
  var lines = "", current = at
  while nodes[current].supplier is some(above) {
    has_later_sibling = nodes[current + 1..].any(node => node.supplier == above)
    lines.insert(0, branch_line(current == at, has_later_sibling))
    current = above
  }

  lines
}

table branch_line(is_own: Bool, has_later_sibling: Bool) -> Str {
  true  | true  => "├ "
  true  | false => "└ "
  false | true  => "│ "
  false | false => "  "
}
