// What the screen shows, and what each key does.
import extra/term_ui as ui
import ./app { App }

const tree_columns = [
  ui.TableColumn { title: "Site" },
  ui.TableColumn { title: "Demand", width: :fit, align: :right },
  ui.TableColumn { title: "Every", width: :fit, align: :right },
  ui.TableColumn { title: "Reserve", width: :fit, align: :right },
  ui.TableColumn { title: "Space", width: :fit, align: :right },
]

pub fn show(edit state: App) {
  nodes = state.plan.nodes
  selected = ui.table_list("tree", tree_columns, nodes.size, state.selected, (row, column) => {
    site = nodes[row].site
    if column == 0 { return ui.label("  ".repeat(nodes[row].level) + site.name) }
    ui.label("{[site.demand, site.interval, site.reserve, site.space][column - 1]}", align: :right)
  })

  state.selected = selected

  if ui.is_pressed(:char('q'), help: "quit") { ui.quit() }
  ui.key_help()
}
