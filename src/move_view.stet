// The dialog in which the planner chooses another supplier for a site.
import extra/term_ui as ui
import ./app { App }

pub fn dialog(edit state: App, row: Size) {
  choices = state.possible_suppliers()
  ui.dialog("move", "Who supplies {state.site().name}?", width: :fixed(60), () => {
    chosen = ui.list("suppliers", choices.size, row, height: :at_most(12), item => {
      at = choices[item] else return ui.label("A supplier outside this tree")
      node = state.plan().nodes[at]
      ui.row(gap: 1, () => {
        ui.label("  ".repeat(node.level) + node.site.name, width: :fill)
        ui.label("peak {state.outlook().standings[at].peak} of {node.site.space}")
      })
    })

    state.mode = :moving(chosen)

    if ui.is_pressed(:enter, help: "move") { state.move_to(choices[chosen]) }
    if ui.is_pressed(:escape, help: "cancel") { state.close_dialog() }
    ui.key_help()
  })
}
