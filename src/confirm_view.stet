// The dialogs that ask before changes are lost, whether the planner's or someone else's.
import extra/term_ui as ui
import ./app { App }

pub fn quit_dialog(edit state: App) {
  ui.dialog("quit", "The plan has unsaved changes", () => {
    if ui.is_pressed(:char('w'), help: "save and quit") { state.request = :save_plan }
    if ui.is_pressed(:char('d'), help: "discard") { ui.quit() }
    if ui.is_pressed(:escape, help: "stay") { state.close_dialog() }
    ui.key_help()
  })
}

pub fn overwrite_dialog(edit state: App) {
  ui.dialog("overwrite", "Something else has changed the file", () => {
    if ui.is_pressed(:char('o'), help: "overwrite it") { state.request = :overwrite_plan }
    if ui.is_pressed(:escape, help: "leave it") { state.close_dialog() }
    ui.key_help()
  })
}
