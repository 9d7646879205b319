// Lays out the screen, and puts any open dialog over it.
import extra/term_ui as ui
import ./app { App }
import ./chart_view
import ./confirm_view
import ./differences_view
import ./form_view
import ./heading_view
import ./help_view
import ./keys
import ./ledger_view
import ./levels_view
import ./move_view
import ./notice_view
import ./search_view
import ./tree_view

pub fn show(edit state: App) {
  heading_view.show(state)
  if state.has_sites() {
    tree_view.show(edit state)
    levels_view.show(state.outlook())
    chart_view.show(state.outlook(), state.selected)
  } else {
    ui.label("Press a to add the first store.")
    ui.spacer()
  }

  notice_view.show(state.notice)
  help_view.reminder()

  keys.handle(edit state)
  if state.wants_to_quit and not state.has_unsaved_changes() { ui.quit() }

  match state.mode {
    :tree => {}
    :help => help_view.dialog(edit state)
    :ledger(row) => ledger_view.dialog(edit state, row)
    :moving(row) => move_view.dialog(edit state, row)
    :adding(typed) => form_view.add_dialog(edit state, typed)
    :editing(typed) => form_view.edit_dialog(edit state, typed)
    :sizing_box(typed) => form_view.box_dialog(edit state, typed)
    :searching(search) => search_view.search_dialog(edit state, search)
    :ticking(offer, row) => search_view.suggestion_dialog(edit state, offer, row)
    :comparing(lines) => differences_view.dialog(edit state, copy lines)
    :confirming_quit => confirm_view.quit_dialog(edit state)
    :confirming_overwrite => confirm_view.overwrite_dialog(edit state)
  }
}
