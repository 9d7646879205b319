// What each key does while no dialog is open. A dialog handles its own keys.
import extra/term_ui as ui
import ./app { App }
import ./form { Form }

pub fn handle(edit state: App) {
  if state.has_sites() { site_keys(edit state) }
  if ui.is_pressed(:char('a')) { state.begin_adding() }
  if ui.is_pressed(:char('b')) { state.mode = :sizing_box("{state.plan().doses_per_box}") }
  if ui.is_pressed(:char('f')) { state.show_year(state.year.other()) }
  if ui.is_pressed(:char('p')) { state.begin_comparing() }
  if ui.is_pressed(:char('s')) { state.begin_search() }
  if ui.is_pressed(:char('u')) { state.undo() }
  if ui.is_pressed(:char('w')) { state.request = :save_plan }
  if ui.is_pressed(:char('c')) { state.request = :save_calendar }
  if ui.is_pressed(:char('?')) { state.mode = :help }
  if ui.is_pressed(:char('q')) { state.ask_to_quit() }
}

fn site_keys(edit state: App) {
  if ui.is_pressed(:char('m')) { state.begin_move() }
  if ui.is_pressed(:char('e')) { state.mode = :editing(Form.of(state.site())) }
  if ui.is_pressed(:char('x')) { state.remove_site() }
  if ui.is_pressed(:char('+')) { state.change_interval(1) }
  if ui.is_pressed(:char('-')) { state.change_interval(-1) }
  if ui.is_pressed(:right) { state.shift_deliveries(1) }
  if ui.is_pressed(:left) { state.shift_deliveries(-1) }
  if ui.is_pressed(:enter) { state.mode = :ledger(0) }
  if ui.is_pressed(:char('n')) { state.select_next_trouble() }
}
