// What the screen shows, and what each key does.
import printf
import unicode
import extra/term_ui as ui
import extra/tui { Run }
import ./app { App, Notice }
import ./chart_view
import ./form { Form }
import ./form_view
import ./heading_view
import ./help_view
import ./ledger_view
import ./outlook { Outlook }
import ./search_view
import ./styles
import ./tree_view

pub fn show(edit state: App) {
  heading_view.show(state)
  if state.has_sites() {
    tree_view.show(edit state)
    levels(state.outlook())
    chart_view.show(state.outlook(), state.selected)
  } else {
    ui.label("Press a to add the first store.")
    ui.spacer()
  }

  ui.with_size(height: :fixed(1), (columns, _) => {
    ui.label(notice_line(state.notice, columns), style: styles.strong)
  })

  help_view.reminder()

  if state.has_sites() { site_keys(edit state) }
  if ui.is_pressed(:char('a')) { state.begin_adding() }
  if ui.is_pressed(:char('b')) { state.mode = :sizing_box("{state.plan().doses_per_box}") }
  if ui.is_pressed(:char('f')) { state.show_year(state.year.other()) }
  if ui.is_pressed(:char('p')) { state.begin_comparing() }
  if ui.is_pressed(:char('s')) { state.begin_search() }
  if ui.is_pressed(:char('u')) { state.undo() }
  if ui.is_pressed(:char('w')) { state.request = :save_plan }
  if ui.is_pressed(:char('c')) { state.request = :save_calendar }
  if ui.is_pressed(:char('?')) { state.mode = :help }
  if ui.is_pressed(:char('q')) { state.ask_to_quit() }

  if state.wants_to_quit and not state.has_unsaved_changes() { ui.quit() }

  match state.mode {
    :tree => {}
    :help => help_dialog(edit state)
    :ledger(row) => ledger_dialog(edit state, row)
    :moving(row) => move_dialog(edit state, row)
    :adding(typed) => form_view.add_dialog(edit state, typed)
    :editing(typed) => form_view.edit_dialog(edit state, typed)
    :sizing_box(typed) => form_view.box_dialog(edit state, typed)
    :searching(search) => search_view.search_dialog(edit state, search)
    :ticking(offer, row) => search_view.suggestion_dialog(edit state, offer, row)
    :comparing(lines) => differences_dialog(edit state, copy lines)
    :confirming_quit => quit_dialog(edit state)
    :confirming_overwrite => overwrite_dialog(edit state)
  }
}

fn notice_line(notice: Notice, columns: Size) -> Text {
  match notice {
    :plain(text) => text
    :failed_save(problem) => {
      // A control character is drawn in a column, but measured as none.
      path = printf.replace_control_chars(problem.path)
      room = columns - unicode.display_width("Not saved: \"\": {problem.reason}")
      "Not saved: \"{unicode.truncate_start(path, room)}\": {problem.reason}"
    }
  }
}

fn site_keys(edit state: App) {
  if ui.is_pressed(:char('m')) { state.begin_move() }
  if ui.is_pressed(:char('e')) { state.mode = :editing(Form.of(state.site())) }
  if ui.is_pressed(:char('x')) { state.remove_site() }
  if ui.is_pressed(:char('+')) { state.change_interval(1) }
  if ui.is_pressed(:char('-')) { state.change_interval(-1) }
  if ui.is_pressed(:right) { state.shift_deliveries(1) }
  if ui.is_pressed(:left) { state.shift_deliveries(-1) }
  if ui.is_pressed(:enter) { state.mode = :ledger(0) }
  if ui.is_pressed(:char('n')) { state.select_next_trouble() }
}

// This dialog and the ledger's cover the heading, so their titles name the year.
fn help_dialog(edit state: App) {
  ui.dialog("help", "Help (showing the {state.year.words})", width: :fixed(80), () => {
    help_view.show()
    if ui.is_pressed(:escape, help: "close") { state.close_dialog() }
    ui.key_help()
  })
}

fn move_dialog(edit state: App, row: Size) {
  choices = state.possible_suppliers()
  ui.dialog("move", "Who supplies {state.site().name}?", width: :fixed(60), () => {
    chosen = ui.list("suppliers", choices.size, row, height: :at_most(12), item => {
      at = choices[item] else return ui.label("A supplier outside this tree")
      node = state.plan().nodes[at]
      ui.row(gap: 1, () => {
        ui.label("  ".repeat(node.level) + node.site.name, width: :fill)
        ui.label("peak {state.outlook().standings[at].peak} of {node.site.space}")
      })
    })

    state.mode = :moving(chosen)

    if ui.is_pressed(:enter, help: "move") { state.move_to(choices[chosen]) }
    if ui.is_pressed(:escape, help: "cancel") { state.close_dialog() }
    ui.key_help()
  })
}

fn ledger_dialog(edit state: App, row: Size) {
  title = "{state.year.title} at {state.site().name}: doses week by week"
  ui.dialog("ledger", title, width: :fill, height: :fill, () => {
    state.mode = :ledger(ledger_view.show(state.outlook(), state.selected, row))
    if ui.is_pressed(:escape, help: "close") { state.close_dialog() }
    ui.key_help()
  })
}

fn differences_dialog(edit state: App, lines: Frozen<List<Text>>) {
  ui.dialog("differences", "Changes from the plan in force", width: :fixed(80), gap: 1, () => {
    // In 24 rows, a longer list could push the dialog over the heading.
    ui.scroll_list("lines", lines.size, height: :at_most(12), row => ui.text(lines[row]))
    first_year_warning(state.years.first)
    if ui.is_pressed(:enter, help: "put this plan in force") { state.put_in_force() }
    if ui.is_pressed(:escape, help: "close") { state.close_dialog() }
    ui.key_help()
  })
}

fn first_year_warning(first: Outlook) {
  trouble = "{first.overfull_sites()} overfull, {first.short_sites()} short"
  ui.text(
    "Put this in force only once it is running.\n"
      + "Its first year ({trouble}) will no longer be shown or checked.",
    style: styles.strong,
  )
}

fn quit_dialog(edit state: App) {
  ui.dialog("quit", "The plan has unsaved changes", () => {
    if ui.is_pressed(:char('w'), help: "save and quit") { state.request = :save_plan }
    if ui.is_pressed(:char('d'), help: "discard") { ui.quit() }
    if ui.is_pressed(:escape, help: "stay") { state.close_dialog() }
    ui.key_help()
  })
}

fn overwrite_dialog(edit state: App) {
  ui.dialog("overwrite", "Something else has changed the file", () => {
    if ui.is_pressed(:char('o'), help: "overwrite it") { state.request = :overwrite_plan }
    if ui.is_pressed(:escape, help: "leave it") { state.close_dialog() }
    ui.key_help()
  })
}

fn levels(outlook: Outlook) {
  var runs: List<Run> = [Run { text: "Peak/space by level", style: styles.muted }]
  for depth, level in outlook.levels() {
    style = if level.peak > level.space { styles.overfull } else { styles.stock }
    runs.push(Run { text: "   {depth + 1}: " })
    runs.push(Run { text: "{level.peak}/{level.space}", style })
  }

  // However deep the tree is, this mustn't push it off the screen.
  ui.column(height: :at_most(2), () => ui.styled_text(runs))
}
