// The dialogs in which the planner types a site's details, or the size of a box.
import extra/term_ui as ui
import ./app { App }
import ./form { Field, Form }
import ./styles

const dialog_width = 72

pub fn add_dialog(edit state: App, take typed: Form) {
  title = if typed.supplier is some(supplier) { "New site under {supplier}" } else { "New site" }
  ui.dialog("site", title, width: :fixed(dialog_width), () => {
    is_entered = site_fields(edit typed)
    state.mode = :adding(typed)
    if is_entered { state.submit_new_site(typed) }
    footer(edit state)
  })
}

pub fn edit_dialog(edit state: App, take typed: Form) {
  ui.dialog("site", "Edit {state.site().name}", width: :fixed(dialog_width), () => {
    is_entered = site_fields(edit typed)
    state.mode = :editing(typed)
    if is_entered { state.submit_edit(typed) }
    footer(edit state)
  })
}

pub fn box_dialog(edit state: App, take typed: Text) {
  ui.dialog("box", "Box size", width: :fixed(dialog_width), () => {
    is_entered = text_field("Box size", edit typed, 11, "doses in every box")
    state.mode = :sizing_box(typed)
    if is_entered { state.submit_box_size(typed) }
    footer(edit state)
  })
}

// Returns true at Enter.
fn site_fields(edit typed: Form) -> Bool {
  var is_entered = text_field("Name", edit typed.name, 48, "")
  for at, field in Field.all {
    if text_field(field.title, edit typed.numbers[at], 11, field.unit) { is_entered = true }
  }

  // Enter saves here too, as it does in the other fields.
  ui.intercept_keys(event => {
    if event is not :key(:enter, _) { return false }
    is_entered = true
    true
  })

  ui.checkbox("is_store", "A store, which can supply other sites (Space)", edit typed.is_store)
  is_entered
}

// Returns true at Enter.
fn text_field(title: Str, edit typed: Text, width: Size, unit: Str) -> Bool {
  var is_entered = false
  ui.row(gap: 1, () => {
    ui.label(title, width: :fixed(11))
    is_entered = ui.text_input(title, edit typed, width: :fixed(width))
    ui.label(unit, style: styles.muted)
  })

  is_entered
}

fn footer(edit state: App) {
  ui.text(state.mistake, style: styles.short)
  ui.label("↑↓ field  ctrl-u clear  enter accept  escape cancel", style: styles.muted)
  if ui.is_pressed(:escape) { state.close_dialog() }
}
