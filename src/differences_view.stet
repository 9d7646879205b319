// The dialog that lists the changes from the plan in force, and offers to put them in force.
import extra/term_ui as ui
import ./app { App }
import ./outlook { Outlook }
import ./styles

pub fn dialog(edit state: App, lines: Frozen<List<Text>>) {
  ui.dialog("differences", "Changes from the plan in force", width: :fixed(80), gap: 1, () => {
    // In 24 rows, a longer list could push the dialog over the heading.
    ui.scroll_list("lines", lines.size, height: :at_most(12), row => ui.text(lines[row]))
    first_year_warning(state.years.first)
    if ui.is_pressed(:enter, help: "put this plan in force") { state.put_in_force() }
    if ui.is_pressed(:escape, help: "close") { state.close_dialog() }
    ui.key_help()
  })
}

fn first_year_warning(first: Outlook) {
  trouble = "{first.overfull_sites()} overfull, {first.short_sites()} short"
  ui.text(
    "Put this in force only once it is running.\n"
      + "Its first year ({trouble}) will no longer be shown or checked.",
    style: styles.strong,
  )
}
