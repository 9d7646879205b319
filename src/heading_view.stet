// The top of the screen: which year is shown, and how many sites have trouble in each.
import extra/term_ui as ui
import extra/tui
import ./app { App }
import ./outlook { Outlook }
import ./styles

pub fn show(state: App) {
  ui.row(gap: 2, () => {
    ui.label("Vaccine Supply Tree", style: styles.strong)
    ui.label("{state.plan().doses_per_box.with_noun("dose", "doses")} a box", style: styles.muted)
    if state.has_unsaved_changes() { ui.label("unsaved") }
    ui.spacer()
    tally(state.outlook().overfull_sites(), "overfull", styles.overfull)
    tally(state.outlook().short_sites(), "short", styles.short)
  })

  ui.row(gap: 2, () => {
    ui.label("Showing the {state.year.words}", style: styles.strong)
    ui.label("f year  p compare", style: styles.muted, width: :fill)
    if state.plans().differ() { other_year(state.year.other().title, state.other_outlook()) }
  })
}

fn other_year(title: Str, hidden: Outlook) {
  ui.row(gap: 1, () => {
    ui.label("{title}:")
    tally(hidden.overfull_sites(), "overfull,", styles.overfull)
    tally(hidden.short_sites(), "short", styles.short)
  })
}

fn tally(sites: Size, trouble: Str, style: tui.Style) {
  ui.label("{sites} {trouble}", style: if sites == 0 { styles.good } else { style })
}
