// The dialog that shows a search's progress, and then the shifts that it suggests.
import extra/term_ui as ui
import ./app { App }
import ./search { Search, Shift }
import ./standing { Standing }
import ./styles

pub fn dialog(edit state: App, search: Search) {
  name = search.before.plan.nodes[search.store].site.name
  ui.dialog("search", "Relieve {name}", width: :fixed(72), gap: 1, () => {
    if not search.is_done() {
      peak = Standing.of(search.best.value, search.store).peak
      ui.spinner(title: "Trying delivery weeks. The lowest peak so far is {peak}.")
      if ui.is_pressed(:char(' '), help: "stop here") { state.stop_search() }
      if ui.every("step", 1ms) { state.continue_search() }
    } else if search.lowers_peak() {
      suggestion(search)
      if ui.is_pressed(:enter, help: "make these shifts") { state.accept_shifts(search) }
    } else {
      ui.text(
        "No shift was found that lowers its peak without a shortage or more crowding somewhere. "
          + "Relieve any overfull stores below it first, or try a shorter interval, a smaller "
          + "reserve, or moving a clinic to another store."
      )
    }

    if ui.is_pressed(:escape, help: "close") { state.close_dialog() }
    ui.key_help()
  })
}

fn suggestion(search: Search) {
  was = Standing.of(search.before.value, search.store)
  now = Standing.of(search.best.value, search.store)
  space = search.before.plan.nodes[search.store].site.space
  ui.column(() => {
    ui.label("Peak {was.peak}→{now.peak} boxes, with space for {space}.", style: styles.strong)
    ui.label("Overfull weeks {was.overfull_weeks.size}→{now.overfull_weeks.size}.")
    ui.text(
      "Made together in week 1, these shifts cause no shortage for ten years, changeover included.",
      style: styles.good,
    )
  })

  shifts = search.shifts()
  ui.scroll_list("shifts", shifts.size, height: :at_most(10), row => shift_row(search, shifts[row]))
}

fn shift_row(search: Search, shift: Shift) {
  site = search.before.plan.nodes[shift.at].site
  ui.row(gap: 1, () => {
    ui.label(site.name, width: :fill)
    ui.label("every {site.interval} weeks from week {shift.to}, not {shift.from}")
  })
}
