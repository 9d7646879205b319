// The dialog that shows a search's progress, and then the shifts that it suggests.
import extra/term_ui as ui
import ./app { App }
import ./search { Search, Shift }
import ./standing { Standing }
import ./styles
import ./suggestion { Suggestion }

fn dialog(edit state: App, search: Search, content: fn(edit App)) {
  name = search.before.plan.nodes[search.store].site.name
  ui.dialog("search", "Relieve {name}", width: :fixed(72), gap: 1, () => {
    content(edit state)
    if ui.is_pressed(:escape, help: "close") { state.close_dialog() }
    ui.key_help()
  })
}

pub fn search_dialog(edit state: App, search: Search) {
  dialog(edit state, search, (edit draft) => {
    if not search.is_done() {
      peak = Standing.of(search.best.value, search.store).peak
      ui.spinner(title: "Trying delivery weeks. The lowest peak so far is {peak}.")
      if ui.is_pressed(:char(' '), help: "stop here") { draft.stop_search() }
      if ui.every("step", 1ms) { draft.continue_search() }
    } else {
      ui.text(
        "No shift was found that lowers its peak without a shortage or more crowding somewhere. "
          + "Relieve any overfull stores below it first, or try a shorter interval, a smaller "
          + "reserve, or moving a clinic to another store."
      )
    }
  })
}

pub fn suggestion_dialog(edit state: App, offer: Suggestion, row: Size) {
  dialog(edit state, offer.search, (edit draft) => {
    promises(offer)
    shifts = offer.search.shifts()
    chosen = ui.list("shifts", shifts.size, row, height: :at_most(10), item => {
      shift_row(offer, shifts[item])
    })

    draft.mode = :ticking(offer, chosen)

    ui.label("↑ ↓ choose a shift. Only the ticked ones are made.", style: styles.muted)
    if ui.is_pressed(:char(' '), help: "tick or untick") { draft.toggle_shift(shifts[chosen].at) }
    if not offer.causes_shortage and ui.is_pressed(:enter, help: "make these shifts") {
      draft.accept_shifts(offer)
    }
  })
}

fn promises(offer: Suggestion) {
  store = offer.search.store
  was = Standing.of(offer.search.before.value, store)
  now = Standing.of(offer.replay.value, store)
  space = offer.replay.plan.nodes[store].site.space
  ui.column(() => {
    ui.label("Peak {was.peak}→{now.peak} boxes, with space for {space}.", style: styles.strong)
    ui.label("Overfull weeks {was.overfull_weeks.size}→{now.overfull_weeks.size}.")
    if offer.causes_shortage {
      ui.text(
        "The ticked shifts would cause a shortage without the others, so Enter won't make them. "
          + "Tick or untick another shift.",
        style: styles.short,
      )
    } else {
      ui.text(
        "Made together in week 1, these shifts cause no shortage for ten years, changeover included.",
        style: styles.good,
      )
    }
  })
}

fn shift_row(offer: Suggestion, shift: Shift) {
  site = offer.replay.plan.nodes[shift.at].site
  ui.row(gap: 1, () => {
    ui.label(if offer.ticks[shift.at] { "[x]" } else { "[ ]" })
    ui.label(site.name, width: :fill)
    ui.label("every {site.interval} weeks from week {shift.to}, not {shift.from}")
  })
}
