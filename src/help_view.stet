// What the keys do, and what the columns mean.
import extra/term_ui as ui
import ./app { App }
import ./styles

const keys = [
  ("↑ ↓  n", "Choose a site, or the next one that is short or overfull"),
  ("m", "Move it to another supplier"),
  ("+ -  ← →", "Lengthen or shorten its interval, or shift its delivery weeks"),
  ("e  a  x", "Edit it, add a site under or beside it, or remove it"),
  ("Enter", "See its stock week by week"),
  ("s", "Suggest shifts for this overfull store, or the next one"),
  ("f", "Show the settled year, or the first year after your changes"),
  ("p", "List the changes from the plan in force, and put them in force"),
  ("b  u", "Set the size of a box, or undo"),
  ("w  c  q", "Save the plan, save the delivery calendar, or quit"),
]

const columns = [
  ("Demand", "Doses a week, here and at every site below"),
  ("Every From", "Weeks between deliveries, and the week of the first"),
  ("Reserve", "Doses that a delivery adds on top of an interval's demand"),
  ("Peak +/-", "Boxes in the fullest week, and what the last change did to that"),
  ("Space", "Boxes that fit in the refrigerator"),
  ("Over Short", "Weeks overfull, and weeks when patients or an order went short"),
  ("Age", "The most weeks that a dose here has spent in the tree"),
]

// The keys that stay on the screen.
pub fn reminder() {
  ui.label(
    "m move  +- interval  ←→ shift  s suggest  w save  c calendar  ? help  q quit",
    style: styles.muted,
  )
}

// This dialog covers the heading, so its title names the year.
pub fn dialog(edit state: App) {
  ui.dialog("help", "Help (showing the {state.year.words})", width: :fixed(80), () => {
    section("Keys", keys)
    ui.separator()
    section("Columns", columns)
    if ui.is_pressed(:escape, help: "close") { state.close_dialog() }
    ui.key_help()
  })
}

fn section(title: Str, entries: [(Str, Str)]) {
  ui.label(title, style: styles.strong)
  for (term, meaning) in entries {
    ui.row(() => {
      ui.label(term, style: styles.stock, width: :fixed(12))
      ui.text(meaning, width: :fill)
    })
  }
}
