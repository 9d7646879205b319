// Unticking some of a suggestion's shifts, as the planner sees it.
import extra/term_ui as ui
import server/scenarios
import ./calendar
import ./differences
import ./helpers { clinic, first_weeks, plan_of, store }
import ./machine { press, shows, start, with_plan }
import ./model { changeover_shortages, first_worse_week }
import ./samples { crowded_country, linked_shifts, three_clinics }
import ./screen { Screen, down, escape, open, spaced, up }
import ./view

fn Screen.promises(self, peak: Str, overfull_weeks: Str) -> Bool {
  @shows("Peak {peak} boxes,") and @shows("Overfull weeks {overfull_weeks}.")
}

fn Screen.ticks(self) -> List<Text> {
  @state.plan().sites().map(site => site.name).filter(name => @shows("[x] {name}"))
}

test "every shift starts ticked, and Enter at once makes them all" {
  var shown = open(three_clinics())
  shown.ask()
  expect shown.ticks() == ["Gahini", "Kabare", "Rukara"] and shown.promises("36→12", "26→0")
  shown.press("\r")
  expect shown.shows("Made 3 shifts.") and first_weeks(shown.state.plan()) == [1, 1, 1, 1]
}

test "an unticked clinic keeps its week, and one u undoes the others' shifts" {
  var shown = open(three_clinics())
  shown.ask()
  shown.press("{down} ")
  expect shown.shows("[ ] Kabare") and shown.promises("36→20", "26→13")
  shown.press("\r")
  expect shown.shows("Made 2 shifts.") and shown.shows("Store 600 4 1 1200 20 -16 13 13w -")
  expect differences.list(shown.state.plans())
    == ["Gahini: first week 3 → 1", "Rukara: first week 2 → 1"]

  rows = calendar.to_csv(shown.state.outlook().replay)
  expect rows.lines().has("1,Store,Gahini,12,1200,0") and rows.lines().has("2,Store,Kabare,8,800,0")
  shown.press("u")
  expect shown.state.plan() == three_clinics() and not shown.shows("unsaved")
}

test "the figures follow the ticks, and Escape forgets them" {
  var shown = open(three_clinics())
  shown.ask()
  shown.press(" {down}{down} ")
  expect shown.ticks() == ["Kabare"] and shown.promises("36→28", "26→26")
  shown.press("{up}{up} ")
  expect shown.ticks() == ["Gahini", "Kabare"] and shown.promises("36→16", "26→13")
  shown.press(escape)
  expect shown.state.plan() == three_clinics() and not shown.shows("unsaved")
  shown.ask()
  expect shown.ticks() == ["Gahini", "Kabare", "Rukara"] and shown.promises("36→12", "26→0")
}

test "with nothing ticked, Enter closes the dialog and changes nothing" {
  var shown = open(three_clinics())
  shown.ask()
  shown.press(" {down} {down} ")
  expect shown.ticks() == [] and shown.promises("36→36", "26→26")
  shown.press("\r")
  expect shown.state.mode is :tree and shown.shows("No shift is ticked.")
  expect shown.state.plan() == three_clinics()
  shown.press("u")
  expect shown.shows("There is nothing to undo.")
}

test "a district can be shifted without its clinic, though that leaves it overfull" {
  var shown = open(plan_of(100, [
    store("Central", reserve: 800, space: 9),
    store("District", "Central", first_week: 2, reserve: 800, space: 9),
    clinic("Clinic", "District", demand: 100, first_week: 2, reserve: 100, space: 9),
  ]))
  shown.ask()
  expect shown.ticks() == ["District", "Clinic"]
  shown.press("{down} ")
  expect shown.ticks() == ["District"] and shown.promises("12→8", "13→0")
  shown.press("\r")
  expect first_weeks(shown.state.plan()) == [1, 1, 2]
  expect shown.shows("District 100 4 1 800 12 +4 9 13w -")
}

test "Enter doesn't make ticked shifts that would cause a shortage" {
  var shown = open(linked_shifts())
  shown.ask()
  shown.press("{down} \r")
  expect shown.shows("[x] District") and shown.shows("[ ] Clinic")
  expect shown.shows("The ticked shifts would cause a shortage") and shown.shows("Enter won't make")
  expect not shown.shows("cause no shortage") and not shown.shows("make these shifts")
  expect shown.state.plan() == linked_shifts() and shown.state.history.is_empty()

  shown.press(" ")
  expect shown.shows("cause no shortage") and not shown.shows("would cause a shortage")
  shown.press("\r")
  expect shown.shows("Made 2 shifts.") and first_weeks(shown.state.plan()) == [2, 2, 2]
}

test "the list scrolls with the chosen row, and the dialog fits with its keys" {
  clinics = List.filled_by(12, n => {
    clinic("C{(n + 1).zero_pad(2)}", "Store", demand: 100, first_week: 2, reserve: 100, space: 9)
  })

  var shown = open(plan_of(100, clinics + [store("Store", reserve: 2400, space: 24)]))
  shown.ask()
  expect not shown.shows("[x] C12")
  shown.press("{down.repeat(11)} ")
  expect shown.shows("[ ] C12") and shown.promises("72→28", "13→13")
  expect shown.shows("Relieve Store") and shown.shows("↑ ↓ choose a shift.")
  expect shown.shows("space tick or untick enter make these shifts escape close")

  frame = shown.session.render((edit provider) => with ui.View = edit provider {
    view.show(edit shown.state)
  })

  expect spaced(ui.highlighted_text(frame)).contains("[ ] C12 every 4 weeks from week 1, not 2")

  shown.press("\r")
  expect shown.shows("Made 11 shifts.")
    and first_weeks(shown.state.plan()) == List.filled(12, 1) + [2]
}

// Returns the store's peak and overfull weeks, as its row of the table has them.
fn Screen.table_figures(self, at: Size) -> (Size, Size) {
  standing = @state.outlook().standings[at]
  (standing.peak, standing.overfull_weeks.size)
}

// Asks for a suggestion, presses Space on the rows in `rows`, and presses Enter.
fn Screen.accept_some(edit self, rows: [u8]) {
  before = copy @state.plan()
  @ask()
  :ticking(offer, _) = copy @state.mode else return @press(escape)
  shifts = offer.search.shifts()
  store = @state.selected
  was = @table_figures(store)

  var is_ticked = List.filled(shifts.size, true)
  for choice in rows {
    row = choice % shifts.size
    @press("{up.repeat(shifts.size)}{down.repeat(row)} ")
    is_ticked[row] = not is_ticked[row]
  }

  var sites = before.sites(), names = List<Text>()
  for row, shift in shifts {
    if not is_ticked[row] { continue }
    sites[shift.at].first_week = shift.to
    names.push(sites[shift.at].name)
  }

  expect @ticks() == names
  dialog = copy @text
  @press("\r")
  if dialog.contains("would cause a shortage") {
    expect @text == dialog and @state.plan() == before
    return @press(escape)
  }

  now = @table_figures(store)
  expect @state.plan() == plan_of(before.doses_per_box, sites)
  expect dialog.contains("Peak {was.0}→{now.0} boxes")
  expect dialog.contains("Overfull weeks {was.1}→{now.1}.")
  if not names.is_empty() {
    expect @shows("Made {names.size.with_noun("shift", "shifts")}.")
  }
}

test "any ticks do just what the dialog promises, and no run of them causes a shortage" (
  seed: u32,
  rounds: [List<u8>; 3],
) {
  tree = crowded_country(seed)
  var shown = open(tree), earlier = changeover_shortages(tree, tree)
  for at, rows in rounds {
    // Asking from the first year has to promise the figures of the year that is then shown.
    shown.press("f{down.repeat(at)}")
    shown.accept_some(rows.first_items(3))
    expect shown.state.plans().in_force.value == tree

    later = changeover_shortages(shown.state.plan(), tree)
    expect first_worse_week(earlier, later) is none
    earlier = later
  }
}

test "an unticked shift is offered again after reopening, and ticked" with scenarios {
  with_plan(three_clinics(), () => {
    first = start()
    press(first, "s", "make these shifts")
    press(first, "{down} \r", "Made 2 shifts.")
    first.type_text("wq")
    expect first.wait_for_exit(1s) == 0

    running = start()
    press(running, "s", "[x] Kabare")
    expect shows(running, "Peak 20→12 boxes") and shows(running, "Overfull weeks 13→0.")
    expect not shows(running, "] Gahini") and not shows(running, "] Rukara")
  })
}
