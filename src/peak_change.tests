// The +/- column and the "Peaks:" message follow a site, whatever it's called.
import ./helpers { clinic, plan_of, store }
import ./plan { Site }
import ./samples { crowded_country, store_and_clinic, three_clinics }
import ./screen { Screen, clear, down, end, escape, open, right, up }

fn Screen.notice(self) -> Str {
  lines = @text.lines()
  lines[lines.size - 2].trim()
}

test "an edit that renames a store shows what happened to its peak, and so does undoing it" {
  var shown = open(three_clinics())
  shown.press("eX\t\t\t\t{clear}2400\r")
  expect shown.notice() == "Changed. Peaks: StoreX 36→48"
  for _ in 0..2 {
    expect shown.shows("StoreX 600 4 1 2400 48 +12 13")
    shown.press("f")
  }

  shown.press("p")
  expect shown.shows("StoreX: reserve 1200 → 2400")
  shown.press(escape)
  shown.press("u")
  expect shown.notice() == "Undone. Peaks: Store 48→36"
  for _ in 0..2 {
    expect shown.shows("Store 600 4 1 1200 36 -12 13")
    shown.press("f")
  }
}

test "two renames in a row are followed back, one undo at a time" {
  var shown = open(three_clinics())
  shown.press("eX\t\t\t\t{clear}2400\reY\t\t\t\t{clear}1800\r")
  expect shown.notice() == "Changed. Peaks: StoreXY 48→42"
  expect shown.shows("StoreXY 600 4 1 1800 42 -6 13")
  shown.press("u")
  expect shown.notice() == "Undone. Peaks: StoreX 42→48"
  expect shown.shows("StoreX 600 4 1 2400 48 +6 13")
  shown.press("u")
  expect shown.notice() == "Undone. Peaks: Store 48→36"
  expect shown.shows("Store 600 4 1 1200 36 -12 13")
}

test "a new name alone can change a peak, since it changes who is served first" {
  var shown = open(plan_of(100, [
    store("Store", space: 99),
    clinic("Busogo", "Store", demand: 100, interval: 12, first_week: 2, space: 99),
    clinic("Kinigi", "Store", demand: 100, first_week: 2, space: 99),
  ]))
  expect shown.shows("Busogo 100 12 2 0 8 99")
  shown.press("{down}e{clear}Poste Busogo\r")
  expect shown.shows("Poste Busogo 100 12 2 0 4 -4 99") and shown.shows("Kinigi 100 4 2 0 4 99")
}

test "+/- compares each year with itself, before and after the last change" {
  var shown = open(store_and_clinic())
  shown.press("e\t\t\t{clear}2\t{clear}0\t{clear}3\rfp\r")
  expect shown.shows("Store 100 4 2 0 0 -4 3") and shown.shows("Peaks: Store 4→0")
  shown.press("u")
  expect shown.shows("Store 100 4 2 0 4 +4 3") and shown.shows("Showing the first year")
  shown.press("f")
  expect shown.shows("Store 100 4 2 0 0 3")
}

// With so few, a name is often reused, refused, or changed only in its case.
const names = ["Annex", "ANNEX", "c0", "C1", "East", "Zone"]

type Step =
  | change(name: u8, reserve: u8)
  | add(name: u8)
  | shift
  | move
  | remove
  | put_in_force
  | undo

// No two sites have the same space, and no step changes one. So that tells which site is which.
fn keys_for(step: Step, unused_space: Int) -> Text {
  match step {
    :change(name, reserve) => "e{clear}{names[name % names.size]}\t\t\t\t{clear}{reserve}\r"
    :add(name) => "a{names[name % names.size]}\t3\t\t\t\t{unused_space}\r"
    :shift => right
    :move => "m{end}{up}\r"
    :remove => "x"
    :put_in_force => "p\r"
    :undo => "u"
  }
}

// Returns none for a site that the last change added.
fn earlier_peak(before: Years, year: Year, site: Site) -> Size? {
  at = try before.plans.on_screen.nodes.find_where(node => node.site.space == site.space)
  before.outlook(year).standings[at].peak
}

// Checks each row's +/-, and returns the changes that a message should give.
fn Screen.check_changes(self, before: Years) -> List<Text> {
  var stores = List<Text>()
  for at, site in @state.plan().sites() {
    peak = @state.outlook().standings[at].peak
    was = earlier_peak(before, @state.year, site) else peak
    cell = if peak == was { "" } else if peak > was { "+{peak - was} " } else { "{peak - was} " }
    rhythm = "{@state.outlook().demands[at]} {site.interval} {site.first_week} {site.reserve}"
    expect @shows("{site.name} {rhythm} {peak} {cell}{site.space}")
    if site.kind is :store and peak != was { stores.push("{site.name} {was}→{peak}") }
  }

  stores
}

test "+/- is a site's peak less its peak before the last change, whatever it was called then" (
  seed: u32,
  steps: [(u8, Step); 8],
) {
  tree = crowded_country(seed)
  sites = List.filled_by(tree.nodes.size, at => Site { ..tree.nodes[at].site, space: 1000 + at })
  var shown = open(plan_of(tree.doses_per_box, sites))
  shown.resize(120, 40)
  var before = shown.state.years
  for number, (choice, step) in steps {
    if not shown.state.has_sites() { break }
    latest = shown.state.years
    shown.state.selected = choice % shown.state.plan().nodes.size
    shown.press(keys_for(step, 2000 + number))
    if shown.state.mode is not :tree { shown.press(escape) }

    if shown.state.plans() != latest.plans.value {
      before = latest
      stores = shown.check_changes(before.value)
      expect (shown.notice().cut_text(" Peaks: ").1 else "") == stores.join(", ")
    }

    shown.press("f")
    _ = shown.check_changes(before.value)
  }
}
