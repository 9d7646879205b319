// Follows each short or overfull week of either year from the replay to the heading, the table,
// `n` and the ledger. What should be shown is worked out here, without `Standing`.
import ./helpers { clinic, plan_of, store }
import ./model { settled_shortages }
import ./plan { Plan, Site }
import ./plans { Plans }
import ./replay { Replay }
import ./samples { Sketch, sketched, store_and_clinic, troubled }
import ./screen { down, end, escape, open, open_year, right, spaced }
import ./years { Year }

pub fn replay_of(both: Plans, year: Year) -> Replay {
  if year is :settled { return Replay.of(both.on_screen) }
  Replay.of_changeover(
    both.on_screen,
    Replay.of(both.in_force.value).stock_left_for(both.on_screen),
    52,
  )
}

fn boxes_in_fridge(replay: Replay, week: Int, at: Size) -> Int {
  entry = replay.entry(week, at)
  entry.opening.ceil_div(replay.plan.doses_per_box) + entry.received - entry.sent
}

fn boxes_over(replay: Replay, week: Int, at: Size) -> Int {
  max(boxes_in_fridge(replay, week, at) - replay.plan.nodes[at].site.space, 0)
}

pub data Tally { peak: Int = 0, overfull: Int = 0, short: Int = 0 }

pub fn tallies(replay: Replay) -> List<Tally> {
  var found = List.filled(replay.plan.nodes.size, Tally {})
  for at, edit tally in found {
    for week in 1..=52 {
      entry = replay.entry(week, at)
      tally.peak = max(tally.peak, boxes_in_fridge(replay, week, at))
      if boxes_over(replay, week, at) > 0 { tally.overfull += 1 }
      if entry.unmet + entry.unfilled > 0 { tally.short += 1 }
    }
  }

  found
}

fn weeks_cell(weeks: Int) -> Text {
  if weeks == 0 { "-" } else { "{weeks}w" }
}

fn check_heading_and_table(both: Plans, year: Year) {
  expected = tallies(replay_of(both, year))
  shown = open_year(both, year)
  overfull = expected.count(tally => tally.overfull > 0)
  short = expected.count(tally => tally.short > 0)
  expect shown.shows("{overfull} overfull {short} short")
  expect open_year(both, year.other()).shows("{year.title}: {overfull} overfull, {short} short")
    == both.differ()

  for at, site in both.on_screen.sites() {
    tally = expected[at]
    demand = shown.state.outlook().demands[at]
    expect shown.shows(
      "{site.name} {demand} {site.interval} {site.first_week} {site.reserve} {tally.peak} "
        + "{site.space} {weeks_cell(tally.overfull)} {weeks_cell(tally.short)}"
    )
  }
}

fn check_next_key(both: Plans, year: Year) {
  var expected = Set<Size>(), visited = Set<Size>()
  for at, tally in tallies(replay_of(both, year)) {
    if tally.overfull + tally.short > 0 { expected.add(at) }
  }

  var shown = open_year(both, year)
  for _ in 0..expected.size {
    shown.press("n")
    visited.add(shown.state.selected)
  }

  expect visited == expected

  // In an empty plan, `n` does nothing.
  shown.press("n")
  is_clear = expected.is_empty() and not both.on_screen.nodes.is_empty()
  is_other_clear =
    tallies(replay_of(both, year.other())).all(tally => tally.overfull + tally.short == 0)
  expect shown.text.lines()[22].trim() == all_clear(is_clear, is_other_clear, year)
}

// What `n` may say. It has to name the weeks that it looked at, and speak for no others.
fn all_clear(is_clear: Bool, is_other_clear: Bool, year: Year) -> Text {
  if not is_clear { return "" }
  if is_other_clear {
    "No site is short or overfull in weeks 1 to 52. Later weeks aren't shown."
  } else {
    "No site is short or overfull in the {year.words}. Press f for the other."
  }
}

fn ledger_row(replay: Replay, week: Int, at: Size) -> Text {
  entry = replay.entry(week, at)
  box = replay.plan.doses_per_box
  troubles = [
    "{entry.unmet.with_noun("dose", "doses")} short",
    "{entry.unfilled.with_noun("box", "boxes")} not sent",
    "{boxes_over(replay, week, at).with_noun("box", "boxes")} over",
  ]
  trouble = troubles.filter(part => not part.starts_with("0 ")).join(", ")
  doses = "{entry.opening} {entry.received * box} {entry.sent * box} {entry.given} {entry.closing}"
  spaced("│ {week} {doses} {boxes_in_fridge(replay, week, at)} {trouble} │")
}

fn check_ledgers(both: Plans, year: Year) {
  played = replay_of(both, year)
  var shown = open_year(both, year)
  shown.resize(120, 60)  // The whole year fits, and no row wraps.
  for at in 0..played.plan.nodes.size {
    shown.press("\r")
    rows = shown.text.lines()
    for week in 1..=52 {
      expect spaced(rows[1 + week]) == ledger_row(played, week, at)
    }

    shown.press(escape)
    shown.press(down)
  }
}

fn check_screens(tree: Plan, in_force: Plan) {
  both = Plans.new(tree, in_force)
  for year in Year.all {
    check_heading_and_table(both, year)
    check_next_key(both, year)
    check_ledgers(both, year)
  }
}

// Each thing goes wrong once, by as little as it can: East lacks a box for Gahini, which then lacks
// a dose in week 52, and Kabare has a box too many in that week.
fn barely_troubled() -> Plan {
  plan_of(1, [
    store("East", interval: 51),
    clinic("Gahini", "East", demand: 1, interval: 52),
    clinic("Kabare", none, demand: 1, interval: 52, first_week: 52, space: 51),
  ])
}

test "one week that is off by one dose or one box is shown" {
  var shown = open(barely_troubled())
  expect shown.shows("1 overfull 2 short")
  expect shown.shows("East 1 51 1 0 51 100 - 1w")
  expect shown.shows("Gahini 1 52 1 0 51 100 - 1w")
  expect shown.shows("Kabare 1 52 52 0 52 51 1w -")

  for (keys, row) in [
    ("n\r{end}", "52 0 0 0 0 0 0 1 dose short"),
    ("n\r{end}", "52 0 52 0 1 51 52 1 box over"),
    ("n\r", "1 51 0 51 0 0 0 1 box not sent"),
  ] {
    shown.press(keys)
    expect shown.shows(row)
    shown.press(escape)
  }
}

test "a week that is both short and overfull is shown as both" {
  tree = plan_of(10, [
    store("Central", interval: 1),
    store("East", "Central", demand: 20, space: 0),
    clinic("Gahini", "East", first_week: 2),
  ])
  check_screens(tree, tree)
  expect ledger_row(Replay.of(tree), 2, 1).contains("10 doses short, 4 boxes not sent, 1 box over")
}

test "n goes round the sites that have trouble" {
  var shown = open(troubled())
  for expected in [3, 4, 0] {
    shown.press("n")
    expect shown.state.selected == expected
  }
}

test "n doesn't say that all is well if the other year has trouble" {
  var shown = open(store_and_clinic())
  shown.press("{down}{right}{right}n")
  expect shown.shows("No site is short or overfull in the settled year. Press f for the other.")
}

test "n doesn't promise that a plan is never short, since this one is in week 108" {
  tree = plan_of(100, [
    store("Store", first_week: 2, reserve: 2000, space: 37),
    clinic("A", "Store", demand: 100, interval: 12, first_week: 4, reserve: 200, space: 99),
    clinic("B", "Store", demand: 200, interval: 13, first_week: 7, reserve: 400, space: 99),
  ])
  expect settled_shortages(tree).first_where(row => row.turned_away > 0)?.week == 108

  var shown = open(tree)
  shown.press("n")
  expect shown.shows("No site is short or overfull in weeks 1 to 52. Later weeks aren't shown.")
}

// Few sketched plans are free of trouble, so these have room to spare, and larger reserves.
test "n says which weeks are clear, in any plan" (box: u8, now: List<Sketch>, was: List<Sketch>) {
  on_screen = sketched(box, now)
  roomy = on_screen.sites().map(site => Site { ..site, reserve: site.reserve * 10, space: 9999 })
  tree = plan_of(on_screen.doses_per_box, roomy)
  check_next_key(Plans.new(tree, each(tree, sketched(box, was))), each(Year.all))
}

test "every bad week is shown, and no good one" (box: u8, sketches: List<Sketch>) {
  check_screens(sketched(box, sketches), sketched(box, sketches))
}

test "that holds in both years, whatever plan is in force" (
  box: u8,
  now: List<Sketch>,
  was: List<Sketch>,
) {
  check_screens(sketched(box, now), sketched(box, was))
}
