// Suggestions have to be safe while the plan on screen takes over from the plan in force.
import server/scenarios
import ./helpers { clinic, first_weeks, plan_of, store }
import ./machine { press, saved_plans, start, with_plan }
import ./model { changeover_shortages, first_worse_week }
import ./plan { Plan, Weeks }
import ./plan_file
import ./plans { Plans }
import ./samples { crowded_country, example_file, three_levels }
import ./screen { Screen, clear, down, end, escape, left, open, open_both, right, up }

fn Screen.weeks(self) -> List<Weeks> { first_weeks(@state.plan()) }

fn Screen.choose(edit self, at: Size) { @press(up.repeat(@state.selected) + down.repeat(at)) }

// Chooses a store, asks for a suggestion, and accepts it if there is one.
fn Screen.relieve(edit self, at: Size) {
  @choose(at)
  @ask()
  if @text.contains("make these shifts") { @press("\r") }
}

test "a clinic isn't made to wait longer than its doses last" {
  var shown = open(plan_of(100, [
    store("Store", first_week: 4, reserve: 200, space: 5),
    clinic("Clinic", "Store", demand: 100, first_week: 2, reserve: 100, space: 9),
  ]))
  shown.relieve(0)
  expect shown.shows("Peaks: Store 6→2") and shown.weeks() is [1, 1] | [2, 2] | [3, 3]
}

test "a clinic with just enough doses to wait is still shifted alone" {
  var shown = open(plan_of(100, [
    store("Store", first_week: 4, reserve: 200, space: 5),
    clinic("Clinic", "Store", demand: 100, first_week: 2, reserve: 200, space: 9),
  ]))
  shown.relieve(0)
  expect shown.shows("Made 1 shift. Peaks: Store 6→2") and shown.weeks() == [4, 4]
}

test "a clinic isn't made to wait until its order is more than its store has" {
  var shown = open(plan_of(100, [
    store("Store", first_week: 4, space: 3),
    clinic("Clinic", "Store", demand: 100, first_week: 2, reserve: 200, space: 9),
  ]))
  shown.relieve(0)
  expect shown.shows("Peaks: Store 4→0") and shown.weeks() is [1, 1] | [2, 2]
}

test "nothing is suggested if every shift that helps has a shortage in its changeover" {
  tree = plan_of(100, [
    store("Central", first_week: 4, space: 0),
    store("District", "Central", first_week: 4, space: 3),
    clinic("Clinic", "District", demand: 100, space: 9),
  ])
  var shown = open(tree)
  shown.relieve(1)
  shown.press("\r")
  expect shown.text.contains("No shift was found") and shown.state.plan() == tree
}

test "two suggestions don't add up to a longer wait, even if the second is undone and asked again" {
  var shown = open(three_levels())
  shown.relieve(1)
  expect shown.weeks() == [3, 2, 2]
  if each(false, true) {
    shown.relieve(0)
    shown.press("u")
  }

  shown.relieve(0)
  expect shown.shows("Central 6→2") and shown.weeks() is [1, 1, 1] | [2, 2, 2]
}

test "a week that was set by hand counts as running only once it's put in force" {
  var shown = open(three_levels())
  shown.press("{down}{down}{right}")
  shown.relieve(0)
  expect shown.shows("Central 6→2") and shown.weeks() is [1, 1, 1] | [2, 2, 2]

  shown.press("up\r")
  shown.relieve(0)
  expect shown.shows("Made 2 shifts.") and shown.weeks() == [3, 3, 3]
}

test "while no site is in force, s only says to press p first" {
  var shown = open(Plan.empty())
  shown.press("aEast\t100\t\t\t\t3\rs")
  expect shown.state.mode is :tree and shown.shows("No site is in force yet, so press p first.")
  shown.press("p\rs")
  expect shown.shows("Relieve East")
}

test "the example's suggestion is safe in its changeover" {
  var shown = open(plan_file.decode(example_file).on_screen)
  shown.ask()
  expect shown.shows("Busogo every 4 weeks from week 1, not 3")
  shown.press("\r")
  expect shown.shows("Made 1 shift. Peaks: Musanze District 31→23")
}

// Accepts a suggestion, if there is one, and has the model play the changeover with and without it.
fn Screen.relieve_safely(edit self, at: Size, in_force: Plan) {
  before = copy @state.plan()
  @relieve(at)
  if @state.mode is not :tree { return @press(escape) }
  if @state.plan() == before { return }

  earlier = changeover_shortages(before, in_force)
  expect first_worse_week(earlier, changeover_shortages(@state.plan(), in_force)) is none
}

test "no run of suggestions causes or deepens a shortage in its changeover" (seed: u32) {
  tree = crowded_country(seed)
  var shown = open(tree)
  for at, node in reverse tree.nodes {
    if node.site.kind is :store { shown.relieve_safely(at, tree) }
  }
}

test "no suggestion does from a plan in force that is unlike the one on screen" (seeds: [u32; 2]) {
  tree = crowded_country(seeds[0])
  in_force = crowded_country(seeds[1]).with_box_size(tree.doses_per_box)
  var shown = open_both(Plans.new(tree, in_force))
  for at, node in reverse tree.nodes {
    if node.site.kind is :store { shown.relieve_safely(at, in_force) }
  }
}

test "no change by hand moves a week in force" {
  // A suggestion has just moved Clinic from week 1 to week 2.
  keys = each(
    "",
    right,
    "{left}{right}",
    "+",
    "e\t\t{clear}8\r",
    "e\t\t\t{clear}4\r",
    "{up}{right}",
    "e\r",
    "e Two\t0\t\t\t0\t0\r",
    "m{up}\r",
    "b0\r",
    "aAnnex\t5\t\t{clear}4\t\t9\r",
    "xaClinic\t5\t\t{clear}2\t\t9\r",
    "{right}u",
    "xu",
  )
  var shown = open(three_levels())
  shown.relieve(1)
  shown.press("{down}{keys}")
  expect shown.state.mode is :tree
  expect first_weeks(shown.state.plans().in_force) == [3, 2, 1]
}

table Change | keys: Str {
  later      | right
  lengthen   | "+"
  rename     | "ez\r"
  move       | "m{end}{up}\r"
  add        | "anew\t3\t\t{clear}2\t\t99\r"
  remove     | "x"
  enforce    | "p\r"
}

// Makes a change by hand, and returns the plan that should then be in force.
fn Screen.change(edit self, at: Size, change: Change, in_force: Plan) -> Plan {
  @choose(at)
  was = copy @state.site().name
  @press(change.keys)
  if @state.mode is not :tree { @press(escape) }
  if change is :enforce { return @state.plan() }
  if change is not :rename { return in_force }

  var sites = in_force.sites()
  for edit site in sites {
    if site.name == was { site.name = @state.site().name }
    if site.supplier == was { site.supplier = @state.site().name }
  }

  plan_of(in_force.doses_per_box, sites)
}

test "suggestions stay safe from the plan in force, with changes and reopening between them" (
  seed: u32,
  steps: [(u8, Change, Bool, Bool); 3],
) {
  var in_force = crowded_country(seed)
  var shown = open(in_force)
  for (choice, change, is_undone, is_reopened) in steps {
    at = choice % shown.state.plan().nodes.size
    shown.relieve_safely(at, in_force)

    versions = shown.state.history.size
    next = shown.change(at, change, in_force)
    if is_undone and shown.state.history.size > versions {
      shown.press("u")
    } else {
      in_force = next
    }

    if is_reopened {
      shown = open_both(plan_file.decode(plan_file.encode(shown.state.plans())))
    }

    expect shown.state.plans().in_force.value == in_force
  }
}

test "shifts aren't running until they're put in force, even after reopening" with scenarios {
  is_reopened = each(false, true)
  is_in_force = each(false, true)
  with_plan(three_levels(), () => {
    var running = start()
    press(running, "{down}s", "make these shifts")
    press(running, "\rw", "Saved the plan.")
    if is_reopened {
      running.type_text("q")
      expect running.wait_for_exit(1s) == 0
      running = start()
    }

    if is_in_force { press(running, "p\r", "now in force") }
    press(running, "{up}s", "make these shifts")
    press(running, "\r", "Central 6→2")
    press(running, "w", "Saved the plan.")
    weeks = first_weeks(saved_plans().on_screen)
    if is_in_force { expect weeks == [3, 3, 3] } else { expect weeks is [1, 1, 1] | [2, 2, 2] }
  })
}
