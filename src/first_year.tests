// Changes by hand, and what the planner then sees of their first year.
import server/scenarios { read_file }
import ./calendar
import ./differences
import ./helpers { first_weeks }
import ./machine { press, press_escape, saved_plans, shows, start, with_plan }
import ./plan_file
import ./samples { example_file, store_and_clinic, two_districts }
import ./screen { Screen, clear, down, escape, open, open_both, right }

fn Screen.calendar(self) -> Text { calendar.to_csv(@state.outlook().replay) }

test "a clinic that is shifted later runs out once, which only the first year shows" {
  var shown = open(store_and_clinic())
  shown.press("{down}{right}{right}")
  expect shown.shows("0 overfull 0 short") and shown.shows("First year: 0 overfull, 1 short")
  shown.press("f")
  expect shown.shows("0 overfull 1 short") and shown.shows("Settled year: 0 overfull, 0 short")
  expect shown.state.outlook().standings[1].short_weeks == [3]
  shown.press("\r")
  expect shown.shows("1 200 0 0 100 100 2") and shown.shows("3 0 0 0 0 0 0 100 doses short")
}

test "a store that gives up its reserve still has to use it up" {
  var shown = open(store_and_clinic())
  shown.press("e\t\t\t{clear}2\t{clear}0\t{clear}3\r")
  expect shown.shows("Store 100 4 2 0 0 -8 3 - -") and shown.shows("Clinic 100 4 2 100 5 5 - - 4")
  expect shown.shows("Peak/space by level 1: 0/3 2: 5/5") and shown.shows("Peaks: Store 8→0")

  shown.press("f")
  expect shown.shows("Store 100 4 2 0 4 -4 3 1w -") and shown.shows("Clinic 100 4 2 100 5 5 - - 9")
  expect shown.shows("Peak/space by level 1: 4/3 2: 5/5") and not shown.text.contains("8→0")
  expect shown.state.outlook().standings[0].overfull_weeks == [1]
  expect shown.calendar().lines().first_where(row => row.contains(",,Store,")) == "6,,Store,4,400,0"
}

test "a new site opens with nothing, and a removed one's doses leave with it" {
  var shown = open(store_and_clinic())
  shown.press("{down}xaPost\t100\t\t{clear}3\t{clear}100\t5\rf")
  expect shown.state.outlook().standings[1].short_weeks == [1, 2]
  expect shown.state.outlook().replay.entry(1, 0).opening == 400
  shown.press("\r")
  expect shown.shows("1 0 0 0 0 0 0 100 doses short")
    and shown.shows("2 0 0 0 0 0 0 100 doses short")
  expect shown.shows("3 0 500 0 100 400 5")
  shown.press(escape)
  shown.press("e{clear}clinic\r")
  expect shown.text.contains("Not changed") and shown.state.site().name == "Post"
}

test "a new box size and a rename leave the two years alike" {
  var shown = open(store_and_clinic())
  shown.press("b{clear}200\re{clear}Depot\r")
  settled = shown.calendar()
  shown.press("f")
  expect shown.calendar() == settled and settled.contains(",Depot,Clinic,2,400,0")
}

test "a district can't fill the first order of a clinic that has moved to it" {
  var shown = open_both(plan_file.decode(example_file))
  shown.press("{down.repeat(12)}m{down}\r")
  expect shown.shows("1 overfull 1 short") and shown.shows("First year: 1 overfull, 2 short")
  expect shown.calendar().lines().has("2,Rusizi District,Karangazi,9,900,0")
  shown.press("f")
  expect shown.calendar().lines().has("2,Rusizi District,Karangazi,6,600,3")
}

test "23 of the example's 67 shifts by hand leave a site short only in the first year" {
  opened = plan_file.decode(example_file)
  var shifts = 0, hidden = 0
  for at, node in opened.on_screen.nodes {
    var shown = open_both(opened)
    shown.press(down.repeat(at))
    for _ in 1..node.site.interval {
      shown.press(right)
      both = shown.state.years
      shifts += 1
      for site, standing in both.first.standings {
        if standing.is_short() and not both.settled.standings[site].is_short() {
          hidden += 1
          break
        }
      }
    }
  }

  expect (hidden, shifts) == (23, 67)
}

test "a shifted and renamed clinic has the same first year after reopening" with scenarios {
  with_plan(store_and_clinic(), () => {
    first = start()
    first.type_text("{down}{right}{right}e{clear}Gahini\rwq")
    expect first.wait_for_exit(1s) == 0
    saved = saved_plans()
    expect saved.on_screen.nodes[1].site.name == "Gahini" and first_weeks(saved.on_screen) == [1, 4]
    expect saved.in_force.nodes[1].site.name == "Gahini" and first_weeks(saved.in_force) == [1, 2]

    running = start()
    press(running, "", "First year: 0 overfull, 1 short")
    press(running, "f{down}", "short ··S{"·".repeat(49)}")
    press(running, "\r", "100 doses short")
    press_escape(running)

    expect differences.list(saved) == ["Gahini: first week 2 → 4"]
    press(running, "p", "Gahini: first week 2 → 4")
    press(running, "\r", "unsaved")
    expect shows(running, "0 overfull  0 short")
    press(running, "fw", "Saved the plan.")
    expect shows(running, "0 overfull  0 short")
    expect read_file("plan.json") is some(text) and not text.contains("in_force")
    press(running, "u", "First year: 0 overfull, 1 short")
    expect shows(running, "unsaved")
  })
}

test "a new plan's store opens with nothing, until it's put in force" with scenarios {
  with_plan(two_districts(), () => {
    first = start("new.json")
    press(first, "aEast\t100\t\t{clear}3\t\t3\r", "First year: 1 overfull, 1 short")
    press(first, "s", "press p first")
    press(first, "w", "Saved the plan.")
    expect read_file("new.json") is some(text) and text.ends_with("],\"in_force\":[\n]}\n")

    running = start("new.json")
    press(running, "s", "press p first")
    expect shows(running, "First year: 1 overfull, 1 short") and not shows(running, "unsaved")
    press(running, "p\r", "now in force")
    expect shows(running, "1 overfull  0 short")
    press(running, "f", "Showing the first year")
    expect shows(running, "1 overfull  0 short")
  })
}
