// These tests run the real main on a simulated machine, and type into it.
import tasks
import extra/tui
import server/scenarios { HostProcess, becomes_true, read_file, start_command, write_file }
import ./differences
import ./helpers { clinic, first_weeks, plan_of, store }
import ./main as program
import ./replay { Replay }
import ./samples { example_file, store_and_clinic, three_clinics, three_levels, two_districts }

fn file_of(tree: Plan) -> Text { plan_file.encode(Plans.in_force_as_it_stands(tree)) }

fn saved_plans(name: Str = "plan.json") -> Plans {
  plan_file.decode(read_file(name) else panic("there's no {name}"))
}

fn calendar_rows() -> List<Text> {
  saved = read_file("calendar.csv") else panic("there's no calendar")
  saved.lines()[1..].map(row => "{row}")
}

fn with_plan(scene: fn()) {
  original = file_of(two_districts())
  scenarios.run(program.main, autostart: false, files: [("plan.json", original)], scene)
}

fn shows(running: HostProcess, text: Str) -> Bool {
  var pane = tui.Pane.new(80, 24, 0)
  _ = pane.push(running.terminal_output().bytes)
  pane.frame(0).text().contains(text)
}

// Types the keys, and waits for the screen to show the text.
fn press(running: HostProcess, keys: Str, expected: Str) {
  running.type_text(keys)
  expect becomes_true(2s, () => shows(running, expected))
}

// A key that came straight after Escape would be read as Alt with that key.
fn press_escape(running: HostProcess) {
  running.type_text("\x1b")
  _ = tasks.sleep(1s)
}

fn start(arguments: Str = "plan.json") -> HostProcess {
  running = start_command(arguments, has_terminal: true)
  press(running, "", "Vaccine Supply Tree")
  running
}

// The keys + and - change this, since Central is selected at the start.
fn central_interval(name: Str = "plan.json") -> Int {
  saved_plans(name).on_screen.nodes[0].site.interval
}

test "nothing is saved until w, and then the plan opens as it was left" with scenarios {
  with_plan(() => {
    running = start()
    press(running, "+", "unsaved")
    expect central_interval() == 4
    press(running, "w", "Saved the plan.")
    running.type_text("+wq")
    expect running.wait_for_exit(1s) == 0 and central_interval() == 6
    press(start(), "+", "Every 7 weeks.")
  })
}

test "shifts aren't running until they're put in force, even after reopening" with scenarios {
  is_reopened = each(false, true)
  is_in_force = each(false, true)
  with_plan(() => {
    write_file("plan.json", file_of(three_levels()))
    var running = start()
    press(running, "\x1b[Bs", "make these shifts")
    press(running, "\rw", "Saved the plan.")
    if is_reopened {
      running.type_text("q")
      expect running.wait_for_exit(1s) == 0
      running = start()
    }

    if is_in_force { press(running, "p\r", "now in force") }
    press(running, "\x1b[As", "make these shifts")
    press(running, "\r", "Central 6→2")
    press(running, "w", "Saved the plan.")
    weeks = first_weeks(saved_plans().on_screen)
    if is_in_force { expect weeks == [3, 3, 3] } else { expect weeks is [1, 1, 1] | [2, 2, 2] }
  })
}

test "an unticked shift is offered again after reopening, and ticked" with scenarios {
  with_plan(() => {
    write_file("plan.json", file_of(three_clinics()))
    first = start()
    press(first, "s", "make these shifts")
    press(first, "\x1b[B \r", "Made 2 shifts.")
    first.type_text("wq")
    expect first.wait_for_exit(1s) == 0

    running = start()
    press(running, "s", "[x] Kabare")
    expect shows(running, "Peak 20→12 boxes") and shows(running, "Overfull weeks 13→0.")
    expect not shows(running, "] Gahini") and not shows(running, "] Rukara")
  })
}

test "a shifted and renamed clinic has the same first year after reopening" with scenarios {
  with_plan(() => {
    write_file("plan.json", file_of(store_and_clinic()))
    first = start()
    first.type_text("\x1b[B\x1b[C\x1b[Ce\x15Gahini\rwq")
    expect first.wait_for_exit(1s) == 0
    saved = saved_plans()
    expect saved.on_screen.nodes[1].site.name == "Gahini" and first_weeks(saved.on_screen) == [1, 4]
    expect saved.in_force.nodes[1].site.name == "Gahini" and first_weeks(saved.in_force) == [1, 2]

    running = start()
    press(running, "", "First year: 0 overfull, 1 short")
    press(running, "f\x1b[B", "short ··S{"·".repeat(49)}")
    press(running, "\r", "100 doses short")
    press_escape(running)

    expect differences.list(saved) == ["Gahini: first week 2 → 4"]
    press(running, "p", "Gahini: first week 2 → 4")
    press(running, "\r", "unsaved")
    expect shows(running, "0 overfull  0 short")
    press(running, "fw", "Saved the plan.")
    expect shows(running, "0 overfull  0 short")
    expect read_file("plan.json") is some(text) and not text.contains("in_force")
    press(running, "u", "First year: 0 overfull, 1 short")
    expect shows(running, "unsaved")
  })
}

test "a new plan's store opens with nothing, until it's put in force" with scenarios {
  with_plan(() => {
    first = start("new.json")
    press(first, "aEast\t100\t\t\x153\t\t3\r", "First year: 1 overfull, 1 short")
    press(first, "s", "press p first")
    press(first, "w", "Saved the plan.")
    expect read_file("new.json") is some(text) and text.ends_with("],\"in_force\":[\n]}\n")

    running = start("new.json")
    press(running, "s", "press p first")
    expect shows(running, "First year: 1 overfull, 1 short") and not shows(running, "unsaved")
    press(running, "p\r", "now in force")
    expect shows(running, "1 overfull  0 short")
    press(running, "f", "Showing the first year")
    expect shows(running, "1 overfull  0 short")
  })
}

test "quitting asks about unsaved changes" with scenarios {
  (answer, interval) = each(("w", 5), ("d", 4))
  with_plan(() => {
    running = start()
    press(running, "+q", "The plan has unsaved changes")
    running.type_text(answer)
    expect running.wait_for_exit(1s) == 0 and central_interval() == interval
  })
}

test "after choosing to stay, a save doesn't quit" with scenarios {
  with_plan(() => {
    running = start()
    press(running, "+q", "The plan has unsaved changes")
    press_escape(running)
    press(running, "w", "Saved the plan.")
    press(running, "+", "Every 6 weeks.")
  })
}

test "a new plan's file is made at the first save" with scenarios {
  with_plan(() => {
    press(start("new.json"), "aEast\t0\t\t\t\t9\rw", "Saved the plan.")
    expect central_interval("new.json") == 4 and saved_plans("new.json").in_force.nodes.is_empty()
  })
}

test "a plan that can't be saved keeps the program open" with scenarios {
  with_plan(() => {
    running = start("gone/plan.json")
    press(running, "aEast\t0\t\t\t\t9\rqw", "Not saved")
    press(running, "+", "Every 5 weeks.")
  })
}

test "of two planners who save at once, one is asked before overwriting the other" with scenarios {
  with_plan(() => {
    planners = [start(), start()]
    planners[0].type_text("+w")
    planners[1].type_text("-w")
    expect becomes_true(2s, () => central_interval() != 4)
    (second, interval) = if central_interval() == 5 { (1, 3) } else { (0, 5) }
    press(planners[second], "", "Something else has changed the file")
    expect central_interval() != interval
    press(planners[second], "o", "Saved the plan.")
    expect central_interval() == interval
  })
}

test "a file in which only in_force was changed isn't overwritten without asking" with scenarios {
  with_plan(() => {
    running = start()
    write_file("plan.json", plan_file.encode(Plans.new(two_districts(), plan_of(10, []))))
    press(running, "+w", "Something else has changed the file")
  })
}

test "a file whose in_force lacks a supplier is refused and left alone" with scenarios {
  with_plan(() => {
    write_file("plan.json", file_of(store_and_clinic()))
    running = start()
    running.type_text("b\x15200\re\x15Depot\rwq")
    expect running.wait_for_exit(1s) == 0
    saved = read_file("plan.json") else panic("there's no plan")
    expect saved.contains("Depot") and not saved.contains("in_force")

    spoiled = saved.replace("\n]}", "\n],\"in_force\":[{saved.lines()[2]}]}")
    write_file("plan.json", spoiled)
    again = start_command("plan.json", has_terminal: true)
    expect again.wait_for_exit(1s) == 1 and read_file("plan.json") == spoiled
    expect again.terminal_output().contains(`"in_force": there is no supplier called Depot`)
  })
}

test "a file that spells a supplier in another case is refused and left alone" with scenarios {
  sites = [store("Store", space: 9), clinic("A", "Store", demand: 100, space: 9)]
  misspelled = file_of(plan_of(100, sites)).replace(`"supplier":"Store"`, `"supplier":"store"`)
  with_plan(() => {
    write_file("plan.json", misspelled)
    running = start_command("plan.json", has_terminal: true)
    expect running.wait_for_exit(1s) == 1 and read_file("plan.json") == misspelled
    expect running.terminal_output()
      .contains("can't read the plan: there is no supplier called store")
  })
}

test "a file that was spoiled meanwhile isn't overwritten without asking" with scenarios {
  with_plan(() => {
    running = start()
    write_file("plan.json", "half an edit")
    press(running, "+w", "Something else has changed the file")
    expect read_file("plan.json") == "half an edit"

    // Escape leaves the file alone, and the changes still count as unsaved.
    press_escape(running)
    press(running, "q", "The plan has unsaved changes")
    expect read_file("plan.json") == "half an edit"
    press(running, "w", "Something else has changed the file")
    expect read_file("plan.json") == "half an edit"
  })
}

test "changes are rescued at a hangup or Ctrl-C, and the plan is left alone" with scenarios {
  with_plan(() => {
    running = start()
    press(running, "+", "unsaved")
    if each(true, false) { running.signal(:hup) } else { running.type_text("\x03") }
    _ = running.wait_for_exit(10s)
    expect central_interval() == 4 and central_interval(rescue_name) == 5
    expect saved_plans(rescue_name).in_force.value == two_districts()
  })
}

test "a rescue replaces no earlier one, even if that is the plan that's open" with scenarios {
  (name, keys, interval) = each(("plan.json", "-", 3), (rescue_name, "+", 6))
  with_plan(() => {
    first = start()
    press(first, "+", "unsaved")
    first.type_text("\x03")
    expect first.wait_for_exit(10s) == 130

    second = start(name)
    press(second, keys, "Every {interval} weeks.")
    second.type_text("\x03")
    expect second.wait_for_exit(10s) == 130
    expect central_interval(rescue_name) == 5
    expect central_interval("unsaved-plan-2.json") == interval
    expect second.terminal_output().contains("the unsaved changes are in ./unsaved-plan-2.json")
  })
}

test "a rescue takes the first name that is free" with scenarios {
  others = [
    ("plan.json", file_of(three_clinics())),
    ("unsaved-plan.json", "first"),
    ("unsaved-plan-2.json", "second"),
  ]
  with_plan(() => {
    for (name, contents) in others { write_file(name, contents) }
    running = start()
    press(running, "+", "unsaved")
    running.type_text("\x03")
    expect running.wait_for_exit(10s) == 130
    expect running.terminal_output().contains("the unsaved changes are in ./unsaved-plan-3.json")
    expect central_interval("unsaved-plan-3.json") == 5
    for (name, contents) in others { expect read_file(name) == contents }
  })
}

test "two planners whose terminals close at once both keep their changes" with scenarios {
  with_plan(() => {
    planners = [start(), start()]
    press(planners[0], "+", "unsaved")
    press(planners[1], "-", "unsaved")
    for running in planners { running.signal(:hup) }
    for running in planners { _ = running.wait_for_exit(10s) }
    expect [rescue_name, "unsaved-plan-2.json"].map(name => central_interval(name)).sorted()
      == [3, 5]
  })
}

test "c saves the calendar of the plan on the screen, even if that isn't saved" with scenarios {
  (arguments, name) = each(("plan.json", "calendar.csv"), ("plan.json --calendar y.csv", "y.csv"))
  with_plan(() => {
    press(start(arguments), "+c", "Saved the delivery calendar for the settled year in {name}.")
    saved = read_file(name) else panic("it wasn't saved")
    expect saved.contains("\n6,,Central,") and not saved.contains("\n5,,Central,")
  })
}

test "each calendar replaces the last, and has just the deliveries of the plan by then"
    with scenarios {
  with_plan(() => {
    running = start()
    var earlier = ""
    for change in ["", "+", "\x1b[B\x1b[Bm\x1b[B\r", "x", "u", "b0\r"] {
      press(running, "{change}c", "Saved the delivery calendar")
      press(running, "w", "Saved the plan.")
      saved = saved_plans().on_screen
      expected = calendar.to_csv(Replay.of(saved))
      expect read_file("calendar.csv") == expected and expected != earlier
      earlier = expected
    }
  })
}

test "c saves the year that is shown, and says which" with scenarios {
  with_plan(() => {
    write_file("plan.json", file_of(store_and_clinic()))
    running = start()
    press(running, "\x1b[B\x1b[C\x1b[Cfc", "calendar for the first year in calendar.csv.")
    expect calendar_rows()[..3] == [
      "1,,Store,4,400,0",
      "4,Store,Clinic,5,500,0",
      "5,,Store,5,500,0",
    ]

    press(running, "fc", "calendar for the settled year in calendar.csv.")
    expect calendar_rows()[..3] == [
      "1,,Store,4,400,0",
      "4,Store,Clinic,4,400,0",
      "5,,Store,4,400,0",
    ]
  })
}

test "c replaces any other file that --calendar names, without asking" with scenarios {
  with_plan(() => {
    for name in ["plan.json", "other.json"] { write_file(name, file_of(three_clinics())) }
    running = start("plan.json --calendar other.json")
    press(running, "c", "Saved the delivery calendar for the settled year in other.json.")
    expect read_file("other.json") is some(saved) and saved.lines()[1] == "1,,Store,24,2400,0"
  })
}

test "a calendar that can't be saved is reported, and never replaces the plan" with scenarios {
  name = each("./plan.json", "gone/calendar.csv")
  with_plan(() => {
    press(start("plan.json --calendar {name}"), "c", "Not saved")
    expect central_interval() == 4
  })
}

test "a long path doesn't hide why the calendar wasn't saved" with scenarios {
  path = "Documents/immunization/planning/2027/northern-province/calendar.csv"
  with_plan(() => {
    write_file("plan.json", example_file)
    running = start("plan.json --calendar {path}")
    press(running, "c", "Not saved")
    expect shows(running, "no such file or folder")
  })
}

test "a failed save shows its whole reason, and what fits of any path" (
  pieces: [(u8, u8); 4],
  extra_columns: u8,
) with scenarios {
  key = each("w", "c")
  folders =
    pieces.map(((letter, count)) => ["a", "é", "漢", "e\u{301}"][letter % 4].repeat(count % 30 + 1))
  path = "{folders.join("/")}/x.y"
  columns = 80 + extra_columns % 60
  with_plan(() => {
    running = start(if key == "w" { path } else { "plan.json --calendar {path}" })
    running.resize(columns, 24)
    press(running, key, "Not saved")

    var pane = tui.Pane.new(columns, 24, 0)
    _ = pane.push(running.terminal_output().bytes)
    line = pane.frame(0).text().lines()[22].trim_end()
    whole = "Not saved: \"{path}\": no such file or folder"
    if tui.display_width(whole) <= columns {
      expect line == whole
    } else {
      expect line.starts_with("Not saved: \"…")
        and whole.ends_with(line.trim_prefix("Not saved: \"…"))
      expect line.ends_with("/x.y\": no such file or folder")
        and tui.display_width(line) >= columns - 1
    }
  })
}

test "the calendar isn't saved under the name of a plan that has no file yet" with scenarios {
  (arguments, name) = each(
    ("new.json --calendar new.json", "new.json"),
    ("new.json --calendar ./new.json", "new.json"),
    ("calendar.csv", "calendar.csv"),
  )
  with_plan(() => {
    press(start(arguments), "c", "the calendar would replace the plan")
    expect read_file(name) is none
  })
}

test "whatever fails during a save, the file holds the old plan or the new one" with scenarios {
  with_plan(() => {
    running = start()
    simulate(() => {
      running.type_text("+w")
      _ = tasks.sleep(1s)
    })

    expect central_interval() is 4 | 5
    if running.terminal_output().contains("Saved the plan.") { expect central_interval() == 5 }
  })
}

test "whatever fails, the calendar is the old one or all of the new one" with scenarios {
  whole = calendar.to_csv(Replay.of(two_districts()))
  with_plan(() => {
    write_file("calendar.csv", "last year's")
    running = start()
    simulate(() => {
      running.type_text("c")
      _ = tasks.sleep(1s)
    })

    found = read_file("calendar.csv")
    expect found == whole or found == "last year's"
    if shows(running, "Saved the delivery calendar") { expect found == whole }
  })
}
