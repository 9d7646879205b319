// Opening, saving and rescuing a plan, and saving its calendar, through the real main.
import tasks
import extra/tui
import server/scenarios { becomes_true, read_file, start_command, write_file }
import ./helpers { clinic, plan_of, store }
import ./machine { file_of, press, press_escape, saved_plans, shows, start, with_plan }
import ./replay { Replay }
import ./samples { example_file, store_and_clinic, three_clinics, two_districts }
import ./screen { clear, ctrl_c, down, right }

fn calendar_rows() -> List<Text> {
  saved = read_file("calendar.csv") else panic("there's no calendar")
  saved.lines()[1..].map(row => "{row}")
}

// The keys + and - change this, since Central is selected at the start.
fn central_interval(name: Str = "plan.json") -> Int {
  saved_plans(name).on_screen.nodes[0].site.interval
}

test "nothing is saved until w, and then the plan opens as it was left" with scenarios {
  with_plan(two_districts(), () => {
    running = start()
    press(running, "+", "unsaved")
    expect central_interval() == 4
    press(running, "w", "Saved the plan.")
    running.type_text("+wq")
    expect running.wait_for_exit(1s) == 0 and central_interval() == 6
    press(start(), "+", "Every 7 weeks.")
  })
}

test "quitting asks about unsaved changes" with scenarios {
  (answer, interval) = each(("w", 5), ("d", 4))
  with_plan(two_districts(), () => {
    running = start()
    press(running, "+q", "The plan has unsaved changes")
    running.type_text(answer)
    expect running.wait_for_exit(1s) == 0 and central_interval() == interval
  })
}

test "after choosing to stay, a save doesn't quit" with scenarios {
  with_plan(two_districts(), () => {
    running = start()
    press(running, "+q", "The plan has unsaved changes")
    press_escape(running)
    press(running, "w", "Saved the plan.")
    press(running, "+", "Every 6 weeks.")
  })
}

test "a new plan's file is made at the first save" with scenarios {
  with_plan(two_districts(), () => {
    press(start("new.json"), "aEast\t0\t\t\t\t9\rw", "Saved the plan.")
    expect central_interval("new.json") == 4 and saved_plans("new.json").in_force.nodes.is_empty()
  })
}

test "a plan that can't be saved keeps the program open" with scenarios {
  with_plan(two_districts(), () => {
    running = start("gone/plan.json")
    press(running, "aEast\t0\t\t\t\t9\rqw", "Not saved")
    press(running, "+", "Every 5 weeks.")
  })
}

test "of two planners who save at once, one is asked before overwriting the other" with scenarios {
  with_plan(two_districts(), () => {
    planners = [start(), start()]
    planners[0].type_text("+w")
    planners[1].type_text("-w")
    expect becomes_true(2s, () => central_interval() != 4)
    (second, interval) = if central_interval() == 5 { (1, 3) } else { (0, 5) }
    press(planners[second], "", "Something else has changed the file")
    expect central_interval() != interval
    press(planners[second], "o", "Saved the plan.")
    expect central_interval() == interval
  })
}

test "a file in which only in_force was changed isn't overwritten without asking" with scenarios {
  with_plan(two_districts(), () => {
    running = start()
    write_file("plan.json", plan_file.encode(Plans.new(two_districts(), plan_of(10, []))))
    press(running, "+w", "Something else has changed the file")
  })
}

test "a file whose in_force lacks a supplier is refused and left alone" with scenarios {
  with_plan(store_and_clinic(), () => {
    running = start()
    running.type_text("b{clear}200\re{clear}Depot\rwq")
    expect running.wait_for_exit(1s) == 0
    saved = read_file("plan.json") else panic("there's no plan")
    expect saved.contains("Depot") and not saved.contains("in_force")

    spoiled = saved.replace("\n]}", "\n],\"in_force\":[{saved.lines()[2]}]}")
    write_file("plan.json", spoiled)
    again = start_command("plan.json", has_terminal: true)
    expect again.wait_for_exit(1s) == 1 and read_file("plan.json") == spoiled
    expect again.terminal_output().contains(`"in_force": there is no supplier called Depot`)
  })
}

test "a file that spells a supplier in another case is refused and left alone" with scenarios {
  sites = [store("Store", space: 9), clinic("A", "Store", demand: 100, space: 9)]
  tree = plan_of(100, sites)
  misspelled = file_of(tree).replace(`"supplier":"Store"`, `"supplier":"store"`)
  with_plan(tree, () => {
    write_file("plan.json", misspelled)
    running = start_command("plan.json", has_terminal: true)
    expect running.wait_for_exit(1s) == 1 and read_file("plan.json") == misspelled
    expect running.terminal_output()
      .contains("can't read the plan: there is no supplier called store")
  })
}

test "a file that was spoiled meanwhile isn't overwritten without asking" with scenarios {
  with_plan(two_districts(), () => {
    running = start()
    write_file("plan.json", "half an edit")
    press(running, "+w", "Something else has changed the file")
    expect read_file("plan.json") == "half an edit"

    // Escape leaves the file alone, and the changes still count as unsaved.
    press_escape(running)
    press(running, "q", "The plan has unsaved changes")
    expect read_file("plan.json") == "half an edit"
    press(running, "w", "Something else has changed the file")
    expect read_file("plan.json") == "half an edit"
  })
}

test "changes are rescued at a hangup or Ctrl-C, and the plan is left alone" with scenarios {
  with_plan(two_districts(), () => {
    running = start()
    press(running, "+", "unsaved")
    if each(true, false) { running.signal(:hup) } else { running.type_text(ctrl_c) }
    _ = running.wait_for_exit(10s)
    expect central_interval() == 4 and central_interval(rescue_name) == 5
    expect saved_plans(rescue_name).in_force.value == two_districts()
  })
}

test "a rescue replaces no earlier one, even if that is the plan that's open" with scenarios {
  (name, keys, interval) = each(("plan.json", "-", 3), (rescue_name, "+", 6))
  with_plan(two_districts(), () => {
    first = start()
    press(first, "+", "unsaved")
    first.type_text(ctrl_c)
    expect first.wait_for_exit(10s) == 130

    second = start(name)
    press(second, keys, "Every {interval} weeks.")
    second.type_text(ctrl_c)
    expect second.wait_for_exit(10s) == 130
    expect central_interval(rescue_name) == 5
    expect central_interval("unsaved-plan-2.json") == interval
    expect second.terminal_output().contains("the unsaved changes are in ./unsaved-plan-2.json")
  })
}

test "a rescue takes the first name that is free" with scenarios {
  earlier = [("unsaved-plan.json", "first"), ("unsaved-plan-2.json", "second")]
  with_plan(three_clinics(), () => {
    for (name, contents) in earlier { write_file(name, contents) }
    running = start()
    press(running, "+", "unsaved")
    running.type_text(ctrl_c)
    expect running.wait_for_exit(10s) == 130
    expect running.terminal_output().contains("the unsaved changes are in ./unsaved-plan-3.json")
    expect central_interval("unsaved-plan-3.json") == 5
    expect read_file("plan.json") == file_of(three_clinics())
    for (name, contents) in earlier { expect read_file(name) == contents }
  })
}

test "two planners whose terminals close at once both keep their changes" with scenarios {
  with_plan(two_districts(), () => {
    planners = [start(), start()]
    press(planners[0], "+", "unsaved")
    press(planners[1], "-", "unsaved")
    for running in planners { running.signal(:hup) }
    for running in planners { _ = running.wait_for_exit(10s) }
    expect [rescue_name, "unsaved-plan-2.json"].map(name => central_interval(name)).sorted()
      == [3, 5]
  })
}

test "c saves the calendar of the plan on the screen, even if that isn't saved" with scenarios {
  (arguments, name) = each(("plan.json", "calendar.csv"), ("plan.json --calendar y.csv", "y.csv"))
  with_plan(two_districts(), () => {
    press(start(arguments), "+c", "Saved the delivery calendar for the settled year in {name}.")
    saved = read_file(name) else panic("it wasn't saved")
    expect saved.contains("\n6,,Central,") and not saved.contains("\n5,,Central,")
  })
}

test "each calendar replaces the last, and has just the deliveries of the plan by then"
    with scenarios {
  with_plan(two_districts(), () => {
    running = start()
    var earlier = ""
    for change in ["", "+", "{down}{down}m{down}\r", "x", "u", "b0\r"] {
      press(running, "{change}c", "Saved the delivery calendar")
      press(running, "w", "Saved the plan.")
      saved = saved_plans().on_screen
      expected = calendar.to_csv(Replay.of(saved))
      expect read_file("calendar.csv") == expected and expected != earlier
      earlier = expected
    }
  })
}

test "c saves the year that is shown, and says which" with scenarios {
  with_plan(store_and_clinic(), () => {
    running = start()
    press(running, "{down}{right}{right}fc", "calendar for the first year in calendar.csv.")
    expect calendar_rows()[..3] == [
      "1,,Store,4,400,0",
      "4,Store,Clinic,5,500,0",
      "5,,Store,5,500,0",
    ]

    press(running, "fc", "calendar for the settled year in calendar.csv.")
    expect calendar_rows()[..3] == [
      "1,,Store,4,400,0",
      "4,Store,Clinic,4,400,0",
      "5,,Store,4,400,0",
    ]
  })
}

test "c replaces any other file that --calendar names, without asking" with scenarios {
  with_plan(three_clinics(), () => {
    write_file("other.json", file_of(three_clinics()))
    running = start("plan.json --calendar other.json")
    press(running, "c", "Saved the delivery calendar for the settled year in other.json.")
    expect read_file("other.json") is some(saved) and saved.lines()[1] == "1,,Store,24,2400,0"
  })
}

test "a calendar that can't be saved is reported, and never replaces the plan" with scenarios {
  name = each("./plan.json", "gone/calendar.csv")
  with_plan(two_districts(), () => {
    press(start("plan.json --calendar {name}"), "c", "Not saved")
    expect central_interval() == 4
  })
}

test "a long path doesn't hide why the calendar wasn't saved" with scenarios {
  path = "Documents/immunization/planning/2027/northern-province/calendar.csv"
  with_plan(two_districts(), () => {
    write_file("plan.json", example_file)
    running = start("plan.json --calendar {path}")
    press(running, "c", "Not saved")
    expect shows(running, "no such file or folder")
  })
}

test "a failed save shows its whole reason, and what fits of any path" (
  pieces: [(u8, u8); 4],
  extra_columns: u8,
) with scenarios {
  key = each("w", "c")
  folders =
    pieces.map(((letter, count)) => ["a", "é", "漢", "e\u{301}"][letter % 4].repeat(count % 30 + 1))
  path = "{folders.join("/")}/x.y"
  columns = 80 + extra_columns % 60
  with_plan(two_districts(), () => {
    running = start(if key == "w" { path } else { "plan.json --calendar {path}" })
    running.resize(columns, 24)
    press(running, key, "Not saved")

    var pane = tui.Pane.new(columns, 24, 0)
    _ = pane.push(running.terminal_output().bytes)
    line = pane.frame(0).text().lines()[22].trim_end()
    whole = "Not saved: \"{path}\": no such file or folder"
    if tui.display_width(whole) <= columns {
      expect line == whole
    } else {
      expect line.starts_with("Not saved: \"…")
        and whole.ends_with(line.trim_prefix("Not saved: \"…"))
      expect line.ends_with("/x.y\": no such file or folder")
        and tui.display_width(line) >= columns - 1
    }
  })
}

test "the calendar isn't saved under the name of a plan that has no file yet" with scenarios {
  (arguments, name) = each(
    ("new.json --calendar new.json", "new.json"),
    ("new.json --calendar ./new.json", "new.json"),
    ("calendar.csv", "calendar.csv"),
  )
  with_plan(two_districts(), () => {
    press(start(arguments), "c", "the calendar would replace the plan")
    expect read_file(name) is none
  })
}

test "whatever fails during a save, the file holds the old plan or the new one" with scenarios {
  with_plan(two_districts(), () => {
    running = start()
    simulate(() => {
      running.type_text("+w")
      _ = tasks.sleep(1s)
    })

    expect central_interval() is 4 | 5
    if running.terminal_output().contains("Saved the plan.") { expect central_interval() == 5 }
  })
}

test "whatever fails, the calendar is the old one or all of the new one" with scenarios {
  whole = calendar.to_csv(Replay.of(two_districts()))
  with_plan(two_districts(), () => {
    write_file("calendar.csv", "last year's")
    running = start()
    simulate(() => {
      running.type_text("c")
      _ = tasks.sleep(1s)
    })

    found = read_file("calendar.csv")
    expect found == whole or found == "last year's"
    if shows(running, "Saved the delivery calendar") { expect found == whole }
  })
}
