// All of the program's reading and saving.
import io
import ./app { App }
import ./calendar
import ./plan { Plan }
import ./plan_file
import ./plans { Plans }

// Where unsaved changes go if the program is stopped from outside, unless the name is taken.
pub const rescue_name = "unsaved-plan.json"

pub data Paths { plan: Path, calendar: Path }

data ChangedElsewhere {}

// A file that isn't there yet is an empty plan.
pub fn load(path: Path) -> Plans {
  contents = io.read(path) catch io.Error { reason: :missing, .. } {
    return Plans.in_force_as_it_stands(Plan.empty())
  }

  plan_file.decode(contents)
}

// Does whatever saving the last key asked for.
pub fn carry_out_request(edit state: App, paths: Paths) {
  request = state.request.take() else return
  match request {
    :save_plan => save_plan(edit state, paths.plan, overwrites: false)
    :overwrite_plan => save_plan(edit state, paths.plan, overwrites: true)
    :save_calendar => save_calendar(edit state, paths) catch e { state.report_not_saved(e) }
  }
}

fn save_plan(edit state: App, path: Path, overwrites: Bool) {
  claim before App.report_saved { io.update returned _ }

  io.update(path, contents => {
    if not overwrites and contents is some(found) and not holds(found, state.saved.value) {
      fail ChangedElsewhere {}
    }

    plan_file.encode(state.plans()).into_bytes()
  }) catch e {
    return match e {
      ChangedElsewhere(_) => state.mode = :confirming_overwrite
      io.Error(problem) => state.report_not_saved(problem)
    }
  }

  state.report_saved()
}

fn holds(contents: [u8], expected: Plans) -> Bool {
  found = plan_file.decode(contents) catch _ { return false }
  found == expected
}

fn save_calendar(edit state: App, paths: Paths) {
  claim before io.save(path, contents, _) {
    identical(path, paths.calendar)
      and (any io.is_same_file(first, second) returned is_same {
        identical(first, path) and identical(second, paths.plan) and not is_same
      })
      and (any io.is_within(first, second) returned is_same {
        identical(first, path) and identical(second, paths.plan) and not is_same
      })
      and contents == calendar.to_csv((old state).outlook().replay).bytes
  }

  // A new plan has no file yet, and then only the paths can be compared.
  if io.is_same_file(paths.calendar, paths.plan) or io.is_within(paths.calendar, paths.plan) {
    state.notice = :plain("Not saved: the calendar would replace the plan")
    return
  }

  io.save(paths.calendar, calendar.to_csv(state.outlook().replay))
  place = paths.calendar.display()
  state.notice = :plain("Saved the delivery calendar for the {state.year.words} in {place}.")
}

// Returns the name of the new file. An earlier one may be the only copy of someone's work.
pub fn rescue(unsaved: Plans) -> Path {
  contents = plan_file.encode(unsaved)
  var path: Path = rescue_name, number = 1
  while not as_cleanup(() => save_if_free(path, contents)) {
    number += 1
    path = "unsaved-plan-{number}.json"
  }

  path
}

fn save_if_free(path: Path, contents: Str) -> Bool {
  io.save_new(path, contents) catch io.Error { reason: :exists, .. } { return false }
  true
}
