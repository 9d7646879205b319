// All of the program's reading and saving.
import io
import ./app { App }
import ./plan { Plan }
import ./plan_file

// Where unsaved changes go if the program is stopped from outside.
pub const rescue_name = "unsaved-plan.json"

data ChangedElsewhere {}

// A file that isn't there yet is an empty plan.
pub fn load(path: Path) -> Plan {
  contents = io.read(path) catch io.Error { reason: :missing, .. } { return Plan.empty() }
  plan_file.decode(contents)
}

// Does whatever saving the last key asked for.
pub fn carry_out_request(edit state: App, plan_path: Path) {
  request = state.request.take() else return
  match request {
    :save_plan => save_plan(edit state, plan_path, overwrites: false)
    :overwrite_plan => save_plan(edit state, plan_path, overwrites: true)
  }
}

fn save_plan(edit state: App, path: Path, overwrites: Bool) {
  io.update(path, contents => {
    if not overwrites and contents is some(found) and not holds(found, state.saved.value) {
      fail ChangedElsewhere {}
    }

    plan_file.encode(state.plan()).into_bytes()
  }) catch e {
    return match e {
      ChangedElsewhere(_) => state.mode = :confirming_overwrite
      io.Error(problem) => state.report_not_saved("{problem}")
    }
  }

  state.report_saved()
}

fn holds(contents: [u8], expected: Plan) -> Bool {
  found = plan_file.decode(contents) catch _ { return false }
  found == expected
}

pub fn rescue(unsaved: Plan) {
  as_cleanup(() => io.save(rescue_name, plan_file.encode(unsaved)))
}
