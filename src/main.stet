// vaccine-tree PLAN [--calendar FILE]
//
// Shows the tree of stores and clinics in PLAN, until the planner quits.
import cli
import io
import screen_io { ScreenIo }
import system
import terminal
import extra/term_ui as ui
import ./app { App }
import ./files
import ./plan_file
import ./view

// Shows the refrigerator space that each store and clinic in PLAN needs.
data Options {
  plan: cli.File,
  calendar: cli.File?,  // save the delivery calendar here, and not in calendar.csv
}

Options is cli.Cli { plan as "PLAN" }

// How long the program has to finish after a signal such as SIGTERM. Any limit would lose the
// unsaved changes if the work in hand took longer.
const time_to_stop = forever

// The exit code with which a shell reports Ctrl-C.
const interrupted: u8 = 130

// Nothing is written in place: each of these saves writes a whole file, or none of it.
claim never uses files except [
  io.read,
  io.is_same_file,
  io.is_within,
  io.save,
  io.save_new,
  io.update,
]

claim never uses io.update except [files.save_plan]
claim never uses io.save_new except [files.rescue]

// Only the calendar may replace a file without looking at it.
claim never uses io.save except [files.save_calendar]

// Takes over the terminal, runs the view until it ends, and then puts the terminal back.
fn run_on_screen(edit state: App, paths: files.Paths) -> ui.Ending {
  (ending, received) = terminal.full_screen(time_to_stop, screen => with ScreenIo = screen.io() {
    ui.run(edit state, (edit draft, edit provider) => with ui.View = edit provider {
      view.show(edit draft)
      files.carry_out_request(edit draft, paths)
    })
  })

  // If a signal stopped the program, it exits by that signal once main has returned.
  if received is some(signal) { Signals.exit_with_signal(signal) }
  ending
}

fn main() -> u8 {
  // If the plan can't be read, nothing is saved.
  claim before io.update { files.load returned _ }
  claim before io.save { files.load returned _ }
  claim before io.save_new { files.load returned _ }

  options = cli.read<Options>("vaccine-tree") catch e { return cli.report(e) }
  paths = files.Paths {
    plan: options.plan.path(),
    calendar: if options.calendar is some(file) { file.path() } else { "calendar.csv" },
  }

  opened = files.load(paths.plan) catch e {
    reason: LogLine = match e {
      io.Error(problem) => "{problem}"
      plan_file.Unreadable(problem) => system.unquoted_line(problem.reason)
    }

    return io.report(1, "vaccine-tree: can't read the plan: {reason}")
  }

  var state = App.new(opened)
  ending = run_on_screen(edit state, paths) catch e {
    return io.report(1, "vaccine-tree: can't use the terminal: {e}")
  }

  if ending is :quit { return 0 }
  if not state.has_unsaved_changes() { return interrupted }
  rescued = files.rescue(state.plans()) catch e {
    return io.report(1, "vaccine-tree: the unsaved changes are lost: {e}")
  }

  io.report(interrupted, "vaccine-tree: the unsaved changes are in {rescued.display()}")
}
