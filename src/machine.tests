// Runs the real main on a simulated machine, for the tests that need files or a second run.
import tasks
import extra/tui
import server/scenarios { HostProcess, becomes_true, read_file, start_command }
import ./main as program
import ./plan { Plan }
import ./plan_file
import ./plans { Plans }
import ./screen { escape }

// Runs the scene on a machine that has this plan in plan.json.
pub fn with_plan(tree: Plan, scene: fn()) {
  scenarios.run(program.main, autostart: false, files: [("plan.json", file_of(tree))], scene)
}

pub fn start(arguments: Str = "plan.json") -> HostProcess {
  running = start_command(arguments, has_terminal: true)
  press(running, "", "Vaccine Supply Tree")
  running
}

// Types the keys, and waits for the screen to show the text.
pub fn press(running: HostProcess, keys: Str, expected: Str) {
  running.type_text(keys)
  expect becomes_true(2s, () => shows(running, expected))
}

// A key that came straight after Escape would be read as Alt with that key.
pub fn press_escape(running: HostProcess) {
  running.type_text(escape)
  _ = tasks.sleep(1s)
}

pub fn shows(running: HostProcess, text: Str) -> Bool {
  var pane = tui.Pane.new(80, 24, 0)
  _ = pane.push(running.terminal_output().bytes)
  pane.frame(0).text().contains(text)
}

pub fn file_of(tree: Plan) -> Text { plan_file.encode(Plans.in_force_as_it_stands(tree)) }

pub fn saved_plans(name: Str = "plan.json") -> Plans {
  plan_file.decode(read_file(name) else panic("there's no {name}"))
}
