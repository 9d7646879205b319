// Runs the built program, PROGRAM, on a terminal of its own, for the scripts beside this file.
import exec
import io
import net
import settings
import tasks
import extra/tui

pub const up = "\x1b[A"
pub const down = "\x1b[B"
pub const right = "\x1b[C"
pub const home = "\x1b[H"
pub const escape = "\x1b"

// `screen` is a terminal emulator, which the program's output is played on.
pub data Running { child: exec.Child, terminal: net.ConnId, screen: tui.Pane }

// Saves the plan as plan.json, and opens that.
pub fn start(plan: [u8]) -> Running {
  program = settings.program("PROGRAM") else panic("PROGRAM isn't set")
  options = exec.Start {
    input: :terminal,
    output: :terminal,
    rows: 24,
    columns: 80,
    input_permit: exec.any_input(),
  }

  io.save("plan.json", plan)
  :started(child) = exec.start("{program} plan.json", options) else panic("it didn't start")
  terminal = Exec.stream(child, :input) else panic("it has no terminal")
  var running = Running { child, terminal, screen: tui.Pane.new(80, 24, 0) }
  running.press("", "Vaccine Supply Tree")
  running
}

// Types the keys, and waits for the screen to show the text.
pub fn Running.press(edit self, keys: Str, text: Str) {
  @terminal.add(keys.bytes)
  while not @screen.frame(0).text().contains(text) {
    _ = @screen.push(@output() else panic("it didn't show {text}, but {@screen.frame(0).text()}"))
  }
}

pub fn Running.wait_for_end(self) -> exec.StopResult {
  // Read to the end, since it can't end while the terminal's buffer is full.
  while @output() is not none {}
  tasks.limit_waits(60s, () => exec.wait_for_end(@child))
}

// Returns none if the terminal has closed, or stays silent for a minute.
fn Running.output(self) -> List<u8>? {
  tasks.limit_waits(60s, () => @terminal.next()) catch _ { none }
}
