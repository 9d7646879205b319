// These tests run the real main on a fake terminal. Time is simulated, so waiting takes no time.
import sockets { FakeSignals }
import system { FakeDisk, FakeEnv, FakeLog, FakeStdin, FakeStdout }
import unix { FakeTerminal }
import ./samples { example_file }
import ./screen { ctrl_c }

fn disk_with_example() -> FakeDisk {
  var disk = FakeDisk.new()
  disk.files["plan.json"] = copy example_file
  disk
}

with Env = FakeEnv { vars: Map(), arguments: ["plan.json"] },
  Fs, Disk = disk_with_example(),
  Log = FakeLog.new(),
  Signals = FakeSignals.new(),
  Stdin = FakeStdin { input: [], stays_open: true },
  Stdout, Console = FakeStdout.new(),
  Terminal = FakeTerminal.new()

test "q quits, and the terminal is put back" {
  // If the q were lost, the program would rightly keep running.
  run_as_written()
  Stdin.after(2s, "q")
  expect main() == 0 and Terminal.mode is :normal
  expect Stdout.out.contains("Kigali")
}

test "Ctrl-C isn't a success, and works in a dialog too" {
  run_as_written()
  Stdin.after(1s, each(ctrl_c, "m{ctrl_c}", "e{ctrl_c}"))
  expect main() == 130 and not Fs.files.has(files.rescue_name)
}

test "the terminal is put back after SIGTERM" {
  run_as_written()  // If the signal were lost, the program would rightly keep running.
  Signals.after(1s, :term)
  _ = main()
  expect Terminal.mode is :normal and Signals.exit_signal == :term
}

test "it says so if there's no terminal" {
  Terminal.attached = false
  expect main() == 1 and Log.lines.any(line => line.contains("can't use the terminal"))
}

test "a file that isn't a plan is refused and left alone" {
  Fs.files["plan.json"] = copy "shopping list".bytes
  Stdin.after(1s, "q")
  expect main() == 1 and Fs.files["plan.json"] == "shopping list"
  expect Log.lines.any(line => line.contains("can't read the plan"))
}

test "a plan that can't be opened isn't taken for a new, empty one" {
  Fs.files.clear()
  io.make_folders("plan.json")
  Stdin.after(1s, "q")
  expect main() == 1 and Log.lines.any(line => line.contains("can't read the plan"))
}
