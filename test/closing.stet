// Closes the built program's terminal, or sends it a signal, while it's busy. The tests in src/
// can't do this, since work takes none of their simulated time.
import io
import tasks
import ./country
import ./driver { Running, down, home, right }

type Stop = close_terminal | terminate

// Central is overfull, and a search tries 51 other weeks for each district.
fn yearly_country() -> Text {
  districts = List.filled(150, (0, 52, 1, 0, 99_999))
  country.file((0, 52, 2, 300_000, 9_000), districts, clinic_space: 999)
}

// Lengthens the first clinic's interval, and goes back to Central.
fn start_with_a_change(plan: Str) -> Running {
  io.remove("unsaved-plan.json")
  var running = driver.start(plan.bytes)
  running.press("{down}{down}+", "Every 5 weeks.")
  running.press(home, "╭ Central")
  running
}

fn stop(running: Running, how: Stop) {
  match how {
    :close_terminal => Net.close(running.terminal.into_owner())
    :terminate => _ = Exec.signal(running.child, :term, false)
  }
}

fn check_that_change_is_kept(running: Running, plan: Str, what_happened: Str) {
  if running.wait_for_end() is :timed_out { panic("it didn't end: {what_happened}") }
  if not io.exists("unsaved-plan.json") { panic("the change was lost: {what_happened}") }
  unsaved = io.read_text("unsaved-plan.json")
  clinic = unsaved.lines().first_where(line => line.contains(`"Clinic 0-0"`))
  if not (clinic else "").contains(`"interval":5,`) { panic("it isn't there: {what_happened}") }
  if io.read_text("plan.json") != plan { panic("the plan's file changed: {what_happened}") }
}

fn stop_a_slow_search(how: Stop) {
  plan = yearly_country()
  var running = start_with_a_change(plan)
  running.press("s", "Trying delivery weeks")
  _ = tasks.sleep(500ms)
  stopped = Clock.monotonic()
  stop(running, how)
  check_that_change_is_kept(running, plan, "{how.name} during a slow search")

  // Whatever sent the signal may not wait for ever. Saving takes a hundredth of this time.
  if Clock.monotonic() - stopped > 3s { panic("it waited for the search: {how.name}") }
}

// A key that's held down queues its changes, and they're made with no pause in which to see a
// signal. So this stands for any work that isn't dropped, such as one change to a huge plan.
fn stop_other_slow_work(how: Stop) {
  plan = yearly_country()
  var running = start_with_a_change(plan)

  // However fast this machine is, queue about ten seconds of them.
  started = Clock.monotonic()
  running.press(right.repeat(5), "From week 7.")
  presses = 5 * 10_000 / (Clock.monotonic() - started).ms()
  running.press(right.repeat(presses), "")

  _ = tasks.sleep(500ms)
  stop(running, how)
  check_that_change_is_kept(running, plan, "{how.name} while a key was held down")
}

fn main() {
  for how in Stop.all {
    stop_other_slow_work(how)
    stop_a_slow_search(how)
  }
}
