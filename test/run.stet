// Types into the built program, PROGRAM, on a terminal of its own, and checks what it draws.
// It goes through README.md's examples, and then a plan the size of a whole country's.
import exec
import io
import net
import settings
import tasks
import extra/tui

const example: [u8] = embed "../examples/rwanda.json"

// Plays the program's output on `screen`, which is a terminal emulator, until that shows `text`.
fn wait_for(terminal: net.Conn, edit screen: tui.Pane, text: Str) {
  while not screen.frame(0).text().contains(text) {
    output = tasks.limit_waits(60s, () => terminal.next()) catch _ { none }
    _ = screen.push(output else panic("it didn't show {text}, but {screen.frame(0).text()}"))
  }
}

fn site(name: Str, supplier: Str, demand: Int, first_week: Int, reserve: Int, space: Int) -> Text {
  kind = if demand == 0 { "store" } else { "clinic" }
  `{"name":"`
    + name
    + `","kind":"`
    + kind
    + `","supplier":`
    + supplier
    + ",\"demand\":{demand},\"interval\":4,\"first_week\":{first_week}"
    + ",\"reserve\":{reserve},\"space\":{space}}"
}

// One central store, 45 districts and 1,800 clinics. Central and every other district are overfull.
fn whole_country() -> Text {
  var sites: List<Text> = [site("Central", "null", 0, 1, 300_000, 9_000)]
  for district in 0..45 {
    name = "District {district}"
    sites.push(
      site(name, `"Central"`, 0, district % 4 + 1, 6_000, if district % 2 == 0 { 160 } else { 400 })
    )
    for clinic in 0..40 {
      sites.push(
        site("Clinic {district}-{clinic}", "\"{name}\"", 50 + 5 * clinic, clinic % 4 + 1, 200, 20)
      )
    }
  }

  `{"doses_per_box":100,"sites":[` + sites.join(",") + "]}"
}

// Opens a plan, types each step's keys and waits for its text, and then quits.
fn play(plan: [u8], steps: [(Str, Str)]) {
  program = settings.program("PROGRAM") else panic("PROGRAM isn't set")
  options = exec.Start {
    input: :terminal,
    output: :terminal,
    rows: 24,
    columns: 80,
    input_permit: exec.any_input(),
  }

  io.save("plan.json", plan)
  :started(child) = exec.start("{program} plan.json", options) else panic("it didn't start")
  terminal = Exec.stream(child, :input) else panic("it has no terminal")
  var screen = tui.Pane.new(80, 24, 0)
  wait_for(terminal, edit screen, "Vaccine Supply Tree")
  for (keys, text) in steps {
    terminal.add(keys.bytes)
    wait_for(terminal, edit screen, text)
  }

  terminal.add("q".bytes)

  // Read to the end, since it can't end while the terminal's buffer is full.
  while tasks.limit_waits(10s, () => terminal.next()) is not none {}
  if not exec.wait_for_end(child) is :exited(0) { panic("it didn't end cleanly") }
}

fn main() {
  play(example, [
    ("s", "Peak 31→23 boxes"),
    ("\r", "Made 1 shift."),
    ("\x1b[Bm", "Who supplies Busogo?"),
    ("\x1b[B\r", "Nyagatare District 20→28"),
    ("c", "Saved the delivery calendar"),
    ("w", "Saved the plan."),
  ])
  if not io.read_text("calendar.csv").contains("\n1,Nyagatare District,Busogo,") {
    panic("the calendar doesn't have the move")
  }

  play(example, [
    ("{"\x1b[B".repeat(12)}m\x1b[B\r", "First year: 1 overfull, 2 short"),
    ("f\x1b[A\x1b[A\x1b[A\r", "3 boxes not sent"),
    ("\x1b", "Settled year: 1 overfull, 1 short"),
    ("c", "Saved the delivery calendar for the first year"),
    ("p", "Karangazi: supplier Nyagatare District → Rusizi District"),
    ("\rw", "Saved the plan."),
  ])
  if not io.read_text("calendar.csv").contains("\n2,Rusizi District,Karangazi,6,600,3") {
    panic("the calendar isn't the first year's")
  }

  play(whole_country(), [
    ("", "24 overfull"),
    ("s", "make these shifts"),
    ("\x1b[B ", "[ ]"),
    ("\r", "Made "),
    ("u", "Undone."),
    ("s", "make these shifts"),
    ("\r", "23 overfull"),
    ("s", "make these shifts"),
    ("\r", "22 overfull"),
    ("f", "Settled year: 22 overfull"),
    ("p", "first week"),
    ("\r", "This plan is now in force."),
    ("c", "Saved the delivery calendar"),
    ("w", "Saved the plan."),
  ])
  if io.read_text("calendar.csv").lines().size != 1 + 13 * 1_846 {
    panic("the calendar doesn't have 13 deliveries for each site")
  }
}
