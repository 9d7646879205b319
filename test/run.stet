// Types into the built program, PROGRAM, on a terminal of its own, and checks what it draws.
// It goes through README.md's examples, and then a plan the size of a whole country's.
import io
import ./country
import ./driver { down, escape, up }

const example: [u8] = embed "../examples/rwanda.json"

// One central store, 45 districts and 1,800 clinics. Central and every other district are overfull.
fn whole_country() -> Text {
  districts = List.filled_by(45, n => (0, 4, n % 4 + 1, 6_000, if n % 2 == 0 { 160 } else { 400 }))
  country.file((0, 4, 1, 300_000, 9_000), districts, clinic_space: 20)
}

// Opens a plan, types each step's keys and waits for its text, and then quits.
fn play(plan: [u8], steps: [(Str, Str)]) {
  var running = driver.start(plan)
  for (keys, text) in steps { running.press(keys, text) }
  running.press("q", "")
  if not running.wait_for_end() is :exited(0) { panic("it didn't end cleanly") }
}

fn main() {
  play(example, [
    ("", "1 overfull  1 short"),
    (down.repeat(7), "Needs room for 10 boxes, has 14."),
    ("m{down}\r", "Musanze District 31→23"),
    ("", "28  +8    45"),
    ("", "0 overfull  1 short"),
    ("+", "Needs room for 12 boxes, has 14."),
    ("c", "Saved the delivery calendar"),
    ("w", "Saved the plan."),
  ])
  if not io.read_text("calendar.csv").contains("\n3,Nyagatare District,Busogo,10,1000,0") {
    panic("the calendar doesn't have the new rhythm")
  }

  play(example, [
    ("s", "Peak 31→23 boxes, with space for 30."),
    ("\r", "Made 1 shift."),
    ("{down}m", "Who supplies Busogo?"),
    ("{down}\r", "Nyagatare District 20→28"),
    ("c", "Saved the delivery calendar"),
    ("w", "Saved the plan."),
  ])
  if not io.read_text("calendar.csv").contains("\n1,Nyagatare District,Busogo,") {
    panic("the calendar doesn't have the move")
  }

  play(example, [
    ("{down.repeat(12)}m{down}\r", "First year: 1 overfull, 2 short"),
    ("f{up.repeat(3)}\r", "3 boxes not sent"),
    (escape, "Settled year: 1 overfull, 1 short"),
    ("c", "Saved the delivery calendar for the first year"),
    ("p", "Karangazi: supplier Nyagatare District → Rusizi District"),
    ("\rw", "Saved the plan."),
  ])
  if not io.read_text("calendar.csv").contains("\n2,Rusizi District,Karangazi,6,600,3") {
    panic("the calendar isn't the first year's")
  }

  play(whole_country(), [
    ("", "24 overfull"),
    ("s", "make these shifts"),
    ("{down} ", "[ ]"),
    ("\r", "Made "),
    ("u", "Undone."),
    ("s", "make these shifts"),
    ("\r", "23 overfull"),
    ("s", "make these shifts"),
    ("\r", "22 overfull"),
    ("f", "Settled year: 22 overfull"),
    ("p", "first week"),
    ("\r", "This plan is now in force."),
    ("c", "Saved the delivery calendar"),
    ("w", "Saved the plan."),
  ])
  if io.read_text("calendar.csv").lines().size != 1 + 13 * 1_846 {
    panic("the calendar doesn't have 13 deliveries for each site")
  }
}
