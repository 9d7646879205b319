// Runs the view with no terminal, for the tests of each part of it.
import extra/term_ui as ui
import ./app { App }
import ./plan { Plan }
import ./plans { Plans }
import ./view
import ./years { Year }

pub const up = "\x1b[A"
pub const right = "\x1b[C"
pub const left = "\x1b[D"
pub const down = "\x1b[B"
pub const end = "\x1b[F"
pub const escape = "\x1b"
pub const clear = "\x15"
pub const ctrl_c = "\x03"

pub data Screen { state: App, session: ui.Session, text: Text = "" }

pub fn open(opened: Plan) -> Screen { open_both(Plans.in_force_as_it_stands(opened)) }

pub fn open_both(take opened: Plans) -> Screen {
  var screen = Screen { state: App.new(opened), session: ui.Session.new((80, 24)) }
  screen.press("")
  screen
}

pub fn open_year(opened: Plans, year: Year) -> Screen {
  var screen = open_both(opened)
  if year is :first { screen.press("f") }
  screen
}

pub fn Screen.press(edit self, keys: Str) {
  @session.send_keys(keys)
  @text = @session
    .render((edit provider) => with ui.View = edit provider { view.show(edit @state) })
    .text()
}

pub fn Screen.resize(edit self, columns: Size, rows: Size) {
  @session.resize((columns, rows))
  @press("")
}

// Asks for a suggestion, and waits for the search to end.
pub fn Screen.ask(edit self) {
  @press("s")
  @finish_search()
}

// For a test that does something between `s` and the search's end.
pub fn Screen.finish_search(edit self) {
  while @text.contains("Trying delivery weeks") {
    @session.advance(1ms)
    @press("")
  }
}

// Whether a line has these words in a row, however they're spaced.
pub fn Screen.shows(self, words: Str) -> Bool {
  @text.lines().any(line => " {spaced(line)} ".contains(" {words} "))
}

// Returns a line's words with one space between them.
pub fn spaced(line: Str) -> Text { line.words().list().join(" ") }
