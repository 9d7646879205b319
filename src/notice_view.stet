// The line under the chart, which says what the last key did.
import printf
import unicode
import extra/term_ui as ui
import ./app { Notice }
import ./styles

pub fn show(notice: Notice) {
  ui.with_size(height: :fixed(1), (columns, _) => {
    ui.label(notice_line(notice, columns), style: styles.strong)
  })
}

fn notice_line(notice: Notice, columns: Size) -> Text {
  match notice {
    :plain(text) => text
    :failed_save(problem) => {
      // A control character is drawn in a column, but measured as none.
      path = printf.replace_control_chars(problem.path)
      room = columns - unicode.display_width("Not saved: \"\": {problem.reason}")
      "Not saved: \"{unicode.truncate_start(path, room)}\": {problem.reason}"
    }
  }
}
