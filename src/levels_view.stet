// The line under the table, with the peak and the space of each level of the tree.
import extra/term_ui as ui
import extra/tui { Run }
import ./outlook { Outlook }
import ./styles

pub fn show(outlook: Outlook) {
  var runs: List<Run> = [Run { text: "Peak/space by level", style: styles.muted }]
  for depth, level in outlook.levels() {
    style = if level.peak > level.space { styles.overfull } else { styles.stock }
    runs.push(Run { text: "   {depth + 1}: " })
    runs.push(Run { text: "{level.peak}/{level.space}", style })
  }

  // However deep the tree is, this mustn't push it off the screen.
  ui.column(height: :at_most(2), () => ui.styled_text(runs))
}
