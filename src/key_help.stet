// A row that lists keys and what they do.
import extra/term_ui as ui
import extra/tui { Run }
import ./palette

pub fn show(keys: [(Str, Str)]) {
  var runs = List<Run>()
  for (key, action) in keys {
    runs.push(Run { text: " {key}", style: palette.key })
    runs.push(Run { text: " {action} ", style: palette.quiet })
  }

  ui.styled_text(runs, wraps: false)
}
