// A row that lists keys and what they do.
import extra/term_ui as ui
import extra/tui { Run }
import ./palette

pub fn show(keys: [(Str, Str)]) { ui.styled_text(runs(keys), wraps: false) }

pub fn runs(keys: [(Str, Str)]) -> List<Run> {
  var row = List<Run>()
  for (key, action) in keys {
    row.push(Run { text: " {key}", style: palette.key })
    row.push(Run { text: " {action} ", style: palette.quiet })
  }

  row
}
