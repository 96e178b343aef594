// The game's colors. Each is backed up by a shape or a word, for terminals that have none.
import extra/tui { Color, Style }

pub const quiet = Style { dim: true }
pub const strong = Style { bold: true }
pub const alarm = Style { color: :red, bold: true }
pub const success = Style { color: :green, bold: true }
pub const skier = Style { color: :yellow, bold: true }
pub const key = Style { color: :cyan, bold: true }

pub const run_job = Color.green
pub const lift_job = Color.cyan
