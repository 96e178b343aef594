// The game's colors. Each is backed up by a shape or a word, for terminals that have none.
import extra/tui { Color, Style }

pub const quiet = Style { dim: true }
pub const strong = Style { bold: true }
pub const alarm = Style { color: :red, bold: true }
pub const success = Style { color: :green, bold: true }
pub const skier = Style { color: :yellow, bold: true }
pub const shadow = Style { color: :magenta, bold: true }
pub const key = Style { color: :cyan, bold: true }

pub const run_job = Color.green
pub const lift_job = Color.cyan
pub const unreached_job = Color.red

// The map paints its own dark background, so its colors don't depend on the terminal's theme.
pub const map_occupied = Color.rgb(255, 200, 80)
pub const map_empty = Color.rgb(160, 168, 182)  // With 16 colors, a bluer gray would match the sky.
pub const map_patrol = Color.rgb(120, 235, 245)
pub const map_trouble = Color.rgb(255, 95, 95)
pub const map_home = Color.rgb(130, 240, 140)
pub const map_name = Color.rgb(235, 240, 250)
pub const map_ink = Color.rgb(12, 22, 26)
pub const map_shadow = Color.rgb(52, 18, 78)

type Rgb = [Int; 3]

// The sky turns from blue to a sunset as the evening goes on.
pub fn sky(percent_down: Int, percent_of_evening: Int) -> Color {
  afternoon = blend([56, 108, 186], [110, 156, 206], percent_down)
  dusk = blend([84, 52, 140], [226, 110, 76], percent_down)
  color(blend(afternoon, dusk, percent_of_evening))
}

pub fn ground(percent_down: Int) -> Color { color(blend([58, 66, 88], [12, 22, 26], percent_down)) }

fn blend(from: Rgb, to: Rgb, percent: Int) -> Rgb {
  var parts = from
  for index, target in to { parts[index] += (target - from[index]) * percent / 100 }
  parts
}

fn color(parts: Rgb) -> Color { :rgb(u8(parts[0]), u8(parts[1]), u8(parts[2])) }
