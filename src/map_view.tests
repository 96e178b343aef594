import colors { ColorSupport }
import random
import ./builder
import ./eight
import ./evening { play_out }
import ./grade { Label }
import ./maps { drawn, expect_nothing_hidden, smallest }
import ./plan
import ./resort
import ./samples
import ./way_home

fn frame_of(name: eight.Name, lanes: [Str], tick: Size, sheet: Chart = smallest) -> Frame {
  area = eight.named(name).area
  drawn(sheet, area, play_out(area, plan.written(area, lanes)), tick)
}

fn map(name: eight.Name, lanes: [Str], tick: Size, sheet: Chart = smallest) -> Text {
  frame_of(name, lanes, tick, sheet).text()
}

fn any_sheet(edit rng: random.Rng, up_to: Chart) -> Chart {
  Chart {
    columns: rng.between(smallest.columns, up_to.columns),
    rows: rng.between(smallest.rows, up_to.rows),
  }
}

test "places show whether they could hold a skier, and whether that skier is stranded" {
  expect map(:larch_hill, ["1ba"], 1).count("●") == 2
    and map(:larch_hill, ["1ba"], 1).count("○") == 0
  expect map(:larch_hill, ["1ba"], 2).count("●") == 1
    and map(:larch_hill, ["1ba"], 2).count("○") == 1
  expect map(:wrong_valley, ["2"], 3).count("!") == 0
    and map(:wrong_valley, ["2"], 4).count("!") == 2
}

test "a route shows its direction until it's shut, which a run with no gate never is" {
  expect map(:goat_rock, ["a"], 2).contains("‡a↓") and map(:goat_rock, ["a"], 3).contains("‡a×")
  expect map(:larch_hill, ["1ba"], 7).contains("1×") and map(:larch_hill, ["1ba"], 7).contains("b↘")
}

test "patrollers at the map's edge hide neither a run's shadow nor each other" {
  expect map(:three_valleys, ["e"], 5, Chart { columns: 47, rows: 32 }).contains("‡e×◐")

  crowded = map(:three_valleys, ["e", "f", "4"], 5, Chart { columns: 76, rows: 43 })
  expect crowded.contains("A") and crowded.contains("B") and crowded.contains("C")
}

test "at any size, all of the writing is on the map, and none covers any other" {
  sheet = each(
    smallest,
    Chart { columns: 105, rows: 30 },
    Chart { ..smallest, columns: 200 },
    Chart { ..smallest, rows: 50 },
  )

  stage = eight.named(each(eight.Name.all))
  played = play_out(stage.area, stage.known_plan)
  for tick in 0..=stage.area.dusk { expect_nothing_hidden(sheet, stage.area, played, tick) }
}

test "nothing is hidden, wherever the whole patrol goes together" (seed: u64) {
  set_time_limit(120s)  // It draws a large frame for each tick.
  var rng = random.new(seed)
  sheet = any_sheet(edit rng, up_to: Chart { columns: 100, rows: 60 })
  stage = eight.any_one(edit rng)
  var played = play_out(stage.area, samples.near_miss(edit rng, stage))
  edit shifts = played.schedule.shifts
  shifts = List.filled(shifts.size, shifts[rng.below(shifts.size)])
  for tick in 0..=stage.area.dusk { expect_nothing_hidden(sheet, stage.area, played, tick) }
}

data Glyph { char: Char, style: Style }

// Returns what's in each cell, by row and then by column.
fn glyphs(frame: Frame) -> List<List<Glyph>> {
  frame.runs().map(row => row.flat_map(run => {
    run.text.char_list().map(char => Glyph { char, style: run.style })
  }))
}

// Returns the color of a route's label, and the sign after its key. Names aren't bold.
fn label(shown: [List<Glyph>], key: Char) -> (Color, Char) {
  for row in shown {
    if row.find_where(glyph => glyph.char == key and glyph.style.bold) is some(column) {
      return (row[column].style.color, row[column + 1].char)
    }
  }

  panic("route {key} has no label")
}

test "each place and route is shown as it is at that tick" (seed: u64) {
  var rng = random.new(seed)
  stage = eight.any_one(edit rng)
  area = stage.area
  played = play_out(area, samples.near_miss(edit rng, stage))
  tick = rng.between(0, area.dusk)

  (now, shown) = (played.snapshots[tick], glyphs(drawn(smallest, area, played, tick)))
  has_way_home = way_home.places_with_way_home(area, now.stages)
  for index, place in area.places {
    cell = smallest.point(place).cell()
    mark = shown[cell.row][cell.column].char
    expect (mark == '⌂') == (index == village)
    expect (mark == '○') == not now.at_place[index]
    expect (mark == '!') == (now.at_place[index] and not has_way_home[index])
  }

  for index, route in area.routes {
    (color, sign) = label(shown, area.key(index))
    has_begun = played.schedule.closings[index] is some(start) and start <= tick
    expect (color == palette.map_empty) == not now.is_occupied(index)
    expect (color == palette.map_trouble) == (has_begun and now.roaming[index])
    expect (sign == '×') == (has_begun and route.kind is not :open_run)
  }
}

test "a patroller is drawn where they are, along a route or at a place" {
  places = resort.larch_hill().places.map(place => smallest.point(place).cell().row)
  (home, top, hut) = (places[0], places[1], places[2])
  rows = List.filled_by(7, tick => {
    map(:larch_hill, ["1.ba"], tick).lines().find_where(line => line.contains("A"))
      else panic("Ada is missing")
  })

  expect rows[0] == home and top < rows[1] < home and rows[2] == top and rows[3] == top
  expect top < rows[4] < hut and rows[5] == hut and rows[6] == home
}

test "a patroller who is stuck is drawn there, apart from those who are home" {
  shown = map(:last_chair_down, ["fa", "1...3"], 14)
  expect shown.contains("●A") and shown.contains("C⌂B")
}

fn count_dots(shown: Str) -> Int {
  shown.char_list()
    .sum(char => if char is '⠁'..='⣿' { Int(u8.wrap(Int(char)).count_ones()) } else { 0 })
}

test "a route's line thins out once it's empty" {
  dots = [1, 2, 4, 5].map(tick => count_dots(map(:larch_hill, ["1ba"], tick)))
  expect dots[0] > dots[1] > dots[2] > dots[3]
}

test "a shadow is on the map from the time that it falls" {
  tick = each(0..=eight.named(:north_face).area.dusk)
  frame = frame_of(:north_face, [""], tick)
  is_shaded =
    glyphs(frame).any(row => row.any(glyph => glyph.style.background == palette.map_shadow))
  expect is_shaded == (tick >= 7)
}

// Returns the cells as they come out on a terminal, which has to use the nearest color that it has.
fn on_terminal(frame: Frame, support: ColorSupport) -> List<Glyph> {
  var terminal = tui.Pane.new(frame.columns, frame.rows, 0)
  _ = terminal.push(frame.runs().map(row => tui.format_runs(row, support)).join("\r\n"))
  glyphs(terminal.frame(0)).flat_map(row => row)
}

test "an empty summit can be seen on a terminal with 16 colors" {
  frame = frame_of(:larch_hill, ["1ba"], 2)
  summit = on_terminal(frame, :ansi16).first_where(glyph => glyph.char == '○')
  expect summit is some(mark) and mark.style.color != mark.style.background
}

test "no writing or line is the color of its background, on any color terminal" (seed: u64) {
  var rng = random.new(seed)
  sheet = any_sheet(edit rng, up_to: Chart { columns: 160, rows: 40 })
  stage = eight.any_one(edit rng)
  played = play_out(stage.area, samples.near_miss(edit rng, stage))
  frame = drawn(sheet, stage.area, played, rng.between(0, stage.area.dusk))
  for support in [ColorSupport.ansi16, :ansi256, :true_color] {
    for glyph in on_terminal(frame, support) {
      is_scenery = glyph.char is ' ' | '▁'..='▇'
      expect is_scenery or glyph.style.color != glyph.style.background
    }
  }
}

const xterm_16: List<Int> = [
  0x000000, 0xcd0000, 0x00cd00, 0xcdcd00, 0x0000ee, 0xcd00cd, 0x00cdcd, 0xe5e5e5,
  0x7f7f7f, 0xff0000, 0x00ff00, 0xffff00, 0x5c5cff, 0xff00ff, 0x00ffff, 0xffffff,
]

// Returns the red, green and blue that xterm shows by default.
fn channels(color: Color) -> List<Int> {
  number = match color {
    :rgb(red, green, blue) => return [red, green, blue]
    :numbered(index) => Int(index)
    else => [Color.black, :red, :green, :yellow, :blue, :magenta, :cyan, :white].find(color)
      else panic("the map doesn't depend on the terminal's theme")
  }

  if number < 16 {
    return [16, 8, 0].map(shift => (xterm_16[number] >> shift) & 0xff)
  }

  if number >= 232 { return List.filled(3, 8 + 10 * (number - 232)) }
  [36, 6, 1].map(unit => [0, 95, 135, 175, 215, 255][(number - 16) / unit % 6])
}

// These two are the WCAG's measures.
fn luminance(color: Color) -> F64 {
  light = channels(color).map(channel => colors.srgb_to_linear(F64(channel) / 255.0))
  0.2126 * light[0] + 0.7152 * light[1] + 0.0722 * light[2]
}

fn contrast(style: Style) -> F64 {
  (one, other) = (luminance(style.color) + 0.05, luminance(style.background) + 0.05)
  max(one, other) / min(one, other)
}

// Returns the positions of a name's letters, among the cells from `on_terminal`.
fn letters_of(shown: [Glyph], name: Str) -> List<Int> {
  (before, some(_)) =
    shown.map(glyph => "{glyph.char}").join("").cut_text(name) else panic("{name} isn't shown")
  List.filled_by(name.size, offset => before.char_count() + offset)
}

fn styles_of_knoll(tick: Size, support: ColorSupport) -> List<Style> {
  sheet = maps.beside_jobs(eight.named(:wrong_valley).area)
  shown = on_terminal(frame_of(:wrong_valley, ["2"], tick, sheet), support)
  letters_of(shown, "Knoll").map(at => shown[at].style)
}

test "Knoll's name can be read from when it's stranded at 15:20 until dusk" {
  support = each(ColorSupport.true_color, :ansi256, :ansi16)
  untroubled = styles_of_knoll(3, support)
  for tick in 4..=eight.named(:wrong_valley).area.dusk {
    for letter, style in styles_of_knoll(tick, support) {
      expect contrast(style) >= 3.0
      expect style.color != untroubled[letter].color
    }
  }
}

// Returns the positions of each stranded place's mark and name, and of each refilled run's label.
fn troubled_cells(shown: [Glyph], sheet: Chart, area: Mountain, now: Snapshot) -> List<Int> {
  var cells = List<Int>()
  has_way_home = way_home.places_with_way_home(area, now.stages)
  for index, place in area.places {
    if has_way_home[index] or not now.at_place[index] { continue }
    mark = sheet.point(place).cell()
    cells.push(mark.row * sheet.columns + mark.column)
    cells.append(letters_of(shown, place.name))
  }

  for index, route in area.routes {
    if not now.is_refilled(index) { continue }
    key = shown.find_where(glyph => glyph.char == area.key(index) and glyph.style.bold)
      else panic("{route.name} has no label")
    cells.extend([key, key + 1])
    if route.shadow is not none { cells.push(key + 2) }
  }

  cells
}

test "writing that marks a trouble is easy to read, and stands out" (chosen: Label, seed: u64) {
  set_time_limit(120s)  // It plays each frame on three terminals.
  var rng = random.new(seed)
  stage = if rng.below(2) == 0 { builder.build(chosen) } else { eight.any_one(edit rng) }
  area = stage.area
  sheet = any_sheet(edit rng, up_to: Chart { columns: 100, rows: 30 })
  played = play_out(area, samples.any_plan(edit rng, area))
  for tick in [rng.below(area.dusk), area.dusk] {
    frame = drawn(sheet, area, played, tick)
    for support in [ColorSupport.ansi16, :ansi256, :true_color] {
      shown = on_terminal(frame, support)
      troubled = troubled_cells(shown, sheet, area, played.snapshots[tick])
      for at in troubled { expect contrast(shown[at].style) >= 3.0 }
      for at, glyph in shown {
        if troubled.has(at) or glyph.char is ' ' | '▁'..='▇' | '⠁'..='⣿' { continue }
        expect troubled.all(other => shown[other].style.color != glyph.style.color)
      }
    }
  }
}

test "a place's name doesn't run into a route's key" {
  area = builder.build(Label { level: :red, number: 202 }).area
  for sheet in maps.on_smallest_screen(area) {
    expect_nothing_hidden(sheet, area, play_out(area, plan.Plan.new()), 0)
  }
}
