// Playing a numbered mountain. builder.tests checks the mountains themselves.
import ./builder
import ./evening { play_out }
import ./grade { Label }
import ./maps
import ./mountain { clock_time }
import ./plan { Plan }
import ./reading { chosen_row, expect_map, has_words_cut_short, lane, ruler }
import ./sitting { Sitting, after_typing, down, known_keys, left, right, to_grade, to_label, up }

test "a numbered mountain is played and scored as the eight are, but isn't in their total" {
  label = Label { level: :red, number: 42 }
  stage = builder.build(label)
  opened = "{to_label(label)}\r"
  shown = after_typing(opened)
  expect shown.starts_with(" Red 42 ") and shown.contains("par {stage.par} ")
  expect lane(shown, "Ada") == "▸Ada⌂│" and lane(shown, "Bo") == "Bo⌂│" and not shown.contains("Cy")
  listed = shown.lines()
    .filter(line => [" run ", " run‡", " lift ", " link "].any(kind => line.contains(kind)))
  expect 9 <= listed.size <= 11 and 1 <= listed.count(line => line.contains("◐1")) <= 2

  expect after_typing("{opened}S").contains("Everyone is home! ★★★  Score {stage.par}.")
  expect after_typing("{opened}Sq") == shown and not shown.contains("★")

  won = "{opened}{known_keys(stage)}"
  expect after_typing(won).contains("Everyone is home! ★★★  Score {stage.par}. That's par.")
  expect chosen_row(after_typing("{won}q")) == "Red 42 ★★★ {stage.par}"
  expect after_typing("{won}q").contains(" 0 of 24 stars")
  expect after_typing("{won}q{up}").contains("Red 42              ★★★ {stage.par}")
  expect chosen_row(after_typing("{won}nq")) == "Red 43 ☆☆☆"
}

test "on Blue 9, a clever plan beats par" {
  var game = Sitting.new()
  won = game.press("{to_label(Label { level: :blue, number: 9 })}\rc++++++{down}12++a3b")
  expect won.contains("Everyone is home! ★★★  Score 140. That beats par!")
  expect won.contains("best 140 ★★★  par 120")
  menu = game.press("q")
  expect chosen_row(menu) == "Blue 9 ★★★ 140" and menu.contains(" 0 of 24 stars")
}

test "n goes to the grade's next number, and each number keeps its own plan and undo" {
  first = "{to_grade(:blue)}\ra+"
  second = after_typing("{first}n")
  expect second.starts_with(" Blue 2 ") and second == after_typing("{to_grade(:blue)}{right}\r")
  expect after_typing("{first}nu") == second
  expect chosen_row(after_typing("{first}nuq")) == "Blue 2 ☆☆☆"

  again = after_typing("{first}nuq{left}\r")
  expect again.starts_with(" Blue 1 ") and again == after_typing(first)
  expect lane(again, "Ada").contains("·▸a")
  expect after_typing("{first}nuq{left}\ru") == after_typing("{to_grade(:blue)}\ra")
}

test "a number gives the same mountain in any window, whatever was played before" {
  var first = Sitting.new(), second = Sitting.new((120, 40))
  shown = first.press("{to_grade(:black)}{left}\r")
  expect chosen_row(second.press("\r1baq{up}{right.repeat(4)}")) == "Black 5 ☆☆☆"
  expect second.press("#9999\r\r").starts_with(" Black 9999 ")
  expect first.state.desk().stage == second.state.desk().stage
  expect second.resize((80, 24)) == shown
  expect second.press("n").starts_with(" Black 1 ")
}

test "a numbered mountain shows whole on the smallest screen, and can be won there" (label: Label) {
  set_time_limit(120s)  // It draws a frame for each key.
  stage = builder.build(label)
  area = stage.area
  unplanned = play_out(area, Plan.new())
  menu = after_typing(to_label(label))
  opened = after_typing("{to_label(label)}\r")
  expect_map(menu, (32, 4), maps.drawn(maps.in_menu, area, unplanned, 0))
  expect_map(opened, (0, 1), maps.drawn(maps.beside_jobs(area), area, unplanned, 0))
  for shown in [menu, opened] {
    expect shown.words().list().join(" ").contains(stage.lesson)
    expect not has_words_cut_short(shown)
  }

  expect opened.starts_with(" {label.name()} ")
  for index, route in area.routes {
    entry = opened.lines()[1 + index]
    expect entry.contains("● {area.key(index)} {route.name} ")
    if route.shadow is some(falls) {
      expect entry.ends_with("◐{clock_time(falls)}")
        and ruler(opened).contains("◐{area.key(index)}")
    }
  }

  won = after_typing("{to_label(label)}\r{known_keys(stage)}")
  expect won.contains("Everyone is home! ★★★  Score {stage.par}. That's par.")
}

test "on Red 12 in a tall window, run a passes clear of Lynx, where run c ends" {
  var game = Sitting.new()
  _ = game.press("{to_label(Label { level: :red, number: 12 })}\r")
  shown = game.resize((80, 60))
  expect shown.contains("par 315  dusk 16:20")

  area = game.state.desk().stage.area
  sheet = maps.beside_jobs(area, window_rows: 60)
  expect_map(shown, (0, 1), maps.drawn(sheet, area, play_out(area, Plan.new()), 0))
  for (key, names) in [('a', "Village Fox"), ('c', "Fox Lynx")] {
    route = area.routes[area.route_with_key(key) else panic("there's no such run")]
    cells = sheet.track(area, route).map(point => point.cell())
    touched = area.places.filter(place => cells.has(sheet.point(place).cell()))
    expect touched.map(place => place.name).join(" ") == names
  }
}

test "on Black 7, no one edit of the known plan raises the best score" {
  label = Label { level: :black, number: 7 }
  stage = builder.build(label)
  var game = Sitting.new()
  _ = game.press("{to_label(label)}\r{known_keys(stage)}")
  solved = game.state.desk()
  expect solved.best == stage.par

  // Each edit is made on a copy of the desk, from each place that the cursor can be.
  for lane in 0..3 {
    for passed in 0..=solved.plan.lane(lane).size {
      var there = copy solved
      there.change_lane(lane - there.cursor.lane)
      there.move_cursor(passed - there.cursor.passed)
      for step in [-1, 1] {
        var delayed = copy there
        delayed.change_wait(step)
        expect delayed.best == stage.par
      }

      for route in 0..stage.area.routes.size {
        var moved = copy there
        moved.place(route)
        expect moved.best == stage.par
      }
    }
  }
}
