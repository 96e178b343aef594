import ./builder
import ./eight
import ./evening { play_out }
import ./grade { Label }
import ./maps
import ./mountain { clock_time }
import ./plan { Job, Plan }
import ./reading { chosen_row, expect_map, has_words_cut_short, lane, ruler }
import ./sitting {
  Sitting, after_typing, down, known_keys, left, right, screen, to_grade, to_label, up,
}

test "a new mountain shows its jobs and its lesson" {
  expect screen(:larch_hill, "").contains("1 Larch Chair  lift 10m")
  expect screen(:larch_hill, "").contains("par 50  dusk 15:35")
  expect screen(:larch_hill, "").contains("Close the lift first")
  expect screen(:larch_hill, "1").contains("Still to place: a b")
}

test "a lane shows travel, waits and jobs" {
  expect lane(screen(:larch_hill, "b++"), "Ada") == "▸Ada↗··▸bMeadow↘⌂"
  expect lane(screen(:larch_hill, "1ab"), "Ada") == "▸Ada▏1LarchChair↘▏a✗▸b│"
}

test "a job that's never reached shows its delay" {
  delayed = screen(:larch_hill, "1ab+++")
  expect lane(delayed, "Ada").contains("✗▸b+15")
  expect delayed.contains("! 15:20 Home Run (a) fills again, as skiers can still reach Tea Hut.")
  expect lane(screen(:larch_hill, "1ab+++-"), "Ada").contains("✗▸b+10")
  expect screen(:larch_hill, "1ab+++---") == screen(:larch_hill, "1ab")
  expect screen(:wrong_valley, "1ab+c++d").contains("✗ ▏b+5▏c+10▸d ")
}

test "a delay that the window's edge cuts off doesn't pass for a shorter one" {
  late = "1{"+".repeat(9)}ab+c++"
  expect lane(screen(:wrong_valley, late), "Ada").ends_with("✗▏b+5▸c+10")
  expect lane(screen(:wrong_valley, "{late}{left}"), "Ada").ends_with("✗▸b+5▏c…")
}

test "the keys rearrange the lanes" {
  expect screen(:larch_hill, "1ab[").contains("Everyone is home!")
  expect screen(:larch_hill, "1ab{left}]").contains("Everyone is home!")
  expect screen(:larch_hill, "1ab{left}{right}[").contains("Everyone is home!")
  expect lane(screen(:three_valleys, "{up}1"), "Cy").starts_with("▸Cy▸1")
  expect screen(:larch_hill, "1ba+++-").contains("Score 40")
  expect screen(:larch_hill, "1bax\x7fu").contains("Still to place: a\n")
  expect lane(screen(:twin_bowls, "1{down}a{up}"), "Bo").contains("▏a")
}

test "a job that's far past dusk is scrolled into sight" {
  expect lane(screen(:larch_hill, "1++++++b++++++a++++++"), "Ada").ends_with("·▸a")
}

test "stepping through a plan that runs far past dusk shows the clock, the lane and the trouble" {
  shown = screen(:larch_hill, "1++++++b++++++a++++++,,,,,,")
  expect ruler(shown).contains("▼") and lane(shown, "Ada").contains("▏1")
  expect ruler(screen(:goat_rock, "a{"+".repeat(13)}b{"+".repeat(13)}1+++++,,")).ends_with("!")
}

test "a ruler that has scrolled shows no part of a time" {
  expect not screen(:larch_hill, "1++b++a++").contains("\n:05")
}

test "stepping shows what the patrollers are doing" {
  expect screen(:twin_bowls, "1{down}2,,,").contains("▼ 15:15 Ada skis down a · Bo skis down b")
  expect screen(:larch_hill, "1ba,,,,.").contains("▼ 15:10 Ada sweeps b")
  expect screen(:larch_hill, "1ba\r").contains("▼ 15:35 Ada is home")
  expect screen(:larch_hill, "b\r").contains("▼ 15:10 Ada sweeps b")
  expect screen(:twin_bowls, "{down}1ca").contains("▼ 15:25 Ada is home · Bo is stuck")
}

test "space plays the plan by itself" {
  var game = Sitting.new(), clocks = List<Int>()
  _ = game.press("\r1ba ")
  for _ in 0..9 {
    clocks.push(game.state.desk().clock)
    game.session.advance(450ms)
    _ = game.shown()
  }

  expect clocks == [0, 1, 2, 3, 4, 5, 6, 7, 7]
}

test "a window that's too small says so, and loses nothing" {
  var game = Sitting.new()
  _ = game.press("\r1ba")
  expect game.resize(each((79, 24), (80, 23))).contains("at least 80 by 24")
  expect game.resize((80, 24)).contains("Score 30")
}

test "no keys break the screen, at any size" (choices: List<u8>, wider: u8, taller: u8) {
  set_time_limit(120s)  // It draws a frame for each key.
  var game = Sitting.new((80 + wider / 8, 24 + taller / 16))
  _ = game.press("{down.repeat(Int(wider) % 11)}\r")
  for choice in choices {
    events = game.session.active_events()
    game.session.send_event(events[choice % events.size])
    game.session.advance(300ms)
    _ = game.shown()
    if game.session.has_quit() { return }
    expect game.state.desk().clock <= game.state.desk().stage.area.dusk
  }
}

test "the known plan can be looked through, but not changed or scored" {
  expect screen(:larch_hill, "1S").contains("a known winning plan")
    and screen(:larch_hill, "1SXb").contains("Score 50")
  expect screen(:larch_hill, "1S..").contains("▼ 15:10 Ada closes 1")
  expect screen(:larch_hill, "1S\r.q") == screen(:larch_hill, "1")
  expect screen(:larch_hill, "Sqq").contains("0 of 24 stars")
}

test "no words are cut short on the smallest screen" {
  shown = screen(each(eight.Name.all), each("", "1", "2", "a", "1a2", "q", "S", "S.....", "?"))
  expect not has_words_cut_short(shown)
}

test "every mountain's par can be reached from the keyboard" {
  var keys = "\r"
  for name in eight.Name.all { keys.add("{known_keys(eight.named(name))}n") }
  expect after_typing("{keys}q").contains("24 of 24 stars")
}

test "n goes to the grade's next number, and each number keeps its own plan and undo" {
  first = "{to_grade(:blue)}\ra+"
  second = after_typing("{first}n")
  expect second.starts_with(" Blue 2 ") and second == after_typing("{to_grade(:blue)}{right}\r")
  expect after_typing("{first}nu") == second
  expect chosen_row(after_typing("{first}nuq")) == "Blue 2 ☆☆☆"

  again = after_typing("{first}nuq{left}\r")
  expect again.starts_with(" Blue 1 ") and again == after_typing(first)
  expect lane(again, "Ada").contains("·▸a")
  expect after_typing("{first}nuq{left}\ru") == after_typing("{to_grade(:blue)}\ra")
}

test "the eight are played as before, and n goes from the last to the first" {
  expect screen(:larch_hill, "1b++a").contains("Everyone is home! ★★★  Score 50. That's par.")
  expect screen(:last_chair_down, "n").starts_with(" Larch Hill ")
}

test "a numbered mountain is played and scored as the eight are, but isn't in their total" {
  label = Label { level: :red, number: 42 }
  stage = builder.build(label)
  opened = "{to_label(label)}\r"
  shown = after_typing(opened)
  expect shown.starts_with(" Red 42 ") and shown.contains("par {stage.par} ")
  expect lane(shown, "Ada") == "▸Ada⌂│" and lane(shown, "Bo") == "Bo⌂│" and not shown.contains("Cy")
  listed = shown.lines()
    .filter(line => [" run ", " run‡", " lift ", " link "].any(kind => line.contains(kind)))
  expect 9 <= listed.size <= 11 and 1 <= listed.count(line => line.contains("◐1")) <= 2

  expect after_typing("{opened}S").contains("Everyone is home! ★★★  Score {stage.par}.")
  expect after_typing("{opened}Sq") == shown and not shown.contains("★")

  won = "{opened}{known_keys(stage)}"
  expect after_typing(won).contains("Everyone is home! ★★★  Score {stage.par}. That's par.")
  expect chosen_row(after_typing("{won}q")) == "Red 42 ★★★ {stage.par}"
  expect after_typing("{won}q").contains(" 0 of 24 stars")
  expect after_typing("{won}q{up}").contains("Red 42              ★★★ {stage.par}")
  expect chosen_row(after_typing("{won}nq")) == "Red 43 ☆☆☆"
}

test "a number gives the same mountain in any window, whatever was played before" {
  var first = Sitting.new(), second = Sitting.new((120, 40))
  shown = first.press("{to_grade(:black)}{left}\r")
  expect chosen_row(second.press("\r1baq{up}{right.repeat(4)}")) == "Black 5 ☆☆☆"
  expect second.press("#9999\r\r").starts_with(" Black 9999 ")
  expect first.state.desk().stage == second.state.desk().stage
  expect second.resize((80, 24)) == shown
  expect second.press("n").starts_with(" Black 1 ")
}

test "on Red 12 in a tall window, run a passes clear of Lynx, where run c ends" {
  var game = Sitting.new()
  _ = game.press("{to_label(Label { level: :red, number: 12 })}\r")
  shown = game.resize((80, 60))
  expect shown.contains("par 315  dusk 16:20")

  area = game.state.desk().stage.area
  sheet = maps.beside_jobs(area, window_rows: 60)
  expect_map(shown, (0, 1), maps.drawn(sheet, area, play_out(area, Plan.new()), 0))
  for (key, names) in [('a', "Village Fox"), ('c', "Fox Lynx")] {
    route = area.routes[area.route_with_key(key) else panic("there's no such run")]
    cells = sheet.track(area, route).map(point => point.cell())
    touched = area.places.filter(place => cells.has(sheet.point(place).cell()))
    expect touched.map(place => place.name).join(" ") == names
  }
}

test "on Black 7, no one edit of the known plan raises the best score" {
  label = Label { level: :black, number: 7 }
  stage = builder.build(label)
  var game = Sitting.new()
  _ = game.press("{to_label(label)}\r{known_keys(stage)}")
  solved = game.state.desk()
  expect solved.best == stage.par

  // Each edit is made on a copy of the desk, from each place that the cursor can be.
  for lane in 0..3 {
    for passed in 0..=solved.plan.lane(lane).size {
      var there = copy solved
      there.change_lane(lane - there.cursor.lane)
      there.move_cursor(passed - there.cursor.passed)
      for step in [-1, 1] {
        var delayed = copy there
        delayed.change_wait(step)
        expect delayed.best == stage.par
      }

      for route in 0..stage.area.routes.size {
        var moved = copy there
        moved.place(route)
        expect moved.best == stage.par
      }
    }
  }
}

test "a numbered mountain shows whole on the smallest screen, and can be won there" (label: Label) {
  set_time_limit(120s)  // It draws a frame for each key.
  stage = builder.build(label)
  area = stage.area
  unplanned = play_out(area, Plan.new())
  menu = after_typing(to_label(label))
  opened = after_typing("{to_label(label)}\r")
  expect_map(menu, (32, 4), maps.drawn(maps.in_menu, area, unplanned, 0))
  expect_map(opened, (0, 1), maps.drawn(maps.beside_jobs(area), area, unplanned, 0))
  for shown in [menu, opened] {
    expect shown.words().list().join(" ").contains(stage.lesson)
    expect not has_words_cut_short(shown)
  }

  expect opened.starts_with(" {label.name()} ")
  for index, route in area.routes {
    entry = opened.lines()[1 + index]
    expect entry.contains("● {area.key(index)} {route.name} ")
    if route.shadow is some(falls) {
      expect entry.ends_with("◐{clock_time(falls)}")
        and ruler(opened).contains("◐{area.key(index)}")
    }
  }

  won = after_typing("{to_label(label)}\r{known_keys(stage)}")
  expect won.contains("Everyone is home! ★★★  Score {stage.par}. That's par.")
}

// A hinted job is selected, so typing its keys leaves the same screen.
test "H spells out a patroller's evening, and then isn't a step to undo" {
  expect screen(:larch_hill, "H") == screen(:larch_hill, "1++")
    and lane(screen(:larch_hill, "H"), "Ada").contains("··▸1")
  expect screen(:larch_hill, "H").contains("No trouble so far. Still to place: a b\n")
  expect screen(:larch_hill, "HH") == screen(:larch_hill, "1++b")
    and screen(:larch_hill, "HHH") == screen(:larch_hill, "1++ba")
  expect screen(:larch_hill, "HHH").contains("Everyone is home! ★★★  Score 50. That's par.")
  expect screen(:larch_hill, "HHHH") == screen(:larch_hill, "HHH")
  expect screen(:larch_hill, "HHHHu").contains("No trouble so far. Still to place: a\n")
}

test "a hint mends a delay, and its score stays the best after an undo" {
  expect screen(:larch_hill, "1ba").contains("Score 30.")
  expect screen(:larch_hill, "1baH") == screen(:larch_hill, "1++ba{left}{left}")
  expect screen(:larch_hill, "1baH").contains("Score 50.")
  expect screen(:larch_hill, "1baHu").contains("Score 30.")
    and screen(:larch_hill, "1baHu").contains("best 50 ★★★")
}

test "a hint follows the known plan, even when mine wins another way" {
  expect screen(:larch_hill, "1b++a").contains("Score 50.")
  expect screen(:larch_hill, "1b++aH")
    .contains("! 15:35 It's dusk, and a skier could still be on Home Run (a).")
  expect screen(:larch_hill, "1b++aHH") == screen(:larch_hill, "1++ba{left}")
  expect screen(:larch_hill, "1b++aHH").contains("Score 50.")
}

test "a hint is for the lane that has the cursor" {
  expect screen(:twin_bowls, "{down}H") == screen(:twin_bowls, "{down}2")
  expect screen(:twin_bowls, "{down}HH") == screen(:twin_bowls, "{down}2b+")
  expect lane(screen(:twin_bowls, "{down}HH"), "Ada") == "Ada⌂│"
  expect screen(:twin_bowls, "{down}HH{up}H") == screen(:twin_bowls, "{down}2b+{up}1+")
}

test "hints win a numbered mountain, and leave the next one alone" {
  var game = Sitting.new()
  won = game.press("{to_label(Label { level: :red, number: 42 })}\rHHHHHH{down}HHH")
  expect won.contains("Everyone is home! ★★★  Score 255. That's par.")
  work = game.state.desk()
  lanes = [0, 1].map(lane => work.plan.lane(lane).map(job => "{work.stage.area.key(job.route)}"))
  expect lanes.map(keys => keys.join("")) == ["4e2d3c", "1ba"]

  expect game.press("n").starts_with(" Red 43 ")
  expect game.state.desk().plan.jobs.is_empty() and game.state.desk().best is none
}

test "H does nothing in the menu, the help or the known plan, and h is still a run's key" {
  chosen = to_label(Label { level: :black, number: 5 })
  (before, after) = each(("", "\r"), ("#", "\r\r"), ("\r?", "q"), ("\rS", "q"))
  expect after_typing("{chosen}{before}H") == after_typing("{chosen}{before}")
  expect after_typing("{chosen}{before}H{after}") == after_typing("{chosen}\r")

  var game = Sitting.new()
  _ = game.press("{chosen}H\rSHqh")
  work = game.state.desk()
  route = work.stage.area.routes.find_where(run => run.name == "Woodcutter")
  expect work.plan.jobs == [Job { route: route else panic("it has no such run"), lane: 0 }]
}
