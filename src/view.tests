import random
import ./builder
import ./edits
import ./eight
import ./evening { Trouble, play_out }
import ./grade { Label }
import ./maps
import ./mountain { Mountain, clock_time }
import ./plan { Job, Plan }
import ./puzzle { Puzzle }
import ./reading { chosen_row, expect_map, has_words_cut_short, lane, ruler }
import ./samples
import ./sitting {
  Sitting, after_typing, down, known_keys, left, right, screen, to_grade, to_label, to_name, up,
}

test "a new mountain shows its jobs and its lesson" {
  expect screen(:larch_hill, "").contains("1 Larch Chair  lift 10m")
  expect screen(:larch_hill, "").contains("par 50  dusk 15:35")
  expect screen(:larch_hill, "").contains("Close the lift first")
  expect screen(:larch_hill, "1").contains("Still to place: a b")
}

test "a win shows its score and stars" {
  expect screen(:larch_hill, "1ba")
    .contains("Everyone is home! ★☆☆  Score 30. Sweep later to reach 50.")
  expect screen(:larch_hill, "1+=ba").contains("Everyone is home! ★★★  Score 50. That's par.")
  expect screen(:larch_hill, "1baX").contains("best 30 ★☆☆")
}

test "a loss says when and why" {
  expect screen(:larch_hill, "b")
    .contains("15:10 Meadow (b) fills again, as skiers can still reach Larch Top.")
  expect screen(:wrong_valley, "2").contains("15:20 A skier could be at Knoll, with no way home.")
  expect screen(:goat_rock, "1b2")
    .contains("15:10 Ada is stuck at Village: no lift leads to Rock Chair (2).")
  expect screen(:larch_hill, "1+++ba")
    .contains("15:35 It's dusk, and a skier could still be on Home Run (a).")
}

test "a patroller who isn't home at dusk is trouble, even with jobs still to place" {
  expect screen(:wrong_valley, "bc").contains("! 15:55 It's dusk, and Ada isn't home.\n")
  expect screen(:wrong_valley, "bcx").contains("No trouble so far. Still to place: 1 2 3 a c d\n")
  expect screen(:twin_bowls, "{down}21").contains("! 15:55 It's dusk, and Bo isn't home.\n")
}

test "getting home exactly at dusk is in time, and any later is marked on the ruler" {
  in_time = screen(:larch_hill, "1++")
  expect in_time.contains("No trouble so far. Still to place: a b\n")
  expect not ruler(in_time).contains("!")

  late = screen(:larch_hill, "1+++")
  expect late.contains("! 15:35 It's dusk, and Ada isn't home.\n") and late.contains("▼ 15:25")
  expect ruler(late).ends_with("─!")
  expect ruler(screen(:larch_hill, "1+++\r")).ends_with("─▼")
}

test "a patroller who would get stuck only after dusk isn't home" {
  expect screen(:twin_bowls, "{down}21ab").contains("! 15:55 It's dusk, and Bo isn't home.\n")
}

test "a patroller who gets stuck exactly at dusk is called stuck" {
  expect screen(:goat_rock, "1b{"+".repeat(12)}2").contains("! 16:10 Ada is stuck at Village")
  expect screen(:goat_rock, "1b{"+".repeat(13)}2")
    .contains("! 16:10 It's dusk, and Ada isn't home.\n")
}

test "a patroller who is waiting in the Village for a job isn't home yet" {
  shown = screen(:goat_rock, "b1{"+".repeat(13)}")
  expect shown.contains("! 16:10 It's dusk, and Ada isn't home.\n ▼ 16:10 Ada waits for 1\n")
}

test "of several patrollers who aren't home, the topmost is named" {
  expect screen(:wrong_valley, "3b{down}c1").contains("! 15:55 It's dusk, and Ada isn't home.\n")
}

test "earlier trouble comes before a patroller who isn't home" {
  expect screen(:larch_hill, "b+++")
    .contains("! 15:25 Meadow (b) fills again, as skiers can still reach Larch Top.\n")
}

test "with every job placed, a skier who is still out comes before a patroller" {
  shown = screen(:larch_hill, "1+++ba")
  expect shown.contains("! 15:35 It's dusk, and a skier could still be on Home Run (a).\n")
  expect not ruler(screen(:larch_hill, "1+++ba,")).contains("!")
}

// Makes a plan, and leaves no job selected, so that the lanes don't scroll.
fn enter_unscrolled(edit work: Desk, jobs: Plan) {
  edits.enter(edit work, jobs)
  work.move_cursor(-work.cursor.passed)
}

// Returns a plan with only some of the jobs placed, and nothing wrong before dusk.
fn partial_plan(edit rng: random.Rng, area: Mountain) -> Plan {
  loop {
    var jobs = Plan.new()
    for position in 0..rng.between(1, area.routes.size - 1) {
      route = rng.below(area.routes.size)
      wait = if rng.below(2) == 0 { rng.below(area.dusk) } else { 0 }
      jobs.put(Job { route, lane: rng.below(area.patrollers.size), wait }, position)
    }

    if play_out(area, jobs).verdict is :lost(_, :unfinished(_) | :late(_)) { return jobs }
  }
}

// On some numbered mountains, hardly any plan that's drawn from nothing lasts until dusk.
fn partial_near_miss(edit rng: random.Rng, stage: Puzzle) -> Plan {
  loop {
    jobs = samples.near_miss(edit rng, stage)
    is_partial = jobs.jobs.size < stage.area.routes.size
    if is_partial and play_out(stage.area, jobs).verdict is :lost(_, :unfinished(_) | :late(_)) {
      return jobs
    }
  }
}

test "with jobs still to place, the line and the ruler say who isn't home at dusk" (seed: u64) {
  var rng = random.new(seed), game = Sitting.new()
  _ = game.press("{to_name(eight.Name.all[rng.below(eight.Name.all.size)])}\r")
  partial = partial_plan(edit rng, game.state.desk().stage.area)
  expect_told_who_is_out(edit game, partial)
}

test "they say so on a numbered mountain too" (label: Label, seed: u64) {
  var rng = random.new(seed), game = Sitting.new()
  _ = game.press("{to_label(label)}\r")
  partial = partial_near_miss(edit rng, game.state.desk().stage)
  expect_told_who_is_out(edit game, partial)
}

fn expect_told_who_is_out(edit game: Sitting, partial: Plan) {
  edit work = game.state.desk()
  enter_unscrolled(edit work, partial)
  (area, jobs, played) = (work.stage.area, work.plan.jobs, work.evening())

  shown = game.shown()
  still_out = played.schedule.shifts.find_where(shift => {
    shift.progress is :stuck or shift.leg_at(area.dusk) is not none
  })

  if still_out is some(topmost) {
    name = area.patrollers[topmost].name
    expect shown.contains("\n ! {clock_time(area.dusk)} It's dusk, and {name} isn't home.\n")
    expect ruler(shown).ends_with("!") and not shown.contains("No trouble")
  } else {
    expect shown.contains("\n No trouble so far. Still to place: ")
    expect not ruler(shown).contains("!") and not shown.contains("isn't home")
    expect jobs.all(job => not played.snapshots[area.dusk].is_occupied(job.route))
  }
}

// Returns words that the line has to have, for this trouble.
fn words_for(area: Mountain, trouble: Trouble) -> Text {
  match trouble {
    :stranded(place) => "at {area.places[place].name}, with no way home"
    :refilled(route) => {
      top = area.places[area.routes[route].from].name
      "({area.key(route)}) fills again, as skiers can still reach {top}."
    }
    :in_shadow(route) => "Shadow falls on {area.routes[route].name} ({area.key(route)})"
    :stuck(lane) => "{area.patrollers[lane].name} is stuck"
    :unfinished(route) => "could still be on {area.routes[route].name} ({area.key(route)})"
    :late(lane) => "{area.patrollers[lane].name} isn't home"
  }
}

// Opens one of the eight, or a numbered mountain.
fn open_any(edit rng: random.Rng, edit game: Sitting) {
  _ = game.press(down.repeat(rng.below(11)))
  if game.state.label() is not none { _ = game.press("#{rng.between(1, 9999)}\r") }
  _ = game.press("\r")
}

test "the map, the line, the ruler and the list of jobs agree with the evening" (seed: u64) {
  var rng = random.new(seed), game = Sitting.new()
  open_any(edit rng, edit game)
  edit work = game.state.desk()
  area = work.stage.area
  jobs = samples.near_miss(edit rng, work.stage)
  enter_unscrolled(edit work, jobs)
  clock = rng.between(0, area.dusk)
  work.step_clock(clock)
  played = play_out(area, jobs)

  shown = game.shown()
  for index, route in area.routes {
    dot = if played.snapshots[clock].is_occupied(index) { "●" } else { "○" }
    entry = shown.lines()[1 + index].cut_text("{dot} {area.key(index)} {route.name}").1
    words = (entry else panic("{route.name} isn't listed")).words().list()
    for lane, patroller in area.patrollers {
      expect words.has(patroller.initial()) == (jobs.job_for(index)?.lane == lane)
    }
  }

  expect_map(shown, (0, 1), maps.drawn(maps.beside_jobs(area), area, played, clock))

  if jobs.jobs.is_empty() { return }  // The lesson is shown in place of the line.
  match played.verdict {
    :won(score) => expect shown.contains("Score {score}.")
    :lost(_, :unfinished(_)) if jobs.jobs.size < area.routes.size => {
      expect shown.contains("\n No trouble so far.")
    }
    :lost(tick, trouble) => {
      line = shown.lines().first_where(row => row.starts_with(" ! {clock_time(tick)} "))
      expect line is some(words) and words.contains(words_for(area, trouble))
      if trouble is not :unfinished(_) and tick != clock {
        // The ruler's mark is where the clock's goes at that time.
        marked = ruler(shown).char_list().find('!')
        game.state.desk().step_clock(tick - clock)
        expect marked == ruler(game.shown()).char_list().find('▼')
      }
    }
  }
}

test "a lane shows travel, waits and jobs" {
  expect lane(screen(:larch_hill, "b++"), "Ada") == "▸Ada↗··▸bMeadow↘⌂"
  expect lane(screen(:larch_hill, "1ab"), "Ada") == "▸Ada▏1LarchChair↘▏a✗▸b│"
}

test "a job that's never reached shows its delay" {
  delayed = screen(:larch_hill, "1ab+++")
  expect lane(delayed, "Ada").contains("✗▸b+15")
  expect delayed.contains("! 15:20 Home Run (a) fills again, as skiers can still reach Tea Hut.")
  expect lane(screen(:larch_hill, "1ab+++-"), "Ada").contains("✗▸b+10")
  expect screen(:larch_hill, "1ab+++---") == screen(:larch_hill, "1ab")
  expect screen(:wrong_valley, "1ab+c++d").contains("✗ ▏b+5▏c+10▸d ")
}

test "a delay that the window's edge cuts off doesn't pass for a shorter one" {
  late = "1{"+".repeat(9)}ab+c++"
  expect lane(screen(:wrong_valley, late), "Ada").ends_with("✗▏b+5▸c+10")
  expect lane(screen(:wrong_valley, "{late}{left}"), "Ada").ends_with("✗▸b+5▏c…")
}

test "the keys rearrange the lanes" {
  expect screen(:larch_hill, "1ab[").contains("Everyone is home!")
  expect screen(:larch_hill, "1ab{left}]").contains("Everyone is home!")
  expect screen(:larch_hill, "1ab{left}{right}[").contains("Everyone is home!")
  expect lane(screen(:three_valleys, "{up}1"), "Cy").starts_with("▸Cy▸1")
  expect screen(:larch_hill, "1ba+++-").contains("Score 40")
  expect screen(:larch_hill, "1bax\x7fu").contains("Still to place: a\n")
  expect lane(screen(:twin_bowls, "1{down}a{up}"), "Bo").contains("▏a")
}

test "a job that's far past dusk is scrolled into sight" {
  expect lane(screen(:larch_hill, "1++++++b++++++a++++++"), "Ada").ends_with("·▸a")
}

test "stepping through a plan that runs far past dusk shows the clock, the lane and the trouble" {
  shown = screen(:larch_hill, "1++++++b++++++a++++++,,,,,,")
  expect ruler(shown).contains("▼") and lane(shown, "Ada").contains("▏1")
  expect ruler(screen(:goat_rock, "a{"+".repeat(13)}b{"+".repeat(13)}1+++++,,")).ends_with("!")
}

test "a ruler that has scrolled shows no part of a time" {
  expect not screen(:larch_hill, "1++b++a++").contains("\n:05")
}

test "stepping shows what the patrollers are doing" {
  expect screen(:twin_bowls, "1{down}2,,,").contains("▼ 15:15 Ada skis down a · Bo skis down b")
  expect screen(:larch_hill, "1ba,,,,.").contains("▼ 15:10 Ada sweeps b")
  expect screen(:larch_hill, "1ba\r").contains("▼ 15:35 Ada is home")
  expect screen(:larch_hill, "b\r").contains("▼ 15:10 Ada sweeps b")
  expect screen(:twin_bowls, "{down}1ca").contains("▼ 15:25 Ada is home · Bo is stuck")
}

test "space plays the plan by itself" {
  var game = Sitting.new(), clocks = List<Int>()
  _ = game.press("\r1ba ")
  for _ in 0..9 {
    clocks.push(game.state.desk().clock)
    game.session.advance(450ms)
    _ = game.shown()
  }

  expect clocks == [0, 1, 2, 3, 4, 5, 6, 7, 7]
}

test "a window that's too small says so, and loses nothing" {
  var game = Sitting.new()
  _ = game.press("\r1ba")
  expect game.resize(each((79, 24), (80, 23))).contains("at least 80 by 24")
  expect game.resize((80, 24)).contains("Score 30")
}

test "no keys break the screen, at any size" (choices: List<u8>, wider: u8, taller: u8) {
  set_time_limit(120s)  // It draws a frame for each key.
  var game = Sitting.new((80 + wider / 8, 24 + taller / 16))
  _ = game.press("{down.repeat(Int(wider) % 11)}\r")
  for choice in choices {
    events = game.session.active_events()
    game.session.send_event(events[choice % events.size])
    game.session.advance(300ms)
    _ = game.shown()
    if game.session.has_quit() { return }
    expect game.state.desk().clock <= game.state.desk().stage.area.dusk
  }
}

test "a shadow is shown in the list and on the ruler, and explained when it catches a skier" {
  expect screen(:north_face, "").contains("North Face   run  10m   ◐15:35")
    and screen(:north_face, "").contains("─◐a─")
  expect screen(:north_face, "1")
    .contains("15:35 Shadow falls on North Face (a), and a skier could be on it.")
}

test "the known plan can be looked through, but not changed or scored" {
  expect screen(:larch_hill, "1S").contains("a known winning plan")
    and screen(:larch_hill, "1SXb").contains("Score 50")
  expect screen(:larch_hill, "1S..").contains("▼ 15:10 Ada closes 1")
  expect screen(:larch_hill, "1S\r.q") == screen(:larch_hill, "1")
  expect screen(:larch_hill, "Sqq").contains("0 of 24 stars")
}

test "no words are cut short on the smallest screen" {
  shown = screen(each(eight.Name.all), each("", "1", "2", "a", "1a2", "q", "S", "S.....", "?"))
  expect not has_words_cut_short(shown)
}

test "every mountain's par can be reached from the keyboard" {
  var keys = "\r"
  for name in eight.Name.all { keys.add("{known_keys(eight.named(name))}n") }
  expect after_typing("{keys}q").contains("24 of 24 stars")
}

test "n goes to the grade's next number, and each number keeps its own plan and undo" {
  first = "{to_grade(:blue)}\ra+"
  second = after_typing("{first}n")
  expect second.starts_with(" Blue 2 ") and second == after_typing("{to_grade(:blue)}{right}\r")
  expect after_typing("{first}nu") == second
  expect chosen_row(after_typing("{first}nuq")) == "Blue 2 ☆☆☆"

  again = after_typing("{first}nuq{left}\r")
  expect again.starts_with(" Blue 1 ") and again == after_typing(first)
  expect lane(again, "Ada").contains("·▸a")
  expect after_typing("{first}nuq{left}\ru") == after_typing("{to_grade(:blue)}\ra")
}

test "the eight are played as before, and n goes from the last to the first" {
  expect screen(:larch_hill, "1b++a").contains("Everyone is home! ★★★  Score 50. That's par.")
  expect screen(:last_chair_down, "n").starts_with(" Larch Hill ")
}

test "a numbered mountain is played and scored as the eight are, but isn't in their total" {
  label = Label { level: :red, number: 42 }
  stage = builder.build(label)
  opened = "{to_label(label)}\r"
  shown = after_typing(opened)
  expect shown.starts_with(" Red 42 ") and shown.contains("par {stage.par} ")
  expect lane(shown, "Ada") == "▸Ada⌂│" and lane(shown, "Bo") == "Bo⌂│" and not shown.contains("Cy")
  listed = shown.lines()
    .filter(line => [" run ", " run‡", " lift ", " link "].any(kind => line.contains(kind)))
  expect 9 <= listed.size <= 11 and 1 <= listed.count(line => line.contains("◐1")) <= 2

  expect after_typing("{opened}S").contains("Everyone is home! ★★★  Score {stage.par}.")
  expect after_typing("{opened}Sq") == shown and not shown.contains("★")

  won = "{opened}{known_keys(stage)}"
  expect after_typing(won).contains("Everyone is home! ★★★  Score {stage.par}. That's par.")
  expect chosen_row(after_typing("{won}q")) == "Red 42 ★★★ {stage.par}"
  expect after_typing("{won}q").contains(" 0 of 24 stars")
  expect after_typing("{won}q{up}").contains("Red 42              ★★★ {stage.par}")
  expect chosen_row(after_typing("{won}nq")) == "Red 43 ☆☆☆"
}

test "a number gives the same mountain in any window, whatever was played before" {
  var first = Sitting.new(), second = Sitting.new((120, 40))
  shown = first.press("{to_grade(:black)}{left}\r")
  expect chosen_row(second.press("\r1baq{up}{right.repeat(4)}")) == "Black 5 ☆☆☆"
  expect second.press("#9999\r\r").starts_with(" Black 9999 ")
  expect first.state.desk().stage == second.state.desk().stage
  expect second.resize((80, 24)) == shown
  expect second.press("n").starts_with(" Black 1 ")
}

test "on Red 12 in a tall window, run a passes clear of Lynx, where run c ends" {
  var game = Sitting.new()
  _ = game.press("{to_label(Label { level: :red, number: 12 })}\r")
  shown = game.resize((80, 60))
  expect shown.contains("par 315  dusk 16:20")

  area = game.state.desk().stage.area
  sheet = maps.beside_jobs(area, window_rows: 60)
  expect_map(shown, (0, 1), maps.drawn(sheet, area, play_out(area, Plan.new()), 0))
  for (key, names) in [('a', "Village Fox"), ('c', "Fox Lynx")] {
    route = area.routes[area.route_with_key(key) else panic("there's no such run")]
    cells = sheet.track(area, route).map(point => point.cell())
    touched = area.places.filter(place => cells.has(sheet.point(place).cell()))
    expect touched.map(place => place.name).join(" ") == names
  }
}

test "on Black 7, no one edit of the known plan raises the best score" {
  label = Label { level: :black, number: 7 }
  stage = builder.build(label)
  var game = Sitting.new()
  _ = game.press("{to_label(label)}\r{known_keys(stage)}")
  solved = game.state.desk()
  expect solved.best == stage.par

  // Each edit is made on a copy of the desk, from each place that the cursor can be.
  for lane in 0..3 {
    for passed in 0..=solved.plan.lane(lane).size {
      var there = copy solved
      there.change_lane(lane - there.cursor.lane)
      there.move_cursor(passed - there.cursor.passed)
      for step in [-1, 1] {
        var delayed = copy there
        delayed.change_wait(step)
        expect delayed.best == stage.par
      }

      for route in 0..stage.area.routes.size {
        var moved = copy there
        moved.place(route)
        expect moved.best == stage.par
      }
    }
  }
}

test "a numbered mountain shows whole on the smallest screen, and can be won there" (label: Label) {
  set_time_limit(120s)  // It draws a frame for each key.
  stage = builder.build(label)
  area = stage.area
  unplanned = play_out(area, Plan.new())
  menu = after_typing(to_label(label))
  opened = after_typing("{to_label(label)}\r")
  expect_map(menu, (32, 4), maps.drawn(maps.in_menu, area, unplanned, 0))
  expect_map(opened, (0, 1), maps.drawn(maps.beside_jobs(area), area, unplanned, 0))
  for shown in [menu, opened] {
    expect shown.words().list().join(" ").contains(stage.lesson)
    expect not has_words_cut_short(shown)
  }

  expect opened.starts_with(" {label.name()} ")
  for index, route in area.routes {
    entry = opened.lines()[1 + index]
    expect entry.contains("● {area.key(index)} {route.name} ")
    if route.shadow is some(falls) {
      expect entry.ends_with("◐{clock_time(falls)}")
        and ruler(opened).contains("◐{area.key(index)}")
    }
  }

  won = after_typing("{to_label(label)}\r{known_keys(stage)}")
  expect won.contains("Everyone is home! ★★★  Score {stage.par}. That's par.")
}

// A hinted job is selected, so typing its keys leaves the same screen.
test "H spells out a patroller's evening, and then isn't a step to undo" {
  expect screen(:larch_hill, "H") == screen(:larch_hill, "1++")
    and lane(screen(:larch_hill, "H"), "Ada").contains("··▸1")
  expect screen(:larch_hill, "H").contains("No trouble so far. Still to place: a b\n")
  expect screen(:larch_hill, "HH") == screen(:larch_hill, "1++b")
    and screen(:larch_hill, "HHH") == screen(:larch_hill, "1++ba")
  expect screen(:larch_hill, "HHH").contains("Everyone is home! ★★★  Score 50. That's par.")
  expect screen(:larch_hill, "HHHH") == screen(:larch_hill, "HHH")
  expect screen(:larch_hill, "HHHHu").contains("No trouble so far. Still to place: a\n")
}

test "a hint mends a delay, and its score stays the best after an undo" {
  expect screen(:larch_hill, "1ba").contains("Score 30.")
  expect screen(:larch_hill, "1baH") == screen(:larch_hill, "1++ba{left}{left}")
  expect screen(:larch_hill, "1baH").contains("Score 50.")
  expect screen(:larch_hill, "1baHu").contains("Score 30.")
    and screen(:larch_hill, "1baHu").contains("best 50 ★★★")
}

test "a hint follows the known plan, even when mine wins another way" {
  expect screen(:larch_hill, "1b++a").contains("Score 50.")
  expect screen(:larch_hill, "1b++aH")
    .contains("! 15:35 It's dusk, and a skier could still be on Home Run (a).")
  expect screen(:larch_hill, "1b++aHH") == screen(:larch_hill, "1++ba{left}")
  expect screen(:larch_hill, "1b++aHH").contains("Score 50.")
}

test "a hint is for the lane that has the cursor" {
  expect screen(:twin_bowls, "{down}H") == screen(:twin_bowls, "{down}2")
  expect screen(:twin_bowls, "{down}HH") == screen(:twin_bowls, "{down}2b+")
  expect lane(screen(:twin_bowls, "{down}HH"), "Ada") == "Ada⌂│"
  expect screen(:twin_bowls, "{down}HH{up}H") == screen(:twin_bowls, "{down}2b+{up}1+")
}

test "hints win a numbered mountain, and leave the next one alone" {
  var game = Sitting.new()
  won = game.press("{to_label(Label { level: :red, number: 42 })}\rHHHHHH{down}HHH")
  expect won.contains("Everyone is home! ★★★  Score 255. That's par.")
  work = game.state.desk()
  lanes = [0, 1].map(lane => work.plan.lane(lane).map(job => "{work.stage.area.key(job.route)}"))
  expect lanes.map(keys => keys.join("")) == ["4e2d3c", "1ba"]

  expect game.press("n").starts_with(" Red 43 ")
  expect game.state.desk().plan.jobs.is_empty() and game.state.desk().best is none
}

test "H does nothing in the menu, the help or the known plan, and h is still a run's key" {
  chosen = to_label(Label { level: :black, number: 5 })
  (before, after) = each(("", "\r"), ("#", "\r\r"), ("\r?", "q"), ("\rS", "q"))
  expect after_typing("{chosen}{before}H") == after_typing("{chosen}{before}")
  expect after_typing("{chosen}{before}H{after}") == after_typing("{chosen}\r")

  var game = Sitting.new()
  _ = game.press("{chosen}H\rSHqh")
  work = game.state.desk()
  route = work.stage.area.routes.find_where(run => run.name == "Woodcutter")
  expect work.plan.jobs == [Job { route: route else panic("it has no such run"), lane: 0 }]
}
