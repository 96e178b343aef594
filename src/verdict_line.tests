// How the screen tells a plan's outcome: in the line under the lanes, and by a ! on the ruler.
// One test also checks that the map and the list of jobs show the same evening.
import random
import ./desk { Desk }
import ./edits
import ./eight
import ./evening { Trouble, play_out }
import ./grade { Label }
import ./maps
import ./mountain { Mountain, clock_time }
import ./plan { Job, Plan }
import ./puzzle { Puzzle }
import ./reading { expect_map, ruler }
import ./samples
import ./sitting { Sitting, down, screen, to_label, to_name }

// Opens one of the eight, or a numbered mountain.
fn open_any(edit rng: random.Rng, edit game: Sitting) {
  _ = game.press(down.repeat(rng.below(11)))
  if game.state.label() is not none { _ = game.press("#{rng.between(1, 9999)}\r") }
  _ = game.press("\r")
}

// Makes a plan, and leaves no job selected, so that the lanes don't scroll.
fn enter_unscrolled(edit work: Desk, jobs: Plan) {
  edits.enter(edit work, jobs)
  work.move_cursor(-work.cursor.passed)
}

// Returns a plan with only some of the jobs placed, and nothing wrong before dusk.
fn partial_plan(edit rng: random.Rng, area: Mountain) -> Plan {
  loop {
    var jobs = Plan.new()
    for position in 0..rng.between(1, area.routes.size - 1) {
      route = rng.below(area.routes.size)
      wait = if rng.below(2) == 0 { rng.below(area.dusk) } else { 0 }
      jobs.put(Job { route, lane: rng.below(area.patrollers.size), wait }, position)
    }

    if play_out(area, jobs).verdict is :lost(_, :unfinished(_) | :late(_)) { return jobs }
  }
}

// On some numbered mountains, hardly any plan that's drawn from nothing lasts until dusk.
fn partial_near_miss(edit rng: random.Rng, stage: Puzzle) -> Plan {
  loop {
    jobs = samples.near_miss(edit rng, stage)
    is_partial = jobs.jobs.size < stage.area.routes.size
    if is_partial and play_out(stage.area, jobs).verdict is :lost(_, :unfinished(_) | :late(_)) {
      return jobs
    }
  }
}

fn expect_told_who_is_out(edit game: Sitting, partial: Plan) {
  edit work = game.state.desk()
  enter_unscrolled(edit work, partial)
  (area, jobs, played) = (work.stage.area, work.plan.jobs, work.evening())

  shown = game.shown()
  still_out = played.schedule.shifts.find_where(shift => {
    shift.progress is :stuck or shift.leg_at(area.dusk) is not none
  })

  if still_out is some(topmost) {
    name = area.patrollers[topmost].name
    expect shown.contains("\n ! {clock_time(area.dusk)} It's dusk, and {name} isn't home.\n")
    expect ruler(shown).ends_with("!") and not shown.contains("No trouble")
  } else {
    expect shown.contains("\n No trouble so far. Still to place: ")
    expect not ruler(shown).contains("!") and not shown.contains("isn't home")
    expect jobs.all(job => not played.snapshots[area.dusk].is_occupied(job.route))
  }
}

// Returns words that the line has to have, for this trouble.
fn words_for(area: Mountain, trouble: Trouble) -> Text {
  match trouble {
    :stranded(place) => "at {area.places[place].name}, with no way home"
    :refilled(route) => {
      top = area.places[area.routes[route].from].name
      "({area.key(route)}) fills again, as skiers can still reach {top}."
    }
    :in_shadow(route) => "Shadow falls on {area.routes[route].name} ({area.key(route)})"
    :stuck(lane) => "{area.patrollers[lane].name} is stuck"
    :unfinished(route) => "could still be on {area.routes[route].name} ({area.key(route)})"
    :late(lane) => "{area.patrollers[lane].name} isn't home"
  }
}

test "a win shows its score and stars" {
  expect screen(:larch_hill, "1ba")
    .contains("Everyone is home! ★☆☆  Score 30. Sweep later to reach 50.")
  expect screen(:larch_hill, "1+=ba").contains("Everyone is home! ★★★  Score 50. That's par.")
  expect screen(:larch_hill, "1b++a").contains("Everyone is home! ★★★  Score 50. That's par.")
  expect screen(:larch_hill, "1baX").contains("best 30 ★☆☆")
}

test "a loss says when and why" {
  expect screen(:larch_hill, "b")
    .contains("15:10 Meadow (b) fills again, as skiers can still reach Larch Top.")
  expect screen(:wrong_valley, "2").contains("15:20 A skier could be at Knoll, with no way home.")
  expect screen(:goat_rock, "1b2")
    .contains("15:10 Ada is stuck at Village: no lift leads to Rock Chair (2).")
  expect screen(:larch_hill, "1+++ba")
    .contains("15:35 It's dusk, and a skier could still be on Home Run (a).")
}

test "a shadow is shown in the list and on the ruler, and explained when it catches a skier" {
  expect screen(:north_face, "").contains("North Face   run  10m   ◐15:35")
    and screen(:north_face, "").contains("─◐a─")
  expect screen(:north_face, "1")
    .contains("15:35 Shadow falls on North Face (a), and a skier could be on it.")
}

test "a patroller who isn't home at dusk is trouble, even with jobs still to place" {
  expect screen(:wrong_valley, "bc").contains("! 15:55 It's dusk, and Ada isn't home.\n")
  expect screen(:wrong_valley, "bcx").contains("No trouble so far. Still to place: 1 2 3 a c d\n")
  expect screen(:twin_bowls, "{down}21").contains("! 15:55 It's dusk, and Bo isn't home.\n")
}

test "getting home exactly at dusk is in time, and any later is marked on the ruler" {
  in_time = screen(:larch_hill, "1++")
  expect in_time.contains("No trouble so far. Still to place: a b\n")
  expect not ruler(in_time).contains("!")

  late = screen(:larch_hill, "1+++")
  expect late.contains("! 15:35 It's dusk, and Ada isn't home.\n") and late.contains("▼ 15:25")
  expect ruler(late).ends_with("─!")
  expect ruler(screen(:larch_hill, "1+++\r")).ends_with("─▼")
}

test "a patroller who would get stuck only after dusk isn't home" {
  expect screen(:twin_bowls, "{down}21ab").contains("! 15:55 It's dusk, and Bo isn't home.\n")
}

test "a patroller who gets stuck exactly at dusk is called stuck" {
  expect screen(:goat_rock, "1b{"+".repeat(12)}2").contains("! 16:10 Ada is stuck at Village")
  expect screen(:goat_rock, "1b{"+".repeat(13)}2")
    .contains("! 16:10 It's dusk, and Ada isn't home.\n")
}

test "a patroller who is waiting in the Village for a job isn't home yet" {
  shown = screen(:goat_rock, "b1{"+".repeat(13)}")
  expect shown.contains("! 16:10 It's dusk, and Ada isn't home.\n ▼ 16:10 Ada waits for 1\n")
}

test "of several patrollers who aren't home, the topmost is named" {
  expect screen(:wrong_valley, "3b{down}c1").contains("! 15:55 It's dusk, and Ada isn't home.\n")
}

test "earlier trouble comes before a patroller who isn't home" {
  expect screen(:larch_hill, "b+++")
    .contains("! 15:25 Meadow (b) fills again, as skiers can still reach Larch Top.\n")
}

test "with every job placed, a skier who is still out comes before a patroller" {
  shown = screen(:larch_hill, "1+++ba")
  expect shown.contains("! 15:35 It's dusk, and a skier could still be on Home Run (a).\n")
  expect not ruler(screen(:larch_hill, "1+++ba,")).contains("!")
}

test "with jobs still to place, the line and the ruler say who isn't home at dusk" (seed: u64) {
  var rng = random.new(seed), game = Sitting.new()
  _ = game.press("{to_name(eight.Name.all[rng.below(eight.Name.all.size)])}\r")
  partial = partial_plan(edit rng, game.state.desk().stage.area)
  expect_told_who_is_out(edit game, partial)
}

test "they say so on a numbered mountain too" (label: Label, seed: u64) {
  var rng = random.new(seed), game = Sitting.new()
  _ = game.press("{to_label(label)}\r")
  partial = partial_near_miss(edit rng, game.state.desk().stage)
  expect_told_who_is_out(edit game, partial)
}

test "the map, the line, the ruler and the list of jobs agree with the evening" (seed: u64) {
  var rng = random.new(seed), game = Sitting.new()
  open_any(edit rng, edit game)
  edit work = game.state.desk()
  area = work.stage.area
  jobs = samples.near_miss(edit rng, work.stage)
  enter_unscrolled(edit work, jobs)
  clock = rng.between(0, area.dusk)
  work.step_clock(clock)
  played = play_out(area, jobs)

  shown = game.shown()
  for index, route in area.routes {
    dot = if played.snapshots[clock].is_occupied(index) { "●" } else { "○" }
    entry = shown.lines()[1 + index].cut_text("{dot} {area.key(index)} {route.name}").1
    words = (entry else panic("{route.name} isn't listed")).words().list()
    for lane, patroller in area.patrollers {
      expect words.has(patroller.initial()) == (jobs.job_for(index)?.lane == lane)
    }
  }

  expect_map(shown, (0, 1), maps.drawn(maps.beside_jobs(area), area, played, clock))

  if jobs.jobs.is_empty() { return }  // The lesson is shown in place of the line.
  match played.verdict {
    :won(score) => expect shown.contains("Score {score}.")
    :lost(_, :unfinished(_)) if jobs.jobs.size < area.routes.size => {
      expect shown.contains("\n No trouble so far.")
    }
    :lost(tick, trouble) => {
      line = shown.lines().first_where(row => row.starts_with(" ! {clock_time(tick)} "))
      expect line is some(words) and words.contains(words_for(area, trouble))
      if trouble is not :unfinished(_) and tick != clock {
        // The ruler's mark is where the clock's goes at that time.
        marked = ruler(shown).char_list().find('!')
        game.state.desk().step_clock(tick - clock)
        expect marked == ruler(game.shown()).char_list().find('▼')
      }
    }
  }
}
