// Says in words how a plan turns out.
import extra/tui { Run, Style }
import ./evening { Evening, Trouble, has_jobs_to_place }
import ./mountain { Mountain, clock_time }
import ./palette
import ./patrol { Shift }
import ./plan { Plan }
import ./puzzle { Puzzle, max_stars }

pub fn verdict(stage: Puzzle, jobs: Plan, played: Evening) -> Run {
  claim result.text.starts_with("Everyone is home!") == (played.verdict is :won(_))
  claim result.text.starts_with("No trouble so far")
    == (played.verdict is :lost(_, :unfinished(_)) and has_jobs_to_place(stage.area, jobs))

  missing = jobs.unplaced_routes(stage.area).map(route => "{stage.area.key(route)}")
  match played.verdict {
    :won(score) => Run {
      text: "Everyone is home! {stars(stage.stars(score))}  Score {score}. {advice(stage, score)}",
      style: palette.success,
    }
    :lost(_, :unfinished(_)) if not missing.is_empty() => Run {
      text: "No trouble so far. Still to place: {missing.join(" ")}",
      style: Style {},
    }
    :lost(tick, trouble) => Run {
      text: "! {clock_time(tick)} {describe(stage.area, played, trouble)}",
      style: palette.alarm,
    }
  }
}

// Says what each patroller is doing during a tick.
pub fn patrol_news(area: Mountain, played: Evening, tick: Size) -> Text {
  var news = List<Text>()
  for lane, shift in played.schedule.shifts {
    news.push("{area.patrollers[lane].name} {doing(area, shift, tick)}")
  }

  news.join(" · ")
}

fn doing(area: Mountain, shift: Shift, tick: Size) -> Text {
  leg = shift.leg_at(tick) else return "is {shift.progress.name}"
  verb = match (leg.activity, area.routes[leg.route].kind.is_run) {
    (:wait, _) => "waits for"
    (:travel, true) => "skis down"
    (:travel, false) => "rides"
    (:close, true) => "sweeps"
    (:close, false) => "closes"
  }

  "{verb} {area.key(leg.route)}"
}

pub fn stars(count: Size) -> Text { "★".repeat(count) + "☆".repeat(max_stars - count) }

fn advice(stage: Puzzle, score: Int) -> Text {
  if score > stage.par { return "That beats par!" }
  if score == stage.par { "That's par." } else { "Sweep later to reach {stage.par}." }
}

fn describe(area: Mountain, played: Evening, trouble: Trouble) -> Text {
  match trouble {
    :stranded(place) => "A skier could be at {area.places[place].name}, with no way home."
    :refilled(route) => {
      top = area.places[area.routes[route].from].name
      "{route_name(area, route)} fills again, as skiers can still reach {top}."
    }
    :in_shadow(route) => "Shadow falls on {route_name(area, route)}, and a skier could be on it."
    :stuck(lane) => {
      shift = played.schedule.shifts[lane]
      goal = if shift.jobs_left.first() is some(job) {
        "to {route_name(area, job.route)}"
      } else {
        "home"
      }

      "{area.patrollers[lane].name} is stuck at {area.places[shift.place].name}: no lift leads {goal}."
    }
    :unfinished(route) => "It's dusk, and a skier could still be on {route_name(area, route)}."
    :late(lane) => "It's dusk, and {area.patrollers[lane].name} isn't home."
  }
}

fn route_name(area: Mountain, route: Size) -> Text {
  "{area.routes[route].name} ({area.key(route)})"
}
