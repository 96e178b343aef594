// A mountain that's known to be winnable.
import ./evening { play_out }
import ./mountain { Mountain }
import ./plan { Plan }

pub const max_stars = 3

// `lesson` introduces what's new on this mountain, or names its far valleys.
pub type Puzzle {
  pub readonly area: Mountain,
  pub readonly lesson: Text,
  pub readonly known_plan: Plan,
  pub readonly par: Int,
}
  claim play_out(@area, @known_plan).verdict == :won(@par)

// The known plan is text, as `plan.written` reads it. The eight puzzles are constants that are made
// this way, so a known plan that loses stops the build.
pub fn from_written_plan(take area: Mountain, lesson: Str, lanes: [Str]) -> Puzzle {
  known_plan = plan.written(area, lanes)
  from_plan(area, lesson, known_plan)
}

pub fn from_plan(take area: Mountain, lesson: Str, take known_plan: Plan) -> Puzzle {
  :won(par) = play_out(area, known_plan).verdict else panic("{area.name}'s known plan loses")
  Puzzle { area, lesson, known_plan, par }
}

// Any win earns a star, nine tenths of par earns two, and par earns three.
pub fn Puzzle.stars(self, score: Int) -> Size {
  claim 1 <= result <= max_stars and (result == max_stars) == (score >= @par)

  if score >= @par { 3 } else if score * 10 >= @par * 9 { 2 } else { 1 }
}

pub proof fn more_points_never_earn_fewer_stars(stage: Puzzle, low: Size, high: Size) {
  claim if low <= high { stage.stars(low) <= stage.stars(high) }
}
