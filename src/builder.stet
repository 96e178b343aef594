// Builds the mountain that a grade and a number stand for.
//
// Players pass those numbers on, so any change to what's drawn from `rng`, here or in the modules
// that this calls, takes their mountains away. A test in builder.tests notices that.
import random { Rng }
import ./bends
import ./dice { roll }
import ./grade { Grade, Label }
import ./mountain { Mountain }
import ./names
import ./patrol
import ./plan { Plan }
import ./polish
import ./puzzle { Puzzle }
import ./terrain { latest_dusk }
import ./timetable { Timetable }

// A shadow falls at least this many ticks before dusk.
const shadow_lead = 2

// These are chosen just once, so that the counts that are easiest to build aren't the commonest.
data Counts { routes: Size, patrollers: Size, shadows: Size }

pub fn build(label: Label) -> Puzzle {
  claim polish.no_delay_beats(result.area, result.known_plan, result.par)
  claim polish.no_move_beats(result.area, result.known_plan, result.par)

  level = label.level
  var rng = random.stream(Int(level), label.number)
  counts = Counts {
    routes: roll(edit rng, level.routes),
    patrollers: roll(edit rng, level.patrollers),
    shadows: roll(edit rng, level.shadows),
  }

  loop {
    (unnamed, first_plan) = draft(edit rng, level, counts) else continue
    var area = Mountain { ..unnamed, name: label.name() }
    names.give(edit rng, edit area)
    known_plan = polish.improve(area, first_plan) else continue
    if is_tight(area, known_plan) {
      return puzzle.from_plan(area, far_valley_warning(area), known_plan)
    }
  }
}

// Returns a mountain and a plan that should win on it, or none if this try came to nothing.
fn draft(edit rng: Rng, level: Grade, counts: Counts) -> (Mountain, Plan)? {
  var area = try terrain.invent(edit rng, level, counts.routes, counts.patrollers)
  if not bends.bow_apart(edit area) { return none }
  times = try timetable.find(edit rng, area)
  area.dusk = times.length + roll(edit rng, spare_ticks(level))
  if area.dusk > latest_dusk or not remove_gates(edit rng, edit area, times) { return none }
  jobs = try times.plan(area)
  if cast_shadows(edit rng, edit area, jobs, counts.shadows) { (area, jobs) } else { none }
}

// How much longer the evening is than the quickest way that was found to close the mountain.
table spare_ticks(level: Grade) -> (Int, Int) {
  :blue  => (2, 3)
  :red   => (1, 2)
  :black => (1, 1)
}

// Removes most of the gates that aren't needed. Returns whether there are then runs of both kinds.
fn remove_gates(edit rng: Rng, edit area: Mountain, times: Timetable) -> Bool {
  for run in 0..area.routes.size {
    if area.routes[run].kind.is_run and not times.needs_gate(area, run) and rng.below(4) > 0 {
      area.routes[run].kind = :open_run
    }
  }

  area.routes.any(route => route.kind is :open_run)
    and area.routes.any(route => route.kind is :gated_run)
}

// Puts shadows just behind some of the plan's earlier sweeps. Returns whether there were enough.
fn cast_shadows(edit rng: Rng, edit area: Mountain, jobs: Plan, count: Size) -> Bool {
  var choices = List<(Int, Size, Size)>()
  for index, closing in patrol.schedule(area, jobs).closings {
    route = area.routes[index]
    falls = (closing else return false) + route.ticks + rng.below(2)
    if route.kind.is_run and falls <= area.dusk - shadow_lead {
      choices.push((falls + rng.below(4), index, falls))
    }
  }

  // Two that fell at once would hide one another on the ruler.
  var times = Set<Size>()
  for (_, run, falls) in choices.sorted() {
    if times.size < count and times.add(falls) { area.routes[run].shadow = falls }
  }

  times.size == count
}

// Returns whether the plan needs every patroller, and has a tick at most to spare at dusk and at
// each shadow. Improving a plan can spoil any of those.
fn is_tight(area: Mountain, jobs: Plan) -> Bool {
  schedule = patrol.schedule(area, jobs)
  for lane in 0..area.patrollers.size {
    if jobs.lane(lane).is_empty() { return false }
  }

  for index, route in area.routes {
    falls = route.shadow else continue
    if not (schedule.closings[index] is some(start) and falls <= start + route.ticks + 1) {
      return false
    }
  }

  schedule.shifts.any(shift => area.dusk <= shift.end + 1)
}

fn far_valley_warning(area: Mountain) -> Text {
  var valleys = terrain.far_valleys(area).map(place => area.places[place].name)
  last = valleys.pop() else panic("there's a far valley")
  listed = if valleys.is_empty() { last } else { "{valleys.join(", ")} or {last}" }
  "Nobody can ski home from {listed}. Keep a way out open for as long as a skier could be there."
}
