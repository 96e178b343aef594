// What a numbered mountain has to be like, written from README.md and NOTES.md, and with none of
// the builder's code.
import ./desk { Desk }
import ./edits
import ./evening { play_out }
import ./grade { Label }
import ./maps
import ./mountain { Mountain, Route, clock_time, village }
import ./plan { Job, Plan }
import ./puzzle { Puzzle }

fn leads(routes: [Route], from: Size, to: Size) -> Bool {
  var reached: List<Size> = [from], at = 0
  while at < reached.size {
    place = reached[at]
    for route in routes {
      if route.from == place { reached.push_unique(route.to) }
    }

    at += 1
  }

  reached.has(to)
}

pub fn is_far_valley(area: Mountain, place: Size) -> Bool {
  not leads(area.routes.filter(route => route.kind.is_run), place, village)
}

pub fn expect_all_joined(area: Mountain) {
  for place in 0..area.places.size {
    expect leads(area.routes, village, place) and leads(area.routes, place, village)
  }
}

pub fn expect_good_names(area: Mountain) {
  names = area.places.map(place => place.name)
    + area.routes.map(route => route.name)
    + area.patrollers.map(patroller => patroller.name)
  expect Set.of(names).size == names.size and area.places[village].name == "Village"
  for name in names { expect 2 <= name.size <= 12 }
}

fn plan_of(lanes: [List<Job>]) -> Plan {
  var jobs = Plan.new()
  for lane, listed in lanes {
    for job in listed { jobs.put(Job { ..job, lane }, jobs.jobs.size) }
  }

  jobs
}

// Returns the plans that differ from this one by five minutes in one delay, or by one job moved.
fn one_edit_from(area: Mountain, jobs: Plan) -> List<Plan> {
  lanes = List.filled_by(area.patrollers.size, lane => jobs.lane(lane))
  var plans = List<Plan>()
  for lane, listed in lanes {
    for position, job in listed {
      for step in [-1, 1] {
        var delayed = copy lanes
        delayed[lane][position].wait = Size.of(job.wait + step) else continue
        plans.push(plan_of(delayed))
      }

      var rest = copy lanes
      _ = rest[lane].remove(position)
      for other in 0..rest.size {
        for gap in 0..=rest[other].size {
          var moved = copy rest
          moved[other].insert(gap, job)
          plans.push(plan_of(moved))
        }
      }
    }
  }

  plans
}

pub fn expect_no_cheap_gain(area: Mountain, jobs: Plan) {
  :won(par) = play_out(area, jobs).verdict else panic("{area.name}'s plan loses")
  for edited in one_edit_from(area, jobs) {
    expect not (play_out(area, edited).verdict is :won(score) and score > par)
  }
}

fn expect_grade(label: Label, area: Mountain) {
  (patrollers, routes) = (area.patrollers.size, area.routes.size)
  shadows = area.routes.count(route => route.shadow is not none)
  links = area.routes.count(route => route.kind is :linking_lift)
  match label.level {
    :blue => expect 1 <= patrollers <= 2 and 6 <= routes <= 8 and shadows == 0 and links == 0
    :red => expect patrollers == 2 and 9 <= routes <= 11 and 1 <= shadows <= 2
    :black => expect patrollers == 3 and 12 <= routes <= 14 and 1 <= shadows <= 3 and links >= 1
  }
}

fn expect_good_timing(stage: Puzzle) {
  area = stage.area
  played = play_out(area, stage.known_plan)
  expect played.verdict == :won(stage.par) and clock_time(area.dusk) <= "16:30"
  expect played.schedule.shifts.any(shift => area.dusk - shift.end <= 1)
  for lane in 0..area.patrollers.size { expect stage.known_plan.jobs.any(job => job.lane == lane) }
  for index, route in area.routes {
    falls = route.shadow else continue
    expect route.kind.is_run and area.dusk - falls >= 2
    expect played.schedule.closings[index] is some(start) and falls - (start + route.ticks) <= 1
    expect area.routes.count(other => other.shadow == falls) == 1
  }
}

// Types the known plan in a key at a time. No plan on the way may score more than it does.
fn expect_par_by_hand(stage: Puzzle) {
  var work = Desk.new(stage)
  for lane in 0..stage.area.patrollers.size {
    for job in stage.known_plan.lane(lane) {
      work.place(stage.area.route_with_key(stage.area.key(job.route)) else panic("it has a key"))
      for _ in 0..job.wait { work.change_wait(1) }
    }

    work.change_lane(1)
  }

  expect work.evening().verdict == :won(stage.par) and work.best == stage.par
}

fn expect_whole_maps(stage: Puzzle) {
  area = stage.area
  played = play_out(area, stage.known_plan)
  for sheet in maps.on_smallest_screen(area) {
    for tick in 0..=area.dusk { maps.expect_nothing_hidden(sheet, area, played, tick) }
  }
}

// Checks all that is promised of one mountain, short of the screen around its map.
pub fn expect_all_kept(label: Label, stage: Puzzle) {
  area = stage.area
  expect_grade(label, area)
  expect_all_joined(area)
  maps.expect_clear_routes(area)
  expect_good_names(area)
  expect area.routes.any(route => route.kind is :gated_run)
  expect area.routes.any(route => route.kind is :open_run)
  expect area.places.any(place => stage.lesson.contains(place.name))
  for index, place in area.places {
    expect stage.lesson.contains(place.name) == is_far_valley(area, index)
  }

  for route in 0..area.routes.size { expect area.key(route) is 'a'..='m' | '1'..='9' }
  expect_good_timing(stage)
  expect_no_cheap_gain(area, stage.known_plan)
  expect_par_by_hand(stage)
  edits.expect_par_by_hints(stage)
  expect_whole_maps(stage)
}
