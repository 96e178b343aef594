// What a new mountain has to be like, written from the ticket's words and with none of the
// builder's code.
import ./chart { Chart }
import ./evening { play_out }
import ./mountain { Mountain, Route, village }
import ./plan { Job, Plan }

fn leads(routes: [Route], from: Size, to: Size) -> Bool {
  var reached: List<Size> = [from], at = 0
  while at < reached.size {
    place = reached[at]
    for route in routes {
      if route.from == place { reached.push_unique(route.to) }
    }

    at += 1
  }

  reached.has(to)
}

pub fn is_far_valley(area: Mountain, place: Size) -> Bool {
  not leads(area.routes.filter(route => route.kind.is_run), place, village)
}

pub fn expect_all_joined(area: Mountain) {
  for place in 0..area.places.size {
    expect leads(area.routes, village, place) and leads(area.routes, place, village)
  }
}

// The maps on a screen of 80 by 24: the menu's, and the one beside the list of jobs.
pub fn smallest_maps(area: Mountain) -> List<Chart> {
  [Chart { columns: 48, rows: 15 }, Chart { columns: 45, rows: 17 - area.patrollers.size }]
}

pub fn expect_clear_routes(area: Mountain) {
  for sheet in smallest_maps(area) {
    marks = area.places.map(place => sheet.point(place).cell())
    for route in area.routes {
      drop = marks[route.to].row - marks[route.from].row
      if route.kind.is_run { expect drop > 0 }
      if route.kind is :lift { expect drop < 0 }
      cells = sheet.track(area, route).map(point => point.cell())
      for place, mark in marks {
        expect cells.has(mark) == (place == route.from or place == route.to)
      }
    }
  }
}

pub fn expect_good_names(area: Mountain) {
  names = area.places.map(place => place.name)
    + area.routes.map(route => route.name)
    + area.patrollers.map(patroller => patroller.name)
  expect Set.of(names).size == names.size and area.places[village].name == "Village"
  for name in names { expect 2 <= name.size <= 12 }
}

fn plan_of(lanes: [List<Job>]) -> Plan {
  var jobs = Plan.new()
  for lane, listed in lanes {
    for job in listed { jobs.put(Job { ..job, lane }, jobs.jobs.size) }
  }

  jobs
}

// Returns the plans that differ from this one by five minutes in one delay, or by one job moved.
fn one_edit_from(area: Mountain, jobs: Plan) -> List<Plan> {
  lanes = List.filled_by(area.patrollers.size, lane => jobs.lane(lane))
  var plans = List<Plan>()
  for lane, listed in lanes {
    for position, job in listed {
      for step in [-1, 1] {
        var delayed = copy lanes
        delayed[lane][position].wait = Size.of(job.wait + step) else continue
        plans.push(plan_of(delayed))
      }

      var rest = copy lanes
      _ = rest[lane].remove(position)
      for other in 0..rest.size {
        for gap in 0..=rest[other].size {
          var moved = copy rest
          moved[other].insert(gap, job)
          plans.push(plan_of(moved))
        }
      }
    }
  }

  plans
}

pub fn expect_no_cheap_gain(area: Mountain, jobs: Plan) {
  :won(par) = play_out(area, jobs).verdict else panic("{area.name}'s plan loses")
  for edited in one_edit_from(area, jobs) {
    expect not (play_out(area, edited).verdict is :won(score) and score > par)
  }
}
