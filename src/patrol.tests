import random
import ./mountain { Patroller }
import ./resort
import ./samples

// Returns each lane with a character for each tick: a job's key, > to travel, or a dot to wait.
fn timeline(lanes: [Str]) -> List<Text> {
  area = Mountain {
    ..resort.larch_hill(),
    patrollers: List.filled(lanes.size, Patroller { name: "Pat" }),
  }

  schedule(area, plan.written(area, lanes)).shifts.map(shift => {
    var line = ""
    for leg in shift.legs {
      mark = match leg.activity {
        :travel => '>'
        :wait => '.'
        :close => area.key(leg.route)
      }

      line.add("{mark}".repeat(leg.end - leg.start))
    }

    "{line} {shift.progress.name}"
  })
}

test "a patroller travels to each job, waits there, and goes home at the end" {
  expect timeline(["1ba"]) == ["11bba home"]
  expect timeline(["..b"]) == [">>..bb> home"]
  expect timeline([""]) == [" home"]
}

test "a closed lift takes nobody back up" {
  expect timeline(["1ab"]) == ["11>>a stuck"]
  expect timeline(["ab", "..1"]) == [">>>>a stuck", "..11>>> home"]
}

test "patrollers share the last chair, whichever lane closes the lift" {
  expect timeline(["1", "b"]) == ["11>>> home", ">>bb> home"]
  expect timeline(["b", "1"]) == [">>bb> home", "11>>> home"]
}

test "of two ways that are as quick, a patroller takes the route that's listed first" {
  var area = resort.larch_hill()
  area.routes.push(area.routes[0])
  expect schedule(area, plan.written(area, ["b"])).shifts[0].legs[0].route == 0
}

fn is_working(area: Mountain, done: Schedule, route: Size, now: Size) -> Bool {
  area.routes[route].kind.is_run or done.shifts.all(shift => shift.legs.all(leg => {
    leg.activity is not :close or leg.route != route or leg.start >= now
  }))
}

// Tries every way that has at most `depth` routes.
fn quickest(area: Mountain, done: Schedule, now: Size, from: Size, to: Size, depth: Int) -> Int? {
  if from == to { return 0 }
  if depth == 0 { return none }
  var times = List<Int>()
  for index, route in area.routes {
    if route.from == from and is_working(area, done, index, now) {
      if quickest(area, done, now, route.to, to, depth - 1) is some(rest) {
        times.push(route.ticks + rest)
      }
    }
  }

  times.min()
}

test "patrollers do their jobs in order, by the quickest runs and working lifts" (seed: u64) {
  var rng = random.new(seed)
  area = samples.any_mountain(edit rng)
  jobs = samples.any_plan(edit rng, area)
  done = schedule(area, jobs)
  var closings = List<Size?>.filled(area.routes.size, none)
  for lane, shift in done.shifts {
    var place = area.patrollers[lane].post, now = 0, left = jobs.lane(lane), waited = 0
    for leg in shift.legs {
      route = area.routes[leg.route]
      expect leg.start == now and route.from == place and is_working(area, done, leg.route, now)
      now = leg.end
      if leg.activity is :wait {
        waited = leg.end - leg.start
        continue
      }

      expect leg.end == leg.start + route.ticks
      if leg.activity is :close {
        expect left.remove(0) == Job { route: leg.route, lane, wait: waited }
        closings[leg.route] = leg.start
      } else {
        goal = if left.first() is some(job) { area.routes[job.route].from } else { village }
        rest = quickest(area, done, leg.start, route.to, goal, 4) else panic("it leads nowhere")
        expect quickest(area, done, leg.start, place, goal, 4) == route.ticks + rest
      }

      (place, waited) = (route.to, 0)
    }

    expect shift.place == place and shift.end == now and shift.jobs_left == left
    if shift.progress is :home {
      expect place == village and left.is_empty()
    } else {
      goal = if left.first() is some(job) { area.routes[job.route].from } else { village }
      expect shift.progress is :stuck and quickest(area, done, now, place, goal, 4) is none
    }
  }

  expect done.closings == closings
}
