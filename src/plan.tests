import ./resort

type Few = Int where 0 <= it <= 3
type Edit = put(route: Few, lane: Few, position: Few) | remove(route: Few)

test "a plan is written as keys and waits" {
  expect written(resort.larch_hill(), ["..1b.a"]).lane(0) == [
    Job { route: 0, lane: 0, wait: 2 },
    Job { route: 2, lane: 0 },
    Job { route: 1, lane: 0, wait: 1 },
  ]
}

test "lanes behave like separate lists" (edits: List<Edit>) {
  var plan = Plan.new(), lanes = List.filled(4, List<Int>())
  for change in edits {
    match change {
      :put(route, lane, position) => {
        plan.put(Job { route, lane }, position)
        for edit routes in lanes { routes.retain(other => other != route) }
        lanes[lane].insert(min(position, lanes[lane].size), route)
      }
      :remove(route) => {
        plan.remove(route)
        for edit routes in lanes { routes.retain(other => other != route) }
      }
    }

    for lane, routes in lanes { expect plan.lane(lane).map(job => Int(job.route)) == routes }
  }
}
