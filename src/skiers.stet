// Where skiers could be. Nobody knows where they are, so this assumes the worst: they start
// everywhere, go wherever they can at any speed, and dawdle until a patroller collects them.
import ./mountain { Kind, Mountain, Ticks, village }

// How far a route's closing job has got. The patroller brings along everyone who was on the route
// or waiting at its start, and they may reach its end at any time during the job.
pub table Stage | has_patroller: Bool {
  pending       | false
  starting      | true
  under_way     | true
  done          | false
}

// The mountain during one tick. `roaming` says which routes could have a skier who isn't with a
// patroller.
pub data Snapshot { stages: List<Stage>, at_place: List<Bool>, roaming: List<Bool> }

// A job takes the whole of its route's `ticks`, counted from its `closing`.
pub spec fn is_on_time(stage: Stage, now: Int, closing: Size?, ticks: Int) -> Bool {
  match stage {
    :pending => not (closing is some(start) and start <= now)
    :starting => closing is some(start) and start == now
    :under_way => closing is some(start) and start < now < start + ticks
    :done => closing is some(start) and start + ticks <= now
  }
}

pub fn stage_at(now: Size, closing: Size?, ticks: Ticks) -> Stage {
  claim is_on_time(result, now, closing, ticks)

  start = closing else return :pending
  if now < start { return :pending }
  if now == start { return :starting }
  if now - start < ticks { :under_way } else { :done }
}

pub fn can_enter(kind: Kind, stage: Stage) -> Bool {
  claim result == (stage is :pending or kind is :open_run)

  stage is :pending or not kind.shuts
}

pub fn Snapshot.is_occupied(self, route: Size) -> Bool {
  claim result == (@roaming[route] or @stages[route] is :starting | :under_way)

  @roaming[route] or @stages[route].has_patroller
}

// Returns whether a route could have a skier whom its closing job has missed.
pub fn Snapshot.is_refilled(self, route: Size) -> Bool {
  claim result == (@roaming[route] and @stages[route] is :starting | :under_way | :done)

  @roaming[route] and @stages[route] is not :pending
}

pub fn afternoon(area: Mountain) -> Snapshot {
  claim result.fits(area)
  claim result.at_place.all(could => could) and result.roaming.all(could => could)

  Snapshot {
    stages: List.filled(area.routes.size, Stage.pending),
    at_place: List.filled(area.places.size, true),
    roaming: List.filled(area.routes.size, true),
  }
}

pub fn Snapshot.fits(self, area: Mountain) -> Bool {
  @stages.size == area.routes.size
    and @roaming.size == area.routes.size
    and @at_place.size == area.places.size
}

// Wherever a skier could go next is marked too: onto any route that they can enter, cleared or not,
// and from a route to its end.
pub spec fn overlooks_nobody(area: Mountain, now: Snapshot) -> Bool {
  now.fits(area) and every index, route in area.routes {
    (if now.at_place[route.from] and can_enter(route.kind, now.stages[index]) {
      now.roaming[index]
    }) and (if now.is_occupied(index) { now.at_place[route.to] })
  }
}

// Only a job that's just starting empties anything: its own route, and the place that it leaves.
pub spec fn loses_nobody(area: Mountain, before: Snapshot, now: Snapshot) -> Bool {
  before.fits(area)
    and now.fits(area)
    and (every route in 0..area.routes.size {
      if before.roaming[route] { now.roaming[route] or now.stages[route] is :starting }
    })
    and (every place in 0..area.places.size {
      if before.at_place[place] and not now.at_place[place] {
        place != village and any index, route in area.routes {
          route.from == place and now.stages[index] is :starting
        }
      }
    })
}

pub spec fn marks_no_more_than(now: Snapshot, other: Snapshot) -> Bool {
  now.at_place.size == other.at_place.size
    and now.roaming.size == other.roaming.size
    and (every place in 0..now.at_place.size {
      if now.at_place[place] { other.at_place[place] }
    })
    and (every route in 0..now.roaming.size {
      if now.roaming[route] { other.roaming[route] }
    })
}

// No mark could be left out without losing or overlooking a skier, so none is a false alarm.
pub spec fn invents_nobody(area: Mountain, before: Snapshot, now: Snapshot) -> Bool {
  every other: Snapshot {
    if other.stages == now.stages
        and overlooks_nobody(area, other)
        and loses_nobody(area, before, other) {
      marks_no_more_than(now, other)
    }
  }
}

// A route that was empty, or whose job is just starting, can only be filled from its start.
pub spec fn fills_from_the_top(area: Mountain, before: Snapshot, now: Snapshot) -> Bool {
  before.fits(area) and now.fits(area) and every index, route in area.routes {
    if now.roaming[index] and (not before.roaming[index] or now.stages[index] is :starting) {
      now.at_place[route.from] and can_enter(route.kind, now.stages[index])
    }
  }
}

pub spec fn follows(area: Mountain, before: Snapshot, now: Snapshot) -> Bool {
  loses_nobody(area, before, now)
    and invents_nobody(area, before, now)
    and fills_from_the_top(area, before, now)
}

// Returns the next tick's snapshot, in which the jobs have reached `stages`.
pub fn Snapshot.next(self, area: Mountain, take stages: List<Stage>) -> Snapshot {
  require @fits(area), stages.size == area.routes.size
  claim result.stages == stages
  claim overlooks_nobody(area, result)
  claim follows(area, self, result)

  var now = Snapshot {
    at_place: List.filled_by(area.places.size, place => {
      @at_place[place] and not is_collected(area, stages, place)
    }),
    roaming: List.filled_by(
      stages.size,
      route => @roaming[route] and stages[route] is not :starting,
    ),
    stages,
  }

  now.spread(area)
  now
}

// People in the village can always come out again, so it's never emptied.
fn is_collected(area: Mountain, stages: [Stage], place: Size) -> Bool {
  if place == village { return false }
  for index, route in area.routes {
    if route.from == place and stages[index] is :starting { return true }
  }

  false
}

fn Snapshot.spread(edit self, area: Mountain) {
  require @fits(area)

  spec start = self
  while @first_leak(area) is some(leak) {
    // Each mark that's added would have to be in any snapshot that overlooks nobody.
    invariant @stages == start.stages and every other: Snapshot {
      if other.stages == @stages
          and overlooks_nobody(area, other)
          and marks_no_more_than(start, other) {
        marks_no_more_than(self, other)
      }
    }

    match leak {
      :onto(route) => @roaming[route] = true
      :into(place) => @at_place[place] = true
    }
  }
}

// Somewhere that a skier could go next, and that isn't marked yet.
type Leak = onto(route: Size) | into(place: Size)

fn Snapshot.first_leak(self, area: Mountain) -> Leak? {
  for index, route in area.routes {
    is_entered = @at_place[route.from] and can_enter(route.kind, @stages[index])
    if is_entered and not @roaming[index] { return :onto(index) }
    if @is_occupied(index) and not @at_place[route.to] { return :into(route.to) }
  }

  none
}

// Each job is at the stage that the clock gives it, and no route is empty until its job is over.
pub spec fn keeps_time(area: Mountain, closings: [Size?], tick: Int, now: Snapshot) -> Bool {
  now.fits(area) and closings.size == area.routes.size and every index, route in area.routes {
    is_on_time(now.stages[index], tick, closings[index], route.ticks)
      and (now.is_occupied(index)
        or (closings[index] is some(start) and start + route.ticks <= tick))
  }
}

// Returns the snapshot for each tick from 0 to dusk, given when each route's closing job starts.
pub fn until_dusk(area: Mountain, closings: [Size?]) -> List<Snapshot> {
  require closings.size == area.routes.size
  claim result.size == area.dusk + 1
  claim every tick, now in result { keeps_time(area, closings, tick, now) }
  claim every now in result { overlooks_nobody(area, now) }
  claim follows(area, afternoon(area), result[0])
  claim every tick in 1..result.size { follows(area, result[tick - 1], result[tick]) }

  var snapshots = List<Snapshot>(), latest = afternoon(area)
  for now in 0..area.dusk + 1 {
    invariant snapshots.size == now and if now > 0 { latest == snapshots[now - 1] }
    invariant if now > 0 {
      follows(area, afternoon(area), snapshots[0])
    } else {
      latest == afternoon(area)
    }

    latest = latest.next(area, List.filled_by(closings.size, route => {
      stage_at(now, closings[route], area.routes[route].ticks)
    }))

    snapshots.push(latest)
  }

  snapshots
}
