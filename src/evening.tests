import random
import ./resort
import ./samples

fn verdict(area: Mountain, lanes: [Str]) -> Verdict {
  play_out(area, plan.written(area, lanes)).verdict
}

test "a win scores the minutes that the runs were open" {
  expect verdict(resort.larch_hill(), ["1ba"]) == :won(10 + 20)
  expect verdict(resort.larch_hill(), ["1b..a"]) == :won(10 + 30)
  expect verdict(resort.larch_hill(), ["..1ba"]) == :won(20 + 30)
}

test "every job has to be over by dusk" {
  expect verdict(resort.larch_hill(), [""]) == :lost(7, :unfinished(0))
  expect verdict(resort.larch_hill(), ["1b"]) == :lost(7, :unfinished(1))
  expect verdict(resort.larch_hill(), ["...1ba"]) == :lost(7, :unfinished(1))
}

test "a run that's cleared too soon loses" {
  expect verdict(resort.larch_hill(), ["b1a"]) == :lost(2, :refilled(2))
  expect verdict(resort.larch_hill(), ["1ab"]) == :lost(4, :refilled(1))
}

test "a skier who is cut off loses, even before the lift has brought them" {
  var area = resort.larch_hill()
  area.routes[2].kind = :gated_run
  expect verdict(area, ["b1a"]) == :lost(2, :stranded(1))
  expect verdict(area, ["1ba"]) is :won(_)
}

test "a run has to be empty by the time that its shadow falls" {
  var area = resort.larch_hill()
  area.routes[2].shadow = 4
  expect verdict(area, ["1ba"]) is :won(_)
  expect verdict(area, ["1.ba"]) == :lost(4, :in_shadow(2))
  expect verdict(area, [""]) == :lost(4, :in_shadow(2))
}

test "a patroller who can't get back up loses" {
  var area = resort.larch_hill()
  area.routes[1].kind = :gated_run
  area.routes.push(area.routes[1])
  expect verdict(area, ["1bac"]) == :lost(5, :stuck(0))
}

test "a patroller who isn't home at dusk loses, though the slopes are empty" {
  area = resort.larch_hill()
  jobs = plan.written(area, ["1ba"])
  done = play_out(area, jobs)
  var slow = done.schedule
  slow.shifts[0].end = area.dusk + 1
  expect judge(area, jobs, slow, done.snapshots) == :lost(7, :late(0))
}

// Returns a sample whose plan wins, which few do.
fn winning_sample(edit rng: random.Rng) -> (Mountain, Evening, Int) {
  loop {
    area = samples.any_mountain(edit rng)
    played = play_out(area, samples.any_plan(edit rng, area))
    if area.routes.size > 2 and played.verdict is :won(score) { return (area, played, score) }
  }
}

test "the score counts each tick for which each run was still open" (seed: u64) {
  var rng = random.new(seed), open_ticks = 0
  (area, played, score) = winning_sample(edit rng)
  for now in played.snapshots {
    for index, route in area.routes {
      if route.kind.is_run and now.stages[index] is :pending { open_ticks += 1 }
    }
  }

  expect score == 5 * open_ticks
}

// The model lists all that's wrong with an evening, in the order that NOTES.md says it's told.
fn every_trouble(area: Mountain, jobs: Plan, played: Evening) -> List<Verdict> {
  var found = List<Verdict>()
  for tick in 0..=area.dusk {
    for trouble in troubles_during(area, played, tick) { found.push(:lost(tick, trouble)) }
  }

  var skiers_out = List<Verdict>(), patrollers_out = List<Verdict>()
  for route in 0..area.routes.size {
    if could_have_a_skier(area, played, area.dusk, route) {
      skiers_out.push(:lost(area.dusk, :unfinished(route)))
    }
  }

  for lane, shift in played.schedule.shifts {
    if shift.progress is :stuck or shift.legs.any(leg => leg.end > area.dusk) {
      patrollers_out.push(:lost(area.dusk, :late(lane)))
    }
  }

  is_complete = jobs.jobs.size == area.routes.size
  found + if is_complete { skiers_out + patrollers_out } else { patrollers_out + skiers_out }
}

fn troubles_during(area: Mountain, played: Evening, tick: Size) -> List<Trouble> {
  now = played.snapshots[tick]
  has_begun = played.schedule.closings.map(closing => closing is some(start) and start <= tick)
  var homeward: List<Int> = [village]
  for _ in area.places {
    for index, route in area.routes {
      is_open = route.kind is :open_run or not has_begun[index]
      if is_open and homeward.has(route.to) { _ = homeward.push_unique(route.from) }
    }
  }

  var found = List<Trouble>()
  for place, could in now.at_place {
    if could and not homeward.has(place) { found.push(:stranded(place)) }
  }

  for index, route in area.routes {
    if has_begun[index] and now.roaming[index] { found.push(:refilled(index)) }
    if route.shadow is some(falls) and tick >= falls {
      if could_have_a_skier(area, played, tick, index) { found.push(:in_shadow(index)) }
    }
  }

  for lane, shift in played.schedule.shifts {
    if shift.progress is :stuck and shift.end == tick { found.push(:stuck(lane)) }
  }

  found
}

fn could_have_a_skier(area: Mountain, played: Evening, tick: Size, route: Size) -> Bool {
  start = played.schedule.closings[route] else return true
  tick < start + area.routes[route].ticks or played.snapshots[tick].roaming[route]
}

// Checks a plan's verdict against the model, and returns it.
fn checked_verdict(area: Mountain, jobs: Plan) -> Verdict {
  played = play_out(area, jobs)
  match every_trouble(area, jobs, played).first() {
    some(first) => expect played.verdict == first
    none => expect played.verdict is :won(_)
  }

  played.verdict
}

test "a plan is lost at its first trouble, and wins if it has none" (seed: u64) {
  var rng = random.new(seed)
  area = samples.any_mountain(edit rng)
  _ = checked_verdict(area, samples.any_plan(edit rng, area))
  for stage in resort.puzzles {
    _ = checked_verdict(stage.area, samples.near_miss(edit rng, stage))
  }
}

// A short run of the test above could miss the rare verdicts, and so could a change to the samples.
test "the samples reach every verdict, and some win in spite of a shadow" {
  var rng = random.new(1), seen = Set<Text>()
  for _ in 0..4000 {
    area = samples.any_mountain(edit rng)
    has_shadow = area.routes.any(route => route.is_in_shadow(area.dusk))
    seen.add(match checked_verdict(area, samples.any_plan(edit rng, area)) {
      :won(_) => if has_shadow { "won with a shadow" } else { "won" }
      :lost(_, :stranded(_)) => "stranded"
      :lost(_, :refilled(_)) => "refilled"
      :lost(_, :in_shadow(_)) => "in shadow"
      :lost(_, :stuck(_)) => "stuck"
      :lost(_, :unfinished(_)) => "unfinished"
      :lost(_, :late(_)) => "late"
    })
  }

  expect seen.size == 8
}
