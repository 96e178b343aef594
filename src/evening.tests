import random
import ./resort
import ./samples

fn verdict(area: Mountain, lanes: [Str]) -> Verdict {
  play_out(area, plan.written(area, lanes)).verdict
}

test "a win scores the minutes that the runs were open" {
  expect verdict(resort.larch_hill(), ["1ba"]) == :won(10 + 20)
  expect verdict(resort.larch_hill(), ["1b..a"]) == :won(10 + 30)
  expect verdict(resort.larch_hill(), ["..1ba"]) == :won(20 + 30)
}

test "every job has to be over by dusk" {
  expect verdict(resort.larch_hill(), [""]) == :lost(7, :unfinished(0))
  expect verdict(resort.larch_hill(), ["1b"]) == :lost(7, :unfinished(1))
  expect verdict(resort.larch_hill(), ["...1ba"]) == :lost(7, :unfinished(1))
}

test "a run that's cleared too soon loses" {
  expect verdict(resort.larch_hill(), ["b1a"]) == :lost(2, :refilled(2))
  expect verdict(resort.larch_hill(), ["1ab"]) == :lost(4, :refilled(1))
}

test "a skier who is cut off loses, even before the lift has brought them" {
  var area = resort.larch_hill()
  area.routes[2].kind = :gated_run
  expect verdict(area, ["b1a"]) == :lost(2, :stranded(1))
  expect verdict(area, ["1ba"]) is :won(_)
}

test "a run has to be empty by the time that its shadow falls" {
  var area = resort.larch_hill()
  area.routes[2].shadow = 4
  expect verdict(area, ["1ba"]) is :won(_)
  expect verdict(area, ["1.ba"]) == :lost(4, :in_shadow(2))
  expect verdict(area, [""]) == :lost(4, :in_shadow(2))
}

test "a patroller who can't get back up loses" {
  var area = resort.larch_hill()
  area.routes[1].kind = :gated_run
  area.routes.push(area.routes[1])
  expect verdict(area, ["1bac"]) == :lost(5, :stuck(0))
}

test "a patroller who isn't home at dusk loses, though the slopes are empty" {
  area = resort.larch_hill()
  jobs = plan.written(area, ["1ba"])
  done = play_out(area, jobs)
  var slow = done.schedule
  slow.shifts[0].end = area.dusk + 1
  expect judge(area, jobs, slow, done.snapshots) == :lost(7, :late(0))
}

// Returns a sample whose plan wins, which few do.
fn winning_sample(edit rng: random.Rng) -> (Mountain, Evening, Int) {
  loop {
    area = samples.any_mountain(edit rng)
    played = play_out(area, samples.any_plan(edit rng, area))
    if area.routes.size > 2 and played.verdict is :won(score) { return (area, played, score) }
  }
}

test "the score counts each tick for which each run was still open" (seed: u64) {
  var rng = random.new(seed), open_ticks = 0
  (area, played, score) = winning_sample(edit rng)
  for now in played.snapshots {
    for index, route in area.routes {
      if route.kind.is_run and now.stages[index] is :pending { open_ticks += 1 }
    }
  }

  expect score == 5 * open_ticks
}
