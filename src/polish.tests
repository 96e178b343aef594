import random
import ./eight
import ./promises
import ./resort
import ./samples

test "a hasty win on Larch Hill is delayed until it earns par" {
  area = resort.larch_hill()
  expect improve(area, plan.written(area, ["1ba"])) == plan.written(area, ["..1ba"])
}

test "a plan that loses isn't improved" {
  area = resort.larch_hill()
  expect improve(area, plan.written(area, ["1ab"])) is none
}

test "the eight known plans can't be improved" {
  stage = eight.named(each(eight.Name.all))
  expect improve(stage.area, stage.known_plan) == stage.known_plan
}

test "no single edit beats an improved plan" (seed: u64) {
  var rng = random.new(seed)
  loop {
    area = samples.any_mountain(edit rng)
    jobs = improve(area, samples.any_plan(edit rng, area)) else continue
    return promises.expect_no_cheap_gain(area, jobs)
  }
}
