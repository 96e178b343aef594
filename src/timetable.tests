import ./eight
import ./evening { play_out }
import ./resort

test "on Larch Hill, it finds the plan that earns par" (seed: u64) {
  var rng = random.new(seed)
  area = resort.larch_hill()
  times = find(edit rng, area) else panic("there's no timetable")
  expect times.length == 5 and times.plan(area) == plan.written(area, ["..1ba"])
}

test "there's no timetable if dusk is too soon" {
  var rng = random.new(1)
  expect find(edit rng, Mountain { ..resort.larch_hill(), dusk: 4 }) is none
}

test "it closes each of the eight, with gates just where it needs them" {
  var rng = random.new(1), area = eight.named(each(eight.Name.all)).area
  area.dusk = 18
  for edit route in area.routes { route.shadow = none }
  times = find(edit rng, area) else panic("there's no timetable")
  jobs = times.plan(area) else panic("there's no plan")
  for run in 0..area.routes.size {
    if not area.routes[run].kind.is_run { continue }
    area.routes[run].kind = if times.needs_gate(area, run) { :gated_run } else { :open_run }
  }

  expect play_out(area, jobs).verdict is :won(_)
  for run, route in area.routes {
    if route.kind is not :gated_run { continue }
    var ungated = copy area
    ungated.routes[run].kind = :open_run
    expect play_out(ungated, jobs).verdict is :lost(_, _)
  }
}
