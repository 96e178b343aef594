import ./evening { play_out }
import ./mountain { Route }
import ./plan
import ./resort

test "a score above par says so" {
  stage = puzzle.from_written_plan(resort.larch_hill(), "", ["1ba"])
  jobs = plan.written(stage.area, ["1b.a"])
  expect verdict(stage, jobs, play_out(stage.area, jobs)).text
    == "Everyone is home! ★★★  Score 35. That beats par!"
}

test "a patroller who is stuck with no job left can't get home" {
  var area = resort.larch_hill()
  area.routes[1] = Route { ..area.routes[1], to: 2 }  // Home Run goes nowhere.
  played = play_out(area, plan.written(area, ["1"]))
  expect describe(area, played, :stuck(0)) == "Ada is stuck at Larch Top: no lift leads home."
}
