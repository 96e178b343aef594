import ./edits
import ./eight
import ./evening { play_out }
import ./plan { Plan }

test "every mountain's known plan wins three stars, and doing nothing loses" {
  for stage in puzzles {
    :won(score) = play_out(stage.area, stage.known_plan).verdict else panic("{stage.area.name}")
    expect stage.stars(score) == 3
    expect play_out(stage.area, Plan.new()).verdict is :lost(_, _)
  }
}

test "hints alone win every mountain at par" {
  for stage in puzzles { edits.expect_par_by_hints(stage) }
}

test "closing the way out of the wrong valley too soon strands a skier there" {
  area = wrong_valley()
  expect play_out(area, plan.written(area, ["2", ""])).verdict == :lost(4, :stranded(2))
}

test "stars follow the score" {
  stage = eight.named(:larch_hill)
  expect stage.par == 50
  expect [30, 44, 45, 49, 50, 55].map(score => Int(stage.stars(score))) == [1, 1, 2, 2, 3, 3]
}

test "linking lifts and shadows come only on later mountains" {
  has_link = puzzles.map(stage => stage.area.routes.any(route => route.kind is :linking_lift))
  has_shadow = puzzles.map(stage => stage.area.routes.any(route => route.shadow is not none))
  expect has_link.find(true) == Int(eight.Name.sky_bridge)
  expect has_shadow.find(true) == Int(eight.Name.north_face)
}

test "each route has a key of its own, which isn't a command's" {
  for stage in puzzles {
    for route in 0..stage.area.routes.size {
      key = stage.area.key(route)
      expect key is 'a'..='m' | '1'..='9' and stage.area.route_with_key(key) == route
    }
  }
}

test "runs go downhill on the map, and lifts within a valley go up" {
  for stage in puzzles {
    for route in stage.area.routes {
      drop = stage.area.places[route.from].height - stage.area.places[route.to].height
      expect route.kind is :linking_lift or (drop > 0) == route.kind.is_run
    }
  }
}
