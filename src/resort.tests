import ./evening { play_out }
import ./plan { Plan }

test "every mountain's known plan wins three stars, and doing nothing loses" {
  for stage in puzzles {
    :won(score) = play_out(stage.area, stage.known_plan).verdict else panic("{stage.area.name}")
    expect stage.stars(score) == 3
    expect play_out(stage.area, Plan.new()).verdict is :lost(_, _)
  }
}

test "closing the way out of the wrong valley too soon strands a skier there" {
  area = wrong_valley()
  expect play_out(area, plan.written(area, ["2", ""])).verdict == :lost(4, :stranded(2))
}

test "stars follow the score" {
  expect puzzles[0].par == 50
  expect [30, 44, 45, 49, 50, 55].map(score => Int(puzzles[0].stars(score))) == [1, 1, 2, 2, 3, 3]
}
