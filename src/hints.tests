// The H key. desk.tests checks the rule itself against a model.
import ./grade { Label }
import ./plan { Job }
import ./reading { lane }
import ./sitting { Sitting, after_typing, down, left, screen, to_label, up }

// A hinted job is selected, so typing its keys leaves the same screen.
test "H spells out a patroller's evening, and then isn't a step to undo" {
  expect screen(:larch_hill, "H") == screen(:larch_hill, "1++")
    and lane(screen(:larch_hill, "H"), "Ada").contains("··▸1")
  expect screen(:larch_hill, "H").contains("No trouble so far. Still to place: a b\n")
  expect screen(:larch_hill, "HH") == screen(:larch_hill, "1++b")
    and screen(:larch_hill, "HHH") == screen(:larch_hill, "1++ba")
  expect screen(:larch_hill, "HHH").contains("Everyone is home! ★★★  Score 50. That's par.")
  expect screen(:larch_hill, "HHHH") == screen(:larch_hill, "HHH")
  expect screen(:larch_hill, "HHHHu").contains("No trouble so far. Still to place: a\n")
}

test "a hint mends a delay, and its score stays the best after an undo" {
  expect screen(:larch_hill, "1ba").contains("Score 30.")
  expect screen(:larch_hill, "1baH") == screen(:larch_hill, "1++ba{left}{left}")
  expect screen(:larch_hill, "1baH").contains("Score 50.")
  expect screen(:larch_hill, "1baHu").contains("Score 30.")
    and screen(:larch_hill, "1baHu").contains("best 50 ★★★")
}

test "a hint follows the known plan, even when mine wins another way" {
  expect screen(:larch_hill, "1b++a").contains("Score 50.")
  expect screen(:larch_hill, "1b++aH")
    .contains("! 15:35 It's dusk, and a skier could still be on Home Run (a).")
  expect screen(:larch_hill, "1b++aHH") == screen(:larch_hill, "1++ba{left}")
  expect screen(:larch_hill, "1b++aHH").contains("Score 50.")
}

test "a hint is for the lane that has the cursor" {
  expect screen(:twin_bowls, "{down}H") == screen(:twin_bowls, "{down}2")
  expect screen(:twin_bowls, "{down}HH") == screen(:twin_bowls, "{down}2b+")
  expect lane(screen(:twin_bowls, "{down}HH"), "Ada") == "Ada⌂│"
  expect screen(:twin_bowls, "{down}HH{up}H") == screen(:twin_bowls, "{down}2b+{up}1+")
}

test "a right hint can show a trouble, which the jobs still to come cure" {
  expect screen(:twin_bowls, "HH")
    .contains("! 15:45 Castor (a) fills again, as skiers can still reach The Twins.")
  expect screen(:twin_bowls, "HHH{down}HHH")
    .contains("Everyone is home! ★★★  Score 175. That's par.")
}

test "hints win a numbered mountain, and leave the next one alone" {
  var game = Sitting.new()
  won = game.press("{to_label(Label { level: :red, number: 42 })}\rHHHHHH{down}HHH")
  expect won.contains("Everyone is home! ★★★  Score 255. That's par.")
  work = game.state.desk()
  lanes = [0, 1].map(lane => work.plan.lane(lane).map(job => "{work.stage.area.key(job.route)}"))
  expect lanes.map(keys => keys.join("")) == ["4e2d3c", "1ba"]

  expect game.press("n").starts_with(" Red 43 ")
  expect game.state.desk().plan.jobs.is_empty() and game.state.desk().best is none
}

test "H does nothing in the menu, the help or the known plan, and h is still a run's key" {
  chosen = to_label(Label { level: :black, number: 5 })
  (before, after) = each(("", "\r"), ("#", "\r\r"), ("\r?", "q"), ("\rS", "q"))
  expect after_typing("{chosen}{before}H") == after_typing("{chosen}{before}")
  expect after_typing("{chosen}{before}H{after}") == after_typing("{chosen}\r")

  var game = Sitting.new()
  _ = game.press("{chosen}H\rSHqh")
  work = game.state.desk()
  route = work.stage.area.routes.find_where(run => run.name == "Woodcutter")
  expect work.plan.jobs == [Job { route: route else panic("it has no such run"), lane: 0 }]
}
