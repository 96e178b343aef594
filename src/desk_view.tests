// Making a plan, moving the clock and looking at the known plan, from the keyboard.
import ./eight
import ./reading { lane }
import ./sitting { Sitting, after_typing, delete, down, known_keys, left, right, screen, up }

test "a new mountain shows its jobs and its lesson" {
  expect screen(:larch_hill, "").contains("1 Larch Chair  lift 10m")
  expect screen(:larch_hill, "").contains("par 50  dusk 15:35")
  expect screen(:larch_hill, "").contains("Close the lift first")
  expect screen(:larch_hill, "1").contains("Still to place: a b")
}

test "the keys rearrange the lanes" {
  expect screen(:larch_hill, "1ab[").contains("Everyone is home!")
  expect screen(:larch_hill, "1ab{left}]").contains("Everyone is home!")
  expect screen(:larch_hill, "1ab{left}{right}[").contains("Everyone is home!")
  expect lane(screen(:three_valleys, "{up}1"), "Cy").starts_with("▸Cy▸1")
  expect screen(:larch_hill, "1ba+++-").contains("Score 40")
  expect screen(:larch_hill, "1bax\x7fu").contains("Still to place: a\n")
  expect lane(screen(:twin_bowls, "1{down}a{up}"), "Bo").contains("▏a")
}

test "Delete removes the selected job, but not the best score, and u brings it back" {
  shown = screen(:larch_hill, "1ba{left}{delete}")
  expect lane(shown, "Ada") == "▸Ada▸1LarchChair↘▏a⌂│"
  expect shown.contains("! 15:20 Home Run (a) fills again, as skiers can still reach Tea Hut.")
  expect shown.contains("best 30 ★☆☆")

  undone = screen(:larch_hill, "1ba{left}{delete}u")
  expect undone.contains("Score 30.") and lane(undone, "Ada").contains("▸b")
}

test "stepping shows what the patrollers are doing" {
  expect screen(:twin_bowls, "1{down}2,,,").contains("▼ 15:15 Ada skis down a · Bo skis down b")
  expect screen(:larch_hill, "1ba,,,,.").contains("▼ 15:10 Ada sweeps b")
  expect screen(:larch_hill, "b,,,,").contains("▼ 15:00 Ada rides 1")
  expect screen(:larch_hill, "1ba\r").contains("▼ 15:35 Ada is home")
  expect screen(:larch_hill, "b\r").contains("▼ 15:10 Ada sweeps b")
  expect screen(:twin_bowls, "{down}1ca").contains("▼ 15:25 Ada is home · Bo is stuck")
}

test "space plays the plan by itself" {
  var game = Sitting.new(), clocks = List<Int>()
  _ = game.press("\r1ba ")
  for _ in 0..9 {
    clocks.push(game.state.desk().clock)
    game.session.advance(450ms)
    _ = game.shown()
  }

  expect clocks == [0, 1, 2, 3, 4, 5, 6, 7, 7]
}

test "the known plan can be looked through, but not changed or scored" {
  expect screen(:larch_hill, "1S").contains("a known winning plan")
    and screen(:larch_hill, "1SXb").contains("Score 50")
  expect screen(:larch_hill, "1S..").contains("▼ 15:10 Ada closes 1")
  expect screen(:larch_hill, "1S\r.q") == screen(:larch_hill, "1")
  expect screen(:larch_hill, "Sqq").contains("0 of 24 stars")
}

test "the arrows select in the known plan, n does nothing there, and Esc or S goes back" {
  var game = Sitting.new()
  mine = game.press("\r1b")
  known = game.press("S{right}{right}")
  expect lane(known, "Ada").contains("▸b") and known.contains("▼ 15:30 Ada sweeps a")
  expect game.press("n") == known
  expect game.press(each("\x1b", "S")) == mine
}

test "every mountain's par can be reached from the keyboard" {
  var keys = "\r"
  for name in eight.Name.all { keys.add("{known_keys(eight.named(name))}n") }
  expect after_typing("{keys}q").contains("24 of 24 stars")
}
