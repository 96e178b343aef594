// The menu's rows, and choosing a number.
import ./reading { chosen_row }
import ./sitting { Sitting, after_typing, down, left, right, screen, to_grade, up }

test "the menu shows the best results, and each mountain keeps its plan" {
  expect after_typing("").contains("▸ Larch Hill          ☆☆☆")
  expect screen(:larch_hill, "1++baq").contains("▸ Larch Hill          ★★★  50")
  expect screen(:larch_hill, "1banq").contains("▸ Goat Rock")
    and screen(:larch_hill, "1banq").contains("1 of")
  expect screen(:larch_hill, "1banaq{up}\r").contains("Score 30")
}

test "two stars show on a mountain's row, and in the total" {
  var game = Sitting.new()
  expect game.press("\r1+ba+").contains("Everyone is home! ★★☆  Score 45. Sweep later to reach 50.")
  menu = game.press("q")
  expect menu.contains("▸ Larch Hill          ★★☆  45") and menu.contains(" 2 of 24 stars")
}

test "three rows of numbered mountains come after the eight, and their numbers wrap round" {
  blue = to_grade(:blue)
  expect chosen_row(after_typing(blue)) == "Blue 1 ☆☆☆"
  expect chosen_row(after_typing("{blue}{left}")) == "Blue 9999 ☆☆☆"
  back = "{blue}{left}{right}"
  expect after_typing(back) == after_typing(blue)
  expect chosen_row(after_typing("{back}{down}")) == "Red 1 ☆☆☆"
  expect chosen_row(after_typing("{back}{down}{down}")) == "Black 1 ☆☆☆"
  expect after_typing("{back}{down}{down}{down}{each("", left, right, "#")}") == after_typing("")
  expect chosen_row(after_typing(up)) == "Black 1 ☆☆☆"
}

test "# asks for a number, which can be corrected or canceled" {
  typing = "{to_grade(:red)}#47\x7f2"
  expect after_typing(typing).contains("Which number, from 1 to 9999? 42_")
  shown = after_typing("{typing}\r")
  expect chosen_row(shown) == "Red 42 ☆☆☆"
    and shown.contains("Blue 1 ")
    and shown.contains("Black 1 ")
  expect shown == after_typing("{to_grade(:red)}{right.repeat(41)}")
  for keys in ["#0\r", "#\r", "#7\x1b", "#\x7f\r", "#00007\r", "#0042\r"] {
    expect after_typing("{typing}\r{keys}") == shown
  }

  expect chosen_row(after_typing("{typing}\r#12345\r")) == "Red 1234 ☆☆☆"
  expect chosen_row(after_typing("{typing}\r#12345\x7f9\r")) == "Red 1239 ☆☆☆"
}

test "while a number is being asked for, other keys leave it alone" {
  keys = each("q", "a", "#", "-", up, down, left, right, "?q")
  expect after_typing("{to_grade(:red)}#4{keys}2\r") == after_typing("{to_grade(:red)}#42\r")
}
