// The help, and the rows of keys on the other screens.
import ./grade { Grade }
import ./sitting { after_typing, screen, to_grade, up }

test "the help opens over any screen, and goes back to it" {
  keys = each("", "\r1", "\rS")
  expect after_typing("{keys}?").contains("How to play")
  expect after_typing("{keys}?bq") == after_typing(keys)
}

test "Enter, Esc and ? close the help too, and do nothing to the screen behind it" {
  planned = screen(:larch_hill, "1b")
  expect screen(:larch_hill, "1b?{each("\r", "\x1b", "?")}") == planned
  expect planned.contains("▼ 15:20")
}

test "the hints and the help explain the numbered rows" {
  expect after_typing(to_grade(each(Grade.all))).contains("←→ number  # type a number  enter play")
  expect not after_typing("").contains("number")
  expect after_typing("{up}#").contains("0-9 type  backspace correct  enter accept  esc cancel")
  expect after_typing("?").contains("or the grade's next number; go back")
  expect after_typing("?").contains("Blue, Red or Black row: step its number; type it")
}

// Neither has a column or a row to spare.
test "the key hints and the help explain H, and show whole on the smallest screen" {
  expect screen(:larch_hill, "").lines().last()
    == " , . step  space play  enter outcome  H hint  S solution  n next  ? help  q menu"
  rows = after_typing("?").lines()
  expect rows.any(row => row.contains(" H  ") and row.contains("where this lane first differs"))
  expect rows[1].contains("Goal") and rows[21].contains("step its number; type it")
  expect rows[22].starts_with("╰") and rows[23] == " q back"
}
