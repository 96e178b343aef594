// The rules, the map's marks and the keys, on one screen.
import extra/term_ui as ui
import extra/tui { Run }
import ./key_help
import ./palette

const rules = [
  ("Goal", "Close every lift and sweep every run by dusk, with everyone home."),
  ("Skiers", "could be anywhere at first, and go wherever they can. If any place"),
  ("", "that could hold one ever has no way home to the Village, you lose."),
  ("A job", "takes along everyone on its run or lift, and waiting at its start."),
  ("Lifts", "are closed by riding the last chair. Other patrollers may share it."),
  ("Runs", "are swept by skiing them. With no gate, a swept run fills again if"),
  ("", "skiers can still reach its top. A gate (‡) is shut by the sweep."),
  ("Patrol", "travel to each job by themselves, by any run and any working lift."),
  ("Shadows", "(◐) fall on some runs early. The run must be empty by then."),
  ("Score", "A point for each minute that each run stays open before its sweep."),
  ("Map", "● could hold a skier   ○ empty   ! stranded   × shut   ⌂ home"),
]

const keys = [
  ("a b… 1 2…", "put that job after the selected one, or move it there"),
  ("↑ ↓ ← →", "choose a lane, and a job in it"),
  ("[ ]  + -", "move the job earlier or later; delay it 5 minutes more or less"),
  ("x  X  u", "remove the job; remove all; undo"),
  (", .", "step the clock back or on"),
  ("space enter", "play or pause; jump to the first trouble, or to dusk"),
  ("S", "show a winning plan, which earns you no stars"),
  ("H", "hint: copy one job of that plan, where this lane first differs"),
  ("n  q", "go to the next mountain, or the grade's next number; go back"),
  ("← →  #", "on the menu's Blue, Red or Black row: step its number; type it"),
]

// This fills all 24 rows of the smallest screen.
pub fn show() {
  ui.panel("How to play", height: :fill, padding: (1, 0), () => {
    for (term, meaning) in rules { line(term.pad_end(8), meaning) }
    for (key, action) in keys { line(key.pad_end(13), action) }
  })

  key_help.show([("q", "back")])
}

fn line(term: Str, meaning: Str) {
  ui.styled_text([Run { text: term, style: palette.key }, Run { text: meaning }], wraps: false)
}
