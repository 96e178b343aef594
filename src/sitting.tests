// Plays the game with no terminal. Every test of a whole screen goes through a Sitting.
import extra/term_ui as ui
import ./eight
import ./game { Game }
import ./grade { Grade, Label }
import ./puzzle { Puzzle }
import ./view

pub const up = "\x1b[A"
pub const down = "\x1b[B"
pub const right = "\x1b[C"
pub const left = "\x1b[D"
pub const delete = "\x1b[3~"

// A game that goes on from one batch of keys to the next, which it reads as main does.
pub data Sitting { state: Game, session: ui.Session }

pub fn Sitting.new(size: (Int, Int) = (80, 24)) -> Sitting {
  Sitting { state: Game.new(), session: ui.Session.new(size) }
}

// Handles whatever has been sent to the session, and returns the screen.
pub fn Sitting.shown(edit self) -> Text {
  edit state = @state
  @session.render((edit provider) => with ui.View = edit provider { view.show(edit state) }).text()
}

pub fn Sitting.press(edit self, keys: Str) -> Text {
  @session.send_keys(keys, uses_alt: false)
  @shown()
}

pub fn Sitting.resize(edit self, size: (Int, Int)) -> Text {
  @session.resize(size)
  @shown()
}

// Returns the screen after these keys are typed in a new game.
pub fn after_typing(keys: Str) -> Text {
  var game = Sitting.new()
  game.press(keys)
}

// Returns the screen after these keys are typed on one of the eight, in a new game.
pub fn screen(name: eight.Name, keys: Str) -> Text { after_typing("{to_name(name)}\r{keys}") }

// These three return the keys that choose a row of a new game's menu. Enter then plays it.
pub fn to_name(name: eight.Name) -> Text { down.repeat(Int(name)) }
pub fn to_grade(level: Grade) -> Text { down.repeat(eight.Name.all.size + Int(level)) }
pub fn to_label(label: Label) -> Text { "{to_grade(label.level)}#{label.number}\r" }

// Returns the keys that type in the known plan.
pub fn known_keys(stage: Puzzle) -> Text {
  var keys = ""
  for patroller in 0..stage.area.patrollers.size {
    for job in stage.known_plan.lane(patroller) {
      keys.add("{stage.area.key(job.route)}{"+".repeat(job.wait)}")
    }

    keys.add(down)
  }

  keys
}
