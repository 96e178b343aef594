// Ctrl-H, which some terminals send for Backspace.
import random
import ./reading { chosen_row }
import ./sitting { Sitting, after_typing, screen, to_grade, up }

const ctrl_h = "\x08"

test "Ctrl-H corrects a number, and removes a job" {
  expect chosen_row(after_typing("{to_grade(:black)}#47{ctrl_h}2\r")) == "Black 42 ☆☆☆"
  expect screen(:larch_hill, "1b{ctrl_h}").contains("No trouble so far. Still to place: a b\n")
}

test "on any screen, Ctrl-H does just what Backspace does" (seed: u64) {
  set_time_limit(120s)  // It draws two frames for each key.
  var rng = random.new(seed), usual = Sitting.new(), other = Sitting.new()
  start = "{up}{["\r1a", "#47", "\r1aqq"][rng.below(3)]}"
  expect usual.press(start) == other.press(start)
  for _ in 0..15 {
    // Any screen that listens for one of them has to listen for both.
    events = usual.session.active_events()
    expect events.has(:key(:backspace, :plain)) == events.has(:key(:char('h'), :ctrl))
    if rng.below(3) == 0 { expect usual.press("\x7f") == other.press(ctrl_h) }

    event = events[rng.below(events.size)]
    usual.session.send_event(event)
    other.session.send_event(event)
    expect usual.shown() == other.shown() and usual.state == other.state
    if usual.session.has_quit() { return }
  }
}
