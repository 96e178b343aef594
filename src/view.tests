// What no one screen decides: the window's size, and going from one mountain to the next.
import ./eight
import ./reading { has_words_cut_short }
import ./sitting { Sitting, down, screen }

test "n goes from the last of the eight to the first" {
  expect screen(:last_chair_down, "n").starts_with(" Larch Hill ")
}

test "a window that's too small says so, and loses nothing" {
  var game = Sitting.new()
  _ = game.press("\r1ba")
  expect game.resize(each((79, 24), (80, 23))).contains("at least 80 by 24")
  expect game.resize((80, 24)).contains("Score 30")
}

test "the question covers the request for room, which covers the help, which covers the plan" {
  var game = Sitting.new()
  planned = game.press("\r1b")
  explained = game.press("?")
  request = game.resize((70, 20))
  expect game.press("?\r\x1b") == request and request.contains("at least 80 by 24")
  expect game.press("q").contains("Quit, and lose")
  expect game.resize((80, 24)).contains("Quit, and lose")
  expect game.press("?n") == explained and explained.contains("How to play")
  expect game.press("q") == planned
}

test "no keys break the screen, at any size" (choices: List<u8>, wider: u8, taller: u8) {
  set_time_limit(120s)  // It draws a frame for each key.
  var game = Sitting.new((80 + wider / 8, 24 + taller / 16))
  _ = game.press("{down.repeat(Int(wider) % 11)}\r")
  for choice in choices {
    events = game.session.active_events()
    game.session.send_event(events[choice % events.size])
    game.session.advance(300ms)
    _ = game.shown()
    if game.session.has_quit() { return }
    expect game.state.desk().clock <= game.state.desk().stage.area.dusk
  }
}

test "no words are cut short on the smallest screen" {
  shown = screen(each(eight.Name.all), each("", "1", "2", "a", "1a2", "q", "S", "S.....", "?"))
  expect not has_words_cut_short(shown)
}
