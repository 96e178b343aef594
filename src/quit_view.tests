// Quitting, and the question that comes first. main.tests has Ctrl-C and signals.
import random
import ./grade { Label }
import ./sitting { Sitting, down, left, to_label, up }

const question = "Quit, and lose your plans and stars?"

// Undo is tried on a copy, to see whether it would bring anything back.
fn has_work(state: Game) -> Bool {
  (state.desks + state.numbered_desks.values()).any(work => {
    var undone = copy work
    undone.undo()
    work.plan.jobs.size + undone.plan.jobs.size > 0 or work.stars() > 0
  })
}

test "q asks before it loses my plans and stars, and only y quits" {
  var game = Sitting.new()
  asked = game.press("\r1++baqq")
  expect not game.session.has_quit()
  expect asked.contains(question) and asked.contains("y quit  n q esc go back")
  expect game.press("x\r?Y {down}") == asked
  expect game.press(each("n", "q", "\x1b")).contains("3 of 24 stars")
  expect game.press("\r").contains("Score 50.")
  expect game.press("qq") == asked and not game.session.has_quit()
  _ = game.press("y")
  expect game.session.has_quit()
}

test "Alt-q asks too, and holding q down never quits" {
  var game = Sitting.new()
  expect game.press("\r1++ba\x1bq").contains(question)
  expect game.press("q".repeat(10)).contains(question) and not game.session.has_quit()
}

test "q quits at once if I only looked" {
  var game = Sitting.new()
  _ = game.press(each("", "\rSqq", "{up}{left}\rnq"))
  expect not game.session.has_quit()
  _ = game.press("q")
  expect game.session.has_quit()
}

test "q asks about a mountain that I've left, a step to undo, or a best score alone" {
  red = to_label(Label { level: :red, number: 42 })
  var game = Sitting.new()
  expect game.press("{each("{red}\r4n", "\r1X", "\r1bauuu")}qq").contains(question)
  expect not game.session.has_quit()
}

test "q quits from a window that's too small" {
  var game = Sitting.new((79, 24))
  _ = game.press("q")
  expect game.session.has_quit()
}

test "q asks in a window that's too small, and going back loses nothing" {
  var game = Sitting.new()
  planned = game.press("\r1++ba")
  request = game.resize((70, 20))
  asked = game.press("q")
  expect asked.contains(question) and asked.contains("y quit  n q esc go back")
  expect game.press("\x1b") == request and request.contains("at least 80 by 24")
  expect game.resize((80, 24)) == planned and planned.contains("Score 50.")
}

test "the question and its keys wrap to fit a tiny window" {
  var game = Sitting.new()
  _ = game.press("\r1")
  _ = game.resize(each((40, 2), (20, 4), (10, 8)))
  expect game.press("q").words().list().join(" ") == "{question} y quit n q esc go back"
}

test "whatever I do, q asks just when I have work to lose, and only y then quits" (seed: u64) {
  set_time_limit(120s)  // It draws a frame for each key.
  keys = "qqqqqq\x1b\r\ryn1aHuuXS? ".char_list().map(key => "{key}") + [up, left]
  var rng = random.new(seed), game = Sitting.new()
  var shown = game.press("{down.repeat(rng.below(11))}\r"), before_asking = game.state
  for _ in 0..60 {
    if game.session.has_quit() {
      game = Sitting.new()
      shown = game.press("{down.repeat(rng.below(11))}\r{keys[rng.below(keys.size)]}")
    }

    was_asking = shown.contains(question)
    if rng.below(12) == 0 {
      shown = game.resize([(80, 24), (100, 30), (70, 20)][rng.below(3)])
      expect shown.contains(question) == was_asking
      continue
    }

    key = keys[rng.below(keys.size)]
    if was_asking {
      game.session.advance(1s)
      shown = game.press(key)
      expect game.session.has_quit() == (key == "y")
      expect shown.contains(question) == (key is not "n" | "q" | "\x1b")
      expect shown.contains(question) or game.state == before_asking
    } else {
      would_quit = key == "q" and (shown.contains("q quit") or shown.contains("q to quit"))
      before_asking = game.state
      shown = game.press(key)
      expect game.session.has_quit() == (would_quit and not has_work(before_asking))
      expect shown.contains(question) == (would_quit and has_work(before_asking))
    }
  }
}
