// Steps through all 29,997 numbered mountains in one game, and checks that each appears in time.
//
//     stet build && PROGRAM=tmp/main stet run slow/every_number.stet
import /test/player

fn main() {
  var game = player.start(), slowest = 0ms
  game.wait_for("Larch Hill")
  for level in ["Black", "Red", "Blue"] {
    for number in 1..=9999 {
      took = game.press(if number == 1 { "\x1b[A" } else { "\x1b[C" }, "▸ {level} {number} ")
      if took > 500ms { panic("{level} {number} took {took} to appear") }
      slowest = max(slowest, took)
    }

    Console.print("The slowest so far, after {level}, took {slowest}.")
  }

  game.quit("q")
}
