// Types into the built program, and checks what it draws.
//
// Keep this to starting, a key or two and quitting. Test whole screens with a ui.Session.
import ./player

fn main() {
  var game = player.start()
  game.wait_for("Larch Hill")
  _ = game.press("\r1ba", "Everyone is home!")

  took = game.press("q\x1b[A#9999\r", "▸ Black 9999")
  if took > 500ms { panic("Black 9999 took {took} to appear") }

  hint_lane = "{"H".repeat(14)}\x1b[B"
  _ = game.press("\r{hint_lane.repeat(3)}", "That's par.")
  _ = game.press("S", "Black 9999: a known winning plan")
  _ = game.press("qqq", "Quit, and lose your plans and stars?")
  game.quit("y")
}
