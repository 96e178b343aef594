// A Session runs the view with no terminal.
import ./resort

test "the screen lists the closing jobs" {
  var session = ui.Session.new((80, 24))
  frame =
    session.render((edit provider) => with ui.View = edit provider { show(resort.larch_hill()) })
  expect frame.text().contains("1 Larch Chair") and frame.text().contains("b Meadow")
}
