// What the screen shows, and what each key does.
import extra/term_ui as ui
import ./mountain { Mountain, clock_time }

pub fn show(area: Mountain) {
  ui.panel("{area.name}, dusk at {clock_time(area.dusk)}", height: :fill, () => {
    for index, route in area.routes { ui.label("{area.key(index)} {route.name}") }
  })

  if ui.is_pressed(:char('q'), help: "quit") { ui.quit() }
  ui.key_help()
}
