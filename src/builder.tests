import ./grade { max_number }
import ./promises

test "any grade and number gives a mountain that keeps the ticket's promises" (label: Label) {
  set_time_limit(120s)  // It plays out every plan that's one edit from the known one.
  promises.expect_all_kept(label, build(label))
}

test "so do the first and the last of each grade" {
  label = Label { level: each(Grade.all), number: each(1, max_number) }
  stage = build(label)
  promises.expect_all_kept(label, stage)
  expect stage.area.name == label.name()
}

// Leaves out names, drawing and the order of places and routes. A place is known only by the routes
// that leave it, so mountains with different outlines are sure to differ.
fn outline(area: Mountain) -> Text {
  places = List.filled_by(area.places.size, place => {
    exits = area.routes.filter(route => route.from == place)
    "{place == mountain.village} {exits.map(route => "{route.kind} {route.ticks}").sorted()}"
  })

  routes = area.routes.map(route => {
    "{places[route.from]} {route.kind} {route.ticks} {route.shadow else 0} {places[route.to]}"
  })

  "{area.patrollers.size} {area.dusk} {routes.sorted()}"
}

test "ninety of a grade's first hundred differ in more than names and drawing" {
  set_time_limit(120s)  // It builds a hundred mountains.
  level = each(Grade.all)
  outlines = List.filled_by(100, index => outline(build(Label { level, number: index + 1 }).area))
  expect Set.of(outlines).size >= 90
}
