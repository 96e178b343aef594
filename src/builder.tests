import ./edits
import ./grade { max_number }
import ./promises

test "any grade and number gives a mountain that keeps all its promises" (label: Label) {
  set_time_limit(120s)  // It plays out every plan that's one edit from the known one.
  promises.expect_all_kept(label, build(label))
}

test "so do the first and the last of each grade" {
  label = Label { level: each(Grade.all), number: each(1, max_number) }
  stage = build(label)
  promises.expect_all_kept(label, stage)
  expect stage.area.name == label.name()
}

// Leaves out names, drawing and the order of places and routes. A place is known only by the routes
// that leave it, so mountains with different outlines are sure to differ.
fn outline(area: Mountain) -> Text {
  places = List.filled_by(area.places.size, place => {
    exits = area.routes.filter(route => route.from == place)
    "{place == mountain.village} {exits.map(route => "{route.kind} {route.ticks}").sorted()}"
  })

  routes = area.routes.map(route => {
    "{places[route.from]} {route.kind} {route.ticks} {route.shadow else 0} {places[route.to]}"
  })

  "{area.patrollers.size} {area.dusk} {routes.sorted()}"
}

test "ninety of a grade's first hundred differ in more than names and drawing" {
  set_time_limit(120s)  // It builds a hundred mountains.
  level = each(Grade.all)
  outlines = List.filled_by(100, index => outline(build(Label { level, number: index + 1 }).area))
  expect Set.of(outlines).size >= 90
}

// Writes out all that a player can see of a puzzle.
fn described(stage: Puzzle) -> Text {
  area = stage.area
  places = area.places.map(place => "{place.name} {place.east} {place.height}")
  routes = area.routes.map(route => {
    "{route.name} {route.kind.name} {route.from} {route.to} {route.ticks} {route.bend} {route.shadow else 0}"
  })

  lanes = List.filled_by(area.patrollers.size, lane => {
    edits.lane_text(area, stage.known_plan.lane(lane))
  })

  (places + routes + lanes + ["{area.dusk} {stage.par}"]).join("\n")
}

fn fingerprint(level: Grade) -> u64 {
  var hash: u64 = 0
  for number in [1, 2, 3, 7, 42, 100, 1234, 5000, 9998, 9999] {
    for byte in described(build(Label { level, number })).bytes { hash = hash *% 31 +% u64(byte) }
  }

  hash
}

// Players have these numbers written down. If this fails, mend the builder and not the test.
test "the mountains are the ones that these numbers have always stood for" {
  red = build(Label { level: :red, number: 42 })
  expect red.area.places.map(place => place.name).join(" ") == "Village Fox Beacon Glen Summit Mill"
  expect red.area.dusk == 15 and red.par == 255
  expect Grade.all.map(level => fingerprint(level))
    == [14549831394264948245, 15632786537333587848, 6264277618360372963]
}
