import ./bends
import ./eight
import ./maps
import ./promises
import ./resort

test "terrain is all joined up, has a far valley, and can be drawn" (seed: u64, level: Grade) {
  var rng = random.new(seed)
  route_count = roll(edit rng, level.routes)
  loop {
    var area = invent(edit rng, level, route_count, roll(edit rng, level.patrollers)) else continue
    if not bends.bow_apart(edit area) { continue }
    expect area.routes.size == route_count and not far_valleys(area).is_empty()
    for place in 0..area.places.size {
      expect far_valleys(area).has(place) == promises.is_far_valley(area, place)
    }

    promises.expect_all_joined(area)
    maps.expect_clear_routes(area)
    return
  }
}

test "a place is a far valley even if it's high up, when its runs only lead into one" {
  expect far_valleys(resort.larch_hill()).is_empty()
  expect far_valleys(eight.named(:wrong_valley).area) == [2, 3]
}
