import ./dice { roll }
import ./eight
import ./grade { Grade }
import ./promises
import ./terrain

test "no word in the lists is part of another" {
  var words: List<Str> = ["Village"]
  words.extend(low_places)
  words.extend(high_places)
  words.extend(links)
  words.extend(runs)
  for word in words { expect words.count(other => other.contains(word)) == 1 }
}

test "names fit, and none is used twice on a mountain" (seed: u64, level: Grade) {
  var rng = random.new(seed)
  loop {
    var area = terrain.invent(edit rng, level, roll(edit rng, level.routes), 3) else continue
    give(edit rng, edit area)
    promises.expect_good_names(area)
    return
  }
}

test "a lift is named for its top, and a link for its direction" {
  var area = eight.named(:sky_bridge).area, rng = random.new(1)
  give(edit rng, edit area)
  top = area.places[1].name
  expect area.routes[0].name == "{top} Chair" and area.routes[1].name == "{top} Tow"
  expect area.routes[3].name.replace("East", "West") == area.routes[4].name
}
