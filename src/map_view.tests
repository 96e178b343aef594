import ./evening { play_out }
import ./plan
import ./resort

fn map(mountain: Size, lanes: [Str], tick: Size) -> Text {
  area = resort.puzzles[mountain - 1].area
  var frame = Frame.new((45, 14))
  draw(edit frame, area, play_out(area, plan.written(area, lanes)), tick)
  frame.text()
}

test "places show whether they could hold a skier, and whether that skier is stranded" {
  expect map(1, ["1ba"], 1).count("●") == 2 and map(1, ["1ba"], 1).count("○") == 0
  expect map(1, ["1ba"], 2).count("●") == 1 and map(1, ["1ba"], 2).count("○") == 1
  expect map(4, ["2"], 3).count("!") == 0 and map(4, ["2"], 4).count("!") == 2
}

test "a route shows its direction until it's shut, which a run with no gate never is" {
  expect map(2, ["a"], 2).contains("‡a↓") and map(2, ["a"], 3).contains("‡a×")
  expect map(1, ["1ba"], 7).contains("1×") and map(1, ["1ba"], 7).contains("b↘")
}

test "at any size, all of the writing is on the map, and none covers any other" {
  size = each((45, 14), (105, 30), (200, 14), (45, 50))
  stage = resort.puzzles[each(0..resort.puzzles.size)]
  area = stage.area
  played = play_out(area, stage.known_plan)
  for tick in 0..=area.dusk {
    var frame = Frame.new(size)
    draw(edit frame, area, played, tick)
    var rest = frame.text()
    for place in area.places {
      expect rest.count(place.name) == 1
      rest = rest.replace(place.name, "")
    }

    for route in 0..area.routes.size { expect rest.count("{area.key(route)}") == 1 }
    for patroller in area.patrollers { expect rest.count(patroller.name.first_bytes(1)) == 1 }
    expect rest.count("●") + rest.count("○") + rest.count("⌂") == area.places.size
  }
}
