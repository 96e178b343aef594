import random
import ./resort
import ./samples

// Larch Hill's routes are the chair, Home Run from the hut, and Meadow from the top to the hut.
fn on_larch_hill(closings: [Size?]) -> List<Snapshot> { until_dusk(resort.larch_hill(), closings) }

test "closing from the top down empties the mountain" {
  evening = on_larch_hill([0, 4, 2])
  expect evening[1].at_place == [true, true, true]
  expect evening[2].at_place == [true, false, true] and evening[2].is_occupied(2)
  expect evening[4].at_place == [true, false, false] and not evening[4].is_occupied(2)
  expect evening[5].roaming == [false, false, false] and not evening[5].is_occupied(1)
}

test "a cleared run is occupied again while the lift brings skiers to its top" {
  evening = on_larch_hill([none, none, 2])
  expect not evening[1].is_refilled(2) and evening[2].is_refilled(2) and evening[7].is_refilled(2)
}

test "skiers on the last chair can follow a patroller who leaves before it arrives" {
  expect on_larch_hill([1, none, 2])[7].is_refilled(2)
}

test "a gate keeps a cleared run empty" {
  var area = resort.larch_hill()
  area.routes[2].kind = :gated_run
  evening = until_dusk(area, [none, none, 2])
  expect not evening[4].is_occupied(2) and evening[4].at_place == [true, true, true]
}

// The model follows each thing that one skier could do.
type Spot = at(Int) | on(Int) | escorted(Int)

fn moves(area: Mountain, closings: [Size?], now: Int, spot: Spot) -> List<Spot> {
  var spots = List<Spot>()
  match spot {
    :at(place) => for index, route in area.routes {
      is_shut = route.kind is not :open_run and closings[index] is some(start) and start <= now
      if route.from == place and not is_shut { spots.push(:on(index)) }
    }
    :on(route) | :escorted(route) => spots.push(:at(area.routes[route].to))
  }

  spots
}

fn after_patrol(area: Mountain, closings: [Size?], now: Int, spot: Spot) -> Spot {
  for index, route in area.routes {
    start = closings[index] else continue
    is_waiting = spot == :at(route.from) and route.from != 0
    if start == now and (spot == :on(index) or is_waiting) { return :escorted(index) }
    if spot == :escorted(index) and now == start + route.ticks {
      return after_patrol(area, closings, now, :at(route.to))
    }
  }

  spot
}

test "exactly the spots that some skier could reach are marked" (seed: u64) {
  var rng = random.new(seed)
  area = samples.any_mountain(edit rng)
  closings = List<Size?>.filled_by(area.routes.size, _ => {
    if rng.below(8) == 0 { none } else { rng.below(12) }
  })

  var spots = List<Spot>()
  for place in 0..area.places.size { spots.push(:at(place)) }
  for route in 0..area.routes.size { spots.push(:on(route)) }
  for now, snapshot in until_dusk(area, closings) {
    spots = spots.map(spot => after_patrol(area, closings, now, spot))
    var next = 0
    while next < spots.size {
      for spot in moves(area, closings, now, spots[next]) { _ = spots.push_unique(spot) }
      next += 1
    }

    for place, could in snapshot.at_place { expect could == spots.has(:at(place)) }
    for route, could in snapshot.roaming {
      expect could == spots.has(:on(route))
      expect snapshot.is_occupied(route) == (could or spots.has(:escorted(route)))
    }
  }
}
