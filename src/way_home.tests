import ./resort

test "a run with no gate is always a way home, and a shut gate isn't" {
  var area = resort.larch_hill()
  expect places_with_way_home(area, [:done, :done, :done]) == [true, true, true]

  area.routes[2].kind = :gated_run
  expect places_with_way_home(area, [:done, :done, :pending]) == [true, true, true]
  expect places_with_way_home(area, [:pending, :pending, :starting]) == [true, false, true]
}

test "a gate lower down cuts off the places above it" {
  var area = resort.larch_hill()
  area.routes[1].kind = :gated_run
  expect places_with_way_home(area, [:pending, :done, :pending]) == [true, false, false]
}
