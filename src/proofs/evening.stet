// Lemmas for the claims in evening.stet.
part of evening

proof fn a_win_is_in_time(area: Mountain, closings: [Size?], snapshots: [Snapshot]) {
  require snapshots.size == area.dusk + 1
  require every tick, now in snapshots { keeps_time(area, closings, tick, now) }
  require every tick, now in snapshots { shadows_are_empty(area, tick, now) }
  require is_deserted(area, snapshots[area.dusk])
  claim closes_all_in_time(area, closings)

  prove every index, route in area.routes {
    if route.shadow is some(falls) and falls <= area.dusk {
      not snapshots[falls].is_occupied(index)
    }
  }
}

proof fn a_first_refill_is_from_the_top(
  area: Mountain,
  closings: [Size?],
  snapshots: [Snapshot],
  tick: Size,
  route: Size,
) {
  require tick < snapshots.size, route < area.routes.size
  require every at, now in snapshots { keeps_time(area, closings, at, now) }
  require fills_from_the_top(
    area,
    if tick == 0 { afternoon(area) } else { snapshots[tick - 1] },
    snapshots[tick],
  )
  require snapshots[tick].is_refilled(route),
    tick == 0 or not snapshots[tick - 1].is_refilled(route)
  claim area.routes[route].kind is :open_run and snapshots[tick].at_place[area.routes[route].from]
}
