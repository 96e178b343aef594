// A ski area: its places, the runs and lifts between them, and its patrollers.

// Time goes in ticks of five minutes, counted from three in the afternoon.
pub const minutes_per_tick = 5
const first_minute = 15 * 60

pub type Ticks = Int where 1 <= it <= 12
pub type Percent = Int where 0 <= it <= 100

// Home is always a mountain's first place.
pub const village = 0

// `east` and `height` only say where the place is drawn.
pub data Place { name: Text, east: Percent, height: Percent }

// `shuts` says whether the closing job stops skiers from entering. A linking lift joins two
// valleys, and each of its directions is a route, with a last chair of its own.
pub table Kind | is_run: Bool | shuts: Bool | label: Str {
  open_run     | true         | false       | "run"
  gated_run    | true         | true        | "run‡"
  lift         | false        | true        | "lift"
  linking_lift | false        | true        | "link"
}

// A run or a lift, which goes one way between two places. On the smallest map, it's bowed to its
// left by `bend` percent of its length. From the tick of its `shadow`, a run is too icy to have a
// skier on it.
pub data Route {
  name: Text,
  kind: Kind,
  from: Size,
  to: Size,
  ticks: Ticks,
  bend: Int = 0,
  shadow: Size? = none,
}

pub fn Route.is_in_shadow(self, tick: Size) -> Bool { @shadow is some(falls) and falls <= tick }

pub data Patroller { name: Text, post: Size = village }

pub fn Patroller.initial(self) -> Str { @name.first_bytes(1) }

pub data Mountain {
  name: Text,
  places: List<Place>,
  routes: List<Route>,
  patrollers: List<Patroller>,
  dusk: Size,
}
  where places.size > village
    and routes.all(route => route.from < places.size and route.to < places.size)
    and patrollers.all(patroller => patroller.post < places.size)

// Returns the key that stands for a route. Runs are lettered from a, and lifts numbered from 1.
pub fn Mountain.key(self, route: Size) -> Char {
  is_run = @routes[route].kind.is_run
  earlier = @routes[..route].count(other => other.kind.is_run == is_run)
  Char(u8(earlier) + if is_run { 'a' } else { '1' })
}

pub fn Mountain.route_with_key(self, key: Char) -> Size? {
  for route in 0..@routes.size {
    if @key(route) == key { return route }
  }

  none
}

pub fn clock_time(tick: Size) -> Text {
  minute = first_minute + tick * minutes_per_tick
  "{minute / 60}:{(minute % 60).zero_pad(2)}"
}
