// The mountains of the game.
import ./mountain { Mountain, Patroller, Place, Route, village }

pub fn larch_hill() -> Mountain {
  (top, hut) = (1, 2)
  Mountain {
    name: "Larch Hill",
    places: [
      Place { name: "Village", east: 25, height: 0 },
      Place { name: "Larch Top", east: 45, height: 100 },
      Place { name: "Tea Hut", east: 72, height: 42 },
    ],
    routes: [
      Route { name: "Larch Chair", kind: :lift, from: village, to: top, ticks: 2 },
      Route { name: "Home Run", kind: :open_run, from: hut, to: village, ticks: 1 },
      Route { name: "Meadow", kind: :open_run, from: top, to: hut, ticks: 2 },
    ],
    patrollers: [Patroller { name: "Ada" }],
    dusk: 7,
  }
}
