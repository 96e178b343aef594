// The mountains of the game, in order. Each known plan is the best that a long search could find.
import ./mountain { Mountain, Patroller, Place, Route, Ticks, village }
import ./puzzle { Puzzle }

pub const puzzles: List<Puzzle> = [
  Puzzle(
    larch_hill(),
    "Close the lift first, or skiers will follow you down. Press 1 to ride its last chair up, then each run's letter, from the top down, to sweep it.",
    ["..1ba"],
  ),
  Puzzle(
    goat_rock(),
    "A sweep shuts a run's gate, if it has one, so that run stays clear. Do those early, while the lifts can still take you back up.",
    [".a2db1c"],
  ),
  Puzzle(
    twin_bowls(),
    "Two runs leave the top, and neither has a gate. Get both patrollers up there before the lifts stop. Use ↑ ↓ to choose a lane, and + to wait.",
    [".1.....ac", "2.bd"],
  ),
  Puzzle(
    wrong_valley(),
    "Nobody can ski home from Nowhere. Keep its way out turning until every run into that valley is shut and swept.",
    ["...cd2a", "1.b3"],
  ),
]

fn lift(name: Str, from: Size, to: Size, ticks: Ticks, bend: Int = 0) -> Route {
  Route { name, kind: :lift, from, to, ticks, bend }
}

fn open_run(name: Str, from: Size, to: Size, ticks: Ticks, bend: Int = 0) -> Route {
  Route { name, kind: :open_run, from, to, ticks, bend }
}

fn gated_run(name: Str, from: Size, to: Size, ticks: Ticks, bend: Int = 0) -> Route {
  Route { name, kind: :gated_run, from, to, ticks, bend }
}

pub fn larch_hill() -> Mountain {
  (top, hut) = (1, 2)
  Mountain {
    name: "Larch Hill",
    places: [
      Place { name: "Village", east: 25, height: 0 },
      Place { name: "Larch Top", east: 45, height: 100 },
      Place { name: "Tea Hut", east: 72, height: 42 },
    ],
    routes: [
      lift("Larch Chair", village, top, 2),
      open_run("Home Run", hut, village, 1),
      open_run("Meadow", top, hut, 2),
    ],
    patrollers: [Patroller { name: "Ada" }],
    dusk: 7,
  }
}

fn goat_rock() -> Mountain {
  (ledge, rock) = (1, 2)
  Mountain {
    name: "Goat Rock",
    places: [
      Place { name: "Village", east: 62, height: 0 },
      Place { name: "Ledge", east: 25, height: 48 },
      Place { name: "Goat Rock", east: 55, height: 100 },
    ],
    routes: [
      lift("Kid Chair", village, ledge, 1),
      lift("Rock Chair", ledge, rock, 2),
      gated_run("Goat Track", rock, village, 2, bend: 25),
      gated_run("Scree", ledge, village, 1, bend: 22),
      open_run("Pasture", ledge, village, 2, bend: -24),
      open_run("Billy's Bowl", rock, ledge, 1, bend: 22),
    ],
    patrollers: [Patroller { name: "Ada" }],
    dusk: 14,
  }
}

fn twin_bowls() -> Mountain {
  (top, chapel, dairy) = (1, 2, 3)
  Mountain {
    name: "Twin Bowls",
    places: [
      Place { name: "Village", east: 48, height: 0 },
      Place { name: "The Twins", east: 48, height: 100 },
      Place { name: "Chapel", east: 15, height: 42 },
      Place { name: "Dairy", east: 85, height: 38 },
    ],
    routes: [
      lift("Twin Gondola", village, top, 3),
      lift("Dairy T-bar", dairy, top, 1),
      open_run("Castor", top, chapel, 1),
      open_run("Pollux", top, dairy, 2),
      open_run("Pilgrim", chapel, village, 1),
      open_run("Milk Run", dairy, village, 2),
    ],
    patrollers: [Patroller { name: "Ada" }, Patroller { name: "Bo" }],
    dusk: 11,
  }
}

fn wrong_valley() -> Mountain {
  (col, knoll, nowhere) = (1, 2, 3)
  Mountain {
    name: "The Wrong Valley",
    places: [
      Place { name: "Village", east: 8, height: 0 },
      Place { name: "The Col", east: 38, height: 100 },
      Place { name: "Knoll", east: 90, height: 68 },
      Place { name: "Nowhere", east: 66, height: 4 },
    ],
    routes: [
      lift("Col Chair", village, col, 2),
      lift("Way Out", nowhere, col, 2),
      lift("Knoll Tow", nowhere, knoll, 1),
      open_run("Homeward", col, village, 2, bend: -20),
      gated_run("Temptation", col, nowhere, 2, bend: -20),
      gated_run("Ridge Walk", col, knoll, 1),
      open_run("Lost Glove", knoll, nowhere, 1, bend: 26),
    ],
    patrollers: [Patroller { name: "Ada" }, Patroller { name: "Bo" }],
    dusk: 11,
  }
}
