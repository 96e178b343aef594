// The mountains of the game, in order. Each known plan is the best that a long search could find.
import ./mountain { Mountain, Patroller, Place, Route, Ticks, village }
import ./puzzle { Puzzle }

pub const puzzles: List<Puzzle> = [
  puzzle.from_written_plan(
    larch_hill(),
    "Close the lift first, or skiers will follow you down. Press 1 to ride its last chair up, then each run's letter, from the top down, to sweep it.",
    ["..1ba"],
  ),
  puzzle.from_written_plan(
    goat_rock(),
    "A sweep shuts a run's gate, if it has one, so that run stays clear. Do those early, while the lifts can still take you back up.",
    [".a2db1c"],
  ),
  puzzle.from_written_plan(
    twin_bowls(),
    "Two runs leave the top, and neither has a gate. Get both patrollers up there before the lifts stop. Use ↑ ↓ to choose a lane, and + to delay a job.",
    [".1.....ac", "2.bd"],
  ),
  puzzle.from_written_plan(
    wrong_valley(),
    "Nobody can ski home from Nowhere. Keep its way out turning until every run into that valley is shut and swept.",
    ["...cd2a", "1.b3"],
  ),
  puzzle.from_written_plan(
    north_face(),
    "A run marked ◐ ices over when its shadow falls, and has to be empty by then. This one has no gate, so the whole summit must close early.",
    ["12.......bd", "..a3ce"],
  ),
  puzzle.from_written_plan(
    sky_bridge(),
    "A linking lift joins two valleys, and each direction has its own last chair. It's a short cut for your patrollers, and for skiers too.",
    ["54...de", ".1.3cb2a"],
  ),
  puzzle.from_written_plan(
    three_valleys(),
    "The sun leaves both side valleys early. Whoever sweeps Cold Gully has only the Glen Tow to get out by, so let them close it.",
    ["5....ef", "126c.3.ba", ".4.d"],
  ),
  puzzle.from_written_plan(
    last_chair_down(),
    "The whole range is yours to close, with five minutes to spare. Blue Hour ices over early and has no gate, so work back from there.",
    ["46..b", ".1..ef7.3a", ".c25dg"],
  ),
]

fn lift(name: Str, from: Size, to: Size, ticks: Ticks, bend: Int = 0) -> Route {
  Route { name, kind: :lift, from, to, ticks, bend }
}

// The cables of the two directions bow apart.
fn link(name: Str, from: Size, to: Size, ticks: Ticks, bend: Int = 10) -> Route {
  Route { name, kind: :linking_lift, from, to, ticks, bend }
}

fn open_run(name: Str, from: Size, to: Size, ticks: Ticks, bend: Int = 0) -> Route {
  Route { name, kind: :open_run, from, to, ticks, bend }
}

fn gated_run(name: Str, from: Size, to: Size, ticks: Ticks, bend: Int = 0) -> Route {
  Route { name, kind: :gated_run, from, to, ticks, bend }
}

pub fn larch_hill() -> Mountain {
  (top, hut) = (1, 2)
  Mountain {
    name: "Larch Hill",
    places: [
      Place { name: "Village", east: 25, height: 0 },
      Place { name: "Larch Top", east: 45, height: 100 },
      Place { name: "Tea Hut", east: 72, height: 42 },
    ],
    routes: [
      lift("Larch Chair", village, top, 2),
      open_run("Home Run", hut, village, 1),
      open_run("Meadow", top, hut, 2),
    ],
    patrollers: [Patroller { name: "Ada" }],
    dusk: 7,
  }
}

fn goat_rock() -> Mountain {
  (ledge, rock) = (1, 2)
  Mountain {
    name: "Goat Rock",
    places: [
      Place { name: "Village", east: 62, height: 0 },
      Place { name: "Ledge", east: 25, height: 48 },
      Place { name: "Goat Rock", east: 55, height: 100 },
    ],
    routes: [
      lift("Kid Chair", village, ledge, 1),
      lift("Rock Chair", ledge, rock, 2),
      gated_run("Goat Track", rock, village, 2, bend: 25),
      gated_run("Scree", ledge, village, 1, bend: 22),
      open_run("Pasture", ledge, village, 2, bend: -24),
      open_run("Billy's Bowl", rock, ledge, 1, bend: 22),
    ],
    patrollers: [Patroller { name: "Ada" }],
    dusk: 14,
  }
}

fn twin_bowls() -> Mountain {
  (top, chapel, dairy) = (1, 2, 3)
  Mountain {
    name: "Twin Bowls",
    places: [
      Place { name: "Village", east: 48, height: 0 },
      Place { name: "The Twins", east: 48, height: 100 },
      Place { name: "Chapel", east: 15, height: 42 },
      Place { name: "Dairy", east: 85, height: 38 },
    ],
    routes: [
      lift("Twin Gondola", village, top, 3),
      lift("Dairy T-bar", dairy, top, 1),
      open_run("Castor", top, chapel, 1),
      open_run("Pollux", top, dairy, 2, bend: -24),
      open_run("Pilgrim", chapel, village, 1),
      open_run("Milk Run", dairy, village, 2),
    ],
    patrollers: [Patroller { name: "Ada" }, Patroller { name: "Bo" }],
    dusk: 11,
  }
}

fn wrong_valley() -> Mountain {
  (col, knoll, nowhere) = (1, 2, 3)
  Mountain {
    name: "The Wrong Valley",
    places: [
      Place { name: "Village", east: 8, height: 0 },
      Place { name: "The Col", east: 38, height: 100 },
      Place { name: "Knoll", east: 90, height: 68 },
      Place { name: "Nowhere", east: 66, height: 4 },
    ],
    routes: [
      lift("Col Chair", village, col, 2),
      lift("Way Out", nowhere, col, 2),
      lift("Knoll Tow", nowhere, knoll, 1),
      open_run("Homeward", col, village, 2, bend: -20),
      gated_run("Temptation", col, nowhere, 2, bend: -20),
      gated_run("Ridge Walk", col, knoll, 1),
      open_run("Lost Glove", knoll, nowhere, 1, bend: 26),
    ],
    patrollers: [Patroller { name: "Ada" }, Patroller { name: "Bo" }],
    dusk: 11,
  }
}

fn north_face() -> Mountain {
  (middle, summit, tarn) = (1, 2, 3)
  Mountain {
    name: "North Face",
    places: [
      Place { name: "Village", east: 8, height: 0 },
      Place { name: "Halfway", east: 28, height: 62 },
      Place { name: "Summit", east: 70, height: 100 },
      Place { name: "Tarn", east: 90, height: 20 },
    ],
    routes: [
      lift("First Chair", village, middle, 1),
      lift("Summit Chair", middle, summit, 2),
      lift("Tarn Chair", tarn, middle, 2),
      Route { ..open_run("North Face", summit, tarn, 2, bend: 15), shadow: 7 },
      open_run("Sun Deck", summit, middle, 1, bend: -28),
      gated_run("Birches", middle, tarn, 1, bend: -22),
      open_run("Woodcutter", middle, village, 2, bend: -28),
      gated_run("Long Road", tarn, village, 3, bend: 8),
    ],
    patrollers: [Patroller { name: "Ada" }, Patroller { name: "Bo" }],
    dusk: 13,
  }
}

fn sky_bridge() -> Mountain {
  (beacon, farm, eyrie, hamlet) = (1, 2, 3, 4)
  Mountain {
    name: "Sky Bridge",
    places: [
      Place { name: "Village", east: 9, height: 0 },
      Place { name: "Beacon", east: 25, height: 90 },
      Place { name: "Farm", east: 48, height: 6 },
      Place { name: "Eyrie", east: 76, height: 90 },
      Place { name: "Hamlet", east: 94, height: 14 },
    ],
    routes: [
      lift("Beacon Chair", village, beacon, 1),
      lift("Farm Tow", farm, beacon, 2),
      lift("Hamlet Chair", hamlet, eyrie, 1),
      link("Bridge Out", beacon, eyrie, 2),
      link("Bridge Back", eyrie, beacon, 2),
      open_run("Lamplight", beacon, village, 1, bend: -24),
      gated_run("Haystack", beacon, farm, 1, bend: -22),
      open_run("Long Swoop", eyrie, farm, 2),
      gated_run("Feather", eyrie, hamlet, 1, bend: 26),
      gated_run("Cart Track", hamlet, farm, 1, bend: 8),
    ],
    patrollers: [Patroller { name: "Ada" }, Patroller { name: "Bo" }],
    dusk: 15,
  }
}

fn three_valleys() -> Mountain {
  (saddle, wolf, glen, fox, mill) = (1, 2, 3, 4, 5)
  Mountain {
    name: "Three Valleys",
    places: [
      Place { name: "Village", east: 50, height: 0 },
      Place { name: "Saddle", east: 50, height: 40 },
      Place { name: "Wolf", east: 24, height: 92 },
      Place { name: "Glen", east: 10, height: 8 },
      Place { name: "Fox", east: 76, height: 92 },
      Place { name: "Mill", east: 90, height: 16 },
    ],
    routes: [
      lift("Town Chair", village, saddle, 1),
      lift("Wolf Chair", saddle, wolf, 2),
      lift("Glen Tow", glen, wolf, 2),
      lift("Mill Chair", mill, fox, 1),
      link("Eastbound", wolf, fox, 1, bend: 8),
      link("Westbound", fox, wolf, 1, bend: 8),
      open_run("High Street", saddle, village, 1, bend: 70),
      open_run("Howl", wolf, saddle, 1, bend: -30),
      Route { ..gated_run("Cold Gully", wolf, glen, 1, bend: -22), shadow: 6 },
      open_run("Fox Trot", fox, saddle, 2),
      Route { ..gated_run("Millrace", fox, mill, 2, bend: 26), shadow: 10 },
      gated_run("Towpath", mill, village, 2, bend: 6),
    ],
    patrollers: [Patroller { name: "Ada" }, Patroller { name: "Bo" }, Patroller { name: "Cy" }],
    dusk: 12,
  }
}

fn last_chair_down() -> Mountain {
  (shelf, crown, hollow, horn, lake, outpost) = (1, 2, 3, 4, 5, 6)
  Mountain {
    name: "Last Chair Down",
    places: [
      Place { name: "Village", east: 4, height: 0 },
      Place { name: "Shelf", east: 16, height: 55 },
      Place { name: "Crown", east: 36, height: 100 },
      Place { name: "Hollow", east: 44, height: 8 },
      Place { name: "Horn", east: 76, height: 90 },
      Place { name: "Lake", east: 78, height: 2 },
      Place { name: "Post", east: 98, height: 50 },
    ],
    routes: [
      lift("Shelf Chair", village, shelf, 1),
      lift("Crown Chair", shelf, crown, 1),
      lift("Hollow Tow", hollow, shelf, 2),
      lift("Lake Chair", lake, horn, 2),
      link("Skyway Out", crown, horn, 2, bend: 13),
      link("Skyway Back", horn, crown, 2, bend: 13),
      link("Valley Link", lake, hollow, 1, bend: 0),
      open_run("Lanterns", shelf, village, 1, bend: -30),
      open_run("Ermine", crown, shelf, 1, bend: -35),
      Route { ..gated_run("Icefall", crown, hollow, 1), shadow: 5 },
      open_run("Great Bowl", horn, hollow, 2),
      gated_run("Cornice", horn, outpost, 1, bend: 10),
      Route { ..open_run("Blue Hour", outpost, lake, 1, bend: 10), shadow: 9 },
      gated_run("Back Door", hollow, village, 3, bend: 8),
    ],
    patrollers: [Patroller { name: "Ada" }, Patroller { name: "Bo" }, Patroller { name: "Cy" }],
    dusk: 14,
  }
}
