// Names a new mountain's places, routes and patrollers.
import random { Rng }
import ./mountain { Mountain, village }

// The list of jobs has twelve columns for a route's name. A lift is named for the place at its top,
// so that has six letters at most.
const low_places = [
  "Glen", "Mill", "Tarn", "Lake", "Farm", "Dairy", "Hamlet", "Hollow", "Chapel", "Ford", "Dell",
  "Forge", "Brook", "Barn", "Abbey", "Weir",
]

const high_places = [
  "Crown", "Horn", "Eyrie", "Beacon", "Saddle", "Knoll", "Ledge", "Summit", "Wolf", "Fox", "Raven",
  "Ibex", "Cairn", "Spire", "Crag", "Tooth", "Dome", "Lynx", "Eagle", "Needle",
]

const highest_low_place = 33

const lifts = ["Chair", "Tow", "T-bar", "Cabin", "Poma"]
const links = ["Skyway", "Bridge", "Arch", "Span", "Ferry", "Flyer", "Zephyr"]

const runs = [
  "Meadow", "Pasture", "Scree", "Pilgrim", "Milk Run", "Temptation", "Ridge Walk", "Lost Glove",
  "Birches", "Woodcutter", "Long Road", "Lamplight", "Haystack", "Long Swoop", "Feather",
  "Cart Track", "Cold Gully", "Towpath", "Lanterns", "Ermine", "Icefall", "Great Bowl", "Cornice",
  "Blue Hour", "Snowdrop", "Corkscrew", "Juniper", "Marmot", "Sugar Bowl", "Tumbledown", "Whisper",
  "Gentian", "Hairpin", "Pinecone", "Sleigh Ride", "Spindrift", "Stovepipe", "Toboggan", "Rime",
  "Last Light",
]

const patrollers = ["Ada", "Bo", "Cy"]

pub fn give(edit rng: Rng, edit area: Mountain) {
  low = rng.sample(low_places, area.places.size)
  high = rng.sample(high_places, area.places.size)
  for place in 0..area.places.size {
    is_low = area.places[place].height <= highest_low_place
    area.places[place].name = if place == village {
      "Village"
    } else if is_low {
      low[place]
    } else {
      high[place]
    }
  }

  run_names = rng.sample(runs, area.routes.size)
  link_names = rng.sample(links, links.size)
  var spans = List<(Size, Size)>()
  for index in 0..area.routes.size {
    route = area.routes[index]
    (from, to) = (area.places[route.from], area.places[route.to])
    area.routes[index].name = match route.kind {
      :open_run | :gated_run => run_names[index]
      :lift => {
        earlier = area.routes[..index].count(other => other.kind is :lift and other.to == route.to)
        "{to.name} {lifts[earlier]}"
      }
      :linking_lift => {
        // Its two directions share a name.
        ends = (min(route.from, route.to), max(route.from, route.to))
        spans.push_unique(ends)
        span = spans.find(ends) else panic("it has just been added")
        "{link_names[span]} {if from.east < to.east { "East" } else { "West" }}"
      }
    }
  }

  for lane in 0..area.patrollers.size { area.patrollers[lane].name = patrollers[lane] }
}
