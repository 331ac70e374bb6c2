// Small maps that are often in pieces, and what's wrong with each. That's worked out from the roads
// alone, without the table of drives or the planner.
import json { Json }
import random

data Road { name: Text, from: Text, to: Text, one_way: Bool, drive_seconds: Int = 1 }
data Dump { name: Text, at: Text, wastes: List<Text>, unloading_seconds: Int = 1 }
data Stop { street: Text, kg: Int, loading_seconds: Int = 61 }
data Shift { from: Text = "00:00", until: Text }

data Truck {
  name: Text,
  waste: Text,
  depot: Text,
  shift: Shift,
  route: List<Stop>,
  capacity_kg: Int = 1,
  breaks_down_at: Text? = none,
}

pub type Town { streets: List<Road>, dumps: List<Dump>, trucks: List<Truck> }

pub Town is Json

// One has time for no stop, and the other for all of them.
const short_shift = Shift { until: "00:01" }
const long_shift = Shift { until: "00:30" }

fn one_of(edit rng: random.Rng, names: [Text]) -> Text { names[rng.below(names.size)] }

pub fn random_town(edit rng: random.Rng) -> Town {
  streets = List.filled_by(6, n => Road {
    name: "road {n}",
    from: "{rng.below(5)}",
    to: "{rng.below(5)}",
    one_way: rng.chance(0.4),
  })

  junctions = streets.map(road => road.from) + streets.map(road => road.to)
  wastes: List<Text> = ["refuse", "refuse", "glass"]
  dumps = List.filled_by(3, n => Dump {
    name: "dump {n}",
    at: one_of(edit rng, junctions),
    wastes: [wastes[n]],
  })

  var stops = streets.map(road => Stop { street: road.name, kg: rng.below(2) })
  rng.shuffle(edit stops)
  trucks = List.filled_by(2, n => Truck {
    name: "truck {n}",
    waste: one_of(edit rng, wastes),
    depot: one_of(edit rng, junctions),
    shift: if rng.chance(0.3) { short_shift } else { long_shift },
    route: stops[3 * n..3 * n + rng.below(4)],
  })

  Town { streets, dumps, trucks }
}

fn Town.reaches(self, from: Str, to: Str) -> Bool {
  var reached: List<Text> = [from]
  for _ in @streets {
    for road in @streets {
      if reached.has(road.from) { reached.push_unique(road.to) }
      if reached.has(road.to) and not road.one_way { reached.push_unique(road.from) }
    }
  }

  reached.has(to)
}

fn Town.can_visit(self, truck: Truck, junction: Str) -> Bool {
  @reaches(truck.depot, junction) and @reaches(junction, truck.depot)
}

fn Town.can_drive_along(self, truck: Truck, name: Str) -> Bool {
  road = @streets.first_where(street => street.name == name) else panic("it's on the map")
  @can_visit(truck, road.from) and @can_visit(truck, road.to)
}

// What the truck can't drive, in the words of the error.
fn Town.fault(self, truck: Truck) -> Text? {
  for stop in truck.route {
    if not @can_drive_along(truck, stop.street) {
      return "from its depot along {stop.street} and back"
    }
  }

  can_unload = @dumps.any(dump => dump.wastes.has(truck.waste) and @can_visit(truck, dump.at))
  if truck.route.sum(stop => stop.kg) > 0 and not can_unload {
    return "from its depot to a dump for {truck.waste} and back"
  }

  if truck.route.is_empty() or truck.shift == long_shift { return none }
  "its own route, unload and park within its shift"
}

pub fn Town.expected_error(self) -> Text? {
  for truck in @trucks {
    if @fault(truck) is some(fault) { return "{truck.name} can't drive {fault}" }
  }

  none
}

// Ada breaks down at once, and leaves every road that she can reach. Bo has no time for any.
pub fn town_with_breakdown(edit rng: random.Rng) -> Town {
  town = random_town(edit rng)
  var ada = Truck { ..town.trucks[0], name: "Ada", shift: long_shift, breaks_down_at: "00:00" }
  stops = town.streets.map(road => Stop { street: road.name, kg: rng.below(2) })
  ada.route = stops.filter(stop => town.fault(Truck { ..ada, route: [stop] }) is none)
  bo = Truck {
    name: "Bo",
    waste: ada.waste,
    depot: town.trucks[1].depot,
    shift: short_shift,
    route: [],
    capacity_kg: rng.below(2),
  }

  Town { ..town, trucks: [ada, bo] }
}

// Why Bo refuses each of Ada's stops.
pub fn Town.expected_refusals(self) -> List<Text> {
  [ada, bo] = @trucks else panic("a town has two trucks")
  ada.route.map(stop => {
    if stop.kg > bo.capacity_kg { return "too heavy: Bo" }
    if @can_drive_along(bo, stop.street) { "no time: Bo" } else { "cut off: Bo" }
  })
}
