// Reads a scenario from JSON, and turns its names into positions. README.md describes the format.
import json { Json }
import ./city { City, Street }
import ./clock { ClockText, Seconds, time_of }
import ./protocol { Timing }
import ./radio { Conditions, Outage }
import ./roster { Crew, Dump, Kg, Pickup, Roster, TruckId }
import ./simulation { Breakdown, Scenario }

pub data Invalid { message: Text }

type Name = Text where is_printable(it), "can't be blank or have control characters"

data Document is Json {
  streets: List<StreetEntry>,
  dumps: List<DumpEntry>,
  trucks: List<TruckEntry>,
  radio: Conditions = Conditions {},
  timing: Timing = Timing {},
}

data StreetEntry { name: Name, from: Name, to: Name, drive_seconds: Seconds, one_way: Bool = false }
data DumpEntry { name: Name, at: Name, wastes: List<Name>, unloading_seconds: Seconds }
data PickupEntry { street: Name, kg: Kg, loading_seconds: Seconds, urgent: Bool = false }

data Period { from: ClockText, until: ClockText } where from < until, "must end after it begins"

data TruckEntry {
  name: Name,
  waste: Name,
  capacity_kg: Kg,
  depot: Name,
  shift: Period,
  overtime_until: ClockText? = none,
  route: List<PickupEntry>,
  backup: Name? = none,
  breaks_down_at: ClockText? = none,
  radio_outages: List<Period> = [],
}

fn is_printable(name: Str) -> Bool {
  not name.is_blank() and not name.char_list().any(char => char.is_unsafe_to_print())
}

// The position of each name of one kind, such as "street".
type Names { kind: Text, positions: Map<Text, Size> }

// Fails if a name is repeated.
fn Names.new(kind: Str, names: [Text]) -> Names {
  var positions = Map<Text, Size>()
  for position, name in names {
    if positions.has(name) { fail Invalid { message: "two {kind}s are named {name}" } }
    positions[name] = position
  }

  Names { kind, positions }
}

fn Names.position(self, name: Str) -> Size {
  @positions.get(name) else fail Invalid { message: "there's no {@kind} named {name}" }
}

// For names that nothing refers to, and whose positions therefore aren't needed.
fn check_unique(kind: Str, names: [Text]) { _ = Names(kind, names) }

pub fn parse(source: [u8]) -> Scenario {
  document = json.decode_strict<Document>(source) catch e { fail Invalid { message: "{e}" } }
  check_bid_life(document.timing, document.radio)

  var breakdowns = List<Breakdown>(), outages = List<Outage>()
  for truck, entry in document.trucks {
    if entry.breaks_down_at is some(at) { breakdowns.push(Breakdown { truck, at: time_of(at) }) }
    for period in entry.radio_outages {
      outages.push(Outage { truck, from: time_of(period.from), until: time_of(period.until) })
    }
  }

  Scenario {
    roster: Frozen.of(roster_of(document)),
    timing: document.timing,
    breakdowns,
    conditions: document.radio,
    outages,
  }
}

// If bids expired on their way, streets that fit would be left over on a radio that loses nothing.
fn check_bid_life(timing: Timing, conditions: Conditions) {
  round_trip = 2 * conditions.max_delay_seconds
  if timing.bid_life_seconds < round_trip {
    fail Invalid {
      message: "bid_life_seconds must be at least {round_trip}, a round trip on the radio",
    }
  }
}

fn roster_of(document: Document) -> Roster {
  truck_names = Names("truck", document.trucks.map(entry => entry.name))
  check_unique("dump", document.dumps.map(entry => entry.name))

  // The sites have to be numbered first, since `City.drive` only works between the first junctions.
  (sites, others) = sites_and_others(document)
  junction_names = sites + others
  junctions = Names("junction", junction_names)

  streets = document.streets.map(entry => Street {
    name: entry.name,
    from: junctions.position(entry.from),
    to: junctions.position(entry.to),
    drive_seconds: entry.drive_seconds,
    is_one_way: entry.one_way,
  })

  dumps = document.dumps.map(entry => Dump {
    name: entry.name,
    at: junctions.position(entry.at),
    wastes: entry.wastes,
    unloading_seconds: entry.unloading_seconds,
  })

  crews = document.trucks.map(
    entry => crew_of(entry, junctions, dumps, backup_of(entry, document.trucks, truck_names))
  )

  pickups = pickups_of(document.trucks, streets)
  Roster { city: City(junction_names, sites.size, streets), dumps, crews, pickups }
}

// Splits the map's junctions into the sites, which have a depot, a dump or the end of a stop, and
// the others, which are only driven through.
fn sites_and_others(document: Document) -> (List<Text>, List<Text>) {
  var stops = Set<Text>(), sites = Set<Text>(), on_map = Set<Text>()
  for dump in document.dumps { sites.add(dump.at) }
  for truck in document.trucks {
    sites.add(truck.depot)
    for stop in truck.route { stops.add(stop.street) }
  }

  for street in document.streets {
    on_map.extend([street.from, street.to])
    if stops.has(street.name) { sites.extend([street.from, street.to]) }
  }

  names = on_map.keys()
  (names.filter(name => sites.has(name)), names.filter(name => not sites.has(name)))
}

fn backup_of(entry: TruckEntry, trucks: [TruckEntry], names: Names) -> TruckId? {
  name = try entry.backup
  if name == entry.name {
    fail Invalid { message: "{entry.name} can't be its own backup" }
  }

  backup = names.position(name)
  if trucks[backup].waste != entry.waste {
    fail Invalid { message: "{entry.name}'s backup doesn't carry {entry.waste}" }
  }

  backup
}

fn crew_of(entry: TruckEntry, junctions: Names, dumps: [Dump], backup: TruckId?) -> Crew {
  if not dumps.any(dump => dump.wastes.has(entry.waste)) {
    fail Invalid { message: "no dump takes {entry.waste}, which {entry.name} carries" }
  }

  shift_end = time_of(entry.shift.until)
  overtime_until = entry.overtime_until.map(text => time_of(text))
  if overtime_until is some(time) and time < shift_end {
    fail Invalid { message: "{entry.name}'s overtime ends before its shift does" }
  }

  Crew {
    name: entry.name,
    waste: entry.waste,
    capacity_kg: entry.capacity_kg,
    depot: junctions.position(entry.depot),
    shift_start: time_of(entry.shift.from),
    shift_end,
    overtime_until,
    backup,
  }
}

fn pickups_of(trucks: [TruckEntry], streets: [Street]) -> List<Pickup> {
  names = Names("street", streets.map(street => street.name))
  var pickups = List<Pickup>(), listed = Set<(Text, Text)>()
  for truck, entry in trucks {
    for stop in entry.route {
      if listed.has((stop.street, entry.waste)) {
        fail Invalid { message: "{stop.street} is listed twice for {entry.waste}" }
      }

      if stop.kg > entry.capacity_kg {
        fail Invalid { message: "{stop.street} weighs more than {entry.name} can carry" }
      }

      listed.add((stop.street, entry.waste))
      pickups.push(Pickup {
        street: streets[names.position(stop.street)],
        waste: entry.waste,
        kg: stop.kg,
        loading_seconds: stop.loading_seconds,
        truck,
        is_urgent: stop.urgent,
      })
    }
  }

  pickups
}
