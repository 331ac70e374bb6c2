// Rosters, and a radio, that the tests share.
import random
import ./city { City, Street }
import ./planner
import ./radio { Conditions }
import ./roster { Crew, Dump, Pickup, Roster }

// Every message arrives once, a second after it's sent.
pub const clear_radio = Conditions { loss_percent: 0, repeat_percent: 0, max_delay_seconds: 1 }

// The block from junction n to junction n + 1, which takes a minute to drive.
fn block(n: Size) -> Street {
  Street { name: "block {n}", from: n, to: n + 1, drive_seconds: 60 }
}

// A pickup on a block, which takes two minutes in all.
pub fn pickup_on(n: Size, truck: Size = 0, kg: Size = 100, waste: Str = "refuse") -> Pickup {
  Pickup { street: block(n), waste, kg, loading_seconds: 60, truck }
}

pub fn urgent_on(n: Size, truck: Size = 0) -> Pickup {
  Pickup { ..pickup_on(n, truck), is_urgent: true }
}

pub fn crew_until(shift_end: Size, waste: Str = "refuse") -> Crew {
  Crew { name: "crew", waste, capacity_kg: 1000, depot: 0, shift_start: 0, shift_end }
}

pub fn crew_with_overtime(shift_end: Size, overtime_until: Size) -> Crew {
  Crew { ..crew_until(shift_end), overtime_until }
}

// One straight road, through junctions 0 to 6. The depot is at 0, and so is dump 0, which takes
// refuse in 100 seconds. Dump 1 is at 6, and only takes glass.
pub fn straight_road(crews: [Crew], pickups: [Pickup]) -> Frozen<Roster> {
  Frozen.of(Roster {
    city: City(List.filled_by(7, n => "{n}"), 7, List.filled_by(6, n => block(n))),
    dumps: [
      Dump { name: "tip", at: 0, wastes: ["refuse"], unloading_seconds: 100 },
      Dump { name: "bottle bank", at: 6, wastes: ["glass"], unloading_seconds: 100 },
    ],
    crews,
    pickups,
  })
}

// A small town with one-way streets, free drives, empty bins, two wastes and up to two dumps for
// each. Trucks are small and shifts are short, so that own routes don't always fit.
pub fn random_roster(
  edit rng: random.Rng,
  truck_count: Size,
  pickup_count: Size,
) -> Frozen<Roster> {
  junctions = 6
  streets = List.filled_by(10, n => Street {
    name: "street {n}",
    from: n % junctions,
    to: if n < junctions - 1 { n + 1 } else { rng.below(junctions) },
    drive_seconds: 20 * rng.below(6),
    is_one_way: rng.chance(0.3),
  })

  dumps: List<Dump> = [
    Dump {
      name: "tip",
      at: rng.below(junctions),
      wastes: ["refuse"],
      unloading_seconds: 50 * rng.below(3),
    },
    Dump {
      name: "yard",
      at: rng.below(junctions),
      wastes: ["refuse", "glass"],
      unloading_seconds: 90,
    },
  ]

  crews = List.filled_by(truck_count, n => Crew {
    name: "truck {n}",
    waste: if rng.chance(0.85) { "refuse" } else { "glass" },
    capacity_kg: 100 * rng.between(4, 12),
    depot: rng.below(junctions),
    shift_start: rng.below(200),
    shift_end: rng.between(900, 2700),
  })

  pickups = List.filled_by(pickup_count, n => {
    truck = rng.below(truck_count)
    kg = 100 * rng.below(6)
    Pickup {
      street: streets[n % 10],
      waste: crews[truck].waste,
      kg,
      loading_seconds: 60 * rng.below(4),
      truck,
    }
  })

  Frozen.of(Roster {
    city: City(List.filled_by(junctions, n => "{n}"), junctions, streets),
    dumps,
    crews,
    pickups,
  })
}

// The same town with some urgent pickups. Most crews' spare time becomes overtime, in whole or in
// part, and the own routes that fitted still do.
pub fn with_urgency(edit rng: random.Rng, day: Frozen<Roster>) -> Frozen<Roster> {
  pickups = day.pickups.map(pickup => Pickup { ..pickup, is_urgent: rng.chance(0.5) })
  var crews = copy day.crews
  for id, edit crew in crews {
    own = planner.first_route(day, id) else continue
    if rng.chance(0.2) { continue }
    crew.overtime_until = crew.shift_end
    crew.shift_end = min(crew.shift_end, own.finish(0) + rng.below(400))
  }

  Frozen.of(Roster { ..day, crews, pickups })
}

// The same town, where most trucks have a backup. Those may be shared, mutual or in a chain.
pub fn with_backups(edit rng: random.Rng, day: Frozen<Roster>) -> Frozen<Roster> {
  var crews = copy day.crews
  for id, edit crew in crews {
    backup = rng.below(day.crews.size)
    if backup != id and day.crews[backup].waste == crew.waste { crew.backup = backup }
  }

  Frozen.of(Roster { ..day, crews })
}
