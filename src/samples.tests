// Rosters that the tests share.
import ./city { City, Street }
import ./roster { Crew, Dump, Pickup, Roster }

// The block from junction n to junction n + 1, which takes a minute to drive.
fn block(n: Size) -> Street {
  Street { name: "block {n}", from: n, to: n + 1, drive_seconds: 60 }
}

// A pickup on a block, which takes two minutes in all.
pub fn pickup_on(n: Size, truck: Size = 0, kg: Size = 100, waste: Str = "refuse") -> Pickup {
  Pickup { street: block(n), waste, kg, loading_seconds: 60, truck }
}

pub fn crew_until(shift_end: Size, waste: Str = "refuse") -> Crew {
  Crew { name: "crew", waste, capacity_kg: 1000, depot: 0, shift_start: 0, shift_end }
}

// One straight road, through junctions 0 to 6. The depot is at 0, and so is dump 0, which takes
// refuse in 100 seconds. Dump 1 is at 6, and only takes glass.
pub fn straight_road(crews: [Crew], pickups: [Pickup]) -> Frozen<Roster> {
  Frozen.of(Roster {
    city: City(List.filled_by(7, n => "{n}"), List.filled_by(6, n => block(n))),
    dumps: [
      Dump { name: "tip", at: 0, wastes: ["refuse"], unloading_seconds: 100 },
      Dump { name: "bottle bank", at: 6, wastes: ["glass"], unloading_seconds: 100 },
    ],
    crews,
    pickups,
  })
}
