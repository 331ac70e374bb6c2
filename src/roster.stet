// What the fleet hands out in the morning. The dispatcher and every truck have the same roster, and
// learn everything else by radio.
import ./city { City, Junction, Street }
import ./clock { Seconds, Time }

// Positions in the roster's lists.
pub type DumpId = Size
pub type PickupId = Size
pub type TruckId = Size

pub type Kg = Size
pub type Waste = Text

// One kind of waste on one street. This is the unit that's auctioned, since a street can be on both
// a refuse route and a recycling route. Loading takes time on top of driving the street.
pub data Pickup { street: Street, waste: Waste, kg: Kg, loading_seconds: Seconds, truck: TruckId }

pub data Dump { name: Text, at: Junction, wastes: List<Waste>, unloading_seconds: Seconds }

// A truck and its shift, which begins and ends at its depot.
pub data Crew {
  name: Text,
  waste: Waste,
  capacity_kg: Kg,
  depot: Junction,
  shift_start: Time,
  shift_end: Time,
}

pub data Roster { city: City, dumps: List<Dump>, crews: List<Crew>, pickups: List<Pickup> }

// The pickups that a truck starts the day with, in the order that it visits them.
pub fn Roster.own_pickups(self, truck: TruckId) -> List<PickupId> {
  claim every id: PickupId {
    result.has(id) == (id < @pickups.size and @pickups[id].truck == truck)
  }

  claim every id: PickupId { result.count_of(id) <= 1 }

  var own = List<PickupId>()
  for id, pickup in @pickups {
    if pickup.truck == truck { own.push(id) }
  }

  own
}

pub fn Pickup.work_seconds(self) -> Size { @street.drive_seconds + @loading_seconds }
