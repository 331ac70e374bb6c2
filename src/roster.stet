// What the fleet hands out in the morning. The dispatcher and every truck have the same roster, and
// learn everything else by radio.
import ./city { City, Junction, Street }
import ./clock { Seconds, Time }

// Positions in the roster's lists.
pub type DumpId = Size
pub type PickupId = Size
pub type TruckId = Size

pub type Kg = Size
pub type Waste = Text

// One kind of waste on one street. This is the unit that's auctioned, since a street can be on both
// a refuse route and a recycling route. Loading takes time on top of driving the street.
pub data Pickup {
  street: Street,
  waste: Waste,
  kg: Kg,
  loading_seconds: Seconds,
  truck: TruckId,
  is_urgent: Bool = false,
}

pub data Dump { name: Text, at: Junction, wastes: List<Waste>, unloading_seconds: Seconds }

// A truck and its shift, which begins and ends at its depot.
pub data Crew {
  name: Text,
  waste: Waste,
  capacity_kg: Kg,
  depot: Junction,
  shift_start: Time,
  shift_end: Time,
  overtime_until: Time? = none,
  backup: TruckId? = none,  // the truck that has first call on this one's own pickups
}

// The latest that the crew may ever park.
pub fn Crew.latest_finish(self) -> Time { @overtime_until else @shift_end }

// When the crew has to be parked by, if it's to take this pickup from another truck.
pub fn Crew.deadline_for(self, pickup: Pickup) -> Time {
  if pickup.is_urgent { @latest_finish() } else { @shift_end }
}

// The crew's overtime if it works until `finish`.
pub fn Crew.overtime_at(self, finish: Time) -> Seconds { max(finish - @shift_end, 0) }

pub data Roster { city: City, dumps: List<Dump>, crews: List<Crew>, pickups: List<Pickup> }

// A pickup's backup is that of the truck that began the day with it, whoever has held it since.
pub fn Roster.backup_for(self, pickup: PickupId) -> TruckId? {
  @crews[@pickups[pickup].truck].backup
}

// The pickups that a truck starts the day with, in the order that it visits them.
pub fn Roster.own_pickups(self, truck: TruckId) -> List<PickupId> {
  claim every id: PickupId {
    result.has(id) == (id < @pickups.size and @pickups[id].truck == truck)
  }

  claim every id: PickupId { result.count_of(id) <= 1 }

  var own = List<PickupId>()
  for id, pickup in @pickups {
    if pickup.truck == truck { own.push(id) }
  }

  own
}

// Whether the crew can't reach the street from its depot, or can't come back from it.
pub fn Roster.is_cut_off(self, crew: Crew, street: Street) -> Bool {
  not street.passes().any(pass => @has_round_trip(crew, pass.entry, pass.exit))
}

// The first street on a truck's own route that it's cut off from.
pub fn Roster.cut_off_street(self, truck: TruckId) -> Street? {
  for id in @own_pickups(truck) {
    street = @pickups[id].street
    if @is_cut_off(@crews[truck], street) { return street }
  }

  none
}

// Whether a truck's own route gives it a load, and no dump that it can drive to and back takes it.
pub fn Roster.are_dumps_cut_off(self, truck: TruckId) -> Bool {
  crew = @crews[truck]
  @own_pickups(truck).any(id => @pickups[id].kg > 0)
    and not @dumps.any(
      dump => dump.wastes.has(crew.waste) and @has_round_trip(crew, dump.at, dump.at)
    )
}

// Whether the crew can drive from its depot to `entry`, and from `exit` to its depot.
fn Roster.has_round_trip(self, crew: Crew, entry: Junction, exit: Junction) -> Bool {
  @city.drive(crew.depot, entry) is not none and @city.drive(exit, crew.depot) is not none
}

pub fn Pickup.work_seconds(self) -> Size { @street.drive_seconds + @loading_seconds }
