// All the nodes, and the packets between them. Nothing here decides when a packet arrives: a caller
// may deliver each at any time, any number of times, or never.
import ./agreement { is_honest, is_live, is_true_of }
import ./clock { Time }
import ./dispatcher { Dispatcher }
import ./ledger { Ledger }
import ./logbook { Logbook }
import ./protocol { Timing, ToDispatcher, ToTruck }
import ./roster { PickupId, Roster, TruckId }
import ./route { pickups_on }
import ./truck { Truck }

pub type Packet = to_truck(TruckId, ToTruck) | from_truck(TruckId, ToDispatcher)

pub fn Packet.truck(self) -> TruckId {
  match self {
    :to_truck(id, _) | :from_truck(id, _) => id
  }
}

// Packets are numbered from 0, in the order that they're sent.
pub type PacketId = Int

pub type Fleet {
  pub readonly dispatcher: Dispatcher,
  pub readonly trucks: List<Truck>,
  pub readonly air: Air = Air {},
}
  // The list begins with one status for each pickup, and stays that way.
  claim every method {
    @dispatcher.ledger.statuses.size == (old @dispatcher).ledger.statuses.size
  }
  // Each route is checked against its own truck's limits, and the roster that the day began with.
  claim every method { identical(@dispatcher.roster, (old @dispatcher).roster) }
  claim every id, truck in @trucks { truck.works_to(@dispatcher.roster, id) }
  // The dispatcher's list is true of every truck.
  claim every id, truck in @trucks { agrees(@dispatcher.ledger, id, truck.logbook) }
  // No packet in the air can make it false, whenever and however often it arrives.
  claim every _, packet in @air.packets { is_harmless(packet, @dispatcher.ledger, @trucks) }

spec fn agrees(list: Ledger, id: TruckId, log: Logbook) -> Bool {
  every pickup: PickupId {
    is_true_of(list.statuses.get(pickup) else :unserved, pickup, id, log)
  }
}

spec fn is_harmless(packet: Packet, list: Ledger, trucks: [Truck]) -> Bool {
  match packet {
    :from_truck(id, message) => id < trucks.size and is_honest(message, trucks[id].logbook)
    :to_truck(id, :award(award)) =>
      list.is_awaiting(id, award) or id >= trucks.size or not is_live(award, trucks[id].logbook)
    :to_truck(_, _) => true
  }
}

// Two crews never both have a pickup, whether collected or still to do.
pub proof fn no_pickup_has_two_crews(fleet: Fleet, pickup: PickupId, a: TruckId, b: TruckId) {
  require a < b < fleet.trucks.size

  claim not (fleet.trucks[a].logbook.holds(pickup) and fleet.trucks[b].logbook.holds(pickup))
}

// What the dispatcher's list tells the fleet's manager is so.
pub proof fn the_list_does_not_lie(fleet: Fleet, pickup: PickupId, id: TruckId) {
  require pickup < fleet.dispatcher.ledger.statuses.size, id < fleet.trucks.size

  spec status = fleet.dispatcher.ledger.statuses[pickup]
  spec log = fleet.trucks[id].logbook
  claim if status == :collected(id) { log.collected.has(pickup) }
  claim if status == :assigned(id) {
    log.collected.has(pickup) or log.promised.has(pickup) or log.is_broken
  }

  claim if status == :unserved {
    not log.collected.has(pickup) and not log.promised.has(pickup)
  }
}

// The same two rules, of the routes that the crews drive.
pub proof fn no_pickup_is_driven_to_twice(fleet: Fleet, pickup: PickupId) {
  claim fleet.trucks.sum(truck => truck.visits(pickup)) <= 1
}

pub proof fn the_list_is_true_of_the_routes(fleet: Fleet, pickup: PickupId, id: TruckId) {
  require pickup < fleet.dispatcher.ledger.statuses.size, id < fleet.trucks.size

  spec status = fleet.dispatcher.ledger.statuses[pickup]
  spec truck = fleet.trucks[id]
  claim if status == :collected(id) { pickups_on(truck.route.legs[..truck.legs_done]).has(pickup) }
  claim if status == :assigned(id) { truck.visits(pickup) == 1 or truck.logbook.is_broken }
  claim if status.truck() != id { truck.visits(pickup) == 0 }
}

// However long a truck is silent, only one pickup awaits its answer.
pub proof fn silence_ties_up_one_pickup(fleet: Fleet, a: PickupId, b: PickupId) {
  require a < b < fleet.dispatcher.ledger.statuses.size

  spec statuses = fleet.dispatcher.ledger.statuses
  claim not (statuses[a] is :awaiting(first, _)
    and statuses[b] is :awaiting(second, _)
    and first == second)
}

pub data Air { packets: Map<PacketId, Packet> = Map(), sent: Int = 0 }

fn Air.send(edit self, take packet: Packet) {
  @packets[@sent] = packet
  @sent += 1
}

pub data RouteDoesNotFit { truck: TruckId }

pub fn Fleet.new(roster: Frozen<Roster>, timing: Timing) -> Fleet {
  claim if succeeds {
    result.dispatcher.ledger.statuses.size == roster.pickups.size
      and identical(result.dispatcher.roster, roster)
  }

  claim if succeeds {
    every truck in result.trucks { truck.legs_done == 0 }
  }

  office = Dispatcher(roster, timing)
  var trucks = List<Truck>()
  for id in 0..roster.crews.size {
    trucks.push(Truck.of(roster, id, timing) else fail RouteDoesNotFit { truck: id })
  }

  Fleet { dispatcher: office, trucks }
}

// The one thing that's asked of a caller is that it doesn't turn the clock back past finished work.
pub spec fn Fleet.is_not_ahead_of(self, now: Time) -> Bool {
  every truck in @trucks { truck.is_not_ahead_of(now) }
}

pub fn Fleet.tick_truck(edit self, now: Time, id: TruckId) {
  if @trucks[id].tick(now) is some(report) { @air.send(:from_truck(id, :report(report))) }
}

pub fn Fleet.tick_dispatcher(edit self, now: Time) {
  for (id, message) in @dispatcher.tick(now) { @air.send(:to_truck(id, message)) }
}

pub fn Fleet.break_down(edit self, now: Time, id: TruckId) { @trucks[id].break_down(now) }

// Hands a copy of the packet to its node. The packet stays in the air until it's forgotten.
pub fn Fleet.deliver(edit self, now: Time, packet: PacketId) {
  proved require @is_not_ahead_of(now)

  match @air.packets[packet] {
    :to_truck(id, message) => if @trucks[id].receive(now, message) is some(reply) {
      @air.send(:from_truck(id, reply))
    }
    :from_truck(id, message) => if @dispatcher.receive(id, message) is some(reply) {
      @air.send(:to_truck(id, reply))
    }
  }
}

pub fn Fleet.forget(edit self, packet: PacketId) { @air.packets.swap_remove(packet) }
