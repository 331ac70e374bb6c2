// All the nodes, and the packets between them. Nothing here decides when a packet arrives: a caller
// may deliver each at any time, any number of times, or never.
import ./agreement { is_honest, is_live, is_true_of }
import ./bidder { Bidder }
import ./clock { Time }
import ./dispatcher { Dispatcher }
import ./ledger { Ledger }
import ./logbook { Logbook }
import ./protocol { Award, Timing, ToDispatcher, ToTruck }
import ./roster { PickupId, Roster, TruckId }
import ./route { pickups_on }
import ./truck { Truck, is_fair_revision }

pub type Packet = to_truck(TruckId, ToTruck) | from_truck(TruckId, ToDispatcher)

pub fn Packet.truck(self) -> TruckId {
  match self {
    :to_truck(id, _) | :from_truck(id, _) => id
  }
}

// Packets are numbered from 0, in the order that they're sent.
pub type PacketId = Int

pub type Fleet {
  pub readonly dispatcher: Dispatcher,
  pub readonly trucks: List<Truck>,
  pub readonly air: Air = Air {},
}
  // The list begins with one status for each pickup, and stays that way.
  claim every method {
    @dispatcher.ledger.statuses.size == (old @dispatcher).ledger.statuses.size
  }
  // Each route is checked against its own truck's limits, and the roster that the day began with.
  claim every method { identical(@dispatcher.roster, (old @dispatcher).roster) }
  claim every id, truck in @trucks { truck.works_to(@dispatcher.roster, id) }
  // Only a packet changes a route.
  claim every method except [deliver] {
    every id, truck in old @trucks { identical(@trucks[id].route, truck.route) }
  }
  // The dispatcher's list is true of every truck.
  claim every id, truck in @trucks { agrees(@dispatcher.ledger, id, truck.logbook) }
  // No packet in the air can make it false, whenever and however often it arrives.
  claim every _, packet in @air.packets { is_harmless(packet, @dispatcher.ledger, @trucks) }
  // A bid's life is the same all day.
  claim every method { @dispatcher.timing == (old @dispatcher).timing }
  // The dispatcher only goes by bids that the truck made on the route that it has now.
  claim @trucks.size == @dispatcher.bidders.size
  claim every id, truck in @trucks { knows_its_bids(@dispatcher.bidders[id], truck) }
  claim every _, packet in @air.packets { cannot_mislead(packet, @dispatcher.bidders, @trucks) }

spec fn agrees(list: Ledger, id: TruckId, log: Logbook) -> Bool {
  every pickup: PickupId {
    is_true_of(list.statuses.get(pickup) else :unserved, pickup, id, log)
  }
}

spec fn is_harmless(packet: Packet, list: Ledger, trucks: [Truck]) -> Bool {
  match packet {
    :from_truck(id, message) => id < trucks.size and is_honest(message, trucks[id].logbook)
    :to_truck(id, :award(award)) =>
      list.is_awaiting(id, award) or id >= trucks.size or not is_live(award, trucks[id].logbook)
    :to_truck(_, _) => true
  }
}

// Whether the truck bid this price for this pickup, on the route that it has now.
spec fn stands_by(truck: Truck, award: Award) -> Bool {
  any bids in truck.standing_bids { bids.offers(award.pickup, award.price) }
}

// The truck stands by the bids that could win, and by any award that it has yet to decide on.
spec fn knows_its_bids(heard: Bidder, truck: Truck) -> Bool {
  (if heard.bids_in_force() is some(bids) { truck.standing_bids.has(bids) } else { true })
    and (if heard.award is some(award) and is_live(award, truck.logbook) {
      stands_by(truck, award)
    } else {
      true
    })
}

// Bids from before the truck's route changed are never taken for current ones, since they answer a
// call from before that award was settled.
spec fn cannot_mislead(packet: Packet, bidders: [Bidder], trucks: [Truck]) -> Bool {
  match packet {
    :to_truck(id, :call(call)) =>
      id < bidders.size and bidders[id].may_have_been_called(call.asked_at)
    :from_truck(id, :bids(bids)) => id < bidders.size
      and id < trucks.size
      and bidders[id].may_have_been_called(bids.asked_at)
      and (not bidders[id].is_current(bids) or trucks[id].standing_bids.has(bids))
    else => true
  }
}

// Two crews never both have a pickup, whether collected or still to do.
pub proof fn no_pickup_has_two_crews(fleet: Fleet, pickup: PickupId, a: TruckId, b: TruckId) {
  require a < b < fleet.trucks.size

  claim not (fleet.trucks[a].logbook.holds(pickup) and fleet.trucks[b].logbook.holds(pickup))
}

// What the dispatcher's list tells the fleet's manager is so.
pub proof fn the_list_does_not_lie(fleet: Fleet, pickup: PickupId, id: TruckId) {
  require pickup < fleet.dispatcher.ledger.statuses.size, id < fleet.trucks.size

  spec status = fleet.dispatcher.ledger.statuses[pickup]
  spec log = fleet.trucks[id].logbook
  claim if status == :collected(id) { log.collected.has(pickup) }
  claim if status == :assigned(id) {
    log.collected.has(pickup) or log.promised.has(pickup) or log.is_broken
  }

  claim if status == :unserved {
    not log.collected.has(pickup) and not log.promised.has(pickup)
  }
}

// The same two rules, of the routes that the crews drive.
pub proof fn no_pickup_is_driven_to_twice(fleet: Fleet, pickup: PickupId) {
  claim fleet.trucks.sum(truck => truck.visits(pickup)) <= 1
}

pub proof fn the_list_is_true_of_the_routes(fleet: Fleet, pickup: PickupId, id: TruckId) {
  require pickup < fleet.dispatcher.ledger.statuses.size, id < fleet.trucks.size

  spec status = fleet.dispatcher.ledger.statuses[pickup]
  spec truck = fleet.trucks[id]
  claim if status == :collected(id) { pickups_on(truck.route.legs[..truck.legs_done]).has(pickup) }
  claim if status == :assigned(id) { truck.visits(pickup) == 1 or truck.logbook.is_broken }
  claim if status.truck() != id { truck.visits(pickup) == 0 }
}

// However long a truck is silent, only one pickup awaits its answer.
pub proof fn silence_ties_up_one_pickup(fleet: Fleet, a: PickupId, b: PickupId) {
  require a < b < fleet.dispatcher.ledger.statuses.size

  spec statuses = fleet.dispatcher.ledger.statuses
  claim not (statuses[a] is :awaiting(first, _)
    and statuses[b] is :awaiting(second, _)
    and first == second)
}

pub data Air { packets: Map<PacketId, Packet> = Map(), sent: Int = 0 }

fn Air.send(edit self, take packet: Packet) {
  @packets[@sent] = packet
  @sent += 1
}

pub data RouteDoesNotFit { truck: TruckId }

pub fn Fleet.new(roster: Frozen<Roster>, timing: Timing) -> Fleet {
  claim if succeeds {
    result.dispatcher.timing == timing
      and result.dispatcher.ledger.statuses.size == roster.pickups.size
      and identical(result.dispatcher.roster, roster)
  }

  claim if succeeds {
    every truck in result.trucks { truck.legs_done == 0 }
  }

  // No crew begins the day with overtime.
  claim if succeeds {
    every truck in result.trucks { truck.route.ends_by(truck.route.crew.shift_end) }
  }

  office = Dispatcher(roster, timing)
  var trucks = List<Truck>()
  for id in 0..roster.crews.size {
    trucks.push(Truck.of(roster, id, timing) else fail RouteDoesNotFit { truck: id })
  }

  Fleet { dispatcher: office, trucks }
}

// The one thing that's asked of a caller is that it doesn't turn the clock back past finished work.
pub spec fn Fleet.is_not_ahead_of(self, now: Time) -> Bool {
  every truck in @trucks { truck.is_not_ahead_of(now) }
}

pub fn Fleet.tick_truck(edit self, now: Time, id: TruckId) {
  if @trucks[id].tick(now) is some(report) { @air.send(:from_truck(id, :report(report))) }
}

pub fn Fleet.tick_dispatcher(edit self, now: Time) {
  // A pickup is only sold at a price that its winner bid for it, on the route that it still has, in
  // answer to a call that's no older than a bid's life.
  claim every pickup, status in @dispatcher.ledger.statuses {
    if status is :awaiting(id, award) and (old @dispatcher).ledger.statuses[pickup] != status {
      any bids in @trucks[id].standing_bids { bids.backs(award, now, @dispatcher.timing) }
    }
  }

  for (id, message) in @dispatcher.tick(now) { @air.send(:to_truck(id, message)) }
}

pub fn Fleet.break_down(edit self, now: Time, id: TruckId) { @trucks[id].break_down(now) }

// Hands a copy of the packet to its node. The packet stays in the air until it's forgotten.
pub fn Fleet.deliver(edit self, now: Time, packet: PacketId) {
  proved require @is_not_ahead_of(now)

  // A route only changes by an award to that truck, at a price that it bid on that same route.
  claim every id, before in old @trucks {
    identical(@trucks[id].route, before.route)
      or ((old @air).packets.get(packet) is some(:to_truck(to, :award(award)))
        and to == id
        and stands_by(before, award)
        and is_fair_revision(before.route, @trucks[id].route, now, :award(award)))
  }

  match @air.packets[packet] {
    :to_truck(id, message) => if @trucks[id].receive(now, message) is some(reply) {
      @air.send(:from_truck(id, reply))
    }
    :from_truck(id, message) => if @dispatcher.receive(now, id, message) is some(reply) {
      @air.send(:to_truck(id, reply))
    }
  }
}

pub fn Fleet.forget(edit self, packet: PacketId) { @air.packets.swap_remove(packet) }
