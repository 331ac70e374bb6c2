// All the nodes, and the packets between them. Nothing here decides when a packet arrives: a caller
// may deliver each at any time, any number of times, or never.
import ./clock { Time }
import ./dispatcher { Dispatcher }
import ./protocol { Timing, ToDispatcher, ToTruck }
import ./roster { Roster, TruckId }
import ./truck { Truck }

pub type Packet = to_truck(TruckId, ToTruck) | from_truck(TruckId, ToDispatcher)

// Packets are numbered from 0, in the order that they're sent.
pub type PacketId = Int

pub type Fleet {
  pub readonly dispatcher: Dispatcher,
  pub readonly trucks: List<Truck>,
  pub readonly air: Air = Air {},
}

pub data Air { packets: Map<PacketId, Packet> = Map(), sent: Int = 0 }

fn Air.send(edit self, take packet: Packet) {
  @packets[@sent] = packet
  @sent += 1
}

pub data RouteDoesNotFit { truck: TruckId }

pub fn Fleet.new(roster: Frozen<Roster>, timing: Timing) -> Fleet {
  var trucks = List<Truck>()
  for id in 0..roster.crews.size {
    trucks.push(Truck.of(roster, id, timing) else fail RouteDoesNotFit { truck: id })
  }

  Fleet { dispatcher: Dispatcher(roster, timing), trucks }
}

pub fn Fleet.tick_truck(edit self, now: Time, id: TruckId) {
  if @trucks[id].tick(now) is some(report) { @air.send(:from_truck(id, :report(report))) }
}

pub fn Fleet.tick_dispatcher(edit self, now: Time) {
  for (id, message) in @dispatcher.tick(now) { @air.send(:to_truck(id, message)) }
}

pub fn Fleet.break_down(edit self, now: Time, id: TruckId) { @trucks[id].break_down(now) }

// Hands a copy of the packet to its node. The packet stays in the air until it's forgotten.
pub fn Fleet.deliver(edit self, now: Time, packet: PacketId) {
  match @air.packets[packet] {
    :to_truck(id, message) => if @trucks[id].receive(now, message) is some(reply) {
      @air.send(:from_truck(id, reply))
    }
    :from_truck(id, message) => if @dispatcher.receive(id, message) is some(reply) {
      @air.send(:to_truck(id, reply))
    }
  }
}

pub fn Fleet.forget(edit self, packet: PacketId) { @air.packets.swap_remove(packet) }
