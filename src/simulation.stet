// Runs a day, a second at a time. The same scenario always gives the same day.
import ./clock { Time }
import ./fleet { Fleet, Packet }
import ./protocol { Timing }
import ./radio { Conditions, Outage, Radio }
import ./roster { Roster, TruckId }

pub data Breakdown { truck: TruckId, at: Time }

// The nodes are given the roster and the timing. The rest happens to them.
pub data Scenario {
  roster: Frozen<Roster>,
  timing: Timing = Timing {},
  breakdowns: List<Breakdown>,
  conditions: Conditions,
  outages: List<Outage> = [],
}

pub data Transmission { sent_at: Time, packet: read Packet, arrivals: List<Time> }

// The dispatcher stays for an hour after the last shift or overtime, to hear late reports.
pub fn Scenario.closing_time(self) -> Time {
  (@roster.crews.map(crew => crew.latest_finish()).max() else 0) + 3600
}

// Returns the fleet as it is at `until`. `listen` overhears each packet as it's sent.
pub fn run<E>(scenario: Scenario, until: Time, listen: fn(Transmission) fails E) -> Fleet {
  var nodes = Fleet(scenario.roster, scenario.timing)
  var channel = Radio(scenario.conditions, scenario.outages)
  for now in 0..=until {
    run_second(edit nodes, edit channel, now, scenario.breakdowns, listen)
  }

  nodes
}

fn run_second<E>(
  edit nodes: Fleet,
  edit channel: Radio,
  now: Time,
  breakdowns: [Breakdown],
  listen: fn(Transmission) fails E,
) {
  proved require nodes.is_not_ahead_of(now)

  claim nodes.is_not_ahead_of(now)

  first_new = nodes.air.sent
  act(edit nodes, edit channel, now, breakdowns)
  for id in first_new..nodes.air.sent {
    packet = nodes.air.packets[id]
    arrivals = channel.transmit(now, id, packet.truck())
    listen(Transmission { sent_at: now, packet, arrivals })
    if arrivals.is_empty() { nodes.forget(id) }
  }
}

// Work comes first, so a street that's finished in the second of a breakdown counts as collected.
fn act(edit nodes: Fleet, edit channel: Radio, now: Time, breakdowns: [Breakdown]) {
  proved require nodes.is_not_ahead_of(now)

  claim nodes.is_not_ahead_of(now)

  for truck in 0..nodes.trucks.size { nodes.tick_truck(now, truck) }
  for breakdown in breakdowns {
    if breakdown.at == now { nodes.break_down(now, breakdown.truck) }
  }

  while channel.next_arrival(now) is some(arrival) {
    nodes.deliver(now, arrival.packet)
    if arrival.is_last { nodes.forget(arrival.packet) }
  }

  nodes.tick_dispatcher(now)
}
