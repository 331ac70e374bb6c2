// The simulated radio, which decides when each packet arrives, if it does.
import random
import ./clock { Time }
import ./fleet { PacketId }
import ./protocol { Interval }
import ./roster { TruckId }

pub type Percent = Int where 0 <= it <= 100

pub data Conditions {
  seed: Int = 1,
  loss_percent: Percent = 30,
  repeat_percent: Percent = 5,
  max_delay_seconds: Interval = 5,
}

// A truck can neither send nor hear from `from` until just before `until`.
pub data Outage { truck: TruckId, from: Time, until: Time }

// One copy of a packet. After the last, no more will come.
pub data Arrival { time: Time, packet: PacketId, is_last: Bool }

Arrival is Ordered

pub type Radio {
  conditions: Conditions,
  outages: List<Outage>,
  rng: random.Rng,
  arrivals: Heap<Arrival> = Heap(),
}

pub fn Radio.new(conditions: Conditions, outages: [Outage]) -> Radio {
  Radio { conditions, outages, rng: random.new(conditions.seed) }
}

// Sends a packet to or from a truck, and returns the times at which it will arrive.
pub fn Radio.transmit(edit self, now: Time, packet: PacketId, truck: TruckId) -> List<Time> {
  if @is_in_outage(truck, now) or @happens(@conditions.loss_percent) { return [] }
  copies = if @happens(@conditions.repeat_percent) { 2 } else { 1 }
  times = List.filled_by(copies, _ => now + @rng.between(1, @conditions.max_delay_seconds))

  var heard = List<Time>()
  for time in times.sorted() {
    if not @is_in_outage(truck, time) { heard.push(time) }
  }

  for i, time in heard {
    @arrivals.push(Arrival { time, packet, is_last: i == heard.size - 1 }, (a, b) => a < b)
  }

  heard
}

// Takes the next copy that has arrived by now.
pub fn Radio.next_arrival(edit self, now: Time) -> Arrival? {
  if (try @arrivals.peek()).time > now { return none }
  @arrivals.pop((a, b) => a < b)
}

fn Radio.happens(edit self, percent: Percent) -> Bool { @rng.below(100) < percent }

fn Radio.is_in_outage(self, truck: TruckId, time: Time) -> Bool {
  @outages.any(outage => outage.truck == truck and outage.from <= time < outage.until)
}
