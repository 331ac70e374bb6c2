import random
import ./audit { expect_hours_kept, expect_true_ledger }
import ./judge { fair_price }
import ./samples { random_roster, with_urgency }

// Delivers a packet. If that asks a working truck for something new, the judge checks its answer.
fn deliver_and_judge(edit nodes: Fleet, now: Time, packet: PacketId) {
  request = nodes.air.packets[packet]
  id = request.truck()
  before = nodes.trucks[id]
  reply_id = nodes.air.sent
  nodes.deliver(now, packet)
  if before.logbook.is_broken { return }

  match request {
    :to_truck(_, :call(call)) => {
      :from_truck(_, :bids(bids)) = nodes.air.packets[reply_id] else panic("a call gets bids")
      prices = bids.quotes.map(
        ((pickup, quote)) => (pickup, if quote is :price(price) { some(price) } else { none })
      )
      expect prices == call.pickups.map(pickup => (pickup, fair_price(before.route, now, pickup)))
    }
    :to_truck(_, :award(award)) => {
      if before.logbook.declined.has(award) or before.logbook.holds(award.pickup) { return }
      if fair_price(before.route, now, award.pickup) is some(price)
          and price.seconds <= award.price.seconds
          and (price.overtime == 0 or award.price.overtime > 0) {
        expect nodes.air.packets[reply_id] == :from_truck(id, :accepted(award))
      } else {
        expect nodes.air.packets[reply_id] == :from_truck(id, :declined(award))
      }
    }
    else => {}
  }
}

// A truck isn't asked again about what it has refused, so that has to stay out of its reach.
fn expect_refusals_to_stand(nodes: Fleet, now: Time) {
  for id, truck in nodes.trucks {
    for pickup, _ in nodes.dispatcher.bidders[id].refusals {
      expect fair_price(truck.route, now, pickup) is none
    }
  }
}

// Nodes act in any order. Most deliveries are of recent packets, so that the auction gets
// somewhere, and the rest are of any packet that was ever sent.
fn run_in_any_order(edit rng: random.Rng, day: Frozen<Roster>) {
  var now = 0
  var nodes = Fleet(day, Timing {}) catch RouteDoesNotFit(_) { return }
  nodes.break_down(now, 0)
  for _ in 0..400 {
    now += rng.below(6)
    nodes.tick_truck(now, rng.below(4))
    if rng.chance(0.003) { nodes.break_down(now, rng.below(4)) }
    if rng.chance(0.5) { nodes.tick_dispatcher(now) }
    if nodes.air.sent > 0 {
      oldest = if rng.chance(0.8) { max(nodes.air.sent - 4, 0) } else { 0 }
      deliver_and_judge(edit nodes, now, rng.between(oldest, nodes.air.sent - 1))
    }

    expect_true_ledger(nodes)
    expect_hours_kept(nodes)
    expect_refusals_to_stand(nodes, now)
  }
}

test "the ledger and bids stay true when packets are lost, repeated and reordered" (seed: u32) {
  var rng = random.new(seed)
  day = random_roster(edit rng, 4, 8)
  run_in_any_order(edit rng, day)
}

test "with urgent streets, the ledger and bids stay true and no crew works too late" (seed: u32) {
  var rng = random.new(seed)
  plain = random_roster(edit rng, 4, 8)
  day = with_urgency(edit rng, plain)
  run_in_any_order(edit rng, day)
}
