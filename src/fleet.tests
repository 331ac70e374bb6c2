import random
import ./audit { expect_true_ledger }
import ./samples { random_roster }

// Nodes act in any order. Most deliveries are of recent packets, so that the auction gets
// somewhere, and the rest are of any packet that was ever sent.
test "the ledger stays true when packets are lost, repeated and reordered at will" (seed: u32) {
  var rng = random.new(seed), now = 0
  var nodes = Fleet(random_roster(edit rng, 4, 8), Timing {}) catch RouteDoesNotFit(_) { return }
  nodes.break_down(now, 0)
  for _ in 0..400 {
    now += rng.below(6)
    nodes.tick_truck(now, rng.below(4))
    if rng.chance(0.003) { nodes.break_down(now, rng.below(4)) }
    if rng.chance(0.5) { nodes.tick_dispatcher(now) }
    if nodes.air.sent > 0 {
      oldest = if rng.chance(0.8) { max(nodes.air.sent - 4, 0) } else { 0 }
      nodes.deliver(now, rng.between(oldest, nodes.air.sent - 1))
    }

    expect_true_ledger(nodes)
  }
}
