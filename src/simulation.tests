import random
import ./audit { expect_true_ledger }
import ./planner { Planner }
import ./samples { crew_until, pickup_on, random_roster, straight_road }

const clear = Conditions { loss_percent: 0, repeat_percent: 0, max_delay_seconds: 1 }

fn quietly(scenario: Scenario, until: Time) -> Fleet {
  nodes = run(scenario, until, _ => {})
  expect_true_ledger(nodes)
  nodes
}

// Truck 0 breaks down as it finishes the first of its three pickups, and trucks 1 and 2 are idle.
// On a clear radio, pickup 1 is awarded to truck 1 at second 125, and accepted at 126.
fn rescue(conditions: Conditions = clear) -> Scenario {
  pickups = [pickup_on(0), pickup_on(1), pickup_on(2)]
  Scenario {
    roster: straight_road(List.filled(3, crew_until(3000)), pickups),
    breakdowns: [Breakdown { truck: 0, at: 120 }],
    conditions,
  }
}

test "the winner of one street wins the one beside it" {
  expect quietly(rescue(), 3000).dispatcher.ledger.statuses
    == [:collected(0), :collected(1), :collected(1)]
}

test "a lost award and a lost acceptance look the same, and neither is resold" {
  cut_at = each(126, 127)
  outage = Outage { truck: 1, from: cut_at, until: 2000 }
  scenario = Scenario { ..rescue(), outages: [outage] }
  during = quietly(scenario, 1999)
  expect during.dispatcher.ledger.statuses is [:collected(0), :awaiting(1, _), :collected(2)]
  expect during.trucks[1].logbook.collected.has(1) == (cut_at == 127)
  expect quietly(scenario, 3000).dispatcher.ledger.statuses[1] == :collected(1)
}

test "streets are auctioned again whenever their winner breaks down too" {
  var scenario = rescue()
  scenario.breakdowns.push(Breakdown { truck: 1, at: each(118..140) })
  expect quietly(scenario, 1000).dispatcher.ledger.statuses
    == [:collected(0), :collected(2), :collected(2)]
}

test "with no radio at all, the dispatcher's list stays as it began" {
  expect quietly(rescue(Conditions { loss_percent: 100 }), 3000).dispatcher.ledger.statuses
    == [:assigned(0), :assigned(0), :assigned(0)]
}

test "a radio that loses half of everything still gets each street collected, and falls quiet" {
  patchy = Conditions {
    seed: each(0..30),
    loss_percent: 50,
    repeat_percent: 30,
    max_delay_seconds: 40,
  }

  nodes = quietly(rescue(patchy), 3000)
  expect nodes.dispatcher.ledger.statuses.all(status => status is :collected(_))
  expect nodes.air.packets.is_empty()
}

// Two of four trucks break down, in a town where every truck's own route fits.
fn random_scenario(edit rng: random.Rng, conditions: Conditions) -> Scenario {
  breakdowns = List.filled_by(2, truck => Breakdown { truck, at: rng.below(600) })
  loop {
    day = random_roster(edit rng, 4, 12)
    _ = Fleet(day, Timing {}) catch fleet.RouteDoesNotFit(_) { continue }
    return Scenario { roster: day, breakdowns, conditions }
  }
}

test "the ledger is true at any moment, on any radio" (conditions: Conditions, timing: Timing) {
  var rng = random.new(conditions.seed)
  outage = Outage { truck: rng.below(4), from: rng.below(900), until: rng.between(900, 3000) }
  scenario = Scenario { ..random_scenario(edit rng, conditions), timing, outages: [outage] }
  _ = quietly(scenario, rng.below(3000))
}

test "on a clear radio, a street is left only if no crew had room for it" (seed: u32) {
  var rng = random.new(seed)
  scenario = random_scenario(edit rng, clear)

  // Selling all twelve pickups takes about a minute.
  sold_by = max(scenario.breakdowns[0].at, scenario.breakdowns[1].at) + 90
  after_auction = quietly(scenario, sold_by)
  left = after_auction.dispatcher.ledger.unserved()
  for truck in after_auction.trucks[2..] {
    expect left.all(pickup => Planner(truck.route, sold_by).quote(pickup) is :refusal(_))
  }

  for pickup, status in quietly(scenario, 2710).dispatcher.ledger.statuses {
    expect if left.has(pickup) { status is :unserved } else { status is :collected(_) }
  }
}
